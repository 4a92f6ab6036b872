import tasks
import ./tests/engines { Bug, Engine }
import ./tests/helpers { animals, ids_at_fault, report_on, schema }

test "a correct engine passes, whatever order it returns ties and unordered results in" {
  sample = animals(each(Missing.all), each(Sorting.all))
  found = report_on(Engine { sample, is_reversed: each(false, true) }, Options { checks: 300 })
  expect found.verdict() == :passed
  expect found.tally.total() == 300 and found.tally.selective > 150
}

test "an engine that ignores case passes, if the field is loose and isn't sorted by" {
  var fields = schema(:unknown).fields
  fields[1].is_loose = true
  fields[1].lacks = [:sorting]
  sample = Sample.new(Schema { ..schema(:unknown), fields }, animals().rows.map(row => row.record))
  expect report_on(Engine { sample, ignores_case: true }).verdict() == :passed
}

data Animal { age: Int?, name: Text?, kg: F64?, tame: Bool?, is_loaded_twice: Bool }

fn records_of(animals: [Animal]) -> List<Record> {
  var records = List<Record>()
  for at, animal in animals {
    var fields = Map<Text, Value>()
    if animal.age is some(age) { fields["age"] = :int(age) }
    if animal.name is some(name) { fields["name"] = :text(name) }
    if animal.kg is some(kg) and kg.is_finite() { fields["kg"] = :float(kg) }
    if animal.tame is some(tame) { fields["tame"] = :bool(tame) }
    records.grow_by(1 + Int(animal.is_loaded_twice), Record { id: "{at}", fields })
  }

  records
}

test "a correct engine is never accused, whatever it holds" (
  held: List<Animal>,
  missing: Missing,
  sorting: Sorting,
  seed: Int,
) {
  engine = Engine { sample: Sample.new(schema(missing, sorting), records_of(held)) }
  found = verify(
    engine.sample,
    query => {
      ids = engine.run(query)
      expect engine.sample.schema.supports(query.filter)
      expect ids.sorted() == engine.sample.scan(query.filter).sorted()
      ids
    },
    Options { seed, checks: 20 },
  )

  expect found.findings.is_empty() and found.tally.total() == 20
}

test "an engine that's loose where it's declared to be is never accused, whatever it holds" (
  held: List<Animal>,
  missing: Missing,
  seed: Int,
) {
  var declared = schema(missing, :unsupported)
  for edit field in declared.fields { field.is_loose = field.kind is :text | :float }
  sample = Sample.new(declared, records_of(held) + animals().rows.map(row => row.record))
  engine = Engine { sample, ignores_case: true, ignores_fractions: true }
  expect report_on(engine, Options { seed, checks: 20 }).findings.is_empty()
}

test "every planted bug is found, and each finding is small and can be run again" {
  engine = Engine { sample: animals(), bug: each(Bug.all) }
  found = report_on(engine, Options { seed: each(0..3) })
  expect found.verdict() == :failed

  for finding in found.findings {
    expect finding.check.run(engine.sample, query => engine.run(query)) == :failed(finding)
    expect finding.check.run(engine.sample, query => Engine { ..engine, bug: none }.run(query))
      is :passed(_)
  }

  expect found.findings.any(finding => "{finding.parts[0].query.filter}".size < 60)
}

// These are the bugs that the fewest random checks show.
test "the subtlest planted bugs are found on every seed" (missing: Missing, seed: Int) {
  bug = each(Bug.and_ignores_second_range, Bug.prefix_misses_exact_match, Bug.prefix_is_substring)
  engine = Engine { sample: animals(missing), bug }
  expect report_on(engine, Options { seed, max_findings: 1 }).verdict() == :failed
}

// The outermost step of a filter, by which an engine might choose a shortcut.
fn shape(filter: Filter) -> Str {
  match filter {
    :everything => "true"
    :field(_, :compare(operator, _)) => operator.symbol
    :field(_, :between(_, _)) => "between"
    :field(_, :one_of(_)) => "in"
    :field(_, :starts_with(_)) => "prefix"
    :field(_, :contains(_)) => "substring"
    :is_missing(_) => "missing"
    :negated(_) => "not"
    :both(_, _) => "and"
    :either(_, _) => "or"
  }
}

test "a shortcut that drops a record is caught, whichever shape of query and sorting it's for" {
  broken = each("true = != < <= > >= between in prefix substring missing not and or".words().list())
  direction: Direction? = each(none, Direction.ascending, Direction.descending)
  engine = Engine { sample: animals() }
  found = verify(
    engine.sample,
    query => {
      var ids = engine.run(query)
      if shape(query.filter) == broken and query.order?.direction == direction { _ = ids.pop() }
      ids
    },
    Options { checks: 4000, max_findings: 1 },
  )

  expect found.verdict() == :failed
}

// What README.md and NOTES.md say an engine is never given, without asking `Schema.supports`.
fn is_fair(sample: Sample, filter: Filter) -> Bool {
  match filter {
    :everything | :is_missing(_) => true
    :negated(inner) => is_fair(sample, inner)
    :both(a, b) | :either(a, b) => is_fair(sample, a) and is_fair(sample, b)
    :field(name, condition) => {
      lacks = lacked_by(sample, name)
      has_ranges = name != "tame" and not lacks.has(:ranges)
      match condition {
        :compare(:equal | :not_equal, value) => is_in_range(name, value)
        :compare(_, value) => has_ranges and is_in_range(name, value)
        :between(low, high) => has_ranges and is_in_range(name, low) and is_in_range(name, high)
        :one_of(choices) => choices.size > 0 and choices.all(value => is_in_range(name, value))
        :starts_with(prefix) => name == "name" and prefix != "" and not lacks.has(:prefixes)
        :contains(piece) => name == "name" and piece != "" and not lacks.has(:substrings)
      }
    }
  }
}

fn lacked_by(sample: Sample, name: Str) -> List<Feature> {
  sample.schema.fields.filter(field => field.name == name).flat_map(field => field.lacks)
}

// These are the ranges that `animals` has.
fn is_in_range(name: Str, value: Value) -> Bool {
  match value {
    :int(years) => name == "age" and -1 <= years <= 11
    :float(kg) => name == "kg" and 0.0 <= kg <= 2.5
    :text(_) => name == "name"
    :bool(_) => name == "tame"
  }
}

test "an engine is only given what it can run, even while its failures are reduced" (
  lacks: [List<Feature>; 4],
  missing: Missing,
  bug: Bug,
  seed: Int,
) {
  var fields = schema(missing).fields
  for at, lacked in lacks { fields[at].lacks = lacked }
  sample = Sample.new(Schema { ..schema(missing), fields }, animals().rows.map(row => row.record))
  engine = Engine { sample, bug }
  _ = verify(
    sample,
    query => {
      expect is_fair(sample, query.filter)
      expect not (query.order is some(asked) and lacked_by(sample, asked.field).has(:sorting))
      engine.run(query)
    },
    Options { seed, checks: 30 },
  )
}

fn leaves(filter: Filter) -> Int {
  match filter {
    :everything | :field(_, _) | :is_missing(_) => 1
    :negated(inner) => leaves(inner)
    :both(a, b) | :either(a, b) => leaves(a) + leaves(b)
  }
}

// This is the hardest kind to reduce, since all of the large steps make the failure go away.
test "reducing costs in proportion to the filter, even if only large ones go wrong" {
  limit = each(8, 32, 128)
  options = Options { seed: each(0..4), max_conditions: 2 * limit, max_findings: 1 }
  (found, calls) = tasks.isolated(limits: tasks.Limits { memory: 4 << 20 }, () => {
    sample = animals(sorting: :unsupported)
    var made = 0
    outcome = verify(sample, query => {
      made += 1
      if leaves(query.filter) > limit { [] } else { sample.scan(query.filter) }
    }, options)

    (outcome, made)
  })

  expect found.verdict() == :failed
  expect calls <= 5 * found.tally.total() + 20 * options.max_conditions
}

test "failures that reduce to the same check are one finding" {
  found = report_on(Engine { sample: animals(), bug: :scan_drops_a_record })
  expect found.findings.map(finding => finding.check) == [Check { law: :unfiltered }]
  expect found.tally.failed > 100
}

test "an engine is caught if it treats missing values differently from how it's declared to" {
  declared = each(Missing.all)
  engine = Engine { sample: animals(each(Missing.all)) }
  found = verify(animals(declared), query => engine.run(query), Options { max_findings: 1 })
  expect found.verdict() == if declared == engine.sample.schema.missing { :passed } else { :failed }
}

test "an engine that stores a missing number as 0 is caught" {
  sample = animals(each(Missing.all), :unsupported)
  var held = sample.rows.map(row => row.record)
  for edit record in held { _ = record.fields.get_or_insert("age", :int(0)) }

  engine = Engine { sample: Sample.new(sample.schema, held) }
  expect verify(sample, query => engine.run(query)).verdict() == :failed
}

fn blamed_in(found: Report) -> Set<Text> { Set.of(found.findings.flat_map(ids_at_fault)) }

// Such an engine's answers all agree with one another, so only the sample can show it up.
test "a record is named if the engine gained, lost or changed any one of its fields" (
  at: u8,
  missing: Missing,
  seed: Int,
) {
  sample = animals(missing, :unsupported)
  name = each(sample.schema.fields).name
  var held = sample.rows.map(row => row.record)

  // The first record has no fields, and the second has them all.
  value: Value? = held[each(0, 1)].fields.get(name)
  var record = held[at % 40]
  if value is some(other) {
    record.fields[name] = other
  } else {
    _ = record.fields.swap_remove(name)
  }

  changed: List<Text> = if record == held[at % 40] { [] } else { [record.id] }
  held[at % 40] = record

  // The animals have 33 different values.
  options = Options { seed, checks: 4 * 33, max_findings: 1 }
  engine = Engine { sample: Sample.new(sample.schema, held) }
  expect blamed_in(verify(sample, query => engine.run(query), options)).keys() == changed
}

test "a stray id in every result doesn't hide the record that an index has lost" {
  engine = Engine { sample: animals(), bug: :index_drops_a_record }
  found = verify(engine.sample, query => engine.run(query) + ["gone"], Options { checks: 200 })
  expect blamed_in(found).keys() == ["r7"]
}

test "a stray id in every result doesn't hide the records that are extra" {
  engine = Engine { sample: animals(), bug: :zero_counts_as_missing }
  found = verify(engine.sample, query => engine.run(query) + ["gone"], Options { checks: 5 })
  extra = found.findings.flat_map(finding => finding.faults.extra)
  expect extra.map(count => count.record.id) == ["r2", "r28"]
}

test "a record that's lost partway through a run isn't merged with one that was lost before" {
  engine = Engine { sample: animals() }
  var calls = 0
  found = verify(
    engine.sample,
    query => {
      calls += 1
      engine.run(query).filter(id => id != if calls == 1 { "r1" } else { "r2" })
    },
    Options { checks: 50 },
  )

  expect found.findings.map(finding => finding.check.law) == [:unfiltered, :unfiltered]
  expect blamed_in(found).keys() == ["r1", "r2"]
}

test "records that no filter can tell apart give no evidence" {
  fields: Map<Text, Value> = Map.of_pairs([("age", Value.int(3))])
  records = List.filled_by(each(0, 1, 5), n => Record { id: "{n}", fields })
  found = report_on(Engine { sample: Sample.new(schema(:unknown), records) })
  expect found.verdict() == :inconclusive
  expect found.tally.selective == 0 and found.tally.total() == 1000
  expect found.tally.matched_nothing > 0
  expect (found.tally.matched_everything > 0) == not records.is_empty()
}

test "drawing the same check again adds no evidence" {
  flags = Schema { fields: [Field { name: "tame", kind: :bool }], missing: :unknown }
  records = [true, false].map(flag => {
    Record { id: "{flag}", fields: Map.of_pairs([("tame", Value.bool(flag))]) }
  })

  found = report_on(Engine { sample: Sample.new(flags, records) }, Options { max_conditions: 1 })
  expect found.tally.repeats > 400 and found.tally.total() == 1000
}

test "the tally agrees with a plain count of the checks that were drawn" {
  records = animals().rows.first_items(8).map(row => row.record)
  sample = Sample.new(schema(each(Missing.all)), records + records[..3])
  engine = Engine { sample }
  options = Options { seed: 7, checks: 400, max_conditions: 2 }

  var drawer = Drawer.new(sample, options.seed, options.max_conditions)
  var seen = List<(Group, Order?)>(), expected = Tally {}
  for _ in 0..options.checks {
    drawn = drawer.check()
    group = drawn.law.group(sample.schema)
    whole = Set.of(engine.run(Query { filter: group.whole }))
    first = Set.of(engine.run(Query { filter: group.parts[0] }))
    if seen.has((group, drawn.order)) {
      expected.repeats += 1
    } else if first.is_empty() {
      expected.matched_nothing += 1
    } else if first.size == 8
        or whole.size == if group.relation is :partition { first.size } else { 8 } {
      expected.matched_everything += 1
    } else {
      expected.selective += 1
    }

    seen.push((group, drawn.order))
    if group.relation is :equality {
      seen.push((Group { ..group, whole: group.parts[0], parts: [group.whole] }, drawn.order))
    }
  }

  expect report_on(engine, options).tally == expected
  expect [expected.repeats, expected.matched_nothing, expected.matched_everything].all(n => n > 0)
}

test "another seed makes other queries" {
  engine = Engine { sample: animals() }
  asked = [0, 0, 1].map(seed => {
    var queries = List<Query>()
    _ = verify(
      engine.sample,
      query => {
        queries.push(query)
        engine.run(query)
      },
      Options { seed, checks: 20 },
    )
    queries
  })

  expect asked[0] == asked[1] and asked[0] != asked[2]
}

test "a run stops when it has enough findings" {
  found = report_on(Engine { sample: animals(), bug: :ignores_filter }, Options { max_findings: 2 })
  expect found.findings.size == 2 and found.tally.total() < 100
}

data Offline {}

expect verify(animals(), _ => fail Offline {}) fails Offline {}

test "the engine's failure is passed on whenever it comes, even while a check is being reduced" {
  engine = Engine { sample: animals(), bug: :not_admits_missing }
  options = Options { max_findings: 1 }
  var calls = 0
  _ = verify(engine.sample, query => {
    calls += 1
    engine.run(query)
  }, options)

  for failing in 0..calls {
    var made = 0
    expect verify(engine.sample, query => {
      made += 1
      if made == failing + 1 { fail Offline {} }
      engine.run(query)
    }, options) fails Offline {}
  }
}
