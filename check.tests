import sim
import tasks
import ./tests/engines { Bug, Engine }
import ./tests/helpers { age, animals, finding_in }

fn outcome(check: Check, bug: Bug? = none) -> Outcome {
  engine = Engine { sample: animals(), bug }
  check.run(engine.sample, query => engine.run(query))
}

fn worth(law: Law) -> Evidence? {
  if outcome(Check { law }) is :passed(evidence) { evidence } else { none }
}

test "a check is evidence only if its leading query matches some records and not others" {
  expect worth(:true_false_unknown(:everything, age(:less, 5))) == :selective
  expect worth(:rewriting(age(:less, 5), :complement)) == :selective
  expect worth(:narrowing(age(:less, 5), age(:greater, 2))) == :selective

  expect worth(:true_false_unknown(:everything, age(:less, -9))) == :matched_nothing
  expect worth(:rewriting(age(:less, -9), :complement)) == :matched_nothing
  expect worth(:narrowing(age(:less, 5), age(:greater, 5))) == :matched_nothing

  expect worth(:unfiltered) == :matched_everything
  expect worth(:true_false_unknown(age(:less, 5), age(:less, 6))) == :matched_everything
  expect worth(:widening(:is_missing("age"), age(:less, 99))) == :matched_everything
}

test "a record's copies count toward matching everything" {
  records = animals().rows.map(row => row.record)

  // With 8 more copies, as many records have an age as the sample has rows.
  sample = Sample.new(animals().schema, records + List.filled(each(1, 8), records[1]))
  engine = Engine { sample }
  everything = Check { law: :widening(:is_missing("age"), age(:less, 99)) }
  expect everything.run(sample, query => engine.run(query)) == :passed(:matched_everything)

  some_of_them = Check { law: :rewriting(age(:less, 99), :complement) }
  expect some_of_them.run(sample, query => engine.run(query)) == :passed(:selective)
}

test "a record that no query returns is missed by comparing with what was loaded" {
  found = finding_in(outcome(Check { law: :unfiltered }, :scan_drops_a_record))
  expect found.whole.source == :sample and found.parts.map(part => part.size) == [39]
  expect found.faults.missing.map(count => count.record.id) == ["r7"]
}

test "a lookup has to find the records that were loaded with the value" {
  check = Check { law: :lookup("age", :compare(:equal, :int(9))) }
  found = finding_in(outcome(check, :index_drops_a_record))
  expect found.faults.missing.map(count => count.record.id) == ["r7"]
  expect "{found}".starts_with("The part should equal the whole.\n")
  expect worth(:lookup("age", :compare(:equal, :int(9)))) == :selective
}

test "a field has to be missing from just the records that were loaded without it" {
  found = finding_in(outcome(Check { law: :absence("age") }, :zero_counts_as_missing))
  expect found.whole.source == :engine and found.parts.map(part => part.source) == [:sample]
  expect found.faults.extra.map(count => count.record.id) == ["r2", "r28"]
  expect found.faults.missing.is_empty()
  expect worth(:absence("age")) == :selective
}

test "a record that's both false and unknown is repeated" {
  check = Check { law: :true_false_unknown(:everything, age(:less, 5)) }
  found = finding_in(outcome(check, :not_admits_missing))
  expect found.faults.missing.is_empty() and found.faults.repeated.size == 8
  expect found.faults.repeated.all(count => count.in_parts == [0, 1, 1])
}

test "order matters only when the query asks for it" {
  law = Law.rewriting(age(:less, 5), :complement)
  order = Order { field: "kg", direction: :descending }
  expect outcome(Check { law }, :ignores_order) == :passed(:selective)
  expect outcome(Check { law, order }) == :passed(:selective)

  found = finding_in(outcome(Check { law, order }, :ignores_order))
  expect found.faults.is_empty()
  expect found.misordered.map(each => "{each.query.filter}") == ["age < 5", "not (age >= 5)"]
}

test "the order of each of a check's queries is looked at" {
  order = Order { field: "kg", direction: :ascending }
  check = Check { law: :around_value(:negated(:is_missing("name")), "age", :int(9)), order }
  group = check.law.group(animals().schema)
  backward = each([group.whole] + group.parts)
  engine = Engine { sample: animals() }
  found = check.run(engine.sample, query => {
    if query.filter == backward { engine.run(query).reversed() } else { engine.run(query) }
  })

  expect found is :failed(failure)
    and failure.misordered.map(each => each.query) == [Query { filter: backward, order }]
}

test "a sorting compares a sorted answer with an unsorted one, whose order doesn't matter" {
  check = Check {
    law: :sorting(age(:less, 5)),
    order: Order { field: "kg", direction: :ascending },
  }

  expect outcome(check) == :passed(:selective)

  found = finding_in(outcome(check, :sort_drops_missing))
  expect found.misordered.is_empty() and "{found}".starts_with("""
    The part should equal the whole.
      whole: age < 5  (15 returned)
      part 1: age < 5 order by kg ascending  (10 returned)  wrong: 5 too few
    """)

  // There's nothing to commute, so this has the same filters, but sorts both.
  resorted = Check { ..check, law: :rewriting(age(:less, 5), :commutation) }
  expect outcome(resorted, :sort_drops_missing) is :passed(_)
  expect check.key(animals().schema) != resorted.key(animals().schema)
}

test "checks that differ in their order, or in any one query, have different keys" {
  orders: List<Order?> = [
    none,
    Order { field: "kg", direction: :ascending },
    Order { field: "kg", direction: :descending },
    Order { field: "age", direction: :ascending },
  ]

  laws: List<Law> = [
    :widening(age(:less, 5), age(:greater, 7)),
    :widening(age(:less, 5), age(:greater, 8)),
    :narrowing(age(:less, 5), age(:greater, 7)),
    :narrowing(age(:less, 5), age(:greater, 8)),
    :true_false_unknown(:everything, age(:equal, 5)),
    :around_value(:everything, "age", :int(5)),
    :sorting(age(:less, 5)),
  ]

  keys = laws.flat_map(law => orders.map(order => Check { law, order }.key(animals().schema)))
  expect Set.of(keys).size == laws.size * orders.size
}

test "an equality isn't a repeat of a containment that makes the same queries" {
  a = age(:less, 5)
  b = age(:greater, 2)
  contained = Check { law: :narrowing(:both(a, b), :either(a, b)) }
  equal = Check { law: :rewriting(:both(a, b), :absorption) }
  expect contained.law.group(animals().schema).parts == equal.law.group(animals().schema).parts

  // Only the equality notices if the part comes back empty.
  engine = Engine { sample: animals() }
  passes = [contained, equal].map(check => {
    check.run(engine.sample, query => {
      if query.filter == :both(a, b) { engine.run(query) } else { [] }
    }) is :passed(_)
  })

  expect passes == [true, false]
  expect contained.key(animals().schema) != equal.key(animals().schema)
}

test "an equality is a repeat of itself the other way round" {
  as_list = Check { law: :rewriting(age(:equal, 1), :equal_as_list) }
  from_list = Check { law: :rewriting(:field("age", :one_of([:int(1)])), :split_list) }
  expect as_list.key(animals().schema) == from_list.key(animals().schema)
}

test "a field whose name reads like a filter isn't taken for that filter" {
  filters: List<Filter> = [
    :is_missing("a is missing or b"),
    :either(:is_missing("a"), :is_missing("b")),
  ]

  keys =
    filters.map(filter => Check { law: :rewriting(filter, :double_negation) }.key(animals().schema))
  expect keys[0] != keys[1]
}

test "a check is unsupported if its rewrite or its order is" {
  schema = animals(sorting: :unsupported).schema
  tame = Filter.field("tame", :compare(:equal, :bool(true)))
  expect Check { law: :rewriting(tame, :complement) }.is_supported(schema)
  expect not Check { law: :rewriting(tame, :split_comparison) }.is_supported(schema)

  order = Order { field: "age", direction: :ascending }
  expect not Check { law: :unfiltered, order }.is_supported(schema)
}

test "a hand-made check about NaN can't accuse a correct engine" {
  check = Check { law: :lookup("kg", :compare(:greater, :float(0.0 / 0.0))) }
  expect not check.is_supported(animals().schema) or outcome(check) is :passed(_)
}

test "running an unsupported check panics" {
  sim.allow_panics(1)
  sample = animals()
  check = Check { law: :lookup("tame", :compare(:less, :bool(true))) }
  expect tasks.isolated(
    () => check.run(sample, query => sample.scan(query.filter))
  ) fails tasks.StopReport { .. }
}

data Offline {}

test "the engine's own failure is passed on" {
  expect Check { law: :unfiltered }.run(animals(), _ => fail Offline {}) fails Offline {}
}

test "an order's field is quoted as a filter's is" {
  order = Order { field: "last seen", direction: :ascending }
  expect "{Query { filter: :everything, order }}" == `true order by "last seen" ascending`
}
