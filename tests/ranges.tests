// Engines that run one kind of range as another, wherever it occurs.

import ../addup {
  Check, Condition, Field, Filter, Kind, Law, Missing, Operator, Options, Query, Record, Sample,
  Schema, Shape, Sorting, Value, Verdict, verify,
}
import ../draw { Drawer }
import ./engines { Engine }
import ./helpers { finding_in, lettered, numbered, put, replace_parts, report_on, three_prices }

type Bound = Operator where it is not :equal | :not_equal
type Slip = operator(asked: Bound, run: Operator) | swaps_bounds | backwards

fn Slip.on_condition(self, condition: Condition) -> Condition {
  match (self, condition) {
    (:operator(asked, run), :compare(operator, bound)) if operator == asked => :compare(run, bound)
    (:swaps_bounds | :backwards, :between(low, high)) => :between(high, low)
    (:backwards, :compare(:less, bound)) => :compare(:greater, bound)
    (:backwards, :compare(:greater, bound)) => :compare(:less, bound)
    (:backwards, :compare(:at_most, bound)) => :compare(:at_least, bound)
    (:backwards, :compare(:at_least, bound)) => :compare(:at_most, bound)
    else => condition
  }
}

fn Slip.on(self, field: Str, filter: Filter) -> Filter {
  replace_parts(filter, part => {
    :field(name, condition) = part else return none
    if name == field { Filter.field(name, @on_condition(condition)) } else { none }
  })
}

// The slip is only on the sample's first field.
fn verdict_with_slip(sample: Sample, slip: Slip, seed: Int) -> Verdict {
  engine = Engine { sample }
  report = verify(
    sample,
    query => {
      engine.run(Query { ..query, filter: slip.on(sample.schema.fields[0].name, query.filter) })
    },
    Options { seed },
  )

  report.verdict()
}

fn march(missing: Missing) -> Sample {
  records = List.filled_by(21, n => {
    var record = Record { id: "r{n}", fields: Map() }
    if n < 20 {
      record.lists["days"] = [n + 1, n + 4].map(day => Value.text("2026-03-{day.zero_pad(2)}"))
    }

    record
  })

  days = Field { name: "days", kind: :text, shape: :list(empty: :present) }
  Sample.new(Schema { fields: [days], missing, sorting: :missing_last }, records)
}

test "a wrong range on a list of dates fails" {
  set_time_limit(120s)
  run_as_written()
  sample = march(each(Missing.all))
  seed = each(0..20)
  slips: List<Slip> = [:operator(:greater, :at_least), :operator(:less, :at_most), :swaps_bounds]
  for slip in slips { expect verdict_with_slip(sample, slip, seed) == :failed }
  expect report_on(Engine { sample }, Options { seed }).verdict() == :passed
}

const sorted_name = Field { name: "name", kind: :text }
const unsorted_name = Field { name: "name", kind: :text, lacks: [:sorting] }

fn trees(
  field: Field,
  missing: Missing,
  sorting: Sorting = :missing_last,
  names: Str = "ash birch cedar elm fir oak",
) -> Sample {
  records = names.words().map(name => {
    Record { id: name.lower_ascii(), fields: Map.of_pairs([("name", Value.text(name))]) }
  })

  Sample.new(Schema { fields: [field], missing, sorting }, records)
}

test "ranges that all run backwards fail on a text, unless it can't be sorted by" {
  set_time_limit(120s)
  run_as_written()
  missing = each(Missing.all)
  seed = each(0..20)
  expect verdict_with_slip(trees(sorted_name, missing), :backwards, seed) == :failed
  expect verdict_with_slip(trees(unsorted_name, missing), :backwards, seed) == :passed
  expect verdict_with_slip(trees(sorted_name, missing, :unsupported), :backwards, seed) == :passed
  expect report_on(Engine { sample: trees(sorted_name, missing) }, Options { seed }).verdict()
    == :passed
}

test "an engine may ignore case in a loose text's ranges, though it sorts by bytes" {
  set_time_limit(120s)
  run_as_written()
  loose = Field { ..sorted_name, is_loose: true }
  sample = trees(loose, each(Missing.all), names: "ash Birch cedar Elm fir oak")
  engine = Engine { sample, ignores_case: true, sorts_exactly: true }
  expect report_on(engine, Options { seed: each(0..20) }).verdict() == :passed
}

// The whole's printed line, from an engine that returns nothing for a lone <=.
fn whole_line(sample: Sample, law: Law) -> Text {
  engine = Engine { sample }
  outcome = Check { law }.run(sample, query => {
    if query.filter is :field(_, :compare(:at_most, _)) { [] } else { engine.run(query) }
  })

  "{finding_in(outcome)}".lines()[1]
}

test "a range on a text is looked up and marked exactly, unless it can't be sorted by" {
  missing = each(Missing.all)
  lookup = Law.lookup("name", :compare(:at_most, :text("elm")))
  contained = Law.relaxing("name", :between(:text("ash"), :text("elm")), :text("oak"))

  sorted = trees(sorted_name, missing)
  expect Check { law: lookup }.is_supported(sorted.schema)
  expect whole_line(sorted, each(lookup, contained))
    == `  whole: name <= "elm"  (0 returned)  wrong: 4 too few`

  unsorted = trees(unsorted_name, missing)
  expect not Check { law: lookup }.is_supported(unsorted.schema)
  expect whole_line(unsorted, contained) == `  whole: name <= "elm"  (0 returned)  wrong: 1 too few`
}

// Eight records have the field, and nine others that compete with it for the random checks.
fn crowded(field: Field) -> List<Record> {
  List.filled_by(8, n => {
    var record = Record { id: "r{n}", fields: Map() }
    for each in crowd(field) { put(edit record, each, numbered(each.kind, 10 * n)) }
    record
  })
}

fn crowd(field: Field) -> List<Field> {
  [field] + List.filled_by(9, at => Field { name: "other{at}", kind: :int })
}

fn is_wrong(slip: Slip) -> Bool { not (slip is :operator(asked, run) and asked == run) }

test "a range that's run as any other fails on every seed, however its field is crowded" (
  slip: Slip,
  shape: Shape,
  missing: Missing,
  seed: Int,
) {
  set_time_limit(120s)
  field = Field { name: "x", kind: each(Kind.int, Kind.float, Kind.text), shape }
  schema = Schema { fields: crowd(field), missing, sorting: :missing_last }
  expected: Verdict = if is_wrong(slip) { :failed } else { :passed }
  expect verdict_with_slip(Sample.new(schema, crowded(field)), slip, seed) == expected
}

test "<= or >= that's run as = is caught by the edges, though it's right at one end" {
  field = Field { name: "x", kind: :int }
  sample = Sample.new(Schema { fields: [field], missing: :unknown }, List.filled_by(2, n => {
    Record { id: "r{n}", fields: Map.of_pairs([("x", Value.int(n))]) }
  }))

  slip = Slip.operator(each(Operator.at_most, Operator.at_least), :equal)
  engine = Engine { sample }
  var drawer = Drawer.new(sample, 2, 1)
  edges = List.filled_by(4 * 9, _ => drawer.check()).chunks(4).map(four => four[0])
  expect edges.any(check => {
    check.run(sample, query => engine.run(Query { filter: slip.on("x", query.filter) }))
      is :failed(_)
  })
}

// The printed queries that a right engine is asked in a run.
fn asked_in(sample: Sample, options: Options) -> Set<Text> {
  engine = Engine { sample }
  var asked = Set<Text>()
  _ = verify(sample, query => {
    asked.add("{query}")
    engine.run(query)
  }, options)

  asked
}

test "a run of 41 checks asks each kind of range at the ends of a field's values" {
  asked = asked_in(three_prices(), Options { seed: each(0..20), checks: 41 })
  for range in ["< 10", "<= 10", ">= 10", "> 30", ">= 30", "<= 30", "between 10 and 30"] {
    expect asked.has("price {range}")
  }
}

test "a run of 49 checks asks for a text as a prefix, with and without its first character" {
  sample = lettered(sorted_name, [:text("ash"), :text("émeu")])
  asked = asked_in(sample, Options { seed: each(0..20), checks: 49 })
  expect asked.has(`name starts with "émeu"`) and asked.has(`name starts with "meu"`)
}
