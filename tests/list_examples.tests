// Fields that hold lists, on a sample that's small enough to read.

import sim
import tasks
import ../addup {
  Direction, EmptyList, Field, Filter, Finding, Law, Missing, Operator, Options, Order, Query,
  Record, Sample, Schema, Value,
}
import ../draw { Drawer }
import ./engines { Engine, ListBug }
import ./helpers { finding, ids_of, report_on, verdict }

fn item(id: Str, tags: [Str], sizes: [Int], price: Int) -> Record {
  var lists = Map<Text, List<Value>>()
  lists["tags"] = tags.map(tag => Value.text(tag))
  lists["sizes"] = sizes.map(size => Value.int(size))
  Record { id, fields: Map.of_pairs([("price", Value.int(price))]), lists }
}

fn items() -> List<Record> {
  [
    item("a", ["red", "retro"], [44, 38], 50),
    item("b", ["blue", "red", "red"], [40, 41], 70),
    item("c", ["Red"], [42], 50),
    item("d", [], [], 90),
    Record { id: "e", fields: Map() },
  ]
}

fn declared(empty: EmptyList = :present, missing: Missing = :unknown) -> Schema {
  fields: List<Field> = [
    Field { name: "tags", kind: :text, shape: :list(empty) },
    Field { name: "sizes", kind: :int, shape: :list(empty) },
    Field { name: "price", kind: :int },
  ]

  Schema { fields, missing }
}

fn catalog(schema: Schema = declared()) -> Sample {
  Sample.new(schema, items()) catch e { panic("{e}") }
}

test "a list prints as it was loaded, whatever an empty one counts as" {
  expect catalog(declared(each(EmptyList.all))).rows.map(row => "{row.record}") == [
    `a {price: 50, tags: ["red", "retro"], sizes: [44, 38]}`,
    `b {price: 70, tags: ["blue", "red", "red"], sizes: [40, 41]}`,
    `c {price: 50, tags: ["Red"], sizes: [42]}`,
    `d {price: 90, tags: [], sizes: []}`,
    `e {}`,
  ]
}

test "a single value is refused for a list, even beside the list" {
  var records = items()
  records[0].fields["tags"] = :text("red")
  if each(true, false) { _ = records[0].lists.swap_remove("tags") }
  expect Sample.new(declared(), records) fails :single_for_list("a", "tags")
}

test "a list is refused for a single value, even an empty one that would count as missing" {
  var records = items()
  _ = records[0].fields.swap_remove("price")
  records[0].lists["price"] = List.filled(each(0, 1), Value.int(50))
  expect Sample.new(declared(each(EmptyList.all)), records) fails :list_for_single("a", "price")
}

test "each of a list's values has to be of the field's kind" {
  var records = items()
  records[1].lists["sizes"] = [:int(40), :text("41")]
  expect Sample.new(declared(), records) fails :wrong_kind("b", "sizes", :int)
}

fn tags(operator: Operator, tag: Str) -> Filter { :field("tags", :compare(operator, :text(tag))) }

fn sizes(operator: Operator, size: Int) -> Filter {
  :field("sizes", :compare(operator, :int(size)))
}

// Each letter is an id.
fn scanned(filter: Filter, schema: Schema = declared()) -> Text {
  catalog(schema).scan(filter).join("")
}

test "a condition is true of a list if one of its values meets it" {
  expect scanned(tags(:equal, "red")) == "ab"
  expect scanned(:both(tags(:equal, "red"), tags(:equal, "blue"))) == "b"
  expect scanned(:field("sizes", :between(:int(40), :int(42)))) == "bc"
  expect scanned(:both(sizes(:at_least, 40), sizes(:at_most, 42))) == "abc"
  expect scanned(:negated(sizes(:less, 40))) == "bcd"
  expect scanned(sizes(:at_least, 40)) == "abc"
}

test "a record is due as often as it was loaded, however many of its values match" {
  sample = Sample.new(declared(), items() + [items()[1]])
  expect sample.scan(tags(:equal, "red")) == ["a", "b", "b"]
}

test "!=, not and `is missing` follow the declared treatments of empty lists and missing values" {
  cases: List<(EmptyList, Missing, Text)> = [
    (:present, :unknown, "cd cd e"),
    (:present, :no_match, "cd cde e"),
    (:present, :unequal, "cde cde e"),
    (:missing, :unknown, "c c de"),
    (:missing, :no_match, "c cde de"),
    (:missing, :unequal, "cde cde de"),
  ]

  filters = [tags(:not_equal, "red"), :negated(tags(:equal, "red")), :is_missing("tags")]
  for (empty, missing, expected) in cases {
    expect filters.map(filter => scanned(filter, declared(empty, missing))).join(" ") == expected
  }
}

test "a filter won't guess what a record's lists mean without the schema" {
  sim.allow_panics(1)
  expect Filter.is_missing("tags").selects(items()[4], :unknown)
  expect tasks.isolated(
    () => Filter.is_missing("tags").selects(items()[3], :unknown)
  ) fails tasks.StopReport { .. }
}

test "a correct engine passes under each of the six declarations" {
  sample = catalog(declared(each(EmptyList.all), each(Missing.all)))
  expect verdict(sample, Engine { sample }, each(0..10)) == :passed
}

test "a run of 48 checks looks up each of the 12 different values" {
  sample = catalog(declared(each(EmptyList.all), each(Missing.all)))
  var drawer = Drawer.new(sample, each(0..10), Options {}.max_conditions), asked = List<Text>()
  for _ in 0..48 {
    :lookup(name, :compare(:equal, value)) = drawer.check().law else continue
    asked.push("{name} {value}")
  }

  // The fields take turns.
  expect Set.of(asked[..3].map(each => copy each.cut(' ').0)).size == 3
  expect asked.sorted().join(", ")
    == "price 50, price 70, price 90, sizes 38, sizes 40, sizes 41, sizes 42, sizes 44, "
      + `tags "Red", tags "blue", tags "red", tags "retro"`
}

fn sorted_catalog() -> Sample { catalog(Schema { ..declared(), sorting: :missing_last }) }

test "a correct engine passes when it sorts, with the empty and the missing in either order" {
  engine = Engine { sample: sorted_catalog(), is_reversed: each(false, true) }
  expect verdict(engine.sample, engine, each(0..10)) == :passed

  answers = Direction.all.map(direction => {
    engine.run(Query { filter: :everything, order: Order { field: "sizes", direction } }).join("")
  })

  expect answers == if engine.is_reversed { ["abced", "acbed"] } else { ["abcde", "acbde"] }
}

// The ids that are missing, extra and repeated.
fn faults(found: Finding) -> (Text, Text, Text) {
  (ids_of(found.faults.missing), ids_of(found.faults.extra), ids_of(found.faults.repeated))
}

fn red_lookup() -> Law { :lookup("tags", :compare(:equal, :text("red"))) }

test "an engine that returns a record for each value that matches fails" {
  engine = Engine { sample: catalog(), list_bug: :joins_each_match }
  expect verdict(catalog(), engine, each(0..10)) == :failed

  found = finding(catalog(), engine, :lookup("tags", :starts_with("re")))
  expect faults(found) == ("", "", "ab")
  expect "{found}".contains(`tags: ["blue", "red", "red"]`)
}

test "an engine that indexes only each list's first value fails" {
  engine = Engine { sample: catalog(), list_bug: :indexes_first_value }
  expect verdict(catalog(), engine, each(0..10)) == :failed
  expect faults(finding(catalog(), engine, red_lookup())) == ("b", "", "")
}

test "an engine that runs `between` as two separate bounds fails" {
  engine = Engine { sample: catalog(), list_bug: :between_is_two_bounds }
  expect verdict(catalog(), engine, each(0..10)) == :failed

  found = finding(catalog(), engine, :lookup("sizes", :between(:int(40), :int(42))))
  expect faults(found) == ("", "a", "")
}

test "an engine that stores empty lists as missing fails, unless each list is declared so" {
  engine = Engine { sample: catalog(declared(empty: :missing)) }
  seed = each(0..10)
  expect verdict(catalog(), engine, seed) == :failed

  found = finding(catalog(), engine, :absence("tags"))
  expect faults(found) == ("", "d", "") and "{found}".contains("tags: []")
  expect verdict(engine.sample, engine, seed) == :passed

  var only_tags = declared()
  only_tags.fields[0].shape = :list(empty: :missing)
  expect verdict(catalog(only_tags), engine, seed) == :failed
}

test "an engine that sorts by each list's first value fails, unless the lists lack sorting" {
  engine = Engine { sample: sorted_catalog(), list_bug: :sorts_by_first_value }
  seed = each(0..10)
  report = report_on(engine, Options { seed })
  expect report.verdict() == :failed
  expect report.findings.all(found => found.faults.is_empty() and not found.misordered.is_empty())

  var unsorted = copy engine.sample.schema
  for at in 0..2 { unsorted.fields[at].lacks = [:sorting] }
  expect verdict(catalog(unsorted), engine, seed) == :passed
}

test "an engine that ignores the case of tags fails, unless they're loose" {
  engine = Engine { sample: catalog(), ignores_case: true }
  seed = each(0..10)
  expect verdict(catalog(), engine, seed) == :failed
  expect faults(finding(catalog(), engine, red_lookup())) == ("", "c", "")

  var loose = declared()
  loose.fields[0].is_loose = true
  expect verdict(catalog(loose), engine, seed) == :passed
}

test "every planted bug about lists is found, under each declaration" {
  schema = Schema { ..declared(each(EmptyList.all), each(Missing.all)), sorting: :missing_last }
  engine = Engine { sample: catalog(schema), list_bug: each(ListBug.all) }
  report = report_on(engine, Options { max_findings: 1 })
  expect report.findings is [found]
    and found.check.run(engine.sample, query => Engine { ..engine, list_bug: none }.run(query))
      is :passed(_)
}
