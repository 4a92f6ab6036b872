// Fields that hold lists, on a sample that's small enough to read.

import ../addup { EmptyList, Field, Missing, Record, Sample, Schema, Value }

fn item(id: Str, tags: [Str], sizes: [Int], price: Int) -> Record {
  var lists = Map<Text, List<Value>>()
  lists["tags"] = tags.map(tag => Value.text(tag))
  lists["sizes"] = sizes.map(size => Value.int(size))
  Record { id, fields: Map.of_pairs([("price", Value.int(price))]), lists }
}

fn items() -> List<Record> {
  [
    item("a", ["red", "retro"], [44, 38], 50),
    item("b", ["blue", "red", "red"], [40, 41], 70),
    item("c", ["Red"], [42], 50),
    item("d", [], [], 90),
    Record { id: "e", fields: Map() },
  ]
}

fn declared(empty: EmptyList = :present, missing: Missing = :unknown) -> Schema {
  fields: List<Field> = [
    Field { name: "tags", kind: :text, shape: :list(empty) },
    Field { name: "sizes", kind: :int, shape: :list(empty) },
    Field { name: "price", kind: :int },
  ]

  Schema { fields, missing }
}

fn catalog(schema: Schema = declared()) -> Sample {
  Sample.new(schema, items()) catch e { panic("{e}") }
}

test "a list prints as it was loaded, whatever an empty one counts as" {
  expect catalog(declared(each(EmptyList.all))).rows.map(row => "{row.record}") == [
    `a {price: 50, tags: ["red", "retro"], sizes: [44, 38]}`,
    `b {price: 70, tags: ["blue", "red", "red"], sizes: [40, 41]}`,
    `c {price: 50, tags: ["Red"], sizes: [42]}`,
    `d {price: 90, tags: [], sizes: []}`,
    `e {}`,
  ]
}

test "a single value is refused for a list, even beside the list" {
  var records = items()
  records[0].fields["tags"] = :text("red")
  if each(true, false) { _ = records[0].lists.swap_remove("tags") }
  expect Sample.new(declared(), records) fails :single_for_list("a", "tags")
}

test "a list is refused for a single value, even an empty one that would count as missing" {
  var records = items()
  _ = records[0].fields.swap_remove("price")
  records[0].lists["price"] = List.filled(each(0, 1), Value.int(50))
  expect Sample.new(declared(each(EmptyList.all)), records) fails :list_for_single("a", "price")
}

test "each of a list's values has to be of the field's kind" {
  var records = items()
  records[1].lists["sizes"] = [:int(40), :text("41")]
  expect Sample.new(declared(), records) fails :wrong_kind("b", "sizes", :int)
}
