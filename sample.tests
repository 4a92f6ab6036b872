import ./filter { Value }
import ./schema { Field }

fn weights() -> Schema {
  Schema { fields: [Field { name: "kg", kind: :float }], missing: :unknown }
}

fn record(id: Str, name: Str, value: Value) -> Record {
  Record { id, fields: Map.of_pairs([(copy name, value)]) }
}

test "a record that's loaded twice is returned twice" {
  a = record("a", "kg", :float(1.0))
  b = record("b", "kg", :float(2.0))
  sample = Sample.new(weights(), [a, b, Record { id: "c", fields: Map() }, a])
  expect sample.size() == 4
  expect sample.scan(:everything) == ["a", "a", "b", "c"]
  expect sample.scan(:negated(:field("kg", :compare(:equal, :float(2.0))))) == ["a", "a"]
  expect sample.position("c") == 2 and sample.position("d") is none
}

test "0.0 and -0.0 are the same value, even in the copies of a record" {
  weighed = [("a", 0.0), ("a", -0.0), ("b", -0.0), ("c", 1.5)]
  sample = Sample.new(weights(), weighed.map(((id, kg)) => record(id, "kg", :float(kg))))
  expect sample.size() == 4
  expect sample.scan(:field("kg", :compare(:equal, :float(0.0)))) == ["a", "a", "b"]
  expect sample.scan(:field("kg", :compare(:less, :float(0.0)))).is_empty()
}

test "a schema needs fields, each with a name of its own" {
  kg = Field { name: "kg", kind: :float }
  expect Sample.new(Schema { ..weights(), fields: [] }, []) fails :no_fields
  expect Sample.new(Schema { ..weights(), fields: [kg, kg] }, []) fails :repeated_field("kg")
}

test "a record has to fit the schema" {
  expect Sample.new(weights(), [record("a", "lb", :float(1.0))]) fails :undeclared_field("a", "lb")
  expect Sample.new(weights(), [record("a", "kg", :int(1))]) fails :wrong_kind("a", "kg", :float)

  odd = each(F64.infinity(), -F64.infinity(), 0.0 / 0.0)
  expect Sample.new(weights(), [record("a", "kg", :float(odd))]) fails :not_finite("a", "kg")
}

test "different records can't share an id" {
  records = [record("a", "kg", :float(1.0)), record("a", "kg", :float(2.0))]
  expect Sample.new(weights(), records) fails :ambiguous_id("a")
}

test "an error names the record and the field" {
  expect "{SampleError.no_fields}" == "the schema has no fields"
  expect "{SampleError.repeated_field("kg")}" == "the field kg is declared twice"
  expect "{SampleError.undeclared_field("a", "lb")}"
    == "record a has the field lb, which isn't declared"
  expect "{SampleError.not_finite("a", "kg")}" == "in record a, kg isn't a finite number"
  expect "{SampleError.ambiguous_id("a")}" == "two different records have the id a"
  expect "{SampleError.wrong_kind("a", "kg", :float)}" == "in record a, kg should be float"
}

test "an error says whether a list was due" {
  expect "{SampleError.single_for_list("a", "kg")}"
    == "in record a, kg should be a list, not a single value"
  expect "{SampleError.list_for_single("a", "kg")}"
    == "in record a, kg should be a single value, not a list"
}

fn weight_lists() -> Schema {
  Schema {
    ..weights(),
    fields: [Field { name: "kg", kind: :float, shape: :list(empty: :missing) }],
  }
}

fn listing(name: Str, numbers: [F64]) -> Record {
  values = numbers.map(number => Value.float(number))
  Record { id: "a", fields: Map(), lists: Map.of_pairs([(copy name, values)]) }
}

test "a list has to be declared, and its numbers finite" {
  expect Sample.new(weight_lists(), [listing("lb", [])]) fails :undeclared_field("a", "lb")

  odd = each(F64.infinity(), -F64.infinity(), 0.0 / 0.0)
  expect Sample.new(weight_lists(), [listing("kg", [1.5, odd])]) fails :not_finite("a", "kg")
}

test "the copies of a record have to have their lists alike" {
  a = listing("kg", [1.0, 2.0])
  expect Sample.new(weight_lists(), [a, a]).size() == 2
  expect Sample.new(weight_lists(), [a, listing("kg", [2.0, 1.0])]) fails :ambiguous_id("a")

  bare = Record { id: "a", fields: Map() }
  expect Sample.new(weight_lists(), [bare, listing("kg", [])]) fails :ambiguous_id("a")
}
