import ../schema { Field, Schema }
import ../tests/helpers { lists_of }

// The first part of each partition that's made at a gap.
fn asked_at(low: Value, high: Value) -> List<Text> {
  schema = Schema { fields: [], missing: :unknown }
  partitions_at("x", Gap { low, high }).map(law => "{law.group(schema).parts[0]}")
}

test "the bounds in a gap are in order if it has room for them, and otherwise at its ends" {
  expect asked_at(:int(30), :int(36)).has("x >= 31 and x <= 32")
  expect asked_at(:int(30), :int(32)).has("x >= 31 and x <= 31")
  expect asked_at(:int(30), :int(31)).has("x >= 31 and x <= 30")
  expect asked_at(:text("b"), :text("c")).has(`x >= "ba" and x <= "baa"`)
  expect asked_at(:text("b"), :text("b1")).has(`x >= "b1" and x <= "b"`)
}

test "a gap is between neighbors in one list, and has room for a bound if any does" {
  field = Field { name: "x", kind: :int }
  expect gaps_in(lists_of(field, [:int(1), :int(2), :int(9), :int(5)]), "x")
    == [Gap { low: :int(5), high: :int(9) }]
  expect gaps_in(lists_of(field, [:int(2), :int(1), :int(9), :int(9)]), "x")
    == [Gap { low: :int(1), high: :int(2) }]
}
