import ./draw { Drawer }
import ./schema { Field }
import ./tests/helpers { animals }

fn is_one(name: Str) -> Filter { comparison(name, :equal, :int(1)) }

// The whole, and then the parts.
fn spelled(law: Law, missing: Missing = :unknown) -> List<Text> {
  group = law.group(Schema { fields: [], missing })
  ["{group.whole}"] + group.parts.map(part => "{part}")
}

test "a partition has an unknown part only if the engine has unknowns" {
  law = Law.true_false_unknown(:everything, is_one("x"))
  expect spelled(law, :unknown) == ["true", "x = 1", "not (x = 1)", "x is missing"]
  expect spelled(law, each(Missing.no_match, Missing.unequal)) == ["true", "x = 1", "not (x = 1)"]
}

test "the unknown part of `and` leaves out a record that the other operand rules out" {
  unknown = unknown_part(:both(is_one("x"), is_one("y")))
  with_y = [0, 1].map(y => Record { id: "a", fields: Map.of_pairs([("y", Value.int(y))]) })
  expect with_y.map(record => unknown.selects(record, :unknown)) == [false, true]
}

test "each part of a partition stays within the scope" {
  expect spelled(:around_value(is_one("y"), "x", :int(5)))
    == ["y = 1", "y = 1 and x = 5", "y = 1 and x < 5", "y = 1 and x > 5", "y = 1 and x is missing"]
}

test "the parts around a value don't overlap on a list, and have room for an empty one" {
  field = Field { name: "x", kind: :int, shape: :list(empty: :present) }
  schema = Schema { fields: [field], missing: :unknown }
  expect Law.around_value(:everything, "x", :int(5)).group(schema).parts.map(part => "{part}")
    == ["x = 5", "x < 5 and x != 5", "not (x <= 5) and not (x is missing)", "x is missing"]
}

expect spelled(:narrowing(is_one("x"), is_one("y"))) == ["x = 1", "x = 1 and y = 1"]
expect spelled(:widening(is_one("x"), is_one("y"))) == ["x = 1 or y = 1", "x = 1"]
expect spelled(:rewriting(is_one("x"), :equal_as_list)) == ["x = 1", "x in (1)"]

test "a bound on a number only moves outward" {
  expect relaxed(:compare(:less, :int(3)), :int(7)) == :compare(:at_most, :int(7))
  expect relaxed(:compare(:less, :int(3)), :int(1)) == :compare(:at_most, :int(3))
  expect relaxed(:compare(:at_least, :float(3.0)), :float(1.5)) == :compare(:at_least, :float(1.5))
}

test "an equality or a list gains a choice" {
  expect relaxed(:compare(:equal, :int(3)), :int(7)) == :one_of([:int(3), :int(7)])
  expect relaxed(:one_of([:int(3)]), :int(7)) == :one_of([:int(3), :int(7)])
}

test "a bound on a text stays where it is" {
  expect relaxed(:compare(:less, :text("B")), :text("a")) == :compare(:at_most, :text("B"))
}

test "a pattern loses a whole character, but never its only one" {
  expect relaxed(:starts_with("café"), :text("")) == :starts_with("caf")
  expect relaxed(:contains("é"), :text("")) == :contains("é")
}

test "declaring a field of any kind loose changes its own lookups, and nothing else" {
  strict = animals(each(Missing.all))
  at = each(0..strict.schema.fields.size)
  var loose = copy strict.schema
  loose.fields[at].is_loose = true

  var drawer = Drawer.new(strict, 0, 2)
  for _ in 0..200 {
    law = drawer.check().law
    var expected = law.group(strict.schema)
    if law is :lookup(name, _) and name == loose.fields[at].name {
      expected.relation = :containment
    }

    expect law.group(loose) == expected
  }
}
