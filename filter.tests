import ./tests/helpers { age, aged, ageless }

test "each operator accepts what its symbol says" (a: Int, b: Int, missing: Missing) {
  expect age(:equal, b).selects(aged(a), missing) == (a == b)
  expect age(:not_equal, b).selects(aged(a), missing) == (a != b)
  expect age(:less, b).selects(aged(a), missing) == (a < b)
  expect age(:at_most, b).selects(aged(a), missing) == (a <= b)
  expect age(:greater, b).selects(aged(a), missing) == (a > b)
  expect age(:at_least, b).selects(aged(a), missing) == (a >= b)
}

test "texts compare by their bytes, and floats by their values" (a: Text, b: Text, x: F64, y: F64) {
  for other in [b, a, a + " ", a.upper_ascii()] {
    expect (Value.text(a).compare(:text(other)) == :equal) == (a.bytes == other.bytes)
    expect (Value.text(a).compare(:text(other)) == :less) == (a.bytes < other.bytes)
  }

  expect (Value.float(x).compare(:float(y)) == :equal) == (x == y)
  expect (Value.float(x).compare(:float(y)) == :less) == (x < y)
}

test "between includes both ends, and is empty if they're reversed" {
  years = each(0..6)
  expect Condition.between(:int(2), :int(4)).is_met_by(:int(years)) == (2 <= years <= 4)
  expect not Condition.between(:int(4), :int(2)).is_met_by(:int(years))
}

expect Condition.one_of([:int(1), :int(3)]).is_met_by(:int(3))
expect not Condition.one_of([:int(1), :int(3)]).is_met_by(:int(2))
expect Condition.starts_with("he").is_met_by(:text("heron"))
expect not Condition.starts_with("er").is_met_by(:text("heron"))
expect Condition.contains("er").is_met_by(:text("heron"))
expect not Condition.contains("re").is_met_by(:text("heron"))

expect Value.float(-0.0).compare(:float(0.0)) == :equal
expect Value.float(1.5).compare(:float(2.0)) == :less
expect Value.text("Z").compare(:text("a")) == :less
expect Value.bool(true).compare(:bool(false)) == :greater

test "a condition on a missing field follows the declared treatment" {
  equal = age(:equal, 5)
  unequal = age(:not_equal, 5)
  filters = [equal, :negated(equal), unequal, :is_missing("age")]
  expect filters.map(f => f.truth(ageless(), :unknown)) == [:unknown, :unknown, :unknown, :yes]
  expect filters.map(f => f.truth(ageless(), :no_match)) == [:no, :yes, :no, :yes]
  expect filters.map(f => f.truth(ageless(), :unequal)) == [:no, :yes, :yes, :yes]
}

test "unknown gives way only to an operand that settles the answer" {
  unknown = age(:equal, 5)
  others: List<Filter> = [:everything, :negated(:everything), unknown]
  both = others.map(other => Filter.both(unknown, other).truth(ageless(), :unknown))
  either = others.map(other => Filter.either(unknown, other).truth(ageless(), :unknown))
  expect both == [:unknown, :no, :unknown]
  expect either == [:yes, :unknown, :unknown]
}

test "a filter prints with its grouping and its texts quoted" {
  name = Filter.field("name", :one_of([:text("a\"b"), :text("")]))
  filter = Filter.both(:either(age(:less, 3), :is_missing("age")), :negated(name))
  expect "{filter}" == `(age < 3 or age is missing) and not (name in ("a\"b", ""))`
}

// A check's key is made of its printed filters, so whatever they leave out is skipped as a repeat.
test "a condition prints all that it holds" {
  expect "{Condition.between(:int(1), :int(2))}" == "between 1 and 2"
  expect "{Condition.starts_with("a b")}" == `starts with "a b"`
  expect "{Condition.contains("a b")}" == `contains "a b"`
  expect Operator.all.map(operator => "{Condition.compare(operator, :bool(true))}")
    == ["= true", "!= true", "< true", "<= true", "> true", ">= true"]
}

test "a float prints with all of its digits" (number: F64) {
  if number.is_finite() { expect "{Value.float(number)}".to_float() == number }
}

expect "{Filter.is_missing("author.first_name2")}" == "author.first_name2 is missing"
expect "{Filter.is_missing("terms and conditions")}" == `"terms and conditions" is missing`
