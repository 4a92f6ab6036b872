import ./tests/helpers { age }

fn aged(years: Int) -> Record {
  Record { id: "a", fields: Map.of_pairs([("age", Value.int(years))]) }
}

fn ageless() -> Record { Record { id: "b", fields: Map() } }

test "each operator accepts what its symbol says" (a: Int, b: Int, missing: Missing) {
  expect age(:equal, b).selects(aged(a), missing) == (a == b)
  expect age(:not_equal, b).selects(aged(a), missing) == (a != b)
  expect age(:less, b).selects(aged(a), missing) == (a < b)
  expect age(:at_most, b).selects(aged(a), missing) == (a <= b)
  expect age(:greater, b).selects(aged(a), missing) == (a > b)
  expect age(:at_least, b).selects(aged(a), missing) == (a >= b)
}

test "texts compare by their bytes, and floats by their values" (a: Text, b: Text, x: F64, y: F64) {
  for other in [b, a, a + " ", a.upper_ascii()] {
    expect (Value.text(a).compare(:text(other)) == :equal) == (a.bytes == other.bytes)
    expect (Value.text(a).compare(:text(other)) == :less) == (a.bytes < other.bytes)
  }

  expect (Value.float(x).compare(:float(y)) == :equal) == (x == y)
  expect (Value.float(x).compare(:float(y)) == :less) == (x < y)
}

test "between includes both ends, and is empty if they're reversed" {
  years = each(0..6)
  expect Condition.between(:int(2), :int(4)).is_met_by(:int(years)) == (2 <= years <= 4)
  expect not Condition.between(:int(4), :int(2)).is_met_by(:int(years))
}

expect Condition.one_of([:int(1), :int(3)]).is_met_by(:int(3))
expect not Condition.one_of([:int(1), :int(3)]).is_met_by(:int(2))
expect Condition.starts_with("he").is_met_by(:text("heron"))
expect not Condition.starts_with("er").is_met_by(:text("heron"))
expect Condition.contains("er").is_met_by(:text("heron"))
expect not Condition.contains("re").is_met_by(:text("heron"))

expect Value.float(-0.0).compare(:float(0.0)) == :equal
expect Value.float(1.5).compare(:float(2.0)) == :less
expect Value.text("Z").compare(:text("a")) == :less
expect Value.bool(true).compare(:bool(false)) == :greater

test "a condition on a missing field follows the declared treatment" {
  equal = age(:equal, 5)
  unequal = age(:not_equal, 5)
  filters = [equal, :negated(equal), unequal, :is_missing("age")]
  expect filters.map(f => f.truth(ageless(), :unknown)) == [:unknown, :unknown, :unknown, :yes]
  expect filters.map(f => f.truth(ageless(), :no_match)) == [:no, :yes, :no, :yes]
  expect filters.map(f => f.truth(ageless(), :unequal)) == [:no, :yes, :yes, :yes]
}

test "unknown gives way only to an operand that settles the answer" {
  unknown = age(:equal, 5)
  others: List<Filter> = [:everything, :negated(:everything), unknown]
  both = others.map(other => Filter.both(unknown, other).truth(ageless(), :unknown))
  either = others.map(other => Filter.either(unknown, other).truth(ageless(), :unknown))
  expect both == [:unknown, :no, :unknown]
  expect either == [:yes, :unknown, :unknown]
}

// For each filter, y or n if it has to be true or false, u if unknown, and ? if that's left open.
fn bounds(
  filters: [Filter],
  record: Record,
  field: Field,
  sorting: Sorting = :unsupported,
) -> Text {
  schema = Schema { fields: [field], missing: :unknown, sorting }
  letters = filters.map(filter => {
    lower = filter.truth_bound(record, schema, false)
    if lower == filter.truth_bound(record, schema, true) { lower.name.first_bytes(1) } else { "?" }
  })

  letters.join("")
}

// The operators are =, !=, <, <=, > and >=.
fn comparisons(name: Str, value: Value) -> List<Filter> {
  Operator.all.map(operator => Filter.field(name, :compare(operator, value)))
}

test "a loose field has to find the exact matches, and may take any other value as equal" {
  exact = Field { name: "age", kind: :int }
  loose = Field { ..exact, is_loose: true }
  filters = comparisons("age", :int(5))
  records = [aged(4), aged(5), aged(6), ageless()]
  expect records.map(record => bounds(filters, record, exact))
    == ["nyyynn", "ynnyny", "nynnyy", "uuuuuu"]
  expect records.map(record => bounds(filters, record, loose))
    == ["???yn?", "ynnyny", "??n??y", "uuuuuu"]
}

fn named(name: Str) -> Record {
  Record { id: "a", fields: Map.of_pairs([("name", Value.text(name))]) }
}

test "a range on a text that can't be sorted by is only settled for the text that it names" {
  exact = Field { name: "name", kind: :text }
  loose = Field { ..exact, is_loose: true }
  hen = Value.text("hen")
  others: List<Condition> = [
    :between(hen, hen),
    :between(hen, :text("owl")),
    :starts_with("he"),
    :one_of([hen]),
  ]
  filters = comparisons("name", hen) + others.map(condition => Filter.field("name", condition))
  expect bounds(filters, named("hen"), each(exact, loose)) == "ynnynyy?yy"
  expect bounds(filters, named("lark"), exact) == "ny??????nn"
  expect bounds(filters, named("lark"), loose) == "??????????"

  expect bounds(filters, named("lark"), exact, :missing_last) == "nynnyynynn"
  expect bounds(filters, named("lark"), loose, :missing_last) == "??????????"
  expect bounds(filters, named("lark"), Field { ..exact, lacks: [:sorting] }, :missing_last)
    == "ny??????nn"
}

test "what's left open gives way to an operand or a list's value that settles the answer" {
  loose = Field { name: "age", kind: :int, is_loose: true }
  open = age(:equal, 5)
  others: List<Filter> = [:everything, :negated(:everything), :negated(open)]
  expect bounds(others.map(other => Filter.both(open, other)), aged(4), loose) == "?n?"
  expect bounds(others.map(other => Filter.either(open, other)), aged(4), loose) == "y??"

  lists: List<List<Value>> = [[:int(4), :int(5)], [:int(4)], []]
  found = lists.map(values => {
    record = Record { ..ageless(), lists: Map.of_pairs([("age", values)]) }
    bounds(comparisons("age", :int(5)), record, Field { ..loose, shape: :list(empty: :present) })
  })

  expect found == ["yn?yny", "???yn?", "nynnnn"]
}

test "a filter prints with its grouping and its texts quoted" {
  name = Filter.field("name", :one_of([:text("a\"b"), :text("")]))
  filter = Filter.both(:either(age(:less, 3), :is_missing("age")), :negated(name))
  expect "{filter}" == `(age < 3 or age is missing) and not (name in ("a\"b", ""))`
}

// A check's key is made of its printed filters, so whatever they leave out is skipped as a repeat.
test "a condition prints all that it holds" {
  expect "{Condition.between(:int(1), :int(2))}" == "between 1 and 2"
  expect "{Condition.starts_with("a b")}" == `starts with "a b"`
  expect "{Condition.contains("a b")}" == `contains "a b"`
  expect Operator.all.map(operator => "{Condition.compare(operator, :bool(true))}")
    == ["= true", "!= true", "< true", "<= true", "> true", ">= true"]
}

test "a float prints with all of its digits" (number: F64) {
  if number.is_finite() { expect "{Value.float(number)}".to_float() == number }
}

expect "{Filter.is_missing("author.first_name2")}" == "author.first_name2 is missing"
expect "{Filter.is_missing("terms and conditions")}" == `"terms and conditions" is missing`
