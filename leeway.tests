import ./filter { Operator }
import ./tests/helpers { age, aged, ageless }

// For each filter, y or n if it has to be true or false, u if unknown, and ? if that's left open.
fn outlook(
  filters: [Filter],
  record: Record,
  field: Field,
  sorting: Sorting = :unsupported,
) -> Text {
  schema = Schema { fields: [field], missing: :unknown, sorting }
  letters = filters.map(filter => {
    least = leaning_truth(filter, record, schema, :toward_false)
    if least == leaning_truth(filter, record, schema, :toward_true) {
      least.name.first_bytes(1)
    } else {
      "?"
    }
  })

  letters.join("")
}

// The operators are =, !=, <, <=, > and >=.
fn comparisons(name: Str, value: Value) -> List<Filter> {
  Operator.all.map(operator => Filter.field(name, :compare(operator, value)))
}

test "a loose field has to find the exact matches, and may take any other value as equal" {
  exact = Field { name: "age", kind: :int }
  loose = Field { ..exact, is_loose: true }
  filters = comparisons("age", :int(5))
  records = [aged(4), aged(5), aged(6), ageless()]
  expect records.map(record => outlook(filters, record, exact))
    == ["nyyynn", "ynnyny", "nynnyy", "uuuuuu"]
  expect records.map(record => outlook(filters, record, loose))
    == ["???yn?", "ynnyny", "??n??y", "uuuuuu"]
}

fn named(name: Str) -> Record {
  Record { id: "a", fields: Map.of_pairs([("name", Value.text(name))]) }
}

test "a range on a text that can't be sorted by is only settled for the text that it names" {
  exact = Field { name: "name", kind: :text }
  loose = Field { ..exact, is_loose: true }
  hen = Value.text("hen")
  others: List<Condition> = [
    :between(hen, hen),
    :between(hen, :text("owl")),
    :starts_with("he"),
    :one_of([hen]),
  ]
  filters = comparisons("name", hen) + others.map(condition => Filter.field("name", condition))
  expect outlook(filters, named("hen"), each(exact, loose)) == "ynnynyy?yy"
  expect outlook(filters, named("lark"), exact) == "ny??????nn"
  expect outlook(filters, named("lark"), loose) == "??????????"

  expect outlook(filters, named("lark"), exact, :missing_last) == "nynnyynynn"
  expect outlook(filters, named("lark"), loose, :missing_last) == "??????????"
  expect outlook(filters, named("lark"), Field { ..exact, lacks: [:sorting] }, :missing_last)
    == "ny??????nn"
}

test "what's left open gives way to an operand or a list's value that settles the answer" {
  loose = Field { name: "age", kind: :int, is_loose: true }
  open = age(:equal, 5)
  others: List<Filter> = [:everything, :negated(:everything), :negated(open)]
  expect outlook(others.map(other => Filter.both(open, other)), aged(4), loose) == "?n?"
  expect outlook(others.map(other => Filter.either(open, other)), aged(4), loose) == "y??"

  lists: List<List<Value>> = [[:int(4), :int(5)], [:int(4)], []]
  found = lists.map(values => {
    record = Record { ..ageless(), lists: Map.of_pairs([("age", values)]) }
    outlook(comparisons("age", :int(5)), record, Field { ..loose, shape: :list(empty: :present) })
  })

  expect found == ["yn?yny", "???yn?", "nynnnn"]
}
