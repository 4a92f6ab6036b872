fn shop() -> Schema {
  fields: List<Field> = [
    Field { name: "price", kind: :int },
    Field { name: "title", kind: :text, lacks: [:substrings] },
    Field { name: "tag", kind: :text, lacks: [:ranges, :prefixes] },
    Field { name: "sold", kind: :bool },
  ]

  Schema { fields, missing: :unknown }
}

test "a field supports what suits its kind, apart from what it lacks" {
  expect shop().supports(:field("price", :between(:int(1), :int(2))))
  expect shop().supports(:field("title", :starts_with("a")))
  expect shop().supports(:field("tag", :compare(:not_equal, :text("a"))))
  expect shop().supports(:field("tag", :contains("a")))
  expect shop().supports(:negated(:is_missing("sold")))
}

test "a filter is unsupported if any part of it is" {
  unsupported: List<Filter> = [
    :field("title", :contains("a")),
    :field("tag", :starts_with("a")),
    :field("tag", :compare(:less, :text("a"))),
    :field("tag", :between(:text("a"), :text("b"))),
    :field("sold", :compare(:less, :bool(true))),
    :field("price", :starts_with("1")),
    :field("price", :compare(:equal, :text("1"))),
    :field("price", :between(:int(1), :float(2.0))),
    :field("price", :between(:float(1.0), :int(2))),
    :field("price", :one_of([:int(1), :bool(true)])),
    :field("price", :one_of([])),
    :field("weight", :compare(:equal, :int(1))),
    :is_missing("weight"),
  ]

  for filter in unsupported {
    expect not shop().supports(:both(:everything, :negated(filter)))
    expect not shop().supports(:either(filter, :everything))
  }
}

test "no condition can hold a NaN, though it can hold an infinity" {
  number = each(0.0 / 0.0, F64.infinity())
  condition = each(
    Condition.compare(:equal, :float(number)),
    Condition.between(:float(number), :float(1.0)),
    Condition.between(:float(1.0), :float(number)),
    Condition.one_of([:float(1.0), :float(number)]),
  )

  expect Field { name: "kg", kind: :float }.supports(condition) == not number.is_nan()
}

test "a field can be sorted by only if both it and the engine allow that" {
  expect not shop().can_sort_by("price")

  var schema = Schema { ..shop(), sorting: :missing_last }
  schema.fields.push(Field { name: "notes", kind: :text, lacks: [:sorting] })
  expect ["price", "sold", "notes", "weight"].map(name => schema.can_sort_by(name))
    == [true, true, false, false]
}
