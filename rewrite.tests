import ./schema { EmptyList, Field }

fn x(operator: Operator, number: Int) -> Filter { comparison("x", operator, :int(number)) }

fn rewritten(rule: Rewrite, filter: Filter, missing: Missing = :unknown) -> Text {
  "{rule.apply(filter, Schema { fields: [], missing })}"
}

test "each rule about and, or and not gives its own spelling" {
  a = x(:equal, 1)
  b = x(:equal, 2)
  c = x(:equal, 3)
  expect rewritten(:double_negation, a) == "not (not (x = 1))"
  expect rewritten(:repetition, a) == "x = 1 or x = 1"
  expect rewritten(:constants, a) == "(x = 1 and true) or not (true)"
  expect rewritten(:commutation, :both(a, b)) == "x = 2 and x = 1"
  expect rewritten(:regrouping, :either(:either(a, b), c)) == "x = 1 or (x = 2 or x = 3)"
  expect rewritten(:de_morgan, :both(a, b)) == "not (not (x = 1) or not (x = 2))"
  expect rewritten(:distribution, :both(a, :either(b, c)))
    == "(x = 1 and x = 2) or (x = 1 and x = 3)"
  expect rewritten(:absorption, :either(a, b)) == "(x = 1 or x = 2) or (x = 1 and x = 2)"
}

test "each rule about a condition gives its own spelling" {
  list = Filter.field("x", :one_of([:int(1), :int(2)]))
  expect rewritten(:split_comparison, x(:at_most, 1)) == "x < 1 or x = 1"
  expect rewritten(:split_between, :field("x", :between(:int(1), :int(2)))) == "x >= 1 and x <= 2"
  expect rewritten(:split_list, list) == "x = 1 or x in (2)"
  expect rewritten(:repeat_list, list) == "x in (1, 2, 2, 1)"
  expect rewritten(:equal_as_list, x(:equal, 1)) == "x in (1)"
}

test "the spelling depends on the treatment of missing values" {
  expect rewritten(:complement, x(:less, 1), :unknown) == "not (x >= 1)"
  expect rewritten(:complement, x(:less, 1), :no_match) == "not (x >= 1) and not (x is missing)"
  expect rewritten(:complement, x(:not_equal, 1), :unequal) == "not (x = 1)"
  expect rewritten(:split_comparison, x(:not_equal, 1), :no_match) == "x < 1 or x > 1"
  expect rewritten(:split_comparison, x(:not_equal, 1), :unequal)
    == "(x < 1 or x > 1) or x is missing"
}

test "a rule reaches the inner parts that it fits, and leaves the others alone" {
  filter = Filter.negated(:both(x(:equal, 1), :either(x(:less, 2), x(:equal, 3))))
  expect rewritten(:equal_as_list, filter) == "not (x in (1) and (x < 2 or x in (3)))"
  expect Rewrite.split_between.apply(filter, Schema { fields: [], missing: :unknown }) == filter
}

fn holding(numbers: [Int]) -> Record {
  values = numbers.map(number => Value.int(number))
  Record { id: "a", fields: Map(), lists: Map.of_pairs([("x", values)]) }
}

test "a rule is used on a list just if its usual spelling keeps the meaning there" {
  field = Field { name: "x", kind: :int, shape: :list(each(EmptyList.all)) }
  lists = Schema { fields: [field], missing: each(Missing.all) }
  records = [holding([]), holding([0, 1]), holding([1, 2]), holding([0, 2]), holding([0, 3])]

  var filters = Operator.all.map(operator => x(operator, 1))
  filters += [:field("x", :between(:int(1), :int(2))), :field("x", :one_of([:int(1), :int(2)]))]
  for rule in Rewrite.all {
    for filter in filters {
      usual = rule.apply(filter, Schema { ..lists, fields: [] })
      holds = records.all(record => {
        usual.truth_under(record, lists) == filter.truth_under(record, lists)
      })

      expect rule.apply(filter, lists) == if holds { usual } else { filter }
    }
  }
}

test "a rule that skips a list still rewrites the other fields beside it" {
  field = Field { name: "x", kind: :int, shape: :list(empty: :present) }
  filter = Filter.both(x(:less, 1), comparison("y", :less, :int(1)))
  expect "{Rewrite.complement.apply(filter, Schema { fields: [field], missing: :unknown })}"
    == "x < 1 and not (y >= 1)"
}
