import ./check { Query }
import ./filter { Condition, Filter, Missing, Operator, Record, Value }
import ./law { Group }
import ./order { Direction }
import ./rewrite { Rewrite }
import ./schema { EmptyList, Field, Schema, Sorting }
import ./tests/helpers { animals, lists_of }

fn drawn(sample: Sample, seed: Int = 0, max_conditions: Positive = 4) -> List<Check> {
  var drawer = Drawer.new(sample, seed, max_conditions)
  List.filled_by(1000, _ => drawer.check())
}

// With no lists, a law's filters depend on nothing else in a schema.
const with_unknowns = Schema { fields: [], missing: :unknown }

fn conditions_in(filter: Filter) -> List<Condition> {
  match filter {
    :everything | :is_missing(_) => []
    :field(_, condition) => [condition]
    :negated(inner) => conditions_in(inner)
    :both(a, b) | :either(a, b) => conditions_in(a) + conditions_in(b)
  }
}

fn conditions_asked(checks: [Check]) -> List<Condition> {
  groups = checks.map(check => check.law.group(with_unknowns))
  groups.flat_map(group => [group.whole] + group.parts).flat_map(conditions_in)
}

fn values_in(condition: Condition) -> List<Value> {
  match condition {
    :compare(_, value) => [value]
    :between(low, high) => [low, high]
    :one_of(choices) => choices
    :starts_with(text) | :contains(text) => [:text(text)]
  }
}

fn sample_of(field: Field, values: [Value]) -> Sample {
  records = List.filled_by(values.size, at => {
    Record { id: "{at}", fields: Map.of_pairs([(field.name, values[at])]) }
  })

  Sample.new(Schema { fields: [field], missing: :unknown }, records)
}

test "a seed repeats its checks" {
  expect drawn(animals(), 1) == drawn(animals(), 1)
  expect drawn(animals(), 1) != drawn(animals(), 2)
}

test "every law and every rewrite is drawn, with and without an order" {
  checks = drawn(animals(each(Missing.all)))
  for rule in Rewrite.all {
    expect checks.count(check => check.law is :rewriting(_, used) and used == rule) >= 5
  }

  expect checks.any(check => check.law is :true_false_unknown(:everything, _))
  expect checks.any(check => check.law is :true_false_unknown(:both(_, _), _))
  expect checks.any(check => check.law is :around_value(_, _, _))
  expect checks.any(check => check.law is :lookup(_, :starts_with(_)))
  expect checks.any(check => check.law is :lookup(_, :contains(_)))
  expect checks.any(check => check.law is :narrowing(_, _))
  expect checks.any(check => check.law is :widening(_, _))
  expect checks.any(check => check.law is :relaxing(_, _, _))
  expect checks.any(check => check.law is :sorting(_))
  expect 100 < checks.count(check => check.order is not none) < 500
}

test "drawn filters use every operator and connective, and mix their fields" {
  checks = drawn(animals())
  filters = checks.filter_map(check => {
    if check.law is :true_false_unknown(_, filter) { filter } else { none }
  })

  conditions = filters.flat_map(conditions_in)
  for operator in Operator.all {
    expect conditions.any(condition => condition is :compare(used, _) and used == operator)
  }

  ranges = conditions.filter(condition => condition is :between(_, _)).map(values_in)
  expect ranges.size > 0 and ranges.all(ends => ends[0].compare(ends[1]) != :greater)
  expect conditions.any(condition => condition is :one_of([_, _, _, _]))
  expect filters.any(filter => filter is :is_missing(_))
  expect filters.any(filter => filter is :negated(:either(_, _)))
  expect filters.any(filter => filter is :both(:field(a, _), :field(b, _)) and a == b)
  expect filters.any(filter => filter is :both(:field(a, _), :field(b, _)) and a != b)

  for field in animals().schema.fields {
    for direction in Direction.all {
      expect checks.any(check => check.order == Order { field: field.name, direction })
    }
  }
}

test "every fourth check is a fixed one, until each field's absence and orders have been tried" {
  fields: List<Field> = [
    Field { name: "a", kind: :int },
    Field { name: "b", kind: :text, lacks: [:sorting] },
    Field { name: "c", kind: :bool },
  ]

  checks = drawn(Sample.new(Schema { fields, missing: :unknown, sorting: :missing_last }, []))
  var queries = List<Text>()
  for at, check in checks {
    if check.law is not :unfiltered | :absence(_) { continue }
    expect at == 4 * queries.size
    queries.push("{Query { filter: check.law.group(with_unknowns).whole, order: check.order }}")
  }

  expect queries.join("\n") == """
    true
    a is missing
    b is missing
    c is missing
    true order by a ascending
    true order by a descending
    true order by c ascending
    true order by c descending
    """
}

test "no check compares one of the engine's results with itself" {
  flags = sample_of(Field { name: "tame", kind: :bool }, [:bool(true), :bool(false)])
  for check in drawn(each(animals(), flags)) {
    group = check.law.group(with_unknowns)
    if check.law is :sorting(_) {
      expect check.order is not none
      continue
    }

    expect check.law is :unfiltered | :lookup(_, _) | :absence(_) or group.parts != [group.whole]
  }
}

test "a field that's missing everywhere is asked about a placeholder" {
  value: Value = each(Value.int(0), Value.float(0.0), Value.text("a"), Value.bool(false))
  asked = conditions_asked(drawn(sample_of(Field { name: "x", kind: value.kind() }, [])))
  expect asked.size > 0 and asked.flat_map(values_in).all(found => found == value)
}

test "a short run's lookups are every fourth check, and are spread over the fields" {
  checks = drawn(animals())[..80]
  var fields = Set<Text>()
  for at, check in checks {
    expect (check.law is :lookup(_, :compare(:equal, _))) == (at % 4 == 3)
    if check.law is :lookup(name, :compare(:equal, _)) { fields.add(name) }
  }

  expect fields.has("age") and fields.has("name") and fields.has("kg")
}

test "the whole sample is checked first, and each value is looked up once" {
  values = List.filled_by(250, n => Value.int(n))
  checks = drawn(sample_of(Field { name: "n", kind: :int }, values + values))
  looked_up = checks.filter_map(check => if check.law is :lookup(_, :compare(:equal, :int(n))) {
    n
  } else {
    none
  })

  expect checks[0].law == :unfiltered
  expect looked_up.sorted() == List.filled_by(250, n => n)
}

type ValueCount = Int where 0 <= it <= 12
type ValueCounts = List<ValueCount> where 1 <= it.size <= 6

// Each field is named by its place, and has that many different values.
fn sample_with(counts: [ValueCount]) -> Sample {
  fields = List.filled_by(counts.size, at => Field { name: "{at}", kind: :int })
  records = List.filled_by(12, n => {
    var values = Map<Text, Value>()
    for at, count in counts {
      if count > 0 { values["{at}"] = :int(n % count) }
    }

    Record { id: "r{n}", fields: values }
  })

  Sample.new(Schema { fields, missing: :unknown }, records)
}

test "each lookup is of a new value, in a field that has had the fewest of those with any left" (
  counts: ValueCounts,
  seed: Int,
) {
  sample = sample_with(counts)
  due = counts.map(count => max(count, 1))
  var drawer = Drawer.new(sample, seed, 1), asked = List.filled(due.size, Set<Int>())
  for _ in 0..4 * due.sum() {
    :lookup(name, :compare(:equal, :int(value))) = drawer.check().law else continue
    at = name.to_int() else panic("a field is named by its place")
    for other, values in asked { expect values.size >= min(asked[at].size, due[other]) }
    expect not asked[at].has(value)
    asked[at].add(value)
  }

  expect asked.map(values => values.size) == due
  for _ in 0..8 {
    expect drawer.check().law is not :lookup(_, :compare(:equal, _))
  }
}

test "any field may have the first lookup, whatever its place and size" {
  sample = sample_with([12, 1, 12, 1])
  var firsts = Map<Text, Int>()
  for seed in 0..200 {
    var drawer = Drawer.new(sample, seed, 1)
    for _ in 0..4 {
      if drawer.check().law is :lookup(name, :compare(:equal, _)) { firsts.increment(name) }
    }
  }

  expect firsts.size == 4 and firsts.all((_, times) => times >= 30)
}

test "a field that lacks features is only asked about equality" {
  field = Field { name: "tag", kind: :text, lacks: [:ranges, :prefixes, :substrings] }
  checks = drawn(sample_of(field, [:text("red"), :text("green")]))
  expect checks.all(check => check.order is none)
  expect conditions_asked(checks)
    .all(asked => asked is :one_of(_) | :compare(:equal | :not_equal, _))
}

test "numbers come from the data or from its gaps, even at the ends of their range" {
  values: List<Value> = [:int(Int.min_value()), :int(7), :int(Int.max_value())]
  checks = drawn(sample_of(Field { name: "n", kind: :int }, values))
  numbers = conditions_asked(checks).filter_map(asked => {
    if asked is :compare(_, :int(number)) { number } else { none }
  })

  expect Set.of(numbers) == Set.of([Int.min_value(), Int.min_value() + 1, 7, 8, Int.max_value()])
}

test "a float is never outside the data's range" (numbers: List<F64>, seed: Int) {
  finite = numbers.filter(number => number.is_finite()) + [1.5]
  sample = sample_of(Field { name: "x", kind: :float }, finite.map(number => Value.float(number)))
  var drawer = Drawer.new(sample, seed, 2)
  for value in conditions_asked(List.filled_by(40, _ => drawer.check())).flat_map(values_in) {
    expect value is :float(asked)
      and finite.any(number => number <= asked)
      and finite.any(number => number >= asked)
  }
}

test "a pattern is some whole characters of a value, and is never empty" {
  checks = drawn(sample_of(Field { name: "word", kind: :text }, [:text(""), :text("né")]))
  pieces = conditions_asked(checks)
    .filter_map(asked => if asked is :contains(piece) { piece } else { none })
  expect Set.of(pieces).keys().sorted() == ["a", "n", "né", "é"]

  prefixes = conditions_asked(checks)
    .filter_map(asked => if asked is :starts_with(prefix) { prefix } else { none })
  expect Set.of(prefixes).keys().sorted() == ["a", "n", "né", "é"]
}

test "a drawn filter has up to the given number of conditions" {
  limit = each(1, 6)
  sizes = drawn(animals(), 0, limit).filter_map(check => {
    if check.law is :true_false_unknown(_, filter) { conditions_in(filter).size } else { none }
  })

  expect sizes.max() == limit
}

// What NOTES.md calls a repeat, without printing anything.
fn asks_the_same(a: Group, b: Group) -> Bool {
  a == b or (a.relation is :equality and a == Group { ..b, whole: b.parts[0], parts: [b.whole] })
}

test "drawn checks have the same key just when they ask the same, whatever the fields are called" {
  names: List<Text> = ["a", each("b", "a = false and a", "a = false or a", `a" = false or "a`, "")]
  fields = names.map(name => Field { name, kind: :bool })
  sample = Sample.new(Schema { fields, missing: :no_match }, [])
  checks = drawn(sample, 0, 2)
  groups = checks.map(check => check.law.group(sample.schema))
  keys = checks.map(check => check.key(sample.schema))
  for at, group in groups {
    expect keys.find(keys[at]) == groups.find_where(other => asks_the_same(other, group))
  }
}

// The first word of each kind of condition that's looked up.
fn lookups_on(sample: Sample) -> Text {
  words = drawn(sample).filter_map(check => {
    if check.law is :lookup(_, condition) { copy "{condition}".cut(' ').0 } else { none }
  })

  Set.of(words).keys().sorted().join(" ")
}

test "ranges are looked up on numbers, in a list or not, where the sample can give their answer" {
  numbers =
    each(List.filled_by(4, n => Value.int(n)), List.filled_by(4, n => Value.float(F64(n) / 2.0)))

  field = Field { name: "x", kind: numbers[0].kind() }
  (declared, expected) = each(
    (field, "< <= = > >= between"),
    (Field { ..field, is_loose: true }, "<= = >= between"),
    (Field { ..field, lacks: [:ranges] }, "="),
  )

  expect lookups_on(each(lists_of(declared, numbers), sample_of(declared, numbers))) == expected
}

test "ranges are looked up on texts just if they're exact and can be sorted by" {
  texts = List.filled_by(4, n => Value.text("t{n}"))
  field = Field { name: "x", kind: :text }
  (declared, sorting, expected) = each(
    (field, Sorting.missing_last, "< <= = > >= between contains starts"),
    (field, Sorting.unsupported, "= contains starts"),
    (Field { ..field, lacks: [:sorting] }, Sorting.missing_last, "= contains starts"),
    (Field { ..field, is_loose: true }, Sorting.missing_last, "= contains starts"),
  )

  held = each(lists_of(declared, texts), sample_of(declared, texts))
  sample = Sample.new(Schema { ..held.schema, sorting }, held.rows.map(row => row.record))
  expect lookups_on(sample) == expected
}

test "only equality is looked up on a list of flags" {
  flags = List.filled_by(4, n => Value.bool(n == 0))
  expect lookups_on(lists_of(Field { name: "x", kind: :bool }, flags)) == "="
}

test "a list takes part in every law, and in every rewrite but that of `between`" {
  sample = lists_of(Field { name: "x", kind: :int }, List.filled_by(4, n => Value.int(n)))
  laws = drawn(sample).map(check => check.law)
  for rule in Rewrite.all {
    expect laws.any(law => law is :rewriting(_, used) and used == rule) == (rule != :split_between)
  }

  expect laws.any(law => law is :absence(_))
  expect laws.any(law => law is :true_false_unknown(_, _))
  expect laws.any(law => law is :around_value(_, _, _))
  expect laws.any(law => law is :narrowing(_, _))
  expect laws.any(law => law is :widening(_, _))
  expect laws.any(law => law is :relaxing(_, _, _))
}

test "a list that's empty everywhere is asked about a placeholder" {
  field = Field { name: "x", kind: :int, shape: :list(each(EmptyList.all)) }
  record = Record { id: "a", fields: Map(), lists: Map.of_pairs([("x", List<Value>())]) }
  asked = conditions_asked(drawn(Sample.new(Schema { ..with_unknowns, fields: [field] }, [record])))
  expect asked.size > 0 and asked.flat_map(values_in).all(found => found == :int(0))
}
