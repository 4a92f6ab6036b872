import tasks
import ./order { Order }
import ./schema { Schema }
import ./tests/engines { Bug, Engine }
import ./tests/helpers { age, animals, finding_in }

// Surrounds a filter with conditions that have nothing to do with its bug.
fn cluttered(filter: Filter) -> Filter {
  named = Filter.negated(:is_missing("name"))
  :negated(:both(named, :either(filter, :field("name", :one_of([:text("hen"), :text("otter")])))))
}

fn reduced(check: Check, bug: Bug) -> Finding {
  engine = Engine { sample: animals(), bug }
  finding = finding_in(check.run(engine.sample, query => engine.run(query)))
  reduce(engine.sample, finding, query => engine.run(query))
}

fn all_of<T: Owned + Copy>(at: fn(Size) -> T?) -> List<T> {
  var items = List<T>()
  while at(items.size) is some(item) { items.push(item) }
  items
}

fn candidates(check: Check) -> List<Check> { all_of(place => candidate(check, place)) }

fn smaller_filters(filter: Filter) -> List<Filter> {
  all_of(place => {
    var turn = Countdown { left: place }
    smaller_filter(filter, edit turn)
  })
}

const by_weight = Order { field: "kg", direction: :ascending }

test "all that's beside the point is cut away" {
  law = Law.rewriting(cluttered(age(:at_most, 9)), :complement)
  found = reduced(Check { law, order: by_weight }, :at_most_is_less)
  expect found.check == Check { law: :rewriting(age(:at_most, 9), :complement) }
  expect found.faults.missing.map(count => count.record.id) == ["r7", "r33"]
}

test "each kind of law is cut down, and keeps its order while that matters" {
  culprit = age(:at_least, 3)
  clutter = cluttered(culprit)
  cases: List<(Law, Law)> = [
    (:true_false_unknown(clutter, clutter), :true_false_unknown(:everything, culprit)),
    (:around_value(clutter, "kg", :float(1.0)), :around_value(culprit, "kg", :float(1.0))),
    (:narrowing(clutter, clutter), :narrowing(:everything, culprit)),
    (:widening(clutter, clutter), :widening(:everything, culprit)),
    (
      :rewriting(:either(:is_missing("kg"), clutter), :absorption),
      :rewriting(culprit, :absorption),
    ),
    (
      :relaxing("age", :between(:int(3), :int(9)), :int(1)),
      :relaxing("age", :compare(:at_least, :int(3)), :int(1)),
    ),
    (:sorting(clutter), :sorting(culprit)),
    (:lookup("age", :between(:int(3), :int(9))), :lookup("age", :compare(:at_least, :int(3)))),
  ]

  engine = Engine { sample: animals() }
  for (large, small) in cases {
    finding = finding_in(
      Check { law: large, order: by_weight }.run(
        engine.sample,
        query => backward_if_bounded(engine, query),
      )
    )
    found = reduce(engine.sample, finding, query => backward_if_bounded(engine, query))
    expect found.check == Check { law: small, order: by_weight }
  }
}

// An engine that sorts backward if the query has 3 as a lower bound on the age.
fn backward_if_bounded(engine: Engine, query: Query) -> List<Text> {
  spelled = "{query.filter}"
  is_bounded = spelled.contains("age >= 3") or spelled.contains("age between 3")
  if is_bounded { engine.run(query).reversed() } else { engine.run(query) }
}

test "either side of `and` and `or` can be cut down while the other stays" {
  a = age(:less, 1)
  b = age(:less, 2)
  expect smaller_filters(:both(:negated(a), :negated(b)))
    == [:negated(a), :negated(b), :both(a, :negated(b)), :both(:negated(a), b)]
  expect smaller_filters(:either(:negated(a), :negated(b)))
    == [:negated(a), :negated(b), :either(a, :negated(b)), :either(:negated(a), b)]
}

expect smaller_filters(:field("age", :between(:int(1), :int(2))))
  == [age(:at_least, 1), age(:at_most, 2)]

test "any one of a list's choices can be dropped" {
  list = Filter.field("age", :one_of([:int(1), :int(2), :int(3)]))
  expect smaller_filters(list).map(less => "{less}")
    == ["age in (2, 3)", "age in (1, 3)", "age in (1, 2)"]
}

test "a scope is dropped" {
  law = Law.true_false_unknown(:negated(:is_missing("kg")), age(:less, 3))
  expect reduced(Check { law }, :not_admits_missing).check.law
    == :true_false_unknown(:everything, age(:less, 3))
}

test "a list keeps just the choices that matter" {
  list = Filter.field("age", :one_of([:int(1), :int(9), :int(2), :int(9)]))
  expect reduced(Check { law: :rewriting(list, :double_negation) }, :list_repeats_matches).check.law
    == :rewriting(:field("age", :one_of([:int(9), :int(9)])), :double_negation)
}

test "the order is kept if it's what went wrong" {
  check = Check {
    law: :true_false_unknown(:everything, cluttered(age(:less, 3))),
    order: by_weight,
  }

  expect reduced(check, each(Bug.ignores_order, Bug.sort_drops_missing)).check
    == Check { law: :unfiltered, order: by_weight }
}

test "a smaller check isn't tried if it needs a feature that the field lacks" {
  var fields = animals().schema.fields
  fields[0].lacks = [:ranges]
  records = animals().rows.map(row => row.record)
  sample = Sample.new(Schema { ..animals().schema, fields }, records)

  // The rule leaves `age in (9)` alone, but would turn `age = 9` into a `between`.
  check = Check { law: :rewriting(:field("age", :one_of([:int(9)])), :split_comparison) }
  expect candidates(check).any(candidate => not candidate.is_supported(sample.schema))

  engine = Engine { sample }
  finding = finding_in(check.run(sample, _ => ["gone"]))
  found = reduce(sample, finding, query => {
    expect sample.schema.supports(query.filter)
    engine.run(query)
  })

  expect found == finding
}

test "a failure that doesn't happen again is kept as it was seen" {
  broken = Engine { sample: animals(), bug: :at_most_is_less }
  mended = Engine { sample: animals() }
  check = Check { law: :rewriting(cluttered(age(:at_most, 9)), :complement) }
  finding = finding_in(check.run(animals(), query => broken.run(query)))
  expect reduce(animals(), finding, query => mended.run(query)) == finding
}

fn any_of(filters: [Filter]) -> Filter {
  if filters is [only] { return only }
  half = filters.size / 2
  :either(any_of(filters[..half]), any_of(filters[half..]))
}

test "a filter of 2,000 conditions is reduced in little memory" {
  filter = any_of(List.filled(1999, age(:less, -9)) + [age(:at_most, 9)])
  found = tasks.isolated(limits: tasks.Limits { memory: 32 << 20 }, () => {
    reduced(Check { law: :rewriting(filter, :complement) }, :at_most_is_less)
  })

  expect found.check.law == :rewriting(age(:at_most, 9), :complement)
}

fn weight(check: Check) -> Int {
  of_law = match check.law {
    :unfiltered => 0
    :absence(_) => 1
    :lookup(name, condition) | :relaxing(name, condition, _) => 1 + nodes(:field(name, condition))
    :true_false_unknown(a, b) | :narrowing(a, b) | :widening(a, b) => 1 + nodes(a) + nodes(b)
    :around_value(filter, _, _) | :rewriting(filter, _) | :sorting(filter) => 1 + nodes(filter)
  }

  of_law + Int(check.order is not none)
}

fn nodes(filter: Filter) -> Int {
  match filter {
    :everything => 0
    :field(_, :one_of(choices)) => 1 + choices.size
    :field(_, :between(_, _)) => 2
    :field(_, _) | :is_missing(_) => 1
    :negated(inner) => 1 + nodes(inner)
    :both(a, b) | :either(a, b) => 1 + nodes(a) + nodes(b)
  }
}

test "every candidate is smaller, so reducing ends" (check: Check) {
  expect candidates(check).all(candidate => weight(candidate) < weight(check))
}
