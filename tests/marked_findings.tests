// The marks on a finding's queries, on a sample that's small enough to read.

import ../addup {
  Check, Field, Filter, Finding, Law, Mark, Options, Order, Query, Record, Sample, Schema, Sorting,
  Value, verify,
}
import ./engines { Engine }
import ./helpers { answers_in, digest, finding_in }

fn item(id: Str, price: Int, sizes: [Int]) -> Record {
  lists: Map<Text, List<Value>> = Map.of_pairs([("sizes", sizes.map(size => Value.int(size)))])
  Record { id, fields: Map.of_pairs([("price", Value.int(price))]), lists }
}

fn priced_sizes(sorting: Sorting = :unsupported, copies_of_b: Size = 1) -> Sample {
  fields: List<Field> = [
    Field { name: "price", kind: :int },
    Field { name: "sizes", kind: :int, shape: :list(empty: :present) },
  ]

  var records: List<Record> = [item("a", 50, [44, 38])]
  records.grow_by(copies_of_b, item("b", 70, [40, 41]))
  records += [item("c", 50, [42]), item("d", 90, []), Record { id: "e", fields: Map() }]
  Sample.new(Schema { fields, missing: :unknown, sorting }, records) catch e { panic("{e}") }
}

fn right_answer(query: Query) -> List<Text> { Engine { sample: priced_sizes() }.run(query) }

// Runs a lone <= as if it were <.
fn strict_answer(query: Query) -> List<Text> {
  :field(name, :compare(:at_most, value)) = query.filter else return right_answer(query)
  right_answer(Query { ..query, filter: :field(name, :compare(:less, value)) })
}

// What follows the query on the whole's printed line, and on each part's.
fn endings(found: Finding) -> List<Text> {
  "{found}".lines()[1..2 + found.parts.size].map(line => copy line[(line.find_last('(') else 0)..])
}

fn ids(words: Str) -> List<Text> { words.words().map(word => copy word) }

fn up_to_70() -> Check {
  Check { law: :relaxing("price", :between(:int(50), :int(70)), :int(70)) }
}

test "only the query that was answered wrongly is marked" {
  found = finding_in(up_to_70().run(priced_sizes(), strict_answer))
  expect found.whole.mark == Mark { too_few: 1 } and found.parts[0].mark is none
  expect "{found}" == """
    The whole should contain the part.
      whole: price <= 70  (2 returned)  wrong: 1 too few
      part 1: price between 50 and 70  (3 returned)
      missing: b \{price: 70, sizes: [40, 41]}: loaded 1, whole 0, parts 1
    """
}

test "a mark counts the records that the finding doesn't list" {
  found = finding_in(up_to_70().run(priced_sizes(), query => {
    ids(if query.filter is :field(_, :between(_, _)) { "a b" } else { "a" })
  }))

  expect endings(found) == ["(1 returned)  wrong: 2 too few", "(2 returned)  wrong: 1 too few"]
  expect found.faults.missing.map(count => count.record.id) == ["b"]
}

// Partitions the sample by the filter, with an engine that gives these ids for its negation.
fn partitioned(filter: Filter, negated: [Text]) -> List<Text> {
  outcome = Check { law: :true_false_unknown(:everything, filter) }.run(priced_sizes(), query => {
    if query.filter is :negated(_) { negated } else { right_answer(query) }
  })

  endings(finding_in(outcome))
}

test "a record of which the query is unknown is one too many" {
  expect partitioned(:field("price", :compare(:equal, :int(50))), ids("b d e"))
    == ["(5 loaded)", "(2 returned)", "(3 returned)  wrong: 1 too many", "(1 returned)"]
}

test "an answer of the right size can have too few and too many" {
  at_least = right_answer(Query { filter: :field("sizes", :compare(:at_least, :int(40))) })
  expect partitioned(:field("sizes", :compare(:less, :int(40))), at_least)
    == ["(5 loaded)", "(1 returned)", "(3 returned)  wrong: 1 too few, 1 too many", "(1 returned)"]
}

test "each absent copy counts, and so does each surplus or foreign one" {
  (returned, expected) = each(
    ("b c zz", "(3 returned)  wrong: 1 too few, 2 too many"),
    ("b b b", "(3 returned)  wrong: 1 too many"),
    ("b b zz zz", "(4 returned)  wrong: 2 too many"),
    ("", "(0 returned)  wrong: 2 too few"),
  )

  check = Check { law: :lookup("price", :compare(:equal, :int(70))) }
  found = finding_in(check.run(priced_sizes(copies_of_b: 2), _ => ids(returned)))
  expect endings(found) == [expected, "(2 loaded)"]
}

fn by_price(law: Law) -> Check {
  Check { law, order: Order { field: "price", direction: :ascending } }
}

test "an answer is marked as out of order, and the unsorted sample isn't" {
  sample = priced_sizes(:missing_last)
  (returned, expected) = each(
    ("c a d b e", "(5 returned)  wrong: out of order"),
    ("c a d b", "(4 returned)  wrong: 1 too few, out of order"),
    ("c a d zz b", "(5 returned)  wrong: 1 too few, 1 too many, out of order"),
  )

  expect endings(finding_in(by_price(:unfiltered).run(sample, _ => ids(returned))))
    == ["(5 loaded)", expected]
  expect by_price(:unfiltered).run(sample, _ => ids("c a b d e")) is :passed(_)
}

test "a query that's asked twice is marked only where it was answered wrongly" {
  // There's nothing to commute, so the part is the whole again.
  check = by_price(:rewriting(:field("price", :compare(:at_least, :int(70))), :commutation))
  wrong_turn = each(1, 2)
  var calls = 0
  found = finding_in(check.run(priced_sizes(:missing_last), _ => {
    calls += 1
    ids(if calls == wrong_turn { "d b b" } else { "b d" })
  }))

  wrong: Mark? = Mark { too_many: 1, is_out_of_order: true }
  expect found.whole.query == found.parts[0].query and calls == 2
  expect (found.whole.mark, found.parts[0].mark)
    == if wrong_turn == 1 { (wrong, none) } else { (none, wrong) }
}

test "a whole run marks just the lone <= in each finding" {
  options = Options { seed: each(0..10) }
  expect verify(priced_sizes(), right_answer, options).verdict() == :passed

  report = verify(priced_sizes(), strict_answer, options)
  expect report.verdict() == :failed
  for found in report.findings {
    answers = answers_in(found)
    expect answers.any(answer => answer.mark is not none)
    for answer in answers {
      mark = answer.mark else continue
      expect answer.query.filter is :field(_, :compare(:at_most, _))
      expect mark.too_few > 0 and mark.too_many == 0
    }
  }
}

// These are recorded with marking switched off, as those in seeds.tests are.
expect digest(priced_sizes(), right_answer, seeds: 10) == "67e1d530d7d8e5b9"
expect digest(priced_sizes(), strict_answer, seeds: 10) == "44c91f1a1b2e9774"
