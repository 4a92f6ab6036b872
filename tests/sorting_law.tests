// What the check that compares a sorted answer with an unsorted one asks, and what it reports.

import ../addup { Check, Filter, Order, Outcome, Query }
import ./helpers { finding_in, ids_of, letters, three_prices }

const from_20 = Filter.field("price", :compare(:at_least, :int(20)))
const dearest_first = Order { field: "price", direction: :descending }

// The outcome, and the queries that the engine was asked. Each letter of an answer is an id.
fn answered(check: Check, unsorted: Str, sorted: Str) -> (Outcome, List<Query>) {
  var asked = List<Query>()
  outcome = check.run(three_prices(), query => {
    asked.push(query)
    letters(if query.order is none { unsorted } else { sorted })
  })

  (outcome, asked)
}

test "a record that only the sorted query finds is missing from the whole" {
  check = Check { law: :sorting(from_20), order: dearest_first }
  (outcome, _) = answered(check, unsorted: "b", sorted: "cb")
  expect "{finding_in(outcome)}" == """
    The part should equal the whole.
      whole: price >= 20  (1 returned)  wrong: 1 too few
      part 1: price >= 20 order by price descending  (2 returned)
      missing: c \{price: 30}: loaded 1, whole 0, parts 1
    """
}

test "only the sorted query can be out of order" {
  check = Check { law: :sorting(from_20), order: dearest_first }
  (outcome, _) = answered(check, unsorted: "bc", sorted: "bc")
  found = finding_in(outcome)
  expect found.faults.is_empty() and found.whole.mark is none
  expect "{found}".lines()[2].ends_with("(2 returned)  wrong: out of order")
}

test "with no filter, the whole is read from the sample and the engine is asked once" {
  check = Check { law: :sorting(:everything), order: dearest_first }
  (outcome, asked) = answered(check, unsorted: "", sorted: "cba")
  expect outcome == :passed(:matched_everything)
  expect asked == [Query { filter: :everything, order: dearest_first }]

  found = finding_in(answered(check, unsorted: "", sorted: "ca").0)
  expect "{found}".lines()[1] == "  whole: true  (3 loaded)"
  expect ids_of(found.faults.missing) == "b"
}

test "a hand-made check with no order asks the same query twice" {
  check = Check { law: :sorting(from_20) }
  expect check.is_supported(three_prices().schema)

  (outcome, asked) = answered(check, unsorted: "bc", sorted: "")
  expect outcome == :passed(:selective)
  expect asked == [Query { filter: from_20 }, Query { filter: from_20 }]
}
