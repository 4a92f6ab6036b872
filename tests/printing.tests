// How a report and its findings print.

import ../addup { Check, Field, Options, Order, verify }
import ./engines { Engine }
import ./helpers { age, animals, finding, finding_in, lettered, letters, three_prices }

test "a finding prints its queries and the records at fault" {
  engine = Engine { sample: animals(), bug: :at_most_is_less }
  expect "{finding(engine.sample, engine, :rewriting(age(:at_most, 9), :complement))}" == """
    The part should equal the whole.
      whole: age <= 9  (25 returned)  wrong: 2 too few
      part 1: not (age > 9)  (27 returned)
      missing: r7 \{age: 9, name: "heron", kg: 1.75, tame: false}: loaded 1, whole 0, parts 1
      missing: r33 \{age: 9, name: "émeu", kg: 0}: loaded 1, whole 0, parts 1
    """
}

test "a finding prints foreign ids and inversions, and counts what it leaves out" {
  sample = animals()
  sorted = Check { law: :unfiltered, order: Order { field: "kg", direction: :ascending } }
  unsorting = Engine { sample, bug: :ignores_order }
  misordered = "{finding_in(sorted.run(sample, query => unsorting.run(query)))}"
  expect misordered.contains("  out of order: r0 \{} came before r1 ")
  expect misordered.ends_with(" in true order by kg ascending")

  haunted = Engine { sample, bug: :returns_a_deleted_id }
  foreign = finding(sample, haunted, :rewriting(:is_missing("kg"), :repetition))
  expect "{foreign}".ends_with("  not in the sample: gone")

  emptied = finding(sample, Engine { sample, bug: :returns_nothing }, :unfiltered)
  expect "{emptied}".ends_with("  missing: 37 more")
}

test "a report on one check is in the singular, and three records are listed with no more" {
  lines = "{verify(three_prices(), _ => [], Options { checks: 1 })}".lines().map(line => copy line)
  expect lines[0] == "failed: 1 finding in 1 check"
  expect lines.filter(line => line.starts_with("  missing: ")) == [
    "  missing: a \{price: 10}: loaded 1, whole 1, parts 0",
    "  missing: b \{price: 20}: loaded 1, whole 1, parts 0",
    "  missing: c \{price: 30}: loaded 1, whole 1, parts 0",
  ]
}

test "an id that's returned from an empty sample is one finding" {
  report = verify(lettered(Field { name: "price", kind: :int }, []), _ => ["ghost"])
  expect report.verdict() == :failed
  expect report.findings is [found] and "{found}" == """
    The part should equal the whole.
      whole: true  (0 loaded)
      part 1: true  (1 returned)  wrong: 1 too many
      not in the sample: ghost
    """
}

test "a field's name is quoted in the queries and the advice, but not in a record" {
  sample = lettered(Field { name: "last seen", kind: :int }, [:int(1), :int(2)], :unsupported)
  check = Check { law: :lookup("last seen", :compare(:equal, :int(1))) }
  expect "{finding_in(check.run(sample, _ => letters("ab")))}" == """
    The part should equal the whole.
      whole: "last seen" = 1  (2 returned)  wrong: 1 too many
      part 1: "last seen" = 1  (1 loaded)
      extra: b \{last seen: 2}: loaded 1, whole 1, parts 0
      If "last seen" is meant to match loosely, give its Field `is_loose: true`.
    """
}
