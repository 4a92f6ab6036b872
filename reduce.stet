// Cuts a failed check down to a small one that the engine still fails.

import ./check { Check, Finding, Query }
import ./filter { Condition, Filter }
import ./law { Law }
import ./sample { Sample }

// It's the check's recipe that's cut down and not its queries, so they still have to add up. Each
// step runs them again, and the finding that's returned is the last failure that was really seen.
pub fn reduce<E>(
  sample: Sample,
  take finding: Finding,
  engine: fn(Query) -> List<Text> fails E,
) -> Finding fails E {
  // allow(may-not-terminate): each candidate is smaller than the check that it came from.
  loop {
    finding = first_failure(sample, candidates(finding.check), engine) else return finding
  }
}

fn first_failure<E>(
  sample: Sample,
  checks: [Check],
  engine: fn(Query) -> List<Text> fails E,
) -> Finding? fails E {
  for check in checks {
    if check.is_supported(sample.schema) and check.run(sample, engine) is :failed(finding) {
      return finding
    }
  }

  none
}

// The checks that are one step smaller, with the largest steps first.
fn candidates(check: Check) -> List<Check> {
  var checks = List<Check>()
  if check.order is not none { checks.push(Check { law: check.law }) }
  if check.law is not :unfiltered { checks.push(Check { law: :unfiltered, order: check.order }) }
  checks + smaller_laws(check.law).map(law => Check { law, order: check.order })
}

fn smaller_laws(law: Law) -> List<Law> {
  match law {
    :unfiltered => []
    :lookup(name, condition) => smaller_conditions(condition).map(less => Law.lookup(name, less))
    :true_false_unknown(scope, filter) => {
      smaller_pairs(scope, filter).map(((a, b)) => Law.true_false_unknown(a, b))
    }
    :around_value(scope, name, value) => {
      smaller_operands(scope).map(less => Law.around_value(less, name, value))
    }
    :narrowing(a, b) => smaller_pairs(a, b).map(((a2, b2)) => Law.narrowing(a2, b2))
    :widening(a, b) => smaller_pairs(a, b).map(((a2, b2)) => Law.widening(a2, b2))
    :relaxing(name, condition, toward) => {
      smaller_conditions(condition).map(less => Law.relaxing(name, less, toward))
    }
    :rewriting(filter, rule) => smaller_filters(filter).map(less => Law.rewriting(less, rule))
  }
}

fn smaller_pairs(a: Filter, b: Filter) -> List<(Filter, Filter)> {
  smaller_operands(a).map(less => (less, copy b)) + smaller_operands(b).map(less => (copy a, less))
}

// One of a law's own filters may be left out altogether.
fn smaller_operands(filter: Filter) -> List<Filter> {
  if filter is :everything { [] } else { [Filter.everything] + smaller_filters(filter) }
}

fn smaller_filters(filter: Filter) -> List<Filter> {
  match filter {
    :everything | :is_missing(_) => []
    :field(name, condition) => smaller_conditions(condition).map(less => Filter.field(name, less))
    :negated(inner) => [inner] + smaller_filters(inner).map(less => Filter.negated(less))
    :both(a, b) => {
      [a, b]
        + smaller_filters(a).map(less => Filter.both(less, b))
        + smaller_filters(b).map(less => Filter.both(a, less))
    }
    :either(a, b) => {
      [a, b]
        + smaller_filters(a).map(less => Filter.either(less, b))
        + smaller_filters(b).map(less => Filter.either(a, less))
    }
  }
}

// Values are kept as they are, since they came from the data and point to the records concerned.
fn smaller_conditions(condition: Condition) -> List<Condition> {
  match condition {
    :compare(_, _) | :starts_with(_) | :contains(_) => []
    :between(low, high) => [:compare(:at_least, low), :compare(:at_most, high)]
    :one_of([only]) => [:compare(:equal, only)]
    :one_of(choices) => {
      List.filled_by(choices.size, at => Condition.one_of(choices[..at] + choices[at + 1..]))
    }
  }
}
