// Cuts a failed check down to a small one that the engine still fails.

import ./check { Check, Finding, Query }
import ./filter { Condition, Filter }
import ./law { Law }
import ./rules { is_deserved, keeps_a_record, was_seen }
import ./sample { Sample }

// It's the check's recipe that's cut down and not its queries, so they still have to add up. Each
// step runs them again, and the finding that's returned is the last failure that was really seen.
pub fn reduce<E>(sample: Sample, first: Finding, engine: fn(Query) -> List<Text> fails E) -> Finding
    fails E {
  claim if succeeds {
    identical(result, first) or (was_seen(result) and is_deserved(sample, result))
  }

  claim if succeeds { keeps_a_record(result, first) }
  claim if succeeds { check_size(result.check) <= check_size(first.check) }
  claim if succeeds { are_ruled_out(sample, first, candidates(result.check)) }

  var finding = first

  // allow(may-not-terminate): `stet prove` shows that it ends, from the claim on `candidates`.
  loop {
    invariant keeps_a_record(finding, first)
    decreases check_size(finding.check)

    finding = next_failure(sample, first, candidates(finding.check), engine) else return finding
  }
}

fn next_failure<E>(
  sample: Sample,
  first: Finding,
  checks: [Check],
  engine: fn(Query) -> List<Text> fails E,
) -> Finding? fails E {
  claim if succeeds and result is some(finding) {
    was_seen(finding)
      and is_deserved(sample, finding)
      and keeps_a_record(finding, first)
      and any check in checks { identical(check, finding.check) }
  }

  claim if succeeds and result is none { are_ruled_out(sample, first, checks) }

  for at, check in checks {
    invariant are_ruled_out(sample, first, checks[..at])

    if not check.is_supported(sample.schema) { continue }
    if check.run(sample, engine) is :failed(finding) and finding.stands_for(first) {
      return finding
    }
  }

  none
}

// Each of the checks that the schema supports has been run, and either passed or had none of the
// first finding's records at fault.
spec fn are_ruled_out(sample: Sample, first: Finding, checks: [Check]) -> Bool {
  every check in checks {
    not check.is_supported(sample.schema)
      or any Check.run(tried) returned outcome {
        identical(tried, check) and not (outcome is :failed(other) and keeps_a_record(other, first))
      }
  }
}

// The checks that are one step smaller, with the largest steps first.
fn candidates(check: Check) -> List<Check> {
  claim every less in result { check_size(less) < check_size(check) }

  var checks = List<Check>()
  if check.order is not none { checks.push(Check { law: check.law }) }
  if check.law is not :unfiltered { checks.push(Check { law: :unfiltered, order: check.order }) }
  checks + smaller_laws(check.law).map(law => Check { law, order: check.order })
}

fn smaller_laws(law: Law) -> List<Law> {
  claim every less in result { law_size(less) < law_size(law) }

  match law {
    :unfiltered | :absence(_) => []
    :lookup(name, condition) => smaller_conditions(condition).map(less => Law.lookup(name, less))
    :true_false_unknown(scope, filter) => {
      smaller_pairs(scope, filter).map(((a, b)) => Law.true_false_unknown(a, b))
    }
    :around_value(scope, name, value) => {
      smaller_operands(scope).map(less => Law.around_value(less, name, value))
    }
    :narrowing(a, b) => smaller_pairs(a, b).map(((a2, b2)) => Law.narrowing(a2, b2))
    :widening(a, b) => smaller_pairs(a, b).map(((a2, b2)) => Law.widening(a2, b2))
    :relaxing(name, condition, toward) => {
      smaller_conditions(condition).map(less => Law.relaxing(name, less, toward))
    }
    :rewriting(filter, rule) => smaller_filters(filter).map(less => Law.rewriting(less, rule))
  }
}

fn smaller_pairs(a: Filter, b: Filter) -> List<(Filter, Filter)> {
  claim every pair in result {
    filter_size(pair.0) + filter_size(pair.1) < filter_size(a) + filter_size(b)
  }

  smaller_operands(a).map(less => (less, copy b)) + smaller_operands(b).map(less => (copy a, less))
}

// One of a law's own filters may be left out altogether.
fn smaller_operands(filter: Filter) -> List<Filter> {
  claim every less in result { filter_size(less) < filter_size(filter) }

  if filter is :everything { [] } else { [Filter.everything] + smaller_filters(filter) }
}

fn smaller_filters(filter: Filter) -> List<Filter> {
  claim every less in result { filter_size(less) < filter_size(filter) }

  match filter {
    :everything | :is_missing(_) => []
    :field(name, condition) => smaller_conditions(condition).map(less => Filter.field(name, less))
    :negated(inner) => [inner] + smaller_filters(inner).map(less => Filter.negated(less))
    :both(a, b) => {
      [a, b]
        + smaller_filters(a).map(less => Filter.both(less, b))
        + smaller_filters(b).map(less => Filter.both(a, less))
    }
    :either(a, b) => {
      [a, b]
        + smaller_filters(a).map(less => Filter.either(less, b))
        + smaller_filters(b).map(less => Filter.either(a, less))
    }
  }
}

// Values are kept as they are, since they came from the data and point to the records concerned.
fn smaller_conditions(condition: Condition) -> List<Condition> {
  claim every less in result { condition_size(less) < condition_size(condition) }

  match condition {
    :compare(_, _) | :starts_with(_) | :contains(_) => []
    :between(low, high) => [:compare(:at_least, low), :compare(:at_most, high)]
    :one_of([only]) => [:compare(:equal, only)]
    :one_of(choices) => {
      List.filled_by(choices.size, at => Condition.one_of(choices[..at] + choices[at + 1..]))
    }
  }
}

spec fn check_size(check: Check) -> Int { law_size(check.law) + Int(check.order is not none) }

spec fn law_size(law: Law) -> Int {
  claim result >= 0

  match law {
    :unfiltered => 0
    :absence(_) => 1
    :lookup(_, condition) | :relaxing(_, condition, _) => condition_size(condition)
    :true_false_unknown(a, b) | :narrowing(a, b) | :widening(a, b) =>
      1 + filter_size(a) + filter_size(b)
    :around_value(filter, _, _) | :rewriting(filter, _) => 1 + filter_size(filter)
  }
}

spec fn filter_size(filter: Filter) -> Int {
  claim result >= Int(filter is not :everything)

  match filter {
    :everything => 0
    :is_missing(_) => 1
    :field(_, condition) => condition_size(condition)
    :negated(inner) => 1 + filter_size(inner)
    :both(a, b) | :either(a, b) => 1 + filter_size(a) + filter_size(b)
  }
}

spec fn condition_size(condition: Condition) -> Int {
  match condition {
    :compare(_, _) | :starts_with(_) | :contains(_) => 1
    :between(_, _) => 2
    :one_of(choices) => 1 + choices.size
  }
}
