// Cuts a failed check down to a small one that the engine still fails.

import ./check { Check, Query }
import ./filter { Condition, Filter }
import ./finding { Finding }
import ./law { Law }
import ./rules { is_deserved, keeps_a_record, was_seen }
import ./sample { Sample }

// It's the check's recipe that's cut down and not its queries, so they still have to add up. Each
// step runs them again, and the finding that's returned is the last failure that was really seen.
pub fn reduce<E>(sample: Sample, first: Finding, engine: fn(Query) -> List<Text> fails E) -> Finding
    fails E {
  claim if succeeds {
    identical(result, first) or (was_seen(result) and is_deserved(sample, result))
  }

  claim if succeeds { keeps_a_record(result, first) }
  claim if succeeds { check_size(result.check) <= check_size(first.check) }
  claim if succeeds {
    any count: Size {
      candidate(result.check, count) is none
        and every place in 0..count { is_ruled_out(sample, first, candidate(result.check, place)) }
    }
  }

  var finding = first, start: Size = 0

  // allow(may-not-terminate): `stet prove` shows that it ends, from the claims on `candidate`.
  loop {
    decreases 2 * check_size(finding.check) + Int(start > 0)

    // Going back to the first candidate after every step would try each again and again.
    if next_failure(sample, first, finding.check, start, engine) is some((smaller, place)) {
      finding = smaller
      start = place
    } else if start > 0 {
      start = 0
    } else {
      return finding
    }
  }
}

// Tries the check's candidates from `start` on, and returns the first to fail, with its place.
fn next_failure<E>(
  sample: Sample,
  first: Finding,
  check: Check,
  start: Size,
  engine: fn(Query) -> List<Text> fails E,
) -> (Finding, Size)? fails E {
  claim if succeeds and result is some((finding, _)) {
    was_seen(finding)
      and is_deserved(sample, finding)
      and keeps_a_record(finding, first)
      and check_size(finding.check) < check_size(check)
  }

  claim if succeeds and result is none {
    any count: Size {
      candidate(check, count) is none
        and every place in start..count { is_ruled_out(sample, first, candidate(check, place)) }
    }
  }

  var place = start

  // allow(may-not-terminate): as above.
  loop {
    invariant every earlier in start..place {
      is_ruled_out(sample, first, candidate(check, earlier))
    }

    decreases 2 * check_size(check) + 2 - place

    smaller = try candidate(check, place)
    if smaller.is_supported(sample.schema)
        and smaller.run(sample, engine) is :failed(finding)
        and finding.stands_for(first) {
      return (finding, place)
    }

    place += 1
  }
}

// If the schema supports the check, it has been run, and either passed or had none of the first
// finding's records at fault.
spec fn is_ruled_out(sample: Sample, first: Finding, smaller: Check?) -> Bool {
  smaller is some(check)
    and (not check.is_supported(sample.schema)
      or any Check.run(tried) returned outcome {
        identical(tried, check) and not (outcome is :failed(other) and keeps_a_record(other, first))
      })
}

// A large check has too many candidates to hold at once. So the functions below go through them in
// order, and build only the one at which this runs out.
type Countdown { left: Size }

fn Countdown.is_due(edit self) -> Bool {
  if @left == 0 { return true }
  @left -= 1
  false
}

// One of the checks that are a step smaller, with the largest steps first, or none after the last.
fn candidate(check: Check, place: Size) -> Check? {
  claim if result is some(less) {
    check_size(less) < check_size(check) and place <= 2 * check_size(check) + 1
  }

  var turn = Countdown { left: place }
  if check.order is not none and turn.is_due() { return Check { law: check.law } }
  if check.law is not :unfiltered and turn.is_due() { return Check { ..check, law: :unfiltered } }
  Check { law: try smaller_law(check.law, edit turn), order: check.order }
}

fn smaller_law(law: Law, edit turn: Countdown) -> Law? {
  claim if result is some(less) { law_size(less) < law_size(law) and turn.left == 0 }
  claim (old turn).left - turn.left <= 2 * law_size(law)

  match law {
    :unfiltered | :absence(_) => none
    :lookup(name, condition) => :lookup(name, try smaller_condition(condition, edit turn))
    :true_false_unknown(scope, filter) => {
      smaller_pair(scope, filter, edit turn).map(((a, b)) => Law.true_false_unknown(a, b))
    }
    :around_value(scope, name, value) => {
      :around_value(try smaller_operand(scope, edit turn), name, value)
    }
    :narrowing(a, b) => smaller_pair(a, b, edit turn).map(((a2, b2)) => Law.narrowing(a2, b2))
    :widening(a, b) => smaller_pair(a, b, edit turn).map(((a2, b2)) => Law.widening(a2, b2))
    :relaxing(name, condition, toward) => {
      :relaxing(name, try smaller_condition(condition, edit turn), toward)
    }
    :rewriting(filter, rule) => :rewriting(try smaller_filter(filter, edit turn), rule)
    :sorting(filter) => :sorting(try smaller_filter(filter, edit turn))
  }
}

fn smaller_pair(a: Filter, b: Filter, edit turn: Countdown) -> (Filter, Filter)? {
  claim if result is some((a2, b2)) {
    filter_size(a2) + filter_size(b2) < filter_size(a) + filter_size(b) and turn.left == 0
  }

  claim (old turn).left - turn.left <= 2 * (1 + filter_size(a) + filter_size(b))

  if smaller_operand(a, edit turn) is some(less) { return (less, b) }
  less = try smaller_operand(b, edit turn)
  (a, less)
}

// One of a law's own filters may be left out altogether.
fn smaller_operand(filter: Filter, edit turn: Countdown) -> Filter? {
  claim if result is some(less) { filter_size(less) < filter_size(filter) and turn.left == 0 }
  claim (old turn).left - turn.left <= 1 + 2 * filter_size(filter)

  if filter is not :everything and turn.is_due() { return :everything }
  smaller_filter(filter, edit turn)
}

fn smaller_filter(filter: Filter, edit turn: Countdown) -> Filter? {
  claim if result is some(less) { filter_size(less) < filter_size(filter) and turn.left == 0 }
  claim (old turn).left - turn.left <= 2 * filter_size(filter)

  match filter {
    :everything | :is_missing(_) => none
    :field(name, condition) => {
      smaller_condition(condition, edit turn).map(less => Filter.field(name, less))
    }
    :negated(inner) => {
      if turn.is_due() { return inner }
      :negated(try smaller_filter(inner, edit turn))
    }
    :both(a, b) | :either(a, b) => {
      if turn.is_due() { return a }
      if turn.is_due() { return b }
      if smaller_filter(a, edit turn) is some(less) { return joined_like(filter, less, b) }
      less = try smaller_filter(b, edit turn)
      joined_like(filter, a, less)
    }
  }
}

fn joined_like(model: Filter, take a: Filter, take b: Filter) -> Filter {
  if model is :both(_, _) { :both(a, b) } else { :either(a, b) }
}

// Values are kept as they are, since they came from the data and point to the records concerned.
fn smaller_condition(condition: Condition, edit turn: Countdown) -> Condition? {
  claim if result is some(less) {
    condition_size(less) < condition_size(condition) and turn.left == 0
  }

  claim (old turn).left - turn.left <= condition_size(condition)

  match condition {
    :compare(_, _) | :starts_with(_) | :contains(_) => {}
    :between(low, high) => {
      if turn.is_due() { return :compare(:at_least, low) }
      if turn.is_due() { return :compare(:at_most, high) }
    }
    :one_of([only]) => if turn.is_due() { return :compare(:equal, only) }
    :one_of(choices) => {
      for at in 0..choices.size {
        if turn.is_due() { return :one_of(choices[..at] + choices[at + 1..]) }
      }
    }
  }

  none
}

spec fn check_size(check: Check) -> Int { law_size(check.law) + Int(check.order is not none) }

spec fn law_size(law: Law) -> Int {
  claim result >= 0

  match law {
    :unfiltered => 0
    :absence(_) => 1
    :lookup(_, condition) | :relaxing(_, condition, _) => condition_size(condition)
    :true_false_unknown(a, b) | :narrowing(a, b) | :widening(a, b) =>
      1 + filter_size(a) + filter_size(b)
    :around_value(filter, _, _) | :rewriting(filter, _) | :sorting(filter) =>
      1 + filter_size(filter)
  }
}

spec fn filter_size(filter: Filter) -> Int {
  claim result >= Int(filter is not :everything)

  match filter {
    :everything => 0
    :is_missing(_) => 1
    :field(_, condition) => condition_size(condition)
    :negated(inner) => 1 + filter_size(inner)
    :both(a, b) | :either(a, b) => 1 + filter_size(a) + filter_size(b)
  }
}

spec fn condition_size(condition: Condition) -> Int {
  match condition {
    :compare(_, _) | :starts_with(_) | :contains(_) => 1
    :between(_, _) => 2
    :one_of(choices) => 1 + choices.size
  }
}
