// Groups of related filters, whose results have to fit together whatever the records are.

import ./filter { Condition, Filter, Missing, Record, Value }
import ./rewrite { Rewrite, comparison }
import ./schema { Schema }

// The recipe for a group of filters. Every recipe gives a group that has to add up, so one can be
// drawn at random or cut down freely.
pub type Law =
  // With no filter, the engine returns what was loaded.
  | unfiltered
  // The engine finds just the loaded records that meet the condition, or at least them if the field
  // is loose. The other laws can't see a record that an index has lost or wrongly lists, if the
  // engine works out `not` and != from that same index.
  | lookup(field: Text, condition: Condition)
  // The engine says that a field is missing from just the records that were loaded without it. The
  // other laws all hold of an engine that has stored a default in its place.
  | absence(field: Text)
  // Within the scope, the filter is true, false or unknown of each record.
  | true_false_unknown(scope: Filter, filter: Filter)
  // Within the scope, each record's field is at, below or above the value, or is missing. A list
  // counts as the first of those that any of its values is, and as above if it has none.
  | around_value(scope: Filter, field: Text, value: Value)
  // `a` finds all that `a and b` does.
  | narrowing(a: Filter, b: Filter)
  // `a or b` finds all that `a` does.
  | widening(a: Filter, b: Filter)
  // A condition that's relaxed, toward a value if it can use one, finds all that it did before.
  | relaxing(field: Text, condition: Condition, toward: Value)
  | rewriting(filter: Filter, rule: Rewrite)
  // The filter finds the same records with no order as with the check's. An engine may answer a
  // sorted query from another index, with which all of its answers in that order agree.
  | sorting(filter: Filter)

// How the parts' results, taken together, relate to the whole's.
pub type Relation = partition | containment | equality

pub data Group {
  relation: Relation,
  whole: Filter,
  parts: List<Filter>,
  // Whether the parts' results are read from the sample, and not asked of the engine.
  are_parts_known: Bool = false,
} where parts.size >= 1

pub fn Law.group(self, schema: Schema) -> Group {
  claim every record: Record { result.adds_up(record, schema) }
  claim result.are_parts_known == (self is :lookup(_, _) | :absence(_))
  claim if result.are_parts_known { identical(result.parts, [result.whole]) }
  claim if self is :true_false_unknown(scope, filter) {
    result.relation is :partition
      and identical(result.whole, scope)
      and result.parts.size == (if schema.missing is :unknown { 3 } else { 2 })
      and every record: Record { result.sorts_by_truth(filter, record, schema) }
  }

  claim if self is :around_value(scope, _, _) {
    result.relation is :partition and identical(result.whole, scope)
  }

  claim if self is :rewriting(filter, _) | :sorting(filter) {
    result.relation is :equality and identical(result.whole, filter)
  }

  match self {
    :unfiltered => Group { relation: :equality, whole: :everything, parts: [:everything] }
    :lookup(name, condition) => {
      filter = Filter.field(name, condition)
      relation: Relation = if schema.matches_loosely(name) { :containment } else { :equality }
      Group { relation, whole: filter, parts: [filter], are_parts_known: true }
    }
    :absence(name) => {
      filter = Filter.is_missing(name)
      Group { relation: :equality, whole: filter, parts: [filter], are_parts_known: true }
    }
    :true_false_unknown(scope, filter) => true_false_unknown(scope, filter, schema.missing)
    :around_value(scope, name, value) => around_value(scope, name, value, schema)
    :narrowing(a, b) => Group { relation: :containment, whole: a, parts: [:both(a, b)] }
    :widening(a, b) => Group { relation: :containment, whole: :either(a, b), parts: [a] }
    :relaxing(name, condition, toward) => Group {
      relation: :containment,
      whole: :field(name, relaxed(condition, toward)),
      parts: [:field(name, condition)],
    }
    :rewriting(filter, rule) => {
      Group { relation: :equality, whole: filter, parts: [rule.apply(filter, schema)] }
    }
    :sorting(filter) => Group { relation: :equality, whole: filter, parts: [filter] }
  }
}

// No part selects a record that the whole doesn't, and no two select the same one. Unless the
// relation is containment, some part selects each record that the whole does.
pub spec fn Group.adds_up(self, record: Record, schema: Schema) -> Bool {
  in_whole = Int(@whole.selects_under(record, schema))
  in_parts = @parts.count(part => part.selects_under(record, schema))
  if @relation is :containment { in_parts <= in_whole } else { in_parts == in_whole }
}

// Of the whole's records, the first part has just those of which the filter is true, the second
// those of which it's false, and any third those of which it's unknown.
spec fn Group.sorts_by_truth(self, filter: Filter, record: Record, schema: Schema) -> Bool {
  home = match filter.truth_under(record, schema) {
    :yes => 0
    :no => 1
    :unknown => 2
  }

  every at, part in @parts {
    part.selects_under(record, schema) == (@whole.selects_under(record, schema) and at == home)
  }
}

fn true_false_unknown(scope: Filter, filter: Filter, missing: Missing) -> Group {
  var parts: List<Filter> = [within(scope, filter), within(scope, :negated(filter))]
  if missing is :unknown { parts.push(within(scope, unknown_part(filter))) }
  Group { relation: :partition, whole: scope, parts }
}

fn around_value(scope: Filter, name: Str, value: Value, schema: Schema) -> Group {
  var below = comparison(name, :less, value), above = comparison(name, :greater, value)
  if schema.is_list(name) {
    below = :both(below, comparison(name, :not_equal, value))
    above = :both(:negated(comparison(name, :at_most, value)), :negated(:is_missing(name)))
  }

  parts: List<Filter> = [
    within(scope, comparison(name, :equal, value)),
    within(scope, below),
    within(scope, above),
    within(scope, :is_missing(name)),
  ]

  Group { relation: :partition, whole: scope, parts }
}

fn within(scope: Filter, filter: Filter) -> Filter {
  if scope is :everything { filter } else { :both(scope, filter) }
}

// Selects the records of which the filter is unknown. It's spelled with `is_missing`, because few
// engines can ask whether a condition is unknown, and one that could would be marking its own work.
fn unknown_part(filter: Filter) -> Filter {
  claim every schema: Schema {
    schema.missing != :unknown or every record: Record {
      result.selects_under(record, schema) == (filter.truth_under(record, schema) == :unknown)
    }
  }

  match filter {
    :field(name, _) => :is_missing(name)
    :negated(inner) => unknown_part(inner)
    else => :both(could_be(filter, true), could_be(filter, false))
  }
}

// Selects the records of which the filter has this outcome, or is unknown.
fn could_be(filter: Filter, outcome: Bool) -> Filter {
  claim every schema: Schema {
    schema.missing != :unknown or every record: Record {
      result.selects_under(record, schema)
        == (filter.truth_under(record, schema) != if outcome { :no } else { :yes })
    }
  }

  match (filter, outcome) {
    (:everything | :is_missing(_), true) => filter
    (:everything | :is_missing(_), false) => :negated(filter)
    (:field(name, _), true) => :either(filter, :is_missing(name))
    (:field(name, _), false) => :either(:negated(filter), :is_missing(name))
    (:negated(inner), _) => could_be(inner, not outcome)
    (:both(a, b), true) | (:either(a, b), false) => {
      :both(could_be(a, outcome), could_be(b, outcome))
    }
    (:both(a, b), false) | (:either(a, b), true) => {
      :either(could_be(a, outcome), could_be(b, outcome))
    }
  }
}

// Returns a condition that accepts all that this one does, and usually more.
fn relaxed(condition: Condition, toward: Value) -> Condition {
  claim every value: Value {
    if condition.is_met_by(value) { result.is_met_by(value) }
  }

  match condition {
    :compare(:not_equal, _) => condition
    :compare(:equal, value) => :one_of([value, toward])
    :compare(:less | :at_most, high) | :between(_, high) => {
      :compare(:at_most, if is_smaller_number(high, toward) { toward } else { high })
    }
    :compare(:greater | :at_least, low) => {
      :compare(:at_least, if is_smaller_number(toward, low) { toward } else { low })
    }
    :one_of(choices) => :one_of(choices + [toward])
    :starts_with(prefix) => :starts_with(shortened(prefix))
    :contains(piece) => :contains(shortened(piece))
  }
}

// A bound on a text is never moved. One that's loose or can't be sorted by may have its own order,
// and relaxing treats all texts alike.
fn is_smaller_number(a: Value, b: Value) -> Bool {
  a is :int(_) | :float(_) and a.kind() == b.kind() and a.compare(b) is :less
}

// Drops the last character, unless it's the only one. Engines disagree about an empty pattern.
fn shortened(text: Str) -> Str {
  claim text.starts_with(result)

  shorter = text.first_bytes(max(text.size - 1, 0))
  if shorter.is_empty() { text } else { shorter }
}
