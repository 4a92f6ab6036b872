// Theorems about the package as a whole. This file is only here for its proofs.

import ./addup { Options, Query, Report, verify }
import ./check { fetch }
import ./filter { Condition, Filter, Operator, Record, Value }
import ./judge { judge, times_in }
import ./law { Group, Law }
import ./order { Order }
import ./proofs/counting { right_results_add_up }
import ./sample { Sample }
import ./schema { Field, Schema, Sorting }

pub proof fn right_results_pass(sample: Sample, law: Law, whole: [Text], parts: [List<Text>]) {
  spec group = law.group(sample.schema)

  require sample.is_right(group.whole, whole), parts.size == group.parts.size
  require every at, ids in parts { sample.is_right(group.parts[at], ids) }

  claim judge(sample, group, whole, parts).is_empty()

  right_results_add_up(sample, group, whole, parts)
}

// Whatever the ids are, results that pass have each one equally often on both sides, or for
// containment, no more often in the part. Each query has all of a record's copies or none.
pub proof fn passing_results_add_up(
  sample: Sample,
  group: Group,
  whole: [Text],
  parts: [List<Text>],
  id: Text,
) {
  require judge(sample, group, whole, parts).is_empty()

  claim times_in(parts, id) <= whole.count_of(id)
  claim group.relation == :containment or times_in(parts, id) == whole.count_of(id)
  claim every ids in [whole] + parts {
    not ids.has(id)
      or (sample.position(id) is some(at) and ids.count_of(id) == sample.rows[at].copies)
  }
}

// The other claims share `Value.compare` with the code. This says, without it, that each comparison
// that an engine can be given means what its symbol does.
pub proof fn comparisons_are_plain(field: Field, held: Value, operator: Operator, asked: Value) {
  require held.kind() == field.kind, field.supports(:compare(operator, asked))
  require if held is :float(number) { number.is_finite() }

  spec holds = match (held, asked) {
    (:int(a), :int(b)) => allows(operator, a < b, a == b, a > b)
    (:float(a), :float(b)) => allows(operator, a < b, a == b, a > b)
    (:text(a), :text(b)) => allows(operator, a < b, a == b, a > b)
    (:bool(a), :bool(b)) => allows(operator, a < b, a == b, a > b)
    else => false
  }

  claim every record: Record {
    every schema: Schema {
      if record.fields.get(field.name) is some(found) and identical(found, held) {
        Filter.field(field.name, :compare(operator, asked)).truth_under(record, schema)
          == if holds { :yes } else { :no }
      }
    }
  }
}

spec fn allows(operator: Operator, is_less: Bool, is_equal: Bool, is_greater: Bool) -> Bool {
  (is_less and operator is :less | :at_most | :not_equal)
    or (is_equal and operator is :equal | :at_most | :at_least)
    or (is_greater and operator is :greater | :at_least | :not_equal)
}

// README.md's table of the treatments of missing values, which an empty list may be declared to
// follow too.
pub proof fn missing_is_as_declared(
  schema: Schema,
  record: Record,
  name: Text,
  condition: Condition,
) {
  require not record.fields.has(name)
  require if record.lists.get(name) is some(values) {
    values.is_empty() and schema.field(name) is some(field) and field.shape is :list(:missing)
  }

  spec asked = Filter.field(name, condition).truth_under(record, schema)
  spec negated = Filter.negated(:field(name, condition)).truth_under(record, schema)
  spec is_unequal = condition is :compare(:not_equal, _)

  claim Filter.is_missing(name).truth_under(record, schema) is :yes
  claim match schema.missing {
    :unknown => asked is :unknown and negated is :unknown
    :no_match => asked is :no and negated is :yes
    :unequal => (asked, negated) == if is_unequal { (:yes, :no) } else { (:no, :yes) }
  }
}

// Any other list isn't missing. A condition is true of it if one of its values meets that, or for
// != if none is equal, and is otherwise false.
pub proof fn lists_are_as_declared(
  schema: Schema,
  record: Record,
  name: Text,
  values: [Value],
  condition: Condition,
) {
  require not record.fields.has(name)
  require record.lists.get(name) is some(loaded) and identical(loaded, values)
  require schema.field(name) is some(field)
    and field.shape is :list(empty)
    and (empty is :present or not values.is_empty())

  spec holds = if condition is :compare(:not_equal, other) {
    not any value in values { Condition.compare(:equal, other).is_met_by(value) }
  } else {
    any value in values { condition.is_met_by(value) }
  }

  claim Filter.is_missing(name).truth_under(record, schema) is :no
  claim Filter.field(name, condition).truth_under(record, schema) == if holds { :yes } else { :no }
}

// The records differ at most in the order of their lists' values, and in how often each is there.
spec fn are_rearranged(a: Record, b: Record) -> Bool {
  identical(a.fields, b.fields) and every name: Text {
    match (a.lists.get(name), b.lists.get(name)) {
      (some(x), some(y)) => are_among(x, y) and are_among(y, x)
      (none, none) => true
      else => false
    }
  }
}

spec fn are_among(values: [Value], others: [Value]) -> Bool {
  every value in values {
    any other in others { identical(value, other) }
  }
}

pub proof fn rearranging_keeps_truth(schema: Schema, filter: Filter, a: Record, b: Record) {
  require are_rearranged(a, b)

  claim filter.truth_under(a, schema) == filter.truth_under(b, schema)

  match filter {
    :everything | :field(_, _) | :is_missing(_) => {}
    :negated(inner) => rearranging_keeps_truth(schema, inner, a, b)
    :both(left, right) | :either(left, right) => {
      rearranging_keeps_truth(schema, left, a, b)
      rearranging_keeps_truth(schema, right, a, b)
    }
  }
}

// A sample has no NaN.
pub proof fn rearranging_keeps_order(
  order: Order,
  sorting: Sorting,
  a: Record,
  b: Record,
  other: Record,
) {
  require are_rearranged(a, b)
  require if a.lists.get(order.field) is some(values) {
    every value in values { not (value is :float(number) and number.is_nan()) }
  }

  claim order.puts_before(a, other, sorting) == order.puts_before(b, other, sorting)
  claim order.puts_before(other, a, sorting) == order.puts_before(other, b, sorting)
}

// The other claims see the engine only through `fetch`. An engine with effects might answer
// these two calls differently.
pub fn fetch_changes_nothing(
  sample: Sample,
  query: Query,
  engine: pure fn(Query) -> List<Text>,
) -> Bool {
  claim result

  fetch(sample, query, :engine, engine) == engine(query)
}

// The package's own loops and recursions all end. This isn't claimed on `verify`, since a user's
// engine may wait for as long as it likes.
pub fn verify_ends(
  sample: Sample,
  engine: pure fn(Query) -> List<Text>,
  options: Options,
) -> Report {
  claim terminates

  verify(sample, engine, options)
}
