// Theorems about the package as a whole. This file is only here for its proofs.

import ./addup { Options, Query, Report, verify }
import ./check { Check, fetch }
import ./filter { Condition, Filter, Operator, Ordering, Record, Value }
import ./judge { judge, times_in }
import ./law { Group }
import ./leeway { leaning_truth, settled_for }
import ./mark { Mark }
import ./order { Order, belongs_before }
import ./rules { is_in_order, is_mark_of, may_select, must_select }
import ./sample { Sample }
import ./schema { Field, Schema, Sorting }

// Whatever the ids are, results that pass have each one equally often on both sides, or for
// containment, no more often in the part. Each query has all of a record's copies or none.
pub proof fn passing_results_add_up(
  sample: Sample,
  group: Group,
  whole: [Text],
  parts: [List<Text>],
  id: Text,
) {
  require judge(sample, group, whole, parts).is_empty()

  claim times_in(parts, id) <= whole.count_of(id)
  claim group.relation == :containment or times_in(parts, id) == whole.count_of(id)
  claim every ids in [whole] + parts {
    not ids.has(id)
      or (sample.position(id) is some(at) and ids.count_of(id) == sample.rows[at].copies)
  }
}

// The other claims share `Value.compare` with the code. This says, without it, that each comparison
// that an engine can be given means what its symbol does.
pub proof fn comparisons_are_plain(field: Field, held: Value, operator: Operator, asked: Value) {
  require held.kind() == field.kind, field.supports(:compare(operator, asked))
  require if held is :float(number) { number.is_finite() }

  spec holds = match (held, asked) {
    (:int(a), :int(b)) => allows(operator, a < b, a == b, a > b)
    (:float(a), :float(b)) => allows(operator, a < b, a == b, a > b)
    (:text(a), :text(b)) => allows(operator, a < b, a == b, a > b)
    (:bool(a), :bool(b)) => allows(operator, a < b, a == b, a > b)
    else => false
  }

  claim every record: Record {
    every schema: Schema {
      if record.fields.get(field.name) is some(found) and identical(found, held) {
        Filter.field(field.name, :compare(operator, asked)).truth_under(record, schema)
          == if holds { :yes } else { :no }
      }
    }
  }
}

spec fn allows(operator: Operator, is_less: Bool, is_equal: Bool, is_greater: Bool) -> Bool {
  (is_less and operator is :less | :at_most | :not_equal)
    or (is_equal and operator is :equal | :at_most | :at_least)
    or (is_greater and operator is :greater | :at_least | :not_equal)
}

// README.md's table of the treatments of missing values, which an empty list may be declared to
// follow too.
pub proof fn missing_is_as_declared(
  schema: Schema,
  record: Record,
  name: Text,
  condition: Condition,
) {
  require not record.fields.has(name)
  require if record.lists.get(name) is some(values) {
    values.is_empty() and schema.field(name) is some(field) and field.shape is :list(:missing)
  }

  spec asked = Filter.field(name, condition).truth_under(record, schema)
  spec negated = Filter.negated(:field(name, condition)).truth_under(record, schema)
  spec is_unequal = condition is :compare(:not_equal, _)

  claim Filter.is_missing(name).truth_under(record, schema) is :yes
  claim match schema.missing {
    :unknown => asked is :unknown and negated is :unknown
    :no_match => asked is :no and negated is :yes
    :unequal => (asked, negated) == if is_unequal { (:yes, :no) } else { (:no, :yes) }
  }
}

// Any other list isn't missing. A condition is true of it if one of its values meets that, or for
// != if none is equal, and is otherwise false.
pub proof fn lists_are_as_declared(
  schema: Schema,
  record: Record,
  name: Text,
  values: [Value],
  condition: Condition,
) {
  require not record.fields.has(name)
  require record.lists.get(name) is some(loaded) and identical(loaded, values)
  require schema.field(name) is some(field)
    and field.shape is :list(empty)
    and (empty is :present or not values.is_empty())

  spec holds = if condition is :compare(:not_equal, other) {
    not any value in values { Condition.compare(:equal, other).is_met_by(value) }
  } else {
    any value in values { condition.is_met_by(value) }
  }

  claim Filter.is_missing(name).truth_under(record, schema) is :no
  claim Filter.field(name, condition).truth_under(record, schema) == if holds { :yes } else { :no }
}

// The records differ at most in the order of their lists' values, and in how often each is there.
spec fn are_rearranged(a: Record, b: Record) -> Bool {
  identical(a.fields, b.fields) and every name: Text {
    match (a.lists.get(name), b.lists.get(name)) {
      (some(x), some(y)) => are_among(x, y) and are_among(y, x)
      (none, none) => true
      else => false
    }
  }
}

spec fn are_among(values: [Value], others: [Value]) -> Bool {
  every value in values {
    any other in others { identical(value, other) }
  }
}

pub proof fn rearranging_keeps_truth(schema: Schema, filter: Filter, a: Record, b: Record) {
  require are_rearranged(a, b)

  claim filter.truth_under(a, schema) == filter.truth_under(b, schema)

  match filter {
    :everything | :field(_, _) | :is_missing(_) => {}
    :negated(inner) => rearranging_keeps_truth(schema, inner, a, b)
    :both(left, right) | :either(left, right) => {
      rearranging_keeps_truth(schema, left, a, b)
      rearranging_keeps_truth(schema, right, a, b)
    }
  }
}

// A sample has no NaN.
pub proof fn rearranging_keeps_order(
  order: Order,
  sorting: Sorting,
  a: Record,
  b: Record,
  other: Record,
) {
  require are_rearranged(a, b)
  require if a.lists.get(order.field) is some(values) {
    every value in values { not (value is :float(number) and number.is_nan()) }
  }

  claim belongs_before(order, sorting, a, other) == belongs_before(order, sorting, b, other)
  claim belongs_before(order, sorting, other, a) == belongs_before(order, sorting, other, b)
}

// The filter has no condition on a loose field and no range on a text that can't be sorted by, so
// it has one right answer.
spec fn is_plain(schema: Schema, filter: Filter) -> Bool {
  match filter {
    :everything | :is_missing(_) => true
    :field(name, condition) => if schema.field(name) is some(field) {
      not field.is_loose
        and not (field.kind is :text
          and (schema.sorting is :unsupported or field.lacks.has(:sorting))
          and condition is :between(_, _) | :compare(:less | :at_most | :greater | :at_least, _))
    }
    :negated(inner) => is_plain(schema, inner)
    :both(a, b) | :either(a, b) => is_plain(schema, a) and is_plain(schema, b)
  }
}

proof fn plain_leaves_no_choice(schema: Schema, filter: Filter, record: Record) {
  require is_plain(schema, filter)

  claim leaning_truth(filter, record, schema, :toward_false) == filter.truth_under(record, schema)
  claim leaning_truth(filter, record, schema, :toward_true) == filter.truth_under(record, schema)

  match filter {
    :everything | :field(_, _) | :is_missing(_) => {}
    :negated(inner) => plain_leaves_no_choice(schema, inner, record)
    :both(a, b) | :either(a, b) => {
      plain_leaves_no_choice(schema, a, record)
      plain_leaves_no_choice(schema, b, record)
    }
  }
}

// A condition with one right answer can be compared with the sample, if the engine can run it.
pub proof fn plain_conditions_can_be_looked_up(schema: Schema, name: Text, condition: Condition) {
  require is_plain(schema, :field(name, condition)), schema.supports(:field(name, condition))

  claim Check { law: :lookup(name, condition) }.is_supported(schema)
}

// The mark on the answer to such a filter is exactly its difference from the right one.
pub proof fn plain_marks_are_exact(sample: Sample, query: Query, ids: [Text], mark: Mark?) {
  require is_plain(sample.schema, query.filter), is_mark_of(sample, query, ids, mark)

  claim (mark is none) == (sample.is_right(query.filter, ids) and is_in_order(sample, query, ids))
  claim if mark is some(found) {
    found.too_few == sample.rows.sum(row => {
      max(sample.times_due(query.filter, row) - ids.count_of(row.record.id), 0)
    })
  }

  claim if mark is some(found) {
    found.too_many
      == ids.count(id => sample.position(id) is none) + sample.rows.sum(row => {
        max(ids.count_of(row.record.id) - sample.times_due(query.filter, row), 0)
      })
  }

  prove every row in sample.rows {
    must_select(sample, query.filter, row) == query.filter.selects_under(row.record, sample.schema)
      and may_select(sample, query.filter, row) == must_select(sample, query.filter, row)
  } by {
    plain_leaves_no_choice(sample.schema, query.filter, row.record)
  }
}

// Whatever the filter is, an answer isn't marked if it's in order, has the records that it must and
// only those that it may, and has each as often as it was loaded. A plain scan's is one of those.
pub proof fn allowed_answers_are_unmarked(sample: Sample, query: Query, ids: [Text], mark: Mark?) {
  require is_mark_of(sample, query, ids, mark), is_in_order(sample, query, ids)

  spec is_allowed = (every id in ids { sample.position(id) is not none })
    and every row in sample.rows {
      times = ids.count_of(row.record.id)
      (times == 0 and not must_select(sample, query.filter, row))
        or (times == row.copies and may_select(sample, query.filter, row))
    }

  claim (mark is none) == is_allowed
  claim if sample.is_right(query.filter, ids) { mark is none }
}

// How a right engine may compare two values, in README.md's terms. It may order texts in any way if
// they're loose or can't be sorted by, and on a loose field it may take different values as equal.
spec fn may_compare(
  field: Field,
  sorting: Sorting,
  held: Value,
  asked: Value,
  seen: Ordering,
) -> Bool {
  if held == asked { return seen is :equal }
  if seen is :equal { return field.is_loose }

  is_unsorted = sorting is :unsupported or field.lacks.has(:sorting)
  seen == held.compare(asked) or (field.kind is :text and (field.is_loose or is_unsorted))
}

// The claims on marks share `settled_for` and `Settled.has` with the code. This says, without them,
// that however a right engine compares values, it agrees with a plain scan on each settled one.
pub proof fn settled_values_leave_no_choice(
  field: Field,
  sorting: Sorting,
  held: Value,
  condition: Condition,
  sees: fn(Value) -> Ordering,
  finds_pattern: Bool,
) {
  require field.compares_with(held), field.supports(condition)
  require settled_for(field, sorting, condition).has(held, condition)
  require every asked: Value {
    if field.compares_with(asked) { may_compare(field, sorting, held, asked, sees(asked)) }
  }

  spec is_found = match condition {
    :compare(operator, asked) => {
      allows(operator, sees(asked) is :less, sees(asked) is :equal, sees(asked) is :greater)
    }
    :between(low, high) => sees(low) is not :less and sees(high) is not :greater
    :one_of(choices) => any choice in choices { sees(choice) is :equal }
    :starts_with(_) | :contains(_) =>
      condition.is_met_by(held) or (field.is_loose and finds_pattern)
  }

  claim is_found == condition.is_met_by(held)
}

// The other claims see the engine only through `fetch`. An engine with effects might answer
// these two calls differently.
pub fn fetch_changes_nothing(
  sample: Sample,
  query: Query,
  engine: pure fn(Query) -> List<Text>,
) -> Bool {
  claim result

  fetch(sample, query, :engine, engine) == engine(query)
}

// The package's own loops and recursions all end. This isn't claimed on `verify`, since a user's
// engine may wait for as long as it likes.
pub fn verify_ends(
  sample: Sample,
  engine: pure fn(Query) -> List<Text>,
  options: Options,
) -> Report {
  claim terminates

  verify(sample, engine, options)
}
