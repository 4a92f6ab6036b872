// What a schema leaves open. On a loose field, or in a range on a text that may have its own order,
// engines that are all right by what was declared can disagree about a record.

import ./filter {
  Condition, Filter, Record, Truth, Value, conjunction, disjunction, negation, truth_of,
}
import ./schema { Field, Schema, Sorting }

// The values of which every right engine says the same as a plain scan does, for some condition.
// Any other value is left open.
pub table Settled | has_every_match: Bool {
  every_value     | true
  // Those that meet it exactly. A loose field may find others too.
  matches         | true
  // Those that don't. The more that a loose field takes as equal, the less it finds by !=, < and >.
  mismatches      | false
  // In an engine's own order, a text is equal to itself, and that's all that is known.
  equal_to_bounds | false
}

pub fn settled_for(field: Field, sorting: Sorting, condition: Condition) -> Settled {
  if condition.is_range() and may_have_own_order(field, sorting) { return :equal_to_bounds }
  if not field.is_loose { return :every_value }
  if condition is :compare(:not_equal | :less | :greater, _) { :mismatches } else { :matches }
}

// Whether the engine's ranges may order the field's texts in their own way, and not by bytes.
fn may_have_own_order(field: Field, sorting: Sorting) -> Bool {
  field.kind is :text and (field.is_loose or not field.is_sortable(sorting))
}

pub fn Settled.has(self, value: Value, condition: Condition) -> Bool {
  match self {
    :every_value => true
    :matches => condition.is_met_by(value)
    :mismatches => not condition.is_met_by(value)
    :equal_to_bounds => {
      (condition is :compare(_, bound) and value == bound)
        or (condition is :between(low, high) and value == low and value == high)
    }
  }
}

// Which way to decide whatever is left open.
pub table Lean | opposite: Lean {
  toward_true  | :toward_false
  toward_false | :toward_true
}

// The nearest to true, or to false, that a right engine can find the filter. Each condition is
// decided separately.
pub fn leaning_truth(filter: Filter, record: Record, schema: Schema, lean: Lean) -> Truth {
  // A plain scan is always one of the right answers.
  claim if lean is :toward_true {
    is_at_most(filter.truth_under(record, schema), result)
  } else {
    is_at_most(result, filter.truth_under(record, schema))
  }

  match filter {
    :field(name, condition) if schema.field(name) is some(field) => {
      settled = settled_for(field, schema.sorting, condition)
      if record.fields.get(name) is some(value) {
        return truth_of(meets(value, condition, settled, lean))
      }

      values = schema.list_in(record, name) else return condition.truth(none, schema.missing)
      truth_of(list_meets(values, condition, settled, lean))
    }
    :everything | :field(_, _) | :is_missing(_) => filter.truth_under(record, schema)
    :negated(inner) => negation(leaning_truth(inner, record, schema, lean.opposite))
    :both(a, b) => {
      conjunction(leaning_truth(a, record, schema, lean), leaning_truth(b, record, schema, lean))
    }
    :either(a, b) => {
      disjunction(leaning_truth(a, record, schema, lean), leaning_truth(b, record, schema, lean))
    }
  }
}

// False is below unknown, which is below true.
spec fn is_at_most(a: Truth, b: Truth) -> Bool { a == b or a is :no or b is :yes }

fn meets(value: Value, condition: Condition, settled: Settled, lean: Lean) -> Bool {
  if settled.has(value, condition) { condition.is_met_by(value) } else { lean is :toward_true }
}

fn list_meets(values: [Value], condition: Condition, settled: Settled, lean: Lean) -> Bool {
  if condition is :compare(:not_equal, _) {
    values.all(value => meets(value, condition, settled, lean))
  } else {
    values.any(value => meets(value, condition, settled, lean))
  }
}
