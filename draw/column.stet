// Gathers each field's values, from which the checks' conditions are built.

import ../filter { Value }
import ../sample { Sample }
import ../schema { Field }

// A field, and the different values that it has in the sample, from the least.
pub data Column { field: Field, values: List<Value> } where values.size >= 1

pub spec fn Column.is_of(self, sample: Sample) -> Bool {
  sample.schema.field(@field.name) is some(field)
    and field.kind == @field.kind
    and every value in @values { @field.compares_with(value) }
}

pub fn column_of(sample: Sample, field: Field) -> Column {
  claim if sample.schema.field(field.name) is some(declared) and declared.kind == field.kind {
    result.is_of(sample)
  }

  var values = sample.rows.filter_map(row => row.record.fields.get(field.name))
  for row in sample.rows {
    if row.record.lists.get(field.name) is some(list) { values.extend(list) }
  }

  values = in_order(values)

  // An engine may have a shortcut for a field that's always missing, so that's tested too.
  if values.is_empty() { values.push(placeholder(field)) }
  Column { field, values }
}

fn placeholder(field: Field) -> Value {
  match field.kind {
    :int => :int(0)
    :float => :float(0.0)
    :text => :text("a")
    :bool => :bool(false)
  }
}

// The different values, from the least.
pub fn in_order(take values: List<Value>) -> List<Value> {
  values.sort_with((a, b) => a.compare(b) is :less)
  values.dedup()
  values
}

// Returns a value that probably no record has. A number stays within the data's range, which the
// engine is known to be able to hold.
pub fn just_above(value: Value, next: Value) -> Value {
  claim if value is :int(low) and next is :int(high) and low <= high {
    result is :int(number) and low <= number <= high
  }

  claim if value is :float(low)
      and next is :float(high)
      and low.is_finite()
      and high.is_finite()
      and low <= high {
    result is :float(number) and low <= number <= high
  }

  match (value, next) {
    (:int(low), :int(high)) if low < high => :int(low + 1)
    (:float(low), :float(high)) => :float((low / 2.0 + high / 2.0).clamp(low, high))
    (:text(text), _) => :text(text + "a")
    else => value
  }
}
