// The records that the user has loaded into her engine, checked against her schema.

import ./filter { Filter, Kind, Record }
import ./schema { Schema }

// A record, and how many times it was loaded.
pub data Row { record: Record, copies: Int }

pub type Sample {
  pub readonly schema: Schema,
  pub readonly rows: List<Row>,
  // The place in `rows` of each id.
  positions: Map<Text, Size>,
}
  claim every id, position in @positions {
    position < @rows.size and @rows[position].record.id == id
  }
  claim every position, row in @rows {
    @positions.get(row.record.id) == position and row.copies >= 1
  }

pub type SampleError =
  | no_fields
  | repeated_field(field: Text)
  | undeclared_field(id: Text, field: Text)
  | wrong_kind(id: Text, field: Text, expected: Kind)
  // Engines disagree about NaN and the infinities, and many store them as missing.
  | not_finite(id: Text, field: Text)
  // Results are lists of ids, so nobody could tell which of the records had been returned.
  | ambiguous_id(id: Text)

pub SampleError is Shown {
  fn text(self) -> Text {
    match self {
      :no_fields => "the schema has no fields"
      :repeated_field(field) => "the field {field} is declared twice"
      :undeclared_field(id, field) => "record {id} has the field {field}, which isn't declared"
      :wrong_kind(id, field, expected) => "in record {id}, {field} should be {expected.name}"
      :not_finite(id, field) => "in record {id}, {field} isn't a finite number"
      :ambiguous_id(id) => "two different records have the id {id}"
    }
  }
}

// A record may be listed more than once, and the engine should then return it that many times.
pub fn Sample.new(schema: Schema, records: [Record]) -> Sample fails SampleError {
  check_schema(schema)
  var sample = Sample { schema, rows: [], positions: Map() }
  for record in records { sample.add(record) }
  sample
}

fn Sample.add(edit self, record: Record) fails SampleError {
  check_record(@schema, record)
  if @positions.get(record.id) is some(position) {
    if @rows[position].record != record { fail :ambiguous_id(record.id) }
    @rows[position].copies += 1
  } else {
    @positions[record.id] = @rows.size
    @rows.push(Row { record, copies: 1 })
  }
}

fn check_schema(schema: Schema) fails SampleError {
  if schema.fields.is_empty() { fail :no_fields }

  var names = Set<Text>()
  for field in schema.fields {
    if names.has(field.name) { fail :repeated_field(field.name) }
    names.add(field.name)
  }
}

fn check_record(schema: Schema, record: Record) fails SampleError {
  for name, value in record.fields {
    field = schema.field(name) else fail :undeclared_field(record.id, name)
    if value.kind() != field.kind { fail :wrong_kind(record.id, name, field.kind) }
    if value is :float(number) and not number.is_finite() { fail :not_finite(record.id, name) }
  }
}

// The place in `rows` of the record with this id.
pub fn Sample.position(self, id: Str) -> Size? {
  claim if result is some(position) { position < @rows.size }
  claim every position, row in @rows { (row.record.id == id) == (result == position) }

  @positions.get(id)
}

// How many records were loaded, with copies counted.
pub fn Sample.size(self) -> Int { @rows.sum(row => row.copies) }

// What a correct engine returns, found by a plain scan. An engine may compare texts in its own way,
// so the checks only rely on this for the whole sample, and for the least that a lookup must find.
pub fn Sample.scan(self, filter: Filter) -> List<Text> {
  var ids = List<Text>()
  for row in @rows {
    if filter.selects(row.record, @schema.missing) { ids.grow_by(row.copies, row.record.id) }
  }

  ids
}
