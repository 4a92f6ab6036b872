// The records that the user has loaded into her engine, checked against her schema.

import ./filter { Filter, Kind, Record, Value }
import ./proofs/equality { equal_records_compare_alike }
import ./schema { Field, Schema }

// A record, and how many times it was loaded.
pub data Row { record: Record, copies: Int }

pub type Sample {
  pub readonly schema: Schema,
  pub readonly rows: List<Row>,
  // The place in `rows` of each id.
  positions: Map<Text, Size>,
  loaded: Size,
} where schema.fields.size >= 1
  claim @loaded == @rows.sum(row => row.copies)
  claim every id, position in @positions {
    position < @rows.size and @rows[position].record.id == id
  }
  claim every position, row in @rows {
    @positions.get(row.record.id) == position and row.copies >= 1
  }
  claim has_unique_names(@schema)
  claim every row in @rows { fits(@schema, row.record) }

spec fn has_unique_names(schema: Schema) -> Bool {
  every at, field in schema.fields {
    every earlier in 0..at { schema.fields[earlier].name != field.name }
  }
}

spec fn fits(schema: Schema, record: Record) -> Bool {
  (every name, value in record.fields {
    schema.field(name) is some(field) and field.shape is :single and can_hold(field, value)
  })
    and every name, values in record.lists {
      schema.field(name) is some(field)
        and field.shape is :list(_)
        and every value in values { can_hold(field, value) }
    }
}

spec fn can_hold(field: Field, value: Value) -> Bool {
  field.kind == value.kind() and if value is :float(number) { number.is_finite() }
}

pub type SampleError =
  | no_fields
  | repeated_field(field: Text)
  | undeclared_field(id: Text, field: Text)
  | wrong_kind(id: Text, field: Text, expected: Kind)
  | single_for_list(id: Text, field: Text)
  | list_for_single(id: Text, field: Text)
  // Engines disagree about NaN and the infinities, and many store them as missing.
  | not_finite(id: Text, field: Text)
  // Results are lists of ids, so nobody could tell which of the records had been returned.
  | ambiguous_id(id: Text)

pub SampleError is Shown {
  fn text(self) -> Text {
    match self {
      :no_fields => "the schema has no fields"
      :repeated_field(field) => "the field {field} is declared twice"
      :undeclared_field(id, field) => "record {id} has the field {field}, which isn't declared"
      :wrong_kind(id, field, expected) => "in record {id}, {field} should be {expected.name}"
      :single_for_list(id, field) => "in record {id}, {field} should be a list, not a single value"
      :list_for_single(id, field) => "in record {id}, {field} should be a single value, not a list"
      :not_finite(id, field) => "in record {id}, {field} isn't a finite number"
      :ambiguous_id(id) => "two different records have the id {id}"
    }
  }
}

// A record may be listed more than once, and the engine should then return it that many times.
pub fn Sample.new(schema: Schema, records: [Record]) -> Sample fails SampleError {
  claim succeeds
    == (schema.fields.size >= 1 and has_unique_names(schema) and can_be_loaded(schema, records))
  claim if succeeds { identical(result.schema, schema) and result.holds(records) }

  if schema.fields.is_empty() { fail :no_fields }
  check_names(schema)
  var sample = Sample { schema, rows: [], positions: Map(), loaded: 0 }
  for at, record in records {
    invariant identical(sample.schema, schema) and sample.holds(records[..at])

    // The records so far fit the schema, and none clashes with another.
    invariant can_be_loaded(schema, records[..at])

    // An earlier record with this id equals its row's, so `add` compares this one with them all.
    prove every other in records[..at] {
      if other.id == record.id {
        sample.position(record.id) is some(row)
          and (sample.rows[row].record == record) == (other == record)
          and (other == record) == (record == other)
      }
    } by {
      if sample.position(record.id) is some(row) {
        equal_records_compare_alike(sample.rows[row].record, other, record)
      }
    }

    prove if fits(schema, record) { record == record }
    sample.add(record)
  }

  sample
}

spec fn can_be_loaded(schema: Schema, records: [Record]) -> Bool {
  every record in records {
    fits(schema, record) and every other in records { other.id != record.id or other == record }
  }
}

// Each record has a row, and each row has as many copies as it was listed.
pub spec fn Sample.holds(self, records: [Record]) -> Bool {
  (every record in records {
    @position(record.id) is some(at) and @rows[at].record == record
  })
    and every row in @rows {
      row.copies == records.count(record => record.id == row.record.id)
    }
}

fn Sample.add(edit self, record: Record) fails SampleError {
  claim succeeds
    == (fits(@schema, record)
      and if (old self).position(record.id) is some(at) { (old @rows)[at].record == record })
  claim identical(@schema, old @schema)

  check_record(@schema, record)
  if @position(record.id) is some(position) {
    if @rows[position].record != record { fail :ambiguous_id(record.id) }
    @rows[position].copies += 1
  } else {
    @positions[record.id] = @rows.size
    @rows.push(Row { record, copies: 1 })
  }

  @loaded += 1
}

fn check_names(schema: Schema) fails SampleError {
  claim succeeds == has_unique_names(schema)

  var names = Set<Text>()
  for at, field in schema.fields {
    invariant every name: Text {
      names.has(name) == any earlier in 0..at { schema.fields[earlier].name == name }
    }

    if names.has(field.name) { fail :repeated_field(field.name) }
    names.add(field.name)
  }
}

fn check_record(schema: Schema, record: Record) fails SampleError {
  claim succeeds == fits(schema, record)

  for name, value in record.fields {
    field = schema.field(name) else fail :undeclared_field(record.id, name)
    if field.shape is :list(_) { fail :single_for_list(record.id, name) }
    check_value(record.id, field, value)
  }

  for name, values in record.lists {
    field = schema.field(name) else fail :undeclared_field(record.id, name)
    if field.shape is :single { fail :list_for_single(record.id, name) }
    for value in values { check_value(record.id, field, value) }
  }
}

fn check_value(id: Str, field: Field, value: Value) fails SampleError {
  if value.kind() != field.kind { fail :wrong_kind(id, field.name, field.kind) }
  if value is :float(number) and not number.is_finite() { fail :not_finite(id, field.name) }
}

// The place in `rows` of the record with this id.
pub fn Sample.position(self, id: Str) -> Size? {
  claim if result is some(position) { position < @rows.size }
  claim every position, row in @rows { (row.record.id == id) == (result == position) }
  claim never panics

  // Without this test, a user's `stet add` would have to prove the claims to know that it holds.
  position = try @positions.get(id)
  if position >= @rows.size { panic("each position is that of a row") }
  position
}

// How many records were loaded, with copies counted.
pub fn Sample.size(self) -> Int { @loaded }

// What a correct engine returns, found by a plain scan. An engine may be loose, or order some texts
// in its own way, so the checks only rely on this for the whole sample, for the records that lack a
// field, and for what a lookup must find.
pub fn Sample.scan(self, filter: Filter) -> List<Text> {
  claim @is_right(filter, result)

  var ids = List<Text>()
  for at, row in @rows {
    invariant every id in ids { @position(id) is not none }
    invariant every position, other in @rows {
      ids.count_of(other.record.id) == if position < at { @times_due(filter, other) } else { 0 }
    }

    if filter.selects_under(row.record, @schema) { ids.grow_by(row.copies, row.record.id) }
  }

  ids
}

// The ids are those of the records that the filter selects, each as often as it was loaded.
pub spec fn Sample.is_right(self, filter: Filter, ids: [Text]) -> Bool {
  (every id in ids { @position(id) is not none })
    and every row in @rows { ids.count_of(row.record.id) == @times_due(filter, row) }
}

pub spec fn Sample.times_due(self, filter: Filter, row: Row) -> Int {
  if filter.selects_under(row.record, @schema) { row.copies } else { 0 }
}
