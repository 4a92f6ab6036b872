// Filter trees, and what they mean under each treatment of missing values.

import json
import ./schema { Schema }

pub type Value = int(Int) | float(F64) | text(Text) | bool(Bool)

// A field that's declared a list goes in `lists`, and any other in `fields`. One that has no entry
// is missing.
pub data Record { id: Text, fields: Map<Text, Value>, lists: Map<Text, List<Value>> = Map() }

pub table Operator | symbol: Str | opposite: Operator {
  equal            | "="         | :not_equal
  not_equal        | "!="        | :equal
  less             | "<"         | :at_least
  at_most          | "<="        | :greater
  greater          | ">"         | :at_most
  at_least         | ">="        | :less
}

// A test of one field's value. `between` includes both of its ends.
pub type Condition =
  | compare(Operator, Value)
  | between(Value, Value)
  | one_of(List<Value>)
  | starts_with(Text)
  | contains(Text)

// The Text in `field` and `is_missing` is the field's name.
pub type Filter =
  | everything
  | field(Text, Condition)
  | is_missing(Text)
  | negated(Filter)
  | both(Filter, Filter)
  | either(Filter, Filter)

// What an engine makes of a condition on a field that's missing.
pub type Missing =
  // It's unknown, and so is its negation, as in SQL.
  | unknown
  // It's false, so its negation is true.
  | no_match
  // It's false, except that != is true, as in MongoDB.
  | unequal

pub type Truth = yes | no | unknown

pub type Ordering = less | equal | greater

// Texts are compared by their bytes. A sample never mixes kinds in one field, so values of
// different kinds are only ordered to give every filter a meaning.
pub fn Value.compare(self, other: Value) -> Ordering {
  match (self, other) {
    (:int(a), :int(b)) => ordering(a < b, a == b)
    (:float(a), :float(b)) => ordering(a < b, a == b)
    (:text(a), :text(b)) => ordering(a < b, a == b)
    (:bool(a), :bool(b)) => ordering(a < b, a == b)
    else => ordering(Int(@kind()) < Int(other.kind()), false)
  }
}

fn ordering(is_less: Bool, is_equal: Bool) -> Ordering {
  if is_less { :less } else if is_equal { :equal } else { :greater }
}

pub type Kind = int | float | text | bool

pub fn Value.kind(self) -> Kind {
  match self {
    :int(_) => :int
    :float(_) => :float
    :text(_) => :text
    :bool(_) => :bool
  }
}

table accepts(operator: Operator, found: Ordering) -> Bool {
  :equal     | :equal             => true
  :not_equal | :less or :greater  => true
  :less      | :less              => true
  :at_most   | :less or :equal    => true
  :greater   | :greater           => true
  :at_least  | :greater or :equal => true
  _          | _                  => false
}

// Whether the condition depends on the order of values.
internal fn Condition.is_range(self) -> Bool {
  self is :between(_, _) | :compare(:less | :at_most | :greater | :at_least, _)
}

pub fn Condition.is_met_by(self, value: Value) -> Bool {
  match self {
    :compare(operator, other) => accepts(operator, value.compare(other))
    :between(low, high) => value.compare(low) != :less and value.compare(high) != :greater
    :one_of(choices) => choices.any(choice => value.compare(choice) == :equal)
    :starts_with(prefix) => value is :text(text) and text.starts_with(prefix)
    :contains(piece) => value is :text(text) and text.contains(piece)
  }
}

// One value that meets the condition is enough, except that != needs them all to.
pub fn Condition.is_met_by_list(self, values: [Value]) -> Bool {
  if self is :compare(:not_equal, _) {
    values.all(value => @is_met_by(value))
  } else {
    values.any(value => @is_met_by(value))
  }
}

pub fn Condition.truth(self, value: Value?, missing: Missing) -> Truth {
  if value is some(present) { return truth_of(@is_met_by(present)) }

  match missing {
    :unknown => :unknown
    :no_match => :no
    :unequal => truth_of(self is :compare(:not_equal, _))
  }
}

pub fn truth_of(holds: Bool) -> Truth {
  if holds { :yes } else { :no }
}

pub table negation(truth: Truth) -> Truth {
  :yes     => :no
  :no      => :yes
  :unknown => :unknown
}

pub table conjunction(a: Truth, b: Truth) -> Truth {
  :no  | _    => :no
  _    | :no  => :no
  :yes | :yes => :yes
  _    | _    => :unknown
}

pub table disjunction(a: Truth, b: Truth) -> Truth {
  :yes | _    => :yes
  _    | :yes => :yes
  :no  | :no  => :no
  _    | _    => :unknown
}

// The meaning of a filter, which every check in this package is proved against.
pub fn Filter.truth_under(self, record: Record, schema: Schema) -> Truth {
  claim if schema.missing != :unknown { result != :unknown }

  match self {
    :everything => :yes
    :field(name, condition) => {
      value = record.fields.get(name)
      if value is none and schema.list_in(record, name) is some(values) {
        return truth_of(condition.is_met_by_list(values))
      }

      condition.truth(value, schema.missing)
    }
    :is_missing(name) => {
      truth_of(not record.fields.has(name) and schema.list_in(record, name) is none)
    }
    :negated(inner) => negation(inner.truth_under(record, schema))
    :both(a, b) => conjunction(a.truth_under(record, schema), b.truth_under(record, schema))
    :either(a, b) => disjunction(a.truth_under(record, schema), b.truth_under(record, schema))
  }
}

// Whether an engine should return the record, which it shouldn't if the answer is unknown.
pub fn Filter.selects_under(self, record: Record, schema: Schema) -> Bool {
  @truth_under(record, schema) == :yes
}

// This and `selects` are for a record with no lists. They panic on any other, since only the schema
// says what an empty list counts as.
pub fn Filter.truth(self, record: Record, missing: Missing) -> Truth {
  claim if missing != :unknown { result != :unknown }

  if not record.lists.is_empty() {
    panic("a record with lists needs truth_under or selects_under")
  }

  @truth_under(record, Schema { fields: [], missing })
}

pub fn Filter.selects(self, record: Record, missing: Missing) -> Bool {
  @truth(record, missing) == :yes
}

pub Value is Shown {
  fn text(self) -> Text {
    match self {
      :int(number) => "{number}"
      :float(number) => "{number}"
      :text(text) => json.quote(text)
      :bool(flag) => "{flag}"
    }
  }
}

pub Record is Shown {
  fn text(self) -> Text {
    singles = @fields.map((name, value) => "{name}: {value}")
    lists = @lists.map((name, values) => "{name}: [{spelled_values(values)}]")
    "{@id} \{{(singles + lists).join(", ")}}"
  }
}

fn spelled_values(values: [Value]) -> Text { values.map(value => "{value}").join(", ") }

pub Condition is Shown {
  fn text(self) -> Text {
    match self {
      :compare(operator, value) => "{operator.symbol} {value}"
      :between(low, high) => "between {low} and {high}"
      :one_of(choices) => "in ({spelled_values(choices)})"
      :starts_with(prefix) => "starts with {json.quote(prefix)}"
      :contains(piece) => "contains {json.quote(piece)}"
    }
  }
}

pub Filter is Shown {
  fn text(self) -> Text { @spelled() }
}

fn Filter.spelled(self) -> Text {
  match self {
    :everything => "true"
    :field(name, condition) => "{spelled_name(name)} {condition}"
    :is_missing(name) => "{spelled_name(name)} is missing"
    :negated(inner) => "not ({inner.spelled()})"
    :both(a, b) => "{a.as_operand()} and {b.as_operand()}"
    :either(a, b) => "{a.as_operand()} or {b.as_operand()}"
  }
}

fn Filter.as_operand(self) -> Text {
  if self is :both(_, _) | :either(_, _) { "({@spelled()})" } else { @spelled() }
}

// A field's name is quoted unless it's a plain word, so that two queries never print alike.
pub fn spelled_name(name: Str) -> Text {
  is_word = name.bytes.all(byte => byte.is_letter() or byte.is_digit() or byte is '_' | '.')
  if is_word and not name.is_empty() { name } else { json.quote(name) }
}
