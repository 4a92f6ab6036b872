// The user's description of her fields, and of what her engine can do with them.

import ./filter { Condition, Filter, Kind, Missing, Record, Value }
import ./leeway { settled_for }

// Something that not every engine offers on every field. `ranges` is <, <=, >, >= and between.
pub type Feature = ranges | prefixes | substrings | sorting

// What an empty list counts as. There's no default, since engines differ.
pub type EmptyList = present | missing

// Whether a field holds one value, or any number of them.
pub type Shape = single | list(empty: EmptyList)

pub data Field {
  name: Text,
  // In a list, this is the kind of each value.
  kind: Kind,
  shape: Shape = :single,
  // The engine is never asked to use these features on the field.
  lacks: List<Feature> = [],
  // Whether a lookup may find more than the records that meet it, as when the engine ignores case
  // or rounds.
  is_loose: Bool = false,
}

// Whether the engine sorts, and if so where it puts the records that lack the field. Those that are
// `lowest` or `highest` change ends with the direction, and those that are `first` or `last` don't.
pub type Sorting = unsupported | missing_lowest | missing_highest | missing_first | missing_last

// `missing` has no default, since a wrong guess would accuse an engine that's right.
pub data Schema { fields: List<Field>, missing: Missing, sorting: Sorting = :unsupported }

table suits(feature: Feature, kind: Kind) -> Bool {
  :ranges                  | :bool => false
  :ranges                  | _     => true
  :prefixes or :substrings | :text => true
  :prefixes or :substrings | _     => false
  :sorting                 | _     => true
}

pub fn Field.offers(self, feature: Feature) -> Bool {
  suits(feature, @kind) and not @lacks.has(feature)
}

// Engines disagree about where NaN belongs, so no answer about it could be called wrong.
pub fn Field.compares_with(self, value: Value) -> Bool {
  value.kind() == @kind and not (value is :float(number) and number.is_nan())
}

pub fn Field.supports(self, condition: Condition) -> Bool {
  if condition.is_range() and not @offers(:ranges) { return false }

  match condition {
    :compare(_, value) => @compares_with(value)
    :between(low, high) => @compares_with(low) and @compares_with(high)
    // Engines disagree about an empty list, and many reject one.
    :one_of(choices) => not choices.is_empty() and choices.all(choice => @compares_with(choice))
    :starts_with(_) => @offers(:prefixes)
    :contains(_) => @offers(:substrings)
  }
}

internal fn Field.is_sortable(self, sorting: Sorting) -> Bool {
  sorting is not :unsupported and @offers(:sorting)
}

pub fn Schema.field(self, name: Str) -> read Field? {
  @fields.first_where(field => field.name == name)
}

pub fn Schema.matches_loosely(self, name: Str) -> Bool {
  @field(name) is some(field) and field.is_loose
}

pub fn Schema.is_list(self, name: Str) -> Bool {
  @field(name) is some(field) and field.shape is :list(_)
}

// The record's list, unless that's missing or counts as missing, or the field isn't a list.
pub fn Schema.list_in(self, record: Record, name: Str) -> read List<Value>? {
  values = try record.lists.get(name)
  :list(empty) = (try @field(name)).shape else return none
  if values.is_empty() and empty is :missing { none } else { values }
}

// Whether the engine can be expected to run this filter.
pub fn Schema.supports(self, filter: Filter) -> Bool {
  match filter {
    :everything => true
    :field(name, condition) => @field(name) is some(field) and field.supports(condition)
    :is_missing(name) => @field(name) is not none
    :negated(inner) => @supports(inner)
    :both(a, b) | :either(a, b) => @supports(a) and @supports(b)
  }
}

// Whether the sample shows which records the engine has to find.
pub fn Schema.can_look_up(self, name: Str, condition: Condition) -> Bool {
  @field(name) is some(field) and settled_for(field, @sorting, condition).has_every_match
}

pub fn Schema.can_sort_by(self, name: Str) -> Bool {
  @field(name) is some(field) and field.is_sortable(@sorting)
}
