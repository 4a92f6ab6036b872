// The user's description of her fields, and of what her engine can do with them.

import ./filter { Condition, Filter, Kind, Missing, Record, Value }

// Something that not every engine offers on every field. `ranges` is <, <=, >, >= and between.
pub type Feature = ranges | prefixes | substrings | sorting

// What an empty list counts as. There's no default, since engines differ.
pub type EmptyList = present | missing

// Whether a field holds one value, or any number of them.
pub type Shape = single | list(empty: EmptyList)

pub data Field {
  name: Text,
  // In a list, this is the kind of each value.
  kind: Kind,
  shape: Shape = :single,
  // The engine is never asked to use these features on the field.
  lacks: List<Feature> = [],
  // Whether a lookup may find more than the records that meet it, as when the engine ignores case
  // or rounds.
  is_loose: Bool = false,
}

// Whether the engine sorts, and if so where it puts the records that lack the field. Those that are
// `lowest` or `highest` change ends with the direction, and those that are `first` or `last` don't.
pub type Sorting = unsupported | missing_lowest | missing_highest | missing_first | missing_last

// `missing` has no default, since a wrong guess would accuse an engine that's right.
pub data Schema { fields: List<Field>, missing: Missing, sorting: Sorting = :unsupported }

table suits(feature: Feature, kind: Kind) -> Bool {
  :ranges                  | :bool => false
  :ranges                  | _     => true
  :prefixes or :substrings | :text => true
  :prefixes or :substrings | _     => false
  :sorting                 | _     => true
}

pub fn Field.offers(self, feature: Feature) -> Bool {
  suits(feature, @kind) and not @lacks.has(feature)
}

// Engines disagree about where NaN belongs, so no answer about it could be called wrong.
pub fn Field.compares_with(self, value: Value) -> Bool {
  value.kind() == @kind and not (value is :float(number) and number.is_nan())
}

pub fn Field.supports(self, condition: Condition) -> Bool {
  match condition {
    :compare(operator, value) => {
      @compares_with(value) and (operator is :equal | :not_equal or @offers(:ranges))
    }
    :between(low, high) => @compares_with(low) and @compares_with(high) and @offers(:ranges)
    // Engines disagree about an empty list, and many reject one.
    :one_of(choices) => not choices.is_empty() and choices.all(choice => @compares_with(choice))
    :starts_with(_) => @offers(:prefixes)
    :contains(_) => @offers(:substrings)
  }
}

fn Field.is_sortable(self, sorting: Sorting) -> Bool {
  sorting is not :unsupported and @offers(:sorting)
}

// Whether the engine's ranges may order the field's texts in their own way, and not by bytes.
fn Field.has_own_order(self, sorting: Sorting) -> Bool {
  @kind is :text and (@is_loose or not @is_sortable(sorting))
}

// Whether the sample shows which records the engine has to find. The more that a loose field takes
// as equal, the less it finds by !=, < and >.
fn Field.can_look_up(self, condition: Condition, sorting: Sorting) -> Bool {
  match condition {
    :compare(:equal, _) | :one_of(_) | :starts_with(_) | :contains(_) => true
    :compare(:not_equal, _) => not @is_loose
    :compare(:less | :greater, _) => not @has_own_order(sorting) and not @is_loose
    :compare(:at_most | :at_least, _) | :between(_, _) => not @has_own_order(sorting)
  }
}

// Whether every engine that's right by what was declared agrees if the value meets the condition.
// In an engine's own order, a text is equal to itself, and that's all that is known.
pub fn Field.settles(self, condition: Condition, value: Value, sorting: Sorting) -> Bool {
  has_own_order = @has_own_order(sorting)
  match condition {
    :compare(:less | :at_most | :greater | :at_least, bound) if has_own_order => value == bound
    :between(low, high) if has_own_order => value == low and value == high
    _ if not @is_loose => true
    :compare(:not_equal | :less | :greater, _) => not condition.is_met_by(value)
    else => condition.is_met_by(value)
  }
}

pub fn Schema.field(self, name: Str) -> read Field? {
  @fields.first_where(field => field.name == name)
}

pub fn Schema.matches_loosely(self, name: Str) -> Bool {
  @field(name) is some(field) and field.is_loose
}

pub fn Schema.is_list(self, name: Str) -> Bool {
  @field(name) is some(field) and field.shape is :list(_)
}

// The record's list, unless that's missing or counts as missing, or the field isn't a list.
pub fn Schema.list_in(self, record: Record, name: Str) -> read List<Value>? {
  values = try record.lists.get(name)
  :list(empty) = (try @field(name)).shape else return none
  if values.is_empty() and empty is :missing { none } else { values }
}

// Whether the engine can be expected to run this filter.
pub fn Schema.supports(self, filter: Filter) -> Bool {
  match filter {
    :everything => true
    :field(name, condition) => @field(name) is some(field) and field.supports(condition)
    :is_missing(name) => @field(name) is not none
    :negated(inner) => @supports(inner)
    :both(a, b) | :either(a, b) => @supports(a) and @supports(b)
  }
}

pub fn Schema.can_look_up(self, name: Str, condition: Condition) -> Bool {
  @field(name) is some(field) and field.can_look_up(condition, @sorting)
}

pub fn Schema.can_sort_by(self, name: Str) -> Bool {
  @field(name) is some(field) and field.is_sortable(@sorting)
}
