// An engine that can be given one bug at a time. It's written from the README's words, and calls
// none of the package's functions on filters or values. Keep it so, or one slip could change both.

import ../check { Query }
import ../filter { Condition, Filter, Record, Value }
import ../sample { Sample }

pub type Bug =
  | scan_drops_a_record
  | index_drops_a_record
  | index_misfiles_a_record
  | index_keeps_a_stale_flag
  | at_most_is_less
  | between_omits_its_end
  | not_admits_missing
  | or_repeats_overlap
  | list_repeats_matches
  | and_ignores_second_range
  | prefix_misses_exact_match
  | prefix_is_substring
  | substring_matches_all
  | zero_counts_as_missing
  | numbers_compare_as_text
  | returns_a_deleted_id
  | returns_nothing
  | ignores_filter
  | ignores_order
  | sort_drops_missing
  | unfiltered_sort_drops_missing

// These only show on a field that holds lists.
pub type ListBug =
  | joins_each_match
  | indexes_first_value
  | ranges_see_first_value
  | between_is_two_bounds
  | unequal_if_any_differs
  | and_needs_one_value
  | not_less_is_at_least
  | sorts_by_first_value
  | sorts_by_least_both_ways

// The options after the bugs are things that an engine may do on purpose.
pub data Engine {
  sample: Sample,
  bug: Bug? = none,
  list_bug: ListBug? = none,
  // The id of the record that's harmed by a bug which only affects one.
  victim: Text = "r7",
  // What its ranges see in place of the record with this one's id.
  stale_in_ranges: Record? = none,
  is_reversed: Bool = false,
  ignores_case: Bool = false,
  ignores_fractions: Bool = false,
  rounds_to_tens: Bool = false,
  // It sorts texts by their bytes, whatever its conditions do.
  sorts_exactly: Bool = false,
  // It matches texts exactly, but their case only settles ties in their order.
  orders_like_a_dictionary: Bool = false,
}

pub fn Engine.run(self, query: Query) -> List<Text> {
  var found = List<Record>()
  for row in @sample.rows {
    found.grow_by(row.copies * @times_returned(query.filter, row.record), row.record)
  }

  if @is_reversed { found.reverse() }
  if query.order is some(order) and @bug != :ignores_order {
    if @bug == :unfiltered_sort_drops_missing and query.filter is :everything {
      found.retain(record => record.fields.has(order.field))
    }

    found = @sorted(found, order.field, order.direction is :descending)
  }

  var ids = found.map(record => record.id)
  if @bug == :returns_a_deleted_id and query.filter is :is_missing(_) { ids.push("gone") }
  ids
}

fn Engine.sorted(self, records: [Record], name: Str, is_descending: Bool) -> List<Record> {
  var present = records.filter(record => @key(record, name, is_descending) is not none)
  present.sort_with((a, b) => {
    @key(a, name, is_descending) is some(x)
      and @key(b, name, is_descending) is some(y)
      and @sort_sign(x, y) < 0
  })

  if is_descending { present.reverse() }
  if @bug == :sort_drops_missing { return present }

  absent = records.filter(record => @key(record, name, is_descending) is none)
  is_absent_first = match @sample.schema.sorting {
    :missing_first => true
    :missing_last => false
    :missing_lowest => not is_descending
    :missing_highest => is_descending
    :unsupported => panic("the engine was asked to sort")
  }

  if is_absent_first { absent + present } else { present + absent }
}

fn Engine.key(self, record: Record, name: Str, is_descending: Bool) -> Value? {
  var values = @list(record, name) else return record.fields.get(name)
  if @list_bug == :sorts_by_first_value { return values.first() }
  values.sort_with((a, b) => @sort_sign(a, b) < 0)
  if @list_bug == :sorts_by_least_both_ways { return values.first() }
  if is_descending { values.last() } else { values.first() }
}

// The list that the engine has stored for a field, if any.
fn Engine.list(self, record: Record, name: Str) -> List<Value>? {
  values = try record.lists.get(name)
  drops_empty =
    @sample.schema.fields.any(field => field.name == name and field.shape == :list(:missing))
  if drops_empty and values.size == 0 { none } else { values }
}

fn Engine.list_meets(self, values: [Value], condition: Condition) -> Bool {
  match condition {
    :compare(:not_equal, _) if @list_bug == :unequal_if_any_differs => {
      values.any(value => @meets(value, condition))
    }
    :compare(:not_equal, other) => not @list_meets(values, :compare(:equal, other))
    :between(low, high) if @list_bug == :between_is_two_bounds => {
      @list_meets(values, :compare(:at_least, low))
        and @list_meets(values, :compare(:at_most, high))
    }
    _ if @sees_first_value_only(condition) => {
      values.first() is some(first) and @meets(first, condition)
    }
    else => values.any(value => @meets(value, condition))
  }
}

fn Engine.sees_first_value_only(self, condition: Condition) -> Bool {
  @list_bug == :indexes_first_value
    or (@list_bug == :ranges_see_first_value and is_range(condition))
}

fn is_range(condition: Condition) -> Bool {
  condition is :between(_, _) | :compare(:less | :at_most | :greater | :at_least, _)
}

// What a shortcut that's only right for single values makes of the filter, if the engine takes one.
fn Engine.list_shortcut(self, filter: Filter, record: Record) -> Int? {
  match (try @list_bug, filter) {
    (:joins_each_match, :field(name, condition)) if condition is not :compare(:not_equal, _) => {
      (try @list(record, name)).count(value => @meets(value, condition))
    }
    (:and_needs_one_value, :both(:field(name, a), :field(other, b))) if name == other => {
      Int((try @list(record, name)).any(value => @meets(value, a) and @meets(value, b)))
    }
    (:not_less_is_at_least, :negated(:field(name, :compare(:less, bound)))) => {
      Int(@list_meets(try @list(record, name), :compare(:at_least, bound)))
    }
    else => none
  }
}

fn Engine.times_returned(self, filter: Filter, record: Record) -> Int {
  if @list_shortcut(filter, record) is some(times) { return times }

  match (@bug, filter) {
    (some(:returns_nothing), _) => 0
    (some(:ignores_filter), _) => 1
    (some(:scan_drops_a_record), _) if record.id == @victim => 0
    (some(:index_drops_a_record), :field("age", :compare(:equal, _))) if record.id == @victim => 0
    (some(:or_repeats_overlap), :either(a, b)) => {
      Int(@halves(a, record) == 2) + Int(@halves(b, record) == 2)
    }
    (some(:list_repeats_matches), :field(name, :one_of(choices))) => {
      choices.count(choice => record.fields.get(name) == choice)
    }
    else => Int(@halves(filter, record) == 2)
  }
}

// False is 0, unknown is 1 and true is 2.
fn Engine.halves(self, filter: Filter, record: Record) -> Int {
  if @stale_in_ranges is some(stale) and stale.id == record.id and stale != record {
    if filter is :field(_, condition) and is_range(condition) { return @halves(filter, stale) }
  }

  match filter {
    :everything => 2
    :is_missing(name) => {
      if @list(record, name) is not none { return 0 }
      value = record.fields.get(name) else return 2
      2 * Int(@bug == :zero_counts_as_missing and value == :int(0))
    }
    // Every filter agrees with the wrong entry, so the results still add up.
    :field("tame", condition) if @bug == :index_misfiles_a_record and record.id == @victim => {
      2 * Int(@meets(:bool(true), condition))
    }
    // The record is listed under both true and false.
    :field(name, condition) if @is_stale(record, name) => {
      2 * Int(condition is not :compare(:not_equal, _))
    }
    :field(name, condition) => {
      if record.fields.get(name) is some(value) { return 2 * Int(@meets(value, condition)) }
      if @list(record, name) is some(values) { return 2 * Int(@list_meets(values, condition)) }
      match @sample.schema.missing {
        :unknown => 1
        :no_match => 0
        :unequal => 2 * Int(condition is :compare(:not_equal, _))
      }
    }
    :negated(:field(name, _)) if @bug == :not_admits_missing and not record.fields.has(name) => 2
    :negated(inner) => 2 - @halves(inner, record)
    :both(a, :field(name, :compare(:less | :greater, _))) if @is_second_range(a, name) => {
      @halves(a, record)
    }
    :both(a, b) => min(@halves(a, record), @halves(b, record))
    :either(a, b) => max(@halves(a, record), @halves(b, record))
  }
}

fn Engine.is_stale(self, record: Record, name: Str) -> Bool {
  @bug == :index_keeps_a_stale_flag
    and record.id == @victim
    and record.fields.get(name) is some(:bool(_))
}

fn Engine.is_second_range(self, first: Filter, name: Str) -> Bool {
  @bug == :and_ignores_second_range and first is :field(other, :compare(_, _)) and other == name
}

fn Engine.meets(self, value: Value, condition: Condition) -> Bool {
  match condition {
    :compare(:equal, other) => @sign(value, other) == 0
    :compare(:not_equal, other) => @sign(value, other) != 0
    :compare(:less, other) => @sign(value, other) < 0
    :compare(:greater, other) => @sign(value, other) > 0
    :compare(:at_least, other) => @sign(value, other) >= 0
    :compare(:at_most, other) => @sign(value, other) < Int(@bug != :at_most_is_less)
    :between(low, high) => {
      @sign(value, low) >= 0 and @sign(value, high) < Int(@bug != :between_omits_its_end)
    }
    :one_of(choices) => choices.any(choice => @sign(value, choice) == 0)
    :starts_with(prefix) => {
      :text(text) = value else panic("a prefix was asked of {value}")
      if @bug == :prefix_is_substring { return text.contains(prefix) }
      @folded(text).starts_with(@folded(prefix))
        and not (@bug == :prefix_misses_exact_match and text == prefix)
    }
    :contains(piece) => {
      :text(text) = value else panic("a substring was asked of {value}")
      @bug == :substring_matches_all or @folded(text).contains(@folded(piece))
    }
  }
}

fn Engine.folded(self, text: Str) -> Text {
  if @ignores_case { text.lower_ascii() } else { text }
}

fn Engine.sort_sign(self, a: Value, b: Value) -> Int {
  if @sorts_exactly and (a, b) is (:text(x), :text(y)) { sign_of(x, y) } else { @sign(a, b) }
}

fn Engine.sign(self, a: Value, b: Value) -> Int {
  match (a, b) {
    (:int(x), :int(y)) if @bug == :numbers_compare_as_text => sign_of("{x}", "{y}")
    (:int(x), :int(y)) if @rounds_to_tens => sign_of(x.floor_div(10), y.floor_div(10))
    (:int(x), :int(y)) => sign_of(x, y)
    (:float(x), :float(y)) if @ignores_fractions and x.floor() == y.floor() => 0
    (:float(x), :float(y)) => Int(x > y) - Int(x < y)
    (:text(x), :text(y)) if @orders_like_a_dictionary and not x.equals_no_case_ascii(y) => {
      sign_of(x.lower_ascii(), y.lower_ascii())
    }
    (:text(x), :text(y)) => sign_of(@folded(x), @folded(y))
    (:bool(x), :bool(y)) => Int(x) - Int(y)
    else => panic("{a} was compared with {b}")
  }
}

fn sign_of<T: Ordered>(a: T, b: T) -> Int { Int(a > b) - Int(a < b) }
