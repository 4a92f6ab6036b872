// The order that a query may ask for, and whether a result is in it.

import ./filter { Record, Value }
import ./sample { Sample }
import ./schema { Sorting }

pub type Direction = ascending | descending

// Records that tie may come in any order.
pub data Order { field: Text, direction: Direction }

// Two neighbors in a result that should have been the other way round.
pub data Inversion { earlier: Record, later: Record }

table missing_comes_first(sorting: Sorting, direction: Direction) -> Bool {
  :missing_first   | _           => true
  :missing_lowest  | :ascending  => true
  :missing_highest | :descending => true
  _                | _           => false
}

// The value that a record sorts by, or none if it sorts with the missing, as any empty list does.
pub fn Order.key(self, record: Record) -> read Value? {
  claim if record.fields.has(@field) or not record.lists.has(@field) {
    identical(result, record.fields.get(@field))
  }

  claim if not record.fields.has(@field) and record.lists.get(@field) is some(values) {
    if result is some(key) { is_extreme(@direction, values, key) } else { values.is_empty() }
  }

  if record.fields.get(@field) is some(value) { return value }
  values = try record.lists.get(@field)
  if values.is_empty() { return none }

  var best = 0
  for at, value in values {
    invariant every earlier in 0..at { not @leads(values[earlier], values[best]) }

    if @leads(value, values[best]) { best = at }
  }

  values[best]
}

// The key is the least of the values if the direction is ascending, and otherwise the greatest.
spec fn is_extreme(direction: Direction, values: [Value], key: Value) -> Bool {
  (any value in values { identical(value, key) }) and every value in values {
    (if direction is :ascending { value.compare(key) } else { key.compare(value) }) is not :less
  }
}

fn Order.leads(self, a: Value, b: Value) -> Bool {
  if @direction is :ascending { a.compare(b) is :less } else { b.compare(a) is :less }
}

// Whether a record with the key `a` has to come before one with `b`.
fn Order.puts_key_before(self, a: read Value?, b: read Value?, sorting: Sorting) -> Bool {
  match (a, b) {
    (some(x), some(y)) => @leads(x, y)
    (none, some(_)) => missing_comes_first(sorting, @direction)
    (some(_), none) => not missing_comes_first(sorting, @direction)
    (none, none) => false
  }
}

// Ids that aren't in the sample have no place in the order. They're the judge's to report.
pub fn Order.first_inversion(self, sample: Sample, ids: [Text]) -> Inversion? {
  claim (result is none) == @is_kept_by(sample, ids)
  claim if result is some(inversion) { @is_broken_by(sample, ids, inversion) }

  // Finding a key reads a whole list, so each row's is kept in case its id comes again.
  var keys: List<read Value?> = List.filled(sample.rows.size, none)

  // The place in the sample's rows of the latest id that has one.
  var previous: Size? = none
  spec var previous_at = 0
  for at, id in ids {
    invariant @is_kept_by(sample, ids[..at])
    invariant keys.size == sample.rows.size and every place, key in keys {
      key is none or identical(key, @key(sample.rows[place].record))
    }

    invariant if previous is none {
      every i in 0..at { sample.position(ids[i]) is none }
    }

    invariant if previous is some(last) {
      0 <= previous_at < at
        and identical(keys[last], @key(sample.rows[last].record))
        and sample.position(ids[previous_at]) == last
        and every i in previous_at + 1..at { sample.position(ids[i]) is none }
    }

    position = sample.position(id) else continue
    later = sample.rows[position].record
    if keys[position] is none { keys[position] = @key(later) }
    if previous is some(last) {
      is_swapped = @puts_key_before(keys[position], keys[last], sample.schema.sorting)
      prove is_swapped == are_swapped(self, sample, ids[previous_at], id)
      if is_swapped {
        return Inversion { earlier: sample.rows[last].record, later }
      }

      prove every i in 0..at { not are_swapped(self, sample, ids[i], id) } by {
        order_carries_over(self, sample, ids[i], ids[previous_at], id)
      }
    }

    previous = position
    spec previous_at = at
  }

  none
}

// No id comes after one that it belongs before, however far apart the two are.
pub spec fn Order.is_kept_by(self, sample: Sample, ids: [Text]) -> Bool {
  every later in 0..ids.size {
    every earlier in 0..later { not are_swapped(self, sample, ids[earlier], ids[later]) }
  }
}

// The inversion's records did come in that order, and shouldn't have.
pub spec fn Order.is_broken_by(self, sample: Sample, ids: [Text], inversion: Inversion) -> Bool {
  are_swapped(self, sample, inversion.earlier.id, inversion.later.id) and any later in 0..ids.size {
    ids[later] == inversion.later.id and ids[..later].has(inversion.earlier.id)
  }
}

spec fn are_swapped(order: Order, sample: Sample, earlier: Text, later: Text) -> Bool {
  sample.position(earlier) is some(a)
    and sample.position(later) is some(b)
    and belongs_before(order, sample.schema.sorting, sample.rows[b].record, sample.rows[a].record)
}

// Says what each kind of sorting means, without the table that the code uses.
pub spec fn belongs_before(order: Order, sorting: Sorting, first: Record, second: Record) -> Bool {
  a = order.key(first)
  b = order.key(second)
  (lower, higher) = if order.direction is :ascending { (a, b) } else { (b, a) }
  if lower is some(x) and higher is some(y) { return x.compare(y) is :less }

  match sorting {
    :missing_lowest => lower is none and higher is not none
    :missing_highest => higher is none and lower is not none
    :missing_first => a is none and b is not none
    :missing_last | :unsupported => b is none and a is not none
  }
}

// This is why it's enough to compare neighbors.
proof fn order_carries_over(order: Order, sample: Sample, a: Text, b: Text, c: Text) {
  require sample.position(b) is not none

  claim if are_swapped(order, sample, a, c) {
    are_swapped(order, sample, a, b) or are_swapped(order, sample, b, c)
  }
}
