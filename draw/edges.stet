// The edges are the places at which a slip in a range or a prefix shows. Each is tried once, since
// a field may get only a few of the random checks.

import random
import ../check { Check }
import ../filter { Condition, Filter, Value }
import ../law { Law }
import ../rewrite { comparison }
import ../sample { Sample }
import ./column { Column, in_order, just_above }

// The schema may not support them all. They're shuffled, as a run on a wide schema ends before they
// do.
pub fn edge_checks(sample: Sample, columns: [Frozen<Column>], edit rng: random.Rng) -> List<Check> {
  var laws = List<Law>()
  for column in columns {
    laws.append(lookups_at_ends(column) + prefix_lookups(column))
    if rng.choice(gaps_in(sample, column.field.name)) is some(gap) {
      laws.append(partitions_at(column.field.name, gap))
    }
  }

  rng.shuffle(edit laws)
  laws.map(law => Check { law })
}

// A range that treats its bound wrongly, or runs backwards, gains or loses a record at one end.
fn lookups_at_ends(column: Column) -> List<Law> {
  least = column.values[0]
  greatest = column.values[column.values.size - 1]
  ranges: List<Condition> = [
    :compare(:less, least),
    :compare(:at_most, least),
    :compare(:at_most, greatest),
    :compare(:greater, greatest),
    :compare(:at_least, greatest),
    :compare(:at_least, least),
    :between(least, greatest),
  ]

  ranges.map(range => Law.lookup(column.field.name, range))
}

// A text is a prefix of itself, but what follows its first character seldom is.
fn prefix_lookups(column: Column) -> List<Law> {
  some(:text(text)) = column.values.last() else return []
  rest = text.last_bytes(max(text.size - 1, 0))
  prefixes = [text[..], rest].filter(prefix => not prefix.is_empty())
  prefixes.map(prefix => Law.lookup(column.field.name, :starts_with(prefix)))
}

// Two different values in one record's list, which has none between them.
type Gap { low: Value, high: Value }

// Returns just the gaps that have room for a bound, if any do. A narrower one needs a lower bound
// that's above the upper, which an engine might not merge.
fn gaps_in(sample: Sample, name: Str) -> List<Gap> {
  var wide = List<Gap>(), narrow = List<Gap>()
  for row in sample.rows {
    list = row.record.lists.get(name) else continue
    values = in_order(list)
    for at in 1..values.size {
      gap = Gap { low: values[at - 1], high: values[at] }
      if inside(gap.low, gap.high) is none { narrow.push(gap) } else { wide.push(gap) }
    }
  }

  if wide.is_empty() { narrow } else { wide }
}

// The gap's record meets the lower bounds with one value, and the upper ones with another. So an
// engine drops it if it merges two bounds, and repeats it if it negates one by taking the opposite.
fn partitions_at(name: Str, gap: Gap) -> List<Law> {
  Gap { low, high } = gap
  first = inside(low, high)
  last = inside(first else low, high) else first
  lowers = [comparison(name, :greater, low), comparison(name, :at_least, first else high)]
  uppers = [comparison(name, :less, high), comparison(name, :at_most, last else low)]
  partitions_by(lowers, uppers) + partitions_by(uppers, lowers)
}

// Each filter divides the whole sample, and then each of the scopes.
fn partitions_by(filters: [Filter], scopes: [Filter]) -> List<Law> {
  ([Filter.everything] + scopes).flat_map(scope => {
    filters.map(filter => Law.true_false_unknown(scope, filter))
  })
}

// A value that's above `low` and below `high`, if one is easy to find.
fn inside(low: Value, high: Value) -> Value? {
  value = just_above(low, high)
  if low.compare(value) is :less and value.compare(high) is :less { value } else { none }
}
