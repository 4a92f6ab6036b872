// The order that a query may ask for, and whether a result is in it.

import ./filter { Record }
import ./sample { Sample }
import ./schema { Sorting }

pub type Direction = ascending | descending

// Records that tie may come in any order.
pub data Order { field: Text, direction: Direction }

// Two neighbors in a result that should have been the other way round.
pub data Inversion { earlier: Record, later: Record }

table missing_comes_first(sorting: Sorting, direction: Direction) -> Bool {
  :missing_first   | _           => true
  :missing_lowest  | :ascending  => true
  :missing_highest | :descending => true
  _                | _           => false
}

// Whether `a` has to come before `b`.
pub fn Order.puts_before(self, a: Record, b: Record, sorting: Sorting) -> Bool {
  match (a.fields.get(@field), b.fields.get(@field)) {
    (some(x), some(y)) => x.compare(y) == if @direction is :ascending { :less } else { :greater }
    (none, some(_)) => missing_comes_first(sorting, @direction)
    (some(_), none) => not missing_comes_first(sorting, @direction)
    (none, none) => false
  }
}

// Ids that aren't in the sample have no place in the order. They're the judge's to report.
pub fn Order.first_inversion(self, sample: Sample, ids: [Text]) -> Inversion? {
  positions = ids.filter_map(id => sample.position(id))
  for at in 1..positions.size {
    earlier = sample.rows[positions[at - 1]].record
    later = sample.rows[positions[at]].record
    if @puts_before(later, earlier, sample.schema.sorting) { return Inversion { earlier, later } }
  }

  none
}
