// Shares out the lookups of the data's values among the fields.

import random
import ../check { Check }
import ./column { Column }

// One of a column's values, which is only copied if its turn comes.
pub data Lookup { column: Frozen<Column>, at: Size } where at < column.values.size

pub fn Lookup.check(self) -> Check {
  Check { law: :lookup(@column.field.name, :compare(:equal, @column.values[@at])) }
}

// Each round has one value from every column that has any left, so that a column of serial numbers
// can't crowd out a flag. The columns are shuffled too, as a run may end within the first round.
pub fn lookups_in_turn(columns: [Frozen<Column>], edit rng: random.Rng) -> List<Lookup> {
  claim are_from(columns, result)

  var queues = List<List<Lookup>>(), rounds = 0
  for column in columns {
    invariant every queue in queues { are_from(columns, queue) }

    var queue = List.filled_by(column.values.size, at => Lookup { column, at })
    rng.shuffle(edit queue)
    rounds = max(rounds, queue.size)
    queues.push(queue)
  }

  rng.shuffle(edit queues)
  var lookups = List<Lookup>()
  for round in 0..rounds {
    invariant are_from(columns, lookups)

    for queue in queues {
      if queue.get(round) is some(lookup) { lookups.push(lookup) }
    }
  }

  lookups
}

spec fn are_from(columns: [Frozen<Column>], lookups: [Lookup]) -> Bool {
  every lookup in lookups {
    any column in columns { identical(lookup.column, column) }
  }
}
