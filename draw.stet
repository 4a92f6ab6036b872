// Decides which check a run makes next. The modules in draw/ build most of them.

import random
import ./check { Check }
import ./draw/chance { Chance, Positive }
import ./draw/column { column_of }
import ./draw/edges { edge_checks }
import ./draw/lookups { Lookup, lookups_in_turn }
import ./order { Direction, Order }
import ./sample { Sample }
import ./schema { Schema }

pub type Drawer {
  sample: read Sample,
  drawn: Int = 0,
  // The fixed checks and then the edges. This and `lookups` hold what's still to be drawn, with the
  // next one last.
  planned: List<Check>,
  lookups: List<Lookup>,
  chance: Chance,
}
  claim identical(@chance.sample, @sample)
  claim every each in @lookups { each.column.is_of(@sample) }

pub fn Drawer.new(sample: Sample, seed: Int, max_conditions: Positive) -> Drawer {
  claim identical(result.sample, sample)

  columns = sample.schema.fields.map(field => Frozen.of(column_of(sample, field)))
  var rng = random.new(seed)
  var lookups = lookups_in_turn(columns, edit rng)
  lookups.reverse()
  var planned = fixed_checks(sample.schema) + edge_checks(sample, columns, edit rng)
  planned.reverse()
  Drawer { sample, planned, lookups, chance: Chance.new(sample, columns, max_conditions, rng) }
}

// These compare the engine with the sample, and don't depend on its values or on the seed.
fn fixed_checks(schema: Schema) -> List<Check> {
  claim every check in result { check.is_supported(schema) }

  var checks: List<Check> = [Check { law: :unfiltered }]
  for field in schema.fields { checks.push(Check { law: :absence(field.name) }) }

  // No other check has the engine sort with no filter, which it may do by walking an index.
  for field in schema.fields {
    if not schema.can_sort_by(field.name) { continue }
    for direction in Direction.all {
      checks.push(Check { law: :unfiltered, order: Order { field: field.name, direction } })
    }
  }

  checks
}

// An index may lose a record under just one value, which chance could take very long to hit. So
// every fourth check looks up a value that hasn't had its turn, until they all have. The fixed
// checks and the edges are spaced in the same way, so that those of a wide schema don't crowd out
// the others.
pub fn Drawer.check(edit self) -> Check {
  claim result.is_supported(@sample.schema) and identical(@sample, old @sample)

  @drawn += 1
  if @drawn % 4 == 1 and @next_planned() is some(check) { return check }
  if @drawn % 4 == 0 and @lookups.pop() is some(lookup) { return lookup.check() }
  @chance.check()
}

// The edges are planned for every field, whatever it lacks or leaves open, so some are skipped.
fn Drawer.next_planned(edit self) -> Check? {
  while @planned.pop() is some(check) {
    if check.is_supported(@sample.schema) { return check }
  }

  none
}
