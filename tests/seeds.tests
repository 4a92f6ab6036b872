// Each seed has to keep giving the same queries and report, until a change is meant to draw others.
// Marking mustn't affect them, so they're recorded with `marked` in check.stet switched off.

import ../addup { Missing, Options }
import ./engines { Bug, Engine }
import ./helpers { animals, digest }

fn animal_runs(missing: Missing, bug: Bug?) -> Text {
  engine = Engine { sample: animals(missing), bug }
  digest(engine.sample, query => engine.run(query), seeds: 5, Options { checks: 300 })
}

expect animal_runs(:unknown, none) == "593b977efa218020"
expect animal_runs(:no_match, :at_most_is_less) == "e61f2a3547235a2e"
expect animal_runs(:unequal, :ignores_order) == "2b06f1a675be7d09"
