// Theorems that join the laws to the judge. This file is only here for its proofs.

import ./filter { Filter }
import ./judge { Count, came_too_often, judge, names, times_in, went_missing }
import ./law { Law, Relation }
import ./sample { Row, Sample }

pub proof fn right_results_pass(sample: Sample, law: Law, whole: [Text], parts: [List<Text>]) {
  spec group = law.group(sample.schema.missing)

  require sample.is_right(group.whole, whole), parts.size == group.parts.size
  require every at, ids in parts { sample.is_right(group.parts[at], ids) }

  claim judge(sample, group.relation, whole, parts).is_empty()

  prove every row in sample.rows {
    not went_missing(group.relation, row, whole, parts) and not came_too_often(row, whole, parts)
  } by {
    copies_add_up(sample, row, group.parts, parts)
  }

  spec faults = judge(sample, group.relation, whole, parts)
  none_named(sample, faults.missing)
  none_named(sample, faults.repeated)
}

proof fn none_named(sample: Sample, counts: [Count]) {
  require every count in counts { sample.position(count.record.id) is not none }
  require every row in sample.rows { not names(counts, row) }

  claim counts.size == 0
}

proof fn copies_add_up(sample: Sample, row: Row, filters: [Filter], parts: [List<Text>]) {
  spec missing = sample.schema.missing

  require parts.size == filters.size
  require every at, ids in parts {
    ids.count_of(row.record.id)
      == if filters[at].selects(row.record, missing) { row.copies } else { 0 }
  }

  claim times_in(parts, row.record.id)
    == row.copies * filters.count(filter => filter.selects(row.record, missing))

  if parts.size > 0 {
    copies_add_up(sample, row, filters[..parts.size - 1], parts[..parts.size - 1])
  }
}

// Whatever the ids are, results that pass have each one equally often on both sides, or for
// containment, no more often in the part.
pub proof fn passing_results_add_up(
  sample: Sample,
  relation: Relation,
  whole: [Text],
  parts: [List<Text>],
  id: Text,
) {
  require judge(sample, relation, whole, parts).is_empty()

  claim times_in(parts, id) <= whole.count_of(id)
  claim relation == :containment or times_in(parts, id) == whole.count_of(id)
}
