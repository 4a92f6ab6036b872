// Lemmas that count a result's ids by the sample's rows.

import ../filter { Filter, Record }
import ../judge { add_up, came_too_often, times_in, went_missing }
import ../law { Group }
import ../sample { Row, Sample }

pub proof fn right_results_add_up(
  sample: Sample,
  group: Group,
  whole: [Text],
  parts: [List<Text>],
) {
  require every record: Record { group.adds_up(record, sample.schema.missing) }
  require sample.is_right(group.whole, whole), parts.size == group.parts.size
  require every at, ids in parts { sample.is_right(group.parts[at], ids) }

  claim add_up(sample, group.relation, whole, parts)

  prove every row in sample.rows {
    not went_missing(group.relation, row, whole, parts) and not came_too_often(row, whole, parts)
  } by {
    copies_add_up(sample, row, group.parts, parts)
  }
}

proof fn copies_add_up(sample: Sample, row: Row, filters: [Filter], parts: [List<Text>]) {
  spec missing = sample.schema.missing

  require parts.size == filters.size
  require every at, ids in parts {
    ids.count_of(row.record.id)
      == if filters[at].selects(row.record, missing) { row.copies } else { 0 }
  }

  claim times_in(parts, row.record.id)
    == row.copies * filters.count(filter => filter.selects(row.record, missing))

  if parts.size > 0 {
    copies_add_up(sample, row, filters[..parts.size - 1], parts[..parts.size - 1])
  }
}
