// Lemmas that count a result's ids by the sample's rows.

import ../filter { Filter, Record }
import ../judge { add_up, came_too_often, is_foreign, times_in, is_unmatched }
import ../law { Group, Relation }
import ../rules { covers, divides, has_all }
import ../sample { Row, Sample }

pub proof fn right_results_add_up(
  sample: Sample,
  group: Group,
  whole: [Text],
  parts: [List<Text>],
) {
  require every record: Record { group.adds_up(record, sample.schema) }
  require sample.is_right(group.whole, whole), parts.size == group.parts.size
  require every at, ids in parts { sample.is_right(group.parts[at], ids) }

  claim add_up(sample, group.relation, whole, parts)

  prove every row in sample.rows {
    not is_unmatched(group.relation, row, whole, parts) and not came_too_often(row, whole, parts)
  } by {
    copies_add_up(sample, row, group.parts, parts)
  }
}

proof fn copies_add_up(sample: Sample, row: Row, filters: [Filter], parts: [List<Text>]) {
  require parts.size == filters.size
  require every at, ids in parts {
    ids.count_of(row.record.id)
      == if filters[at].selects_under(row.record, sample.schema) { row.copies } else { 0 }
  }

  claim times_in(parts, row.record.id)
    == row.copies * filters.count(filter => filter.selects_under(row.record, sample.schema))

  if parts.size > 0 {
    copies_add_up(sample, row, filters[..parts.size - 1], parts[..parts.size - 1])
  }
}

// Once results add up, their sizes are enough to tell which of them matched everything.
pub proof fn sizes_tell(sample: Sample, relation: Relation, whole: [Text], parts: [List<Text>]) {
  require parts.size >= 1, add_up(sample, relation, whole, parts)

  claim (whole.size == sample.rows.sum(row => row.copies)) == has_all(sample, whole)
  claim (parts[0].size == whole.size) == covers(sample, parts[0], whole)
  claim covers(sample, whole, parts[0])
  claim parts[0].size == 0 or any row in sample.rows { parts[0].has(row.record.id) }

  spec first = parts[0]

  prove every row in sample.rows {
    first.count_of(row.record.id) == if first.has(row.record.id) { row.copies } else { 0 }
  }

  prove every id in first { not is_foreign(sample, id, whole, parts) }
  size_by_rows(sample, whole)
  size_by_rows(sample, first)

  // Row by row, the first part has no more than the whole, and the whole no more than was loaded.
  // So two of these are the same size only if they agree on every row.
  equal_sums(sample.rows, row => whole.count_of(row.record.id), row => row.copies)

  // This does the same for the first part.
  equal_sums(
    sample.rows,
    row => first.count_of(row.record.id),
    row => whole.count_of(row.record.id),
  )
}

proof fn equal_sums(rows: [Row], less: fn(Row) -> Int, more: fn(Row) -> Int) {
  require every row in rows { less(row) <= more(row) }

  claim rows.sum(less) <= rows.sum(more)
  claim (rows.sum(less) == rows.sum(more)) == every row in rows { less(row) == more(row) }

  if rows.size > 0 { equal_sums(rows[..rows.size - 1], less, more) }
}

pub proof fn size_by_rows(sample: Sample, ids: [Text]) {
  claim ids.size
    == ids.count(id => sample.position(id) is none)
      + sample.rows.sum(row => ids.count_of(row.record.id))

  last = ids.last() else return
  spec rest = ids[..ids.size - 1]
  size_by_rows(sample, rest)

  if sample.position(last) is some(at) {
    // The last id adds one to its own row's count, and to no other.
    sum_differs_at(
      sample.rows,
      at,
      row => ids.count_of(row.record.id),
      row => rest.count_of(row.record.id),
    )
  }
}
