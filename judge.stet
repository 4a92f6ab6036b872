// Compares the results of a group's queries, with duplicates counted.

import ./filter { Record }
import ./law { Group, Relation }
import ./sample { Row, Sample }

// How many times a record was loaded, and how many times each query returned it.
pub data Count { record: Record, loaded: Int, in_whole: Int, in_parts: List<Int> }

pub data Faults {
  // Records that one side returned, and the other had to return as well but didn't.
  missing: List<Count>,
  // Records that the engine returned, and that the sample shows it shouldn't have. These aren't
  // also listed as missing from the sample's side.
  extra: List<Count>,
  // Records that a side returned more often than they were loaded.
  repeated: List<Count>,
  // Ids that aren't in the sample.
  foreign: List<Text>,
}

pub fn Faults.is_empty(self) -> Bool {
  @missing.is_empty() and @extra.is_empty() and @repeated.is_empty() and @foreign.is_empty()
}

// A filter can't tell the copies of a record apart, so a query has to return all of them or none.
fn is_partial(loaded: Int, returned: Int) -> Bool { 0 < returned < loaded }

fn is_one_side_short(relation: Relation, loaded: Int, in_whole: Int, in_parts: i128) -> Bool {
  whole_needs_it = in_whole > 0 or in_parts > 0
  parts_need_it = in_parts > 0 or (in_whole > 0 and relation is not :containment)
  (whole_needs_it and in_whole < loaded) or (parts_need_it and in_parts < loaded)
}

// When two of the engine's answers disagree, there's no telling which one is wrong.
fn is_extra(group: Group, in_whole: Int, in_parts: i128) -> Bool {
  group.are_parts_known and group.relation is not :containment and in_whole > 0 and in_parts == 0
}

// This holds even if both sides repeat the record, and so agree.
fn is_repeated(loaded: Int, in_whole: Int, in_parts: i128) -> Bool {
  in_whole > loaded or in_parts > loaded
}

// `whole` and each of `parts` are the ids that a query returned, in any order.
pub fn judge(sample: Sample, group: Group, whole: [Text], parts: [List<Text>]) -> Faults {
  claim result.are_those_of(sample, group, whole, parts)
  claim result.is_empty() == add_up(sample, group.relation, whole, parts)

  var foreign = Set<Text>()
  whole_times = count_rows(sample, whole, edit foreign)
  var part_times = List<List<Int>>()
  for at, ids in parts {
    invariant part_times.size == at and every times in part_times { times.size == sample.rows.size }
    invariant every part, times in part_times {
      every position, row in sample.rows { times[position] == parts[part].count_of(row.record.id) }
    }

    invariant every position, row in sample.rows {
      part_times.sum(times => times[position]) == times_in(parts[..at], row.record.id)
    }

    invariant every id: Text {
      foreign.has(id) == is_foreign(sample, id, whole, parts[..at])
    }

    part_times.push(count_rows(sample, ids, edit foreign))
  }

  var missing = List<Count>(), extra = List<Count>(), repeated = List<Count>()
  for position, row in sample.rows {
    invariant are_counted(sample, missing, whole, parts)
      and are_counted(sample, extra, whole, parts)
      and are_counted(sample, repeated, whole, parts)
    invariant every at, other in sample.rows {
      names(missing, other) == (at < position and went_missing(group, other, whole, parts))
    }

    invariant every at, other in sample.rows {
      names(extra, other) == (at < position and came_unasked(group, other, whole, parts))
    }

    invariant every at, other in sample.rows {
      names(repeated, other) == (at < position and came_too_often(other, whole, parts))
    }

    in_whole = whole_times[position]
    in_parts = part_times.sum(times => i128(times[position]))
    is_split = part_times.any(times => is_partial(row.copies, times[position]))
    prove is_extra(group, in_whole, in_parts) == came_unasked(group, row, whole, parts)
    prove (is_split or is_one_side_short(group.relation, row.copies, in_whole, in_parts))
      == is_unmatched(group.relation, row, whole, parts)
    prove is_repeated(row.copies, in_whole, in_parts) == came_too_often(row, whole, parts)
    prove every at, other in sample.rows { (other.record.id == row.record.id) == (at == position) }
    if is_extra(group, in_whole, in_parts) {
      extra.push(counts_for(row, in_whole, part_times.map(times => times[position])))
    } else if is_split or is_one_side_short(group.relation, row.copies, in_whole, in_parts) {
      missing.push(counts_for(row, in_whole, part_times.map(times => times[position])))
    }

    if is_repeated(row.copies, in_whole, in_parts) {
      repeated.push(counts_for(row, in_whole, part_times.map(times => times[position])))
    }
  }

  Faults { missing, extra, repeated, foreign: foreign.keys() }
}

fn counts_for(row: Row, in_whole: Int, take in_parts: List<Int>) -> Count {
  Count { record: row.record, loaded: row.copies, in_whole, in_parts }
}

// Returns how often each of the sample's rows is among the ids, and adds other ids to `foreign`.
pub fn count_rows(sample: Sample, ids: [Text], edit foreign: Set<Text>) -> List<Int> {
  claim result.size == sample.rows.size
  claim every position, row in sample.rows { result[position] == ids.count_of(row.record.id) }
  claim every id: Text {
    foreign.has(id) == ((old foreign).has(id) or (ids.has(id) and sample.position(id) is none))
  }

  var times = List.filled(sample.rows.size, 0)
  for id in ids {
    if sample.position(id) is some(position) { times[position] += 1 } else { foreign.add(id) }
  }

  times
}

// No record is missing, extra or repeated, and no id is foreign.
pub spec fn add_up(sample: Sample, relation: Relation, whole: [Text], parts: [List<Text>]) -> Bool {
  opaque

  (every id: Text { not is_foreign(sample, id, whole, parts) }) and every row in sample.rows {
    not is_unmatched(relation, row, whole, parts) and not came_too_often(row, whole, parts)
  }
}

// The faults list all that's wrong with these results and nothing else, each thing once.
pub spec fn Faults.are_those_of(
  self,
  sample: Sample,
  group: Group,
  whole: [Text],
  parts: [List<Text>],
) -> Bool {
  opaque

  (every row in sample.rows {
    names(@missing, row) == went_missing(group, row, whole, parts)
  })
    and (every row in sample.rows { names(@extra, row) == came_unasked(group, row, whole, parts) })
    and (every row in sample.rows { names(@repeated, row) == came_too_often(row, whole, parts) })
    and are_counted(sample, @missing, whole, parts)
    and are_counted(sample, @extra, whole, parts)
    and are_counted(sample, @repeated, whole, parts)
    and (every id: Text { @foreign.has(id) == is_foreign(sample, id, whole, parts) })
    and every at, id in @foreign { not @foreign[..at].has(id) }
}

pub spec fn names(counts: [Count], row: Row) -> Bool {
  any count in counts { count.record.id == row.record.id }
}

// Each count is of a different record of the sample, and all of its numbers are right.
pub spec fn are_counted(
  sample: Sample,
  counts: [Count],
  whole: [Text],
  parts: [List<Text>],
) -> Bool {
  every at, count in counts {
    is_counted(sample, count, whole, parts)
      and every earlier in 0..at { counts[earlier].record.id != count.record.id }
  }
}

spec fn is_counted(sample: Sample, count: Count, whole: [Text], parts: [List<Text>]) -> Bool {
  id = count.record.id
  position = sample.position(id) else return false
  identical(count.record, sample.rows[position].record)
    and count.loaded == sample.rows[position].copies
    and count.in_whole == whole.count_of(id)
    and count.in_parts.size == parts.size
    and every at, ids in parts { count.in_parts[at] == ids.count_of(id) }
}

pub spec fn times_in(parts: [List<Text>], id: Text) -> Int {
  claim result >= 0

  parts.sum(ids => ids.count_of(id))
}

// One side lacks the record where the other has it, or a query has only some of its copies.
pub spec fn is_unmatched(relation: Relation, row: Row, whole: [Text], parts: [List<Text>]) -> Bool {
  in_whole = whole.count_of(row.record.id)
  in_parts = times_in(parts, row.record.id)
  (in_whole == 0 and in_parts > 0)
    or (in_parts == 0 and in_whole > 0 and relation != :containment)
    or 0 < in_whole < row.copies
    or 0 < in_parts < row.copies
    or any ids in parts { 0 < ids.count_of(row.record.id) < row.copies }
}

// The whole had to equal what was read from the sample, and has a record which that lacks.
pub spec fn came_unasked(group: Group, row: Row, whole: [Text], parts: [List<Text>]) -> Bool {
  group.are_parts_known
    and group.relation != :containment
    and whole.count_of(row.record.id) > 0
    and times_in(parts, row.record.id) == 0
}

pub spec fn went_missing(group: Group, row: Row, whole: [Text], parts: [List<Text>]) -> Bool {
  is_unmatched(group.relation, row, whole, parts) and not came_unasked(group, row, whole, parts)
}

pub spec fn came_too_often(row: Row, whole: [Text], parts: [List<Text>]) -> Bool {
  max(whole.count_of(row.record.id), times_in(parts, row.record.id)) > row.copies
}

pub spec fn is_foreign(sample: Sample, id: Text, whole: [Text], parts: [List<Text>]) -> Bool {
  sample.position(id) is none and (whole.has(id) or any ids in parts { ids.has(id) })
}
