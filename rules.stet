// The terms in which a check's outcome is claimed. None of this is ever built.
//
// A claim can't name the calls of the user's engine, so these speak of the calls of `check.fetch`,
// and assume nothing of what those return. The engine may answer differently each time.

import ./check { Check, Evidence, Query }
import ./filter { Filter }
import ./finding { Answer, Finding, Misordered, Source }
import ./judge { Faults, names }
import ./law { Group, Law, Relation }
import ./leeway { leaning_truth }
import ./mark { Mark }
import ./order { Order }
import ./reduce
import ./report { Tally }
import ./sample { Row, Sample }

// The ids that each query has returned so far.
pub spec fn fetched() -> [List<Text>] { check.fetch.calls.map(call => call.result else []) }

// A check's queries are the whole and then each part, all in the check's order but the whole of a
// sorting. The engine is asked for all but an unfiltered whole, and the part of a lookup or an
// absence.
pub spec fn is_query_at(at: Int, asked: Check, group: Group, query: Query, source: Source) -> Bool {
  filter = ([group.whole] + group.parts).get(at) else return false
  is_known = if at == 0 { filter is :everything } else { asked.law is :lookup(_, _) | :absence(_) }
  order: Order? = if at == 0 and asked.law is :sorting(_) { none } else { asked.order }
  identical(query.filter, filter) and query.order == order and (source is :sample) == is_known
}

// Each answer gives one query, where its result came from and how many ids that had.
pub spec fn were_fetched(asked: Check, group: Group, answers: [Answer]) -> Bool {
  are_answers_of(asked, group, answers, fetched())
}

spec fn are_answers_of(asked: Check, group: Group, answers: [Answer], ids: [List<Text>]) -> Bool {
  opaque

  answers.size == ids.size and every at, answer in answers {
    is_query_at(at, asked, group, answer.query, answer.source) and answer.size == ids[at].size
  }
}

pub spec fn is_in_order(sample: Sample, query: Query, ids: [Text]) -> Bool {
  if query.order is some(order) { order.is_kept_by(sample, ids) } else { true }
}

pub spec fn were_in_order(sample: Sample) -> Bool {
  every check.fetch(_, query, source) returned ids {
    source is :sample or is_in_order(sample, query, ids)
  }
}

// Each of the engine's results that was out of order is listed, and each inversion really happened.
pub spec fn were_misordered(sample: Sample, listed: [Misordered]) -> Bool {
  (every check.fetch(_, query, source) returned ids {
    source is :sample
      or is_in_order(sample, query, ids)
      or any each in listed { identical(each.query, query) }
  })
    and every each in listed {
      any check.fetch(_, query, source) returned ids {
        source is :engine
          and identical(query, each.query)
          and query.order is some(order)
          and order.is_broken_by(sample, ids, each.inversion)
      }
    }
}

// Each of the engine's answers has the mark that its own ids earn, and no other has one.
pub spec fn are_marked(sample: Sample, answers: [Answer], ids: [List<Text>]) -> Bool {
  answers.size == ids.size and every at, answer in answers {
    if answer.source is :engine {
      is_mark_of(sample, answer.query, ids[at], answer.mark)
    } else {
      answer.mark is none
    }
  }
}

// There's a mark just if something is wrong with the ids, and it says all that is.
pub spec fn is_mark_of(sample: Sample, query: Query, ids: [Text], mark: Mark?) -> Bool {
  opaque

  too_few = sample.rows.sum(row => lacking(sample, query.filter, row, ids))
  too_many = ids.count(id => sample.position(id) is none)
    + sample.rows.sum(row => surplus(sample, query.filter, row, ids))
  is_out_of_order = not is_in_order(sample, query, ids)
  (mark is not none) == (too_few > 0 or too_many > 0 or is_out_of_order)
    and if mark is some(found) {
      (found.too_few == too_few
        and found.too_many == too_many
        and found.is_out_of_order == is_out_of_order)
    }
}

// An answer needs all of a record's copies if it has to have the record, or may and has one of
// them.
pub spec fn lacking(sample: Sample, filter: Filter, row: Row, ids: [Text]) -> Int {
  times = ids.count_of(row.record.id)
  is_needed = must_select(sample, filter, row) or (times > 0 and may_select(sample, filter, row))
  if is_needed { max(row.copies - times, 0) } else { 0 }
}

pub spec fn surplus(sample: Sample, filter: Filter, row: Row, ids: [Text]) -> Int {
  times = ids.count_of(row.record.id)
  if may_select(sample, filter, row) { max(times - row.copies, 0) } else { times }
}

pub spec fn must_select(sample: Sample, filter: Filter, row: Row) -> Bool {
  leaning_truth(filter, row.record, sample.schema, :toward_false) is :yes
}

pub spec fn may_select(sample: Sample, filter: Filter, row: Row) -> Bool {
  leaning_truth(filter, row.record, sample.schema, :toward_true) is :yes
}

// The engine was asked one of these queries, and returned the wrong records or the wrong order.
pub spec fn was_one_wrong(sample: Sample, answers: [Answer]) -> Bool {
  any check.fetch(_, query, source) returned ids {
    source is :engine
      and (any answer in answers { identical(answer.query, query) })
      and not (sample.is_right(query.filter, ids) and is_in_order(sample, query, ids))
  }
}

// The engine got one of the finding's queries wrong, and isn't blamed for an order that nobody
// asked for.
pub spec fn is_deserved(sample: Sample, finding: Finding) -> Bool {
  was_one_wrong(sample, [finding.whole] + finding.parts)
    and (finding.check.order is not none or finding.misordered.is_empty())
}

pub spec fn is_declared_loose(sample: Sample, name: Text) -> Bool {
  any field in sample.schema.fields { field.name == name and field.is_loose }
}

// The sample says just which records the law's whole has to return.
pub spec fn is_exact(sample: Sample, law: Law) -> Bool {
  law is :absence(_) or (law is :lookup(name, _) and not is_declared_loose(sample, name))
}

// The ids are those of the records that the filter selects, and perhaps of others in the sample,
// each as often as it was loaded.
pub spec fn finds_at_least(sample: Sample, filter: Filter, ids: [Text]) -> Bool {
  opaque

  (every id in ids { sample.position(id) is not none }) and every row in sample.rows {
    times = ids.count_of(row.record.id)
    times == row.copies or times == sample.times_due(filter, row)
  }
}

// The missing records are just those that the filter selects and the ids have too seldom. The extra
// ones are just those that the ids have and the filter doesn't select.
pub spec fn lists_differences(sample: Sample, faults: Faults, filter: Filter, ids: [Text]) -> Bool {
  opaque

  every row in sample.rows {
    names(faults.missing, row) == (ids.count_of(row.record.id) < sample.times_due(filter, row))
      and names(faults.extra, row)
        == (ids.has(row.record.id) and not filter.selects_under(row.record, sample.schema))
  }
}

// The finding lists this record as missing, extra or repeated.
pub spec fn blames(finding: Finding, id: Text) -> Bool {
  (any count in finding.faults.missing { count.record.id == id })
    or (any count in finding.faults.extra { count.record.id == id })
    or any count in finding.faults.repeated { count.record.id == id }
}

// If any records were at fault in `first`, the finding lists one of them.
pub spec fn keeps_a_record(finding: Finding, first: Finding) -> Bool {
  (every id: Text { not blames(first, id) })
    or any id: Text { blames(first, id) and blames(finding, id) }
}

// Each drawn check that fails is given to `reduce`, and the smaller ones that it tries aren't.
pub spec fn failures() -> Int { reduce.reduce.calls.size }

pub spec fn cover_every_failure(findings: [Finding]) -> Bool {
  every reduce.reduce(_, first) returned _ {
    any finding in findings { keeps_a_record(finding, first) }
  }
}

// A run of some check gave just this finding.
pub spec fn was_seen(finding: Finding) -> Bool {
  any Check.run returned :failed(seen) { identical(seen, finding) }
}

// What a check that passed is worth, going by the records in its whole and its first part.
pub spec fn evidence_in(
  sample: Sample,
  relation: Relation,
  whole: [Text],
  first: [Text],
) -> Evidence {
  if first.size == 0 { return :matched_nothing }

  matches_all = if relation is :partition {
    covers(sample, first, whole)
  } else {
    has_all(sample, whole)
  }

  if matches_all { :matched_everything } else { :selective }
}

// The ids have some of the sample's records, and lack others.
pub spec fn divides(sample: Sample, ids: [Text]) -> Bool {
  (any row in sample.rows { ids.has(row.record.id) }) and not has_all(sample, ids)
}

pub spec fn has_all(sample: Sample, ids: [Text]) -> Bool {
  every row in sample.rows { ids.has(row.record.id) }
}

pub spec fn covers(sample: Sample, part: [Text], whole: [Text]) -> Bool {
  every row in sample.rows {
    if whole.has(row.record.id) { part.has(row.record.id) }
  }
}

// Each of the engine's answers had the right records, in the order that was asked for.
pub spec fn was_always_right(sample: Sample) -> Bool {
  every check.fetch(_, query, source) returned ids {
    source is :sample or (sample.is_right(query.filter, ids) and is_in_order(sample, query, ids))
  }
}

pub spec fn has_every_run_passed() -> Bool {
  every Check.run returned outcome { outcome is :passed(_) }
}

pub spec fn passes(evidence: Evidence) -> Int {
  Check.run.calls.count(call => call.result is some(:passed(found)) and found == evidence)
}

// The tally has each check that passed, under what it was worth.
pub spec fn counts_every_pass(tally: Tally) -> Bool {
  tally.selective == passes(:selective)
    and tally.matched_everything == passes(:matched_everything)
    and tally.matched_nothing == passes(:matched_nothing)
}
