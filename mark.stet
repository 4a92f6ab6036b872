// Says what's wrong with one of the engine's answers, going by the sample.

import ./check { Query }
import ./filter { Filter }
import ./judge { count_rows }
import ./leeway { Lean, leaning_truth }
import ./proofs/counting { size_by_rows }
import ./rules { is_mark_of, lacking, surplus }
import ./sample { Row, Sample }

// The numbers are about the whole answer, and count each copy of a record.
pub data Mark {
  // How many records the answer should have had, and lacked.
  too_few: Size = 0,
  // How many of its ids shouldn't have been there, including any that aren't in the sample.
  too_many: Size = 0,
  is_out_of_order: Bool = false,
}

// Returns none if the sample shows nothing wrong with the answer.
pub fn mark(sample: Sample, query: Query, ids: [Text]) -> Mark? {
  claim is_mark_of(sample, query, ids, result)

  var foreign = Set<Text>()
  times = count_rows(sample, ids, edit foreign)
  proof size_by_rows(sample, ids)

  // Each id is one too many until it's matched with a copy that was due.
  var too_few: Size = 0, too_many: Size = ids.size
  for position, row in sample.rows {
    invariant too_few
      == sample.rows[..position].sum(done => lacking(sample, query.filter, done, ids))
    invariant too_few <= sample.rows[..position].sum(done => done.copies)
    invariant too_many
      == ids.count(id => sample.position(id) is none)
        + sample.rows[..position].sum(done => surplus(sample, query.filter, done, ids))
        + sample.rows[position..].sum(left => ids.count_of(left.record.id))

    due = copies_due(sample, query.filter, row, times[position] > 0)
    matched = min(times[position], due)
    too_few += due - matched
    too_many -= matched
  }

  is_out_of_order = query.order is some(order) and order.first_inversion(sample, ids) is not none
  if too_few == 0 and too_many == 0 and not is_out_of_order { return none }
  Mark { too_few, too_many, is_out_of_order }
}

// Where the filter leaves the engine a choice about the record, its own choice is taken as right.
fn copies_due(sample: Sample, filter: Filter, row: Row, was_returned: Bool) -> Int {
  lean: Lean = if was_returned { :toward_true } else { :toward_false }
  if leaning_truth(filter, row.record, sample.schema, lean) is :yes { row.copies } else { 0 }
}

pub Mark is Shown {
  fn text(self) -> Text {
    var faults = List<Text>()
    if @too_few > 0 { faults.push("{@too_few} too few") }
    if @too_many > 0 { faults.push("{@too_many} too many") }
    if @is_out_of_order { faults.push("out of order") }
    "wrong: {faults.join(", ")}"
  }
}
