// Runs one group of queries on the user's engine, and says what that showed.

import ./filter { Filter }
import ./judge { Faults, judge }
import ./law { Group, Law, Relation }
import ./order { Inversion, Order }
import ./sample { Sample }
import ./schema { Schema }

// What the engine is asked to run. With no order, it may return the ids in any.
pub data Query { filter: Filter, order: Order? = none }

// Each of the law's queries asks for this order.
pub data Check { law: Law, order: Order? = none }

// A query that the engine ran, and how many ids it returned.
pub data Answer { query: Query, size: Size }

pub data Misordered { query: Query, inversion: Inversion }

// A check that the engine failed.
pub data Finding {
  check: Check,
  relation: Relation,
  // This is none if the parts were compared with the loaded records themselves.
  whole: Answer?,
  parts: List<Answer>,
  faults: Faults,
  misordered: List<Misordered>,
}

// What a check that passed is worth. An engine that ignored the filter would pass one whose leading
// query matched everything, and one that returned nothing would pass one that matched nothing.
pub type Evidence = selective | matched_everything | matched_nothing

pub type Outcome = passed(Evidence) | failed(Finding)

// Whether the schema allows every query that the check would make.
pub fn Check.is_supported(self, schema: Schema) -> Bool {
  group = @law.group(schema.missing)
  schema.supports(group.whole)
    and group.parts.all(part => schema.supports(part))
    and (@order.map(order => schema.can_sort_by(order.field)) else true)
}

pub fn Check.run<E>(self, sample: Sample, engine: fn(Query) -> List<Text> fails E) -> Outcome
    fails E {
  require @is_supported(sample.schema)

  group = @law.group(sample.schema.missing)
  var misordered = List<Misordered>()

  // What was loaded is known, so there's no need to take the engine's word for it.
  whole_query = Query { filter: group.whole, order: @order }
  is_whole_sample = group.whole is :everything
  whole = if is_whole_sample {
    sample.ids()
  } else {
    ask(sample, whole_query, edit misordered, engine)
  }

  var parts = List<List<Text>>(), answers = List<Answer>()
  for filter in group.parts {
    query = Query { filter, order: @order }
    ids = ask(sample, query, edit misordered, engine)
    answers.push(Answer { query, size: ids.size })
    parts.push(ids)
  }

  faults = judge(sample, group.relation, whole, parts)
  if faults.is_empty() and misordered.is_empty() {
    return :passed(evidence(group.relation, sample.size(), whole.size, parts[0].size))
  }

  :failed(Finding {
    check: self,
    relation: group.relation,
    whole: if is_whole_sample { none } else { Answer { query: whole_query, size: whole.size } },
    parts: answers,
    faults,
    misordered,
  })
}

// Runs the query, and adds to `misordered` if it asked for an order that it didn't get.
fn ask<E>(
  sample: Sample,
  query: Query,
  edit misordered: List<Misordered>,
  engine: fn(Query) -> List<Text> fails E,
) -> List<Text> fails E {
  claim if query.order is none { misordered.size == (old misordered).size }

  ids = engine(query)
  if query.order is some(order) and order.first_inversion(sample, ids) is some(inversion) {
    misordered.push(Misordered { query, inversion })
  }

  ids
}

// Takes the sizes of the sample, of the whole and of the first part. A partition has to divide its
// own whole, while the other relations hold trivially of a whole that's the entire sample.
fn evidence(relation: Relation, loaded: Int, whole: Int, first_part: Int) -> Evidence {
  claim if 0 <= first_part <= whole <= loaded and result is :selective { 0 < first_part < loaded }
  claim (result is :matched_nothing) == (first_part == 0)

  matches_all = if relation is :partition { first_part == whole } else { whole == loaded }
  if first_part == 0 {
    :matched_nothing
  } else if matches_all {
    :matched_everything
  } else {
    :selective
  }
}
