// Runs one group of queries on the user's engine, and says what that showed.

import ./filter { Filter, spelled_name }
import ./finding { Answer, Finding, Misordered, Source }
import ./judge { add_up, judge }
import ./law { Group, Law, Relation }
import ./mark { mark }
import ./order { Order }
import ./proofs/comparing { adds_up_if_right, faults_are_differences, has_known_part }
import ./proofs/counting { right_results_add_up, sizes_tell }
import ./rules {
  are_marked, divides, evidence_in, fetched, finds_at_least, is_declared_loose, is_deserved,
  is_exact, is_query_at, lists_differences, was_one_wrong, were_fetched, were_in_order,
  were_misordered,
}
import ./sample { Sample }
import ./schema { Schema }

// What the engine is asked to run. With no order, it may return the ids in any.
pub data Query { filter: Filter, order: Order? = none }

// Each of the law's queries asks for this order, except the whole of `:sorting`.
pub data Check { law: Law, order: Order? = none }

// One of a check's queries, and where its result comes from. It borrows the filter, which may be
// large.
type Request { filter: read Filter, order: Order?, source: Source }

fn Request.query(self) -> Query { Query { filter: @filter, order: @order } }

// All that the check asks, starting with the whole. `group` is that of its law.
fn Check.requests(self, group: Group) -> List<Request> {
  proved require group.are_parts_known == (@law is :lookup(_, _) | :absence(_))

  claim result.size == 1 + group.parts.size
  claim every at, request in result {
    is_query_at(at, self, group, request.query(), request.source)
  }

  whole = Request {
    filter: group.whole,
    order: if @law is :sorting(_) { none } else { @order },
    // What was loaded is known, so there's no need to take the engine's word for it.
    source: if group.whole is :everything { :sample } else { :engine },
  }

  source: Source = if group.are_parts_known { :sample } else { :engine }
  var requests: List<Request> = [whole]
  for filter in group.parts { requests.push(Request { filter, order: @order, source }) }
  requests
}

// What a check that passed is worth. An engine that ignored the filter would pass one whose leading
// query matched everything, and one that returned nothing would pass one that matched nothing.
pub type Evidence = selective | matched_everything | matched_nothing

pub type Outcome = passed(Evidence) | failed(Finding)

// Whether the schema allows every query that the check would make, and its results can be judged.
pub fn Check.is_supported(self, schema: Schema) -> Bool {
  @is_supported_as(@law.group(schema), schema)
}

// Building a law's group copies its filters, so this is for callers that already have it.
fn Check.is_supported_as(self, group: Group, schema: Schema) -> Bool {
  schema.supports(group.whole)
    and group.parts.all(part => schema.supports(part))
    and (@order.map(order => schema.can_sort_by(order.field)) else true)
    and not (@law is :lookup(name, condition) and not schema.can_look_up(name, condition))
}

// Whether the schema supports the check, and it doesn't just compare a query with itself.
internal fn Check.is_usable(self, schema: Schema) -> Bool {
  group = @law.group(schema)
  is_trivial = @requests(group) is [whole, part] and whole == part
  not is_trivial and @is_supported_as(group, schema)
}

// Checks have the same key if they make the same queries and ask the same of their results. A Check
// can't be a key, as it may hold floats.
pub fn Check.key(self, schema: Schema) -> Text {
  group = @law.group(schema)
  var queries = @requests(group).map(request => "{request.query()}")
  if group.relation is :equality { queries.sort() }
  "{group.relation} {queries.join(", ")}"
}

// It panics if the check is one that the schema doesn't support, which `verify` never draws.
pub fn Check.run<E>(self, sample: Sample, engine: fn(Query) -> List<Text> fails E) -> Outcome
    fails E {
  spec due = @law.group(sample.schema)

  claim before fetch(_, query, source) { is_query_at(fetch.calls.size, self, due, query, source) }
  claim if succeeds { fetch.calls.size == 1 + due.parts.size }
  claim if succeeds {
    (result is :passed(_))
      == (add_up(sample, due.relation, fetched()[0], fetched()[1..]) and were_in_order(sample))
  }

  claim if succeeds and result is :failed(finding) {
    identical(finding.check, self)
      and finding.relation == due.relation
      and were_fetched(self, due, [finding.whole] + finding.parts)
      and finding.faults.are_those_of(sample, due, fetched()[0], fetched()[1..])
      and were_misordered(sample, finding.misordered)
  }

  claim if succeeds and result is :failed(finding) {
    are_marked(sample, [finding.whole] + finding.parts, fetched())
  }

  claim if succeeds and result is :failed(finding) { is_deserved(sample, finding) }
  claim if succeeds and result is :passed(found) {
    found == evidence_in(sample, due.relation, fetched()[0], fetched()[1])
  }

  claim if succeeds and result is :passed(:selective) { divides(sample, fetched()[1]) }

  // A check that reads its answer from the sample passes that answer, and no other. A loose field
  // only lets a lookup have more of the sample's records.
  claim if succeeds and is_exact(sample, @law) {
    (result is :passed(_)) == (sample.is_right(due.whole, fetched()[0]) and were_in_order(sample))
  }

  claim if succeeds and @law is :lookup(name, _) and is_declared_loose(sample, name) {
    (result is :passed(_))
      == (finds_at_least(sample, due.whole, fetched()[0]) and were_in_order(sample))
  }

  // Where the right answer is known, a record is called missing just if the engine left it out, and
  // extra just if the engine shouldn't have returned it. Nowhere else is one called extra.
  claim if succeeds and result is :failed(finding) {
    if is_exact(sample, @law) {
      lists_differences(sample, finding.faults, due.whole, fetched()[0])
    } else {
      finding.faults.extra.is_empty()
    }
  }

  group = @law.group(sample.schema)
  if not @is_supported_as(group, sample.schema) { panic("the schema doesn't support this check") }

  prove identical(group, due)
  prove is_exact(sample, @law) == (group.are_parts_known and group.relation is not :containment)
  var results = Results {}
  for at, request in @requests(group) {
    invariant results.ids.size == at and results.answers.size == at
    invariant identical(results.ids, fetched()) and were_fetched(self, due, results.answers)
    invariant were_misordered(sample, results.misordered)
    invariant results.misordered.is_empty() == were_in_order(sample)
    invariant was_one_wrong(sample, results.answers) or results.are_right(sample)
    invariant if group.are_parts_known and at > 1 { sample.is_right(group.whole, results.ids[1]) }

    results.add(sample, request.query(), request.source, engine)
  }

  prove if results.are_right(sample) {
    add_up(sample, due.relation, results.ids[0], results.ids[1..])
  } by {
    right_results_add_up(sample, due, results.ids[0], results.ids[1..])
  }

  proof adds_up_if_right(sample, due, results.ids[0], results.ids[1..])
  results.outcome(self, sample, group)
}

// What a check's queries have returned so far, starting with the whole.
type Results {
  answers: List<Answer> = [],
  ids: List<List<Text>> = [],
  misordered: List<Misordered> = [],
}

fn Results.outcome(take self, check: Check, sample: Sample, group: Group) -> Outcome {
  require @ids.size >= 2, @answers.size == @ids.size
  proved require has_known_part(sample, group, @ids[1..])

  spec given = old self

  claim (result is :passed(_))
    == (add_up(sample, group.relation, given.ids[0], given.ids[1..])
      and given.misordered.is_empty())
  claim if result is :passed(found) {
    found == evidence_in(sample, group.relation, given.ids[0], given.ids[1])
  }

  claim if result is :passed(:selective) { divides(sample, given.ids[1]) }
  claim if result is :failed(finding) {
    identical(finding.check, check)
      and finding.relation == group.relation
      and differ_only_in_marks([finding.whole] + finding.parts, given.answers)
      and are_marked(sample, [finding.whole] + finding.parts, given.ids)
      and finding.faults.are_those_of(sample, group, given.ids[0], given.ids[1..])
      and identical(finding.misordered, given.misordered)
  }

  claim if result is :failed(finding) {
    if group.are_parts_known and group.relation is not :containment {
      lists_differences(sample, finding.faults, group.whole, given.ids[0])
    } else {
      finding.faults.extra.is_empty()
    }
  }

  Results { answers, ids, misordered } = take self
  relation = group.relation
  faults = judge(sample, group, ids[0], ids[1..])
  if faults.is_empty() and misordered.is_empty() {
    proof sizes_tell(sample, relation, ids[0], ids[1..])
    return :passed(evidence(relation, sample.size(), ids[0].size, ids[1].size))
  }

  proof faults_are_differences(sample, group, faults, ids[0], ids[1..])
  shown = marked(sample, answers, ids)
  :failed(Finding { check, relation, whole: shown[0], parts: shown[1..], faults, misordered })
}

// Marking an answer costs a scan, so it waits until the check has failed.
fn marked(sample: Sample, answers: [Answer], ids: [List<Text>]) -> List<Answer> {
  require answers.size == ids.size

  claim differ_only_in_marks(result, answers) and are_marked(sample, result, ids)

  List.filled_by(answers.size, at => {
    answer = answers[at]
    found = if answer.source is :engine { mark(sample, answer.query, ids[at]) } else { none }
    Answer { ..answer, mark: found }
  })
}

spec fn differ_only_in_marks(answers: [Answer], others: [Answer]) -> Bool {
  answers.size == others.size and every at, answer in answers {
    identical(Answer { ..answer, mark: others[at].mark }, others[at])
  }
}

spec fn Results.are_right(self, sample: Sample) -> Bool {
  @misordered.is_empty()
    and @answers.size == @ids.size
    and every at, ids in @ids { sample.is_right(@answers[at].query.filter, ids) }
}

fn Results.add<E>(
  edit self,
  sample: Sample,
  query: Query,
  source: Source,
  engine: fn(Query) -> List<Text> fails E,
) fails E {
  claim if query.order is none { @misordered.size == old @misordered.size }
  claim if succeeds {
    @ids.size == old @ids.size + 1 and @answers.size == old @answers.size + 1
  }

  ids = fetch(sample, query, source, engine)
  if source is :engine and query.order is some(order) {
    if order.first_inversion(sample, ids) is some(inversion) {
      @misordered.push(Misordered { query, inversion })
    }
  }

  @answers.push(Answer { query, source, size: ids.size })
  @ids.push(ids)
}

// Call the engine only from here, or the claims won't see its answer.
pub fn fetch<E>(
  sample: Sample,
  query: Query,
  source: Source,
  engine: fn(Query) -> List<Text> fails E,
) -> List<Text> fails E {
  claim if source is :sample { succeeds and sample.is_right(query.filter, result) }

  if source is :engine { engine(query) } else { sample.scan(query.filter) }
}

// Takes the sizes of the sample, of the whole and of the first part. A partition has to divide its
// own whole, while the other relations hold trivially of a whole that's the entire sample.
fn evidence(relation: Relation, loaded: Int, whole: Int, first_part: Int) -> Evidence {
  claim if 0 <= first_part <= whole <= loaded and result is :selective { 0 < first_part < loaded }
  claim (result is :matched_nothing) == (first_part == 0)

  matches_all = if relation is :partition { first_part == whole } else { whole == loaded }
  if first_part == 0 {
    :matched_nothing
  } else if matches_all {
    :matched_everything
  } else {
    :selective
  }
}

pub Query is Shown {
  fn text(self) -> Text {
    order = @order else return "{@filter}"
    "{@filter} order by {spelled_name(order.field)} {order.direction}"
  }
}
