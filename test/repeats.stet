// Times the checks of an engine that returns a record once for each value that matches, where one
// record's list has 100,000 values.

import addup {
  Check, Condition, Field, Options, Order, Query, Record, Sample, Schema, Value, verify,
}

fn holding(id: Str, sizes: List<Value>) -> Record {
  Record { id, fields: Map(), lists: Map.of_pairs([("sizes", sizes)]) }
}

fn sample_with(others: Size) -> Sample {
  var records: List<Record> = [holding("a", List.filled_by(100_000, n => Value.int(n)))]
  for n in 0..others { records.push(holding("r{n}", [:int(n)])) }
  sizes = Field { name: "sizes", kind: :int, shape: :list(empty: :present) }
  Sample.new(Schema { fields: [sizes], missing: :unknown, sorting: :missing_last }, records)
}

// The rows are in ascending order. Record a has both the least value and the greatest, so it leads
// in either direction.
fn joining(sample: Sample, query: Query) -> List<Text> {
  var ids = sample.scan(query.filter)
  if query.order is some(order) and order.direction is :descending {
    ids.reverse()
    if ids.last() is some("a") { ids.insert(0, ids.pop() else panic("there's a last id")) }
  }

  :field(_, condition) = query.filter else return ids
  if condition is :compare(:not_equal, _) { return ids }
  ids.flat_map(id => List.filled(matches(sample, id, condition), id))
}

fn matches(sample: Sample, id: Str, condition: Condition) -> Size {
  position = sample.position(id) else panic("a scan returns the sample's ids")
  sample.rows[position].record.lists["sizes"].count(size => condition.is_met_by(size))
}

fn is_one_check_quick() -> Bool {
  sample = sample_with(0)
  check = Check {
    law: :lookup("sizes", :compare(:at_least, :int(0))),
    order: Order { field: "sizes", direction: :ascending },
  }

  start = Clock.monotonic()
  :failed(finding) = check.run(sample, query => joining(sample, query)) else return false
  took = Clock.monotonic() - start
  Console.print("One check took {took}: {finding.whole}")

  took < 1s
    and "{finding.whole}".ends_with("(100000 returned)  wrong: 99999 too many")
    and finding.faults.repeated.map(count => count.record.id) == ["a"]
}

fn is_a_run_quick() -> Bool {
  sample = sample_with(99)
  var in_engine = 0s
  start = Clock.monotonic()
  report = verify(
    sample,
    query => {
      asked = Clock.monotonic()
      ids = joining(sample, query)
      in_engine += Clock.monotonic() - asked
      ids
    },
    Options { seed: 0 },
  )

  beyond = Clock.monotonic() - start - in_engine
  Console.print("A run took {beyond} beyond the engine's {in_engine}: {report.tally}")
  beyond < 5s and report.verdict() is :failed
}

fn main() -> u8 {
  if is_one_check_quick() and is_a_run_quick() { 0 } else { 1 }
}
