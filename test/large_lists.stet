// Runs the checks on 100,000 records with lists, one of which has 100,000 values. They have to pass
// a correct engine, and name that record when another engine's ranges return it twice.

import addup { Field, Options, Query, Record, Sample, Schema, Value, verify }

const size = 100_000
const long = 77_777

fn product(n: Int) -> Record {
  var lists = Map<Text, List<Value>>()
  count = if n == long { size } else { n % 4 }
  if n % 10 != 0 {
    lists["sizes"] = List.filled_by(count, at => Value.int((n + 7919 * at) % size))
  }

  if n % 9 != 0 {
    lists["tags"] = List.filled_by(n % 3, at => Value.text("tag {(n + at) % 300}"))
  }

  Record { id: "r{n}", fields: Map(), lists }
}

fn repeating(sample: Sample, query: Query) -> List<Text> {
  var ids = sample.scan(query.filter)
  if query.filter is :field("sizes", :between(_, _)) and ids.has("r{long}") { ids.push("r{long}") }
  ids
}

fn main() -> u8 {
  fields: List<Field> = [
    Field { name: "sizes", kind: :int, shape: :list(empty: :present) },
    Field { name: "tags", kind: :text, shape: :list(empty: :missing) },
  ]

  sample = Sample.new(Schema { fields, missing: :unknown }, List.filled_by(size, product))

  sound = verify(sample, query => sample.scan(query.filter), Options { checks: 200 })
  broken = verify(sample, query => repeating(sample, query), Options { max_findings: 1 })
  Console.print("{sound}\n\n{broken.tally}")

  twice = broken.findings.flat_map(finding => finding.faults.repeated).map(count => count.record.id)
  if sound.verdict() is :passed and twice == ["r{long}"] { 0 } else { 1 }
}
