// Runs the checks on 100,000 records, where they have to pass a correct engine, and name the one
// record that another engine's ranges skip.

import addup { Field, Mark, Options, Query, Record, Sample, Schema, Value, verify }

const size = 100_000
const skipped = "r77777"

fn order(n: Int) -> Record {
  var fields = Map<Text, Value>()
  if n % 10 != 0 { fields["cents"] = :int(n * 7919 % 50_000) }
  if n % 9 != 0 { fields["city"] = :text("city {n % 300}") }
  Record { id: "r{n}", fields }
}

fn skipping(sample: Sample, query: Query) -> List<Text> {
  var ids = sample.scan(query.filter)
  if query.filter is :field("cents", :compare(:less | :greater, _)) {
    ids.retain(id => id != skipped)
  }

  ids
}

fn main() -> u8 {
  fields: List<Field> = [Field { name: "cents", kind: :int }, Field { name: "city", kind: :text }]
  sample = Sample.new(Schema { fields, missing: :unknown }, List.filled_by(size, order))

  sound = verify(sample, query => sample.scan(query.filter), Options { checks: 200 })
  broken = verify(sample, query => skipping(sample, query), Options { max_findings: 1 })
  Console.print("{sound}\n\n{broken}")

  lost = broken.findings.flat_map(finding => finding.faults.missing).map(count => count.record.id)
  answers = broken.findings.flat_map(finding => [finding.whole] + finding.parts)
  is_marked = answers.filter_map(answer => answer.mark) == [Mark { too_few: 1 }]
  if sound.verdict() is :passed and lost == [skipped] and is_marked { 0 } else { 1 }
}
