// A field with only two values gets its turn at the lookups, beside one that has a different value
// in every record.

import ../addup { Field, Options, Record, Sample, Schema, Value, verify }
import ./engines { Engine }

fn serials(misfiled: Int? = none) -> Sample {
  fields: List<Field> = [Field { name: "serial", kind: :int }, Field { name: "sale", kind: :bool }]
  records = List.filled_by(2000, n => {
    sale = Value.bool(n % 2 == 0 and misfiled != n)
    Record { id: "r{n}", fields: Map.of_pairs([("serial", Value.int(n)), ("sale", sale)]) }
  })

  Sample.new(Schema { fields, missing: :unknown }, records)
}

test "a record that's filed under the wrong flag is named, beside 2,000 serial numbers" {
  set_time_limit(120s)
  engine = Engine { sample: serials(misfiled: 10) }
  found = verify(serials(), query => engine.run(query), Options { seed: each(0..10) })
  expect found.verdict() == :failed
  for finding in found.findings {
    expect (finding.faults.missing + finding.faults.extra).map(count => count.record.id) == ["r10"]
  }
}

test "both flags are asked for within 16 checks, whatever the seed" (seed: Int) {
  engine = Engine { sample: serials() }
  var flags = Set<Bool>()
  found = verify(
    engine.sample,
    query => {
      if query.filter is :field("sale", :compare(:equal, :bool(flag))) { flags.add(flag) }
      engine.run(query)
    },
    Options { seed, checks: 16 },
  )

  expect found.verdict() == :passed and flags.size == 2
}
