// Engines with an index that has the wrong value for one record, and that only some queries use.

import ../addup { Field, Missing, Record, Sample, Schema, Shape }
import ./engines { Engine }
import ./runs { blames_only, marked_queries, numbered, put, report_on }

const price = Field { name: "price", kind: :int }

fn priced(field: Field, n: Int, amount: Int) -> Record {
  var record = Record { id: "r{n}", fields: Map() }
  put(edit record, field, numbered(field.kind, amount))
  record
}

fn prices(field: Field, missing: Missing, count: Size = 200, step: Int = 10) -> Sample {
  records = List.filled_by(count, n => priced(field, n, step * n))
  Sample.new(Schema { fields: [field], missing }, records)
}

test "a range index that has one price in the wrong place fails, and that record is named" {
  set_time_limit(120s)
  (field, count, stale) = each(
    (price, 200, 1805),
    (Field { ..price, kind: :float }, 200, 1805),
    (Field { ..price, is_loose: true }, 200, 1805),
    (price, 1000, 9005),
  )

  sample = prices(field, each(Missing.all), count)
  engine = Engine { sample, stale_in_ranges: priced(field, 7, stale) }
  report = report_on(engine, each(0..20))
  expect blames_only(report, "r7")
  expect report.findings.all(finding => not marked_queries(finding).is_empty())
}

test "a sound range index passes" {
  set_time_limit(120s)
  field = each(price, Field { ..price, kind: :float }, Field { ..price, is_loose: true })
  sample = prices(field, each(Missing.all), each(200, 1000))
  expect report_on(Engine { sample }, 0).verdict() == :passed
}

test "an engine that rounds a loose price and its bounds passes" {
  set_time_limit(120s)
  sample = prices(Field { ..price, is_loose: true }, each(Missing.all), step: 3)
  expect report_on(Engine { sample, rounds_to_tens: true }, each(0..20)).verdict() == :passed
}

type Place = Int where 0 <= it < 200
type Shift = Int where 50 <= it <= 150

test "any record is named if the ranges have it a quarter of the values or more from its place" (
  place: Place,
  shift: Shift,
  shape: Shape,
  is_loose: Bool,
  missing: Missing,
  seed: Int,
) {
  set_time_limit(120s)
  field = each(price, Field { ..price, kind: :float })
  declared = Field { ..field, shape, is_loose }
  stale = priced(declared, place, 10 * ((place + shift) % 200) + 5)
  engine = Engine { sample: prices(declared, missing), stale_in_ranges: stale }
  report = report_on(engine, seed)
  expect blames_only(report, "r{place}")
  expect is_loose or report.findings.all(finding => not marked_queries(finding).is_empty())
}
