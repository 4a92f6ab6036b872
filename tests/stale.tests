// Engines with an index that has the wrong value for one record, and that only some queries use.

import ../addup {
  Direction, Field, Kind, Missing, Options, Order, Record, Sample, Schema, Shape, verify,
}
import ./engines { Engine }
import ./helpers { blames_only, marked_queries, numbered, put, report_on }

const price = Field { name: "price", kind: :int }

fn priced(field: Field, n: Int, amount: Int) -> Record {
  var record = Record { id: "r{n}", fields: Map() }
  put(edit record, field, numbered(field.kind, amount))
  record
}

fn prices(field: Field, missing: Missing, count: Size = 200, step: Int = 10) -> Sample {
  records = List.filled_by(count, n => priced(field, n, step * n))
  Sample.new(Schema { fields: [field], missing }, records)
}

test "a range index that has one price in the wrong place fails, and that record is named" {
  set_time_limit(120s)
  run_as_written()
  (field, count, stale) = each(
    (price, 200, 1805),
    (Field { ..price, kind: :float }, 200, 1805),
    (Field { ..price, is_loose: true }, 200, 1805),
    (price, 1000, 9005),
  )

  sample = prices(field, each(Missing.all), count)
  engine = Engine { sample, stale_in_ranges: priced(field, 7, stale) }
  report = report_on(engine, Options { seed: each(0..20) })
  expect blames_only(report, "r7")
  expect report.findings.all(finding => not marked_queries(finding).is_empty())
}

test "a sound range index passes" {
  set_time_limit(120s)
  run_as_written()
  field = each(price, Field { ..price, kind: :float }, Field { ..price, is_loose: true })
  sample = prices(field, each(Missing.all), each(200, 1000))
  expect report_on(Engine { sample }).verdict() == :passed
}

test "an engine that rounds a loose price and its bounds passes" {
  set_time_limit(120s)
  run_as_written()
  sample = prices(Field { ..price, is_loose: true }, each(Missing.all), step: 3)
  expect report_on(Engine { sample, rounds_to_tens: true }, Options { seed: each(0..20) }).verdict()
    == :passed
}

type Place = Int where 0 <= it < 200
type Shift = Int where 50 <= it <= 150

test "any record is named if the ranges have it a quarter of the values or more from its place" (
  place: Place,
  shift: Shift,
  shape: Shape,
  is_loose: Bool,
  missing: Missing,
  seed: Int,
) {
  set_time_limit(120s)
  field = each(price, Field { ..price, kind: :float })
  declared = Field { ..field, shape, is_loose }
  stale = priced(declared, place, 10 * ((place + shift) % 200) + 5)
  engine = Engine { sample: prices(declared, missing), stale_in_ranges: stale }
  report = report_on(engine, Options { seed })
  expect blames_only(report, "r{place}")
  expect is_loose or report.findings.all(finding => not marked_queries(finding).is_empty())
}

// The flag is 1 or 0 if it's an int. A stale copy has r7 out of stock.
fn stocked_prices(flag: Kind, missing: Missing, is_stale: Bool = false) -> Sample {
  in_stock = Field { name: "in_stock", kind: flag }
  records = List.filled_by(40, n => {
    var record = Record { id: "r{n}", fields: Map() }
    if n % 10 != 0 { put(edit record, price, :int(10 * n)) }
    if n % 9 != 0 {
      put(edit record, in_stock, numbered(flag, if is_stale and n == 7 { 0 } else { n % 2 }))
    }

    record
  })

  Sample.new(Schema { fields: [price, in_stock], missing, sorting: :missing_last }, records)
}

test "an engine fails if its queries by price drop a record that its unsorted ones find" {
  set_time_limit(120s)
  run_as_written()
  flag = each(Kind.bool, Kind.int)
  missing = each(Missing.all)
  seed = each(0..20)
  sound = Engine { sample: stocked_prices(flag, missing) }
  stale = Engine { sample: stocked_prices(flag, missing, is_stale: true) }
  report = verify(
    sound.sample,
    query => {
      if query.order is some(order) and order.field == "price" {
        stale.run(query)
      } else {
        sound.run(query)
      }
    },
    Options { seed },
  )

  expect blames_only(report, "r7")
  for finding in report.findings {
    expect marked_queries(finding)
      .any(query => query.order is some(order) and order.field == "price")
  }

  expect report_on(sound, Options { seed }).verdict() == :passed
}

// Twelve records have a price, and take turns to have each of two values for the field, or none.
// The one that's `moved` takes the next one's turn.
fn beside_price(field: Field, missing: Missing, moved: Int? = none) -> Sample {
  records = List.filled_by(12, n => {
    var record = priced(price, n, n)
    turn = (n + Int(moved == n)) % 3
    if turn < 2 { put(edit record, field, numbered(field.kind, turn)) }
    record
  })

  Sample.new(Schema { fields: [price, field], missing, sorting: :missing_last }, records)
}

test "any record is named if one order's queries see another value for it, or none" (
  place: Place,
  kind: Kind,
  shape: Shape,
  is_loose: Bool,
  direction: Direction,
  missing: Missing,
  seed: Int,
) {
  set_time_limit(120s)
  field = Field { name: "other", kind, shape, is_loose }
  sound = Engine { sample: beside_price(field, missing) }
  stale = Engine { sample: beside_price(field, missing, moved: place % 12) }
  report = verify(
    sound.sample,
    query => {
      if query.order == Order { field: "price", direction } {
        stale.run(query)
      } else {
        sound.run(query)
      }
    },
    Options { seed },
  )

  expect blames_only(report, "r{place % 12}")
}

// No lookup could show this, since each answer has all of the exact matches.
test "an engine fails if it matches loosely only when it sorts, or only when it doesn't" (
  is_loose_when_sorted: Bool,
  missing: Missing,
  seed: Int,
) {
  set_time_limit(120s)
  field = Field { ..price, is_loose: true, lacks: [:sorting] }
  rank = Field { name: "rank", kind: :bool }
  records = prices(field, missing, count: 12, step: 3).rows.map(row => row.record)
  sample = Sample.new(Schema { fields: [field, rank], missing, sorting: :missing_last }, records)
  exact = Engine { sample }
  rounding = Engine { sample, rounds_to_tens: true }
  report = verify(
    sample,
    query => {
      if (query.order is not none) == is_loose_when_sorted {
        rounding.run(query)
      } else {
        exact.run(query)
      }
    },
    Options { seed },
  )

  expect report.verdict() == :failed
}
