// Engines that take two bounds on a list as one range, which a single value has to lie within.

import ../addup {
  EmptyList, Field, Filter, Kind, Missing, Operator, Options, Query, Record, Sample, Schema, verify,
}
import ./engines { Engine }
import ./helpers { blames_only, numbered, put, replace_parts, report_on }

fn shoes(missing: Missing) -> Sample {
  records = List.filled_by(41, n => {
    var record = Record { id: "r{n}", fields: Map() }
    if n < 40 {
      record.lists["sizes"] = [:int(30 + n % 10), :int(36 + n % 10)]
      record.fields["price"] = :int(10 * n)
    }

    record
  })

  fields: List<Field> = [
    Field { name: "sizes", kind: :int, shape: :list(empty: :present) },
    Field { name: "price", kind: :int },
  ]

  Sample.new(Schema { fields, missing, sorting: :missing_last }, records)
}

fn as_between(a: Filter, b: Filter) -> Filter? {
  :field("sizes", :compare(:at_least, low)) = a else return none
  :field("sizes", :compare(:at_most, high)) = b else return none
  :field("sizes", :between(low, high))
}

fn merged(filter: Filter, is_either_way: Bool) -> Filter {
  replace_parts(filter, part => {
    :both(a, b) = part else return none
    as_between(a, b) else if is_either_way { as_between(b, a) } else { none }
  })
}

test "merging the bounds 32 and 34 finds 12 of the 20 records" {
  engine = Engine { sample: shoes(each(Missing.all)) }
  filter = Filter.both(
    :field("sizes", :compare(:at_least, :int(32))),
    :field("sizes", :compare(:at_most, :int(34))),
  )
  expect engine.run(Query { filter }).size == 20
  expect engine.run(Query { filter: merged(filter, false) }).size == 12
}

test "an engine fails if it runs >= and <= on a list as `between`" {
  set_time_limit(120s)
  run_as_written()
  engine = Engine { sample: shoes(each(Missing.all)) }
  seed = each(0..20)
  for is_either_way in [false, true] {
    report = verify(
      engine.sample,
      query => {
        engine.run(Query { ..query, filter: merged(query.filter, is_either_way) })
      },
      Options { seed },
    )

    expect report.verdict() == :failed
  }

  expect report_on(engine, Options { seed }).verdict() == :passed
}

// Each list has one value, except that r5's has another that's `apart` above it.
fn one_long_list(field: Field, missing: Missing, apart: Int) -> Sample {
  price = Field { name: "price", kind: :int }
  records = List.filled_by(30, n => {
    var record = Record { id: "r{n}", fields: Map() }
    put(edit record, price, :int(n))
    put(edit record, field, numbered(field.kind, 10 * n))
    if n == 5 {
      record.lists[field.name].insert(0, numbered(field.kind, 50 + apart))
    }

    record
  })

  Sample.new(Schema { fields: [price, field], missing }, records)
}

type Apart = Int where 1 <= it <= 30

test "a record is named if any lower and upper bound on its list have to be met by one value" (
  is_strict: [Bool; 2],
  is_upper_first: Bool,
  apart: Apart,
  empty: EmptyList,
  is_loose: Bool,
  missing: Missing,
  seed: Int,
) {
  set_time_limit(120s)
  lower: Operator = if is_strict[0] { :greater } else { :at_least }
  upper: Operator = if is_strict[1] { :less } else { :at_most }
  operators = if is_upper_first { (upper, lower) } else { (lower, upper) }

  kind = each(Kind.int, Kind.float, Kind.text)
  sample = one_long_list(Field { name: "x", kind, shape: :list(empty), is_loose }, missing, apart)
  sound = Engine { sample }
  merging = Engine { sample, list_bug: :and_needs_one_value }
  report = verify(
    sample,
    query => {
      is_merged = query.filter is :both(:field(_, :compare(a, _)), :field(_, :compare(b, _)))
        and (a, b) == operators
      if is_merged { merging.run(query) } else { sound.run(query) }
    },
    Options { seed, checks: 200 },
  )

  expect blames_only(report, "r5")
}
