// Engines that take two bounds on a list as one range, which a single value has to lie within.

import ../addup { Field, Filter, Missing, Options, Query, Record, Sample, Schema, verify }
import ./engines { Engine }
import ./runs { report_on }

fn shoes(missing: Missing) -> Sample {
  records = List.filled_by(41, n => {
    var record = Record { id: "r{n}", fields: Map() }
    if n < 40 {
      record.lists["sizes"] = [:int(30 + n % 10), :int(36 + n % 10)]
      record.fields["price"] = :int(10 * n)
    }

    record
  })

  fields: List<Field> = [
    Field { name: "sizes", kind: :int, shape: :list(empty: :present) },
    Field { name: "price", kind: :int },
  ]

  Sample.new(Schema { fields, missing, sorting: :missing_last }, records)
}

fn as_between(a: Filter, b: Filter) -> Filter? {
  :field("sizes", :compare(:at_least, low)) = a else return none
  :field("sizes", :compare(:at_most, high)) = b else return none
  :field("sizes", :between(low, high))
}

fn merged(filter: Filter, is_either_way: Bool) -> Filter {
  match filter {
    :everything | :field(_, _) | :is_missing(_) => filter
    :negated(inner) => :negated(merged(inner, is_either_way))
    :both(a, b) => {
      if as_between(a, b) is some(range) { return range }
      if is_either_way and as_between(b, a) is some(range) { return range }
      :both(merged(a, is_either_way), merged(b, is_either_way))
    }
    :either(a, b) => :either(merged(a, is_either_way), merged(b, is_either_way))
  }
}

test "merging the bounds 32 and 34 finds 12 of the 20 records" {
  engine = Engine { sample: shoes(each(Missing.all)) }
  filter = Filter.both(
    :field("sizes", :compare(:at_least, :int(32))),
    :field("sizes", :compare(:at_most, :int(34))),
  )
  expect engine.run(Query { filter }).size == 20
  expect engine.run(Query { filter: merged(filter, false) }).size == 12
}

test "an engine fails if it runs >= and <= on a list as `between`" {
  set_time_limit(120s)
  engine = Engine { sample: shoes(each(Missing.all)) }
  seed = each(0..20)
  for is_either_way in [false, true] {
    report = verify(
      engine.sample,
      query => {
        engine.run(Query { ..query, filter: merged(query.filter, is_either_way) })
      },
      Options { seed },
    )

    expect report.verdict() == :failed
  }

  expect report_on(engine, seed).verdict() == :passed
}
