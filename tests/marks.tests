// The marks on a finding's queries, on a sample that's small enough to read.

import codec
import sha256
import ../addup { Field, Options, Query, Record, Sample, Schema, Sorting, Value, verify }
import ./engines { Engine }

fn item(id: Str, price: Int, sizes: [Int]) -> Record {
  lists: Map<Text, List<Value>> = Map.of_pairs([("sizes", sizes.map(size => Value.int(size)))])
  Record { id, fields: Map.of_pairs([("price", Value.int(price))]), lists }
}

fn stock(sorting: Sorting = :unsupported, copies_of_b: Size = 1) -> Sample {
  fields: List<Field> = [
    Field { name: "price", kind: :int },
    Field { name: "sizes", kind: :int, shape: :list(empty: :present) },
  ]

  var records: List<Record> = [item("a", 50, [44, 38])]
  records.grow_by(copies_of_b, item("b", 70, [40, 41]))
  records += [item("c", 50, [42]), item("d", 90, []), Record { id: "e", fields: Map() }]
  Sample.new(Schema { fields, missing: :unknown, sorting }, records) catch e { panic("{e}") }
}

fn right_answer(query: Query) -> List<Text> { Engine { sample: stock() }.run(query) }

// Runs a lone <= as if it were <.
fn strict_answer(query: Query) -> List<Text> {
  :field(name, :compare(:at_most, value)) = query.filter else return right_answer(query)
  right_answer(Query { ..query, filter: :field(name, :compare(:less, value)) })
}

// A digest of every query that the engine is given on seeds 0 to 9, and of each report.
fn digest(engine: fn(Query) -> List<Text>) -> Text {
  var transcript = ""
  for seed in 0..10 {
    report = verify(
      stock(),
      query => {
        transcript.add("{query}\n")
        engine(query)
      },
      Options { seed },
    )

    transcript.add("{report}\n")
  }

  codec.hex(sha256.sha256(transcript)).first_bytes(16)
}

// These were recorded before there were marks.
expect digest(right_answer) == "a4d1d027d135d0db"
expect digest(strict_answer) == "387cc7b1ced8e249"
