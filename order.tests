import tasks
import ./filter { Value }
import ./schema { EmptyList, Field, Schema }
import ./tests/helpers { letters }

// Records a and b tie at 1, c is 2, and m and n have no value.
fn ranked(sorting: Sorting) -> Sample {
  var records = ["m", "n"].map(id => Record { id, fields: Map() })
  for (id, rank) in [("a", 1), ("b", 1), ("c", 2)] {
    records.push(Record { id, fields: Map.of_pairs([("rank", Value.int(rank))]) })
  }

  fields: List<Field> = [Field { name: "rank", kind: :int }]
  Sample.new(Schema { fields, missing: :unknown, sorting }, records)
}

// Each letter is an id.
fn inversion(sorting: Sorting, direction: Direction, ids: Str) -> Text? {
  inversion_in(ranked(sorting), direction, ids)
}

fn inversion_in(sample: Sample, direction: Direction, ids: Str) -> Text? {
  found = try Order { field: "rank", direction }.first_inversion(sample, letters(ids))
  found.earlier.id + found.later.id
}

test "ties may come in any order" {
  expect inversion(:missing_last, :ascending, each("abcmn", "bacnm", "aabc", "")) is none
  expect inversion(:missing_last, :descending, each("cabmn", "cbanm")) is none
}

test "the first pair that's out of order is found, even across a foreign id" {
  expect inversion(:missing_last, :ascending, "acbma") == "cb"
  expect inversion(:missing_last, :descending, "ac") == "ac"
  expect inversion(:missing_last, :ascending, "cza") == "ca"
}

test "missing values go where the schema says" {
  cases: List<(Sorting, Direction, Text, Text)> = [
    (:missing_lowest, :ascending, "ma", "am"),
    (:missing_lowest, :descending, "am", "ma"),
    (:missing_highest, :ascending, "am", "ma"),
    (:missing_highest, :descending, "ma", "am"),
    (:missing_first, :ascending, "ma", "am"),
    (:missing_first, :descending, "ma", "am"),
    (:missing_last, :ascending, "am", "ma"),
    (:missing_last, :descending, "am", "ma"),
  ]

  for (sorting, direction, right, wrong) in cases {
    expect inversion(sorting, direction, right) is none
    expect inversion(sorting, direction, wrong) == wrong
  }
}

// Record w has both the least and the greatest value, e has an empty list, and m has no list.
fn listed(empty: EmptyList, sorting: Sorting) -> Sample {
  var records: List<Record> = [Record { id: "m", fields: Map() }]
  lists: List<(Text, List<Int>)> = [("w", [3, 1, 9, 4]), ("n", [2, 5]), ("e", [])]
  for (id, ranks) in lists {
    values = ranks.map(rank => Value.int(rank))
    records.push(Record { id, fields: Map(), lists: Map.of_pairs([("rank", values)]) })
  }

  fields: List<Field> = [Field { name: "rank", kind: :int, shape: :list(empty) }]
  Sample.new(Schema { fields, missing: :unknown, sorting }, records)
}

test "a list sorts by its least value when ascending, and its greatest when descending" {
  sample = listed(:present, :missing_last)
  direction = each(Direction.all)
  expect inversion_in(sample, direction, "wn") is none
  expect inversion_in(sample, direction, "nw") == "nw"
}

test "an empty list sorts with the missing, however it's declared" {
  sorting = each(Sorting.all)
  direction = each(Direction.all)
  sample = listed(each(EmptyList.all), sorting)
  expect inversion_in(sample, direction, "eme") is none
  expect ["en", "ne"].map(ids => inversion_in(sample, direction, ids) is none)
    == ["ma", "am"].map(ids => inversion(sorting, direction, ids) is none)
}

type Turn = Int where 0 <= it < 3
type Turns = List<Turn> where 1 <= it.size <= 6

// Three records tie, as each has 0 to 19,999. Reading a list for each id would take a billion
// steps.
test "checking an order takes time for its ids plus its lists, however the records repeat" (
  turns: Turns,
  direction: Direction,
) {
  values = List.filled_by(20_000, n => Value.int(n))
  records = List.filled_by(3, n => {
    Record { id: "{n}", fields: Map(), lists: Map.of_pairs([("rank", values)]) }
  })

  sample = Sample.new(listed(:present, :missing_last).schema, records)
  ids = List.filled_by(50_000, at => "{turns[at % turns.size]}")
  expect tasks.isolated(limits: tasks.Limits { cpu: :total(2s) }, () => {
    Order { field: "rank", direction }.first_inversion(sample, ids) is none
  })
}
