import ./filter { Value }
import ./schema { Field, Schema }

// Records a and b tie at 1, c is 2, and m and n have no value.
fn ranked(sorting: Sorting) -> Sample {
  var records = ["m", "n"].map(id => Record { id, fields: Map() })
  for (id, rank) in [("a", 1), ("b", 1), ("c", 2)] {
    records.push(Record { id, fields: Map.of_pairs([("rank", Value.int(rank))]) })
  }

  fields: List<Field> = [Field { name: "rank", kind: :int }]
  Sample.new(Schema { fields, missing: :unknown, sorting }, records)
}

// Each letter is an id.
fn inversion(sorting: Sorting, direction: Direction, letters: Str) -> Text? {
  ids = letters.char_list().map(letter => "{letter}")
  found = try Order { field: "rank", direction }.first_inversion(ranked(sorting), ids)
  found.earlier.id + found.later.id
}

test "ties may come in any order" {
  expect inversion(:missing_last, :ascending, each("abcmn", "bacnm", "aabc", "")) is none
  expect inversion(:missing_last, :descending, each("cabmn", "cbanm")) is none
}

test "the first pair that's out of order is found, even across a foreign id" {
  expect inversion(:missing_last, :ascending, "acbma") == "cb"
  expect inversion(:missing_last, :descending, "ac") == "ac"
  expect inversion(:missing_last, :ascending, "cza") == "ca"
}

test "missing values go where the schema says" {
  cases: List<(Sorting, Direction, Text, Text)> = [
    (:missing_lowest, :ascending, "ma", "am"),
    (:missing_lowest, :descending, "am", "ma"),
    (:missing_highest, :ascending, "am", "ma"),
    (:missing_highest, :descending, "ma", "am"),
    (:missing_first, :ascending, "ma", "am"),
    (:missing_first, :descending, "ma", "am"),
    (:missing_last, :ascending, "am", "ma"),
    (:missing_last, :descending, "am", "ma"),
  ]

  for (sorting, direction, right, wrong) in cases {
    expect inversion(sorting, direction, right) is none
    expect inversion(sorting, direction, wrong) == wrong
  }
}
