import ./schema { Field, Schema }
import ./tests/helpers { ids_of, letters }

// Records a and b are loaded once, and d twice.
fn loaded() -> Sample {
  schema = Schema { fields: [Field { name: "x", kind: :int }], missing: :unknown }
  Sample.new(schema, ["a", "b", "d", "d"].map(id => Record { id, fields: Map() }))
}

// The judge doesn't look at a group's filters.
fn group_of(relation: Relation, are_parts_known: Bool = false) -> Group {
  Group { relation, whole: :everything, parts: [:everything], are_parts_known }
}

// The ids that are missing, repeated and foreign. Each letter of a result is an id.
fn faults(relation: Relation, whole: Str, parts: [Str]) -> (Text, Text, Text) {
  found = judge(loaded(), group_of(relation), letters(whole), parts.map(letters))
  expect found.extra.is_empty()
  (ids_of(found.missing), ids_of(found.repeated), found.foreign.join(""))
}

test "results that add up have no faults, whatever their order" {
  expect faults(:partition, "abdd", ["dbd", "", "a"]) == ("", "", "")
  expect faults(:equality, "ab", ["ba"]) == ("", "", "")
  expect faults(:containment, "abdd", ["b"]) == ("", "", "")
  expect faults(:equality, "", [""]) == ("", "", "")
}

test "a record can go missing from either side" {
  expect faults(:partition, "ab", ["a", ""]) == ("b", "", "")
  expect faults(:equality, "a", ["ab"]) == ("b", "", "")
  expect faults(:containment, "a", ["b"]) == ("b", "", "")
}

test "a record is repeated within a result or across parts, even if the sides agree" {
  expect faults(:equality, "a", ["aa"]) == ("", "a", "")
  expect faults(:partition, "ab", ["ab", "b"]) == ("", "b", "")
  expect faults(:equality, "aa", ["aa"]) == ("", "a", "")
  expect faults(:containment, "ddd", [""]) == ("", "d", "")
}

test "a lost record and a repeated one don't cancel out" {
  expect faults(:partition, "ab", ["a", "a"]) == ("b", "a", "")
}

test "one copy of a record that was loaded twice isn't enough" {
  expect faults(:equality, "dd", ["d"]) == ("d", "", "")
  expect faults(:equality, "d", ["d"]) == ("d", "", "")
}

test "a record's copies can't be split between parts" {
  expect faults(:partition, "add", ["ad", "d"]) == ("d", "", "")
  expect faults(:partition, "add", ["a", "d", "", "d"]) == ("d", "", "")
}

expect faults(:equality, "azy", ["za"]) == ("", "", "zy")

test "a fault says which queries returned the record" {
  found = judge(loaded(), group_of(:partition), ["b"], [["b"], [], ["b"]])
  record = Record { id: "b", fields: Map() }
  expect found.repeated == [Count { record, loaded: 1, in_whole: 1, in_parts: [1, 0, 1] }]
}

// The ids that are missing, extra and repeated, when the sample says that `due` is the answer.
fn differences(relation: Relation, returned: Str, due: Str) -> (Text, Text, Text) {
  group = group_of(relation, are_parts_known: true)
  found = judge(loaded(), group, letters(returned), [letters(due)])
  (ids_of(found.missing), ids_of(found.extra), ids_of(found.repeated))
}

test "a record that the sample rules out is extra and not missing, however many copies came" {
  expect differences(:equality, "b", "a") == ("a", "b", "")
  expect differences(:equality, each("d", "dd"), "") == ("", "d", "")
  expect differences(:equality, "ddd", "") == ("", "d", "d")
  expect differences(:equality, "d", "dd") == ("d", "", "")
}

test "nothing is extra in an answer that only has to contain the sample's" {
  expect differences(:containment, "abdd", "a") == ("", "", "")
  expect differences(:containment, "bbd", "a") == ("ad", "", "b")
}
