import ./addup { Missing, Options, Sorting }
import ./draw { Drawer }
import ./tests/engines { Bug, Engine }
import ./tests/helpers { animals, answers_in, report_on }

// Some records are loaded twice or three times. Texts and floats are loose if `is_loose`.
fn herd(missing: Missing, sorting: Sorting, is_loose: Bool, has_text_ranges: Bool) -> Sample {
  var schema = copy animals(missing, sorting).schema
  for edit field in schema.fields {
    field.is_loose = is_loose and field.kind is :text | :float
    if field.kind is :text and not has_text_ranges { field.lacks = [:ranges] }
  }

  records = animals().rows.map(row => row.record)
  Sample.new(schema, records + records[..9] + records[5..9]) catch e { panic("{e}") }
}

// Crosses each id off the right answer, and counts what's left on each side.
fn difference(right: [Text], given: [Text]) -> (Size, Size) {
  var lacking = copy right, surplus: Size = 0
  for id in given {
    if lacking.find(id) is some(at) { _ = lacking.remove(at) } else { surplus += 1 }
  }

  (lacking.size, surplus)
}

test "a mark is the difference from a right engine's answer, whatever the bug" (
  missing: Missing,
  sorting: Sorting,
  bug: Bug,
  seed: Int,
) {
  sample = herd(missing, sorting, is_loose: false, has_text_ranges: sorting is not :unsupported)
  engine = Engine { sample, bug }
  for found in report_on(engine, Options { seed, checks: 30 }).findings {
    answers = answers_in(found)
    expect answers.any(answer => answer.mark is not none)
    for answer in answers {
      if answer.source is :sample {
        expect answer.mark is none
        continue
      }

      (too_few, too_many) =
        difference(Engine { sample }.run(answer.query), engine.run(answer.query))
      is_out_of_order = found.misordered.any(each => each.query == answer.query)
      expected = Mark { too_few, too_many, is_out_of_order }
      expect answer.mark == if expected == Mark {} { none } else { expected }
    }
  }
}

test "an answer that's right by what was declared is never marked, nor a spoiled one overcounted" (
  missing: Missing,
  is_loose: Bool,
  seed: Int,
  dropped: u8,
  added: List<u8>,
) {
  engine = Engine {
    sample: herd(missing, :unsupported, is_loose, has_text_ranges: true),
    ignores_case: is_loose,
    ignores_fractions: is_loose,
    orders_like_a_dictionary: not is_loose,
  }

  loaded = engine.run(Query { filter: :everything })
  var drawer = Drawer.new(engine.sample, seed, Options {}.max_conditions)
  for _ in 0..10 {
    group = drawer.check().law.group(engine.sample.schema)
    for filter in [group.whole] + group.parts {
      right = engine.run(Query { filter })
      expect mark(engine.sample, Query { filter }, right) is none

      // Records go or come with all of their copies, and ids from r40 on are foreign.
      var spoiled = right.filter(id => id != "r{dropped % 40}")
      for number in added {
        id = "r{number % 50}"
        spoiled.grow_by(max(loaded.count(other => other == id), 1), id)
      }

      (too_few, too_many) = difference(right, spoiled)
      found = mark(engine.sample, Query { filter }, spoiled) else Mark {}
      expect found.too_few <= too_few and found.too_many <= too_many
    }
  }
}
