// The samples and helpers that more than one file of tests uses. The engine is in engines.tests.

import codec
import sha256
import ../addup {
  Answer, Check, Condition, Count, Field, Filter, Finding, Kind, Law, Missing, Operator, Options,
  Outcome, Query, Record, Report, Sample, Schema, Sorting, Value, Verdict, verify,
}
import ./engines { Engine }

pub fn schema(missing: Missing, sorting: Sorting = :missing_last) -> Schema {
  fields: List<Field> = [
    Field { name: "age", kind: :int },
    Field { name: "name", kind: :text },
    Field { name: "kg", kind: :float },
    Field { name: "tame", kind: :bool },
  ]

  Schema { fields, missing, sorting }
}

// Each field is missing from some of them. Their ids are r0 to r39, and r0 has no fields at all.
pub fn animals(missing: Missing = :unknown, sorting: Sorting = :missing_last) -> Sample {
  names = ["heron", "Heron", "hen", "otter", "", "émeu", "sea otter"]
  records = List.filled_by(40, n => {
    var fields = Map<Text, Value>()
    if n % 5 != 0 { fields["age"] = :int(n * 7 % 13 - 1) }
    if n % 6 != 0 { fields["name"] = :text(names[n % 7]) }
    if n % 4 != 0 { fields["kg"] = :float(F64(n % 11) / 4.0) }
    if n % 3 != 0 { fields["tame"] = :bool(n % 2 == 0) }
    Record { id: "r{n}", fields }
  })

  Sample.new(schema(missing, sorting), records) catch e { panic("{e}") }
}

// One record for each value, with the ids a, b, c and so on.
pub fn lettered(field: Field, values: [Value], sorting: Sorting = :missing_last) -> Sample {
  records = List.filled_by(values.size, at => {
    Record { id: "{Char(u8('a' + at))}", fields: Map.of_pairs([(field.name, values[at])]) }
  })

  Sample.new(Schema { fields: [field], missing: :unknown, sorting }, records) catch e {
    panic("{e}")
  }
}

// The price is 10 in a, 20 in b and 30 in c.
pub fn three_prices() -> Sample {
  lettered(Field { name: "price", kind: :int }, [:int(10), :int(20), :int(30)])
}

// Two records have two of the values each, and one has an empty list.
pub fn lists_of(field: Field, values: [Value]) -> Sample {
  records = List.filled_by(3, at => {
    list = copy values[2 * at..min(2 * at + 2, values.size)]
    Record { id: "{at}", fields: Map(), lists: Map.of_pairs([(field.name, list)]) }
  })

  listed = Field { ..field, shape: :list(empty: :present) }
  Sample.new(Schema { fields: [listed], missing: :unknown }, records) catch e { panic("{e}") }
}

// Apart from flags, the values of each kind are in the order of their numbers.
pub fn numbered(kind: Kind, number: Int) -> Value {
  match kind {
    :int => :int(number)
    :float => :float(F64(number))
    :text => :text(number.zero_pad(5))
    :bool => :bool(number % 2 == 1)
  }
}

// Gives the record this value for the field, in a list of one if the field holds lists.
pub fn put(edit record: Record, field: Field, value: Value) {
  if field.shape is :single {
    record.fields[field.name] = value
  } else {
    record.lists[field.name] = [value]
  }
}

pub fn age(operator: Operator, years: Int) -> Filter {
  :field("age", :compare(operator, :int(years)))
}

pub fn aged(years: Int) -> Record {
  Record { id: "a", fields: Map.of_pairs([("age", Value.int(years))]) }
}

pub fn ageless() -> Record { Record { id: "b", fields: Map() } }

// Each kind of condition that suits the value.
pub fn conditions_on(value: Value, other: Value) -> List<Condition> {
  var conditions = Operator.all.map(operator => Condition.compare(operator, value))
  conditions += [:between(value, other), :one_of([value, other])]
  if value is :text(text) { conditions += [:starts_with(text), :contains(text)] }
  conditions
}

// Replaces the outermost parts of the filter for which `replacement` returns one.
pub fn replace_parts(filter: Filter, replacement: fn(Filter) -> Filter?) -> Filter {
  if replacement(filter) is some(replaced) { return replaced }

  match filter {
    :everything | :field(_, _) | :is_missing(_) => filter
    :negated(inner) => :negated(replace_parts(inner, replacement))
    :both(a, b) => :both(replace_parts(a, replacement), replace_parts(b, replacement))
    :either(a, b) => :either(replace_parts(a, replacement), replace_parts(b, replacement))
  }
}

// Small samples have ids of one letter, so that a word can stand for a list of them.
pub fn letters(word: Str) -> List<Text> { word.char_list().map(letter => "{letter}") }

pub fn ids_of(counts: [Count]) -> Text { counts.map(count => count.record.id).join("") }

pub fn finding_in(take outcome: Outcome) -> Finding {
  :failed(found) = outcome else panic("the check passed")
  found
}

// What's found by an unsorted check that the engine is expected to fail.
pub fn finding(sample: Sample, engine: Engine, law: Law) -> Finding {
  finding_in(Check { law }.run(sample, query => engine.run(query)))
}

pub fn answers_in(found: Finding) -> List<Answer> { [found.whole] + found.parts }

pub fn marked_queries(found: Finding) -> List<Query> {
  answers_in(found).filter(answer => answer.mark is not none).map(answer => answer.query)
}

// The records that are missing, extra or repeated.
pub fn ids_at_fault(found: Finding) -> List<Text> {
  (found.faults.missing + found.faults.extra + found.faults.repeated).map(count => count.record.id)
}

pub fn report_on(engine: Engine, options: Options = Options {}) -> Report {
  verify(engine.sample, query => engine.run(query), options)
}

// The verdict of a default run. The engine may hold other records than the sample that it's tested
// against, or treat them otherwise than that declares.
pub fn verdict(sample: Sample, engine: Engine, seed: Int) -> Verdict {
  verify(sample, query => engine.run(query), Options { seed }).verdict()
}

// Whether the run failed, and each finding lists just this record.
pub fn blames_only(report: Report, id: Str) -> Bool {
  report.verdict() == :failed and report.findings.all(found => ids_at_fault(found) == [copy id])
}

// A digest of every query that the engine is given on the first seeds, and of each report.
pub fn digest(
  sample: Sample,
  engine: fn(Query) -> List<Text>,
  seeds: Size,
  options: Options = Options {},
) -> Text {
  var transcript = ""
  for seed in 0..seeds {
    report = verify(
      sample,
      query => {
        transcript.add("{query}\n")
        engine(query)
      },
      Options { ..options, seed },
    )

    transcript.add("{without_marks(report)}\n")
  }

  codec.hex(sha256.sha256(transcript)).first_bytes(16)
}

fn without_marks(take report: Report) -> Report {
  for edit found in report.findings {
    found.whole.mark = none
    for edit part in found.parts { part.mark = none }
  }

  report
}
