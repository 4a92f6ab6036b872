// The samples and helpers that more than one file of tests uses. The engine is in engines.tests.

import codec
import sha256
import ../addup {
  Field, Finding, Kind, Missing, Options, Query, Record, Report, Sample, Schema, Sorting, Value,
  Verdict, verify,
}
import ./engines { Engine }

pub fn schema(missing: Missing, sorting: Sorting = :missing_last) -> Schema {
  fields: List<Field> = [
    Field { name: "age", kind: :int },
    Field { name: "name", kind: :text },
    Field { name: "kg", kind: :float },
    Field { name: "tame", kind: :bool },
  ]

  Schema { fields, missing, sorting }
}

// Each field is missing from some of them. Their ids are r0 to r39, and r0 has no fields at all.
pub fn animals(missing: Missing = :unknown, sorting: Sorting = :missing_last) -> Sample {
  names = ["heron", "Heron", "hen", "otter", "", "émeu", "sea otter"]
  records = List.filled_by(40, n => {
    var fields = Map<Text, Value>()
    if n % 5 != 0 { fields["age"] = :int(n * 7 % 13 - 1) }
    if n % 6 != 0 { fields["name"] = :text(names[n % 7]) }
    if n % 4 != 0 { fields["kg"] = :float(F64(n % 11) / 4.0) }
    if n % 3 != 0 { fields["tame"] = :bool(n % 2 == 0) }
    Record { id: "r{n}", fields }
  })

  Sample.new(schema(missing, sorting), records) catch e { panic("{e}") }
}

// Apart from flags, the values of each kind are in the order of their numbers.
pub fn numbered(kind: Kind, number: Int) -> Value {
  match kind {
    :int => :int(number)
    :float => :float(F64(number))
    :text => :text(number.zero_pad(5))
    :bool => :bool(number % 2 == 1)
  }
}

// Gives the record this value for the field, in a list of one if the field holds lists.
pub fn put(edit record: Record, field: Field, value: Value) {
  if field.shape is :single {
    record.fields[field.name] = value
  } else {
    record.lists[field.name] = [value]
  }
}

pub fn report_on(engine: Engine, options: Options = Options {}) -> Report {
  verify(engine.sample, query => engine.run(query), options)
}

// The verdict of a default run. The engine may hold other records than the sample that it's tested
// against, or treat them otherwise than that declares.
pub fn verdict(sample: Sample, engine: Engine, seed: Int) -> Verdict {
  verify(sample, query => engine.run(query), Options { seed }).verdict()
}

// Whether the run failed, and each finding lists just this record.
pub fn blames_only(report: Report, id: Str) -> Bool {
  report.verdict() == :failed and report.findings.all(finding => {
    counts = finding.faults.missing + finding.faults.extra + finding.faults.repeated
    counts.map(count => count.record.id) == [copy id]
  })
}

pub fn marked_queries(finding: Finding) -> List<Query> {
  answers = [finding.whole] + finding.parts
  answers.filter(answer => answer.mark is not none).map(answer => answer.query)
}

// A digest of every query that the engine is given on the first seeds, and of each report.
pub fn digest(
  sample: Sample,
  engine: fn(Query) -> List<Text>,
  seeds: Size,
  options: Options = Options {},
) -> Text {
  var transcript = ""
  for seed in 0..seeds {
    report = verify(
      sample,
      query => {
        transcript.add("{query}\n")
        engine(query)
      },
      Options { ..options, seed },
    )

    transcript.add("{without_marks(report)}\n")
  }

  codec.hex(sha256.sha256(transcript)).first_bytes(16)
}

fn without_marks(take report: Report) -> Report {
  for edit finding in report.findings {
    finding.whole.mark = none
    for edit part in finding.parts { part.mark = none }
  }

  report
}
