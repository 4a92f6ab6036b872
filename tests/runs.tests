// Helpers for the tests that make whole runs with the default options.

import ../addup { Field, Finding, Kind, Options, Query, Record, Report, Value, verify }
import ./engines { Engine }

pub fn report_on(engine: Engine, seed: Int) -> Report {
  verify(engine.sample, query => engine.run(query), Options { seed })
}

// Whether the run failed, and each finding lists just this record.
pub fn blames_only(report: Report, id: Str) -> Bool {
  report.verdict() == :failed and report.findings.all(finding => {
    counts = finding.faults.missing + finding.faults.extra + finding.faults.repeated
    counts.map(count => count.record.id) == [copy id]
  })
}

pub fn marked_queries(finding: Finding) -> List<Query> {
  answers = [finding.whole] + finding.parts
  answers.filter(answer => answer.mark is not none).map(answer => answer.query)
}

// Apart from flags, the values of each kind are in the order of their numbers.
pub fn numbered(kind: Kind, number: Int) -> Value {
  match kind {
    :int => :int(number)
    :float => :float(F64(number))
    :text => :text(number.zero_pad(5))
    :bool => :bool(number % 2 == 1)
  }
}

// Gives the record this value for the field, in a list of one if the field holds lists.
pub fn put(edit record: Record, field: Field, value: Value) {
  if field.shape is :single {
    record.fields[field.name] = value
  } else {
    record.lists[field.name] = [value]
  }
}
