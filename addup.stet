// Tests a search or filtering engine with related queries whose results must partition, contain or
// equal one another.

pub module

must only panic explicitly

import ./check
import ./draw { Drawer }
import ./draw/chance
import ./filter
import ./finding
import ./judge
import ./law
import ./mark
import ./order
import ./reduce { reduce }
import ./report
import ./rewrite
import ./rules {
  counts_every_pass, cover_every_failure, failures, has_every_run_passed, is_deserved, passes,
  was_always_right, was_seen,
}
import ./sample
import ./schema

pub type Value = filter.Value
pub type Kind = filter.Kind
pub type Ordering = filter.Ordering
pub type Record = filter.Record
pub type Operator = filter.Operator
pub type Condition = filter.Condition
pub type Filter = filter.Filter
pub type Missing = filter.Missing
pub type Truth = filter.Truth

pub type Feature = schema.Feature
pub type EmptyList = schema.EmptyList
pub type Shape = schema.Shape
pub type Field = schema.Field
pub type Sorting = schema.Sorting
pub type Schema = schema.Schema
pub type Sample = sample.Sample
pub type Row = sample.Row
pub type SampleError = sample.SampleError

pub type Rewrite = rewrite.Rewrite
pub type Law = law.Law
pub type Relation = law.Relation
pub type Group = law.Group

pub type Direction = order.Direction
pub type Order = order.Order
pub type Inversion = order.Inversion

pub type Query = check.Query
pub type Check = check.Check
pub type Outcome = check.Outcome
pub type Evidence = check.Evidence
pub type Finding = finding.Finding
pub type Source = finding.Source
pub type Answer = finding.Answer
pub type Mark = mark.Mark
pub type Misordered = finding.Misordered
pub type Faults = judge.Faults
pub type Count = judge.Count

pub type Report = report.Report
pub type Tally = report.Tally
pub type Verdict = report.Verdict
pub type Positive = chance.Positive

pub data Options {
  // The same seed, sample and options give the same checks.
  seed: Int = 0,
  checks: Positive = 1000,
  // The most conditions in a drawn filter. A query combines up to two filters, or rewrites one.
  max_conditions: Positive = 4,
  // The run stops early once it has this many findings.
  max_findings: Positive = 5,
}

// Tests an engine that holds just the sample's records. `engine` runs a query and returns the ids
// of the records that match. If it fails, so does this call.
pub fn verify<E>(
  sample: Sample,
  engine: fn(Query) -> List<Text> fails E,
  options: Options = Options {},
) -> Report fails E {
  claim before Check.run(tried, given) {
    identical(given, sample) and tried.is_supported(sample.schema)
  }

  claim before check.fetch(_, query) {
    sample.schema.supports(query.filter)
      and if query.order is some(asked) { sample.schema.can_sort_by(asked.field) }
  }

  claim if succeeds { Check.run called }

  // A correct engine is never accused, and no check that failed goes unreported.
  claim if succeeds and was_always_right(sample) { result.findings.is_empty() }
  claim if succeeds {
    every finding in result.findings { was_seen(finding) and is_deserved(sample, finding) }
  }

  claim if succeeds { result.findings.is_empty() == has_every_run_passed() }

  // However a failure is reduced or merged, the report still has one of its records.
  claim if succeeds { result.tally.failed == failures() }
  claim if succeeds { cover_every_failure(result.findings) }

  // The runs that reducing makes aren't tallied, so a report with findings may count fewer.
  claim if succeeds { result.tally.selective <= passes(:selective) }
  claim if succeeds and result.findings.is_empty() {
    counts_every_pass(result.tally) and result.tally.failed == 0
  }

  claim if succeeds {
    result.tally.total() == options.checks or result.findings.size == options.max_findings
  }

  var drawer = Drawer.new(sample, options.seed, options.max_conditions)
  var findings = List<Finding>(), tally = Tally {}, asked = Set<Text>()

  for done in 0..options.checks {
    invariant tally.total() == done
    invariant if done > 0 { Check.run called } else { asked.is_empty() }
    invariant every finding in findings { was_seen(finding) and is_deserved(sample, finding) }
    invariant findings.is_empty() == has_every_run_passed()
    invariant tally.failed == failures() and cover_every_failure(findings)
    invariant tally.selective <= passes(:selective)
    invariant if findings.is_empty() { counts_every_pass(tally) and tally.failed == 0 }

    drawn = drawer.check()
    key = drawn.key(sample.schema)
    if asked.has(key) {
      tally.repeats += 1
      continue
    }

    asked.add(key)
    match drawn.run(sample, engine) {
      :passed(evidence) => tally = tally.with_pass(evidence)
      :failed(finding) => {
        tally.failed += 1
        reduced = reduce(sample, finding, engine)
        is_known = findings.any(known => known.check == reduced.check and known.stands_for(finding))
        if not is_known { findings.push(reduced) }
        if findings.size == options.max_findings { break }
      }
    }
  }

  Report { findings, tally }
}
