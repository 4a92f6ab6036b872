// What a run found, and how much evidence it gathered.

import ./check { Evidence }
import ./finding { Finding }

// Each check that was drawn is counted in just one of these.
pub data Tally {
  // Passed, with a leading query that matched some records and not others. Only these are evidence.
  selective: Size = 0,
  matched_everything: Size = 0,
  matched_nothing: Size = 0,
  // Not run, because an earlier check asked the same of the same queries.
  repeats: Size = 0,
  failed: Size = 0,
}

pub fn Tally.total(self) -> Int {
  @selective + @matched_everything + @matched_nothing + @repeats + @failed
}

pub fn Tally.with_pass(self, evidence: Evidence) -> Tally {
  claim result.total() == @total() + 1
  claim result.selective == @selective + Int(evidence is :selective)

  var next = self
  match evidence {
    :selective => next.selective += 1
    :matched_everything => next.matched_everything += 1
    :matched_nothing => next.matched_nothing += 1
  }

  next
}

pub data Report { findings: List<Finding>, tally: Tally }

// A run is inconclusive if nothing failed but no check was evidence, as with a sample of one
// record.
pub type Verdict = passed | failed | inconclusive

pub fn Report.verdict(self) -> Verdict {
  claim (result is :passed) == (@findings.is_empty() and @tally.selective > 0)
  claim (result is :failed) == not @findings.is_empty()

  if not @findings.is_empty() {
    :failed
  } else if @tally.selective > 0 {
    :passed
  } else {
    :inconclusive
  }
}

pub Report is Shown {
  fn text(self) -> Text {
    findings = @findings.size.with_noun("finding", "findings")
    checks = @tally.total().with_noun("check", "checks")
    var text = "{@verdict()}: {findings} in {checks}\n  {@tally}"
    for finding in @findings { text.add("\n\n{finding}") }
    text
  }
}

pub Tally is Shown {
  fn text(self) -> Text {
    "{@selective} selective, {@matched_everything} matched everything, "
      + "{@matched_nothing} matched nothing, {@repeats} repeats, {@failed} failed"
  }
}
