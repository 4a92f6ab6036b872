// Each seed has to keep giving the same queries and report, until a change is meant to draw others.
// Marking mustn't affect them, so they're recorded with `marked` in check.stet switched off.

import codec
import sha256
import ../addup { Missing, Options, Report, verify }
import ./engines { Bug, Engine, animals }

pub fn without_marks(take report: Report) -> Report {
  for edit finding in report.findings {
    finding.whole.mark = none
    for edit part in finding.parts { part.mark = none }
  }

  report
}

// A digest of every query that the engine is given on seeds 0 to 4, and of each report.
fn digest(missing: Missing, bug: Bug?) -> Text {
  engine = Engine { sample: animals(missing), bug }
  var transcript = ""
  for seed in 0..5 {
    report = verify(
      engine.sample,
      query => {
        transcript.add("{query}\n")
        engine.run(query)
      },
      Options { seed, checks: 300 },
    )

    transcript.add("{without_marks(report)}\n")
  }

  codec.hex(sha256.sha256(transcript)).first_bytes(16)
}

expect digest(:unknown, none) == "593b977efa218020"
expect digest(:no_match, :at_most_is_less) == "e61f2a3547235a2e"
expect digest(:unequal, :ignores_order) == "2b06f1a675be7d09"
