// A program with no list fields has to keep getting the same queries and report from each seed,
// but for the marks.

import codec
import sha256
import ../addup { Missing, Options, Report, verify }
import ./engines { Bug, Engine, animals }

pub fn without_marks(take report: Report) -> Report {
  for edit finding in report.findings {
    finding.whole.mark = none
    for edit part in finding.parts { part.mark = none }
  }

  report
}

// A digest of every query that the engine is given on seeds 0 to 4, and of each report.
fn digest(missing: Missing, bug: Bug?) -> Text {
  engine = Engine { sample: animals(missing), bug }
  var transcript = ""
  for seed in 0..5 {
    report = verify(
      engine.sample,
      query => {
        transcript.add("{query}\n")
        engine.run(query)
      },
      Options { seed, checks: 300 },
    )

    transcript.add("{without_marks(report)}\n")
  }

  codec.hex(sha256.sha256(transcript)).first_bytes(16)
}

// These were recorded before there were list fields.
expect digest(:unknown, none) == "03d96a1f9186c792"
expect digest(:no_match, :at_most_is_less) == "00039ddbc2db0ebb"
expect digest(:unequal, :ignores_order) == "6310e9fe6a4cd129"
