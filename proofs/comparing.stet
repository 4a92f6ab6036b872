// Lemmas about the checks that compare an answer with the sample itself.

import ../judge { Faults, names, times_in }
import ../law { Group }
import ../rules { lists_differences }
import ../sample { Sample }

pub proof fn faults_are_differences(
  sample: Sample,
  group: Group,
  faults: Faults,
  whole: [Text],
  parts: [List<Text>],
) {
  require faults.are_those_of(sample, group, whole, parts)
  require if group.are_parts_known { parts.size == 1 and sample.is_right(group.whole, parts[0]) }

  claim if group.are_parts_known and group.relation is not :containment {
    lists_differences(sample, faults, group.whole, whole)
  } else {
    faults.extra.is_empty()
  }

  prove if parts.size == 1 {
    every row in sample.rows {
      times_in(parts, row.record.id) == parts[0].count_of(row.record.id)
    }
  }

  prove if faults.extra.first() is some(count) {
    sample.position(count.record.id) is some(at) and names(faults.extra, sample.rows[at])
  }
}
