// Lemmas about the checks that compare an answer with the sample itself.

import ../judge { Faults, add_up }
import ../law { Group }
import ../rules { finds_at_least, lists_differences }
import ../sample { Sample }

// If the group's part is read from the sample, it's the right answer to the whole.
pub spec fn has_known_part(sample: Sample, group: Group, parts: [List<Text>]) -> Bool {
  if group.are_parts_known { parts.size == 1 and sample.is_right(group.whole, parts[0]) }
}

pub proof fn adds_up_if_right(sample: Sample, group: Group, whole: [Text], parts: [List<Text>]) {
  require has_known_part(sample, group, parts)

  claim if group.are_parts_known {
    add_up(sample, group.relation, whole, parts)
      == if group.relation is :containment {
        finds_at_least(sample, group.whole, whole)
      } else {
        sample.is_right(group.whole, whole)
      }
  }
}

pub proof fn faults_are_differences(
  sample: Sample,
  group: Group,
  faults: Faults,
  whole: [Text],
  parts: [List<Text>],
) {
  require faults.are_those_of(sample, group, whole, parts)
  require has_known_part(sample, group, parts)

  claim if group.are_parts_known and group.relation is not :containment {
    lists_differences(sample, faults, group.whole, whole)
  } else {
    faults.extra.is_empty()
  }
}
