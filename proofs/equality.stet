// A lemma about `==` on records, which compares maps of lists that may hold floats.

import ../filter { Record }

pub proof fn equal_records_compare_alike(a: Record, b: Record, other: Record) {
  claim if a == b { (a == other) == (b == other) }
  claim (b == other) == (other == b)
}
