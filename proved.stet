// Theorems about the package as a whole. This file is only here for its proofs.

import ./addup { Options, Query, Report, verify }
import ./check { fetch }
import ./filter { Condition, Filter, Missing, Operator, Record, Value }
import ./judge { judge, times_in }
import ./law { Group, Law }
import ./proofs/counting { right_results_add_up }
import ./sample { Sample }
import ./schema { Field }

pub proof fn right_results_pass(sample: Sample, law: Law, whole: [Text], parts: [List<Text>]) {
  spec group = law.group(sample.schema)

  require sample.is_right(group.whole, whole), parts.size == group.parts.size
  require every at, ids in parts { sample.is_right(group.parts[at], ids) }

  claim judge(sample, group, whole, parts).is_empty()

  right_results_add_up(sample, group, whole, parts)
}

// Whatever the ids are, results that pass have each one equally often on both sides, or for
// containment, no more often in the part. Each query has all of a record's copies or none.
pub proof fn passing_results_add_up(
  sample: Sample,
  group: Group,
  whole: [Text],
  parts: [List<Text>],
  id: Text,
) {
  require judge(sample, group, whole, parts).is_empty()

  claim times_in(parts, id) <= whole.count_of(id)
  claim group.relation == :containment or times_in(parts, id) == whole.count_of(id)
  claim every ids in [whole] + parts {
    not ids.has(id)
      or (sample.position(id) is some(at) and ids.count_of(id) == sample.rows[at].copies)
  }
}

// The other claims share `Value.compare` with the code. This says, without it, that each comparison
// that an engine can be given means what its symbol does.
pub proof fn comparisons_are_plain(field: Field, held: Value, operator: Operator, asked: Value) {
  require held.kind() == field.kind, field.supports(:compare(operator, asked))
  require if held is :float(number) { number.is_finite() }

  spec holds = match (held, asked) {
    (:int(a), :int(b)) => allows(operator, a < b, a == b, a > b)
    (:float(a), :float(b)) => allows(operator, a < b, a == b, a > b)
    (:text(a), :text(b)) => allows(operator, a < b, a == b, a > b)
    (:bool(a), :bool(b)) => allows(operator, a < b, a == b, a > b)
    else => false
  }

  claim every record: Record {
    every missing: Missing {
      if record.fields.get(field.name) is some(found) and identical(found, held) {
        Filter.field(field.name, :compare(operator, asked)).truth(record, missing)
          == if holds { :yes } else { :no }
      }
    }
  }
}

spec fn allows(operator: Operator, is_less: Bool, is_equal: Bool, is_greater: Bool) -> Bool {
  (is_less and operator is :less | :at_most | :not_equal)
    or (is_equal and operator is :equal | :at_most | :at_least)
    or (is_greater and operator is :greater | :at_least | :not_equal)
}

// README.md's table of the treatments of missing values.
pub proof fn missing_is_as_declared(record: Record, name: Text, condition: Condition) {
  require not record.fields.has(name)

  spec asked = Filter.field(name, condition)
  spec negated = Filter.negated(asked)
  spec is_unequal = condition is :compare(:not_equal, _)

  claim asked.truth(record, :unknown) is :unknown and negated.truth(record, :unknown) is :unknown
  claim not asked.selects(record, :no_match) and negated.selects(record, :no_match)
  claim asked.selects(record, :unequal) == is_unequal
    and negated.selects(record, :unequal) != is_unequal
}

// The other claims see the engine only through `fetch`. An engine with effects might answer
// these two calls differently.
pub fn fetch_changes_nothing(
  sample: Sample,
  query: Query,
  engine: pure fn(Query) -> List<Text>,
) -> Bool {
  claim result

  fetch(sample, query, :engine, engine) == engine(query)
}

// The package's own loops and recursions all end. This isn't claimed on `verify`, since a user's
// engine may wait for as long as it likes.
pub fn verify_ends(
  sample: Sample,
  engine: pure fn(Query) -> List<Text>,
  options: Options,
) -> Report {
  claim terminates

  verify(sample, engine, options)
}
