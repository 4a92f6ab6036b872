// Ways to spell a filter differently without changing what it means.

import ./filter { Condition, Filter, Missing, Operator, Record, Value }
import ./schema { Schema }

// Familiar laws such as "p or not p is true" are absent, because they fail when p is unknown.
pub type Rewrite =
  | double_negation   // p is not (not p)
  | repetition        // p is p or p
  | constants         // p is (p and true) or not true
  | commutation       // a and b is b and a
  | regrouping        // (a and b) and c is a and (b and c)
  | de_morgan         // a and b is not (not a or not b)
  | distribution      // a and (b or c) is (a and b) or (a and c)
  | absorption        // a or b is (a or b) or (a and b)
  | complement        // x < 1 is not (x >= 1), with care for a missing x
  | split_comparison  // x <= 1 is x < 1 or x = 1
  | split_between     // x between 1 and 2 is x >= 1 and x <= 2
  | split_list        // x in (1, 2, 3) is x = 1 or x in (2, 3)
  | repeat_list       // x in (1, 2) is x in (1, 2, 2, 1)
  | equal_as_list     // x = 1 is x in (1)

// Rewrites the outermost parts of the filter that the rule fits, if there are any. The result is
// true, false and unknown for just the same records, so a part can be rewritten under a `not` too.
pub fn Rewrite.apply(self, filter: Filter, schema: Schema) -> Filter {
  claim every record: Record {
    result.truth_under(record, schema) == filter.truth_under(record, schema)
  }

  if @at_root(filter, schema) is some(rewritten) { return rewritten }

  match filter {
    :everything | :field(_, _) | :is_missing(_) => filter
    :negated(inner) => :negated(@apply(inner, schema))
    :both(a, b) => :both(@apply(a, schema), @apply(b, schema))
    :either(a, b) => :either(@apply(a, schema), @apply(b, schema))
  }
}

fn Rewrite.at_root(self, filter: Filter, schema: Schema) -> Filter? {
  claim if result is some(rewritten) {
    every record: Record {
      rewritten.truth_under(record, schema) == filter.truth_under(record, schema)
    }
  }

  if filter is :field(name, condition) and schema.is_list(name) {
    if @needs_single_value(condition) { return none }
  }

  match (self, filter) {
    (:double_negation, _) => :negated(:negated(filter))
    (:repetition, _) => :either(filter, filter)
    (:constants, _) => :either(:both(filter, :everything), :negated(:everything))
    (:commutation, :both(a, b)) => :both(b, a)
    (:commutation, :either(a, b)) => :either(b, a)
    (:regrouping, :both(:both(a, b), c)) => :both(a, :both(b, c))
    (:regrouping, :either(:either(a, b), c)) => :either(a, :either(b, c))
    (:de_morgan, :both(a, b)) => :negated(:either(:negated(a), :negated(b)))
    (:de_morgan, :either(a, b)) => :negated(:both(:negated(a), :negated(b)))
    (:distribution, :both(a, :either(b, c))) => :either(:both(a, b), :both(a, c))
    (:distribution, :either(a, :both(b, c))) => :both(:either(a, b), :either(a, c))
    (:absorption, :both(a, b)) => :both(filter, :either(a, b))
    (:absorption, :either(a, b)) => :either(filter, :both(a, b))
    (:complement, :field(name, :compare(operator, value))) => {
      complement(name, operator, value, schema.missing)
    }
    (:split_comparison, :field(name, :compare(operator, value))) => {
      split_comparison(name, operator, value, schema.missing)
    }
    (:split_between, :field(name, :between(low, high))) => {
      :both(comparison(name, :at_least, low), comparison(name, :at_most, high))
    }
    (:split_list, :field(name, :one_of(choices))) => split_list(name, choices)
    (:repeat_list, :field(name, :one_of(choices))) => {
      :field(name, :one_of(choices + choices.reversed()))
    }
    (:equal_as_list, :field(name, :compare(:equal, value))) => :field(name, :one_of([value]))
    else => none
  }
}

// These assume that one value decides two conditions, while a list can be both below and above a
// value, or neither if it's empty.
fn Rewrite.needs_single_value(self, condition: Condition) -> Bool {
  match (self, condition) {
    (:complement, :compare(operator, _)) => operator is not :equal | :not_equal
    (:split_comparison, :compare(operator, _)) => operator is :less | :greater | :not_equal
    (:split_between, :between(_, _)) => true
    else => false
  }
}

pub fn comparison(name: Str, operator: Operator, value: Value) -> Filter {
  :field(name, :compare(operator, value))
}

fn complement(name: Str, operator: Operator, value: Value, missing: Missing) -> Filter {
  negated = Filter.negated(comparison(name, operator.opposite, value))

  // Where a comparison and its opposite are both false of a missing field, the `not` lets it in.
  lets_missing_in = match missing {
    :unknown => false
    :no_match => true
    :unequal => operator is not :equal | :not_equal
  }

  if lets_missing_in { :both(negated, :negated(:is_missing(name))) } else { negated }
}

fn split_comparison(name: Str, operator: Operator, value: Value, missing: Missing) -> Filter {
  match operator {
    :equal => :field(name, :between(value, value))
    :less => :both(comparison(name, :at_most, value), comparison(name, :not_equal, value))
    :greater => :both(comparison(name, :at_least, value), comparison(name, :not_equal, value))
    :at_most => :either(comparison(name, :less, value), comparison(name, :equal, value))
    :at_least => :either(comparison(name, :greater, value), comparison(name, :equal, value))
    :not_equal => {
      sides = Filter.either(comparison(name, :less, value), comparison(name, :greater, value))
      if missing is :unequal { :either(sides, :is_missing(name)) } else { sides }
    }
  }
}

fn split_list(name: Str, choices: [Value]) -> Filter? {
  first = comparison(name, :equal, try choices.first())
  if choices.size == 1 { first } else { :either(first, :field(name, :one_of(choices[1..]))) }
}
