// Draws checks at random, with conditions that are built from the sample's values.

import random
import ../check { Check }
import ../filter { Condition, Filter, Operator, Value }
import ../law { Law }
import ../order { Direction, Order }
import ../rewrite { Rewrite, comparison }
import ../sample { Sample }
import ./column { Column, just_above }

pub type Positive = Int where it >= 1

// The kinds of check that are drawn, and each one's share of the tries. One that `always_fits` is
// usable with any schema. Changing a share or the order of the rows changes every seed's checks.
table Recipe         | share: Size | always_fits: Bool | is_always_sorted: Bool {
  true_false_unknown | 6           | true              | false
  around_value       | 2           | false             | false
  narrowing          | 1           | true              | false
  widening           | 1           | true              | false
  relaxing           | 2           | false             | false
  pattern_lookup     | 4           | false             | false
  range_lookup       | 4           | false             | false
  sorting            | 4           | false             | true
  two_bounds         | 1           | false             | false
  rewriting          | 8           | false             | false
}

// Each recipe, as many times as its share.
const recipes_by_share: List<Recipe> =
  Recipe.all.flat_map(recipe => List.filled(recipe.share, recipe))

// The chance that none of this many tries always fits is under 1 in 10^24. A test works that out
// from the table.
const most_tries = 200

pub type Chance {
  pub readonly sample: read Sample,
  columns: List<Frozen<Column>>,
  max_conditions: Positive,
  rng: random.Rng,
  // One check's conditions often take their values from the same row, so that an `and` of them
  // matches something, and often test the same column, so that an engine is tempted to merge them.
  row: Int = 0,
  column: Size = 0,
} where column < columns.size

pub fn Chance.new(
  sample: Sample,
  take columns: List<Frozen<Column>>,
  max_conditions: Positive,
  take rng: random.Rng,
) -> Chance {
  require columns.size >= 1

  Chance { sample, columns, max_conditions, rng }
}

pub fn Chance.check(edit self) -> Check {
  claim result.is_supported(@sample.schema) and identical(@sample, old @sample)

  for _ in 0..most_tries {
    if not @sample.rows.is_empty() { @row = @rng.below(@sample.rows.size) }
    @column = @rng.below(@columns.size)
    recipe = @pick(recipes_by_share)
    law = @law(recipe) else continue
    is_sorted = recipe.is_always_sorted or @rng.chance(0.25)
    check = Check { law, order: if is_sorted { @order() } else { none } }
    if check.is_usable(@sample.schema) { return check }
  }

  panic("every schema supports some of the checks that are drawn")
}

fn Chance.order(edit self) -> Order? {
  name = @columns[@rng.below(@columns.size)].field.name
  if not @sample.schema.can_sort_by(name) { return none }
  Order { field: name, direction: @pick(Direction.all) }
}

fn Chance.law(edit self, recipe: Recipe) -> Law? {
  name = @columns[@column].field.name
  match recipe {
    :true_false_unknown => :true_false_unknown(@scope(), @filter())
    :around_value => {
      value = @value()
      :around_value(@scope(), name, value)
    }
    :narrowing => :narrowing(@filter(), @filter())
    :widening => :widening(@filter(), @filter())
    :relaxing => :relaxing(name, @condition(), @value())
    :pattern_lookup => {
      value = @value()
      :lookup(name, try @pattern(value))
    }
    :range_lookup => :lookup(name, @range())
    :sorting => :sorting(@filter())
    :two_bounds => :true_false_unknown(@bound(), @bound())
    :rewriting => @rewriting()
  }
}

// The rule is drawn first, or those that fit every filter would crowd out those that fit few.
fn Chance.rewriting(edit self) -> Law? {
  rule = @pick(Rewrite.all)
  for _ in 0..10 {
    check = Check { law: :rewriting(@filter(), rule) }
    if check.is_usable(@sample.schema) { return check.law }
  }

  none
}

fn Chance.scope(edit self) -> Filter {
  if @rng.chance(0.6) { :everything } else { @filter() }
}

// Engines take most of their shortcuts on small filters, so those are the likeliest.
fn Chance.filter(edit self) -> Filter {
  @tree(if @rng.chance(0.3) { 1 } else { 1 + @rng.below(@max_conditions) })
}

// allow(deep-input): the conditions are split at random, so the depth is near their logarithm.
fn Chance.tree(edit self, conditions: Positive) -> Filter {
  decreases conditions

  tree = if conditions == 1 {
    @leaf()
  } else {
    on_left = 1 + @rng.below(conditions - 1)
    a = @tree(on_left)
    b = @tree(conditions - on_left)
    if @rng.chance(0.5) { Filter.both(a, b) } else { Filter.either(a, b) }
  }

  if @rng.chance(0.2) { :negated(tree) } else { tree }
}

fn Chance.leaf(edit self) -> Filter {
  if @rng.chance(0.6) { @column = @rng.below(@columns.size) }
  name = @columns[@column].field.name
  if @rng.chance(0.1) { :is_missing(name) } else { :field(name, @condition()) }
}

// Returns a condition that the current column supports, which is equality if no other is drawn.
fn Chance.condition(edit self) -> Condition {
  value = @value()
  drawn: Condition? = match @rng.below(10) {
    0..=4 => :compare(@pick(Operator.all), value)
    5 => @between(value)
    6 => :one_of([value] + List.filled_by(@rng.below(4), _ => @value()))
    7..=8 => @pattern(value)
    else => none
  }

  if drawn is some(condition) and @columns[@column].field.supports(condition) { return condition }
  :compare(:equal, value)
}

fn Chance.between(edit self, value: Value) -> Condition {
  other = @value()
  if other.compare(value) is :less { :between(other, value) } else { :between(value, other) }
}

const range_operators: List<Operator> = [:less, :at_most, :greater, :at_least]

fn Chance.range(edit self) -> Condition {
  value = @value()
  if @rng.chance(0.5) { @between(value) } else { :compare(@pick(range_operators), value) }
}

// Two of these on one column tempt an engine to merge them, or to drop one.
fn Chance.bound(edit self) -> Filter {
  value = @value()
  operator = @pick(range_operators)
  comparison(@columns[@column].field.name, operator, value)
}

// Returns a search for one or more whole characters of a text.
fn Chance.pattern(edit self, value: Value) -> Condition? {
  :text(text) = value else return none
  characters = text.char_list()
  if characters.is_empty() { return none }

  is_prefix = @rng.chance(0.5)
  start = if is_prefix { 0 } else { @rng.below(characters.size) }
  end = if @rng.chance(0.3) { characters.size } else { @rng.between(start + 1, characters.size) }
  piece = characters[start..end].map(character => "{character}").join("")
  if is_prefix { :starts_with(piece) } else { :contains(piece) }
}

// Returns a value for the current column. A row's value is likely to be a common one, while the
// column's list gives rare ones the same chance.
fn Chance.value(edit self) -> Value {
  column = @columns[@column]
  if @rng.chance(0.4) and @sample.rows.get(@row) is some(row) {
    if row.record.fields.get(column.field.name) is some(value) { return value }
    if row.record.lists.get(column.field.name) is some(list) and @rng.choice(list) is some(value) {
      return value
    }
  }

  last = column.values.size - 1
  at = @rng.below(column.values.size)
  match @rng.below(10) {
    0 => column.values[0]
    1 => column.values[last]
    2..=3 if at < last => just_above(column.values[at], column.values[at + 1])
    else => column.values[at]
  }
}

fn Chance.pick<T: Copy>(edit self, choices: [T]) -> T {
  require choices.size >= 1

  choices[@rng.below(choices.size)]
}
