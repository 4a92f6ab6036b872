// Engines that are right about lists, whatever those hold and however they're declared.

import ../addup {
  Check, EmptyList, Field, Kind, Law, Missing, Options, Record, Rewrite, Sample, Schema, Sorting,
  Value, verify,
}
import ../mark { mark }
import ./engines { Engine }
import ./helpers { conditions_on }

// A record has a list of each kind, and one single value. They're all made from these numbers,
// which are few so that they often tie.
type Pick = Int where 0 <= it <= 5
data Picks { lists: [List<Pick>?; 4], single: Pick?, is_loaded_twice: Bool }

fn value_of(kind: Kind, pick: Pick) -> Value {
  match kind {
    :int => :int(2 * pick - 3)
    :float => :float([-1.5, -0.0, 0.0, 0.5, 1.25, 1.75][pick])
    :text => :text(["", "Red", "blue", "red", "retro", "é"][pick])
    :bool => :bool(pick > 2)
  }
}

// Each list is named for its kind.
fn schema_of(empty: [EmptyList; 4], missing: Missing, sorting: Sorting = :unsupported) -> Schema {
  var fields: List<Field> = [Field { name: "single", kind: :int }]
  for at, kind in Kind.all {
    fields.push(Field { name: kind.name, kind, shape: :list(empty[at]) })
  }

  Schema { fields, missing, sorting }
}

fn records_of(held: [Picks]) -> List<Record> {
  var records = List<Record>()
  for number, picks in held {
    var record = Record { id: "{number}", fields: Map() }
    if picks.single is some(pick) { record.fields["single"] = value_of(:int, pick) }
    for at, kind in Kind.all {
      list = picks.lists[at] else continue
      record.lists[kind.name] = list.map(pick => value_of(kind, pick))
    }

    records.grow_by(1 + Int(picks.is_loaded_twice), record)
  }

  records
}

test "an engine is never accused for reordering and repeating the values in its lists" (
  held: List<Picks>,
  empty: [EmptyList; 4],
  missing: Missing,
  sorting: Sorting,
  seed: Int,
) {
  sample = Sample.new(schema_of(empty, missing, sorting), records_of(held))
  var stored = records_of(held)
  for edit record in stored {
    for _, edit values in record.lists { values = values.reversed() + values.first_items(2) }
  }

  engine = Engine { sample: Sample.new(sample.schema, stored) }
  found = verify(
    sample,
    query => {
      ids = engine.run(query)
      expect ids.sorted() == sample.scan(query.filter).sorted()
      ids
    },
    Options { seed, checks: 60 },
  )

  expect found.findings.is_empty() and found.tally.total() == 60
}

// One engine has its own order of texts, and the other ignores case and rounds on loose fields.
// Each sorts by the fields that it can sort exactly.
fn as_declared(schema: Schema, held: [Picks], is_loose: Bool) -> Engine {
  var declared = schema
  for edit field in declared.fields {
    field.is_loose = is_loose and field.kind is :text | :float
    if field.kind == if is_loose { :float } else { :text } { field.lacks = [:sorting] }
  }

  Engine {
    sample: Sample.new(declared, records_of(held)),
    ignores_case: is_loose,
    ignores_fractions: is_loose,
    sorts_exactly: is_loose,
    orders_like_a_dictionary: not is_loose,
  }
}

test "an engine whose lists differ only as declared is never accused" (
  held: List<Picks>,
  empty: [EmptyList; 4],
  missing: Missing,
  sorting: Sorting,
  is_loose: Bool,
  seed: Int,
) {
  engine = as_declared(schema_of(empty, missing, sorting), held, is_loose)
  found = verify(
    engine.sample,
    query => {
      ids = engine.run(query)
      expect mark(engine.sample, query, ids) is none
      ids
    },
    Options { seed, checks: 60 },
  )

  expect found.findings.is_empty()
}

// Every law about one condition on the field.
fn laws_on(name: Str, value: Value, other: Value) -> List<Law> {
  var laws: List<Law> = [:absence(name), :around_value(:everything, name, value)]
  for condition in conditions_on(value, other) {
    laws += [:lookup(name, condition), :relaxing(name, condition, other)]
    laws.push(:true_false_unknown(:everything, :field(name, condition)))
    for rule in Rewrite.all { laws.push(:rewriting(:field(name, condition), rule)) }
  }

  laws
}

test "no hand-made check on a list accuses an engine that's right by what was declared" (
  held: List<Picks>,
  empty: [EmptyList; 4],
  missing: Missing,
  sorting: Sorting,
  is_loose: Bool,
  kind: Kind,
  asked: [Pick; 2],
) {
  engine = as_declared(schema_of(empty, missing, sorting), held, is_loose)
  for law in laws_on(kind.name, value_of(kind, asked[0]), value_of(kind, asked[1])) {
    check = Check { law }
    if not check.is_supported(engine.sample.schema) { continue }
    expect check.run(engine.sample, query => engine.run(query)) is :passed(_)
  }
}
