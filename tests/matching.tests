// Engines that match more than they should, or loosely as they're declared to, on a sample that's
// small enough to read.

import ../addup { Check, Field, Finding, Law, Mark, Missing, Record, Sample, Schema, Value }
import ./engines { Engine }
import ./helpers { answers_in, conditions_on, finding, finding_in, ids_of, verdict }

fn item(id: Str, title: Str, price: F64, sale: Bool) -> Record {
  pairs: List<(Text, Value)> = [
    ("title", :text(title)),
    ("price", :float(price)),
    ("sale", :bool(sale)),
  ]
  Record { id, fields: Map.of_pairs(pairs) }
}

// It declares no sorting, so its titles may have their own order.
fn shop(missing: Missing = :unknown, loose: Str? = none) -> Sample {
  fields: List<Field> = [
    Field { name: "title", kind: :text, is_loose: loose == "title" },
    Field { name: "price", kind: :float, is_loose: loose == "price" },
    Field { name: "sale", kind: :bool, is_loose: loose == "sale" },
  ]

  records = [
    item("a", "oak lamp", 1.25, true),
    item("b", "lamp oak", 1.75, false),
    item("c", "Oak Lamp", 3.5, false),
    item("d", "desk", 9.0, true),
    Record { id: "e", fields: Map() },
  ]

  Sample.new(Schema { fields, missing }, records)
}

// What an engine holds if it has changed or lost one of a record's fields.
fn shop_with(id: Str, name: Str, value: Value?) -> Sample {
  var held = shop().rows.map(row => row.record)
  for edit record in held {
    if record.id != id { continue }
    _ = record.fields.swap_remove(name)
    if value is some(other) { record.fields[name] = other }
  }

  Sample.new(shop().schema, held)
}

fn lookup(name: Str, value: Value) -> Law { :lookup(name, :compare(:equal, value)) }

// Each letter is an id.
fn missing_and_extra(found: Finding) -> (Text, Text) {
  (ids_of(found.faults.missing), ids_of(found.faults.extra))
}

// It lists b as both on sale and not.
fn with_stale_flag(take sample: Sample) -> Engine {
  Engine { sample, bug: :index_keeps_a_stale_flag, victim: "b" }
}

test "a stale index that lists a record as both true and false fails" {
  engine = with_stale_flag(shop())
  expect verdict(shop(), engine, each(0..10)) == :failed
  expect missing_and_extra(finding(shop(), engine, lookup("sale", :bool(true)))) == ("", "b")
}

test "a lookup with extra records says how to declare the field loose, which then works" {
  engine = with_stale_flag(shop())
  expect "{finding(shop(), engine, lookup("sale", :bool(true)))}" == """
    The part should equal the whole.
      whole: sale = true  (3 returned)  wrong: 1 too many
      part 1: sale = true  (2 loaded)
      extra: b \{title: "lamp oak", price: 1.75, sale: false}: loaded 1, whole 1, parts 0
      If sale is meant to match loosely, give its Field `is_loose: true`.
    """

  expect verdict(shop(loose: "sale"), engine, 0) == :passed
}

test "an engine that runs prefixes as substrings fails" {
  engine = Engine { sample: shop(), bug: :prefix_is_substring }
  expect verdict(shop(), engine, each(0..10)) == :failed

  found = finding(shop(), engine, :lookup("title", :starts_with("oak")))
  expect missing_and_extra(found) == ("", "b")
}

test "an engine whose substrings match every title fails" {
  engine = Engine { sample: shop(), bug: :substring_matches_all }
  expect verdict(shop(), engine, each(0..10)) == :failed

  found = finding(shop(), engine, :lookup("title", :contains("desk")))
  expect missing_and_extra(found) == ("", "abc")
}

test "an engine that compares prices in whole units fails, unless that field is loose" {
  engine = Engine { sample: shop(), ignores_fractions: true }
  seed = each(0..10)
  expect verdict(shop(), engine, seed) == :failed
  expect verdict(shop(loose: "price"), engine, seed) == :passed
  expect verdict(shop(loose: "title"), engine, seed) == :failed
  expect missing_and_extra(finding(shop(), engine, lookup("price", :float(1.25)))) == ("", "b")
}

test "an engine that ignores case fails, unless that field is loose" {
  missing = each(Missing.all)
  engine = Engine { sample: shop(missing), ignores_case: true }
  seed = each(0..10)
  expect verdict(shop(missing), engine, seed) == :failed
  expect verdict(shop(missing, loose: "title"), engine, seed) == :passed

  found = finding(shop(missing), engine, lookup("title", :text("oak lamp")))
  expect missing_and_extra(found) == ("", "c")
}

test "a lookup on a loose field still has to find the loaded records" {
  sample = shop(loose: "title")
  engine = Engine { sample: shop_with("c", "title", :text("chair")), ignores_case: true }
  expect verdict(sample, engine, each(0..10)) == :failed

  found = finding(sample, engine, lookup("title", :text("Oak Lamp")))
  expect engine.run(found.whole.query) == ["a"] and missing_and_extra(found) == ("c", "")
  expect "{found}".starts_with("The whole should contain the part.\n")
}

// Only a text that's loose or can't be sorted by may have its own order. This title is exact, and
// can't be sorted by, because either the engine doesn't sort or the field lacks that.
fn unsortable_titles() -> Sample {
  var schema = copy shop().schema
  if each(false, true) {
    schema.sorting = :missing_last
    schema.fields[0].lacks = [:sorting]
  }

  Sample.new(schema, shop().rows.map(row => row.record))
}

test "an engine may order a text in its own way if it can't be sorted by" {
  engine = Engine { sample: unsortable_titles(), orders_like_a_dictionary: true }
  expect verdict(engine.sample, engine, each(0..10)) == :passed
}

test "an engine's own order of a text's ranges fails if it can be sorted by" {
  schema = Schema { ..shop().schema, sorting: :missing_last }
  sample = Sample.new(schema, shop().rows.map(row => row.record))
  engine = Engine { sample, orders_like_a_dictionary: true, sorts_exactly: true }
  expect verdict(sample, engine, each(0..10)) == :failed
}

fn is_accused(sample: Sample, engine: Engine, law: Law) -> Bool {
  check = Check { law }
  check.is_supported(sample.schema) and check.run(sample, query => engine.run(query)) is :failed(_)
}

test "a hand-made lookup doesn't hold a text that can't be sorted by to the order of bytes" {
  engine = Engine { sample: unsortable_titles(), orders_like_a_dictionary: true }
  expect not is_accused(engine.sample, engine, :lookup("title", :compare(:less, :text("desk"))))
}

test "a hand-made lookup of != doesn't ask a loose field for the records that it takes as equal" {
  engine = Engine { sample: shop(loose: "title"), ignores_case: true }
  law = Law.lookup("title", :compare(:not_equal, :text("oak lamp")))
  expect not is_accused(engine.sample, engine, law)
}

test "no lookup of any condition accuses an engine that's right by what was declared" {
  missing = each(Missing.all)
  engine = each(
    Engine { sample: shop(missing), orders_like_a_dictionary: true },
    Engine { sample: shop(missing, loose: "title"), ignores_case: true },
    Engine { sample: shop(missing, loose: "price"), ignores_fractions: true },
    with_stale_flag(shop(missing, loose: "sale")),
  )

  name = each(engine.sample.schema.fields).name
  values = engine.sample.rows.filter_map(row => row.record.fields.get(name))
  for condition in conditions_on(each(values), each(values)) {
    expect not is_accused(engine.sample, engine, :lookup(name, condition))
  }
}

test "only the lookups whose answer depends on the engine are unsupported" {
  (loose, name, expected) = each(
    ("", "title", "< <= > >= between"),
    ("title", "title", "!= < <= > >= between"),
    ("title", "price", ""),
    ("price", "price", "!= < >"),
  )

  sample = shop(loose: loose)
  value = sample.rows[0].record.fields[name]
  refused = conditions_on(value, value).filter(condition => {
    not Check { law: :lookup(name, condition) }.is_supported(sample.schema)
  })

  expect refused.map(condition => copy "{condition}".cut(' ').0).join(" ") == expected
}

test "a record whose price was lost is extra in `is missing`, and missing from its lookup" {
  sample = each(shop(), shop(loose: "price"))
  engine = Engine { sample: shop_with("d", "price", none) }
  expect verdict(sample, engine, each(0..10)) == :failed

  by_price = finding(sample, engine, lookup("price", :float(9.0)))
  expect missing_and_extra(by_price) == ("d", "") and not "{by_price}".contains("loose")

  absence = finding(sample, engine, :absence("price"))
  expect missing_and_extra(absence) == ("", "d")
  expect "{absence}" == """
    The part should equal the whole.
      whole: price is missing  (2 returned)  wrong: 1 too many
      part 1: price is missing  (1 loaded)
      extra: d \{title: "desk", price: 9, sale: true}: loaded 1, whole 1, parts 0
    """
}

// The marks on the whole and each part, if the engine's answers to the whole are replaced.
fn marks(engine: Engine, law: Law, whole: [Text]) -> List<Mark?> {
  replaced = law.group(engine.sample.schema).whole
  outcome = Check { law }.run(engine.sample, query => {
    if query.filter == replaced { whole } else { engine.run(query) }
  })

  answers_in(finding_in(outcome)).map(answer => answer.mark)
}

test "a loose match isn't marked, but a lost exact one, a surplus copy and a missing field are" {
  engine = Engine { sample: shop(loose: "title"), ignores_case: true }
  law = lookup("title", :text("oak lamp"))
  expect marks(engine, law, ["c"]) == [Mark { too_few: 1 }, none]
  expect marks(engine, law, ["a", "c", "c", "zz"]) == [Mark { too_many: 2 }, none]
  expect marks(engine, law, ["c", "e"]) == [Mark { too_few: 1, too_many: 1 }, none]
}

test "an answer with some copies of a loose match lacks the rest" {
  records = shop().rows.map(row => row.record)
  sample = Sample.new(shop(loose: "title").schema, records + [records[2], records[2]])
  expect marks(Engine { sample }, lookup("title", :text("oak lamp")), ["a", "c"])
    == [Mark { too_few: 2 }, none]
}

test "a range on a text that can't be sorted by is marked only for the text that it names" {
  engine = Engine { sample: unsortable_titles(), orders_like_a_dictionary: each(false, true) }
  law = Law.rewriting(:field("title", :compare(:at_most, :text("lamp oak"))), :complement)
  expect marks(engine, law, ["d"]) == [Mark { too_few: 1 }, none]

  // The answers disagree about d, and the sample can't say which of them is right.
  expect marks(engine, law, ["b"]) == [none, none]
}
