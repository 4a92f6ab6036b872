// What a failed check reports, and how that prints.

import ./check { Check, Query }
import ./filter { spelled_name }
import ./judge { Count, Faults }
import ./law { Relation }
import ./mark { Mark }
import ./order { Inversion }
import ./rules { blames, keeps_a_record }

pub type Source = engine | sample

// A query, where its result came from, and how many ids that had. It has a mark if the sample shows
// that the engine answered wrongly.
pub data Answer { query: Query, source: Source, size: Size, mark: Mark? = none }

pub data Misordered { query: Query, inversion: Inversion }

// A check that the engine failed.
pub data Finding {
  check: Check,
  relation: Relation,
  whole: Answer,
  parts: List<Answer>,
  faults: Faults,
  misordered: List<Misordered>,
}

// Whether this can be reported in place of `first`. One that has none of its records may be about
// another bug altogether.
pub fn Finding.stands_for(self, first: Finding) -> Bool {
  claim result == keeps_a_record(self, first)

  wanted = first.record_ids()
  wanted.is_empty() or wanted.has_any(@record_ids())
}

fn Finding.record_ids(self) -> Set<Text> {
  claim every id: Text { result.has(id) == blames(self, id) }

  var ids = Set<Text>()
  for count in @faults.missing { ids.add(count.record.id) }
  for count in @faults.extra { ids.add(count.record.id) }
  for count in @faults.repeated { ids.add(count.record.id) }
  ids
}

pub Answer is Shown {
  fn text(self) -> Text {
    line = "{@query}  ({@size} {if @source is :engine { "returned" } else { "loaded" }})"
    if @mark is some(found) { "{line}  {found}" } else { line }
  }
}

table heading(relation: Relation) -> Str {
  :partition   => "The parts should add up to the whole."
  :containment => "The whole should contain the part."
  :equality    => "The part should equal the whole."
}

pub Finding is Shown {
  fn text(self) -> Text {
    var lines: List<Text> = [heading(@relation), "  whole: {@whole}"]
    for at, part in @parts { lines.push("  part {at + 1}: {part}") }
    lines.append(listed("missing", @faults.missing, count_text))
    lines.append(listed("extra", @faults.extra, count_text))
    lines.append(listed("repeated", @faults.repeated, count_text))
    lines.append(listed("not in the sample", @faults.foreign, id => id))
    lines.append(listed("out of order", @misordered, each => {
      "{each.inversion.earlier} came before {each.inversion.later} in {each.query}"
    }))

    if @check.law is :lookup(name, _) and not @faults.extra.is_empty() {
      field = spelled_name(name)
      lines.push("  If {field} is meant to match loosely, give its Field `is_loose: true`.")
    }

    lines.join("\n")
  }
}

// Only the printed form stops here. The Finding holds them all.
const most_listed = 3

fn listed<T>(label: Str, items: [T], text_of: fn(T) -> Text) -> List<Text> {
  var lines = items.first_items(most_listed).map(item => "  {label}: {text_of(item)}")
  if items.size > most_listed { lines.push("  {label}: {items.size - most_listed} more") }
  lines
}

fn count_text(count: Count) -> Text {
  in_parts = count.in_parts.map(times => "{times}").join(" + ")
  "{count.record}: loaded {count.loaded}, whole {count.in_whole}, parts {in_parts}"
}
