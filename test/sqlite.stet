// Tests a real engine, the sqlite3 command. It has to pass as it is, and to fail once one of its
// indexes has lost a row. This also shows how to turn filter trees into SQL.

import addup {
  Condition, Field, Filter, Mark, Options, Query, Record, Report, Sample, Schema, Value, verify,
}
import exec
import io

const fields: List<Field> = [
  Field { name: "age", kind: :int },
  Field { name: "name", kind: :text },
  Field { name: "kg", kind: :float },
  Field { name: "tame", kind: :bool },
]

const create_table = """
  create table animals (id text, age integer, name text, kg real, tame integer);
  create index by_name on animals (name, kg);
  create index by_kg on animals (kg desc);
  """

const sound_index = "create index by_age on animals (age);"

// Builds the index without r7, and then tells SQLite that it's complete.
const damaged_index = """
  create index by_age on animals (age) where id != 'r7';
  pragma writable_schema = on;
  update sqlite_master set sql = 'create index by_age on animals (age)' where name = 'by_age';
  pragma writable_schema = reset;
  """

fn animal(n: Int) -> Record {
  names = ["heron", "Heron", "hen", "100%", "", "émeu", "o'possum"]
  var values = Map<Text, Value>()
  if n % 5 != 0 { values["age"] = :int(n * 7 % 13 - 1) }
  if n % 6 != 0 { values["name"] = :text(names[n % 7]) }
  if n % 4 != 0 { values["kg"] = :float(F64(n % 11) / 4.0) }
  if n % 3 != 0 { values["tame"] = :bool(n % 2 == 0) }
  Record { id: "r{n}", fields: values }
}

fn quoted(text: Str) -> Text { "'{text.replace("'", "''")}'" }

fn literal(value: Value) -> Text {
  if value is :text(text) { quoted(text) } else { "{value}" }
}

fn condition_sql(name: Str, condition: Condition) -> Text {
  match condition {
    :compare(operator, value) => "{name} {operator.symbol} {literal(value)}"
    :between(low, high) => "{name} between {literal(low)} and {literal(high)}"
    :one_of(choices) => "{name} in ({choices.map(literal).join(", ")})"
    :starts_with(prefix) => "instr({name}, {quoted(prefix)}) = 1"
    :contains(piece) => "instr({name}, {quoted(piece)}) > 0"
  }
}

fn filter_sql(filter: Filter) -> Text {
  match filter {
    :everything => "true"
    :field(name, condition) => condition_sql(name, condition)
    :is_missing(name) => "{name} is null"
    :negated(inner) => "not ({filter_sql(inner)})"
    :both(a, b) => "({filter_sql(a)}) and ({filter_sql(b)})"
    :either(a, b) => "({filter_sql(a)}) or ({filter_sql(b)})"
  }
}

fn select_sql(query: Query) -> Text {
  select = "select id from animals where {filter_sql(query.filter)}"
  order = query.order else return "{select};"
  "{select} order by {order.field} {if order.direction is :ascending { "asc" } else { "desc" }};"
}

fn insert_sql(record: Record) -> Text {
  values = fields.map(field => record.fields.get(field.name).map(literal) else "null")
  "insert into animals values ({quoted(record.id)}, {values.join(", ")});"
}

// Each query gets a new database in memory, so that nothing is left on disk.
fn report_on(index: Str) -> Report {
  records = List.filled_by(40, animal) + [animal(1)]
  sample = Sample.new(Schema { fields, missing: :unknown, sorting: :missing_lowest }, records)
  setup = create_table + records.map(insert_sql).join("\n") + index
  start = exec.Start { input_permit: exec.any_input() }
  verify(
    sample,
    query => {
      printed =
        exec.output("sqlite3 -batch -bail :memory:", start, input: setup + select_sql(query))
      printed.lines().map(line => copy line)
    },
    Options { max_findings: 2 },
  )
}

fn main() -> u8 {
  if exec.which("sqlite3") is none {
    if Env.get("SKIP_FILE") is some(path) { io.save("{path}", "sqlite3 isn't installed") }
    return 0
  }

  sound = report_on(sound_index)
  damaged = report_on(damaged_index)
  Console.print("{sound}\n\n{damaged}")

  blames_r7 = damaged.findings.all(finding => {
    marks = ([finding.whole] + finding.parts).filter_map(answer => answer.mark)
    finding.faults.missing.map(count => count.record.id) == ["r7"]
      and marks == [Mark { too_few: 1 }]
  })

  if sound.verdict() is :passed and damaged.verdict() is :failed and blames_r7 { 0 } else { 1 }
}
