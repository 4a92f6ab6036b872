# addup

This package tests a search or filtering engine, and finds the records that it drops, repeats or wrongly returns. An engine with indexes and shortcuts can lose a record without anyone noticing, since each answer looks plausible by itself. So the package asks related queries, built from the values in your data, and checks that their answers add up. For example, the records where a filter is true, false and unknown have to make up the whole sample. When they don't, it reports a small query that went wrong and the records concerned.

## Test your engine
1. Add the package to your project with `stet add PATH/TO/THIS/FOLDER local/addup`.
2. Describe your fields in a `Schema`, and say [how your engine treats a missing one](#describing-your-engine). If a field is meant to match more than the exact value, as when the engine ignores case, declare it *loose*.
3. Load some varied records into your engine, with each field missing from a few, and list the same ones in a `Sample`. The engine must hold no others.
4. Call `verify` with a function that runs a [`Query`](#the-queries) on your engine and returns the ids that it finds.

```stet
import local/addup { Field, Options, Query, Record, Sample, Schema, Value, verify }

fn book(id: Str, year: Int?) -> Record {
  var fields = Map<Text, Value>()
  if year is some(known) { fields["year"] = :int(known) }
  Record { id, fields }
}

// Put your engine here, and return the ids that it finds. This one runs <= as if it were <.
fn search(sample: Sample, query: Query) -> List<Text> {
  if query.filter is :field(name, :compare(:at_most, value)) {
    return sample.scan(:field(name, :compare(:less, value)))
  }

  sample.scan(query.filter)
}

fn main() -> u8 {
  schema = Schema { fields: [Field { name: "year", kind: :int }], missing: :unknown }
  sample = Sample.new(schema, [book("emma", 1815), book("dune", 1965), book("beowulf", none)])
  report = verify(sample, query => search(sample, query), Options { max_findings: 2 })
  Console.print("{report}")
  if report.verdict() is :passed { 0 } else { 1 }
}
```

That program prints:

```text
failed: 2 findings in 25 checks
  17 selective, 2 matched everything, 3 matched nothing, 1 repeats, 2 failed

The part should equal the whole.
  whole: year <= 1815  (0 returned)  wrong: 1 too few
  part 1: year <= 1815  (1 loaded)
  missing: emma {year: 1815}: loaded 1, whole 0, parts 1

The part should equal the whole.
  whole: year <= 1965  (1 returned)  wrong: 1 too few
  part 1: year <= 1965  (2 loaded)
  missing: dune {year: 1965}: loaded 1, whole 0, parts 1
```

A *check* is a group of queries, made of a whole and its parts, and a *finding* is a check that failed. In the first finding, the engine returned nothing for `year <= 1815`, though emma was loaded with that year. The words after `wrong:` are a [mark](#reading-a-mark), which shows the query to take to the engine's author.

The verdict is `:passed`, `:failed` or `:inconclusive`. A query that matches everything or nothing shows little, so only the *selective* checks count as evidence, and a run with none of those and no findings is inconclusive.

Run it again after each fix, because a lost record can hide a wrong order until it's mended. Each failure is cut down by asking more queries, so a run in which many checks fail can take a few times as long as one that passes.

For larger examples, demo/main.stet tests a small engine that walks the filters itself, and test/sqlite.stet turns them into SQL and finds the row that a damaged SQLite index has lost.

## What's proved and what's only tested
An answer is *right* if it has just the records that meet the query, each as often as it was loaded, and is in order if the query asks for that. Here that means matching exactly, and ordering texts by their bytes. These are proved for every sample and every engine:

- An engine whose answers are all right gets no findings.
- Each finding comes from a check that was really run, in which one of the engine's answers wasn't right. If any check fails, so does the run.
- The queries of a check really do have to add up, under every treatment of missing values and empty lists.
- A finding lists exactly the records that its check lost or repeated, with duplicates counted.
- A right answer is never marked. A mark's numbers are exact, unless the query has a loose field or a range on a text that can't be sorted by.
- A run only passes if some check matched some of the records and not others.

It's only tested that a run catches a wrong engine, and that it passes one that's loose or has its own order of texts as you declared. So are the choice of checks, the printing, and the definitions of `between`, `:one_of`, prefixes, substrings, `not`, `and` and `or` on which the proofs rest. The tests use a separately written engine, both as it is and with each of 30 planted bugs, 9 of them about lists. They give it stale indexes, wrong ranges and merged bounds too, and also use SQLite, without lists. [The proofs in detail](#the-proofs-in-detail) has the full account.

## How a wrong engine can pass
A pass is evidence about your engine and not a proof, since the checks are a random selection.

**A run may not reach the fault.** Asking for [more checks](#options) helps with these.
- The engine may be wrong about a value that was never searched for. The report doesn't say how many values those were.
- Most prefixes, substrings and ranges are chosen at random. So a run may miss a range index that has one record near its right place, among many values.
- On long texts, short substrings are seldom tried. An engine that found none under three characters failed on 17 of 20 seeds with texts of 200 characters, and on 3 with texts of 2,000.
- With more than about 10 list fields or 20 others, a default run ends before it has tried ranges at the ends of every field's values. With 100 sortable fields, it never tries the last fields' unfiltered orders. The report doesn't say so.
- One wrong value in one order's index is harder to catch the more fields there are. On the tests' four fields, a default run missed a wrong flag on 1 seed in 500, and a wrong text on 45, or on 149 if only one direction had it.
- A shortcut for one rare shape of filter, such as `p or not p`, is often missed.

**Some queries are never asked.** No `:one_of` is long, no drawn `between` on a number is reversed, and no number is beyond the data's range.

**Your schema may allow the wrong answer.**
- The engine may match too much on a loose field, so a stale index there can pass.
- On a text that's loose or can't be sorted by, ranges are never compared with the sample. There, ranges that all run backwards pass, and a range index that has one record in the wrong place often does. On a list of such texts, so can `>` run as `>=`, `<` run as `<=`, and a `between` with its bounds swapped.
- On a loose number, `<` and `>` aren't compared with the sample, and the other ranges may match too much. So on a list of those, `>` run as `>=` and `<` run as `<=` can pass too.

## Reference

### Describing your engine
A record is an id and its fields, which are `:int`, `:float`, `:text` or `:bool`, or [lists](#fields-that-hold-lists) of one of those. Leave out a field that's missing.

| `Schema.missing` | A condition on a missing field is |
|-|-|
| `:unknown` | unknown, and so is its negation, as in SQL |
| `:no_match` | false, so its negation is true |
| `:unequal` | false, except that `!=` is true, as in MongoDB |

Queries ask for an order only if you set `Schema.sorting`, to `:missing_lowest`, `:missing_highest`, `:missing_first` or `:missing_last`. A field's `lacks` lists what the engine can't do with it: `:ranges`, `:prefixes`, `:substrings` or `:sorting`.

Fields are expected to match exactly. Declare one loose if your engine is meant to match more than that, as when it ignores case or rounds: `Field { name: "title", kind: :text, is_loose: true }`. A field of any kind can be loose. A search on it then has to find at least the exact matches, and its other checks are as strict as before, so all of its conditions have to ignore case or round in the same way, and it still has to sort exactly unless it lacks `:sorting`. Don't declare it just to quiet a finding.

Texts are expected to sort by their bytes. **If a text field isn't loose and can be sorted by, its ranges go by bytes too,** and are looked up and marked as a number's are. So give `lacks: [:sorting]` to a field that has another collation, unless you declare no sorting at all. It needn't be loose if it matches exactly. A text field that's loose or can't be sorted by may have *its own order*, so its ranges are only compared with other queries.

### The queries
A `Query` has a `filter`, and may have an `order`, which is a field and a direction. Ties may come in any order.

| `Filter` | Matches |
|-|-|
| `:everything` | every record |
| `:field(name, :compare(operator, value))` | by `=`, `!=`, `<`, `<=`, `>` or `>=`, which is `operator.symbol` |
| `:field(name, :between(low, high))` | from `low` to `high`, including both |
| `:field(name, :one_of(values))` | any of the values |
| `:field(name, :starts_with(text))`, `:field(name, :contains(text))` | a prefix or a substring, with no wildcards |
| `:is_missing(name)` | records without the field. It's never unknown |
| `:negated(f)`, `:both(a, b)`, `:either(a, b)` | not, and, or |

A check asks for one of three relations between its whole and its parts:

- **Partition.** The records where a filter is true, false and unknown make up the whole. So do those where a field is at, below or above a value, or missing.
- **Containment.** `a or b` contains `a`, which contains `a and b`. A relaxed condition contains the original.
- **Equality.** The unfiltered query returns what was loaded, both unsorted and in each order. `:is_missing` returns the records that were loaded without the field. A filter agrees with its rewrites, which rewrite.stet lists, and finds the same records whether or not it's sorted.

All of a check's queries have its `order`, with one exception. `Check { law: :sorting(filter), order }` compares a sorted answer with an unsorted one, so its whole has none.

A *lookup* is a check that searches for a value, a range, a prefix or a substring. Its result has to equal the loaded records that meet it, or to contain them if the field is loose. You can run one by hand, as in `Check { law: :lookup("title", :starts_with("oak")) }.run(sample, engine)`. A range on a text that may have its own order can't be looked up, and nor can `!=`, `<` or `>` on a loose field, since the sample doesn't say what those should find. `check.is_supported(schema)` is false for them.

### Fields that hold lists
Give a field of any kind the shape `:list`, and say whether your engine counts an empty one as `:present` or as `:missing`. There's no default, since engines differ. A record's lists go in its `lists`, and its single values in its `fields`.

```stet
fn shirt(id: Str, price: Int, tags: List<Text>?) -> Record {
  var record = Record { id, fields: Map.of_pairs([("price", Value.int(price))]) }
  if tags is some(known) { record.lists["tags"] = known.map(tag => Value.text(tag)) }
  record
}

fn shirts() -> Sample {
  fields: List<Field> = [
    Field { name: "price", kind: :int },
    Field { name: "tags", kind: :text, shape: :list(empty: :present) },
  ]

  records = [shirt("a", 50, ["red", "retro"]), shirt("b", 70, []), shirt("c", 90, none)]
  Sample.new(Schema { fields, missing: :unknown }, records)
}
```

- A condition is true if at least one of the list's values meets it, and otherwise false. For `between`, one value has to lie within both bounds, but two conditions joined by `and` may be met by different values.
- The exception is `!=`, which is true if no value is equal.
- An empty list that counts as present is never unknown, and isn't missing. One that counts as missing is treated just as a missing field is.
- A record is due as often as it was loaded, however many of its values match.
- A list sorts by its least value when ascending, and its greatest when descending. An empty one sorts with the missing, however it's declared.
- A list field can be loose or lack features, as any other can.

Each different value in a field's lists is looked up, and ranges are looked up as they are on a single value. To catch an engine that merges two bounds into one range, have a record with two different values in its list.

A list can be both below and above a value, so **these checks aren't used on lists.** All of the others are.

| Check | What's true only of single values |
|-|-|
| `:complement` of `<`, `<=`, `>` or `>=` | `x < 1` is `not (x >= 1)` |
| `:split_comparison` of `<` or `>` | `x < 1` is `x <= 1 and x != 1` |
| `:split_comparison` of `!=` | `x != 1` is `x < 1 or x > 1` |
| `:split_between` | `x between 1 and 2` is `x >= 1 and x <= 2` |
| `:around_value`, in its usual form | `x = 1`, `x < 1`, `x > 1` and `x is missing` make up the whole |

Those rewrites leave such a condition as it is, even in a hand-made check. On a list, the parts of `:around_value` are `x = 1`, `x < 1 and x != 1`, `not (x <= 1) and not (x is missing)` and `x is missing`.

To ask what a filter makes of one record, call `filter.truth_under(record, schema)` or `selects_under`. `filter.truth(record, missing)` and `selects` can't know what an empty list counts as, so they panic on a record that has lists.

### Options
`verify` takes `Options` as its third argument.

| Option | Default | What it sets |
|-|-|-|
| `seed` | 0 | which checks are drawn. The same seed, sample and options give the same ones |
| `checks` | 1,000 | how many checks are drawn |
| `max_conditions` | 4 | the most conditions in a drawn filter |
| `max_findings` | 5 | how many findings end the run early |

A check makes up to five queries. With a plain scan as the engine, one took about 20 ms on 100,000 records, and 200 ms on a million.

To choose `checks`, it helps to know how a run spends them:
- A quarter look up the data's values, one at a time. The fields take turns, and one that has run out leaves its turns to the rest. To try every value, ask for four times as many checks as the fields have different values. A field with no values counts as having one.
- Another quarter try each field's `:is_missing` and then its two orders, which takes about 12 of the run's checks for each field.
- After those, that quarter tries the *edges*, in a shuffled order. They are each kind of range at a field's least or greatest value, two prefixes on a text, and on a list, two bounds that one record meets with different values. They take 28 of the run's checks for each field, 8 more for a text and 48 more for a list.
- All of the other checks are drawn at random.

### The report
`report.verdict()` gives the verdict. `report.tally` counts the checks that were `selective`, those that `matched_everything`, `matched_nothing` or `failed`, and the `repeats` of earlier ones. If your function fails, `verify` fails in the same way, and returns no report.

Each of `report.findings` has its reduced queries in `whole` and `parts`. Its `faults` list the records that are `missing`, `extra` or `repeated` and the ids that are `foreign`, and `misordered` has the results that were out of order.

Where an answer is compared with the sample itself, a record that the engine shouldn't have returned is extra. Where the engine's answers are compared with one another, a record is missing if one side lacks it, which may also mean that the other side shouldn't have it. The marks say which, where the sample can tell. `sample.scan(filter)` shows the right answer, and `finding.check.run(sample, engine)` runs the check again after a fix.

### Reading a mark
Each query of a finding that the engine answered wrongly is marked, and there may be several. A result that was read from the sample is never marked.

```
  part 1: price = 70 order by price ascending  (3 returned)  wrong: 1 too few, 2 too many, out of order
```

A mark prints only what applies. A program reads it as `finding.whole.mark` or `finding.parts[0].mark`, which is none if the query isn't marked.

| Printed | In a `Mark` | Means |
|-|-|-|
| too few | `too_few` | how many records the answer should have had, and lacked. Each absent copy counts |
| too many | `too_many` | how many of its ids shouldn't have been there. Each surplus copy counts, and so does an id that isn't in the sample, each time that it comes |
| out of order | `is_out_of_order` | that the finding lists this answer as out of order |

The numbers are about the whole answer, and not just the records that the finding lists. Marking asks the engine nothing more, and costs about one scan of the sample for each query of a check that fails.

**A loose field, or a range on a text that can't be sorted by, can leave a record open,** so that a right engine may return it or not. A mark doesn't count that choice, and so such a finding may have no marked query, though one of its answers is wrong.

| Condition | What's settled. Any other value is left open |
|-|-|
| a range on a text that's loose or can't be sorted by | a text that's equal to the bound, or to both bounds of `between` |
| any other `!=`, `<` or `>` on a loose field | a value that doesn't meet it exactly can't match |
| any other condition on a loose field | a value that meets it exactly has to match |

A missing field is never left open, and the rest of a filter or of a list may settle a record. Surplus copies, foreign ids and the order always count.

### The proofs in detail
These hold for every sample, every treatment of missing values and empty lists, and every engine, even one that answers differently each time. A right answer has the records that `Filter.truth_under` in filter.stet selects, so an engine that's loose or has its own order of texts may give answers that aren't right in this sense. rules.stet defines the terms that the claims use.

**The queries**
- Each of the six operators means what its symbol does, and a condition on a missing field follows the table above. So does one on an empty list that counts as missing.
- Any other list isn't missing, and a condition is true of it if one of its values meets that, or for `!=` if none is equal, and is otherwise false.
- A list sorts by its least value when ascending and its greatest when descending, and an empty one sorts with the missing.
- Reordering or repeating a list's values never changes whether a filter is true, false or unknown of the record, or which records it sorts before and after.
- Every rewrite leaves a filter true, false and unknown for just the same records, with lists of any length.
- Every check's filters really do partition, contain or equal one another. The parts of a true, false and unknown partition are just the whole's records of which the filter is true, false and unknown.
- `verify` only gives the engine queries that `Schema.supports` and `Schema.can_sort_by` allow.

**The sample**
- It's accepted just when the schema has fields with different names, every record fits them, and no two different records share an id. It then has each record as often as it was listed.
- `sample.scan` returns the right records.

**One check, by `Check.run`**
- It passes just when the results add up and are in any order that was asked for. Each id is then on both sides equally often, or for containment, no more often in the part, and each query has all of a record's copies or none.
- Otherwise the finding lists exactly the records that are missing, extra or repeated and the ids that are foreign, each once, with the right counts.
- The finding also lists each result that was out of order, with two records that really came the wrong way round. A check with no order is never reported as out of order.
- A check of `:is_missing` against the sample, or a lookup on a field that isn't declared loose, passes just when the engine's answer is right. Its finding calls a record extra just when the query returned it and it doesn't meet the query, and missing just when it meets the query and came less often than it was loaded. No other check calls a record extra.
- Any condition that the engine can run can be looked up, if its field isn't loose and it isn't a range on a text that can't be sorted by.
- A lookup on a loose field passes just when the answer has every record that meets it, and perhaps others of the sample's, each as often as it was loaded and in any order that was asked for.
- A pass is tallied by the records that its queries returned. It's `selective` only if its first part had some of the sample's records and lacked others.

**Marks**
- Each mark is worked out from the very ids that its query returned in that check, and a result from the sample has none. A check makes no more queries for them.
- If a query has no loose field and no range on a text that can't be sorted by, it's marked just when its answer isn't right, and the numbers are exactly how that differs from the right one.
- Any other query is marked just when its answer is out of order, has a foreign id or the wrong number of copies, or is wrong about a record that isn't [left open](#reading-a-mark). So a wrong answer may have no mark, or numbers that are too low. A right answer is never marked.
- The table of what's settled is safe: every engine that behaves as declared agrees on those values, however it matches loosely or orders the texts that may have their own order. That marks follow the table is only tested.
- A mark says out of order just when that answer was.

**A whole run, by `verify`**
- An engine whose answers are all right gets no findings.
- Each finding, once reduced, is the outcome of a check that was really run, and the engine's answer to one of its queries wasn't right. If any check fails, there's at least one finding.
- If a failure had missing, extra or repeated records before it was reduced, some finding lists at least one of them. Its other records, a wrong order or a foreign id may not be in the report, so run it again after each fix. `tally.failed` is the number of failures that were reduced.
- Reducing never makes a check larger, and stops only when each of the next smaller checks that it knows has passed, has none of those records at fault or is unsupported.
- `tally.selective` is never more than the number of selective passes. If there are no findings, it and the other two kinds of pass are counted exactly. The tally adds up to `checks`, unless the run reached `max_findings`.
- The verdict is `:passed` just when there are no findings and some check was selective, and `:failed` just when there's a finding.
- It ends, if the engine does. That's proved for an engine with no effects.

### Where the proofs stop
The claims rest on a few definitions that the code shares, so it's only tested that these say what this page does: what `between`, `:one_of`, prefixes and substrings ask of one value, what `not`, `and` and `or` mean, and the schema's account of `lacks` and of what can be looked up. The claims see the engine through `fetch` in check.stet. It's proved that this hands over queries and answers unchanged, for an engine with no effects, and only tested that nothing else calls the engine. They don't cover an engine that itself calls this package's checks.

These are only tested too:
- Which checks are drawn, how the fields share the lookups, that the checks' numbers stay in the data's range, and that their patterns aren't empty.
- That every rewrite which holds for a list is used on one, and which record and field a refused sample's error names.
- Which checks are skipped as repeats, that every failure goes to be reduced, which smaller checks reducing tries, that the report has the reduced form, and which failures are merged into one finding.
- That a whole run passes an engine with its own order of texts, or one that ignores case or rounds on a loose field, be it a list or not, and that declaring a field loose changes no other checks.
- Which records are left open by a loose field, or by a range on a text that can't be sorted by. So it's only tested that an engine isn't marked for being loose as declared, or for its own order of texts.
- That marks change nothing else in a report.
- That an engine's failure is passed on.
- That checking an order reads each record's list once, however often the record comes.
- Printing.

### What's checked at run time
No index can be out of range. `stet add` still reports these:
- **4 calls of `panic`.** `Filter.truth` panics on a record with lists, and none of the checks call it. `Check.run` panics on a hand-made check that the schema doesn't support. It's proved that `verify` never gives it one, and that a third can't be reached. The last would take 200 unusable draws in a row, which has a chance of under 1 in 10^24.
- **19 guards.** Nine are on counters, which would have to reach 2^56. Ten are on the depth of recursion over a filter, which only matters if it's nested thousands deep.
- **2 loops,** the reducer's. `stet prove` shows that they end, but `stet add` doesn't run that proof.
