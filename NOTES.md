# Notes

## Open questions about the spec
None.

## Rules that must always hold
1. An engine that answers correctly, by what I declared, is never accused.
2. Every rewrite keeps a filter's meaning, under the treatment of missing values that I declared.
3. The true, false and unknown results of a filter together hold each record exactly once.
4. A record that goes missing or appears twice is reported, with duplicates counted.
5. Order matters only when the query asks for it.
6. Queries that match everything or nothing never count as evidence.
7. A reduced query is one that my engine really got wrong.
8. A record that's called extra was really returned by that query, and doesn't meet it.
9. Unless I declared the field loose, a lookup passes only if it returns just the loaded records that meet it, each as often as it was loaded.
10. Reordering or repeating the values in a list never changes which records a query should return, how often, or in what order.
11. An engine that answers correctly about lists, by what I declared, is never accused.
12. Every rewrite keeps a filter's meaning, and the true, false and unknown results hold each record exactly once, for lists of any length, under every treatment of missing values and empty lists.
13. A mark's numbers are exact, with duplicates counted, for any query with no loose field, unless it has a range on a text that can't be sorted by. They're about the very answer that the finding was made from.
14. Marking asks the engine nothing more. Each seed gives the same queries, verdict, tally and findings as it would without marks.
15. Asking for an order can't change which records match.
16. If a text field isn't loose and can be sorted by, its ranges go by bytes, as its sorting does.
17. An engine's right answers, by what I declared, are never marked.

## Other rules
- The sample is all that the engine holds, and any other id is a fault.
- The tally counts checks, and not their separate queries.
- A record may be listed in the sample more than once, and a query must then return all of its copies or none. If one returns only some, the record is reported as missing, even when another part has the rest, unless it's extra. Two different records can't share an id.
- A sample is refused if its schema has no fields or names one twice, or if a record has an undeclared field, a single value for a list, a list for a single value, or a value that's of the wrong kind, a NaN or an infinity, in a list or not. An empty sample is accepted, and a correct engine's run on it is inconclusive.
- A field holds one value, or a list of values of one kind. Lists of lists and nested objects aren't supported.
- The copies of a record have to be loaded alike. Two with the same id are different records, and are refused, if a list's order or repeats differ, or if one has an empty list that the other leaves out.
- -0.0 and 0.0 are the same value.
- A record that both sides of a check repeat is still reported. An extra record that comes more often than it was loaded is also reported as repeated.
- The seed sets the order in which the fields take their turns at lookups, so a run with fewer lookups than fields doesn't always leave out the same ones.
- A check's queries all have its order, except that the whole of `:sorting` has none.
- A check is a repeat, and isn't run, if an earlier one made the same queries with the same sorting, and expected the same relation of them.
- A check matched nothing if its first part is empty. It matched everything if it's a partition whose first part is the whole, or another check whose whole is the entire sample.
- The engine is never given an empty list of values, an empty prefix or substring, a range on a Bool, or a number outside the range that the field has in the data. A field with no values, because it's missing or empty everywhere, is asked about 0, "a" or false.
- Reducing drops conditions, choices and the order. It doesn't change values or remove records. A reduced query may show only some of the records that the larger one did. Failures that reduce to the same check are one finding, unless the later one is all about other records. The queries that reducing makes aren't tallied.
- If the engine's function fails, `verify` fails in the same way, and returns no report.
- Running a hand-made `Check` that the schema doesn't support, such as one with a NaN, is the caller's mistake, and panics.
- A printed record has its single values and then its lists. Each list is as it was loaded, in square brackets, even if it's empty and counts as missing.
- A printed query quotes a field's name if it has anything but ASCII letters, digits, `_` and `.`.
- On a loose field, a lookup that returns only some copies of a record that doesn't meet it reports that record as missing, since nothing is extra there.
- A printed finding lists three records of each kind, and says how many more there are.
- If a check asks the same query twice, each answer has its own mark, or none.
- An answer with some copies of a record that's left open has too few, by the rest of them.
- Each of a filter's conditions is left open separately, so `a or not a` leaves a record open if `a` does.
