# Notes

## Open questions about the spec
None.

## Rules that must always hold
1. An engine that answers correctly by what I declared, about lists or single values, is never accused. An answer that's right by what I declared is never marked.
2. Every rewrite keeps a filter's meaning, and a filter's true, false and unknown results together hold each record exactly once. Both are so for lists of any length, under every treatment of missing values and empty lists.
3. A record that goes missing or appears twice is reported, with duplicates counted.
4. Order matters only when the query asks for it, and asking for it can't change which records match.
5. Queries that match everything or nothing never count as evidence.
6. A reduced query is one that my engine really got wrong.
7. A record that's called extra was really returned by that query, and doesn't meet it.
8. Unless I declared the field loose, a lookup passes only if it returns just the loaded records that meet it, each as often as it was loaded.
9. Reordering or repeating the values in a list never changes which records a query should return, how often, or in what order.
10. If a text field isn't loose and can be sorted by, its ranges go by bytes, as its sorting does.
11. A mark's numbers are exact, with duplicates counted, for any query with no loose field, unless it has a range on a text that can't be sorted by. They're about the very answer that the finding was made from, and marking asks the engine nothing more.

## Other rules
The sample:
- A record doesn't fit the schema if it has an undeclared field, a single value for a list, a list for a single value, or a value that's of the wrong kind, a NaN or an infinity, in a list or not.
- The copies of a record have to be loaded alike. Two with the same id are different records, and are refused, if a list's order or repeats differ, or if one has an empty list that the other leaves out.
- -0.0 and 0.0 are the same value.
- An empty sample is accepted, and a correct engine's run on it is inconclusive.

The checks:
- The engine is never given an empty list of values, an empty prefix or substring, a range on a Bool or a NaN. A field with no values, because it's missing or empty everywhere, is asked about 0, "a" or false.
- The seed sets the order in which the fields take their turns at lookups, so a run with fewer lookups than fields doesn't always leave out the same ones.
- A check is a repeat, and isn't run, if an earlier one made the same queries with the same sorting, and expected the same relation of them.
- A check matched nothing if its first part is empty. It matched everything if it's a partition whose first part is the whole, or another check whose whole is the entire sample.

Findings:
- If a query returns only some of a record's copies, the record is reported as missing unless it's extra, even when another part has the rest. Nothing is extra on a loose field, so there it's missing even if it doesn't meet the lookup.
- A record that both sides of a check repeat is still reported. An extra record that comes more often than it was loaded is also reported as repeated.
- Reducing drops conditions, choices and the order. It doesn't change values or remove records. A reduced query may show only some of the records that the larger one did. Failures that reduce to the same check are one finding, unless the later one is all about other records. The queries that reducing makes aren't tallied.

Marks:
- If a check asks the same query twice, each answer has its own mark, or none.
- An answer with some copies of a record that's left open has too few, by the rest of them.
- Each of a filter's conditions is left open separately, so `a or not a` leaves a record open if `a` does.

Printing:
- A printed record has its single values and then its lists. Each list is as it was loaded, in square brackets, even if it's empty and counts as missing.
- A printed query quotes a field's name if it has anything but ASCII letters, digits, `_` and `.`.
- A printed finding lists three records of each kind, and says how many more there are, if any.
