# Notes

## Open questions about the spec
- **Is the sample all that the engine holds?** We take it that it is. An id that isn't in the sample is reported as a fault.
- **What is tallied, a query or a group of related queries?** We tally each group, called a check, by its leading query. Counting queries one by one would let a check that shows nothing add to the evidence by its other queries.

## Rules that must always hold
1. An engine that answers correctly is never accused.
2. Every rewrite keeps a filter's meaning, under the treatment of missing values that I declared.
3. The true, false and unknown results of a filter together hold each record exactly once.
4. A record that goes missing or appears twice is reported, with duplicates counted.
5. Order matters only when the query asks for it.
6. Queries that match everything or nothing never count as evidence.
7. A reduced query is one that my engine really got wrong.
