# Reviews

## 2027-01-08, of fbf1d07
I read all of the code and its claims, and called the package from another project, in optimized builds.

These showed nothing wrong:
- README.md's example, which prints the finding and the mark that it shows.
- 3,000 random schemas and samples, with lists, copies, `lacks`, every treatment of missing values, every sorting, the extreme numbers and seeds, and odd names and texts. The tests' engine was never accused, be it exact, loose or with its own order of texts.
- The same samples with spoiled answers. None of 24,063 answers was marked by more than it differed from the engine's right one, and with no loose or text field each mark was exact.
- A sample of 2,000 records with 1,000 fields each, which loaded in 3 s and ran in 3 s.

### Bugs
**1. An engine passes though its range queries keep dropping a record.**
- Input: one `:int` field, `price`, with `missing: :no_match`, and records r0 to r199, where rN's price is 10 × N. The engine's range index has a stale entry: `<`, `<=`, `>`, `>=` and `between` treat r7's price as 1805 and not 70. Its other conditions are right, and so are `not`, `and` and `or`. So `price < 100` lacks r7, and `price > 1000` has it. The options are the defaults.
- Right answer: `:failed`, naming r7. SPEC.md is about an index that drops rows unnoticed, and the sample settles every range on a number. Neither of the ways of passing that README.md gave applies, since the field isn't loose and all 200 values were looked up.
- What it did: `:passed` on 19 of seeds 0 to 19. On seed 0, 456 of the engine's 2,054 answers were wrong, and the report counted 703 selective checks. With 1,000 records, a stale price of 9005 and 4,000 checks, 13 of the 20 seeds passed. With each price held as a list of one, the same engine failed on every seed, at both sizes.

**2. A sorted answer that repeats a record with a long list takes minutes to check.**
- Input: one field, `sizes`, a list of `:int`, with `sorting: :missing_last`, and one record, a, whose list is 0 to 99,999. That's as long as the list in test/large_lists.stet. The engine returns a record once for each value that matches, which is one of the tests' planted bugs. Run `Check { law: :lookup("sizes", :compare(:at_least, :int(0))), order: Order { field: "sizes", direction: :ascending } }`, so that it returns a 100,000 times.
- Right answer: the finding, in well under a second. The same check with no order takes 4 ms.
- What it did: it gave the right finding after 274 s. A list of 50,000 took 68 s, and one of 25,000 took 17 s. `verify` meets this with the default options: on 100 records, one of which had 100,000 values, seeds 0 and 2 took 302 s and 381 s, of which the engine had under 5 s. With no sorting declared, they took 0.14 s.

### Gaps for the owner to decide
README.md, NOTES.md or a claim names each of these.
- **Ranges on texts get no mark, or too low a one.** I loaded ash, birch, cedar, elm, fir and oak, and declared sorting, which is by bytes. With an engine that returns nothing for a lone `<`, none of the 50 findings on seeds 0 to 9 had a marked query. With one that returns nothing for a lone `<=`, `name <= "elm"` printed `(0 returned)  wrong: 1 too few`, beside four missing records. The ticket and NOTES.md's rule 13 ask for exact numbers, and the line doesn't show that this one is only a floor. This is NOTES.md's open question.
- **Ranges on texts can be backwards.** On that sample, an engine that swaps `<` with `>`, `<=` with `>=` and the ends of `between` passed on all ten seeds, though it sorts by bytes.
- **A lost record hides a wrong order or a foreign id.** On the tests' 40 animals, an engine that ignores the order gets five findings about that. If it also loses r7, the report has one finding, about r7, on each of ten seeds, and nothing of the order. A deleted id in `is missing` vanishes in the same way. The verdict is still `:failed`, and the second fault shows once the first is mended.
- **A report doesn't say how many values were never looked up.** With 10,000 serial numbers and one of them stored wrongly, the default run passed on nine seeds of ten.
- **A stale index passes on a loose field.** With the animals' `tame` declared loose, an engine that lists r7 as both true and false passed on all ten seeds.

## 2027-01-08, of d596026
The code is the same as in the review above, so its two bugs are still there. I looked for kinds of answer that no check pins down, and at the cost of a run in which many checks fail. I called the package from another project, in optimized builds.

These showed nothing wrong:
- Six engines that drop, repeat or invent records, on 20 seeds each. No report printed the same finding twice.
- A hand-made filter nested 5,000 deep, which took 0.2 s to check and print, and a run with `max_conditions: 2000`, which took 13 s.
- Ten texts of 100 KB each, in words or as one repeated letter, which took under 3 s. At 1 MB each they took under 40 s.
- SQLite with a stale flag in a covering index, which failed on each of four seeds.

### Bugs
**1. An engine passes though its sorted queries drop a record that its unsorted ones find.**
- Input: the fields `price`, an `:int`, and `in_stock`, a `:bool`, with `sorting: :missing_last`, and records r0 to r39. rN's price is 10 × N, and is missing if 10 divides N. It's in stock if N is odd, and that's missing if 9 divides N. The engine answers each query that's ordered by `price` from an index which has its own copy of the fields, and there r7's `in_stock` is false. Its other queries are right. So `in_stock = true` has r7, and `in_stock = true order by price ascending` doesn't.
- Right answer: `:failed`, naming r7. SPEC.md is about indexes and shortcuts that drop rows unnoticed, and asking for an order can't change which records match. None of README.md's ways of passing applies, since no field is loose, every value was looked up, and the condition is a plain `=`. Run by hand with that order, the lookup fails and marks `1 too few`.
- What it did: `:passed` on all of seeds 0 to 19, under each treatment of missing values, and also with 100,000 checks. With `:unknown` and seed 0, 72 of the engine's 2,279 answers were wrong, and the report counted 654 selective checks. It passed in the same way with every flag in the index inverted. With a stale `:int` in place of the flag it passed on all 20 seeds, and with a stale `:text` on none.

**2. On a list of texts, an engine passes though it runs every `>` as `>=`, or its `between` finds nothing.**
- Input: one field, `days`, a list of `:text` that isn't loose, with `empty: :present` and `sorting: :missing_last`. In records r0 to r19, rN holds two days of March 2026, N + 1 and N + 4, as in `["2026-03-01", "2026-03-04"]`. One more record lacks the field. I tried three engines, each with one slip wherever the condition occurs: `>` is run as `>=`, `<` is run as `<=`, or the bounds of `between` are swapped.
- Right answer: `:failed` for each. `days > "2026-03-23"` should find nothing, and the first engine returns r19. No order of texts puts a text above itself, and README.md's table calls that case settled. The third engine finds nothing for `days between "2026-03-01" and "2026-03-23"`, though its own `>=` and `<=` find every record that has the field. README.md says that ranges on texts are only compared with other queries, and that they may all run backwards. These engines aren't right in any order, and their own answers show it.
- What it did: each was `:passed` on all of seeds 0 to 19, under each treatment of missing values, and also with 100,000 checks. With `:unknown` and seed 0, they got 79, 62 and 125 of 2,165 answers wrong. With one text in each record, or with lists of numbers, all three failed on every seed.

### Gaps for the owner to decide
README.md names the first two. The third isn't named, but is only a few times slower than a run that passes.
- **On long texts, an engine that can't find short substrings mostly passes.** Mine found nothing for a substring of one or two characters, as a trigram index may. With 40 records and one other field, it passed on none of 20 seeds when the texts had 20 characters, on 2 when they had 200, on 16 at 2,000 and on 19 at 20,000. README.md says that a run may miss "the few that it gets wrong", and this engine gets every such search wrong.
- **On a wide schema, the last fields' sorted listings are left out, whatever the seed.** With 100 sortable fields and the default options, an engine that drops r7 from the unfiltered listing by the last field passed on all 20 seeds. One that ignores the order by that field passed on 6. With 50 fields, both always failed. README.md gives the cost of 12 checks a field, but the report doesn't say that some were never run.
- **An engine that caps its results is slow to report.** With 100,000 records of 30 fields, and answers cut off at 10,000 ids, the default run took 302 s, of which the engine had 76 s. Its 301 failures all became one finding, about the unfiltered query. With no cap it took 92 s, of which the engine had 75 s.
