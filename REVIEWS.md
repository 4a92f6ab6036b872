# Reviews

## 2027-01-08, of fbf1d07
I read all of the code and its claims, and called the package from another project, in optimized builds.

These showed nothing wrong:
- README.md's example, which prints the finding and the mark that it shows.
- 3,000 random schemas and samples, with lists, copies, `lacks`, every treatment of missing values, every sorting, the extreme numbers and seeds, and odd names and texts. The tests' engine was never accused, be it exact, loose or with its own order of texts.
- The same samples with spoiled answers. None of 24,063 answers was marked by more than it differed from the engine's right one, and with no loose or text field each mark was exact.
- A sample of 2,000 records with 1,000 fields each, which loaded in 3 s and ran in 3 s.

### Bugs
**1. An engine passes though its range queries keep dropping a record.**
- Input: one `:int` field, `price`, with `missing: :no_match`, and records r0 to r199, where rN's price is 10 × N. The engine's range index has a stale entry: `<`, `<=`, `>`, `>=` and `between` treat r7's price as 1805 and not 70. Its other conditions are right, and so are `not`, `and` and `or`. So `price < 100` lacks r7, and `price > 1000` has it. The options are the defaults.
- Right answer: `:failed`, naming r7. SPEC.md is about an index that drops rows unnoticed, and the sample settles every range on a number. Neither of the ways of passing that README.md gave applies, since the field isn't loose and all 200 values were looked up.
- What it did: `:passed` on 19 of seeds 0 to 19. On seed 0, 456 of the engine's 2,054 answers were wrong, and the report counted 703 selective checks. With 1,000 records, a stale price of 9005 and 4,000 checks, 13 of the 20 seeds passed. With each price held as a list of one, the same engine failed on every seed, at both sizes.

**2. A sorted answer that repeats a record with a long list takes minutes to check.**
- Input: one field, `sizes`, a list of `:int`, with `sorting: :missing_last`, and one record, a, whose list is 0 to 99,999. That's as long as the list in test/large_lists.stet. The engine returns a record once for each value that matches, which is one of the tests' planted bugs. Run `Check { law: :lookup("sizes", :compare(:at_least, :int(0))), order: Order { field: "sizes", direction: :ascending } }`, so that it returns a 100,000 times.
- Right answer: the finding, in well under a second. The same check with no order takes 4 ms.
- What it did: it gave the right finding after 274 s. A list of 50,000 took 68 s, and one of 25,000 took 17 s. `verify` meets this with the default options: on 100 records, one of which had 100,000 values, seeds 0 and 2 took 302 s and 381 s, of which the engine had under 5 s. With no sorting declared, they took 0.14 s.

### Gaps for the owner to decide
README.md, NOTES.md or a claim names each of these.
- **Ranges on texts get no mark, or too low a one.** I loaded ash, birch, cedar, elm, fir and oak, and declared sorting, which is by bytes. With an engine that returns nothing for a lone `<`, none of the 50 findings on seeds 0 to 9 had a marked query. With one that returns nothing for a lone `<=`, `name <= "elm"` printed `(0 returned)  wrong: 1 too few`, beside four missing records. The ticket and NOTES.md's rule 13 ask for exact numbers, and the line doesn't show that this one is only a floor. This is NOTES.md's open question.
- **Ranges on texts can be backwards.** On that sample, an engine that swaps `<` with `>`, `<=` with `>=` and the ends of `between` passed on all ten seeds, though it sorts by bytes.
- **A lost record hides a wrong order or a foreign id.** On the tests' 40 animals, an engine that ignores the order gets five findings about that. If it also loses r7, the report has one finding, about r7, on each of ten seeds, and nothing of the order. A deleted id in `is missing` vanishes in the same way. The verdict is still `:failed`, and the second fault shows once the first is mended.
- **A report doesn't say how many values were never looked up.** With 10,000 serial numbers and one of them stored wrongly, the default run passed on nine seeds of ten.
- **A stale index passes on a loose field.** With the animals' `tame` declared loose, an engine that lists r7 as both true and false passed on all ten seeds.
