# Reviews

## 2027-01-09, of 82c9285
**No bug found.**

### What I tried
All of it ran as built programs, and the library was added to a separate project as a user would add it.
- 100,000 random walks of known trees, against a plain record written from NOTES.md. They mixed up to five tops, skips, right and wrong hints, watches, cut-short probes, failing listings, and weights from 0 to 2^53. After each call I checked `seen`, `hinted`, the bar, the neediest branch, where probes went, their budget, what `collect` gave and, with right hints, the total. Nothing differed.
- A tree of 2^2001 nodes, and two hints of the largest Int. There was no panic or NaN.
- Times as the size doubles, for probed chains up to 100,000 deep, with and without a hint and a watch, and for a million probed and watched leaves, as tops and as children. All grew in step with the size, apart from 4 below.
- README.md's three examples, as printed.
- The demo, on a real folder of 50,083 entries, and on one with a link loop, a dangling link, a pipe, and names with a newline or a byte that isn't UTF-8. Both counts matched Python's. Given a missing folder, a plain file or folders nested 3,000 deep, it says what it skipped and exits with 1.

### For the owner to decide
None of these breaks a stated rule, and README.md or NOTES.md allows each. But they could hurt a user. Worst first:

1. **A walk that goes deep past dead ends is hugely overestimated.** Take a spine of 50 nodes that each have a leaf and then the rest of the spine, 101 nodes in all. Walk it with a stack, as README.md does, and probe as it advises: a budget of 100 first, and then 1 for every 10 visits (`random.new(1)`). With 50 seen and 51 left, the report is 8.8e12 ± 5.1e12 remaining, at 0.06%. With a spine of 5,000 and a first budget of 10,000, it's infinity halfway through, and 1.7e249 with 1,001 left. Backtracking searches can have this shape. The spread does warn, but "What to expect" doesn't mention guesses that are this far too high.
2. **A spread of 0 doesn't mean that the estimate is certain.** Start with a leaf, add another leaf as a top, probe both, and add a top of 2,097,151 nodes. The report is 3 ± 0 remaining, though nothing has looked at the new top. Likewise, take a top with a first child of 1,048,575 nodes and then 9,999 leaves, probed with 1,000 first and then 10 for every 100 visits. With 9,000 seen, it reports 1,001 ± 0 and 89.99%, when the walk is under 1% done. Should the spread be above 0 while an unprobed branch waits?
3. **The bar can stand still near its end for nearly all of a walk.** Visit 2,000 nodes of a 2,047-node tree, and add a top of 2,097,151. The bar stays at 97.70% with a million seen, which is under half. A hint of 1,000 for that large tree holds it at 99.90% in the same way. The other choice is to spread what's left of the bar over the remaining work, which wouldn't move it backward either.
4. **A waiting top makes reports slow in a very deep walk.** A chain of 100,000 nodes with a report after each visit takes 8 ms. With one unhinted top waiting meanwhile, it takes 14 s, and four times as long for each doubling of the depth. Hinting the added top avoids it. Folders are never that deep, but a search may be.
5. **A caller's mistake can give a wrong answer with no warning.** One survey accepted another's branch, and skipped its own top of the same number. And with random numbers whose low 11 bits are 0, as from a scaled float, a spine of 20 as in 1 (41 nodes) is reported as 3 ± 0.

### What's called proved
README.md said it was proved that a top is refused *just* when a report has shown completion. In a scratch copy, I made the walk's last visit or skip mark the bar complete, so that a top was refused with no report made. All 161 claims were still proved, and a test in tests/tops.tests caught it. The program is right, so README.md now calls that case only tested.
