# Reviews

## 2027-01-09, of 82c9285
**No bug found.**

### What I tried
All of it ran as built programs, and the library was added to a separate project as a user would add it.
- 100,000 random walks of known trees, against a plain record written from NOTES.md. They mixed up to five tops, skips, right and wrong hints, watches, cut-short probes, failing listings, and weights from 0 to 2^53. After each call I checked `seen`, `hinted`, the bar, the neediest branch, where probes went, their budget, what `collect` gave and, with right hints, the total. Nothing differed.
- A tree of 2^2001 nodes, and two hints of the largest Int. There was no panic or NaN.
- Times as the size doubles, for probed chains up to 100,000 deep, with and without a hint and a watch, and for a million probed and watched leaves, as tops and as children. All grew in step with the size, apart from 4 below.
- README.md's three examples, as printed.
- The demo, on a real folder of 50,083 entries, and on one with a link loop, a dangling link, a pipe, and names with a newline or a byte that isn't UTF-8. Both counts matched Python's. Given a missing folder, a plain file or folders nested 3,000 deep, it says what it skipped and exits with 1.

### For the owner to decide
None of these breaks a stated rule, and README.md or NOTES.md allows each. But they could hurt a user. Worst first:

1. **A walk that goes deep past dead ends is hugely overestimated.** Take a spine of 50 nodes that each have a leaf and then the rest of the spine, 101 nodes in all. Walk it with a stack, as README.md does, and probe as it advises: a budget of 100 first, and then 1 for every 10 visits (`random.new(1)`). With 50 seen and 51 left, the report is 8.8e12 ± 5.1e12 remaining, at 0.06%. With a spine of 5,000 and a first budget of 10,000, it's infinity halfway through, and 1.7e249 with 1,001 left. Backtracking searches can have this shape. The spread does warn, but "What to expect" doesn't mention guesses that are this far too high.
2. **A spread of 0 doesn't mean that the estimate is certain.** Start with a leaf, add another leaf as a top, probe both, and add a top of 2,097,151 nodes. The report is 3 ± 0 remaining, though nothing has looked at the new top. Likewise, take a top with a first child of 1,048,575 nodes and then 9,999 leaves, probed with 1,000 first and then 10 for every 100 visits. With 9,000 seen, it reports 1,001 ± 0 and 89.99%, when the walk is under 1% done. Should the spread be above 0 while an unprobed branch waits?
3. **The bar can stand still near its end for nearly all of a walk.** Visit 2,000 nodes of a 2,047-node tree, and add a top of 2,097,151. The bar stays at 97.70% with a million seen, which is under half. A hint of 1,000 for that large tree holds it at 99.90% in the same way. The other choice is to spread what's left of the bar over the remaining work, which wouldn't move it backward either.
4. **A waiting top makes reports slow in a very deep walk.** A chain of 100,000 nodes with a report after each visit takes 8 ms. With one unhinted top waiting meanwhile, it takes 14 s, and four times as long for each doubling of the depth. Hinting the added top avoids it. Folders are never that deep, but a search may be.
5. **A caller's mistake can give a wrong answer with no warning.** One survey accepted another's branch, and skipped its own top of the same number. And with random numbers whose low 11 bits are 0, as from a scaled float, a spine of 20 as in 1 (41 nodes) is reported as 3 ± 0.

### What's called proved
README.md said it was proved that a top is refused *just* when a report has shown completion. In a scratch copy, I made the walk's last visit or skip mark the bar complete, so that a top was refused with no report made. All 161 claims were still proved, and a test in tests/tops.tests caught it. The program is right, so README.md now calls that case only tested.

## 2027-01-09, second review, of 22ec39f
**Two bugs found.** This review looked at what the first left out: whether estimates and spreads are near a known answer, and what probes cost on real folders.

### Bugs, worst first
1. **`probe` gives an estimate that's far too low, with a small spread, for a tree of identical branches.**

   The input is a top with 1,000 projects, each of which holds a leaf and a folder of 100 leaves:

   ```stet
   fn list(node: Str) -> Listing<Text> {
     match node {
       "top" => Listing { children: List.filled(1000, "project") }
       "project" => Listing { children: ["leaf", "folder"] }
       "folder" => Listing { children: List.filled(100, "leaf") }
       else => Listing { children: [] }
     }
   }

   var survey = Survey<Text>.new("top"), rng = random.new(1)
   _ = survey.visit(root, node => list(node))
   survey.probe(10_000, node => list(node), () => rng.next())
   report = survey.report()
   ```

   The right total is 1 + 1,000 × 103 = 103,001, give or take a few spreads, since README.md calls the spread a standard error. **The program reports 61,810 ± 1,643, which is 25 spreads too low.**

   - It isn't chance. Seeds 1 to 100 are all more than three spreads too low, and average 59,033.
   - It isn't the rare huge branch that README.md warns of, or a guess for unprobed ones. Every project has a probe, and a probe finds the folder half of the time. Spend the same budget as `probe_branch(project, 10, …)` on each project, and the same seeds average 103,125 ± 1,646, with none three spreads out.
   - More probes can make it worse. Budgets of 2,500, 5,000 and 10,000 average 79,670, 70,293 and 59,033, while the spread shrinks. At 20,000 it's 81,269 ± 871. With only 10 leaves in each folder, a budget of 5,000 averages 9,802 ± 210 for 13,001 nodes.
   - It shows in a walk that's probed as README.md advises. Take 10,000 projects, a stack, a budget of 1,000 first, and then 10 and a report for every 100 visits. Halfway through, with 515,000 left, it reports 330,817 ± 4,404 remaining, and 59.78%. It's at least 14 spreads too low at each tenth of the walk, until the end.

2. **The demo takes minutes on a large folder that it can count in seconds.**

   The input is a folder of 1,000,000 empty files and two empty subfolders, as a mail spool or a cache might be. With one subfolder, the demo counts it in 4.5 s, and one more empty subfolder should add next to nothing. **It takes 224 s, and prints no progress until its last line.** The count is right.

   - With 300,000 files, it's 68 s in place of 1.6 s.
   - The large folder needn't be the top. Put one of 100,000 files and two subfolders beside a tree of 20,100 empty folders. The demo takes about 30 s, where Python's `os.walk` takes 0.6 s, and strace shows it opening the large folder 154 times.

### What else I tried
All of it ran as built programs, with the library added to a separate project. Nothing here went wrong, apart from what's listed below.
- Nodes that are optionals (including none), NaN, Bools, texts and frozen trees, each probed, watched and collected. A node of 10 MB slows no probe or report.
- Eight tasks sharing one survey, which list nodes elsewhere and hand them in out of order, with a top added partway. The total was exact, and the bar never moved backward or completed early.
- Even and random trees of 200,000 nodes, with 300 seeds for each budget, and with weights a billion times as large. I walked each depth first and breadth first, with and without probes, and with frequent and rare reports.
- The demo, while waiting folders were removed, or replaced by a file or by a link. It named all three, counted the rest exactly, and exited with 1. Also a top that's a link, ends in `/` or `/..`, or isn't UTF-8, and three real folders, whose counts matched Python's.

### For the owner to decide
1. **On uneven trees, the bar is usually far ahead.** README.md warns of it, but not of how common it is. In a tree of 200,000 nodes where each has a random earlier node as its parent, a depth-first walk that's probed as advised shows 81% when it's 20% done, and 91% at 40%. Breadth first, it shows 27% and 50%. Before the walk, a budget of 1,000 typically gives a tenth of the true size, and is over three spreads out for 251 of 300 seeds.
2. **One early report can use up most of the bar.** Take a top with a tree of 2,097,151 nodes and a leaf, make no probe, and visit the top and the leaf. The report is 1 ± 1 remaining, at 66.67%, and the bar still stands there with a million seen. Should the bar move on a guess that's as uncertain as its own size?
3. **Probes that are cut short can leave a low estimate that looks certain.** In bug 1's tree, give each project `probe_branch` with a budget of 2. Only the probes that meet a leaf first finish, and the total is 3,001 ± 0 for 103,001 nodes.
4. **Right hints go wrong where nodes weigh 0,** as NOTES.md's rule 10 allows, but empty folders weigh 0 in any scan by bytes. Hint a top 1 GB, and visit its 1,000 files of 1 MB before a folder of ten empty folders. The total jumps from 1 GB to 2 GB, and then falls back.
5. **A visit can take longer than README.md's 0.1 to 1 microsecond.** On a chain of 20,000 nodes that ends in a fork, it takes about 40 microseconds after 256 probes, against 0.14 with none.
