# Notes

## Rules that must always hold
1. The estimated total is never below what I've already seen.
2. Once my walk ends, the total is exact: each node that I visited, under any top, counts once, and no probe counts.
3. My progress bar never moves backward.
4. It shows completion when my walk ends, and never before.
5. A probe never enters a branch that I've finished.
6. Probes never list more nodes than the budget that I gave them.
7. When I visit a branch that hasn't changed, each child that one of its finished probes went through still has a probe.
8. However long I probe, a branch keeps at most 256 probes and one more for each child.
9. Memory grows only with the depth and the most branches that wait at once, along with the probes that those keep. A hinted or watched branch may also take memory until it's finished and, if watched, collected.
10. If I hint each top as soon as I have it, all my hints are right, I skip nothing and no node weighs 0, every report gives the true total of the tops so far, up to rounding.
11. Each watched branch is handed over just once, only when it's finished, and with exactly the weight that I visited in it.
12. However wrong my hints are, none is ever counted as seen.
13. What I visit or hint under one top never changes a leftover or a watched weight under another.
14. When many branches of one shape wait, hundreds of probes that the package places give an estimate that averages out to their true size. This holds once each depth where those branches wait has had a finished probe.
15. The spread is never below the size that's guessed for an uncovered branch with no finished probe.

## Other rules that a user would notice
- Where no uncovered branch at a depth has a probe, each is guessed from the typical shape of the nodes that visits and probes have met, even in covered branches. A skipped branch counts there as an empty one.
- An uncovered branch at a depth that nothing has explored is guessed to weigh 1, and makes the spread infinite. It's the neediest, and the next that `probe` starts on, until a probe has tried it.
- A guess that rests on one probe, or on none, is taken to be off by its own size. A report's spread is the standard error, or the largest single guess that rule 15 names if that's more.
- An estimate that nothing at all is left means the whole estimate, hints included. If the uncovered branches are guessed to hold nothing but hints say that something is left, the spread is finite.
- Progress follows the estimate alone, and doesn't allow for a finite spread. It holds still while the spread is infinite, and moves only if the walk has seen more weight.
- `probe` shares about half of its turns equally among the depths, and half by their numbers of branches. A depth with no probed branch gets as large a share as any could. Each depth's turn goes to its least tried branch, and at random among the untried. `probe_branch` uses no turn.
- A probe that meets no fork has seen its whole branch, which isn't probed again. Earlier probes that saw something else there are dropped.
- A probe whose listing fails is dropped, and a later one may try the same node.
- A probe that was cut short waits while its branch is covered. It goes on if I choose that branch, or once the branch is uncovered.
- No child inherits a probe that saw another number of children than the visit does. A child's extra probe (rule 8) gives way to the next one through that child that sees another number, and is dropped once a probe finds that the child's position is gone.
- Hints are summed exactly, even beyond what an Int holds, and the sum is rounded only for a report.
- The demo's probes read each folder once, so a folder that changes before its visit can mislead an estimate, but not the count. The demo leaves out a report's probes while they've been handed over 100 subfolders for each entry that the walk has seen.
