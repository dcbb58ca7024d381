# Notes

## Open questions about the spec
1. Should rule 14 hold when the branches wait at more depths than there are probes? A depth that no probe has reached is guessed from its typical size, which can be far too high, and the owner asked to leave that guess alone. So the rule holds once each depth has had a probe, and `probe` sees to those first.

## Rules that must always hold
1. The estimated total is never below what I've already seen.
2. Once my walk ends, the total is exact: each node that I visited, under any top, counts once, and no probe counts.
3. My progress bar never moves backward.
4. It shows completion when my walk ends, and never before.
5. A probe never enters a branch that I've finished.
6. Probes never list more nodes than the budget that I gave them.
7. When I visit a branch that hasn't changed, each child that one of its finished probes went through still has a probe.
8. However long I probe, a branch keeps at most 256 probes and one more for each child.
9. Memory grows only with the depth and the most branches that wait at once, along with the probes that those keep. A hinted or watched branch may also take memory until it's finished and, if watched, collected.
10. If I hint each top as soon as I have it, all my hints are right, I skip nothing and no node weighs 0, every report gives the true total of the tops so far, up to rounding.
11. Each watched branch is handed over just once, only when it's finished, and with exactly the weight that I visited in it.
12. However wrong my hints are, none is ever counted as seen.
13. What I visit or hint under one top never changes a leftover or a watched weight under another.
14. When many branches of one shape wait, hundreds of probes that the package places give an estimate that averages out to their true size.
15. The spread is never below the size that's guessed for an uncovered branch with no finished probe.

## Other rules that a user would notice
- Each node has one weight, which is 1 unless the caller gives another. A survey measures nodes or weight, and not both at once.
- A budget counts the nodes that probes list. It's given to each call, and isn't saved up.
- `total` is a float, and is rounded up if no float holds the count, as can happen above 2^53. `exact_total()` gives it as an Int.
- For one branch, the spread is the standard deviation of its probes. For the whole walk, it's the standard error that the probes' disagreement gives the remaining size, or the largest guess that rule 15 names if that's more.
- `probe` gives the depths turns, whatever sizes it finds. About half of the turns are shared equally among the depths, and half by their numbers of branches. A depth with no probed branch gets as large a share as any could. Each depth's turn goes to its least tried branch, and at random among the untried.
- Only a waiting branch can need a probe. A partly walked branch is probed through the waiting branches inside it.
- A branch is only for the survey that it came from. Another survey takes it for its own branch with the same number and depth, if it has one.
- Probes and the walk must list children in the same order, since probes pass to children by position.
- A branch with no probe is guessed from all the uncovered probed branches at its depth, and not from its siblings first.
- An uncovered branch at a depth that nothing has explored is guessed to weigh 1, and is the neediest, and the next that `probe` starts on, until a probe has tried it.
- A skipped branch counts as an empty one when others at its depth are guessed without probes.
- A guess that rests on one probe, or on none, is taken to be off by its own size.
- An estimate that nothing at all is left has an infinite spread, unless probes have seen the whole of every waiting branch and found nothing. So hints of 0 have an infinite spread if probes found some weight there.
- "Nothing at all" means the whole estimate, hints included. If the uncovered branches are guessed to hold nothing but hints say that something is left, the spread is finite and the bar moves.
- The nodes that probes or visits meet in a covered branch count toward the typical shape of their depth, which is the guess where no uncovered branch has a probe.
- A probe that meets no fork has seen its whole branch, which isn't probed again. Earlier probes that saw something else there are dropped.
- When a branch is visited, its first 256 probes pass to its children. So does the first probe through any child that none of those went through. A probe that saw another number of children than the visit does is dropped, and doesn't count as having gone through one.
- If a branch's number of children changes between probes, a child's extra probe gives way to the next one through that child that sees another number. It's dropped once a probe finds that the child's position is gone.
- A probe that was cut short is dropped when its branch is visited.
- A probe whose listing fails is dropped, and its branch is tried less often each time that happens. A later probe may try the same node.
- Progress follows the estimate alone, and doesn't allow for a finite spread. It holds still while the spread is infinite, and moves only if the walk has seen more weight.
- Any waiting branch can be watched, and watching it again changes nothing. It's finished once it and all the branches found inside it are visited or skipped. Finished ones are collected in the order that they finished, inner before outer. Watching changes no estimate.
- A waiting branch with a hint counts as that size, whatever probes say. Once it's visited, its hint has a leftover.
- A visited node takes its weight from the nearest hint at or above it, and a new hint takes its size from the nearest one above it. A skip takes nothing, and nothing is given back.
- A leftover above 0 counts once for all the unhinted waiting branches whose nearest hint it is, or for nothing if there are none. At 0 or less it's used up: its branches are estimated and probed as usual, no outer hint stands for them, and hints inside it still count.
- A branch is covered if it has a hint or a leftover stands for it. It's then never the neediest, adds nothing to the spread, and is probed only if I choose it. It keeps its probes, and passes them to its children.
- A probe that was cut short waits while its branch is covered. It goes on if I choose that branch, or once the branch is uncovered.
- Hints are summed exactly, even beyond what an Int holds, and the sum is rounded only for a report.
- Watching or hinting a branch that isn't waiting fails with `:not_waiting`, even if it had a hint. A second hint for a waiting branch fails with `:already_hinted`, even if it's the same size. A refusal or a failed visit changes nothing.
- On average, no call slows with the number of hints and watches, or with how deeply they nest.
- An added top is a new waiting branch at the first top's depth, even if its node equals another's. It's estimated and chosen for probes as any branch at that depth is, and reports cover all the tops together.
- Once a report has shown completion, a new top is refused with `:already_complete`, and needs a new survey. If nothing waits but no report has said so yet, the top is accepted and the walk goes on.
- Adding a top lists nothing and counts nothing as seen. The branches that were waiting keep their probes, hints and watches.
- A top lies inside no other branch. No other top's hint or leftover stands for it, and a watch on another top doesn't wait for it.
- On average, adding, visiting or skipping a top takes no longer for how deep the other tops' walks have gone.
- The demo's probes read each folder once, and its walk reads it afresh. So a folder that changes in between can mislead an estimate, but not the count.
- The demo leaves out a report's probes while they've been handed over 100 subfolders for each entry that the walk has seen.
