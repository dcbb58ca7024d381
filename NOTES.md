# Notes

## Open questions about the spec
None.

## Rules that must always hold
1. The estimated total is never below what I've already seen.
2. Once my walk ends, the total is exact: each node that I visited counts once, and no probe counts.
3. My progress bar never moves backward.
4. It shows completion when my walk ends, and never before.
5. A probe never enters a branch that I've finished.
6. Probes never list more nodes than the budget that I gave them.
7. When I visit a branch that hasn't changed, each child that one of its finished probes went through still has a probe.
8. However long I probe, a branch keeps at most 256 probes and one more for each child.
9. Memory grows only with the depth and the most branches that wait at once, along with the probes that those keep.

## Other rules that a user would notice
- Each node has one weight, which is 1 unless the caller gives another. A survey measures nodes or weight, and not both at once.
- A budget counts the nodes that probes list. It's given to each call, and isn't saved up.
- `total` is a float, and is rounded up if no float holds the count, as can happen above 2^53. `exact_total()` gives it as an Int.
- For one branch, the spread is the standard deviation of its probes. For the whole walk, it's the standard error that the probes' disagreement gives the remaining size.
- Only a waiting branch can need a probe. A partly walked branch is probed through the waiting branches inside it.
- A branch is only for the survey that it came from. Another survey takes it for its own branch with the same number and depth, if it has one.
- Probes and the walk must list children in the same order, since probes pass to children by position.
- A branch with no probe is guessed from all the probed branches at its depth, and not from its siblings first.
- A branch at a depth that nothing has explored is guessed to weigh 1, and is the neediest until a probe has tried it.
- A skipped branch counts as an empty one when others at its depth are guessed without probes.
- A guess that rests on one probe, or on none, is taken to be off by its own size.
- An estimate that nothing is left has an infinite spread, unless probes have seen the whole of every waiting branch.
- A probe that meets no fork has seen its whole branch, which isn't probed again. Earlier probes that saw something else there are dropped.
- When a branch is visited, its first 256 probes pass to its children. So does the first probe through any child that none of those went through. A probe that saw another number of children than the visit does is dropped, and doesn't count as having gone through one.
- If a branch's number of children changes between probes, a child's extra probe gives way to the next one through that child that sees another number. It's dropped once a probe finds that the child's position is gone.
- A probe that was cut short is dropped when its branch is visited.
- A probe whose listing fails is dropped, and its branch is tried less often each time that happens. A later probe may try the same node.
- Progress follows the estimate alone, and doesn't allow for a finite spread. It holds still while the spread is infinite, and moves only if the walk has seen more weight.
