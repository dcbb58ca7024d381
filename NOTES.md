# Notes

## Open questions about the spec
- **How is the total exact above 2^53, where a float skips whole numbers?** `exact_total()` gives it as an Int. The field `total` stays a float, since estimates outgrow an Int and callers already use it, and is rounded up if no float holds the count. Making that field itself exact would mean changing its type, or refusing such weights.
- **What does a budget count?** Nodes that probes list, since a listing is what costs the caller time. It's given to each call, and isn't saved up.
- **"Nodes or weight": one, or both at once?** One. Each node has a weight, which is 1 unless the caller gives another.
- **What's "the spread among probes"?** For one branch, the standard deviation of its probes. For the whole walk, the standard error that the probes' disagreement gives the remaining size.
- **Which branches can need a probe?** Those that the walk has found and hasn't visited. A partly walked branch is probed through the waiting branches inside it.

## Rules that must always hold
1. The estimated total is never below what I've already seen.
2. Once my walk ends, the total is exact: each node that I visited counts once, and no probe counts.
3. My progress bar never moves backward.
4. It shows completion when my walk ends, and never before.
5. A probe never enters a branch that I've finished.
6. Probes never list more nodes than the budget that I gave them.

## Other rules that a user would notice
- A branch at a depth that nothing has explored is guessed to weigh 1, and is the neediest until a probe has tried it.
- A skipped branch counts as an empty one when others at its depth are guessed without probes.
- A guess that rests on one probe, or on none, is taken to be off by its own size.
- An estimate that nothing is left has an infinite spread, unless probes have seen the whole of every waiting branch.
- A probe that meets no fork has seen its whole branch, which isn't probed again. Earlier probes that saw something else there are dropped.
- When a branch is visited, its first 256 probes pass to its children. None do if its number of children has changed, and a probe that was cut short is dropped.
- A probe whose listing fails is dropped, and its branch is tried less often each time that happens. A later probe may try the same node.
- Progress holds still while the spread is infinite, and moves only if the walk has seen more weight.
