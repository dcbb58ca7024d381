# Notes

## Open questions about the spec
- **What does a budget count?** Nodes that probes list, since a listing is what costs the caller time. It's given to each call, and isn't saved up.
- **"Nodes or weight": one, or both at once?** One. Each node has a weight, which is 1 unless the caller gives another.
- **What's "the spread among probes"?** For one branch, the standard deviation of its probes. For the whole walk, the standard error that the probes' disagreement gives the remaining size.
- **Which branches can need a probe?** Those that the walk has found and hasn't visited. A partly walked branch is probed through the waiting branches inside it.

## Rules that must always hold
1. The estimated total is never below what I've already seen.
2. Once my walk ends, the total is exact: each node that I visited counts once, and no probe counts.
3. My progress bar never moves backward.
4. It shows completion when my walk ends, and never before.
5. A probe never enters a branch that I've finished.
6. Probes never list more nodes than the budget that I gave them.
