# Notes

## Open questions about the spec
- **Should a branch with no probe be guessed from its siblings first?** Today it's guessed from all the probed branches at its depth. The probes that visits hand down favor small families, so that sample isn't fair unless the walk is depth first. Take a top with 200 folders of one leaf each, and one folder of 1,000 branches of 1,023 nodes. With all 201 probed, 1,023,401 ± 0 remain, which is right. Once they're visited, the report says 31,112 ± 12,091. Grouping by parent mends that case, but takes more state and time, and on ten real and generated trees it helped some and hurt others.
- **Should the bar allow for the spread?** It follows the estimate alone whenever the spread is finite. On one real folder, the demo showed 85% with 14% seen. Adding the spread to what remains would hold it back somewhat, but make it lag on even trees.
- **May probes and the walk list children in different orders?** No. Probes pass to children by position, since nodes can't be compared. If a leaf and a branch of a million nodes swap places, that branch is reported as 1 ± 0, and isn't probed again. Allowing it would mean asking callers for a key for each node, or dropping a branch's probes when it's visited.
- **Should a probe that was cut short outlive the visit to its branch?** It doesn't, since it could go on into a finished branch if the tree has changed. So a breadth-first walk of 100 chains of 2,000 nodes stays at 0.00% until its last level, unless a call's budget is enough to reach a leaf.
- **Should a survey refuse another survey's branch?** It takes it for its own branch with the same number and depth, if it has one. Telling them apart would need an id from the caller, and `root` could no longer be a constant.
- **Should a finished deep branch go on costing time?** Each report, and each new probe, goes over every depth that has been reached. After one chain of 100,000, a million leaves take 40 s with the advised probes, in place of 1 s. Avoiding it would mean keeping each depth's estimate between calls.
- **How is the total exact above 2^53, where a float skips whole numbers?** `exact_total()` gives it as an Int. The field `total` stays a float, since estimates outgrow an Int and callers already use it, and is rounded up if no float holds the count. Making that field itself exact would mean changing its type, or refusing such weights.
- **What does a budget count?** Nodes that probes list, since a listing is what costs the caller time. It's given to each call, and isn't saved up.
- **"Nodes or weight": one, or both at once?** One. Each node has a weight, which is 1 unless the caller gives another.
- **What's "the spread among probes"?** For one branch, the standard deviation of its probes. For the whole walk, the standard error that the probes' disagreement gives the remaining size.
- **Which branches can need a probe?** Those that the walk has found and hasn't visited. A partly walked branch is probed through the waiting branches inside it.

## Rules that must always hold
1. The estimated total is never below what I've already seen.
2. Once my walk ends, the total is exact: each node that I visited counts once, and no probe counts.
3. My progress bar never moves backward.
4. It shows completion when my walk ends, and never before.
5. A probe never enters a branch that I've finished.
6. Probes never list more nodes than the budget that I gave them.

## Other rules that a user would notice
- A branch at a depth that nothing has explored is guessed to weigh 1, and is the neediest until a probe has tried it.
- A skipped branch counts as an empty one when others at its depth are guessed without probes.
- A guess that rests on one probe, or on none, is taken to be off by its own size.
- An estimate that nothing is left has an infinite spread, unless probes have seen the whole of every waiting branch.
- A probe that meets no fork has seen its whole branch, which isn't probed again. Earlier probes that saw something else there are dropped.
- When a branch is visited, its first 256 probes pass to its children. None do if its number of children has changed, and a probe that was cut short is dropped.
- A probe whose listing fails is dropped, and its branch is tried less often each time that happens. A later probe may try the same node.
- Progress holds still while the spread is infinite, and moves only if the walk has seen more weight.
