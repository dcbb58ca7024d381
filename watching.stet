// Watches, which learn the exact sizes of branches for a later walk.

part of treesize

// A watched branch that's finished, with its top node and the weight that was visited in it.
pub type Finished<Node: Owned> = watches.Finished<Node>

// Asks for a waiting branch to be handed over by `collect`, once it and all the branches found
// inside it are visited or skipped. Watching it again changes nothing.
pub fn Survey.watch(edit self, branch: Branch) fails Refusal {
  claim fails == not (old self).is_waiting(branch)
  claim if fails { fails Refusal.not_waiting and identical(self, old self) }

  // Estimates don't depend on the watches.
  claim identical(self, Survey { ..old self, watches: @watches })

  if not @is_waiting(branch) { fail :not_waiting }
  @watches.add(branch)
}

// Hands over the watched branches that have finished since the last call, in the order that they
// finished, inner before outer.
pub fn Survey.collect(edit self) -> List<Finished<Node>> {
  claim identical(self, Survey { ..old self, watches: @watches })

  @watches.collect()
}
