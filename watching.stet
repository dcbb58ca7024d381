// Watches, which learn the exact sizes of branches for a later walk.

part of treesize

// A watched branch that's finished, with its first node and the weight that was visited in it.
pub type Finished<Node: Owned> = watches.Finished<Node>

// Asks for a waiting branch to be handed over by `collect`, once it and all the branches found
// inside it are visited or skipped. Watching it again changes nothing.
pub fn Survey.watch(edit self, branch: Branch) fails Refusal {
  claim fails == not (old self).is_waiting(branch)
  claim if fails { fails Refusal.not_waiting and identical(self, old self) }

  // Estimates don't depend on the watches.
  claim identical(self, Survey { ..old self, watches: @watches })

  if not @is_waiting(branch) { fail :not_waiting }
  @watches.add(branch)
}

// Hands over the watched branches that have finished since the last call, in the order that they
// finished, inner before outer.
pub fn Survey.collect(edit self) -> List<Finished<Node>> {
  claim identical(self, Survey { ..old self, watches: @watches })

  // A branch stops being watched just when it's handed over, which is after the walk has passed it.
  claim every branch: Branch {
    result.any(done => done.branch == branch)
      == ((old self).is_watched(branch) and not @is_watched(branch))
  }

  claim every at, done in result {
    @has_passed(done.branch) and result[..at].all(earlier => earlier.branch != done.branch)
  }

  @watches.collect()
}

// Whether a branch has been watched, and not yet collected.
pub spec fn Survey.is_watched(self, branch: Branch) -> Bool { @watches.has(branch) }
