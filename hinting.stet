// Hints, which say what size the caller expects of a branch. They're trusted over any probe.

part of treesize

// Counts a waiting branch as `size`, first node included, and stops probes from choosing it. Once
// it's visited, what's left of the hint stands for the unhinted branches inside it, until their
// weights and the hints directly inside it have used that up.
pub fn Survey.hint(edit self, branch: Branch, size: Weight) fails Refusal {
  claim fails Refusal.not_waiting == not (old self).is_waiting(branch)
  claim fails Refusal.already_hinted
    == ((old self).is_waiting(branch) and (old self).has_hint(branch))
  claim succeeds == ((old self).is_waiting(branch) and not (old self).has_hint(branch))
  claim if succeeds { @has_hint(branch) }
  claim if fails { identical(self, old self) }

  // However wrong a hint is, it's never counted as seen.
  claim @has_same_walk(old self)

  if not @is_waiting(branch) { fail :not_waiting }
  if @frontier.hints.has(branch) { fail :already_hinted }
  @descents.hold(branch)
  @descents.release(@frontier.hint(branch, size))
}

pub spec fn Survey.has_hint(self, branch: Branch) -> Bool { @frontier.hints.has(branch) }
