// Hints, which say what size the caller expects of a branch. They're trusted over any probe.

part of treesize

// Counts a waiting branch as `size`, top node included, and stops probes from choosing it.
pub fn Survey.hint(edit self, branch: Branch, size: Weight) fails Refusal {
  claim fails Refusal.not_waiting == not (old self).is_waiting(branch)
  claim if fails { identical(self, old self) }

  // However wrong a hint is, it's never counted as seen.
  claim @has_same_walk(old self)

  if not @is_waiting(branch) { fail :not_waiting }
  if @frontier.hints.has(branch) { fail :already_hinted }
  @frontier.hint(branch, size)
  @descents.hold(branch)
}
