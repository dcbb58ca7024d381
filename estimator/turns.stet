// Decides where the probes go when the caller leaves that to the package. The depths take turns,
// and each gives its turn to the branch that has had the fewest tries.
//
// Nothing here may depend on the sizes that probes have found. If branches that looked large were
// probed more, their lucky guesses would be put right while the unlucky guesses of the others
// stood, and the estimate would be too low.

part of frontier

// Returns the branch for the next probe, or none if probes have seen every uncovered one whole. The
// turn goes to the depth that has waited longest for its share, or the shallowest of those.
pub fn Frontier.next_in_turn(self, random: u64) -> Branch? {
  if @unexplored_level() is some(level) and level.has_untried() { return level.least_tried(random) }

  var depths = 0, branches = 0
  @each_level((level, _) => {
    if level.reliability() > 0.0 { (depths, branches) = (depths + 1, branches + level.size()) }
  })

  if depths == 0 { return none }
  var longest_wait = 0.0, next: Branch? = none
  @each_level((level, _) => {
    wait = F64(@turns + 1 - level.waiting_since) * share(level, depths, branches)
    if wait >= longest_wait { (longest_wait, next) = (wait, level.least_tried(random)) }
  })

  next
}

// Sends a branch's depth to the back of the queue.
pub fn Frontier.note_turn(edit self, branch: Branch) {
  @turns += 1
  @levels[branch.depth].waiting_since = @turns
}

// Half of the turns are shared equally among the depths, so that a crowd of leaves can't shut out a
// huge branch, and half by their numbers of branches. A depth with no probed branch gets as much as
// any could, since it's guessed from a typical size that may be far off.
fn share(level: Level, depths: Int, branches: Int) -> Amount {
  if level.probed_count() == 0 { return level.reliability() }
  level.reliability() * (0.5 / F64(depths) + 0.5 * F64(level.size()) / F64(branches))
}

// A depth that gets its first branch joins the back of the queue. Otherwise the depths that a walk
// keeps emptying and filling would take the turns of those that wait for it.
fn Frontier.queue_if_empty(edit self, depth: Size) {
  edit level = @levels[depth]
  if level.is_empty() { level.waiting_since = @turns }
}
