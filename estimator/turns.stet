// Decides where the probes go when the caller leaves that to the package. The depths take turns,
// and each gives its turn to the branch that has had the fewest tries.
//
// Nothing here may depend on the sizes that probes have found. If branches that looked large were
// probed more, their lucky guesses would be put right while the unlucky guesses of the others
// stood, and the estimate would be too low.

import ./amount { Amount }
import ./branch { Branch }
import ./frontier { Frontier }
import ./level { Level }

// Returns the branch for the next probe, or none if probes have seen every uncovered one whole. The
// turn goes to the depth that has waited longest for its share, or the shallowest of those.
pub fn next_in_turn(frontier: Frontier, random: u64) -> Branch? {
  if frontier.unexplored_level()?.draw_untried(random) is some(branch) { return branch }

  var depths = 0, branches = 0
  frontier.each_level((_, level, _) => {
    if level.reliability() > 0.0 { (depths, branches) = (depths + 1, branches + level.size()) }
  })

  if depths == 0 { return none }
  var longest_wait = 0.0, next: Branch? = none
  frontier.each_level((depth, level, _) => {
    wait = F64(frontier.queue.wait(depth)) * share(level, depths, branches)
    if wait >= longest_wait { (longest_wait, next) = (wait, level.least_tried(random)) }
  })

  next
}

// Half of the turns are shared equally among the depths, so that a crowd of leaves can't shut out a
// huge branch, and half by their numbers of branches. A depth with no probed branch gets as much as
// any could, since it's guessed from a typical size that may be far off.
fn share(level: Level, depths: Int, branches: Int) -> Amount {
  if level.probed_count() == 0 { return level.reliability() }
  level.reliability() * (0.5 / F64(depths) + 0.5 * F64(level.size()) / F64(branches))
}
