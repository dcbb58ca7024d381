// Finds the branch that another probe would tell the most about. That depends on the sizes that
// probes have found, so it's only advice for the caller, and turns.stet doesn't use it.

import ./branch { Branch }
import ./frontier { Frontier }

// Returns none if probes have seen the whole of every uncovered branch.
pub fn find_neediest(frontier: Frontier, random: u64) -> Branch? {
  if frontier.unexplored_level()?.draw_untried(random) is some(branch) { return branch }

  var greatest_need = 0.0, neediest: Branch? = none
  frontier.each_level((_, level, typical_size) => {
    need = level.need(typical_size)
    if need > greatest_need {
      (greatest_need, neediest) = (need, level.neediest(typical_size, random))
    }
  })

  neediest
}
