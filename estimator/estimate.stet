// Adds up what a walk has left, which is all that's in its waiting branches. The uncovered ones are
// guessed depth by depth, and the hints stand for the rest.

import ./amount { Amount }
import ./frontier { Frontier }
import ./neediest { find_neediest }

// A size, the part of it that rests on hints, and its standard error.
pub data Estimate { size: Amount = 0.0, hinted: Amount = 0.0, error: Amount = 0.0 }

pub fn estimate_remaining(frontier: Frontier) -> Estimate {
  var estimate = Estimate {}, largest_guess: Amount = 0.0
  frontier.each_level((_, level, typical_size) => {
    estimate.size += level.remaining(typical_size)
    estimate.error = estimate.error.hypot(level.error(typical_size))
    largest_guess = max(largest_guess, level.guess(typical_size))
  })

  // However well the probed branches agree, one that no probe has seen may be unlike them.
  estimate.error = max(estimate.error, largest_guess)
  estimate.hinted = F64(frontier.hints.total)
  estimate.size += estimate.hinted

  // Errors are scaled by the sizes found so far, so a guess of nothing would pass for certain.
  is_empty_guess = estimate.size == 0.0 and not is_surely_empty(frontier)
  if is_empty_guess or frontier.unexplored_level() is not none { estimate.error = F64.infinity() }
  estimate
}

// Whether probes bear out an estimate that nothing is left.
fn is_surely_empty(frontier: Frontier) -> Bool {
  find_neediest(frontier, 0) is none and frontier.shelf.is_weightless()
}
