import ./amount { Amount }
import ./branch { Branch }
import ./findings { Findings }
import ./sample { Sample }
import ./summary_list { Summary }

// The branch that scores highest, of some branches.
pub data Leader { branch: Branch? = none, score: Amount = 0.0 }

fn Leader.or_higher(self, other: Leader) -> Leader {
  if other.score > @score { other } else { self }
}

// What turns go by, for some branches that no probe has seen whole. None of it depends on a size.
pub data Tries {
  least_tried: Branch? = none,
  fewest: Amount = F64.infinity(),  // How many tries that one has had.
  reliability: Amount = 0.0,        // The greatest of theirs.
}

fn Tries.merged(self, other: Tries) -> Tries {
  least = if other.fewest < @fewest { other } else { self }
  Tries { ..least, reliability: max(@reliability, other.reliability) }
}

// Sums up some branches that probes have tried.
pub data Tally {
  sizes: Sample,  // Of those with an estimate. Each one's size is the mean of its probes.
  error: Amount = 0.0,  // The standard error of their sum, from the branches that can show theirs.
  unmeasured: Size = 0,  // How many can't.
  neediest: Leader = Leader {},  // Of those with an estimate, by need.
  to_retry: Leader = Leader {},  // Of those whose probes have all failed, by urgency.
  tries: Tries = Tries {},
}

pub fn Tally.new(branch: Branch, findings: Findings) -> Tally {
  var tally = Tally.empty()
  if findings.has_estimate() {
    tally.sizes = Sample.single(findings.estimates.mean)
    tally.neediest = Leader { branch, score: findings.need() }
  } else {
    tally.to_retry = Leader { branch, score: findings.urgency() }
  }

  if not findings.is_exact {
    tally.tries = Tries {
      least_tried: branch,
      fewest: findings.tries(),
      reliability: findings.reliability(),
    }
  }

  if findings.error() is some(error) { tally.error = error } else { tally.unmeasured = 1 }
  tally
}

pub Tally is Summary {
  fn empty() -> Tally { Tally { sizes: Sample.empty() } }

  fn merged(self, other: Tally) -> Tally {
    Tally {
      sizes: @sizes.merged(other.sizes),
      error: @error.hypot(other.error),
      unmeasured: @unmeasured + other.unmeasured,
      neediest: @neediest.or_higher(other.neediest),
      to_retry: @to_retry.or_higher(other.to_retry),
      tries: @tries.merged(other.tries),
    }
  }
}
