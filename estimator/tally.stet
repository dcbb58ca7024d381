import ./amount { Amount }
import ./branch { Branch }
import ./findings { Findings }
import ./sample { Sample }
import ./summary_list { Summary }

// Sums up some probed branches.
pub data Tally {
  sizes: Sample,         // Each branch's size is the mean of its probes.
  error: Amount = 0.0,   // The standard error of their sum, from the branches that can show theirs.
  unmeasured: Size = 0,  // How many can't.
  neediest: Branch? = none,
  need: Amount = 0.0,  // That of the neediest.
}

pub fn Tally.new(branch: Branch, findings: Findings) -> Tally {
  var tally = Tally {
    sizes: Sample.single(findings.estimates.mean),
    neediest: branch,
    need: findings.need(),
  }

  if findings.error() is some(error) { tally.error = error } else { tally.unmeasured = 1 }
  tally
}

pub Tally is Summary {
  fn empty() -> Tally { Tally { sizes: Sample.empty() } }

  fn merged(self, other: Tally) -> Tally {
    Tally {
      sizes: @sizes.merged(other.sizes),
      error: @error.hypot(other.error),
      unmeasured: @unmeasured + other.unmeasured,
      neediest: if other.need > @need { other.neediest } else { @neediest },
      need: max(@need, other.need),
    }
  }
}
