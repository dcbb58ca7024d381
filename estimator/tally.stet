import ./amount { Amount }
import ./findings { Findings }
import ./sample { Sample }
import ./summary_list { Summary }

// Sums up some probed branches.
pub data Tally {
  sizes: Sample,         // Each branch's size is the mean of its probes.
  error: Amount = 0.0,   // The standard error of their sum, from the branches that can show theirs.
  unmeasured: Size = 0,  // How many can't.
}

pub fn Tally.new(findings: Findings) -> Tally {
  sizes = Sample.single(findings.estimates.mean)
  match findings.error() {
    some(error) => Tally { sizes, error }
    none => Tally { sizes, unmeasured: 1 }
  }
}

pub Tally is Summary {
  fn empty() -> Tally { Tally { sizes: Sample.empty() } }

  fn merged(self, other: Tally) -> Tally {
    Tally {
      sizes: @sizes.merged(other.sizes),
      error: @error.hypot(other.error),
      unmeasured: @unmeasured + other.unmeasured,
    }
  }
}
