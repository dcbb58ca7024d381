import ./amount { Amount }
import ./sample { Sample }
import ./trail { Trail }

// Every probe counts in its branch's estimate, but only this many are kept for the branch's
// children, or hours of probing would fill the memory.
const max_trails = 256

// What the probes of one branch found.
pub type Findings {
  pub readonly estimates: Sample,
  pub readonly is_exact: Bool = false,
  trails: List<Trail> = [],
}

pub fn Findings.new() -> Findings { Findings { estimates: Sample.empty() } }

pub fn Findings.add(edit self, take trail: Trail) {
  // Earlier probes can only differ from one that saw the whole branch if the tree has changed. It
  // won't be probed again, so they'd spoil an estimate that's reported as certain.
  if trail.is_exact() and not (@is_exact and @estimates.mean == trail.estimate()) {
    self = Findings()
  }

  @estimates = @estimates.merged(Sample.single(trail.estimate()))
  @is_exact = trail.is_exact()
  if @trails.size < max_trails { @trails.push(trail) }
}

// The standard error of the probes' mean, or none if there are too few to show it.
pub fn Findings.error(self) -> Amount? {
  if @is_exact { return 0.0 }
  if @estimates.count < 2 { return none }
  @estimates.deviation() / F64(@estimates.count).sqrt()
}

// How much another probe would help. It falls faster with each probe than the error does, because a
// branch that has looked small may hide most of the tree, and has to get its turn.
pub fn Findings.need(self) -> Amount {
  count = F64(@estimates.count)
  if @is_exact { 0.0 } else { doubt(@estimates) / (count * (count + 1.0)) }
}

// How far off one of some estimates may be. Their mean counts too, since estimates that agree may
// all have missed something, and the 1 keeps a branch in the running where they found no weight at
// all.
pub fn doubt(estimates: Sample) -> Amount { 1.0 + estimates.mean + estimates.deviation() }

pub fn Findings.into_trails(take self) -> List<Trail> { @trails }
