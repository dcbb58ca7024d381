import ./amount { Amount }
import ./kept_trails { KeptTrails }
import ./sample { Sample }
import ./trail { Trail }

// What the probes of one branch found.
pub type Findings {
  pub readonly estimates: Sample,
  pub readonly is_exact: Bool = false,
  failures: Size = 0,  // How many probes were lost to a listing that failed.
  trails: KeptTrails = KeptTrails(),
}

pub fn Findings.new() -> Findings { Findings { estimates: Sample.empty() } }

pub fn Findings.add(edit self, take trail: Trail) {
  // Earlier probes can only differ from one that saw the whole branch if the tree has changed. It
  // won't be probed again, so they'd spoil an estimate that's reported as certain.
  if trail.is_exact() and not (@is_exact and @estimates.mean == trail.estimate()) {
    self = Findings()
  }

  @estimates = @estimates.merged(Sample.single(trail.estimate()))
  @is_exact = trail.is_exact()
  @trails.add(trail)
}

// Records a probe. It has no trail if one of its listings failed.
pub fn Findings.record(edit self, take outcome: Trail?) {
  match take outcome {
    some(trail) => @add(trail)
    none => @failures += 1
  }
}

// Whether any probe has reached a leaf.
pub fn Findings.has_estimate(self) -> Bool { @estimates.count > 0 }

// Whether a probe has seen the whole branch, and found no weight in it.
pub fn Findings.is_weightless(self) -> Bool { @is_exact and @estimates.mean == 0.0 }

// The standard error of the probes' mean, or none if there are too few to show it.
pub fn Findings.error(self) -> Amount? {
  if @is_exact { return 0.0 }
  if @estimates.count < 2 { return none }
  @estimates.deviation() / F64(@estimates.count).sqrt()
}

// How much another probe would help.
pub fn Findings.need(self) -> Amount {
  if @is_exact { 0.0 } else { doubt(@estimates) * @urgency() }
}

// The share of its doubt that a branch's need is. It falls faster with each probe than the error
// does, because a branch that has looked small may still hide most of the tree.
pub fn Findings.urgency(self) -> Amount { 1.0 / (@tries() * (@tries() + 1.0)) }

// The share of its turns that a branch is still worth. It's 1 until a probe fails, and then falls
// with the share of the tries that were failures.
pub fn Findings.reliability(self) -> Amount { F64(@estimates.count + 1) / (@tries() + 1.0) }

// Failed probes count too, or a branch that can't be listed would take every turn. They're squared,
// since each one also ends a call and leaves its budget unspent.
pub fn Findings.tries(self) -> Amount { F64(@estimates.count) + F64(@failures).powi(2) }

// How far off one of some estimates may be. Their mean counts too, since estimates that agree may
// all have missed something, and the 1 keeps a branch in the running where they found no weight at
// all.
pub fn doubt(estimates: Sample) -> Amount { 1.0 + estimates.mean + estimates.deviation() }

pub fn Findings.into_trails(take self) -> List<Trail> { @trails.into_list() }
