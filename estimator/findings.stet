import ./amount { Amount }
import ./sample { Sample }
import ./trail { Trail }

// What the probes of one branch found.
pub type Findings {
  pub readonly estimates: Sample,
  pub readonly is_exact: Bool = false,
  trails: List<Trail> = [],
}

pub fn Findings.new() -> Findings { Findings { estimates: Sample.empty() } }

pub fn Findings.add(edit self, take trail: Trail) {
  @estimates = @estimates.merged(Sample.single(trail.estimate()))
  @is_exact = trail.is_exact()
  @trails.push(trail)
}

// The standard error of the probes' mean, or none if there are too few to show it.
pub fn Findings.error(self) -> Amount? {
  if @is_exact { return 0.0 }
  if @estimates.count < 2 { return none }
  @estimates.deviation() / F64(@estimates.count).sqrt()
}

pub fn Findings.into_trails(take self) -> List<Trail> { @trails }
