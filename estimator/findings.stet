import ./sample { Sample }
import ./trail { Trail }

// What the probes of one branch found.
pub type Findings { pub readonly estimates: Sample, trails: List<Trail> = [] }

pub fn Findings.new() -> Findings { Findings { estimates: Sample.empty() } }

pub fn Findings.add(edit self, take trail: Trail) {
  @estimates = @estimates.merged(Sample.single(trail.estimate()))
  @trails.push(trail)
}

pub fn Findings.into_trails(take self) -> List<Trail> { @trails }
