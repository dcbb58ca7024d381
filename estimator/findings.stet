import ./sample { Sample }
import ./trail { Trail }

// What the probes of one branch found.
pub type Findings { pub readonly estimates: Sample }

pub fn Findings.new() -> Findings { Findings { estimates: Sample.empty() } }

pub fn Findings.add(edit self, trail: Trail) {
  @estimates = @estimates.merged(Sample.single(trail.estimate()))
}
