import ./branch { Branch }
import ./findings { Findings }
import ./trail { Trail }

// Where covered branches wait. They're kept out of the levels, so that they're neither chosen for a
// probe nor used to guess others. Only those that probes have tried need an entry.
pub type Shelf {
  tried: Map<Branch, Findings> = Map(),
  counts: List<Size> = [],  // How many wait at each depth.
  doubtful: Size = 0,       // How many of them probes haven't shown to be empty.
}

pub fn Shelf.new() -> Shelf { Shelf {} }

pub fn Shelf.is_empty_at(self, depth: Size) -> Bool { depth >= @counts.size or @counts[depth] == 0 }

// Whether probes have seen the whole of every branch here, and found no weight.
pub fn Shelf.is_weightless(self) -> Bool { @doubtful == 0 }

pub fn Shelf.add(edit self, branch: Branch, take findings: Findings?) {
  @counts.grow_to(branch.depth + 1, 0)
  @counts[branch.depth] += 1
  if not (findings is some(found) and found.is_weightless()) { @doubtful += 1 }
  if take findings is some(found) { @tried[branch] = found }
}

// Removes a branch, and returns its findings if probes have tried it.
pub fn Shelf.remove(edit self, branch: Branch) -> Findings? {
  findings = @tried.swap_remove(branch)
  @counts[branch.depth] -= 1
  if not (findings is some(found) and found.is_weightless()) { @doubtful -= 1 }
  findings
}

// Records a probe of a branch. It has no trail if one of its listings failed.
pub fn Shelf.record(edit self, branch: Branch, take outcome: Trail?) {
  var findings = @remove(branch) else Findings()
  findings.record(outcome)
  @add(branch, findings)
}

pub fn Shelf.findings(self, branch: Branch) -> read Findings? { @tried.get(branch) }
