// Holds the waiting branches, and what probes have found in them. The uncovered ones are grouped by
// depth, so that one can be guessed from others like it. A branch drops out once it's visited, so
// nothing that has been counted is guessed as well.

import ./amount { Amount }
import ./branch { Branch }
import ./findings { Findings }
import ./hints { Hints }
import ./level { Level }
import ./profiles { Profiles }
import ./shelf { Shelf }
import ./trail { Step, Trail }
import ./turn_queue { TurnQueue }

// A branch waits on the shelf if the hints cover it, and otherwise in its level.
pub type Frontier {
  levels: List<Level> = [],  // One for each depth at which a branch has waited.
  profiles: Profiles = Profiles(),
  uncovered_count: Size = 0,  // How many branches the levels hold.
  pub readonly queue: TurnQueue = TurnQueue(),
  pub readonly hints: Hints = Hints(),
  pub readonly shelf: Shelf = Shelf(),
}

pub fn Frontier.new() -> Frontier { Frontier {} }

pub fn Frontier.add_top(edit self, top: Branch) {
  @add(top, none, is_covered: false)
  @close_empty_depths()
}

// Gives a hint to a waiting branch that has none. Returns the branches that this uncovers.
pub fn Frontier.hint(edit self, branch: Branch, size: Int) -> List<Branch> {
  if not @hints.covers(branch) {
    findings = @remove(branch, is_covered: false)
    @add(branch, findings, is_covered: true)
  }

  uncovered = @hints.add(branch, size)
  @uncover(uncovered)
  @close_empty_depths()
  uncovered
}

// Replaces a waiting branch with the children that the walk found in it, and hands its probes on
// to them. Returns the other branches that this uncovers.
pub fn Frontier.pass(
  edit self,
  branch: Branch,
  weight: Int,
  children: [Branch],
) -> ignorable List<Branch> {
  @profiles.add_visit(branch.depth, weight, children.size)

  // The hints know nothing of an uncovered branch, and cover none of its children.
  is_covered = @hints.covers(branch)
  var uncovered = List<Branch>()
  if is_covered {
    uncovered = @hints.pass(branch, weight, children)
    @uncover(uncovered)
  }

  for child in children { @add(child, none, is_covered and @hints.covers(child)) }
  if @remove(branch, is_covered) is some(findings) { @hand_on(findings, children) }
  @close_empty_depths()
  uncovered
}

inline fn Frontier.add(edit self, branch: Branch, take findings: Findings?, is_covered: Bool) {
  @profiles.open(branch.depth)
  while @levels.size <= branch.depth { @levels.push(Level()) }
  if is_covered {
    @shelf.add(branch, findings)
  } else {
    // A depth that gets its first branch joins the back of the queue. Otherwise the depths that a
    // walk keeps emptying and filling would take the turns of those that wait for it.
    if @levels[branch.depth].is_empty() { @queue.join(branch.depth) }
    @levels[branch.depth].add(branch, findings)
    @uncovered_count += 1
  }
}

// Returns the branch's findings if probes have tried it.
inline fn Frontier.remove(edit self, branch: Branch, is_covered: Bool) -> Findings? {
  if is_covered { return @shelf.remove(branch) }
  @uncovered_count -= 1
  @levels[branch.depth].remove(branch)
}

fn Frontier.uncover(edit self, branches: [Branch]) {
  for branch in branches {
    findings = @remove(branch, is_covered: true)
    @add(branch, findings, is_covered: false)
  }
}

fn Frontier.hand_on(edit self, take findings: Findings, children: [Branch]) {
  for trail in findings.into_trails() {
    (chosen, rest) = trail.below(children.size) else continue
    @record_outcome(children[chosen], rest)
  }
}

// Records that the package has chosen an uncovered branch for a probe.
pub fn Frontier.take_turn(edit self, branch: Branch) { @queue.take_turn(branch.depth) }

// Records a probe that went from a waiting branch to a leaf.
pub fn Frontier.record(edit self, branch: Branch, steps: [Step]) {
  @profiles.add_probe(branch.depth, steps)
  @record_outcome(branch, Trail(steps))
}

// Records a probe of a waiting branch that was lost, because a listing failed.
pub fn Frontier.record_failure(edit self, branch: Branch) { @record_outcome(branch, none) }

fn Frontier.record_outcome(edit self, branch: Branch, take outcome: Trail?) {
  if @hints.covers(branch) {
    @shelf.record(branch, outcome)
  } else {
    @levels[branch.depth].record(branch, outcome)
  }
}

// Returns none unless the branch is waiting, and probes have tried it.
pub fn Frontier.findings(self, branch: Branch) -> read Findings? {
  if @hints.covers(branch) { return @shelf.findings(branch) }
  (try @levels.get(branch.depth)).findings(branch)
}

// Uncovered branches at a depth that neither the walk nor a probe has explored could hold anything.
pub fn Frontier.unexplored_level(self) -> read Level? {
  level = try @levels.get(try @profiles.unexplored_depth())
  if level.is_empty() { none } else { level }
}

// Visits each level that has branches, with its depth and the typical size of a branch there.
// It goes up from the deepest, and stops once it has met all their branches.
pub fn Frontier.each_level(self, visit: fn(Size, Level, Amount)) {
  if @uncovered_count == 0 { return }
  var unmet = @uncovered_count
  @profiles.climb((depth, typical_size) => {
    level = @levels[depth]
    if not level.is_empty() { visit(depth, level, typical_size) }
    unmet -= level.size()
    unmet > 0
  })
}

// Closes the depths below the deepest waiting branch. A visit opens at most one, so on average this
// takes constant time. It's put off while the levels are empty, so that a walk's last visit needn't
// climb back to depth 0.
inline fn Frontier.close_empty_depths(edit self) {
  if @uncovered_count == 0 { return }
  while @is_empty_at(@profiles.open_count - 1) { @profiles.close_deepest() }
}

// Covered branches count too, since visiting one changes the profile at its depth.
fn Frontier.is_empty_at(self, depth: Size) -> Bool {
  @levels[depth].is_empty() and @shelf.is_empty_at(depth)
}
