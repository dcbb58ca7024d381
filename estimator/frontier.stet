// Estimates what a walk has left, which is all that's in its waiting branches. They're grouped by
// depth, so that one can be guessed from others like it. A branch drops out once it's visited, so
// nothing that has been counted is guessed as well. One that hints cover isn't guessed at all.

part turns

import ./amount { Amount }
import ./branch { Branch }
import ./findings { Findings }
import ./hints { Hints }
import ./level { Level }
import ./profile { Profile }
import ./shelf { Shelf }
import ./trail { Step, Trail }

// A size, the part of it that rests on hints, and its standard error.
pub data Estimate { size: Amount = 0.0, hinted: Amount = 0.0, error: Amount = 0.0 }

// Each list has an item for every depth that has been reached. Branches wait only at depths less
// than `end`. From there on, only a probe can change a profile, so the typical sizes are saved.
pub type Frontier {
  levels: List<Level> = [],
  profiles: List<Profile> = [],
  saved_sizes: List<Amount> = [],  // Up to date from `end` on.
  end: Size = 0,
  uncovered_count: Size = 0,  // How many branches the levels hold.
  turns: Int = 0,             // How many probes the package has placed.
  pub readonly hints: Hints = Hints(),
  shelf: Shelf = Shelf(),  // A branch waits here if the hints cover it, and otherwise in its level.
}

pub fn Frontier.new() -> Frontier { Frontier {} }

pub fn Frontier.add_top(edit self, top: Branch) {
  @add(top, none, is_covered: false)
  @drop_empty_end()
}

// Gives a hint to a waiting branch that has none. Returns the branches that this uncovers.
pub fn Frontier.hint(edit self, branch: Branch, size: Int) -> List<Branch> {
  if not @hints.covers(branch) {
    findings = @remove(branch, is_covered: false)
    @add(branch, findings, is_covered: true)
  }

  uncovered = @hints.add(branch, size)
  @uncover(uncovered)
  @drop_empty_end()
  uncovered
}

// Replaces a waiting branch with the children that the walk found in it, and hands its probes on
// to them. Returns the other branches that this uncovers.
pub fn Frontier.advance(
  edit self,
  branch: Branch,
  weight: Int,
  children: [Branch],
) -> ignorable List<Branch> {
  @profiles[branch.depth].add(weight, children.size)

  // The hints know nothing of an uncovered branch, and cover none of its children.
  is_covered = @hints.covers(branch)
  uncovered = if is_covered { @hints.pass(branch, weight, children) } else { [] }
  @uncover(uncovered)
  for child in children { @add(child, none, is_covered and @hints.covers(child)) }
  if @remove(branch, is_covered) is some(findings) { @hand_on(findings, children) }
  @drop_empty_end()
  uncovered
}

inline fn Frontier.add(edit self, branch: Branch, take findings: Findings?, is_covered: Bool) {
  @reach(branch.depth)
  if is_covered {
    @shelf.add(branch, findings)
  } else {
    @queue_if_empty(branch.depth)
    @levels[branch.depth].add(branch, findings)
    @uncovered_count += 1
  }

  @end = max(@end, branch.depth + 1)
}

// Returns the branch's findings if probes have tried it.
inline fn Frontier.remove(edit self, branch: Branch, is_covered: Bool) -> Findings? {
  if is_covered { return @shelf.remove(branch) }
  @uncovered_count -= 1
  @levels[branch.depth].remove(branch)
}

inline fn Frontier.uncover(edit self, branches: [Branch]) {
  for branch in branches {
    findings = @remove(branch, is_covered: true)
    @add(branch, findings, is_covered: false)
  }
}

fn Frontier.hand_on(edit self, take findings: Findings, children: [Branch]) {
  for trail in findings.into_trails() {
    (chosen, rest) = trail.below(children.size) else continue
    @record_outcome(children[chosen], rest)
  }
}

// Records a probe that went from a waiting branch to a leaf.
pub fn Frontier.record(edit self, branch: Branch, steps: [Step]) {
  for down, step in steps {
    @reach(branch.depth + down)
    @profiles[branch.depth + down].add(step.weight, step.child_count)
  }

  for depth in reverse @end..branch.depth + steps.size { @save_size(depth) }
  @record_outcome(branch, Trail(steps))
}

// Records a probe of a waiting branch that was lost, because a listing failed.
pub fn Frontier.record_failure(edit self, branch: Branch) { @record_outcome(branch, none) }

fn Frontier.record_outcome(edit self, branch: Branch, take outcome: Trail?) {
  if @hints.covers(branch) {
    @shelf.record(branch, outcome)
  } else {
    @levels[branch.depth].record(branch, outcome)
  }
}

// Returns none unless the branch is waiting, and probes have tried it.
pub fn Frontier.findings(self, branch: Branch) -> read Findings? {
  if @hints.covers(branch) { return @shelf.findings(branch) }
  (try @levels.get(branch.depth)).findings(branch)
}

pub fn Frontier.remaining(self) -> Estimate {
  var estimate = Estimate {}, largest_guess: Amount = 0.0
  @each_level((level, typical_size) => {
    estimate.size += level.remaining(typical_size)
    estimate.error = estimate.error.hypot(level.error(typical_size))
    largest_guess = max(largest_guess, level.guess(typical_size))
  })

  // However well the probed branches agree, one that no probe has seen may be unlike them.
  estimate.error = max(estimate.error, largest_guess)
  estimate.hinted = F64(@hints.total)
  estimate.size += estimate.hinted

  // Errors are scaled by the sizes found so far, so a guess of nothing would pass for certain.
  is_empty_guess = estimate.size == 0.0 and (@neediest(0) is not none or not @shelf.is_weightless())
  if is_empty_guess or @unexplored_level() is not none { estimate.error = F64.infinity() }
  estimate
}

pub fn Frontier.neediest(self, random: u64) -> Branch? {
  if @unexplored_level() is some(level) and level.has_untried() {
    return level.neediest(F64.infinity(), random)
  }

  var greatest_need = 0.0, neediest: Branch? = none
  @each_level((level, typical_size) => {
    need = level.need(typical_size)
    if need > greatest_need {
      (greatest_need, neediest) = (need, level.neediest(typical_size, random))
    }
  })

  neediest
}

// Uncovered branches at a depth that neither the walk nor a probe has explored could hold anything.
fn Frontier.unexplored_level(self) -> read Level? {
  level = try @levels.last()
  if (try @profiles.last()).is_empty() and not level.is_empty() { level } else { none }
}

// Visits each level that has branches, with the size that the profiles suggest for one of them.
// It goes up from the deepest, and stops once it has met all their branches.
fn Frontier.each_level(self, visit: fn(Level, Amount)) {
  if @uncovered_count == 0 { return }
  var typical_size = @saved_size(@end), unmet = @uncovered_count
  for depth in reverse 0..@end {
    level = @levels[depth]
    typical_size = @profiles[depth].typical_size(typical_size)
    if level.is_empty() { continue }
    visit(level, typical_size)
    unmet -= level.size()
    if unmet == 0 { return }
  }
}

// A visit extends the waiting depths by at most one, so on average this takes constant time. It's
// put off while the levels are empty, so that a walk's last visit needn't climb back to the top.
fn Frontier.drop_empty_end(edit self) {
  if @uncovered_count == 0 { return }
  while @is_empty_at(@end - 1) {
    @end -= 1
    @save_size(@end)
  }
}

// Covered branches count too, since visiting one changes the profile at its depth.
fn Frontier.is_empty_at(self, depth: Size) -> Bool {
  @levels[depth].is_empty() and @shelf.is_empty_at(depth)
}

// The size that's saved for the next depth has to be up to date.
fn Frontier.save_size(edit self, depth: Size) {
  @saved_sizes[depth] = @profiles[depth].typical_size(@saved_size(depth + 1))
}

// There's nothing below the last depth.
fn Frontier.saved_size(self, depth: Size) -> Amount {
  if depth == @saved_sizes.size { 0.0 } else { @saved_sizes[depth] }
}

fn Frontier.reach(edit self, depth: Size) {
  while @levels.size <= depth {
    @levels.push(Level())
    @profiles.push(Profile())
    @saved_sizes.push(0.0)
  }
}
