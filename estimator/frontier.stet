// Estimates what a walk has left, which is all that's in its waiting branches. They're grouped by
// depth, so that one can be guessed from others like it. A branch drops out once it's visited, so
// nothing that has been counted is guessed as well.

import ./amount { Amount }
import ./branch { Branch }
import ./findings { Findings }
import ./level { Level }
import ./profile { Profile }
import ./trail { Step, Trail }

// A size and its standard error.
pub data Estimate { size: Amount = 0.0, error: Amount = 0.0 }

// Each list has an item for every depth that has been reached. Branches wait only at the depths in
// `start..end`. Below those, only a probe can change a profile, so the typical sizes are saved.
pub type Frontier {
  levels: List<Level> = [],
  profiles: List<Profile> = [],
  saved_sizes: List<Amount> = [],  // Up to date from `end` on.
  start: Size = 0,
  end: Size = 0,
}

pub fn Frontier.new() -> Frontier { Frontier {} }

pub fn Frontier.add(edit self, branch: Branch) {
  @reach(branch.depth)
  @levels[branch.depth].add(branch)
  @end = max(@end, branch.depth + 1)
}

// Replaces a waiting branch with the children that the walk found in it, and hands its probes on
// to them.
pub fn Frontier.advance(edit self, branch: Branch, weight: Int, children: [Branch]) {
  @profiles[branch.depth].add(weight, children.size)
  for child in children { @add(child) }
  trails = @levels[branch.depth].remove(branch)
  for trail in take trails {
    (chosen, rest) = trail.below(children.size) else continue
    @levels[branch.depth + 1].record(children[chosen], rest)
  }

  @drop_empty_ends()
}

// Records a probe that went from a waiting branch to a leaf.
pub fn Frontier.record(edit self, branch: Branch, steps: [Step]) {
  for down, step in steps {
    @reach(branch.depth + down)
    @profiles[branch.depth + down].add(step.weight, step.child_count)
  }

  for depth in reverse @end..branch.depth + steps.size { @save_size(depth) }
  @levels[branch.depth].record(branch, Trail(steps))
}

// Records a probe of a waiting branch that was lost, because a listing failed.
pub fn Frontier.record_failure(edit self, branch: Branch) {
  @levels[branch.depth].record(branch, none)
}

pub fn Frontier.findings(self, branch: Branch) -> read Findings? {
  (try @levels.get(branch.depth)).findings(branch)
}

pub fn Frontier.remaining(self) -> Estimate {
  var estimate = Estimate {}
  @each_level((level, typical_size) => {
    estimate.size += level.remaining(typical_size)
    estimate.error = estimate.error.hypot(level.error(typical_size))
  })

  // Errors are scaled by the sizes found so far, so a guess of nothing would pass for certain.
  is_empty_guess = estimate.size == 0.0 and @neediest(0) is not none
  if is_empty_guess or @unexplored_level() is not none { estimate.error = F64.infinity() }
  estimate
}

pub fn Frontier.neediest(self, random: u64) -> Branch? {
  if @unexplored_level() is some(level) and level.has_untried() {
    return level.neediest(F64.infinity(), random)
  }

  var greatest_need = 0.0, neediest: Branch? = none
  @each_level((level, typical_size) => {
    need = level.need(typical_size)
    if need > greatest_need {
      (greatest_need, neediest) = (need, level.neediest(typical_size, random))
    }
  })

  neediest
}

// Branches at a depth that neither the walk nor a probe has explored could hold anything.
fn Frontier.unexplored_level(self) -> read Level? {
  if (try @profiles.last()).is_empty() { @levels.last() } else { none }
}

// Visits each level that has branches, with the size that the profiles suggest for one of them.
fn Frontier.each_level(self, visit: fn(Level, Amount)) {
  var typical_size = @saved_size(@end)
  for depth in reverse @start..@end {
    level = @levels[depth]
    typical_size = @profiles[depth].typical_size(typical_size)
    if not level.is_empty() { visit(level, typical_size) }
  }
}

// A visit extends the waiting depths by at most one, so on average this takes constant time.
fn Frontier.drop_empty_ends(edit self) {
  while @start < @end and @levels[@start].is_empty() { @start += 1 }
  while @start < @end and @levels[@end - 1].is_empty() {
    @end -= 1
    @save_size(@end)
  }
}

// The size that's saved for the next depth has to be up to date.
fn Frontier.save_size(edit self, depth: Size) {
  @saved_sizes[depth] = @profiles[depth].typical_size(@saved_size(depth + 1))
}

// There's nothing below the last depth.
fn Frontier.saved_size(self, depth: Size) -> Amount {
  if depth == @saved_sizes.size { 0.0 } else { @saved_sizes[depth] }
}

fn Frontier.reach(edit self, depth: Size) {
  while @levels.size <= depth {
    @levels.push(Level())
    @profiles.push(Profile())
    @saved_sizes.push(0.0)
  }
}
