// Estimates the size of a tree that's too large to list, from random probes and the part already
// walked, and turns that into steady progress reports.
//
// The caller runs the walk, in any order, and tells a Survey of each node that it visits.

pub module

part hinting, probing, watching

import ./display/progress { Meter }
import ./estimator/branch as branches
import ./estimator/descents { Descent, Descents }
import ./estimator/estimate { Estimate, estimate_remaining }
import ./estimator/frontier { Frontier }
import ./estimator/neediest { find_neediest }
import ./estimator/total { exact_limit, is_at_least, total_of }
import ./estimator/trail { Step, pick }
import ./estimator/turns { next_in_turn }
import ./estimator/watches { Watches }

// What a node adds to the tree's size, in the caller's own unit, such as bytes.
pub type Weight = Int where it >= 0

// How many nodes probes may list in one call.
pub type Budget = Int where it >= 0

// What's found at one node. Leave the weight out to count nodes.
pub data Listing<Node: Owned> { children: List<Node>, weight: Weight = 1 }

// Stands for a node and everything below it. Use it only with the survey that it came from.
pub type Branch = branches.Branch

// How far a walk has come, for display. It prints as "42.17%".
pub type Progress = progress.Progress

// Sizes are in nodes, or in the unit of the listings' weights.
pub data Report {
  seen: Weight,    // The exact size of what the walk has visited.
  remaining: F64,  // The estimated size of all the waiting branches.
  hinted: F64,     // How much of `remaining` rests on hints.
  total: F64,      // `seen` plus `remaining`, rounded to a float that's never below `seen`.
  spread: F64,     // The standard error of `remaining`. It's infinity if there's nothing to go on.
  progress: Progress,
}

// The weight visited under all the tops, or none until the walk ends. Above 2^53, `total` may be
// too coarse to hold it.
pub fn Report.exact_total(self) -> Weight? {
  if @progress.is_complete() { @seen } else { none }
}

pub type Refusal = not_waiting | too_heavy | already_hinted | already_complete

Refusal is Shown {
  fn text(self) -> Text {
    match self {
      :not_waiting => "that branch has already been visited or skipped"
      :too_heavy => "the weights add up to more than an Int can hold"
      :already_hinted => "that branch already has a hint"
      :already_complete => "a report has already shown that the walk is complete"
    }
  }
}

// Follows one walk of one or more trees. A branch is waiting from when the walk finds it, or it's
// added as a top, until the walk visits or skips it.
pub type Survey<Node: Owned> {
  waiting: Map<Branch, Node>,
  descents: Descents<Node> = Descents.new(),
  next_number: Int,
  frontier: Frontier,
  meter: Meter = Meter(),
  watches: Watches<Node> = Watches.new(),
  pub readonly seen: Weight = 0,
}
  claim every branch, _ in @waiting { branch.number < @next_number }
  // A probe that was cut short is dropped when the walk reaches its branch.
  claim every branch: Branch { @descents.get(branch) is none or @waiting.has(branch) }
  claim every branch: Branch { not @watches.has_node(branch) or @has_passed(branch) }
  // Progress never reaches completion early, or moves backward.
  claim if @meter.shown.is_complete() { @waiting.is_empty() }
  claim every pub method { @meter.shown.hundredths >= old @meter.shown.hundredths }

// The branch for the first top, where every walk starts.
pub const root: Branch = branches.root

pub fn Survey.new(take top: Node) -> Survey<Node> {
  claim result.seen == 0
  claim every branch: Branch { result.is_waiting(branch) == (branch == root) }

  var waiting = Map<Branch, Node>()
  waiting[root] = top
  var frontier = Frontier()
  frontier.add_top(root)
  Survey { waiting, next_number: root.number + 1, frontier }
}

// Adds another tree to the walk, and returns a waiting branch for it, which lies inside no other.
// It's refused once a report has shown completion, since progress can't be taken back.
pub fn Survey.add_top(edit self, take top: Node) -> Branch fails Refusal {
  claim fails == (old self).has_shown_completion()
  claim if fails { fails Refusal.already_complete and identical(self, old self) }
  claim if not (old self).is_done() { succeeds }
  claim if succeeds {
    not (old self).is_waiting(result)
      and not (old self).has_passed(result)
      and result.depth == root.depth
      and identical(@node(result), some(old top))
  }

  claim if succeeds {
    every other: Branch {
      other == result or identical(@node(other), (old self).node(other))
    }
  }

  // Nothing is counted, and no hint, leftover, watch or cut-short probe changes.
  claim @seen == old @seen and identical(@frontier.hints, old @frontier.hints)
  claim identical(@watches, old @watches) and identical(@descents, old @descents)

  if @meter.shown.is_complete() { fail :already_complete }
  branch = branches.new_top(@next_number)
  @next_number += 1
  @waiting[branch] = top
  @frontier.add_top(branch)
  branch
}

pub fn Survey.is_waiting(self, branch: Branch) -> Bool { @waiting.has(branch) }

pub fn Survey.is_done(self) -> Bool {
  claim result == every branch: Branch { not @is_waiting(branch) }

  // If the map isn't empty, its first key is a branch that waits.
  prove if not @waiting.is_empty() { @is_waiting(@waiting.key_at(0)) }
  @waiting.is_empty()
}

// Returns a branch's first node, or none if the branch is no longer waiting.
pub fn Survey.node(self, branch: Branch) -> read Node? { @waiting.get(branch) }

// Takes one step of the real walk: lists a waiting branch's node, counts its weight, and returns a
// branch for each child, in the listing's order. If it fails, the survey is unchanged.
pub fn Survey.visit<Node: Owned, E>(
  edit self,
  branch: Branch,
  list: fn(Node) -> Listing<Node> fails E,
) -> List<Branch> fails E | Refusal {
  claim fails Refusal.not_waiting == not (old self).is_waiting(branch)
  claim if fails { identical(self, old self) }
  claim if succeeds { @has_passed(branch) }
  claim if succeeds {
    every other: Branch {
      @is_waiting(other)
        == (result.has(other) or (other != branch and (old self).is_waiting(other)))
    }
  }

  claim @keeps_others(branch, old self)

  Listing { children, weight } = list(@node(branch) else fail Refusal.not_waiting)
  @seen = @seen.checked_add(weight) else fail Refusal.too_heavy
  found = @add_children(branch, children)
  @pass(branch, weight, found)
  found
}

// Leaves a waiting branch out of the tree, as when a search prunes it. None of it is counted.
pub fn Survey.skip(edit self, branch: Branch) fails Refusal {
  claim fails == not (old self).is_waiting(branch)
  claim if fails { identical(self, old self) } else { @has_passed(branch) }
  claim @seen == old @seen
  claim every other: Branch {
    other == branch or @is_waiting(other) == (old self).is_waiting(other)
  }

  claim @keeps_others(branch, old self)

  if not @is_waiting(branch) { fail :not_waiting }
  @pass(branch, 0, [])
}

fn Survey.add_children(edit self, parent: Branch, take children: List<Node>) -> List<Branch> {
  proved require @is_waiting(parent)

  claim every branch: Branch {
    @is_waiting(branch) == (result.has(branch) or (old self).is_waiting(branch))
  }

  claim every at, branch in result {
    branch.number == old @next_number + at and identical(@node(branch), (old children).get(at))
  }

  claim every branch, node in old @waiting { identical(@node(branch), some(node)) }
  claim result.size == (old children).size and @next_number == old @next_number + result.size

  var found = List<Branch>()
  for at, child in take children {
    // The children so far have joined the waiting branches, and nothing else has.
    invariant every branch: Branch {
      @is_waiting(branch) == (found.has(branch) or (old self).is_waiting(branch))
    }

    // Each has the next number, and holds its own node.
    invariant every earlier, branch in found {
      branch.number == old @next_number + earlier
        and identical(@node(branch), (old children).get(earlier))
    }

    // Since those numbers are new, no earlier branch's node is replaced.
    invariant every branch, node in old @waiting { identical(@node(branch), some(node)) }
    invariant found.size == at and @next_number == old @next_number + at

    below = branches.child_of(parent, @next_number)
    @next_number += 1
    @waiting[below] = child
    found.push(below)
  }

  found
}

fn Survey.pass(edit self, branch: Branch, weight: Weight, children: [Branch]) {
  _ = @descents.remove(branch)
  node = @waiting.swap_remove(branch) else panic("the branch is waiting")
  @descents.release(@frontier.pass(branch, weight, children))
  if not @watches.is_idle() { @watches.pass(branch, node, weight, children) }
}

// Says how far the walk has come. It takes time in proportion to the number of depths from the
// shallowest waiting branch to the deepest.
pub fn Survey.report(edit self) -> Report {
  claim result.seen == @seen and @has_same_walk(old self)
  claim result.progress == @meter.shown and result.progress.is_complete() == @is_done()
  claim 0.0 <= result.hinted <= result.remaining and is_at_least(result.total, @seen)
  claim if @seen < exact_limit or is_at_least(F64(@seen) + result.remaining, @seen) {
    result.total == F64(@seen) + result.remaining
  }

  claim if @is_done() {
    result.remaining == 0.0 and result.spread == 0.0 and result.exact_total() == @seen
  } else {
    result.exact_total() is none
  }

  remaining = if @is_done() { Estimate {} } else { estimate_remaining(@frontier) }
  if @is_done() {
    @meter.finish()
  } else if remaining.error.is_finite() {
    // Progress can't be taken back, so it doesn't move on an estimate with nothing to go on.
    @meter.advance(@seen, remaining.size)
  }

  Report {
    seen: @seen,
    remaining: remaining.size,
    hinted: remaining.hinted,
    total: total_of(@seen, remaining.size),
    spread: remaining.error,
    progress: @meter.shown,
  }
}

// Whether the walk has visited or skipped a branch.
pub spec fn Survey.has_passed(self, branch: Branch) -> Bool {
  branch.number < @next_number and not @is_waiting(branch)
}

// Whether two surveys have counted the same weight, and have the same branches waiting.
pub spec fn Survey.has_same_walk(self, other: Survey<Node>) -> Bool {
  @seen == other.seen and @next_number == other.next_number and identical(@waiting, other.waiting)
}

// Whether each other branch that was waiting still has its node, and any probe that was cut short.
pub spec fn Survey.keeps_others(self, branch: Branch, before: Survey<Node>) -> Bool {
  every other: Branch {
    if other != branch {
      identical(@descents.get(other), before.descents.get(other))
        and (not before.is_waiting(other) or identical(@node(other), before.node(other)))
    }
  }
}

pub spec fn Survey.has_shown_completion(self) -> Bool { @last_shown() == 10_000 }

// The progress in the latest report, in hundredths of a percent.
pub spec fn Survey.last_shown(self) -> Int { @meter.shown.hundredths }
