import ./branch { Branch }
import ./trail { Step }

// A probe that's partway down, with the node that it will list next.
pub data Descent<Node: Owned> { steps: List<Step>, next: Node }

// The probes that a budget has cut short, at most one for each branch. Those of covered branches
// are held apart, so that finding one to go on with takes no search.
pub type Descents<Node: Owned> {
  ready: Map<Branch, Descent<Node>> = Map(),
  held: Map<Branch, Descent<Node>> = Map(),
}
  claim every branch, _ in @held { not @ready.has(branch) }

pub fn Descents.new() -> Descents<Node> { Descents {} }

pub spec fn Descents.get(self, branch: Branch) -> Descent<Node>? {
  @ready.get(branch) else @held.get(branch)
}

// Returns a branch whose probe isn't held.
pub fn Descents.first_ready(self) -> Branch? {
  claim if result is some(branch) { @get(branch) is not none }

  if @ready.is_empty() { none } else { @ready.key_at(0) }
}

pub fn Descents.add(edit self, branch: Branch, take descent: Descent<Node>, is_held: Bool) {
  proved require @get(branch) is none

  if is_held { @held[branch] = descent } else { @ready[branch] = descent }
}

pub fn Descents.remove(edit self, branch: Branch) -> Descent<Node>? {
  // Every visit comes here, and even an empty map takes time to search.
  if @ready.is_empty() and @held.is_empty() { return none }
  @ready.swap_remove(branch) else @held.swap_remove(branch)
}

pub fn Descents.hold(edit self, branch: Branch) {
  if @ready.swap_remove(branch) is some(descent) { @held[branch] = descent }
}

pub fn Descents.release(edit self, branches: [Branch]) {
  claim every branch: Branch { identical(@get(branch), (old self).get(branch)) }

  for branch in branches {
    invariant every other: Branch { identical(@get(other), (old self).get(other)) }

    if @held.swap_remove(branch) is some(descent) { @ready[branch] = descent }
  }
}
