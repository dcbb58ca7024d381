// Knuth's probes. Each follows one random path from a waiting branch down to a leaf.

part of treesize

// What the probes of one branch say about its size.
pub data ProbeResults {
  count: Size,
  mean: F64,
  spread: F64,  // Their standard deviation. After just one probe, it's the same as the mean.
}

// Returns the uncovered branch that most needs another probe, or none if probes have seen the whole
// of every one. The random number chooses among branches that no probe has tried. Always probing
// this branch can make the estimate far too low, so `probe` doesn't.
pub fn Survey.neediest(self, random: u64) -> Branch? {
  claim if result is some(branch) { @is_waiting(branch) }

  @checked_choice(find_neediest(@frontier, random))
}

// Probes the uncovered branches in turn, whatever sizes it finds, which keeps the estimate fair. It
// calls `list` at most `budget` times, and returns the number of calls, which is fewer only if
// there's nothing left to learn. A probe that the budget cuts short goes on in a later call, since
// dropping it would favor short paths, but not while its branch is covered. If `list` fails, only
// the probe that was under way is lost, and its branch gets fewer turns.
pub fn Survey.probe<Node: Owned, E>(
  edit self,
  budget: Budget,
  list: fn(Node) -> Listing<Node> fails E,
  random: fn() -> u64,
) -> ignorable Int fails E {
  claim list_for_probe.calls.size <= budget
  claim if succeeds { result == list_for_probe.calls.size }
  claim @has_same_walk(old self)

  for spent in 0..budget {
    branch = @descents.first_ready()
      else @checked_choice(next_in_turn(@frontier, random()))
      else return spent
    @descend(branch, list, random, uses_turn: true)
  }

  budget
}

// Does the same for one waiting branch of the caller's choice.
pub fn Survey.probe_branch<Node: Owned, E>(
  edit self,
  branch: Branch,
  budget: Budget,
  list: fn(Node) -> Listing<Node> fails E,
  random: fn() -> u64,
) -> ignorable Int fails E | Refusal {
  claim list_for_probe.calls.size <= budget
  claim if succeeds { result == list_for_probe.calls.size }
  claim fails Refusal.not_waiting == not (old self).is_waiting(branch)
  claim @has_same_walk(old self)

  if not @is_waiting(branch) { fail Refusal.not_waiting }
  for spent in 0..budget {
    if @frontier.findings(branch) is some(findings) and findings.is_exact { return spent }
    @descend(branch, list, random, uses_turn: false)
  }

  budget
}

// Returns none if the branch isn't waiting, or no probe of it has reached a leaf.
pub fn Survey.probe_results(self, branch: Branch) -> ProbeResults? {
  findings = try @frontier.findings(branch)
  if not findings.has_estimate() { return none }
  estimates = findings.estimates
  ProbeResults { count: estimates.count, mean: estimates.mean, spread: estimates.deviation() }
}

// The frontier isn't proved to hold just the waiting branches, so each choice from it is checked.
fn Survey.checked_choice(self, choice: Branch?) -> Branch? {
  claim if result is some(branch) { @is_waiting(branch) }

  branch = try choice
  if not @is_waiting(branch) { panic("the frontier has only waiting branches") }
  branch
}

// Takes one step of a branch's probe, starting one if none is under way. That uses up a turn only
// if the package chose the branch.
fn Survey.descend<Node: Owned, E>(
  edit self,
  branch: Branch,
  list: fn(Node) -> Listing<Node> fails E,
  random: fn() -> u64,
  uses_turn: Bool,
) fails E {
  // Nothing inside a waiting branch has been walked, so this keeps probes out of finished ones.
  proved require @is_waiting(branch)

  claim list_for_probe.calls.size == 1
  claim @has_same_walk(old self)

  var steps = List<Step>()
  Listing { children, weight } = match @descents.remove(branch) {
    some(descent) => {
      steps = descent.steps
      list_for_probe(descent.next, list)
    }
    none => {
      if uses_turn { @frontier.take_turn(branch) }
      list_for_probe(@waiting[branch], list)
    }
  } catch failure {
    @frontier.record_failure(branch)
    fail failure
  }

  var options = children
  if options.is_empty() {
    steps.push(Step { weight, child_count: 0, chosen: none })
    @frontier.record(branch, steps)
  } else {
    chosen = pick(options.size, random())
    steps.push(Step { weight, child_count: options.size, chosen })
    descent = Descent { steps, next: options.swap_remove(chosen) }
    @descents.add(branch, descent, @frontier.hints.covers(branch))
  }
}

// Probes call `list` only through here, so that claims can count the calls.
fn list_for_probe<Node: Owned, E>(
  node: Node,
  list: fn(Node) -> Listing<Node> fails E,
) -> Listing<Node> fails E {
  list(node)
}

// The node that a branch's probe will list next, or none if no probe of it was cut short.
pub spec fn Survey.paused_at(self, branch: Branch) -> Node? { @descents.get(branch)?.next }
