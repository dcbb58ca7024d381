// Runs any mix of calls on any small tree, and checks the rules against a plain record of the walk.
import random
import treesize { Branch, Listing, Report, Survey, Weight, root }
import ./trees { Unreadable, noted }

// Nodes are numbered from the root, and each later one hangs under an earlier one or is a top.
type Tree {
  parents: List<Int?>,
  weights: List<Int>,
  removed: Set<Int> = Set(),
  unreadable: Set<Int> = Set(),
  has_changed: Bool = false,
}

fn Tree.new(root_weight: u32, others: [(u8, u32)]) -> Tree {
  var tree = Tree { parents: [none], weights: [Int(root_weight)] }
  for (pick, weight) in others {
    tree.parents.push(Int(pick) % tree.parents.size)
    tree.weights.push(weight)
  }

  tree
}

// Plants another tree beside those that are there, and returns its top.
fn Tree.plant(edit self, other: Tree) -> Int {
  top = @parents.size
  @parents.append(other.parents.map(parent => parent.map(node => top + node)))
  @weights.extend(other.weights)
  top
}

fn Tree.list(self, node: Int) -> Listing<Int> {
  if @unreadable.has(node) { fail Unreadable { node } }
  nodes = List.filled_by(@parents.size, number => number).filter(child => not @removed.has(child))
  Listing<Int> { children: nodes.filter(child => @parents[child] == node), weight: @weights[node] }
}

// What can happen to a node between two calls, whether or not the walk has passed it.
type Change = gain_child | vanish | gain_weight | lock | unlock

fn Tree.change(edit self, node: Int, change: Change) {
  match change {
    :gain_child => {
      @parents.push(node)
      @weights.push(1)
    }
    :vanish => @removed.add(node)
    :gain_weight => @weights[node] += 1000
    :lock => @unreadable.add(node)
    :unlock => _ = @unreadable.swap_remove(node)
  }

  if change is not :lock | :unlock { @has_changed = true }
}

// A pick chooses among the waiting branches.
type Call = visit(pick: u8) | skip(pick: u8) | probe(budget: u8) | probe_one(pick: u8, budget: u8)

type Walk {
  survey: Survey<Int>,
  waiting: List<(Branch, Int)>,
  visited: List<Int> = [],
  seen: Int = 0,
  shown: Int = 0,
  has_hints: Bool = false,
}

fn Walk.make(edit self, call: Call, tree: Tree, edit rng: random.Rng) {
  var listed = List<Int>()
  match call {
    :visit(pick) => @visit(Int(pick) % @waiting.size, tree)
    :skip(pick) => @survey.skip(@waiting.remove(Int(pick) % @waiting.size).0)
    :probe(budget) => {
      {
        spent = @survey.probe(budget, at => tree.list(noted(at, edit listed)), () => rng.next())
        expect spent == listed.size and not tree.unreadable.has_any(Set.of(listed))
        expect spent == budget or @survey.neediest(0) is none
      } catch Unreadable(failure) {
        expect failure.node is some(locked) and listed.find(locked) == listed.size - 1
      }

      expect listed.size <= budget
    }
    :probe_one(pick, budget) => {
      (branch, node) = @waiting[Int(pick) % @waiting.size]
      {
        spent = @survey.probe_branch(
          branch,
          budget,
          at => tree.list(noted(at, edit listed)),
          () => rng.next(),
        )
        expect spent == listed.size and not tree.unreadable.has_any(Set.of(listed))
      } catch Unreadable(failure) {
        expect failure.node is some(locked) and listed.find(locked) == listed.size - 1
      }

      expect listed.size <= budget and listed.all(at => tree.is_within(at, node))
    }
  }

  expect listed.all(node => not @visited.has(node) and @is_still_to_come(tree, node))
}

// A branch that can't be listed goes on waiting.
fn Walk.visit(edit self, position: Size, tree: Tree) {
  (branch, node) = @waiting[position]
  if tree.unreadable.has(node) {
    expect @survey.visit(branch, at => tree.list(at)) fails Unreadable { .. }
    return
  }

  found = @survey.visit(branch, at => tree.list(at))
  _ = @waiting.remove(position)
  for at, child in tree.list(node).children { @waiting.push((found[at], child)) }
  @visited.push(node)
  @seen += tree.weights[node]
}

fn Tree.is_within(self, node: Int, start: Int) -> Bool {
  node == start or (@parents[node] is some(parent) and @is_within(parent, start))
}

fn Walk.is_still_to_come(self, tree: Tree, node: Int) -> Bool {
  @waiting.any(((_, start)) => tree.is_within(node, start))
}

// The weight of the waiting branches, in a tree that hasn't changed.
fn Walk.true_remaining(self, tree: Tree) -> Int {
  var remaining = 0
  for node, weight in tree.weights {
    if @is_still_to_come(tree, node) { remaining += weight }
  }

  remaining
}

// The size that's guessed for a branch with no probe, which is what a hint takes out of the
// guesses. It's 0 if the branch is covered already.
fn Walk.guess(self, branch: Branch) -> F64 {
  var survey = copy @survey
  before = survey.report()
  survey.hint(branch, 0) catch :already_hinted {}
  after = survey.report()
  (before.remaining - before.hinted) - (after.remaining - after.hinted)
}

fn Walk.check(edit self, tree: Tree, draw: u64) {
  report = @survey.report()
  expect report.seen == @seen and report.total >= F64(@seen) and report.spread >= 0.0
  expect report.total == F64(@seen) + report.remaining
  expect 0.0 <= report.hinted <= report.remaining and (@has_hints or report.hinted == 0.0)
  expect report.progress.hundredths >= @shown
  expect report.progress.is_complete() == @waiting.is_empty()
  if @waiting.is_empty() {
    expect report.total == F64(@seen) and report.exact_total() == @seen
  }

  expect @waiting.all(((branch, node)) => @survey.node(branch) == node)

  // No guess passes for certain. Finding one by subtraction leaves some rounding error.
  for (branch, _) in @waiting {
    if @survey.probe_results(branch) is none {
      expect report.spread >= @guess(branch) - 1e-12 * report.remaining
    }
  }

  // A bar that moves on an estimate of nothing is full for good, so a guess mustn't do that.
  if report.remaining == 0.0 and not tree.has_changed and @true_remaining(tree) > 0 {
    expect report.progress.hundredths == @shown and report.spread > 0.0
  }

  @shown = report.progress.hundredths

  if @survey.neediest(draw) is some(neediest) {
    expect @waiting.any(((branch, _)) => branch == neediest)
  } else if @has_hints {
    expect report.spread == 0.0 or report.remaining == 0.0
  } else if tree.has_changed {
    expect report.spread == 0.0
  } else {
    // With nothing left to learn, the estimate has to be right.
    expect report.remaining.is_near(F64(@true_remaining(tree)), 0.01) and report.spread == 0.0
  }
}

test "the rules hold after every call" (
  root_weight: u32,
  others: List<(u8, u32)>,
  calls: List<Call>,
  seed: u8,
) {
  tree = Tree(root_weight, others)
  var walk = Walk { survey: Survey<Int>.new(0), waiting: [(root, 0)] }, rng = random.new(seed)
  for call in calls {
    if walk.waiting.is_empty() { break }
    walk.make(call, tree, edit rng)
    walk.check(tree, rng.next())
  }

  while not walk.waiting.is_empty() {
    walk.make(:probe(u8(rng.below(4))), tree, edit rng)
    walk.make(:visit(u8(rng.below(256))), tree, edit rng)
    walk.check(tree, rng.next())
  }

  walk.make(:probe(9), tree, edit rng)
}

test "the rules hold while listings fail and the tree changes" (
  others: List<(u8, u32)>,
  steps: List<(Call, u8, Change)>,
  seed: u8,
) {
  var tree = Tree(1, others)
  var walk = Walk { survey: Survey<Int>.new(0), waiting: [(root, 0)] }, rng = random.new(seed)
  for (call, pick, change) in steps {
    if walk.waiting.is_empty() { break }
    walk.make(call, tree, edit rng)
    walk.check(tree, rng.next())
    tree.change(Int(pick) % tree.parents.size, change)
  }

  // From here on, each change falls between a probe and a visit. What's unreadable is skipped.
  while not walk.waiting.is_empty() {
    walk.make(:probe(u8(rng.below(8))), tree, edit rng)
    tree.change(rng.below(tree.parents.size), Change.all[rng.below(Change.all.size)])
    position = rng.below(min(walk.waiting.size, 256))
    is_locked = tree.unreadable.has(walk.waiting[position].1)
    walk.make(:visit(u8(position)), tree, edit rng)
    if is_locked { walk.make(:skip(u8(position)), tree, edit rng) }
    walk.check(tree, rng.next())
  }

  walk.make(:probe(9), tree, edit rng)
}

// Gives a hint to a waiting branch, unless it has one.
fn Walk.hint(edit self, position: Size, size: Weight) {
  @survey.hint(@waiting[position].0, size) catch :already_hinted {}
  @has_hints = true
}

// Generated weights are of all sizes, so most of these are far off.
test "the rules hold however wrong the hints are" (
  others: List<(u8, u32)>,
  steps: List<(Call, u8, Weight?)>,
  seed: u8,
) {
  tree = Tree(1, others)
  var walk = Walk { survey: Survey<Int>.new(0), waiting: [(root, 0)] }, rng = random.new(seed)
  for (call, pick, hint) in steps {
    if walk.waiting.is_empty() { break }
    if hint is some(size) { walk.hint(Int(pick) % walk.waiting.size, size) }
    walk.check(tree, rng.next())
    walk.make(call, tree, edit rng)
    walk.check(tree, rng.next())
  }

  while not walk.waiting.is_empty() {
    walk.make(:visit(u8(rng.below(256))), tree, edit rng)
    walk.check(tree, rng.next())
  }
}

fn Tree.size_of(self, start: Int) -> Int {
  @weights[start] + @list(start).children.sum(child => @size_of(child))
}

fn weighty_tree(others: [(u8, u32)]) -> Tree {
  Tree(1, others.map(((pick, weight)) => (pick, max(weight, 1))))
}

test "if each top has a hint and every hint is right, every report gives the true total" (
  others: List<(u8, u32)>,
  saplings: [Sapling?; 4],
  seed: u8,
) {
  var tree = weighty_tree(others), unplanted = saplings.filter_map(it => it)
  var walk = Walk { survey: Survey<Int>.new(0), waiting: [(root, 0)] }, rng = random.new(seed)
  walk.hint(0, tree.size_of(0))
  while not walk.waiting.is_empty() {
    if rng.below(6) == 0 and unplanted.pop() is some(sapling) {
      top = tree.plant(weighty_tree(sapling))
      walk.add_top(top)
      walk.hint(walk.waiting.size - 1, tree.size_of(top))
    }

    position = rng.below(min(walk.waiting.size, 256))
    match rng.below(5) {
      0 => walk.hint(position, tree.size_of(walk.waiting[position].1))
      1 => walk.make(:probe(5), tree, edit rng)
      2 => walk.make(:probe_one(u8(position), 3), tree, edit rng)
      else => walk.make(:visit(u8(position)), tree, edit rng)
    }

    report = walk.survey.report()
    expect report.total == F64(tree.weights.sum())
    expect report.hinted == report.remaining and report.spread == 0.0
  }
}

// Adds a top to the walk, unless a report has shown its end.
fn Walk.add_top(edit self, top: Int) {
  if @shown == 10_000 {
    expect @survey.add_top(top) fails :already_complete
  } else {
    @waiting.push((@survey.add_top(top), top))
  }
}

// The nodes below a top, as for `Tree.new`.
type Sapling = List<(u8, u32)> where it.size <= 8

// A top may come just after the last visit, with or without a report in between.
test "the rules hold as tops are added, even when nothing waits" (
  steps: List<(Call, Weight?, Sapling?, Bool)>,
  seed: u8,
) {
  var tree = Tree(1, [(0, 1), (0, 1)])
  var walk = Walk { survey: Survey<Int>.new(0), waiting: [(root, 0)] }, rng = random.new(seed)
  for (call, hint, sapling, is_checked) in steps {
    if sapling is some(others) { walk.add_top(tree.plant(Tree(1, others))) }
    if not walk.waiting.is_empty() {
      if hint is some(size) { walk.hint(rng.below(walk.waiting.size), size) }
      walk.make(call, tree, edit rng)
    }

    if is_checked { walk.check(tree, rng.next()) }
  }

  while not walk.waiting.is_empty() {
    walk.make(:visit(u8(rng.below(256))), tree, edit rng)
    walk.check(tree, rng.next())
  }
}
