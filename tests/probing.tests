import random
import treesize { Listing, ProbeResults, Survey, root }
import ./trees { Unreadable, binary, full, opened, queens }

// The weights add up to 11,111.
fn lopsided(name: Text) -> Listing<Text> {
  match name {
    "top" => Listing { children: ["leaf", "fork"], weight: 1 }
    "leaf" => Listing { children: [], weight: 10 }
    "fork" => Listing { children: ["light", "heavy"], weight: 100 }
    "light" => Listing { children: [], weight: 1000 }
    else => Listing { children: [], weight: 10_000 }
  }
}

test "a probe multiplies each weight by the numbers of children above it" {
  var survey = Survey<Text>.new("top")
  survey.probe_branch(root, 3, lopsided, () => 1)
  expect survey.report().total == 1.0 + 2.0 * 100.0 + 4.0 * 10_000.0
  expect survey.seen == 0
}

test "probes that take each path as often as chance would average to the true size" {
  var survey = Survey<Text>.new("top"), draws: List<u64> = [0, 0, 1, 0, 1, 1]
  survey.probe_branch(root, 10, lopsided, () => draws.remove(0))
  results = survey.probe_results(root) else panic("the root was probed")
  expect results.count == 4 and results.mean.is_near(11_111.0, 1e-9)

  // The probes gave 21, 21, 4,201 and 40,201.
  expect results.spread.is_near(19_493.18, 0.01)
}

test "probes find the size of the eight queens' search, which has 2,057 nodes" {
  var survey = Survey<List<Int>>.new([]), rng = random.new(each(0..4))
  survey.probe_branch(root, 10_000, placed => queens(placed, 8), () => rng.next())
  expect survey.report().total.is_near(2057.0, 100.0)
}

test "a probe that runs out of budget goes on in the next call" {
  var survey = Survey<Int>.new(9), calls = 0
  for budget in [0, 4, 1, 5] {
    expect survey.probe_results(root) is none
    calls = 0
    spent = survey.probe_branch(
      root,
      budget,
      height => {
        calls += 1
        binary(height)
      },
      () => 0,
    )
    expect spent == budget and calls == budget
  }

  expect survey.probe_results(root) == ProbeResults { count: 1, mean: 1023.0, spread: 1023.0 }
}

test "a probe that was cut short goes on, whatever happens in other branches" {
  var (survey, found) = opened([3, 3])
  survey.probe_branch(found[0], 3, binary, () => 0)
  match each("visit", "skip", "probe") {
    "visit" => _ = survey.visit(found[1], binary)
    "skip" => survey.skip(found[1])
    else => _ = survey.probe_branch(found[1], 2, binary, () => 0)
  }

  survey.probe_branch(found[0], 1, binary, () => 0)
  expect survey.probe_results(found[0])?.mean == 15.0
}

test "a branch with no forks is probed only once" {
  var survey = Survey<Int>.new(3)
  expect survey.probe_branch(root, 100, height => full(height, 1), () => 0) == 4
}

test "a probe outlives the visit to its branch, until exact counts replace it" {
  var survey = Survey<Text>.new("top"), draws: List<u64> = [0, 1, 1]
  survey.probe_branch(root, 5, lopsided, () => draws.remove(0))

  [leaf, fork] = survey.visit(root, lopsided) else panic("the top has two children")
  expect survey.probe_results(leaf)?.mean == 10.0 and survey.probe_results(fork)?.mean == 20_100.0
  expect survey.probe_results(root) is none and survey.report().total == 20_111.0

  [light, heavy] = survey.visit(fork, lopsided) else panic("the fork has two children")
  expect survey.probe_results(light) is none and survey.probe_results(heavy)?.mean == 10_000.0
  expect survey.report().total == 20_111.0

  _ = survey.visit(light, lopsided)
  expect survey.report().total == 11_111.0
}

test "every probe counts, but a child inherits at most 256" {
  var survey = Survey<Int>.new(2)
  survey.probe_branch(root, 3 * 1000, binary, () => 0)
  expect survey.probe_results(root)?.count == 1000
  found = survey.visit(root, binary)
  expect survey.probe_results(found[0])?.count == 256
}

test "probes are dropped if their node has gained or lost children since" {
  var survey = Survey<Int>.new(3)
  survey.probe_branch(root, 40, binary, () => 1)
  child_count = each(0, 1, 3)
  found = survey.visit(root, _ => Listing<Int> { children: List.filled(child_count, 0) })
  expect found.all(branch => survey.probe_results(branch) is none)
}

test "a probe that sees the whole of a branch that has changed replaces the earlier ones" {
  var survey = Survey<Int>.new(9)
  survey.probe_branch(root, 20, binary, () => 0)

  // The tree of 1,023 nodes has been emptied, so there's nothing more to probe.
  expect survey.probe(100, _ => binary(0), () => 0) == 1
  expect survey.report().remaining == 1.0 and survey.report().spread == 0.0
}

test "earlier probes are replaced even if they gave the same size" {
  var survey = Survey<Int>.new(1)
  survey.probe_branch(root, 4, binary, () => 0)
  survey.probe_branch(root, 1, _ => Listing<Int> { children: [], weight: 3 }, () => 0)
  expect survey.probe_results(root)?.count == 1
}

test "of the probes that saw a child whole, it inherits those that agree with the last" {
  var survey = Survey<Int>.new(1)
  for weight in [5, 7, 7] {
    survey.probe_branch(root, 2, height => Listing { ..binary(height), weight }, () => 0)
  }

  child = survey.visit(root, binary)[0]
  expect survey.probe_results(child) == ProbeResults { count: 2, mean: 7.0, spread: 0.0 }
}

test "a branch that the walk has passed can't be probed" {
  var survey = Survey<Int>.new(3)
  survey.probe_branch(root, 1, binary, () => 0)
  _ = survey.visit(root, binary)
  expect survey.probe_branch(root, 9, binary, () => 0) fails :not_waiting
}

test "a copy of a survey has no probes for a branch that was found after it was made" {
  var survey = Survey<Int>.new(3)
  earlier = copy survey
  child = survey.visit(root, binary)[0]
  expect not earlier.is_waiting(child) and earlier.probe_results(child) is none
}

test "a failed listing loses only the probe that was under way" {
  var survey = Survey<Int>.new(2)
  survey.probe_branch(root, 5, binary, () => 0)
  expect survey.probe_branch(root, 9, _ => fail Unreadable {}, () => 0) fails Unreadable { .. }
  survey.probe_branch(root, 2, binary, () => 0)
  expect survey.probe_results(root)?.count == 1
  survey.probe_branch(root, 1, binary, () => 0)
  expect survey.probe_results(root) == ProbeResults { count: 2, mean: 7.0, spread: 0.0 }
}

test "a tree can be too large for an Int, or even for a float" {
  (height, size) = each((999, 2.0.powi(1000)), (1999, F64.infinity()))
  var survey = Survey<Int>.new(height)
  survey.probe_branch(root, 4000, binary, () => 0)
  expect survey.report().total == size
}
