import random
import treesize { Branch, Listing, Survey, root }
import ./trees { binary, full }

// Returns a survey whose root has been visited, and the branches for its children.
fn opened(children: [Int]) -> (Survey<Int>, List<Branch>) {
  var survey = Survey<Int>.new(0)
  found = survey.visit(root, _ => Listing<Int> { children })
  (survey, found)
}

test "a branch with no probe is needier than one like it that has some" {
  var (survey, found) = opened([3, 3, 3])
  survey.probe_branch(found[0], 4, binary, () => 0)
  expect Set.of([survey.neediest(0), survey.neediest(1)])
    == Set.of([some(found[1]), some(found[2])])
}

test "a large branch is needier than a small one, but the small one gets its turn" {
  var (survey, found) = opened([1, 7])
  survey.probe_branch(found[0], 2, binary, () => 0)
  survey.probe_branch(found[1], 8, binary, () => 0)
  expect survey.neediest(0) == found[1]
  survey.probe_branch(found[1], 8 * 10, binary, () => 0)
  expect survey.neediest(0) == found[0]
}

// Node -1 has two equal leaves, and node -2 has two unequal ones of the same total weight.
fn even_or_uneven(node: Int) -> Listing<Int> {
  match node {
    -1 => Listing { children: [50, 50] }
    -2 => Listing { children: [1, 99] }
    else => Listing { children: [], weight: node }
  }
}

test "of two branches of one size, the one whose probes disagree is needier" {
  var (survey, found) = opened(each([-1, -2], [-2, -1]))
  for branch in found {
    for side in 0..2 {
      survey.probe_branch(branch, 2, even_or_uneven, () => u64(side))
    }
  }

  expect survey.neediest(0) is some(branch) and survey.node(branch) == -2
}

test "probing stops early once every waiting branch has been seen whole" {
  var (survey, _) = opened([0, 2, 1])
  expect survey.probe(100, height => full(height, 1), () => 0) == 6
  expect survey.neediest(0) is none and survey.report().total == 7.0
}

test "branches that seem to weigh nothing are all probed again" {
  var (survey, found) = opened([1, 1, 1])
  survey.probe(12, height => Listing { ..binary(height), weight: 0 }, () => 0)
  expect found.all(branch => survey.probe_results(branch)?.count == 2)
}

test "probes finish even on a budget of one listing at a time" {
  var (survey, _) = opened(List.filled(100, 4))
  var rng = random.new(1)
  for _ in 0..5 { survey.probe(1, binary, () => rng.next()) }
  expect survey.report().remaining == 3100.0
}

test "a wide node is sampled fairly, even if its children are sorted by size" {
  var (survey, _) = opened(List.filled_by(10_000, size => size))
  var rng = random.new(each(0..4))
  survey.probe(400, weight => Listing<Int> { children: [], weight }, () => rng.next())
  expect (survey.report().remaining / 49_995_000.0).is_near(1.0, 0.1)
}
