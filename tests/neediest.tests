// Which branch `neediest` returns. Where `probe` goes is in turns.tests.
import treesize { Listing }
import ./trees { binary, full, opened }

test "a branch with no probe is needier than one like it that has some" {
  var (survey, found) = opened([3, 3, 3])
  survey.probe_branch(found[0], 4, binary, () => 0)
  expect Set.of([survey.neediest(0), survey.neediest(1)])
    == Set.of([some(found[1]), some(found[2])])
}

test "a large branch is needier than a small one, but the small one gets its turn" {
  var (survey, found) = opened([1, 7])
  survey.probe_branch(found[0], 2, binary, () => 0)
  survey.probe_branch(found[1], 8, binary, () => 0)
  expect survey.neediest(0) == found[1]
  survey.probe_branch(found[1], 8 * 10, binary, () => 0)
  expect survey.neediest(0) == found[0]
}

test "a depth's need grows with the number of branches that each probed one stands for" {
  // One branch of 15 nodes waits at depth 1, and a few of 3 nodes at depth 2.
  (small_ones, neediest_depth) = each((2, 1), (3, 2))
  var (survey, found) = opened([3, 2])
  deeper = survey.visit(found[1], height => full(height, small_ones))
  survey.probe_branch(found[0], 4, binary, () => 0)
  survey.probe_branch(deeper[0], 2, binary, () => 0)

  // The large one needs (1 + 15 + 15) / 2, and an unprobed small one 1 + 3 + 3 for each of them.
  expect survey.neediest(0)?.depth == neediest_depth
}

test "a branch at a depth that nothing has explored is needier than a huge one" {
  var (survey, found) = opened([1, 1])
  _ = survey.visit(found[0], _ => Listing<Int> { children: [0, 0], weight: 1_000_000 })
  expect survey.neediest(0)?.depth == 2 and survey.neediest(1)?.depth == 2
  expect survey.neediest(0) != survey.neediest(1)
}

// Node -1 has two equal leaves, and node -2 has two unequal ones of the same total weight.
fn even_or_uneven(node: Int) -> Listing<Int> {
  match node {
    -1 => Listing { children: [50, 50] }
    -2 => Listing { children: [1, 99] }
    else => Listing { children: [], weight: node }
  }
}

test "of two branches of one size, the one whose probes disagree is needier" {
  var (survey, found) = opened(each([-1, -2], [-2, -1]))
  for branch in found {
    for side in 0..2 {
      survey.probe_branch(branch, 2, even_or_uneven, () => u64(side))
    }
  }

  expect survey.neediest(0) is some(branch) and survey.node(branch) == -2
}
