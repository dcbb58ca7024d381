import ./branch { child_of, root }
import ./trail { Step }

fn leaf() -> Trail { Trail([Step { weight: 1, child_count: 0, chosen: none }]) }

// A test can't see the spare capacity of a Set or a Map, but it can see that of the tallies.
test "a level gives its memory back even if one branch is left behind" {
  var level = Level()
  branches = List.filled_by(1000, position => child_of(root, position + 1))
  for branch in branches {
    level.add(branch)
    level.record(branch, leaf())
  }

  for branch in branches[1..] { _ = level.remove(branch) }
  expect level.tallies.capacity() <= 16 and level.remaining(0.0) == 1.0
}
