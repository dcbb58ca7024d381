import ./branch { child_of, root }
import ./trail { Step }

fn leaf() -> Trail { Trail([Step { weight: 1, child_count: 0, chosen: none }]) }

// A test can't see the spare capacity of a Set or a Map, but it can see that of the tallies.
test "a level gives its memory back even if one branch is left behind" {
  var level = Level()
  branches = List.filled_by(1000, position => child_of(root, position + 1))
  for branch in branches {
    level.add(branch, none)
    level.record(branch, leaf())
  }

  for branch in branches[1..] { _ = level.remove(branch) }
  expect level.tallies.capacity() <= 16 and level.remaining(0.0) == 1.0
}

type Burst = add(count: u8, is_probed: Bool) | remove_all_but(count: u8)

test "a level's room stays in proportion to the branches that wait in it" (bursts: [Burst; 8]) {
  var level = Level(), waiting = List<(Branch, Bool)>(), number = 0
  for burst in bursts {
    match burst {
      :add(count, is_probed) => for _ in 0..count {
        number += 1
        branch = child_of(root, number)
        level.add(branch, none)
        if is_probed { level.record(branch, leaf()) }
        waiting.push((branch, is_probed))
      }
      :remove_all_but(count) => while waiting.size > max(Int(count), 1) {
        (branch, is_probed) = waiting.swap_remove(number % waiting.size)
        expect level.remove(branch).map(findings => findings.into_trails().size)
          == if is_probed { some(1) } else { none }
      }
    }

    expect level.tallies.capacity() <= 16 * waiting.size
    expect waiting.size <= level.peak <= 8 * waiting.size
    expect level.remaining(1.0) == F64(waiting.size)
    expect level.probed_count() == waiting.count(((_, is_probed)) => is_probed)
  }
}
