import ./branch { child_of, new_top, root }
import ./profile { Profile }

// A test can't see spare capacity, but a level that has had probes differs from a new one in the
// room that it keeps for their tallies.
test "a level gives its memory back once the walk has emptied it" {
  var frontier = Frontier()
  frontier.add_top(root)
  children = List.filled_by(100, position => child_of(root, position + 1))
  frontier.pass(root, 1, children)
  for child in children {
    frontier.record(child, [Step { weight: 1, child_count: 0, chosen: none }])
  }

  width = each(0, 1)
  for child in children {
    frontier.pass(child, 1, List.filled(width, child_of(child, child.number + 100)))
  }

  expect frontier.levels[1] == Level()
}

// A pick chooses among the waiting branches. A probe forks in two at each step but its last.
type Move =
  | visit(pick: u8, weight: u8, width: Width)
  | probe(pick: u8, weight: u8, length: Length)
  | hint(pick: u8, size: u8)
  | add_top

type Width = Int where 0 <= it <= 2
type Length = Int where 0 <= it <= 8

// Adds a node to the test's own profiles, from which it works each size out afresh.
fn meet(edit met: List<Profile>, depth: Size, weight: Int, child_count: Size) {
  met.grow_to(depth + 1, Profile())
  met[depth].add(weight, child_count)
}

test "passing over the depths where nothing waits changes no typical size" (moves: [Move; 40]) {
  var frontier = Frontier(), waiting = [root].list(), number = 0
  var met = List<Profile>()
  frontier.add_top(root)
  for move in moves {
    match move {
      :visit(pick, weight, width) => {
        branch = waiting.remove(Int(pick) % waiting.size)
        count = if waiting.is_empty() { width + 1 } else { width }
        children = List.filled_by(count, at => child_of(branch, number + at + 1))
        number += count
        frontier.pass(branch, weight, children)
        meet(edit met, branch.depth, weight, count)
        waiting.extend(children)
      }
      :probe(pick, weight, length) => {
        var steps = List.filled(length, Step { weight, child_count: 2, chosen: 0 })
        steps.push(Step { weight, child_count: 0, chosen: none })
        branch = waiting[Int(pick) % waiting.size]
        frontier.record(branch, steps)
        for down, step in steps {
          meet(edit met, branch.depth + down, weight, step.child_count)
        }
      }
      :hint(pick, size) => {
        branch = waiting[Int(pick) % waiting.size]
        if not frontier.hints.has(branch) { _ = frontier.hint(branch, size) }
      }
      :add_top => {
        number += 1
        frontier.add_top(new_top(number))
        waiting.push(new_top(number))
      }
    }

    uncovered = waiting.filter(branch => not frontier.hints.covers(branch))
    met.grow_to((waiting.map(branch => branch.depth).max() else 0) + 1, Profile())
    var expected = List<Amount>(), found = List<Amount>(), size: Amount = 0.0
    for depth, profile in reverse met {
      size = profile.typical_size(size)
      if uncovered.any(branch => branch.depth == depth) { expected.push(size) }
    }

    frontier.each_level((_, _, typical_size) => found.push(typical_size))
    expect found == expected and frontier.uncovered_count == uncovered.size
    expect uncovered.is_empty()
      or waiting.map(branch => branch.depth).max() == frontier.profiles.open_count - 1

    // A decoy just above the shallowest waiting branch shows whether that depth is looked at.
    if waiting.map(branch => branch.depth).min() is some(shallowest) and shallowest > 0 {
      var baited = copy frontier
      baited.levels[shallowest - 1].add(root, none)
      baited.each_level((_, level, _) => expect level != baited.levels[shallowest - 1])
    }
  }
}
