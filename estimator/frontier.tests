import ./branch { child_of, root }

// A test can't see spare capacity, but a level that has had probes differs from a new one in the
// room that it keeps for their tallies.
test "a level gives its memory back once the walk has emptied it" {
  var frontier = Frontier()
  frontier.add(root)
  children = List.filled_by(100, position => child_of(root, position + 1))
  frontier.advance(root, 1, children)
  for child in children {
    frontier.record(child, [Step { weight: 1, child_count: 0, chosen: none }])
  }

  width = each(0, 1)
  for child in children {
    frontier.advance(child, 1, List.filled(width, child_of(child, child.number + 100)))
  }

  expect frontier.levels[1] == Level()
}
