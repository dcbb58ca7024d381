import treesize { Listing, Refusal, Survey, root }
import ./trees { Unreadable, binary }

test "a walk counts each node once, and ends when no branch is waiting" {
  var survey = Survey<Int>.new(3), stack = [root].list()
  while stack.pop() is some(branch) {
    expect not survey.is_done()
    stack.append(survey.visit(branch, binary))
  }

  expect survey.is_done() and survey.seen == 15
}

test "a visit returns the children in order, and keeps equal ones apart" {
  var survey = Survey<Text>.new("top")
  found = survey.visit(root, _ => Listing<Text> { children: ["b", "a", "a"], weight: 40 })
  expect survey.seen == 40 and found.all(branch => branch.depth == 1)
  survey.skip(found[1])
  expect survey.node(found[0]) == "b" and survey.node(found[2]) == "a"
  expect survey.node(found[1]) is none
}

test "a branch can't be visited or skipped twice" {
  var survey = Survey<Int>.new(1)
  skipped = survey.visit(root, binary)[0]
  survey.skip(skipped)
  branch = each(root, skipped)
  expect survey.visit(branch, binary) fails :not_waiting
  expect survey.skip(branch) fails :not_waiting
  expect survey.seen == 1
  expect "{Refusal.not_waiting}" == "that branch has already been visited or skipped"
}

test "a branch that couldn't be listed is still waiting" {
  var survey = Survey<Int>.new(1)
  expect survey.visit(root, _ => fail Unreadable {}) fails Unreadable { .. }
  expect survey.is_waiting(root) and survey.seen == 0
}

test "a weight that would overflow the count is refused" {
  var survey = Survey<Int>.new(1)
  leaf = survey.visit(root, _ => Listing<Int> { children: [0], weight: Int.max_value() })[0]
  expect survey.visit(leaf, binary) fails :too_heavy
  expect survey.is_waiting(leaf) and survey.seen == Int.max_value()
  expect "{Refusal.too_heavy}" == "the weights add up to more than an Int can hold"
}

test "a count that no float holds is never understated, and ends exact" {
  (weight, total) = each(
    (9_007_199_254_740_991, 9_007_199_254_740_991.0),
    (9_007_199_254_740_992, 9_007_199_254_740_992.0),
    (9_007_199_254_740_993, 9_007_199_254_740_994.0),
    (9_007_199_254_740_995, 9_007_199_254_740_996.0),
    (Int.max_value() - 1023, 9_223_372_036_854_774_784.0),
    (Int.max_value() - 1022, 9_223_372_036_854_775_808.0),
    (Int.max_value(), 9_223_372_036_854_775_808.0),
  )

  var survey = Survey<Int>.new(1)
  leaf = survey.visit(root, _ => Listing<Int> { children: [0], weight })[0]
  survey.probe(1, _ => Listing<Int> { children: [], weight: 0 }, () => 0)
  expect survey.report().total == total and survey.report().exact_total() is none
  survey.skip(leaf)
  expect survey.report().total == total and survey.report().exact_total() == weight
}
