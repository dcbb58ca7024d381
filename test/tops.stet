// Checks that added tops cost little, however many there are and however deep the other branches
// wait, and prints the times.
import ../treesize { Listing, Survey, root }
import ./timing { compare, cpu_time }

const width = 1_000_000

// A node is known by its number of children, which are leaves.
fn list(leaves: Int) -> Listing<Int> { Listing { children: List.filled(leaves, 0) } }

// Walks a million leaves that are either tops or one top's children, with a report after each.
fn time_leaves(are_tops: Bool) -> Duration {
  start = cpu_time()
  var survey = Survey<Int>.new(if are_tops { 0 } else { width }), stack = [root].list()
  if are_tops {
    for _ in 0..width { stack.push(survey.add_top(0)) }
  }

  while stack.pop() is some(branch) {
    stack.append(survey.visit(branch, list))
    if survey.report().progress.is_complete() != stack.is_empty() {
      panic("progress completed at the wrong time")
    }
  }

  if survey.report().exact_total() != width + 1 { panic("the final total isn't exact") }
  cpu_time() - start
}

// Adds and finishes one top after another, while a branch waits at some depth.
fn time_small_tops(depth: Size) -> Duration {
  var survey = Survey<Int>.new(0), link = root
  for _ in 0..depth { link = survey.visit(link, _ => list(1))[0] }

  start = cpu_time()
  for _ in 0..200_000 {
    survey.skip(survey.add_top(0))
    for leaf in survey.visit(survey.add_top(2), list) { _ = survey.visit(leaf, list) }
    if survey.report().remaining == 0.0 { panic("the waiting branch weighs nothing") }
  }

  cpu_time() - start
}

fn main() {
  if not compare("a million leaves as tops", [false, true], 3, time_leaves) {
    panic("tops slowed the walk")
  }

  if not compare(
    "small tops above a deep branch",
    [10, 100_000],
    3,
    depth => time_small_tops(depth),
  ) {
    panic("a deep branch slowed the other tops")
  }
}
