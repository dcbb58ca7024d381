// Walks trees of extreme shapes at full size, checks the rules on the way, and prints the times.
import random
import ../treesize { Branch, Listing, Survey, root }

table Shape | height: Int | width: Size | nodes: Int | visits_per_report: Int {
  bushy     | 10          | 4           | 1_398_101  | 100
  wide      | 1           | 1_000_000   | 1_000_001  | 100
  deep      | 99_999      | 1           | 100_000    | 1000
}

fn Shape.list(self, height: Int) -> Listing<Int> {
  Listing { children: List.filled(if height == 0 { 0 } else { @width }, height - 1) }
}

fn walk(shape: Shape, is_depth_first: Bool) {
  var survey = Survey<Int>.new(shape.height), rng = random.new(1), shown = 0
  var queue = Deque<Branch>()
  queue.push_back(root)
  while (if is_depth_first { queue.pop_back() } else { queue.pop_front() }) is some(branch) {
    for child in survey.visit(branch, height => shape.list(height)) { queue.push_back(child) }
    if survey.seen % shape.visits_per_report != 0 { continue }

    survey.probe(shape.visits_per_report / 20, height => shape.list(height), () => rng.next())
    progress = survey.report().progress
    if progress.hundredths < shown { panic("progress moved backward") }
    if progress.is_complete() != queue.is_empty() { panic("progress completed at the wrong time") }
    shown = progress.hundredths
  }

  if survey.report().total != F64(shape.nodes) { panic("the final total isn't exact") }
}

fn main() {
  for shape in Shape.all {
    for is_depth_first in [true, false] {
      start = Clock.monotonic()
      walk(shape, is_depth_first)
      order = if is_depth_first { "depth" } else { "breadth" }
      Console.print("{shape}, {order} first: {shape.nodes} nodes in {Clock.monotonic() - start}")
    }
  }
}
