// Checks that hints and watches cost little, however many there are and however deeply they nest,
// and prints the times.
import ../treesize { Branch, Listing, Survey, root }
import ./timing { compare, cpu_time }

const length = 100_000
const width = 1_000_000

// A node is known by its true size. The last of a chain has all the leaves.
fn list(size: Int) -> Listing<Int> {
  if size > width + 1 { return Listing { children: [size - 1] } }
  Listing { children: List.filled(size - 1, 1) }
}

// Walks the chain and its leaves, with a report after each visit. If the sizes are known, each
// branch is watched and given its right hint as soon as it's found.
fn time_walk(knows_sizes: Bool) -> Duration {
  start = cpu_time()
  var survey = Survey<Int>.new(length + width), stack = List<Branch>(), found = [root].list()
  var collected = 0, last = 0
  loop {
    if knows_sizes {
      for branch in found {
        survey.watch(branch)
        survey.hint(branch, survey.node(branch) else panic("a new branch isn't waiting"))
      }
    }

    stack.append(found)
    found = survey.visit(stack.pop() else break, list)
    total = survey.report().total
    if not knows_sizes { continue }

    if total != F64(length + width) { panic("a total isn't the true one") }
    for finished in survey.collect() {
      if finished.weight != finished.node { panic("a watched branch has the wrong weight") }
      collected += 1
      last = finished.node
    }
  }

  if knows_sizes and (collected, last) != (length + width, length + width) {
    panic("the branches weren't all collected, with the top last")
  }

  cpu_time() - start
}

// Makes many calls beside some hinted and watched branches, each with a probe that was cut short.
fn time_calls(others: Size) -> Duration {
  fork = Listing<Int> { children: [1, 1] }
  var survey = Survey<Int>.new(0)
  found = survey.visit(root, _ => Listing { children: List.filled(others + 1, 0) })
  for branch in found[1..] {
    survey.probe_branch(branch, 1, _ => fork, () => 0)
    survey.watch(branch)
    survey.hint(branch, 3)
  }

  start = cpu_time()
  for _ in 0..200_000 {
    survey.probe(1, size => if size == 0 { fork } else { list(size) }, () => 0)
    if survey.neediest(0) != found[0] { panic("a covered branch is the neediest") }
    if survey.report().hinted != F64(3 * others) { panic("the hints don't add up") }
    if not survey.collect().is_empty() { panic("an unfinished branch was collected") }
  }

  cpu_time() - start
}

fn main() {
  if not compare("a walk with hints and watches", [false, true], 10, time_walk) {
    panic("hints and watches slowed the walk")
  }

  if not compare("calls beside hinted branches", [1, 100_000], 3, others => time_calls(others)) {
    panic("many hints and watches slowed other calls")
  }
}
