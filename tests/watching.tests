import treesize { Branch, Finished, Listing, Survey, root }
import ./trees { Unreadable, binary, full, hundred, visit_all, visit_top }

test "watched branches are handed over as they finish, inner before outer" {
  var survey = Survey<Text>.new("top")
  survey.watch(root)
  (a, b, c) = visit_top(edit survey)
  for branch in [a, b, c] { survey.watch(branch) }
  survey.skip(a)
  leaves = survey.visit(b, hundred)
  visit_all(edit survey, leaves[..1])
  visit_all(edit survey, survey.visit(c, hundred))
  expect survey.collect()
    == [Finished { branch: a, node: "A", weight: 0 }, Finished { branch: c, node: "C", weight: 95 }]
  expect survey.collect().is_empty()

  survey.skip(leaves[1])
  expect survey.collect().map(it => (it.node, it.weight)) == [("B", 2), ("top", 98)]
  expect survey.report().exact_total() == 98
}

test "watching a branch twice changes nothing" {
  var survey = Survey<Int>.new(1)
  for _ in 0..2 { survey.watch(root) }
  for leaf in survey.visit(root, binary) {
    for _ in 0..2 { survey.watch(leaf) }
    _ = survey.visit(leaf, binary)
  }

  expect survey.collect().map(it => it.weight) == [1, 1, 3]
}

test "a branch that isn't waiting can't be watched" {
  var survey = Survey<Int>.new(1)
  leaves = survey.visit(root, binary)
  survey.skip(leaves[0])
  expect survey.watch(each(root, leaves[0])) fails :not_waiting
  survey.skip(leaves[1])
  expect survey.collect().is_empty()
}

test "a visit that fails adds nothing to a watch, and doesn't finish it" {
  var survey = Survey<Int>.new(1)
  survey.watch(root)
  leaf = survey.visit(root, _ => Listing<Int> { children: [0], weight: Int.max_value() - 1 })[0]
  expect survey.visit(leaf, _ => fail Unreadable {}) fails Unreadable { .. }
  expect survey.visit(leaf, _ => Listing<Int> { children: [], weight: 2 }) fails :too_heavy
  expect survey.collect().is_empty()
  _ = survey.visit(leaf, binary)
  expect survey.collect().map(it => it.weight) == [Int.max_value()]
}

unique type Handle { name: Text }

test "a watched node is handed over even if it can't be copied" {
  var survey = Survey<Handle>.new(Handle { name: "top" })
  survey.watch(root)
  survey.skip(root)
  expect survey.collect()[0].node.name == "top"
}

// The number of a top, and then the position of each child on the way down from it.
type Place = List<Int>

fn is_inside(place: Place, start: Place) -> Bool { place.first_items(start.size) == start }

// A pick chooses among the waiting branches.
type Call =
  | watch(pick: u8)
  | visit(pick: u8, weight: u32, width: Width)
  | skip(pick: u8)
  | collect
  | add_top

type Width = Int where 0 <= it <= 3

// A plain record of a walk, which works out from the places alone what's due to be collected.
type Walk {
  survey: Survey<Place>,
  waiting: List<(Branch, Place)>,
  visited: List<(Place, Int)> = [],
  watched: List<(Branch, Place)> = [],
  due: List<Finished<Place>> = [],
  last_top: Int = 0,
}

fn Walk.make(edit self, call: Call) {
  match call {
    :watch(pick) => {
      entry = @waiting[Int(pick) % @waiting.size]
      @survey.watch(entry.0)
      @watched.push_unique(entry)
    }
    :visit(pick, weight, width) => {
      (branch, place) = @waiting.remove(Int(pick) % @waiting.size)
      children = List.filled_by(width, at => place + [at])
      for at, child in @survey.visit(branch, _ => Listing { children, weight }) {
        @waiting.push((child, children[at]))
      }

      @visited.push((place, weight))
    }
    :skip(pick) => @survey.skip(@waiting.remove(Int(pick) % @waiting.size).0)
    :collect => expect @survey.collect() == replace(edit @due, [])
    :add_top => {
      @last_top += 1
      @waiting.push((@survey.add_top([@last_top]), [@last_top]))
    }
  }

  for (branch, start) in @watched.sorted_by(((_, place)) => -place.size) {
    if @waiting.any(((_, place)) => is_inside(place, start)) { continue }
    weight = @visited.filter(((place, _)) => is_inside(place, start)).sum(it => it.1)
    @due.push(Finished { branch, node: start, weight })
    @watched.retain(it => it.0 != branch)
  }
}

test "each watched branch is handed over once, when it's finished, with the weight visited in it" (
  calls: [Call; 60],
) {
  var walk = Walk { survey: Survey<Place>.new([0]), waiting: [(root, [0])] }
  if each(true, false) { walk.make(:watch(0)) }
  walk.make(:visit(0, 1, 3))
  for call in calls {
    if not walk.waiting.is_empty() { walk.make(call) }
  }

  while not walk.waiting.is_empty() { walk.make(:visit(0, 1, 0)) }
  walk.make(:collect)
  expect walk.watched.is_empty() and walk.survey.collect().is_empty()
}
