// Proves that a probe never enters a finished branch. A survey can't see where a node lies, so here
// each node is its own place in the tree. This file is only here for its proofs.
import ../treesize { Branch, Budget, Listing, Survey, Weight }

// The number of a top, and then the position of each child on the way down from it. One place lies
// inside the branch at another if it begins with that one.
pub type Place = List<Size>

// What a listing finds. It may differ each time, as in a tree that changes, or be unreadable.
pub data Contents { child_count: Size, weight: Weight }

pub data Unreadable {}

// Any walk of any trees, with the caller's own record of the places that it has visited or skipped.
pub type Walk { survey: Survey<Place>, passed: List<Place> = [], last_top: Size = 0 }
  claim are_probes_inside(@survey)
  // Waiting branches don't overlap, and nothing inside one has been passed.
  claim every branch: Branch {
    every other: Branch {
      if @survey.node(other) is some(place) and is_inside(place, @survey, branch) {
        other == branch
      }
    }
  }
  claim every place in @passed { not is_to_come(place, @survey) }
  // Every place so far is under one of the tops so far, so the next top is apart from them all.
  claim every place in @passed { is_under_tops(place, @last_top) }
  claim every branch: Branch {
    if @survey.node(branch) is some(place) { is_under_tops(place, @last_top) }
  }
  claim every pub method {
    every place in old @passed {
      if (old self).is_finished(place) { @is_finished(place) }
    }
  }

pub fn Walk.new() -> Walk { Walk { survey: Survey<Place>.new([0]) } }

pub fn Walk.add_top(edit self) {
  next: Size = @last_top + 1
  _ = @survey.add_top([next]) catch _ { return }
  @last_top = next
}

pub fn Walk.visit(edit self, branch: Branch, contents: Contents?) {
  place = copy (@survey.node(branch) else return)
  _ = @survey.visit(branch, node => listing_at(node, contents)) catch _ { return }
  @passed.push(place)
}

pub fn Walk.skip(edit self, branch: Branch) {
  claim if (old @survey).node(branch) is some(start) { @is_finished(start) }

  place = copy (@survey.node(branch) else return)
  @survey.skip(branch) catch _ { return }
  @passed.push(place)
}

pub fn Walk.report(edit self) { _ = @survey.report() }

pub fn Walk.hint(edit self, branch: Branch, size: Weight) {
  @survey.hint(branch, size) catch _ {}
}

pub fn Walk.watch(edit self, branch: Branch) {
  @survey.watch(branch) catch _ {}
}

pub fn Walk.collect(edit self) { _ = @survey.collect() }

// Returns each place that the probes tried to list, even if one of them was unreadable.
pub fn Walk.probe(
  edit self,
  budget: Budget,
  look: fn(Place) -> Contents?,
  random: fn() -> u64,
) -> List<Place> {
  claim every place in result { is_to_come(place, @survey) and @is_open(place) }

  var listed = List<Place>()
  _ = @survey.probe(budget, place => {
    invariant are_probes_inside(@survey) and @survey.has_same_walk(old @survey)
    invariant every earlier in listed { is_to_come(earlier, old @survey) }

    listed.push(place)
    listing_at(place, look(place))
  }, random) catch _ {
    0
  }

  listed
}

// Does the same for one branch, which its probes never leave.
pub fn Walk.probe_branch(
  edit self,
  branch: Branch,
  budget: Budget,
  look: fn(Place) -> Contents?,
  random: fn() -> u64,
) -> List<Place> {
  claim every place in result { is_inside(place, @survey, branch) and @is_open(place) }

  var listed = List<Place>()
  _ = @survey.probe_branch(branch, budget, place => {
    invariant are_probes_inside(@survey) and @survey.has_same_walk(old @survey)
    invariant every earlier in listed { is_inside(earlier, old @survey, branch) }

    listed.push(place)
    listing_at(place, look(place))
  }, random) catch _ {
    0
  }

  listed
}

fn listing_at(place: Place, contents: Contents?) -> Listing<Place> {
  claim if succeeds {
    every position, child in result.children { child == place + [position] }
  }

  Contents { child_count, weight } = contents else fail Unreadable {}
  Listing { children: List.filled_by(child_count, position => place + [position]), weight }
}

// Whether the walk has passed a place, and no branch inside it is waiting.
spec fn Walk.is_finished(self, place: Place) -> Bool {
  @passed.has(place) and every branch: Branch {
    if @survey.node(branch) is some(start) { not place.is_prefix_of(start) }
  }
}

// Whether a place hasn't been passed, and lies in no finished branch.
spec fn Walk.is_open(self, place: Place) -> Bool {
  every start in @passed {
    start != place and not (start.is_prefix_of(place) and @is_finished(start))
  }
}

// Whether a place lies inside a branch that's waiting.
spec fn is_inside(place: Place, survey: Survey<Place>, branch: Branch) -> Bool {
  survey.node(branch) is some(start) and start.is_prefix_of(place)
}

spec fn is_under_tops(place: Place, last_top: Size) -> Bool {
  place.size > 0 and place[0] <= last_top
}

spec fn is_to_come(place: Place, survey: Survey<Place>) -> Bool {
  any branch: Branch { is_inside(place, survey, branch) }
}

// Whether each probe that was cut short will go on inside the branch that it's filed under.
spec fn are_probes_inside(survey: Survey<Place>) -> Bool {
  every branch: Branch {
    if survey.paused_at(branch) is some(place) { is_inside(place, survey, branch) }
  }
}
