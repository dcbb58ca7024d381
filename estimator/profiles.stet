// Guesses the typical size of a branch at each depth, from the nodes that visits and probes have
// met there and below.
//
// Each depth's size depends on the next one's, so working it out means climbing from the deepest.
// To keep that climb short, the sizes below the walk are saved, by these rules:
// - The first few depths are open, and the rest are closed. A branch may only wait at an open one.
// - A visit changes only an open depth, and an open depth's size is never saved.
// - A closed depth's saved size is always up to date. It's saved when the depth closes, and again
//   whenever a probe passes through it.

import ./amount { Amount }
import ./profile { Profile }
import ./trail { Step }

// Each list has an item for every depth that has been reached.
pub type Profiles {
  by_depth: List<Profile> = [],
  saved_sizes: List<Amount> = [],
  pub readonly open_count: Size = 0,
}

pub fn Profiles.new() -> Profiles { Profiles {} }

// Opens a depth, and all those above it, so that a branch can wait there.
pub inline fn Profiles.open(edit self, depth: Size) {
  if depth < @open_count { return }
  @reach(depth)
  @open_count = depth + 1
}

// Closes the deepest open depth, where no branch may be waiting.
pub fn Profiles.close_deepest(edit self) {
  // This shows that a loop which closes depths comes to an end.
  claim @open_count == old @open_count - 1

  @open_count -= 1
  @save_size(@open_count)
}

pub fn Profiles.add_visit(edit self, depth: Size, weight: Int, child_count: Size) {
  require depth < @open_count

  @by_depth[depth].add(weight, child_count)
}

// Counts the nodes of a probe that began at an open depth.
pub fn Profiles.add_probe(edit self, depth: Size, steps: [Step]) {
  require depth < @open_count

  for down, step in steps {
    @reach(depth + down)
    @by_depth[depth + down].add(step.weight, step.child_count)
  }

  for closed in reverse @open_count..depth + steps.size { @save_size(closed) }
}

// Visits the open depths from the deepest up, each with its typical size, until `visit` returns
// false.
pub fn Profiles.climb(self, visit: fn(Size, Amount) -> Bool) {
  var typical_size = @saved_size(@open_count)
  for depth in reverse 0..@open_count {
    typical_size = @by_depth[depth].typical_size(typical_size)
    if not visit(depth, typical_size) { return }
  }
}

// Returns the depth at which no node has been met yet, if there is one. Only the last can be.
pub fn Profiles.unexplored_depth(self) -> Size? {
  if (try @by_depth.last()).is_empty() { @by_depth.size - 1 } else { none }
}

// The size that's saved for the next depth has to be up to date.
fn Profiles.save_size(edit self, depth: Size) {
  @saved_sizes[depth] = @by_depth[depth].typical_size(@saved_size(depth + 1))
}

// There's nothing below the last depth.
fn Profiles.saved_size(self, depth: Size) -> Amount {
  if depth == @saved_sizes.size { 0.0 } else { @saved_sizes[depth] }
}

fn Profiles.reach(edit self, depth: Size) {
  while @by_depth.size <= depth {
    @by_depth.push(Profile())
    @saved_sizes.push(0.0)
  }
}
