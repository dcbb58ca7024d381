import ./trail { Step, Trail }

// Every probe counts in its branch's estimate, but if they were all kept for the branch's children,
// hours of probing would fill the memory.
const max_early = 256

// The trails that a branch keeps for its children: the first few, and one more for each child, so
// that a child isn't forgotten because it was found late.
pub type KeptTrails {
  early: List<Trail> = [],
  later: Map<Size, Trail> = Map(),  // By the position of the child that each went through.
  child_count: Size = 0,            // As the latest probe saw it.
}
  claim @early.size <= 256 and @later.size <= @child_count
  claim every child, trail in @later { child < @child_count and trail.first_step().chosen == child }

pub fn KeptTrails.new() -> KeptTrails { KeptTrails {} }

pub fn KeptTrails.add(edit self, take trail: Trail) {
  spec step = (old trail).first_step()

  claim @child_count == step.child_count

  // While the number of children stays the same, a child that a probe has reached keeps a trail.
  claim every child in 0..step.child_count {
    if step.chosen == child or (old self).reaches(child, step.child_count) {
      @reaches(child, step.child_count)
    }
  }

  Step { child_count, chosen, .. } = trail.first_step()
  if child_count < @child_count { @later.retain((child, _) => child < child_count) }
  @child_count = child_count

  if @early.size < max_early {
    @early.push(trail)
  } else if chosen is some(child) and not has_trail(@later, child, child_count) {
    @later[child] = trail
  }

  proof pigeonhole_in_range(@later.keys(), key => key, 0, child_count)
}

// Returns the early trails, and a later one for each child that none of those went through.
pub fn KeptTrails.into_list(take self) -> List<Trail> {
  claim every child: Size {
    every count: Size {
      if (old self).reaches(child, count) { any_reaches(result, child, count) }
    }
  }

  var trails = take @early, later = take @later
  for trail in trails {
    invariant every child, other in old @later {
      identical(later.get(child), some(other))
        or any_reaches(trails, child, other.first_step().child_count)
    }

    Step { child_count, chosen, .. } = trail.first_step()
    if chosen is some(child) and has_trail(later, child, child_count) { later.swap_remove(child) }
  }

  for (_, trail) in later.into_list() { trails.push(trail) }
  trails
}

// A trail that saw another number of children wouldn't pass to the child, so it doesn't count.
fn has_trail(trails: Map<Size, Trail>, child: Size, child_count: Size) -> Bool {
  trails.get(child)?.first_step().child_count == child_count
}

spec fn KeptTrails.reaches(self, child: Size, child_count: Size) -> Bool {
  any_reaches(@early + @later.values(), child, child_count)
}

// Whether some trail goes through a child, and saw that it's one of so many.
spec fn any_reaches(trails: [Trail], child: Size, child_count: Size) -> Bool {
  trails.any(trail => {
    trail.first_step().chosen == child and trail.first_step().child_count == child_count
  })
}
