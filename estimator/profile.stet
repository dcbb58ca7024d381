import ./amount { Amount, times }

// The average shape of the nodes that have been met at one depth.
pub type Profile { nodes: Int = 0, weight: Amount = 0.0, children: Amount = 0.0 }

pub fn Profile.new() -> Profile { Profile {} }

pub fn Profile.add(edit self, weight: Int, child_count: Size) {
  @nodes += 1
  @weight += F64(weight)
  @children += F64(child_count)
}

pub fn Profile.is_empty(self) -> Bool { @nodes == 0 }

// Guesses the size of a branch at this depth from that of one at the next. Where no node has been
// met yet, a branch is taken for a single node of weight 1.
pub fn Profile.typical_size(self, typical_child: Amount) -> Amount {
  if @is_empty() { return 1.0 }
  @weight / F64(@nodes) + times(@children / F64(@nodes), typical_child)
}
