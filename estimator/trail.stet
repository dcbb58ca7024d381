import ./amount { Amount, times }

// What a probe found at one node, and the position of the child that it went on to.
pub data Step { weight: Int, child_count: Size, chosen: Size? }
  where if chosen is some(position) { position < child_count }

// A step, with Knuth's estimate of the branch that starts there, and whether the probe had a choice
// anywhere in that branch.
type Mark { step: Step, size: Amount, has_fork: Bool }

// The path of a probe that reached a leaf. It's kept in reverse, so that its first step is cheap to
// remove.
pub type Trail { marks: List<Mark> } where not marks.is_empty()

pub fn Trail.new(steps: [Step]) -> Trail {
  require not steps.is_empty()

  var marks = List<Mark>(), size: Amount = 0.0, has_fork = false
  for step in reverse steps {
    size = F64(step.weight) + times(F64(step.child_count), size)
    has_fork = has_fork or step.child_count > 1
    marks.push(Mark { step, size, has_fork })
  }

  Trail { marks }
}

// The size that the branch would have if each child were like the one that the probe chose.
pub fn Trail.estimate(self) -> Amount { @first_mark().size }

// A probe that never had a choice has seen its whole branch.
pub fn Trail.is_exact(self) -> Bool { not @first_mark().has_fork }

// What the probe found at its branch's first node.
pub fn Trail.first_step(self) -> Step { @first_mark().step }

// The rest of a probe is a fair probe of the child that it went through. This returns that child's
// position and the rest, or none if the first node was a leaf or no longer has as many children.
pub fn Trail.below(take self, child_count: Size) -> (Size, Trail)? {
  step = @first_step()
  if step.child_count != child_count { return none }

  chosen = try step.chosen
  var marks = take @marks
  _ = marks.pop()
  (chosen, Trail { marks })
}

fn Trail.first_mark(self) -> Mark { @marks[@marks.size - 1] }

// Picks a position. A remainder also suits generators that fill only 32 bits. Its bias is far below
// a probe's noise.
pub fn pick(count: Size, random: u64) -> Size {
  require count > 0

  Int(random % u64(count))
}
