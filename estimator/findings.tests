import ./trail { Step }

type Width = Int where 2 <= it <= 40
type Count = Int where 0 <= it <= 300

// Some probes in a row, which find that a branch has so many children, and go through them in turn.
data Burst { width: Width, first: u8, count: Count }

test "a branch keeps at most 256 probes and one for each child, even as it changes" (
  bursts: [Burst; 6],
) {
  var findings = Findings()
  for Burst { width, first, count } in bursts {
    for at in 0..=count {
      fork = Step { weight: 1, child_count: width, chosen: (Int(first) + at) % width }
      findings.add(Trail([fork, Step { weight: 1, child_count: 0, chosen: none }]))
    }

    expect (copy findings).into_trails().size <= 256 + width
  }
}
