// The depths' queue for probes. It measures time in turns, which are the probes that the package
// has placed.
pub type TurnQueue {
  turns: Int = 0,
  waiting_since: List<Int> = [],  // For each depth, how many turns there had been when it joined.
}

pub fn TurnQueue.new() -> TurnQueue { TurnQueue {} }

// Sends a depth to the back of the queue.
pub inline fn TurnQueue.join(edit self, depth: Size) {
  while @waiting_since.size <= depth { @waiting_since.push(0) }
  @waiting_since[depth] = @turns
}

pub fn TurnQueue.take_turn(edit self, depth: Size) {
  @turns += 1
  @join(depth)
}

// How many turns a depth that has joined will have waited, if the next is its own.
pub fn TurnQueue.wait(self, depth: Size) -> Int { @turns + 1 - @waiting_since[depth] }
