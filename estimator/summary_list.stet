// A list that keeps the merger of all its items up to date, in logarithmic time for each change. A
// running total wouldn't do, since subtracting a guess of 1e30 from one leaves mostly rounding
// error.

pub trait Summary: Plain {
  empty() -> Self uses nothing
  merged(self, other: Self) -> Self uses nothing
}

// The items start halfway along `nodes`. Before that, node i merges nodes 2i and 2i + 1.
pub type SummaryList<T: Summary> { nodes: List<T> = [], size: Size = 0 }

pub fn SummaryList.new() -> SummaryList<T> { SummaryList {} }

pub fn SummaryList.total(self) -> T {
  if @size == 0 { T.empty() } else { @nodes[1] }
}

pub fn SummaryList.push(edit self, item: T) {
  if @size == @capacity() { @resize(max(1, 2 * @size)) }
  @size += 1
  @set(@size - 1, item)
}

pub fn SummaryList.set(edit self, position: Size, item: T) {
  require position < @size

  var at = @capacity() + position
  @nodes[at] = item
  while at > 1 {
    at /= 2
    @refresh(at)
  }
}

// Moves the last item into the gap, as a Map does.
pub fn SummaryList.swap_remove(edit self, position: Size) {
  require position < @size

  last = @size - 1
  @set(position, @nodes[@capacity() + last])
  @set(last, T.empty())
  @size = last
}

pub fn SummaryList.shrink_to_fit(edit self) {
  var capacity = @capacity()
  while capacity > 0 and @size <= capacity / 2 { capacity /= 2 }
  if capacity < @capacity() { @resize(capacity) }
}

pub fn SummaryList.capacity(self) -> Size { @nodes.size / 2 }

fn SummaryList.refresh(edit self, at: Size) {
  @nodes[at] = @nodes[2 * at].merged(@nodes[2 * at + 1])
}

fn SummaryList.resize(edit self, capacity: Size) {
  require capacity >= @size

  var nodes = List.filled(capacity, T.empty())
  nodes.extend(@nodes[@capacity()..][..@size])
  nodes.grow_to(2 * capacity, T.empty())
  @nodes = nodes
  for at in reverse 1..capacity { @refresh(at) }
}
