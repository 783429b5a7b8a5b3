// Tracks how far a run of items has shifted between two files, and which cause to blame for that.

pub type Drift {
  inherited: Size?,  // what shifted the start of the run
  total: Int = 0,
  amounts: Map<Size, Int> = Map(),
  recent: List<Size> = [],
}

pub fn Drift.new(inherited: Size?) -> Drift { Drift { inherited } }

// Records that a cause put in this many bytes, or took them out if it's negative.
pub fn Drift.add(edit self, cause: Size, amount: Int) {
  if amount == 0 { return }
  @total += amount
  @amounts.get_or_insert(cause, 0) += amount
  @recent.push(cause)
  while @recent.last() is some(last) and @amounts.get(last) == 0 { _ = @recent.pop() }
}

// Returns the nearest cause in this run whose effect hasn't been undone, as a move's is once the
// record has both left and arrived.
pub fn Drift.latest(self) -> Size? { @recent.last() }

// Returns what has shifted the data here. It's none only if nothing has.
pub fn Drift.blame(self) -> Size? {
  if @total == 0 { @inherited } else { @latest() }
}
