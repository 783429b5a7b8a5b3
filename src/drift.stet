// Tracks how far a run of items has shifted between two files, and which cause to blame for that.

// Why something is at another offset. `real_total` is how far the real changes have shifted it.
pub data Shift { nearest: Size? = none, nearest_real: Size? = none, real_total: Int = 0 }

// Real changes come first, unless they add up to nothing. It's none only if there's no shift.
pub fn Shift.blame(self) -> Size? {
  if @nearest is none or @real_total == 0 { @nearest } else { @nearest_real }
}

pub type Drift {
  inherited: Shift,  // that of the start of the run
  all: Steps = Steps {},
  real: Steps = Steps {},
}

data Steps { total: Int = 0, amounts: Map<Size, Int> = Map(), recent: List<Size> = [] }

fn Steps.add(edit self, cause: Size, amount: Int) {
  if amount == 0 { return }
  @total += amount
  @amounts.get_or_insert(cause, 0) += amount
  @recent.push(cause)
  while @recent.last() is some(last) and @amounts.get(last) == 0 { _ = @recent.pop() }
}

fn Steps.nearest(self, inherited: Size?) -> Size? {
  if @total == 0 { inherited } else { @recent.last() }
}

pub fn Drift.new(inherited: Shift) -> Drift { Drift { inherited } }

// Records that a cause put in this many bytes, or took them out if it's negative.
pub fn Drift.add(edit self, cause: Size, amount: Int, is_real: Bool) {
  @all.add(cause, amount)
  if is_real { @real.add(cause, amount) }
}

// Returns the nearest cause in this run whose effect hasn't been undone, as a move's is once the
// record has both left and arrived.
pub fn Drift.latest(self) -> Size? { @all.recent.last() }

// Returns what has shifted the data here.
pub fn Drift.shift(self) -> Shift {
  Shift {
    nearest: @all.nearest(@inherited.nearest),
    nearest_real: @real.nearest(@inherited.nearest_real),
    real_total: @inherited.real_total + @real.total,
  }
}

pub fn Drift.blame(self) -> Size? { @shift().blame() }
