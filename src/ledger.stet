// Says why the distance between two places in a file has changed. Whatever shifted both of them
// isn't the reason, and neither is a move that starts and ends between them.

// A mark in each book. Places with no step between them share one.
pub data Bookmark { all: Size, real: Size }

pub type Ledger { all: Book = Book {}, real: Book = Book {} }

data Book {
  total: Int = 0,
  is_marked: Bool = false,     // There's been no step since the last mark.
  effects: List<Effect> = [],  // by cause
  recent: List<Size> = [],     // causes, of which the last still has an effect
  waiting: List<Size> = [],    // the marks that have no `undoing` yet
  marks: List<Mark> = [],
}

// `next_mark` is the first mark after the cause last put in or took out bytes.
data Effect { amount: Int = 0, next_mark: Size = 0 }

data Mark {
  total: Int,

  // The nearest cause that has an effect here, and its `next_mark`.
  latest: (Size, Size)?,

  // Of all the causes that have an effect here, the one whose effect changes next.
  undoing: Size? = none,
}

pub fn Ledger.new() -> Ledger { Ledger {} }

// Records that a cause put in this many bytes, or took them out if it's negative.
pub fn Ledger.add(edit self, cause: Size, amount: Int, is_real: Bool) {
  @all.add(cause, amount)
  if is_real { @real.add(cause, amount) }
}

// Returns a mark for the current place.
pub fn Ledger.mark(edit self) -> Bookmark { Bookmark { all: @all.mark(), real: @real.mark() } }

// Returns a cause that acted between two marks: a real change, unless those add up to nothing
// there. The distance between the marks has to have changed.
pub fn Ledger.blame_between(self, one: Bookmark, other: Bookmark) -> Size? {
  if @real.marks[one.real].total != @real.marks[other.real].total {
    @real.blame_between(one.real, other.real)
  } else {
    @all.blame_between(one.all, other.all)
  }
}

fn Book.add(edit self, cause: Size, amount: Int) {
  if amount == 0 { return }

  @total += amount
  @is_marked = false
  @effects.grow_to(cause + 1, Effect {})
  effect = @effects[cause]
  while effect.amount != 0 and @waiting.last() is some(mark) and mark >= effect.next_mark {
    @marks[mark].undoing = cause
    _ = @waiting.pop()
  }

  @effects[cause] = Effect { amount: effect.amount + amount, next_mark: @marks.size }
  if @recent.last() != cause { @recent.push(cause) }
  while @recent.last() is some(last) and @effects[last].amount == 0 { _ = @recent.pop() }
}

fn Book.mark(edit self) -> Size {
  if not @is_marked {
    @is_marked = true
    @waiting.push(@marks.size)
    latest = @recent.last().map(cause => (cause, @effects[cause].next_mark))
    @marks.push(Mark { total: @total, latest })
  }

  @marks.size - 1
}

fn Book.blame_between(self, one: Size, other: Size) -> Size? {
  (earlier, later) = (min(one, other), max(one, other))
  if @marks[later].latest is some((cause, next_mark)) and next_mark > earlier { return cause }

  // Every cause that acted between them has been undone, so one had an effect at the earlier mark.
  @marks[earlier].undoing
}
