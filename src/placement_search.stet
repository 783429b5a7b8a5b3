// Searches for offsets at which every link fits its field, for a content whose usual order won't
// do. It sees only the content, so files that mean the same still get the same offsets.
import ./content { Content }
import ./document { Span }
import ./layout { Layout, no_size_limit }
import ./number { Kind, Number }
import ./placement { Placement, pin_of }

// Fitting narrow links is NP-hard, so the search gives up. It has enough steps to try every order
// of about seven records, or to make small repairs throughout a large file. Changing these numbers
// can change what a file normalizes to.
const base_steps = 1_000_000
const steps_per_link = 16

// A link, as a limit on where its two ends can go.
data Tie { target: Size, origin: Origin?, kind: Kind, null: Number? }

// A relative link counts from this far into a record.
data Origin { record: Size, distance: Size }

// `skipped` is how many waiting records were passed over to choose this one.
data Choice { record: Size, skipped: Size, end: Size }

type Search {
  layout: read Layout,
  content: read Content,
  ties: List<List<Tie>>,  // for each record, those with an end in it
  offsets: List<Size?>,
  taken: List<Span> = [],  // by fixed records and roots that have an offset of their own, in order
  min_file_size: Size = 0,
  max_file_size: i128 = no_size_limit,
  end_root: Size? = none,  // unless it's fixed
  steps_left: Int = 0,
}

// Starts from `usual_order`, which has every record that needs a place, and then from the order
// that the links' ranges suggest. Empty records that aren't fixed are left at 0, since any offset
// will do for them.
pub fn search(layout: Layout, content: Content, usual_order: [Size]) -> Placement? {
  var state = Search.new(layout, content)
  order = state.holders_first(usual_order.filter(record => {
    state.offsets[record] is none and content.records[record].size() > 0
  }))

  end = state.place_near(order)
    else try state.place_near(state.holders_first(state.by_urgency(order)))
  Placement {
    offsets: state.offsets.map(offset => offset else 0),
    file_size: max(end, state.min_file_size),
  }
}

fn Search.new(layout: Layout, content: Content) -> Search {
  var state = Search {
    layout,
    content,
    ties: content.records.map(_ => List<Tie>()),
    offsets: List.filled(content.records.size, none),
  }

  for index, record in content.records {
    match pin_of(layout, content, index) {
      :free => {}
      :at(offset) => state.pin(index, offset)
      :last(none) => state.end_root = index
      :last(some(offset)) => {
        state.pin(index, offset)
        state.max_file_size = min(state.max_file_size, offset + record.size())
      }
    }

    state.add_limits(index)
  }

  state.taken.sort_by_int(span => span.start)
  state
}

fn Search.pin(edit self, record: Size, offset: Size) {
  end: Size = offset + @content.records[record].size()
  @offsets[record] = offset
  @min_file_size = max(@min_file_size, end)
  if end > offset { @taken.push(Span { start: offset, end }) }
}

fn Search.add_limits(edit self, holder: Size) {
  record = @content.records[holder]
  for hole in @content.holes[record.first_hole..record.end_hole] {
    match (@layout.fields[hole.field].form, hole.filling) {
      (:file_size(kind), _) => @max_file_size = min(@max_file_size, kind.highest)
      (:link(link), :link(target)) if not @content.records[target].can_be_anywhere() => {
        var tie = Tie { target, origin: none, kind: link.kind, null: link.null }
        if link.base is not :start {
          if target == holder { continue }  // Its value is the same wherever the record goes.
          distance: Size = link.base.origin(hole.at, hole.holder) - record.start
          tie.origin = Origin { record: holder, distance }
          @ties[holder].push(tie)
        }

        @ties[target].push(tie)
      }
      else => {}
    }
  }
}

// Returns whether the target has to come after a record that hasn't been placed.
fn Search.is_holding_back(self, tie: Tie) -> Bool {
  tie.kind.lowest == 0 and tie.origin is some(origin) and @offsets[origin.record] is none
}

// An unsigned relative link can only point forward, so this puts each record off until just after
// the last one that has such a link to it. The search would take quadratic time to find that order.
fn Search.holders_first(self, order: [Size]) -> List<Size> {
  // A record waits for each such link, and for its own turn.
  var waits = List.filled_by(@ties.size, record => {
    1 + @ties[record].count(tie => tie.target == record and @is_holding_back(tie))
  })

  var sorted = List<Size>(), released = List<Size>()
  for next in order {
    released.push(next)
    while released.pop() is some(record) {
      waits[record] -= 1
      if waits[record] > 0 { continue }
      sorted.push(record)
      for tie in reverse @ties[record] {
        if tie.target != record and @is_holding_back(tie) { released.push(tie.target) }
      }
    }
  }

  if sorted.size != order.size { panic("forward links form no cycle") }
  sorted
}

// Sorts records by how late their links let them end. Those that only the root at the end links to
// come after those, by how early they can start, and then that root.
fn Search.by_urgency(self, order: [Size]) -> List<Size> {
  urgencies = List.filled_by(@ties.size, record => {
    var latest_end = i128.max_value(), earliest_start = i128.min_value()
    for tie in @ties[record] {
      if tie.target != record { continue }
      var distance = 0
      if tie.origin is some(origin) {
        distance = origin.distance + (@content.records[origin.record].fixed_at else 0)
      }

      if tie.origin is some(origin) and origin.record == @end_root {
        earliest_start = max(earliest_start, distance + tie.kind.lowest)
      } else {
        latest_end = min(latest_end, distance + tie.kind.highest + @content.records[record].size())
      }
    }

    (record == @end_root, latest_end, earliest_start)
  })

  order.sorted_by(record => urgencies[record])
}

// The room before and between the roots and fixed records is a last resort.
fn Search.place_near(edit self, order: [Size]) -> Size? {
  @place_all(order, @min_file_size) else @place_all(order, 0)
}

// Places the records one after another, and returns where they end. It takes the first waiting one
// that fits, and undoes its last choice if none does. If it gives up, it leaves none placed.
fn Search.place_all(edit self, order: [Size], start: Size) -> Size? {
  var waiting = order.reversed(), choices = List<Choice>(), skipped: Size = 0
  @steps_left = base_steps + steps_per_link * @content.holes.size
  while @steps_left > 0 {
    at = choices.last()?.end else start
    if waiting.is_empty() { return at }

    if skipped == waiting.size {
      choice = try choices.pop()
      @steps_left -= 1
      @offsets[choice.record] = none
      waiting.insert(waiting.size - choice.skipped, choice.record)
      skipped = choice.skipped + 1
      continue
    }

    record = waiting[waiting.size - 1 - skipped]
    @steps_left -= 1 + @ties[record].size
    if (record != @end_root or waiting.size == 1) and @first_fit(record, at) is some(offset) {
      @steps_left -= skipped
      @offsets[record] = offset
      _ = waiting.remove(waiting.size - 1 - skipped)
      choices.push(Choice { record, skipped, end: offset + @content.records[record].size() })
      skipped = 0
    } else {
      skipped += 1
    }
  }

  for choice in choices { @offsets[choice.record] = none }
  none
}

// The offsets that one link allows for a record. At `barred`, the link would read as null.
data Window { lowest: i128, highest: i128, barred: i128? }

// Returns none if the link's other end hasn't been placed.
fn Search.window(self, record: Size, tie: Tie) -> Window? {
  if tie.origin is some(origin) and origin.record == record {
    reach = i128(try @offsets[tie.target]) - origin.distance
    return Window {
      lowest: reach - tie.kind.highest,
      highest: reach - tie.kind.lowest,
      barred: tie.null.map(null => reach - null),
    }
  }

  var base: i128 = 0
  if tie.origin is some(origin) { base = (try @offsets[origin.record]) + origin.distance }
  Window {
    lowest: base + tie.kind.lowest,
    highest: base + tie.kind.highest,
    barred: tie.null.map(null => base + null),
  }
}

// Returns the first offset from `at` on that suits the records that have been placed.
fn Search.first_fit(edit self, record: Size, at: Size) -> Size? {
  size = @content.records[record].size()
  var offset: i128 = at, highest = @max_file_size - size, barred = Set<i128>()
  if record == @end_root { offset = max(offset, @min_file_size - size) }
  if @layout.gaps is none { highest = min(highest, at) }
  for tie in @ties[record] {
    if tie.target == record and @is_holding_back(tie) { return none }
    window = @window(record, tie) else continue
    offset = max(offset, window.lowest)
    highest = min(highest, window.highest)
    if window.barred is some(null) { barred.add(null) }
  }

  alignment = @layout.shapes[@content.records[record].shape].alignment
  var passed = 0
  while offset <= highest {
    start = Size(offset)
    if start % alignment != 0 {
      offset = start.round_up(alignment)
    } else if barred.has(offset) {
      offset += 1
    } else if @taken.get(@taken.partition_point(span => span.end <= start)) is some(next)
        and next.start < start + size {
      offset = next.end

      // Passing the roots is free, but a file can have any number of fixed records.
      passed += 1
      if passed > @layout.roots.size { @steps_left -= 1 }
    } else {
      return start
    }
  }

  none
}
