// Draws two builds with texts, gaps, moves and alignment, and works out from README.md's rule which
// cause should get each shifted byte. It asks the program only which records moved.
import codec
import random
import ./document { Document }
import ./pairing
import ./reader
import ./samples { layout_of }
import ./trace { Trace }

const count = 5

const layout_text = `gaps fill 0; root r at 0; record r {; size: u16 file_size; e: e[5]; }`
  + `; record e {; to: u16 -> s; }`
  + `; record s align N {; key: u8; t: text; near: i16 -> s from field; }`

// A record, and the gap before it apart from alignment. `near` is the key of its link's target.
data Item { near: Int, letters: Int = 1, gap: Int = 0, fill: u8 = 0 }

// `places` has the keys in file order.
data Build { alignment: Int, items: List<Item>, places: List<Int>, tail: Int = 0 }

// Sizes are small, so that changes often cancel out.
fn Build.change(edit self, edit rng: random.Rng) {
  (i, j) = (rng.below(count), rng.below(count))
  match rng.below(9) {
    0..=3 => @items[i].letters = rng.below(4)
    4 | 5 => @items[i].gap = rng.below(5)
    6 => @items[i] = Item { ..@items[i], gap: rng.below(3), fill: 0xee }
    7 => @tail = rng.below(3)
    else => {
      key = @places.remove(i)
      @places.insert(j, key)
    }
  }
}

// Where a record and its link are, and the size of the whole gap before it.
data Spot { start: Int = 0, link: Int = 0, gap: Int = 0, is_unexplained: Bool = false }

fn Spot.size(self) -> Int { @link + 2 - @start }

data Written { bytes: List<u8>, spots: List<Spot>, places: List<Int>, tail: Int }

fn Build.write(self) -> Written {
  var bytes = List.filled(2 + 2 * count, u8(0)), spots = List.filled(count, Spot {})
  for key in @places {
    item = @items[key]
    start = (bytes.size + item.gap).round_up(@alignment)
    gap = start - bytes.size
    is_unexplained = gap > 0 and item.fill != 0
    spots[key] = Spot { start, link: start + item.letters + 2, gap, is_unexplained }
    bytes.grow_by(gap, item.fill)
    bytes.push(u8(key))
    bytes.grow_by(item.letters, 0x61)
    bytes.grow_by(3, 0)
  }

  bytes.grow_by(@tail, 0)
  store(edit bytes, 0, bytes.size)
  for key, spot in spots {
    store(edit bytes, 2 + 2 * key, spot.start)
    store(edit bytes, spot.link, spots[@items[key].near].start - spot.link)
  }

  Written { bytes, spots, places: @places, tail: @tail }
}

fn store(edit bytes: [u8], at: Int, value: Int) {
  bytes[at..at + 2].copy_from(u16.wrap(value).le_bytes())
}

// A cause, by the key of its record. Only `text` is a real change.
type Reason = text(Int) | gap(Int) | last_gap | move(Int) | unexplained

data Step { reason: Reason, amount: Int }

fn total(steps: [Step]) -> Int { steps.sum(step => step.amount) }

fn real_ones(steps: [Step]) -> List<Step> { steps.filter(step => step.reason is :text(_)) }

fn nearest(steps: [Step]) -> Reason? {
  steps.last_where(step => {
    step.amount != 0 and total(steps.filter(other => other.reason == step.reason)) != 0
  })?.reason
}

fn blamed(steps: [Step]) -> Reason? {
  if total(real_ones(steps)) != 0 { nearest(real_ones(steps)) } else { nearest(steps) }
}

// All that was put in or taken out, and for each record, how much of that precedes its start. Its
// text's step comes right after those.
data Walk { steps: List<Step> = [], marks: List<Int> }

fn Walk.add(edit self, reason: Reason, amount: Int) { @steps.push(Step { reason, amount }) }

fn Walk.leave(edit self, first: Written, keys: [Int]) {
  for key in keys {
    spot = first.spots[key]
    @add(if spot.is_unexplained { :unexplained } else { :move(key) }, -spot.gap)
    @add(:move(key), -spot.size())
  }
}

fn walk(first: Written, second: Written, alignment: Int, movers: [Int]) -> Walk {
  var state = Walk { marks: List.filled(count, 0) }, next = 0
  for key in second.places {
    (was, now) = (first.spots[key], second.spots[key])
    if movers.has(key) {
      state.add(if now.is_unexplained { :unexplained } else { :move(key) }, now.gap)
    } else {
      rank = first.places.find(key) else panic("both builds have each key")
      state.leave(first, first.places[next..rank])
      next = rank + 1
      reason: Reason = if was.is_unexplained or now.is_unexplained {
        :unexplained
      } else if max(was.gap, now.gap) < alignment and blamed(state.steps) is some(shifter) {
        shifter
      } else {
        :gap(key)
      }

      state.add(reason, now.gap - was.gap)
    }

    state.marks[key] = state.steps.size
    state.add(:text(key), now.size() - was.size())
    if movers.has(key) { state.add(:move(key), was.size()) }
  }

  state.leave(first, first.places[next..])
  state.add(:last_gap, second.tail - first.tail)
  state
}

data Answer { after: read Document, trace: read Trace }

fn Answer.key_of(self, record: Size) -> Int { @after.bytes[@after.nodes[record].start] }

fn Answer.reason_at(self, at: Int) -> Reason? {
  blame = try (try @trace.stretches.first_where(stretch => at < stretch.end)).blame
  match @trace.causes.list[blame.cause] {
    :changed(_, field) => :text(@key_of(@after.nodes[field].parent))
    :resized_gap(some(record), _, _) => :gap(@key_of(record))
    :resized_gap(none, _, _) => :last_gap
    :moved(_, record) => :move(@key_of(record))
    :unexplained => :unexplained
    else => panic("drawn builds have no other causes")
  }
}

data Pair { first: Written, second: Written, items: List<Item>, movers: List<Int>, walk: Walk }

fn for_drawn_pairs<E>(seed: u64, check: fn(Pair, Answer) fails E) {
  var rng = random.new(seed)
  alignment = [1, 2, 4][rng.below(3)]
  layout = layout_of(layout_text.replace("N", "{alignment}"))
  for _ in 0..20 {
    items = List.filled_by(count, _ => Item { near: rng.below(count) })
    var build = Build { alignment, items, places: List.filled_by(count, key => Int(key)) }
    for _ in 0..rng.below(4) { build.change(edit rng) }
    first = build.write()
    for _ in 0..rng.between(2, 8) { build.change(edit rng) }
    second = build.write()
    Log.line("{codec.hex(first.bytes)} and {codec.hex(second.bytes)}, aligned to {alignment}")

    (before, after) = (reader.read(layout, first.bytes), reader.read(layout, second.bytes))
    traced = trace.trace(before, after, pairing.pair(before, after))
    answer = Answer { after, trace: traced }
    movers = traced.causes.list.filter_map(cause => {
      if cause is :moved(_, record) { answer.key_of(record) } else { none }
    })

    check(
      Pair { first, second, items, movers, walk: walk(first, second, alignment, movers) },
      answer,
    )
  }
}

fn Pair.link_values(self, key: Int) -> (u16?, u16?) {
  (@first.bytes.le16(@first.spots[key].link), @second.bytes.le16(@second.spots[key].link))
}

test "a value that real changes shifted, and that didn't move, counts under one" (seed: u64) {
  for_drawn_pairs(seed, (pair, answer) => {
    for key, spot in pair.second.spots {
      if pair.movers.has(key) or spot.start == pair.first.spots[key].start { continue }
      real_shift = total(real_ones(pair.walk.steps[..pair.walk.marks[key]]))
      expect real_shift == 0 or answer.reason_at(spot.start) is some(:text(_))
    }
  })
}

test "shifted data, absolute links, the size and the lost end follow the rule" (seed: u64) {
  for_drawn_pairs(seed, (pair, answer) => {
    steps = pair.walk.steps
    for key, now in pair.second.spots {
      (was, mark, has_moved) = (pair.first.spots[key], pair.walk.marks[key], pair.movers.has(key))
      if was.start != now.start {
        expected: Reason? = if has_moved { :move(key) } else { blamed(steps[..mark]) }
        expect answer.reason_at(now.start) == expected
        expect answer.reason_at(2 + 2 * key) == expected
      }

      // A link that keeps its value is just data after the text.
      if was.link != now.link and pair.link_values(key).0 == pair.link_values(key).1 {
        expected: Reason? = if has_moved {
          nearest([steps[mark]]) else :move(key)
        } else {
          blamed(steps[..mark + 1])
        }

        expect answer.reason_at(now.link) == expected
      }
    }

    (old_size, new_size) = (pair.first.bytes.size, pair.second.bytes.size)
    if old_size != new_size { expect answer.reason_at(0) == blamed(steps) }
    if old_size > new_size { expect answer.reason_at(new_size) == blamed(steps) }
  })
}

test "a relative link follows the rule for what's between its ends" (seed: u64) {
  for_drawn_pairs(seed, (pair, answer) => {
    for key, item in pair.items {
      if pair.link_values(key).0 == pair.link_values(key).1 { continue }
      reason =
        answer.reason_at(pair.second.spots[key].link) else panic("a changed link has a cause")
      if key != item.near
          and [key, item.near].first_where(end => pair.movers.has(end)) is some(end) {
        expect reason == :move(end)
        continue
      }

      (origin, target) = (pair.walk.marks[key] + 1, pair.walk.marks[item.near])
      (start, end) = (min(origin, target), max(origin, target))
      between = pair.walk.steps[start..end].filter(step => step.amount != 0)
      expect between.any(step => step.reason == reason)
      expect total(real_ones(between)) == 0 or reason is :text(_)

      // If a cause began outside the link, several may be as near.
      if between.all(step => pair.walk.steps[..start].all(other => other.reason != step.reason)) {
        expect reason == blamed(between)
      }
    }
  })
}
