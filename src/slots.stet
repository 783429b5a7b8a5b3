// Sets out the things that can change places, for tracing: two files' records, or two lists'
// entries.
import ./document { Document, NodePair, Span }
import ./order
import ./pairing { Fate }

// A record or a list entry, and the gap before it.
pub data Slot { node: Size, gap: Span }

// `list` is a node of the second file.
pub type RunKind = records | entries(list: Size)

// Each file's slots, in order. There's an item for each of `news`, which ranks it among `olds`.
pub data Run { kind: RunKind, olds: List<Slot>, news: List<Slot>, items: List<order.Item> }

// The records have to be in file order, with none inside another.
pub fn of_records(
  before: Document,
  after: Document,
  after_fates: [Fate],
  old_records: [Size],
  new_records: [Size],
) -> Run {
  // A record's rank among the slots can be lower than its rank in the file, as some have no slot.
  var ranks = List<Size?>.filled(before.records.size, none)
  for rank, record in old_records { ranks[before.rank_of(record)] = rank }

  items = new_records.map(record => {
    partner = after_fates[record].partner else return order.Item { rank: none }
    (was, now) = (before.nodes[partner], after.nodes[record])
    order.Item { rank: ranks[was.rank], size: now.size(), is_in_place: was.start == now.start }
  })

  Run {
    kind: :records,
    olds: record_slots(before, old_records),
    news: record_slots(after, new_records),
    items,
  }
}

fn record_slots(document: Document, records: [Size]) -> List<Slot> {
  var slots = List<Slot>(), at: Size = 0
  for record in records {
    node = document.nodes[record]
    slots.push(Slot { node: record, gap: Span { start: at, end: node.start } })
    at = node.end
  }

  slots
}

// Returns what's left of a file after its records' slots.
pub fn last_gap(document: Document, slots: [Slot]) -> Span {
  start = if slots.last() is some(last) { document.nodes[last.node].end } else { 0 }
  Span { start, end: document.bytes.size }
}

pub fn of_entries(before: Document, after: Document, after_fates: [Fate], lists: NodePair) -> Run {
  olds = entry_slots(before, lists.before)
  news = entry_slots(after, lists.after)
  distance = after.nodes[lists.after].start - before.nodes[lists.before].start
  items = news.map(slot => {
    partner = after_fates[slot.node].partner else return order.Item { rank: none }
    (was, now) = (before.nodes[partner], after.nodes[slot.node])
    rank: Size = partner - olds[0].node
    order.Item { rank, size: now.size(), is_in_place: was.start + distance == now.start }
  })

  Run { kind: :entries(lists.after), olds, news, items }
}

fn entry_slots(document: Document, list: Size) -> List<Slot> {
  entries = document.children(list)
  List.filled_by(entries.size(), index => {
    node: Size = entries.start + index
    Slot { node, gap: Span { start: document.nodes[node].start, end: document.nodes[node].start } }
  })
}
