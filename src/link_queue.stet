// Decides which link to a shared record is followed next. If a link was pointed at another record,
// following it first would pair the wrong two, so the links in least doubt go first. That's the
// rule under "Which record is which" in README.md.
import ./matcher { LinkPair }

// What speaks against taking a link's two targets for the same record. Each doubt outweighs all
// those below it. lineup.stet and votes.stet work them out.
pub data Doubts {
  is_against_values: Bool = false,  // Their values differ, and another record has those of one.
  is_disputed: Bool = false,        // Other links would pair each of them with another record.
  is_outvoted: Bool = false,        // More links would pair one of them with other records.
  is_against_place: Bool = false,   // Another record is where one of them was expected.
}

Doubts is Ordered

// Links in entries that were matched by key are the best evidence, so they're tried before any
// others. The lanes are sorted by their doubts, and the first has none.
pub type LinkQueue { keyed: Deque<LinkPair> = Deque(), lanes: List<Lane> }

// The links that had these doubts when they were last tried, in the order that they came.
data Lane { doubts: Doubts, links: Deque<LinkPair> = Deque() }

pub fn LinkQueue.new() -> LinkQueue { LinkQueue { lanes: [Lane { doubts: Doubts {} }] } }

pub fn LinkQueue.push(edit self, link: LinkPair) {
  if link.is_keyed { @keyed.push_back(link) } else { @lanes[0].links.push_back(link) }
}

pub fn LinkQueue.pop(edit self) -> LinkPair? { (try @pop_with_doubts()).0 }

// Doubts can grow as more links are found, so a link is tried again each time that its turn comes.
pub fn LinkQueue.pop_least_doubted(edit self, doubts_about: fn(LinkPair) -> Doubts) -> LinkPair? {
  loop {
    (link, earlier_doubts) = try @pop_with_doubts()
    doubts = doubts_about(link)
    if doubts <= earlier_doubts { return link }
    @put_off(link, doubts)
  }
}

fn LinkQueue.pop_with_doubts(edit self) -> (LinkPair, Doubts)? {
  if @keyed.pop_front() is some(link) { return (link, Doubts {}) }
  for edit lane in @lanes {
    if lane.links.pop_front() is some(link) { return (link, lane.doubts) }
  }

  none
}

fn LinkQueue.put_off(edit self, link: LinkPair, doubts: Doubts) {
  index = @lanes.partition_point(lane => lane.doubts < doubts)
  if @lanes.get(index)?.doubts != doubts { @lanes.insert(index, Lane { doubts }) }
  @lanes[index].links.push_back(link)
}
