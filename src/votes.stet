// Counts the links that would pair each two records.
import ./document { Document, NodePair }

pub type Votes { before: Totals, after: Totals, by_pair: Map<NodePair, Size> = Map() }

// How many of the links lead to each record of one file.
data Totals { document: read Document, by_rank: List<Size> }

// How many links lead to both records, and how many would pair each with some other record.
pub data Support { links: Size, against_before: Size, against_after: Size }

fn Totals.new(document: Document) -> Totals {
  Totals { document, by_rank: List.filled(document.records.size, Size(0)) }
}

fn Totals.add(edit self, record: Size) { @by_rank[@document.rank_of(record)] += 1 }

fn Totals.links_to(self, record: Size) -> Size { @by_rank[@document.rank_of(record)] }

pub fn Votes.new(before: Document, after: Document) -> Votes {
  Votes { before: Totals.new(before), after: Totals.new(after) }
}

pub fn Votes.add(edit self, records: NodePair) {
  @before.add(records.before)
  @after.add(records.after)
  @by_pair.get_or_insert(records, 0) += 1
}

pub fn Votes.support(self, records: NodePair) -> Support {
  links = @by_pair.get(records) else panic("the link has been counted")
  Support {
    links,
    against_before: @before.links_to(records.before) - links,
    against_after: @after.links_to(records.after) - links,
  }
}

pub fn Support.is_unanimous(self) -> Bool { @against_before == 0 and @against_after == 0 }

pub fn Support.is_outvoted(self) -> Bool { max(@against_before, @against_after) > @links }

// Pairing these two would rule out two other pairs.
pub fn Support.is_disputed(self) -> Bool { @against_before > 0 and @against_after > 0 }
