// Says how empty records are traced. They take no room, so their offsets don't put them in order.
// - Those at one offset haven't passed each other.
// - One that's inside another record, in either file, is *inner*, and has no slot in either. It was
//   only shifted if it went as far as an edge of a field that it's in or next to. Otherwise it
//   moved, if its offset changed.
import ./document { Document, NodePair }
import ./pairing { Fate, Pairing }

pub type InnerRecords {
  before: read Document,
  after: read Document,
  after_fates: [Fate],
  in_order: List<Size>,      // the second file's inner records
  is_uncarried: List<Bool>,  // by rank, whether it's one of those that no field has carried along
}

pub type Edge = start | end

// Returns each file's records that have slots, in the order to trace them, and the inner ones.
pub fn separate(
  before: Document,
  after: Document,
  pairing: Pairing,
) -> (List<Size>, List<Size>, InnerRecords) {
  (old_inside, new_inside) = (inside_others(before), inside_others(after))
  is_old_inner = by_rank(before, partners(new_inside, pairing.after) + old_inside)
  is_new_inner = by_rank(after, partners(old_inside, pairing.before) + new_inside)

  var news = with_ties_as_in(after, pairing.after, before, before.records)
  var olds = with_ties_as_in(before, pairing.before, after, news)
  olds.retain(record => not is_old_inner[before.rank_of(record)])
  news.retain(record => not is_new_inner[after.rank_of(record)])

  in_order = after.records.filter(record => is_new_inner[after.rank_of(record)])
  inner = InnerRecords {
    before,
    after,
    after_fates: pairing.after,
    in_order,
    is_uncarried: is_new_inner,
  }

  (olds, news, inner)
}

fn inside_others(document: Document) -> List<Size> {
  var inside = List<Size>(), at: Size = 0
  for record in document.records {
    node = document.nodes[record]
    if node.start < at { inside.push(record) } else { at = node.end }
  }

  inside
}

fn partners(records: [Size], fates: [Fate]) -> List<Size> {
  records.filter_map(record => fates[record].partner)
}

// Returns whether each of a file's records is among these.
fn by_rank(document: Document, records: [Size]) -> List<Bool> {
  var is_among = List.filled(document.records.size, false)
  for record in records { is_among[document.rank_of(record)] = true }
  is_among
}

// Empty records at one offset have no order of their own, so they take the one that their partners
// have in `others`, which lists the other file's records. Those with no partner go last.
fn with_ties_as_in(
  document: Document,
  fates: [Fate],
  other: Document,
  others: [Size],
) -> List<Size> {
  var places = List.filled(others.size, Size(0))
  for place, record in others { places[other.nodes[record].rank] = place }
  document.records.sorted_by(record => {
    place = fates[record].partner.map(partner => places[other.nodes[partner].rank])
    (document.nodes[record].start, document.nodes[record].end, place else others.size)
  })
}

pub fn InnerRecords.is_empty(self) -> Bool { @in_order.is_empty() }

// Returns the records that were only shifted along with this edge of a field. Each is returned just
// once, for the first edge that carries it.
pub fn InnerRecords.take_carried(edit self, fields: NodePair, edge: Edge) -> List<NodePair> {
  // Any number of empty records can be at one offset, so looking beside each would be quadratic.
  (was, now) = (@before.nodes[fields.before], @after.nodes[fields.after])
  has_traced_children =
    now.part is :fields(_, _) | :entries(_, _) and @after_fates[fields.after].cause is none
  if has_traced_children or @after.nodes[now.parent].size() == 0 { return [] }

  distance = match edge {
    :start => now.start - was.start
    :end => now.end - was.end
  }

  var carried = List<NodePair>()
  first = @in_order.partition_point(record => @after.nodes[record].start < now.start)
  for after in @in_order[first..] {
    start = @after.nodes[after].start
    if start > now.end { break }
    before = @after_fates[after].partner else continue
    if start - @before.nodes[before].start == distance and @is_uncarried[@after.rank_of(after)] {
      @is_uncarried[@after.rank_of(after)] = false
      carried.push(NodePair { before, after })
    }
  }

  carried
}

// Returns a record of the second file with its partner, if it's an inner one that moved. Every
// field has to have been traced.
pub fn InnerRecords.move_of(self, after: Size) -> NodePair? {
  if not @is_uncarried[@after.rank_of(after)] { return none }
  before = try @after_fates[after].partner
  if @before.nodes[before].start == @after.nodes[after].start { return none }
  NodePair { before, after }
}
