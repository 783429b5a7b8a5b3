// Pairs the nodes of two files by following links from the roots, and finds what differs in each
// pair apart from its position, unless that's fixed.
import ./cause { Cause, Causes }
import ./document { Document, Entry, NodePair, Span }
import ./keys { Scale }
import ./lineup { Lineup }
import ./link_queue { Doubts, LinkQueue }
import ./votes { Votes }

// Every record has a partner or a cause. A field can have both, as one whose value changed does.
pub data Fate { partner: Size? = none, cause: Size? = none }

// Each file has a fate for each of its nodes.
pub data Pairing {
  causes: Causes,
  before: List<Fate>,
  after: List<Fate>,

  // The cause for each of the second file's fixed records that's at another offset. It isn't the
  // record's fate, since what's inside is still compared.
  displaced: Map<Size, Size> = Map(),
}

// Two fields that have been paired, and the nodes that they lead to.
pub data LinkPair {
  fields: NodePair,
  targets: NodePair,
  is_keyed: Bool,  // The fields are in entries that were matched by key.
}

type Matcher {
  before: read Document,
  after: read Document,
  is_shared_before: List<Bool>,
  is_shared_after: List<Bool>,
  classes_before: List<Size?>,
  classes_after: List<Size?>,
  scale: Scale,
  pairing: Pairing,
  sole_targets: Deque<NodePair> = Deque(),  // records that only one link leads to in each file
  shared_links: List<LinkPair> = [],
  references: List<LinkPair> = [],

  // Pooled records have no links, so those to them can wait until all are known.
  equal_pooled: List<LinkPair> = [],
  unequal_pooled: List<LinkPair> = [],

  // Links are doubted only once some have been seen to disagree.
  is_wary: Bool = false,
  votes: Votes,
  lineup: Lineup? = none,
}

pub fn pair(before: Document, after: Document) -> Pairing {
  var classes = Map<[u8], Size>()
  var matcher = Matcher {
    before,
    after,
    is_shared_before: find_shared(before),
    is_shared_after: find_shared(after),
    classes_before: classify_pooled(before, edit classes),
    classes_after: classify_pooled(after, edit classes),
    scale: Scale.new(before, after),
    pairing: nothing_paired(before, after),
    votes: Votes.new(before, after),
  }

  matcher.follow_from_roots()
  if matcher.pairing.causes.list.any(cause => cause is :relinked(_, _)) {
    matcher.start_again_warily()
    matcher.follow_from_roots()
  }

  matcher.follow_pooled()
  matcher.compare_references()
  matcher.compare_fixed_offsets()

  var pairing = take matcher.pairing
  spread_causes(before, edit pairing.before)
  spread_causes(after, edit pairing.after)
  pairing
}

fn nothing_paired(before: Document, after: Document) -> Pairing {
  Pairing {
    causes: Causes.new(),
    before: List.filled(before.nodes.size, Fate {}),
    after: List.filled(after.nodes.size, Fate {}),
  }
}

// Returns whether more than one link leads to each node.
fn find_shared(document: Document) -> List<Bool> {
  var is_shared = List.filled(document.nodes.size, false)
  for index, node in document.nodes {
    if node.part is :link(target) and document.nodes[target].parent != index {
      is_shared[target] = true
    }
  }

  is_shared
}

// Returns a number for each pooled record, by rank, which is the same if their bytes are. Comparing
// the bytes at each link would be quadratic for a large record that many links share.
fn classify_pooled(document: Document, edit classes: Map<[u8], Size>) -> List<Size?> {
  from document

  var by_rank = List<Size?>.filled(document.records.size, none)
  for rank, record in document.records {
    if not document.is_pooled(record) { continue }
    by_rank[rank] = classes.get_or_insert(document.bytes_of(record), classes.size)
  }

  by_rank
}

fn Matcher.pair_nodes(edit self, nodes: NodePair, is_keyed: Bool) {
  NodePair { before, after } = nodes
  @pairing.before[before].partner = after
  @pairing.after[after].partner = before
  match (@before.nodes[before].part, @after.nodes[after].part) {
    (:value, :value) => if @before.bytes_of(before) != @after.bytes_of(after) {
      @blame(nodes, :changed(before, after))
    }
    (:padding, :padding) => {
      // Padding only changes size because of a change before it, which will be blamed instead.
      is_same_size = @before.nodes[before].size() == @after.nodes[after].size()
      if is_same_size and @before.bytes_of(before) != @after.bytes_of(after) {
        @blame(nodes, :padding(@after.field_index(after)))
      }
    }
    (:absent, :padding) | (:padding, :absent)
        if @after.field_of(after).form is :padding(:after_text(_)) => {
      // It comes or goes as part of its text, which is the node before.
      @blame(nodes, :changed(before - 1, after - 1))
    }
    (:absent, :absent) | (:file_size, :file_size) => {}
    (:name(_), :name(_)) => {
      difference = @scale.glossary.first_difference(@before.name_at(before), @after.name_at(after))
      if difference is some(at) { @blame(nodes, :renamed(before, after, at)) }
    }
    (:id, :id) => @compare_labels(nodes)
    (:reference(before_target), :reference(after_target)) => {
      targets = NodePair { before: before_target, after: after_target }
      @references.push(LinkPair { fields: nodes, targets, is_keyed })
    }
    (:link(before_target), :link(after_target)) => {
      targets = NodePair { before: before_target, after: after_target }
      @add_link(LinkPair { fields: nodes, targets, is_keyed })
    }
    (:fields(_, _), :fields(_, _)) => @pair_in_order(nodes, is_keyed)
    (:entries(_, _), :entries(_, _)) => {
      lists = (@before.sorted_lists.get(before), @after.sorted_lists.get(after))
      if lists is (some(before_entries), some(after_entries)) {
        @pair_by_key(before_entries, after_entries)
      } else {
        @pair_in_order(nodes, is_keyed)
      }
    }
    else => @blame(nodes, :changed(before, after))
  }
}

fn Matcher.pair_in_order(edit self, parents: NodePair, is_keyed: Bool) {
  olds = @before.children(parents.before)
  news = @after.children(parents.after)
  common = min(olds.size(), news.size())
  for i in 0..common {
    @pair_nodes(NodePair { before: olds.start + i, after: news.start + i }, is_keyed)
  }

  for entry in olds.start + common..olds.end { @mark_removed(entry) }
  for entry in news.start + common..news.end { @mark_added(entry) }
}

fn Matcher.pair_by_key(edit self, olds: [Entry], news: [Entry]) {
  var next: Size = 0
  for entry in news {
    while next < olds.size and @scale.compare(olds[next].key, entry.key) is :less {
      @mark_removed(olds[next].node)
      next += 1
    }

    if next < olds.size and @scale.compare(olds[next].key, entry.key) is :equal {
      @pair_nodes(NodePair { before: olds[next].node, after: entry.node }, is_keyed: true)
      next += 1
    } else {
      @mark_added(entry.node)
    }
  }

  for entry in olds[next..] { @mark_removed(entry.node) }
}

fn Matcher.mark_removed(edit self, entry: Size) {
  @pairing.before[entry].cause = @pairing.causes.add(:removed(entry))
}

fn Matcher.mark_added(edit self, entry: Size) {
  @pairing.after[entry].cause = @pairing.causes.add(:added(entry))
}

fn Matcher.blame(edit self, nodes: NodePair, cause: Cause) {
  index = @pairing.causes.add(cause)
  @pairing.before[nodes.before].cause = index
  @pairing.after[nodes.after].cause = index
}

fn Matcher.add_link(edit self, link: LinkPair) {
  if @after.is_pooled(link.targets.after) {
    if @are_copies(link.targets) { @equal_pooled.push(link) } else { @unequal_pooled.push(link) }
  } else if not @is_shared_before[link.targets.before]
      and not @is_shared_after[link.targets.after] {
    @sole_targets.push_back(link.targets)
  } else {
    if @is_wary { @votes.add(link.targets) }
    @shared_links.push(link)
  }
}

fn Matcher.are_copies(self, records: NodePair) -> Bool {
  @classes_before[@before.rank_of(records.before)] == @classes_after[@after.rank_of(records.after)]
}

fn Matcher.follow_from_roots(edit self) {
  for index, root in @before.roots {
    @pair_nodes(NodePair { before: root, after: @after.roots[index] }, is_keyed: false)
  }

  @follow_queued()
}

// The link that was followed first may be the one that changed.
fn Matcher.start_again_warily(edit self) {
  @is_wary = true
  @pairing = nothing_paired(@before, @after)
  @equal_pooled.clear()
  @unequal_pooled.clear()
  @references.clear()
}

// Equal records are paired first, and then those whose values changed.
fn Matcher.follow_pooled(edit self) {
  (equal, unequal) = (replace(edit @equal_pooled, []), replace(edit @unequal_pooled, []))
  for link in equal { @votes.add(link.targets) }

  var contested = List<LinkPair>()
  for link in equal {
    if @votes.support(link.targets).is_unanimous() { @follow(link) } else { contested.push(link) }
  }

  for link in unequal { @votes.add(link.targets) }
  if not contested.is_empty() { @pair_copies(contested) }

  for link in unequal { @shared_links.push(LinkPair { ..link, is_keyed: false }) }
  @is_wary = unequal.any(link => @is_open(link) and not @votes.support(link.targets).is_unanimous())
  @lineup = none
  @follow_queued()
}

// A link may use any copy, so where links disagree, places say which is which if they can.
fn Matcher.pair_copies(edit self, links: [LinkPair]) {
  (olds, news) = (links.map(link => link.targets.before), links.map(link => link.targets.after))
  by_place = lineup.of(@before, @after, @paired_records(), olds, news).equal_pairs()
  for records in by_place { @pair_nodes(records, is_keyed: false) }

  best_first = links.sorted_by(link => {
    support = @votes.support(link.targets)
    (support.is_disputed(), -support.links)
  })

  for link in best_first { @follow(link) }
}

fn Matcher.follow_queued(edit self) {
  var queue = LinkQueue.new()
  loop {
    while @sole_targets.pop_front() is some(records) { @pair_nodes(records, is_keyed: false) }
    for link in replace(edit @shared_links, []) { queue.push(link) }
    next = if @is_wary { queue.pop_least_doubted(link => @doubts(link)) } else { queue.pop() }
    @follow(next else return)
  }
}

fn Matcher.is_open(self, link: LinkPair) -> Bool {
  @pairing.before[link.targets.before].partner is none
    and @pairing.after[link.targets.after].partner is none
}

// The records are lined up at the first doubt, as the links to unshared records have then settled
// all that they can.
fn Matcher.doubts(edit self, link: LinkPair) -> Doubts {
  if not @is_open(link) { return Doubts {} }
  if @lineup is none {
    (olds, news) = (unpaired(@before, @pairing.before), unpaired(@after, @pairing.after))
    @lineup = lineup.of(@before, @after, @paired_records(), olds, news)
  }

  objection = @lineup?.objection(link.targets)
  support = @votes.support(link.targets)
  Doubts {
    is_against_values: objection is some(:other_values),
    is_disputed: support.is_disputed(),
    is_outvoted: support.is_outvoted(),
    is_against_place: objection is some(:other_place),
  }
}

fn unpaired(document: Document, fates: [Fate]) -> List<Size> {
  document.records.filter(record => fates[record].partner is none)
}

fn Matcher.paired_records(self) -> List<NodePair> {
  @before.records.filter_map(before => NodePair {
    before,
    after: try @pairing.before[before].partner,
  })
}

fn Matcher.follow(edit self, link: LinkPair) {
  if @pairing.before[link.targets.before].partner == link.targets.after { return }

  if @is_open(link) {
    @pair_nodes(link.targets, is_keyed: false)
  } else if @after.is_pooled(link.targets.after) and @are_copies(link.targets) {
    @blame(link.fields, :copies(@after.shape_of(link.targets.after)))
  } else {
    @blame(link.fields, :relinked(link.fields.before, link.fields.after))
  }
}

fn Matcher.compare_references(edit self) {
  for pair in replace(edit @references, []) {
    if @pairing.before[pair.targets.before].partner == pair.targets.after {
      @compare_labels(pair.fields)
    } else {
      @blame(pair.fields, :relinked(pair.fields.before, pair.fields.after))
    }
  }
}

// If a record is fixed in only one file, a link to it has changed, and that has its own cause.
fn Matcher.compare_fixed_offsets(edit self) {
  for after in @after.fixed {
    before = @pairing.after[after].partner else continue
    if @before.fixed_at(before) is some(offset) and offset != @after.nodes[after].start {
      @pairing.displaced[after] = @pairing.causes.add(:displaced(before, after))
    }
  }
}

// The two numbers stand for the same thing.
fn Matcher.compare_labels(edit self, nodes: NodePair) {
  if @before.bytes_of(nodes.before) == @after.bytes_of(nodes.after) { return }
  (:id(_, numbering) | :reference(_, numbering)) =
    @after.field_of(nodes.after).form else panic("a label's field has a numbering")
  @blame(nodes, :renumbered(numbering))
}

// A node with no partner gets the cause of whatever leads to it, so that an added entry and its
// name and body are one change.
fn spread_causes(document: Document, edit fates: [Fate]) {
  var stack = List<Size>()
  for source in 0..fates.size {
    cause = fates[source].cause else continue
    stack.push(source)
    while stack.pop() is some(node) {
      next = if document.nodes[node].part is :link(target) {
        Span { start: target, end: target + 1 }
      } else {
        document.children(node)
      }

      for other in next.start..next.end {
        if fates[other] == Fate {} {
          fates[other].cause = cause
          stack.push(other)
        }
      }
    }
  }
}
