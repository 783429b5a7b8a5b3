// Pairs all that follows from two records being the same one: their fields and entries, and the
// records that only their links lead to. Links to shared or pooled records can disagree about which
// is which, so it sets those aside for its caller to choose among.
import ./cause { Cause, Causes }
import ./document { Document, Entry, NodePair, Span }
import ./keys { Scale }
import ./link_queue { LinkQueue }
import ./names { Glossary }
import ./pairing { Fate, Pairing }

// Two fields that have been paired, and the nodes that they lead to.
pub data LinkPair {
  fields: NodePair,
  targets: NodePair,
  is_keyed: Bool,  // The fields are in entries that were matched by key.
}

pub type Matcher {
  pub readonly before: read Document,
  pub readonly after: read Document,
  glossary: read Glossary,
  scale: read Scale,
  is_shared_before: List<Bool>,
  is_shared_after: List<Bool>,
  pairing: Pairing,

  // These have been found in paired records, and not yet followed.
  sole_targets: Deque<NodePair> = Deque(),  // records that only one link leads to in each file
  shared_links: LinkQueue = LinkQueue.new(),
  pooled_links: List<LinkPair> = [],
  references: List<LinkPair> = [],
}

// Starts with the roots paired.
pub fn Matcher.new(before: Document, after: Document, glossary: Glossary, scale: Scale) -> Matcher {
  var matcher = Matcher {
    before,
    after,
    glossary,
    scale,
    is_shared_before: find_shared(before),
    is_shared_after: find_shared(after),
    pairing: Pairing {
      causes: Causes.new(),
      before: List.filled(before.nodes.size, Fate {}),
      after: List.filled(after.nodes.size, Fate {}),
    },
  }

  for index, root in before.roots {
    matcher.pair_nodes(NodePair { before: root, after: after.roots[index] }, is_keyed: false)
  }

  matcher.pair_sole_targets()
  matcher
}

// Returns whether more than one link leads to each node.
fn find_shared(document: Document) -> List<Bool> {
  var is_shared = List.filled(document.nodes.size, false)
  for index, node in document.nodes {
    if node.part is :link(target) and document.nodes[target].parent != index {
      is_shared[target] = true
    }
  }

  is_shared
}

// Following one of these can turn up more.
pub fn Matcher.next_shared_link(edit self) -> LinkPair? { @shared_links.pop() }

pub fn Matcher.take_pooled_links(edit self) -> List<LinkPair> { replace(edit @pooled_links, []) }

// Returns whether neither record has a partner yet.
pub fn Matcher.is_open(self, records: NodePair) -> Bool {
  @pairing.before[records.before].partner is none and @pairing.after[records.after].partner is none
}

fn Matcher.are_partners(self, nodes: NodePair) -> Bool {
  @pairing.before[nodes.before].partner == nodes.after
}

// Returns whether either record has been paired with some other one.
pub fn Matcher.contradicts(self, records: NodePair) -> Bool {
  not @are_partners(records) and not @is_open(records)
}

pub fn Matcher.paired_records(self) -> List<NodePair> {
  @before.records.filter_map(before => {
    NodePair { before, after: try @pairing.before[before].partner }
  })
}

// Returns those of the first file, and those of the second.
pub fn Matcher.unpaired_records(self) -> (List<Size>, List<Size>) {
  (
    @before.records.filter(record => @pairing.before[record].partner is none),
    @after.records.filter(record => @pairing.after[record].partner is none),
  )
}

// Pairs a link's targets. If either has another partner, the link is a real change.
pub fn Matcher.follow(edit self, link: LinkPair) {
  if @are_partners(link.targets) { return }
  if @is_open(link.targets) { @pair_records(link.targets) } else { @mark_relinked(link.fields) }
}

pub fn Matcher.pair_records(edit self, records: NodePair) {
  @pair_nodes(records, is_keyed: false)
  @pair_sole_targets()
}

fn Matcher.pair_sole_targets(edit self) {
  while @sole_targets.pop_front() is some(records) { @pair_nodes(records, is_keyed: false) }
}

fn Matcher.pair_nodes(edit self, nodes: NodePair, is_keyed: Bool) {
  NodePair { before, after } = nodes
  @pairing.before[before].partner = after
  @pairing.after[after].partner = before
  match (@before.nodes[before].part, @after.nodes[after].part) {
    (:value, :value) => if @before.bytes_of(before) != @after.bytes_of(after) {
      @blame(nodes, :changed(before, after))
    }
    (:padding, :padding) => {
      // Padding only changes size because of a change before it, which will be blamed instead.
      is_same_size = @before.nodes[before].size() == @after.nodes[after].size()
      if is_same_size and @before.bytes_of(before) != @after.bytes_of(after) {
        @blame(nodes, :padding(@after.field_index(after)))
      }
    }
    (:absent, :padding) | (:padding, :absent)
        if @after.field_of(after).form is :padding(:after_text(_)) => {
      // It comes or goes as part of its text, which is the node before.
      @blame(nodes, :changed(before - 1, after - 1))
    }
    (:absent, :absent) | (:file_size, :file_size) => {}
    (:name(_), :name(_)) => {
      difference = @glossary.first_difference(@before.name_at(before), @after.name_at(after))
      if difference is some(at) { @blame(nodes, :renamed(before, after, at)) }
    }
    (:id, :id) => @compare_labels(nodes)
    (:reference(before_target), :reference(after_target)) => {
      targets = NodePair { before: before_target, after: after_target }
      @references.push(LinkPair { fields: nodes, targets, is_keyed })
    }
    (:link(before_target), :link(after_target)) => {
      targets = NodePair { before: before_target, after: after_target }
      @add_link(LinkPair { fields: nodes, targets, is_keyed })
    }
    (:fields(_, _), :fields(_, _)) => @pair_in_order(nodes, is_keyed)
    (:entries(_, _), :entries(_, _)) => {
      if @before.sorted_lists.get(before) is some(before_entries)
          and @after.sorted_lists.get(after) is some(after_entries) {
        @pair_by_key(before_entries, after_entries)
      } else {
        @pair_in_order(nodes, is_keyed)
      }
    }
    else => @blame(nodes, :changed(before, after))
  }
}

fn Matcher.pair_in_order(edit self, parents: NodePair, is_keyed: Bool) {
  olds = @before.children(parents.before)
  news = @after.children(parents.after)
  common = min(olds.size(), news.size())
  for i in 0..common {
    @pair_nodes(NodePair { before: olds.start + i, after: news.start + i }, is_keyed)
  }

  for entry in olds.start + common..olds.end { @mark_removed(entry) }
  for entry in news.start + common..news.end { @mark_added(entry) }
}

fn Matcher.pair_by_key(edit self, olds: [Entry], news: [Entry]) {
  var next: Size = 0
  for entry in news {
    while next < olds.size and @scale.compare(olds[next].key, entry.key) is :less {
      @mark_removed(olds[next].node)
      next += 1
    }

    if next < olds.size and @scale.compare(olds[next].key, entry.key) is :equal {
      @pair_nodes(NodePair { before: olds[next].node, after: entry.node }, is_keyed: true)
      next += 1
    } else {
      @mark_added(entry.node)
    }
  }

  for entry in olds[next..] { @mark_removed(entry.node) }
}

fn Matcher.mark_removed(edit self, entry: Size) {
  @pairing.before[entry].cause = @pairing.causes.add(:removed(entry))
}

fn Matcher.mark_added(edit self, entry: Size) {
  @pairing.after[entry].cause = @pairing.causes.add(:added(entry))
}

fn Matcher.mark_relinked(edit self, fields: NodePair) {
  @blame(fields, :relinked(fields.before, fields.after))
}

pub fn Matcher.blame(edit self, nodes: NodePair, cause: Cause) {
  index = @pairing.causes.add(cause)
  @pairing.before[nodes.before].cause = index
  @pairing.after[nodes.after].cause = index
}

fn Matcher.add_link(edit self, link: LinkPair) {
  if @after.is_pooled(link.targets.after) {
    @pooled_links.push(link)
  } else if @is_shared_before[link.targets.before] or @is_shared_after[link.targets.after] {
    @shared_links.push(link)
  } else {
    @sole_targets.push_back(link.targets)
  }
}

// Every link has to have been followed or blamed.
pub fn Matcher.finish(take self) -> Pairing {
  @compare_references()
  @compare_fixed_offsets()
  spread_causes(@before, edit @pairing.before)
  spread_causes(@after, edit @pairing.after)
  take @pairing
}

fn Matcher.compare_references(edit self) {
  for pair in replace(edit @references, []) {
    if @are_partners(pair.targets) {
      @compare_labels(pair.fields)
    } else {
      @mark_relinked(pair.fields)
    }
  }
}

// If a record is fixed in only one file, a link to it has changed, and that has its own cause.
fn Matcher.compare_fixed_offsets(edit self) {
  for after in @after.fixed {
    before = @pairing.after[after].partner else continue
    if @before.fixed_at(before) is some(offset) and offset != @after.nodes[after].start {
      @pairing.displaced[after] = @pairing.causes.add(:displaced(before, after))
    }
  }
}

// The two numbers stand for the same thing.
fn Matcher.compare_labels(edit self, nodes: NodePair) {
  if @before.bytes_of(nodes.before) == @after.bytes_of(nodes.after) { return }
  (:id(_, numbering) | :reference(_, numbering)) =
    @after.field_of(nodes.after).form else panic("a label's field has a numbering")
  @blame(nodes, :renumbered(numbering))
}

// A node with no partner gets the cause of whatever leads to it, so that an added entry and its
// name and body are one change.
fn spread_causes(document: Document, edit fates: [Fate]) {
  var stack = List<Size>()
  for source in 0..fates.size {
    cause = fates[source].cause else continue
    stack.push(source)
    while stack.pop() is some(node) {
      next = if document.nodes[node].part is :link(target) {
        Span { start: target, end: target + 1 }
      } else {
        document.children(node)
      }

      for other in next.start..next.end {
        if fates[other] == Fate {} {
          fates[other].cause = cause
          stack.push(other)
        }
      }
    }
  }
}
