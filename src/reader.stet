// Splits a file into records, by following links from the roots.
part reader_invariants

import ./coverage { are_alike, are_split, child_range, fill, has_only_declared_gaps }
import ./coverage { is_declared, is_split, is_whole, suits }
import ./document { Document, Node, Part, Span, hex_offset }
import ./keys
import ./layout { Amount, Field, Instance, Layout, Link, Listing, Padding, TablePath }
import ./names
import ./number { Kind, Number }

// The file isn't what the layout describes.
pub data Misfit { message: Text }

type Reader {
  document: Document,
  waiting: Deque<WaitingLink> = Deque(),
  by_offset: Map<Size, Size> = Map(),
  bytes_read: Int = 0,
  definers: Map<Label, Size> = Map(),
  references: List<(Size, Label)> = [],
  names: List<WaitingName> = [],
  bound: Bound? = none,
}

// The innermost list sized in bytes that's being read. No field may cross its end.
data Bound { list: Size, end: Size }

data Label { numbering: Size, number: Number }

// A link that hasn't been followed yet, and the arguments of the record that it's in. Its own may
// be later fields, so they wait too.
data WaitingLink { node: Size, offset: Size, holder_arguments: List<Number> }

data WaitingName { node: Size, holder_arguments: List<Number> }

data Target { offset: Size, shape: Size, arguments: List<Number>, is_fixed: Bool }

// The record whose fields are being read.
data Scope { shape: Size, start: Size, first: Size, arguments: [Number] }

pub fn read(layout: Layout, bytes: [u8]) -> Document fails Misfit {
  claim if succeeds { result.bytes == bytes and identical(result.layout, layout) }

  // Each byte is in a field that's been taken for what it's declared as, or else in a gap.
  claim if succeeds { is_whole(result) }
  claim if succeeds and result.unexplained.is_empty() { has_only_declared_gaps(result, bytes.size) }

  var reader = Reader { document: Document { layout, bytes } }
  reader.read_roots()
  reader.follow_links()
  sort_records(edit reader.document)
  refuse_overlaps(reader.document)
  rank_records(edit reader.document)
  reader.resolve_references()
  found_names = reader.find_names()

  var document = take reader.document
  document.names = found_names
  document.is_resolved = true
  find_unexplained(edit document)
  sort_lists(edit document)
  document
}

pub fn misfit(document: Document, node: Size, problem: Str) -> Misfit {
  Misfit { message: "{document.path(node)} at {hex_offset(document.nodes[node].start)} {problem}" }
}

fn Reader.read_roots(edit self) {
  claim if succeeds { @stays_split(old self) }

  size = @document.bytes.size
  for root in @document.layout.roots {
    if root.offset > size {
      fail Misfit {
        message: "the file is too short for {@document.layout.shapes[root.shape].name}",
      }
    }

    offset = if root.is_from_end { size - root.offset } else { root.offset }
    node = @read_record(@document.nodes.size, offset, root.shape, [])
    if root.is_from_end and @document.nodes[node].end != size {
      fail misfit(@document, node, "doesn't end the file")
    }

    @document.roots.push(node)
  }
}

fn Reader.follow_links(edit self) {
  claim if succeeds { @stays_split(old self) }

  // If more bytes have been read than there are, records overlap, and `refuse_overlaps` will say
  // so. Reading on could take quadratic time.
  while @bytes_read <= @document.bytes.size {
    link = @waiting.pop_front() else return
    target = @target_of(link)
    node = @find_known(target)
      else @read_record(link.node, target.offset, target.shape, target.arguments)
    if target.is_fixed { @document.fixed.add(node) }
    edit part = @document.nodes[link.node].part
    if part is not :link(_) { panic("only a link has a target") }
    part = :link(node)
  }
}

fn Reader.target_of(self, link: WaitingLink) -> Target {
  :link(form) = @document.field_of(link.node).form else panic("a link's field is a link")
  arguments = @arguments(form.target, scope_around(@document, link.node, link.holder_arguments))
  Target { offset: link.offset, shape: form.target.shape, arguments, is_fixed: form.is_fixed }
}

// Returns the scope that a field was read in.
fn scope_around(document: Document, field: Size, arguments: [Number]) -> Scope {
  from arguments

  holder = document.nodes[document.nodes[field].parent]
  :fields(shape, first) = holder.part else panic("the node is a field")
  Scope { shape, start: holder.start, first, arguments }
}

fn Reader.find_known(self, target: Target) -> Size? {
  known = try @by_offset.get(target.offset)
  is_same =
    @document.shape_of(known) == target.shape and @document.arguments_of(known) == target.arguments
  if is_same { known } else { none }
}

fn Reader.read_record(
  edit self,
  parent: Size,
  offset: Size,
  shape: Size,
  arguments: [Number],
) -> Size {
  claim if succeeds { @stays_split(old self) }

  node = @add_nodes(parent, 1)
  end = @read_fields(node, offset, shape, arguments)
  @document.records.push(node)
  if not arguments.is_empty() { @document.arguments[node] = copy arguments }

  // Whether two empty records have the same offset is an accident of placement, so each link to
  // one gets its own.
  if end == offset { return node }

  alignment = @document.layout.shapes[shape].alignment
  if offset % alignment != 0 {
    fail misfit(@document, node, "isn't aligned to {alignment} bytes")
  }

  @by_offset[offset] = node
  @bytes_read += end - offset
  node
}

// Returns the first of the new nodes.
fn Reader.add_nodes(edit self, parent: Size, count: Size) -> Size {
  first = @document.nodes.size
  @document.nodes.grow_by(count, Node { start: 0, end: 0, parent, part: :value })
  first
}

// Returns where the record ends.
fn Reader.read_fields(edit self, node: Size, start: Size, shape: Size, arguments: [Number]) -> Size
    fails Misfit {
  proved require node < @document.nodes.size
  claim if succeeds { @has_read(old self, node, start, result) }
  claim if succeeds {
    @document.nodes[node].part is :fields(found, _) and found == shape
  }

  fields = @document.layout.fields_of(shape)
  first = @add_nodes(node, fields.size)
  @document.nodes[node].start = start
  @document.nodes[node].part = :fields(shape, first)

  scope = Scope { shape, start, first, arguments }
  var at = start
  for position, field in fields {
    invariant @is_reading(old self, node, fields.size, position, at)
    invariant @document.nodes[node].start == start
      and @document.nodes[node].part == :fields(shape, first)

    @document.nodes[first + position].start = at
    if field.condition is some(condition)
        and not condition.holds_for(@amount(condition.subject, scope)) {
      @document.nodes[first + position].part = :absent
      @document.nodes[first + position].end = at
    } else {
      at = @read_field(first + position, at, field, scope)
    }
  }

  @document.nodes[node].end = at
  at
}

// Returns where the field ends.
fn Reader.read_field(edit self, node: Size, at: Size, field: Field, scope: Scope) -> Size {
  proved require @document.nodes.get(node) is some(blank)
    and blank.start == at
    and blank.part is :value
  claim if succeeds {
    @has_read(old self, node, at, result) and suits(field, @document.nodes[node])
  }

  end: Size = match field.form {
    :number(kind) => @end_of(node, kind.size)
    :constant(kind, expected) => @read_exactly(node, kind, expected)
    :file_size(kind) => {
      @document.nodes[node].part = :file_size
      @read_exactly(node, kind, @document.bytes.size)
    }
    :array(item, count) => @end_of(node, @count(node, count, scope) * (item?.size else 1))
    :text(limit) => @read_text(node, at, limit)
    :padding(padding) => {
      @document.nodes[node].part = :padding
      @end_of(node, @padding_size(node, padding, at - scope.start))
    }
    :link(link) => @read_link(node, link, scope)
    :name(kind, _) => {
      @document.nodes[node].part = :name(@names.size)
      @names.push(WaitingName { node, holder_arguments: scope.arguments })
      @end_of(node, kind.size)
    }
    :id(kind, numbering) => {
      if @read_label(node, kind, numbering) is some(label) {
        @document.nodes[node].part = :id
        @define(node, label)
      }

      at + kind.size
    }
    :reference(kind, numbering) => {
      if @read_label(node, kind, numbering) is some(label) {
        @document.nodes[node].part = :reference(node)  // until its definer is known
        @references.push((node, label))
      }

      at + kind.size
    }
    :nested(instance) => @read_fields(node, at, instance.shape, @arguments(instance, scope))
    :list(listing) => @read_list(node, at, listing, scope)
  }

  @document.nodes[node].end = end
  end
}

// Returns where a field of this size ends, if that's inside the file and the bound.
fn Reader.end_of(self, node: Size, size: i128) -> Size {
  require size >= 0
  claim if succeeds { result <= @document.bytes.size }

  start = @document.nodes[node].start
  @check_bound(start + size)
  if size > @document.bytes.size - start {
    fail misfit(@document, node, "runs past the end of the file")
  }

  Size(start + size)
}

fn Reader.check_bound(self, end: i128) {
  if @bound is some(bound) and end > bound.end {
    fail misfit(@document, bound.list, "ends inside an entry")
  }
}

fn Reader.read_exactly(self, node: Size, kind: Kind, expected: Number) -> Size {
  end = @end_of(node, kind.size)
  found = @document.number_at(node, kind)
  if found != expected {
    fail misfit(@document, node, "is {found}, but should be {expected}")
  }

  end
}

fn Reader.read_text(self, node: Size, at: Size, limit: Size?) -> Size {
  // A text isn't cut short, so what follows it in a field of a fixed size really is padding.
  claim if succeeds {
    (result > at and @document.bytes[result - 1] == 0)
      or limit is some(size) and result == @document.nodes[node].start + size
  }

  end = if limit is some(size) {
    @end_of(node, size)
  } else {
    @bound?.end else @document.bytes.size
  }

  if @document.bytes[at..end].find(0) is some(length) { return at + length + 1 }
  if limit is not none { return end }
  @check_bound(end + 1)
  fail misfit(@document, node, "has no zero byte to end it")
}

fn Reader.padding_size(self, node: Size, padding: Padding, offset_in_record: Size) -> Int {
  match padding {
    :fixed(size) => size
    :align(alignment) => offset_in_record.round_up(alignment) - offset_in_record
    :after_text(size) => size - @document.nodes[node - 1].size()
  }
}

fn Reader.read_link(edit self, node: Size, link: Link, scope: Scope) -> Size {
  end = @end_of(node, link.kind.size)
  origin = link.base.origin(@document.nodes[node].start, scope.start)
  offset = link.decode(origin, @document.number_at(node, link.kind)) else return end
  if not 0 <= offset <= @document.bytes.size {
    fail misfit(@document, node, "points outside the file")
  }

  @document.nodes[node].part = :link(node)  // until it's followed
  @waiting.push_back(WaitingLink { node, offset: Size(offset), holder_arguments: scope.arguments })
  end
}

fn Reader.read_list(edit self, node: Size, start: Size, listing: Listing, scope: Scope) -> Size {
  proved require node < @document.nodes.size and @document.nodes[node].start == start
  claim if succeeds { @has_read(old self, node, start, result) }
  claim if succeeds { @document.nodes[node].part is :entries(_, _) }

  // Each entry takes at least a byte, so a damaged count is caught before memory is set aside.
  least_end = @end_of(node, @count(node, listing.count, scope))
  arguments = @arguments(listing.entry, scope)
  outer_bound = @bound
  var count: Size = least_end - start
  if listing.is_sized_in_bytes {
    count = count_entries(@document, start, least_end, listing.entry.shape, arguments)
    @bound = Bound { list: node, end: least_end }
  }

  first = @add_nodes(node, count)
  @document.nodes[node].part = :entries(first, count)

  var at = start
  for entry in first..first + count {
    invariant @is_reading(old self, node, count, entry - first, at)
    invariant @document.nodes[node].start == start
      and @document.nodes[node].part == :entries(first, count)

    end = @read_fields(entry, at, listing.entry.shape, arguments)
    if end == at {
      fail misfit(@document, entry, "is a list entry with no bytes")
    }

    if listing.numbering is some(numbering) { @define_position(entry, numbering, entry - first) }
    at = end
  }

  if listing.is_sized_in_bytes and at != least_end { panic("the entries fill the list") }
  @bound = outer_bound
  @document.nodes[node].end = at
  at
}

// A list's entries are consecutive nodes, so they're counted in a trial reading first. That stops
// after an entry that doesn't fit, and leaves it to the real reading to say why.
fn count_entries(
  document: Document,
  start: Size,
  end: Size,
  shape: Size,
  arguments: [Number],
) -> Size {
  var count: Size = 0, at = start
  while at < end {
    var trial = Reader { document: Document { layout: document.layout, bytes: document.bytes } }
    entry = trial.add_nodes(0, 1)
    trial.bound = Bound { list: entry, end }
    count += 1
    next = trial.read_fields(entry, at, shape, arguments) catch _ { break }
    if next == at { break }
    at = next
  }

  count
}

// Returns none if the number is outside the numbering, and so is an ordinary value.
fn Reader.read_label(self, node: Size, kind: Kind, numbering: Size) -> Label? {
  _ = @end_of(node, kind.size)
  number = @document.number_at(node, kind)
  if @document.layout.numberings[numbering].has(number) {
    Label { numbering, number }
  } else {
    none
  }
}

fn Reader.define_position(edit self, entry: Size, numbering: Size, position: Size) {
  range = @document.layout.numberings[numbering]
  number = range.first + position
  if not range.has(number) {
    fail misfit(@document, entry, "is past the last {range.name} number")
  }

  @define(entry, Label { numbering, number })
}

fn Reader.define(edit self, node: Size, label: Label) {
  if @definers.has(label) {
    fail misfit(@document, node, "defines {@label_text(label)} again")
  }

  @definers[label] = node
}

fn Reader.resolve_references(edit self) {
  claim if succeeds { @stays_split(old self) }

  for (node, label) in @references {
    definer = @definers.get(label)
      else fail misfit(@document, node, "refers to {@label_text(label)}, which isn't defined")
    edit part = @document.nodes[node].part
    if part is not :reference(_) { panic("only a reference has a definer") }
    part = :reference(definer)
  }
}

fn Reader.find_names(self) -> names.Names {
  var builder = names.Builder.new()
  for name in @names {
    :name(kind, path) = @document.field_of(name.node).form else panic("a name's field is a name")
    table = @find_table(path, scope_around(@document, name.node, name.holder_arguments))
      else fail misfit(@document, name.node, "leads to no name, as its table isn't there")
    offset = @document.number_at(name.node, kind)
    if not builder.add(table, @document.bytes_of(table), offset) {
      fail misfit(@document, name.node, "leads to no name, as its table has no text at {offset}")
    }
  }

  builder.finish()
}

// Returns none if the path meets a null link, an absent field or a missing entry.
fn Reader.find_table(self, path: TablePath, scope: Scope) -> Size? {
  var node = @document.roots[path.root]
  for step in path.steps {
    :fields(_, first) = @document.nodes[node].part else return none
    node = first + step.field
    match (@document.nodes[node].part, step.entry) {
      (:absent, _) => return none
      (:link(target), _) => node = target
      (:entries(first_entry, count), some(entry)) => {
        position = @amount(entry, scope)
        if not 0 <= position < count { return none }
        node = first_entry + Size(position)
      }
      else => {}
    }
  }

  node
}

fn Reader.label_text(self, label: Label) -> Text {
  "{@document.layout.numberings[label.numbering].name} {label.number}"
}

fn Reader.amount(self, amount: Amount, scope: Scope) -> Number {
  match amount {
    :literal(value) => value
    :parameter(position) => scope.arguments[position]
    :field(position) => {
      :number(kind) = @document.layout.fields_of(scope.shape)[position].form
        else panic("the parser allows only plain numbers as amounts")
      @document.number_at(scope.first + position, kind)
    }
    :later(_) => panic("the parser has found every later field")
  }
}

fn Reader.count(self, node: Size, amount: Amount, scope: Scope) -> Number {
  count = @amount(amount, scope)
  if count < 0 { fail misfit(@document, node, "has a count of {count}") }
  count
}

fn Reader.arguments(self, instance: Instance, scope: Scope) -> List<Number> {
  instance.arguments.map(amount => @amount(amount, scope))
}

// An empty record goes before one that starts at the same offset.
fn sort_records(edit document: Document) {
  nodes = document.nodes[..]
  document.records.sort_by_int(node => 2 * nodes[node].start + Int(nodes[node].size() > 0))
}

// The records have to have been sorted.
fn refuse_overlaps(document: Document) {
  nodes = document.nodes[..]
  var previous: Size? = none
  for node in document.records {
    if nodes[node].size() == 0 { continue }
    if previous is some(other) and nodes[other].end > nodes[node].start {
      fail misfit(
        document,
        node,
        "overlaps {document.path(other)} at {hex_offset(nodes[other].start)}",
      )
    }

    previous = node
  }
}

fn rank_records(edit document: Document) {
  claim are_alike(old document.nodes, document.nodes)

  for rank, node in document.records { document.nodes[node].rank = rank }
}

fn find_unexplained(edit document: Document) {
  claim if document.unexplained.is_empty() { has_only_declared_gaps(document, document.bytes.size) }

  var unexplained = List<Span>(), at: Size = 0
  for record in document.records {
    // A run that starts before `at` lies inside a gap that has been tested.
    invariant if unexplained.is_empty() { has_only_declared_gaps(document, at) }

    node = document.nodes[record]
    if node.size() == 0 { continue }
    if not document.layout.is_padding(document.bytes[at..node.start]) {
      unexplained.push(Span { start: at, end: node.start })
    }

    at = node.end
  }

  if not document.layout.is_padding(document.bytes[at..]) {
    unexplained.push(Span { start: at, end: document.bytes.size })
  }

  document.unexplained = unexplained
}

fn sort_lists(edit document: Document) {
  claim are_alike(old document.nodes, document.nodes)
  claim if succeeds and is_whole(old document) { is_whole(document) }

  var lists = List<Size>()
  for index, node in document.nodes {
    if node.part is :entries(_, _) and not document.listing_of(index).key.is_empty() {
      lists.push(index)
    }
  }

  strings = keys.rank_strings(document, lists)
  for list in lists {
    entries = keys.sorted_entries(document, list, strings)
    repeat = keys.find_repeat(entries)
    document.sorted_lists[list] = entries
    if repeat is some(entry) {
      fail misfit(document, entry, "has the same key as another entry")
    }
  }

  document.key_strings = strings.sorted
}
