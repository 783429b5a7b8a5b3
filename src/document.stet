// A file that has been split up as its layout says. reader.stet builds it.
import codec
import ./coverage
import ./keys { KeyPart }
import ./layout { Field, KeyPath, Layout, Listing }
import ./names { Name, Names }
import ./number { Kind, Number }

pub data Document {
  layout: read Layout,
  bytes: [u8],

  // A node for each record, field and list entry. They refer to each other by index.
  nodes: List<Node> = [],
  roots: List<Size> = [],

  // The roots and the records that links lead to, in file order. None overlap, but an empty one
  // can be anywhere.
  records: List<Size> = [],

  // What each linked record that has parameters was given.
  arguments: Map<Size, List<Number>> = Map(),

  // The records that a `fixed` link leads to.
  fixed: Set<Size> = Set(),

  // Bytes that are in no record, and that the layout doesn't allow as padding.
  unexplained: List<Span> = [],

  // The entries of each unordered list, sorted by their keys, which are all different.
  sorted_lists: Map<Size, List<Entry>> = Map(),

  // A field for each different string that a key leads to, in the order of their bytes.
  key_strings: List<Size> = [],

  names: Names = Names {},

  // Keys can't be followed until every link, reference and name has been.
  is_resolved: Bool = false,
}

pub data Entry { node: Size, key: List<KeyPart> }

// A node of the first of two files, and one of the second.
pub data NodePair { before: Size, after: Size }

pub data Span { start: Size, end: Size }

// A linked record's parent is the first link that reached it, and a root is its own parent.
// `rank` is a record's index in `Document.records`, so that a table about records can be a list.
pub data Node { start: Size, end: Size, parent: Size, part: Part, rank: Size = 0 }

// Only `fields` and `entries` have children, which are consecutive nodes that fill their parent.
pub type Part =
  | value  // meaningful bytes, which include a null link and a number outside its numbering
  | padding
  | absent  // a field whose condition doesn't hold
  | file_size
  | link(target: Size)
  | name(index: Size)  // in `Names.all`
  | id
  | reference(definer: Size)  // to an id, or to an entry that's numbered by position
  | fields(shape: Size, first: Size)
  | entries(first: Size, count: Size)

pub fn Span.size(self) -> Size { @end - @start }

pub fn Node.size(self) -> Size { @end - @start }

pub fn Document.bytes_of(self, node: Size) -> [u8] { @bytes[@nodes[node].start..@nodes[node].end] }

pub fn Document.number_at(self, node: Size, kind: Kind) -> Number {
  kind.load(@layout.endian, @bytes, @nodes[node].start)
}

// Returns the first child, and the node after the last.
pub fn Document.children(self, node: Size) -> Span {
  match @nodes[node].part {
    :fields(shape, first) => Span { start: first, end: first + @layout.shapes[shape].field_count }
    :entries(first, count) => Span { start: first, end: first + count }
    else => Span { start: 0, end: 0 }
  }
}

pub fn Document.shape_of(self, node: Size) -> Size {
  :fields(shape, _) = @nodes[node].part else panic("the node is a record or an entry")
  shape
}

pub fn Document.rank_of(self, record: Size) -> Size { @nodes[record].rank }

pub fn Document.is_pooled(self, record: Size) -> Bool {
  @layout.shapes[@shape_of(record)].is_pooled
}

// Returns a record's offset if that's meaningful.
pub fn Document.fixed_at(self, record: Size) -> Size? {
  if @fixed.has(record) { @nodes[record].start } else { none }
}

pub fn Document.arguments_of(self, record: Size) -> [Number] {
  if @arguments.get(record) is some(arguments) { arguments } else { [] }
}

// Returns a field's index in the layout.
pub fn Document.field_index(self, node: Size) -> Size {
  :fields(shape, first) = @nodes[@nodes[node].parent].part else panic("the node is a field")
  @layout.shapes[shape].first_field + (node - first)
}

pub fn Document.field_of(self, node: Size) -> read Field { @layout.fields[@field_index(node)] }

pub fn Document.listing_of(self, node: Size) -> read Listing {
  :list(listing) = @field_of(node).form else panic("the node is a list")
  listing
}

// Returns a list's entries in key order, or in file order if it has no key.
pub fn Document.entries_in_order(self, list: Size) -> List<Size> {
  claim if @nodes.get(list)?.part is some(:entries(_, _)) {
    result.map(entry => Int(entry)) == coverage.ordered_children(self, list)
  }

  if @sorted_lists.get(list) is some(entries) { return entries.map(entry => entry.node) }
  children = @children(list)
  List.filled_by(children.size(), index => Size(children.start + index))
}

// Returns the record or entry that a reference to this node stands for.
pub fn Document.numbered_by(self, definer: Size) -> Size {
  if @nodes[definer].part is :id { @nodes[definer].parent } else { definer }
}

// Returns the field that a key path leads to, and how many records lie beyond the entry on the
// way. It stops early at a field that leads nowhere, such as a null link.
pub fn Document.follow(self, entry: Size, path: KeyPath) -> (Size, Size) {
  var field = @children(entry).start + path.steps[0]
  for depth, step in path.steps[1..] {
    record = match @nodes[field].part {
      :fields(_, _) => field
      :link(target) => target
      :reference(definer) => @numbered_by(definer)
      else => return (field, depth)
    }

    field = @children(record).start + step
  }

  (field, path.steps.size - 1)
}

pub fn Document.name_at(self, node: Size) -> Name {
  :name(index) = @nodes[node].part else panic("the node is a name")
  @names.all[index]
}

// Returns what an array, a text or a name holds, without the zero that ends a text.
pub fn Document.string_at(self, field: Size) -> [u8]? {
  if @nodes[field].part is :absent { return none }
  if @nodes[field].part is :name(index) { return @names.text_of(index) }
  match @field_of(field).form {
    :array(_, _) => @bytes_of(field)
    :text(_) => @bytes_of(field).strip_suffix([0]) else @bytes_of(field)
    else => none
  }
}

// Returns a field's value as it appears in messages.
pub fn Document.show(self, field: Size) -> Text {
  if @nodes[field].part is :absent { return "absent" }
  if @string_at(field) is some(bytes) { return show_bytes(bytes) }
  match @field_of(field).form {
    :number(kind) | :constant(kind, _) | :id(kind, _) | :reference(kind, _) =>
      "{@number_at(field, kind)}"
    :link(_) => if @nodes[field].part is :value { "null" } else { "a link" }
    else => "present"
  }
}

const max_shown_bytes = 40

pub fn show_bytes(bytes: [u8]) -> Text {
  is_text = looks_like_text(bytes.first_items(max_shown_bytes))
  shown = bytes.first_items(if is_text { max_shown_bytes } else { max_shown_bytes / 2 })
  more = if shown.size < bytes.size { "…" } else { "" }
  if not is_text { return "<{codec.hex(shown)}{more}>" }
  "\"{shown.utf8_lossy().replace("\0", `\0`)}{more}\""
}

// A string table has zeros between its texts, but an array of small numbers is mostly zeros.
fn looks_like_text(bytes: [u8]) -> Bool {
  zeros = bytes.count(byte => byte == 0)
  characters = bytes.count(byte => byte is ' '..='~')
  bytes.is_empty() or (zeros + characters == bytes.size and zeros < characters)
}

// Returns an unordered entry's key once the list has been sorted. Otherwise it returns the entry's
// index, with any key that it's shown by.
fn Document.entry_label(self, list: Size, entry: Size) -> Text {
  listing = @listing_of(list)
  if @sorted_lists.has(list) { return @show_key(entry, listing.key) }
  index = entry - @children(list).start
  if listing.shown_by.is_empty() or not @is_resolved { return "{index}" }
  "{index} {@show_key(entry, listing.shown_by)}"
}

fn Document.show_key(self, entry: Size, key: [KeyPath]) -> Text {
  key.map(path => "{path.names[0]}={@show(@follow(entry, path).0)}").join(", ")
}

// A chain of links can be as long as the file, so a path shows only its last steps.
const max_path_steps = 16

// Returns how a node is reached from a root, such as header.symbols[name="main"].lines[2].
pub fn Document.path(self, node: Size) -> Text {
  var steps = List<Text>(), at = node
  while @nodes[at].parent != at and steps.size < max_path_steps {
    parent = @nodes[at].parent
    match @nodes[parent].part {
      :fields(_, _) => steps.push(".{@field_of(at).name}")
      :entries(_, _) => steps.push("[{@entry_label(parent, at)}]")
      else => {}
    }

    at = parent
  }

  steps.push(if @nodes[at].parent == at { @layout.shapes[@shape_of(at)].name } else { "(…)" })
  steps.reverse()
  steps.join("")
}

pub fn hex_offset(offset: Int) -> Text { "0x{offset.hex(1)}" }

// Returns whether a gap is part of a run of bytes that the layout doesn't explain.
pub fn Document.is_unexplained(self, gap: Span) -> Bool {
  run = @unexplained.get(@unexplained.partition_point(run => run.end <= gap.start))
    else return false
  gap.size() > 0 and run.start < gap.end
}
