// A file that has been split up as its layout says. reader.stet builds it.
import ./layout { Field, Layout }
import ./number { Kind, Number }

pub data Document {
  layout: read Layout,
  bytes: [u8],

  // A node for each record, field and list entry. They refer to each other by index.
  nodes: List<Node> = [],
  roots: List<Size> = [],

  // The roots and the records that links lead to, in file order. None overlap, but an empty one
  // can be anywhere.
  records: List<Size> = [],

  // Bytes that are in no record, and that the layout doesn't allow as padding.
  unexplained: List<Span> = [],
}

pub data Span { start: Size, end: Size }

// A linked record's parent is the first link that reached it, and a root is its own parent.
pub data Node { start: Size, end: Size, parent: Size, part: Part }

// Only `fields` and `entries` have children, which are consecutive nodes that fill their parent.
pub type Part =
  | value  // meaningful bytes, which include a null link
  | padding
  | file_size
  | link(target: Size)
  | fields(shape: Size, first: Size)
  | entries(first: Size, count: Size)

pub fn Node.size(self) -> Size { @end - @start }

pub fn Document.bytes_of(self, node: Size) -> [u8] { @bytes[@nodes[node].start..@nodes[node].end] }

pub fn Document.number_at(self, node: Size, kind: Kind) -> Number {
  kind.load(@layout.endian, @bytes, @nodes[node].start)
}

// Returns the first child, and the node after the last.
pub fn Document.children(self, node: Size) -> Span {
  match @nodes[node].part {
    :fields(shape, first) => Span { start: first, end: first + @layout.shapes[shape].field_count }
    :entries(first, count) => Span { start: first, end: first + count }
    else => Span { start: 0, end: 0 }
  }
}

pub fn Document.shape_of(self, node: Size) -> Size {
  :fields(shape, _) = @nodes[node].part else panic("the node is a record or an entry")
  shape
}

// Returns a field's index in the layout.
pub fn Document.field_index(self, node: Size) -> Size {
  :fields(shape, first) = @nodes[@nodes[node].parent].part else panic("the node is a field")
  @layout.shapes[shape].first_field + (node - first)
}

pub fn Document.field_of(self, node: Size) -> read Field { @layout.fields[@field_index(node)] }

// A chain of links can be as long as the file, so a path shows only its last steps.
const max_path_steps = 16

// Returns how a node is reached from a root, such as "header.table.symbols[2].name".
pub fn Document.path(self, node: Size) -> Text {
  var steps = List<Text>(), at = node
  while @nodes[at].parent != at and steps.size < max_path_steps {
    parent = @nodes[at].parent
    match @nodes[parent].part {
      :fields(_, _) => steps.push(".{@field_of(at).name}")
      :entries(first, _) => steps.push("[{at - first}]")
      else => {}
    }

    at = parent
  }

  steps.push(if @nodes[at].parent == at { @layout.shapes[@shape_of(at)].name } else { "(…)" })
  steps.reverse()
  steps.join("")
}

pub fn hex_offset(offset: Int) -> Text { "0x{offset.hex(1)}" }
