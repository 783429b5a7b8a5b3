// What a file means, with every harmless choice taken out, so that two files are equivalent exactly
// when their contents are equal. Like an object file, it has no offsets yet, only holes for them.
import ./document { Document }
import ./number { Number }

pub data Content {
  // Every record's bytes, with entries in key order, and zeros for padding and holes.
  bytes: List<u8> = [],

  // The roots, and then the other records in the order that links first reach them.
  records: List<Record> = [],
  holes: List<Hole> = [],
}

// Its ranges in `Content.bytes` and `Content.holes`.
pub data Record { shape: Size, start: Size, end: Size, first_hole: Size, end_hole: Size }

pub fn Record.size(self) -> Size { @end - @start }

// `at` and `holder` are where the field, and the record or entry that it's in, start in
// `Content.bytes`.
pub data Hole { field: Size, at: Size, holder: Size, filling: Filling }

pub type Filling = link(record: Size) | label(Number) | file_size

type Collector {
  document: read Document,
  content: Content = Content {},

  // The node for each record of the content, and the way back from its rank.
  queue: List<Size> = [],
  indexes: List<Size?>,
  pool: Map<PoolKey, Size> = Map(),

  // Ids and numbered entries get new numbers in the order that they're added.
  labels_used: List<Size>,
  labels: Map<Size, Number> = Map(),
  references: List<Reference> = [],
}

data PoolKey { shape: Size, arguments: [Number], bytes: [u8] }

// A reference can come before its definer, so its hole is filled in at the end.
data Reference { hole: Size, definer: Size }

pub fn of(document: Document) -> Content {
  var collector = Collector {
    document,
    indexes: List.filled(document.records.size, none),
    labels_used: document.layout.numberings.map(_ => Size(0)),
  }

  for root in document.roots { _ = collector.index_of(root) }
  while collector.content.records.size < collector.queue.size {
    collector.add_record(collector.queue[collector.content.records.size])
  }

  var content = take collector.content
  for reference in collector.references {
    label = collector.labels.get(reference.definer) else panic("every definer has been added")
    content.holes[reference.hole].filling = :label(label)
  }

  content
}

// Returns a record's index in the content, and queues the record if it's new.
fn Collector.index_of(edit self, node: Size) -> Size {
  rank = @document.nodes[node].rank
  if @indexes[rank] is some(index) { return index }

  var index = @queue.size
  if @document.is_pooled(node) {
    key = PoolKey {
      shape: @document.shape_of(node),
      arguments: @document.arguments_of(node),
      bytes: @document.bytes_of(node),
    }

    index = @pool.get_or_insert(key, index)
  }

  if index == @queue.size { @queue.push(node) }
  @indexes[rank] = index
  index
}

fn Collector.add_record(edit self, node: Size) {
  start = @content.bytes.size
  first_hole = @content.holes.size
  @add_node(node, start)
  @content.records.push(Record {
    shape: @document.shape_of(node),
    start,
    end: @content.bytes.size,
    first_hole,
    end_hole: @content.holes.size,
  })
}

fn Collector.add_node(edit self, node: Size, holder: Size) {
  document = @document
  match document.nodes[node].part {
    :value => @content.bytes.extend(document.bytes_of(node))
    :absent => {}
    :padding => @content.bytes.grow_by(document.nodes[node].size(), 0)
    :file_size => @add_hole(node, holder, :file_size)
    :link(target) => @add_hole(node, holder, :link(@index_of(target)))
    :id => {
      :id(_, numbering) = document.field_of(node).form else panic("an id's field is an id")
      @add_hole(node, holder, :label(@relabel(node, numbering)))
    }
    :reference(definer) => {
      @references.push(Reference { hole: @content.holes.size, definer })
      @add_hole(node, holder, :label(0))
    }
    :fields(_, _) => {
      start = @content.bytes.size
      children = document.children(node)
      for child in children.start..children.end { @add_node(child, start) }
    }
    :entries(_, _) => for entry in document.entries_in_order(node) {
      if document.listing_of(node).numbering is some(numbering) { _ = @relabel(entry, numbering) }
      @add_node(entry, holder)
    }
  }
}

// The result is inside the numbering, since the file had as many different numbers there.
fn Collector.relabel(edit self, definer: Size, numbering: Size) -> Number {
  label: Number = @document.layout.numberings[numbering].first + @labels_used[numbering]
  @labels_used[numbering] += 1
  @labels[definer] = label
  label
}

fn Collector.add_hole(edit self, node: Size, holder: Size, filling: Filling) {
  field = @document.field_index(node)
  @content.holes.push(Hole { field, at: @content.bytes.size, holder, filling })
  @content.bytes.grow_by(@document.nodes[node].size(), 0)
}
