// What a file means, with every harmless choice taken out, so that two files are equivalent exactly
// when their contents are equal. Like an object file, it has no offsets yet, only holes for them.
// A fixed record's offset is the exception, since that's no harmless choice.
import ./coverage { essence, is_forest, leaves, leaves_below, stripped }
import ./document { Document }
import ./labels
import ./number { Number }

pub data Content {
  // Every record's bytes, with entries in key order, and zeros for padding and holes.
  bytes: List<u8> = [],

  // The roots, and then the other records in the order that links first reach them.
  records: List<Record> = [],
  holes: List<Hole> = [],
}

// Its ranges in `Content.bytes` and `Content.holes`.
pub data Record {
  shape: Size,
  start: Size,
  end: Size,
  first_hole: Size,
  end_hole: Size,
  fixed_at: Size?,  // the offset that it has to keep in a file
}

pub fn Record.size(self) -> Size { @end - @start }

pub fn Record.can_be_anywhere(self) -> Bool { @size() == 0 and @fixed_at is none }

// `at` and `holder` are where the field, and the record or entry that it's in, start in
// `Content.bytes`.
pub data Hole { field: Size, at: Size, holder: Size, filling: Filling }

pub type Filling = link(record: Size) | name(offset: Size) | label(Number) | file_size

type Collector {
  document: read Document,
  content: Content = Content {},

  // The node for each record of the content, and the way back from its rank.
  queue: List<Size> = [],
  indexes: List<Size?>,
  pool: Map<PoolKey, Size> = Map(),

  // Ids and numbered entries get new numbers in the order that they're added.
  labels_used: List<Size>,
  labels: Map<Size, Number> = Map(),
  references: List<Reference> = [],
}

data PoolKey { shape: Size, arguments: [Number], bytes: [u8] }

// A reference can come before its definer, so its hole is filled in at the end.
data Reference { hole: Size, definer: Size }

// Returns whether a record of a content has all that's meaningful in this record of a file.
spec fn stands_for(kept: Record, bytes: [u8], document: Document, record: Int) -> Bool {
  essence(document, record) is some((shape, wanted, offset))
    and kept.shape == shape
    and kept.fixed_at == offset
    and kept.start <= kept.end <= bytes.size
    and bytes[kept.start..kept.end] == wanted
}

pub spec fn Content.is_of(self, document: Document) -> Bool {
  has_all = every record in document.records {
    any kept in @records { stands_for(kept, @bytes, document, record) }
  }

  has_all and every kept in @records {
    any record in document.records { stands_for(kept, @bytes, document, record) }
  }
}

pub fn of(document: Document) -> Content {
  // No record is left out or made up, and each has its values byte for byte, with zeros for the
  // rest, and its offset if that's fixed.
  claim if is_forest(document) { result.is_of(document) }

  var collector = Collector {
    document,
    indexes: List.filled(document.records.size, none),
    labels_used: document.layout.numberings.map(_ => Size(0)),
  }

  for root in document.roots { _ = collector.index_of(root) }

  while collector.content.records.size < collector.queue.size {
    invariant identical(collector.document, document) and collector.is_indexed()
    invariant if is_forest(document) {
      every index, kept in collector.content.records {
        stands_for(kept, collector.content.bytes, document, collector.queue[index])
      }
    }

    collector.add_record(collector.queue[collector.content.records.size])
  }

  if collector.indexes.has(none) { panic("the roots lead to every record") }

  var content = take collector.content
  for reference in collector.references {
    label = collector.labels.get(reference.definer) else panic("every definer has been added")
    content.holes[reference.hole].filling = :label(label)
  }

  for numbering in 0..document.layout.numberings.size {
    labels.make_fit(document.layout, numbering, edit content.holes)
  }

  content
}

// Records share an index only if the content would have the same for each.
spec fn Collector.is_indexed(self) -> Bool {
  are_indexes_right = every rank, record in @document.records {
    if @indexes.get(rank) is some(some(index)) {
      index < @queue.size and essence(@document, @queue[index]) == essence(@document, record)
    }
  }

  is_pool_right = every key, index in @pool {
    index < @queue.size
      and essence(@document, @queue[index]) is some((shape, bytes, none))
      and shape == key.shape
      and bytes == key.bytes
  }

  are_indexes_right and is_pool_right and every node in @queue { @document.records.has(node) }
}

// Nothing that was queued has changed.
spec fn Collector.follows(self, earlier: Collector) -> Bool {
  identical(@document, earlier.document)
    and earlier.queue.is_prefix_of(@queue)
    and @indexes.size == earlier.indexes.size
    and (@is_indexed() or not earlier.is_indexed())
}

// Returns a record's index in the content, and queues the record if it's new.
fn Collector.index_of(edit self, node: Size) -> Size {
  claim @follows(old self)

  rank = @document.nodes[node].rank
  if @indexes[rank] is some(index) { return index }
  if @document.records[rank] != node { panic("a record's rank is its index") }

  var index = @queue.size
  if @document.is_pooled(node) {
    key = PoolKey {
      shape: @document.shape_of(node),
      arguments: @document.arguments_of(node),
      bytes: @document.bytes_of(node),
    }

    index = @pool.get_or_insert(key, index)
  }

  if index == @queue.size { @queue.push(node) }
  @indexes[rank] = index
  index
}

fn Collector.add_record(edit self, node: Size) {
  claim @follows(old self)
  claim (old @content.bytes).is_prefix_of(@content.bytes)
  claim @content.records.last() is some(kept)
    and @content.records == old @content.records + [kept]
    and (stands_for(kept, @content.bytes, @document, node) or not is_forest(@document))

  start = @content.bytes.size
  first_hole = @content.holes.size
  var fixed_at: Size? = none
  if @document.is_pooled(node) {
    @content.bytes.extend(@document.bytes_of(node))
  } else {
    fixed_at = @document.fixed_at(node)
    @add_node(node, start)
  }

  @content.records.push(Record {
    shape: @document.shape_of(node),
    start,
    end: @content.bytes.size,
    first_hole,
    end_hole: @content.holes.size,
    fixed_at,
  })
}

fn Collector.add_node(edit self, node: Size, holder: Size) {
  claim @follows(old self) and @content.records == old @content.records
  claim if is_forest(@document) {
    @content.bytes == old @content.bytes + stripped(@document.bytes, leaves(@document, node))
  }

  document = @document
  match document.nodes[node].part {
    :value => @content.bytes.extend(document.bytes_of(node))
    :absent => {}
    :padding => @content.bytes.grow_by(document.nodes[node].size(), 0)
    :file_size => @add_hole(node, holder, :file_size)
    :link(target) => @add_hole(node, holder, :link(@index_of(target)))
    :name(_) => @add_hole(node, holder, :name(document.name_at(node).lowest_offset))
    :id => {
      :id(_, numbering) = document.field_of(node).form else panic("an id's field is an id")
      @add_hole(node, holder, :label(@relabel(node, numbering)))
    }
    :reference(definer) => {
      @references.push(Reference { hole: @content.holes.size, definer })
      @add_hole(node, holder, :label(0))
    }
    :fields(_, _) => {
      start = @content.bytes.size
      children = document.children(node)
      for child in children.start..children.end {
        invariant if is_forest(document) {
          @content.bytes
            == old @content.bytes
              + stripped(document.bytes, leaves_below(document, node, child - children.start))
        }

        @add_node(child, start)
      }
    }
    :entries(_, _) => for done, entry in document.entries_in_order(node) {
      invariant if is_forest(document) {
        @content.bytes
          == old @content.bytes + stripped(document.bytes, leaves_below(document, node, done))
      }

      if document.listing_of(node).numbering is some(numbering) { _ = @relabel(entry, numbering) }
      @add_node(entry, holder)
    }
  }
}

// The result is inside the numbering, since the file had as many different numbers there.
fn Collector.relabel(edit self, definer: Size, numbering: Size) -> Number {
  label: Number = @document.layout.numberings[numbering].first + @labels_used[numbering]
  @labels_used[numbering] += 1
  @labels[definer] = label
  label
}

fn Collector.add_hole(edit self, node: Size, holder: Size, filling: Filling) {
  field = @document.field_index(node)
  @content.holes.push(Hole { field, at: @content.bytes.size, holder, filling })
  @content.bytes.grow_by(@document.nodes[node].size(), 0)
}
