// Guesses which records of two files are the same from their values and their places, without
// following any link. Pairing asks for that where links disagree.
import ./document { Document, NodePair }
import ./number { Number }

// What speaks against taking two records for the same one.
pub type Objection =
  | other_place   // One of them lines up with some other record.
  | other_values  // That record has its values too, while these two differ.

pub type Lineup { before: Side, after: Side }

// A file's records that have bytes, between a row for its start and one for its end.
data Side { document: read Document, rows: List<Row>, row_by_rank: List<Size?> }

// Only a record that's to be lined up has a class, which is the same for equal values. `opposite`
// is the row of the other file that it's lined up with.
data Row {
  start: Size,
  end: Size,
  record: Size = 0,
  shape: Size = 0,
  is_pooled: Bool = false,
  class: Size? = none,
  opposite: Size? = none,
}

// The same bytes can be other values under other arguments.
data Values { shape: Size, arguments: List<Number>, bytes: List<u8> }

// Where to look for a record's opposite, given the last record that has one.
type Clue = same_distance | next_record

// Lines up `olds` with `news`, around the pairs of records that are `settled`. The two lists may
// have repeats.
pub fn of(
  before: Document,
  after: Document,
  settled: [NodePair],
  olds: [Size],
  news: [Size],
) -> Lineup {
  from before, after

  var classes = Map<Values, Size>()
  var lineup = Lineup {
    before: side_of(before, olds, edit classes),
    after: side_of(after, news, edit classes),
  }

  lineup.join(0, 0)
  lineup.join(lineup.before.rows.size - 1, lineup.after.rows.size - 1)
  for records in settled {
    old_row = lineup.before.row_of(records.before) else continue
    new_row = lineup.after.row_of(records.after) else continue
    lineup.join(old_row, new_row)
  }

  lineup.join_copies_in_order(classes.size)
  for needs_equal_values in [true, false] {
    for clue in Clue.all {
      for step in [1, -1] { lineup.spread(step, clue, needs_equal_values) }
    }
  }

  lineup
}

fn side_of(document: Document, records: [Size], edit classes: Map<Values, Size>) -> Side {
  from document

  row_by_rank = List<Size?>.filled(document.records.size, none)
  var side = Side { document, rows: [Row { start: 0, end: 0 }], row_by_rank }
  for rank, record in document.records {
    node = document.nodes[record]
    if node.size() == 0 { continue }
    (shape, is_pooled) = (document.shape_of(record), document.is_pooled(record))
    side.row_by_rank[rank] = side.rows.size
    side.rows.push(Row { start: node.start, end: node.end, record, shape, is_pooled })
  }

  side.rows.push(Row { start: document.bytes.size, end: document.bytes.size })
  for record in records {
    row = side.row_of(record) else continue
    if side.rows[row].class is not none { continue }

    var bytes = List<u8>()
    add_values(document, record, edit bytes)
    values = Values { shape: side.rows[row].shape, arguments: document.arguments_of(record), bytes }
    side.rows[row].class = classes.get_or_insert(values, classes.size)
  }

  side
}

// Links, names and labels are left out, since a harmless change can alter them.
fn add_values(document: Document, node: Size, edit values: List<u8>) {
  match document.nodes[node].part {
    :value => values.extend(document.bytes_of(node))
    :entries(_, _) => for entry in document.entries_in_order(node) {
      add_values(document, entry, edit values)
    }
    else => {
      fields = document.children(node)
      for field in fields.start..fields.end { add_values(document, field, edit values) }
    }
  }
}

// An empty record has no row.
fn Side.row_of(self, record: Size) -> Size? { @row_by_rank[@document.rank_of(record)] }

fn Lineup.join(edit self, old_row: Size, new_row: Size) {
  @before.rows[old_row].opposite = new_row
  @after.rows[new_row].opposite = old_row
}

// If both files have as many records with some values, those pair off in file order.
fn Lineup.join_copies_in_order(edit self, class_count: Size) {
  olds = @before.rows_by_class(class_count)
  news = @after.rows_by_class(class_count)
  for class, rows in olds {
    if rows.size != news[class].size { continue }
    for index, row in rows { @join(row, news[class][index]) }
  }
}

fn Side.rows_by_class(self, class_count: Size) -> List<List<Size>> {
  var by_class = List.filled(class_count, List<Size>())
  for index, row in @rows {
    if row.class is some(class) { by_class[class].push(index) }
  }

  by_class
}

// Goes through the first file, forward if `step` is 1 and backward if it's -1, and finds the
// records' opposites from those of the records that it has passed.
fn Lineup.spread(edit self, step: Int, clue: Clue, needs_equal_values: Bool) {
  last = @before.rows.size - 1
  var passed: Size = if step > 0 { 0 } else { last }
  for count in 1..last {
    index: Size = if step > 0 { count } else { last - count }
    row = @before.rows[index]
    if row.opposite is none
        and @suggest(index, passed, step, clue) is some(other)
        and may_join(row, @after.rows[other], needs_equal_values)
        and not @before.starts_run(index, step)
        and not @after.starts_run(other, step) {
      @join(index, other)
    }

    if @before.rows[index].opposite is not none { passed = index }
  }
}

fn Lineup.suggest(self, index: Size, passed: Size, step: Int, clue: Clue) -> Size? {
  (row, was) = (@before.rows[index], @before.rows[passed])
  opposite = was.opposite else panic("a record that has been passed has an opposite")
  if clue is :next_record {
    return if index == passed + step { Size(opposite + step) } else { none }
  }

  now = @after.rows[opposite]
  if step > 0 {
    start = row.start + now.end - was.end
    found = @after.rows.partition_point(other => other.end <= start)
    if @after.rows.get(found)?.start == start { found } else { none }
  } else {
    end = row.end + now.start - was.start
    found = @after.rows.partition_point(other => other.end < end)
    if @after.rows.get(found)?.end == end { found } else { none }
  }
}

// Returns whether a pooled record has an equal one next, with no opposite. If one of the two was
// taken out, the other may have slid into its place, so it's left to the links to say which. They
// can overrule the lineup for other records anyway.
fn Side.starts_run(self, index: Size, step: Int) -> Bool {
  (row, next) = (@rows[index], @rows[index + step])
  row.is_pooled and next.opposite is none and next.class == row.class
}

fn may_join(was: Row, now: Row, needs_equal_values: Bool) -> Bool {
  if was.class is none or now.class is none or now.opposite is not none { return false }
  if needs_equal_values { was.class == now.class } else { was.shape == now.shape }
}

// Returns the records that were lined up with ones that have the same values.
pub fn Lineup.equal_pairs(self) -> List<NodePair> {
  @before.rows.filter_map(row => {
    if not row.is_equal_to_opposite(@after) { return none }
    NodePair { before: row.record, after: @after.rows[try row.opposite].record }
  })
}

// Both records have to be among those that were lined up.
pub fn Lineup.objection(self, records: NodePair) -> Objection? {
  (old_row, new_row) = (try @before.row_of(records.before), try @after.row_of(records.after))
  (was, now) = (@before.rows[old_row], @after.rows[new_row])
  if was.opposite == new_row or (was.opposite is none and now.opposite is none) { return none }

  has_equal_opposite = was.is_equal_to_opposite(@after) or now.is_equal_to_opposite(@before)
  if has_equal_opposite and was.class != now.class { :other_values } else { :other_place }
}

fn Row.is_equal_to_opposite(self, other: Side) -> Bool {
  @class is not none and @opposite is some(opposite) and other.rows[opposite].class == @class
}
