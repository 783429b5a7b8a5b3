// Writes a content as a file in the standard arrangement. It never sees the original file, so
// nothing harmless in that file can affect the result.
import ./content { Content, Hole }
import ./layout { Layout }
import ./number { Kind, Number }
import ./placement { Placement, search }

// In the standard arrangement, this field can't hold the value that it would need.
pub data NoRoom { field: Size, value: i128 }

// Returns whether a hole's field can hold what it would need to, if its record were shifted so.
spec fn fits(
  layout: Layout,
  content: Content,
  placement: Placement,
  hole: Hole,
  shift: Int,
) -> Bool {
  field = layout.fields.get(hole.field) else return false
  match (field.form, hole.filling) {
    (:link(link), :link(target)) => {
      origin = match link.base {
        :start => 0
        :field => hole.at + shift
        :record => hole.holder + shift
      }

      offset = placement.offsets.get(target) else return false
      distance = offset - origin
      is_null = link.null is some(null) and null == distance
      reaches = link.kind.lowest <= distance <= link.kind.highest and not is_null
      record = content.records.get(target) else return false
      if record.fixed_at is some(kept) {
        reaches and offset == kept
      } else {
        reaches or record.start == record.end
      }
    }
    (:id(kind, _) | :reference(kind, _), :label(label)) => kind.lowest <= label <= kind.highest
    (:name(kind, _), :name(offset)) => offset <= kind.highest
    (:file_size(kind), :file_size) => placement.file_size <= kind.highest
    else => false
  }
}

spec fn has_room(layout: Layout, content: Content, placement: Placement) -> Bool {
  every index, record in content.records {
    every at in record.first_hole..record.end_hole {
      (content.holes.get(at), placement.offsets.get(index)) is (some(hole), some(offset))
        and fits(layout, content, placement, hole, offset - record.start)
    }
  }
}

pub fn arrange(layout: Layout, content: Content) -> List<u8> fails NoRoom {
  // It refuses only if something doesn't fit in the usual placement, nor in any that's found.
  claim if fails { not has_room(layout, content, place(layout, content)) }
  claim if fails and search(layout, content, placing_order(layout, content)) is some(other) {
    not has_room(layout, content, other)
  }

  write(layout, content, place(layout, content)) catch no_room {
    other = search(layout, content, placing_order(layout, content)) else fail no_room
    write(layout, content, other)
  }
}

fn write(layout: Layout, content: Content, placement: Placement) -> List<u8> fails NoRoom {
  claim succeeds == has_room(layout, content, placement)

  var file = List.filled(placement.file_size, layout.gaps?.fill else 0)
  for index, record in content.records {
    offset = placement.offsets[index]
    file[offset..offset + (record.end - record.start)].copy_from(
      content.bytes[record.start..record.end]
    )

    shift = offset - record.start
    for hole in content.holes[record.first_hole..record.end_hole] {
      (kind, value) = value_for(layout, content, placement, hole, shift)
      kind.store(layout.endian, edit file, hole.at + shift, value)
    }
  }

  file
}

// `shift` turns a position in the content's bytes into one in the file.
fn value_for(
  layout: Layout,
  content: Content,
  placement: Placement,
  hole: Hole,
  shift: Int,
) -> (Kind, Number) {
  field = hole.field
  match (layout.fields[field].form, hole.filling) {
    (:link(link), :link(target)) => {
      origin = link.base.origin(hole.at + shift, hole.holder + shift)
      offset = placement.offsets[target]
      record = content.records[target]
      is_displaced = record.fixed_at is some(kept) and offset != kept
      if not is_displaced and link.encode(origin, offset) is some(stored) {
        return (link.kind, stored)
      }

      if not record.can_be_anywhere() { fail NoRoom { field, value: offset - origin } }

      // The link leads to its own origin, or the byte after.
      (link.kind, if link.null == 0 { 1 } else { 0 })
    }
    (:id(kind, _) | :reference(kind, _), :label(label)) => fitted(field, kind, label)
    (:name(kind, _), :name(offset)) => fitted(field, kind, offset)
    (:file_size(kind), :file_size) => fitted(field, kind, placement.file_size)
    else => panic("a hole's filling suits its field")
  }
}

fn fitted(field: Size, kind: Kind, value: Number) -> (Kind, Number) {
  if not kind.holds(value) { fail NoRoom { field, value } }
  (kind, value)
}

// Roots stay where the layout puts them, and fixed records where they were. The others are packed
// after those, and before a root that ends the file.
fn place(layout: Layout, content: Content) -> Placement {
  var offsets = List.filled(content.records.size, Size(0)), at: Size = 0
  for index, record in content.records {
    root = layout.roots.get(index)
    if root?.is_from_end == true { continue }
    offset = root?.offset else record.fixed_at else continue
    offsets[index] = offset
    at = max(at, offset + record.size())
  }

  for index in placing_order(layout, content) {
    record = content.records[index]
    if record.end > record.start { at = at.round_up(layout.shapes[record.shape].alignment) }

    // Only the root at the end can be fixed here. If it's pushed along, no link to it will fit.
    if record.fixed_at is some(kept) { at = max(at, kept) }
    offsets[index] = at
    at += record.end - record.start
  }

  Placement { offsets, file_size: at }
}

// Links lead away from the root, unless they form a cycle. So they point forward in a file that
// starts with its root, as unsigned relative links must, and backward in one that ends with it,
// which keeps an archive's directory next to its trailer.
fn placing_order(layout: Layout, content: Content) -> List<Size> {
  end_root = layout.roots.find_where(root => root.is_from_end)
  var order = targets_first(content, layout.roots.size, is_mirrored: end_root is none)
  order.retain(record => content.records[record].fixed_at is none)
  if end_root is some(root) { order.push(root) } else { order.reverse() }
  order
}

data Visit { record: Size, holes_done: Size }

// Lists the records other than roots, each after those that it links to. With `is_mirrored`, it
// takes each record's links last to first, so that the reversed list has them first to last.
fn targets_first(content: Content, root_count: Size, is_mirrored: Bool = false) -> List<Size> {
  var order = List<Size>(), stack = List<Visit>()
  var is_seen = List.filled_by(content.records.size, index => index < root_count)
  for i in 0..root_count {
    stack.push(Visit { record: if is_mirrored { i } else { root_count - 1 - i }, holes_done: 0 })
  }

  while stack.pop() is some(visit) {
    record = content.records[visit.record]
    holes = content.holes[record.first_hole..record.end_hole]
    if visit.holes_done == holes.size {
      if visit.record >= root_count { order.push(visit.record) }
      continue
    }

    stack.push(Visit { ..visit, holes_done: visit.holes_done + 1 })
    hole = holes[if is_mirrored { holes.size - 1 - visit.holes_done } else { visit.holes_done }]
    if hole.filling is :link(target) and not is_seen[target] {
      is_seen[target] = true
      stack.push(Visit { record: target, holes_done: 0 })
    }
  }

  order
}
