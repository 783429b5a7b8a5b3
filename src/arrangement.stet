// Writes a content as a file in the standard arrangement. It never sees the original file, so
// nothing harmless in that file can affect the result.
import ./content { Content, Hole }
import ./layout { Layout }
import ./number { Kind, Number }
import ./placement { Placement, place, placing_order }
import ./placement_search { search }

// In the standard arrangement, this field can't hold the value that it would need.
pub data NoRoom { field: Size, value: i128 }

// Returns whether a hole's field can hold what it would need to, if its record were shifted so.
spec fn fits(
  layout: Layout,
  content: Content,
  placement: Placement,
  hole: Hole,
  shift: Int,
) -> Bool {
  field = layout.fields.get(hole.field) else return false
  match (field.form, hole.filling) {
    (:link(link), :link(target)) => {
      origin = match link.base {
        :start => 0
        :field => hole.at + shift
        :record => hole.holder + shift
      }

      offset = placement.offsets.get(target) else return false
      distance = offset - origin
      is_null = link.null is some(null) and null == distance
      reaches = link.kind.lowest <= distance <= link.kind.highest and not is_null
      record = content.records.get(target) else return false
      if record.fixed_at is some(kept) {
        reaches and offset == kept
      } else {
        reaches or record.start == record.end
      }
    }
    (:id(kind, _) | :reference(kind, _), :label(label)) => kind.lowest <= label <= kind.highest
    (:name(kind, _), :name(offset)) => offset <= kind.highest
    (:file_size(kind), :file_size) => placement.file_size <= kind.highest
    else => false
  }
}

spec fn has_room(layout: Layout, content: Content, placement: Placement) -> Bool {
  every index, record in content.records {
    every at in record.first_hole..record.end_hole {
      (content.holes.get(at), placement.offsets.get(index)) is (some(hole), some(offset))
        and fits(layout, content, placement, hole, offset - record.start)
    }
  }
}

pub fn arrange(layout: Layout, content: Content) -> List<u8> fails NoRoom {
  // It refuses only if something doesn't fit in the usual placement, nor in any that's found.
  claim if fails { not has_room(layout, content, place(layout, content)) }
  claim if fails and search(layout, content, placing_order(layout, content)) is some(other) {
    not has_room(layout, content, other)
  }

  write(layout, content, place(layout, content)) catch no_room {
    other = search(layout, content, placing_order(layout, content)) else fail no_room
    write(layout, content, other)
  }
}

fn write(layout: Layout, content: Content, placement: Placement) -> List<u8> fails NoRoom {
  claim succeeds == has_room(layout, content, placement)

  var file = List.filled(placement.file_size, layout.gaps?.fill else 0)
  for index, record in content.records {
    offset = placement.offsets[index]
    file[offset..offset + record.size()].copy_from(content.bytes[record.start..record.end])

    shift = offset - record.start
    for hole in content.holes[record.first_hole..record.end_hole] {
      (kind, value) = value_for(layout, content, placement, hole, shift)
      kind.store(layout.endian, edit file, hole.at + shift, value)
    }
  }

  file
}

// `shift` turns a position in the content's bytes into one in the file.
fn value_for(
  layout: Layout,
  content: Content,
  placement: Placement,
  hole: Hole,
  shift: Int,
) -> (Kind, Number) {
  field = hole.field
  match (layout.fields[field].form, hole.filling) {
    (:link(link), :link(target)) => {
      origin = link.base.origin(hole.at + shift, hole.holder + shift)
      offset = placement.offsets[target]
      record = content.records[target]
      is_displaced = record.fixed_at is some(kept) and offset != kept
      if not is_displaced and link.encode(origin, offset) is some(stored) {
        return (link.kind, stored)
      }

      if not record.can_be_anywhere() { fail NoRoom { field, value: offset - origin } }

      // The link leads to its own origin, or the byte after.
      (link.kind, if link.null == 0 { 1 } else { 0 })
    }
    (:id(kind, _) | :reference(kind, _), :label(label)) => fitted(field, kind, label)
    (:name(kind, _), :name(offset)) => fitted(field, kind, offset)
    (:file_size(kind), :file_size) => fitted(field, kind, placement.file_size)
    else => panic("a hole's filling suits its field")
  }
}

fn fitted(field: Size, kind: Kind, value: Number) -> (Kind, Number) {
  if not kind.holds(value) { fail NoRoom { field, value } }
  (kind, value)
}
