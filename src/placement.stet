// Gives a content's records their usual offsets. If a link doesn't fit its field that way,
// placement_search.stet looks for others.
import ./content { Content }
import ./layout { Layout }

pub data Placement { offsets: List<Size>, file_size: Size }

// Where a record has to go, in any placement.
pub type Pin =
  | free
  | at(offset: Size)
  | last(fixed_at: Size?)  // the root that ends the file

// Roots stay where the layout puts them, and fixed records where they were.
pub fn pin_of(layout: Layout, content: Content, record: Size) -> Pin {
  fixed_at = content.records[record].fixed_at
  if layout.roots.get(record) is some(root) {
    return if root.is_from_end { :last(fixed_at) } else { :at(root.offset) }
  }

  if fixed_at is some(offset) { :at(offset) } else { :free }
}

// The free records are packed after those that are pinned at an offset, and before the last.
pub fn place(layout: Layout, content: Content) -> Placement {
  var offsets = List.filled(content.records.size, Size(0)), at: Size = 0
  for index, record in content.records {
    :at(offset) = pin_of(layout, content, index) else continue
    offsets[index] = offset
    at = max(at, offset + record.size())
  }

  for index in placing_order(layout, content) {
    record = content.records[index]
    if record.size() > 0 { at = at.round_up(layout.shapes[record.shape].alignment) }

    // If a fixed root is pushed along here, no link to it will fit.
    if pin_of(layout, content, index) is :last(some(kept)) { at = max(at, kept) }
    offsets[index] = at
    at += record.size()
  }

  Placement { offsets, file_size: at }
}

// Links lead away from the root, unless they form a cycle. So they point forward in a file that
// starts with its root, as unsigned relative links must, and backward in one that ends with it,
// which keeps an archive's directory next to its trailer.
pub fn placing_order(layout: Layout, content: Content) -> List<Size> {
  end_root = layout.roots.find_where(root => root.is_from_end)
  var order = targets_first(content, layout.roots.size, is_mirrored: end_root is none)
  order.retain(record => pin_of(layout, content, record) is :free)
  if end_root is some(root) { order.push(root) } else { order.reverse() }
  order
}

data Visit { record: Size, holes_done: Size }

// Lists the records other than roots, each after those that it links to. With `is_mirrored`, it
// takes each record's links last to first, so that the reversed list has them first to last.
fn targets_first(content: Content, root_count: Size, is_mirrored: Bool = false) -> List<Size> {
  var order = List<Size>(), stack = List<Visit>()
  var is_seen = List.filled_by(content.records.size, index => index < root_count)
  for i in 0..root_count {
    stack.push(Visit { record: if is_mirrored { i } else { root_count - 1 - i }, holes_done: 0 })
  }

  while stack.pop() is some(visit) {
    record = content.records[visit.record]
    holes = content.holes[record.first_hole..record.end_hole]
    if visit.holes_done == holes.size {
      if visit.record >= root_count { order.push(visit.record) }
      continue
    }

    stack.push(Visit { ..visit, holes_done: visit.holes_done + 1 })
    hole = holes[if is_mirrored { holes.size - 1 - visit.holes_done } else { visit.holes_done }]
    if hole.filling is :link(target) and not is_seen[target] {
      is_seen[target] = true
      stack.push(Visit { record: target, holes_done: 0 })
    }
  }

  order
}
