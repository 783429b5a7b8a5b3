// The reasons that two files can differ. `before` and `after` are nodes in the first file and in
// the second.

pub type Cause =
  | changed(before: Size, after: Size)  // a field has another value
  | renamed(before: Size, after: Size, first_difference: Size)  // a name has another text
  | relinked(before: Size, after: Size)  // a link or a reference leads to another record
  | removed(before: Size)  // a list entry, with all that only it leads to
  | added(after: Size)
  | displaced(before: Size, after: Size)  // a fixed record is at another offset
  | unexplained
  | padding(field: Size)
  | stray_gaps  // the gaps between records hold other bytes
  | resized_gap(next: Size?, before_size: Size, after_size: Size)  // `next` is none at the end
  | moved(before: Size, after: Size)
  | copies(shape: Size)     // pooled records are shared differently
  | name_copies             // names stand for other copies of the same texts
  | reordered(after: Size)  // an unordered list
  | renumbered(numbering: Size)

pub table Group | title: Str {
  real          | "Real changes"
  unexplained   | "Unexplained"
  padding       | "Padding"
  placement     | "Placement"
  numbering     | "Numbering"
}

pub fn Cause.group(self) -> Group {
  match self {
    :changed(_, _) | :renamed(_, _, _) | :relinked(_, _) | :removed(_) | :added(_) => :real
    :displaced(_, _) => :real
    :unexplained => :unexplained
    :padding(_) | :stray_gaps | :resized_gap(_, _, _) => :padding
    :moved(_, _) | :copies(_) | :name_copies | :reordered(_) => :placement
    :renumbered(_) => :numbering
  }
}

// Gives each different cause an index.
pub type Causes { pub readonly list: List<Cause> = [], indexes: Map<Cause, Size> = Map() }

pub fn Causes.new() -> Causes { Causes {} }

pub fn Causes.add(edit self, cause: Cause) -> Size {
  index = @indexes.get_or_insert(cause, @list.size)
  if index == @list.size { @list.push(cause) }
  index
}

pub fn Causes.is_real(self, index: Size) -> Bool { @list[index].group() is :real }
