// The reasons that two files can differ. `before` and `after` are nodes in the first file and in
// the second.

pub type Cause =
  | changed(before: Size, after: Size)   // a field has another value
  | relinked(before: Size, after: Size)  // a link or a reference leads to another record
  | removed(before: Size)                // a list entry, with all that only it leads to
  | added(after: Size)
  | padding(field: Size)
  | renumbered(numbering: Size)
  | copies(shape: Size)  // pooled records are shared differently

pub table Group | title: Str     | is_harmless: Bool {
  real          | "Real changes" | false
  padding       | "Padding"      | true
  placement     | "Placement"    | true
  numbering     | "Numbering"    | true
}

pub fn Cause.group(self) -> Group {
  match self {
    :changed(_, _) | :relinked(_, _) | :removed(_) | :added(_) => :real
    :padding(_) => :padding
    :copies(_) => :placement
    :renumbered(_) => :numbering
  }
}

// Gives each different cause an index.
pub type Causes { pub readonly list: List<Cause> = [], indexes: Map<Cause, Size> = Map() }

pub fn Causes.new() -> Causes { Causes {} }

pub fn Causes.add(edit self, cause: Cause) -> Size {
  index = @indexes.get_or_insert(cause, @list.size)
  if index == @list.size { @list.push(cause) }
  index
}
