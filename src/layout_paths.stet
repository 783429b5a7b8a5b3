// Finds the fields that a layout's paths name: those from an entry to its key, and those from a
// root to a name's table. Every record and root has to have been parsed.
import ./layout { Form, KeyPath, Layout, TablePath, TableStep }
import ./layout_line { LayoutError }

pub fn resolve(edit layout: Layout) {
  resolve_keys(edit layout)
  resolve_tables(edit layout)
}

fn resolve_keys(edit layout: Layout) {
  for index in 0..layout.fields.size {
    :list(listing) = layout.fields[index].form else continue
    (entry, line) = (listing.entry.shape, layout.fields[index].line)
    key = listing.key.map(path => resolve_key(layout, entry, path.names, line))
    shown_by = listing.shown_by.map(path => resolve_key(layout, entry, path.names, line))
    if edit layout.fields[index].form is :list(resolved) {
      resolved.key = key
      resolved.shown_by = shown_by
    }
  }
}

// A key has to end at a meaningful value, or a harmless change could alter the standard order.
fn resolve_key(layout: Layout, entry: Size, names: [Text], line: Int) -> KeyPath {
  var steps = List<Size>(), shape = entry
  for index, name in names {
    position = need_field(layout, shape, name, line)
    steps.push(position)
    form = layout.fields_of(shape)[position].form
    if index < names.size - 1 {
      shape = shape_beyond(layout, form)
        else fail LayoutError { line, message: "`{name}` doesn't lead to one kind of record" }
    } else if form is not :number(_) | :array(_, _) | :text(_) | :name(_, _) {
      fail LayoutError {
        line,
        message: "a key has to end at a number, bytes or text, not at `{name}`",
      }
    }
  }

  KeyPath { names, steps }
}

fn shape_beyond(layout: Layout, form: Form) -> Size? {
  match form {
    :nested(instance) => instance.shape
    :link(link) => link.target.shape
    :reference(_, numbering) => {
      definers =
        layout.fields.filter_map(field => field.defines()).filter(pair => pair.0 == numbering)
      (_, shape) = try definers.first()
      if definers.all(pair => pair.1 == shape) { shape } else { none }
    }
    else => none
  }
}

fn resolve_tables(edit layout: Layout) {
  for index in 0..layout.fields.size {
    :name(_, path) = layout.fields[index].form else continue
    found = resolve_table(layout, path, layout.fields[index].line)
    if edit layout.fields[index].form is :name(_, resolved) { resolved = found }
  }
}

fn resolve_table(layout: Layout, path: TablePath, line: Int) -> TablePath {
  var resolved = TablePath { ..path, root: find_root(layout, path.root_name, line) }
  var shape = layout.roots[resolved.root].shape
  for index, step in path.steps {
    position = need_field(layout, shape, step.name, line)
    resolved.steps[index].field = position
    form = layout.fields_of(shape)[position].form
    if index < path.steps.size - 1 {
      shape = shape_toward_table(form, step, line)
    } else if form is :array(none, _) and step.entry is none {
      return resolved
    }
  }

  fail LayoutError { line, message: "a name's path has to end at a `bytes` field" }
}

fn find_root(layout: Layout, name: Str, line: Int) -> Size {
  names = layout.roots.map(root => layout.shapes[root.shape].name)
  if names.count(other => other == name) > 1 {
    fail LayoutError { line, message: "more than one root is called `{name}`" }
  }

  names.find(name) else fail LayoutError { line, message: "there's no root called `{name}`" }
}

// No harmless change may alter which table a path leads to, as sorting a list would.
fn shape_toward_table(form: Form, step: TableStep, line: Int) -> Size {
  problem = match (form, step.entry) {
    (:nested(instance), none) => return instance.shape
    (:link(link), none) => return link.target.shape
    (:list(listing), _) if not listing.key.is_empty() => "is unordered"
    (:list(listing), some(_)) => return listing.entry.shape
    (:list(_), none) => "needs a position"
    (_, some(_)) => "isn't a list"
    else => "isn't a record, a link or a list"
  }

  fail LayoutError { line, message: "a name's path goes through `{step.name}`, which {problem}" }
}

fn need_field(layout: Layout, shape: Size, name: Str, line: Int) -> Size {
  layout.find_field(shape, name)
    else fail LayoutError { line, message: "`{layout.shapes[shape].name}` has no field `{name}`" }
}
