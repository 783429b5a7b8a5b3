// Checks the rules that are about a layout as a whole, once all of its lines have been parsed.
import ./layout { Field, Layout }
import ./layout_line { LayoutError }

pub fn check(layout: Layout) {
  if layout.roots.is_empty() { fail LayoutError { line: none, message: "there's no root" } }

  // A standard arrangement has to leave gaps in these cases, and has to fit the layout itself.
  leaves_gaps = layout.shapes.any(shape => shape.alignment > 1)
    or layout.roots.any(root => root.offset > 0 and not root.is_from_end)
  if leaves_gaps and layout.gaps is none {
    fail LayoutError {
      line: none,
      message: "an aligned record or a root past 0 needs a `gaps` line",
    }
  }

  check_nesting(layout)
}

// No record may contain itself, so a file can't choose how deep the reader recurses.
fn check_nesting(layout: Layout) {
  var is_finite = List.filled(layout.shapes.size, false), is_growing = true
  while is_growing {
    is_growing = false
    for shape in 0..layout.shapes.size {
      if not is_finite[shape] and layout.fields_of(shape).all(field => has_end(field, is_finite)) {
        is_finite[shape] = true
        is_growing = true
      }
    }
  }

  if layout.fields.first_where(field => not has_end(field, is_finite)) is some(field) {
    message =
      "`{field.name}` nests without end: a record can link to its own kind, but can't contain it"
    fail LayoutError { line: field.line, message }
  }
}

fn has_end(field: Field, is_finite: [Bool]) -> Bool {
  inner = field.form.inner_shape() else return true
  is_finite[inner]
}
