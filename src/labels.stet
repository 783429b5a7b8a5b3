// Renumbers ids if counting up gives one a number that doesn't fit its field, or a reference to it.
import ./content { Hole }
import ./layout { Layout }
import ./number { Kind, Number }

// The numbers that every field that holds a label has room for.
data Room { lowest: i128, highest: i128 }

// Leaves a numbering alone if its labels all fit, or if they're a list's positions.
pub fn make_fit(layout: Layout, numbering: Size, edit holes: [Hole]) {
  has_ids = layout.fields.any(field => field.form is :id(_, defined) and defined == numbering)
  has_misfit = holes.any(hole => {
    label_in(layout, numbering, hole) is some((label, kind)) and not kind.holds(label)
  })

  if not (has_ids and has_misfit) { return }

  numbers = choose_numbers(rooms(layout, numbering, holes))
  for edit hole in holes {
    (label, _) = label_in(layout, numbering, hole) else continue
    hole.filling = :label(numbers.get(label) else panic("every label has a new number"))
  }
}

// Returns a hole's label and its field's kind, if it has one of this numbering.
fn label_in(layout: Layout, numbering: Size, hole: Hole) -> (Number, Kind)? {
  :label(label) = hole.filling else return none
  (:id(kind, own) | :reference(kind, own)) =
    layout.fields[hole.field].form else panic("a hole's filling suits its field")
  if own == numbering { (label, kind) } else { none }
}

fn rooms(layout: Layout, numbering: Size, holes: [Hole]) -> Map<Number, Room> {
  range = layout.numberings[numbering]
  var by_label = Map<Number, Room>()
  for hole in holes {
    (label, kind) = label_in(layout, numbering, hole) else continue
    edit room = by_label.get_or_insert(label, Room { lowest: range.first, highest: range.last })
    room = Room { lowest: max(room.lowest, kind.lowest), highest: min(room.highest, kind.highest) }
  }

  by_label
}

// The label whose room ends first takes its lowest free number, and so on. That finds a numbering
// whenever there is one, and the file that was read had one.
fn choose_numbers(by_label: Map<Number, Room>) -> Map<Number, Number> {
  var numbers = Map<Number, Number>(), taken = Set<i128>(), next_from = Map<i128, i128>()
  for entry in by_label.entry_list().sorted_by(entry => (entry.value.highest, entry.key)) {
    edit next = next_from.get_or_insert(entry.value.lowest, entry.value.lowest)
    while taken.has(next) { next += 1 }
    if next > entry.value.highest { panic("the file's own labels fit") }
    taken.add(next)
    numbers[entry.key] = next
  }

  numbers
}
