// Parses the lines inside a layout's records, each of which declares a field.
import ./layout { Amount, Base, Condition, Field, Form, Instance, KeyPath, Layout, Link, Listing }
import ./layout { TablePath, TableStep }
import ./layout_line { LayoutError, Line }
import ./number { Kind, Number }

pub fn parse_body(edit layout: Layout, shape: Size, body: [Line]) {
  layout.shapes[shape].first_field = layout.fields.size
  for source in body {
    var line = copy source
    field = parse_field(layout, edit line, shape)
    line.finish()
    if layout.shapes[shape].is_pooled and not is_all_meaningful(field.form) {
      fail line.error("a pooled record can hold only plain numbers, bytes and unpadded text")
    }

    layout.fields.push(field)
    if field.form is :text(some(limit)) {
      layout.fields.push(Field { ..field, form: :padding(:after_text(limit)) })
    }

    layout.shapes[shape].field_count = layout.fields.size - layout.shapes[shape].first_field
  }

  for index in layout.shapes[shape].first_field..layout.fields.size {
    layout.fields[index].form = with_later_fields(layout, layout.fields[index])
  }
}

// Links and names aren't followed until their record has been read, so they can use later fields.
fn with_later_fields(layout: Layout, field: Field) -> Form {
  var form = copy field.form
  if edit form is :link(link) {
    for edit argument in link.target.arguments { resolve_later(layout, field, edit argument) }
  } else if edit form is :name(_, path) {
    for edit step in path.steps {
      if edit step.entry is some(entry) { resolve_later(layout, field, edit entry) }
    }
  }

  form
}

fn resolve_later(layout: Layout, user: Field, edit amount: Amount) {
  :later(name) = amount else return
  position = layout.find_field(user.shape, name)
    else fail LayoutError { line: user.line, message: "`{name}` isn't a parameter or a field" }
  amount = field_amount(layout, user.shape, position, user.line)
}

// Pooled records are compared by their bytes, so they can't hold anything that's harmless.
fn is_all_meaningful(form: Form) -> Bool {
  form is :number(_) | :constant(_, _) | :array(_, _) | :text(none)
}

fn parse_field(layout: Layout, edit line: Line, shape: Size) -> Field {
  name = line.name()
  form: Form = if line.eat(":") {
    is_taken =
      layout.shapes[shape].parameters.has(name) or layout.find_field(shape, name) is not none
    if is_taken { fail line.error("`{name}` is declared twice") }
    parse_form(layout, edit line, shape)
  } else if name == "pad" {
    :padding(:fixed(line.size()))
  } else if name == "align" {
    :padding(:align(line.alignment()))
  } else {
    fail line.error("expected `:` after `{name}`")
  }

  Field {
    name,
    shape,
    line: line.number,
    form,
    condition: parse_condition(layout, edit line, shape),
  }
}

fn parse_condition(layout: Layout, edit line: Line, shape: Size) -> Condition? {
  // A value that the field can't have would leave the condition always true or always false.
  claim if succeeds and result is some(condition) and condition.subject is :field(position) {
    layout.fields_of(shape)[position].form is :number(kind)
      and every value in condition.values { kind.holds(value) }
  }

  if not line.eat_word("if") { return none }
  subject = parse_amount(layout, edit line, shape)
  is_negated = line.eat("!=")
  if not is_negated { line.need("=") }
  kind = declared_kind(layout, shape, subject)
  var values = List<Number>()
  loop {
    values.push(if kind is some(known) { line.value(known) } else { line.integer() })
    if not line.eat(",") { return Condition { subject, values, is_negated } }
  }
}

// Only a field has a type. A parameter takes whatever it's given.
fn declared_kind(layout: Layout, shape: Size, amount: Amount) -> Kind? {
  :field(position) = amount else return none
  :number(kind) = layout.fields_of(shape)[position].form else panic("an amount is a plain number")
  kind
}

fn parse_form(layout: Layout, edit line: Line, shape: Size) -> Form {
  word = line.name()
  if Kind.from_name(word) is some(kind) { return parse_number_form(layout, edit line, shape, kind) }
  if word == "bytes" {
    line.need("[")
    return :array(none, parse_count(layout, edit line, shape))
  }

  if word == "text" {
    if not line.eat("[") { return :text(none) }
    limit = line.size()
    line.need("]")
    return :text(limit)
  }

  entry = parse_instance(layout, edit line, word, shape)
  for argument in entry.arguments { check_is_known(line, argument) }
  if not line.eat("[") { return :nested(entry) }
  var listing = Listing { entry, count: parse_amount(layout, edit line, shape) }
  listing.is_sized_in_bytes = line.eat_word("bytes")
  line.need("]")
  if line.eat_word("unordered") {
    listing.key = parse_key(edit line)
  } else if line.eat_word("shown") {
    listing.shown_by = parse_key(edit line)
  }

  if line.eat_word("defines") {
    listing.numbering = parse_defined_numbering(layout, edit line, true)
  }

  :list(listing)
}

fn parse_key(edit line: Line) -> List<KeyPath> {
  line.need_word("by")
  var key = List<KeyPath>()
  loop {
    var names: List<Text> = [line.name()]
    while line.eat(".") { names.push(line.name()) }
    key.push(KeyPath { names })
    if not line.eat(",") { return key }
  }
}

fn parse_number_form(layout: Layout, edit line: Line, shape: Size, kind: Kind) -> Form {
  if line.eat("[") { return :array(kind, parse_count(layout, edit line, shape)) }

  if line.eat("=") { return :constant(kind, line.value(kind)) }
  if line.eat_word("file_size") { return :file_size(kind) }
  if line.eat_word("defines") {
    return :id(kind, parse_defined_numbering(layout, edit line, false))
  }

  if line.eat_word("refers") {
    return :reference(kind, parse_numbering_name(layout, edit line))
  }

  if line.eat_word("name") {
    return :name(kind, parse_table_path(layout, edit line, shape))
  }

  if line.eat("->") { return :link(parse_link(layout, edit line, shape, kind)) }
  :number(kind)
}

// Parses what follows a link's arrow.
fn parse_link(layout: Layout, edit line: Line, shape: Size, kind: Kind) -> Link {
  var link = Link { kind, target: parse_instance(layout, edit line, line.name(), shape) }
  if line.eat_word("from") {
    name = line.name()
    link.base = Base.from_name(name) else fail line.error("expected `start`, `field` or `record`")
  }

  if line.eat_word("null") { link.null = line.value(kind) }
  link.is_fixed = line.eat_word("fixed")
  if link.is_fixed { check_can_be_fixed(layout, line, link.target.shape) }
  link
}

fn check_can_be_fixed(layout: Layout, line: Line, target: Size) {
  if layout.gaps is none { fail line.error("a fixed link needs a `gaps` line") }
  if layout.shapes[target].is_pooled {
    fail line.error("a fixed link can't lead to a pooled record")
  }
}

// A list's positions would clash with any other numbers, so it has its numbering to itself.
fn parse_defined_numbering(layout: Layout, edit line: Line, is_by_position: Bool) -> Size {
  numbering = parse_numbering_name(layout, edit line)
  for field in layout.fields {
    if field.defines() is some((other, _))
        and other == numbering
        and (is_by_position or field.form is :list(_)) {
      fail line.error("`{field.name}` defines this numbering too, and a list can't share one")
    }
  }

  numbering
}

fn parse_numbering_name(layout: Layout, edit line: Line) -> Size {
  name = line.name()
  layout.numberings.find_where(numbering => numbering.name == name)
    else fail line.error("there's no numbering called `{name}`")
}

fn parse_table_path(layout: Layout, edit line: Line, shape: Size) -> TablePath {
  line.need_word("in")
  var path = TablePath { root_name: line.name() }
  while line.eat(".") {
    var step = TableStep { name: line.name() }
    if line.eat("[") {
      step.entry = parse_argument(layout, edit line, shape)
      line.need("]")
    }

    path.steps.push(step)
  }

  path
}

// `user` is the shape that gives the arguments. It's none for a root, which can't have any.
pub fn parse_instance(layout: Layout, edit line: Line, name: Str, user: Size?) -> Instance {
  shape = layout.shapes.find_where(shape => shape.name == name)
    else fail line.error("there's no record called `{name}`")
  var arguments = List<Amount>()
  if user is some(holder) and line.eat("(") {
    loop {
      arguments.push(parse_argument(layout, edit line, holder))
      if not line.eat(",") { break }
    }

    line.need(")")
  }

  needed = layout.shapes[shape].parameters.size
  if arguments.size != needed {
    fail line.error("`{name}` takes {needed.with_noun("argument")}")
  }

  Instance { shape, arguments }
}

fn parse_count(layout: Layout, edit line: Line, shape: Size) -> Amount {
  count = parse_amount(layout, edit line, shape)
  line.need("]")
  count
}

fn parse_amount(layout: Layout, edit line: Line, shape: Size) -> Amount {
  amount = parse_argument(layout, edit line, shape)
  check_is_known(line, amount)
  amount
}

fn check_is_known(line: Line, amount: Amount) {
  if amount is :later(name) {
    fail line.error("`{name}` isn't a parameter or an earlier field")
  }
}

fn parse_argument(layout: Layout, edit line: Line, shape: Size) -> Amount {
  if line.is_at_number() { return :literal(line.integer()) }
  name = line.name()
  if layout.shapes[shape].parameters.find(name) is some(position) { return :parameter(position) }
  position = layout.find_field(shape, name) else return :later(name)
  field_amount(layout, shape, position, line.number)
}

// Only a plain number will do, since normalizing rewrites the other kinds.
fn field_amount(layout: Layout, shape: Size, position: Size, line: Int) -> Amount {
  field = layout.fields_of(shape)[position]
  if field.form is not :number(_) {
    fail LayoutError { line, message: "`{field.name}` isn't a plain number" }
  }

  if field.condition is not none {
    fail LayoutError { line, message: "`{field.name}` isn't always there" }
  }

  :field(position)
}
