// Parses a layout's declarations. README.md describes the language.
import ./layout { Gaps, Layout, Numbering, Root, Shape, no_size_limit }
import ./layout_checks
import ./layout_fields { parse_body, parse_instance }
import ./layout_line { LayoutError, Line }
import ./layout_paths
import ./number { Endian, Kind, Number }

// Records can be used before they're declared, so roots and fields wait for a second pass.
pub fn parse(text: Str) -> Layout fails LayoutError {
  var layout = Layout {}, root_lines = List<Line>(), bodies = List<List<Line>>()
  var open_record: Int? = none, settings = Set<Text>()
  for source in layout_line.split(text) {
    var line = copy source
    if open_record is not none {
      if not line.eat("}") {
        bodies[bodies.size - 1].push(line)
        continue
      }

      open_record = none
    } else if line.eat_word("root") {
      root_lines.push(line)
      continue
    } else if line.eat_word("record") {
      layout.shapes.push(parse_heading(layout, edit line))
      bodies.push([])
      open_record = line.number
    } else if line.eat_word("numbering") {
      layout.numberings.push(parse_numbering(layout, edit line))
    } else {
      parse_setting(edit layout, edit line, edit settings)
    }

    line.finish()
  }

  if open_record is some(line) { fail LayoutError { line, message: "this record has no `}`" } }
  for shape, body in bodies { parse_body(edit layout, shape, body) }
  for edit line in root_lines { layout.roots.push(parse_root(layout, edit line)) }
  layout_paths.resolve(edit layout)
  layout_checks.check(layout)
  layout
}

fn parse_setting(edit layout: Layout, edit line: Line, edit seen: Set<Text>) {
  word = line.name()
  if seen.has(word) { fail line.error("`{word}` is given twice") }
  seen.add(word)
  match word[..] {
    "endian" => {
      name = line.name()
      layout.endian = Endian.from_name(name) else fail line.error("expected `little` or `big`")
    }
    "gaps" => layout.gaps = parse_gaps(edit line)
    else => fail line.error("`{word}` isn't a kind of declaration")
  }
}

fn parse_gaps(edit line: Line) -> Gaps {
  line.need_word("fill")
  fill = u8(line.value(:u8))
  if not line.eat_word("stray") { return Gaps { fill, max_stray: 0 } }
  Gaps { fill, max_stray: if line.eat_word("any") { no_size_limit } else { line.size() } }
}

fn parse_numbering(layout: Layout, edit line: Line) -> Numbering {
  name = line.name()
  if layout.numberings.any(other => other.name == name) {
    fail line.error("`{name}` is declared twice")
  }

  line.need_word("from")
  first = line.integer()
  last: Number = if line.eat_word("to") { line.integer() } else { Kind.u64.highest }
  if last < first { fail line.error("the range is empty") }
  Numbering { name, first, last }
}

fn parse_root(layout: Layout, edit line: Line) -> Root {
  instance = parse_instance(layout, edit line, line.name(), none)
  if layout.shapes[instance.shape].is_pooled { fail line.error("a root can't be pooled") }
  line.need_word("at")
  is_from_end = line.eat_word("end")
  if is_from_end {
    if layout.roots.any(root => root.is_from_end) {
      fail line.error("only one root can be at the end")
    }

    line.need("-")
  }

  offset = line.size()
  line.finish()
  if layout.roots.any(root => root.offset == offset and root.is_from_end == is_from_end) {
    fail line.error("another root is already there")
  }

  Root { shape: instance.shape, offset, is_from_end }
}

fn parse_heading(layout: Layout, edit line: Line) -> Shape {
  var shape = Shape { name: line.name() }
  if shape.name == "bytes" or shape.name == "text" or Kind.from_name(shape.name) is not none {
    fail line.error("`{shape.name}` is a built-in type")
  }

  if layout.shapes.any(other => other.name == shape.name) {
    fail line.error("`{shape.name}` is declared twice")
  }

  if line.eat("(") {
    loop {
      name = line.name()
      if shape.parameters.has(name) { fail line.error("`{name}` is declared twice") }
      shape.parameters.push(name)
      if not line.eat(",") { break }
    }

    line.need(")")
  }

  if line.eat_word("align") { shape.alignment = line.alignment() }
  shape.is_pooled = line.eat_word("pooled")
  line.need("\{")
  shape
}
