// A slow reader for any layout, written from README.md. It uses none of the program's code, not
// even the parser, so it can say what a file means when the program is wrong.
import codec

// Two files differ only in harmless ways if they have the same meaning, and both are explained.
pub data Reading {
  meaning: Text,
  is_explained: Bool,
  is_sorted: Bool,       // Every unordered list is in the order of its keys.
  has_copies: Bool,      // Some pooled record that has bytes is stored twice.
  has_late_names: Bool,  // Some name's text is also at a lower offset in its table.
}

data Unfit {}

// A label is the name of a numbering, and a number.
type Label = (Text, i128)

type Value =
  | absent
  | number(i128)
  | bytes(List<u8>)
  | link(index: Size)  // in `Reader.links`
  | name(item: Size, path: Text, offset: i128)
  | id(Label)
  | reference(Label)
  | nested(item: Size)
  | list(items: List<Size>, key: List<Text>)

// A record, wherever it is: on its own, inside another or in a list.
// `known` has its parameters and plain numbers.
data Item { start: Int, end: Int, fields: Map<Text, Value>, known: Map<Text, i128> = Map() }

data Place { name: Text, at: Int, arguments: List<i128> }
data Declaration { heading: Text, lines: List<Text> = [] }

type Reader {
  file: [u8],
  settings: List<Text> = [],
  declarations: Map<Text, Declaration> = Map(),
  items: List<Item> = [],
  links: List<Place> = [],   // the roots, and then every link that isn't null
  targets: List<Size> = [],  // the item for each of those
  fixed: Set<Size> = Set(),  // the links that say so
  definers: Map<Label, Size> = Map(),
}

// Semicolons separate the layout's lines. Returns none if the file doesn't fit it.
pub fn read(layout: Str, file: [u8]) -> Reading? {
  var reader = Reader { file }, open: Text? = none
  for source in layout.split(';') {
    line = source.trim()
    if line == "}" {
      open = none
    } else if open is some(name) {
      reader.declarations.get_or_insert(name, Declaration { heading: "" }).lines.push(line)
    } else if word_after(line, "record") is some(name) {
      reader.declarations[name] = Declaration { heading: line }
      open = name
    } else {
      reader.settings.push(line)
    }
  }

  reader.read_file() catch _ { return none }
}

fn word_after(line: Str, word: Str) -> Text? {
  spaced = line.replace("(", " ").replace("[", " ")
  words = spaced.words().list()
  "{try words.get((try words.find(word)) + 1)}"
}

fn number_after(line: Str, word: Str) -> i128? { i128(try (try word_after(line, word)).to_int()) }

fn comma_list(text: Str) -> List<Text> { text.split(',').map(part => "{part.trim()}") }

fn enclosed(text: Str, open: Str, close: Str) -> List<Text> {
  rest = text.cut_text(open).1 else return []
  comma_list(rest.cut_text(close).0)
}

fn amount(word: Str, known: Map<Text, i128>) -> i128 {
  known.get(word) else i128(word.to_int() else panic("an amount is a name or a number"))
}

fn holds(condition: Str, known: Map<Text, i128>) -> Bool {
  subject = amount(condition.cut(' ').0, known)
  values = enclosed(condition, "= ", ";").map(word => amount(word, known))
  if condition.contains(" != ") { not values.has(subject) } else { values.has(subject) }
}

fn Reader.setting(self, start: Str) -> Text {
  @settings.first_where(line => line.starts_with(start)) else ""
}

fn Reader.declaration(self, name: Str) -> read Declaration {
  @declarations.get(name) else panic("the record is declared")
}

fn Reader.is_pooled(self, place: Place) -> Bool {
  @declaration(place.name).heading.contains(" pooled")
}

fn Reader.read_file(edit self) -> Reading {
  roots = @settings.filter(line => line.starts_with("root "))
  for root in roots {
    at = number_after(root, "at") else (@file.size - (number_after(root, "-") else 0))
    _ = @add_link(word_after(root, "root") else "", at)
  }

  // Each byte can be in only one record.
  var known = Map<Place, Size>(), is_used = List.filled(@file.size, false)
  while @targets.size < @links.size {
    place = @links[@targets.size]
    if known.get(place) is some(item) {
      @targets.push(item)
      continue
    }

    item = @read_item(place)
    @targets.push(item)
    alignment = number_after(@declaration(place.name).heading, "align") else 1
    for at in place.at..@items[item].end {
      if is_used[at] or place.at % alignment != 0 { fail Unfit {} }
      is_used[at] = true
      known[place] = item
    }
  }

  var words = Wording {}
  for index, root in roots {
    if root.contains(" end ") and @items[@targets[index]].end != @file.size { fail Unfit {} }
    @describe(:link(index), edit words)
  }

  pooled = known.entry_list().filter(entry => @is_pooled(entry.key))
  kinds = Set.of(pooled.map(entry => @pooled_text(entry.key, entry.value)))
  Reading {
    meaning: words.text,
    is_explained: @explains(is_used),
    is_sorted: words.is_sorted,
    has_copies: kinds.size < pooled.size,
    has_late_names: words.has_late_names,
  }
}

fn Reader.explains(self, is_used: [Bool]) -> Bool {
  gaps = @setting("gaps ")
  if gaps.ends_with("stray any") { return true }

  (fill, stray) = (number_after(gaps, "fill"), number_after(gaps, "stray") else 0)
  var run = List<i128>()
  for at, byte in @file {
    if is_used[at] { run.clear() } else { run.push(byte) }
    if run.size > stray and run.any(other => other != fill) { return false }
  }

  true
}

// The link gets its arguments at the end of its record.
fn Reader.add_link(edit self, name: Str, at: i128) -> Value {
  if at < 0 or at > @file.size { fail Unfit {} }
  @links.push(Place { name, at: Int(at), arguments: [] })
  :link(@links.size - 1)
}

fn Reader.next_bytes(self, edit at: Int, count: i128) -> List<u8> {
  if count < 0 or at + count > @file.size { fail Unfit {} }
  at += Int(count)
  @file[at - Int(count)..at]
}

fn Reader.read_item(edit self, place: Place) -> Size fails Unfit {
  declaration = copy @declaration(place.name)
  item = @items.size
  @items.push(Item { start: place.at, end: place.at, fields: Map() })

  var known = Map<Text, i128>(), at = place.at
  for index, name in enclosed(declaration.heading, "(", ")") {
    known[name] = place.arguments[index]
  }

  for line in declaration.lines {
    (field, condition) = line.cut_text(" if ")
    (name, form) = field.cut_text(": ")
    if condition is some(text) and not holds(text, known) {
      if form is not none { @items[item].fields[name] = :absent }
    } else if form is some(text) {
      value = @read_value(item, text, known, edit at)
      if value is :number(number) { known[name] = number }
      @items[item].fields[name] = value
    } else if number_after(field, "align") is some(step) {
      while (at - place.at) % step != 0 { _ = @next_bytes(edit at, 1) }
    } else {
      _ = @next_bytes(edit at, number_after(field, "pad") else panic("it's padding"))
    }
  }

  for line in declaration.lines {
    if @items[item].fields.get(line.cut(':').0) is some(:link(index)) {
      @links[index].arguments = enclosed(line, "(", ")").map(word => amount(word, known))
    }
  }

  @items[item].end = at
  @items[item].known = known
  item
}

fn Reader.read_value(
  edit self,
  item: Size,
  form: Str,
  known: Map<Text, i128>,
  edit at: Int,
) -> Value {
  kind = word_after(": {form}", ":") else panic("a field has a type")
  (declared, path) = form.cut_text(" name in ")
  count = enclosed(declared, "[", "]").first().map(words => amount(words.cut(' ').0, known))
  if @declarations.has(kind) {
    (start, is_sized) = (at, form.contains(" bytes]"))
    arguments = enclosed(form, "(", ")").map(word => amount(word, known))
    var items = List<Size>()
    while (if is_sized { at - start } else { items.size }) < (count else 1) {
      inner = @read_item(Place { name: kind, at, arguments })
      if count is not none and @items[inner].end == at { fail Unfit {} }
      if word_after(form, "defines") is some(numbering) {
        first = number_after(@setting("numbering {numbering} "), "from") else 0
        label = @label(numbering, first + items.size) else fail Unfit {}
        @define(label, inner)
        @items[inner].fields["(position)"] = :id(label)
      }

      at = @items[inner].end
      items.push(inner)
    }

    if count is none { return :nested(items[0]) }
    if count != (if is_sized { at - start } else { items.size }) { fail Unfit {} }
    return :list(items, enclosed(form, " unordered by ", " defines "))
  }

  if kind == "text" {
    bytes = @next_bytes(edit at, count else (@file[at..].find_or_end(0) + 1))
    return :bytes(bytes.cut(0).0)
  }

  width = if kind == "bytes" { 1 } else { (kind[1..].to_int() else panic("it's a number")) / 8 }
  bytes = @next_bytes(edit at, width * (count else 1))
  if count is not none { return :bytes(bytes) }

  digits = if @setting("endian ") == "endian big" { bytes } else { bytes.reversed() }
  var number: i128 = if kind.starts_with("i") and digits[0] >= 128 { -1 } else { 0 }
  for digit in digits { number = 256 * number + digit }

  if path is some(text) {
    :name(item, text, number)
  } else if word_after(form, "->") is some(name) {
    if number_after(form, "null") == number { return :bytes(bytes) }
    if form.contains("from field") { number += at - width }
    if form.contains("from record") { number += @items[item].start }
    if form.ends_with(" fixed") { @fixed.add(@links.size) }
    @add_link(name, number)
  } else if word_after(form, "defines") is some(numbering) {
    label = @label(numbering, number) else return :bytes(bytes)
    @define(label, item)
    :id(label)
  } else if word_after(form, "refers") is some(numbering) {
    :reference(@label(numbering, number) else return :bytes(bytes))
  } else if form.ends_with("file_size") {
    if number != @file.size { fail Unfit {} }
    :bytes([])
  } else {
    if (number_after(form, "=") else number) != number { fail Unfit {} }
    :number(number)
  }
}

fn Reader.label(self, numbering: Str, number: i128) -> Label? {
  line = @setting("numbering {numbering} ")
  (first, last) = (try number_after(line, "from"), number_after(line, "to") else number)
  if first <= number <= last { (numbering, number) } else { none }
}

fn Reader.define(edit self, label: Label, item: Size) {
  if @definers.has(label) { fail Unfit {} }
  @definers[label] = item
}

// Records and labels are called by the order in which they're first mentioned.
data Wording {
  text: Text = "",
  records: List<Size> = [],
  labels: List<Label> = [],
  is_sorted: Bool = true,
  has_late_names: Bool = false,
}

fn Reader.describe(self, value: Value, edit words: Wording) fails Unfit {
  if value is :link(index) and @fixed.has(index) { words.text.add("at {@links[index].at}: ") }
  match value {
    :absent => words.text.add("absent")
    :number(number) => words.text.add("{number}")
    :bytes(bytes) => words.text.add("<{codec.hex(bytes)}>")
    :name(item, path, offset) => {
      table = @table(item, path)
      text = text_at(table, offset)
      if table[..Int(offset) + text.size].contains(text + [0]) { words.has_late_names = true }
      words.text.add("name <{codec.hex(text)}>")
    }
    :id(label) | :reference(label) => {
      if not @definers.has(label) { fail Unfit {} }
      if not words.labels.has(label) { words.labels.push(label) }
      words.text.add("label {words.labels.find(label) else -1}")
    }
    :link(index) => if @is_pooled(@links[index]) {
      words.text.add(@pooled_text(@links[index], @targets[index]))
    } else if words.records.find(@targets[index]) is some(earlier) {
      words.text.add("record {earlier}")
    } else {
      words.records.push(@targets[index])
      @describe(:nested(@targets[index]), edit words)
    }
    :nested(item) => {
      words.text.add("(")
      for name, field in @items[item].fields {
        words.text.add(" {name}: ")
        @describe(field, edit words)
      }

      words.text.add(" )")
    }
    :list(items, paths) => {
      keys = items.map(item => paths.map(path => @key_part(item, path)))
      if not paths.is_empty() and Set.of(keys).size < keys.size { fail Unfit {} }
      if not keys.is_sorted() { words.is_sorted = false }
      for (_, index) in List.filled_by(keys.size, index => (keys[index], index)).sorted() {
        @describe(:nested(items[index]), edit words)
      }
    }
  }
}

// Returns the table for a name in this item.
fn Reader.table(self, item: Size, path: Str) -> List<u8> {
  steps = path.split('.').list()
  var holder = @targets[@links.find_where(root => root.name == steps[0]) else panic("it's a root")]
  for index, step in steps[1..] {
    holder = match @items[holder].fields.get(step.cut('[').0) else panic("a step names a field") {
      :nested(inner) => inner
      :link(link) => @targets[link]
      :list(entries, _) => {
        position = amount(enclosed(step, "[", "]")[0], @items[item].known)
        entries.get(Int(position)) else fail Unfit {}
      }
      :bytes(bytes) if index == steps.size - 2 => return bytes
      else => fail Unfit {}
    }
  }

  panic("a path ends at bytes")
}

fn text_at(table: [u8], offset: i128) -> List<u8> {
  if offset < 0 or offset >= table.size { fail Unfit {} }
  (text, some(_)) = table[Int(offset)..].cut(0) else fail Unfit {}
  text
}

fn Reader.pooled_text(self, place: Place, item: Size) -> Text {
  "{place.name}{place.arguments} <{codec.hex(@file[place.at..@items[item].end])}>"
}

// How far the path got, whether there's a field there, and its number or its bytes.
fn Reader.key_part(self, entry: Size, path: Str) -> (Int, Bool, i128, List<u8>) {
  var item = entry
  for depth, name in path.split('.').list() {
    item = match @items[item].fields.get(name) else panic("a key names a field") {
      :nested(inner) => inner
      :link(index) => @targets[index]
      :reference(label) => @definers.get(label) else fail Unfit {}
      :number(number) => return (depth, true, number, [])
      :bytes(bytes) => return (depth, true, 0, bytes)
      :name(holder, table, offset) =>
        return (depth, true, 0, text_at(@table(holder, table), offset))
      else => return (depth, false, 0, [])
    }
  }

  panic("a key ends at a value")
}

test "a reading, worked by hand" {
  layout = `numbering n from 1; root r at 0; record r {; e: e[2] unordered by to.t; }`
    + `; record e {; id: u8 defines n; pad 1; to: u8 -> s from record; }; record s {; t: text; }`
  expect read(layout, [9, 0xee, 6, 7, 0xee, 5, 'b', 0, 'a', 0, 0]) == Reading {
    meaning: "( e: ( id: label 0 to: ( t: <61> ) )( id: label 1 to: ( t: <62> ) ) )",
    is_explained: false,
    is_sorted: false,
    has_copies: false,
    has_late_names: false,
  }
}

test "a reference by position means the entry that's there" {
  layout = `numbering n from 0; root r at 0; record e {; k: u8; }`
    + `; record r {; to: u8 refers n; e: e[2] unordered by k defines n; }`
  expect read(layout, [0, 5, 6])?.meaning == read(layout, [1, 6, 5])?.meaning
  expect read(layout, [0, 5, 6])?.meaning != read(layout, [1, 5, 6])?.meaning
}

test "a name means its text" {
  layout = `root r at 0; record r {; a: u8 name in r.t; t: bytes[5]; }`
  first = try read(layout, [1, 'a', 'b', 0, 'b', 0])
  expect first.meaning == "( a: name <62> t: <6162006200> )" and not first.has_late_names
  expect read(layout, [3, 'a', 'b', 0, 'b', 0]) == Reading { ..first, has_late_names: true }
}

test "a fixed link means its target's offset too" {
  layout = `gaps fill 0; root r at 0; record r {; to: u8 -> s fixed; }; record s {; n: u8; }`
  expect read(layout, [2, 0, 7])?.meaning == "( to: at 2: ( n: 7 ) )"
}
