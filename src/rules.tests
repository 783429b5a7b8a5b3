// Tries the rules in NOTES.md on generated files.
import codec
import random
import ./arrangement { NoRoom }
import ./comparison { Comparison, Verdict }
import ./drawn_layouts
import ./layout { Layout }
import ./layout_line { LayoutError }
import ./layout_parser
import ./model { Symbol }
import ./normal_form { Unexplained, normalize }
import ./number { Kind }
import ./pairing
import ./plain_reader { Reading }
import ./reader
import ./report
import ./samples { layout_of }
import ./trace

const package_text: [u8] = embed "../examples/package.layout"

fn package_layout() -> Layout { layout_parser.parse(package_text.utf8_lossy()) }

// Compares two files, and checks that the report can be written, that its counts add up, and that
// it lists no field twice.
fn compared(layout: Layout, old_file: [u8], new_file: [u8]) -> Comparison {
  before = reader.read(layout, old_file)
  after = reader.read(layout, new_file)
  outcome = comparison.compare(before, after)
  expect report.text(before, after, outcome, true).ends_with("{outcome.verdict.text}\n")

  var differing = 0
  for at in 0..max(old_file.size, new_file.size) {
    if old_file.get(at) != new_file.get(at) { differing += 1 }
  }

  expect outcome.findings.sum(finding => finding.bytes.total()) == differing

  // A field is one line of the layout, in one record.
  changed = outcome.findings.filter_map(finding => {
    (:changed(_, field) | :renamed(_, field, _)) = finding.cause else return none
    (after.nodes[field].parent, after.field_of(field).line)
  })

  expect Set.of(changed).size == changed.size

  // A fixed record that's at another offset is never put down to anything harmless.
  pairs = pairing.pair(before, after)
  traced = trace.trace(before, after, pairs)
  for record in after.fixed {
    partner = pairs.after[record].partner else continue
    if not before.fixed.has(partner) { continue }
    if before.nodes[partner].start == after.nodes[record].start { continue }
    expect outcome.findings.any(finding => finding.cause == :displaced(partner, record))
    expect not traced.causes.list.has(:moved(partner, record))
    if traced.shift_causes[after.nodes[record].rank] is some(cause) {
      expect traced.causes.list[cause].group() is :real
    }
  }

  outcome
}

test "files that differ only harmlessly are equivalent, and normalize alike and for good" (
  seed: u64,
) {
  layout = package_layout()
  var rng = random.new(seed)
  package = model.random_package(edit rng)
  (first, second) = (model.write(package, edit rng), model.write(package, edit rng))
  expect compared(layout, first, second).verdict == :equivalent

  normalized = normalize(layout, first)
  expect normalize(layout, second) == normalized
  expect normalize(layout, normalized) == normalized
  expect model.meaning(normalized) == model.meaning(first)
}

type Edit = rename | change_call | change_source | grow_code | drop_body | add_symbol

fn edited(take package: List<Symbol>, change: Edit) -> List<Symbol> {
  var symbols = package
  edit symbol = symbols[0]
  match change {
    :rename => symbol.name.add("2")
    :change_call => symbol.calls = if symbol.calls == 0 { none } else { 0 }
    :change_source => if edit symbol.body is some(body) { body.source.add("2") }
    :grow_code => if edit symbol.body is some(body) { body.code.push(0) }
    :drop_body => symbol.body = none
    :add_symbol => symbols.push(Symbol { name: "new", calls: 0, body: none })
  }

  symbols
}

test "a real change is found among any harmless ones" (seed: u64, change: Edit) {
  layout = package_layout()
  var rng = random.new(seed)
  package = model.random_package(edit rng)
  other = edited(package, change)
  (first, second) = (model.write(package, edit rng), model.write(other, edit rng))
  expected: Verdict = if other == package { :equivalent } else { :different }
  expect compared(layout, first, second).verdict == expected
  expect compared(layout, second, first).verdict == expected
  expect (normalize(layout, first) == normalize(layout, second)) == (other == package)
}

test "a changed byte is called a real change exactly when the plain reader sees one" (seed: u64) {
  layout = package_layout()
  var rng = random.new(seed)
  file = model.write(model.random_package(edit rng), edit rng)
  for _ in 0..20 {
    var damaged = copy file
    damaged[rng.below(file.size)] ^= u8(1) << rng.below(8)
    _ = reader.read(layout, damaged) catch _ { continue }
    is_different = compared(layout, file, damaged).verdict is :different
    expect is_different == (model.meaning(damaged) != model.meaning(file))
  }
}

// Layouts that many random files fit, with cycles, empty records and other awkward things.
type Loose = graph | blobs | pool | labels | tagged | nested | names | tables | pins | pinned_end

fn Loose.text(self) -> Text {
  match self {
    :graph => `gaps fill 0 stray any; root r at 0`
      + `; record r {; a: u8 -> r null 0; b: i8 -> r from field null 1; }`
    :blobs => `gaps fill 0 stray 2; root r at 0; record r {; e: e[3]; }`
      + `; record e {; n: u8; to: u8 -> b(n); }; record b(n) {; v: bytes[n]; }`
    :pool => `gaps fill 1 stray any; root r at end - 3; record s align 2 pooled {; t: text; }`
      + `; record r {; a: u8 -> s; b: u8 -> s; c: u8 -> s null 2; }`
    :labels => `gaps fill 0 stray 3; numbering n from 1 to 5; root r at 0`
      + `; record r {; c: u8; e: e[c] unordered by k; }`
      + `; record e {; k: u8; id: u8 defines n; to: u8 refers n; }`
    :tagged => `gaps fill 0 stray any; numbering n from 0 to 1; root r at 0; root s at 9`
      + `; record r {; c: u8; e: e[c] unordered by k, to.t defines n; }`
      + `; record e {; k: u8; to: u8 -> s from record if k = 0, 1; of: u8 refers n if k = 2`
      + `; align 2; }; record s {; t: text[2]; u: text; align 2; }`
    :nested => `endian big; gaps fill 0 stray any; root r at 0`
      + `; record r {; c: u8; e: e[c] unordered by inner.t; last: i if c = 1; }`
      + `; record e {; n: u8; inner: i; more: i[n] if n = 1, 2; pad 1 if n = 0; }`
      + `; record i {; t: text; to: i16 -> r from record null 0; }`
    :names => `gaps fill 0 stray any; root r at 0; record e {; a: u8 name in r.t; }`
      + `; record r {; t: bytes[7]; n: u8; e: e[n bytes] unordered by a; last: e; }`
    :tables => `gaps fill 0 stray any; root r at 0; record r {; n: u8; e: e[n] shown by a; }`
      + `; record e {; to: u8 -> s(size); a: u8 name in r.e[k].to.t; k: u8; size: u8; }`
      + `; record s(size) pooled {; t: bytes[size]; }`
    :pins => `gaps fill 0 stray any; root r at 0; record r {; e: e[2]; next: u8 -> r null 0; }`
      + `; record e {; n: u8; kept: i8 -> b(n) from field fixed if n != 1; to: u8 -> b(n) if n = 1, 2; }`
      + `; record b(n) {; v: bytes[n]; }`
    :pinned_end => `gaps fill 0 stray any; root r at end - 2; record r {; a: u8 -> m; b: u8 -> m; }`
      + `; record m {; up: u8 -> r null 0 fixed; next: u8 -> m null 0 fixed; }`
  }
}

fn random_byte(edit rng: random.Rng) -> u8 {
  u8(rng.below(if rng.chance(0.6) { 3 } else { 16 }))
}

// Changes random bytes, and keeps each change after which the file still fits, or didn't before.
fn wander(layout: Layout, start: [u8], steps: Int, edit rng: random.Rng) -> List<u8> {
  var file = copy start, steps_taken = 0
  while steps_taken < steps {
    var next = copy file
    match rng.below(8) {
      0 => next.insert(rng.below(next.size), random_byte(edit rng))
      1 if next.size > 16 => _ = next.remove(rng.below(next.size))
      else => for _ in 0..=rng.below(2) { next[rng.below(next.size)] = random_byte(edit rng) }
    }

    if fits(layout, next) {
      steps_taken += 1
      file = next
    } else if not fits(layout, file) {
      file = List.filled_by(16, _ => random_byte(edit rng))
    }
  }

  file
}

fn fits(layout: Layout, file: [u8]) -> Bool {
  _ = reader.read(layout, file) catch _ { return false }
  true
}

fn plain_verdict(layout_text: Str, old_file: [u8], new_file: [u8]) -> Verdict {
  before = plain_reader.read(layout_text, old_file) else panic("the first file fits")
  after = plain_reader.read(layout_text, new_file) else panic("the second file fits")
  if old_file == new_file { return :identical }
  if before.meaning != after.meaning { return :different }
  if before.is_explained and after.is_explained { :equivalent } else { :undecided }
}

// Normalizes a small file that fits, and checks that any refusal has a reason. If its entries are
// sorted and it has no pooled copies, its own placement shows that there's room for every link.
fn checked_normalize(
  layout: Layout,
  layout_text: Str,
  file: [u8],
  may_lack_room: Bool,
) -> List<u8>? {
  reading = plain_reader.read(layout_text, file) else panic("the file fits")
  if not reading.is_explained {
    expect normalize(layout, file) fails Unexplained { .. }
    return none
  }

  normalized = normalize(layout, file) catch NoRoom(need) {
    expect may_lack_room and (reading.has_copies or not reading.is_sorted)
    expect layout.fields[need.field].form is :link(link)
      and (link.null == need.value or (link.kind.lowest == 0 and need.value < 0))
    return none
  }

  expect plain_reader.read(layout_text, normalized)
    == Reading { ..reading, is_sorted: true, has_copies: false, has_late_names: false }
  normalized
}

// Both files have to fit the layout. Under some layouts, sorting or merging can leave a link no
// value but null or a negative one, and `may_lack_room` allows for that.
fn expect_rules(layout_text: Str, first: [u8], second: [u8], may_lack_room: Bool = false) {
  Log.line("{codec.hex(first)} and {codec.hex(second)} under {layout_text}")
  layout = layout_of(layout_text)
  verdict = compared(layout, first, second).verdict
  expect verdict == plain_verdict(layout_text, first, second)
  expect compared(layout, second, first).verdict == verdict

  other = checked_normalize(layout, layout_text, second, may_lack_room)
  normalized = checked_normalize(layout, layout_text, first, may_lack_room) else {
    expect if verdict is :identical | :equivalent { other is none }
    return
  }

  expect normalize(layout, normalized) == normalized
  expect compared(layout, first, normalized).verdict is :identical | :equivalent
  expect (compared(layout, normalized, second).verdict is :different) == (verdict is :different)
  expect (other == normalized) == (verdict is :identical | :equivalent)
}

test "the rules hold for whatever fits an awkward layout" (loose: Loose, seed: u64) {
  layout = layout_of(loose.text())
  var rng = random.new(seed)
  first = wander(layout, [u8(0); 16], 20, edit rng)
  expect_rules(loose.text(), first, wander(layout, first, 1 + rng.below(6), edit rng))
}

// Returns a byte that could be a count, an offset, a backward distance or the file's size.
fn likely_byte(file_size: Int, edit rng: random.Rng) -> u8 {
  match rng.below(10) {
    0..=4 => u8(rng.below(3))
    5 => u8.wrap(-rng.below(file_size))
    else => u8(rng.below(file_size + 1))
  }
}

// Returns -1 if the file doesn't fit.
fn node_count(layout: Layout, file: [u8]) -> Int {
  document = reader.read(layout, file) catch _ { return -1 }
  document.nodes.size
}

// Climbs toward a file with many parts. The result may not fit, since some layouts have no file.
fn rich_file(layout: Layout, edit rng: random.Rng) -> List<u8> {
  size = rng.between(4, 32)
  var file = List.filled(size, u8(0)), best = -1
  for _ in 0..300 {
    var next = copy file
    for _ in 0..if best < 0 { size } else { 3 } {
      next[rng.below(size)] = likely_byte(size, edit rng)
    }

    count = node_count(layout, next)
    if count >= best {
      file = next
      best = count
    }
  }

  file
}

test "the rules hold under drawn layouts, and a file is read exactly if it fits" (seed: u64) {
  var rng = random.new(seed)
  layout_text =
    drawn_layouts.draw(edit rng, has_names: each(false, true), has_fixed: each(false, true))
  layout = layout_of(layout_text)
  first = rich_file(layout, edit rng)
  for _ in 0..8 {
    var second = copy first
    (i, j) = (rng.below(first.size), rng.below(first.size))
    if rng.chance(0.3) { second.swap(i, j) } else { second[i] = likely_byte(first.size, edit rng) }

    expect fits(layout, second) == (plain_reader.read(layout_text, second) is not none)
    if fits(layout, first) and fits(layout, second) {
      expect_rules(layout_text, first, second, may_lack_room: true)
    }
  }
}

// Every file of this size whose bytes are less than its size, so that any of them can be a link.
fn tiny_files(size: Size) -> List<List<u8>> {
  List.filled_by(Int(size).pow(size), code => {
    List.filled_by(size, at => u8(code / Int(size).pow(at) % size))
  })
}

fn expect_tiny_files_normalized(layout_text: Str, max_size: Size) {
  layout = layout_of(layout_text)
  var results = Map<Text, List<u8>>()
  for size in 1..=max_size {
    for file in tiny_files(size) {
      if not fits(layout, file) { continue }
      normalized = checked_normalize(layout, layout_text, file, false) else continue
      meaning = plain_reader.read(layout_text, file)?.meaning else panic("the file fits")
      expect results.get_or_insert(meaning, normalized) == normalized
    }
  }

  expect Set.of(results.values()).size == results.size
}

test "every tiny file is normalized, to bytes that only those with its meaning get" {
  layout_text = each("", "gaps fill 0; ")
    + "root r at {each("0", "end - 1")}"
    + "; record r \{; to: u8 -> m{each("", " null 0", " null 1")}; }; record m \{"
    + "; next: u8 -> m {each("null 0", "from field null 0")}"
    + "; to: u8 -> s {each("null 0", "from field null 1", "from record")}; }; record s \{; n: u8; }"
  expect_tiny_files_normalized(layout_text, 6)
}

test "every tiny file with fixed records normalizes to bytes that only its meaning gets" {
  layout_text = "gaps fill 0; root r at {each("0", "end - 1")}"
    + "; record r \{; to: u8 -> m{each("", " fixed")}; }; record m \{"
    + "; next: u8 -> {each("m null 0", "m from field null 0 fixed", "r null 1 fixed")}"
    + "; to: u8 -> s {each("null 0", "from record fixed")}; }; record s \{{each("", "; n: u8")}; }"
  expect_tiny_files_normalized(layout_text, 5)
}

fn add_number(edit file: List<u8>, kind: Kind, value: Int) {
  file.extend(u16.wrap(value).le_bytes()[..kind.size])
}

test "ids are never refused, whatever sizes their fields and references have" (seed: u64) {
  var rng = random.new(seed)
  first = [-131, -3, 124, 252][rng.below(4)]
  var fields = "", file = List<u8>(), numbers = List.filled_by(8, index => first + index)
  for index, number in rng.sample(numbers, Size(rng.between(1, 8))) {
    kinds = [Kind.u8, Kind.i8, Kind.u16, Kind.i16].filter(kind => kind.holds(number))
    for role in ["defines", "refers"] {
      kind = kinds[rng.below(kinds.size)]
      fields.add("; {role}{index}: {kind.name} {role} n")
      add_number(edit file, kind, number)
    }
  }

  expect_rules(
    "numbering n from {first} to {first + 7}; root r at 0; record r \{{fields}; }",
    file,
    file,
  )
}

test "an alignment of any size either works in both commands, or is refused with the limit" {
  alignment = (i128(1) << each(1..=66)) + each(-1, 0, 1)
  is_field = each(false, true)
  text = if is_field {
    "gaps fill 0; root r at 0; record r \{; v: u8; align {alignment}; }"
  } else {
    "gaps fill 0; root r at 1; record r \{; a: u32 -> s; }; record s align {alignment} \{; v: u8; }"
  }

  if alignment > 16_777_216 {
    expect layout_of(text) fails LayoutError { message: "an alignment is at most 16,777,216", .. }
    return
  }

  layout = layout_of(text)
  var file = List.filled(if is_field { Size(alignment) } else { 5 }, u8(0))
  file[0] = 7
  normalized = normalize(layout, file)
  expect normalized.size == if is_field { file.size } else { 5.round_up(Size(alignment)) + 1 }
  expect comparison.compare(
    reader.read(layout, file),
    reader.read(layout, normalized),
  ).verdict is :identical | :equivalent
}

// Two tables, of which each entry chooses one for its name.
const two_tables = `root r at 0; record r {; e: e[4] shown by a; t: t[2]; }`
  + `; record e {; a: u8 name in r.t[k].letters; k: u8; }; record t {; n: u8; letters: bytes[n]; }`

fn random_table(edit rng: random.Rng) -> List<u8> {
  List.filled_by(rng.below(12), _ => u8(rng.below(3))) + [0]
}

fn with_names(tables: [List<u8>], offsets: [Int]) -> List<u8> {
  var file = List<u8>()
  for index, offset in offsets { file.extend([u8(offset), u8(index % 2)]) }
  for table in tables { file.extend(concat([[u8(table.size)], table])) }
  file
}

test "exactly the names whose texts changed are real changes, and other copies are harmless" (
  seed: u64,
) {
  var rng = random.new(seed)
  olds = List.filled_by(2, _ => random_table(edit rng))
  news = olds.map(table => if rng.chance(0.7) { copy table } else { random_table(edit rng) })
  before = List.filled_by(4, index => rng.below(olds[index % 2].size))
  var after = List<Int>(), changed = List<Int>(), in_changed_tables = 0, in_same_tables = 0
  for index, offset in before {
    (text, table) = (olds[index % 2][offset..].cut(0).0, news[index % 2])
    places = List.filled_by(table.size, at => Int(at))
    copies = places.filter(at => table[at..].cut(0).0 == text)
    after.push(try rng.choice(if copies.is_empty() or rng.chance(0.1) { places } else { copies }))
    if not copies.has(after[index]) {
      changed.push(2 * index)
    } else if after[index] != offset {
      if table == olds[index % 2] { in_same_tables += 1 } else { in_changed_tables += 1 }
    }
  }

  (first, second) = (with_names(olds, before), with_names(news, after))
  expect_rules(two_tables, first, second)

  layout = layout_of(two_tables)
  nodes = reader.read(layout, second).nodes
  findings = compared(layout, first, second).findings
  renamed = findings.filter_map(finding => {
    :renamed(_, name, _) = finding.cause else return none
    Int(nodes[name].start)
  })

  expect renamed.sorted() == changed
  expect findings.sum(finding => finding.changed_offsets) == in_changed_tables
  expect findings.filter(finding => finding.cause is :name_copies).sum(row => row.bytes.direct)
    == in_same_tables
  expect (normalize(layout, first) == normalize(layout, second))
    == (olds == news and changed.is_empty())
}
