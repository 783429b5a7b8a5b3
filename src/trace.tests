import codec
import random
import ./drawn_builds
import ./pairing
import ./reader
import ./samples { bytes_of, layout_of, with_files }

fn trace_of(before: Document, after: Document) -> Trace {
  trace(before, after, pairing.pair(before, after))
}

// Returns a letter for the cause of each byte of the longer file: the first of its name, in upper
// case if the byte is an offset, or a dot if there's none.
fn letters(layout_text: Str, before_hex: Str, after_hex: Str) -> Text {
  traced = with_files(layout_text, bytes_of(before_hex), bytes_of(after_hex), trace_of)
  var text = ""
  for stretch in traced.stretches {
    var letter = "."
    if stretch.blame is some(blame) {
      cause = traced.causes.list[blame.cause]
      letter = if cause is :resized_gap(_, _, _) { "g" } else { "{cause}".first_bytes(1) }
      if blame.role is :offset { letter = letter.upper_ascii() }
    }

    text.add(letter.repeat(stretch.end - text.size))
  }

  text
}

const three_links = `gaps fill 0 stray 1; root r at 0`
  + `; record r {; a: u8 -> s; b: u8 -> s; c: u8 -> s; }; record s {; t: text; }`

test "a record that grows is blamed for the offsets and the data after it" {
  expect letters(three_links, "030507 6100 6200 6300", "030508 6100 626200 6300") == "..C..ccccc"
  expect letters(three_links, "030508 6100 626200 6300", "030507 6100 6200 6300") == "..C..ccccc"
}

test "the smaller record is the one that moved, and it shifts only what it passed" {
  expect letters(three_links, "030508 6100 626200 6300", "060308 626200 6100 6300") == "MM.mmmmm.."
}

test "a gap that grows is a cause, and stray bytes shift nothing" {
  expect letters(three_links, "030507 6100 6200 6300", "030509 6100 6200 0000 6300")
    == "..G....gggg"
  expect letters(three_links, "030608 6100 ee 6200 6300", "030608 6100 dd 6200 6300")
    == ".....s...."
}

test "a gap that only aligns a record absorbs growth, or passes it on" {
  aligned = three_links.replace("record s", "record s align 4")
  before = "04080c00 61000000 62000000 6300"
  expect letters(aligned, before, "04080c00 61610000 62000000 6300") == "....cccc......"
  expect letters(aligned, before, "040c1000 6161616100000000 62000000 6300") == ".CC.cccccccccccccc"
}

test "a shift from unexplained bytes isn't blamed on padding" {
  expect letters(three_links, "030507 6100 6200 6300", "030509 6100 6200 eeee 6300")
    == "..U....uuuu"
}

test "a backward link is changed by what lies between its ends" {
  layout = `root r at end - 3; record r {; a: i8 -> s from field; b: i8 -> s from field; n: u8 file_size; }`
    + `; record s {; t: text; }`
  expect letters(layout, "6100 6200 fcfd07", "616100 6200 fbfd08") == "cccccCcC"
}

test "a relative link isn't changed by growth that shifts both of its ends" {
  layout = `root r at 0; record r {; t: text; e: e[2] unordered by k; }`
    + `; record e {; k: u8; to: u8 -> s from field; }; record s {; v: u8; }`
  expect letters(layout, "6100 0103 0202 aabb", "616100 0204 0101 aabb") == "ccccRrRcc"
}

test "entries that trade places are blamed on their list, and a new one on itself" {
  layout = `root r at 0; record r {; n: u8; e: e[n] unordered by k; z: u8; }; record e {; k: u8; }`
  expect letters(layout, "03 010203 ff", "03 020103 ff") == ".rr.."
  expect letters(layout, "02 0103 ff", "03 010203 ff") == "c.aaa"
}

test "an empty record shifts with its neighbors, or moves if it's inside one" {
  layout =
    `root r at 0; record r {; a: u8 -> s; b: u8 -> e; }; record s {; t: text; }; record e {; }`
  expect letters(layout, "0204 6100", "0205 616100") == ".Cccc"
  expect letters(layout, "0204 6100", "0203 6100") == ".M.."
}

test "growth is blamed for what follows a move, even if the two were the same size" {
  expect letters(three_links, "030508 6100 626200 6300", "08030a 6262626200 6100 6300")
    == "MMCcccccmmcc"
}

test "a real change comes before a nearer gap or unexplained bytes, which keep their own" {
  before = "030507 6100 6200 6300"
  expect letters(three_links, before, "030609 616100 6200 00 6300") == ".CCcccccgcc"
  expect letters(three_links, before, "03060a 616100 6200 eeee 6300") == ".CCcccccuucc"
  expect letters(three_links, "03060a 616100 6200 0000 6300", before) == ".CCccccccccc"
}

test "an added or removed entry is blamed for a shift before a nearer gap is" {
  layout = `gaps fill 0; root r at 0; record r {; to: u8 -> s; n: u8; e: e[n]; }`
    + `; record e {; k: u8; }; record s {; t: text; }`
  expect letters(layout, "03 01 0a 6100", "06 02 0a0b 0000 6100") == "Ac.aggaa"
  expect letters(layout, "06 02 0a0b 0000 6100", "03 01 0a 6100") == "Rc.rrrrr"
}

test "an alignment gap after a harmless cause counts under the real change before both" {
  layout = three_links.replace("c: u8 -> s", "c: u8 -> w") + `; record w align 4 {; t: text; }`
  before = "030508 6100 6200 00 6300"
  expect letters(layout, before, "03070c 616100 00 6200 000000 6300") == ".CCcccgccccccc"

  // The gap takes the change up, which leaves the rest of the shift to the harmless cause.
  expect letters(layout, before, "030a0c 616100 00000000 6200 6300") == ".CGcccggggccgg"
}

test "an entry that moved stays under its list, and those that it passed go to a real change" {
  layout = `root r at 0; record r {; t: text; e: e[3] unordered by k; }; record e {; k: u8; }`
  expect letters(layout, "6100 010203", "61616100 030102") == "ccccrcc"
}

test "a real change in a record that moved gets what it shifts, and an earlier one doesn't" {
  layout = three_links.replace("t: text", "k: u8; t: text; z: u8")
  expect letters(layout, "03060b 0100aa 02626200bb 0300cc", "030b07 016100aa 036300cc 02626200bb")
    == ".CM.cccmcccccccc"
}

// Returns the changed field that's blamed for shifting the last record.
fn shifter(layout_text: Str, before_hex: Str, after_hex: Str) -> Text? {
  with_files(layout_text, bytes_of(before_hex), bytes_of(after_hex), (before, after) => {
    traced = trace_of(before, after)
    :changed(_, field) =
      traced.causes.list[try traced.shift_causes[after.records.size - 1]] else return none
    after.path(field)
  })
}

test "a text in a field of a fixed size isn't blamed for what another field shifted" {
  layout =
    `root r at 0; record r {; to: u8 -> s; path: text; user: text[3]; }; record s {; t: text; }`
  expect shifter(layout, "06 6100 620000 6300", "07 616100 626200 6300") == "r.path"
}

test "a text of a fixed size isn't blamed for alignment that another field's growth changed" {
  layout = `root r at 0; record r {; to: u8 -> s; path: text; user: text[3]; align 2; }`
    + `; record s {; t: text; }`
  expect shifter(layout, "06 6100 620000 6300", "08 616100 626200 00 6300") == "r.path"
}

data Traced { before: read Document, after: read Document, fates: [Fate], trace: read Trace }

fn for_drawn_builds<E>(seed: u64, check: fn(Traced) fails E) {
  var rng = random.new(seed)
  layout = layout_of(drawn_builds.layout)
  for _ in 0..20 {
    (old_file, new_file) = drawn_builds.draw(edit rng)
    Log.line("{codec.hex(old_file)} and {codec.hex(new_file)}")
    (before, after) = (reader.read(layout, old_file), reader.read(layout, new_file))
    pairs = pairing.pair(before, after)
    traced = trace(before, after, pairs)
    check(Traced { before, after, fates: pairs.after, trace: traced })
  }
}

// Returns where a node of the second file starts in each file.
fn Traced.starts(self, node: Size) -> (Size, Size) {
  partner = @fates[node].partner else panic("drawn builds have the same records")
  (@before.nodes[partner].start, @after.nodes[node].start)
}

// Returns whether `node` starts before `other`, in each file.
fn Traced.precedes(self, node: Size, other: Size) -> (Bool, Bool) {
  (@starts(node).0 < @starts(other).0, @starts(node).1 < @starts(other).1)
}

// Returns each record that's at another offset, and its cause.
fn Traced.shifted_records(self) -> List<(Size, Cause)> {
  @after.records.filter_map(record => {
    (record, @trace.causes.list[try @trace.shift_causes[@after.nodes[record].rank]])
  })
}

test "a move is blamed only for the record that moved, and those that it passed" (seed: u64) {
  for_drawn_builds(seed, traced => {
    for (record, cause) in traced.shifted_records() {
      :moved(_, mover) = cause else continue
      (was_ahead, is_ahead) = traced.precedes(mover, record)
      expect mover == record or was_ahead != is_ahead
    }
  })
}

// Returns whether a field takes another amount of room, counting any padding that's part of it.
fn Traced.is_resized(self, before: Size, after: Size) -> Bool {
  @after.field_of(after).form is :text(none)
    and @before.nodes[before].size() != @after.nodes[after].size()
}

fn Traced.has_moved(self, record: Size) -> Bool {
  @trace.causes.list.any(cause => cause is :moved(_, mover) and mover == record)
}

test "a field is blamed for a shift only if it's resized, and is ahead or has moved ahead" (
  seed: u64,
) {
  for_drawn_builds(seed, traced => {
    for (record, cause) in traced.shifted_records() {
      :changed(before, after) = cause else continue
      expect traced.is_resized(before, after)
      (was_ahead, is_ahead) = traced.precedes(after, record)
      expect is_ahead and (was_ahead or traced.has_moved(traced.after.nodes[after].parent))
    }
  })
}

// Returns how many bytes moved if just these records did, or none if that can't be so.
fn Traced.bytes_moved(self, movers: [Size]) -> Int? {
  if movers.any(record => @starts(record).0 == @starts(record).1) { return none }
  others = @after.records.filter(record => not movers.has(record))
  if not others.map(record => @starts(record).0).is_sorted() { return none }
  movers.sum(record => Int(@after.nodes[record].size()))
}

test "the records that moved are at other offsets, and no smaller choice would do" (seed: u64) {
  for_drawn_builds(seed, traced => {
    records = traced.after.records
    movers = records.filter(record => traced.has_moved(record))
    choices = List.filled_by(1 << records.size, subset => {
      records.filter(record => (subset >> traced.after.nodes[record].rank) & 1 == 1)
    })

    expect traced.bytes_moved(movers)
      == choices.filter_map(choice => traced.bytes_moved(choice)).min()
  })
}

test "if only the order of entries changes, that's the only cause" (seed: u64) {
  layout = `gaps fill 0; root r at 0; record r {; e: e[6] unordered by k; }`
    + `; record e {; k: u8; n: u8; to: u8 -> s(n); }; record s(n) {; v: bytes[n]; }`
  var rng = random.new(seed), entries = List<List<u8>>(), rest = List<u8>()
  for key in 0..6 {
    rest.grow_by(rng.below(2), 0)
    size = rng.below(2)
    entries.push([u8(key), u8(size), u8(18 + rest.size)])
    rest.grow_by(size, 0xaa)
  }

  old_file = entries.flat_map(entry => entry) + rest
  rng.shuffle(edit entries)
  new_file = entries.flat_map(entry => entry) + rest
  causes = with_files(layout, old_file, new_file, trace_of).causes
  expect causes.list.all(cause => cause is :reordered(_))
}

// Returns each link that changed, and its cause.
fn Traced.changed_links(self) -> List<(Size, Cause)> {
  @trace.stretches.filter_map(stretch => {
    blame = try stretch.blame
    if blame.role is not :offset { return none }
    link = @after.nodes.find_where(node => node.part is :link(_) and node.end == stretch.end)
    (link else panic("an offset is a link"), @trace.causes.list[blame.cause])
  })
}

// Returns whether a node lies between the ends of a link, in each file.
fn Traced.is_spanned(self, node: Size, origin: Size, target: Size) -> (Bool, Bool) {
  (first, second) = (@precedes(node, origin), @precedes(node, target))
  (first.0 != second.0, first.1 != second.1)
}

test "a changed link is blamed on what moved an end, or changed what lies between them" (
  seed: u64,
) {
  for_drawn_builds(seed, traced => {
    for (node, cause) in traced.changed_links() {
      (:link(link), :link(target)) =
        (traced.after.field_of(node).form, traced.after.nodes[node].part) else panic("it's a link")
      holder = traced.after.nodes[node].parent
      origin = match link.base {
        :start => traced.after.roots[0]
        :field => node
        :record => holder
      }

      match cause {
        :changed(before, after) =>
          expect traced.is_resized(before, after) and traced.is_spanned(after, origin, target).1
        :moved(_, mover) => {
          (was_between, is_between) = traced.is_spanned(mover, origin, target)
          expect mover == holder or mover == target or was_between != is_between
        }
        else => expect cause == :reordered(traced.after.nodes[holder].parent)
      }
    }
  })
}

const three_links_one_fixed = `gaps fill 0; root r at 0; record r {; a: u8 -> s; b: u8 -> s fixed`
  + `; c: u8 -> s; }; record s {; t: text; }`

test "the gap before a fixed record is part of its move, and so is what that shifts" {
  expect letters(three_links_one_fixed, "030507 6100 6200 6300", "030709 6100 0000 6200 6300")
    == ".DD..dddddd"
}

test "a fixed record's move gets its bytes and links, if only harmless causes shifted it" {
  expect letters(three_links_one_fixed, "030507 6100 6200 6300", "040608 00 6100 6200 6300")
    == "GDGgggddgg"
  expect letters(three_links_one_fixed, "030508 6100 626200 6300", "060308 626200 6100 6300")
    == "MD.dddmm.."
  expect letters(three_links_one_fixed, "030608 616100 6200 6300", "050308 6200 616100 6300")
    == "DD.ddddd.."

  relative = three_links_one_fixed.replace("fixed", "from field fixed")
  expect letters(relative, "030407 6100 6200 6300", "040508 00 6100 6200 6300") == "GDGgggddgg"
}

test "a real change keeps what it shifts, even in a fixed record" {
  expect letters(three_links_one_fixed, "030507 6100 6200 6300", "030608 616100 6200 6300")
    == ".CCccccccc"
}

test "an empty fixed record's move is real even if it's inside another" {
  layout = `gaps fill 0; root r at 0; record r {; to: u8 -> e fixed; pad 2; }; record e {; }`
  expect letters(layout, "01 0000", "02 0000") == "D.."
}
