// Draws pairs of files whose records keep their order, so the writer knows that nothing moved, and
// which values and links it changed. The report has to say just that.
import codec
import random
import ./cause { Cause }
import ./comparison { Finding }
import ./reader
import ./samples { layout_of, with_files }

fn findings_for(layout_text: Str, first: [u8], second: [u8]) -> List<Finding> {
  Log.line("{codec.hex(first)} and {codec.hex(second)} under {layout_text}")
  with_files(
    layout_text,
    first,
    second,
    (before, after) => comparison.compare(before, after).findings,
  )
}

fn causes_for(layout_text: Str, first: [u8], second: [u8]) -> List<Cause> {
  findings_for(layout_text, first, second).map(finding => finding.cause)
}

const blob_count = 5

const blobs = `root r at 0; record r {; e: e[5]; }; record d(n) {; v: bytes[n]; }`
  + `; record e {; n: u8; at: u8 -> d(n); to: u8 -> z from field; }; record z {; }`

// Each blob has an empty record just after it. `places` has the blobs in file order.
fn with_blobs(sizes: [Int], places: [Int]) -> List<u8> {
  var file = List.filled(3 * blob_count, u8(0))
  for blob in places {
    file[3 * blob] = u8(sizes[blob])
    file[3 * blob + 1] = u8(file.size)
    file.grow_by(sizes[blob], u8(0x61 + blob))
    file[3 * blob + 2] = u8(file.size - (3 * blob + 2))
  }

  file
}

test "if records only change size, even to or from nothing, every byte is real" (seed: u64) {
  var rng = random.new(seed), places = List.filled_by(blob_count, blob => Int(blob))
  rng.shuffle(edit places)
  files = List.filled_by(2, _ => with_blobs(places.map(_ => [0, 0, 1, 2][rng.below(4)]), places))
  expect causes_for(blobs, files[0], files[1]).all(cause => cause is :changed(_, _))
}

const marked = `root r at 0; record r {; at: u8 -> z; to: u8 -> z from field; e: e[2]; }`
  + `; record e {; n: u8; m: u8; d: u8 -> d(n, m); }; record z {; }`
  + `; record d(n, m) {; a: bytes[n]; k: u8; b: bytes[m]; }`

// There are two records with two arrays each. An empty record is at an array's start or end.
fn with_mark(sizes: [Int], array: Int, is_at_end: Bool) -> List<u8> {
  var file = List.filled(8, u8(0))
  for index, size in sizes {
    row = 2 + 3 * (index / 2)
    file[row + index % 2] = u8(size)
    if index % 2 == 0 { file[row + 2] = u8(file.size) } else { file.push(0x6b) }
    if index == array {
      mark = if is_at_end { file.size + size } else { file.size }
      file[0] = u8(mark)
      file[1] = u8(mark - 1)
    }

    file.grow_by(size, 0x61)
  }

  file
}

test "every byte is real if an empty record keeps its place among resized fields" (seed: u64) {
  var rng = random.new(seed)
  (array, is_at_end) = (each(0..4), each(false, true))
  files = List.filled_by(2, _ => with_mark(List.filled_by(4, _ => rng.below(3)), array, is_at_end))
  expect causes_for(marked, files[0], files[1]).all(cause => cause is :changed(_, _))
}

const link_count = 6

// The root has a note and some links. Each record has a word, and a link too unless it's pooled.
// Links are given by their targets' indexes, and `places` has those in file order.
data Build {
  is_pooled: Bool,
  note: Text = "",
  links: List<Int>,
  words: List<Text>,
  nexts: List<Int?>,
  places: List<Int>,
}

fn Build.layout(self) -> Text {
  `gaps fill 0 stray any; root r at 0; record r {; e: e[6]; note: text; }; record e {; to: u8 -> s; }`
    + if @is_pooled {
      `; record s pooled {; t: text; }`
    } else {
      `; record s {; next: u8 -> s null 0; t: text; }`
    }
}

fn Build.offsets(self) -> List<Int> {
  var offsets = List.filled(@words.size, 0), at = link_count + @note.size + 1
  for record in @places {
    offsets[record] = at
    at += @words[record].size + if @is_pooled { 1 } else { 2 }
  }

  offsets
}

// A record that no link reaches is still written, as stray bytes.
fn Build.write(self) -> List<u8> {
  offsets = @offsets()
  var file = @links.map(target => u8(offsets[target])) + "{@note}\0"
  for record in @places {
    if not @is_pooled {
      file.push(u8(@nexts[record].map(target => offsets[target]) else 0))
    }

    file.extend("{@words[record]}\0")
  }

  file
}

// Returns the records that the root's links lead to, at first hand or through others.
fn Build.reached(self, links: [Int]) -> Set<Int> {
  var reached = Set.of(links)
  for _ in @words {
    reached.extend(reached.keys().filter_map(record => @nexts[record]))
  }

  reached
}

// Returns the records that the root still reaches without one of its links.
fn Build.reached_without(self, link: Int) -> Set<Int> {
  @reached(@links[..link] + @links[link + 1..])
}

// There are four records, and each is reached. Their words are taken from `choices`, if it has any.
fn draw_build(is_pooled: Bool, choices: [Text], edit rng: random.Rng) -> Build {
  places = List.filled_by(4, record => Int(record))
  loop {
    build = Build {
      is_pooled,
      links: List.filled_by(link_count, _ => rng.below(4)),
      words: places.map(record => rng.choice(choices) else "w{record}"),
      nexts: places.map(_ => if is_pooled or rng.chance(0.4) { none } else { rng.below(4) }),
      places,
    }

    if build.reached(build.links).size == 4 { return build }
  }
}

// Returns the offset of each field that's listed as a real change, in the second file.
fn real_changes(first: Build, second: Build) -> List<Int> {
  (layout, file) = (layout_of(second.layout()), second.write())
  nodes = reader.read(layout, file).nodes
  causes_for(second.layout(), first.write(), file)
    .filter(cause => cause.group() is :real)
    .map(cause => {
      (:changed(_, field) | :relinked(_, field)) = cause else panic("no entry comes or goes")
      Int(nodes[field].start)
    })
    .sorted()
}

fn has_placement(first: Build, second: Build) -> Bool {
  causes_for(second.layout(), first.write(), second.write())
    .any(cause => cause.group() is :placement)
}

// Points one link at another record that other links reach too, and returns the link's offset.
fn Build.relink(edit self, edit rng: random.Rng) -> Int? {
  link = rng.below(link_count)
  others = @reached_without(link).keys().filter(record => record != @links[link])
  @links[link] = try rng.choice(others)
  link
}

test "just the link that changed is listed, whatever else grew, and nothing moved" (seed: u64) {
  var rng = random.new(seed)
  is_pooled = each(false, true)
  for _ in 0..20 {
    first = draw_build(is_pooled, [], edit rng)
    var second = copy first
    link = second.relink(edit rng) else continue
    var expected: List<Int> = [link]
    if rng.chance(0.5) {
      second.note = "grown"
      expected.push(link_count)
    }

    // A record that the link has left for good isn't there to change.
    for record in second.reached(second.links).keys().sorted() {
      if rng.chance(0.7) { continue }
      second.words[record].add("x")
      expected.push(second.offsets()[record] + Int(not is_pooled))
    }

    expect real_changes(first, second) == expected and not has_placement(first, second)
    expect real_changes(second, first).size == expected.size and not has_placement(second, first)
  }
}

test "just the link that changed is listed, even if the records' values are alike" (seed: u64) {
  var rng = random.new(seed)
  for _ in 0..20 {
    var first = draw_build(false, ["a", "b"], edit rng)
    first.note = ["", "long"][rng.below(2)]
    var second = Build { ..first, note: "" }
    link = second.relink(edit rng) else continue
    expected: List<Int> = if first.note == "" { [link] } else { [link, link_count] }
    expect real_changes(first, second) == expected and not has_placement(first, second)
    expect real_changes(second, first) == expected and not has_placement(second, first)
  }
}

test "a changed link is found among shuffled records that values or other links tell apart" (
  seed: u64,
) {
  var rng = random.new(seed)
  choices: List<Text> = if each(false, true) { ["a"] } else { [] }
  for _ in 0..20 {
    first = draw_build(false, choices, edit rng)
    var second = copy first
    link = second.relink(edit rng) else continue
    ends = [first.links[link], second.links[link]]
    if not choices.is_empty()
        and not ends.all(end => first.links.has(end) and second.links.has(end)) {
      continue
    }

    rng.shuffle(edit second.places)
    expect real_changes(first, second) == [link]
  }
}

// Every copy is in use in both files, and keeps a link, so it can't be taken for one that moved.
test "links that switch among pooled copies are all that's Placement" (seed: u64) {
  var rng = random.new(seed)
  for _ in 0..20 {
    first = draw_build(true, ["a", "a", "bb"], edit rng)
    var second = Build { ..first, note: ["", "x", "grown"][rng.below(3)] }
    for link, target in first.links {
      copies = first.places.filter(record => first.words[record] == first.words[target])
      if first.links[link + 1..].has(target) { second.links[link] = try rng.choice(copies) }
    }

    expect_only_switches(first, second)
    expect_only_switches(second, first)
  }
}

// The switched links' own bytes are Placement, and all the rest are the note's.
fn expect_only_switches(first: Build, second: Build) {
  (old_file, new_file) = (first.write(), second.write())
  switched = List
    .filled_by(link_count, link => Int(link))
    .count(link => first.links[link] != second.links[link] and old_file[link] != new_file[link])
  findings = findings_for(first.layout(), old_file, new_file)
  expect findings.all(finding => finding.cause is :changed(_, _) | :copies(_))
  expect findings.filter(finding => finding.cause is :copies(_)).sum(row => row.bytes.total())
    == switched
}

test "nothing moved if a link leaves a pooled copy for good, or takes up an unused one" (
  seed: u64,
) {
  var rng = random.new(seed)
  for _ in 0..20 {
    first = draw_build(true, ["a", "a", "bb"], edit rng)
    var second = Build { ..first, note: ["", "x", "grown"][rng.below(3)] }
    link = second.relink(edit rng) else continue
    if first.words[first.links[link]] != first.words[second.links[link]] { continue }
    if rng.chance(0.5) {
      second.places = first.places.filter(record => second.links.has(record))
    }

    (old_file, new_file) = (first.write(), second.write())
    causes = causes_for(first.layout(), old_file, new_file)
      + causes_for(first.layout(), new_file, old_file)
    expect not causes.any(cause => cause is :moved(_, _))
  }
}
