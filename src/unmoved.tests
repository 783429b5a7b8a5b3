// Draws pairs of files whose records keep their order, so the writer knows that nothing moved, and
// which values and links it changed. The report has to say just that.
import codec
import random
import ./cause { Cause }
import ./comparison { Finding }
import ./reader
import ./samples { layout_of }

fn findings_for(layout_text: Str, first: [u8], second: [u8]) -> List<Finding> {
  Log.line("{codec.hex(first)} and {codec.hex(second)} under {layout_text}")
  layout = layout_of(layout_text)
  comparison.compare(reader.read(layout, first), reader.read(layout, second)).findings
}

fn causes_for(layout_text: Str, first: [u8], second: [u8]) -> List<Cause> {
  findings_for(layout_text, first, second).map(finding => finding.cause)
}

const blob_count = 5

const blobs = `root r at 0; record r {; e: e[5]; }; record d(n) {; v: bytes[n]; }`
  + `; record e {; n: u8; at: u8 -> d(n); to: u8 -> z from field; }; record z {; }`

// Each blob has an empty record just after it. `places` has the blobs in file order.
fn with_blobs(sizes: [Int], places: [Int]) -> List<u8> {
  var file = List.filled(3 * blob_count, u8(0))
  for blob in places {
    file[3 * blob] = u8(sizes[blob])
    file[3 * blob + 1] = u8(file.size)
    file.grow_by(sizes[blob], u8(0x61 + blob))
    file[3 * blob + 2] = u8(file.size - (3 * blob + 2))
  }

  file
}

test "if records only change size, even to or from nothing, every byte is real" (seed: u64) {
  var rng = random.new(seed), places = List.filled_by(blob_count, blob => Int(blob))
  rng.shuffle(edit places)
  files = List.filled_by(2, _ => with_blobs(places.map(_ => [0, 0, 1, 2][rng.below(4)]), places))
  expect causes_for(blobs, files[0], files[1]).all(cause => cause is :changed(_, _))
}

const marked = `root r at 0; record r {; at: u8 -> z; to: u8 -> z from field; e: e[2]; }`
  + `; record e {; n: u8; m: u8; d: u8 -> d(n, m); }; record z {; }`
  + `; record d(n, m) {; a: bytes[n]; k: u8; b: bytes[m]; }`

// There are two records with two arrays each. An empty record is at an array's start or end.
fn with_mark(sizes: [Int], array: Int, is_at_end: Bool) -> List<u8> {
  var file = List.filled(8, u8(0))
  for index, size in sizes {
    row = 2 + 3 * (index / 2)
    file[row + index % 2] = u8(size)
    if index % 2 == 0 { file[row + 2] = u8(file.size) } else { file.push(0x6b) }
    if index == array {
      mark = if is_at_end { file.size + size } else { file.size }
      file[0] = u8(mark)
      file[1] = u8(mark - 1)
    }

    file.grow_by(size, 0x61)
  }

  file
}

test "so is every byte if an empty record keeps its place among another's fields" (seed: u64) {
  var rng = random.new(seed)
  (array, is_at_end) = (each(0..4), each(false, true))
  files = List.filled_by(2, _ => with_mark(List.filled_by(4, _ => rng.below(3)), array, is_at_end))
  expect causes_for(marked, files[0], files[1]).all(cause => cause is :changed(_, _))
}
