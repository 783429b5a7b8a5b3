// Draws pairs of files whose records keep their order, so the writer knows that nothing moved, and
// which values and links it changed. The report has to say just that.
import codec
import random
import ./cause { Cause }
import ./comparison { Finding }
import ./reader
import ./samples { layout_of }

fn findings_for(layout_text: Str, first: [u8], second: [u8]) -> List<Finding> {
  Log.line("{codec.hex(first)} and {codec.hex(second)} under {layout_text}")
  layout = layout_of(layout_text)
  comparison.compare(reader.read(layout, first), reader.read(layout, second)).findings
}

fn causes_for(layout_text: Str, first: [u8], second: [u8]) -> List<Cause> {
  findings_for(layout_text, first, second).map(finding => finding.cause)
}

const blob_count = 5

const blobs = `root r at 0; record r {; e: e[5]; }; record d(n) {; v: bytes[n]; }`
  + `; record e {; n: u8; at: u8 -> d(n); to: u8 -> z from field; }; record z {; }`

// Each blob has an empty record just after it. `places` has the blobs in file order.
fn with_blobs(sizes: [Int], places: [Int]) -> List<u8> {
  var file = List.filled(3 * blob_count, u8(0))
  for blob in places {
    file[3 * blob] = u8(sizes[blob])
    file[3 * blob + 1] = u8(file.size)
    file.grow_by(sizes[blob], u8(0x61 + blob))
    file[3 * blob + 2] = u8(file.size - (3 * blob + 2))
  }

  file
}

test "if records only change size, even to or from nothing, every byte is real" (seed: u64) {
  var rng = random.new(seed), places = List.filled_by(blob_count, blob => Int(blob))
  rng.shuffle(edit places)
  files = List.filled_by(2, _ => with_blobs(places.map(_ => [0, 0, 1, 2][rng.below(4)]), places))
  expect causes_for(blobs, files[0], files[1]).all(cause => cause is :changed(_, _))
}
