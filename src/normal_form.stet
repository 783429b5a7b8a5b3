// Rewrites a file in the standard arrangement.
import ./arrangement { arrange }
import ./content { Content }
import ./coverage { has_only_declared_gaps, has_twins_in }
import ./document { Span }
import ./layout { Layout }
import ./reader

// These bytes might be data, or hold offsets, so they can be neither dropped nor moved.
pub data Unexplained { first: Span }

pub fn normalize(layout: Layout, file: [u8]) -> List<u8> {
  // The result depends only on what the file means, and it means the same.
  claim if succeeds { result == arrange(layout, meaning_of(layout, file)) }
  claim if succeeds { meaning_of(layout, result) == meaning_of(layout, file) }

  // No value is lost or made up, no fixed record is moved, and no bytes are dropped but declared
  // padding.
  claim if succeeds {
    (before, after) = (reader.read(layout, file), reader.read(layout, result))
    has_twins_in(before, after)
      and has_twins_in(after, before)
      and has_only_declared_gaps(before, file.size)
  }

  // A file that fits its layout is refused only for unexplained bytes, or for lack of room.
  claim if reader.read(layout, file) returns document and document.unexplained.is_empty() {
    if arrange(layout, content.of(document)) returns _ { succeeds }
  }

  meaning = meaning_of(layout, file)
  normalized = arrange(layout, meaning)

  // A fault in the arranging must never reach the disk.
  reread = meaning_of(layout, normalized) catch _ { panic("a normalized file fits its layout") }
  if reread != meaning { panic("normalizing keeps a file's meaning") }
  normalized
}

fn meaning_of(layout: Layout, file: [u8]) -> Content {
  claim if succeeds { result.is_of(reader.read(layout, file)) }

  document = reader.read(layout, file)
  if document.unexplained.first() is some(first) { fail Unexplained { first } }
  proof coverage.whole_is_forest(document)
  content.of(document)
}

// The program doesn't call these. They state rules about several calls, for the prover.
pub fn equal_exactly_if_meanings_are(layout: Layout, first: [u8], second: [u8]) -> Bool {
  claim if succeeds { result }

  is_equal = normalize(layout, first) == normalize(layout, second)
  is_equal == (meaning_of(layout, first) == meaning_of(layout, second))
}

pub fn second_time_changes_nothing(layout: Layout, file: [u8]) -> Bool {
  claim if succeeds { result }

  once = normalize(layout, file)
  twice = normalize(layout, once) catch _ { return false }
  twice == once
}

pub fn accepted_together(layout: Layout, first: [u8], second: [u8]) -> Bool {
  claim if succeeds { result }

  _ = normalize(layout, first)
  if meaning_of(layout, first) != meaning_of(layout, second) { return true }
  _ = normalize(layout, second) catch _ { return false }
  true
}
