// Rewrites a file in the standard arrangement.
import ./arrangement { arrange }
import ./content { Content }
import ./document { Span }
import ./layout { Layout }
import ./reader

// These bytes might be data, or hold offsets, so they can be neither dropped nor moved.
pub data Unexplained { first: Span }

pub fn normalize(layout: Layout, file: [u8]) -> List<u8> {
  meaning = meaning_of(layout, file)
  normalized = arrange(layout, meaning)

  // A fault in the arranging must never reach the disk.
  reread = meaning_of(layout, normalized) catch _ { panic("a normalized file fits its layout") }
  if reread != meaning { panic("normalizing keeps a file's meaning") }
  normalized
}

fn meaning_of(layout: Layout, file: [u8]) -> Content {
  document = reader.read(layout, file)
  if document.unexplained.first() is some(first) { fail Unexplained { first } }
  content.of(document)
}
