// Helpers for writing small layouts and files on one line, and for reading them.
import codec
import ./document { Document }
import ./layout { Layout }
import ./layout_parser
import ./reader

// The root has two links to texts, of which the second can be null.
pub const two_links =
  `root r at 0; record r {; a: u8 -> s; b: u8 -> s null 0; }` + `; record s {; t: text; }`

pub const two_links_with_gaps = "gaps fill 0 stray 1; " + two_links

pub const two_links_one_fixed =
  "gaps fill 0 stray 3; " + two_links.replace("null 0", "null 0 fixed")

// Tests write a layout with semicolons between its lines.
pub fn lines_of(text: Str) -> Text { text.replace(";", "\n") }

pub fn layout_of(text: Str) -> Layout { layout_parser.parse(lines_of(text)) }

// The bytes are in hexadecimal, and spaces are ignored.
pub fn bytes_of(hex: Str) -> List<u8> {
  codec.from_hex(hex.replace(" ", "")) else panic("a test has bad hexadecimal")
}

// Reads two files under one layout, and returns what `inspect` makes of them.
pub fn with_files<R: Owned, E>(
  layout_text: Str,
  first: [u8],
  second: [u8],
  inspect: fn(Document, Document) -> R fails E,
) -> R {
  layout = layout_of(layout_text)
  inspect(reader.read(layout, first), reader.read(layout, second))
}
