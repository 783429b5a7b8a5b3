// Helpers for writing small layouts and files on one line.
import codec
import ./layout { Layout }
import ./layout_parser

// Tests write a layout with semicolons between its lines.
pub fn lines_of(text: Str) -> Text { text.replace(";", "\n") }

pub fn layout_of(text: Str) -> Layout { layout_parser.parse(lines_of(text)) }

// The bytes are in hexadecimal, and spaces are ignored.
pub fn bytes_of(hex: Str) -> List<u8> {
  codec.from_hex(hex.replace(" ", "")) else panic("a test has bad hexadecimal")
}
