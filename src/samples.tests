// Helpers for writing small layouts and files on one line.
import codec
import ./layout { Layout }
import ./layout_parser

// Semicolons separate the lines.
pub fn layout_of(text: Str) -> Layout { layout_parser.parse(text.replace(";", "\n")) }

// The bytes are in hexadecimal, and spaces are ignored.
pub fn bytes_of(hex: Str) -> List<u8> {
  codec.from_hex(hex.replace(" ", "")) else panic("a test has bad hexadecimal")
}
