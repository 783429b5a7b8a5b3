// Reads the words, numbers and punctuation of one line of a layout.
import scan
import ./layout { Alignment, max_alignment }
import ./number { Kind, Number }

// The line is none if the mistake is in the layout as a whole.
pub data LayoutError { line: Int?, message: Text }

pub type Line { pub readonly number: Int, scanner: scan.Scanner }

const word_bytes = ascii_set_where(c => c is 'a'..='z' | 'A'..='Z' | '0'..='9' | '_')

// Returns the lines that have more than a comment.
pub fn split(text: Str) -> List<Line> {
  var lines = List<Line>()
  for index, source in text.lines() {
    var line = Line { number: index + 1, scanner: scan.new(source, scan.Comments { line: "#" }) }
    if not line.is_done() { lines.push(line) }
  }

  lines
}

pub fn Line.error(self, message: Str) -> LayoutError { LayoutError { line: @number, message } }

pub fn Line.is_done(edit self) -> Bool { @scanner.skip_to_token() is none }

pub fn Line.eat(edit self, symbol: Str) -> Bool { @scanner.eat_token(symbol) }

pub fn Line.eat_word(edit self, word: Str) -> Bool { @scanner.eat_keyword(word, word_bytes) }

pub fn Line.need(edit self, symbol: Str) {
  if not @eat(symbol) { fail @error("expected `{symbol}`") }
}

pub fn Line.need_word(edit self, word: Str) {
  if not @eat_word(word) { fail @error("expected `{word}`") }
}

pub fn Line.finish(edit self) {
  if not @is_done() { fail @error("unexpected `{@scanner.rest.trim()}`") }
}

pub fn Line.is_at_number(edit self) -> Bool {
  @scanner.skip_to_token() is some(c) and (c.is_digit() or c == '-')
}

pub fn Line.name(edit self) -> Text {
  if @is_at_number() { fail @error("expected a name") }
  word = @scanner.eat_word(word_bytes)
  if word.is_empty() { fail @error("expected a name") }
  word
}

// This holds even for a number that's too long for `integer` to read.
pub fn Line.is_at_number_above(self, limit: u64) -> Bool {
  var ahead = copy @scanner
  (digits, radix) = digits_and_radix(ahead.eat_word(word_bytes))
  if digits.is_empty() or digits.any(digit => digit.to_digit(radix) is none) { return false }
  value = digits.parse_digits_u64(radix) else return true
  value > limit
}

// A number is decimal, or hexadecimal after 0x.
fn digits_and_radix(word: Str) -> ([u8], Int) {
  if word.strip_prefix("0x") is some(digits) { (digits.bytes, 16) } else { (word.bytes, 10) }
}

pub fn Line.integer(edit self) -> Number {
  if not @is_at_number() { fail @error("expected a number") }
  is_negative = @eat("-")
  word: Text = @scanner.eat_word(word_bytes)
  (digits, radix) = digits_and_radix(word)
  parsed = digits.parse_digits_u64(radix)
  magnitude = i128(parsed else fail @error("`{word}` isn't a number of up to 64 bits"))
  value = if is_negative { -magnitude } else { magnitude }
  Number.of(value) else fail @error("{value} doesn't fit in 64 bits")
}

pub fn Line.size(edit self) -> Size {
  value = @integer()
  Size.of(value) else fail @error("{value} isn't a possible size")
}

pub fn Line.alignment(edit self) -> Alignment {
  if @is_at_number_above(max_alignment) {
    fail @error("an alignment is at most {max_alignment.with_commas()}")
  }

  size = @size()
  Alignment.of(size) else fail @error("an alignment is at least 1")
}

pub fn Line.value(edit self, kind: Kind) -> Number {
  value = @integer()
  if not kind.holds(value) { fail @error("{value} doesn't fit in {kind.name}") }
  value
}
