// A writer and a plain reader for examples/package.layout, which use none of the program's code.
import codec
import random

// `calls` is a position in the list of symbols, whose names are all different.
pub data Symbol { name: Text, calls: Size?, body: Body? }
pub data Body { source: Text, code: List<u8> }

pub fn random_package(edit rng: random.Rng) -> List<Symbol> {
  words: List<Text> = ["", "a", "ab", "b", "main", "start"]
  names = rng.sample(words, Size(rng.between(1, words.size)))
  names.map(name => {
    calls: Size? = if rng.chance(0.7) { Size(rng.below(names.size)) } else { none }
    body = Body { source: words[rng.below(3)], code: rng.bytes(Size(rng.below(7))) }
    Symbol { name, calls, body: if rng.chance(0.8) { body } else { none } }
  })
}

type Block = table | body(symbol: Size) | string(Text)

// Writes a package with random placement, entry order, ids, string sharing and padding.
pub fn write(symbols: [Symbol], edit rng: random.Rng) -> List<u8> {
  var blocks: List<Block> = [:table], names = List<Size>(), sources = Map<Size, Size>()
  var bodies = Map<Size, Size>()
  for index, symbol in symbols {
    names.push(add_string(edit blocks, symbol.name, edit rng))
    body = symbol.body else continue
    sources[index] = add_string(edit blocks, body.source, edit rng)
    bodies[index] = blocks.size
    blocks.push(:body(index))
  }

  var file = rng.bytes(16), offsets = List.filled(blocks.size, 0)
  for index in shuffled(blocks.size, edit rng) {
    if blocks[index] is :string(_) {
      file.extend(
        if rng.chance(0.8) { rng.bytes(Size(rng.below(4))) } else { List.filled(9, u8(0)) }
      )
    } else {
      file.extend(rng.bytes(file.size.round_up(4) - file.size))
    }

    offsets[index] = file.size
    match blocks[index] {
      :table => file.grow_by(16 * symbols.size, 0)
      :string(text) => file.extend("{text}\0")
      :body(symbol) => if symbols[symbol].body is some(body) {
        file.put_le32(0)
        file.put_le16(u16(body.code.size))
        file.extend(body.code)
      }
    }
  }

  ids = shuffled(symbols.size + 300, edit rng).map(id => u32(id + 1))
  for row, index in shuffled(symbols.size, edit rng) {
    at = offsets[0] + 16 * row
    file.store_le32(at, u32(offsets[names[index]]))
    file.store_le32(at + 4, ids[index])
    if symbols[index].calls is some(callee) { file.store_le32(at + 8, ids[callee]) }
    if (bodies.get(index), sources.get(index)) is (some(body), some(source)) {
      file.store_le32(at + 12, u32.wrap(offsets[body] - (at + 12)))
      file.store_le32(offsets[body], u32(offsets[source]))
    }
  }

  file.store_le16(0, 0x4b50)
  file.store_le32(2, u32(file.size))
  file.store_le32(6, u32(symbols.size))
  file.store_le32(12, u32(offsets[0]))
  file
}

fn add_string(edit blocks: List<Block>, text: Str, edit rng: random.Rng) -> Size {
  if blocks.find(:string(text)) is some(index) and rng.chance(0.5) { return index }
  blocks.push(:string(text))
  blocks.size - 1
}

fn shuffled(count: Int, edit rng: random.Rng) -> List<Size> {
  var items = List.filled_by(count, index => Size(index))
  rng.shuffle(edit items)
  items
}

// Returns a line for each symbol of a well-formed file, with nothing harmless in it.
pub fn meaning(file: [u8]) -> List<Text> {
  var rows = List.filled_by(file.load_le32(6), row => Int(file.load_le32(12)) + 16 * row)
  rows.sort_by(at => string_from(file, at))
  rows.map(at => {
    calls = file.load_le32(at + 8)
    callee = rows.find_where(other => calls != 0 and file.load_le32(other + 4) == calls) else -1
    var line = "{string_from(file, at)} has an id: {file.load_le32(at + 4) != 0}, calls {callee}"
    if body_of(file, at) is some(body) {
      first_user = rows.find_where(other => body_of(file, other) == body) else -1
      code = file[body + 6..body + 6 + file.load_le16(body + 4)]
      line.add(", body of {first_user} from {string_from(file, body)}: {codec.hex(code)}")
    }

    line
  })
}

fn string_from(file: [u8], link: Int) -> Text { codec.hex(file[file.load_le32(link)..].cut(0).0) }

fn body_of(file: [u8], row: Int) -> Int? {
  distance = i32.wrap(file.load_le32(row + 12))
  if distance == 0 { none } else { row + 12 + distance }
}
