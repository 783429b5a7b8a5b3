// Draws two builds that have the same records, with a few of them resized or moved. There are no
// gaps and no alignment, so it's plain which causes can have shifted what.
import random

pub const layout = `root r at 0; record r {; note: text; e: e[5] unordered by k; }`
  + `; record e {; k: u8; at: u16 -> s; to: i16 -> s from field; }`
  + `; record s {; head: text; near: i16 -> s from field; far: i16 -> s from record`
  + `; tail: text; user: text[4]; }`

const count = 5

// The texts are given by their lengths, and the links by their targets' keys.
data Item { head: Int, near: Int, far: Int, tail: Int, user: Int }

// `rows` and `places` have the keys in the order of the entries, and of the records.
data Build { note: Int, items: List<Item>, rows: List<Int>, places: List<Int> }

pub fn draw(edit rng: random.Rng) -> (List<u8>, List<u8>) {
  keys = List.filled_by(count, key => Int(key))
  items = keys.map(_ => Item {
    head: length(edit rng),
    near: rng.below(count),
    far: rng.below(count),
    tail: length(edit rng),
    user: rng.below(4),
  })

  var build = Build { note: length(edit rng), items, rows: keys, places: keys }
  first = build.write()
  for _ in 0..rng.between(1, 6) { build.change(edit rng) }
  (first, build.write())
}

// The smallest record has 10 bytes, so growth often cancels a move.
fn length(edit rng: random.Rng) -> Int { [0, 0, 0, 1, 10][rng.below(5)] }

fn Build.change(edit self, edit rng: random.Rng) {
  (i, j) = (rng.below(count), rng.below(count))
  match rng.below(7) {
    0 => @note = length(edit rng)
    1 => @items[i].head = length(edit rng)
    2 => @items[i].tail = length(edit rng)
    3 => @items[i].user = rng.below(4)
    4 => @rows.swap(i, j)
    else => {
      key = @places.remove(i)
      @places.insert(j, key)
    }
  }
}

fn Build.write(self) -> List<u8> {
  var offsets = List.filled(count, 0), end = @note + 1 + 5 * count
  for key in @places {
    offsets[key] = end
    end += 10 + @items[key].head + @items[key].tail
  }

  var file = text(@note)
  for key in @rows {
    file.push(u8(key))
    file.put_le16(u16(offsets[key]))
    file.put_le16(u16(offsets[key] - file.size))
  }

  for key in @places {
    item = @items[key]
    file.extend(text(item.head))
    file.put_le16(u16.wrap(offsets[item.near] - file.size))
    file.put_le16(u16.wrap(offsets[item.far] - offsets[key]))
    file.extend(text(item.tail) + text(item.user))
    file.grow_by(3 - item.user, 0)
  }

  file
}

fn text(letters: Int) -> List<u8> { List.filled(letters, u8(0x61)) + [0] }
