// Counts each byte that differs between two files under one cause.

// How a cause reaches a byte: it's in what changed, in an offset or a file size that changed as a
// result, or in data that's the same but somewhere else.
pub type Role = direct | offset | shifted

pub data Blame { cause: Size, role: Role }

// A list of stretches covers a file from its start. One with no blame has no differences.
pub data Stretch { end: Size, blame: Blame? }

pub data Count { direct: Size = 0, offsets: Size = 0, shifted: Size = 0 }

pub fn Count.total(self) -> Int { @direct + @offsets + @shifted }

// Bytes are compared by position, and those past the end of the shorter file all differ.
spec fn differences(before: [u8], after: [u8], end: Int) -> Int {
  if end <= 0 { return 0 }
  is_same = end <= before.size and end <= after.size and before[end - 1] == after[end - 1]
  differences(before, after, end - 1) + if is_same { 0 } else { 1 }
}

// Returns a count for each cause. Each layer covers both files, and a byte goes to the first layer
// that has a blame for it.
pub fn count(before: [u8], after: [u8], layers: [List<Stretch>], cause_count: Size) -> List<Count> {
  claim result.size == cause_count
  claim result.sum(count => count.direct + count.offsets + count.shifted)
    == differences(before, after, max(before.size, after.size))

  var counts = List.filled(cause_count, Count {}), cursors = List.filled(layers.size, Size(0))
  common = min(before.size, after.size)
  for at in 0..max(before.size, after.size) {
    if at < common and before[at] == after[at] { continue }
    blame = blame_at(at, layers, edit cursors)
    match blame.role {
      :direct => counts[blame.cause].direct += 1
      :offset => counts[blame.cause].offsets += 1
      :shifted => counts[blame.cause].shifted += 1
    }
  }

  counts
}

// Positions have to be asked for in increasing order.
fn blame_at(at: Size, layers: [List<Stretch>], edit cursors: [Size]) -> Blame {
  for index, layer in layers {
    while layer[cursors[index]].end <= at { cursors[index] += 1 }
    if layer[cursors[index]].blame is some(blame) { return blame }
  }

  panic("every differing byte has a cause")
}
