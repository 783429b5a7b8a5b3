fn expect_sorted(bytes: [u8]) {
  expect sort(bytes) == List.filled_by(bytes.size, at => Size(at)).sorted_by(at => bytes[at..])
}

test "the suffixes of any bytes are in a plain sort's order" (bytes: List<u8>) {
  expect_sorted(bytes)
}

test "the suffixes of every short string of three letters are in a plain sort's order" {
  for size in 0..=9 {
    for code in 0..3.pow(size) {
      expect_sorted(List.filled_by(size, at => u8(code / 3.pow(at) % 3)))
    }
  }
}

test "the suffixes of a Fibonacci word, which repeats at every level, are in a plain sort's order" {
  var word = "a", before = "b"
  while word.size < 3000 {
    before = replace(edit word, word + before)
    expect_sorted(word)
  }
}
