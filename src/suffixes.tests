fn expect_sorted(bytes: [u8]) {
  expect sort(bytes) == List.filled_by(bytes.size, at => Size(at)).sorted_by(at => bytes[at..])
}

test "any bytes are sorted as a plain sort would" (bytes: List<u8>) { expect_sorted(bytes) }

test "so is every short string of three letters" {
  for size in 0..=9 {
    for code in 0..3.pow(size) {
      expect_sorted(List.filled_by(size, at => u8(code / 3.pow(at) % 3)))
    }
  }
}

test "so is a Fibonacci word, which repeats itself at every level" {
  var word = "a", before = "b"
  while word.size < 3000 {
    before = replace(edit word, word + before)
    expect_sorted(word)
  }
}
