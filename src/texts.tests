fn expect_plain_answers(table: [u8]) {
  ranking = rank(table)
  texts = List.filled_by(table.size, at => copy table[at..].cut(0).0)
  different = Set.of(texts).keys().sorted()
  expect ranking.ranks == texts.map(text => different.find(text) else panic("it's one of them"))
  for one, text in different {
    for other, other_text in different {
      if one == other { continue }
      expect ranking.common_size(one, other) == text.common_prefix(other_text).size
    }
  }
}

type Letter = u8 where it <= 3

test "ranks and common sizes are what comparing the bytes gives" (letters: List<Letter>) {
  expect_plain_answers(letters.map(letter => u8(letter)) + [0])
}

test "ranks and common sizes are right for every short table, and for an empty one" {
  expect_plain_answers([])
  for size in 0..=8 {
    for code in 0..3.pow(size) {
      expect_plain_answers(List.filled_by(size, at => u8(code / 3.pow(at) % 3)) + [0])
    }
  }
}

test "two long texts that repeat one letter aren't compared at each offset" {
  letters = "a".repeat(500_000)
  ranking = rank("{letters}b\0{letters}c\0")
  expect ranking.common_size(ranking.ranks[1], ranking.ranks[500_002]) == 499_999
}
