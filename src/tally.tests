fn stretch(end: Size, cause: Size, role: Role) -> Stretch {
  Stretch { end, blame: Blame { cause, role } }
}

test "only differing bytes count, and the first layer wins" {
  top: List<Stretch> = [
    Stretch { end: 1, blame: none },
    stretch(3, 0, :direct),
    Stretch { end: 7, blame: none },
  ]
  bottom: List<Stretch> = [stretch(4, 1, :offset), stretch(7, 1, :shifted)]
  expected = [Count { direct: 1 }, Count { offsets: 2, shifted: 2 }]
  expect count("abcde", "ABcDeFG", [top, bottom], 2) == expected
  expect count("ABcDeFG", "abcde", [top, bottom], 2) == expected
}
