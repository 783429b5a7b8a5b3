test "a move is no longer blamed once the record has arrived" {
  (move, growth) = (1, 2)
  var drift = Drift.new(none)
  drift.add(move, -8)
  expect drift.blame() == move
  drift.add(growth, 4)
  drift.add(move, 8)
  expect drift.blame() == growth
}

test "causes that cancel out leave what shifted the whole run" {
  var drift = Drift.new(7)
  drift.add(1, 4)
  drift.add(2, -4)
  expect drift.blame() == 7
}

type Small = Int where 0 <= it <= 4

test "there's a cause to blame exactly when there's a shift" (steps: List<(Small, Small)>) {
  var drift = Drift.new(none), total = 0
  for (cause, amount) in steps {
    drift.add(cause, amount - 2)
    total += amount - 2
    expect (drift.blame() is none) == (total == 0)
  }
}
