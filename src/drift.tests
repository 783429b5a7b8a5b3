test "a move is no longer blamed once the record has arrived" {
  (move, gap) = (1, 2)
  var drift = Drift.new(Shift {})
  drift.add(move, -8, is_real: false)
  expect drift.blame() == move
  drift.add(gap, 4, is_real: false)
  drift.add(move, 8, is_real: false)
  expect drift.blame() == gap
}

test "causes that cancel out leave what shifted the whole run" {
  is_real = each(false, true)
  var drift = Drift.new(Shift { nearest: 7 })
  drift.add(1, 4, is_real)
  drift.add(2, -4, is_real)
  expect drift.blame() == 7
}

type Small = Int where 0 <= it <= 4

fn is_change(cause: Size) -> Bool { cause < 3 }

test "there's a cause to blame exactly when there's a shift" (steps: List<(Small, Small)>) {
  var drift = Drift.new(Shift {}), total = 0
  for (cause, amount) in steps {
    drift.add(cause, amount - 2, is_change(cause))
    total += amount - 2
    expect (drift.blame() is none) == (total == 0)
  }
}

test "however runs are nested, a shift goes to a real change unless those add up to nothing" (
  runs: List<List<(Small, Small)>>,
) {
  var drift = Drift.new(Shift {}), total = 0, real_total = 0
  for steps in runs {
    drift = Drift.new(drift.shift())
    for (cause, amount) in steps {
      drift.add(cause, amount - 2, is_change(cause))
      total += amount - 2
      if is_change(cause) { real_total += amount - 2 }
      if total != 0 and real_total != 0 { expect is_change(try drift.blame()) }
    }
  }
}
