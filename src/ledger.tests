type Small = Int where 0 <= it <= 4
type Steps = List<(Small, Small)> where it.size <= 20

test "a changed distance is blamed on a cause that acted inside it, and has an effect at an end" (
  steps: Steps,
  real_count: Small,
) {
  var ledger = Ledger.new()
  var marks: List<Bookmark> = [ledger.mark()]
  for (cause, amount) in steps {
    ledger.add(cause, amount - 2, is_real: cause < real_count)
    marks.push(ledger.mark())
  }

  for end in 0..=steps.size {
    for start in 0..end {
      if steps[start..end].sum(step => step.1 - 2) == 0 { continue }
      cause = try ledger.blame_between(marks[start], marks[end])
      expect steps[start..end].any(step => step.0 == cause and step.1 != 2)
      expect [start, end].any(
        at => steps[..at].filter(step => step.0 == cause).sum(step => step.1 - 2) != 0
      )

      // Real changes come first, unless they add up to nothing there.
      real_steps = steps[start..end].filter(step => step.0 < real_count)
      expect real_steps.sum(step => step.1 - 2) == 0 or cause < real_count
    }
  }
}
