// Compares two files: decides whether they're equivalent, and counts the bytes for each cause.
import ./cause { Cause, Causes }
import ./content
import ./coverage { has_twins_in, is_whole }
import ./document { Document, Span }
import ./pairing { Fate }
import ./tally { Blame, Count, Stretch }
import ./trace

pub table Verdict | exit_code: u8 | text: Str {
  identical       | 0             | "The files are identical."
  equivalent      | 0             | "The files differ only in harmless ways."
  different       | 1             | "The files have real changes."
  undecided       | 3             | "No real change was found, but the layout doesn't explain every byte."
}

pub data Finding { cause: Cause, bytes: Count, shifted_records: Int, changed_offsets: Int }

// The findings are those with the most bytes first.
pub data Comparison { verdict: Verdict, findings: List<Finding> }

// Both files have to have been read with the same layout.
pub fn compare(before: Document, after: Document) -> Comparison {
  proved require is_whole(before) and is_whole(after)

  // Files pass only if they're the same bytes, or mean the same with nothing left unexplained.
  claim (result.verdict is :identical) == (before.bytes == after.bytes)
  claim (result.verdict.exit_code == 0)
    == (before.bytes == after.bytes
      or (content.of(before) == content.of(after)
        and before.unexplained.is_empty()
        and after.unexplained.is_empty()))

  // So a changed value is never dismissed, even if some bytes are unexplained.
  claim if result.verdict is :equivalent | :undecided {
    has_twins_in(before, after) and has_twins_in(after, before)
  }

  proof coverage.whole_is_forest(before)
  proof coverage.whole_is_forest(after)
  findings = explain(before, after)
  verdict = judge(before, after)

  // The verdict and the findings come from separate code, so each checks the other.
  if (verdict is :different) != findings.any(finding => finding.cause.group() is :real) {
    panic("pairing finds a real change exactly when the contents differ")
  }

  Comparison { verdict, findings }
}

fn judge(before: Document, after: Document) -> Verdict {
  if before.bytes == after.bytes { return :identical }
  if content.of(before) != content.of(after) { return :different }
  if before.unexplained.is_empty() and after.unexplained.is_empty() {
    :equivalent
  } else {
    :undecided
  }
}

fn explain(before: Document, after: Document) -> List<Finding> {
  pairs = pairing.pair(before, after)
  var traced = trace.trace(before, after, pairs)
  unexplained = traced.causes.add(:unexplained)
  causes = traced.causes.list[..]

  // A byte that's in a real change in either file is counted there, whatever else has shifted to
  // it.
  size = max(before.bytes.size, after.bytes.size)
  layers = [
    layer(real_changes(after, pairs.after, causes), size),
    layer(real_changes(before, pairs.before, causes), size),
    layer(after.unexplained.map(span => (span, unexplained)), size),
    layer(before.unexplained.map(span => (span, unexplained)), size),
    take traced.stretches,
  ]
  counts = tally.count(before.bytes, after.bytes, layers, causes.size)

  var shifted_records = List.filled(causes.size, 0)
  for blamed in traced.shift_causes {
    if blamed is some(cause) { shifted_records[cause] += 1 }
  }

  var findings = List<Finding>()
  has_unexplained = not (before.unexplained.is_empty() and after.unexplained.is_empty())
  for index, cause in causes {
    is_worth_listing = match cause.group() {
      :real => true
      :unexplained => has_unexplained
      else => cause is :resized_gap(_, _, _) or counts[index].total() > 0
    }

    if not is_worth_listing { continue }
    findings.push(Finding {
      cause,
      bytes: counts[index],
      shifted_records: shifted_records[index],
      changed_offsets: traced.changed_offsets.get(index) else 0,
    })
  }

  findings.sort_by_int(finding => -finding.bytes.total())
  findings
}

// Returns the spans of a file that are in real changes, in file order, with their causes.
fn real_changes(document: Document, fates: [Fate], causes: [Cause]) -> List<(Span, Size)> {
  var spans = List<(Span, Size)>()
  for index, fate in fates {
    node = document.nodes[index]
    if fate.cause is some(cause) and causes[cause].group() is :real and node.size() > 0 {
      spans.push((Span { start: node.start, end: node.end }, cause))
    }
  }

  // The sort is stable, so a node stays ahead of those inside it.
  spans.sort_by_int(((span, _)) => span.start)
  spans
}

// A span that's inside an earlier one is left out.
fn layer(spans: [(Span, Size)], size: Size) -> List<Stretch> {
  var stretches = List<Stretch>(), at: Size = 0
  for (span, cause) in spans {
    if span.start < at { continue }
    stretches.push(Stretch { end: span.start, blame: none })
    stretches.push(Stretch { end: span.end, blame: Blame { cause, role: :direct } })
    at = span.end
  }

  stretches.push(Stretch { end: size, blame: none })
  stretches
}
