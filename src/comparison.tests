import ./samples { bytes_of, two_links_with_gaps, with_files }

fn compared(layout_text: Str, before_hex: Str, after_hex: Str) -> Comparison {
  with_files(
    layout_text,
    bytes_of(before_hex),
    bytes_of(after_hex),
    (before, after) => compare(before, after),
  )
}

// Returns the verdict, and each finding's group and bytes.
fn summary(layout_text: Str, before_hex: Str, after_hex: Str) -> Text {
  comparison = compared(layout_text, before_hex, after_hex)
  var text: Text = comparison.verdict.name
  for finding in comparison.findings {
    text.add(", {finding.cause.group()} {finding.bytes.total()}")
  }

  text
}

test "files are identical, equivalent, different or undecided" {
  expect summary(two_links_with_gaps, "0204 6100 6200", "0204 6100 6200") == "identical"
  expect summary(two_links_with_gaps, "0204 6100 6200", "0402 6200 6100")
    == "equivalent, placement 4"
  expect summary(two_links_with_gaps, "0204 6100 6200 ee", "0204 6100 6300 dd")
    == "different, real 1, padding 1"
  expect summary(two_links_with_gaps, "0200 6100 eeee", "0200 6100 eedd")
    == "undecided, unexplained 1"
}

test "unexplained bytes leave the verdict open even if they're the same" {
  expect summary(two_links_with_gaps, "0204 6100 6200 eeee", "0402 6200 6100 eeee")
    == "undecided, placement 4, unexplained 0"
}

test "a removed record's bytes aren't counted as the padding that took their place" {
  expect summary(two_links_with_gaps, "0204 6100 6262 00", "0200 6100 0000 00")
    == "different, real 3, padding 0"
}

test "a real change is listed even if no byte that it covers differs" {
  expect summary(two_links_with_gaps, "0204 6100 6200", "0402 6100 6200")
    == "different, placement 2, real 0, real 0"
}

test "a resized gap is listed even with no bytes, unless it only aligns a shifted record" {
  expect summary(two_links_with_gaps, "0204 6100 6200 00", "0204 6100 626200")
    == "different, real 1, padding 0"
  aligned = two_links_with_gaps.replace("record s", "record s align 2")
  expect summary(aligned, "0206 61610000 6200", "0206 61616100 6200") == "different, real 1"
}

test "a finding says how its cause reached the bytes" {
  [finding] = compared(two_links_with_gaps, "0204 6100 626300", "0205 616100 626300").findings
    else panic("one finding")
  expect finding.bytes == Count { direct: 2, offsets: 1, shifted: 3 }
  expect (finding.shifted_records, finding.changed_offsets) == (1, 1)
}
