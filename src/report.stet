// Words a comparison for a person.
import ./cause { Cause, Group }
import ./comparison { Comparison, Finding }
import ./document { Document, hex_offset, show_bytes }

// A shuffled file has a finding for nearly every record.
const max_listed = 10

data Files { before: read Document, after: read Document }

pub fn text(before: Document, after: Document, comparison: Comparison, is_complete: Bool) -> Text {
  if comparison.verdict is :identical { return "{comparison.verdict.text}\n" }

  total = comparison.findings.sum(finding => finding.bytes.total())
  sizes = "{before.bytes.size.with_commas()} and {byte_count(after.bytes.size)}"
  var out = "The files have {sizes}, and differ in {total.with_commas()}.\n"
  width = total.with_commas().size + 2
  files = Files { before, after }
  for group in Group.all {
    findings = comparison.findings.filter(finding => finding.cause.group() == group)
    if findings.is_empty() { continue }

    out.add("\n{group.title}: {byte_count(findings.sum(finding => finding.bytes.total()))}\n")
    listed = if is_complete { findings[..] } else { findings.first_items(max_listed) }
    for finding in listed {
      out.add(row(finding.bytes.total(), width, files.describe(finding.cause)))
      if effects(finding) is some(line) { out.add("{" ".repeat(width)}    {line}\n") }
    }

    rest = findings[listed.size..]
    if not rest.is_empty() {
      out.add(
        row(
          rest.sum(finding => finding.bytes.total()),
          width,
          "and {rest.size.with_commas()} more, which --all lists",
        )
      )
    }
  }

  out + "\n{comparison.verdict.text}\n"
}

fn row(count: Int, width: Int, text: Str) -> Text {
  "{count.with_commas().pad_start(width)}  {text}\n"
}

fn byte_count(count: Int) -> Text { count.with_noun("byte") }

// Splits up a finding's bytes, unless they're all in the thing that it names.
fn effects(finding: Finding) -> Text? {
  bytes = finding.bytes
  if bytes.direct == bytes.total() { return none }

  var parts = List<Text>()
  if bytes.direct > 0 { parts.push("{bytes.direct.with_commas()} directly") }
  if bytes.offsets > 0 {
    parts.push(
      "{bytes.offsets.with_commas()} in {finding.changed_offsets.with_noun("changed offset")}"
    )
  }

  if bytes.shifted > 0 {
    records = if finding.shifted_records == 0 {
      ""
    } else {
      " ({finding.shifted_records.with_noun("record")})"
    }

    parts.push("{bytes.shifted.with_commas()} in shifted data{records}")
  }

  parts.join(", ")
}

fn Files.describe(self, cause: Cause) -> Text {
  layout = @after.layout
  match cause {
    :changed(before, after) => "{place(@after, after)}: {@change(before, after)}"
    :renamed(before, after, same) => "{place(@after, after)}: {@string_change(before, after, same)}"
    :relinked(before, after) => {
      "{place(@after, after)}: leads to {target(@after, after)}, not {target(@before, before)}"
    }
    :removed(before) => "{place(@before, before)}: removed"
    :added(after) => "{place(@after, after)}: added"
    :displaced(before, after) => "{@move(before, after)}, but is fixed"
    :unexplained => "bytes in no record: {unexplained(@before)} in the first file, "
      + "{unexplained(@after)} in the second"
    :padding(field) => "stray bytes in {layout.field_name(field)}"
    :stray_gaps => "stray bytes between records"
    :resized_gap(next, before_size, after_size) => {
      position = if next is some(record) { "before {place(@after, record)}" } else { "at the end" }
      "the gap {position}: {before_size.with_commas()} -> {byte_count(after_size)}"
    }
    :moved(before, after) => @move(before, after)
    :copies(shape) => "equal {layout.shapes[shape].name} records are shared differently"
    :name_copies => "equal names are shared differently"
    :reordered(list) => "{place(@after, list)}: entries are in another order"
    :renumbered(numbering) => "other {layout.numberings[numbering].name} numbers"
  }
}

fn place(document: Document, node: Size) -> Text {
  "{document.path(node)} at {hex_offset(document.nodes[node].start)}"
}

fn Files.move(self, before: Size, after: Size) -> Text {
  "{place(@after, after)}: moved from {hex_offset(@before.nodes[before].start)}"
}

// How many equal bytes are shown before the first difference in a long value.
const context_bytes = 8

fn Files.change(self, before: Size, after: Size) -> Text {
  (some(old_bytes), some(new_bytes)) = (@before.string_at(before), @after.string_at(after))
    else return "{@before.show(before)} -> {@after.show(after)}"
  @string_change(before, after, old_bytes.common_prefix(new_bytes).size)
}

// The two strings start with `same` equal bytes. A name's field never grows, whatever its text
// does.
fn Files.string_change(self, before: Size, after: Size, same: Size) -> Text {
  (some(old_bytes), some(new_bytes)) =
    (@before.string_at(before), @after.string_at(after)) else panic("both fields are strings")
  from = if same > 2 * context_bytes { same - context_bytes } else { 0 }
  var text = "{show_bytes(old_bytes[from..])} -> {show_bytes(new_bytes[from..])}"
  if from > 0 { text.add(" from byte {from.with_commas()}") }

  growth = @after.nodes[after].size() - @before.nodes[before].size()
  if growth > 0 { text.add(", grew by {byte_count(growth)}") }
  if growth < 0 { text.add(", shrank by {byte_count(-growth)}") }
  text
}

// Names what a link or a reference leads to. A linked record's own path may be that very link.
fn target(document: Document, node: Size) -> Text {
  match document.nodes[node].part {
    :reference(definer) => document.path(document.numbered_by(definer))
    :link(record) => {
      name = document.layout.shapes[document.shape_of(record)].name
      fields = document.children(record)
      is_one_value = fields.size() == 1 and document.nodes[fields.start].part is :value | :name(_)
      value = if is_one_value { " {document.show(fields.start)}" } else { "" }
      "the {name}{value} at {hex_offset(document.nodes[record].start)}"
    }
    else => panic("only a link or a reference leads somewhere")
  }
}

fn unexplained(document: Document) -> Text {
  first = document.unexplained.first() else return "none"
  size = document.unexplained.sum(span => span.size())
  "{size.with_commas()} from {hex_offset(first.start)}"
}
