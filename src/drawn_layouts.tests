// Draws layouts that mix all of the language's features, in ways that nobody chose.
import random
import ./samples { layout_of }

// The text has semicolons between its lines.
pub fn draw(edit rng: random.Rng, has_names: Bool, has_fixed: Bool) -> Text {
  loop {
    // A key may name a field that wasn't drawn, for example.
    var text = attempt(edit rng, has_names)
    if has_fixed { text = with_fixed_links(text, edit rng) }
    if has_fixed and not text.contains(" fixed") { continue }
    if has_names and not text.contains(" name in ") { continue }
    _ = layout_of(text) catch _ { continue }
    return text
  }
}

fn with_fixed_links(text: Str, edit rng: random.Rng) -> Text {
  var lines = List<Text>()
  for line in text.split(';') {
    field = line.cut_text(" if ").0
    word = if field.contains("->") and rng.chance(0.5) { " fixed" } else { "" }
    lines.push("{field}{word}{line[field.size..]}")
  }

  lines.join(";")
}

// The choices are separated by bars.
fn pick(choices: Str, edit rng: random.Rng) -> Text {
  list = choices.split('|').list()
  list[rng.below(list.size)]
}

fn attempt(edit rng: random.Rng, has_names: Bool) -> Text {
  var text = ""
  for choices in [
    `|endian big; `,
    `|gaps fill 0; |gaps fill 1 stray 2; |gaps fill 0 stray any; |gaps fill 2 stray any; `,
    `numbering n from 1; |numbering n from 2 to 9; `,
    `numbering row from 0 to 2; |numbering row from 1; `,
    `root r at 0|root r at 0|root r at 3|root r at 0; root e at 12|root z at end - 1`
      + `|root e at 0; root z at end - 1`,
    `; record z {; to: u8 -> r; }|; record z {; to: u8 -> r null 0; }`
      + `|; record z {; to: i8 -> r from field; }`,
    `; record s |; record s pooled |; record s align 2 pooled `,
    `{; t: text; }|{; k: i8; t: text if k = 1; }`,
    `; record v(k) |; record v(k) pooled `,
    `{; t: bytes[k]; }|{; t: u8 if k = 1, 2; }`,
  ] {
    text.add(pick(choices, edit rng))
  }

  for (name, inner) in [("r", "m|e"), ("m", "e"), ("e", "s")] {
    text.add(record(name, inner, edit rng, has_names))
  }

  text
}

// `inner` has the records that this one may contain.
fn record(name: Str, inner: Str, edit rng: random.Rng, has_names: Bool) -> Text {
  var text = "; record {name}{pick("||| align 2", edit rng)} \{; k: u8"
  var chosen = rng.sample(fields(inner, edit rng, has_names), Size(rng.between(1, 4)))
  if has_names and rng.chance(0.6) { chosen.push(name_field(edit rng)) }
  if has_names and rng.chance(0.6) { chosen.push("table: bytes[{pick("3|4|k", edit rng)}]") }
  for field in chosen {
    text.add("; {field}{pick("|||| if k = 1| if k = 0, 2| if k != 0, 2", edit rng)}")
  }

  text + if text.contains("late") { "; late: u8; }" } else { "; }" }
}

fn name_field(edit rng: random.Rng) -> Text {
  paths = "r.table|z.to.table|r.part.table|r.to.table|r.to.t|r.next.to.table"
    + "|r.list[0].table|r.list[k].table|r.list[late].table|r.list[k].to.t"
  "name: {pick("u8|u8|i8|u16", edit rng)} name in {pick(paths, edit rng)}"
}

fn fields(inner: Str, edit rng: random.Rng, has_names: Bool) -> List<Text> {
  keys = if has_names {
    "k|name|name, k|to.name, k|of.name, k|table"
  } else {
    "k|t|t, k|to.k|to.t|to.t, k|to.to.k, k|of.k, k|part.t"
  }

  key = pick(keys, edit rng)
  order = pick("| shown by {key}| unordered by {key}| unordered by {key}", edit rng)
  list = "{pick(inner, edit rng)}[{pick("k|2|k bytes|4 bytes", edit rng)}]{order}"
  [
    "t: {pick("text|text[2]|bytes[k]|u16[1]|i8|i16", edit rng)}",
    "to: {link(edit rng)}",
    "next: {link(edit rng)}",
    "id: u8 defines n",
    "of: u8 refers {pick("n|row", edit rng)}",
    "part: {pick("{inner}|v(k)", edit rng)}",
    "list: {list}{pick("|| defines row", edit rng)}",
    pick("pad 1|pad 1|align 2|align 4|magic: u8 = 1|size: u8 file_size", edit rng),
  ]
}

fn link(edit rng: random.Rng) -> Text {
  "{pick("u8|u8|i8|i16", edit rng)} -> {pick("r|m|e|s|s|v(k)|v(0)|v(late)", edit rng)}"
    + pick("| from field| from record", edit rng)
    + pick("| null 0| null 0| null 2", edit rng)
}
