import ./layout { Form, Instance, Link, Listing }
import ./samples { lines_of }

// Returns the mistake in a layout whose lines are separated by semicolons.
fn mistake(text: Str) -> Text {
  _ = parse(lines_of(text)) catch e { return "{e.line else 0}: {e.message}" }
  "none"
}

// Returns the mistake in these fields of a root, which start on line 3.
fn field_mistake(fields: Str) -> Text { mistake("root r at 0;record r \{;{fields};}") }

test "a layout with each kind of field" {
  layout = parse("""
    endian big  # a comment
    gaps fill 0xff stray 3
    root head at end - 40
    record head \{
      magic: u16 = 0xcafe
      size: u32 file_size
      count: u8
      pad 1
      name: text[8]
      items: i16 -> table(count, 2) from field null -1
    }
    record table(count, width) align 4 \{
      cells: cell(width)[count]
      align 4
    }
    record cell(width) \{
      values: u16[width]
    }
    """)
  expect layout.endian == :big and layout.gaps == Gaps { fill: 255, max_stray: 3 }
  expect layout.roots == [Root { shape: 0, offset: 40, is_from_end: true }]
  expect layout.shapes.map(shape => (shape.field_count, Int(shape.alignment)))
    == [(7, 1), (2, 4), (1, 1)]

  target = Instance { shape: 1, arguments: [:field(2), :literal(2)] }
  expected: List<Form> = [
    :constant(:u16, 0xcafe),
    :file_size(:u32),
    :number(:u8),
    :padding(:fixed(1)),
    :text(8),
    :padding(:after_text(8)),
    :link(Link { kind: :i16, target, base: :field, null: -1 }),
    :list(Listing {
      entry: Instance { shape: 2, arguments: [:parameter(1)] },
      count: :parameter(0),
    }),
    :padding(:align(4)),
    :array(:u16, :parameter(0)),
  ]
  expect layout.fields.map(field => field.form) == expected
}

test mistake {
  ""                                      => "0: there's no root"
  "root r at 0"                           => "1: there's no record called `r`"
  "struct r"                              => "1: `struct` isn't a kind of declaration"
  "endian big;endian big"                 => "2: `endian` is given twice"
  "gaps fill 256"                         => "1: 256 doesn't fit in u8"
  "record r \{;a: u8"                     => "1: this record has no `}`"
  "record u8 \{;}"                        => "1: `u8` is a built-in type"
  "record r \{;};record r \{;}"           => "3: `r` is declared twice"
  "record r align 0 \{;}"                 => "1: an alignment is at least 1"
  "record r align 0x1000001 \{;}"         => "1: an alignment is at most 16,777,216"
  "record r(n) \{;};root r at 0"          => "3: `r` takes 1 argument"
  "record r \{;};root r at 0;root r at 0" => "4: another root is already there"
  "record r \{;};root r at end - 1;root r at end - 2" => "4: only one root can be at the end"
  "record r \{;};root r at 4"             => "0: an aligned record or a root past 0 needs a `gaps` line"
}

test field_mistake {
  "pad: u8;align: u8;record: u8;pad 1;pad 2" => "none"
  "a u8"                                     => "3: expected `:` after `a`"
  "a: u8;a: u8"                              => "4: `a` is declared twice"
  "a: u8 b"                                  => "3: unexpected `b`"
  "a: bytes[b];b: u8"                        => "3: `b` isn't a parameter or an earlier field"
  "a: u8 file_size;b: bytes[a]"              => "4: `a` isn't a plain number"
  "a: u64 = 0x10000000000000000"             => "3: `0x10000000000000000` isn't a number of up to 64 bits"
  "a: u8;b: u8 if a = 1;c: bytes[b]"         => "5: `b` isn't always there"
  "pad -1"                                   => "3: -1 isn't a possible size"
  "align 0x0001000000"                       => "none"
  "align 0x10000000000000000"                => "3: an alignment is at most 16,777,216"
  "align -16777217"                          => "3: -16777217 isn't a possible size"
  "align 99999999x"                          => "3: `99999999x` isn't a number of up to 64 bits"
  "align"                                    => "3: expected a number"
  "a: u8 -> r from there"                    => "3: expected `start`, `field` or `record`"
  "a: r[2]"                                  => "3: `a` nests without end: a record can link to its own kind, but can't contain it"
}

test "a key has to lead to a meaningful value" {
  list = `root r at 0; record r {; e: e[2] unordered by KEY; }; record e {; n: u8; to: u8 -> e; }`
  expect mistake(list.replace("KEY", "n, to.to.n")) == "none"
  expect mistake(list.replace("KEY", "to.x")) == "3: `e` has no field `x`"
  expect mistake(list.replace("KEY", "n.n")) == "3: `n` doesn't lead to one kind of record"
  expect mistake(list.replace("KEY", "to"))
    == "3: a key has to end at a number, bytes or text, not at `to`"
  expect mistake(list.replace("unordered by KEY", "shown by to.x")) == "3: `e` has no field `x`"
  expect mistake(list.replace("KEY", "n shown by n")) == "3: unexpected `shown by n`"
}

test "mistakes in numberings" {
  expect mistake("numbering n from 2 to 1") == "1: the range is empty"
  expect mistake("numbering n from 1;numbering n from 1") == "2: `n` is declared twice"
  expect field_mistake("a: u8 refers n") == "3: there's no numbering called `n`"

  two = `numbering n from 0; root r at 0; record e {; id: u8 defines n; to: u8 refers n; v: u8; }`
    + `; record r {; FIELDS; }`
  expect mistake(two.replace("FIELDS", "e: e[2] unordered by to.v")) == "none"
  expect mistake(two.replace("FIELDS", "e: e[2] unordered by to.v; id: u8 defines n"))
    == "9: `to` doesn't lead to one kind of record"
  expect mistake(two.replace("FIELDS", "e: e[2] unordered by id"))
    == "9: a key has to end at a number, bytes or text, not at `id`"
  expect mistake(two.replace("FIELDS", "e: e[2] defines n"))
    == "9: `id` defines this numbering too, and a list can't share one"
}

test "a pooled record is plain, and isn't a root" {
  expect mistake(`record s pooled {; t: text; }; root s at 0`) == "4: a root can't be pooled"
  expect mistake(`record s pooled {; t: text[4]; }`)
    == "2: a pooled record can hold only plain numbers, bytes and unpadded text"
}

test "only a link can use a later field, which has to be a plain number that's always there" {
  layout = `root r at 0; record s(n) {; }; record r {; k: u8; FIELDS; }`
  for (fields, expected) in [
    ("a: u8 -> s(b); b: u8", "none"),
    ("a: u8 -> s(c); b: u8", "6: `c` isn't a parameter or a field"),
    ("a: u8 -> s(a)", "6: `a` isn't a plain number"),
    ("a: u8 -> s(b); b: u8 file_size", "6: `b` isn't a plain number"),
    ("a: u8 -> s(b); b: u8 if k != 1", "6: `b` isn't always there"),
    ("a: s(b); b: u8", "6: `b` isn't a parameter or an earlier field"),
    ("a: s(b)[2]; b: u8", "6: `b` isn't a parameter or an earlier field"),
    ("a: u8 -> s(k) if b = 1; b: u8", "6: `b` isn't a parameter or an earlier field"),
  ] {
    expect mistake(layout.replace("FIELDS", fields)) == expected
  }
}

// Returns the mistake in a name's path, which is on line 4.
fn path_mistake(path: Str) -> Text {
  layout = `numbering n from 0; root r at 0; record r {; a: u8 name in PATH; k: u8; t: t`
    + `; to: u8 -> t; of: u8 refers n; all: t[2] shown by b defines n; set: t[2] unordered by b; }`
    + `; record t {; b: bytes[2]; u: u8[2]; s: text; }`
  mistake(layout.replace("PATH", path)).trim_prefix("4: ")
}

test path_mistake {
  "r.t.b"       => "none"
  "r.to.b"      => "none"
  "r.all[1].b"  => "none"
  "r.all[k].b"  => "none"
  "r.all[to].b" => "`to` isn't a plain number"
  "r.all[x].b"  => "`x` isn't a parameter or a field"
  "r.set[0].b"  => "a name's path goes through `set`, which is unordered"
  "r.all.b"     => "a name's path goes through `all`, which needs a position"
  "r.to[0].b"   => "a name's path goes through `to`, which isn't a list"
  "r.of.b"      => "a name's path goes through `of`, which isn't a record, a link or a list"
  "r.x.b"       => "`r` has no field `x`"
  "t.b"         => "there's no root called `t`"
  "r"           => "a name's path has to end at a `bytes` field"
  "r.t"         => "a name's path has to end at a `bytes` field"
  "r.t.s"       => "a name's path has to end at a `bytes` field"
  "r.t.u"       => "a name's path has to end at a `bytes` field"
  "r.t.b[0]"    => "a name's path has to end at a `bytes` field"
}

test "a name isn't in a pooled record, and its path starts at just one root" {
  expect mistake(`record s pooled {; a: u8 name in r.t; }`)
    == "2: a pooled record can hold only plain numbers, bytes and unpadded text"
  expect mistake(`root r at 0; root r at end - 2; record r {; a: u8 name in r.t; t: bytes[1]; }`)
    == "4: more than one root is called `r`"
}

test "a fixed link needs gaps, and a target that isn't pooled" {
  layout = `root r at 0; record r {; k: u8; a: u8 -> LINK; }`
    + `; record fixed {; }; record s pooled {; t: text; }`
  for (link, expected) in [
    ("r fixed", "none"),
    ("fixed fixed", "none"),
    ("r from field null 0 fixed if k != 8", "none"),
    ("r fixed null 0", "4: unexpected `null 0`"),
    ("r fixed from field", "4: unexpected `from field`"),
    ("r if k = 1 fixed", "4: unexpected `fixed`"),
    ("s fixed", "4: a fixed link can't lead to a pooled record"),
  ] {
    expect mistake(layout.replace("LINK", link) + "; gaps fill 0") == expected
  }

  expect mistake(layout.replace("LINK", "r fixed")) == "4: a fixed link needs a `gaps` line"
  expect mistake(layout.replace("LINK", "fixed")) == "none"
}

test "a condition takes just the values that a constant of its field's type does" {
  kind = each(Kind.all)
  value = each(kind.lowest, kind.highest) + each(-1, 0, 1)
  condition = "k {each("=", "!=")} {each("V", "V, 0", "0, 1, V").replace("V", "{value}")}"
  fields = "other: {each("i8", "u64")};k: {kind.name};a: u8"
  expected = field_mistake("{fields.trim_suffix("u8")}{kind.name} = {value}")
  expect (expected == "none") == kind.holds(value)
  expect field_mistake("{fields} if {condition}") == expected
}

test "a condition on a parameter isn't checked" {
  layout =
    `root r at 0; record r {; k: u8; s: s(k); }; record s(k) {; n: u8; a: u8 if k = -1, 256; }`
  expect mistake(layout) == "none"
}
