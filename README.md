# unequal

`unequal` explains why two builds of a binary file differ. It's for people who check reproducible
builds, where one longer string can shift thousands of bytes and change every offset after it.

You give it the two files and a *layout*, which is a short description of their format. It separates
real changes from harmless ones, such as stray padding, another order or other numbering, and counts
each differing byte under its cause. It can also rewrite files so that harmless differences disappear.

## A first example

A layout describes a file as *records*, which are runs of fields, and *links*, which are fields that
hold another record's offset. Reading starts at a *root*, a record whose place is known. This is the
whole of [credits.layout](examples/credits.layout):

```text
# A file starts with the offsets of two strings.
gaps fill 0            # Zeros between records are padding.
root header at 0

record header {
  name: u8 -> string   # a link: one byte, which holds a string's offset
  author: u8 -> string
}

record string {
  letters: text        # bytes up to a zero
}
```

From the top of the project, build the program, make two files in that format, and compare them:

    stet build
    cd tmp
    printf '\002\006zip\0Grace\0' > first.bin
    printf '\002\010unzip\0Grace\0' > longer.bin
    ./main compare ../examples/credits.layout first.bin longer.bin

```text
The files have 12 and 14 bytes, and differ in 13.

Real changes: 13 bytes
  13  header.name.letters at 0x2: "zip" -> "unzip", grew by 2 bytes
        6 directly, 1 in 1 changed offset, 6 in shifted data (1 record)

The files have real changes.
```

Nearly every byte differs, but there's one cause. The name grew, which pushed the author along and
changed the link to it. The next file has the same strings as the first, stored in the other order:

    printf '\010\002Grace\0zip\0' > swapped.bin
    ./main compare ../examples/credits.layout first.bin swapped.bin

```text
The files have 12 and 12 bytes, and differ in 11.

Placement: 11 bytes
  11  header.name at 0x8: moved from 0x2
        2 in 2 changed offsets, 9 in shifted data (2 records)

The files differ only in harmless ways.
```

`normalize` writes new copies of both in a standard arrangement, and `cmp` finds no difference in those:

    ./main normalize ../examples/credits.layout first.bin swapped.bin --out a.bin --out b.bin
    cmp a.bin b.bin

## The commands

`stet build` writes the program to tmp/main, which you can install as `unequal`.

    unequal compare LAYOUT FIRST SECOND [--all]
    unequal normalize LAYOUT FIRST SECOND --out NEW_FIRST --out NEW_SECOND

`compare` lists the ten largest causes of each kind, or all of them with `--all`. It shows a value as
text, with `\0` for each zero, if the first 40 bytes to be shown are printable ASCII characters and
zeros, with fewer zeros than characters. Otherwise it shows hex.

`normalize` takes one or more files, with an `--out` for each, and never overwrites an input. It may
refuse a file for which it finds no arrangement that fits. It then refuses all files that mean the
same, and `compare` still works on them.

Bytes that are in no record are *unexplained*, unless the layout's `gaps` line allows them. Files that
have any aren't said to differ only harmlessly, and aren't normalized.

The exit code is 0 for success or only harmless differences, 1 for real changes, 2 for an error, and
3 if no real change was found but the layout leaves some bytes unexplained.

## Larger examples

These are run in tmp too.

### Packages

[package.layout](examples/package.layout) describes a made-up format with a symbol table, code and
strings. A script writes a few builds of one package, and in longer.pkg one source path is longer:

    python3 ../examples/make_packages.py
    ./main compare ../examples/package.layout first.pkg longer.pkg

```text
The files have 12,414 and 12,426 bytes, and differ in 9,366.

Real changes: 9,366 bytes
  9,366  header.table.symbols[name="f3"].body.source.letters at 0xd15: "src/f3.c" -> "/tmp/build/src/f3.c", grew by 11 bytes
           20 directly, 1,199 in 590 changed offsets, 8,147 in shifted data (589 records)

The files have real changes.
```

shuffled.pkg differs from first.pkg in even more bytes, but only harmlessly:

    ./main compare ../examples/package.layout first.pkg shuffled.pkg
    ./main normalize ../examples/package.layout first.pkg shuffled.pkg --out a.pkg --out b.pkg
    cmp a.pkg b.pkg

### ELF objects

[elf.layout](examples/elf.layout) describes 64-bit little-endian objects. Here one source is compiled
under two names:

    printf '#include <stdio.h>\nint main(void) { return puts("hello") < 0; }\n' > hello.c
    cp hello.c hello_again.c
    gcc -c hello.c hello_again.c
    ./main compare ../examples/elf.layout hello.o hello_again.o

```text
The files have 1,376 and 1,384 bytes, and differ in 281.

Real changes: 281 bytes
  278  header.sections.all[11 name=".strtab"].data.content at 0x158: "\0hello.c\0main\0puts\0" -> "\0hello_again.c\0main\0puts\0", grew by 6 bytes
         18 directly, 9 in 6 changed offsets, 251 in shifted data (4 records)
    3  header.sections.all[11 name=".strtab"].size at 0x508: 19 -> 25
    0  header.sections.all[10 name=".symtab"].symbols.all[1 name="hello_again.c"].name at 0xe0: "hello.c" -> "hello_again.c"

The files have real changes.
```

A normalized object still links and runs:

    ./main normalize ../examples/elf.layout hello.o --out normal.o
    gcc normal.o -o hello && ./hello

## Layouts

Each declaration or field takes one line, and `#` starts a comment. Whatever isn't declared harmless is
meaningful. The folder [examples](examples) has the layouts used above, and one for ZIP archives.

| Declaration | Meaning |
|-|-|
| `endian big` | The byte order. The default is `little`. |
| `root NAME at 0` | A record at this offset. There can be several. |
| `root NAME at end - 22` | A 22-byte record that ends the file. |
| `gaps fill 0` | A run of this byte between records is padding. Add `stray 3` to allow any run of up to 3 bytes too, or `stray any`. |
| `numbering NAME from 1 to 999` | Numbers in this range are arbitrary labels, and others are ordinary values. `to` is optional. |
| `record NAME {` … `}` | A kind of record. After the name can come parameters, as in `(count, width)`, then `align 4`, then `pooled`. |

`align` applies where a record is a root or a link's target. An alignment, on a record or as a field,
is at most 16,777,216. A file is refused if its records overlap.

`pooled` says that it doesn't matter whether equal records are shared or stored twice, as in a string
pool. A pooled record holds only numbers, arrays and unpadded text.

| Field | Meaning |
|-|-|
| `a: u32` | A number: `u8` to `u64`, or `i8` to `i64`. |
| `a: u32 = 0xcafe` | A number that has to have this value. |
| `a: u32 file_size` | The size of the whole file. |
| `a: bytes[N]`, `a: u16[N]` | An array, compared as one value. |
| `a: text` | Bytes up to a zero byte. |
| `a: text[16]` | 16 bytes, of which those after the first zero are padding. |
| `pad 2`, `align 4` | Padding: 2 bytes, or up to a multiple of 4 from the start of the record or entry. |
| `a: u32 -> NAME(N)` | A link to a record, with its arguments if it has parameters. Add `from field` or `from record` if it's relative to itself or to the record or entry that it's in, and then `null 0` if a value means "none", and then `fixed` to keep the record in place. |
| `a: u32 name in PATH` | An offset into a string table, as described under Names. |
| `a: NAME` | A record inside this one. |
| `a: NAME[N]` | A list of records, matched by position. |
| `a: NAME[N bytes]` | A list with as many entries as fill exactly N bytes. It's otherwise like any list. |
| `a: NAME[N] unordered by KEY, KEY` | A list that's matched by key. A key is a field (which may be a name), or a path through nested records, links and references, such as `name.letters`. |
| `a: NAME[N] shown by KEY, KEY` | A list that's still matched by position, and whose paths show keys too, as in `all[14 name=".text"]`. The keys may repeat. |
| `a: u32 defines NUMBERING` | This record's label. After a list, `defines` labels its entries by their positions. |
| `a: u32 refers NUMBERING` | The label of some record. |

`N` is a number, a parameter or an earlier plain number field. A link's arguments may also be plain
number fields that come later in its record. A field that ends with `if kind = 1, 2` is there only if
the earlier field or parameter `kind` has one of those values. With `if kind != 0, 8`, it's there
only if `kind` has none of them. A layout is refused if one of those values doesn't fit the type of
the field that's tested. Conditions on parameters aren't checked, since a parameter has no type.

### Names

A name is an offset into a table, which is a `bytes[N]` field. It stands for the text from there to
the next zero byte, and names may overlap freely. PATH starts at a root, goes through nested records,
links and ordered lists, and ends at the table, as in `header.sections.all[strings].data.content`. A
position counts from 0, and may be whatever a link's argument may be. A file is refused if a name
leads to no table, or to no text that ends inside it.

- Names are compared, shown and used as keys by their text. A changed text is a real change, even if
  the offset is the same. The table is an ordinary meaningful value too.
- If only a name's offset changed, and the second file's table is part of a real change, it's one of
  that change's changed offsets. Otherwise it's harmless: "equal names are shared differently".
- `normalize` keeps each table's bytes, and gives each name the lowest offset in its table that stands
  for the same text.

### Fixed records

Some records have to stay where they are, as a linked program's sections do. Put `fixed` on a link to
them, after any `from` and `null`, and before any `if`:

    data: u64 -> data(size) null 0 fixed if kind != 8

- A record is fixed if at least one `fixed` link leads to it. A null link fixes nothing.
- `normalize` writes a fixed record at the offset that it had, even if it's empty. What's inside is
  normalized as usual, and its own links fix nothing unless they say `fixed`.
- The other records keep their usual order. They start after the last fixed record, and after the
  roots that have an offset of their own. The room that's left holds the fill byte.
- If a link or the file's size wouldn't fit that way, `normalize` searches around the fixed records,
  and may refuse the file. If the root at the end is fixed, the others have to fit before it.
- So a fixed record's offset is meaningful. If it differs, `compare` lists a real change, such as
  `r.b at 0x5: moved from 0x4, but is fixed`.
- The layout needs a `gaps` line, and a `fixed` link can't lead to a pooled record.

## How the report is worked out

### Which record is which

A record of the first file is taken to be the one that the same link leads to in the second. If links
disagree about that, those that fit the files best decide, and the others are listed as changed.

- A record is expected to be the one with the same values, apart from its links, names and labels. If
  each file has the same number of those, they pair off in file order. Failing that, it's expected in
  the same place beside its neighbors.
- A link gives way if it goes against those values, or else against the other links to its records, or
  else against that place. In a tie, the link that's reached first decides.
- Equal pooled records are simply taken to be the ones that are expected, and a link that uses another
  copy counts under "shared differently".

### Which cause gets a byte

Where two causes both shift a byte, any choice is a convention. This one puts real changes first, so
in gapped.pkg, which adds a small gap to longer.pkg, the path still gets all that it shifted.

- Add up how far the real changes before a byte have shifted it, with the alignment gaps that count
  under them. If that isn't zero, the byte counts under the nearest of those changes that still has
  an effect, even if a harmless or unexplained cause is nearer. "Before" is in the second file.
- If it's zero, because they cancel out or alignment took them up, the nearest cause gets the byte.
- The same goes for a changed link, a file size, bytes past the end of the shorter file, a gap that
  only aligns a record, and the numbers of shifted records and changed offsets. For a relative link,
  only what changed between its ends is weighed.
- A harmless or unexplained cause keeps its own bytes. A record or entry that itself moved stays
  under its move, as do the links that changed because it moved. Those that it merely passed follow
  the rules above.
- A fixed record's move is a real change. If real changes before the record have shifted it, they get
  its bytes. Otherwise the move does, along with a resized gap just before it. A changed link to that
  record always counts under a real change.
- A real change, or a resized gap that's a cause of its own, is listed even if it gets no bytes.

## Known limits

**The report can mislead you in these cases,** though its verdict and the exit code are right.

- A key in a path is cut at 40 bytes, even with `--all`, so two entries can have the same path. If
  those bytes aren't ASCII, it's shown in hex, and cut at 20.
- A zero byte and the two characters `\0` look alike.
- A text that comes to fill its `text[N]` is said to have grown by one byte too few.
- One entry inserted into an ordered list makes those after it look changed.
- A growth that a gap took up can still get a later fixed record's bytes.
- If a record is empty and inside another in one file, but has bytes in the other file, what those
  bytes shift can count under a gap that isn't there.
- Links that no other link contradicts are believed. So if two links swap their targets, or a record's
  only link is pointed at a record that nothing else leads to, the report has a move and any changed
  values, and the links' bytes count under the move.
- If links disagree, and records with equal values have also come, gone or passed each other, one may
  be taken for another. Then the wrong links are listed, and a changed link's bytes may count under a
  move or a gap.

**Some sound files are refused, or left unexplained.**

- `normalize` can refuse a file that has room. That can happen around fixed records, with a narrow
  reference into a long unordered list, or when many records are tied together by narrow links.
- A link past the end of the file is refused even if its record is empty, as a linked program's .bss
  can be.
- elf.layout refuses linked programs and libraries, whose offsets matter. It leaves an object with
  65,280 sections or more unexplained, since that keeps their count somewhere else.

**`normalize` saves its outputs one at a time, as plain files.**

- It can exit with 2 after saving earlier outputs, as when a later one's folder is missing.
- Its outputs aren't executable, unless they replace files that were.

**The command trusts the layout.**

- An offset or a checksum that's declared as a plain number is compared as one, and `normalize` won't
  update it.
- Many different huge alignments can make a normalized file very large, and nothing limits its size.
- Apart from the limit on alignments, nothing bounds what a hostile layout can cost, as with very deep
  nesting.

**Everything is held in memory.**

- Two 27 MB files of 1.2 million small records each took about 5 s to compare, or 11 s if every record
  had moved. Such files need about 55 bytes of memory for each byte of one file. It goes by the number
  of fields and records, so a file of 3-byte records needs about 170.
- Two 96 MB ELF objects, with a million symbols and 40 MB of names each, took 30 s and 3.8 GB.

## What's proved

Both commands work from a file's *content*, which is meant to be all that's left once the harmless
choices are taken out. The proofs are about runs that finish, and take the parsed layout as given.

- **Reading loses no byte.** Each byte of a record is in one of its fields, and a field is taken for
  padding, an offset, a name or a label only if it's declared as one. A number takes its declared
  size, a text isn't cut short, and sorting a list keeps every entry. Bytes outside the records pass
  as padding only if the `gaps` line allows them, and `normalize` drops no others.
- **The content keeps every value.** It has each record that was read, with its kind, its values byte
  for byte, and its offset if it's fixed.
- **A changed value isn't dismissed.** Two files pass as harmless exactly if they're identical, or
  their contents are equal and no byte is unexplained. If no real change is reported, each record of
  either file has a *twin* somewhere in the other: one with the same kind, values and fixed offset.
- **`normalize` refuses a file that it could read for only two reasons.** Either bytes are unexplained,
  or a link, a name, a label or the file's size doesn't fit its field in the usual placement, and the
  search finds none that works. If it accepts a file, it accepts any fully explained one with the
  same content.
- **The causes' byte counts add up** to the number of positions at which the files differ.
- **A number reads back as it was written,** and a link that's encoded for an offset leads there.
- **A condition on a field is parsed only if its values fit that field.** That all the values which
  fit are allowed is only tested.
- **Your inputs aren't overwritten.** `compare` can't write to a file. `normalize` saves only to a path
  that the system has said is neither the layout nor an input, though another program could still
  rename files after it has asked. Each output gets the result for its own file.

These rules, and those in the next section, share three gaps. Each is only tested:

- **That harmless differences leave the content the same.** So it isn't proved that files which differ
  only in padding, order or numbering pass as harmless, or normalize to identical bytes.
- **That the content has the right links, references and names.** Twins are compared without them. So
  it isn't proved that `compare` notices a name with another text, a link that leads elsewhere, or
  two records that swapped their values, or that `normalize` never makes such a change.
- **That records are found where the layout says.** That covers where each starts, which kind a linked
  record or a list entry is, whether it's fixed, which conditions hold, the lengths of fields that
  vary in size, and which files are refused as not fitting.

## What's checked on every run

If one of these checks fails, the command stops. What's called proved here rests on the check.

- Every record that was read is reached from a root. The proof that the content keeps every value
  needs that.
- `normalize` reads its result back before saving it, and checks that the content is the same. So it's
  proved that:
  - The file's records and the result's are twins, so no value is lost and no fixed record moves.
  - Two results are identical exactly when the files' contents are equal.
  - Normalizing a result again is never refused, and changes nothing.
- The texts in string tables are compared by their ranks in sorted order, and both commands check
  those ranks. So it's proved that two offsets have the same rank exactly when they stand for the same
  text, and that the copy chosen in a table is the first with that rank. Finding each name's table,
  and using the right rank and copy for it, are only tested.
- `compare` checks that its list of real changes agrees with the verdict, which separate code works
  out, and that every differing byte has a cause.

## What's only tested

Besides the three gaps above, these are only tested: the rest of parsing layouts, the order of keys,
how often the search finds a placement, that names always fit, pairing, which cause gets a byte, the
report, and the code that hands files to the proved functions and passes their answers on. So is the
rule that no file crashes or hangs the command, or demands memory out of proportion to its size.

- A separate reader for any layout shares no code with the program. It judges which files fit, each
  verdict, each normalized file and each refusal, on random files under awkward and randomly drawn
  layouts. It also judges the normalizing of all files of up to 6 small bytes under 72 layouts, and of
  up to 5 under 48 more that try fixed links and empty records.
- A separate writer makes random harmless and real changes. Others write files that `normalize` must
  accept: up to 6 records with narrow links, up to 30 that only a root links to, and ids in fields of
  mixed sizes.
- Names are moved among the copies of their texts in random string tables, and every short string's
  suffixes are checked against a plain sort.
- In random pairs of builds with no gaps, a cause may be blamed only for the records and links that it
  can have affected.
- In random pairs with gaps, moves and alignment, a plain model of "Which cause gets a byte" says what
  gets the shifted data and the changed offsets.
- In random pairs where a link changes, links switch among pooled copies, or records grow from
  nothing, the report has to list just what the writer changed.
- Alignments are tried at and next to each power of two up to 2^66.
- Python writes ZIP archives, and reads them back once they're normalized.
- C and C++ objects from gcc, with and without debugging data, have to link to the same program once
  they're normalized. A linked program with fixed sections has to run.
- The built program is run on files of 600,000 records. It's measured on files that are made to cost
  quadratic time or memory, and on 10,000 files in one command.

`stet prove --thorough` checks the proofs, and `stet test --thorough --scripts` runs all the tests.
