# unequal

Explains why two builds of a binary file differ. You describe the format's records and the offsets
that link them. It pairs the two files' records, separates real changes from stray padding,
placement order and unstable numbering, and counts each differing byte under its cause.

    unequal compare LAYOUT FIRST SECOND [--all]
    unequal normalize LAYOUT FIRST SECOND --out NEW_FIRST --out NEW_SECOND

`normalize` rewrites one or more files in a standard arrangement. The exit code is 0 for success or
only harmless differences, 1 for real changes, 2 for an error, and 3 if no real change was found but
the layout leaves some bytes unexplained.

## Try it

`stet build` writes the program to tmp/main.

    cd tmp
    python3 ../examples/make_packages.py
    ./main compare ../examples/package.layout first.pkg longer.pkg

```text
The files have 12,414 and 12,426 bytes, and differ in 9,366.

Real changes: 9,366 bytes
  9,366  header.table.symbols[name="f3"].body.source.letters at 0xd15: "src/f3.c" -> "/tmp/build/src/f3.c", grew by 11 bytes
           20 directly, 1,199 in 590 changed offsets, 8,147 in shifted data (589 records)

The files have real changes.
```

shuffled.pkg differs from first.pkg in even more bytes, but only harmlessly:

    ./main compare ../examples/package.layout first.pkg shuffled.pkg
    ./main normalize ../examples/package.layout first.pkg shuffled.pkg --out a.pkg --out b.pkg
    cmp a.pkg b.pkg

## Layouts

See [package.layout](examples/package.layout) and [zip.layout](examples/zip.layout). Each
declaration or field takes one line, and `#` starts a comment. Whatever isn't declared harmless is
meaningful.

| Declaration | Meaning |
|-|-|
| `endian big` | The byte order. The default is `little`. |
| `root NAME at 0` | A record at a fixed offset. There can be several. |
| `root NAME at end - 22` | A 22-byte record that ends the file. |
| `gaps fill 0` | A run of this byte between records is padding. Add `stray 3` to allow any run of up to 3 bytes too, or `stray any`. |
| `numbering NAME from 1 to 999` | Numbers in this range are arbitrary labels, and others are ordinary values. `to` is optional. |
| `record NAME {` … `}` | A kind of record. After the name can come parameters, as in `(count, width)`, then `align 4`, then `pooled`. |

`align` applies where a record is a root or a link's target. `pooled` says that it doesn't matter
whether equal records are shared or stored twice, as in a string pool. A pooled record holds only
numbers, arrays and unpadded text.

| Field | Meaning |
|-|-|
| `a: u32` | A number: `u8` to `u64`, or `i8` to `i64`. |
| `a: u32 = 0xcafe` | A number that has to have this value. |
| `a: u32 file_size` | The size of the whole file. |
| `a: bytes[N]`, `a: u16[N]` | An array, compared as one value. |
| `a: text` | Bytes up to a zero byte. |
| `a: text[16]` | 16 bytes, of which those after the first zero are padding. |
| `pad 2`, `align 4` | Padding: 2 bytes, or up to a multiple of 4 from the start of the record or entry. |
| `a: u32 -> NAME(N)` | A link to a record, with its arguments if it has parameters. Add `from field` or `from record` if it's relative to itself or to the record or entry that it's in, and then `null 0` if a value means "none". |
| `a: NAME` | A record inside this one. |
| `a: NAME[N]` | A list of records, matched by position. |
| `a: NAME[N] unordered by KEY, KEY` | A list that's matched by key. A key is a field, or a path through nested records, links and references, such as `name.letters`. |
| `a: u32 defines NUMBERING` | This record's label. After a list, `defines` labels its entries by their positions. |
| `a: u32 refers NUMBERING` | The label of some record. |

`N` is a number, a parameter or an earlier plain number field. A field that ends with
`if kind = 1, 2` is there only if the earlier field or parameter `kind` has one of those values.

The command trusts the layout. An offset or a checksum that's declared as a plain number is compared
as one, and `normalize` won't update it. Records can't overlap, so string tables that share suffixes
aren't supported.

Everything is held in memory. Two 27 MB files of 1.2 million small records each took about 5 s to
compare, or 11 s if every record had moved. Such files need about 50 bytes of memory for each byte
of one file.

## What's proved

- The byte counts of all causes add up to the number of positions at which the files differ. Which
  cause gets a byte, and the listing of the counts, are only tested.
- A number reads back as it was written. A rewritten link leads to the offset that was asked for,
  and is refused only if no value could lead there.
- A gap that's longer than the `stray` limit counts as padding only if it's all fill bytes. With no
  `gaps` line, none does.
- Two files pass as harmless only if they're identical, or their extracted contents are equal and no
  byte is unexplained. Extracting the content, which is every meaningful value and where each link
  leads, is only tested.
- `compare` can't write to a file.

## What's checked on every run

- `normalize` reads its result back before saving it, and stops if the content has changed. Given
  that check, it's proved that two results are identical exactly when the contents are equal, and
  that normalizing a result again can't give other bytes.
- `compare` stops if its list of real changes disagrees with the verdict, which separate code works
  out, or if a differing byte has no cause.

## What's only tested

Parsing layouts, reading files, pairing, tracing shifts, the report, and not overwriting inputs. The
tests use a separate writer and reader that make random harmless and real changes, random files under
awkward layouts, ZIP archives that Python writes and reads back, and files of 600,000 records.
