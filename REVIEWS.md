# Reviews

## 2027-01-08, at 288f068

Two small bugs, both in which cause gets a link to an empty record. I saw no wrong verdict, lost
data, panic or hang.

### What I tried
- About 150,000 drawn pairs under drawn layouts, from a writer of my own, compared both ways and
  normalized. They had fixed, empty, pooled and shared records, names and relative links. Every
  verdict and byte total was right, and two results were equal exactly when they should be.
- 2,357 objects from libc, libstdc++ and libasan, one from rustc, and gcc's under eight sets of flags,
  which were linked by bfd and gold once normalized. Also 15 linked programs with fixed sections.
- ZIP archives that were nested, doubled or cut short, and two of 300 MB with 65,000 entries (5 s).
  Objects with 64,000 sections (under 1 s).
- Piped inputs, a full standard output, and outputs that are a folder, a pipe or a link to an input.

### Bugs
In these layouts, `;` stands for a new line. Files are in hex.

**1. Empty records that a real change shifted are reported as moved, under Placement.**

    root r at 0; record r {; n: u8; m: u8; a: u8 -> d(n); b: u8 -> d(m); }
    record d(n) {; v: bytes[n]; }

    first:  00 00 04 04
    second: 00 02 06 04 68 69

`b` grew from nothing to 2 bytes, and pushed the empty `a` along by 2. Neither passed the other. So by
README.md's "Which cause gets a byte", all 4 differing bytes are real, including the link to `a`.
`compare` says so if the files are swapped, or if it's `a` that grows. Here it counts 3, and adds:

    Placement: 1 byte
      1  r.a at 0x6: moved from 0x4

With 100 such records stored last to first, of which one grows by 300 bytes, it lists 99 false moves,
and puts 198 of the 500 bytes under Placement. With the files swapped, it lists none.

**2. An empty record is said to have moved to the offset that it already had.**

    root r at 0; record r {; t: text; u: u8; e: u8 -> e from field; v: u8; }; record e {; }

    first:  61 62 00 75 01 78
    second: 61 00 75 02 78

`e` is at 0x5 in both files. Its relative link changed only because `t` shrank, so all 5 bytes belong
to that real change. NOTES.md takes an empty record inside another to have moved when its offset
changes, and this one's didn't. `compare` counts 4, and adds this, even if the link is `fixed`:

    Placement: 1 byte
      1  r.e at 0x5: moved from 0x5

### For the owner to decide
These follow the written rules, or the rules don't say, but each could hurt a user.

- **A growth that a gap took up still gets a later fixed record's bytes.** The layout is `gaps fill 0`
  and a root with three links `u8 -> s fixed`, each to a `text`. The files are `03 08 0a` and
  `"a\0\0\0\0b\0cdefghijk\0"`, against `03 08 0e` and `"aa\0\0\0b\0\0\0\0\0cdefghijk\0"`. The second
  text didn't shift, yet the first one's growth gets 12 bytes, Padding gets 4, and the third one's move
  gets 0. Without the growth, the move gets all 15. Linked programs have many such gaps.
- **Some linked programs can't be read under test/elf.py's loosened layout.** With
  `static char z[99] __attribute__((aligned(65536)))`, ld puts .bss's offset past the end of the file,
  and the program is refused: `nothing at 0x3d48 points outside the file`.
- **The search refuses files with plenty of room.** The root has `a: u16 -> a` and
  `f: u16 -> f fixed`. `a` has `u8 -> b from field`, and `b` has `u8 -> f from field`. With those
  three at 1,000, 1,001 and 1,002, `normalize` says `b.to can't hold -2`. It also refused 2 of 10 drawn
  64 KB images with `u16` links, two fixed records, 30 others and 500 bytes free, and all 10 with none
  free. Neither message mentions a fixed record.
- **Two different things can be shown alike.** The bytes `61 62 00 63` against `61 62 5c 30 63` show as
  `"ab\0c" -> "ab\0c"`. With two links to one-byte records, `02 02 07` against `03 02 07 07` gives
  `leads to the s 7 at 0x2, not the s 7 at 0x2`, and doesn't say that the sharing changed.
- **`normalize` can exit with 2 after saving its first output,** as with `--out k --out ./k`, or a
  second output in a missing folder.

## 2027-01-08, at 5041a25

A second look, where the first didn't. Four bugs: three in the report, and one in speed. I saw no
wrong verdict, lost data or panic.

### What I tried
- About 200,000 drawn pairs from a writer of my own, compared both ways and normalized. They had ids
  of mixed sizes and signs, lists numbered by position, keys through links and references, conditions,
  stray gaps, both byte orders and a root at each end. Every verdict on an undamaged pair was right.
  A quarter were damaged, and there the two commands agreed with each other.
- Single changes to links among shared and pooled records, and to texts of a fixed size.
- About 49,000 mangled layouts, some with extreme numbers, of which most were refused. Also layouts
  with a byte-order mark, tabs and CRLF.
- A shuffled ring of a million records, and a million labels that differ only in their high bits
  (under 15 s each). Up to 10,000 files in one command.
- Objects from `ld -r`, `objcopy`, `strip` and split DWARF. A JAR, and ZIP64, streamed and encrypted
  archives, which are refused. A hard link to an input as the output, and a file name that isn't UTF-8.

### Bugs
Bugs 1 and 2 use this layout, in which `;` stands for a new line. Files are in hex, and then text.

    root r at 0; record r {; a: u8 -> s; b: u8 -> s; c: u8 -> s; d: u8 -> s; t: text; }
    record s {; t: text; }

**1. A link that's pointed at another shared record is counted as Placement, and links that didn't
change are listed as the real changes.**

    first:  06 06 10 0c "p\0hello\0mid\0world\0"
    second: 10 06 10 0c "p\0hello\0mid\0world\0"

One byte differs: `a` now leads to "world". That's a real change, so by rule 1 its byte can't go under
Placement. No record moved, and `b` and `c` are as they were. NOTES.md allows a false move for two
links that swap, but only one changed here. `compare` exits with 1, but says, in either direction:

    Real changes: 0 bytes
      0  r.a.t at 0x10: "hello" -> "world"
      0  r.b at 0x1: leads to the s "hello" at 0x6, not the s "hello" at 0x6
      0  r.c at 0x2: leads to the s "world" at 0x10, not the s "world" at 0x10

    Placement: 1 byte
      1  r.a at 0x10: moved from 0x6

The same change to `b` (`06 10 10 0c`) is rightly reported as one real change of 1 byte.

**2. If a link switches to another copy of a pooled record, data that a real change shifted is counted
as Placement.** Here the record is `record s pooled`.

    first:  06 06 10 0c "p\0hello\0mid\0hello\0"
    second: 11 07 11 0d "pq\0hello\0mid\0hello\0"

`t` grew by a byte, and pushed all three records along, in the same order. `a` now uses the second
"hello". By rule 8, 19 of the 20 bytes belong to `t`, and only the link `a` is Placement. `compare`
says just that if it's `b` that switches (`07 11 11 0d`). Here it gives `t` 8, and adds:

    Placement: 12 bytes
       7  equal s records are shared differently
       5  r.d at 0xd: moved from 0xc

With 1,000 strings of 30 letters, each stored twice and switched like that, Placement gets 31,139 of
62,545 bytes. It gets 2,273 when the other link of each switches.

**3. `normalize` takes minutes on many small files.** I gave it the objects in libc.a, copied as often
as needed, with elf.layout and one `--out` each. One command should take no longer than several that
do the same work, but its time goes with the square of the number of files:

| Files | In one command | Ten to a command |
|-|-|-|
| 2,070 | 10 s | 1 s |
| 5,000 | 67 s | 3 s |
| 10,000 | 242 s | 8 s |

**4. A text that fills its field is said to have grown by one byte too few.**

    root r at 0; record r {; t: text[4]; }

`"a\0\0\0"` against `"abcd"` gives `"a" -> "abcd", grew by 2 bytes`. The text grew by 3 and the field
by 0, so 2 is neither. `"a"` to `"abc"` also "grew by 2 bytes", and `"abc"` to `"abcd"` shows no growth.

### For the owner to decide
- **A condition that can never hold is accepted, and can hide a changed value.** With
  `gaps fill 0 stray 3` and a root of `k: i8; a: u8 if k = 0xff`, `k` reads as -1, so `a` is never
  there. `ff 01` against `ff 02` then "differ only in harmless ways". The same slip in a constant,
  `k: i8 = 0xff`, is refused with "255 doesn't fit in i8".
- **A path may not say which file in an archive changed,** even with `--all`. A.class and B.class in
  org/apache/commons/collections4/iterators/ are both shown as
  `name="org/apache/commons/collections4/iterator…"`, and docs/résumé.txt is shown in hex.
- **Swapped links get no real bytes.** NOTES.md says that they can be two changed values plus a move.
  With two links to texts, `02 04 "x\0y\0"` against `04 02 "x\0y\0"` has "Real changes: 0 bytes", and
  both bytes under Placement.
- **A narrow reference into a long unordered list gets the file refused,** as NOTES.md says. With 300
  entries stored last to first, and a `u8` that refers to the first, `normalize` says
  `r.to can't hold 299`, though the file's own order fits.
