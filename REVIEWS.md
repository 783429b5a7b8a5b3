# Reviews

## 2027-01-08, at 288f068

Two small bugs, both in which cause gets a link to an empty record. I saw no wrong verdict, lost
data, panic or hang.

### What I tried
- About 150,000 drawn pairs under drawn layouts, from a writer of my own, compared both ways and
  normalized. They had fixed, empty, pooled and shared records, names and relative links. Every
  verdict and byte total was right, and two results were equal exactly when they should be.
- 2,357 objects from libc, libstdc++ and libasan, one from rustc, and gcc's under eight sets of flags,
  which were linked by bfd and gold once normalized. Also 15 linked programs with fixed sections.
- ZIP archives that were nested, doubled or cut short, and two of 300 MB with 65,000 entries (5 s).
  Objects with 64,000 sections (under 1 s).
- Piped inputs, a full standard output, and outputs that are a folder, a pipe or a link to an input.

### Bugs
In these layouts, `;` stands for a new line. Files are in hex.

**1. Empty records that a real change shifted are reported as moved, under Placement.**

    root r at 0; record r {; n: u8; m: u8; a: u8 -> d(n); b: u8 -> d(m); }
    record d(n) {; v: bytes[n]; }

    first:  00 00 04 04
    second: 00 02 06 04 68 69

`b` grew from nothing to 2 bytes, and pushed the empty `a` along by 2. Neither passed the other. So by
README.md's "Which cause gets a byte", all 4 differing bytes are real, including the link to `a`.
`compare` says so if the files are swapped, or if it's `a` that grows. Here it counts 3, and adds:

    Placement: 1 byte
      1  r.a at 0x6: moved from 0x4

With 100 such records stored last to first, of which one grows by 300 bytes, it lists 99 false moves,
and puts 198 of the 500 bytes under Placement. With the files swapped, it lists none.

**2. An empty record is said to have moved to the offset that it already had.**

    root r at 0; record r {; t: text; u: u8; e: u8 -> e from field; v: u8; }; record e {; }

    first:  61 62 00 75 01 78
    second: 61 00 75 02 78

`e` is at 0x5 in both files. Its relative link changed only because `t` shrank, so all 5 bytes belong
to that real change. NOTES.md takes an empty record inside another to have moved when its offset
changes, and this one's didn't. `compare` counts 4, and adds this, even if the link is `fixed`:

    Placement: 1 byte
      1  r.e at 0x5: moved from 0x5

### For the owner to decide
These follow the written rules, or the rules don't say, but each could hurt a user.

- **A growth that a gap took up still gets a later fixed record's bytes.** The layout is `gaps fill 0`
  and a root with three links `u8 -> s fixed`, each to a `text`. The files are `03 08 0a` and
  `"a\0\0\0\0b\0cdefghijk\0"`, against `03 08 0e` and `"aa\0\0\0b\0\0\0\0\0cdefghijk\0"`. The second
  text didn't shift, yet the first one's growth gets 12 bytes, Padding gets 4, and the third one's move
  gets 0. Without the growth, the move gets all 15. Linked programs have many such gaps.
- **Some linked programs can't be read under test/elf.py's loosened layout.** With
  `static char z[99] __attribute__((aligned(65536)))`, ld puts .bss's offset past the end of the file,
  and the program is refused: `nothing at 0x3d48 points outside the file`.
- **The search refuses files with plenty of room.** The root has `a: u16 -> a` and
  `f: u16 -> f fixed`. `a` has `u8 -> b from field`, and `b` has `u8 -> f from field`. With those
  three at 1,000, 1,001 and 1,002, `normalize` says `b.to can't hold -2`. It also refused 2 of 10 drawn
  64 KB images with `u16` links, two fixed records, 30 others and 500 bytes free, and all 10 with none
  free. Neither message mentions a fixed record.
- **Two different things can be shown alike.** The bytes `61 62 00 63` against `61 62 5c 30 63` show as
  `"ab\0c" -> "ab\0c"`. With two links to one-byte records, `02 02 07` against `03 02 07 07` gives
  `leads to the s 7 at 0x2, not the s 7 at 0x2`, and doesn't say that the sharing changed.
- **`normalize` can exit with 2 after saving its first output,** as with `--out k --out ./k`, or a
  second output in a missing folder.
