# Notes

## Open questions
- Should this fault be mended? It goes against rule 6, but the program already had it, and mending it
  changes reports, which the tidying wasn't to do. If a record is empty and inside another in one
  file, its bytes in the other are traced as a gap. Take a root with `n: u8`, `a: u8 -> d(n)` and
  `b: u8 -> s`, where `d` holds `bytes[n]` and `s` a `text`. With `00 01 03 "hello\0"` against
  `02 03 05 "xyhello\0"`, the shifted "hello" counts under Padding, and not under the growth of `a`.

## Rules that must always hold
1. What a file means is never lost. A changed meaningful value, including a name's text, is never
   dismissed as padding or placement. Normalizing keeps every value and every name's text, and each
   link still leads to the same record.
2. Files that differ only in the declared harmless ways, including which copy of a name they use,
   normalize to identical bytes. `normalize` may refuse a file for which it finds no arrangement that
   fits, but then it refuses all that mean the same.
3. Normalizing a file a second time changes nothing.
4. `normalize` never moves a fixed record.
5. Every differing byte is counted under exactly one cause.
6. An unchanged value that real changes have shifted, and that didn't itself move, is never counted
   under padding or placement, unless those changes add up to nothing.
7. No file crashes or hangs either command, however many of its names overlap in one long text, and
   no alignment that a layout can declare crashes one. A damaged file is refused with a reason. Under
   any one layout, the memory that a file needs is in proportion to its size.
8. My input files are never overwritten.

## Other rules

### Layouts
- A later field that's a link's argument, or a position in a name's path, has to be always there, as
  an earlier one has.
- A name's path starts with the name of a root's record. A layout is refused if two roots have that
  name, if the path goes through a reference, or if it ends at `u8[N]` and not `bytes[N]`.
- `shown by` takes the same keys as `unordered by`.

### Reading a file
- A file is refused if a record isn't aligned, a label is undefined or defined twice, a list entry has
  no bytes, or two entries of an unordered list have equal keys.
- An empty record needn't be aligned, and is never shared, so a plain link to one is rewritten even if
  a `fixed` link leads to the same offset.
- An entry that crosses the end of a list sized in bytes is refused with "ends inside an entry", even
  if it would run past the end of the file too. If the list itself does, that's the reason given.
- If a file is refused before its links and names have all been followed, the message shows entries
  by their positions alone.

### What changed, and what moved
- It's a real change if one file shares a record that isn't pooled, and the other has two copies.
- A link that's pointed at another shared record is one real change, or Placement if that's an equal
  pooled record, and it moves nothing.
- An entry whose key changed is reported as one removed and one added.
- `compare` lists a fixed record's new offset as a real change only if it's fixed in both files.
- When the order changes, records that kept their offsets are taken to have stayed. Of the others,
  those said to have moved are the ones with the fewest bytes in all.
- Empty records at one offset have no order, so none of them has passed another, in either file.
- An empty record that's inside another, in either file, was only shifted if it went as far as the
  start or the end of a field that it's in or next to. Otherwise it moved, if its offset changed.

### Counting bytes
- Bytes are compared by position, as `cmp` does. Those past the end of the shorter file all differ.
- A byte that lies in a real change in either file is counted under that change.
- A real change inside a record or entry that moved gets the bytes that it shifts there. If the record
  moved ahead of others, the change comes before them too, and so gets their bytes.
- Data after a record sees the changes inside it as one, under the last that still has an effect. If
  they cancel out, it sees none.
- An alignment gap between a relative link's ends is weighed under its cause, wherever that is.
- A name's harmlessly changed offset counts under "equal names are shared differently", even if a real
  change has also shifted it. It isn't an unchanged value under rule 6.

### The report
- A harmless cause other than a resized gap is listed only if it gets some bytes.
- Long paths and values are cut short.
- Offsets in the report are in the second file, except for what was removed, where a record moved
  from, and where a link used to lead.
- An empty value is shown as `""`.

### Normalizing
- In the standard arrangement, entries are sorted by key, labels count up from the start of their
  range, equal pooled records are merged, inner padding is zero, and gaps hold the fill byte. Records
  follow those that link to them, or precede them if a root ends the file.
- Names sort as texts do, by their bytes.
- The records that aren't fixed start after the last fixed one even if that's empty.
- If a link or the file's size wouldn't fit its field in that arrangement, `normalize` searches for
  another order of the records, with gaps if the layout allows them. A link to an empty record always
  fits, unless it's `fixed`.
- If an id's new number wouldn't fit a field that holds it, the ids in the narrowest fields are
  numbered first, each with the lowest free number that fits. So ids always fit.
- `normalize` refuses a file if an entry's new position doesn't fit a reference to it, or if the
  search finds nothing. The search puts each record as early as it can. Beyond about seven records it
  tries only orders near the usual one, and then near one that has narrow links' targets closest, so
  it can miss a way to fit narrow links. Even with fewer, it can miss one in which a record has to
  start late to reach past a root or a fixed record.
- `normalize` writes nothing unless all the files can be normalized, and saves each one whole. Its
  time is in proportion to the number of files. It refuses two names for one output.
