# Notes

## Open questions
- Is rule 14 still what you mean? It used to say that layouts without `fixed` keep their reports too.
  Mending the false moves changes some of those, so it now freezes only their normalized files.

## Rules that must always hold
1. A changed meaningful value is never dismissed as padding or placement.
2. Files that differ only in the declared harmless ways normalize to identical bytes. `normalize` may
   refuse a file for which it finds no arrangement that fits, but then it refuses all that mean the
   same.
3. Normalizing a file a second time changes nothing.
4. Normalizing never changes what a file means: each link still leads to the same record.
5. Every differing byte is counted under exactly one cause.
6. A damaged file is refused with a reason. It never crashes or hangs the command. Under any one
   layout, the memory that a file needs is in proportion to its size.
7. My input files are never overwritten.
8. An unchanged value that real changes have shifted, and that didn't itself move, is never counted
   under padding or placement, unless those changes add up to nothing.
9. No alignment that a layout can declare crashes the command.
10. A name whose text changed is never dismissed, and normalizing never changes a name's text.
11. Files that differ only in which copy of a name they use normalize to identical bytes.
12. However many names overlap in one long text, neither command hangs or needs memory out of
    proportion to the file.
13. `normalize` never moves a fixed record.
14. Layouts without `fixed` give the same normalized files as they did before there was such a word,
    and it makes no difference to their reports.

## Other rules
- Bytes that no link reaches are unexplained, unless the `gaps` line allows them. Files that have any
  aren't called equivalent, and aren't normalized.
- A file is refused if two entries of an unordered list have equal keys.
- Sharing is harmless only for pooled records. For any other, it's a real change if one file shares a
  record and the other has two copies.
- A record is fixed if a `fixed` link that isn't null leads to it. Its offset is then meaningful,
  so another offset is a real change. `compare` lists that only if it's fixed in both files.
- A layout with a `fixed` link is refused if it has no `gaps` line, or if the link's target is pooled.
- An alignment is at most 16,777,216. Apart from that, a layout is trusted, and has no limits.
- Bytes are compared by position, as `cmp` does. Those past the end of the shorter file all differ.
- A byte that lies in a real change in either file is counted under that change. Shifted bytes go to
  real changes first, as README.md says. A harmless cause other than a resized gap is listed only if
  it gets some bytes.
- A real change inside a record or entry that moved gets the bytes that it shifts there. If the record
  moved ahead of others, the change comes before them too, and so gets their bytes.
- Data after a record sees the changes inside it as one, under the last that still has an effect. If
  they cancel out, it sees none.
- An alignment gap between a relative link's ends is weighed under its cause, wherever that is.
- Empty records at one offset have no order, so none of them has passed another, in either file.
- An empty record that's inside another, in either file, was only shifted if it went as far as the
  start or the end of a field that it's in or next to. Otherwise it moved, if its offset changed.
- When the order changes, records that kept their offsets are taken to have stayed. Of the others,
  those said to have moved are the ones with the fewest bytes in all.
- A link that's pointed at another shared record is one real change, or Placement if that's an equal
  pooled record, and it moves nothing. README.md says how records are paired when links disagree, and
  what the files can't settle.
- An entry whose key changed is reported as one removed and one added.
- Offsets in the report are in the second file, except for what was removed, where a record moved
  from, and where a link used to lead.
- The report lists the ten largest causes of each kind unless `--all` is given. Long paths and
  values are cut short.
- In the standard arrangement, entries are sorted by key, labels count up from the start of their
  range, equal pooled records are merged, inner padding is zero, and gaps hold the fill byte. Records
  follow those that link to them, or precede them if a root ends the file.
- Fixed records keep their offsets, and the others start after the last of them, even an empty one.
  A fixed root at the end keeps the file's size, so the others have to fit before that root.
- If a link or the file's size wouldn't fit its field that way, `normalize` searches for another
  order of the records, around the fixed ones, with gaps if the layout allows them. A link to an empty
  record always fits, unless it's `fixed`.
- If an id's new number wouldn't fit a field that holds it, the ids in the narrowest fields are
  numbered first, each with the lowest free number that fits. So ids always fit.
- `normalize` refuses a file if an entry's new position doesn't fit a reference to it, or if the
  search finds nothing. The search puts each record as early as it can. Beyond about seven records it
  tries only orders near the usual one, and then near one that has narrow links' targets closest, so
  it can miss a way to fit narrow links. Even with fewer, it can miss one in which a record has to
  start late to reach past a root or a fixed record.
- `normalize` writes nothing unless all the files can be normalized, and saves each one whole. Its
  time is in proportion to the number of files. It refuses two names for one output.
- A file is refused if records overlap or aren't aligned, a label is undefined or defined twice, or a
  list entry has no bytes. An empty record needn't be aligned, and is never shared, so a plain link
  to one is rewritten even if a `fixed` link leads to the same offset.
- A later field that's a link's argument, or a position in a name's path, has to be always there, as
  an earlier one has. Counts, conditions and a nested record's arguments can't use later fields.
- An entry that crosses the end of a list sized in bytes is refused with "ends inside an entry", even
  if it would run past the end of the file too. If the list itself does, that's the reason given.
- A name's path starts with the name of a root's record. A layout is refused if two roots have that
  name, if the path goes through a reference, or if it ends at `u8[N]` and not `bytes[N]`.
- A name's harmlessly changed offset counts under "equal names are shared differently", even if a real
  change has also shifted it. It isn't an unchanged value under rule 8.
- Names sort as texts do, by their bytes.
- `shown by` takes the same keys as `unordered by`. If a file is refused before its links and names
  have all been followed, the message shows only positions.
- An empty value is shown as `""`.
