# Notes

## Open questions
- **Are bytes that no link reaches padding?** The spec doesn't say. They could be data that the
  layout forgot, so they're padding only as far as the layout's `gaps` line allows. Others are
  *unexplained*: the files aren't called equivalent, and they aren't normalized.
- **What if two unordered entries have the same key?** They can't be matched or put in a standard
  order, so the file is refused, and the layout needs a longer key.
- **Is it harmless if one file shares a record and the other has two copies?** Only if the layout
  says that the record is `pooled`. Otherwise it's a real change.
- **Must every file that fits its layout have a normal form?** Not all can: sorting entries or merging
  pooled records can leave a narrow link, or a reference by position, with no value that fits.
  `normalize` refuses such a file, and all that mean the same. `compare` still works on them. It also
  refuses some that could fit, if many records are tied together by narrow links: about 9 in 10 drawn
  files of 20 records with tangled 8-bit links. A complete search could take exponential time.
- **Which of several causes gets a shifted byte?** The nearest before it, however small its share of
  the shift. So a move that only changed an alignment gap can take the count from an earlier real
  change, which is still listed. The alternatives are the largest share, or real changes first.
- **Can a layout come from someone you don't trust?** It's taken to be your own, and has no limits.
  An alignment of 2^40 or more can make `normalize` run out of memory or crash on a 2-byte file, and
  records that each nest two others cost exponential memory. Refusing those needs limits from you.

## Rules that must always hold
1. A changed meaningful value is never dismissed as padding or placement.
2. Files that differ only in the declared harmless ways normalize to identical bytes.
3. Normalizing a file a second time changes nothing.
4. Normalizing never changes what a file means: each link still leads to the same record.
5. Every differing byte is counted under exactly one cause.
6. A damaged file is refused with a reason. It never crashes or hangs the command. Under any one
   layout, the memory that a file needs is in proportion to its size.
7. My input files are never overwritten.

## Other rules
- Bytes are compared by position, as `cmp` does. Those past the end of the shorter file all differ.
- A byte that lies in a real change in either file is counted under that change. A real change is
  listed even if it gets no bytes, and a harmless cause only if it gets some.
- A byte that several causes shifted is counted under the nearest one before it that still has an
  effect. A gap that only aligns a record counts under whatever shifted that record.
- A relative link that changed counts under something that moved one of its ends, or changed what
  lies between them.
- When the order changes, records that kept their offsets are taken to have stayed. Of the others,
  those said to have moved are the ones with the fewest bytes in all.
- Two links that swap their targets can be reported as two changed values, plus a move.
- An entry whose key changed is reported as one removed and one added.
- Offsets in the report are in the second file, except for what was removed, where a record moved
  from, and where a link used to lead.
- The report lists the ten largest causes of each kind unless `--all` is given. Long paths and
  values are cut short.
- In the standard arrangement, entries are sorted by key, labels count up from the start of their
  range, equal pooled records are merged, inner padding is zero, and gaps hold the fill byte. Records
  follow those that link to them, or precede them if a root ends the file.
- If a link or the file's size wouldn't fit its field that way, `normalize` searches for another
  order of the records, with gaps if the layout allows them. A link to an empty record always fits.
- If an id's new number wouldn't fit a field that holds it, the ids in the narrowest fields are
  numbered first, each with the lowest free number that fits. So ids always fit.
- `normalize` refuses a file if an entry's new position doesn't fit a reference to it, or if the
  search finds nothing. The search puts each record as early as it can. Beyond about seven records it
  tries only orders near the usual one, and then near one that has narrow links' targets closest, so
  it can miss a way to fit narrow links.
- `normalize` writes nothing unless all the files can be normalized, and saves each one whole.
- A file is refused if records overlap or aren't aligned, a label is undefined or defined twice, or a
  list entry has no bytes. An empty record needn't be aligned, and is never shared.
