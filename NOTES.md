# Notes

## Open questions
- **Are bytes that no link reaches padding?** The spec doesn't say. They could be data that the
  layout forgot, so they're padding only as far as the layout's `gaps` line allows. Others are
  *unexplained*: the files aren't called equivalent, and they aren't normalized.
- **What if two unordered entries have the same key?** They can't be matched or put in a standard
  order, so the file is refused, and the layout needs a longer key.
- **Is it harmless if one file shares a record and the other has two copies?** Only if the layout
  says that the record is `pooled`. Otherwise it's a real change.

## Rules that must always hold
1. A changed meaningful value is never dismissed as padding or placement.
2. Files that differ only in the declared harmless ways normalize to identical bytes.
3. Normalizing a file a second time changes nothing.
4. Normalizing never changes what a file means: each link still leads to the same record.
5. Every differing byte is counted under exactly one cause.
6. A damaged file is refused with a reason. It never crashes or hangs the command.
7. My input files are never overwritten.
