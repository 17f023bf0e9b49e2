# Notes

## Open questions about the spec
- **What does a snapshot look like?** The spec gives no format, so this program has its own, in text,
  for a machine with 32-bit words and byte addresses.
- **What is a valid link?** The spec doesn't say. Guessing too narrowly would free live objects, so
  it's 0, or the address of any byte of a block in the same snapshot.
- **Is one impossible value enough to make a field data?** The spec says "only when", not "whenever".
  A stale link, or a union whose tag wasn't found, has such values too, so a field whose other
  values look like real links is doubtful.

## Rules that must always hold
1. A field is called data only if one of its values can't be a valid link, and I'm shown that value.
   The same goes for each tag under which a tagged field is called data.
2. A doubtful field keeps its target alive. So does every other word that wasn't called data.
3. The refined trace never keeps an object that the cautious trace frees.
4. Each trace keeps just what its roots lead to, so what I'm told is extra garbage was held only
   through words that were called data.
5. A malformed or cut-off snapshot is refused with a reason, and nothing is learned from it.
