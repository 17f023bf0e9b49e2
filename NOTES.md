# Notes

## Open questions about the spec
- **What does a snapshot look like?** The spec gives no format, so this program has its own, in text,
  for a machine with 32-bit words and byte addresses.
- **What is a valid link?** The spec doesn't say. Guessing too narrowly would free live objects, so
  it's 0, or the address of any byte of a block in the same snapshot. `--starts-only` and `--null`
  change that.
- **Is one impossible value enough to make a field data?** The spec says "only when", not "whenever".
  A stale link, or a union whose tag wasn't found, has such values too, so a field whose other
  values look like real links is doubtful.
- **Do dead objects count as evidence?** Yes, since the spec says every instance. If a machine leaves
  most of a field's links dangling in them, that field can be taken for data: one live link and two
  dangling ones are enough, and the live one's target is then called extra garbage. The alternative
  is to learn only from the blocks that the cautious trace keeps, which leaves less evidence.
- **How sure must a tag be?** README.md has the rule, which lets a handful of instances show one. So
  with a few dozen instances, a neighbor that happens to line up with the stale links can pass for a
  tag, and cost a good link its target. The alternative is to ask for more instances, and miss the
  tags of rare types.
- **Is an object that's in several snapshots one instance, or several?** Several, since nothing says
  which blocks are the same object. So its values seem to repeat, and a serial number or a chance
  neighbor can pass for a tag, with the same harm. The alternative is to count a value once if it's
  unchanged at the same address, which would mean keeping the words of earlier snapshots.
- **What is a neighboring tag?** The whole word just before or after the field. A tag that's further
  away, or shares its word with other things, isn't looked for. Such a union is usually doubtful, but
  with fewer than 8 links among more numbers it's data.

## Rules that must always hold
1. A field is called data only if one of its values can't be a valid link, and I'm shown that value.
   The same goes for each tag under which a tagged field is called data.
2. A doubtful field keeps its target alive. So does every other word that wasn't called data.
3. The refined trace never keeps an object that the cautious trace frees.
4. Each trace keeps just what its roots lead to, so what I'm told is extra garbage was held only
   through words that were called data.
5. A malformed or cut-off snapshot is refused with a reason, and nothing is learned from it.

## Other rules
- Roots are untyped, so both traces follow any root that's inside a block, even with `--starts-only`.
  The other roots are ignored.
- An address just past a block's end isn't a link to it.
- `--null` never hides a link: a value that validly points at a block counts as that.
- The value that's shown is the first invalid one, going by the order of the snapshots on the command
  line and then by address.
- If both neighbors could be the tag, the one with fewer misfits wins. A misfit is a block's start
  under a data tag, or an invalid value under any other. Ties go to the one with fewer values, and
  then to the word before.
- An instance that ends before its tag is in none of the tag's cases, and keeps its target alive.
- Extra garbage that a data word held directly is listed first, with its holder of lowest address.
  Within each group, the order is by address.
- A line ends with LF or CR LF. A CR by itself doesn't end a line, or a comment.
- Snapshots are read one after another, in the order of the command line. That matters if they're named
  pipes with one writer.
