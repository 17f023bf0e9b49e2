# Notes

## Open questions about the spec
None.

## Rules that must always hold
1. A field is called data only if one of its values can't be a valid link, and I'm shown that value.
   The same goes for each tag under which a tagged field is called data.
2. A doubtful field keeps its target alive. So does every other word that wasn't called data.
3. The refined trace never keeps an object that the cautious trace frees.
4. Each trace keeps just what its roots lead to, so what I'm told is extra garbage was held only
   through words that were called data.
5. A malformed or cut-off snapshot is refused with a reason, and nothing is learned from it. Whatever
   its size, that includes one with no `roots` line, a zero byte, or text behind a CR in a comment.
6. Where an element stands in its array makes no difference: in one snapshot, elements of one type
   that have the same words have the same ones followed.
7. An element's word is ignored only if its row, or its tag's case, says data, and shows an invalid
   value that's really in that place of an element.
8. Every word of every block is counted in exactly one field.
9. A `--data` statement changes the finding of no field but its own, and changes no field's counts.
10. Adding a statement never makes the refined trace keep more, and never changes the cautious trace.
11. A report never mixes two saves of a file, except in the ways that README.md lists.

## Other rules
- A snapshot is text, in README.md's format, from a machine with 32-bit words and byte addresses.
- A valid link is 0, or the address of any byte of a block in the same snapshot. Only `--starts-only`
  and `--null` change that.
- One impossible value isn't enough to make a field data. A stale link, or a union whose tag wasn't
  found, has such values too, so a field whose other values look like real links is doubtful. But
  one is enough if `--data` names the field.
- Dead objects are evidence. So a field whose links mostly dangle in them can be taken for data: one
  live link and two dangling ones are enough, and the live one's target is then called extra garbage.
- An object counts again in each snapshot that has it. So its values seem to repeat, and a serial
  number or a chance neighbor can pass for a tag.
- A tag has to be just as sure as README.md's table says, in an element as anywhere else. A handful of
  instances can show one, so with a few dozen, a neighbor that happens to line up with the stale links
  can pass for a tag, and cost a good link its target.
- A tag is the whole word just before or after the field. One that's further away, or shares its word
  with other things, isn't looked for. Such a union is usually doubtful, but with fewer than 8 links
  among more numbers it's data.
- An element's word only takes its tag from the same element, and a head's word only from the head.
- A type is only an array if `--array` says so, or if `--guess-arrays` finds three or more lengths of
  it, in all the snapshots together, and `--array` doesn't name it.
- A type is named twice if the numbers are equal, however they're written, and even if both say the
  same or no snapshot has that type.
- An array's heading counts its blocks and gives their real lengths. Its rows count elements.
- A `--data` statement has to match its row's label, plus sign and all. So `1:3` doesn't name the row
  `3+`, and neither does that place's offset in a later element.
- Statements are the same if their numbers and plus signs are, however they're written. One that's left
  out, or else relies on a guess, gets one line, however often it's given. Both kinds of line come
  before the report, together in the order of the command line, and not at all if a snapshot is refused.
- A statement with no plus sign gets no warning of a guess, though another guess may put its word in an
  element. It's then left out, with that line.
- A stated field shows the first invalid value of the whole field, even if it was tagged and that value
  was in no data case.
- Roots are untyped, so both traces follow any root that's inside a block, even with `--starts-only`.
  The other roots are ignored.
- An address just past a block's end isn't a link to it.
- `--null` never hides a link: a value that validly points at a block counts as that.
- The value that's shown is the first invalid one, going by the order of the snapshots on the command
  line, then by address, and then by word.
- If both neighbors could be the tag, the one with fewer misfits wins. A misfit is a block's start
  under a data tag, or an invalid value under any other. Ties go to the one with fewer values, and
  then to the word before.
- An instance or an element that ends before its tag is in none of the tag's cases, and keeps its
  target alive.
- Extra garbage that a data word held directly is listed first, with its holder of lowest address.
  Within each group, the order is by address.
- A line ends with LF or CR LF. A CR by itself doesn't end a line, or a comment. The white space that
  may follow one in a comment is spaces, tabs, form feeds and CRs.
- A file that changes each time that it's read whole is refused after three tries, even if it's only
  being added to. One that's caught partway through a save is refused, without waiting for the rest.
- Snapshots are read one after another, in the order of the command line. That matters if they're named
  pipes with one writer.
