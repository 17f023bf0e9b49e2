# Notes

## Open questions about the spec
None.

## Rules that must always hold
1. The refined trace ignores a word only if its row, or its tag's case, says data and shows a value that
   can't be a valid link. That value was really in that field: at that offset, or in that place of an
   element. Every other word keeps its target alive, and that includes the doubtful ones.
2. Each trace keeps just what its roots lead to. So the refined trace never keeps a block that the
   cautious trace frees, and extra garbage was held only through words that were called data.
3. Every word of every block is counted in exactly one field.
4. Where an element stands in its array makes no difference. In one snapshot, elements of one type that
   have the same words have the same ones followed.
5. A `--data` statement changes the finding of no field but its own, and changes no field's counts.
   Adding one never makes the refined trace keep more, and never changes the cautious trace.
6. A malformed or cut-off snapshot is refused with a reason, and nothing is learned from it. Whatever
   its size, that includes one with no `roots` line, a zero byte, or text behind a CR in a comment.
7. A report never mixes two saves of a file, except in the ways that README.md lists.

## Other rules
### Reading snapshots
- Snapshots are read one after another, in the order of the command line. That matters if they're named
  pipes with one writer.
- `-` doesn't name standard input, but `/dev/stdin` does, unless it's a socket. Both `-` and a socket
  are refused with a reason.
- A line ends with LF or CR LF. A CR by itself doesn't end a line, or a comment. The white space that
  may follow one in a comment is spaces, tabs, form feeds and CRs.
- A file that changes each time that it's read whole is refused after three tries, even if it's only
  being added to. One that's caught partway through a save is refused, without waiting for the rest.

### Links and tags
- Roots are untyped, so both traces follow any root that's inside a block, even with `--starts-only`.
  The other roots are ignored.
- `--null` never hides a link: a value that validly points at a block counts as that.
- If both neighbors could be the tag, the one with fewer misfits wins. A misfit is a block's start
  under a data tag, or an invalid value under any other. Ties go to the one with fewer values, and
  then to the word before.
- An instance or an element that ends before its tag is in none of the tag's cases, and keeps its
  target alive.

### `--array` and `--data`
- `--array` names a type twice if the numbers are equal, however they're written, and even if both say
  the same or no snapshot has that type.
- A `--data` statement has to match its row's label, plus sign and all. So `1:3` doesn't name the row
  `3+`, and neither does that place's offset in a later element.
- Statements are the same if their numbers and plus signs are, however they're written. One that's left
  out, or else relies on a guess, gets one line, however often it's given. Both kinds of line come
  before the report, together in the order of the command line, and not at all if a snapshot is refused.
- A statement with no plus sign gets no warning of a guess, though another guess may put its word in an
  element. It's then left out, with that line.

### The report
- The value that's shown is the first invalid one, going by the order of the snapshots on the command
  line, then by address, and then by word. For a stated field it's the first of the whole field, even
  if that field was tagged and the value was in no data case.
- An array's heading counts its blocks and gives their real lengths. Its rows count elements.
- Extra garbage that a data word held directly is listed first, with its holder of lowest address.
  Within each group, the order is by address.
