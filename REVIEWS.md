# Reviews

## 2027-01-09, after `--data` (db7583d)

One small bug, which is very rare. None in `--data`.

### What was tried
- About 2,000 random sets of snapshots, of up to 200,000 words each, against a model of README.md's and
  NOTES.md's rules. They mixed every option, tags of 63 to 65 values, ragged arrays, blocks at the top
  of memory, odd spacing, shuffled lines, and one to four cores. Every report matched, and so did the
  list of statements that were left out.
- 40,000 snapshots with a few bytes changed. Each was refused, or read as the right blocks.
- About 40 good and bad spellings of `--data`, and a full or closed output or standard error.
- Pipes, a slow pipe, links, a folder, two snapshots in one file, the report as input, and a file that's
  rewritten or replaced while it's read.
- Chains of three million blocks, a block of six million words, a million types, 10,000 snapshots and
  50,000 statements. None took over 1.3 s.

### Bugs
1. **A file that's saved over and over as it's read can give a report on half of one save and half of
   another.**
   - Input: two snapshots of 145,021 bytes. Each has `roots 0x10000000`, then 5,000 lines
     `0x10000000 T: 0x10000010 7 9` whose address and link go up by 16, and then `end`. T is 1 in one
     and 2 in the other. A loop saves them in turn to the file `x` (truncate, write, close, and wait up
     to 0.4 ms), while another runs `heapsift x`.
   - Right answer: a report on just type 1 or just type 2, or else a refusal. README.md says that such
     a file isn't mixed with the old one.
   - It did: exit 0, with `Type 1: 4,519 instances` and `Type 2: 481 instances`, which no save had.
     There were two mixed reports in about 70,000 runs. There were none with other sizes, with saves by
     renaming, or in about 160,000 runs with a single save.

### Known gaps, for the owner to decide
README.md or NOTES.md owns up to each of these, so they aren't counted as bugs. All were tried, and all
exit with 0. Below, `/` parts a snapshot's lines, and `end` is left out.

These list a live block as extra garbage, with no warning:
1. **Dead objects outvote a live link.** In `roots 8 / 8 1: 64 / 16 1: 100 / 24 1: 104 / 64 2: 0`, the
   two dead blocks' dangling links make the field data, and block 64 is listed. Should blocks that even
   the cautious trace frees count as evidence?
2. **A union whose tag isn't next to it loses its links.**
   `roots 8 20 32 / 8 1: 2 0 64 / 20 1: 1 0 7 / 32 1: 1 0 5 / 64 2: 0` lists block 64. So does a link
   whose other two values are a null marker that `--null` didn't name.
3. **The same content twice can make a tag.** `roots 8 16 24 32 40 / 8 1: 1 64 / 16 1: 2 64 /
   24 1: 3 68 / 32 1: 3 100 / 40 1: 3 104 / 48 1: 4 64 / 64 2: 0 / 68 2: 0` has no extra garbage. Name
   the file twice, and word 0 passes for a tag, and block 68 is listed. Without block 48, once is
   enough. Snapshots of a game that has hardly moved on repeat in the same way.
4. **A right statement can become a wrong one with another set of snapshots.** With
   `--guess-arrays --data 1:1+`, `roots 8 16 32 / 8 1: 0 / 16 1: 1 7 96 / 32 1: 2 9 96 11 96 / 96 2: 0`
   is guessed to be pairs, and `1+` is their number. Add `56 1: 1 5 96 96`, and the guess is `1:1:1`, so
   `1+` covers the links too, and block 96 is listed. The ticket keeps one list for every set. Should a
   statement about a guessed array get a line on standard error?
5. **A mistaken statement needs just one stale link.** With `--data 1:0`,
   `roots 8 / 8 1: 64 / 12 1: 64 / 16 1: 100 / 64 2: 0` lists block 64. The ticket accepts this.

And two others:

6. **`--data` can't free what a number holds if it always lands in a block.** With `--data 1:0`,
   `roots 8 / 8 1: 65 / 64 2: 0` keeps block 64, and standard error says that the statement is left out.
   This is NOTES.md's open question.
7. **A lone CR doesn't end a comment.** If the first line is `# dumped`, a CR, and `roots 0x1000`, the
   snapshot has 0 roots, and so both traces free everything.

## 2027-01-09, second review, of the same code (441b9af)

No new kind of bug. The rare one above turns out to need only one save.

### What was tried
- About 2,000 random sets of snapshots against a new model of README.md's and NOTES.md's rules, with
  the whole report compared. They aimed at the shortcuts: long blocks whose first words are dropped
  after one snapshot, tags and array heads beside words 32 and 64, over 1,024 shapes, and tags whose
  values change partway through a heap or between snapshots. They ran on 1 to 256 cores, and about 400
  also ran without AVX-512, under valgrind. Every report matched.
- A snapshot of 4.5 GB and 392 million words, as a file (2 s), through a pipe (10 s), and cut off
  (refused in 11 s).
- 30,000 `--array`s, 2,000 `--null`s, five million roots, 4,000 lengths of one type, a million pages,
  and thousands of snapshots with backward chains or with blocks at both ends of memory. None took over
  1.4 s.
- Pipes, in and out, that stall for over five minutes. A terminal as input, and an output that doesn't
  block. A deleted file or working folder, `..` after a link, odd names, and few file descriptors. All
  worked. `-`, and a socket as `/dev/stdin`, are refused with a reason.
- One save during a read, to a longer, shorter or equally long snapshot, also with the reader slowed
  down or stopped.

### Bugs
1. **A single save can also give a report on half of the old file and half of the new.**
   - Input: the snapshots of the first review's bug, but with 8,000 lines of type 1 (232,021 bytes) and
     8,001 of type 2 (232,050 bytes). `x` holds the first. Start `heapsift x`, and within 0.15 ms of its
     opening the file, save the second to `x` once (truncate, write, close).
   - Right answer: a report on just one of them, or else a refusal. README.md says that the two aren't
     mixed, and only excepts a file that's saved over and over.
   - It did: exit 0, with `Type 1: 4,519 instances` and `Type 2: 3,482 instances`. That was once in
     about 540,000 runs. Slowing or stopping the reader didn't bring it out, in 40,000 more.

### Gaps, for the owner to decide
The first review's seven still stand. These are new, and all exit with 0. As above, `/` parts a
snapshot's lines, and `end` is left out.

These list a live block as extra garbage, with no warning:
1. **A snapshot that has lost its first lines is accepted.** `68 2: 0 / 72 2: 0 / roots 8 12 16 /
   8 1: 64 / 12 1: 68 / 16 1: 72 / 64 2: 0` has no extra garbage. Without its first two lines, as from
   `tail` or a terminal's scrollback, block 64 is listed. If the `roots` line is lost, both traces free
   everything. README.md says that `end` shows that nothing was cut off, but it only guards the end.
   Should a snapshot with no `roots` line be refused?
2. **A run of zero bytes that starts in a comment hides the blocks that it replaced.** A crash or an
   unfinished download can leave one. In `roots 8 12 16 / 8 1: 64 / 12 1: 68 / 16 1: 72 / 64 2: 0 # x /
   68 2: 0 / 72 2: 0`, zero the bytes from after `x` through the last `0`, and block 64 is listed. In a
   21 KB snapshot with a comment on each line, three of four zeroed 4 KB pages were accepted, and each
   lost over 100 of its 600 blocks. Should a zero byte in a comment be refused?
3. **Links just past a block's end cost their field its good links.** NOTES.md says that such an address
   isn't a link, but not what follows. `roots 8 12 16 / 8 1: 68 / 12 1: 84 / 16 1: 96 / 64 2: 0 /
   80 2: 0 / 96 2: 0` could be three cursors, of which two have reached their buffer's end. Block 96 is
   listed.

And one other:

4. **README.md's figures for memory leave out the cores.** A 23 MB snapshot has 1,000 types, with 300
   blocks each, of 32 words that are 0 or 1 at random. It takes 137 MB on one core, 396 MB on four, and
   1.4 GB with `STET_CORES=16`. README.md's figures come to 140 MB at most.
