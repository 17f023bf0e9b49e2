# heapsift

Learns which words of an untyped heap are links, by comparing every instance of each type across
several snapshots. It then traces each snapshot twice: cautiously, following every plausible address,
and again without the words that it found to be data. It reports the evidence, and the extra garbage
that ordinary numbers were keeping alive. On four cores, eight snapshots of fifteen million words each
take about half a second and 360 MB, and one of them takes a tenth of a second and 130 MB.

    stet build -o tmp/heapsift
    tmp/heapsift examples/dawn.heap examples/dusk.heap

Here is part of [what that prints](examples/report.txt):

    Type 2: 5 instances of 2 words
        word    null   start  middle invalid  finding
           0       0       0       0       5  data: 0x1 can't be a link (block 0x1020 of examples/dawn.heap)
           1       0       2       1       2  tagged: depends on word 0
                   0       0       1       2    if 0x1, data: 0xc can't be a link (block 0x1020 of examples/dawn.heap)
                   0       2       0       0    if 0x2, link

    Snapshot examples/dusk.heap: 6 blocks (14 words), 1 root
      cautious trace: keeps 5 blocks (13 words), frees 1 block (1 word)
      refined trace:  keeps 4 blocks (12 words), frees 2 blocks (2 words)
      extra garbage:  1 block (1 word)
        type 3: 1 block (1 word)
        block 0x2030 (type 3) was held by 0x2032, in word 1 of block 0x2020 (type 2)

| Option | Meaning |
|-|-|
| `--starts-only` | Links only point at a block's first byte, so any other address in it is invalid. |
| `--null VALUE` | A link may also hold this value, or any in `LOW-HIGH`, without pointing into the heap. Use it for a marker such as `0xffffffff`, or for ROM, or those links will look like data. It can be repeated. |
| `--array TYPE:HEAD:SIZE` | Blocks of this type have HEAD ordinary words, and then elements of SIZE words each. The numbers are written as in snapshots, and SIZE can't be 0. It can be given once for each type, and a type that no snapshot has is passed over. |
| `--guess-arrays` | Take any other type for an array if it has three or more lengths. [The guess can be wrong.](#when-the-guess-goes-wrong) `--array TYPE:none` exempts a type. |
| `--data TYPE:WORD` | This field is a plain number. WORD is its row's label, such as `3` or `2+`, and the numbers are written as in snapshots. It can be repeated. [A mistake can list live blocks as garbage.](#saying-that-a-field-is-a-number) |
| `--all` | List all the extra garbage, and not just ten blocks for each snapshot. |

It exits with 1 for a snapshot that's unreadable or malformed, 2 for a wrong command line, and 3 if
the report couldn't be written. A closed pipe, as with `| head`, ends it quietly with 141.

## Snapshots

    roots 0x1000 7       # what the registers, the stack and the globals held
    0x1000 1: 0x1010 250 # a block: its address, its type number, and then its words
    0x1010 2: 0
    end

Words have 32 bits, and addresses count bytes. Numbers are decimal, or hexadecimal after `0x`. A block
has at least one word, starts at a multiple of 4 other than 0, and overlaps no other. Blocks and
`roots` lines may come in any order. At least one `roots` line is required, and a bare `roots` says that
there are none. `end` is required too, to show that the end wasn't cut off.

**Write just one `roots` line, and write it first.** A snapshot that has lost its start is then refused.
Lost lines can't otherwise be noticed, and the links to their blocks look like data.

A comment runs from `#` to the end of its line. A snapshot is refused if a comment, even one after `end`,
could be hiding other lines: if it has a zero byte, as a crash can leave, or a CR with anything but white
space after it.

### Saving one while it's read

The report is on one whole save of each file, or else the snapshot is refused. A save is noticed by the
file's size and times, and the file is then read again. **These can't be noticed, and can mix two saves:**

- A save that writes over the old text without emptying the file first, as `dd conv=notrunc`,
  `rsync --inplace` or a memory mapping does, or two programs that save at once. The file itself then
  holds parts of both.
- A save of the same size that leaves the file's times as they were. That can happen within a tick of the
  disk's clock after the last save (a few milliseconds on many systems, and 2 s on FAT), or on a
  network disk that's late to report them.
- A save of a file that another program is passing on through a pipe, as with `cat`.

Saving under another name and then renaming is always safe. A file that's named twice is read twice, as
two snapshots.

## How a field is classed

A field is one word of a type, at the same offset in every instance that's long enough, or else one
place in an [array's](#arrays) elements. Each of its values is counted as *null*, the *start* of a block
in its own snapshot, the *middle* of one, or else *invalid*. So a valid link is 0 or the address of any
byte of a block, unless `--starts-only` or `--null` says otherwise. The first of these that fits is the
finding.

| Finding | When | The refined trace |
|-|-|-|
| tagged | The word before or after splits the values into cases, one of which is data while another shows links: its values are mostly starts, nulls aside, or at least 8 point into blocks and none is invalid. A tag has at most 64 values, and no more than half as many as its instances, rounded up. If the field would otherwise be doubtful, the data cases must also have most of its invalid values, or one of them must have at least twice as many as its starts and middles, plus 8. | goes by the case, which is classed as below |
| link | No value is invalid, and there are more starts than middles. | follows it |
| doubtful | No value is invalid. Or starts and middles are at least as many as the invalid values, which may be stale links. Or there are 8 starts or more, and they outnumber the other addresses inside blocks, as in a union with no tag. | follows it |
| data | Otherwise. One of the invalid values is shown. | ignores it |

So one invalid value isn't always enough to make a field data. A stale link has such a value too, and so
does a union whose tag wasn't found.

### When a finding is wrong

The findings are inferences, and a field of links can be taken for data. **Live blocks are then listed
as extra garbage, with no warning.** These are the known ways:

- **Most of the links are stale.** Dead blocks count as evidence, even those that both traces free. One
  live link and two that dangle in dead blocks are enough to make a field data.
- **Links point just past a block's end,** as a cursor does once it has reached the end of its buffer.
  That address is invalid, unless another block starts there. Two such links and one good one make
  their field data, and the good one's target is then listed.
- **A link holds a marker that `--null` didn't name,** such as `0xffffffff`. That's invalid too.
- **A union's tag isn't the whole word just before or after it.** A tag that's further away, or shares
  its word with other things, isn't looked for. Such a union is usually doubtful, but with fewer than
  8 links among more numbers it's data. More snapshots only help if its links outnumber the numbers
  that land in blocks.
- **A neighbor passes for a tag by chance.** A handful of instances can show a tag. So with only a few
  dozen, a neighbor that happens to line up with the stale links can cost a good link its target.
- **The snapshots repeat each other,** because a file is named twice or the game has hardly moved on. A
  block counts again in each snapshot that has it. Its values then seem to repeat, and a serial number
  or a chance neighbor can pass for a tag.

A [wrong array](#when-the-guess-goes-wrong), a [mistaken `--data`](#saying-that-a-field-is-a-number) and
[lines lost from a snapshot](#snapshots) can do the same.

## Arrays

Each word of a long array is otherwise judged alone, on the few instances that reach it. With
`--array 1:1:2`, type 1 has one word of head and then pairs, and all the pairs are compared:

    Type 1: 2 instances of 5 to 7 words, array 1:1:2
        word    null   start  middle invalid  finding
           0       0       0       0       2  data: 0x3 can't be a link (block 0x1000 of a.heap)
          1+       0       0       0       5  data: 0x1 can't be a link (word 1 of block 0x1000 of a.heap)
          2+       0       2       1       2  tagged: depends on word 1+
                   0       0       1       2    if 0x1, data: 0x7 can't be a link (word 2 of block 0x1000 of a.heap)
                   0       2       0       0    if 0x2, link

Each place in an element is one field, labeled by its offset in the first element and a plus sign. It's
classed as above, with each element as an instance. An element's word only takes its tag from the same
element, and a head's word only from the head. A block may end partway through its head or its last
element, and counts for the words that it has. A field that no block reaches has no row.

### When the guess goes wrong

`--guess-arrays` only looks at a type's lengths, in all the snapshots together. HEAD is the shortest,
and SIZE is the greatest common divisor of their differences. The heading then says `guessed array`.
That's wrong if:

- The type isn't an array, but a record with optional fields, or with variants of three or more
  lengths. Unrelated words then share a field.
- A block is padded, or ends partway through an element. One such block can make SIZE too small, so
  that tags, numbers and links share a field.
- There are words after the elements, or the shortest block ends partway through its head or an
  element. The elements are then cut in the wrong places, which can part a value from its tag.

Links that share a field with more numbers, or that have lost their tag, can be taken for data. **Live
blocks may then be listed as extra garbage.** So check each guessed heading, and correct it with
`--array TYPE:HEAD:SIZE` or `--array TYPE:none`. A wrong `--array` does the same harm.

The guess can also compare too little. HEAD is too long if no array is empty, SIZE is too large if the
arrays grow by several elements at a time, and an array with only one or two lengths is missed. Those
words are judged on fewer values, with the same risk as without the option.

## Saying that a field is a number

Coordinates and tile numbers often land in the heap, so they're doubtful, and keep garbage alive. With
`--data 1:1`, word 1 of type 1 is taken for data, and the refined trace passes over it:

           1       0       0       2       1  data, as stated: 0x9000 can't be a link (block 0x1020 of a.heap)

The row keeps its counts, and no other field's row changes. If the field was tagged, it no longer has
cases. It can still be its neighbor's tag.

**A mistaken statement can list live blocks as extra garbage.** One invalid value is all that it needs,
and a real link may well have a stale one. Stating a tagged field gives up its link cases too.

One list of statements can serve for all of a game's snapshots. A statement is left out if the report
has no row with that type and label, or if the field has no invalid value, since nothing is called data
without one to show. The report goes ahead, with exit 0, and standard error gets a line:

    heapsift: --data 99:0 is left out: no snapshot has that type

So `--data` can't free what a number holds if that number always lands in a block.

A guessed array's labels depend on the snapshots, so the same label may name other words in another
set. Keep an `--array` in the list for each array that it names. Until then, each statement with a plus
sign that's used on a guessed array gets a line too, with that run's guess:

    heapsift: --data 1:1+ relies on a guess: if it's right, add --array 1:1:2

## How it's fast

Snapshots are taken one at a time, each on all cores, and only a digest of each is kept.

| Step | Modules | How |
|-|-|-|
| Read | loading, piece, numbers | A file is read in pieces, and its numbers are converted sixteen at a time. Lines near a comment or odd spacing go to the plain parser, at about a third of the speed. |
| Look up | index, cells, lookup | One read of a table gives an address's block. |
| Count | shapes, census, rows, prefixes | The fields and possible tags of common blocks are counted at once, and their words are dropped. Rare blocks and the far ends of arrays are stored (stored). |
| Learn | forms, layouts, stated | The counts and the stored blocks are added up. An array's elements are only pooled here, so a guess needs no second reading. Each `--data` then changes one row. |
| Trace | graph, tracing, garbage | The cautious trace carries on from the refined one, and both sweep the heap in order of address. |

Other heaps take more memory: about 150 bytes for each word of a type's longest instance, 400 for each
type, and 500 for each 4 KB page that has a block. In a declared or guessed array, only the head and the
first element cost that much, so one of four million words takes about 60 MB and a tenth of a second.

src/plain has the simple version of the analysis, which only the tests run. To change a rule, change it
there too. To time a change:

    mkdir tmp/load && bench/game.py tmp/load 8 2000000
    time tmp/heapsift tmp/load/*.heap > /dev/null

## What's proved

These hold of the code that the command runs, for any snapshots and any number of cores. **They don't
say that a finding is right**, so a block that's listed as extra garbage may still be live. Nor do they
say that any field is ever found to be data.

| What | The claim is on |
|-|-|
| No file can crash the fast reader or the plain parser, short of using up memory. | `loading.load`, and all of dump.stet |
| The blocks of an accepted snapshot are aligned, not empty, within memory, in order and apart. | `Loaded`, `Snapshot` |
| Once a snapshot has been refused, no report is begun. | `main` |
| Looking up a word gives what a plain search of the blocks would: whether it's null, a start, a middle or invalid, and which block it points at. Each root's block is right too. | `Lookup.resolve`, `digest.targets_of_roots` |
| Whatever is called data, even by `--data`, comes with a value that can't be a valid link, and that a block of that type really held in that field. For a tag's case, the value was beside that tag, in the same head or the same element. | `layouts.learn`, `report.write_layouts` |
| A field, or a case of a tagged one, is only called data if its counts show more invalid values than ones that lead to a block, or if `--data` names it. | the same, and `stated.apply` |
| A `--data` statement changes the finding of no field but its own, and changes no field's counts. | `stated.apply` |
| Adding statements never makes the refined trace keep more, and never changes the cautious trace. | `stated.more_statements_keep_no_more` |
| The refined trace passes over a word just when the findings that were handed to the report call it data. So doubtful fields keep their targets, and so does a tagged field without its tag. | `Graph.of`, `main` |
| If two elements of one type have the same words, the refined trace passes over the same ones in each, wherever they stand. | `findings.equal_elements_are_treated_alike` |
| An element's word is only passed over if its row, or its tag's case, says data, with an invalid value that's really in that place of an element. | `findings.ignored_words_are_shown_to_be_data` |
| Each word of a block belongs to just one field. That it's counted in that field's row is only tested. | `Form.field_at`, `Form.field_count` |
| A type that `--array` names is split as it says. Any other is only an array with `--guess-arrays`. | `layouts.learn` |
| The guess finds an array just if it's given three or more different lengths. HEAD is then the shortest, and each length leaves a whole number of elements. That `--guess-arrays` gives it all of a type's lengths, and uses its answer, is only tested. | `forms.guess` |
| Each trace keeps just the blocks that the roots lead to, through the words that it doesn't pass over. | `analysis.sift`, by `Traces.are_of` |
| The refined trace never keeps a block that the cautious trace frees. | the same |
| The list of extra garbage has just the blocks that only the cautious trace keeps, in the order of NOTES.md, as far as its limit. If data words in blocks that both traces keep point at one, its holder is the first of those words, with its real value. Otherwise it has none. | `analysis.sift`, by `garbage.is_listing` |

The proofs about findings and traces begin with the blocks that the reader returns, and end with the
results that are handed to the report. Reading the right numbers, passing on each snapshot and option,
counting and printing are only tested. Those proofs also only cover runs that finish: nothing proves
that the analysis can't crash or hang.

Some of the bookkeeping that they rely on is checked on every run, and a slip there would stop the
command. It checks that each segment was digested once, that a stored block is the one that was asked
for, that a tag's values were all counted, and that a tagged field has an invalid value.

The claims use the terms of src/meaning.stet, src/liveness.stet, the top of src/forms.stet and the ends
of src/findings.stet and src/stated.stet. The lemmas are in src/proofs. The simple version in src/plain
has its own proofs of the lookup, the value that's shown for data, both traces, and the list of extra
garbage with its first holders.

## What's only tested

- That the text is read as the right blocks and numbers, that a good snapshot is accepted, and that a
  malformed or cut-off one is refused with the right reason. The fast reader is compared with the plain
  parser. Zero bytes, lone CRs and lost starts are tried all over random snapshots (src/loading.tests),
  and in a large one (test/large.py).
- That a file which is saved again while it's being read isn't mixed with the old one, on a simulated
  disk (src/saving.tests) and on the real one (test/saves.py).
- Each field's counts, the choice of findings and tags, and that the value shown is the first invalid
  one.
- That a statement is used whenever its row has an invalid value, and that each one that's left out, or
  relies on a guess, gets its line on standard error.
- That every word is counted in exactly one field. That a guess is given all of a type's lengths,
  picks the largest SIZE that fits them, and is used.
- The totals of blocks and words, the options, and all that's printed.
- Those are compared with the simple version on random heaps (src/games.tests), some of which fill the
  table of shapes and have targets of three bytes. Both versions' findings and traces are also compared
  with a slow model (src/model.tests). Both comparisons cover declared and guessed arrays, and `--data`.
  The two versions share src/stated.stet, so only the model checks that.
- That an unrelated neighbor isn't taken for the tag of a few hundred links, of which up to 30% are
  stale, and that a real tag still is (src/stale_links.tests).
- That the true layouts and live blocks of a simulated game are recovered from five million words, and
  that the report is the same on one core or several (test/large.py). A heap of four million blocks has
  targets of four bytes (test/wide.py).
- That millions of words of tag and value pairs give just the true extra garbage, whether the array is
  declared or is guessed from a pipe (test/arrays.py).
- That hundreds of statements about a million words give just the true extra garbage (test/stated.py).
- That the time grows in proportion to the snapshots, types, arrays, chains and extra garbage
  (test/growth.py).
