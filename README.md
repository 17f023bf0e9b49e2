# heapsift

heapsift is a command for people who are restoring an old game, and have snapshots of its heap but no
description of what's in it. They know where each block starts and ends, and its type number. They don't
know which of its words are links to other blocks, and which are just numbers.

A garbage collector for such a heap has to be cautious, and follow every word that looks like an
address. So an amount of gold can keep a dead block alive. heapsift compares all the blocks of each type,
and works out which words are links, which are data, and which depend on a tag beside them. It shows its
evidence, and then lists the extra garbage that ordinary numbers were keeping alive.

Its findings are inferences, and [they can be wrong](#when-a-finding-is-wrong). The last two sections say
[what's proved](#whats-proved) and [what's only tested](#whats-only-tested). If you want to change the
program, read [DESIGN.md](DESIGN.md) too.

## Running it

You need the Stet toolchain to build it. From this folder, these commands build heapsift and run it on
two small snapshots:

    stet build -o tmp/heapsift
    tmp/heapsift examples/dawn.heap examples/dusk.heap

The second command prints this report:

    Type 1: 4 instances of 4 words
        word    null   start  middle invalid  finding
           0       2       2       0       0  link
           1       0       1       0       3  data: 0xfa can't be a link (block 0x1010 of examples/dawn.heap)
           2       0       4       0       0  link
           3       4       0       0       0  doubtful: always null

    Type 2: 5 instances of 2 words
        word    null   start  middle invalid  finding
           0       0       0       0       5  data: 0x1 can't be a link (block 0x1020 of examples/dawn.heap)
           1       0       2       1       2  tagged: depends on word 0
                   0       0       1       2    if 0x1, data: 0xc can't be a link (block 0x1020 of examples/dawn.heap)
                   0       2       0       0    if 0x2, link

    Type 3: 4 instances of 1 word
        word    null   start  middle invalid  finding
           0       0       0       0       4  data: 0x65706f72 can't be a link (block 0x1030 of examples/dawn.heap)

    Snapshot examples/dawn.heap: 7 blocks (16 words), 1 root
      cautious trace: keeps 7 blocks (16 words), frees 0 blocks (0 words)
      refined trace:  keeps 5 blocks (13 words), frees 2 blocks (3 words)
      extra garbage:  2 blocks (3 words)
        type 2: 1 block (2 words)
        type 3: 1 block (1 word)
        block 0x1038 (type 2) was held by 0x1038, in word 1 of block 0x1000 (type 1)
        block 0x1040 (type 3) was held by other extra garbage

    Snapshot examples/dusk.heap: 6 blocks (14 words), 1 root
      cautious trace: keeps 5 blocks (13 words), frees 1 block (1 word)
      refined trace:  keeps 4 blocks (12 words), frees 2 blocks (2 words)
      extra garbage:  1 block (1 word)
        type 3: 1 block (1 word)
        block 0x2030 (type 3) was held by 0x2032, in word 1 of block 0x2020 (type 2)

The report begins with a table for each type. A row counts what one word held in all the snapshots, and
says [what that word was found to be](#how-a-field-is-classed).

Each snapshot is then traced twice from its roots. The *cautious trace* follows every word that points
into a block, and the *refined trace* passes over the words that were found to be data. The *extra
garbage* is what only the refined trace frees. In dawn.heap, a monster has 4152 gold, or 0x1038, which
happens to be the address of a dead block.

You can name any number of snapshots, and give any of these options:

| Option | Meaning |
|-|-|
| `--starts-only` | Links only point at a block's first byte, so any other address in it is invalid. |
| `--null VALUE` | A link may also hold this value, or any in `LOW-HIGH`, without pointing into the heap. Use it for a marker such as `0xffffffff`, or for ROM, or those links will look like data. It can be repeated. |
| `--array TYPE:HEAD:SIZE` | Blocks of this type have HEAD ordinary words, and then elements of SIZE words each. The numbers are written as in snapshots, and SIZE can't be 0. It can be given once for each type, and a type that no snapshot has is passed over. |
| `--guess-arrays` | Take any other type for an array if it has three or more lengths. [The guess can be wrong.](#when-the-guess-goes-wrong) `--array TYPE:none` exempts a type. |
| `--data TYPE:WORD` | This field is a plain number. WORD is its row's label, such as `3` or `2+`, and the numbers are written as in snapshots. It can be repeated. [A mistake can list live blocks as garbage.](#saying-that-a-field-is-a-number) |
| `--all` | List all the extra garbage, and not just ten blocks for each snapshot. |

The command exits with 0 once it has written the report. It exits with 1 for a snapshot that's unreadable
or malformed, 2 for a wrong command line, and 3 if the report couldn't be written. A closed pipe, as with
`| head`, ends it quietly with 141. [NOTES.md](NOTES.md) has the finer rules, such as how ties are broken.

## Snapshots

A snapshot is a text file like this one:

    roots 0x1000 7       # what the registers, the stack and the globals held
    0x1000 1: 0x1010 250 # a block: its address, its type number, and then its words
    0x1010 2: 0
    end

Words have 32 bits, and addresses count bytes. Numbers are decimal, or hexadecimal after `0x`. A block
has at least one word, starts at a multiple of 4 other than 0, and overlaps no other. Blocks and
`roots` lines may come in any order. At least one `roots` line is required, and a bare `roots` says that
there are none. `end` is required too, to show that the end wasn't cut off.

**Write just one `roots` line, and write it first.** A snapshot that has lost its start is then refused.
Lost lines can't otherwise be noticed, and the links to their blocks look like data.

A comment runs from `#` to the end of its line. A snapshot is refused if a comment, even one after `end`,
could be hiding other lines: if it has a zero byte, as a crash can leave, or a CR with anything but white
space after it.

### Saving one while it's read

The report is on one whole save of each file, or else the snapshot is refused. A save is noticed by the
file's size and times, and the file is then read again. **These can't be noticed, and can mix two saves:**

- A save that writes over the old text without emptying the file first, as `dd conv=notrunc`,
  `rsync --inplace` or a memory mapping does, or two programs that save at once. The file itself then
  holds parts of both.
- A save of the same size that leaves the file's times as they were. That can happen within a tick of the
  disk's clock after the last save (a few milliseconds on many systems, and 2 s on FAT), or on a
  network disk that's late to report them.
- A save of a file that another program is passing on through a pipe, as with `cat`.

Saving under another name and then renaming is always safe. A file that's named twice is read twice, as
two snapshots.

## How a field is classed

A field is one word of a type, at the same offset in every instance that's long enough, or else one
place in an [array's](#arrays) elements. Each of its values is counted as *null*, the *start* of a block
in its own snapshot, the *middle* of one, or else *invalid*. So a valid link is 0 or the address of any
byte of a block, unless `--starts-only` or `--null` says otherwise. The first of these that fits is the
finding.

| Finding | When | The refined trace |
|-|-|-|
| tagged | The word before or after splits the values into cases, one of which is data while another shows links: its values are mostly starts, nulls aside, or at least 8 point into blocks and none is invalid. A tag has at most 64 values, and no more than half as many as its instances, rounded up. If the field would otherwise be doubtful, the data cases must also have most of its invalid values, or one of them must have at least twice as many as its starts and middles, plus 8. | goes by the case, which is classed as below |
| link | No value is invalid, and there are more starts than middles. | follows it |
| doubtful | No value is invalid. Or starts and middles are at least as many as the invalid values, which may be stale links. Or there are 8 starts or more, and they outnumber the other addresses inside blocks, as in a union with no tag. | follows it |
| data | Otherwise. One of the invalid values is shown. | ignores it |

So one invalid value isn't always enough to make a field data. A stale link has such a value too, and so
does a union whose tag wasn't found.

### When a finding is wrong

The findings are inferences, and a field of links can be taken for data. **Live blocks are then listed
as extra garbage, with no warning.** These are the known ways:

- **Most of the links are stale.** Dead blocks count as evidence, even those that both traces free. One
  live link and two that dangle in dead blocks are enough to make a field data.
- **Links point just past a block's end,** as a cursor does once it has reached the end of its buffer.
  That address is invalid, unless another block starts there. Two such links and one good one make
  their field data, and the good one's target is then listed.
- **A link holds a marker that `--null` didn't name,** such as `0xffffffff`. That's invalid too.
- **A union's tag isn't the whole word just before or after it.** A tag that's further away, or shares
  its word with other things, isn't looked for. Such a union is usually doubtful, but with fewer than
  8 links among more numbers it's data. More snapshots only help if its links outnumber the numbers
  that land in blocks.
- **A neighbor passes for a tag by chance.** A handful of instances can show a tag. So with only a few
  dozen, a neighbor that happens to line up with the stale links can cost a good link its target.
- **The snapshots repeat each other,** because a file is named twice or the game has hardly moved on. A
  block counts again in each snapshot that has it. Its values then seem to repeat, and a serial number
  or a chance neighbor can pass for a tag.

A [wrong array](#when-the-guess-goes-wrong), a [mistaken `--data`](#saying-that-a-field-is-a-number) and
[lines lost from a snapshot](#snapshots) can do the same.

## Arrays

Each word of a long array is otherwise judged alone, on the few instances that reach it. With
`--array 1:1:2`, type 1 is declared to have one word of head and then pairs, and all the pairs are
compared:

    Type 1: 2 instances of 5 to 7 words, array 1:1:2
        word    null   start  middle invalid  finding
           0       0       0       0       2  data: 0x3 can't be a link (block 0x1000 of a.heap)
          1+       0       0       0       5  data: 0x1 can't be a link (word 1 of block 0x1000 of a.heap)
          2+       0       2       1       2  tagged: depends on word 1+
                   0       0       1       2    if 0x1, data: 0x7 can't be a link (word 2 of block 0x1000 of a.heap)
                   0       2       0       0    if 0x2, link

Each place in an element is one field, labeled by its offset in the first element and a plus sign. It's
classed as above, with each element as an instance. An element's word only takes its tag from the same
element, and a head's word only from the head. A block may end partway through its head or its last
element, and counts for the words that it has. A field that no block reaches has no row.

### When the guess goes wrong

`--guess-arrays` only looks at a type's lengths, in all the snapshots together. HEAD is the shortest,
and SIZE is the greatest common divisor of their differences. The heading then says `guessed array`.
That's wrong if:

- The type isn't an array, but a record with optional fields, or with variants of three or more
  lengths. Unrelated words then share a field.
- A block is padded, or ends partway through an element. One such block can make SIZE too small, so
  that tags, numbers and links share a field.
- There are words after the elements, or the shortest block ends partway through its head or an
  element. The elements are then cut in the wrong places, which can part a value from its tag.

Links that share a field with more numbers, or that have lost their tag, can be taken for data. **Live
blocks may then be listed as extra garbage.** So check each guessed heading, and correct it with
`--array TYPE:HEAD:SIZE` or `--array TYPE:none`. A wrong `--array` does the same harm.

The guess can also compare too little. HEAD is too long if no array is empty, SIZE is too large if the
arrays grow by several elements at a time, and an array with only one or two lengths is missed. Those
words are judged on fewer values, with the same risk as without the option.

## Saying that a field is a number

Coordinates and tile numbers often land in the heap, so they're doubtful, and keep garbage alive. With
`--data 1:1`, word 1 of type 1 is taken for data, and the refined trace passes over it:

           1       0       0       2       1  data, as stated: 0x9000 can't be a link (block 0x1020 of a.heap)

The row keeps its counts, and no other field's row changes. If the field was tagged, it no longer has
cases. It can still be its neighbor's tag.

**A mistaken statement can list live blocks as extra garbage.** One invalid value is all that it needs,
and a real link may well have a stale one. Stating a tagged field gives up its link cases too.

One list of statements can serve for all of a game's snapshots. A statement is left out if the report
has no row with that type and label, or if the field has no invalid value, since nothing is called data
without one to show. The report goes ahead, with exit 0, and standard error gets a line:

    heapsift: --data 99:0 is left out: no snapshot has that type

So `--data` can't free what a number holds if that number always lands in a block.

A guessed array's labels depend on the snapshots, so the same label may name other words in another
set. Keep an `--array` in the list for each array that it names. Until then, each statement with a plus
sign that's used on a guessed array gets a line too, with that run's guess:

    heapsift: --data 1:1+ relies on a guess: if it's right, add --array 1:1:2

## Time and memory

heapsift uses all the machine's cores, unless you set `STET_CORES` to another number. On four cores, a
snapshot of fifteen million words from a typical game takes about a tenth of a second, and eight of them
take under half a second.

Each core keeps its own counts, so **more cores take more memory**. These are the peaks that were measured:

| Snapshots | 1 core | 4 cores | 16 cores |
|-|-|-|-|
| One of a typical game, with 15 million words (146 MB of text) | 125 MB | 140 MB | 165 MB |
| Eight of those | 360 MB | 375 MB | 440 MB |
| One with 1,000 types, each with 300 blocks of 32 words that are 0 or 1 at random (23 MB) | 137 MB | 389 MB | 1.4 GB |
| The same with 3,000 blocks of each type, and 64 values for each word (317 MB) | 930 MB | 2.0 GB | 5.6 GB |

The last two have many words that could be tags, since they have few values. Each such word of a common
type costs every core 2.5 to 10 KB, up to about 350 MB a core in all. If memory is short, lower
`STET_CORES`. The report is the same.

On any number of cores, it also takes about 150 bytes for each word of a type's longest instance, 400 for
each type, and 500 for each 4 KB page that has a block. In a declared or guessed array, only the head and
the first element cost that much, so one of four million words takes about 70 MB. A snapshot's whole text
is held too if it comes through a pipe, is malformed, or is saved again while it's being read.

## What's proved

Stet's compiler proves the rules below of the code that the command runs, for any snapshots and any number
of cores. **They don't say that a finding is right**, so a block that's listed as extra garbage may still
be live. Nor do they say that any field is ever found to be data. The second column is for a programmer
who wants to read the claim.

| What | The claim is on |
|-|-|
| No file can crash the reading of a snapshot, short of using up memory. | `loading.load`, and all of dump.stet |
| The blocks of an accepted snapshot are aligned, not empty, within memory, in order and apart. | `Loaded`, `Snapshot` |
| Once a snapshot has been refused, no report is begun. | `main` |
| Looking up a word gives what a plain search of the blocks would: whether it's null, a start, a middle or invalid, and which block it points at. Each root's block is right too. | `Lookup.resolve`, `digest.targets_of_roots` |
| Whatever is called data, even by `--data`, comes with a value that can't be a valid link, and that a block of that type really held in that field. For a tag's case, the value was beside that tag, in the same head or the same element. | `layouts.learn`, `report.write_layouts` |
| A field, or a case of a tagged one, is only called data if its counts show more invalid values than ones that lead to a block, or if `--data` names it. | the same, and `stated.apply` |
| A `--data` statement changes the finding of no field but its own, and changes no field's counts. | `stated.apply` |
| Adding statements never makes the refined trace keep more, and never changes the cautious trace. | `stated.more_statements_keep_no_more` |
| The refined trace passes over a word just when the findings that were handed to the report call it data. So doubtful fields keep their targets, and so does a tagged field without its tag. | `Graph.of`, `main` |
| If two elements of one type have the same words, the refined trace passes over the same ones in each, wherever they stand. | `findings.equal_elements_are_treated_alike` |
| An element's word is only passed over if its row, or its tag's case, says data, with an invalid value that's really in that place of an element. | `findings.ignored_words_are_shown_to_be_data` |
| Each word of a block belongs to just one field. That it's counted in that field's row is only tested. | `Form.field_at`, `Form.field_count` |
| A type that `--array` names is split as it declares. Any other is only an array with `--guess-arrays`. | `layouts.learn` |
| The guess finds an array just if it's given three or more different lengths. HEAD is then the shortest, and each length leaves a whole number of elements. That `--guess-arrays` gives it all of a type's lengths, and uses its answer, is only tested. | `forms.guess` |
| Each trace keeps just the blocks that the roots lead to, through the words that it doesn't pass over. | `analysis.sift`, by `Traces.are_of` |
| The refined trace never keeps a block that the cautious trace frees. | the same |
| The list of extra garbage has just the blocks that only the cautious trace keeps, in the order of NOTES.md, as far as its limit. If data words in blocks that both traces keep point at one, its holder is the first of those words, with its real value. Otherwise it has none. | `analysis.sift`, by `garbage.is_listing` |

The proofs about findings and traces begin with the blocks that the reader returns, and end with the
results that are handed to the report. Reading the right numbers, passing on each snapshot and option,
counting and printing are only tested. Those proofs also only cover runs that finish: nothing proves
that the analysis can't crash or hang.

Some of the bookkeeping that they rely on is checked on every run, and a slip there would stop the
command. DESIGN.md lists those checks.

## What's only tested

**Reading.** Tests check that the text is read as the right blocks and numbers, that a good snapshot is
accepted, and that a malformed or cut-off one is refused with the right reason. They compare the fast
reader with a plain parser, and try zero bytes, lone CRs and lost starts all over random snapshots and in
a large one. They also save a file again while it's being read, on a simulated disk and on the real one,
and check that the two saves aren't mixed.

**The findings and the report.** These things are tested, and not proved:

- Each field's counts are right, and every word is counted in exactly one field.
- The findings and tags are the ones that the rules above give, and the value that's shown is the first
  invalid one.
- A guess is given all of a type's lengths, picks the largest SIZE that fits them, and is used.
- A statement is used whenever its row has an invalid value. Each one that's left out, or relies on a
  guess, gets its line on standard error.
- The options have their effect, and the totals of blocks and words are right, as is all that's printed.

On random heaps, the whole report is compared with that of a plain version of the program. The findings
and traces of both are also compared with a slow model of the rules. Both comparisons cover declared and
guessed arrays, and `--data`.

**Simulated games, whose truth is known.** Tests check these results:

- The true layouts and live blocks are recovered from five million words, and the report is the same on
  one core or several. A heap of four million blocks is traced correctly too.
- Millions of words of tag and value pairs give just the true extra garbage, whether the array is
  declared or guessed. So do hundreds of statements about a million words.
- An unrelated neighbor isn't taken for the tag of a few hundred links, of which up to 30% are stale, and
  a real tag still is.

**Speed.** A test checks that the time grows in proportion to the snapshots, types, arrays, chains and
extra garbage. The figures for time and memory were measured by hand.
