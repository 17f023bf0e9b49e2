# How heapsift is built

This page is for someone who's going to change the program. README.md says what it does, what's proved
and what's only tested, and NOTES.md has the rules that it must keep.

## The steps

Snapshots are taken one at a time, each on all cores, and only a digest of each is held.

| Step | Modules | How |
|-|-|-|
| Read | loading, saves, splitting, piece, numbers, joining, loaded | A file is split into pieces, whose numbers are converted sixteen at a time. Lines near a comment or odd spacing go to the plain parser (dump), at about a third of the speed. |
| Look up | index, cells, lookup | One read of a table gives an address's block. |
| Count | digest, shapes, census, rows, prefixes, stored | The fields and possible tags of common blocks are counted at once, and their words are dropped. Rare blocks, and the far ends of long ones, are stored. |
| Learn | forms, layouts, stated | The counts and the stored blocks are added up. An array's elements are only pooled here, so a guess needs no second reading. Each `--data` then changes one row. |
| Trace | graph, tracing, garbage | The cautious trace carries on from the refined one, and both sweep the heap in order of address. |
| Print | report | The rows are written on all cores. |

## Words

| Word | Meaning |
|-|-|
| aim | What a word would point at if it were a link: nothing, a block's start, its middle, and so on. |
| witness | A value that can't be a valid link, and the place where it was seen. |
| form | Whether a type is a record or an array. |
| head | The words of an array before its first element, which is HEAD in `--array`. |
| declared | Said by `--array`. |
| stated | Said by `--data`. |
| shape | A type and a length that are common enough for their blocks to be counted as they're read. |
| stored | A block that has no shape is stored until the end, apart from its prefix. |
| prefix | A long block's first words, which were counted and dropped because they can't be tags. |
| kept | A block is kept if a trace reaches it. |

## What checks the fast code

Four things check the fast code. **Don't merge any of them with it**, however alike they look, or one slip
would change both.

- **The spec functions** are the terms of the claims. The main ones are in src/meaning.stet,
  src/liveness.stet, the top of src/forms.stet, and the ends of src/findings.stet and src/stated.stet.
  Most lemmas are in src/proofs.
- **The plain parser,** src/dump.stet, is the reference for the fast reader. It also words each refusal.
- **The plain version,** in src/plain, is the reference for the analysis, and only the tests run it. It has
  its own proofs of the lookup, the value that's shown for data, both traces, and the list of extra garbage
  with its first holders.
- **The slow model,** in src/model.tests, checks both versions. They share the rules in src/evidence.stet,
  src/findings.stet, src/forms.stet and src/stated.stet, so comparing them with each other can't check those.

To change a rule, change it in the plain version and the model too.

The proofs rely on a few facts that are checked on every run: that each segment was digested once, that a
stored block is the one that was asked for, that a tag's values were all counted, and that a tagged field
has an invalid value.

## Tests

A change has to pass both of these:

    stet prove --thorough
    stet test --thorough --scripts

Most modules have their tests beside them. These files have the helpers that tests share:

| File | What it has |
|-|-|
| src/command.tests | It runs the real main on a simulated machine. |
| src/games.tests | It makes random snapshots, and takes them through the fast code. Some fill the table of shapes, or have targets of three bytes. |
| src/placing.tests | It lays out blocks at awkward addresses, for the two searches. |
| test/heapsift.py | It runs the built program, for the Python scripts beside it. Those try large inputs, real saves and the growth of the time. |

To time a change, write eight snapshots of a typical game, and run the program on them:

    stet build -o tmp/heapsift
    mkdir -p tmp/load && bench/game.py tmp/load 8 2000000
    time tmp/heapsift tmp/load/*.heap > /dev/null
