Type 1: 4 instances of 4 words
    word    null   start  middle invalid  finding
       0       2       2       0       0  link
       1       0       1       0       3  data: 0xfa can't be a link (block 0x1010 of examples/dawn.heap)
       2       0       4       0       0  link
       3       4       0       0       0  doubtful: always null

Type 2: 5 instances of 2 words
    word    null   start  middle invalid  finding
       0       0       0       0       5  data: 0x1 can't be a link (block 0x1020 of examples/dawn.heap)
       1       0       2       1       2  tagged: depends on word 0
               0       0       1       2    if 0x1, data: 0xc can't be a link (block 0x1020 of examples/dawn.heap)
               0       2       0       0    if 0x2, link

Type 3: 4 instances of 1 word
    word    null   start  middle invalid  finding
       0       0       0       0       4  data: 0x65706f72 can't be a link (block 0x1030 of examples/dawn.heap)

Snapshot examples/dawn.heap: 7 blocks (16 words), 1 root
  cautious trace: keeps 7 blocks (16 words), frees 0 blocks (0 words)
  refined trace:  keeps 5 blocks (13 words), frees 2 blocks (3 words)
  extra garbage:  2 blocks (3 words)
    type 2: 1 block (2 words)
    type 3: 1 block (1 word)
    block 0x1038 (type 2) was held by 0x1038, in word 1 of block 0x1000 (type 1)
    block 0x1040 (type 3) was held by other extra garbage

Snapshot examples/dusk.heap: 6 blocks (14 words), 1 root
  cautious trace: keeps 5 blocks (13 words), frees 1 block (1 word)
  refined trace:  keeps 4 blocks (12 words), frees 2 blocks (2 words)
  extra garbage:  1 block (1 word)
    type 3: 1 block (1 word)
    block 0x2030 (type 3) was held by 0x2032, in word 1 of block 0x2020 (type 2)
