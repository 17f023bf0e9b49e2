roots 0x1000

# Monsters: the next monster, gold, what's carried, and who's being chased.
0x1000 1: 0x1010 4152 0x1020 0  # 4152 gold is 0x1038, the address of a slot that was dropped.
0x1010 1: 0 250 0x1028 0

# Slots: 1 and a number of arrows, or 2 and an item.
0x1020 2: 1 12
0x1028 2: 2 0x1030
0x1038 2: 2 0x1040

# Items: four letters of a name.
0x1030 3: 0x65706f72
0x1040 3: 0x706d616c
end
