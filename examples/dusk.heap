roots 0x2000

0x2000 1: 0x2010 90 0x2020 0
0x2010 1: 0 17 0x2028 0

0x2020 2: 1 8242  # 8242 arrows is 0x2032, which is inside an item that was dropped.
0x2028 2: 1 30

0x2030 3: 0x656e6f62
0x2040 3: 0x676e6972
end
