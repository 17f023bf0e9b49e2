test "addresses come back as they went in" (far: List<u32>, near: List<u16>) {
  all = far + near.map(step => u32(region_bytes - 100) + step) + [0xffff_ffff]
  rising = Set.of(all.map(address => address & ~3)).keys().sorted()
  packed = Addresses.of(rising)
  expect List.filled_by(packed.size(), position => packed.at(position)) == rising
}
