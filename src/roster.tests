test "shapes and addresses come back as they went in" (far: List<u32>, steps: List<u8>) {
  var all = far + [0xffff_ffff], address: u32 = 4
  for step in steps.first_items(100).repeat(5) + [1, step_limit - 1, step_limit] {
    address += word_bytes * u32(step % 80)
    all.push(address)
  }

  rising = Set.of(all.map(it => it & ~3)).keys().sorted()
  block_shapes = List.filled_by(rising.size, i => u16(max_shapes - 1 - 341 * i % max_shapes))
  roster = Roster.of(block_shapes, rising)
  expect List.filled_by(rising.size, position => roster.address_at(position)) == rising
  expect roster.entries.map(entry => u16(shape_in(entry))) == block_shapes
}
