test "the positions are those of the bits that were set" (chosen: List<u16>, is_largest: Bool) {
  size = if is_largest { most_bytes } else { 16 }
  wanted = Set.of(chosen.map(at => u16(Int(at) % (8 * size)))).keys().sorted()
  var bitmap = List.filled(size, u8(0)), found = List.filled(8 * size, u16(0))
  for at in wanted { set(edit bitmap, at) }

  count = positions(bitmap, edit found)
  expect found[..count] == wanted
  expect count_set(bitmap) == count
  expect first_positions(bitmap, 3) == wanted.first_items(3).map(at => u32(at))
  expect wanted.all(at => has(bitmap, at)) and has(bitmap, 5) == wanted.has(5)
}
