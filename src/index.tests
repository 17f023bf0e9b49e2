import ./cells { Target, no_target }
import ./placing { Length, Placing }
import ./snapshot { Block }

fn wanted_target(blocks: [Block], address: u32) -> Target {
  position = placing.linear_search(blocks, address) else return no_target
  u32(2 * position + Int(blocks[position].address != address))
}

fn expect_linear_answers(placed: Placing, per_segment: Int) {
  blocks = placed.blocks
  index = Index.of(blocks.chunks(per_segment).map(run => {
    var segment = Segment {}
    for block in run {
      segment.add(block.address, 0, List.filled(block.size, u32(0)))
    }

    segment
  }))

  for address in placed.addresses { expect index.find(address) == wanted_target(blocks, address) }

  in_range = placed.addresses.filter(address => index.low <= address <= index.high)
  var found = Batch {}
  for batch in in_range.chunks(most_addresses) {
    index.find_all(batch, List.filled_by(batch.size, i => u16(i)), edit found)
    expect found.targets[..batch.size] == batch.map(address => wanted_target(blocks, address))
  }
}

test "the index finds the edges of each block as a linear search does" (
  lengths: List<(Length?, Length)>,
  per_segment: u8,
  elsewhere: u32,
) {
  expect_linear_answers(placing.around_edges(lengths, elsewhere), 1 + per_segment % 4)
}

test "the index finds every byte, at the bottom of memory and at the top" {
  expect_linear_answers(placing.every_byte(is_at_top: each(false, true)), each(1, 7))
}
