import ../placing { Length, Placing }

fn expect_linear_answers(placed: Placing) {
  blocks = placed.blocks
  longest = Int(blocks.map(block => block.size).max() else 0)
  snapshot = Snapshot.of(blocks, List.filled(longest, u32(0)), [])
  for address in placed.addresses {
    expect find(snapshot, address) == placing.linear_search(blocks, address)
      .map(position => Hit { block: u32(position), is_start: blocks[position].address == address })
  }
}

test "the binary search finds the edges of each block as a linear one does" (
  lengths: List<(Length?, Length)>,
  elsewhere: u32,
) {
  expect_linear_answers(placing.around_edges(lengths, elsewhere))
}

test "the binary search finds every byte, at the bottom of memory and at the top" {
  expect_linear_answers(placing.every_byte(is_at_top: each(false, true)))
}
