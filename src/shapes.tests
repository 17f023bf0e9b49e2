fn surveyed(count: Int, enough: Int, block: fn(Int) -> (Int, List<Int>)) -> Shapes {
  // A survey always looks at a segment's first block.
  segments = List.filled_by(count, i => {
    (type_number, words) = block(i)
    var segment = Segment {}
    segment.add(4, u32(type_number), words.map(word => u32(word)))
    segment
  })

  var shapes = Shapes.new()
  shapes.survey(segments, enough)
  shapes
}

test "a word has a column unless it has too many values to be a tag" {
  shapes = surveyed(600, 64, i => (7, [i % 64, i % 65, 0, i]))
  shape = shapes.list[shapes.find(7, 4)]
  expect shape.columns[..4] == [1, no_column, 2, no_column] and shape.columns_before(3) == 2
  expect shapes.find(7, 3) == no_shape and shapes.find(8, 4) == no_shape
}

test "rare shapes and long blocks are stored, as are shapes whose values are still growing" {
  expect surveyed(63, 64, _ => (7, [0])).list.size == 1
  expect surveyed(64, 64, _ => (7, List.filled(row_words, 0))).list.size == 2
  expect surveyed(64, 64, _ => (7, List.filled(row_words + 1, 0))).list.size == 1
  expect surveyed(100, 64, i => (7, [i / 2])).list.size == 1
}

test "shapes past the most that fit are stored" {
  shapes = surveyed(max_shapes + 50, 1, i => (i << 20, [0]))
  for i in 0..max_shapes + 50 {
    expect shapes.find(u32(i << 20), 1) == (if i + 1 < max_shapes { i + 1 } else { 0 })
  }
}
