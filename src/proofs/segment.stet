part of segment

pub proof fn firsts_rise(segment: Segment, from: Int, to: Int) {
  require segment.is_laid_out(), 0 <= from <= to <= segment.addresses.size
  claim segment.firsts[from] <= segment.firsts[to]
}

pub proof fn blocks_rise(segment: Segment, from: Int, to: Int) {
  require segment.has_sound_blocks(), 0 <= from <= to < segment.addresses.size
  claim segment.addresses[from] <= segment.addresses[to]
    and segment.end_of(from) <= segment.end_of(to)

  if from < to { blocks_rise(segment, from, to - 1) }
}

// Which of the first `count` blocks has this word.
pub spec fn block_with(segment: Segment, word: Int, count: Int) -> Int {
  require segment.is_laid_out(),
    0 <= count <= segment.addresses.size,
    0 <= word < segment.firsts[count]
  claim 0 <= result < count and segment.firsts[result] <= word < segment.firsts[result + 1]

  if segment.firsts[count - 1] <= word { count - 1 } else { block_with(segment, word, count - 1) }
}
