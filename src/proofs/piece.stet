part of piece

spec fn is_line_gap(gaps: [Gap], at: Int) -> Bool {
  gaps.get(at) is some(gap)
    and (gap == line_feed or gap == carriage_return or gap == trailing_space)
}

// Whether this gap, if it ends a line, is at least three after the last one that did.
spec fn is_after_header(gaps: [Gap], at: Int) -> Bool {
  not is_line_gap(gaps, at) or not (is_line_gap(gaps, at - 1) or is_line_gap(gaps, at - 2))
}

proof fn lines_are_long(gaps: [Gap], count: Int, marks: [u8], starts: [u16]) {
  require every at in 0..8 * marks.size {
    bits.is_set(marks, at) == (at < count and is_line_gap(gaps, at))
  }

  require every at in 0..count { is_after_header(gaps, at) }
  require bits.lists(marks, 8 * marks.size, starts)
  claim every start in starts { start < count }
  claim every start in starts { start <= starts[starts.size - 1] } by {
    if start > starts[starts.size - 1] { bits.rank_grows(marks, starts[starts.size - 1], start) }
  }

  claim every i in 1..starts.size { starts[i - 1] + 3 <= starts[i] } by {
    if starts[i] <= starts[i - 1] { bits.rank_grows(marks, starts[i], starts[i - 1]) }
  }
}
