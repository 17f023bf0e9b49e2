// What the user knows about the links of the machine that made the snapshots.

import ./dump
import ./snapshot { hex }

pub data Machine {
  starts_only: Bool = false,  // whether links always point at a block's first byte
  nulls: List<Span> = [],  // what a link may hold, besides 0, when it doesn't point into the heap
}

pub fn Machine.is_null(self, word: u32) -> Bool {
  word == 0 or @nulls.any(span => span.low <= word <= span.high)
}

// Both ends are included.
pub type Span { pub readonly low: u32, pub readonly high: u32 } where low <= high

Span is Shown {
  fn text(self) -> Text { "{hex(@low)}-{hex(@high)}" }
}

pub Span is FromText {
  misfit = "must be a 32-bit number, or a range such as 0x8000-0xffff"

  fn read(text: Str) -> Span? {
    (from, to) = text.cut('-')
    low = try dump.parse_word(from)
    high = try dump.parse_word(to else from)
    if low <= high { Span { low, high } } else { none }
  }
}
