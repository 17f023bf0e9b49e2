// Words the findings for a person to read.

import ./heap { Heap }

type Amount { blocks: Int = 0, words: Int = 0 }

Amount is Shown {
  fn text(self) -> Text { "{counted(@blocks, "block")} ({counted(@words, "word")})" }
}

fn counted(count: Int, noun: Str) -> Text {
  "{count.with_commas()} {noun}{if count == 1 { "" } else { "s" }}"
}

fn amount_where(heap: Heap, is_included: fn(Int) -> Bool) -> Amount {
  var amount = Amount {}
  for position, block in heap.blocks {
    weight = Int(is_included(position))
    amount.blocks += weight
    amount.words += weight * block.size
  }

  amount
}

pub fn trace_summary(name: Str, heap: Heap, kept: [Bool]) -> Text {
  """
    Snapshot {name}: {amount_where(heap, _ => true)}, {counted(heap.root_targets.size, "root")}
      cautious trace: keeps {amount_where(heap, i => kept[i])}, frees {amount_where(heap, i => not kept[i])}

    """
}
