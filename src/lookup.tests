import random
import ./plain/heap { Heap, no_block }
import ./loaded { as_snapshot }
import ./loading
import ./splitting { Sizes }

test "each word has the aim and the target that the plain version gives it" (
  seed: u32,
  starts_only: Bool,
  has_nulls: Bool,
) {
  var rng = random.new(seed), text = "", address = 400
  for _ in 0..rng.below(20) {
    size = 1 + rng.below(if rng.chance(0.03) { 2 * batch_words } else { 9 })
    words = List.filled_by(size, _ => if rng.chance(0.2) { 0 } else { 2 * rng.below(500) })
    text.add("{address} 1: {words.map(word => "{word}").join(" ")}\n")
    address += 4 * (size + rng.below(3))
  }

  span = Span.read("380-520") else panic("it's a span")
  machine = Machine { starts_only, nulls: if has_nulls { [span] } else { [] } }
  loaded = loading.parse("roots\n{text}end", Sizes { piece_bytes: 100 })
  plain = Heap.of(as_snapshot(loaded.segments, loaded.roots), machine)
  index = Index.of(loaded.segments)

  var lookup = Lookup.new(), first = 0
  for segment in loaded.segments {
    lookup.resolve(index, machine, segment.words)
    var targets = List<Target>(), middles = List<u32>()
    for i, word in segment.words {
      (aim, target) = (plain.aims[first + i], plain.targets[first + i])
      expect lookup.aims[margin + i] == aim
      expect bits.has(lookup.pointers, i) == (target != no_block)
      if aim is :start { targets.push(2 * target) }
      if aim is :middle {
        targets.push(2 * target + 1)
        middles.push(word)
      }
    }

    expect lookup.targets == targets and lookup.middles == middles
    first += segment.words.size
  }
}
