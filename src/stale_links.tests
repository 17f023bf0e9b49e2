// Checks what's learned against the truth, and not against the rules, in heaps where some links are
// stale. The findings are inferences, which enough bad luck can fool, so the seeds are fixed.

import random { Rng }
import ./findings { Class }
import ./games { Game }
import ./machine { Machine }

const weapon = 0x10_0000

// A monster has a level, an item and another level. Its item is a number if its first level is
// `number_level`, and otherwise a link, which may be stale.
fn item_class(seed: Int, stale_chance: F64, number_level: Int?) -> Class {
  var rng = random.new(seed), text = "{weapon} 2: 0\n"
  for i in 0..300 + rng.below(700) {
    (before, after) = (random_level(edit rng), random_level(edit rng))
    item = if before == number_level {
      if rng.chance(0.05) { weapon + rng.below(4) } else { 1 + rng.below(99) }
    } else {
      if rng.chance(stale_chance) { weapon + 4 + 4 * i } else { weapon }
    }

    text.add("{0x1000 + 12 * i} 1: {before} {item} {after}\n")
  }

  game = Game {
    texts: ["roots\n{text}end"],
    machine: Machine {},
    worker_count: 1,
    piece_bytes: 5000,
  }

  game.learned().layouts[1].fields[1].class
}

// The high levels are rare, so each has only a few monsters.
fn random_level(edit rng: Rng) -> Int {
  var level = 1
  while level < 60 and rng.chance(0.8) { level += 1 }
  level
}

test "a neighbor that has nothing to do with a link never costs it its targets" {
  expect item_class(each(0..40), each(0.05, 0.15, 0.3), none) is :untagged(:doubtful(_))
}

test "a real tag is found, even if there are more stale links than numbers" {
  :tagged(split, _) =
    item_class(each(0..20), each(0.0, 0.05, 0.3), 3) else panic("no tag was found")
  expect split.tag_offset == 0
  expect split.cases.any(case => case.tag == 3 and case.verdict is :data(_))
}
