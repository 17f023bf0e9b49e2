// Finds a long block's prefix: those of its first words that can be counted and then dropped. It
// only saves memory, and has nothing to do with an array's head.
//
// A word only has to be stored if it could be a tag, or is next to one that could. In most arrays
// and strings, one snapshot shows that all but the far end have too many values for that.

import parallel
import ./findings { max_tag_values }
import ./shapes { row_words }
import ./stored { Instance }

// For each type, how many of its first words can't be tags.
pub type Prefixes { ruled_out: Map<u32, Size> }

pub fn Prefixes.new() -> Prefixes { Prefixes { ruled_out: Map() } }

pub fn Prefixes.ruled_out_in(self, type_number: u32) -> Size { @ruled_out.get(type_number) else 0 }

// A prefix is a multiple of a row's size. It leaves out the last word that was ruled out, whose
// neighbor could be a tag.
pub fn Prefixes.size_in(self, type_number: u32, block_size: Int) -> Size {
  if block_size < row_words { return 0 }
  min(block_size, max(@ruled_out_in(type_number) - 1, 0)) / row_words * row_words
}

// Rules out more words, going by some stored blocks of each type.
pub fn Prefixes.extend(edit self, groups: Map<u32, List<Instance>>) {
  type_numbers = groups.keys()
  counts = parallel.map(type_numbers, number => {
    instances = groups[number].sorted_by(instance => -instance.size())
    var offset = @ruled_out_in(number)

    // The values have to be too many for the word after it as well as for the word before.
    while stored.surely_exceeds(stored.having(instances, offset + 1), offset, max_tag_values) {
      offset += 1
    }

    offset
  })

  for i, number in type_numbers {
    if counts[i] > 0 { @ruled_out[number] = counts[i] }
  }
}
