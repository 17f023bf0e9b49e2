part of meaning

pub proof fn objects_are_the_blocks(segments: [Segment]) {
  require are_sound(segments)
  claim are_split_into(objects_of(segments, segments.size), segments)

  first_objects_are_the_blocks(segments, segments.size)
}

proof fn first_objects_are_the_blocks(segments: [Segment], count: Int) {
  require are_sound(segments), 0 <= count <= segments.size

  spec objects = objects_of(segments, count)
  claim objects.size == first_block_of(segments, count)
  claim every k in 0..count { is_run_of(objects, first_block_of(segments, k), segments[k]) }
  claim are_apart(objects)

  if count == 0 { return }
  first_objects_are_the_blocks(segments, count - 1)
  earlier = objects_of(segments, count - 1)
  last = segments[count - 1]
  prove objects.size == earlier.size + last.addresses.size
  prove every at in 0..last.addresses.size {
    objects[earlier.size + at] == object_in(last, at)
      and object_in(last, at).end() == last.end_of(at)
  }

  prove every i in earlier.size..objects.size {
    objects[i].address == last.addresses[i - earlier.size]
      and objects[i].end() == last.end_of(i - earlier.size)
  }
}

pub proof fn objects_rise(objects: [Object], i: Int, j: Int) {
  require are_apart(objects), 0 <= i < j < objects.size
  claim objects[i].end() <= objects[j].address

  if i + 1 < j { objects_rise(objects, i, j - 1) }
}

// No other block has any of this one's addresses.
pub proof fn owner_is(objects: [Object], at: Int, address: Int) {
  require are_apart(objects), 0 <= at < objects.size
  require objects[at].address <= address < objects[at].end()
  claim owner_of(objects, address) == at
}

// Each block takes four bytes or more.
pub proof fn objects_are_few(objects: [Object], count: Int) {
  require are_apart(objects), 0 <= count <= objects.size
  claim count < 1 << 30 and (count == 0 or 4 * count + 4 <= objects[count - 1].end())

  if count > 0 { objects_are_few(objects, count - 1) }
}

// Which of the first `count` segments has this block.
pub spec fn segment_with(segments: [Segment], block: Int, count: Int) -> Int {
  require 0 <= count <= segments.size, 0 <= block < first_block_of(segments, count)
  claim 0 <= result < count
    and 0 <= block - first_block_of(segments, result) < segments[result].addresses.size

  if first_block_of(segments, count - 1) <= block {
    count - 1
  } else {
    segment_with(segments, block, count - 1)
  }
}
