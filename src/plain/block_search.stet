// Finds the block that has an address, by a binary search.
//
// This is the reference for src/index.stet. Only the tests run it, so keep it simple, and don't
// merge it with the code that it checks.

import ../meaning { Object, are_apart, owner_of }
import ../snapshot { Block, Snapshot }

pub data Hit { block: u32, is_start: Bool }

pub spec fn objects_in(snapshot: Snapshot) -> [Object] {
  snapshot.blocks.map(block => Object {
    address: block.address,
    type_number: block.type_number,
    words: snapshot.words[block.first..block.first + block.size],
  })
}

pub fn find(snapshot: Snapshot, address: u32) -> Hit? {
  spec objects = objects_in(snapshot)
  claim match result {
    some(hit) => owner_of(objects, address) == Int(hit.block)
      and hit.is_start == (objects[hit.block].address == address)
    none => owner_of(objects, address) is none
  }

  after = snapshot.blocks.partition_point(block => block.address <= address)
  proof only_last_can_own(objects, after, address)
  block = try snapshot.blocks.get(after - 1)
  if address >= block.end() { return none }
  Hit { block: u32(after - 1), is_start: block.address == address }
}

proof fn only_last_can_own(objects: [Object], after: Int, address: Int) {
  require are_apart(objects), 0 <= after <= objects.size
  require after == 0 or objects[after - 1].address <= address
  require after == objects.size or address < objects[after].address
  claim owner_of(objects, address)
    == if after > 0 and address < objects[after - 1].end() { some(after - 1) } else { none }

  if owner_of(objects, address) is some(at) {
    if at < after - 1 { meaning.objects_rise(objects, at, after - 1) }
    if at > after { meaning.objects_rise(objects, after, at) }
  }
}
