// A rising list of blocks' addresses, in two bytes each.

import ./snapshot { word_bytes }

const region_bytes = word_bytes << 16

// The addresses from position `first` on are in the region that starts at `base`.
type Region { first: u32, base: u32 }

pub type Addresses { offsets: List<u16>, regions: List<Region> }

pub simd fn Addresses.of(addresses: [u32]) -> Addresses {
  var regions = List<Region>(), first = 0
  while first < addresses.size {
    base = addresses[first] - addresses[first] % region_bytes
    regions.push(Region { first: u32(first), base })
    first = addresses.partition_point(address => address < Int(base) + region_bytes)
  }

  offsets = addresses.map(address => u16(address % region_bytes / word_bytes))
  Addresses { offsets, regions }
}

pub fn Addresses.size(self) -> Size { @offsets.size }

pub fn Addresses.at(self, position: Int) -> u32 {
  region = @regions[@regions.partition_point(it => it.first <= position) - 1]
  region.base + word_bytes * u32(@offsets[position])
}
