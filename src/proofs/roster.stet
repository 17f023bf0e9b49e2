part of roster

proof fn steps_go_on(entries: [Entry], anchors: [Anchor], addresses: [u32], from: Int, to: Int) {
  require are_anchored(entries, anchors, addresses, from), from <= to <= entries.size
  require every at in from..to {
    has_step(entries[at], addresses, at) and entries[at] >= max_shapes
  }

  claim are_anchored(entries, anchors, addresses, to)
}

proof fn anchor_is_added(entries: [Entry], anchors: [Anchor], addresses: [u32], at: Int) {
  require are_anchored(entries, anchors, addresses, at),
    at < entries.size,
    entries.size == addresses.size
  require entries[at] < max_shapes
  claim if at < 1 << 32 {
    are_anchored(
      entries,
      anchors + [Anchor { position: u32(at), address: addresses[at] }],
      addresses,
      at + 1,
    )
  }
}
