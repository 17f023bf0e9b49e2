part of digest

spec fn Setting.memory(self) -> Memory {
  @memories.get(@snapshot) else Memory { objects: [], roots: [], machine: @machine }
}

spec fn Setting.is_true(self) -> Bool {
  @snapshot < @memories.size
    and @memory().objects == @index.objects
    and identical(@memory().machine, @machine)
    and 4 * span_of(@memory()) <= limit_of(@width)
}

// Whether the part is a true one of this snapshot, whose tags are in this census.
spec fn Setting.gave(self, made: Part, counter: Census) -> Bool {
  made.is_true(@memory(), @shapes.list) and made.has_targets(@memory()) and made.has_tags(counter)
}

spec fn are_jobs_of(memory: Memory, jobs: [Job]) -> Bool {
  every job in jobs { is_run_of(memory.objects, job.first_block, job.segment) }
}

pub proof fn targets_fit(memory: Memory, words: [u32]) {
  claim every target in targets_in(memory.objects, memory.machine, words) {
    0 <= target < 2 * memory.objects.size
  }
}

proof fn part_keeps_tags(made: Part, earlier: Census, later: Census) {
  require made.has_tags(earlier), later.extends(earlier)
  claim made.has_tags(later)
}

proof fn part_stays_true(made: Part, memory: Memory, list: [Shape], longer: [Shape]) {
  require made.is_true(memory, list), list.is_prefix_of(longer)
  claim made.is_true(memory, longer)
}

proof fn digest_is_added(digests: [Digest], before: Counts, after: Counts, made: Digest) {
  require are_true(digests, before), after.shapes.extends(before.shapes)
  require identical(after.memories, before.memories + [made.memory]),
    after.censuses.size == before.censuses.size
  require every k, it in after.censuses {
    it.is_true(after.memories, after.shapes) and it.extends(before.censuses[k])
  }

  require made.is_true(after.shapes.list), made.can_be_traced(after.censuses)
  claim are_true(digests + [made], after)

  prove every earlier in digests {
    every it in earlier.parts {
      it.is_true(earlier.memory, after.shapes.list)
        and it.worker < after.censuses.size
        and it.has_tags(after.censuses[it.worker])
    }
  } by {
    part_stays_true(it, earlier.memory, before.shapes.list, after.shapes.list)
    part_keeps_tags(it, before.censuses[it.worker], after.censuses[it.worker])
  }
}

pub proof fn part_has_block(holder: Part, memory: Memory, list: [Shape], at: Int) {
  require holder.is_true(memory, list), 0 <= at < holder.roster.entries.size
  claim holder.first_block + holder.roster.entries.size <= memory.objects.size
    and holder.stored.is_true(memory)

  spec object = memory.objects[holder.first_block + at]
  claim holder.roster.addresses[at] == object.address
  claim shapes.is_shape_of(
    list,
    shape_in(holder.roster.entries[at]),
    object.type_number,
    object.words.size,
  )
}
