// These tests load a file while another program saves it over and over.
import file_details
import io
import random { Rng }
import sim
import system { FakeDisk, FileTime, OpenFile }
import ./loading
import ./splitting { Sizes }

// The other program.
port Saving {
  take_steps()
}

// It saves its texts in turn, each from the start of an empty file.
shared type Saver {
  file: io.File,
  texts: List<Text>,
  keeps_time: Bool,  // whether it puts the file's time back after each save, as `cp -p` does
  rng: Rng,
  steps_left: Int,
  saves: Int = 0,
  unwritten: List<u8> = [],
}

Saver is Saving {
  fn take_steps(edit self) {
    while @steps_left > 0 and @rng.chance(0.4) {
      @steps_left -= 1
      @step() catch e { panic("{e}") }
    }
  }
}

// Writes some or all of a save. README.md excepts saves within one tick of the disk's clock.
fn Saver.step(edit self) fails io.Error {
  sim.block_core(10ms)
  if @unwritten.is_empty() {
    @file.resize(0)
    @saves += 1
    @unwritten = copy @texts[@saves % @texts.size].bytes
  }

  size = if @rng.chance(0.8) { @unwritten.size } else { @rng.below(@unwritten.size) }
  @file.add(@unwritten[..size])
  @unwritten.remove_range(0, size)
  if @keeps_time and @unwritten.is_empty() { put_time_back() }
}

fn put_time_back() {
  file_details.set_times("live", FileTime.from_seconds(0), FileTime.from_seconds(0))
}

// A real read isn't done all at once, so this lets the other program in every two lines or so.
fn read_slowly(file: OpenFile, at: Int, edit into: [u8]) -> Int {
  var done = 0
  loop {
    Saving.take_steps()
    :ok(count) = Disk.read_at(file, at + done, edit into[done..min(done + 20, into.size)])
      else panic("the disk doesn't fail")
    if count == 0 { return done }
    done += count
  }
}

type SlowDisk {}

SlowDisk is Disk {
  fn read_at(self, file: OpenFile, at: Int, edit into: [u8]) -> Disk.read_at {
    :ok(read_slowly(file, at, edit into))
  }

  fn read_at_yielding(self, file: OpenFile, at: Int, edit into: [u8]) -> Disk.read_at_yielding {
    :ok(read_slowly(file, at, edit into))
  }

  forward open,
    open_like,
    open_to_change,
    open_above,
    save_target,
    draft,
    draft_in_turn,
    draft_like,
    create_to_replace,
    publish,
    copy_range,
    write_at,
    sync,
    sync_yielding,
    resize,
    reserve,
    truncate_and_reopen,
    size,
    stat_file,
    lock,
    is_locked,
    sync_parent,
    unlink,
    keep_open,
    free_space,
    close,
    real_path
}

// Returns whether the file was accepted. Each save's blocks have a type of their own.
fn expect_one_save(seed: Int, keeps_time: Bool) -> Bool {
  var rng = random.new(seed)
  saves = List.filled_by(2, type_number => List.filled(3 + rng.below(2), u32(type_number)))
  texts = saves.map(types => {
    "roots\n{List.filled_by(types.size, i => "{100 + 4 * i} {types[i]}: 0\n").join("")}end\n"
  })

  // The file is read in parts, or whole.
  sizes = Sizes { part_bytes: 30, piece_bytes: [16, 999][rng.below(2)] }
  steps_left = rng.below(12)
  with Fs, Disk, FileInfo, FileControl = FakeDisk.new() {
    file = io.open_to_write("live")
    file.add(texts[0])
    put_time_back()
    with Saving = Saver { file, texts, keeps_time, rng, steps_left }, Disk = SlowDisk {} {
      Saving.take_steps()
      loaded = loading.load("live", [], sizes) catch _ { return false }
      expect saves.has(loaded.segments.flat_map(segment => segment.type_numbers))
      true
    }
  }
}

test "however saves fall among the reads, a file is taken for one whole save, or refused" {
  set_time_limit(120s)
  keeps_time = each(false, true)
  var accepted = 0
  for seed in 0..2000 { accepted += Int(expect_one_save(seed, keeps_time)) }
  expect accepted > 500
}

test "a file isn't read in one step, which would keep the simulated saves out"
    with Fs, Disk, FileInfo, FileControl = FakeDisk.new() {
  io.save("live", "roots\nend\n")
  _ = loading.load("live", [])

  // The fake does this in one step, and so hides that a real one can mix two saves.
  expect Fs.read.calls.is_empty()
}
