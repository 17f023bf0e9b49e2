// Opens a snapshot, and chooses how to read it.
//
// A large file is read in parts, so that its text is never all in memory. But if it turns out to be
// malformed, changes meanwhile or can't be read that way, it's read again whole. A small file or a
// pipe is read whole from the start.

import cores
import io
import ./dump
import ./joining { join }
import ./loaded { Loaded, in_segments }
import ./saves
import ./segment { Segment }
import ./splitting { Sizes }

// For a smaller file, huge pages would only cost memory.
const huge_file_bytes = 32 << 20

// A file that changes each time that it's read whole is refused after this many tries.
const most_readings = 3

// The spare segments are an earlier snapshot's. Using their memory is quicker than asking for more.
pub fn load(path: Path, take spare: List<Segment>, sizes: Sizes = Sizes {}) -> Loaded {
  claim never panics

  file = io.open(path)
  stat = file.stat()

  // Something like a pipe can only be read once.
  if stat.kind is not :file { return parse(file.read_all(), sizes) }
  if stat.size <= sizes.piece_bytes { return parse(read_whole(file), sizes) }

  match try_in_parts(file, spare, sizes) {
    :loaded(loaded) => loaded
    // Reading it whole either works, or fails with the reason that the user should see.
    :malformed | :changed | :unreadable => parse(read_whole(file), sizes)
  }
}

// A file that shrinks while it's read is `unreadable`.
type Attempt = loaded(Loaded) | malformed | changed | unreadable

// This only fails if the text is well formed, but its blocks can't all be in one heap.
fn try_in_parts(file: io.File, take spare: List<Segment>, sizes: Sizes) -> Attempt {
  reading = saves.unless_changed(file, bytes => {
    size = Size.of(bytes) else fail file.error(:too_large)
    if size > huge_file_bytes { cores.use_huge_pages() }
    splitting.read_file(file, size, replace(edit spare, []), sizes)
  }) catch io.Error(_) {
    return :unreadable
  }

  parsed = reading else return :changed
  pieces = parsed else return :malformed
  :loaded(join(pieces) else return :malformed)
}

fn read_whole(file: io.File) -> List<u8> {
  for _ in 0..most_readings {
    text = saves.unless_changed(file, _ => file.read_all()) else continue
    return text
  }

  fail file.error(:changed)
}

// The fast reader only finds out whether a text is malformed. The plain parser then reads it again,
// to say what's wrong and where.
pub fn parse(text: [u8], sizes: Sizes = Sizes {}) -> Loaded {
  claim never panics
  claim terminates

  if splitting.read_text(text, sizes) is some(pieces) and join(pieces) is some(loaded) {
    return loaded
  }

  in_segments(dump.parse(text))
}
