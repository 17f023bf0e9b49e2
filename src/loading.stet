// Reads a snapshot on all cores, and never holds the whole text of a large file.
//
// This only finds out whether a snapshot is malformed. The plain parser then reads it again, to say
// what's wrong and where.

import cores
import file_details
import io
import system { FileTime }
import ./dump
import ./joining { join }
import ./loaded { Loaded, in_segments }
import ./piece { Piece }
import ./segment { Segment }
import ./splitting { Sizes, flattened, read_part }

// For a smaller file, huge pages would only cost memory.
const huge_file_bytes = 32 << 20

// A file that changes each time that it's read whole is refused after this many tries.
const most_readings = 3

// The spare segments are an earlier snapshot's. Using their memory is quicker than asking for more.
pub fn load(path: Path, take spare: List<Segment>, sizes: Sizes = Sizes {}) -> Loaded {
  claim never panics

  // Something like a pipe can only be read once.
  file = io.open(path)
  if file.stat().kind is not :file { return parse(file.read_all(), sizes) }

  // If reading it in parts fails, reading it whole either works or reports why not.
  pieces = read_large_file(file, spare, sizes) catch io.Error(_) { none }
  if pieces is some(found) and join(found) is some(loaded) { return loaded }
  parse(read_whole(file), sizes)
}

// What's read from a file only counts if this is the same before and after, or it could be part of
// one save and part of another. A save can put the `modified` time back, but not `changed`.
type Version { size: Int, modified: FileTime, changed: FileTime }

fn version_of(file: io.File) -> Version {
  details = file_details.metadata_of(file)
  Version { size: details.size, modified: details.modified, changed: details.changed }
}

fn read_whole(file: io.File) -> List<u8> {
  for _ in 0..most_readings {
    before = version_of(file)
    text = file.read_all()
    if version_of(file) == before { return text }
  }

  fail file.error(:changed)
}

pub fn parse(text: [u8], sizes: Sizes = Sizes {}) -> Loaded {
  claim never panics
  claim terminates

  if splitting.read_text(text, sizes) is some(pieces) and join(pieces) is some(loaded) {
    return loaded
  }

  in_segments(dump.parse(text))
}

// Returns none if the file is small or malformed.
fn read_large_file(file: io.File, take spare: List<Segment>, most: Sizes) -> List<Piece>? {
  before = version_of(file)
  size = try Size.of(before.size)
  if size <= most.piece_bytes { return none }

  if size > huge_file_bytes { cores.use_huge_pages() }
  sizes = most.for_text(size)
  var (parts, _) = cores.fold_stream(
    Supply { size, spare, sizes },
    Supply.next,
    :any_order,
    List<(Size, List<Piece>?)>(),
    (take job) => {
      (
        job.from,
        read_part(job.from, size, sizes, take job.spare, (at, edit into) => {
          if file.read_at(at, edit into) < into.size { fail file.error(:changed) }
        }),
      )
    },
    (edit found, take done) => found.push(done),
  )

  if version_of(file) != before { fail file.error(:changed) }
  parts.sort_by_int(part => part.0)
  var in_order = List<List<Piece>?>()
  for (_, pieces) in take parts { in_order.push(pieces) }
  flattened(in_order)
}

// Hands out the parts of a file, each with some of the spare segments.
type Supply { size: Size, spare: List<Segment>, sizes: Sizes, given: Size = 0 }
type Job { from: Size, spare: List<Segment> }

fn Supply.next(edit self) -> Job? {
  from = @given
  if from >= @size { return none }
  @given = min(from + @sizes.part_bytes, @size)
  wanted = @sizes.part_bytes.ceil_div(@sizes.piece_bytes)
  Job { from, spare: @spare.split_off(max(@spare.size - wanted, 0)) }
}
