// Reads a snapshot on all cores, and never holds the whole text of a large file.
//
// This only finds out whether a snapshot is malformed. The plain parser then reads it again, to say
// what's wrong and where.

import cores
import io
import parallel
import ./dump
import ./piece { Parser, Piece }
import ./segment { Segment }
import ./snapshot { Block, Snapshot }

// No segment is empty, and all their blocks are in order of address, as a Snapshot's are.
pub data Loaded { segments: List<Segment>, roots: List<u32> }

// A core takes a part of the text at a time, and reads it in pieces that fit in its cache.
pub data Sizes { part_bytes: Size = 1 << 20, piece_bytes: Size = 1 << 18 }

// A text of middling size has smaller parts, so that every core gets some.
fn Sizes.for_text(self, size: Int) -> Sizes {
  Sizes { ..self, part_bytes: min(@part_bytes, max(size / 8, 1 << 16)) }
}

// How far past the end of a part its last line is expected to run.
const slack = 1024

// For a smaller file, huge pages would only cost memory.
const huge_file_bytes = 32 << 20

const blocks_per_segment = 2048

// The spare segments are an earlier snapshot's. Using their memory is quicker than asking for more.
pub fn load(path: Path, take spare: List<Segment>, sizes: Sizes = Sizes {}) -> Loaded {
  // If reading it in parts fails, reading it whole either works or reports why not.
  pieces = read_large_file(path, spare, sizes) catch io.Error(_) { none }
  if pieces is some(found) and join(found) is some(loaded) { return loaded }
  parse(io.read(path), sizes)
}

pub fn parse(text: [u8], most: Sizes = Sizes {}) -> Loaded {
  sizes = most.for_text(text.size)
  parts = parallel.filled_by(text.size.ceil_div(sizes.part_bytes), part => {
    read_part(
      part,
      text.size,
      sizes,
      [],
      (at, edit into) => into.copy_from(text[at..at + into.size]),
    )
  })

  if flattened(parts) is some(pieces) and join(pieces) is some(loaded) { return loaded }
  in_segments(dump.parse(text))
}

// Returns none if the file is small or malformed, or is something like a pipe.
fn read_large_file(path: Path, take spare: List<Segment>, most: Sizes) -> List<Piece>? {
  stat = try io.stat(path)
  if stat.kind is not :file or stat.size <= most.piece_bytes { return none }

  if stat.size > huge_file_bytes { cores.use_huge_pages() }
  file = io.open(path)
  before = file.stat()
  sizes = most.for_text(before.size)
  (parts, _) = cores.fold_stream(
    Supply { part_count: before.size.ceil_div(sizes.part_bytes), spare, sizes },
    Supply.next,
    :any_order,
    List<List<Piece>?>.filled(before.size.ceil_div(sizes.part_bytes), none),
    (take job) => {
      (
        job.number,
        read_part(job.number, before.size, sizes, take job.spare, (at, edit into) => {
          if file.read_at(at, edit into) < into.size { fail file.error(:changed) }
        }),
      )
    },
    (edit found, take done) => { found[done.0] = take done.1 },
  )

  if file.stat() != before { fail file.error(:changed) }
  flattened(parts)
}

// Hands out the parts of a file, each with some of the spare segments.
type Supply { part_count: Int, spare: List<Segment>, sizes: Sizes, given: Int = 0 }
type Job { number: Int, spare: List<Segment> }

fn Supply.next(edit self) -> Job? {
  if @given == @part_count { return none }
  @given += 1
  wanted = @sizes.part_bytes.ceil_div(@sizes.piece_bytes)
  Job { number: @given - 1, spare: @spare.split_off(max(@spare.size - wanted, 0)) }
}

// Parses the lines that start in this part of a text of `size` bytes. `read` fills its buffer.
fn read_part<E>(
  part: Int,
  size: Int,
  sizes: Sizes,
  take spare: List<Segment>,
  read: fn(Int, edit [u8]) fails E,
) -> List<Piece>? {
  from = part * sizes.part_bytes
  end = min(from + sizes.part_bytes, size)
  var at = if from == 0 { 0 } else { line_start(from, end, read) }
  var parser = Parser.new(), pieces = List<Piece>(), buffer = List<u8>(), is_long_line = false
  var wanted = 0
  while at < end {
    wanted = if is_long_line { 2 * wanted } else { piece_size(end - at, sizes) }
    wanted = min(wanted, size - at)
    buffer.grow_to(wanted, 0)
    read(at, edit buffer[..wanted])

    lines = whole_lines(buffer[..wanted], end - at, is_last: at + wanted == size)
    is_long_line = lines.is_empty()
    if is_long_line { continue }
    text = if at == 0 { lines.strip_prefix(dump.byte_order_mark) else lines } else { lines }
    pieces.push(try parser.parse(text, spare.pop() else Segment {}))
    at += lines.size
  }

  pieces
}

// Shares out what's left of a part evenly, so that one snapshot's segments suit the next.
fn piece_size(left: Int, sizes: Sizes) -> Int {
  count = left.ceil_div(sizes.piece_bytes)
  if count == 1 { left + slack } else { left.ceil_div(count) + sizes.piece_bytes / 64 }
}

// Returns where the first line starts in this range, or else `end`.
fn line_start<E>(from: Int, end: Int, read: fn(Int, edit [u8]) fails E) -> Int {
  var buffer = [u8(0); slack]
  for at in from - 1..end by slack {
    edit bytes = buffer[..min(slack, end - at)]
    read(at, edit bytes)
    if bytes.find('\n') is some(found) { return at + found + 1 }
  }

  end
}

// Returns the lines that start within `limit` bytes, apart from one that's cut off.
fn whole_lines(text: [u8], limit: Int, is_last: Bool) -> [u8] {
  if limit <= text.size and text[limit - 1..].find('\n') is some(found) {
    return text[..limit + found]
  }

  if is_last { text } else { text[..(text.find_last('\n') else -1) + 1] }
}

fn flattened(take parts: List<List<Piece>?>) -> List<Piece>? {
  var pieces = List<Piece>()
  for part in take parts { pieces.append(try part) }
  pieces
}

// Returns none if the pieces don't add up to a snapshot.
fn join(take pieces: List<Piece>) -> Loaded? {
  var loaded = Loaded { segments: [], roots: [] }, has_ended = false, is_sound = true
  for piece in take pieces {
    if has_ended and not piece.is_blank { return none }
    has_ended = has_ended or piece.has_end
    loaded.roots.extend(piece.roots)
    if piece.segment.block_count() == 0 { continue }

    earlier_end = loaded.segments.last()?.last_block().end() else 0
    is_sound = is_sound and piece.is_sound and earlier_end <= piece.segment.addresses[0]
    loaded.segments.push(piece.into_segment())
  }

  if not has_ended or loaded.segments.sum(it => it.words.size) > dump.max_words { return none }
  if is_sound { loaded } else { in_segments(as_snapshot(loaded)) }
}

// This sorts the blocks, and fails if they can't all be in one heap.
pub fn as_snapshot(take loaded: Loaded) -> Snapshot {
  var blocks = List<Block>(), words = List<u32>()
  blocks.reserve(loaded.segments.sum(segment => segment.block_count()))
  words.reserve(loaded.segments.sum(segment => segment.words.size))
  for segment in take loaded.segments {
    base = u32(words.size)
    words.extend(segment.words)
    for at in 0..segment.block_count() {
      block = segment.block(at)
      first = base + block.first
      if Int(first) + block.size > words.size { panic("a block's words are in its segment") }
      blocks.push(Block { ..block, first })
    }
  }

  Snapshot.of(blocks, words, loaded.roots)
}

fn in_segments(snapshot: Snapshot) -> Loaded {
  segments = parallel.map(snapshot.blocks.chunks(blocks_per_segment).list(), blocks => {
    var segment = Segment {}
    segment.reserve(blocks.size, blocks.sum(block => Int(block.size)))
    for block in blocks {
      words = snapshot.words[block.first..Int(block.first) + block.size]
      segment.add(block.address, block.type_number, words)
    }

    segment
  })

  Loaded { segments, roots: snapshot.roots }
}
