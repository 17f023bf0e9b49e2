// Splits a snapshot's text at the ends of its lines, so that all the cores can parse it at once.

import cores
import io
import parallel
import ./dump
import ./piece { Parser, Piece }
import ./segment { Segment }

// A core takes a part of the text at a time, and reads it in pieces that fit in its cache.
pub data Sizes { part_bytes: Share = 1 << 20, piece_bytes: Share = 1 << 18 }
pub type Share = Int where 1 <= it <= 1 << 20

// A text of middling size has smaller parts, so that every core gets some.
fn Sizes.for_text(self, size: Size) -> Sizes {
  Sizes { ..self, part_bytes: min(@part_bytes, max(size / 8, 1 << 16)) }
}

// How far past the end of a part its last line is expected to run.
const slack = 1024

// Returns the pieces in order, or none if one is malformed.
pub fn read_text(text: [u8], most: Sizes) -> List<Piece>? {
  sizes = most.for_text(text.size)
  parts = parallel.filled_by(text.size.ceil_div(sizes.part_bytes), part => {
    read_part(
      part * sizes.part_bytes,
      text.size,
      sizes,
      [],
      (at, edit into) => into.copy_from(text[at..at + into.size]),
    )
  })

  flattened(parts)
}

// The same for a file of this size, which is read a piece at a time. The pieces take over the
// memory of the spare segments. It fails if the file has shrunk.
pub fn read_file(
  file: io.File,
  size: Size,
  take spare: List<Segment>,
  most: Sizes,
) -> List<Piece>? {
  sizes = most.for_text(size)
  var (parts, _) = cores.fold_stream(
    Supply { size, spare, sizes },
    Supply.next,
    :any_order,
    List<(Size, List<Piece>?)>(),
    (take job) => {
      (
        job.from,
        read_part(job.from, size, sizes, take job.spare, (at, edit into) => {
          if file.read_at(at, edit into) < into.size { fail file.error(:changed) }
        }),
      )
    },
    (edit found, take done) => found.push(done),
  )

  parts.sort_by_int(part => part.0)
  var in_order = List<List<Piece>?>()
  for (_, pieces) in take parts { in_order.push(pieces) }
  flattened(in_order)
}

// Hands out the parts of a file, each with some of the spare segments.
type Supply { size: Size, spare: List<Segment>, sizes: Sizes, given: Size = 0 }
type Job { from: Size, spare: List<Segment> }

fn Supply.next(edit self) -> Job? {
  from = @given
  if from >= @size { return none }
  @given = min(from + @sizes.part_bytes, @size)
  wanted = @sizes.part_bytes.ceil_div(@sizes.piece_bytes)
  Job { from, spare: @spare.split_off(max(@spare.size - wanted, 0)) }
}

// Parses the lines that start in the part at `from` of a text of `size` bytes. `read` fills its
// buffer. Returns none if one of them is malformed.
inline fn read_part<E>(
  from: Size,
  size: Size,
  sizes: Sizes,
  take spare: List<Segment>,
  read: fn(Size, edit [u8]) fails E,
) -> List<Piece>? {
  end = min(from + sizes.part_bytes, size)
  var at = if from == 0 { 0 } else { line_start(from, end, read) }
  var parser = Parser.new(), pieces = List<Piece>(), buffer = List<u8>(), is_long_line = false
  var wanted: Int = 0
  while at < end {
    invariant 0 <= wanted <= size and at <= size and (not is_long_line or 0 < wanted < size - at)
    decreases (size - at, if is_long_line { size - wanted } else { size + 1 })

    wanted = if is_long_line { 2 * wanted } else { piece_size(end - at, sizes) }
    wanted = min(wanted, size - at)
    buffer.grow_to(wanted, 0)
    read(at, edit buffer[..wanted])

    lines = whole_lines(buffer[..wanted], end - at, is_last: at + wanted == size)
    is_long_line = lines.is_empty()
    if is_long_line { continue }
    text = if at == 0 { lines.strip_prefix(dump.byte_order_mark) else lines } else { lines }
    pieces.push(try parser.parse(text, spare.pop() else Segment {}))
    at += lines.size
  }

  pieces
}

// Shares out what's left of a part evenly, so that one snapshot's segments suit the next.
fn piece_size(left: Size, sizes: Sizes) -> Int {
  require left > 0
  claim 0 < result <= left + (1 << 20)

  count = left.ceil_div(sizes.piece_bytes)
  if count == 1 { left + slack } else { left.ceil_div(count) + sizes.piece_bytes / 64 }
}

// Returns where the first line starts in this range, or else `end`.
inline fn line_start<E>(from: Size, end: Size, read: fn(Size, edit [u8]) fails E) -> Size {
  require from > 0
  claim if succeeds { result <= end }

  var buffer = [u8(0); slack]
  for at in from - 1..end by slack {
    edit bytes = buffer[..min(slack, end - at)]
    read(at, edit bytes)
    if bytes.find('\n') is some(found) { return at + found + 1 }
  }

  end
}

// Returns the lines that start within `limit` bytes, apart from one that's cut off.
fn whole_lines(text: [u8], limit: Int, is_last: Bool) -> [u8] {
  require limit > 0
  claim result.size <= text.size and (result.size > 0 or text.size == 0 or not is_last)

  if limit <= text.size and text[limit - 1..].find('\n') is some(found) {
    return text[..limit + found]
  }

  if is_last { text } else { text[..(text.find_last('\n') else -1) + 1] }
}

// Returns none if any part was malformed.
fn flattened(take parts: List<List<Piece>?>) -> List<Piece>? {
  var pieces = List<Piece>()
  for part in take parts { pieces.append(try part) }
  pieces
}
