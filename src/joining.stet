// Joins the pieces of a snapshot's text, which were parsed apart, and checks what no one piece can
// show.

import ./dump
import ./loaded { Loaded, as_snapshot, in_segments }
import ./piece { Piece }
import ./segment { Segment, are_sound }

// Returns none if the pieces don't add up to a snapshot, and leaves the plain parser to say why.
// It fails if their blocks can't all be in one heap.
pub fn join(take pieces: List<Piece>) -> Loaded? {
  claim never panics

  if not pieces.any(piece => piece.has_roots) { return none }

  var segments = List<Segment>(), roots = List<u32>(), has_ended = false, is_sound = true
  var word_count = 0
  for piece in take pieces {
    invariant every segment in segments { segment.is_laid_out() and segment.addresses.size > 0 }
    invariant word_count == segments.sum(it => it.words.size) and 0 <= word_count <= dump.max_words
    invariant if is_sound { are_sound(segments) }

    if has_ended and not piece.is_blank { return none }
    has_ended = has_ended or piece.has_end
    roots.extend(piece.roots)
    if piece.segment.block_count() == 0 { continue }

    word_count += piece.segment.words.size
    if word_count > dump.max_words { return none }
    earlier_end = segments.last()?.last_block().end() else 0
    is_sound = is_sound and piece.is_sound and earlier_end <= piece.segment.addresses[0]
    segments.push(piece.into_segment())
  }

  if not has_ended { return none }
  if is_sound { Loaded.of(segments, roots) } else { in_segments(as_snapshot(segments, roots)) }
}
