// Why a move only has to mend three paddings and a few lengths. `Move.result` describes those
// repairs, and it's proved here to be a fresh encoding. None of this is built.

part proofs/moving

import ./format { Piece, aligned, alignment_for, encoding, in_order, piece_encoding, word, zeros }
import ./reading {
  are_zeros, array_bounds, read_array, read_basic, read_until, read_values, read_variant, uint32_at,
}
import ./seams { Seams, nowhere }
import ./grammar { end_of_type }
import ./wire { Alignment, Order }

// Moves the values that start at `start` in the source to the end of `onto`.
pub spec data Move { source: List<u8>, order: Order, start: Int, onto: List<u8> }

// What has been written, and where the part of the source that's still to be copied starts.
pub spec data Progress { bytes: List<u8>, rest: Int }

pub spec fn Progress.distance(self) -> Int { @bytes.size - @rest }

// Copies up to a seam and pads afresh, unless there's no such seam or the move is in step for it.
pub spec fn Progress.across(self, source: [u8], seam: Int?, alignment: Alignment) -> Progress {
  at = seam else return self
  if @distance() % alignment == 0 or not (0 <= @rest <= at <= source.size) { return self }
  Progress {
    bytes: @bytes + source[@rest..at] + zeros(at + @distance(), alignment),
    rest: aligned(at, alignment),
  }
}

pub spec fn Move.past_four(self, found: Seams) -> Progress {
  Progress { bytes: @onto, rest: @start }
    .across(@source, found.seam(2), 2)
    .across(@source, found.seam(4), 4)
}

pub spec fn Move.past_eight(self, found: Seams) -> Progress {
  @past_four(found).across(@source, found.seam(8), 8)
}

// How much longer the arrays around the last seam get.
pub spec fn Move.growth(self, found: Seams) -> Int {
  @past_eight(found).distance() - @past_four(found).distance()
}

// The bytes, with their new paddings and their old lengths.
pub spec fn Move.repadded(self, found: Seams) -> List<u8> {
  last = @past_eight(found)
  if 0 <= last.rest <= found.at <= @source.size {
    last.bytes + @source[last.rest..found.at]
  } else {
    []
  }
}

// Corrects the first `count` of the lengths.
pub spec fn Move.corrected(
  self,
  bytes: [u8],
  lengths: [Int],
  count: Int,
  distance: Int,
  growth: Int,
) -> List<u8> {
  claim result.size == bytes.size
  decreases count

  if count <= 0 or count > lengths.size { return bytes }
  before = @corrected(bytes, lengths, count - 1, distance, growth)
  (at, to) = (lengths[count - 1], lengths[count - 1] + distance)
  if at < 0 or at + 4 > @source.size or to < 0 or to + 4 > bytes.size { return before }
  before[..to] + in_order(word(uint32_at(@source, @order, at) + growth), @order) + before[to + 4..]
}

// What's written for the values up to `found.at`.
pub spec fn Move.result(self, found: Seams) -> List<u8> {
  count = if @growth(found) == 0 { 0 } else { found.lengths.size }
  @corrected(@repadded(found), found.lengths, count, @past_four(found).distance(), @growth(found))
}

// Whether the seams are in the source, in order, and each one's padding ends before the next.
pub spec fn Move.has_seams(self, found: Seams) -> Bool {
  found.is_sorted()
    and 0 <= @start <= found.at <= @source.size < nowhere
    and @start <= found.two
    and (found.two == found.four or aligned(found.two, 2) <= min(found.four, found.at))
    and (found.four == found.eight or aligned(found.four, 4) <= min(found.eight, found.at))
    and (found.eight == nowhere or aligned(found.eight, 8) <= found.at)
}

// Whether the lengths are between the last two seams, don't overlap, and can be corrected.
pub spec fn Move.has_lengths(self, found: Seams) -> Bool {
  (found.lengths.size == 0 or found.four < found.eight < nowhere) and every i, at in found.lengths {
    0 <= at
      and aligned(found.four, 4) <= at
      and at + 4 * (i + 1) <= found.eight <= @source.size
      and uint32_at(@source, @order, at) + @growth(found) >= 0
  }
}

pub proof fn gives_a_fresh_encoding(move: Move, end: Int, codes: [u8]) {
  require 0 <= move.start <= move.source.size < nowhere

  spec first = Seams { at: move.start }
  claim if read_until(move.source, move.order, move.start, end, codes) is some(pieces) {
    move.has_seams(first.after(pieces))
      and move.has_lengths(first.after(pieces))
      and move.result(first.after(pieces))
        == move.onto + encoding(pieces, move.onto.size, move.order)
  }

  prove move.result(first) == move.onto
  until_moved(move, first, end, codes)
}

// In particular, values that are moved by a multiple of 8 stay as they are.
pub proof fn in_step_is_a_copy(
  source: [u8],
  order: Order,
  start: Int,
  end: Int,
  codes: [u8],
  at: Int,
) {
  require 0 <= start <= source.size < nowhere, 0 <= at, (at - start) % 8 == 0
  claim if read_until(source, order, start, end, codes) is some(pieces) {
    encoding(pieces, at, order) == source[start..end]
  }

  if read_until(source, order, start, end, codes) is some(pieces) {
    move = Move { source, order, start, onto: repeated_byte(0, at) }
    gives_a_fresh_encoding(move, end, codes)
    seams.until_agrees(Seams { at: start }, source, order, end, codes)
  }
}
