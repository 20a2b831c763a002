// Why a move only has to mend three paddings and a few lengths. `Move.result` describes those
// repairs, and it's proved here to be a fresh encoding. None of this is built.

import ./seams { Seams, nowhere }
import ../definitions/format {
  Piece, aligned, alignment_for, encoding, in_order, piece_encoding, word, zeros,
}
import ../definitions/grammar { end_of_type }
import ../definitions/reading {
  are_zeros, array_bounds, read_array, read_basic, read_until, read_values, read_variant, uint32_at,
}
import ../wire { Alignment, Order }

// Moves the values that start at `start` in the source to the end of `onto`.
pub spec data Move { source: List<u8>, order: Order, start: Int, onto: List<u8> }

// What has been written, and where the part of the source that's still to be copied starts.
pub spec data Progress { bytes: List<u8>, rest: Int }

pub spec fn Progress.distance(self) -> Int { @bytes.size - @rest }

// Copies up to a seam and pads afresh, unless there's no such seam or the move is in step for it.
pub spec fn Progress.across(self, source: [u8], seam: Int?, alignment: Alignment) -> Progress {
  at = seam else return self
  if @distance() % alignment == 0 or not (0 <= @rest <= at <= source.size) { return self }
  Progress {
    bytes: @bytes + source[@rest..at] + zeros(at + @distance(), alignment),
    rest: aligned(at, alignment),
  }
}

pub spec fn Move.past_four(self, found: Seams) -> Progress {
  Progress { bytes: @onto, rest: @start }
    .across(@source, found.seam(2), 2)
    .across(@source, found.seam(4), 4)
}

pub spec fn Move.past_eight(self, found: Seams) -> Progress {
  @past_four(found).across(@source, found.seam(8), 8)
}

// How much longer the arrays around the last seam get.
pub spec fn Move.growth(self, found: Seams) -> Int {
  @past_eight(found).distance() - @past_four(found).distance()
}

// The bytes, with their new paddings and their old lengths.
pub spec fn Move.repadded(self, found: Seams) -> List<u8> {
  last = @past_eight(found)
  if 0 <= last.rest <= found.at <= @source.size {
    last.bytes + @source[last.rest..found.at]
  } else {
    []
  }
}

// Corrects the first `count` of the lengths.
pub spec fn Move.corrected(
  self,
  bytes: [u8],
  lengths: [Int],
  count: Int,
  distance: Int,
  growth: Int,
) -> List<u8> {
  claim result.size == bytes.size
  decreases count

  if count <= 0 or count > lengths.size { return bytes }
  before = @corrected(bytes, lengths, count - 1, distance, growth)
  (at, to) = (lengths[count - 1], lengths[count - 1] + distance)
  if at < 0 or at + 4 > @source.size or to < 0 or to + 4 > bytes.size { return before }
  before[..to] + in_order(word(uint32_at(@source, @order, at) + growth), @order) + before[to + 4..]
}

// What's written for the values up to `found.at`.
pub spec fn Move.result(self, found: Seams) -> List<u8> {
  count = if @growth(found) == 0 { 0 } else { found.lengths.size }
  @corrected(@repadded(found), found.lengths, count, @past_four(found).distance(), @growth(found))
}

// Whether the seams are in the source, in order, and each one's padding ends before the next.
pub spec fn Move.has_seams(self, found: Seams) -> Bool {
  found.is_sorted()
    and 0 <= @start <= found.at <= @source.size < nowhere
    and @start <= found.two
    and (found.two == found.four or aligned(found.two, 2) <= min(found.four, found.at))
    and (found.four == found.eight or aligned(found.four, 4) <= min(found.eight, found.at))
    and (found.eight == nowhere or aligned(found.eight, 8) <= found.at)
}

// Whether the lengths are between the last two seams, don't overlap, and can be corrected.
pub spec fn Move.has_lengths(self, found: Seams) -> Bool {
  (found.lengths.size == 0 or found.four < found.eight < nowhere) and every i, at in found.lengths {
    0 <= at
      and aligned(found.four, 4) <= at
      and at + 4 * (i + 1) <= found.eight <= @source.size
      and uint32_at(@source, @order, at) + @growth(found) >= 0
  }
}

pub proof fn gives_a_fresh_encoding(move: Move, end: Int, codes: [u8]) {
  require 0 <= move.start <= move.source.size < nowhere

  spec first = Seams { at: move.start }
  claim if read_until(move.source, move.order, move.start, end, codes) is some(pieces) {
    move.has_seams(first.after(pieces))
      and move.has_lengths(first.after(pieces))
      and move.result(first.after(pieces))
        == move.onto + encoding(pieces, move.onto.size, move.order)
  }

  until_moved(move, first, end, codes)
}

// In particular, values that are moved by a multiple of 8 stay as they are.
pub proof fn in_step_is_a_copy(
  source: [u8],
  order: Order,
  start: Int,
  end: Int,
  codes: [u8],
  at: Int,
) {
  require 0 <= start <= source.size < nowhere, 0 <= at, (at - start) % 8 == 0
  claim if read_until(source, order, start, end, codes) is some(pieces) {
    encoding(pieces, at, order) == source[start..end]
  }

  if read_until(source, order, start, end, codes) is some(pieces) {
    move = Move { source, order, start, onto: repeated_byte(0, at) }
    gives_a_fresh_encoding(move, end, codes)
    seams.until_agrees(Seams { at: start }, source, order, end, codes)
  }
}

// The proof follows the values as they're read, and shows that each adds its fresh encoding to what
// the move writes for those before it.

// What's true between two values. The next seam can't be where the last one is.
spec fn Move.is_between(self, found: Seams) -> Bool {
  @has_seams(found)
    and @has_lengths(found)
    and (found.two == found.four or found.two < found.at)
    and (found.four == found.eight or found.four < found.at)
}

// Whether any new seams and lengths are after the old ones.
spec fn are_later(next: Seams, found: Seams) -> Bool {
  next.follows(found)
    and (found.four == nowhere or (next.two == found.two and next.four == found.four))
    and (found.eight < nowhere
      or (found.at <= next.eight and every at in next.lengths { found.at <= at }))
}

spec fn Move.adds(self, found: Seams, pieces: [Piece]) -> Bool {
  opaque
  next = found.after(pieces)
  @is_between(next)
    and are_later(next, found)
    and @result(next) == @result(found) + encoding(pieces, @result(found).size, @order)
}

proof fn adds_nothing(move: Move, found: Seams) {
  require move.is_between(found)
  claim move.adds(found, [])
}

proof fn adds_both(move: Move, found: Seams, a: [Piece], b: [Piece]) {
  require move.is_between(found), move.adds(found, a), move.adds(found.after(a), b)
  claim move.adds(found, a + b)

  seams.after_both(found, a, b)
  format.encoding_of_both(a, b, move.result(found).size, move.order)
}

// More bytes after the lengths don't affect their correction.
proof fn corrected_with_more(
  move: Move,
  bytes: [u8],
  more: [u8],
  lengths: [Int],
  count: Int,
  distance: Int,
  growth: Int,
) {
  require every at in lengths { at + distance + 4 <= bytes.size }
  claim move.corrected(bytes + more, lengths, count, distance, growth)
    == move.corrected(bytes, lengths, count, distance, growth) + more
  decreases count

  if 0 < count <= lengths.size {
    corrected_with_more(move, bytes, more, lengths, count - 1, distance, growth)
  }
}

proof fn corrected_ignores_later(
  move: Move,
  bytes: [u8],
  lengths: [Int],
  later: Int,
  count: Int,
  distance: Int,
  growth: Int,
) {
  require count <= lengths.size
  claim move.corrected(bytes, lengths + [later], count, distance, growth)
    == move.corrected(bytes, lengths, count, distance, growth)
  decreases count

  if count > 0 {
    corrected_ignores_later(move, bytes, lengths, later, count - 1, distance, growth)
  }
}

// After each seam, the move is in step for its alignment.
pub proof fn distances(move: Move, found: Seams) {
  require move.has_seams(found)

  spec (four, eight) = (move.past_four(found), move.past_eight(found))
  claim move.start <= four.rest <= eight.rest <= found.at and four.rest <= found.eight
  claim if found.four < found.eight {
    four.rest <= aligned(found.four, 4) and four.distance() % 4 == 0
  }

  claim if found.two < found.four { four.distance() % 2 == 0 }
  claim if found.eight < nowhere {
    eight.distance() % 8 == 0 and found.eight + four.distance() <= found.at + eight.distance()
  }

  claim move.repadded(found) == eight.bytes + move.source[eight.rest..found.at]
  claim move.result(found).size == found.at + eight.distance()
  claim -8 < move.growth(found) < 8 and move.onto.size <= four.bytes.size
}

proof fn copies(move: Move, found: Seams, end: Int) {
  require move.has_seams(found), move.has_lengths(found), found.at <= end <= move.source.size

  spec next = found.moved_to(end)
  claim move.has_seams(next) and move.has_lengths(next)
  claim move.result(next) == move.result(found) + move.source[found.at..end]

  prove move.repadded(next) == move.repadded(found) + move.source[found.at..end]
  corrected_with_more(
    move,
    move.repadded(found),
    move.source[found.at..end],
    found.lengths,
    found.lengths.size,
    move.past_four(found).distance(),
    move.growth(found),
  )
}

pub proof fn same_padding(source: [u8], at: Int, to: Int, alignment: Alignment) {
  require are_zeros(source, at, aligned(at, alignment)), (to - at) % alignment == 0
  claim source[at..aligned(at, alignment)] == zeros(to, alignment)
}

proof fn pads(move: Move, found: Seams, alignment: Alignment) {
  require move.is_between(found), are_zeros(move.source, found.at, aligned(found.at, alignment))

  spec next = found.padded(alignment)
  claim move.has_seams(next) and move.has_lengths(next)
  claim move.result(next) == move.result(found) + zeros(move.result(found).size, alignment)

  distances(move, found)
  last = move.past_eight(found)
  if alignment <= found.alignment() {
    prove next == found.moved_to(next.at)
    prove last.distance() % alignment == 0
    copies(move, found, next.at)
    same_padding(move.source, found.at, move.result(found).size, alignment)
  } else {
    prove found.lengths.size == 0 and move.has_seams(next)
    prove next.seam(alignment) == found.at
    prove every other: Alignment { other == alignment or next.seam(other) == found.seam(other) }
    prove move.past_eight(next) == last.across(move.source, found.at, alignment)
  }
}

proof fn basic_moved(move: Move, found: Seams, code: u8) {
  require move.is_between(found), code is not 'a' | 'v'
  claim if read_basic(move.source, move.order, found.at, code) is some(one) {
    move.adds(found, one.pieces)
  }

  if read_basic(move.source, move.order, found.at, code) is some(one) {
    padded = found.padded(alignment_for(code))
    text_at = padded.at + reading.number_size(code)
    pads(move, found, alignment_for(code))
    copies(move, padded, one.end)
    format.encoding_of_one(one.pieces[0], move.result(found).size, move.order)
    if code == 'h' { reading.uint32_is_word(move.source, move.order, padded.at) }
    number = move.source[padded.at..text_at]
    prove in_order(in_order(number, move.order), move.order) == number
    prove one.pieces == [one.pieces[0]] and found.after(one.pieces) == padded.moved_to(one.end)
    prove move.is_between(padded.moved_to(one.end)) and are_later(padded.moved_to(one.end), found)
  }
}

proof fn variant_moved(move: Move, found: Seams) {
  require move.is_between(found)
  claim if read_variant(move.source, move.order, found.at) is some(one) {
    move.adds(found, one.pieces)
  }

  decreases (move.source.size - found.at, 0, 0)

  if reading.signature_end(move.source, found.at) is some(end) {
    piece = Piece.basic(1, [], move.source[found.at..end])
    codes = move.source[found.at + 1..end - 1]
    copies(move, found, end)
    values_moved(move, found.moved_to(end), codes)
    if read_values(move.source, move.order, end, codes) is some(inner) {
      adds_both(move, found, [piece], inner.pieces)
    }
  }
}

// An array starts with the length that it has in the source.
proof fn opens(move: Move, found: Seams, alignment: Alignment) {
  require move.is_between(found),
    array_bounds(move.source, move.order, found.at, alignment) is not none

  spec (first, size) = (found.opened(alignment), move.result(found).size)
  spec length = uint32_at(move.source, move.order, aligned(found.at, 4))
  claim move.is_between(first) and are_later(first, found) and first.four < nowhere
  claim first.eight < nowhere
    or (first.at == aligned(found.at, 4) + 4 and aligned(first.four, 4) <= first.at - 4)
  claim move.result(first)
    == move.result(found)
      + zeros(size, 4)
      + in_order(word(length), move.order)
      + zeros(aligned(size, 4) + 4, alignment)

  length_at = aligned(found.at, 4)
  pads(move, found, 4)
  copies(move, found.padded(4), length_at + 4)
  reading.uint32_is_word(move.source, move.order, length_at)
  pads(move, found.padded(4).skip(4), alignment)
}

// An array's elements grow by as much as the distance does. If they hold the last seam, its length
// is corrected.
proof fn closes(move: Move, first: Seams, last: Seams, length_at: Int) {
  require move.is_between(first),
    move.is_between(last),
    are_later(last, first),
    first.four < nowhere
  require 0 <= length_at,
    length_at + 4 <= first.at,
    uint32_at(move.source, move.order, length_at) == last.at - first.at
  require first.eight < nowhere
    or (first.at == length_at + 4 and aligned(first.four, 4) <= length_at)

  spec (before, bytes, next) = (move.result(first).size, move.result(last), last.closed(first))

  require before <= bytes.size

  claim move.is_between(next)
  claim if bytes.size - before == last.at - first.at {
    move.result(next) == bytes
  } else {
    first.eight == nowhere
      and before >= 4
      and move.result(next)
        == bytes[..before - 4] + in_order(word(bytes.size - before), move.order) + bytes[before..]
  }

  distances(move, first)
  distances(move, last)
  prove move.repadded(next) == move.repadded(last) and move.growth(next) == move.growth(last)
  if first.eight < nowhere or last.eight == nowhere {
    prove last.seam(2) == first.seam(2)
      and last.seam(4) == first.seam(4)
      and last.seam(8) == first.seam(8)
  } else {
    prove last.seam(2) == first.seam(2) and last.seam(4) == first.seam(4)
    prove move.past_four(last) == move.past_eight(first)
    corrected_ignores_later(
      move,
      move.repadded(last),
      last.lengths,
      length_at,
      last.lengths.size,
      move.past_four(last).distance(),
      move.growth(last),
    )
  }
}

proof fn array_moved(move: Move, found: Seams, element: [u8]) {
  require move.is_between(found)
  claim if read_array(move.source, move.order, found.at, element) is some(one) {
    move.adds(found, one.pieces)
  }

  decreases (move.source.size - found.at, 0, 0)

  if element.size == 0 { return }
  alignment = alignment_for(element[0])
  if array_bounds(move.source, move.order, found.at, alignment) is some((start, end))
      and read_until(move.source, move.order, start, end, element) is some(items) {
    first = found.opened(alignment)
    until_moved(move, first, end, element)
    seams.until_agrees(first, move.source, move.order, end, element)
    array_adds(move, found, alignment, items)
  }
}

proof fn array_adds(move: Move, found: Seams, alignment: Alignment, items: [Piece]) {
  spec first = found.opened(alignment)
  spec last = first.after(items)

  require move.is_between(found),
    array_bounds(move.source, move.order, found.at, alignment) == (first.at, last.at)
  require move.adds(first, items)

  claim move.adds(found, [:array(alignment, items)])

  size = move.result(found).size
  piece = Piece.array(alignment, items)
  opens(move, found, alignment)
  prove move.result(first).size == aligned(aligned(size, 4) + 4, alignment)
  elements = encoding(items, move.result(first).size, move.order)
  prove move.is_between(last)
    and are_later(last, first)
    and move.result(last) == move.result(first) + elements
  closes(move, first, last, aligned(found.at, 4))
  format.encoding_of_one(piece, size, move.order)
  prove are_later(last.closed(first), found)
  prove move.result(last.closed(first))
    == move.result(found) + piece_encoding(piece, size, move.order)
}

proof fn values_moved(move: Move, found: Seams, codes: [u8]) {
  require move.is_between(found)
  claim if read_values(move.source, move.order, found.at, codes) is some(all) {
    move.adds(found, all.pieces)
  }

  decreases (move.source.size - found.at, codes.size, 1)

  if codes.size == 0 {
    adds_nothing(move, found)
    return
  }

  count = if codes[0] == 'a' { end_of_type(codes, 0) } else { 1 }
  one = match codes[0] {
    'a' => read_array(move.source, move.order, found.at, codes[1..count])
    'v' => read_variant(move.source, move.order, found.at)
    else => read_basic(move.source, move.order, found.at, codes[0])
  }

  if codes[0] == 'a' {
    array_moved(move, found, codes[1..count])
    seams.array_agrees(found, move.source, move.order, codes[1..count])
  } else if codes[0] == 'v' {
    variant_moved(move, found)
    seams.variant_agrees(found, move.source, move.order)
  } else {
    basic_moved(move, found, codes[0])
    seams.basic_agrees(found, move.source, move.order, codes[0])
  }

  if one is some(first)
      and read_values(move.source, move.order, first.end, codes[count..]) is some(rest) {
    prove move.adds(found, first.pieces) and found.after(first.pieces).at == first.end
    values_moved(move, found.after(first.pieces), codes[count..])
    adds_both(move, found, first.pieces, rest.pieces)
  }
}

proof fn until_moved(move: Move, found: Seams, end: Int, codes: [u8]) {
  require move.is_between(found)
  claim if read_until(move.source, move.order, found.at, end, codes) is some(pieces) {
    move.adds(found, pieces)
  }

  decreases (move.source.size - found.at, codes.size, 2)

  if found.at != end
      and read_values(move.source, move.order, found.at, codes) is some(first)
      and first.end > found.at
      and read_until(move.source, move.order, first.end, end, codes) is some(rest) {
    values_moved(move, found, codes)
    seams.values_agree(found, move.source, move.order, codes)
    until_moved(move, found.after(first.pieces), end, codes)
    adds_both(move, found, first.pieces, rest)
  }
}
