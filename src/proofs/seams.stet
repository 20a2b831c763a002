// What a true layout is. This finds every seam of some values in the plainest way, and the walk and
// the survey are each proved to record the same. It's never built.

import ../definitions/format { Piece, aligned, alignment_for }
import ../definitions/grammar { are_types, end_of_type, has_type, has_types, is_type }
import ../definitions/reading {
  array_bounds, basic_end, read_array, read_basic, read_until, read_values, read_variant,
  signature_end,
}
import ../wire { Alignment, Order }

pub const nowhere = 0xffff_ffff

// What has been found up to `at`.
pub spec data Seams {
  at: Int,
  // Where the padding starts before the first value whose alignment is at least 2, 4 and 8.
  two: Int = nowhere,
  four: Int = nowhere,
  eight: Int = nowhere,
  // Where the lengths are of the arrays whose elements include `eight`, from the innermost out.
  lengths: List<Int> = [],
}

pub spec fn Seams.after(self, pieces: [Piece]) -> Seams {
  claim result.follows(self)

  if pieces.size == 0 { return self }
  @after(pieces[..pieces.size - 1]).after_piece(pieces[pieces.size - 1])
}

pub spec fn Seams.after_piece(self, piece: Piece) -> Seams {
  claim result.follows(self)

  match piece {
    :basic(alignment, number, text) => @padded(alignment).skip(number.size + text.size)
    :descriptor(_) => @padded(4).skip(4)
    :array(alignment, items) => @opened(alignment).after(items).closed(@opened(alignment))
  }
}

// After a value's padding.
pub spec fn Seams.padded(self, alignment: Alignment) -> Seams {
  Seams {
    at: aligned(@at, alignment),
    two: if alignment >= 2 { min(@two, @at) } else { @two },
    four: if alignment >= 4 { min(@four, @at) } else { @four },
    eight: if alignment >= 8 { min(@eight, @at) } else { @eight },
    lengths: @lengths,
  }
}

pub spec fn Seams.skip(self, size: Int) -> Seams { @moved_to(@at + size) }

pub spec fn Seams.moved_to(self, at: Int) -> Seams { Seams { ..self, at } }

// At the start of an array's elements.
pub spec fn Seams.opened(self, alignment: Alignment) -> Seams {
  @padded(4).skip(4).padded(alignment)
}

// At their end, if they started at `first`.
pub spec fn Seams.closed(self, first: Seams) -> Seams {
  if first.eight < nowhere or @eight >= nowhere { return self }
  Seams { ..self, lengths: @lengths + [first.at - 4] }
}

// Where the padding starts before the first value of this alignment, unless a stricter one is
// first.
pub spec fn Seams.seam(self, alignment: Alignment) -> Int? {
  match alignment {
    2 if @two < @four => @two
    4 if @four < @eight => @four
    8 if @eight < nowhere => @eight
    else => none
  }
}

pub spec fn Seams.alignment(self) -> Int {
  if @eight < nowhere { 8 } else if @four < nowhere { 4 } else if @two < nowhere { 2 } else { 1 }
}

// Whether there can be no more seams.
pub spec fn Seams.is_past(self) -> Bool { @two <= @four <= @eight <= @at and @eight < nowhere }

// Whether the seams that have been found are in order, and behind `at`.
pub spec fn Seams.is_sorted(self) -> Bool {
  @two <= @four <= @eight <= nowhere
    and (@two <= @at or @two == nowhere)
    and (@four <= @at or @four == nowhere)
    and (@eight <= @at or @eight == nowhere)
}

// What holds however many values lie between the two.
pub spec fn Seams.follows(self, earlier: Seams) -> Bool {
  earlier.at <= @at
    and @two <= earlier.two
    and @four <= earlier.four
    and (not earlier.is_past() or self == earlier.moved_to(@at))
    and (not earlier.is_sorted() or @is_sorted())
}

// The rest of these read values as they go, and return none if those are malformed. They follow the
// functions in reading.stet.
pub spec fn Seams.over_values(self, bytes: [u8], order: Order, codes: [u8]) -> Seams? {
  require 0 <= @at <= bytes.size
  claim if result is some(next) { @at <= next.at <= bytes.size }
  claim if result is some(next) { next.follows(self) }
  decreases (bytes.size - @at, codes.size, 1)

  if codes.size == 0 { return self }
  count = if codes[0] == 'a' { end_of_type(codes, 0) } else { 1 }
  next = try match codes[0] {
    'a' => @over_array(bytes, order, codes[1..count])
    'v' => @over_variant(bytes, order)
    else => @over_basic(bytes, order, codes[0])
  }

  next.over_values(bytes, order, codes[count..])
}

pub spec fn Seams.over_until(self, bytes: [u8], order: Order, end: Int, codes: [u8]) -> Seams? {
  require 0 <= @at <= bytes.size
  claim if result is some(next) { next.at == end and @at <= end <= bytes.size }
  claim if result is some(next) { next.follows(self) }
  decreases (bytes.size - @at, codes.size, 2)

  if @at == end { return self }
  next = try @over_values(bytes, order, codes)
  if next.at <= @at { none } else { next.over_until(bytes, order, end, codes) }
}

pub spec fn Seams.over_array(self, bytes: [u8], order: Order, element: [u8]) -> Seams? {
  require 0 <= @at <= bytes.size
  claim if result is some(next) { @at < next.at <= bytes.size }
  claim if result is some(next) { next.follows(self) }
  decreases (bytes.size - @at, 0, 0)

  if element.size == 0 { return none }
  (_, end) = try array_bounds(bytes, order, @at, alignment_for(element[0]))
  first = @opened(alignment_for(element[0]))
  (try first.over_until(bytes, order, end, element)).closed(first)
}

pub spec fn Seams.over_variant(self, bytes: [u8], order: Order) -> Seams? {
  require 0 <= @at <= bytes.size
  claim if result is some(next) { @at < next.at <= bytes.size }
  claim if result is some(next) { next.follows(self) }
  decreases (bytes.size - @at, 0, 0)

  end = try signature_end(bytes, @at)
  if not is_type(bytes[@at + 1..end - 1]) { return none }
  @moved_to(end).over_values(bytes, order, bytes[@at + 1..end - 1])
}

pub spec fn Seams.over_basic(self, bytes: [u8], order: Order, code: u8) -> Seams? {
  require 0 <= @at

  @padded(alignment_for(code)).moved_to(try basic_end(bytes, order, @at, code))
}

// Like `over_until`, but the first time through the types starts at `type_at`.
pub spec fn Seams.over_rest(
  self,
  bytes: [u8],
  order: Order,
  end: Int,
  codes: [u8],
  type_at: Int,
) -> Seams? {
  require 0 <= @at <= bytes.size, 0 <= type_at <= codes.size

  if type_at == 0 { return @over_until(bytes, order, end, codes) }
  (try @over_values(bytes, order, codes[type_at..])).over_until(bytes, order, end, codes)
}

pub proof fn after_both(seams: Seams, a: [Piece], b: [Piece]) {
  claim seams.after(a + b) == seams.after(a).after(b)
  decreases b.size

  if b.size > 0 { after_both(seams, a, b[..b.size - 1]) }
}

// Finding the seams while reading gives what finding them afterward does.
pub proof fn values_agree(seams: Seams, bytes: [u8], order: Order, codes: [u8]) {
  require 0 <= seams.at <= bytes.size

  spec found = read_values(bytes, order, seams.at, codes)
  claim (found is none) == (seams.over_values(bytes, order, codes) is none)
  claim if found is some(all) {
    seams.over_values(bytes, order, codes) == seams.after(all.pieces)
      and seams.after(all.pieces).at == all.end
  }

  decreases (bytes.size - seams.at, codes.size, 1)

  if codes.size == 0 { return }
  count = if codes[0] == 'a' { end_of_type(codes, 0) } else { 1 }
  one = match codes[0] {
    'a' => read_array(bytes, order, seams.at, codes[1..count])
    'v' => read_variant(bytes, order, seams.at)
    else => read_basic(bytes, order, seams.at, codes[0])
  }

  array_agrees(seams, bytes, order, codes[1..count])
  variant_agrees(seams, bytes, order)
  basic_agrees(seams, bytes, order, codes[0])
  if one is some(first) {
    values_agree(seams.after(first.pieces), bytes, order, codes[count..])
    if read_values(bytes, order, first.end, codes[count..]) is some(rest) {
      after_both(seams, first.pieces, rest.pieces)
    }
  }
}

pub proof fn until_agrees(seams: Seams, bytes: [u8], order: Order, end: Int, codes: [u8]) {
  require 0 <= seams.at <= bytes.size

  spec found = read_until(bytes, order, seams.at, end, codes)
  claim (found is none) == (seams.over_until(bytes, order, end, codes) is none)
  claim if found is some(pieces) {
    seams.over_until(bytes, order, end, codes) == seams.after(pieces)
  }

  decreases (bytes.size - seams.at, codes.size, 2)

  values_agree(seams, bytes, order, codes)
  if seams.at != end
      and read_values(bytes, order, seams.at, codes) is some(first)
      and first.end > seams.at {
    until_agrees(seams.after(first.pieces), bytes, order, end, codes)
    if read_until(bytes, order, first.end, end, codes) is some(rest) {
      after_both(seams, first.pieces, rest)
    }
  }
}

pub proof fn array_agrees(seams: Seams, bytes: [u8], order: Order, element: [u8]) {
  require 0 <= seams.at <= bytes.size

  spec found = read_array(bytes, order, seams.at, element)
  claim (found is none) == (seams.over_array(bytes, order, element) is none)
  claim if found is some(one) {
    seams.over_array(bytes, order, element) == seams.after(one.pieces)
      and seams.after(one.pieces).at == one.end
  }

  decreases (bytes.size - seams.at, 0, 0)

  if element.size > 0
      and array_bounds(bytes, order, seams.at, alignment_for(element[0])) is some((start, end)) {
    until_agrees(seams.opened(alignment_for(element[0])), bytes, order, end, element)
  }
}

pub proof fn variant_agrees(seams: Seams, bytes: [u8], order: Order) {
  require 0 <= seams.at <= bytes.size

  spec found = read_variant(bytes, order, seams.at)
  claim (found is none) == (seams.over_variant(bytes, order) is none)
  claim if found is some(one) {
    seams.over_variant(bytes, order) == seams.after(one.pieces)
      and seams.after(one.pieces).at == one.end
  }

  decreases (bytes.size - seams.at, 0, 0)

  if signature_end(bytes, seams.at) is some(end) {
    codes = bytes[seams.at + 1..end - 1]
    piece = Piece.basic(1, [], bytes[seams.at..end])
    values_agree(seams.moved_to(end), bytes, order, codes)
    if read_values(bytes, order, end, codes) is some(inner) {
      after_both(seams, [piece], inner.pieces)
    }
  }
}

pub proof fn basic_agrees(seams: Seams, bytes: [u8], order: Order, code: u8) {
  require 0 <= seams.at

  spec found = read_basic(bytes, order, seams.at, code)
  claim (found is none) == (seams.over_basic(bytes, order, code) is none)
  claim if found is some(one) {
    seams.over_basic(bytes, order, code) == seams.after(one.pieces)
      and seams.after(one.pieces).at == one.end
  }
}

pub proof fn after_one(seams: Seams, piece: Piece) {
  claim seams.after([piece]) == seams.after_piece(piece)
}

// One step through the codes from `index` to `end`, as a loop takes it.
pub proof fn step(seams: Seams, bytes: [u8], order: Order, codes: [u8], index: Int, end: Int) {
  require 0 <= seams.at <= bytes.size, 0 <= index < end <= codes.size

  spec all = seams.over_values(bytes, order, codes[index..end])
  spec type_end = end_of_type(codes, index)
  claim if codes[index] == 'v' {
    all == seams.over_variant(bytes, order)?.over_values(bytes, order, codes[index + 1..end])
  }

  claim if codes[index] is not 'a' | 'v' {
    all == seams.over_basic(bytes, order, codes[index])
      ?.over_values(bytes, order, codes[index + 1..end])
  }

  claim if codes[index] == 'a' and has_type(codes, index, type_end) and type_end <= end {
    is_type(codes[index + 1..type_end])
      and has_type(codes, index + 1, type_end)
      and end_of_type(codes, index + 1) == type_end
      and all == seams.over_array(bytes, order, codes[index + 1..type_end])
        ?.over_values(bytes, order, codes[type_end..end])
  }

  if codes[index] == 'a' and has_type(codes, index, type_end) and type_end <= end {
    grammar.type_in_slice(codes, index, type_end, end)
  }
}

// One step through an array's elements.
pub proof fn next_element(seams: Seams, bytes: [u8], order: Order, end: Int, codes: [u8]) {
  require 0 <= seams.at <= bytes.size, seams.at != end, are_types(codes), codes.size > 0
  claim if seams.over_values(bytes, order, codes) is some(next) {
    seams.at < next.at
      and seams.over_until(bytes, order, end, codes) == next.over_until(bytes, order, end, codes)
  }

  values_agree(seams, bytes, order, codes)
  reading.values_take_bytes(bytes, order, seams.at, codes)
}

pub proof fn until_in_prefix(
  seams: Seams,
  prefix: [u8],
  bytes: [u8],
  order: Order,
  end: Int,
  codes: [u8],
) {
  require prefix.is_prefix_of(bytes), 0 <= seams.at <= prefix.size
  claim if seams.over_until(prefix, order, end, codes) is some(last) {
    seams.over_until(bytes, order, end, codes) == last
  }

  until_agrees(seams, prefix, order, end, codes)
  until_agrees(seams, bytes, order, end, codes)
  reading.until_in_prefix(prefix, bytes, order, seams.at, end, codes)
}

// Types can be read in two goes, if none is cut in two.
pub proof fn split(
  seams: Seams,
  bytes: [u8],
  order: Order,
  codes: [u8],
  first: Int,
  index: Int,
  middle: Int,
  end: Int,
) {
  require 0 <= seams.at <= bytes.size,
    has_types(codes, first, middle),
    first <= index <= middle <= end <= codes.size
  claim seams.over_values(bytes, order, codes[index..end])
    == seams
      .over_values(bytes, order, codes[index..middle])
      ?.over_values(bytes, order, codes[middle..end])
  decreases middle - index

  if index == middle { return }
  step(seams, bytes, order, codes, index, end)
  step(seams, bytes, order, codes, index, middle)
  if codes[index] == 'a' {
    grammar.type_starts(codes, first, index, middle)
    type_end = end_of_type(codes, index)
    if seams.over_array(bytes, order, codes[index + 1..type_end]) is some(next) {
      split(next, bytes, order, codes, first, type_end, middle, end)
    }
  } else if codes[index] == 'v' {
    if seams.over_variant(bytes, order) is some(next) {
      split(next, bytes, order, codes, first, index + 1, middle, end)
    }
  } else if seams.over_basic(bytes, order, codes[index]) is some(next) {
    split(next, bytes, order, codes, first, index + 1, middle, end)
  }
}

// One step through well-formed values, to the end of the one whose type starts at `type_at`.
pub proof fn next_item(
  seams: Seams,
  bytes: [u8],
  order: Order,
  end: Int,
  codes: [u8],
  type_at: Int,
) {
  require 0 <= seams.at <= bytes.size, are_types(codes), has_types(codes, type_at, codes.size)
  require type_at > 0 or seams.at != end, type_at == 0 or type_at < codes.size
  require seams.over_rest(bytes, order, end, codes, type_at) is not none

  spec type_end = end_of_type(codes, type_at)
  claim type_at < codes.size
  claim has_type(codes, type_at, type_end)
    and has_types(codes, type_end, codes.size)
    and is_type(codes[type_at..type_end])
  claim seams.over_values(bytes, order, codes[type_at..type_end]) is some(next)
    and seams.at < next.at <= end
    and next.over_rest(bytes, order, end, codes, if type_end == codes.size { 0 } else { type_end })
      == seams.over_rest(bytes, order, end, codes, type_at)

  grammar.first_type(codes, type_at, codes.size)
  split(seams, bytes, order, codes, type_at, type_at, type_end, codes.size)
  values_agree(seams, bytes, order, codes[type_at..type_end])
  reading.values_take_bytes(bytes, order, seams.at, codes[type_at..type_end])
}

// Whether values are well formed doesn't depend on the seams before them.
pub proof fn rest_agrees(
  seams: Seams,
  bytes: [u8],
  order: Order,
  end: Int,
  codes: [u8],
  type_at: Int,
) {
  require 0 <= seams.at <= bytes.size, 0 <= type_at <= codes.size

  spec fresh = Seams { at: seams.at }
  claim (seams.over_rest(bytes, order, end, codes, type_at) is none)
    == (fresh.over_rest(bytes, order, end, codes, type_at) is none)

  values_agree(seams, bytes, order, codes[type_at..])
  values_agree(fresh, bytes, order, codes[type_at..])
  if seams.over_values(bytes, order, codes[type_at..]) is some(a)
      and fresh.over_values(bytes, order, codes[type_at..]) is some(b) {
    until_agrees(a, bytes, order, end, codes)
    until_agrees(b, bytes, order, end, codes)
  }
}

// Values that are read once are also read until their end.
pub proof fn once(seams: Seams, bytes: [u8], order: Order, codes: [u8]) {
  require 0 <= seams.at <= bytes.size, are_types(codes)
  claim if seams.over_values(bytes, order, codes) is some(last) {
    seams.over_until(bytes, order, last.at, codes) == last
      and read_values(bytes, order, seams.at, codes)?.end == last.at
      and read_until(bytes, order, seams.at, last.at, codes)
        == read_values(bytes, order, seams.at, codes)?.pieces
      and (codes.size == 0 or seams.at < last.at)
  }

  claim if read_values(bytes, order, seams.at, codes) is not none {
    seams.over_values(bytes, order, codes) is not none
  }

  values_agree(seams, bytes, order, codes)
  if codes.size > 0 { reading.values_take_bytes(bytes, order, seams.at, codes) }
}

pub proof fn alignment_is_largest(seams: Seams, pieces: [Piece]) {
  require seams.after(pieces).at < nowhere
  claim seams.after(pieces).alignment() == max(seams.alignment(), format.largest_alignment(pieces))

  if pieces.size == 0 { return }
  earlier = pieces[..pieces.size - 1]
  alignment_is_largest(seams, earlier)
  if pieces[pieces.size - 1] is :array(alignment, items) {
    alignment_is_largest(seams.after(earlier).opened(alignment), items)
  }
}

// How many of the source's bytes a move may have to mend: the seams' paddings, and the lengths.
pub spec fn Seams.mended_size(self) -> Int {
  claim result >= 0

  two = if @seam(2) is some(at) { aligned(at, 2) - at } else { 0 }
  four = if @seam(4) is some(at) { aligned(at, 4) - at } else { 0 }
  eight = if @seam(8) is some(at) { aligned(at, 8) - at } else { 0 }
  two + four + eight + 4 * @lengths.size
}

proof fn padding_is_mended(seams: Seams, alignment: Alignment) {
  require seams.is_sorted(), seams.at < nowhere
  claim seams.padded(alignment).mended_size() - seams.mended_size()
    <= aligned(seams.at, alignment) - seams.at
}

// None of those is a descriptor's.
pub proof fn room_for_descriptors(seams: Seams, pieces: [Piece]) {
  spec last = seams.after(pieces)

  require seams.is_sorted(), last.at < nowhere

  claim 4 * format.descriptor_count(pieces)
    <= last.at - seams.at - (last.mended_size() - seams.mended_size())

  if pieces.size == 0 { return }
  (earlier, piece) = (pieces[..pieces.size - 1], pieces[pieces.size - 1])
  middle = seams.after(earlier)
  room_for_descriptors(seams, earlier)
  padding_is_mended(middle, piece.alignment())
  if piece is :array(alignment, items) {
    padding_is_mended(middle.padded(4).skip(4), alignment)
    room_for_descriptors(middle.opened(alignment), items)
  }
}
