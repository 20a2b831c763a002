// What a true layout is. This finds every seam of some values in the plainest way, and the walk and
// the survey are each proved to record the same. It's never built.

part proofs/seams

import ./format { Piece, aligned, alignment_for, encoding }
import ./reading {
  array_bounds, basic_end, read_array, read_basic, read_until, read_values, read_variant,
  signature_end,
}
import ./grammar { are_types, end_of_type, has_type, has_types, is_type, opening }
import ./wire { Alignment, Order }

pub const nowhere = 0xffff_ffff

// What has been found up to `at`.
pub spec data Seams {
  at: Int,
  // Where the padding starts before the first value whose alignment is at least 2, 4 and 8.
  two: Int = nowhere,
  four: Int = nowhere,
  eight: Int = nowhere,
  // Where the lengths are of the arrays whose elements include `eight`, from the innermost out.
  lengths: List<Int> = [],
}

pub spec fn Seams.after(self, pieces: [Piece]) -> Seams {
  claim result.follows(self)

  if pieces.size == 0 { return self }
  @after(pieces[..pieces.size - 1]).after_piece(pieces[pieces.size - 1])
}

pub spec fn Seams.after_piece(self, piece: Piece) -> Seams {
  claim result.follows(self)

  match piece {
    :basic(alignment, number, text) => @padded(alignment).skip(number.size + text.size)
    :descriptor(_) => @padded(4).skip(4)
    :array(alignment, items) => @opened(alignment).after(items).closed(@opened(alignment))
  }
}

// After a value's padding.
pub spec fn Seams.padded(self, alignment: Alignment) -> Seams {
  Seams {
    at: aligned(@at, alignment),
    two: if alignment >= 2 { min(@two, @at) } else { @two },
    four: if alignment >= 4 { min(@four, @at) } else { @four },
    eight: if alignment >= 8 { min(@eight, @at) } else { @eight },
    lengths: @lengths,
  }
}

pub spec fn Seams.skip(self, size: Int) -> Seams { @moved_to(@at + size) }

pub spec fn Seams.moved_to(self, at: Int) -> Seams { Seams { ..self, at } }

// At the start of an array's elements.
pub spec fn Seams.opened(self, alignment: Alignment) -> Seams {
  @padded(4).skip(4).padded(alignment)
}

// At their end, if they started at `first`.
pub spec fn Seams.closed(self, first: Seams) -> Seams {
  if first.eight < nowhere or @eight >= nowhere { return self }
  Seams { ..self, lengths: @lengths + [first.at - 4] }
}

// Where the padding starts before the first value of this alignment, unless a stricter one is
// first.
pub spec fn Seams.seam(self, alignment: Alignment) -> Int? {
  match alignment {
    2 if @two < @four => @two
    4 if @four < @eight => @four
    8 if @eight < nowhere => @eight
    else => none
  }
}

pub spec fn Seams.alignment(self) -> Int {
  if @eight < nowhere { 8 } else if @four < nowhere { 4 } else if @two < nowhere { 2 } else { 1 }
}

// Whether there can be no more seams.
pub spec fn Seams.is_past(self) -> Bool { @two <= @four <= @eight <= @at and @eight < nowhere }

// Whether the seams that have been found are in order, and behind `at`.
pub spec fn Seams.is_sorted(self) -> Bool {
  @two <= @four <= @eight <= nowhere
    and (@two <= @at or @two == nowhere)
    and (@four <= @at or @four == nowhere)
    and (@eight <= @at or @eight == nowhere)
}

// What holds however many values lie between the two.
pub spec fn Seams.follows(self, earlier: Seams) -> Bool {
  earlier.at <= @at
    and @two <= earlier.two
    and @four <= earlier.four
    and (not earlier.is_past() or self == earlier.moved_to(@at))
    and (not earlier.is_sorted() or @is_sorted())
}

// The rest of these read values as they go, and return none if those are malformed. They follow the
// functions in reading.stet.
pub spec fn Seams.over_values(self, bytes: [u8], order: Order, codes: [u8]) -> Seams? {
  require 0 <= @at <= bytes.size
  claim if result is some(next) { @at <= next.at <= bytes.size }
  claim if result is some(next) { next.follows(self) }
  decreases (bytes.size - @at, codes.size, 1)

  if codes.size == 0 { return self }
  count = if codes[0] == 'a' { end_of_type(codes, 0) } else { 1 }
  next = try match codes[0] {
    'a' => @over_array(bytes, order, codes[1..count])
    'v' => @over_variant(bytes, order)
    else => @over_basic(bytes, order, codes[0])
  }

  next.over_values(bytes, order, codes[count..])
}

pub spec fn Seams.over_until(self, bytes: [u8], order: Order, end: Int, codes: [u8]) -> Seams? {
  require 0 <= @at <= bytes.size
  claim if result is some(next) { next.at == end and @at <= end <= bytes.size }
  claim if result is some(next) { next.follows(self) }
  decreases (bytes.size - @at, codes.size, 2)

  if @at == end { return self }
  next = try @over_values(bytes, order, codes)
  if next.at <= @at { none } else { next.over_until(bytes, order, end, codes) }
}

pub spec fn Seams.over_array(self, bytes: [u8], order: Order, element: [u8]) -> Seams? {
  require 0 <= @at <= bytes.size
  claim if result is some(next) { @at < next.at <= bytes.size }
  claim if result is some(next) { next.follows(self) }
  decreases (bytes.size - @at, 0, 0)

  if element.size == 0 { return none }
  (_, end) = try array_bounds(bytes, order, @at, alignment_for(element[0]))
  first = @opened(alignment_for(element[0]))
  (try first.over_until(bytes, order, end, element)).closed(first)
}

pub spec fn Seams.over_variant(self, bytes: [u8], order: Order) -> Seams? {
  require 0 <= @at <= bytes.size
  claim if result is some(next) { @at < next.at <= bytes.size }
  claim if result is some(next) { next.follows(self) }
  decreases (bytes.size - @at, 0, 0)

  end = try signature_end(bytes, @at)
  if not is_type(bytes[@at + 1..end - 1]) { return none }
  @moved_to(end).over_values(bytes, order, bytes[@at + 1..end - 1])
}

pub spec fn Seams.over_basic(self, bytes: [u8], order: Order, code: u8) -> Seams? {
  require 0 <= @at

  @padded(alignment_for(code)).moved_to(try basic_end(bytes, order, @at, code))
}

// Like `over_until`, but the first time through the types starts at `type_at`.
pub spec fn Seams.over_rest(
  self,
  bytes: [u8],
  order: Order,
  end: Int,
  codes: [u8],
  type_at: Int,
) -> Seams? {
  require 0 <= @at <= bytes.size, 0 <= type_at <= codes.size

  if type_at == 0 { return @over_until(bytes, order, end, codes) }
  (try @over_values(bytes, order, codes[type_at..])).over_until(bytes, order, end, codes)
}
