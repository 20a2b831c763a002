// What it means to convert values to the other byte order in place, and the steps by which the code
// gets there. None of this is built.

import ../definitions/format { Piece, aligned, alignment_for, encoding, in_order, word, zeros }
import ../definitions/grammar { end_of_type, has_type, is_type }
import ../definitions/reading {
  array_bounds, basic_end, number_size, read_array, read_basic, read_until, read_values,
  read_variant, signature_end,
}
import ../wire { Alignment, Order }

pub spec fn other(order: Order) -> Order {
  if order is :little { :big } else { :little }
}

// The bytes, with the number of this width at `at` reversed.
pub spec fn flipped(bytes: [u8], at: Int, width: Int) -> List<u8> {
  require 0 <= at, 0 <= width, at + width <= bytes.size

  bytes[..at] + bytes[at..at + width].reversed() + bytes[at + width..]
}

// A place in the source, the same place in its copy, and all of the bytes that the copy is in.
pub spec data Place { at: Int, to: Int, out: List<u8> }

// Replaces the pieces at `to`, which end at `end` in the source, by their encoding in the other
// order. It's none unless they're there, with eight bytes to spare.
pub spec fn Place.past(self, pieces: [Piece], end: Int, order: Order) -> Place? {
  opaque

  claim if result is some(next) {
    next.at == end and 0 <= @to <= next.to and next.to + 8 <= @out.size
  }

  was = encoding(pieces, @to, order)
  to = @to + was.size
  if @to < 0 or to + 8 > @out.size or @out[@to..to] != was { return none }
  Place { at: end, to, out: @out[..@to] + encoding(pieces, @to, other(order)) + @out[to..] }
}

// These do that to whatever is read from the source.
pub spec fn Place.past_values(self, source: [u8], order: Order, codes: [u8]) -> Place? {
  if not (0 <= @at <= source.size) { return none }
  found = try read_values(source, order, @at, codes)
  @past(found.pieces, found.end, order)
}

pub spec fn Place.past_until(self, source: [u8], order: Order, end: Int, codes: [u8]) -> Place? {
  if not (0 <= @at <= source.size) { return none }
  @past(try read_until(source, order, @at, end, codes), end, order)
}

pub spec fn Place.past_variant(self, source: [u8], order: Order) -> Place? {
  if not (0 <= @at <= source.size) { return none }
  found = try read_variant(source, order, @at)
  @past(found.pieces, found.end, order)
}

// Reverses the number of a basic value, or returns none if the value or its copy doesn't fit.
pub spec fn Place.past_basic(self, source: [u8], order: Order, code: u8) -> Place? {
  if @at < 0 or @to < 0 { return none }
  end = try basic_end(source, order, @at, code)
  start = aligned(@to, alignment_for(code))
  to = start + end - aligned(@at, alignment_for(code))
  if to + 8 > @out.size { return none }
  Place { at: end, to, out: flipped(@out, start, number_size(code)) }
}

pub proof fn same_size(pieces: [Piece], at: Int) {
  claim encoding(pieces, at, :little).size == encoding(pieces, at, :big).size

  if pieces.size == 0 { return }
  earlier = pieces[..pieces.size - 1]
  same_size(earlier, at)
  if pieces[pieces.size - 1] is :array(alignment, items) {
    same_size(items, aligned(aligned(at + encoding(earlier, at, :little).size, 4) + 4, alignment))
  }
}

proof fn past_both(place: Place, a: [Piece], middle: Int, b: [Piece], end: Int, order: Order) {
  claim if place.past(a + b, end, order) is some(last) {
    place.past(a, middle, order) is some(next) and next.past(b, end, order) == last
  }

  if place.past(a + b, end, order) is none { return }
  same_size(a, place.to)
  format.encoding_of_both(a, b, place.to, order)
}

proof fn past_one_basic(
  place: Place,
  alignment: Alignment,
  number: [u8],
  text: [u8],
  end: Int,
  order: Order,
) {
  spec start = aligned(place.to, alignment)
  claim if place.past([:basic(alignment, number, text)], end, order) is some(next) {
    next.to == start + number.size + text.size
      and next.out == flipped(place.out, start, number.size)
  }
}

proof fn past_one_descriptor(place: Place, number: Int, end: Int, order: Order) {
  spec start = aligned(place.to, 4)
  claim if place.past([:descriptor(number)], end, order) is some(next) {
    next.to == start + 4 and next.out == flipped(place.out, start, 4)
  }
}

proof fn past_one_array(
  place: Place,
  alignment: Alignment,
  items: [Piece],
  start: Int,
  end: Int,
  order: Order,
) {
  spec length_at = aligned(place.to, 4)
  spec to = aligned(length_at + 4, alignment)
  claim if place.past([:array(alignment, items)], end, order) is some(next) {
    to <= next.to
      and Place { at: start, to, out: flipped(place.out, length_at, 4) }.past(items, end, order)
        == next
  }

  piece = Piece.array(alignment, items)
  format.encoding_of_one(piece, place.to, order)
  format.encoding_of_one(piece, place.to, other(order))
  same_size(items, to)
  if place.past([piece], end, order) is some(next) {
    elements = encoding(items, to, order)
    length = word(elements.size)
    prove place.out[place.to..next.to]
      == zeros(place.to, 4) + in_order(length, order) + zeros(length_at + 4, alignment) + elements
    prove place.out[place.to..length_at] == zeros(place.to, 4)
    prove place.out[length_at..length_at + 4] == in_order(length, order)
    prove place.out[length_at + 4..to] == zeros(length_at + 4, alignment)
    out = flipped(place.out, length_at, 4)
    prove out[to..next.to] == elements and out[next.to..] == place.out[next.to..]
    prove out[..to]
      == place.out[..place.to]
        + zeros(place.to, 4)
        + in_order(length, other(order))
        + zeros(length_at + 4, alignment)
    prove next.out == out[..to] + encoding(items, to, other(order)) + out[next.to..]
  }
}

// One step through the codes from `index` on.
pub proof fn step(place: Place, source: [u8], order: Order, codes: [u8], index: Int, last: Int) {
  require 0 <= index <= last <= codes.size

  spec all = place.past_values(source, order, codes[index..last])

  require all is not none

  claim if index == last { all == place }
  claim if index < last and codes[index] is not 'a' | 'v' {
    place.past_basic(source, order, codes[index])
        ?.past_values(source, order, codes[index + 1..last])
      == all
  }

  claim if index < last and codes[index] == 'v' {
    place.past_variant(source, order)?.past_values(source, order, codes[index + 1..last]) == all
  }

  if index == last { return }

  if codes[index] == 'a' { return }
  one = if codes[index] == 'v' {
    read_variant(source, order, place.at)
  } else {
    read_basic(source, order, place.at, codes[index])
  }

  if one is some(first)
      and read_values(source, order, first.end, codes[index + 1..last]) is some(rest) {
    past_both(place, first.pieces, first.end, rest.pieces, rest.end, order)
    if codes[index] != 'v' and first.pieces[0] is :basic(alignment, number, text) {
      past_one_basic(place, alignment, number, text, first.end, order)
    }

    if codes[index] == 'h' and first.pieces[0] is :descriptor(number) {
      past_one_descriptor(place, number, first.end, order)
    }
  }
}

// The same, if the code at `index` starts an array.
pub proof fn array_step(
  place: Place,
  source: [u8],
  order: Order,
  codes: [u8],
  first: Int,
  index: Int,
  last: Int,
) {
  require grammar.has_types(codes, first, last), first <= index < last, codes[index] == 'a'

  spec all = place.past_values(source, order, codes[index..last])

  require all is not none

  spec type_end = end_of_type(codes, index)
  spec element = codes[index + 1..type_end]
  spec alignment = alignment_for(codes[index + 1])
  spec length_at = aligned(place.to, 4)
  claim has_type(codes, index + 1, type_end)
    and end_of_type(codes, index + 1) == type_end
    and type_end <= last
    and is_type(element)
  claim 0 <= length_at
    and length_at + 4 <= place.out.size
    and array_bounds(source, order, place.at, alignment) is some((start, end))
    and Place {
      at: start,
      to: aligned(length_at + 4, alignment),
      out: flipped(place.out, length_at, 4),
    }.past_until(source, order, end, element)?.past_values(source, order, codes[type_end..last])
      == all

  grammar.type_in_slice(codes, index, type_end, last)
  prove read_array(source, order, place.at, element) is not none
  if array_bounds(source, order, place.at, alignment) is some((start, end))
      and read_until(source, order, start, end, element) is some(items)
      and read_values(source, order, end, codes[type_end..last]) is some(rest) {
    past_both(place, [:array(alignment, items)], end, rest.pieces, rest.end, order)
    past_one_array(place, alignment, items, start, end, order)
  }
}

// A variant's signature stays as it is.
pub proof fn variant_step(place: Place, source: [u8], order: Order) {
  require place.past_variant(source, order) is not none
  claim signature_end(source, place.at) is some(end)
    and is_type(source[place.at + 1..end - 1])
    and Place { at: end, to: place.to + end - place.at, out: place.out }.past_values(
      source,
      order,
      source[place.at + 1..end - 1],
    ) == place.past_variant(source, order)

  if signature_end(source, place.at) is some(end)
      and read_values(source, order, end, source[place.at + 1..end - 1]) is some(inner) {
    past_both(place, [:basic(1, [], source[place.at..end])], end, inner.pieces, inner.end, order)
    past_one_basic(place, 1, [], source[place.at..end], end, order)
  }
}

// One step through an array's elements.
pub proof fn element_step(place: Place, source: [u8], order: Order, end: Int, codes: [u8]) {
  spec all = place.past_until(source, order, end, codes)

  require all is not none

  claim place.at <= end
  claim if place.at == end {
    all == place
  } else {
    place.past_values(source, order, codes) is some(next)
      and place.at < next.at
      and next.past_until(source, order, end, codes) == all
  }

  if place.at != end
      and read_values(source, order, place.at, codes) is some(first)
      and read_until(source, order, first.end, end, codes) is some(rest) {
    past_both(place, first.pieces, first.end, rest, end, order)
  }
}

// A signature that's one basic type.
pub proof fn only_basic(place: Place, source: [u8], order: Order, codes: [u8]) {
  require codes.size == 1, codes[0] is not 'a' | 'v'
  claim if place.past_values(source, order, codes) is some(last) {
    place.past_basic(source, order, codes[0]) == last
  }

  if place.past_values(source, order, codes) is not none { step(place, source, order, codes, 0, 1) }
}
