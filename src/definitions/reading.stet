// What the claims mean by well-formed bytes, and which values those hold. Like format.stet, this is
// never built. It leaves out the format's limits on size and depth.

part proofs/reading

import ./format { Piece, aligned, alignment_for, in_order }
import ./grammar { are_types, end_of_type, is_in_place, is_type, opening }
import ../wire { Alignment, Order }

pub spec data Reading { pieces: List<Piece>, end: Int }

// Reads one value for each of the types. The first one's padding starts at `at`.
pub spec fn read_values(bytes: [u8], order: Order, at: Int, codes: [u8]) -> Reading? {
  require 0 <= at <= bytes.size
  claim if result is some(reading) { at <= reading.end <= bytes.size }
  decreases (bytes.size - at, codes.size, 1)

  if codes.size == 0 { return Reading { pieces: [], end: at } }
  count = if codes[0] == 'a' { end_of_type(codes, 0) } else { 1 }
  first = try match codes[0] {
    'a' => read_array(bytes, order, at, codes[1..count])
    'v' => read_variant(bytes, order, at)
    else => read_basic(bytes, order, at, codes[0])
  }

  rest = try read_values(bytes, order, first.end, codes[count..])
  Reading { pieces: first.pieces + rest.pieces, end: rest.end }
}

// Reads the types again and again, until exactly `end`.
pub spec fn read_until(bytes: [u8], order: Order, at: Int, end: Int, codes: [u8]) -> List<Piece>? {
  require 0 <= at <= bytes.size
  claim if result is not none { at <= end <= bytes.size }
  decreases (bytes.size - at, codes.size, 2)

  if at == end { return [] }
  first = try read_values(bytes, order, at, codes)
  if first.end <= at { return none }
  first.pieces + try read_until(bytes, order, first.end, end, codes)
}

// How many times that goes through the types.
pub spec fn count_until(bytes: [u8], order: Order, at: Int, end: Int, codes: [u8]) -> Int {
  claim result >= 0
  decreases bytes.size - at

  if at == end or not (0 <= at <= bytes.size) { return 0 }
  first = read_values(bytes, order, at, codes) else return 0
  if first.end <= at { 0 } else { 1 + count_until(bytes, order, first.end, end, codes) }
}

pub spec fn read_array(bytes: [u8], order: Order, at: Int, element: [u8]) -> Reading? {
  require 0 <= at <= bytes.size
  claim if result is some(reading) { at < reading.end <= bytes.size }
  decreases (bytes.size - at, 0, 0)

  if element.size == 0 { return none }
  alignment = alignment_for(element[0])
  (start, end) = try array_bounds(bytes, order, at, alignment)
  Reading { pieces: [:array(alignment, try read_until(bytes, order, start, end, element))], end }
}

pub spec fn read_variant(bytes: [u8], order: Order, at: Int) -> Reading? {
  require 0 <= at <= bytes.size
  claim if result is some(reading) { at < reading.end <= bytes.size }
  decreases (bytes.size - at, 0, 0)

  end = try signature_end(bytes, at)
  if not is_type(bytes[at + 1..end - 1]) { return none }
  inner = try read_values(bytes, order, end, bytes[at + 1..end - 1])
  Reading { pieces: [:basic(1, [], bytes[at..end])] + inner.pieces, end: inner.end }
}

// Reads a number, a boolean or a text. A bracket has no bytes but its padding.
pub spec fn read_basic(bytes: [u8], order: Order, at: Int, code: u8) -> Reading? {
  require 0 <= at
  claim if result is some(reading) { at <= reading.end <= bytes.size }

  end = try basic_end(bytes, order, at, code)
  start = aligned(at, alignment_for(code))
  if code == 'h' {
    return Reading { pieces: [:descriptor(uint32_at(bytes, order, start))], end }
  }

  text_at = start + number_size(code)
  number = in_order(bytes[start..text_at], order)
  Reading { pieces: [:basic(alignment_for(code), number, bytes[text_at..end])], end }
}

// The size of the number that a basic value starts with. A signature's length counts as text.
pub spec fn number_size(code: u8) -> Int {
  if code == 'g' or opening(code) != 0 { 0 } else { alignment_for(code) }
}

// Where that value ends, or none if it or its padding is malformed.
pub spec fn basic_end(bytes: [u8], order: Order, at: Int, code: u8) -> Int? {
  require 0 <= at
  claim if result is some(end) {
    aligned(at, alignment_for(code)) + number_size(code) <= end <= bytes.size
  }

  start = aligned(at, alignment_for(code))
  end = start + number_size(code)
  if end > bytes.size or not are_zeros(bytes, at, start) { return none }
  if code == 'b' and uint32_at(bytes, order, start) > 1 { return none }
  if code == 'g' {
    text_end = try signature_end(bytes, at)
    return if are_types(bytes[at + 1..text_end - 1]) { text_end } else { none }
  }

  if code is not 's' | 'o' { return end }
  nul_at = end + uint32_at(bytes, order, start)
  if nul_at >= bytes.size or bytes[nul_at] != 0 { return none }
  is_valid = if code == 's' { is_string(bytes[end..nul_at]) } else { is_path(bytes[end..nul_at]) }
  if is_valid { nul_at + 1 } else { none }
}

// Where an array's elements start and end, by its length.
pub spec fn array_bounds(bytes: [u8], order: Order, at: Int, alignment: Alignment) -> (Int, Int)? {
  require 0 <= at
  claim if result is some((start, end)) { at + 4 <= start <= end <= bytes.size }

  length_at = aligned(at, 4)
  start = aligned(length_at + 4, alignment)
  if start > bytes.size { return none }
  end = start + uint32_at(bytes, order, length_at)
  is_padded = are_zeros(bytes, at, length_at) and are_zeros(bytes, length_at + 4, start)
  if is_padded and end <= bytes.size { (start, end) } else { none }
}

// Where a signature ends, after its length, its codes and its NUL.
pub spec fn signature_end(bytes: [u8], at: Int) -> Int? {
  claim if result is some(end) { 0 <= at and at + 2 <= end <= bytes.size }

  if at < 0 or at >= bytes.size { return none }
  nul_at = at + 1 + bytes[at]
  if nul_at < bytes.size and bytes[nul_at] == 0 { nul_at + 1 } else { none }
}

pub spec fn are_zeros(bytes: [u8], start: Int, end: Int) -> Bool {
  0 <= start and end <= bytes.size and every i in start..end { bytes[i] == 0 }
}

pub spec fn uint32_at(bytes: [u8], order: Order, at: Int) -> Int {
  require 0 <= at and at + 4 <= bytes.size
  claim 0 <= result < 1 << 32

  (a, b, c, d) = (Int(bytes[at]), Int(bytes[at + 1]), Int(bytes[at + 2]), Int(bytes[at + 3]))
  if order is :little {
    a + 256 * (b + 256 * (c + 256 * d))
  } else {
    d + 256 * (c + 256 * (b + 256 * a))
  }
}

pub spec fn is_string(text: [u8]) -> Bool {
  is_utf8(text) and every byte in text { byte != 0 }
}

// Whether the text is "/", or a series of names that each follow one slash.
pub spec fn is_path(text: [u8]) -> Bool {
  text.size > 0
    and text[0] == '/'
    and (text.size == 1 or text[text.size - 1] != '/')
    and (every byte in text { byte is 'a'..='z' | 'A'..='Z' | '0'..='9' | '_' | '/' })
    and (every i in 1..text.size { text[i - 1] != '/' or text[i] != '/' })
}
