part of reading

// Values read the same whatever follows them.
pub proof fn values_in_prefix(prefix: [u8], bytes: [u8], order: Order, at: Int, codes: [u8]) {
  require prefix.is_prefix_of(bytes), 0 <= at <= prefix.size
  claim if read_values(prefix, order, at, codes) is some(found) {
    read_values(bytes, order, at, codes) == found
  }

  decreases (prefix.size - at, codes.size, 1)

  if codes.size == 0 { return }
  count = if codes[0] == 'a' { end_of_type(codes, 0) } else { 1 }
  if codes[0] == 'a' {
    array_in_prefix(prefix, bytes, order, at, codes[1..count])
    if read_array(prefix, order, at, codes[1..count]) is some(first) {
      values_in_prefix(prefix, bytes, order, first.end, codes[count..])
    }
  } else if codes[0] == 'v' {
    if read_variant(prefix, order, at) is some(first) {
      values_in_prefix(prefix, bytes, order, first.end, codes[count..])
    }
  } else {
    if read_basic(prefix, order, at, codes[0]) is some(first) {
      values_in_prefix(prefix, bytes, order, first.end, codes[count..])
    }
  }
}

pub proof fn until_in_prefix(
  prefix: [u8],
  bytes: [u8],
  order: Order,
  at: Int,
  end: Int,
  codes: [u8],
) {
  require prefix.is_prefix_of(bytes), 0 <= at <= prefix.size
  claim if read_until(prefix, order, at, end, codes) is some(found) {
    read_until(bytes, order, at, end, codes) == found
  }

  decreases (prefix.size - at, codes.size, 2)

  values_in_prefix(prefix, bytes, order, at, codes)
  if read_values(prefix, order, at, codes) is some(first) and first.end > at {
    until_in_prefix(prefix, bytes, order, first.end, end, codes)
  }
}

proof fn array_in_prefix(prefix: [u8], bytes: [u8], order: Order, at: Int, element: [u8]) {
  require prefix.is_prefix_of(bytes), 0 <= at <= prefix.size
  claim if read_array(prefix, order, at, element) is some(found) {
    read_array(bytes, order, at, element) == found
  }

  decreases (prefix.size - at, 0, 0)

  if element.size > 0
      and array_bounds(prefix, order, at, alignment_for(element[0])) is some((start, end)) {
    until_in_prefix(prefix, bytes, order, start, end, element)
  }
}

pub proof fn variant_in_prefix(prefix: [u8], bytes: [u8], order: Order, at: Int) {
  require prefix.is_prefix_of(bytes), 0 <= at <= prefix.size
  claim if read_variant(prefix, order, at) is some(found) {
    read_variant(bytes, order, at) == found
  }

  decreases (prefix.size - at, 0, 0)

  if signature_end(prefix, at) is some(end) {
    values_in_prefix(prefix, bytes, order, end, prefix[at + 1..end - 1])
  }
}

// Every value takes at least a byte.
pub proof fn values_take_bytes(bytes: [u8], order: Order, at: Int, codes: [u8]) {
  require 0 <= at <= bytes.size, codes.size > 0, opening(codes[0]) >= 0
  require every i in 0..codes.size { is_in_place(codes, i, codes.size) }
  claim if read_values(bytes, order, at, codes) is some(found) {
    aligned(at, alignment_for(codes[0])) < found.end
  }

  decreases codes.size

  if opening(codes[0]) > 0 and read_basic(bytes, order, at, codes[0]) is some(first) {
    values_take_bytes(bytes, order, first.end, codes[1..])
  }
}

// The padding before the first value can be passed over first.
pub proof fn after_padding(bytes: [u8], order: Order, at: Int, codes: [u8]) {
  require 0 <= at <= bytes.size, codes.size > 0

  spec start = aligned(at, alignment_for(codes[0]))
  claim if read_values(bytes, order, at, codes) is some(found) {
    start <= bytes.size
      and are_zeros(bytes, at, start)
      and read_values(bytes, order, start, codes) == found
  }

  claim if are_zeros(bytes, at, start) {
    read_values(bytes, order, at, codes) == read_values(bytes, order, start, codes)
  }
}

pub proof fn uint32_is_word(bytes: [u8], order: Order, at: Int) {
  require 0 <= at, at + 4 <= bytes.size
  claim bytes[at..at + 4] == in_order(format.word(uint32_at(bytes, order, at)), order)
}

pub proof fn first_piece(bytes: [u8], order: Order, at: Int, end: Int, codes: [u8]) {
  require 0 <= at <= bytes.size, at != end
  claim if read_until(bytes, order, at, end, codes) is some(pieces) {
    codes.size > 0 and pieces.size > 0 and pieces[0].alignment() == alignment_for(codes[0])
  }
}

// Whether no number is wider than its alignment, outside of arrays.
pub spec fn have_narrow_numbers(pieces: [Piece]) -> Bool {
  every piece in pieces {
    if piece is :basic(alignment, number, _) { number.size <= alignment }
  }
}

proof fn narrow_values(bytes: [u8], order: Order, at: Int, codes: [u8]) {
  require 0 <= at <= bytes.size
  claim if read_values(bytes, order, at, codes) is some(found) { have_narrow_numbers(found.pieces) }
  decreases (bytes.size - at, codes.size)

  if codes.size == 0 { return }
  count = if codes[0] == 'a' { end_of_type(codes, 0) } else { 1 }
  one = match codes[0] {
    'a' => read_array(bytes, order, at, codes[1..count])
    'v' => read_variant(bytes, order, at)
    else => read_basic(bytes, order, at, codes[0])
  }

  if signature_end(bytes, at) is some(end) {
    narrow_values(bytes, order, end, bytes[at + 1..end - 1])
  }

  if one is some(first) { narrow_values(bytes, order, first.end, codes[count..]) }
}

pub proof fn numbers_are_narrow(bytes: [u8], order: Order, at: Int, end: Int, codes: [u8]) {
  require 0 <= at <= bytes.size
  claim if read_until(bytes, order, at, end, codes) is some(pieces) { have_narrow_numbers(pieces) }
  decreases bytes.size - at

  narrow_values(bytes, order, at, codes)
  if read_values(bytes, order, at, codes) is some(first) and first.end > at {
    numbers_are_narrow(bytes, order, first.end, end, codes)
  }
}
