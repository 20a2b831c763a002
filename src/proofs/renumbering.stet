part of renumbering

proof fn after_both(pass: Pass, a: [Piece], b: [Piece]) {
  claim pass.after(a + b) == pass.after(a).after(b)
  decreases b.size

  if b.size > 0 { after_both(pass, a, b[..b.size - 1]) }
}

proof fn after_one(pass: Pass, piece: Piece) {
  claim pass.after([piece]) == pass.after_piece(piece)
}

// One step through the codes from `index` on, if that isn't an array or a variant.
pub proof fn basic_step(
  place: Place,
  source: [u8],
  order: Order,
  codes: [u8],
  index: Int,
  last: Int,
) {
  require 0 <= index < last <= codes.size, codes[index] is not 'a' | 'v'

  spec all = place.past_values(source, order, codes[index..last])

  require all is not none

  claim place.past_basic(source, order, codes[index])
      ?.past_values(source, order, codes[index + 1..last])
    == all

  if read_basic(source, order, place.at, codes[index]) is some(first)
      and read_values(source, order, first.end, codes[index + 1..last]) is some(rest) {
    after_both(place.pass, first.pieces, rest.pieces)
  }
}

pub proof fn variant_step(
  place: Place,
  source: [u8],
  order: Order,
  codes: [u8],
  index: Int,
  last: Int,
) {
  require 0 <= index < last <= codes.size, codes[index] == 'v'

  spec all = place.past_values(source, order, codes[index..last])

  require all is not none

  claim signature_end(source, place.at) is some(end)
    and is_type(source[place.at + 1..end - 1])
    and Place { at: end, pass: place.pass.skip(1, end - place.at) }
        .past_values(source, order, source[place.at + 1..end - 1])
        ?.past_values(source, order, codes[index + 1..last])
      == all

  if signature_end(source, place.at) is some(end)
      and read_values(source, order, end, source[place.at + 1..end - 1]) is some(inner)
      and read_values(source, order, inner.end, codes[index + 1..last]) is some(rest) {
    piece = Piece.basic(1, [], source[place.at..end])
    after_both(place.pass, [piece] + inner.pieces, rest.pieces)
  }
}

pub proof fn array_step(
  place: Place,
  source: [u8],
  order: Order,
  codes: [u8],
  first: Int,
  index: Int,
  last: Int,
) {
  require grammar.has_types(codes, first, last), first <= index < last, codes[index] == 'a'

  spec all = place.past_values(source, order, codes[index..last])

  require all is not none

  spec type_end = end_of_type(codes, index)
  spec element = codes[index + 1..type_end]
  spec alignment = alignment_for(codes[index + 1])
  claim has_type(codes, index + 1, type_end)
    and end_of_type(codes, index + 1) == type_end
    and type_end <= last
    and is_type(element)
  claim array_bounds(source, order, place.at, alignment) is some((start, end))
    and Place { at: start, pass: place.pass.skip(4, 4).skip(alignment, 0) }.past_until(
      source, order, end, element,
    )?.past_values(source, order, codes[type_end..last]) == all

  grammar.type_starts(codes, first, index, last)
  grammar.type_in_slice(codes, index, type_end, last)
  prove read_array(source, order, place.at, element) is not none
  if array_bounds(source, order, place.at, alignment) is some((start, end))
      and read_until(source, order, start, end, element) is some(items)
      and read_values(source, order, end, codes[type_end..last]) is some(rest) {
    after_both(place.pass, [:array(alignment, items)], rest.pieces)
  }
}

// One step through an array's elements.
pub proof fn element_step(place: Place, source: [u8], order: Order, end: Int, codes: [u8]) {
  spec all = place.past_until(source, order, end, codes)

  require all is not none

  claim if place.at == end {
    all == place
  } else {
    place.past_values(source, order, codes) is some(next)
      and place.at < next.at
      and next.past_until(source, order, end, codes) == all
  }

  if place.at != end
      and read_values(source, order, place.at, codes) is some(first)
      and read_until(source, order, first.end, end, codes) is some(rest) {
    after_both(place.pass, first.pieces, rest)
  }
}

// A pass can jump over plain values.
pub proof fn elements_are_plain(
  pass: Pass,
  source: [u8],
  order: Order,
  at: Int,
  end: Int,
  codes: [u8],
) {
  require 0 <= at <= source.size, are_plain(codes, pass.to - at)
  claim if read_until(source, order, at, end, codes) is some(pieces) {
    pass.after(pieces) == pass.skip(1, end - at)
  }

  decreases (source.size - at, codes.size, 2)

  values_are_plain(pass, source, order, at, codes)
  if at != end
      and read_values(source, order, at, codes) is some(first)
      and first.end > at
      and read_until(source, order, first.end, end, codes) is some(rest) {
    elements_are_plain(pass.skip(1, first.end - at), source, order, first.end, end, codes)
    after_both(pass, first.pieces, rest)
  }
}

proof fn values_are_plain(pass: Pass, source: [u8], order: Order, at: Int, codes: [u8]) {
  require 0 <= at <= source.size, are_plain(codes, pass.to - at)
  claim if read_values(source, order, at, codes) is some(found) {
    pass.after(found.pieces) == pass.skip(1, found.end - at)
  }

  decreases (source.size - at, codes.size, 1)

  if codes.size == 0 { return }
  count = if codes[0] == 'a' { end_of_type(codes, 0) } else { 1 }
  one = if codes[0] == 'a' {
    read_array(source, order, at, codes[1..count])
  } else {
    read_basic(source, order, at, codes[0])
  }

  if one is some(first) and read_values(source, order, first.end, codes[count..]) is some(rest) {
    same_padding(at, pass.to, alignment_for(codes[0]))
    if codes[0] == 'a'
        and array_bounds(source, order, at, alignment_for(codes[1])) is some((start, end)) {
      same_padding(aligned(at, 4) + 4, aligned(pass.to, 4) + 4, alignment_for(codes[1]))
      elements_are_plain(pass.skip(1, start - at), source, order, start, end, codes[1..count])
    }

    after_one(pass, first.pieces[0])
    prove pass.after(first.pieces) == pass.skip(1, first.end - at)
    values_are_plain(pass.skip(1, first.end - at), source, order, first.end, codes[count..])
    after_both(pass, first.pieces, rest.pieces)
  }
}

proof fn same_padding(at: Int, to: Int, alignment: Alignment) {
  require (to - at) % alignment == 0
  claim aligned(to, alignment) - to == aligned(at, alignment) - at
}

pub proof fn leading_padding(pass: Pass, pieces: [Piece]) {
  require pieces.size > 0
  claim pass.skip(pieces[0].alignment(), 0).after(pieces) == pass.after(pieces)
  decreases pieces.size

  if pieces.size > 1 { leading_padding(pass, pieces[..pieces.size - 1]) }
}
