// What a pass over some values does to the descriptors in their copy, and the steps by which the
// code gets there. None of this is built.

import ../definitions/format {
  Piece, aligned, alignment_for, descriptor_count, encoding, in_order, piece_encoding, renumbered,
  word, zeros,
}
import ../definitions/grammar { end_of_type, has_type, is_type }
import ../definitions/reading {
  array_bounds, basic_end, read_array, read_basic, read_until, read_values, signature_end,
  uint32_at,
}
import ../wire { Alignment, Order }

// The bytes that the copy is in, how far the pass has got there, and what it has found.
pub spec data Pass {
  offset: Int,
  order: Order,
  out: List<u8>,
  to: Int,
  count: Int,
  files_needed: Int,
}

pub spec fn Pass.after(self, pieces: [Piece]) -> Pass {
  claim result.follows(self)

  if pieces.size == 0 { return self }
  @after(pieces[..pieces.size - 1]).after_piece(pieces[pieces.size - 1])
}

pub spec fn Pass.after_piece(self, piece: Piece) -> Pass {
  claim result.follows(self)

  match piece {
    :basic(alignment, number, text) => @skip(alignment, number.size + text.size)
    :descriptor(number) => @after_descriptor(number)
    :array(alignment, items) => @skip(4, 4).skip(alignment, 0).after(items)
  }
}

pub spec fn Pass.skip(self, alignment: Alignment, size: Int) -> Pass {
  Pass { ..self, to: aligned(@to, alignment) + size }
}

pub spec fn Pass.after_descriptor(self, number: Int) -> Pass {
  start = aligned(@to, 4)
  out = if @offset != 0 and 0 <= start and start + 4 <= @out.size {
    @out[..start] + in_order(word(number + @offset), @order) + @out[start + 4..]
  } else {
    @out
  }

  Pass {
    ..self,
    out,
    to: start + 4,
    count: @count + 1,
    files_needed: max(@files_needed, number + @offset + 1),
  }
}

// What holds however many values lie between the two.
pub spec fn Pass.follows(self, earlier: Pass) -> Bool {
  @offset == earlier.offset
    and @order == earlier.order
    and @out.size == earlier.out.size
    and @files_needed >= earlier.files_needed
    and 0 <= 4 * (@count - earlier.count) <= @to - earlier.to
}

// A place in the source, and the pass up to there.
pub spec data Place { at: Int, pass: Pass }

// These go past whatever is read from the source.
pub spec fn Place.past_values(self, source: [u8], order: Order, codes: [u8]) -> Place? {
  claim if result is some(next) {
    0 <= @at <= next.at <= source.size and next.pass.follows(@pass)
  }

  if not (0 <= @at <= source.size) { return none }
  found = try read_values(source, order, @at, codes)
  Place { at: found.end, pass: @pass.after(found.pieces) }
}

pub spec fn Place.past_until(self, source: [u8], order: Order, end: Int, codes: [u8]) -> Place? {
  claim if result is some(next) {
    0 <= @at <= end <= source.size and next.at == end and next.pass.follows(@pass)
  }

  if not (0 <= @at <= source.size) { return none }
  Place { at: end, pass: @pass.after(try read_until(source, order, @at, end, codes)) }
}

pub spec fn Place.past_basic(self, source: [u8], order: Order, code: u8) -> Place? {
  if @at < 0 { return none }
  end = try basic_end(source, order, @at, code)
  start = aligned(@at, alignment_for(code))
  if code == 'h' {
    return Place { at: end, pass: @pass.after_descriptor(uint32_at(source, order, start)) }
  }

  Place { at: end, pass: @pass.skip(alignment_for(code), end - start) }
}

// Whether values of these types hold no descriptor, and keep their size when they're moved this
// far.
pub spec fn are_plain(codes: [u8], distance: Int) -> Bool {
  every code in codes {
    code is not 'h' | 'v' and distance % alignment_for(code) == 0
  }
}

// A pass over a fresh encoding leaves a fresh encoding of the renumbered values.
pub proof fn gives_a_fresh_encoding(pass: Pass, pieces: [Piece], before: [u8], rest: [u8]) {
  spec was = encoding(pieces, before.size, pass.order)
  spec now = encoding(renumbered(pieces, pass.offset), before.size, pass.order)

  require pass.to == before.size, pass.out == before + was + rest, pass.files_needed >= 0

  claim now.size == was.size and pass.after(pieces).to == pass.to + was.size
  claim pass.after(pieces).out == before + now + rest
  claim pass.after(pieces).count == pass.count + descriptor_count(pieces)
  claim pass.after(pieces).files_needed
    == max(pass.files_needed, format.files_needed(renumbered(pieces, pass.offset)))

  if pieces.size == 0 { return }
  (earlier, last) = (pieces[..pieces.size - 1], pieces[pieces.size - 1])
  middle = pass.after(earlier)
  at = before.size + encoding(earlier, before.size, pass.order).size
  gives_a_fresh_encoding(pass, earlier, before, piece_encoding(last, at, pass.order) + rest)
  front = before + encoding(renumbered(earlier, pass.offset), before.size, pass.order)
  prove front.size == at and middle.out == front + piece_encoding(last, at, pass.order) + rest
  new = renumbered(pieces, pass.offset)
  prove new[..new.size - 1] == renumbered(earlier, pass.offset)
  if last is :array(alignment, items) {
    length_end = aligned(at, 4) + 4
    length = encoding(items, aligned(length_end, alignment), pass.order).size
    opened =
      front + zeros(at, 4) + in_order(word(length), pass.order) + zeros(length_end, alignment)
    gives_a_fresh_encoding(middle.skip(4, 4).skip(alignment, 0), items, opened, rest)
    elements = encoding(renumbered(items, pass.offset), opened.size, pass.order)
    prove front + piece_encoding(new[new.size - 1], at, pass.order) == opened + elements
  } else if last is :descriptor(number) {
    padded = front + zeros(at, 4)
    prove middle.out[..aligned(at, 4)] == padded and middle.out[aligned(at, 4) + 4..] == rest
    prove middle.after_piece(last).out
      == padded + in_order(word(number + pass.offset), pass.order) + rest
  }

  prove piece_encoding(new[new.size - 1], at, pass.order).size
    == piece_encoding(last, at, pass.order).size
  prove middle.after_piece(last).out
    == front + piece_encoding(new[new.size - 1], at, pass.order) + rest
}

proof fn after_both(pass: Pass, a: [Piece], b: [Piece]) {
  claim pass.after(a + b) == pass.after(a).after(b)
  decreases b.size

  if b.size > 0 { after_both(pass, a, b[..b.size - 1]) }
}

proof fn after_one(pass: Pass, piece: Piece) {
  claim pass.after([piece]) == pass.after_piece(piece)
}

// One step through the codes from `index` on, if that isn't an array or a variant.
pub proof fn basic_step(
  place: Place,
  source: [u8],
  order: Order,
  codes: [u8],
  index: Int,
  last: Int,
) {
  require 0 <= index < last <= codes.size, codes[index] is not 'a' | 'v'

  spec all = place.past_values(source, order, codes[index..last])

  require all is not none

  claim place.past_basic(source, order, codes[index])
      ?.past_values(source, order, codes[index + 1..last])
    == all

  if read_basic(source, order, place.at, codes[index]) is some(first)
      and read_values(source, order, first.end, codes[index + 1..last]) is some(rest) {
    after_both(place.pass, first.pieces, rest.pieces)
  }
}

pub proof fn variant_step(
  place: Place,
  source: [u8],
  order: Order,
  codes: [u8],
  index: Int,
  last: Int,
) {
  require 0 <= index < last <= codes.size, codes[index] == 'v'

  spec all = place.past_values(source, order, codes[index..last])

  require all is not none

  claim signature_end(source, place.at) is some(end)
    and is_type(source[place.at + 1..end - 1])
    and Place { at: end, pass: place.pass.skip(1, end - place.at) }
        .past_values(source, order, source[place.at + 1..end - 1])
        ?.past_values(source, order, codes[index + 1..last])
      == all

  if signature_end(source, place.at) is some(end)
      and read_values(source, order, end, source[place.at + 1..end - 1]) is some(inner)
      and read_values(source, order, inner.end, codes[index + 1..last]) is some(rest) {
    piece = Piece.basic(1, [], source[place.at..end])
    after_both(place.pass, [piece] + inner.pieces, rest.pieces)
  }
}

pub proof fn array_step(
  place: Place,
  source: [u8],
  order: Order,
  codes: [u8],
  first: Int,
  index: Int,
  last: Int,
) {
  require grammar.has_types(codes, first, last), first <= index < last, codes[index] == 'a'

  spec all = place.past_values(source, order, codes[index..last])

  require all is not none

  spec type_end = end_of_type(codes, index)
  spec element = codes[index + 1..type_end]
  spec alignment = alignment_for(codes[index + 1])
  claim has_type(codes, index + 1, type_end)
    and end_of_type(codes, index + 1) == type_end
    and type_end <= last
    and is_type(element)
  claim array_bounds(source, order, place.at, alignment) is some((start, end))
    and Place { at: start, pass: place.pass.skip(4, 4).skip(alignment, 0) }.past_until(
      source, order, end, element,
    )?.past_values(source, order, codes[type_end..last]) == all

  grammar.type_in_slice(codes, index, type_end, last)
  prove read_array(source, order, place.at, element) is not none
  if array_bounds(source, order, place.at, alignment) is some((start, end))
      and read_until(source, order, start, end, element) is some(items)
      and read_values(source, order, end, codes[type_end..last]) is some(rest) {
    after_both(place.pass, [:array(alignment, items)], rest.pieces)
  }
}

// One step through an array's elements.
pub proof fn element_step(place: Place, source: [u8], order: Order, end: Int, codes: [u8]) {
  spec all = place.past_until(source, order, end, codes)

  require all is not none

  claim if place.at == end {
    all == place
  } else {
    place.past_values(source, order, codes) is some(next)
      and place.at < next.at
      and next.past_until(source, order, end, codes) == all
  }

  if place.at != end
      and read_values(source, order, place.at, codes) is some(first)
      and read_until(source, order, first.end, end, codes) is some(rest) {
    after_both(place.pass, first.pieces, rest)
  }
}

// A pass can jump over plain values.
pub proof fn elements_are_plain(
  pass: Pass,
  source: [u8],
  order: Order,
  at: Int,
  end: Int,
  codes: [u8],
) {
  require 0 <= at <= source.size, are_plain(codes, pass.to - at)
  claim if read_until(source, order, at, end, codes) is some(pieces) {
    pass.after(pieces) == pass.skip(1, end - at)
  }

  decreases (source.size - at, codes.size, 2)

  values_are_plain(pass, source, order, at, codes)
  if at != end
      and read_values(source, order, at, codes) is some(first)
      and first.end > at
      and read_until(source, order, first.end, end, codes) is some(rest) {
    elements_are_plain(pass.skip(1, first.end - at), source, order, first.end, end, codes)
    after_both(pass, first.pieces, rest)
  }
}

proof fn values_are_plain(pass: Pass, source: [u8], order: Order, at: Int, codes: [u8]) {
  require 0 <= at <= source.size, are_plain(codes, pass.to - at)
  claim if read_values(source, order, at, codes) is some(found) {
    pass.after(found.pieces) == pass.skip(1, found.end - at)
  }

  decreases (source.size - at, codes.size, 1)

  if codes.size == 0 { return }
  count = if codes[0] == 'a' { end_of_type(codes, 0) } else { 1 }
  one = if codes[0] == 'a' {
    read_array(source, order, at, codes[1..count])
  } else {
    read_basic(source, order, at, codes[0])
  }

  if one is some(first) and read_values(source, order, first.end, codes[count..]) is some(rest) {
    same_padding(at, pass.to, alignment_for(codes[0]))
    if codes[0] == 'a'
        and array_bounds(source, order, at, alignment_for(codes[1])) is some((start, end)) {
      same_padding(aligned(at, 4) + 4, aligned(pass.to, 4) + 4, alignment_for(codes[1]))
      elements_are_plain(pass.skip(1, start - at), source, order, start, end, codes[1..count])
    }

    after_one(pass, first.pieces[0])
    prove pass.after(first.pieces) == pass.skip(1, first.end - at)
    values_are_plain(pass.skip(1, first.end - at), source, order, first.end, codes[count..])
    after_both(pass, first.pieces, rest.pieces)
  }
}

proof fn same_padding(at: Int, to: Int, alignment: Alignment) {
  require (to - at) % alignment == 0
  claim aligned(to, alignment) - to == aligned(at, alignment) - at
}

pub proof fn leading_padding(pass: Pass, pieces: [Piece]) {
  require pieces.size > 0
  claim pass.skip(pieces[0].alignment(), 0).after(pieces) == pass.after(pieces)
  decreases pieces.size

  if pieces.size > 1 { leading_padding(pass, pieces[..pieces.size - 1]) }
}
