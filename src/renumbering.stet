// What a pass over some values does to the descriptors in their copy, and the steps by which the
// code gets there. None of this is built.

part proofs/renumbering

import ./format {
  Piece, aligned, alignment_for, descriptor_count, encoding, in_order, piece_encoding, renumbered,
  word, zeros,
}
import ./reading {
  array_bounds, basic_end, read_array, read_basic, read_until, read_values, read_variant,
  signature_end, uint32_at,
}
import ./grammar { end_of_type, has_type, is_type }
import ./wire { Alignment, Order }

// The bytes that the copy is in, how far the pass has got there, and what it has found.
pub spec data Pass {
  offset: Int,
  order: Order,
  out: List<u8>,
  to: Int,
  count: Int,
  files_needed: Int,
}

pub spec fn Pass.after(self, pieces: [Piece]) -> Pass {
  claim result.follows(self)

  if pieces.size == 0 { return self }
  @after(pieces[..pieces.size - 1]).after_piece(pieces[pieces.size - 1])
}

pub spec fn Pass.after_piece(self, piece: Piece) -> Pass {
  claim result.follows(self)

  match piece {
    :basic(alignment, number, text) => @skip(alignment, number.size + text.size)
    :descriptor(number) => @after_descriptor(number)
    :array(alignment, items) => @skip(4, 4).skip(alignment, 0).after(items)
  }
}

pub spec fn Pass.skip(self, alignment: Alignment, size: Int) -> Pass {
  Pass { ..self, to: aligned(@to, alignment) + size }
}

pub spec fn Pass.after_descriptor(self, number: Int) -> Pass {
  start = aligned(@to, 4)
  out = if @offset != 0 and 0 <= start and start + 4 <= @out.size {
    @out[..start] + in_order(word(number + @offset), @order) + @out[start + 4..]
  } else {
    @out
  }

  Pass {
    ..self,
    out,
    to: start + 4,
    count: @count + 1,
    files_needed: max(@files_needed, number + @offset + 1),
  }
}

// What holds however many values lie between the two.
pub spec fn Pass.follows(self, earlier: Pass) -> Bool {
  @offset == earlier.offset
    and @order == earlier.order
    and @out.size == earlier.out.size
    and @files_needed >= earlier.files_needed
    and 0 <= 4 * (@count - earlier.count) <= @to - earlier.to
}

// A place in the source, and the pass up to there.
pub spec data Place { at: Int, pass: Pass }

// These go past whatever is read from the source.
pub spec fn Place.past_values(self, source: [u8], order: Order, codes: [u8]) -> Place? {
  claim if result is some(next) {
    0 <= @at <= next.at <= source.size and next.pass.follows(@pass)
  }

  if not (0 <= @at <= source.size) { return none }
  found = try read_values(source, order, @at, codes)
  Place { at: found.end, pass: @pass.after(found.pieces) }
}

pub spec fn Place.past_until(self, source: [u8], order: Order, end: Int, codes: [u8]) -> Place? {
  claim if result is some(next) {
    0 <= @at <= end <= source.size and next.at == end and next.pass.follows(@pass)
  }

  if not (0 <= @at <= source.size) { return none }
  Place { at: end, pass: @pass.after(try read_until(source, order, @at, end, codes)) }
}

pub spec fn Place.past_basic(self, source: [u8], order: Order, code: u8) -> Place? {
  if @at < 0 { return none }
  end = try basic_end(source, order, @at, code)
  start = aligned(@at, alignment_for(code))
  if code == 'h' {
    return Place { at: end, pass: @pass.after_descriptor(uint32_at(source, order, start)) }
  }

  Place { at: end, pass: @pass.skip(alignment_for(code), end - start) }
}

// Whether values of these types hold no descriptor, and keep their size when they're moved this
// far.
pub spec fn are_plain(codes: [u8], distance: Int) -> Bool {
  every code in codes {
    code is not 'h' | 'v' and distance % alignment_for(code) == 0
  }
}

// A pass over a fresh encoding leaves a fresh encoding of the renumbered values.
pub proof fn gives_a_fresh_encoding(pass: Pass, pieces: [Piece], before: [u8], rest: [u8]) {
  spec was = encoding(pieces, before.size, pass.order)
  spec now = encoding(renumbered(pieces, pass.offset), before.size, pass.order)

  require pass.to == before.size, pass.out == before + was + rest, pass.files_needed >= 0

  claim now.size == was.size and pass.after(pieces).to == pass.to + was.size
  claim pass.after(pieces).out == before + now + rest
  claim pass.after(pieces).count == pass.count + descriptor_count(pieces)
  claim pass.after(pieces).files_needed
    == max(pass.files_needed, format.files_needed(renumbered(pieces, pass.offset)))

  if pieces.size == 0 { return }
  (earlier, last) = (pieces[..pieces.size - 1], pieces[pieces.size - 1])
  middle = pass.after(earlier)
  at = before.size + encoding(earlier, before.size, pass.order).size
  gives_a_fresh_encoding(pass, earlier, before, piece_encoding(last, at, pass.order) + rest)
  front = before + encoding(renumbered(earlier, pass.offset), before.size, pass.order)
  prove front.size == at and middle.out == front + piece_encoding(last, at, pass.order) + rest
  new = renumbered(pieces, pass.offset)
  prove new[..new.size - 1] == renumbered(earlier, pass.offset)
  if last is :array(alignment, items) {
    length_end = aligned(at, 4) + 4
    length = encoding(items, aligned(length_end, alignment), pass.order).size
    opened =
      front + zeros(at, 4) + in_order(word(length), pass.order) + zeros(length_end, alignment)
    gives_a_fresh_encoding(middle.skip(4, 4).skip(alignment, 0), items, opened, rest)
    elements = encoding(renumbered(items, pass.offset), opened.size, pass.order)
    prove front + piece_encoding(new[new.size - 1], at, pass.order) == opened + elements
  } else if last is :descriptor(number) {
    padded = front + zeros(at, 4)
    prove middle.out[..aligned(at, 4)] == padded and middle.out[aligned(at, 4) + 4..] == rest
    prove middle.after_piece(last).out
      == padded + in_order(word(number + pass.offset), pass.order) + rest
  }

  prove piece_encoding(new[new.size - 1], at, pass.order).size
    == piece_encoding(last, at, pass.order).size
  prove middle.after_piece(last).out
    == front + piece_encoding(new[new.size - 1], at, pass.order) + rest
}
