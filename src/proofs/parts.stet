part of parts

// Whether the writer is `before` with these pieces added, and has copied what it should.
pub spec fn has_written(writer: Writer, before: Writer, pieces: [Piece], work: Work) -> Bool {
  writer.has_added(before, encoding(pieces, before.bytes.size, before.order))
    and writer.copied_bytes >= before.copied_bytes + work.copied_bytes
    and writer.stretches <= before.stretches + work.stretches
}

pub spec fn has_written_part(writer: Writer, before: Writer, part: Part) -> Bool {
  has_written(writer, before, part_pieces(part), part_work(part, before.bytes.size, before.order))
}

pub spec fn has_written_parts(writer: Writer, before: Writer, parts: [Part]) -> Bool {
  has_written(writer, before, pieces_of(parts), work_for(parts, before.bytes.size, before.order))
}

// Whether the writer is `before` with the descriptors in these pieces recorded. They came from this
// many `:values` parts.
pub spec fn has_recorded(writer: Writer, before: Writer, pieces: [Piece], holders: Int) -> Bool {
  writer.files_needed == max(before.files_needed, format.files_needed(pieces))
    and Int(writer.has_holder) == Int(before.has_holder) + holders
}

proof fn one_more_record(first: Writer, middle: Writer, last: Writer, parts: [Part], done: Int) {
  require 0 <= done < parts.size,
    has_recorded(middle, first, pieces_of(parts[..done]), holders_in(parts[..done])),
    has_recorded(last, middle, part_pieces(parts[done]), part_holders(parts[done]))
  claim has_recorded(last, first, pieces_of(parts[..done + 1]), holders_in(parts[..done + 1]))

  format.descriptors_of_both(pieces_of(parts[..done]), part_pieces(parts[done]))
}

// Renumbering changes nothing if there's no descriptor, or if it adds 0.
pub proof fn unchanged(values: Values, offset: Int) {
  spec pieces = values.pieces()
  claim format.renumbered(pieces, 0) == pieces
  claim if not values.layout.ceiling.may_hold_descriptors
      or values.layout.start == values.layout.end {
    format.renumbered(pieces, offset) == pieces
      and format.descriptor_count(pieces) == 0
      and format.files_needed(pieces) == 0
  }

  format.renumbered_by_0(pieces)
  if format.descriptor_count(pieces) == 0 { format.without_descriptors(pieces, offset) }
}

proof fn one_more_part(first: Writer, middle: Writer, last: Writer, parts: [Part], done: Int) {
  require 0 <= done < parts.size,
    has_written_parts(middle, first, parts[..done]),
    has_written_part(last, middle, parts[done])
  claim has_written_parts(last, first, parts[..done + 1])

  format.encoding_of_both(
    pieces_of(parts[..done]),
    part_pieces(parts[done]),
    first.bytes.size,
    first.order,
  )
}

pub proof fn piece_and_rest(piece: Piece, rest: [Piece], at: Int, order: Order) {
  spec first = format.piece_encoding(piece, at, order)
  claim encoding([piece] + rest, at, order) == first + encoding(rest, at + first.size, order)
  claim if piece is :basic(_, _, _) {
    format.files_needed([piece] + rest) == format.files_needed(rest)
  }
}

// Values whose alignment is 1 have no number of several bytes.
proof fn either_order(pieces: [Piece], at: Int) {
  require format.largest_alignment(pieces) == 1, reading.have_narrow_numbers(pieces)
  claim encoding(pieces, at, :little) == encoding(pieces, at, :big)
  decreases pieces.size

  if pieces.size > 0 { either_order(pieces[..pieces.size - 1], at) }
}

proof fn in_either_order(values: Values, at: Int) {
  claim if format.largest_alignment(values.pieces()) == 1 {
    encoding(values.pieces(), at, :little) == encoding(values.pieces(), at, :big)
  }

  reading.numbers_are_narrow(
    values.message, values.order, values.layout.start, values.layout.end, values.signature,
  )
  if format.largest_alignment(values.pieces()) == 1 { either_order(values.pieces(), at) }
}
