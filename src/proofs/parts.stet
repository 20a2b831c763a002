part of parts

// Whether the writer is `before` with these pieces added, and has copied what it should.
pub spec fn has_written(writer: Writer, before: Writer, pieces: [Piece], work: Work) -> Bool {
  writer.has_added(before, encoding(pieces, before.bytes.size, before.order))
    and writer.copied_bytes >= before.copied_bytes + work.copied_bytes
    and writer.stretches <= before.stretches + work.stretches
}

pub spec fn has_written_part(writer: Writer, before: Writer, part: Part) -> Bool {
  has_written(writer, before, part_pieces(part), part_work(part, before.bytes.size, before.order))
}

pub spec fn has_written_parts(writer: Writer, before: Writer, parts: [Part]) -> Bool {
  has_written(writer, before, pieces_of(parts), work_for(parts, before.bytes.size, before.order))
}

proof fn one_more_part(first: Writer, middle: Writer, last: Writer, parts: [Part], done: Int) {
  require 0 <= done < parts.size,
    has_written_parts(middle, first, parts[..done]),
    has_written_part(last, middle, parts[done])
  claim has_written_parts(last, first, parts[..done + 1])

  format.encoding_of_both(
    pieces_of(parts[..done]),
    part_pieces(parts[done]),
    first.bytes.size,
    first.order,
  )
}

pub proof fn piece_and_rest(piece: Piece, rest: [Piece], at: Int, order: Order) {
  spec first = format.piece_encoding(piece, at, order)
  claim encoding([piece] + rest, at, order) == first + encoding(rest, at + first.size, order)
}

// Values whose alignment is 1 have no number of several bytes.
proof fn either_order(pieces: [Piece], at: Int) {
  require format.largest_alignment(pieces) == 1, reading.have_narrow_numbers(pieces)
  claim encoding(pieces, at, :little) == encoding(pieces, at, :big)
  decreases pieces.size

  if pieces.size > 0 { either_order(pieces[..pieces.size - 1], at) }
}

proof fn in_either_order(values: Values, at: Int) {
  claim if format.largest_alignment(values.pieces()) == 1 {
    encoding(values.pieces(), at, :little) == encoding(values.pieces(), at, :big)
  }

  reading.numbers_are_narrow(
    values.message, values.order, values.layout.start, values.layout.end, values.signature,
  )
  if format.largest_alignment(values.pieces()) == 1 { either_order(values.pieces(), at) }
}
