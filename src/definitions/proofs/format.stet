part of format

pub proof fn encoding_of_one(piece: Piece, at: Int, order: Order) {
  claim encoding([piece], at, order) == piece_encoding(piece, at, order)
}

pub proof fn encoding_of_both(a: [Piece], b: [Piece], at: Int, order: Order) {
  claim encoding(a + b, at, order)
    == encoding(a, at, order) + encoding(b, at + encoding(a, at, order).size, order)
  decreases b.size

  if b.size > 0 { encoding_of_both(a, b[..b.size - 1], at, order) }
}

pub proof fn descriptors_of_one(piece: Piece) {
  claim descriptor_count([piece]) == match piece {
    :basic(_, _, _) => 0
    :descriptor(_) => 1
    :array(_, items) => descriptor_count(items)
  }
}

pub proof fn descriptors_of_both(a: [Piece], b: [Piece]) {
  claim descriptor_count(a + b) == descriptor_count(a) + descriptor_count(b)
  claim files_needed(a + b) == max(files_needed(a), files_needed(b))
  decreases b.size

  if b.size > 0 { descriptors_of_both(a, b[..b.size - 1]) }
}

// Renumbering leaves values that hold no descriptor as they are.
pub proof fn without_descriptors(pieces: [Piece], offset: Int) {
  require descriptor_count(pieces) == 0
  claim renumbered(pieces, offset) == pieces and files_needed(pieces) == 0

  if pieces.size == 0 { return }
  without_descriptors(pieces[..pieces.size - 1], offset)
  if pieces[pieces.size - 1] is :array(_, items) { without_descriptors(items, offset) }
}

pub proof fn renumbered_by_0(pieces: [Piece]) {
  claim renumbered(pieces, 0) == pieces

  if pieces.size == 0 { return }
  renumbered_by_0(pieces[..pieces.size - 1])
  if pieces[pieces.size - 1] is :array(_, items) { renumbered_by_0(items) }
}

pub proof fn leading_padding(pieces: [Piece], at: Int, order: Order) {
  require pieces.size > 0

  spec alignment = pieces[0].alignment()
  claim encoding(pieces, at, order)
    == zeros(at, alignment) + encoding(pieces, aligned(at, alignment), order)

  start = aligned(at, alignment)
  prove pieces == [pieces[0]] + pieces[1..] and aligned(start, alignment) == start
  prove piece_encoding(pieces[0], at, order)
    == zeros(at, alignment) + piece_encoding(pieces[0], start, order)
}

// The examples in the D-Bus specification, which tests can't try since none of this is built.
pub proof fn gives_the_examples() {
  spec five = Piece.basic(8, [5, 0, 0, 0, 0, 0, 0, 0], [])
  claim encoding([string("foo"), string("+")], 0, :little)
    == [3, 0, 0, 0, 'f', 'o', 'o', 0, 1, 0, 0, 0, '+', 0]
  claim encoding([string("bar")], 14, :little) == [0, 0, 3, 0, 0, 0, 'b', 'a', 'r', 0]
  claim encoding([:array(8, [five])], 0, :big) == [0, 0, 0, 8, 0, 0, 0, 0, 0, 0, 0, 0, 0, 0, 0, 5]
  claim encoding([signature("t"), five], 0, :big)
    == [1, 't', 0, 0, 0, 0, 0, 0, 0, 0, 0, 0, 0, 0, 0, 5]
}
