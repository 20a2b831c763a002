part of format

pub proof fn encoding_of_one(piece: Piece, at: Int, order: Order) {
  claim encoding([piece], at, order) == piece_encoding(piece, at, order)
}

pub proof fn encoding_of_both(a: [Piece], b: [Piece], at: Int, order: Order) {
  claim encoding(a + b, at, order)
    == encoding(a, at, order) + encoding(b, at + encoding(a, at, order).size, order)
  decreases b.size

  if b.size > 0 {
    prove (a + b)[..a.size + b.size - 1] == a + b[..b.size - 1]
    encoding_of_both(a, b[..b.size - 1], at, order)
  }
}
