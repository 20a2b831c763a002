// What the claims mean by a fresh encoding. None of this is built, and it uses none of the
// package's code, so that it can be checked against the D-Bus specification by itself.

part proofs/format

import ../wire { Alignment, Order }

// Values, without their position or byte order. A struct is a piece that only has an alignment,
// followed by its members. A variant is its signature, followed by its value.
pub spec type Piece =
  // A number with its lowest byte first, and then some text. Either may be empty.
  | basic(Alignment, List<u8>, List<u8>)
  | descriptor(Int)                // The index of a file that comes with the message.
  | array(Alignment, List<Piece>)  // The alignment is that of the element type.

// The bytes of these pieces, if they start at `at` in a message of this order.
pub spec fn encoding(pieces: [Piece], at: Int, order: Order) -> List<u8> {
  if pieces.size == 0 { return [] }
  before = encoding(pieces[..pieces.size - 1], at, order)
  before + piece_encoding(pieces[pieces.size - 1], at + before.size, order)
}

pub spec fn piece_encoding(piece: Piece, at: Int, order: Order) -> List<u8> {
  match piece {
    :basic(alignment, number, text) => zeros(at, alignment) + in_order(number, order) + text
    :descriptor(number) => zeros(at, 4) + in_order(word(number), order)
    :array(alignment, items) => {
      length_end = aligned(at, 4) + 4
      elements = encoding(items, aligned(length_end, alignment), order)
      zeros(at, 4) + in_order(word(elements.size), order) + zeros(length_end, alignment) + elements
    }
  }
}

// The first multiple of the alignment from `at` on.
pub spec fn aligned(at: Int, alignment: Alignment) -> Int {
  claim at <= result < at + alignment and result % alignment == 0

  match alignment {
    1 => at
    2 => (at + 1).floor_div(2) * 2
    4 => (at + 3).floor_div(4) * 4
    else => (at + 7).floor_div(8) * 8
  }
}

// The padding from `at` to the next multiple of the alignment.
pub spec fn zeros(at: Int, alignment: Alignment) -> List<u8> {
  repeated_byte(0, aligned(at, alignment) - at)
}

// The four bytes of a 32-bit number, lowest first.
pub spec fn word(number: Int) -> List<u8> {
  [u8.wrap(number), u8.wrap(number >> 8), u8.wrap(number >> 16), u8.wrap(number >> 24)]
}

pub spec fn in_order(number: [u8], order: Order) -> List<u8> {
  if order is :little { number } else { number.reversed() }
}

// The alignment of a value whose type begins with this code.
pub spec fn alignment_for(code: u8) -> Alignment {
  if code is 'x' | 't' | 'd' | '(' | '{' { return 8 }
  if code is 'b' | 'i' | 'u' | 'h' | 's' | 'o' | 'a' { return 4 }
  if code is 'n' | 'q' { 2 } else { 1 }
}

pub spec fn uint32(number: Int) -> Piece { :basic(4, word(number), []) }

// A string or an object path.
pub spec fn string(text: [u8]) -> Piece { :basic(4, word(text.size), text + [0]) }

pub spec fn signature(codes: [u8]) -> Piece { :basic(1, [], [u8.wrap(codes.size)] + codes + [0]) }

// The largest alignment of any of the pieces. An array has both its own and its element type's.
pub spec fn largest_alignment(pieces: [Piece]) -> Int {
  claim result is 1 | 2 | 4 | 8

  if pieces.size == 0 { return 1 }
  last = match pieces[pieces.size - 1] {
    :basic(alignment, _, _) => alignment
    :descriptor(_) => 4
    :array(alignment, items) => max(max(4, alignment), largest_alignment(items))
  }

  max(largest_alignment(pieces[..pieces.size - 1]), last)
}

pub spec fn Piece.alignment(self) -> Alignment {
  if self is :basic(alignment, _, _) { alignment } else { 4 }
}

// The pieces, with `offset` added to every descriptor in them and nothing else changed.
pub spec fn renumbered(pieces: [Piece], offset: Int) -> List<Piece> {
  if pieces.size == 0 { return [] }
  last: Piece = match pieces[pieces.size - 1] {
    :basic(alignment, number, text) => :basic(alignment, number, text)
    :descriptor(number) => :descriptor(number + offset)
    :array(alignment, items) => :array(alignment, renumbered(items, offset))
  }

  renumbered(pieces[..pieces.size - 1], offset) + [last]
}

// How many descriptors the pieces hold, at any depth.
pub spec fn descriptor_count(pieces: [Piece]) -> Int {
  claim result >= 0

  if pieces.size == 0 { return 0 }
  last = match pieces[pieces.size - 1] {
    :basic(_, _, _) => 0
    :descriptor(_) => 1
    :array(_, items) => descriptor_count(items)
  }

  descriptor_count(pieces[..pieces.size - 1]) + last
}

// How many files have to come with the pieces, which is one more than their largest descriptor.
pub spec fn files_needed(pieces: [Piece]) -> Int {
  claim result >= 0

  if pieces.size == 0 { return 0 }
  last = match pieces[pieces.size - 1] {
    :basic(_, _, _) => 0
    :descriptor(number) => number + 1
    :array(_, items) => files_needed(items)
  }

  max(files_needed(pieces[..pieces.size - 1]), last)
}
