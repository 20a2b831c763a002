// What the claims mean by a well-formed header field. This is never built. A field's position is
// where its padding starts, which is where the field before it ends.

part proofs/fields

import ./format { Piece, aligned }
import ./reading { are_zeros, basic_end, read_basic, read_variant, uint32_at }
import ../wire { Order }

// The type of the field with one of the codes 1 to 9.
pub spec fn required_type(code: u8) -> u8 {
  match code {
    1 => 'o'
    5 | 9 => 'u'
    8 => 'g'
    else => 's'
  }
}

pub spec fn code_at(bytes: [u8], at: Int) -> u8 { bytes.get(aligned(at, 8)) else 0 }

// Where the field at `at` ends, or none if it or its padding is malformed.
pub spec fn next_field(bytes: [u8], order: Order, at: Int) -> Int? {
  claim if result is some(end) { 0 <= at and aligned(at, 8) + 4 <= end <= bytes.size }

  start = aligned(at, 8)
  code = code_at(bytes, at)
  if code == 0 or start + 4 > bytes.size or not are_zeros(bytes, at, start) { return none }
  if code <= 9 and (bytes[start + 1] != 1 or bytes[start + 2] != required_type(code)) {
    return none
  }

  (try read_variant(bytes, order, start + 1)).end
}

// Whether the bytes from `at` to `end` are any number of well-formed fields.
pub spec fn are_fields(bytes: [u8], order: Order, at: Int, end: Int) -> Bool {
  claim if result { at == end or 0 <= at < end <= bytes.size }
  decreases bytes.size - at

  at == end or (next_field(bytes, order, at) is some(next) and are_fields(bytes, order, next, end))
}

// Where the last field with this code is, among those before `end`.
pub spec fn find(bytes: [u8], order: Order, code: u8, end: Int) -> Int? {
  claim if result is some(at) {
    16 <= at < end and are_fields(bytes, order, 16, at) and code_at(bytes, at) == code
  } else {
    every at in 16..end {
      not are_fields(bytes, order, 16, at) or code_at(bytes, at) != code
    }
  }

  decreases end

  at = end - 1
  if at < 16 { return none }
  if are_fields(bytes, order, 16, at) and code_at(bytes, at) == code { return at }
  find(bytes, order, code, at)
}

// The value of a message's field with one of the codes 1 to 9, or none if it has no such field.
pub spec fn value_of(bytes: [u8], order: Order, code: u8) -> List<Piece>? {
  if bytes.size < 16 { return none }
  at = try find(bytes, order, code, 16 + uint32_at(bytes, order, 12))
  (try read_basic(bytes, order, aligned(at, 8) + 4, required_type(code))).pieces
}

// The number in a field's value, if that's a 32-bit one.
pub spec fn number_in(value: [Piece]) -> Int? {
  [:basic(4, number, [])] = value else return none
  if number.size == 4 { uint32_at(number, :little, 0) } else { none }
}

// Whether a message has the fields that its kind needs, its names are spelled correctly, its path
// and its interface aren't reserved, and its reply serial isn't 0.
pub spec fn suit_their_kind(bytes: [u8], order: Order) -> Bool {
  bytes.size > 1 and every code: u8 {
    if 1 <= code <= 7 { suits(bytes[1], code, value_of(bytes, order, code)) }
  }
}

// Whether a message of this kind may have this value, or none, for one of the codes 1 to 7.
pub spec fn suits(kind: u8, code: u8, value: List<Piece>?) -> Bool {
  if value is some(pieces) { is_allowed(code, pieces) } else { not is_needed(kind, code) }
}

pub spec fn is_needed(kind: u8, code: u8) -> Bool {
  match kind {
    1 => code is 1 | 3      // A call needs a path and a member.
    2 => code == 5          // A return needs a reply serial.
    3 => code is 4 | 5      // An error needs its name and a reply serial.
    4 => code is 1 | 2 | 3  // A signal needs a path, an interface and a member.
    else => false
  }
}

pub spec fn is_allowed(code: u8, value: [Piece]) -> Bool {
  if code == 5 { return number_in(value) is some(serial) and serial != 0 }
  if code is not 1 | 2 | 3 | 4 | 6 | 7 { return true }
  text_in(value) is some(text)
    and (code == 1 or is_name(code, text))
    and not is_reserved(code, text)
}

// Whether a path (1) or an interface (2) begins with the text that D-Bus reserves.
pub spec fn is_reserved(code: u8, text: [u8]) -> Bool {
  (code == 1 and appears_at(text, "/org/freedesktop/DBus/Local", 0))
    or (code == 2 and appears_at(text, "org.freedesktop.DBus.Local", 0))
}

// The text in a field's value, without its NUL.
pub spec fn text_in(value: [Piece]) -> [u8]? {
  [:basic(4, _, text)] = value else return none
  if text.size > 0 { text[..text.size - 1] } else { none }
}

// A member (3) is one element, and any other name is two or more. A destination (6) or a sender (7)
// may hold hyphens, and if it begins with a colon, its elements may begin with digits.
pub spec fn is_name(code: u8, text: [u8]) -> Bool {
  is_bus_name = code is 6 | 7
  has_colon = is_bus_name and text.size > 0 and text[0] == ':'
  start = if has_colon { 1 } else { 0 }
  start < text.size <= 255
    and text[text.size - 1] != '.'
    and (any i in start..text.size { text[i] == '.' }) == (code != 3)
    and every i in start..text.size {
      fits_in_name(text[i], i == start or text[i - 1] == '.', is_bus_name, has_colon)
    }
}

// Whether the byte can be first in an element, or else can follow one of an element's bytes.
pub spec fn fits_in_name(byte: u8, is_first: Bool, is_bus_name: Bool, has_colon: Bool) -> Bool {
  match byte {
    'a'..='z' | 'A'..='Z' | '_' => true
    '0'..='9' => has_colon or not is_first
    '-' => is_bus_name
    '.' => not is_first
    else => false
  }
}
