// A message's header: twelve fixed bytes, and then an array of fields, each a code and a variant.

import ./strings
import ./walk
import ./wire { Order, Problem, max_array_size, max_depth }

pub const body_length_at = 4
pub const serial_at = 8
pub const fields_length_at = 12
pub const fields_at = 16

pub type Field =
  | path
  | interface
  | member
  | error_name
  | reply_serial
  | destination
  | sender
  | signature
  | unix_fds
  | other(u8)  // Any field, by its code.

pub fn Field.code(self) -> u8 {
  match self {
    :path => 1
    :interface => 2
    :member => 3
    :error_name => 4
    :reply_serial => 5
    :destination => 6
    :sender => 7
    :signature => 8
    :unix_fds => 9
    :other(code) => code
  }
}

// The types of the fields whose codes are 1 to 9. Later fields may have any type, and may repeat.
const field_types = "osssussgu"

// Where a field is, without its padding. Every field starts at a multiple of 8.
pub data Span { code: u8, start: Size, end: Size }

pub data Header { order: Order, fields: List<Span>, body_at: Size }

// Checks the header at the start of the bytes.
pub fn parse(bytes: [u8]) -> Header fails Problem {
  if bytes.size < fields_at { fail :overrun(0) }
  order: Order = match bytes[0] {
    'l' => :little
    'B' => :big
    else => fail :bad_value(0)
  }

  if bytes[1] == 0 { fail :bad_value(1) }  // The kind of message.
  if bytes[3] != 1 { fail :bad_value(3) }  // The protocol's version.
  if order.load32(bytes, serial_at) == 0 { fail :bad_value(serial_at) }

  length = order.load32(bytes, fields_length_at)
  if length > max_array_size { fail :array_too_long }
  end = fields_at + length
  if end > bytes.size { fail :overrun(fields_length_at) }
  fields = parse_fields(bytes[..end], order)
  Header { order, fields, body_at: walk.skip_zeros(bytes, end, 8) }
}

pub fn parse_fields(bytes: [u8], order: Order) -> List<Span> fails Problem {
  var fields = List<Span>(), at: Size = fields_at, is_seen = [false; field_types.size + 1]
  fields.reserve(field_types.size)
  while at < bytes.size {
    layout = walk.sequence(bytes, at, "(yv)", order)
    if layout.depth == max_depth { fail :too_deep }  // The array of fields is one more level.
    check_field(bytes[layout.start..])

    code = bytes[layout.start]
    if code < is_seen.size and replace(edit is_seen[code], true) { fail :bad_field(code) }
    fields.push(Span { code, start: layout.start, end: layout.end })
    at = layout.end
  }

  fields
}

// Checks that the well-formed field at the start of the bytes has the type that its code calls for.
pub fn check_field(field: [u8]) fails Problem {
  [code, _, type_code, ..] = field else panic("a field has a code and a signature")
  if code == 0 or (code <= field_types.size and type_code != field_types[code - 1]) {
    fail :bad_field(code)
  }
}

// The codes of the fields that a kind of message needs.
pub fn needed_codes(kind: u8) -> List<u8> {
  match kind {
    1 => [1, 3]
    2 => [5]
    3 => [4, 5]
    4 => [1, 2, 3]
    else => []
  }
}

// Checks the text or the reply serial in the field at the start of the bytes, whose type is right.
pub fn check_value(field: [u8], order: Order) fails Problem {
  code = field[0]
  is_allowed = match code {
    1 => not field[8..].starts_with("/org/freedesktop/DBus/Local")
    2 if field[8..].starts_with("org.freedesktop.DBus.Local") => false
    2 | 3 | 4 | 6 | 7 => strings.is_name(code, field[8..8 + order.load32(field, 4)])
    5 => order.load32(field, 4) != 0
    else => true
  }

  if not is_allowed { fail :bad_field(code) }
}
