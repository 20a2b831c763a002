// What the header fields with known codes may hold, and which of them each kind of message needs.
// Parsing and splicing both go by these rules. A field's type is checked first, in header.stet.

import ./header { Field, Index, kind_at }
import ./names
import ./parts { Part }
import ./wire { Order, Problem, round_up }
import ./definitions/fields
import ./definitions/joined

const path = Field.path.code()
const interface = Field.interface.code()
const reply_serial = Field.reply_serial.code()

// A bit for each field's code. Only the fields whose codes are below 8 have any rules here.
fn bits(all: [Field]) -> u8 {
  var set: u8 = 0
  for code in 0..8 {
    if all.any(field => field.code() == code) { set |= 1 << code }
  }

  set
}

// What each kind needs. The others need nothing.
const needs: [u8; 5] = [
  bits([]),
  bits([:path, :member]),              // A call.
  bits([:reply_serial]),               // A return.
  bits([:error_name, :reply_serial]),  // An error.
  bits([:path, :interface, :member]),  // A signal.
]

const name_fields = bits([:interface, :member, :error_name, :destination, :sender])

// A receiver hangs up on a path or an interface that begins with one of these.
const reserved_path = "/org/freedesktop/DBus/Local"
const reserved_interface = "org.freedesktop.DBus.Local"

inline fn is_reserved(code: u8, text: [u8]) -> Bool {
  claim result == fields.is_reserved(code, text)

  (code == path and text.starts_with(reserved_path))
    or (code == interface and text.starts_with(reserved_interface))
}

inline fn is_serial(number: u32) -> Bool { number != 0 }

pub inline fn is_needed(kind: u8, code: u8) -> Bool {
  claim result == fields.is_needed(kind, code)

  code < 8 and kind < needs.size and (needs[kind] >> code) & 1 == 1
}

// Checks that a message of this kind needs no fields but those that have a bit in `present`.
pub inline fn check_needed(kind: u8, present: u8) fails Problem {
  claim every code: u8 {
    if succeeds and fields.is_needed(kind, code) { code < 8 and has_bit(present, code) }
  }

  missing = if kind < needs.size { needs[kind] & ~present } else { 0 }
  if missing != 0 { fail :bad_field(u8(missing.trailing_zeros())) }
}

// Whether the field takes a name, and may be set to this one.
pub inline fn allows_name(code: u8, text: [u8]) -> Bool {
  claim result
    == (header.takes_string(code)
      and fields.is_name(code, text)
      and not fields.is_reserved(code, text))

  header.takes_string(code) and names.is_name(code, text) and not is_reserved(code, text)
}

// Whether the field may be set to this value.
pub fn allows(code: u8, value: Part) -> Bool {
  claim if result { fields.is_allowed(code, joined.part_pieces(value)) }

  if code == reply_serial {
    return value.as_uint32() is some(number) and is_serial(number)
  }

  if code == path {
    return value.as_text() is some(text) and not is_reserved(code, text)
  }

  not header.takes_string(code) or (value.as_text() is some(text) and allows_name(code, text))
}

// Checks all of the rules for a header that has just been parsed. It checks names where they are,
// since that's quicker when the bytes around them can be read too.
pub inline fn check_parsed(index: Index, bytes: [u8], order: Order) fails Problem {
  proved require index.is_true(bytes, order)
  claim if succeeds { fields.suit_their_kind(bytes, order) }

  present = index.present_codes()
  proof header.all_indexed(index, bytes, order)
  check_needed(bytes[kind_at], present)
  check_unreserved(index, bytes, order, path)
  check_unreserved(index, bytes, order, interface)

  unchecked = present & (name_fields | (1 << reply_serial))
  var rest = unchecked
  while rest != 0 {
    invariant rest & unchecked == rest
    invariant every code: u8 {
      if 1 <= code <= 7 and not has_bit(rest, code) {
        fields.suits(bytes[kind_at], code, fields.value_of(bytes, order, code))
      }
    }

    code = u8(rest.trailing_zeros())
    rest &= rest - 1
    proof header.indexed_value(index, bytes, order, code)
    at = round_up(index.padding_at[code], 8) + 4
    number = order.load32(bytes, at)
    is_allowed = if code == reply_serial {
      is_serial(number)
    } else {
      names.has_name(code, bytes, at + 4, at + 4 + number)
    }

    if not is_allowed { fail :bad_field(code) }
  }
}

inline fn check_unreserved(index: Index, bytes: [u8], order: Order, code: u8) fails Problem {
  proved require index.is_true(bytes, order) and (code == path or code == interface)
  claim if succeeds and fields.value_of(bytes, order, code) is some(value) {
    fields.text_in(value) is some(text) and not fields.is_reserved(code, text)
  }

  proof header.indexed_value(index, bytes, order, code)
  at = round_up(index.padding_at[code], 8) + 8

  // Most texts are ruled out by not having the L of "Local". Looking for it past the text's end
  // takes no branch on the text's size, or on whether it's there.
  size = if code == path { reserved_path.size } else { reserved_interface.size }
  if bytes.get(at + size - "Local".size) != 'L' or index.padding_at[code] == 0 { return }
  if is_reserved(code, bytes[at..at + order.load32(bytes, at - 4)]) { fail :bad_field(code) }
}
