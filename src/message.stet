// Whole messages: a header of routing fields, and then a body.

import ./header { Field, Index, body_length_at, fields_at, fields_length_at, last_known_code }
import ./parts { Part, Spliced }
import ./signature as signatures
import ./values { Values }
import ./walk
import ./wire { Order, Problem, max_array_size, max_message_size, round_up }
import ./writer { Writer }

// A change to a header. A field that's set goes after the fields that are kept.
pub type Change = set(Field, Part) | remove(Field)

fn Change.code(self) -> u8 {
  match self {
    :set(field, _) | :remove(field) => field.code()
  }
}

// A well-formed message, which borrows its bytes.
pub type Message { pub readonly bytes: [u8], pub readonly body: Values, fields: Index }

// Checks that the bytes are exactly one message.
pub simd fn Message.parse(bytes: [u8]) -> Message fails Problem {
  if bytes.size > max_message_size { fail :message_too_long }
  order = header.parse_fixed(bytes)
  var fields = Index {}
  if not fields.try_quickly(bytes, order) { fields = header.parse_fields(bytes, order) }

  signature = fields.signature(bytes)
  body = parse_body(bytes, fields.end, signature, order) catch problem {
    // The signature may not have been checked yet, and a fault in it comes before any other.
    if fields.find_known(Field.signature.code()) is some(at)
        and not signatures.is_valid(signature) {
      fail :bad_value(at + 4)
    }

    fail problem
  }

  Message { bytes, body, fields }
}

inline fn parse_body(bytes: [u8], fields_end: Size, signature: [u8], order: Order) -> Values
    fails Problem {
  start = walk.skip_zeros(bytes, fields_end, 8)
  end = start + order.load32(bytes, body_length_at)
  if end > bytes.size { fail :overrun(body_length_at) }
  if end < bytes.size { fail :trailing_bytes(end) }
  values.checked(signature, bytes, start, order)
}

pub fn Message.order(self) -> Order { @body.order }

// The value of a header field, or of the first one if it's repeated.
pub inline fn Message.field(self, field: Field) -> Values? {
  code = field.code()
  if code > last_known_code { return @unknown_field(code) }
  at = try @fields.find_known(code)
  end = header.field_end(@bytes, at, code, @order())
  values.basic(@bytes, at + 4, end, header.type_of(code), @order())
}

fn Message.unknown_field(self, code: u8) -> Values? {
  at = try @fields.search(@bytes, code, @order())
  values.in_variant(@bytes, at + 1, @order())
}

// Makes a copy of the message with some fields changed, and with a new body if one is given. The
// signature field follows the body. The copy is written over `buffer`, to save allocating one.
pub fn Message.splice(
  self,
  changes: [Change],
  body: [Part]? = none,
  take buffer: List<u8> = [],
) -> Spliced fails Problem {
  claim if succeeds { result.bytes.size <= max_message_size }

  var is_dropped = [false; 256]
  for change in changes {
    code = change.code()
    if code == Field.signature.code() or replace(edit is_dropped[code], true) {
      fail :bad_field(code)
    }
  }

  signature = if body is some(list) { parts.signature_of(list) } else { copy @body.signature }
  has_new_signature = signature != @body.signature
  is_dropped[Field.signature.code()] = has_new_signature

  buffer.clear()
  var writer = Writer { bytes: buffer, order: @order() }
  @copy_header(edit writer, is_dropped)
  for change in changes {
    if change is :set(field, value) { add_field(edit writer, field, value) }
  }

  if has_new_signature and not signature.is_empty() {
    add_field(edit writer, :signature, :signature(signature))
  }

  fields_length = writer.bytes.size - fields_at
  if fields_length > max_array_size { fail :array_too_long }
  writer.correct_length(fields_length_at, u32(fields_length))

  writer.pad(8)
  body_at = writer.bytes.size
  if body is some(list) {
    for part in list { parts.add_part(edit writer, part, 0) }
  } else {
    writer.copy_stretch(@body.bytes())
  }

  writer.correct_length(body_length_at, u32(writer.bytes.size - body_at))
  parts.finish(writer, 0, signature)
}

// Copies the fixed bytes and the fields that are kept. Every field is aligned to 8, so they're all
// still in step, and a stretch only ends where a field is dropped.
fn Message.copy_header(self, edit writer: Writer, is_dropped: [Bool; 256]) {
  var start: Size = 0, end: Size = fields_at, at: Size = fields_at
  while at < @fields.end {
    field_end = header.field_end(@bytes, at, @bytes[at], @order())
    if not is_dropped[@bytes[at]] {
      if at >= end + 8 {
        writer.copy_stretch(@bytes[start..end])
        writer.pad(8)
        start = at
      }

      end = field_end
    }

    at = round_up(field_end, 8)
  }

  writer.copy_stretch(@bytes[start..end])
}

fn add_field(edit writer: Writer, field: Field, value: Part) fails Problem {
  writer.pad(8)
  start = writer.bytes.size
  writer.bytes.push(field.code())
  parts.add_variant(edit writer, value, 2)  // It's in a struct, which is in an array.
  header.check_field(writer.bytes[start..])
}
