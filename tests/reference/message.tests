// Whole messages: a header of routing fields, and then a body.

import ./header { Field, Span, body_length_at, fields_at, fields_length_at }
import ./parts { Part, Spliced }
import ./values { Values }
import ./wire { Order, Problem, max_array_size, max_message_size }
import ./writer { Writer }

// A change to a header. A field that's set goes after the fields that are kept.
pub type Change =
  | set(Field, Part)
  | remove(Field)
  | remove_unknown  // Drops every field from code 10 up that the message came with.
  | set_kind(u8)
  | set_flags(u8)
  | set_serial(u32)

fn Change.code(self) -> u8? {
  match self {
    :set(field, _) | :remove(field) => field.code()
    :remove_unknown | :set_kind(_) | :set_flags(_) | :set_serial(_) => none
  }
}

// A well-formed message, which borrows its bytes.
pub type Message { pub readonly bytes: [u8], pub readonly body: Values, fields: List<Span> }

// Checks that the bytes are exactly one message.
pub fn Message.parse(bytes: [u8]) -> Message fails Problem {
  if bytes.size > max_message_size { fail :message_too_long }
  head = header.parse(bytes)
  end = head.body_at + head.order.load32(bytes, body_length_at)
  if end > bytes.size { fail :overrun(body_length_at) }
  if end < bytes.size { fail :trailing_bytes(end) }

  // The signature's codes follow the field's code, the variant's type and their own length.
  signature = match head.fields.first_where(span => span.code == Field.signature.code()) {
    some(span) => bytes[span.start + 5..span.end - 1]
    none => bytes[..0]
  }

  body = Values.parse(signature, bytes, head.body_at, head.order)
  for code in header.needed_codes(bytes[1]) {
    if not head.fields.any(span => span.code == code) { fail :bad_field(code) }
  }

  for span in head.fields.sorted_by(span => span.code) {
    header.check_value(bytes[span.start..], head.order)
  }

  Message { bytes, body, fields: take head.fields }
}

pub fn Message.order(self) -> Order { @body.order }

// The value of a header field, or of the first one if it's repeated.
pub fn Message.field(self, field: Field) -> Values? {
  span = try @fields.first_where(span => span.code == field.code())
  values.in_variant(@bytes, span.start + 1, @order())
}

// Makes a copy of the message with its header changed, and with a new body if one is given. The
// signature field follows the body. The copy is written over `buffer`, to save allocating one.
pub fn Message.splice(
  self,
  changes: [Change],
  body: [Part]? = none,
  take buffer: List<u8> = [],
) -> Spliced fails Problem {
  var is_dropped = [false; 256]
  for change in changes {
    code = change.code() else continue
    if code == Field.signature.code() or replace(edit is_dropped[code], true) {
      fail :bad_field(code)
    }
  }

  var kind = @bytes[1]
  for index, change in changes {
    check_number(change, changes[..index])
    if change is :set_kind(new_kind) { kind = new_kind }
  }

  for code in header.needed_codes(kind) {
    if not is_dropped[code] and not @fields.any(span => span.code == code) { fail :bad_field(code) }
  }

  if changes.any(change => change is :remove_unknown) { is_dropped[10..].fill(true) }

  signature = if body is some(list) { parts.signature_of(list) } else { copy @body.signature }
  has_new_signature = signature != @body.signature
  is_dropped[Field.signature.code()] = has_new_signature

  buffer.clear()
  var writer = Writer { bytes: buffer, order: @order() }
  @copy_header(edit writer, is_dropped)
  for change in changes {
    if change is :set(field, value) { add_field(edit writer, field, value) }
    if change is :set_kind(byte) { correct_byte(edit writer, 1, byte) }
    if change is :set_flags(byte) { correct_byte(edit writer, 2, byte) }
    if change is :set_serial(serial) { writer.correct_length(header.serial_at, serial) }
    if change is :remove(field) and header.needed_codes(kind).has(field.code()) {
      fail :bad_field(field.code())
    }
  }

  if has_new_signature and not signature.is_empty() {
    add_field(edit writer, :signature, :signature(signature))
  }

  fields_length = writer.bytes.size - fields_at
  if fields_length > max_array_size { fail :array_too_long }
  writer.correct_length(fields_length_at, u32(fields_length))

  writer.pad(8)
  body_at = writer.bytes.size
  writer.descriptors.clear()
  if body is some(list) {
    for part in list { parts.add_part(edit writer, part, 0) }
  } else {
    writer.copy_stretch(@body.bytes())
    if is_dropped[Field.unix_fds.code()] {
      writer.descriptors = @body.layout.descriptors_at.map(at => @order().load32(@bytes, at))
    }
  }

  if writer.descriptors.max() is some(largest)
      and largest >= declared_files(writer.bytes[..fields_at + fields_length], @order()) {
    fail :undeclared_descriptor(largest)
  }

  writer.correct_length(body_length_at, u32(writer.bytes.size - body_at))
  parts.finish(writer, 0, signature)
}

// Refuses a kind or a serial of 0, and a kind, flags or serial that an earlier change has set.
fn check_number(change: Change, earlier: [Change]) fails Problem {
  match change {
    :set_kind(kind) if kind == 0 or earlier.any(other => other is :set_kind(_)) => fail :bad_kind
    :set_flags(_) if earlier.any(other => other is :set_flags(_)) => fail :bad_flags
    :set_serial(serial) if serial == 0 or earlier.any(other => other is :set_serial(_)) => {
      fail :bad_serial
    }
    else => {}
  }
}

// Rewrites a byte that arrived in a stretch, if it's no longer right.
fn correct_byte(edit writer: Writer, at: Size, byte: u8) {
  if replace(edit writer.bytes[at], byte) != byte { writer.copied_bytes -= 1 }
}

// Reads `unix_fds` from a new header, which ends with its last field.
fn declared_files(bytes: [u8], order: Order) -> u32 fails Problem {
  fields = header.parse_fields(bytes, order)
  span = fields.first_where(span => span.code == Field.unix_fds.code()) else return 0
  order.load32(bytes, span.start + 4)
}

// Copies the fixed bytes and the fields that are kept. Every field is aligned to 8, so they're all
// still in step, and a stretch only ends where a field is dropped.
fn Message.copy_header(self, edit writer: Writer, is_dropped: [Bool; 256]) {
  var start: Size = 0, end: Size = fields_at
  for span in @fields {
    if is_dropped[span.code] { continue }
    if span.start >= end + 8 {
      writer.copy_stretch(@bytes[start..end])
      writer.pad(8)
      start = span.start
    }

    end = span.end
  }

  writer.copy_stretch(@bytes[start..end])
}

fn add_field(edit writer: Writer, field: Field, value: Part) fails Problem {
  writer.pad(8)
  start = writer.bytes.size
  writer.bytes.push(field.code())
  parts.add_variant(edit writer, value, 2)  // It's in a struct, which is in an array.
  header.check_field(writer.bytes[start..])
  header.check_value(writer.bytes[start..], writer.order)
}
