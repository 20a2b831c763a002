// Whole messages: a header of routing fields, and then a body.

import ./fields as header_fields { are_fields, code_at, next_field }
import ./format { aligned }
import ./header { Field, Index, body_length_at, fields_at, fields_length_at, last_known_code }
import ./parts { Part, Spliced }
import ./reading { are_zeros, uint32_at }
import ./signature as signatures
import ./strings
import ./values { Values }
import ./walk
import ./wire { Order, Problem, max_array_size, max_message_size, max_signature_size, round_up }
import ./writer { Writer }

// A change to a header. A field that's set goes after the fields that are kept.
pub type Change = set(Field, Part) | remove(Field)

inline fn Change.code(self) -> u8 {
  match self {
    :set(field, _) | :remove(field) => field.code()
  }
}

// A well-formed message, which borrows its bytes.
pub type Message { pub readonly bytes: [u8], pub readonly body: Values, fields: Index }
  claim @bytes.size <= max_message_size and @fields.is_true(@bytes, @body.order)

  // The body starts after the header and its zero padding, and fills the rest of the bytes.
  claim fields_at <= @fields.end <= @body.start() <= @bytes.size
  claim @body.start() == aligned(@fields.end, 8) and are_zeros(@bytes, @fields.end, @body.start())
  claim @body.start() + uint32_at(@bytes, @body.order, body_length_at) == @bytes.size
  claim @fields.signature_in(@bytes) is some(codes)
    and @body.are_all_of(codes, @bytes, @body.start(), @body.order)

// Checks that the bytes are exactly one message.
pub simd fn Message.parse(bytes: [u8]) -> Message fails Problem {
  claim if succeeds {
    result.bytes == bytes
      and result.order() == (if bytes[0] == 'l' { Order.little } else { Order.big })
  }

  if bytes.size > max_message_size { fail :message_too_long }

  // Messages usually follow each other in a buffer, so this starts to load the next few.
  for line in 0..8 { bytes.prefetch(1024 + 64 * line) }
  order = header.parse_fixed(bytes)
  var fields = Index {}
  if not fields.try_quickly(bytes, order) { fields = header.parse_fields(bytes, order) }

  proof if fields.is_true(bytes, order) { header.indexed_field(fields, bytes, order, 8) }
  at = fields.signature_at()
  signature = if at == 0 { bytes[..0] } else { bytes[at..at + bytes[at - 1]] }
  body = parse_body(bytes, fields.end, signature, at, order) catch problem {
    // The signature may not have been checked yet, and a fault in it comes before any other.
    if not signatures.is_valid(signature) { fail :bad_value(at - 1) }
    fail problem
  }

  Message { bytes, body, fields }
}

inline fn parse_body(
  bytes: [u8],
  fields_end: Size,
  signature: [u8],
  signature_at: Size,
  order: Order,
) -> Values fails Problem {
  require fields_at <= bytes.size, fields_end <= bytes.size
  proved require bytes.size <= max_message_size and signature.size <= max_signature_size
  proved require signature_at == 0 or appears_at(bytes, signature, signature_at)
  spec body_at = aligned(fields_end, 8)
  claim if succeeds {
    result.start() == body_at and result.are_all_of(signature, bytes, body_at, order)
  }

  claim if succeeds {
    are_zeros(bytes, fields_end, body_at)
      and body_at + uint32_at(bytes, order, body_length_at) == bytes.size
  }

  start = walk.skip_zeros(bytes, fields_end, 8)
  end = start + order.load32(bytes, body_length_at)
  if end > bytes.size { fail :overrun(body_length_at) }
  if end < bytes.size { fail :trailing_bytes(end) }
  values.checked(signature, signature_at, bytes, start, order)
}

pub fn Message.order(self) -> Order { @body.order }

// The value of a header field, or of the first one if it's repeated.
pub inline fn Message.field(self, field: Field) -> Values? {
  code = field.code()
  if code > last_known_code { return @unknown_field(code) }
  at = try @fields.find_known(code)
  proof header.indexed_field(@fields, @bytes, @order(), code)
  end = header.field_end(@bytes, at, code, @order())
  values.basic(@bytes, at + 4, end, header.type_of(code), @order())
}

fn Message.unknown_field(self, code: u8) -> Values? {
  at = try @fields.search(@bytes, code, @order())
  values.in_variant(@bytes, at + 1, @order())
}

// Makes a copy of the message with some fields changed, and with a new body if one is given. The
// signature field follows the body. The copy is written over `buffer`, to save allocating one.
pub inline fn Message.splice(
  self,
  changes: [Change],
  body: [Part]? = none,
  take buffer: List<u8> = [],
) -> Spliced fails Problem {
  claim if succeeds { result.bytes.size <= max_message_size }

  // A broker does this to every message, and where it's inlined the compiler can see that it does.
  if body is none
      and changes is [:set(field, :string(text))]
      and header.takes_string(field.code()) {
    return @set_string(field.code(), text, buffer)
  }

  @rebuild(changes, body, buffer)
}

// Sets one field whose type is a string, and keeps the body.
simd fn Message.set_string(self, code: u8, text: [u8], take buffer: List<u8>) -> Spliced
    fails Problem {
  require code <= last_known_code
  claim if succeeds { result.bytes.size <= max_message_size }

  if not strings.is_string(text) { fail :bad_text }
  if text.size > max_message_size { fail :message_too_long }
  buffer.clear()
  var writer = Writer { bytes: buffer, order: @order() }
  writer.reserve(@bytes.size + text.size + 16)
  at = @fields.padding_at[code]
  if at == 0 {
    writer.copy_stretch(@bytes[..@fields.end])
  } else {
    @copy_fields(edit writer, @drop_field(edit writer, 0, at), @fields.end)
  }

  writer.add_string_field(header.tag_of(code), text)
  @end_header(edit writer)
  writer.copy_stretch(@body.bytes())
  parts.finish(writer, 0, @copy_signature())
}

inline fn Message.copy_signature(self) -> List<u8> {
  var codes = List<u8>()
  if @body.signature.is_empty() { return codes }
  codes.reserve(16)
  @body.add_signature_to(edit codes)
  codes
}

// Corrects the length of the fields, and pads up to the body.
inline fn Message.end_header(self, edit writer: Writer) fails Problem {
  if writer.bytes.size > max_message_size { fail :message_too_long }
  length = writer.bytes.size - fields_at
  if length > max_array_size { fail :array_too_long }
  writer.correct_length(fields_length_at, @fields.end - fields_at, u32(length))
  writer.pad(8)
}

simd fn Message.rebuild(self, changes: [Change], body: [Part]?, take buffer: List<u8>) -> Spliced
    fails Problem {
  claim if succeeds { result.bytes.size <= max_message_size }

  var dropped = Codes {}, size: Size = @fields.end
  for change in changes {
    code = change.code()
    if code == Field.signature.code() or dropped.has(code) { fail :bad_field(code) }
    dropped.add(code)
    if change is :set(_, value) { size += parts.likely_part_size(value) }
  }

  var signature = List<u8>(), has_new_signature = false
  if body is some(list) {
    signature = parts.signature_of(list)
    has_new_signature = signature != @body.signature
    if has_new_signature { dropped.add(Field.signature.code()) }
    size += signature.size + 16 + parts.likely_size(list)
  } else {
    signature = @copy_signature()
    size += @body.bytes().size + 8
  }

  buffer.clear()
  var writer = Writer { bytes: buffer, order: @order() }
  writer.reserve(min(size, max_message_size))
  @copy_header(edit writer, dropped)
  for change in changes {
    if change is :set(field, value) { add_field(edit writer, field.code(), value) }
  }

  if has_new_signature and not signature.is_empty() {
    writer.pad(8)
    writer.bytes.extend(header.tag_of(Field.signature.code()).le_bytes())
    writer.add_signature(signature)
  }

  @end_header(edit writer)
  if body is some(list) {
    body_at = writer.bytes.size
    parts.add_parts(edit writer, list, 0)
    writer.correct_length(body_length_at, @body.bytes().size, u32(writer.bytes.size - body_at))
  } else {
    writer.copy_stretch(@body.bytes())
  }

  parts.finish(writer, 0, signature)
}

// A set of fields' codes.
type Codes { words: [u64; 4] = [0; 4] }

inline fn Codes.has(self, code: u8) -> Bool { (@words[code >> 6] >> (code & 63)) & 1 == 1 }

inline fn Codes.add(edit self, code: u8) { @words[code >> 6] |= 1 << (code & 63) }

inline fn Codes.has_unknown(self) -> Bool {
  (@words[0] >> (last_known_code + 1)) | @words[1] | @words[2] | @words[3] != 0
}

// Copies the fixed bytes and the fields that are kept. Every field is aligned to 8, so they're all
// still in step, and a stretch only ends where a field is dropped.
inline fn Message.copy_header(self, edit writer: Writer, dropped: Codes) {
  var rest: Size = 0
  if dropped.has_unknown() {
    var at: Size = fields_at
    while at < @fields.end {
      is_dropped = dropped.has(@bytes[round_up(at, 8)])
      if is_dropped { rest = @drop_field(edit writer, rest, at) }
      at = @end_of_field(at)
    }
  } else {
    while @fields.first_from(rest, dropped.words[0]) is some(at) {
      rest = @drop_field(edit writer, rest, at)
    }
  }

  @copy_fields(edit writer, rest, @fields.end)
}

// Copies the header from `rest` up to the field whose padding starts at `at`. Returns where that
// field ends.
inline fn Message.drop_field(self, edit writer: Writer, rest: Size, at: Size) -> Size {
  @copy_fields(edit writer, rest, at)
  @end_of_field(at)
}

inline fn Message.end_of_field(self, padding_at: Size) -> Size {
  start = round_up(padding_at, 8)
  header.field_end(@bytes, start, @bytes[start], @order())
}

// Copies the fields whose padding starts at `start`, up to `end`.
inline fn Message.copy_fields(self, edit writer: Writer, start: Size, end: Size) {
  if start == end { return }
  writer.pad(8)
  writer.copy_stretch(@bytes[round_up(start, 8)..end])
}

inline fn add_field(edit writer: Writer, code: u8, value: Part) fails Problem {
  if value is :string(text) and header.takes_string(code) and strings.is_string(text) {
    if writer.bytes.size + text.size > max_message_size { fail :message_too_long }
    writer.add_string_field(header.tag_of(code), text)
    if writer.bytes.size > max_message_size { fail :message_too_long }
    return
  }

  writer.pad(8)
  start = writer.bytes.size
  writer.bytes.push(code)
  parts.add_variant(edit writer, value, 2)  // It's in a struct, which is in an array.
  header.check_field(writer.bytes[start..])
}
