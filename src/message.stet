// Whole messages: a header of routing fields, and then a body.

import ./changes { Change, changes_suit, field_is_kept }
import ./field_rules
import ./header { Field, Index, body_length_at, fields_at, last_known_code }
import ./layout { Ceiling }
import ./numbers
import ./parts { Part, Spliced }
import ./rebuild
import ./signature as signatures
import ./values { Values }
import ./walk
import ./wire { Order, Problem, max_depth, max_message_size, max_signature_size }
import ./definitions/fields as header_fields
import ./definitions/format { aligned }
import ./definitions/header_changes { numbers_in }
import ./definitions/reading { are_zeros, uint32_at }

// A well-formed message, which borrows its bytes.
pub type Message {
  pub readonly bytes: [u8],
  pub readonly body: Values,
  internal readonly fields: Index,
}
  claim @bytes.size <= max_message_size and @fields.is_true(@bytes, @body.order)

  // The body starts after the header and its zero padding, and fills the rest of the bytes.
  claim fields_at <= @fields.end <= @body.start() <= @bytes.size
  claim @body.start() == aligned(@fields.end, 8) and are_zeros(@bytes, @fields.end, @body.start())
  claim @body.start() + uint32_at(@bytes, @body.order, body_length_at) == @bytes.size
  claim @fields.signature_in(@bytes) is some(codes)
    and @body.are_all_of(codes, @bytes, @body.start(), @body.order)
  claim header_fields.suit_their_kind(@bytes, @body.order)

// Checks that the bytes are exactly one message.
pub simd fn Message.parse(bytes: [u8]) -> Message fails Problem {
  claim if succeeds {
    result.bytes == bytes
      and result.order() == (if bytes[0] == 'l' { Order.little } else { Order.big })
  }

  if bytes.size > max_message_size { fail :message_too_long }

  // Messages usually follow each other in a buffer, so this starts to load the next few.
  for line in 0..8 { bytes.prefetch(1024 + 64 * line) }
  order = header.parse_fixed(bytes)
  var fields = Index {}
  if not fields.try_quickly(bytes, order) { fields = header.parse_fields(bytes, order) }

  proof if fields.is_true(bytes, order) { header.indexed_field(fields, bytes, order, 8) }
  at = fields.signature_at()
  signature = if at == 0 { bytes[..0] } else { bytes[at..at + bytes[at - 1]] }
  body = parse_body(bytes, fields.end, signature, at, order) catch problem {
    // The signature may not have been checked yet, and a fault in it comes before any other.
    if not signatures.is_valid(signature) { fail :bad_value(at - 1) }
    fail problem
  }

  field_rules.check_parsed(fields, bytes, order)
  Message { bytes, body, fields }
}

inline fn parse_body(
  bytes: [u8],
  fields_end: Size,
  signature: [u8],
  signature_at: Size,
  order: Order,
) -> Values fails Problem {
  require fields_at <= bytes.size, fields_end <= bytes.size
  proved require bytes.size <= max_message_size and signature.size <= max_signature_size
  proved require signature_at == 0 or appears_at(bytes, signature, signature_at)
  spec body_at = aligned(fields_end, 8)
  claim if succeeds {
    result.start() == body_at and result.are_all_of(signature, bytes, body_at, order)
  }

  claim if succeeds {
    are_zeros(bytes, fields_end, body_at)
      and body_at + uint32_at(bytes, order, body_length_at) == bytes.size
  }

  start = walk.skip_zeros(bytes, fields_end, 8)
  end = start + order.load32(bytes, body_length_at)
  if end > bytes.size { fail :overrun(body_length_at) }
  if end < bytes.size { fail :trailing_bytes(end) }
  values.checked(signature, signature_at, bytes, start, order)
}

pub fn Message.order(self) -> Order { @body.order }

// 1 for a call, 2 for a return, 3 for an error and 4 for a signal. It may be any number but 0.
pub fn Message.kind(self) -> u8 {
  claim result == numbers_in(@bytes, @body.order).kind

  @bytes[header.kind_at]
}

// All eight bits, including those that D-Bus doesn't define.
pub fn Message.flags(self) -> u8 {
  claim result == numbers_in(@bytes, @body.order).flags

  @bytes[header.flags_at]
}

pub fn Message.serial(self) -> u32 {
  claim result == numbers_in(@bytes, @body.order).serial

  @order().load32(@bytes, header.serial_at)
}

// The value of a header field, or of the first one if it's repeated.
pub inline fn Message.field(self, field: Field) -> Values? {
  code = field.code()
  if code > last_known_code { return @unknown_field(code) }
  at = try @fields.find_known(code)
  proof header.indexed_field(@fields, @bytes, @order(), code)
  end = header.field_end(@bytes, at, code, @order())
  values.basic(@bytes, at + 4, end, header.type_of(code), @order())
}

fn Message.unknown_field(self, code: u8) -> Values? {
  at = try @fields.search(@bytes, code, @order())

  // Parsing doesn't record how deep a field is.
  ceiling = Ceiling { depth: max_depth, may_hold_descriptors: @fields.may_hold_descriptors }
  values.in_variant(@bytes, at + 1, @order(), ceiling)
}

// Makes a copy of the message with its header changed, and with a new body if one is given. The
// signature field follows the body. The copy is written over `buffer`, to save allocating one.
pub inline fn Message.splice(
  self,
  changes: [Change],
  body: [Part]? = none,
  take buffer: List<u8> = [],
) -> Spliced fails Problem {
  claim if succeeds { result.bytes.size <= max_message_size }

  // The result is what encoding the changed message afresh would give, so its padding is zero and
  // its lengths are correct.
  claim if succeeds { header_changes.is_fresh_message(result, self, changes, body) }

  // What's kept, and any values that are moved by a multiple of their largest alignment, are copied
  // whole.
  claim if succeeds { header_changes.copies_whole(result, self, changes, body) }

  // Descriptors from two parts can't be mistaken for each other.
  claim if succeeds { header_changes.holders(changes, body) <= 1 }

  // If the body or `unix_fds` is changed, the body never names a file that isn't declared.
  claim if succeeds and header_changes.touches_files(changes, body) {
    header_changes.declares_its_files(self, changes, body)
  }

  // If a message declares every descriptor in its body, so does every splice of it.
  claim if succeeds and header_changes.declares_its_files(self, [], none) {
    header_changes.declares_its_files(self, changes, body)
  }

  // No name is misspelled, no path or interface is reserved, and no field is missing that the
  // message's kind needs.
  claim if succeeds {
    header_changes.suits_its_kind(self, changes) and header_changes.are_distinct(changes)
  }

  // It has the kind, flags and serial that were set, and otherwise those that it came with.
  claim if succeeds {
    header_changes.has_its_numbers(result.bytes, self, changes)
      and header_changes.are_fair_numbers(changes)
  }

  proof field_is_kept(self, changes, 9)

  // A broker does this to every message, and where it's inlined the compiler can see that it does.
  if body is none
      and changes is [:set(field, :string(text))]
      and field_rules.allows_name(field.code(), text) {
    proof rebuild.one_string(self, changes, field.code(), text)
    proof numbers.are_kept(self, changes)
    proof changes_suit(self, changes, @kind())
    return rebuild.with_name(self, field.code(), text, buffer)
  }

  rebuild.with_changes(self, changes, body, buffer)
}

internal inline fn Message.copy_signature(self) -> List<u8> {
  claim result == @body.signature

  var codes = List<u8>()
  if @body.signature.is_empty() { return codes }
  codes.reserve(16)
  @body.add_signature_to(edit codes)
  codes
}
