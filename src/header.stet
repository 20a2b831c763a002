// A message's header: twelve fixed bytes, and then an array of fields, each a code and a variant.

part definitions/header, proofs/header

import ./layout { Layout }
import ./scan
import ./strings
import ./survey
import ./walk
import ./wire { Order, Problem, max_array_size, max_depth, max_message_size, round_up }
import ./definitions/fields { are_fields, code_at, next_field, required_type }
import ./definitions/format { aligned }
import ./definitions/grammar
import ./definitions/reading
import ./proofs/clear { Clear }
import ./proofs/seams { Seams }

pub const kind_at = 1
pub const flags_at = 2
pub const body_length_at = 4
pub const serial_at = 8
pub const fields_length_at = 12
pub const fields_at = 16

pub type Field =
  | path
  | interface
  | member
  | error_name
  | reply_serial
  | destination
  | sender
  | signature
  | unix_fds
  | other(u8)  // Any field, by its code.

pub inline fn Field.code(self) -> u8 {
  if self is :other(code) { code } else { known_code(self) }
}

table known_code(field: Field) -> u8 {
  :path         => 1
  :interface    => 2
  :member       => 3
  :error_name   => 4
  :reply_serial => 5
  :destination  => 6
  :sender       => 7
  :signature    => 8
  :unix_fds     => 9
  else          => 0
}

// The types of the fields whose codes are 1 to 9. Later fields may have any type, and may repeat.
const field_types = "osssussgu"

pub const last_known_code = field_types.size

// The signature of the field with one of the codes 1 to 9.
pub inline fn type_of(code: u8) -> [u8] {
  require 1 <= code <= last_known_code
  claim result == [required_type(code)]

  field_types.bytes[code - 1..code]
}

pub inline fn takes_string(code: u8) -> Bool {
  claim result == (1 <= code <= last_known_code and required_type(code) == 's')

  code <= last_known_code and u8.wrap(tags[code] >> 16) == 's'
}

// The first four bytes of the field with one of the codes 1 to 9, as a little-endian number.
pub inline fn tag_of(code: u8) -> u32 {
  require code <= last_known_code
  claim if code > 0 { format.word(result) == [code, 1, required_type(code), 0] }

  tags[code]
}

// Where a header's fields are.
pub data Index {
  // For each of the codes 1 to 9, where the padding before that field starts, or 0 if there's no
  // such field. That's also where the previous field ends.
  padding_at: [u32; last_known_code + 1] = [0; last_known_code + 1],
  end: u32 = 0,                        // Where the last field ends.
  may_hold_descriptors: Bool = false,  // Only a field with an unknown code can hold one.
}

// Where the field with one of the codes 1 to 9 starts. Every field starts at a multiple of 8.
pub inline fn Index.find_known(self, code: u8) -> Size? {
  require code <= last_known_code

  if @padding_at[code] == 0 { none } else { round_up(@padding_at[code], 8) }
}

// Where the padding starts before the first field from `start` on whose code is one of these bits.
// The codes are at most 9.
pub inline fn Index.first_from(self, start: Size, codes: u64) -> Size? {
  proved require codes < 1 << 10
  spec from = max(start, fields_at)
  claim if result is some(at) {
    from <= at < @end and any code in 0..10 { has_bit(codes, code) and @padding_at[code] == at }
  }

  claim every code in 0..10 {
    if has_bit(codes, code) and @padding_at[code] >= from {
      @padding_at[code] >= (result else @end)
    }
  }

  var first = @end, rest = codes
  while rest != 0 {
    invariant rest & codes == rest and first <= @end
    invariant every code in 0..10 {
      if has_bit(codes, code) and not has_bit(rest, code) and @padding_at[code] >= from {
        @padding_at[code] >= first
      }
    }

    at = @padding_at[rest.trailing_zeros()]
    first = min(first, if at >= max(start, fields_at) { at } else { @end })
    rest &= rest - 1
  }

  if first < @end { first } else { none }
}

// Where the first field with this code starts.
pub fn Index.search(self, bytes: [u8], code: u8, order: Order) -> Size? {
  proved require bytes.size <= max_message_size and @is_true(bytes, order)
  claim if result is some(at) {
    next_field(bytes, order, at) is not none and at % 8 == 0 and bytes[at] == code
  }

  claim if result is some(at) and code > last_known_code and not @may_hold_descriptors {
    Clear { at: at + 1 }.over_variant(bytes, order) is not none
  }

  var at: Size = fields_at
  spec var padding_at = fields_at
  while at < @end {
    invariant at == aligned(padding_at, 8) and are_fields(bytes, order, fields_at, padding_at)
    decreases @end - at

    proof fields.step(bytes, order, fields_at, padding_at, @end)
    if bytes[at] == code { return at }
    spec padding_at = next_field(bytes, order, at) else 0
    at = round_up(field_end(bytes, at, bytes[at], order), 8)
  }

  none
}

// Where the field with this code that starts at `at` ends, in a header that has been checked.
pub inline fn field_end(bytes: [u8], at: Size, code: u8, order: Order) -> Size {
  proved require bytes.size <= max_message_size and at % 8 == 0
  proved require next_field(bytes, order, at) is not none and code == code_at(bytes, at)
  claim next_field(bytes, order, at) == result

  if code > last_known_code { return survey.end_of_variant(bytes, at + 1, order) }
  match field_types[code - 1] {
    'u' => at + 8
    'g' => at + 6 + bytes[at + 4]
    else => at + 9 + order.load32(bytes, at + 4)
  }
}

// Where the codes of the body's signature start, after the field's tag and their own length. It's 0
// if there's no signature field.
pub inline fn Index.signature_at(self) -> Size {
  if @find_known(Field.signature.code()) is some(at) { at + 5 } else { 0 }
}

// Each field starts with its code and its variant's signature. These are indexed by a code's low
// four bits, and the tag of an unknown code matches no field.
const tags: [u32; 16] = all_tags()

fn all_tags() -> [u32; 16] {
  var all = [u32(1); 16]
  for index, type_code in field_types.bytes {
    all[index + 1] = u32(index + 1) | (1 << 8) | (u32(type_code) << 16)
  }

  all
}

// Indexes the fields, if they all have known codes. It checks everything about them but the
// signature's codes. If it returns false, they may or may not be well formed.
pub inline fn Index.try_quickly(edit self, bytes: [u8], order: Order) -> Bool {
  require fields_at <= bytes.size
  proved require self == Index {}
  claim if result { @end <= bytes.size and @signature_in(bytes) is not none }
  claim if result and @signature_in(bytes) is some(codes) and grammar.are_types(codes) {
    @is_true(bytes, order)
  }

  length = order.load32(bytes, fields_length_at)
  end = fields_at + Int(length)
  if length > max_array_size or round_up(end, 8) > bytes.size { return false }

  var at: Size = fields_at
  while at < end {
    invariant fields_at <= at <= bytes.size and @signature_in(bytes) is not none
    invariant if @signature_in(bytes) is some(codes) and grammar.are_types(codes) {
      is_index(@padding_at, bytes, order, at) and are_clear(bytes, order, at)
    }

    spec (before, field_at) = (@padding_at, at)
    start = round_up(at, 8)
    if start + 8 > bytes.size { return false }
    tag = bytes.load_le32(start)
    if tag != tags[tag & 15] { return false }
    proof tag_bytes(bytes, start)
    proof fields.known_field(bytes, order, at)
    edit padding_at = @padding_at[tag & 15]
    if scan.stray_bits(bytes, at, start) | padding_at != 0 { return false }
    padding_at = u32(at)

    type_code = u8.wrap(tag >> 16)
    if type_code == 'u' {
      at = start + 8
      prove next_field(bytes, order, field_at) == at
      proof index_grows(before, @padding_at, bytes, order, field_at)
      continue
    }

    nul_at = if type_code == 'g' {
      start + 5 + bytes[start + 4]
    } else {
      start + 8 + order.load32(bytes, start + 4)
    }

    if nul_at >= bytes.size or bytes[nul_at] != 0 { return false }
    if type_code == 's' {
      if not strings.has_string(bytes, start + 8, nul_at) { return false }
    } else if type_code == 'o' and not strings.has_object_path(bytes, start + 8, nul_at) {
      return false
    }

    at = nul_at + 1
    prove if type_code != 'g' or grammar.are_types(bytes[start + 5..nul_at]) {
      next_field(bytes, order, field_at) == at
    }

    proof index_grows(before, @padding_at, bytes, order, field_at)
  }

  @end = u32(end)
  at == end
}

// Checks the twelve fixed bytes, and returns the message's byte order.
pub inline fn parse_fixed(bytes: [u8]) -> Order fails Problem {
  claim if succeeds { fields_at <= bytes.size }

  if bytes.size < fields_at { fail :overrun(0) }
  order: Order = if bytes[0] == 'l' { :little } else { :big }
  if bytes[0] is not 'l' | 'B' { fail :bad_value(0) }
  if bytes[kind_at] == 0 { fail :bad_value(kind_at) }
  if bytes[3] != 1 { fail :bad_value(3) }  // The protocol's version.
  if order.load32(bytes, serial_at) == 0 { fail :bad_value(serial_at) }

  order
}

// Checks and indexes any fields.
pub fn parse_fields(message: [u8], order: Order) -> Index fails Problem {
  require fields_at <= message.size
  proved require message.size <= max_message_size
  claim if succeeds { result.is_true(message, order) }

  length = order.load32(message, fields_length_at)
  if length > max_array_size { fail :array_too_long }
  end = fields_at + length
  if end > message.size { fail :overrun(fields_length_at) }

  bytes = message[..end]
  var index = Index { end }, at: Size = fields_at
  while at < bytes.size {
    invariant fields_at <= at <= bytes.size
      and index.end == end
      and is_index(index.padding_at, message, order, at)
    invariant index.may_hold_descriptors or are_clear(message, order, at)
    decreases bytes.size - at

    spec before = index.padding_at
    proof field_is_types()
    layout = walk.sequence(bytes, at, "(yv)", order, is_valid: true)
    proof walked_field(bytes, message, order, at, layout)

    // The array of fields is one more level.
    if layout.ceiling.depth == max_depth { fail :too_deep }
    check_field(bytes[layout.start..])

    code = bytes[layout.start]
    if code <= last_known_code and replace(edit index.padding_at[code], u32(at)) != 0 {
      fail :bad_field(code)
    }

    prove next_field(message, order, at) == Int(layout.end)
    proof index_grows(before, index.padding_at, message, order, at)
    index.may_hold_descriptors |= layout.ceiling.may_hold_descriptors
    at = layout.end
  }

  index
}

// Checks that the well-formed field at the start of the bytes has the type that its code calls for.
pub fn check_field(field: [u8]) fails Problem {
  proved require field.size >= 3
  claim succeeds
    == (field[0] != 0 and (field[0] > last_known_code or field[2] == required_type(field[0])))

  [code, _, type_code, ..] = field else never
  if code == 0 or (code <= last_known_code and type_code != field_types[code - 1]) {
    fail :bad_field(code)
  }
}

// A bit for each of the codes 1 to 7 that a field has.
pub inline fn Index.present_codes(self) -> u8 {
  claim every code in 1..8 { has_bit(result, code) == (@padding_at[code] != 0) }

  var present: u8 = 0
  for code in 1..8 { present |= u8(@padding_at[code] != 0) << code }
  present
}
