// What the claims mean by a message with its header changed. None of this is built.

import ./fields { code_at, next_field }
import ./format { Piece, aligned, encoding, in_order, piece_encoding, word, zeros }
import ./joined { Work, part_pieces, part_types, part_work, pieces_of, types_of, work_for }
import ./reading { read_variant, uint32_at }
import ../changes { Change }
import ../header { Field }
import ../message { Message }
import ../parts { Part, Spliced }
import ../wire { Order }

// Whether this is what encoding the changed message afresh would give.
pub spec fn is_fresh_message(
  spliced: Spliced,
  message: Message,
  changes: [Change],
  body: [Part]?,
) -> Bool {
  signature = new_signature(message, body)
  pieces = if body is some(parts) { pieces_of(parts) } else { message.body.pieces() }
  all = header_for(message, changes, body).kept_fields()
    + new_fields(changes)
    + signature_field(message, signature)
  fixed = with_numbers(message.bytes, message.body.order, new_numbers(message, changes))
  spliced.bytes == message_encoding(fixed, message.body.order, all, pieces)
    and spliced.signature == signature
}

// A message with these fields and this body, whose kind, flags and serial are the original's.
pub spec fn message_encoding(
  original: [u8],
  order: Order,
  all: [Piece],
  body: [Piece],
) -> List<u8> {
  if original.size < 12 { return [] }
  array = piece_encoding(:array(8, all), 12, order)
  values = encoding(body, aligned(12 + array.size, 8), order)
  original[..4]
    + in_order(word(values.size), order)
    + original[8..12]
    + array
    + zeros(12 + array.size, 8)
    + values
}

// A message's kind, flags and serial.
pub spec data Numbers { kind: u8, flags: u8, serial: Int }

pub spec fn numbers_in(bytes: [u8], order: Order) -> Numbers {
  if bytes.size < 12 { return Numbers { kind: 0, flags: 0, serial: 0 } }
  Numbers { kind: bytes[1], flags: bytes[2], serial: uint32_at(bytes, order, 8) }
}

// A message's bytes with these numbers, and no other byte changed.
pub spec fn with_numbers(bytes: [u8], order: Order, numbers: Numbers) -> List<u8> {
  if bytes.size < 12 { return [] }
  [bytes[0], numbers.kind, numbers.flags]
    + bytes[3..8]
    + in_order(word(numbers.serial), order)
    + bytes[12..]
}

// The numbers that the changes set, and otherwise those that the message came with.
pub spec fn new_numbers(message: Message, changes: [Change]) -> Numbers {
  if changes.size == 0 { return numbers_in(message.bytes, message.body.order) }
  before = new_numbers(message, changes[..changes.size - 1])
  match changes[changes.size - 1] {
    :set_kind(kind) => Numbers { ..before, kind }
    :set_flags(flags) => Numbers { ..before, flags }
    :set_serial(serial) => Numbers { ..before, serial }
    else => before
  }
}

// How many bytes are in the numbers that differ from the old ones.
pub spec fn rewritten_bytes(message: Message, changes: [Change]) -> Int {
  (before, after) = (numbers_in(message.bytes, message.body.order), new_numbers(message, changes))
  Int(after.kind != before.kind)
    + Int(after.flags != before.flags)
    + 4 * Int(after.serial != before.serial)
}

// Whether no kind or serial is set to 0, and none of the three numbers is set twice.
pub spec fn are_fair_numbers(changes: [Change]) -> Bool {
  if changes.size == 0 { return true }
  earlier = changes[..changes.size - 1]
  are_fair_numbers(earlier) and match changes[changes.size - 1] {
    :set_kind(kind) => kind != 0 and not sets_kind(earlier)
    :set_flags(_) => not sets_flags(earlier)
    :set_serial(serial) => serial != 0 and not sets_serial(earlier)
    else => true
  }
}

pub spec fn sets_kind(changes: [Change]) -> Bool {
  any change in changes { change is :set_kind(_) }
}

pub spec fn sets_flags(changes: [Change]) -> Bool {
  any change in changes { change is :set_flags(_) }
}

pub spec fn sets_serial(changes: [Change]) -> Bool {
  any change in changes { change is :set_serial(_) }
}

// Whether a receiver would read from these bytes every number that was set, wherever that was among
// the changes, and the message's own for any that wasn't.
pub spec fn has_its_numbers(bytes: [u8], message: Message, changes: [Change]) -> Bool {
  order = message.body.order
  (before, after) = (numbers_in(message.bytes, order), numbers_in(bytes, order))
  (every change in changes { agrees_with(change, after) })
    and (sets_kind(changes) or after.kind == before.kind)
    and (sets_flags(changes) or after.flags == before.flags)
    and (sets_serial(changes) or after.serial == before.serial)
}

pub spec fn agrees_with(change: Change, numbers: Numbers) -> Bool {
  match change {
    :set_kind(kind) => numbers.kind == kind and kind != 0
    :set_flags(flags) => numbers.flags == flags
    :set_serial(serial) => numbers.serial == serial and serial != 0
    else => true
  }
}

// A field is a struct of a code and a variant.
pub spec fn field(code: u8, variant: [Piece]) -> List<Piece> {
  [:basic(8, [], []), :basic(1, [code], [])] + variant
}

// A message's header, and the codes of the fields that are left out of its copy.
pub spec data Header { bytes: List<u8>, order: Order, dropped: List<u8> }

pub spec fn header_for(message: Message, changes: [Change], body: [Part]?) -> Header {
  has_new_signature = new_signature(message, body) != message.body.signature
  dropped = changed_codes(changes)
    + (if has_new_signature { [8] } else { [] })
    + (if removes_unknown(changes) { codes_from(10) } else { [] })
  Header { bytes: message.bytes, order: message.body.order, dropped }
}

pub spec fn Header.end(self) -> Int {
  if @bytes.size < 16 { 16 } else { 16 + uint32_at(@bytes, @order, 12) }
}

pub spec fn Header.kept_fields(self) -> List<Piece> { @kept(16, @end()) }

// The fields from `at` to `end` that aren't dropped, in their order.
pub spec fn Header.kept(self, at: Int, end: Int) -> List<Piece> {
  decreases @bytes.size - at

  if at >= end { return [] }
  next = next_field(@bytes, @order, at) else return []
  code = code_at(@bytes, at)
  variant = read_variant(@bytes, @order, aligned(at, 8) + 1)?.pieces else []
  (if @dropped.has(code) { [] } else { field(code, variant) }) + @kept(next, end)
}

pub spec fn changed_codes(changes: [Change]) -> List<u8> {
  if changes.size == 0 { return [] }
  changed_codes(changes[..changes.size - 1])
    + if code_of(changes[changes.size - 1]) is some(code) { [code] } else { [] }
}

pub spec fn removes_unknown(changes: [Change]) -> Bool {
  any change in changes { change is :remove_unknown }
}

pub spec fn codes_from(first: u8) -> List<u8> {
  claim every code: u8 { result.has(code) == (code >= first) }
  decreases 255 - first

  if first == 255 { [255] } else { [first] + codes_from(first + 1) }
}

// The code of the field that a change is to, if it's to any one field.
pub spec fn code_of(change: Change) -> u8? {
  if change is :set(named, _) | :remove(named) { field_code(named) } else { none }
}

pub spec fn field_code(named: Field) -> u8 {
  match named {
    :path => 1
    :interface => 2
    :member => 3
    :error_name => 4
    :reply_serial => 5
    :destination => 6
    :sender => 7
    :signature => 8
    :unix_fds => 9
    :other(code) => code
  }
}

// The fields that are set, in the order given.
pub spec fn new_fields(changes: [Change]) -> List<Piece> {
  if changes.size == 0 { return [] }
  last = changes[changes.size - 1]
  new_fields(changes[..changes.size - 1])
    + if last is :set(named, value) { new_field(field_code(named), value) } else { [] }
}

pub spec fn new_field(code: u8, value: Part) -> List<Piece> {
  field(code, [format.signature(part_types(value))] + part_pieces(value))
}

pub spec fn new_signature(message: Message, body: [Part]?) -> List<u8> {
  if body is some(parts) { types_of(parts) } else { message.body.signature }
}

// A signature that has changed goes last, or is left out if it's empty.
pub spec fn signature_field(message: Message, signature: [u8]) -> List<Piece> {
  if signature == message.body.signature or signature.size == 0 { return [] }
  field(8, [format.signature("g")] + [format.signature(signature)])
}

// The value that the changed message has for one of the codes 1 to 9 other than the signature's, or
// none if it has no such field.
pub spec fn new_value(message: Message, changes: [Change], code: u8) -> List<Piece>? {
  if changes.size == 0 {
    return fields.value_of(message.bytes, message.body.order, code)
  }

  last = changes[changes.size - 1]
  if code_of(last) != code { return new_value(message, changes[..changes.size - 1], code) }
  if last is :set(_, value) { part_pieces(value) } else { none }
}

// Whether the changed message has the fields that its kind needs, its names are spelled correctly,
// its path and its interface aren't reserved, and its reply serial isn't 0.
pub spec fn suits_its_kind(message: Message, changes: [Change]) -> Bool {
  every code: u8 {
    if 1 <= code <= 7 {
      fields.suits(new_numbers(message, changes).kind, code, new_value(message, changes, code))
    }
  }
}

// Whether no field is changed twice, so that the value from `new_value` is the field's only one.
pub spec fn are_distinct(changes: [Change]) -> Bool {
  every later in 0..changes.size {
    if code_of(changes[later]) is some(code) { not changed_codes(changes[..later]).has(code) }
  }
}

// Whether the splice has a new body, or sets or removes `unix_fds`.
pub spec fn touches_files(changes: [Change], body: [Part]?) -> Bool {
  body is not none or changed_codes(changes).has(9)
}

// Whether every descriptor in the changed message's body is below its `unix_fds`.
pub spec fn declares_its_files(message: Message, changes: [Change], body: [Part]?) -> Bool {
  pieces = if body is some(parts) { pieces_of(parts) } else { message.body.pieces() }
  needed = format.files_needed(pieces)
  needed == 0
    or (new_value(message, changes, 9) is some(value)
      and needed <= (fields.number_in(value) else 0))
}

// How many `:values` parts hold a descriptor, in the new fields and the new body.
pub spec fn holders(changes: [Change], body: [Part]?) -> Int {
  holders_in_fields(changes) + if body is some(parts) { joined.holders_in(parts) } else { 0 }
}

pub spec fn holders_in_fields(changes: [Change]) -> Int {
  claim result >= 0

  if changes.size == 0 { return 0 }
  holders_in_fields(changes[..changes.size - 1])
    + if changes[changes.size - 1] is :set(_, value) { joined.part_holders(value) } else { 0 }
}

// Whether the counts show that all was copied whole that should be. That's the fields that are
// kept, in one stretch for each run of them, a body that's kept, and any values that land in step.
pub spec fn copies_whole(
  spliced: Spliced,
  message: Message,
  changes: [Change],
  body: [Part]?,
) -> Bool {
  (header, order) = (header_for(message, changes, body), message.body.order)
  kept_end = 16 + encoding(header.kept_fields(), 16, order).size
  added = new_fields(changes) + signature_field(message, new_signature(message, body))
  body_at = aligned(kept_end + encoding(added, kept_end, order).size, 8)
  body_work = if body is some(parts) {
    work_for(parts, body_at, order)
  } else {
    Work { copied_bytes: message.body.bytes().size, stretches: 1 }
  }

  // Two lengths in the first 16 bytes may be corrected, as well as the numbers that differ.
  work = Work { copied_bytes: 8 - rewritten_bytes(message, changes), stretches: 1 }
    .plus(header.work(16, header.end()))
    .plus(changes_work(changes, kept_end, order))
    .plus(body_work)
  spliced.handled_bytes <= spliced.bytes.size - work.copied_bytes
    and spliced.stretches <= work.stretches
}

// A field that's kept is copied, and one that's dropped may start another stretch.
pub spec fn Header.work(self, at: Int, end: Int) -> Work {
  claim result.copied_bytes >= 0 and result.stretches >= 0
  decreases @bytes.size - at

  if at >= end { return Work {} }
  next = next_field(@bytes, @order, at) else return Work {}
  first = if @dropped.has(code_at(@bytes, at)) {
    Work { stretches: 1 }
  } else {
    Work { copied_bytes: next - aligned(at, 8) }
  }

  first.plus(@work(next, end))
}

pub spec fn changes_work(changes: [Change], at: Int, order: Order) -> Work {
  if changes.size == 0 { return Work {} }
  earlier = changes[..changes.size - 1]
  :set(_, value) = changes[changes.size - 1] else return changes_work(earlier, at, order)
  changes_work(earlier, at, order)
    .plus(field_work(value, at + encoding(new_fields(earlier), at, order).size, order))
}

pub spec fn field_work(value: Part, at: Int, order: Order) -> Work {
  part_work(value, aligned(at, 8) + part_types(value).size + 3, order)
}
