// Whole messages: a header of routing fields, and then a body.

part proofs/message

import ./changes { Change, Codes, Plan, changes_suit, field_is_kept, is_fair }
import ./declared
import ./edited {
  Header, changed_codes, changes_work, code_of, field_work, new_field, new_fields, new_numbers,
  numbers_in, with_numbers,
}
import ./elements { ElementTypes }
import ./field_rules
import ./fields as header_fields { are_fields, code_at, next_field }
import ./format { Piece, aligned, encoding, zeros }
import ./header { Field, Index, body_length_at, fields_at, fields_length_at, last_known_code }
import ./joined { Work }
import ./layout { Ceiling }
import ./moving
import ./names
import ./numbers
import ./parts { Part, Spliced }
import ./reading { are_zeros, uint32_at }
import ./signature as signatures
import ./values { Values }
import ./walk
import ./wire {
  Order, Problem, max_array_size, max_depth, max_message_size, max_signature_size, round_up,
}
import ./writer { FileCount, Writer }

// A well-formed message, which borrows its bytes.
pub type Message {
  pub readonly bytes: [u8],
  pub readonly body: Values,
  internal readonly fields: Index,
}
  claim @bytes.size <= max_message_size and @fields.is_true(@bytes, @body.order)

  // The body starts after the header and its zero padding, and fills the rest of the bytes.
  claim fields_at <= @fields.end <= @body.start() <= @bytes.size
  claim @body.start() == aligned(@fields.end, 8) and are_zeros(@bytes, @fields.end, @body.start())
  claim @body.start() + uint32_at(@bytes, @body.order, body_length_at) == @bytes.size
  claim @fields.signature_in(@bytes) is some(codes)
    and @body.are_all_of(codes, @bytes, @body.start(), @body.order)
  claim header_fields.suit_their_kind(@bytes, @body.order)

// Checks that the bytes are exactly one message.
pub simd fn Message.parse(bytes: [u8]) -> Message fails Problem {
  claim if succeeds {
    result.bytes == bytes
      and result.order() == (if bytes[0] == 'l' { Order.little } else { Order.big })
  }

  if bytes.size > max_message_size { fail :message_too_long }

  // Messages usually follow each other in a buffer, so this starts to load the next few.
  for line in 0..8 { bytes.prefetch(1024 + 64 * line) }
  order = header.parse_fixed(bytes)
  var fields = Index {}
  if not fields.try_quickly(bytes, order) { fields = header.parse_fields(bytes, order) }

  proof if fields.is_true(bytes, order) { header.indexed_field(fields, bytes, order, 8) }
  at = fields.signature_at()
  signature = if at == 0 { bytes[..0] } else { bytes[at..at + bytes[at - 1]] }
  body = parse_body(bytes, fields.end, signature, at, order) catch problem {
    // The signature may not have been checked yet, and a fault in it comes before any other.
    if not signatures.is_valid(signature) { fail :bad_value(at - 1) }
    fail problem
  }

  field_rules.check_parsed(fields, bytes, order)
  Message { bytes, body, fields }
}

inline fn parse_body(
  bytes: [u8],
  fields_end: Size,
  signature: [u8],
  signature_at: Size,
  order: Order,
) -> Values fails Problem {
  require fields_at <= bytes.size, fields_end <= bytes.size
  proved require bytes.size <= max_message_size and signature.size <= max_signature_size
  proved require signature_at == 0 or appears_at(bytes, signature, signature_at)
  spec body_at = aligned(fields_end, 8)
  claim if succeeds {
    result.start() == body_at and result.are_all_of(signature, bytes, body_at, order)
  }

  claim if succeeds {
    are_zeros(bytes, fields_end, body_at)
      and body_at + uint32_at(bytes, order, body_length_at) == bytes.size
  }

  start = walk.skip_zeros(bytes, fields_end, 8)
  end = start + order.load32(bytes, body_length_at)
  if end > bytes.size { fail :overrun(body_length_at) }
  if end < bytes.size { fail :trailing_bytes(end) }
  values.checked(signature, signature_at, bytes, start, order)
}

pub fn Message.order(self) -> Order { @body.order }

// 1 for a call, 2 for a return, 3 for an error and 4 for a signal. It may be any number but 0.
pub fn Message.kind(self) -> u8 {
  claim result == numbers_in(@bytes, @body.order).kind

  @bytes[header.kind_at]
}

// All eight bits, including those that D-Bus doesn't define.
pub fn Message.flags(self) -> u8 {
  claim result == numbers_in(@bytes, @body.order).flags

  @bytes[header.flags_at]
}

pub fn Message.serial(self) -> u32 {
  claim result == numbers_in(@bytes, @body.order).serial

  @order().load32(@bytes, header.serial_at)
}

// The value of a header field, or of the first one if it's repeated.
pub inline fn Message.field(self, field: Field) -> Values? {
  code = field.code()
  if code > last_known_code { return @unknown_field(code) }
  at = try @fields.find_known(code)
  proof header.indexed_field(@fields, @bytes, @order(), code)
  end = header.field_end(@bytes, at, code, @order())
  values.basic(@bytes, at + 4, end, header.type_of(code), @order())
}

fn Message.unknown_field(self, code: u8) -> Values? {
  at = try @fields.search(@bytes, code, @order())

  // Parsing doesn't record how deep a field is.
  ceiling = Ceiling { depth: max_depth, may_hold_descriptors: @fields.may_hold_descriptors }
  values.in_variant(@bytes, at + 1, @order(), ceiling)
}

// Makes a copy of the message with its header changed, and with a new body if one is given. The
// signature field follows the body. The copy is written over `buffer`, to save allocating one.
pub inline fn Message.splice(
  self,
  changes: [Change],
  body: [Part]? = none,
  take buffer: List<u8> = [],
) -> Spliced fails Problem {
  claim if succeeds { result.bytes.size <= max_message_size }

  // The result is what encoding the changed message afresh would give, so its padding is zero and
  // its lengths are correct.
  claim if succeeds { edited.is_fresh_message(result, self, changes, body) }

  // What's kept, and any values that are moved by a multiple of their largest alignment, are copied
  // whole.
  claim if succeeds { edited.copies_whole(result, self, changes, body) }

  // Descriptors from two parts can't be mistaken for each other.
  claim if succeeds { edited.holders(changes, body) <= 1 }

  // If the body or `unix_fds` is changed, the body never names a file that isn't declared.
  claim if succeeds and edited.touches_files(changes, body) {
    edited.declares_its_files(self, changes, body)
  }

  // If a message declares every descriptor in its body, so does every splice of it.
  claim if succeeds and edited.declares_its_files(self, [], none) {
    edited.declares_its_files(self, changes, body)
  }

  // No name is misspelled, no path or interface is reserved, and no field is missing that the
  // message's kind needs.
  claim if succeeds {
    edited.suits_its_kind(self, changes) and edited.are_distinct(changes)
  }

  // It has the kind, flags and serial that were set, and otherwise those that it came with.
  claim if succeeds {
    edited.has_its_numbers(result.bytes, self, changes) and edited.are_fair_numbers(changes)
  }

  proof field_is_kept(self, changes, 9)

  // A broker does this to every message, and where it's inlined the compiler can see that it does.
  if body is none
      and changes is [:set(field, :string(text))]
      and field_rules.allows_name(field.code(), text) {
    proof one_string(self, changes, field.code(), text)
    proof numbers.are_kept(self, changes)
    proof changes_suit(self, changes, @kind())
    return @set_string(field.code(), text, buffer)
  }

  @rebuild(changes, body, buffer)
}

// Sets one name that has been checked, and keeps the body.
simd fn Message.set_string(self, code: u8, text: [u8], take buffer: List<u8>) -> Spliced
    fails Problem {
  require code <= last_known_code, text.size <= names.max_name_size
  proved require header.takes_string(code)
  spec head = Header { bytes: @bytes, order: @body.order, dropped: [code] }
  claim if succeeds { result.bytes.size <= max_message_size }
  claim if succeeds { is_stamped(result, self, head, string_field(code, text)) }

  buffer.clear()
  var writer = Writer { bytes: buffer, order: @order() }
  writer.reserve(@bytes.size + text.size + 16)
  at = @fields.padding_at[code]
  if at == 0 {
    spec empty = writer
    writer.copy_stretch(@bytes[..@fields.end])
    proof run_copied(head, empty, writer, 0, @fields.end)
  } else {
    rest = @drop_field(edit writer, 0, at, proof_only(head))
    @copy_fields(edit writer, rest, @fields.end, proof_only(head))
  }

  spec kept = writer
  spec all = head.kept_fields() + string_field(code, text)
  writer.add_string_field(header.tag_of(code), text)
  proof basic_field(code, "s", format.string(text), kept.bytes.size, head.order)
  proof fields_added(
    head,
    kept,
    writer,
    head.kept_fields(),
    head.work(16, head.end()),
    string_field(code, text),
    Work {},
  )
  @end_header(edit writer, proof_only(head), proof_only(all))
  proof body_is_kept(self, head, all, writer.bytes)
  writer.copy_stretch(@body.bytes())
  parts.finish(writer, 0, @copy_signature())
}

inline fn Message.copy_signature(self) -> List<u8> {
  claim result == @body.signature

  var codes = List<u8>()
  if @body.signature.is_empty() { return codes }
  codes.reserve(16)
  @body.add_signature_to(edit codes)
  codes
}

// Corrects the length of the fields, and pads up to the body.
inline fn Message.end_header(
  self,
  edit writer: Writer,
  head: ProofOnly<Header>,
  all: ProofOnly<List<Piece>>,
) fails Problem {
  proved require @has(head) and writer.order == head.order and writer.has_counts()
  proved require writer.bytes == head.bytes[..16] + encoding(all, 16, head.order)
  claim if succeeds {
    is_header(writer.bytes, head, all)
      and writer.bytes.size == aligned(old writer.bytes.size, 8)
      and writer.bytes[..12] == head.bytes[..12]
      and writer.bytes.size <= max_message_size
  }

  claim old writer.copied_bytes - 4 <= writer.copied_bytes <= old writer.copied_bytes

  if writer.bytes.size > max_message_size { fail :message_too_long }
  length = writer.bytes.size - fields_at
  if length > max_array_size { fail :array_too_long }
  writer.correct_length(fields_length_at, @fields.end - fields_at, u32(length))
  writer.pad(8)
}

simd fn Message.rebuild(self, changes: [Change], body: [Part]?, take buffer: List<u8>) -> Spliced
    fails Problem {
  claim if succeeds { result.bytes.size <= max_message_size }
  claim if succeeds { edited.is_fresh_message(result, self, changes, body) }
  claim if succeeds { edited.copies_whole(result, self, changes, body) }
  claim if succeeds { edited.holders(changes, body) <= 1 }
  claim if succeeds and edited.touches_files(changes, body) {
    edited.declares_its_files(self, changes, body)
  }

  claim if succeeds {
    edited.suits_its_kind(self, changes) and edited.are_distinct(changes)
  }

  claim if succeeds {
    edited.has_its_numbers(result.bytes, self, changes) and edited.are_fair_numbers(changes)
  }

  var plan = Plan(self, changes)
  var signature = List<u8>(), has_new_signature = false
  if body is some(list) {
    signature = parts.signature_of(list)
    has_new_signature = signature != @body.signature
    if has_new_signature { plan.dropped.add(Field.signature.code()) }
    plan.size += signature.size + 16 + parts.likely_size(list)
  } else {
    signature = @copy_signature()
    plan.size += @body.bytes().size + 8
  }

  buffer.clear()
  var writer = Writer { bytes: buffer, order: @order() }
  writer.reserve(min(plan.size, max_message_size))
  spec head = edited.header_for(self, changes, body)
  @copy_header(edit writer, plan.dropped, proof_only(head))
  spec kept = writer
  add_fields(edit writer, changes, plan.kind)
  proof changes_suit(self, changes, plan.kind)
  spec changed = writer
  if has_new_signature and not signature.is_empty() { add_signature_field(edit writer, signature) }

  spec last = edited.signature_field(self, signature)
  spec all = head.kept_fields() + new_fields(changes) + last
  proof all_fields(head, changes, last, kept, changed, writer)
  @end_header(edit writer, proof_only(head), proof_only(all))
  spec front = writer.bytes
  if body is some(list) {
    body_at = writer.bytes.size
    writer.files_needed = 0  // Only the body's descriptors have to be declared.
    var element_types = ElementTypes()
    parts.add_parts(edit writer, list, 0, edit element_types)
    declared.check(self, writer.files_needed, changes)
    proof reading.uint32_is_word(@bytes, head.order, body_length_at)
    prove writer.bytes[4..8] == @bytes[4..8]
    writer.correct_length(body_length_at, @body.bytes().size, u32(writer.bytes.size - body_at))
    proof message_ends(head, all, joined.pieces_of(list), front, writer.bytes)
  } else {
    proof body_is_kept(self, head, all, front)
    writer.copy_stretch(@body.bytes())
    if plan.dropped.has(Field.unix_fds.code()) {
      declared.check_kept_body(self, edit writer, changes)
    }
  }

  spec pieces = if body is some(list) { joined.pieces_of(list) } else { @body.pieces() }
  prove writer.bytes == edited.message_encoding(@bytes, head.order, all, pieces)
  proof numbers.commute(head, all, pieces, new_numbers(self, changes))
  if plan.sets_numbers {
    return numbers.write(self, parts.finish(writer, 0, signature), changes)
  }

  parts.finish(writer, 0, signature)
}

// Copies the fixed bytes and the fields that are kept. Every field is aligned to 8, so they're all
// still in step, and a stretch only ends where a field is dropped.
inline fn Message.copy_header(self, edit writer: Writer, dropped: Codes, head: ProofOnly<Header>) {
  proved require @has(head) and dropped.are(head.dropped) and has_header(writer, head, 0, 0)
  claim has_header(writer, head, @fields.end, 1)

  var rest: Size = 0
  if dropped.has_unknown() {
    var at: Size = fields_at
    while at < @fields.end {
      invariant rest <= at and is_boundary(head, at) and (rest == 0 or is_boundary(head, rest))
      invariant has_header(writer, head, rest, 0) and keeps_all(head, rest, at)
      decreases @fields.end - at

      proof header_fields.step(@bytes, head.order, fields_at, at, @fields.end)
      is_dropped = dropped.has(@bytes[round_up(at, 8)])
      if is_dropped { rest = @drop_field(edit writer, rest, at, head) }
      at = @end_of_field(at)
    }
  } else {
    while @fields.first_from(rest, dropped.low_bits()) is some(at) {
      invariant has_header(writer, head, rest, 0) and (rest == 0 or is_boundary(head, rest))
      decreases @fields.end - rest

      rest = @drop_field(edit writer, rest, at, head)
    }
  }

  @copy_fields(edit writer, rest, @fields.end, head)
}

// Copies the header from `rest` up to the field whose padding starts at `at`. Returns where that
// field ends.
inline fn Message.drop_field(
  self,
  edit writer: Writer,
  rest: Size,
  at: Size,
  head: ProofOnly<Header>,
) -> Size {
  proved require @has(head) and has_header(writer, head, rest, 0) and keeps_all(head, rest, at)
  proved require rest <= at < @fields.end
    and is_boundary(head, at)
    and head.dropped.has(code_at(@bytes, at))
  claim next_field(@bytes, head.order, at) == result
    and is_boundary(head, result)
    and has_header(writer, head, result, 0)

  @copy_fields(edit writer, rest, at, head)
  proof field_dropped(head, writer, at)
  @end_of_field(at)
}

inline fn Message.end_of_field(self, padding_at: Size) -> Size {
  proved require padding_at < @fields.end and are_fields(@bytes, @body.order, fields_at, padding_at)
  claim next_field(@bytes, @body.order, padding_at) == result

  proof header_fields.step(@bytes, @body.order, fields_at, padding_at, @fields.end)
  start = round_up(padding_at, 8)
  header.field_end(@bytes, start, @bytes[start], @order())
}

// Copies the fields whose padding starts at `start`, up to `end`.
inline fn Message.copy_fields(
  self,
  edit writer: Writer,
  start: Size,
  end: Size,
  head: ProofOnly<Header>,
) {
  proved require @has(head) and has_header(writer, head, start, 0) and keeps_all(head, start, end)
  proved require start <= end and is_boundary(head, end)
  claim has_header(writer, head, end, 1)

  if start == end { return }
  proof run_fits(head, start, end)
  writer.pad(8)
  writer.copy_stretch(@bytes[round_up(start, 8)..end])
  proof run_copied(head, old writer, writer, start, end)
}

inline fn add_fields(edit writer: Writer, changes: [Change], kind: u8) fails Problem {
  spec at = old writer.bytes.size
  proved require writer.has_counts()
  claim if succeeds {
    parts.has_written(
      writer,
      old writer,
      new_fields(changes),
      changes_work(changes, at, writer.order),
    )
  }

  claim if succeeds {
    Int(writer.has_holder) == Int(old writer.has_holder) + edited.holders_in_fields(changes)
  }

  claim if succeeds {
    every change in changes { is_fair(kind, change) }
  }

  for done, change in changes {
    spec before = writer
    if change is :set(field, value) {
      add_field(edit writer, field.code(), value)
    } else if change is :remove(field) and field_rules.is_needed(kind, field.code()) {
      fail :bad_field(field.code())
    }

    proof one_more_change(old writer, before, writer, changes, done)
  }
}

inline fn add_signature_field(edit writer: Writer, signature: [u8]) {
  proved require signature.size <= max_signature_size
  claim parts.has_written(
    writer,
    old writer,
    edited.field(8, [format.signature("g")] + [format.signature(signature)]),
    Work {},
  )

  proof basic_field(8, "g", format.signature(signature), writer.bytes.size, writer.order)
  writer.pad(8)
  writer.bytes.extend(header.tag_of(Field.signature.code()).le_bytes())
  writer.add_signature(signature)
}

inline fn add_field(edit writer: Writer, code: u8, value: Part) fails Problem {
  spec at = old writer.bytes.size
  proved require writer.has_counts()
  claim if succeeds {
    parts.has_written(
      writer,
      old writer,
      new_field(code, value),
      field_work(value, at, writer.order),
    )
  }

  claim if succeeds {
    Int(writer.has_holder) == Int(old writer.has_holder) + joined.part_holders(value)
  }

  claim if succeeds { header_fields.is_allowed(code, joined.part_pieces(value)) }

  if value is :string(text) and field_rules.allows_name(code, text) {
    proof basic_field(code, "s", format.string(text), at, writer.order)
    writer.add_string_field(header.tag_of(code), text)
    if writer.bytes.size > max_message_size { fail :message_too_long }
    return
  }

  proof field_encoding(code, joined.part_pieces(:variant(value)), at, writer.order)
  proof parts.piece_and_rest(
    format.signature(joined.part_types(value)),
    joined.part_pieces(value),
    aligned(at, 8) + 1,
    writer.order,
  )
  writer.pad(8)
  start = writer.bytes.size
  writer.bytes.push(code)
  var element_types = ElementTypes()

  // It's in a struct, which is in an array.
  parts.add_variant(edit writer, value, 2, edit element_types)
  header.check_field(writer.bytes[start..])
  if not field_rules.allows(code, value) { fail :bad_field(code) }
}
