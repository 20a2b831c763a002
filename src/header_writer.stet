// Writes a changed message's header: the old fields that are kept, and then the new ones.

part proofs/header_writer

import ./changes { Change, Codes, Plan, is_fair }
import ./elements { ElementTypes }
import ./field_rules
import ./header { Field, fields_at, fields_length_at, last_known_code }
import ./message { Message }
import ./names
import ./parts { Part }
import ./wire { Order, Problem, max_array_size, max_message_size, max_signature_size, round_up }
import ./writer { Writer }
import ./definitions/fields { are_fields, code_at, next_field }
import ./definitions/format { Piece, aligned, encoding, zeros }
import ./definitions/header_changes { Header, changes_work, field_work, new_field, new_fields }
import ./definitions/joined { Work }
import ./definitions/reading
import ./proofs/moving

// Writes the header with one field set to a name that has been checked.
pub inline fn write_with_name(message: Message, edit writer: Writer, code: u8, text: [u8])
    fails Problem {
  require code <= last_known_code, text.size <= names.max_name_size
  proved require header.takes_string(code)
    and writer == Writer { bytes: [], order: message.body.order }
  spec head = Header { bytes: message.bytes, order: message.body.order, dropped: [code] }
  spec all = head.kept_fields() + string_field(code, text)
  claim if succeeds {
    has_whole_header(writer, head, all, head.work(16, head.end()))
  }

  at = message.fields.padding_at[code]
  if at == 0 {
    writer.copy_stretch(message.bytes[..message.fields.end])
    proof run_copied(head, old writer, writer, 0, message.fields.end)
  } else {
    rest = drop_field(message, edit writer, 0, at, proof_only(head))
    copy_fields(message, edit writer, rest, message.fields.end, proof_only(head))
  }

  spec kept = writer
  writer.add_string_field(header.tag_of(code), text)
  proof basic_field(code, "s", format.string(text), kept.bytes.size, head.order)
  proof fields_added(
    head,
    kept,
    writer,
    head.kept_fields(),
    head.work(16, head.end()),
    string_field(code, text),
    Work {},
  )
  end_header(message, edit writer, proof_only(head), proof_only(all))
}

// Writes the header with any changes, and checks the fields' new values.
pub inline fn write(
  message: Message,
  edit writer: Writer,
  changes: [Change],
  plan: Plan,
  head: ProofOnly<Header>,
) fails Problem {
  proved require is_of(head, message) and plan.dropped.are(head.dropped)
  proved require plan.signature.size <= max_signature_size
    and plan.has_new_signature == (plan.signature != message.body.signature)
  proved require writer == Writer { bytes: [], order: head.order }
  spec last = header_changes.signature_field(message, plan.signature)
  spec all = head.kept_fields() + new_fields(changes) + last
  spec kept_end = 16 + encoding(head.kept_fields(), 16, head.order).size
  spec work = head.work(16, head.end()).plus(changes_work(changes, kept_end, head.order))
  claim if succeeds { has_whole_header(writer, head, all, work) }
  claim if succeeds {
    writer.bytes.size
      == aligned(kept_end + encoding(new_fields(changes) + last, kept_end, head.order).size, 8)
  }

  claim if succeeds {
    Int(writer.has_holder) == header_changes.holders_in_fields(changes)
  }

  claim if succeeds {
    every change in changes { is_fair(plan.kind, change) }
  }

  copy_header(message, edit writer, plan.dropped, head)
  spec kept = writer
  add_fields(edit writer, changes, plan.kind)
  spec changed = writer
  if plan.has_new_signature and not plan.signature.is_empty() {
    add_signature_field(edit writer, plan.signature)
  }

  proof all_fields(head, changes, last, kept, changed, writer)
  end_header(message, edit writer, head, proof_only(all))
}

// Copies the fixed bytes and the fields that are kept. Every field is aligned to 8, so they're all
// still in step, and a stretch only ends where a field is dropped.
inline fn copy_header(
  message: Message,
  edit writer: Writer,
  dropped: Codes,
  head: ProofOnly<Header>,
) {
  proved require is_of(head, message)
    and dropped.are(head.dropped)
    and has_header(writer, head, 0, 0)
  claim has_header(writer, head, message.fields.end, 1)

  var rest: Size = 0
  if dropped.has_unknown() {
    var at: Size = fields_at
    while at < message.fields.end {
      // The header has been written up to `rest`, and the fields from there to `at` are all kept.
      invariant has_header(writer, head, rest, 0) and keeps_all(head, rest, at)
      decreases message.fields.end - at

      proof fields.step(message.bytes, head.order, fields_at, at, message.fields.end)
      is_dropped = dropped.has(message.bytes[round_up(at, 8)])
      if is_dropped { rest = drop_field(message, edit writer, rest, at, head) }
      at = end_of_field(message, at)
    }
  } else {
    while message.fields.first_from(rest, dropped.low_bits()) is some(at) {
      // The header has been written up to `rest`, which is where the last dropped field ended.
      invariant has_header(writer, head, rest, 0) and (rest == 0 or is_boundary(head, rest))
      decreases message.fields.end - rest

      rest = drop_field(message, edit writer, rest, at, head)
    }
  }

  copy_fields(message, edit writer, rest, message.fields.end, head)
}

// Copies the header from `rest` up to the field whose padding starts at `at`. Returns where that
// field ends.
inline fn drop_field(
  message: Message,
  edit writer: Writer,
  rest: Size,
  at: Size,
  head: ProofOnly<Header>,
) -> Size {
  proved require is_of(head, message)
    and has_header(writer, head, rest, 0)
    and keeps_all(head, rest, at)
  proved require rest <= at < message.fields.end
    and is_boundary(head, at)
    and head.dropped.has(code_at(message.bytes, at))
  claim next_field(message.bytes, head.order, at) == result
    and is_boundary(head, result)
    and has_header(writer, head, result, 0)

  copy_fields(message, edit writer, rest, at, head)
  proof field_dropped(head, writer, at)
  end_of_field(message, at)
}

inline fn end_of_field(message: Message, padding_at: Size) -> Size {
  proved require padding_at < message.fields.end
    and are_fields(message.bytes, message.body.order, fields_at, padding_at)
  claim next_field(message.bytes, message.body.order, padding_at) == result

  proof fields.step(message.bytes, message.body.order, fields_at, padding_at, message.fields.end)
  start = round_up(padding_at, 8)
  header.field_end(message.bytes, start, message.bytes[start], message.order())
}

// Copies the fields whose padding starts at `start`, up to `end`.
inline fn copy_fields(
  message: Message,
  edit writer: Writer,
  start: Size,
  end: Size,
  head: ProofOnly<Header>,
) {
  proved require is_of(head, message)
    and has_header(writer, head, start, 0)
    and keeps_all(head, start, end)
  proved require start <= end and is_boundary(head, end)
  claim has_header(writer, head, end, 1)

  if start == end { return }
  proof run_fits(head, start, end)
  writer.pad(8)
  writer.copy_stretch(message.bytes[round_up(start, 8)..end])
  proof run_copied(head, old writer, writer, start, end)
}

inline fn add_fields(edit writer: Writer, changes: [Change], kind: u8) fails Problem {
  spec at = old writer.bytes.size
  proved require writer.has_counts()
  claim if succeeds {
    parts.has_written(
      writer,
      old writer,
      new_fields(changes),
      changes_work(changes, at, writer.order),
    )
  }

  claim if succeeds {
    Int(writer.has_holder) == Int(old writer.has_holder) + header_changes.holders_in_fields(changes)
  }

  claim if succeeds {
    every change in changes { is_fair(kind, change) }
  }

  for done, change in changes {
    spec before = writer
    if change is :set(field, value) {
      add_field(edit writer, field.code(), value)
    } else if change is :remove(field) and field_rules.is_needed(kind, field.code()) {
      fail :bad_field(field.code())
    }

    proof one_more_change(old writer, before, writer, changes, done)
  }
}

inline fn add_field(edit writer: Writer, code: u8, value: Part) fails Problem {
  spec at = old writer.bytes.size
  proved require writer.has_counts()
  claim if succeeds {
    parts.has_written(
      writer,
      old writer,
      new_field(code, value),
      field_work(value, at, writer.order),
    )
  }

  claim if succeeds {
    Int(writer.has_holder) == Int(old writer.has_holder) + joined.part_holders(value)
  }

  claim if succeeds { fields.is_allowed(code, joined.part_pieces(value)) }

  if value is :string(text) and field_rules.allows_name(code, text) {
    proof basic_field(code, "s", format.string(text), at, writer.order)
    writer.add_string_field(header.tag_of(code), text)
    if writer.bytes.size > max_message_size { fail :message_too_long }
    return
  }

  proof field_encoding(code, joined.part_pieces(:variant(value)), at, writer.order)
  proof parts.piece_and_rest(
    format.signature(joined.part_types(value)),
    joined.part_pieces(value),
    aligned(at, 8) + 1,
    writer.order,
  )
  writer.pad(8)
  start = writer.bytes.size
  writer.bytes.push(code)
  var element_types = ElementTypes()

  // It's in a struct, which is in an array.
  parts.add_variant(edit writer, value, 2, edit element_types)
  header.check_field(writer.bytes[start..])
  if not field_rules.allows(code, value) { fail :bad_field(code) }
}

inline fn add_signature_field(edit writer: Writer, signature: [u8]) {
  proved require signature.size <= max_signature_size
  claim parts.has_written(
    writer,
    old writer,
    header_changes.field(8, [format.signature("g")] + [format.signature(signature)]),
    Work {},
  )

  proof basic_field(8, "g", format.signature(signature), writer.bytes.size, writer.order)
  writer.pad(8)
  writer.bytes.extend(header.tag_of(Field.signature.code()).le_bytes())
  writer.add_signature(signature)
}

// Corrects the length of the fields, and pads up to the body.
inline fn end_header(
  message: Message,
  edit writer: Writer,
  head: ProofOnly<Header>,
  all: ProofOnly<List<Piece>>,
) fails Problem {
  proved require is_of(head, message) and writer.order == head.order and writer.has_counts()
  proved require writer.bytes == head.bytes[..16] + encoding(all, 16, head.order)
  claim if succeeds {
    is_header(writer.bytes, head, all)
      and writer.bytes.size == aligned(old writer.bytes.size, 8)
      and writer.bytes[..12] == head.bytes[..12]
      and writer.bytes.size <= max_message_size
  }

  claim old writer.copied_bytes - 4 <= writer.copied_bytes <= old writer.copied_bytes

  if writer.bytes.size > max_message_size { fail :message_too_long }
  length = writer.bytes.size - fields_at
  if length > max_array_size { fail :array_too_long }
  writer.correct_length(fields_length_at, message.fields.end - fields_at, u32(length))
  writer.pad(8)
}
