// Builds the changed copy of a message, for `Message.splice`.

part proofs/rebuild

import ./changes { Change, Plan, changes_suit }
import ./declared
import ./elements { ElementTypes }
import ./header { Field, body_length_at, last_known_code }
import ./header_writer { is_header, is_of, string_field }
import ./message { Message }
import ./names
import ./numbers
import ./parts { Part, Spliced }
import ./wire { Problem, max_message_size }
import ./writer { Writer }
import ./definitions/format { Piece, encoding }
import ./definitions/header_changes { Header, changes_work, code_of, new_fields, new_numbers }
import ./definitions/joined { Work }
import ./definitions/reading
import ./proofs/moving

// Sets one name that has been checked, and keeps the body.
pub simd fn with_name(message: Message, code: u8, text: [u8], take buffer: List<u8>) -> Spliced
    fails Problem {
  require code <= last_known_code, text.size <= names.max_name_size
  proved require header.takes_string(code)
  spec head = Header { bytes: message.bytes, order: message.body.order, dropped: [code] }
  claim if succeeds { result.bytes.size <= max_message_size }
  claim if succeeds { is_stamped(result, message, head, string_field(code, text)) }

  buffer.clear()
  var writer = Writer { bytes: buffer, order: message.order() }
  writer.reserve(message.bytes.size + text.size + 16)
  header_writer.write_with_name(message, edit writer, code, text)
  proof body_is_kept(message, head, head.kept_fields() + string_field(code, text), writer.bytes)
  writer.copy_stretch(message.body.bytes())
  parts.finish(writer, 0, message.copy_signature())
}

pub simd fn with_changes(
  message: Message,
  changes: [Change],
  body: [Part]?,
  take buffer: List<u8>,
) -> Spliced fails Problem {
  claim if succeeds { result.bytes.size <= max_message_size }
  claim if succeeds {
    header_changes.is_fresh_message(result, message, changes, body)
  }

  claim if succeeds { header_changes.copies_whole(result, message, changes, body) }
  claim if succeeds { header_changes.holders(changes, body) <= 1 }
  claim if succeeds and header_changes.touches_files(changes, body) {
    header_changes.declares_its_files(message, changes, body)
  }

  claim if succeeds {
    header_changes.suits_its_kind(message, changes) and header_changes.are_distinct(changes)
  }

  claim if succeeds {
    header_changes.has_its_numbers(result.bytes, message, changes)
      and header_changes.are_fair_numbers(changes)
  }

  plan = Plan(message, changes, body)
  buffer.clear()
  var writer = Writer { bytes: buffer, order: message.order() }
  writer.reserve(plan.size)
  spec head = header_changes.header_for(message, changes, body)
  spec all = head.kept_fields()
    + new_fields(changes)
    + header_changes.signature_field(message, plan.signature)
  header_writer.write(message, edit writer, changes, plan, proof_only(head))
  proof changes_suit(message, changes, plan.kind)
  if body is some(list) {
    add_new_body(message, edit writer, list, changes, proof_only(head), proof_only(all))
  } else {
    proof body_is_kept(message, head, all, writer.bytes)
    writer.copy_stretch(message.body.bytes())
    if plan.dropped.has(Field.unix_fds.code()) {
      declared.check_kept_body(message, edit writer, changes)
    }
  }

  spec pieces = if body is some(list) { joined.pieces_of(list) } else { message.body.pieces() }
  prove writer.bytes == header_changes.message_encoding(message.bytes, head.order, all, pieces)
  proof numbers.commute(head, all, pieces, new_numbers(message, changes))
  if plan.sets_numbers {
    return numbers.write(message, parts.finish(writer, 0, take plan.signature), changes)
  }

  proof numbers.are_kept(message, changes)
  parts.finish(writer, 0, take plan.signature)
}

// Adds the body after its header, and corrects the length that the header gives for it.
inline fn add_new_body(
  message: Message,
  edit writer: Writer,
  body: [Part],
  changes: [Change],
  head: ProofOnly<Header>,
  all: ProofOnly<List<Piece>>,
) fails Problem {
  proved require is_of(head, message) and is_header(writer.bytes, head, all)
  proved require writer.order == head.order
    and writer.has_counts()
    and writer.bytes.size <= max_message_size
  spec work = joined.work_for(body, old writer.bytes.size, head.order)
  claim if succeeds {
    writer.bytes
      == header_changes.message_encoding(head.bytes, head.order, all, joined.pieces_of(body))
  }

  claim if succeeds {
    old writer.copied_bytes + max(work.copied_bytes, 0) - 4
        <= writer.copied_bytes
        <= writer.bytes.size
      and 0 <= writer.stretches <= min(old writer.stretches + work.stretches, writer.bytes.size)
  }

  claim if succeeds {
    Int(old writer.has_holder) + joined.holders_in(body) <= 1
      and header_changes.declares_its_files(message, changes, body)
  }

  body_at = writer.bytes.size
  writer.files_needed = 0  // Only the body's descriptors have to be declared.
  var element_types = ElementTypes()
  parts.add_parts(edit writer, body, 0, edit element_types)
  declared.check(message, writer.files_needed, changes)
  proof reading.uint32_is_word(message.bytes, head.order, body_length_at)
  prove writer.bytes[4..8] == message.bytes[4..8]
  writer.correct_length(body_length_at, message.body.bytes().size, u32(writer.bytes.size - body_at))
  proof message_ends(head, all, joined.pieces_of(body), old writer.bytes, writer.bytes)
}
