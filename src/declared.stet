// Checks that a changed message's `unix_fds` declares every descriptor in its body.

import ./changes { Change }
import ./descriptors
import ./header { Field }
import ./message { Message }
import ./parts
import ./rebuild
import ./wire { Problem }
import ./writer { FileCount, Writer }
import ./definitions/fields
import ./definitions/header_changes

// `files_needed` is one more than the largest descriptor in the body, or 0 if it has none.
pub inline fn check(message: Message, files_needed: FileCount, changes: [Change]) fails Problem {
  if files_needed > 0 and files_needed > unix_fds(message, changes) {
    fail :undeclared_descriptor(u32(files_needed - 1))
  }
}

// Checks the descriptors in the copy of the body that the writer ends with. It changes no byte.
pub fn check_kept_body(message: Message, edit writer: Writer, changes: [Change]) fails Problem {
  spec body_at = old writer.bytes.size - message.body.bytes().size
  proved require writer.has_counts() and writer.order == message.body.order
  proved require body_at >= 0
    and body_at % 8 == 0
    and writer.bytes[body_at..] == message.body.bytes()
  claim if succeeds { header_changes.declares_its_files(message, changes, none) }
  claim if succeeds {
    writer == Writer { ..old writer, files_needed: writer.files_needed }
  }

  body = message.body
  proof parts.unchanged(body, 0)
  if body.bytes().is_empty() or not body.layout.ceiling.may_hold_descriptors { return }
  proof rebuild.body_is_in_step(message, body_at)

  // Renumbering by 0 leaves every descriptor as it is, and records the largest in `files_needed`.
  writer.files_needed = 0
  _ = descriptors.renumber(edit writer, body, writer.bytes.size - body.bytes().size, 0)
  check(message, writer.files_needed, changes)
}

// The `unix_fds` of the changed message, which is 0 if it has none.
fn unix_fds(message: Message, changes: [Change]) -> u32 fails Problem {
  claim if succeeds and result > 0 {
    header_changes.new_value(message, changes, 9) is some(value)
      and fields.number_in(value) == result
  }

  code = Field.unix_fds.code()
  for at, change in reverse changes {
    invariant header_changes.new_value(message, changes, 9)
      == header_changes.new_value(message, changes[..at], 9)

    if change.code() != code { continue }
    :set(_, value) = change else return 0
    return value.as_uint32() else fail :bad_field(code)
  }

  proof header.indexed_value(message.fields, message.bytes, message.order(), code)
  at = message.fields.find_known(code) else return 0
  message.order().load32(message.bytes, at + 4)
}
