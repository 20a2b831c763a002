// Sets a message's kind, flags and serial, which are the numbers in its first 12 bytes.

part proofs/numbers

import ./changes { Change, Codes, keeps_needed }
import ./field_rules
import ./header
import ./message { Message }
import ./parts { Spliced }
import ./wire { Order, Problem, max_message_size }
import ./definitions/format { Piece }
import ./definitions/header_changes { Header, changed_codes, new_numbers, numbers_in, with_numbers }

// Checks the changes to the kind, the flags and the serial, and returns the result's kind.
pub fn check(message: Message, changes: [Change], changed: Codes) -> u8 fails Problem {
  proved require changed.are(changed_codes(changes))
  claim if succeeds {
    header_changes.are_fair_numbers(changes)
      and result == new_numbers(message, changes).kind
      and keeps_needed(message, changes, result)
  }

  var kind = message.kind(), has_kind = false, has_flags = false, has_serial = false
  for done, change in changes {
    // The changes so far are fair, and the variables say what those have set.
    invariant header_changes.are_fair_numbers(changes[..done])
      and kind == new_numbers(message, changes[..done]).kind
    invariant has_kind == header_changes.sets_kind(changes[..done])
      and has_flags == header_changes.sets_flags(changes[..done])
      and has_serial == header_changes.sets_serial(changes[..done])

    match change {
      :set_kind(new_kind) => {
        if new_kind == 0 or replace(edit has_kind, true) { fail :bad_kind }
        kind = new_kind
      }
      :set_flags(_) => if replace(edit has_flags, true) { fail :bad_flags }
      :set_serial(serial) => if serial == 0 or replace(edit has_serial, true) { fail :bad_serial }
      :set(_, _) | :remove(_) | :remove_unknown => {}
    }
  }

  // A new kind may need a field that the old one didn't. `add_fields` checks those that change.
  proof header.all_indexed(message.fields, message.bytes, message.order())
  field_rules.check_needed(kind, message.fields.present_codes() | u8.wrap(changed.low_bits()))
  kind
}

// The old kind, flags and serial arrived in a stretch. This rewrites those that differ.
pub fn write(message: Message, take spliced: Spliced, changes: [Change]) -> Spliced {
  proved require header_changes.are_fair_numbers(changes)
    and spliced.handled_bytes <= max_message_size
  proved require has_old_numbers(spliced.bytes, message)
  claim is_rewritten(result, old spliced, message, changes)
  claim header_changes.has_its_numbers(result.bytes, message, changes)

  spec before = spliced
  proof are_kept(message, changes[..0])
  for done, change in changes {
    invariant is_rewritten(spliced, before, message, changes[..done])

    proof fair_start(changes, done + 1)
    proof numbers_agree(message, changes[..done])
    prove changes[..done + 1][..done] == changes[..done]
    if change is :set_kind(kind) and kind != message.kind() {
      spliced.bytes[header.kind_at] = kind
      spliced.handled_bytes += 1
    } else if change is :set_flags(flags) and flags != message.flags() {
      spliced.bytes[header.flags_at] = flags
      spliced.handled_bytes += 1
    } else if change is :set_serial(serial) and serial != message.serial() {
      message.order().store32(edit spliced.bytes, header.serial_at, serial)
      spliced.handled_bytes += 4
    }
  }

  proof numbers_agree(message, changes)
  proof numbers_read_back(before.bytes, message.body.order, new_numbers(message, changes))
  spliced
}
