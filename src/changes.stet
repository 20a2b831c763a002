// Changes to a header, and the checks that they get before anything is written.

part proofs/changes

import ./header { Field, last_known_code }
import ./message { Message }
import ./numbers { sets_no_number }
import ./parts { Part }
import ./wire { Problem, max_message_size, max_signature_size }
import ./definitions/fields
import ./definitions/format { Piece }
import ./definitions/header_changes { changed_codes, code_of, new_numbers }
import ./definitions/joined

// A change to a header. A field that's set goes after the fields that are kept.
pub type Change =
  | set(Field, Part)
  | remove(Field)
  | remove_unknown  // Drops every field from code 10 up that the message came with.
  | set_kind(u8)    // The result has to have the fields that this kind needs.
  | set_flags(u8)   // Replaces all of the old flags.
  | set_serial(u32)

pub inline fn Change.code(self) -> u8? {
  claim result == code_of(self)

  if self is :set(field, _) | :remove(field) { field.code() } else { none }
}

// What some changes and a new body come to, for one message.
pub data Plan {
  dropped: Codes,  // The old fields that are left out.
  signature: List<u8>,
  has_new_signature: Bool,
  kind: u8,
  sets_numbers: Bool,  // Whether the kind, the flags or the serial is set.
  size: Size,          // About how many bytes the result will take.
}

// Refuses a change to the signature, a second change to anything, and a kind or a serial that the
// message can't have. The fields' new values are checked later, as they're written.
pub inline fn Plan.new(message: Message, changes: [Change], body: [Part]?) -> Plan fails Problem {
  claim if succeeds {
    result.dropped.are(header_changes.header_for(message, changes, body).dropped)
      and header_changes.are_distinct(changes)
      and result.size <= max_message_size
  }

  claim if succeeds {
    result.signature == header_changes.new_signature(message, body)
      and result.signature.size <= max_signature_size
      and result.has_new_signature == (result.signature != message.body.signature)
  }

  claim if succeeds {
    header_changes.are_fair_numbers(changes)
      and result.kind == new_numbers(message, changes).kind
      and keeps_needed(message, changes, result.kind)
      and (result.sets_numbers or sets_no_number(changes))
  }

  var dropped = Codes {}
  var size: Size = message.fields.end
  var drops_unknown = false
  var sets_numbers = false
  for done, change in changes {
    invariant dropped.are(changed_codes(changes[..done])) and size <= max_message_size
    invariant header_changes.are_distinct(changes[..done])
    invariant drops_unknown == header_changes.removes_unknown(changes[..done])
    invariant sets_numbers or sets_no_number(changes[..done])

    proof one_more_distinct(changes, done)
    prove changes[..done + 1][..done] == changes[..done]
    code = change.code() else {
      if change is :remove_unknown { drops_unknown = true } else { sets_numbers = true }
      continue
    }

    if code == Field.signature.code() or dropped.has(code) { fail :bad_field(code) }
    dropped.add(code)
    if change is :set(_, value) {
      size = min(size + parts.likely_part_size(value), max_message_size)
    }
  }

  // The kind, flags and serial get passes of their own, so that other splices don't pay for them.
  kind = if sets_numbers { numbers.check(message, changes, dropped) } else { message.kind() }
  proof if not sets_numbers { numbers.are_kept(message, changes) }

  // This comes afterward, so that it doesn't count as a change to any one field.
  if drops_unknown { dropped.add_unknown() }

  var signature = List<u8>(), has_new_signature = false
  if body is some(list) {
    signature = parts.signature_of(list)
    has_new_signature = signature != message.body.signature
    if has_new_signature { dropped.add(Field.signature.code()) }
    size += signature.size + 16 + parts.likely_size(list)
  } else {
    signature = message.copy_signature()
    size += message.body.bytes().size + 8
  }

  size = min(size, max_message_size)
  Plan { dropped, signature, has_new_signature, kind, sets_numbers, size }
}

// A set of fields' codes.
pub type Codes { words: [u64; 4] = [0; 4] }

pub inline fn Codes.has(self, code: u8) -> Bool { (@words[code >> 6] >> (code & 63)) & 1 == 1 }

inline fn Codes.add(edit self, code: u8) {
  claim every other: u8 { @has(other) == (other == code or (old self).has(other)) }

  @words[code >> 6] |= 1 << (code & 63)
}

inline fn Codes.add_unknown(edit self) {
  claim every code: u8 {
    @has(code) == (code > last_known_code or (old self).has(code))
  }

  all = u64.max_value()
  @words = [@words[0] | (all <<% (last_known_code + 1)), all, all, all]
}

pub inline fn Codes.has_unknown(self) -> Bool {
  claim result
    or (@words[0] < 1 << 10
      and every code: u8 { @has(code) == (code < 10 and has_bit(@words[0], code)) })

  (@words[0] >> (last_known_code + 1)) | @words[1] | @words[2] | @words[3] != 0
}

// A bit for each of the codes below 64.
pub inline fn Codes.low_bits(self) -> u64 { @words[0] }
