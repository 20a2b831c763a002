part of changes

pub spec fn Codes.are(self, codes: [u8]) -> Bool {
  every code: u8 { @has(code) == codes.has(code) }
}

// Whether the change leaves its field as a message of this kind may have it.
pub spec fn is_fair(kind: u8, change: Change) -> Bool {
  value: List<Piece>? = if change is :set(_, part) { joined.part_pieces(part) } else { none }
  code = code_of(change) else return true
  fields.suits(kind, code, value)
}

// Whether each field that isn't changed is as a message of this kind may have it.
pub spec fn keeps_needed(message: Message, changes: [Change], kind: u8) -> Bool {
  every code: u8 {
    if 1 <= code <= 7 and not changed_codes(changes).has(code) {
      fields.suits(kind, code, fields.value_of(message.bytes, message.body.order, code))
    }
  }
}

pub proof fn changes_suit(message: Message, changes: [Change], kind: u8) {
  require every change in changes { is_fair(kind, change) }
  require kind == new_numbers(message, changes).kind, keeps_needed(message, changes, kind)
  claim header_changes.suits_its_kind(message, changes)

  prove every code: u8 {
    if 1 <= code <= 7 {
      fields.suits(kind, code, header_changes.new_value(message, changes, code))
    }
  } by {
    field_suits(message, changes, kind, code)
  }
}

proof fn field_suits(message: Message, changes: [Change], kind: u8, code: u8) {
  require every change in changes { is_fair(kind, change) }

  spec value = header_changes.new_value(message, changes, code)
  claim if changed_codes(changes).has(code) {
    fields.suits(kind, code, value)
  } else {
    value == fields.value_of(message.bytes, message.body.order, code)
  }

  decreases changes.size

  if changes.size > 0 {
    field_suits(message, changes[..changes.size - 1], kind, code)
  }
}

pub proof fn field_is_kept(message: Message, changes: [Change], code: u8) {
  claim changed_codes(changes).has(code)
    or header_changes.new_value(message, changes, code)
      == header_changes.new_value(message, [], code)
  decreases changes.size

  if changes.size > 0 { field_is_kept(message, changes[..changes.size - 1], code) }
}

proof fn one_more_distinct(changes: [Change], done: Int) {
  require 0 <= done < changes.size, header_changes.are_distinct(changes[..done])
  claim (code_of(changes[done]) is some(code) and changed_codes(changes[..done]).has(code))
    or header_changes.are_distinct(changes[..done + 1])
}
