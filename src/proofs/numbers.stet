part of numbers

pub spec fn sets_no_number(changes: [Change]) -> Bool {
  every change in changes { change is :set(_, _) | :remove(_) | :remove_unknown }
}

// Whether the bytes have the message's own kind, flags and serial.
pub spec fn has_old_numbers(bytes: [u8], message: Message) -> Bool {
  12 <= bytes.size and bytes[..4] == message.bytes[..4] and bytes[8..12] == message.bytes[8..12]
}

// Whether this is `before` with the numbers that the changes set, and with their bytes counted.
pub spec fn is_rewritten(
  spliced: Spliced,
  before: Spliced,
  message: Message,
  changes: [Change],
) -> Bool {
  spliced.bytes == with_numbers(before.bytes, message.body.order, new_numbers(message, changes))
    and spliced.handled_bytes
      == before.handled_bytes + header_changes.rewritten_bytes(message, changes)
    and spliced.stretches == before.stretches
    and spliced.signature == before.signature
}

pub proof fn are_kept(message: Message, changes: [Change]) {
  require sets_no_number(changes)

  spec numbers = numbers_in(message.bytes, message.body.order)
  claim header_changes.are_fair_numbers(changes) and new_numbers(message, changes) == numbers
  claim with_numbers(message.bytes, message.body.order, numbers) == message.bytes

  decreases changes.size

  if changes.size > 0 { are_kept(message, changes[..changes.size - 1]) }
}

proof fn fair_start(changes: [Change], count: Int) {
  require 0 <= count <= changes.size, header_changes.are_fair_numbers(changes)
  claim header_changes.are_fair_numbers(changes[..count])
  decreases changes.size

  if count < changes.size { fair_start(changes[..changes.size - 1], count) }
}

proof fn numbers_agree(message: Message, changes: [Change]) {
  spec (before, after) =
    (numbers_in(message.bytes, message.body.order), new_numbers(message, changes))
  claim 0 <= after.serial < 1 << 32
  claim header_changes.sets_kind(changes) or after.kind == before.kind
  claim header_changes.sets_flags(changes) or after.flags == before.flags
  claim header_changes.sets_serial(changes) or after.serial == before.serial
  claim if header_changes.are_fair_numbers(changes) {
    every change in changes { header_changes.agrees_with(change, after) }
  }

  decreases changes.size

  if changes.size > 0 { numbers_agree(message, changes[..changes.size - 1]) }
}

proof fn numbers_read_back(bytes: [u8], order: Order, numbers: header_changes.Numbers) {
  require 12 <= bytes.size, 0 <= numbers.serial < 1 << 32
  claim numbers_in(with_numbers(bytes, order, numbers), order) == numbers
}

// Setting the numbers after a message is encoded is the same as setting them before.
pub proof fn commute(head: Header, all: [Piece], body: [Piece], numbers: header_changes.Numbers) {
  require 12 <= head.bytes.size
  claim with_numbers(
    header_changes.message_encoding(head.bytes, head.order, all, body),
    head.order,
    numbers,
  )
    == header_changes.message_encoding(
      with_numbers(head.bytes, head.order, numbers),
      head.order,
      all,
      body,
    )
}
