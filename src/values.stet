// Encoded values that have been checked, and are ready to be moved.

import ./signature as signatures
import ./walk { Layout }
import ./wire { Order, Problem, max_message_size }

// A series of well-formed values, which is borrowed from the message that they're in.
pub type Values {
  internal readonly message: [u8],
  pub readonly signature: [u8],
  pub readonly order: Order,
  internal readonly layout: Layout,
}

// Checks the values that fill `message` from `start` to its end. Their alignment is counted from
// the start of `message`, and nothing before `start` is read.
pub fn Values.parse(
  signature: [u8],
  message: [u8],
  start: Size = 0,
  order: Order = :little,
) -> Values fails Problem {
  if message.size > max_message_size { fail :message_too_long }
  if start > message.size { fail :overrun(start) }
  if not signatures.is_valid(signature) { fail :bad_signature }
  layout = walk.sequence(message, start, signature, order)
  if layout.end < message.size { fail :trailing_bytes(layout.end) }
  Values { message, signature, order, layout }
}

// Where the first value starts in its message, after any padding.
pub fn Values.start(self) -> Size { @layout.start }

// The values as they're encoded in their message.
pub fn Values.bytes(self) -> [u8] { @message[@layout.start..@layout.end] }

// The largest alignment of any of the values, including those inside containers and variants. If
// they're moved by a multiple of this, they're copied whole.
pub fn Values.largest_alignment(self) -> Int { @layout.alignment }
