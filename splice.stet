// Moves values between D-Bus messages, in which every value is aligned from the start of the
// message.

pub module

// No input may crash the broker or hang it.
must only panic explicitly
must terminate
must be proved

import ./src/changes
import ./src/definitions/format
import ./src/definitions/joined
import ./src/edits
import ./src/header
import ./src/message
import ./src/parts as joining
import ./src/paths
import ./src/values
import ./src/wire

pub type Change = changes.Change
pub type Edit = edits.Edit
pub type Edited = joining.Edited
pub type Fault = wire.Fault
pub type Field = header.Field
pub type Items = values.Items
pub type Message = message.Message
pub type Order = wire.Order
pub type Part = joining.Part
pub type Problem = wire.Problem
pub type Spliced = joining.Spliced
pub type Step = paths.Step
pub type Values = values.Values

// Encodes the parts one after another, after `onto`, which is the start of their new message. To
// reuse a buffer, clear it and pass it as `onto`.
pub fn join(parts: [Part], take onto: List<u8> = [], order: Order = :little) -> Spliced
    fails Problem {
  // The result is what encoding the values afresh would give, so its padding is zero and its
  // lengths are correct.
  claim if succeeds { joined.is_fresh_encoding(result, parts, onto, order) }

  // Values that are moved by a multiple of their largest alignment are copied whole.
  claim if succeeds { joined.copies_whole(result, parts, onto.size, order) }

  // Descriptors from two parts can't be mistaken for each other, and none wraps around.
  claim if succeeds { joined.holders_in(parts) <= 1 }
  claim if succeeds { format.files_needed(joined.pieces_of(parts)) <= 1 << 32 }

  joining.join(parts, onto, order)
}
