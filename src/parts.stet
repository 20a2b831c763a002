// Describes what to splice, and joins it.

import ./signature as signatures
import ./values { Values }
import ./wire { Order, Problem, max_message_size, max_signature_size }
import ./writer { Writer }

// Something to put in a message.
pub type Part = | values(Values)

// A message that has been spliced, and the work that it took.
pub data Spliced {
  bytes: List<u8>,
  signature: List<u8>,  // The types of the values that were joined.
  // How many bytes were written individually: new padding, lengths and values. All the others were
  // copied, in this many stretches.
  handled_bytes: Size,
  stretches: Size,
}

pub fn join(parts: [Part], take onto: List<u8>, order: Order) -> Spliced fails Problem {
  claim if succeeds { result.bytes.size <= max_message_size }

  signature = signature_of(parts)
  start = onto.size
  var writer = Writer { bytes: onto, order }
  add_parts(edit writer, parts)
  finish(writer, start, signature)
}

// The writer held `start` bytes to begin with, which aren't counted.
pub fn finish(take writer: Writer, start: Size, take signature: List<u8>) -> Spliced fails Problem {
  if writer.bytes.size > max_message_size { fail :message_too_long }
  handled_bytes = writer.bytes.size - start - writer.copied_bytes
  Spliced { handled_bytes, stretches: writer.stretches, bytes: writer.bytes, signature }
}

pub fn signature_of(parts: [Part]) -> List<u8> fails Problem {
  var signature = List<u8>()
  for part in parts {
    match part {
      :values(values) => {
        repeats = values.layout.repeats
        if repeats > max_signature_size { fail :bad_signature }
        for _ in 0..repeats { signature.extend(values.signature) }
      }
    }
  }

  if not signatures.is_valid(signature) { fail :bad_signature }
  signature
}

pub fn add_parts(edit writer: Writer, parts: [Part]) fails Problem {
  for part in parts {
    match part {
      :values(values) => writer.add_values(values)
    }

    // Stopping now keeps many copies of a large value from filling the memory.
    if writer.bytes.size > max_message_size { fail :message_too_long }
  }
}
