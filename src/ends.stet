// Remembers where the element types in a signature end. Finding that takes a pass over the type,
// which may have 254 codes, and an empty array of it takes a stranger only four bytes to send.

import ./signature as signatures { short_size }
import ./grammar { end_of_type, has_type, is_type }
import ./wire { max_signature_size }

// The size of the type that starts at some code, or 0 if it isn't recorded. If these were bare
// bytes, a slice of a message that came from their holder would count as borrowing them.
type Entry { size: u8 = 0 }

pub type Ends {
  signature: ProofOnly<List<u8>>,
  // Where the element type that was last asked about starts and ends. Most loops only have one.
  latest_start: Size,
  latest_end: Size,
  entries: [Entry; max_signature_size]? = none,  // One for each code, once a long type is met.
}
  claim @signature.size <= max_signature_size
  claim @signature.get(@latest_start - 1) != 'a' or has_type(@signature, @latest_start, @latest_end)
  claim if @entries is some(entries) {
    every at in 0..entries.size {
      entries[at].size == 0 or has_type(@signature, at, at + entries[at].size)
    }
  }

// Whether the codes are in the signature, after this many others.
pub spec fn Ends.covers(self, codes: [u8], offset: Int) -> Bool {
  0 <= offset
    and offset + codes.size <= @signature.size
    and @signature[offset..offset + codes.size] == codes
}

// If the signature is one type and that's an array, its element type is all of the rest.
pub inline fn Ends.new(signature: [u8], is_one_type: Bool) -> Ends {
  proved require signature.size <= max_signature_size and (not is_one_type or is_type(signature))
  claim result.covers(signature, 0)

  Ends {
    signature: proof_only(signature),
    latest_start: Int(is_one_type),
    latest_end: signature.size,
  }
}

// Returns where the element type ends that starts at `start` in the codes, after an `a`.
pub inline fn Ends.element_end(edit self, codes: [u8], offset: Size, start: Size) -> Size {
  proved require @covers(codes, offset) and 0 < start < codes.size and codes[start - 1] == 'a'
  proved require has_type(codes, start, end_of_type(codes, start))
  claim result == end_of_type(codes, start) and @signature == old @signature

  proof same_type(@signature, codes, offset, start)
  if offset + start == @latest_start { return @latest_end - offset }

  is_short = codes.size - start <= short_size
  end = if is_short { signatures.type_end(codes, start) } else { @look_up(codes, offset, start) }
  (@latest_start, @latest_end) = (offset + start, offset + end)
  end
}

// The same, by way of the entries.
fn Ends.look_up(edit self, codes: [u8], offset: Size, start: Size) -> Size {
  proved require @covers(codes, offset) and start < codes.size
  proved require has_type(codes, start, end_of_type(codes, start))
  claim result == end_of_type(codes, start) and @signature == old @signature

  proof same_type(@signature, codes, offset, start)
  at = offset + start
  if @entries is some(entries) and entries[at].size > 0 { return start + entries[at].size }

  end = signatures.type_end(codes, start)
  if @entries is none and end - start > short_size { @entries = [Entry {}; max_signature_size] }
  if edit @entries is some(entries) { entries[at].size = u8(end - start) }
  end
}

// A type is the same size in some codes as in the signature that they're in.
proof fn same_type(signature: [u8], codes: [u8], offset: Int, start: Int) {
  require 0 <= offset, offset + codes.size <= signature.size
  require signature[offset..offset + codes.size] == codes
  require 0 <= start < codes.size, has_type(codes, start, end_of_type(codes, start))

  spec end = offset + end_of_type(codes, start)
  claim has_type(signature, offset + start, end)
  claim every other: Int {
    if has_type(signature, offset + start, other) { other == end }
  }

  grammar.levels_of_slice(signature, offset, offset + codes.size)
}
