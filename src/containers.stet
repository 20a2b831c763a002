// Steps into a container that has already been checked, without reading what it holds.

import ./type_reader { Form }
import ./wire { Order, alignment_of, max_message_size, round_up }
import ./definitions/format { alignment_for }
import ./definitions/grammar { is_type }
import ./definitions/reading { read_values, signature_end }

pub data Contents {
  form: Form,
  codes: [u8],
  at: Size,       // Where the first value's padding starts. An array's first element has none.
  end: Size = 0,  // Where an array's elements end. Other values end when their types do.
}

// What the value of the type `outer` holds that starts at `start`, or none if it's a basic value.
pub inline fn contents_of(bytes: [u8], start: Size, outer: [u8], order: Order) -> Contents? {
  proved require start <= bytes.size <= max_message_size and is_type(outer)
  proved require start % alignment_for(outer[0]) == 0
  proved require read_values(bytes, order, start, outer) is not none

  match outer[0] {
    '(' | '{' => Contents { form: :series, codes: outer[1..outer.size - 1], at: start }
    'a' => {
      at = round_up(start + 4, alignment_of(outer[1]))
      Contents { form: :elements, codes: outer[1..], at, end: at + order.load32(bytes, start) }
    }
    'v' => in_variant(bytes, start)
    else => none
  }
}

// A variant is a length, that many codes and a NUL, and then a value of that type.
pub inline fn in_variant(bytes: [u8], at: Size) -> Contents {
  proved require signature_end(bytes, at) is not none

  nul_at = at + 1 + Int(bytes[at])
  Contents { form: :single, codes: bytes[at + 1..nul_at], at: nul_at + 1 }
}

// Most variants hold a basic value. If this one does, this returns the value's code and where its
// padding starts, which a processor can work out before it has read the length.
pub inline fn basic_in_variant(bytes: [u8], at: Size) -> (u8, Size)? {
  proved require signature_end(bytes, at) is not none

  code = bytes[at + 1]
  if bytes[at] == 1 and code != 'v' { (code, at + 3) } else { none }
}
