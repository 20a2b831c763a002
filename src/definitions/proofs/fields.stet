part of fields

pub proof fn fields_join(bytes: [u8], order: Order, at: Int, middle: Int, end: Int) {
  require are_fields(bytes, order, at, middle), middle <= end
  claim are_fields(bytes, order, at, end) == are_fields(bytes, order, middle, end)
  decreases bytes.size - at

  if at != middle and next_field(bytes, order, at) is some(next) {
    fields_join(bytes, order, next, middle, end)
  }
}

// The field after `at` is the next one that's reached from `start`.
pub proof fn one_more(bytes: [u8], order: Order, start: Int, at: Int) {
  require are_fields(bytes, order, start, at)
  claim if next_field(bytes, order, at) is some(next) {
    are_fields(bytes, order, start, next)
      and every p in at + 1..next { not are_fields(bytes, order, start, p) }
  }
}

// One step through well-formed fields.
pub proof fn step(bytes: [u8], order: Order, start: Int, at: Int, end: Int) {
  require are_fields(bytes, order, start, at), are_fields(bytes, order, start, end), at < end
  claim next_field(bytes, order, at) is some(next)
    and next <= end
    and next_field(bytes, order, aligned(at, 8)) == next
    and are_fields(bytes, order, start, next)
    and (next == end or aligned(next, 8) < end)
    and every p in at + 1..next { not are_fields(bytes, order, start, p) }

  fields_join(bytes, order, start, at, end)
  one_more(bytes, order, start, at)
}

// A field with one of the codes 1 to 9 is four fixed bytes, and then a basic value.
pub proof fn known_field(bytes: [u8], order: Order, at: Int) {
  spec (start, code) = (aligned(at, 8), code_at(bytes, at))

  require 0 <= at, 1 <= code <= 9, start + 4 <= bytes.size

  spec has_tag =
    bytes[start + 1] == 1 and bytes[start + 2] == required_type(code) and bytes[start + 3] == 0
  claim next_field(bytes, order, at)
    == if has_tag and are_zeros(bytes, at, start) {
      basic_end(bytes, order, start + 4, required_type(code))
    } else {
      none
    }
}
