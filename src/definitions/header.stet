// What the claims mean by a true index of a header's fields.

part of header

// Whether the fields up to `end` are well formed, and those with known codes are where this says.
// So none of those is repeated.
pub spec fn is_index(padding_at: [u32; 10], bytes: [u8], order: Order, end: Int) -> Bool {
  are_fields(bytes, order, fields_at, end)
    and padding_at[0] == 0
    and (every code in 1..10 {
      padding_at[code] == 0
        or (fields_at <= padding_at[code] < end
          and are_fields(bytes, order, fields_at, padding_at[code])
          and code_at(bytes, padding_at[code]) == code)
    })
    and (every at in fields_at..end {
      if are_fields(bytes, order, fields_at, at) and code_at(bytes, at) <= 9 {
        padding_at[code_at(bytes, at)] == at
      }
    })
}

pub spec fn Index.is_true(self, bytes: [u8], order: Order) -> Bool {
  fields_at <= @end <= min(bytes.size, fields_at + max_array_size)
    and @end == fields_at + reading.uint32_at(bytes, order, fields_length_at)
    and is_index(@padding_at, bytes, order, @end)
    and (@may_hold_descriptors or are_clear(bytes, order, @end))
}

// Whether the fields up to `end` whose codes are unknown hold no descriptor.
spec fn are_clear(bytes: [u8], order: Order, end: Int) -> Bool {
  every at in fields_at..end {
    if are_fields(bytes, order, fields_at, at) and code_at(bytes, at) > last_known_code {
      Clear { at: aligned(at, 8) + 1 }.over_variant(bytes, order) is not none
    }
  }
}

// The codes in the signature field, or none if that runs past the bytes.
pub spec fn Index.signature_in(self, bytes: [u8]) -> [u8]? {
  if @padding_at[8] == 0 { return bytes[..0] }
  at = aligned(@padding_at[8], 8) + 5
  if at <= bytes.size and at + bytes[at - 1] <= bytes.size {
    bytes[at..at + bytes[at - 1]]
  } else {
    none
  }
}
