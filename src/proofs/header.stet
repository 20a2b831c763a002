part of header

proof fn tag_table(code: u8) {
  require code < 16
  claim tags[code]
    == if 1 <= code <= 9 { Int(code) + 256 + 65_536 * Int(required_type(code)) } else { 1 }
  claim if 1 <= code <= 9 { field_types[code - 1] == required_type(code) }
}

proof fn tag_bytes(bytes: [u8], at: Int) {
  require 0 <= at, at + 4 <= bytes.size

  spec tag = bytes.load_le32(at)
  claim if tag == tags[tag & 15] {
    1 <= bytes[at] <= 9
      and tag & 15 == bytes[at]
      and u8.wrap(tag >> 16) == required_type(bytes[at])
      and bytes[at + 1] == 1
      and bytes[at + 2] == required_type(bytes[at])
      and bytes[at + 3] == 0
  }

  tag_table(u8(tag & 15))
}

// The index stays true when the next field is added to it.
proof fn index_grows(before: [u32; 10], after: [u32; 10], bytes: [u8], order: Order, at: Int) {
  spec code = code_at(bytes, at)
  claim if is_index(before, bytes, order, at)
      and next_field(bytes, order, at) is some(next)
      and (code > last_known_code or (before[code] == 0 and after[code] == at))
      and (every other in 0..10 { other == code or after[other] == before[other] }) {
    is_index(after, bytes, order, next)
  }

  if is_index(before, bytes, order, at) { fields.one_more(bytes, order, fields_at, at) }
}

// What the walk finds of a field, in a header that's the start of the message.
proof fn walked_field(bytes: [u8], message: [u8], order: Order, at: Int, layout: Layout) {
  require bytes.is_prefix_of(message), 0 <= at, walk.is_sequence(layout, bytes, at, "(yv)", order)

  spec start = aligned(at, 8)
  claim layout.start == start
    and start + 4 <= layout.end <= bytes.size
    and reading.are_zeros(message, at, start)
  claim reading.read_variant(message, order, start + 1)?.end == Int(layout.end)
  claim if types.is_leaf_code(message[start + 2]) { message[start + 1] == 1 }

  first = Seams { at: start }
  seams.step(first, bytes, order, "(yv)", 0, 4)
  seams.step(first.padded(8), bytes, order, "(yv)", 1, 4)
  prove first.over_basic(bytes, order, '(') == first.padded(8)
  prove start < bytes.size
  value = first.padded(8).skip(1)
  prove first.padded(8).over_basic(bytes, order, 'y') == value
  seams.step(value, bytes, order, "(yv)", 2, 4)
  if value.over_variant(bytes, order) is some(last) {
    seams.step(last, bytes, order, "(yv)", 3, 4)
    prove last.at == layout.end
  }

  seams.variant_agrees(value, bytes, order)
  reading.variant_in_prefix(bytes, message, order, start + 1)
  codes = message[start + 2..start + 2 + message[start + 1]]
  prove types.is_type(codes) and types.level(codes, 1) == types.opening(codes[0])
}

proof fn field_is_types() {
  claim types.are_types("(yv)")

  prove types.level("(yv)", 1) == 1 and types.level("(yv)", 2) == 1 and types.level("(yv)", 3) == 1
}

// A variant is a series of one value.
proof fn variant_as_values(bytes: [u8], order: Order, at: Int) {
  require 0 <= at <= bytes.size
  claim types.has_type("v", 0, 1) and types.end_of_type("v", 0) == 1
  claim reading.read_values(bytes, order, at, "v".bytes[0..1])?.end
    == reading.read_variant(bytes, order, at)?.end

  types.leaf_is_type("v", 0)
}
