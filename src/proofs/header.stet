part of header

proof fn tag_bytes(bytes: [u8], at: Int) {
  require 0 <= at, at + 4 <= bytes.size

  spec tag = bytes.load_le32(at)
  claim if tag == tags[tag & 15] {
    1 <= bytes[at] <= 9
      and tag & 15 == bytes[at]
      and u8.wrap(tag >> 16) == required_type(bytes[at])
      and bytes[at + 1] == 1
      and bytes[at + 2] == required_type(bytes[at])
      and bytes[at + 3] == 0
  }
}

// The index stays true when the next field is added to it.
proof fn index_grows(before: [u32; 10], after: [u32; 10], bytes: [u8], order: Order, at: Int) {
  spec code = code_at(bytes, at)
  claim if is_index(before, bytes, order, at)
      and next_field(bytes, order, at) is some(next)
      and (code > last_known_code or (before[code] == 0 and after[code] == at))
      and (every other in 0..10 { other == code or after[other] == before[other] }) {
    is_index(after, bytes, order, next)
  }

  claim if is_index(before, bytes, order, at)
      and are_clear(bytes, order, at)
      and next_field(bytes, order, at) is some(next)
      and (code <= last_known_code
        or Clear { at: aligned(at, 8) + 1 }.over_variant(bytes, order) is not none) {
    are_clear(bytes, order, next)
  }

  if is_index(before, bytes, order, at) { fields.one_more(bytes, order, fields_at, at) }
}

// What the walk finds of a field, in a header that's the start of the message.
proof fn walked_field(bytes: [u8], message: [u8], order: Order, at: Int, layout: Layout) {
  require bytes.is_prefix_of(message), 0 <= at, walk.is_sequence(layout, bytes, at, "(yv)", order)

  spec start = aligned(at, 8)
  claim layout.start == start
    and start + 4 <= layout.end <= bytes.size
    and reading.are_zeros(message, at, start)
  claim reading.read_variant(message, order, start + 1)?.end == Int(layout.end)
  claim if grammar.is_leaf_code(message[start + 2]) { message[start + 1] == 1 }
  claim layout.ceiling.may_hold_descriptors
    or Clear { at: start + 1 }.over_variant(message, order) is not none

  first = Seams { at: start }
  seams.step(first, bytes, order, "(yv)", 0, 4)
  seams.step(first.padded(8), bytes, order, "(yv)", 1, 4)
  prove first.over_basic(bytes, order, '(') == first.padded(8)
  value = first.padded(8).skip(1)
  prove first.padded(8).over_basic(bytes, order, 'y') == value
  seams.step(value, bytes, order, "(yv)", 2, 4)
  if value.over_variant(bytes, order) is some(last) { prove last.at == layout.end }

  seams.variant_agrees(value, bytes, order)
  reading.variant_in_prefix(bytes, message, order, start + 1)
  clear.step(start, bytes, order, "(yv)", 0, 4)
  clear.step(start, bytes, order, "(yv)", 1, 4)
  clear.step(start + 1, bytes, order, "(yv)", 2, 4)
  codes = message[start + 2..start + 2 + message[start + 1]]
  prove grammar.is_type(codes) and grammar.level(codes, 1) == grammar.opening(codes[0])
}

proof fn field_is_types() { claim grammar.are_types("(yv)") }

pub proof fn all_indexed(index: Index, bytes: [u8], order: Order) {
  require index.is_true(bytes, order)
  claim every code: u8 {
    if 1 <= code <= 7 {
      (fields.value_of(bytes, order, code) is none) == (index.padding_at[code] == 0)
    }
  } by {
    indexed_value(index, bytes, order, code)
  }
}

// What the index says of a known field that's there.
pub proof fn indexed_field(index: Index, bytes: [u8], order: Order, code: u8) {
  require index.is_true(bytes, order), code <= last_known_code

  spec (at, start) = (Int(index.padding_at[code]), aligned(index.padding_at[code], 8))
  claim if at != 0 {
    code > 0
      and code_at(bytes, start) == code
      and next_field(bytes, order, start) is some(end)
      and end <= index.end
      and reading.basic_end(bytes, order, start + 4, required_type(code)) == end
  }

  if at != 0 { fields.step(bytes, order, fields_at, at, index.end) }
}

// The value that it leads to is the field's.
pub proof fn indexed_value(index: Index, bytes: [u8], order: Order, code: u8) {
  require index.is_true(bytes, order), 1 <= code <= last_known_code

  spec (at, start) = (Int(index.padding_at[code]), aligned(index.padding_at[code], 8) + 4)
  spec value = fields.value_of(bytes, order, code)
  claim (value is none) == (at == 0)
  claim if value is some(pieces) and required_type(code) == 'u' {
    start + 4 <= bytes.size and fields.number_in(pieces) == reading.uint32_at(bytes, order, start)
  }

  claim if value is some(pieces) and required_type(code) is 's' | 'o' {
    start + 4 <= bytes.size
      and start + 4 + reading.uint32_at(bytes, order, start) < bytes.size
      and fields.text_in(pieces)
        == bytes[start + 4..start + 4 + reading.uint32_at(bytes, order, start)]
  }

  indexed_field(index, bytes, order, code)
  prove fields.find(bytes, order, code, index.end) == if at == 0 { none } else { at }
}
