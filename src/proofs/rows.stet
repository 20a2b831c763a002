part of rows

// Where the first `count` members end, in a row that starts at `at`.
spec fn members_end(bytes: [u8], order: Order, at: Int, element: [u8], count: Int) -> Int? {
  require 0 <= at, 0 <= count < element.size
  claim if result is some(end) { at <= end }
  decreases count

  if count == 0 { return at }
  basic_end(bytes, order, try members_end(bytes, order, at, element, count - 1), element[count])
}

// Reading goes on after the first `count` members.
proof fn members_read(bytes: [u8], order: Order, start: Int, element: [u8], count: Int) {
  require is_flat(element), 0 <= count <= element.size - 2
  require 0 <= start, are_zeros(bytes, start, aligned(start, 8))
  claim if members_end(bytes, order, aligned(start, 8), element, count) is some(at) {
    at <= bytes.size
      and read_values(bytes, order, start, element)?.end
        == read_values(bytes, order, at, element[count + 1..])?.end
  }

  decreases count

  if count > 0 { members_read(bytes, order, start, element, count - 1) }
}

proof fn row_reads(bytes: [u8], order: Order, start: Int, element: [u8]) {
  require is_flat(element), 0 <= start, are_zeros(bytes, start, aligned(start, 8))
  claim if members_end(bytes, order, aligned(start, 8), element, element.size - 2) is some(end) {
    read_values(bytes, order, start, element)?.end == end
  }

  members_read(bytes, order, start, element, element.size - 2)
}

// Whether the `size` bytes at `at` have none of the mask's bits.
spec fn is_clear(bytes: [u8], at: Int, mask: [u8], size: Int) -> Bool {
  0 <= at
    and at + size <= bytes.size
    and size <= mask.size
    and every i in 0..size { bytes[at + i] & mask[i] == 0 }
}

// Whether any row that has none of the mask's bits starts with `count` well-formed members.
spec fn is_mask(
  bytes: [u8],
  order: Order,
  element: [u8],
  count: Int,
  mask: [u8],
  size: Int,
) -> Bool {
  opaque
  0 <= count < element.size and every at in 0..bytes.size {
    if at % 8 == 0 and is_clear(bytes, at, mask, size) {
      members_end(bytes, order, at, element, count) == at + size
    }
  }
}

proof fn mask_grows(
  bytes: [u8],
  order: Order,
  element: [u8],
  count: Int,
  mask: [u8],
  size: Int,
  grown: [u8],
) {
  require is_flat(element), 0 <= count < element.size - 2, 0 <= size

  spec code = element[count + 1]
  spec start = aligned(size, format.alignment_for(code))
  spec end = start + format.alignment_for(code)

  require code is not 's' | 'o', end <= grown.size, grown.size == mask.size
  require is_mask(bytes, order, element, count, mask, size)
  require every i in 0..size { grown[i] == mask[i] }
  require every i in size..start { grown[i] == 0xff }
  require if code == 'b' { reading.uint32_at(grown, order, start) == 0xffff_fffe }

  claim is_mask(bytes, order, element, count + 1, grown, end)

  prove every at in 0..bytes.size {
    if at % 8 == 0 and is_clear(bytes, at, grown, end) {
      members_end(bytes, order, at, element, count + 1) == at + end
    }
  } by {
    member_is_clear(bytes, order, at, size, code, grown)
  }
}

proof fn member_is_clear(bytes: [u8], order: Order, at: Int, size: Int, code: u8, mask: [u8]) {
  spec start = aligned(size, format.alignment_for(code))
  spec end = start + format.alignment_for(code)

  require at % 8 == 0, 0 <= size, is_clear(bytes, at, mask, end)
  require is_leaf_code(code), code is not 's' | 'o' | 'g' | 'v'
  require every i in size..start { mask[i] == 0xff }
  require if code == 'b' { reading.uint32_at(mask, order, start) == 0xffff_fffe }

  claim basic_end(bytes, order, at + size, code) == at + end

  prove aligned(at + size, format.alignment_for(code)) == at + start
  prove are_zeros(bytes, at + size, at + start)
}

// A row's padding can be passed over along with the row before it.
proof fn rows_after_padding(bytes: [u8], order: Order, element: [u8], at: Int) {
  require is_flat(element), are_zeros(bytes, at, aligned(at, 8)), aligned(at, 8) < bytes.size
  claim if are_rows(bytes, order, aligned(at, 8), element) { are_rows(bytes, order, at, element) }
}

proof fn masked_row(bytes: [u8], order: Order, element: [u8], mask: [u8], size: Int, at: Int) {
  require is_flat(element), is_mask(bytes, order, element, element.size - 2, mask, size)

  spec stride = aligned(size, 8)

  require 0 < size, at % 8 == 0, at + stride < bytes.size, is_clear(bytes, at, mask, stride)
  require every i in size..mask.size { mask[i] == 0xff }

  claim if are_rows(bytes, order, at + stride, element) { are_rows(bytes, order, at, element) }

  row_reads(bytes, order, at, element)
  rows_after_padding(bytes, order, element, at + size)
}

proof fn masked_rows(
  bytes: [u8],
  order: Order,
  element: [u8],
  mask: [u8],
  size: Int,
  stride: Int,
  start: Int,
  count: Int,
) {
  require is_flat(element), is_mask(bytes, order, element, element.size - 2, mask, size)
  require 0 < size <= max_fixed_size, stride == aligned(size, 8), stride <= mask.size
  require 0 <= start, start % 8 == 0, 0 <= count, start + count * stride < bytes.size
  require every i in size..mask.size { mask[i] == 0xff }
  claim if (every i in 0..count * stride { bytes[start + i] & mask[i % stride] == 0 })
      and are_rows(bytes, order, start + count * stride, element) {
    are_rows(bytes, order, start, element)
  }

  decreases count

  if count > 0 and every i in 0..count * stride { bytes[start + i] & mask[i % stride] == 0 } {
    before = (count - 1) * stride

    masked_row(bytes, order, element, mask, size, start + before)
    masked_rows(bytes, order, element, mask, size, stride, start, count - 1)
  }
}

proof fn masked_word(bytes: [u8], at: Int, mask: [u8], column: Int) {
  require 0 <= at, at + 8 <= bytes.size, 0 <= column, column + 8 <= mask.size
  claim if bytes.load_le64(at) & mask.load_le64(column) == 0 {
    every i in 0..8 { bytes[at + i] & mask[column + i] == 0 }
  }
}

proof fn next_column(word: Int, stride: Int) {
  require 0 <= word, 0 < stride <= max_fixed_size, stride % 8 == 0

  spec column = 8 * word % stride
  claim every i in 8 * word..8 * word + 8 { i % stride == column + i - 8 * word }
  claim 8 * (word + 1) % stride == if column + 8 == stride { 0 } else { column + 8 }
}

// Whether the bytes from `at` on are all well-formed elements of this type.
pub spec fn are_rows(bytes: [u8], order: Order, at: Int, element: [u8]) -> Bool {
  0 <= at <= bytes.size and read_until(bytes, order, at, bytes.size, element) is not none
}

pub spec fn is_flat(element: [u8]) -> Bool {
  element.size > 2
    and opening(element[0]) > 0
    and opening(element[element.size - 1]) < 0
    and every i in 1..element.size - 1 {
      is_leaf_code(element[i]) and element[i] is not 'h' | 'g' | 'v'
    }
}
