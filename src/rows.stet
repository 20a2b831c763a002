// Checks arrays of structs or dict entries whose members are all numbers, booleans, strings or
// paths. Every row takes the same branches, so here they're predictable, and cheaper than a table.

part proofs/rows

import ./quick { shapes }
import ./scan
import ./wire { Order, round_up }
import ./definitions/format { aligned }
import ./definitions/grammar { is_leaf_code, opening }
import ./definitions/reading { are_zeros, basic_end, read_until, read_values }

// Passes over rows of this type, and returns where the next one's padding starts. It stops at
// the end of the bytes, or at a row that it isn't sure of.
pub simd fn pass(bytes: [u8], start: Size, element: [u8], order: Order) -> Size {
  require start <= bytes.size, element.size > 2
  proved require is_flat(element)
  claim start <= result <= bytes.size
  claim if are_rows(bytes, order, result, element) { are_rows(bytes, order, start, element) }

  if not quick.has_room(bytes, start) { return start }
  var at = start
  while at < bytes.size {
    // The rows so far are well formed, so all of them are if the rest are.
    invariant if are_rows(bytes, order, at, element) { are_rows(bytes, order, start, element) }

    at = row(bytes, at, element, order) else break
  }

  at
}

// Whether `pass` can check rows of this type, which is a struct or a dict entry.
pub inline fn are_flat(element: [u8]) -> Bool {
  require element.size > 2
  claim if result and opening(element[0]) > 0 and opening(element[element.size - 1]) < 0 {
    is_flat(element)
  }

  members(element).all(code => shapes[code].size > 0 or code == 'o')
}

inline fn members(element: [u8]) -> [u8] { element[1..element.size - 1] }

inline fn row(bytes: [u8], start: Size, element: [u8], order: Order) -> Size? {
  require scan.window <= bytes.size, 8 <= start <= bytes.size, element.size > 2
  proved require is_flat(element)
  claim if result is some(end) { start < end <= bytes.size }
  claim if result is some(end) { read_values(bytes, order, start, element)?.end == end }

  var at = (start + 7) & ~7
  if at > bytes.size or scan.stray_bits(bytes, start, at) != 0 { return none }
  for done, code in members(element) {
    invariant members_end(bytes, order, aligned(start, 8), element, done) == at

    proof quick.shape_of(code)
    if code is 's' | 'o' {
      at = try quick.text(bytes, at, code == 'o', order)
      continue
    }

    number_at = at + (-at & shapes[code].slack)
    end = number_at + shapes[code].size
    if end > bytes.size or scan.stray_bits(bytes, at, number_at) != 0 { return none }
    if code == 'b' and order.load32(bytes, number_at) > 1 { return none }
    prove number_at == aligned(at, format.alignment_for(code))
    at = end
  }

  proof row_reads(bytes, order, start, element)
  at
}

const max_fixed_size = 64

// If the members make a row of a fixed size, passes over all but the last row, and returns where
// that starts. Otherwise, or if one is malformed, this returns `start`, a multiple of 8.
pub simd fn pass_fixed(bytes: [u8], start: Size, element: [u8], order: Order) -> Size {
  require start < bytes.size, element.size > 2
  proved require is_flat(element) and start % 8 == 0
  claim start <= result < bytes.size
  claim if are_rows(bytes, order, result, element) { are_rows(bytes, order, start, element) }

  // The bits of a row that have to be zero: its padding, and all but one bit of each boolean.
  var zeros = [u8(0xff); max_fixed_size + 8], size: Size = 0
  for done, code in members(element) {
    invariant done <= size <= max_fixed_size and every i in size..zeros.size { zeros[i] == 0xff }
    invariant is_mask(bytes, order, element, done, zeros, size)

    spec (old_zeros, old_size) = (zeros, size)
    at = size + (-size & shapes[code].slack)
    size = at + shapes[code].size
    if code is 's' | 'o' or size > max_fixed_size { return start }
    zeros[at..size].fill(0)
    if code == 'b' { order.store32(edit zeros, at, shapes[code].forbidden_bits) }
    proof mask_grows(bytes, order, element, done, old_zeros, old_size, zeros)
  }

  stride = round_up(max(size, 1), 8)
  rows = bytes[start..start + (bytes.size - 1 - start) / stride * stride]
  proof masked_rows(
    bytes,
    order,
    element,
    zeros,
    size,
    stride,
    start,
    (bytes.size - 1 - start) / stride,
  )
  if zeros[..stride].all(byte => byte == 0) { return start + rows.size }
  var faults: u64 = 0, column: Size = 0
  for word in 0..rows.size / 8 {
    invariant column == 8 * word % stride and column % 8 == 0 and column < stride
    invariant if faults == 0 {
      every i in 0..8 * word { bytes[start + i] & zeros[i % stride] == 0 }
    }

    proof masked_word(rows, 8 * word, zeros, column)
    proof next_column(word, stride)
    faults |= rows.load_le64(8 * word) & zeros.load_le64(column)
    column = if column + 8 == stride { 0 } else { column + 8 }
  }

  if faults == 0 { start + rows.size } else { start }
}
