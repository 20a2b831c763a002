// Checks arrays of structs or dict entries whose members are all numbers, booleans, strings or
// paths. Every row takes the same branches, so here they're predictable, and cheaper than a table.

import ./quick { shapes }
import ./scan
import ./wire { Order, round_up }

// Passes over rows with these members, and returns where the next one's padding starts. It stops at
// the end of the bytes, or at a row that it isn't sure of.
pub simd fn pass(bytes: [u8], start: Size, members: [u8], order: Order) -> Size {
  require start <= bytes.size
  claim start <= result <= bytes.size

  if not quick.has_room(bytes, start) { return start }
  var at = start
  while at < bytes.size { at = row(bytes, at, members, order) else break }
  at
}

// Whether `pass` can check rows with these members.
pub inline fn are_flat(members: [u8]) -> Bool {
  members.all(code => shapes[code].size > 0 or code == 'o')
}

inline fn row(bytes: [u8], start: Size, members: [u8], order: Order) -> Size? {
  require scan.window <= bytes.size, 8 <= start <= bytes.size
  claim if result is some(end) { start <= end <= bytes.size }

  var at = (start + 7) & ~7
  if at > bytes.size or scan.stray_bits(bytes, start, at) != 0 { return none }
  for code in members {
    if code is 's' | 'o' {
      at = try quick.text(bytes, at, code == 'o', order)
      continue
    }

    number_at = at + (-at & shapes[code].slack)
    end = number_at + shapes[code].size
    if end > bytes.size or scan.stray_bits(bytes, at, number_at) != 0 { return none }
    if code == 'b' and order.load32(bytes, number_at) > 1 { return none }
    at = end
  }

  at
}

const max_fixed_size = 64

// If the members make a row of a fixed size, passes over all but the last row, and returns where
// that starts. Otherwise, or if one is malformed, this returns `start`, a multiple of 8.
pub simd fn pass_fixed(bytes: [u8], start: Size, members: [u8], order: Order) -> Size {
  require start < bytes.size
  claim start <= result < bytes.size

  // The bits of a row that have to be zero: its padding, and all but one bit of each boolean.
  var zeros = [u8(0xff); max_fixed_size + 8], size: Size = 0
  for code in members {
    at = size + (-size & shapes[code].slack)
    size = at + shapes[code].size
    if code is 's' | 'o' or size > max_fixed_size { return start }
    zeros[at..size].fill(0)
    if code == 'b' { order.store32(edit zeros, at, shapes[code].forbidden_bits) }
  }

  stride = round_up(max(size, 1), 8)
  rows = bytes[start..start + (bytes.size - 1 - start) / stride * stride]
  if zeros[..stride].all(byte => byte == 0) { return start + rows.size }
  var faults: u64 = 0, column: Size = 0
  for word in 0..rows.size / 8 {
    faults |= rows.load_le64(8 * word) & zeros.load_le64(column)
    column = if column + 8 == stride { 0 } else { column + 8 }
  }

  if faults == 0 { start + rows.size } else { start }
}
