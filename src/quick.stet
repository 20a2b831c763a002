// Checks the most common values without branching on their type. Each function returns where a
// value ends, or none if it isn't sure that the value is well formed. The caller then looks closer.

import ./layout { Rank, rank }
import ./scan { window }
import ./wire { Order, alignment_of }

// How to check a value of one type. The word is the four bytes at the next multiple of 4.
pub data Shape {
  length_bits: u32 = 0,     // The bits of the word that give a string's length.
  forbidden_bits: u32 = 0,  // The bits of the word that have to be zero.
  size: u8 = 0,             // Without a string's text. It's 0 if the type isn't checked here.
  slack: Slack = 0,
  rank: Rank = 0,
}

// One less than an alignment.
type Slack = u8 where it < 8

pub const shapes: [Shape; 256] = all_shapes()

fn all_shapes() -> [Shape; 256] {
  var all = [Shape {}; 256]
  for code in "ybnqiuxtdhs".bytes {
    alignment = u8(alignment_of(code))
    all[code] = Shape { size: alignment, slack: alignment - 1, rank: rank(alignment_of(code)) }
  }

  all['b'].forbidden_bits = ~1
  all['s'].length_bits = u32.max_value()
  all['s'].size = 5
  all
}

// Whether the bytes are long enough to be read around `at`.
pub inline fn has_room(bytes: [u8], at: Size) -> Bool { window <= bytes.size and 8 <= at }

// Checks the number, boolean or string whose padding starts at `at`.
pub inline fn value(bytes: [u8], at: Size, shape: Shape, order: Order) -> Size? {
  require window <= bytes.size, 8 <= at <= bytes.size, shape.size > 0
  claim if result is some(end) { at < end <= bytes.size }

  // A number that's too near the end to have a word doesn't use it.
  word_at = min((at + 3) & ~3, bytes.size - 4)
  word = order.load32(bytes, word_at)
  length = word & shape.length_bits
  padding = -at & shape.slack
  end = at + padding + shape.size + length
  if end > bytes.size { return none }

  text_faults = (u32(scan.ascii_length(bytes, word_at + 4)) ^ length) | bytes[end - 1]
  faults = (text_faults & shape.length_bits) | (word & shape.forbidden_bits)
  if scan.stray_bits(bytes, at, at + padding) | faults == 0 { end } else { none }
}

// Checks the string whose padding starts at `at`. That padding is for this alignment, which is 8
// for the key of a dict entry.
pub inline fn string(bytes: [u8], at: Size, alignment: Size, order: Order) -> Size? {
  require window <= bytes.size, 8 <= at <= bytes.size, alignment == 4 or alignment == 8
  claim if result is some(end) { at < end <= bytes.size }

  start = at + (-at & (alignment - 1))
  if start + 4 > bytes.size { return none }
  length = order.load32(bytes, start)
  nul_at = start + 4 + length
  is_sound = nul_at < bytes.size
    and scan.ascii_length(bytes, start + 4) == length
    and scan.stray_bits(bytes, at, start) | bytes[nul_at] == 0
  if is_sound { nul_at + 1 } else { none }
}
