// Checks the most common values with as few branches as possible. Each function returns none if it
// isn't sure that the value is well formed, and the caller then looks closer.

part proofs/quick

import ./layout { Rank, rank }
import ./scan { window }
import ./strings
import ./wire { Order, alignment_of, max_array_size }
import ./definitions/format { aligned, alignment_for }
import ./definitions/grammar { is_leaf_code }
import ./definitions/reading { are_zeros, basic_end }

// How to check a value of one type. The word is the four bytes at the next multiple of 4. The next
// value's position waits for this to be looked up, which is quickest while it's eight bytes long.
pub data Shape {
  forbidden_bits: u32 = 0,  // The bits of the word that have to be zero.
  string_mask: i8 = 0,      // All ones if the word is a string's length.
  size: u8 = 0,             // Without a string's text. It's 0 if the type isn't checked here.
  slack: Slack = 0,
  rank: Rank = 0,
}

// One less than an alignment.
type Slack = u8 where it < 8

pub const shapes: [Shape; 256] = all_shapes()

// Descriptors are left to the careful checks, which record them.
fn all_shapes() -> [Shape; 256] {
  var all = [Shape {}; 256]
  for code in "ybnqiuxtds".bytes {
    alignment = u8(alignment_of(code))
    all[code] = Shape { size: alignment, slack: alignment - 1, rank: rank(alignment_of(code)) }
  }

  all['b'].forbidden_bits = ~1
  all['s'].string_mask = -1
  all['s'].size = 5
  all
}

// Whether the bytes are long enough to be read around `at`.
pub inline fn has_room(bytes: [u8], at: Size) -> Bool { window <= bytes.size and 8 <= at }

// Checks the number, boolean or short string whose padding starts at `at`, without branching on
// which it is. Returns where it ends.
pub inline fn value(bytes: [u8], at: Size, code: u8, order: Order) -> Size? {
  require window <= bytes.size, 8 <= at <= bytes.size, shapes[code].size > 0
  claim if result is some(end) { at < end <= bytes.size }
  claim if result is some(end) { basic_end(bytes, order, at, code) == end }

  proof shape_of(code)
  shape = shapes[code]
  word_at = (at + 3) & ~3
  if word_at + 4 > bytes.size { return none }
  word = order.load32(bytes, word_at)
  string_mask = u32.wrap(shape.string_mask)
  length = word & string_mask
  padding = -at & shape.slack
  end = at + padding + shape.size + length
  if end > bytes.size or length >= window { return none }

  text_faults = (u32(scan.ascii_length(bytes, word_at + 4)) ^ length) | bytes[end - 1]
  faults = (text_faults & string_mask) | (word & shape.forbidden_bits)
  if scan.stray_bits(bytes, at, at + padding) | faults != 0 { return none }

  prove word_at == aligned(at, 4) and at + padding == aligned(at, alignment_for(code))
  prove are_zeros(bytes, at, at + padding) and faults == 0
  prove if code == 'b' { word <= 1 }
  prove if code != 's' { length == 0 }
  prove if code == 's' { length == word and text_faults == 0 }
  prove if code == 's' {
    bytes[end - 1] == 0 and scan.ascii_length(bytes, word_at + 4) == length
  }

  end
}

// Checks the string or the object path whose padding starts at `at`, and returns where it ends.
pub inline fn text(bytes: [u8], at: Size, is_path: Bool, order: Order) -> Size? {
  require window <= bytes.size, 8 <= at <= bytes.size
  claim if result is some(end) { at < end <= bytes.size }
  claim if result is some(end) {
    basic_end(bytes, order, at, if is_path { 'o' } else { 's' }) == end
  }

  start = (at + 3) & ~3
  if start + 4 > bytes.size { return none }
  length = order.load32(bytes, start)
  nul_at = start + 4 + length
  if nul_at >= bytes.size or scan.stray_bits(bytes, at, start) | bytes[nul_at] != 0 { return none }
  is_valid = if is_path {
    scan.is_short_path(bytes, start + 4, length)
  } else {
    strings.has_string(bytes, start + 4, nul_at)
  }

  if is_valid { nul_at + 1 } else { none }
}

// Checks the string that starts a dict entry, whose padding starts at `at`. This returns where its
// NUL should be, and leaves that and the three bytes after it to the caller.
pub inline fn key(bytes: [u8], at: Size, order: Order) -> Size? {
  require window <= bytes.size, 8 <= at <= bytes.size
  claim if result is some(nul_at) { at < nul_at and nul_at + 4 <= bytes.size }
  claim if result is some(nul_at) and bytes[nul_at] == 0 {
    are_zeros(bytes, at, aligned(at, 8))
      and basic_end(bytes, order, aligned(at, 8), 's') == nul_at + 1
  }

  start = (at + 7) & ~7
  if start + 4 > bytes.size { return none }
  length = order.load32(bytes, start)
  nul_at = start + 4 + length
  is_sound = nul_at + 4 <= bytes.size
    and scan.ascii_length(bytes, start + 4) == length
    and scan.stray_bits(bytes, at, start) == 0
  if is_sound { nul_at } else { none }
}

// Checks the length of an array whose elements need no padding after it. This returns where they
// start and end, and doesn't check them.
pub inline fn array_bounds(bytes: [u8], at: Size, order: Order) -> (Size, Size)? {
  require 8 <= at <= bytes.size
  claim if result is some((start, end)) { at < start <= end <= bytes.size }
  claim if result is some((start, end)) {
    reading.array_bounds(bytes, order, at, 4) == (start, end)
  }

  start = ((at + 3) & ~3) + 4
  if start > bytes.size { return none }
  length = order.load32(bytes, start - 4)
  is_sound = length <= max_array_size
    and start + length <= bytes.size
    and scan.stray_bits(bytes, at, start - 4) == 0
  if is_sound { (start, start + length) } else { none }
}
