// Checks text and padding without a branch that depends on their length. In mixed traffic a
// processor can't predict those, and each wrong guess costs more than checking a whole value.
//
// These read a fixed number of bytes around the ones that they check, and ignore the others.

import masks
import cpu/simd512
import ./definitions/reading { is_path }

// Text is read this many bytes at a time, so the bytes have to be at least this long.
pub const window = 64

// How many bytes there are from `start` to the first one that's NUL or isn't ASCII. It's `window`
// if there's none that near, and means nothing if `start` is the end of the bytes.
pub inline fn ascii_length(bytes: [u8], start: Size) -> Int {
  require window <= bytes.size, start <= bytes.size
  claim 0 <= result <= window
  claim if start < bytes.size {
    every i in start..min(start + result, bytes.size) { 0 < bytes[i] < 128 }
  }

  claim if start < bytes.size and result < window {
    start + result < bytes.size and (bytes[start + result] == 0 or bytes[start + result] >= 128)
  }

  simd512.enable()
  base = min(start, bytes.size - window)
  stops = masks.bitmask_x64(k => i8.wrap(bytes[base + k]) < 1)
  (stops >> ((start - base) & 63)).trailing_zeros()
}

// Whether the text is an object path that's shorter than a window, other than "/". The caller has
// to check that a NUL follows it.
pub inline fn is_short_path(bytes: [u8], start: Size, length: Size) -> Bool {
  require window <= bytes.size, start + length < bytes.size
  claim if result and bytes[start + length] == 0 { is_path(bytes[start..start + length]) }

  if length >= window { return false }
  base = min(start, bytes.size - window)
  allowed = masks.bitmask_x64(k => is_path_byte(bytes[base + k])) >> (start - base)
  slashes = masks.bitmask_x64(k => bytes[base + k] == '/') >> (start - base)

  // No slash may be followed by another, or by the end.
  empty_names = slashes & ((slashes | (1 << length)) >> 1)
  (~allowed | empty_names).trailing_zeros() == length and slashes & 1 == 1
}

// The digits follow the slash in ASCII.
inline fn is_path_byte(byte: u8) -> Bool {
  claim result == (byte is 'a'..='z' | 'A'..='Z' | '0'..='9' | '_' | '/')

  ((byte | 0x20) -% 'a' < 26) | (byte -% '/' < 11) | (byte == '_')
}

const last_bytes: [u64; 8] = [
  0,
  0xff00_0000_0000_0000,
  0xffff_0000_0000_0000,
  0xffff_ff00_0000_0000,
  0xffff_ffff_0000_0000,
  0xffff_ffff_ff00_0000,
  0xffff_ffff_ffff_0000,
  0xffff_ffff_ffff_ff00,
]

// The bits that are set in the padding from `start` to `end`.
pub inline fn stray_bits(bytes: [u8], start: Size, end: Size) -> u64 {
  require 8 <= end <= bytes.size, 0 <= end - start < 8
  claim (result == 0) == every i in start..end { bytes[i] == 0 }

  bytes.load_le64(end - 8) & last_bytes[end - start]
}
