// What strings and object paths may contain.

part proofs/strings

import ./scan { window }
import ./definitions/reading { is_path }

const low_bits: u64 = 0x0101_0101_0101_0101
const high_bits: u64 = 0x8080_8080_8080_8080

const name_bytes = ascii_set_where(c => c is 'a'..='z' | 'A'..='Z' | '0'..='9' | '_')

// Whether the bytes are UTF-8 with no NUL.
pub inline fn is_string(text: [u8]) -> Bool {
  claim result == reading.is_string(text)

  is_plain_ascii(text) or is_utf8_string(text)
}

// Whether the bytes from `start` to `end` are a string. This reads those around them too.
pub inline fn has_string(bytes: [u8], start: Size, end: Size) -> Bool {
  require start <= end < bytes.size
  claim if result { reading.is_string(bytes[start..end]) }

  if bytes.size < window { return is_utf8_string(bytes[start..end]) }
  (end - start < window and scan.ascii_length(bytes, start) == end - start)
    or has_long_string(bytes, start, end)
}

simd fn has_long_string(bytes: [u8], start: Size, end: Size) -> Bool {
  require start <= end < bytes.size, window <= bytes.size
  claim if result { reading.is_string(bytes[start..end]) }

  var at = start
  loop {
    invariant start <= at <= end and every i in start..at { 0 < bytes[i] < 128 }

    length = scan.ascii_length(bytes, at)
    if at + length >= end { return true }
    if length < window {
      proof ascii_before(bytes, start, at + length, end)
      return is_utf8_string(bytes[at + length..end])
    }

    at += window
  }
}

// Whether the bytes from `start` to `end` are an object path, given that a NUL follows them. This
// reads those around them too.
pub inline fn has_object_path(bytes: [u8], start: Size, end: Size) -> Bool {
  require start <= end < bytes.size
  claim if result and bytes[end] == 0 { is_path(bytes[start..end]) }

  (bytes.size >= window and scan.is_short_path(bytes, start, end - start))
    or is_object_path(bytes[start..end])
}

fn is_utf8_string(text: [u8]) -> Bool {
  claim result == reading.is_string(text)

  not text.has(0) and text.utf8() is not none
}

// Whether the text is short, and every byte is from 1 to 127. The words that are read may overlap,
// which lets one branch serve many sizes.
inline fn is_plain_ascii(text: [u8]) -> Bool {
  claim if result {
    every byte in text { 0 < byte < 128 }
  }

  size = text.size
  if size < 4 { return text.all(byte => 0 < byte < 128) }
  if size <= 16 {
    step = size / 8 * 4
    front = u64(text.load_le32(0)) | (u64(text.load_le32(step)) << 32)
    back = u64(text.load_le32(size - 4 - step)) | (u64(text.load_le32(size - 4)) << 32)
    return is_plain_word(front) & is_plain_word(back)
  }

  var is_plain = size <= 64
  for at in 0..64 by 8 { is_plain &= is_plain_word(text.load_le64(min(at, size - 8))) }
  is_plain
}

fn is_plain_word(word: u64) -> Bool {
  claim result == every k in 0..8 { 0 < u8.wrap(word >> (8 * k)) < 128 } by bits

  ((word -% low_bits) | word) & high_bits == 0
}

// Whether the bytes are "/", or a series of names that each follow one slash.
pub fn is_object_path(path: [u8]) -> Bool {
  claim result == is_path(path)

  if path == "/" { return true }
  var at: Size = 0
  while at < path.size and path[at] == '/' {
    invariant at <= path.size and (at == 0 or (at > 1 and is_path(path[..at])))

    end = path.skip(at + 1, name_bytes)
    if end == at + 1 { return false }
    at = end
  }

  at > 0 and at == path.size
}
