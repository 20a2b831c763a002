// How the names in a header are spelled. Each function takes the code of the name's field.

import masks
import ./header { Field }
import ./scan { window }
import ./definitions/fields { fits_in_name }

pub const max_name_size = 255
const member_code = Field.member.code()

inline fn is_bus_name(code: u8) -> Bool {
  code == Field.destination.code() or code == Field.sender.code()
}

// The sorts of byte that a name may have, as bits.
const letter: u8 = 1
const digit: u8 = 2
const hyphen: u8 = 4
const dot: u8 = 8

const sorts: [u8; 256] = all_sorts()

fn all_sorts() -> [u8; 256] {
  var all = [u8(0); 256]
  for byte in 0..256 { all[byte] = sort_of(u8(byte)) }
  all
}

table sort_of(byte: u8) -> u8 {
  'a'..='z' or 'A'..='Z' or '_' => letter
  '0'..='9'                     => digit
  '-'                           => hyphen
  '.'                           => dot
  else                          => 0
}

pub inline fn is_name(code: u8, text: [u8]) -> Bool {
  claim result == fields.is_name(code, text)

  if text.is_empty() or text.size > max_name_size { return false }
  has_colon = is_bus_name(code) and text[0] == ':'
  firsts =
    letter | (if is_bus_name(code) { hyphen } else { 0 }) | (if has_colon { digit } else { 0 })
  start = Int(has_colon)
  var is_first = true, has_dot = false
  for at in start..text.size {
    invariant is_first == (at == start or text[at - 1] == '.')
    invariant has_dot == any i in start..at { text[i] == '.' }
    invariant every i in start..at {
      fits_in_name(text[i], i == start or text[i - 1] == '.', is_bus_name(code), has_colon)
    }

    allowed = if is_first { firsts } else { firsts | digit | dot }
    prove (sorts[text[at]] & allowed != 0)
      == fits_in_name(text[at], is_first, is_bus_name(code), has_colon)
    if sorts[text[at]] & allowed == 0 { return false }
    is_first = text[at] == '.'
    has_dot |= is_first
  }

  not is_first and has_dot == (code != member_code)
}

// Whether the bytes from `start` to `end` are a name. This reads those around them too.
pub inline fn has_name(code: u8, bytes: [u8], start: Size, end: Size) -> Bool {
  require start <= end < bytes.size
  claim result == fields.is_name(code, bytes[start..end])

  (bytes.size >= window and is_short_name(code, bytes, start, end - start))
    or is_any_name(code, bytes[start..end])
}

// This is seldom reached, so it isn't inline.
fn is_any_name(code: u8, text: [u8]) -> Bool {
  claim result == fields.is_name(code, text)

  is_name(code, text)
}

// Whether the text is a name that's shorter than a window. Like those in scan.stet, this check has
// no branch that depends on the length.
inline fn is_short_name(code: u8, bytes: [u8], start: Size, length: Size) -> Bool {
  require window <= bytes.size, start + length < bytes.size
  claim if result { fields.is_name(code, bytes[start..start + length]) }

  if length >= window { return false }
  base = min(start, bytes.size - window)
  letters = masks.bitmask_x64(k => is_letter(bytes[base + k])) >> (start - base)
  digits = masks.bitmask_x64(k => bytes[base + k] -% '0' < 10) >> (start - base)
  hyphens = masks.bitmask_x64(k => bytes[base + k] == '-') >> (start - base)
  dots = masks.bitmask_x64(k => bytes[base + k] == '.') >> (start - base)
  has_colon = is_bus_name(code) and bytes[start] == ':'
  spec text = bytes[start..start + length]

  // Bit k of each mask is about the text's byte k.
  prove every k in 0..length { has_bit(letters, k) == is_letter(text[k]) }
  prove every k in 0..length { has_bit(digits, k) == (text[k] is '0'..='9') }
  prove (dots.trailing_zeros() < length) == any k in Int(has_colon)..length { text[k] == '.' }
  fit_a_name(letters, digits, if is_bus_name(code) { hyphens } else { 0 }, dots, has_colon, length)
    and (dots.trailing_zeros() < length) == (code != member_code)
}

// Each mask has a bit for each byte, which is set if the byte is of that sort.
inline fn fit_a_name(
  letters: u64,
  digits: u64,
  hyphens: u64,
  dots: u64,
  has_colon: Bool,
  length: Size,
) -> Bool {
  require length < window
  claim if result { Int(has_colon) < length and not has_bit(dots, length - 1) }
  claim every k in 0..64 {
    if result and Int(has_colon) <= k < length {
      is_first = k == Int(has_colon) or has_bit(dots, max(k - 1, 0))
      has_bit(letters, k)
        or has_bit(hyphens, k)
        or (has_bit(digits, k) and (has_colon or not is_first))
        or (has_bit(dots, k) and not is_first)
    }
  }

  colon = u64(has_colon)
  firsts = ((dots | colon) <<% 1) | (colon ^ 1)
  fitting =
    colon | letters | hyphens | (if has_colon { digits } else { 0 }) | ((digits | dots) & ~firsts)
  (~fitting).trailing_zeros() >= length and length > 0 and (firsts >> length) & 1 == 0
}

inline fn is_letter(byte: u8) -> Bool {
  claim result == (byte is 'a'..='z' | 'A'..='Z' | '_')

  ((byte | 0x20) -% 'a' < 26) | (byte == '_')
}
