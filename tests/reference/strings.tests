// What strings and object paths may contain.

const low_bits: u64 = 0x0101_0101_0101_0101
const high_bits: u64 = 0x8080_8080_8080_8080

const name_bytes = ascii_set_where(c => c is 'a'..='z' | 'A'..='Z' | '0'..='9' | '_')

// Whether the bytes are UTF-8 with no NUL.
pub fn is_string(text: [u8]) -> Bool {
  (text.size <= 64 and is_plain_ascii(text)) or (not text.has(0) and text.utf8() is not none)
}

// Whether every byte is from 1 to 127. Most strings are short, and this saves them two calls.
fn is_plain_ascii(text: [u8]) -> Bool {
  if text.size < 8 { return text.all(byte => 0 < byte < 128) }
  for at in 0..text.size - 8 by 8 {
    if not is_plain_word(text.load_le64(at)) { return false }
  }

  is_plain_word(text.load_le64(text.size - 8))
}

fn is_plain_word(word: u64) -> Bool { ((word -% low_bits) | word) & high_bits == 0 }

// Whether the bytes are "/", or a series of names that each follow one slash.
pub fn is_object_path(path: [u8]) -> Bool {
  if path == "/" { return true }
  var at: Size = 0
  while at < path.size and path[at] == '/' {
    end = path.skip(at + 1, name_bytes)
    if end == at + 1 { return false }
    at = end
  }

  at > 0 and at == path.size
}

// Whether the header field with this code can have this name.
pub fn is_name(code: u8, name: [u8]) -> Bool {
  has_colon = code >= 6 and name.starts_with(":")
  var count = 0
  for element in name[Int(has_colon)..].split('.') {
    if element.is_empty() or (element[0].is_digit() and not has_colon) { return false }
    if not element.all(byte => name_bytes.has(byte) or (byte == '-' and code >= 6)) { return false }
    count += 1
  }

  name.size <= 255 and (count == 1) == (code == 3)
}
