// The D-Bus wire format's limits, byte orders and alignments, and the ways to break its rules.

import ./definitions/format { aligned, alignment_for, in_order, word }
import ./definitions/reading { uint32_at }

pub const max_message_size = 1 << 27
pub const max_array_size = 1 << 26
pub const max_signature_size = 255

// The most arrays, structs, dict entries and variants that a value may be inside. The same goes for
// each code in the type of an empty array.
pub const max_depth = 64

pub type Alignment = Int where it == 1 or it == 2 or it == 4 or it == 8

pub type Order = little | big

// Why a message or a splice was refused. An Int is an offset in the message that was being read.
pub type Problem =
  | bad_signature
  | overrun(Int)
  | nonzero_padding(Int)
  | bad_value(Int)
  | trailing_bytes(Int)
  | bad_field(u8)
  | bad_text
  | wrong_element_type
  | too_deep
  | array_too_long
  | message_too_long
  | descriptor_too_large
  | clashing_descriptors
  | undeclared_descriptor(u32)  // The largest descriptor in the body.
  | bad_path(Fault)
  | bad_edit(Size, Fault)  // The edit's index in its list.
  | bad_kind
  | bad_flags
  | bad_serial

// Why a path or an edit was refused.
pub table Fault   | reason: Str {
  not_a_container | "it steps into a basic value"
  bad_key         | "a key isn't one valid basic value"
  no_dictionary   | "there's no dictionary with that type of key"
  repeated_key    | "the dictionary has that key twice"
  leads_nowhere   | "it leads nowhere"
  empty_path      | "an empty path names no value to replace or remove"
  overlap         | "it overlaps an earlier edit, and one of them replaces or removes the value"
  key_added_twice | "an earlier edit adds the same key"
}

pub Problem is Shown {
  fn text(self) -> Text {
    match self {
      :bad_signature => "a type signature is malformed, too long or nested too deeply"
      :overrun(at) => "the value at byte {at} runs past the end of its array or message"
      :nonzero_padding(at) => "the padding at byte {at} isn't zero"
      :bad_value(at) => "the value at byte {at} isn't valid for its type"
      :trailing_bytes(at) => "there's more data after the last value, at byte {at}"
      :bad_field(code) => "header field {code} is missing, malformed, repeated or not allowed"
      :bad_text => "a new string contains a NUL, or a new object path is malformed"
      :wrong_element_type => "a part of a new array isn't of the array's element type"
      :too_deep => "a value is inside more than {max_depth} containers"
      :array_too_long => "an array is longer than {max_array_size} bytes"
      :message_too_long => "the message is longer than {max_message_size} bytes"
      :descriptor_too_large => "a renumbered file descriptor would be above {u32.max_value()}"
      :clashing_descriptors => "two parts hold file descriptors, and neither is renumbered"
      :undeclared_descriptor(number) => "the body's file descriptor {number} isn't below unix_fds"
      :bad_path(fault) => "the path is refused, since {fault.reason}"
      :bad_edit(index, fault) => "edit {index} is refused, since {fault.reason}"
      :bad_kind => "the kind is set to 0, or is set twice"
      :bad_flags => "the flags are set twice"
      :bad_serial => "the serial is set to 0, or is set twice"
    }
  }
}

internal inline fn Order.load32(self, bytes: [u8], at: Size) -> u32 {
  require at + 4 <= bytes.size
  claim bytes[at..at + 4] == in_order(word(result), self)
  claim result == uint32_at(bytes, self, at)

  if self is :little { bytes.load_le32(at) } else { bytes.load_be32(at) }
}

internal inline fn Order.store32(self, edit bytes: [u8], at: Size, number: u32) {
  require at + 4 <= bytes.size
  claim bytes == (old bytes)[..at] + in_order(word(number), self) + (old bytes)[at + 4..]

  if self is :little { bytes.store_le32(at, number) } else { bytes.store_be32(at, number) }
}

// The alignment of a value whose type begins with this code.
pub inline fn alignment_of(code: u8) -> Alignment {
  claim result == alignment_for(code)

  alignments[code]
}

// Reading an array takes no branch, and the table would.
const alignments: [SmallAlignment; 256] = all_alignments()

type SmallAlignment = u8 where it == 1 or it == 2 or it == 4 or it == 8

fn all_alignments() -> [SmallAlignment; 256] {
  var all: [SmallAlignment; 256] = [1; 256]
  for code in 0..256 { all[code] = u8(alignment_by_code(u8(code))) }
  all
}

table alignment_by_code(code: u8) -> Alignment {
  'n' or 'q'                      => 2
  'b' or 'i' or 'u' or 'h' or 's' or 'o' or 'a' => 4
  'x' or 't' or 'd' or '(' or '{' => 8
  else                            => 1
}

// How many zeros go before a value that would otherwise start at `at`.
pub fn padding(at: Size, alignment: Alignment) -> Int {
  claim 0 <= result < alignment and (at + result) % alignment == 0
  claim at + result == aligned(at, alignment)

  -at & (alignment - 1)
}

// Where a value starts if its padding starts at `at`.
pub inline fn round_up(at: Size, alignment: Alignment) -> Size {
  claim result == aligned(at, alignment)

  (at + alignment - 1) & -alignment
}
