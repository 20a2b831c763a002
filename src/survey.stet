// Finds the layout of values that have already been checked. It jumps over an array by its length,
// unless there could be a seam inside. It doesn't find their depth.

import ./layout { Layout }
import ./signature as signatures
import ./wire { Order, alignment_of, round_up }

// Surveys the value that follows `at`, whose type starts at `type_at`. Also returns where that type
// ends.
pub inline fn one(
  bytes: [u8],
  at: Size,
  signature: [u8],
  type_at: Size,
  order: Order,
) -> (Layout, Size) {
  start = round_up(at, alignment_of(signature[type_at]))
  var layout = Layout.at(start)
  (end, type_end) = pass(edit layout, bytes, start, signature, type_at, order)
  layout.end = u32(end)
  (layout, type_end)
}

// Surveys the values of these types, which follow `at` and end at `end`. The types repeat if the
// values are an array's elements.
pub fn series(bytes: [u8], at: Size, end: Size, signature: [u8], order: Order) -> Layout {
  start = round_up(at, alignment_of(signature[0]))
  var layout = Layout.at(start)
  layout.end = u32(end)
  find_seams(edit layout, bytes, start, end, signature, order)
  layout
}

// Passes over values of these types until `end`, or until there can be no more seams.
fn find_seams(
  edit layout: Layout,
  bytes: [u8],
  start: Size,
  end: Size,
  signature: [u8],
  order: Order,
) {
  var at = start, type_at: Size = 0
  while at < end and not layout.has(8) {
    if alignment_of(signature[type_at]) == 8 { return layout.note_value(at, 8) }
    (at, type_at) = pass(edit layout, bytes, at, signature, type_at, order)
    if type_at == signature.size {
      if not may_hold_seams(signature) { return }
      type_at = 0
    }
  }
}

// Whether an element of this type could be more strictly aligned than both an earlier one and the
// array around them.
inline fn may_hold_seams(element: [u8]) -> Bool {
  element.any(code => code == 'v' or alignment_of(code) == 8)
}

// Passes over one value, and returns where it and its type end.
// allow(may-not-terminate): the values have been checked, so they're at most 64 containers deep.
fn pass(
  edit layout: Layout,
  bytes: [u8],
  start: Size,
  signature: [u8],
  type_at: Size,
  order: Order,
) -> (Size, Size) {
  var at = start, index = type_at, open = 0
  loop {
    code = signature[index]
    index += 1
    alignment = alignment_of(code)
    layout.note_value(at, alignment)
    at = round_up(at, alignment)
    match code {
      '(' | '{' => open += 1
      ')' | '}' => open -= 1
      's' | 'o' => at += 5 + order.load32(bytes, at)
      'g' => at += 2 + Int(bytes[at])
      'v' => {
        nul_at = at + 1 + Int(bytes[at])
        at = pass(edit layout, bytes, nul_at + 1, bytes[at + 1..nul_at], 0, order).0
      }
      'a' => {
        element = signature[index..signatures.type_end(signature, index)]
        index += element.size
        length_at = at
        layout.note_value(length_at + 4, alignment_of(element[0]))
        first = round_up(length_at + 4, alignment_of(element[0]))
        at = first + order.load32(bytes, length_at)
        if not layout.has(8) and may_hold_seams(element) {
          find_seams(edit layout, bytes, first, at, element, order)
          if layout.has(8) { layout.note_length(length_at) }
        }
      }
      else => at += alignment
    }

    if open == 0 { return (at, index) }
  }
}
