// Finds the layout of values that have already been checked. It jumps over an array by its length,
// unless there could be a seam inside. That doesn't show their depth, or whether they hold
// descriptors, so the caller gives their ceiling.

part proofs/survey

import ./containers
import ./layout { Ceiling, Layout }
import ./type_reader { Form, TypeReader }
import ./wire { Order, alignment_of, max_message_size, max_signature_size, round_up }
import ./definitions/format { aligned, alignment_for }
import ./definitions/grammar { are_types, end_of_type, has_type, has_types, is_type, level }
import ./definitions/places
import ./definitions/reading { read_until, read_values }
import ./proofs/seams { Seams, nowhere }

// Surveys the value of this type that follows `at`.
pub inline fn one(
  bytes: [u8],
  at: Size,
  signature: [u8],
  order: Order,
  ceiling: Ceiling,
) -> Layout {
  proved require at <= bytes.size <= max_message_size
  proved require is_type(signature) and signature.size <= max_signature_size
  proved require read_values(bytes, order, at, signature) is not none
  claim result.start == aligned(at, alignment_for(signature[0])) and result.ceiling == ceiling
  claim read_values(bytes, order, at, signature)?.end == Int(result.end)
  claim result.start <= bytes.size
    and Seams { at: result.start }.over_values(bytes, order, signature) == result.seams(result.end)

  var types = TypeReader(signature, :single)
  item(bytes, at, edit types, 0, order, ceiling).0
}

// The same, for the type that starts at `type_at`. Also returns where that type ends.
pub inline fn item(
  bytes: [u8],
  at: Size,
  edit types: TypeReader,
  type_at: Size,
  order: Order,
  ceiling: Ceiling,
) -> (Layout, Size) {
  spec signature = old types.codes
  spec codes = signature[type_at..end_of_type(signature, type_at)]
  proved require at <= bytes.size <= max_message_size and type_at < signature.size
  proved require has_type(signature, type_at, end_of_type(signature, type_at))
  proved require read_values(bytes, order, at, codes) is not none
  claim result.1 == end_of_type(signature, type_at)
  claim result.0.start == aligned(at, alignment_for(signature[type_at]))
    and result.0.ceiling == ceiling
  claim read_values(bytes, order, at, codes)?.end == Int(result.0.end)
  claim result.0.start <= bytes.size
    and Seams { at: result.0.start }.over_values(bytes, order, codes)
      == result.0.seams(result.0.end)

  proof reading.after_padding(bytes, order, at, codes)
  start = round_up(at, alignment_of(types.codes[type_at]))
  var layout = Layout.at(start, ceiling)
  proof seams.values_agree(layout.seams(start), bytes, order, codes)
  (end, type_end) = pass(edit layout, bytes, start, edit types, type_at, order)
  layout.end = u32(end)
  (layout, type_end)
}

// Surveys the values of these types, which follow `at` and end at `end`. The types repeat if the
// values are an array's elements.
pub fn series(
  bytes: [u8],
  at: Size,
  end: Size,
  signature: [u8],
  form: Form,
  order: Order,
  ceiling: Ceiling,
) -> Layout {
  spec first = aligned(at, alignment_for(signature[0]))
  proved require form is :series or is_type(signature)
  proved require 0 < signature.size <= max_signature_size
    and are_types(signature)
    and first <= bytes.size <= max_message_size
  proved require read_until(bytes, order, first, end, signature) is not none
  claim result.start == first and result.end == end and result.ceiling == ceiling
  claim Seams { at: first }.over_until(bytes, order, end, signature) == result.seams(end)

  start = round_up(at, alignment_of(signature[0]))
  var layout = Layout.at(start, ceiling)
  proof seams.until_agrees(layout.seams(start), bytes, order, end, signature)
  layout.end = u32(end)
  find_seams(edit layout, bytes, start, end, signature, form, order)
  layout
}

// Passes over values of these types until `end`, or until there can be no more seams.
fn find_seams(
  edit layout: Layout,
  bytes: [u8],
  start: Size,
  end: Size,
  signature: [u8],
  form: Form,
  order: Order,
) {
  spec all = (old layout).seams(start).over_until(bytes, order, end, signature)
  proved require start <= bytes.size <= max_message_size and layout.seams(start).is_sorted()
  proved require 0 < signature.size <= max_signature_size
    and are_types(signature)
    and all is not none
  proved require form is :series or is_type(signature)
  claim all == layout.seams(end)
  decreases (bytes.size - start, 1)

  var at = start, type_at: Size = 0, types = TypeReader(signature, form)
  while at < end and not layout.has(8) {
    invariant layout.seams(at).is_sorted() and (type_at == 0 or at < end)
    invariant all == layout.seams(at).over_rest(bytes, order, end, signature, type_at)
    decreases end - at

    proof next_seams(layout.seams(at), bytes, order, end, signature, type_at)
    if alignment_of(signature[type_at]) == 8 { return layout.note_value(at, 8) }
    (at, type_at) = pass(edit layout, bytes, at, edit types, type_at, order)
    if type_at == signature.size {
      if form is not :series and not may_hold_seams(signature) { return }
      type_at = 0
    }
  }
}

// Whether an element of this type could be more strictly aligned than both an earlier one and the
// array around them. A type that has no bracket is some `a`s and one more code.
inline fn may_hold_seams(element: [u8]) -> Bool {
  proved require is_type(element)
  claim result == not is_narrow(element)

  last = element[element.size - 1]
  last is 'v' | ')' | '}' or alignment_of(last) == 8
}

// Passes over one value, and returns where it and its type end.
// allow(may-not-terminate): that's proved under the `must terminate` in splice.stet.
fn pass(
  edit layout: Layout,
  bytes: [u8],
  start: Size,
  edit types: TypeReader,
  type_at: Size,
  order: Order,
) -> (Size, Size) {
  spec type_end = end_of_type(old types.codes, type_at)
  spec all =
    (old layout).seams(start).over_values(bytes, order, (old types.codes)[type_at..type_end])
  proved require start <= bytes.size <= max_message_size and layout.seams(start).is_sorted()
  proved require type_at < types.codes.size
    and has_type(types.codes, type_at, type_end)
    and all is not none
  claim all == layout.seams(result.0) and result.1 == type_end
  decreases (bytes.size - start, 0)

  spec signature = types.codes
  var at = start, index = type_at, open = 0
  loop {
    invariant start <= at <= bytes.size and type_at <= index < type_end
    invariant open == level(signature, index) - level(signature, type_at)
    invariant open <= index
    invariant layout.seams(at).is_sorted()
    invariant all == layout.seams(at).over_values(bytes, order, signature[index..type_end])
    decreases type_end - index

    proof next_code(signature, type_at, index, type_end)
    proof seams.step(layout.seams(at), bytes, order, signature, index, type_end)
    spec before = layout.seams(at)
    code = types.codes[index]
    index += 1
    alignment = alignment_of(code)
    layout.note_value(at, alignment)
    at = round_up(at, alignment)
    match code {
      '(' | '{' => open += 1
      ')' | '}' => open -= 1
      's' | 'o' => at += 5 + order.load32(bytes, at)
      'g' => at += 2 + Int(bytes[at])
      'v' => {
        proof variant_holds(before, bytes, order)
        if containers.basic_in_variant(bytes, at) is some((basic, value_at)) {
          at = pass_basic(edit layout, bytes, value_at, basic, order)
        } else {
          inner = containers.in_variant(bytes, at)
          var inner_types = TypeReader(inner.codes, :single)
          at = pass(edit layout, bytes, inner.at, edit inner_types, 0, order).0
        }
      }
      'a' => {
        span = types.element_at(index)
        spec element = types.codes_in(span)
        (length_at, element_alignment) = (at, alignment_of(types.codes[index]))
        index = span.end
        layout.note_value(length_at + 4, element_alignment)
        first = round_up(length_at + 4, element_alignment)
        at = first + order.load32(bytes, length_at)
        prove layout.seams(first) == before.opened(alignment_for(element[0]))
        prove layout.seams(first).over_until(bytes, order, at, element) is not none
        proof elements_keep(layout.seams(first), bytes, order, at, element)
        if not layout.has(8) and may_hold_seams(types.codes_in(span)) {
          find_seams(edit layout, bytes, first, at, types.codes_in(span), :elements, order)
          if layout.has(8) { layout.note_length(length_at) }
        }

        prove before.over_array(bytes, order, element) == layout.seams(at)
      }
      else => at += alignment
    }

    prove if code is not 'a' | 'v' { before.over_basic(bytes, order, code) == layout.seams(at) }
    if open == 0 { return (at, index) }
  }
}

// Passes over one basic value, and returns where it ends.
inline fn pass_basic(edit layout: Layout, bytes: [u8], at: Size, code: u8, order: Order) -> Size {
  spec all = (old layout).seams(at).over_basic(bytes, order, code)
  proved require at <= bytes.size <= max_message_size and all is not none
  proved require grammar.is_leaf_code(code) and code != 'v'
  claim all == layout.seams(result)

  layout.note_value(at, alignment_of(code))
  end_of_basic(bytes, at, code, order)
}

// Where one value for each of the types ends. This looks for no seams, so it jumps over every
// array.
pub fn end_of_values(bytes: [u8], start: Size, edit types: TypeReader, order: Order) -> Size {
  spec end = read_values(bytes, order, start, old types.codes)?.end
  proved require start <= bytes.size <= max_message_size and are_types(types.codes)
  proved require end is not none
  claim end == result
  decreases (bytes.size - start, 1)

  spec codes = types.codes
  var at = start, index: Size = 0
  while index < types.codes.size {
    invariant end == read_values(bytes, order, at, codes[index..])?.end
    decreases codes.size - index

    proof if codes[index] == 'a' { grammar.type_starts(codes, 0, index, codes.size) }
    proof places.step(bytes, order, at, codes, index, codes.size)
    code = types.codes[index]
    index += 1
    if code == 'a' {
      length_at = round_up(at, 4)
      at = round_up(length_at + 4, alignment_of(types.codes[index]))
        + order.load32(bytes, length_at)
      index = types.element_at(index).end
    } else if code == 'v' {
      at = end_of_variant(bytes, at, order)
    } else {
      at = end_of_basic(bytes, at, code, order)
    }
  }

  at
}

pub inline fn end_of_variant(bytes: [u8], at: Size, order: Order) -> Size {
  proved require at <= bytes.size <= max_message_size
    and reading.read_variant(bytes, order, at) is not none
  claim reading.read_variant(bytes, order, at)?.end == result
  decreases (bytes.size - at, 0)

  if containers.basic_in_variant(bytes, at) is some((code, value_at)) {
    return end_of_basic(bytes, value_at, code, order)
  }

  inner = containers.in_variant(bytes, at)
  var types = TypeReader(inner.codes, :single)

  // allow(may-not-terminate): that's proved under the `must terminate` in splice.stet.
  end_of_values(bytes, inner.at, edit types, order)
}

// A bracket has no bytes but its padding. Branching on the code, instead of looking up its
// alignment, lets the processor run ahead through an array.
pub inline fn end_of_basic(bytes: [u8], at: Size, code: u8, order: Order) -> Size {
  proved require reading.basic_end(bytes, order, at, code) is not none
  proved require grammar.opening(code) != 0 or (grammar.is_leaf_code(code) and code != 'v')
  claim reading.basic_end(bytes, order, at, code) == result

  match code {
    ')' | '}' => at
    '(' | '{' => round_up(at, 8)
    'y' => at + 1
    'n' | 'q' => round_up(at, 2) + 2
    'x' | 't' | 'd' => round_up(at, 8) + 8
    's' | 'o' => round_up(at, 4) + 5 + order.load32(bytes, round_up(at, 4))
    'g' => at + 2 + Int(bytes[at])
    else => round_up(at, 4) + 4
  }
}
