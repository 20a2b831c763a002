// What it means for values to be clear of descriptors, and the steps by which the walk shows that
// they are. None of this is built.

import ./seams { Seams }
import ../definitions/format { aligned, alignment_for, descriptor_count }
import ../definitions/grammar { are_types, end_of_type, has_type, has_types, is_type }
import ../definitions/reading {
  are_zeros, array_bounds, basic_end, read_array, read_basic, read_until, read_values, read_variant,
  signature_end,
}
import ../wire { Order }

// A place between two values. The functions below read on from it as those in reading.stet do, and
// return none if the values are malformed or hold a descriptor.
pub spec data Clear { at: Int }

pub spec fn Clear.over_values(self, bytes: [u8], order: Order, codes: [u8]) -> Clear? {
  opaque

  claim if result is some(next) { 0 <= @at <= next.at <= bytes.size }

  if 0 <= @at <= bytes.size { past(try read_values(bytes, order, @at, codes)) } else { none }
}

pub spec fn Clear.over_until(self, bytes: [u8], order: Order, end: Int, codes: [u8]) -> Clear? {
  opaque

  claim if result is some(next) { 0 <= @at <= end <= bytes.size and next.at == end }
  claim if @at == end and 0 <= end <= bytes.size { result == self }

  if not (0 <= @at <= bytes.size) { return none }
  past(reading.Reading { pieces: try read_until(bytes, order, @at, end, codes), end })
}

pub spec fn Clear.over_array(self, bytes: [u8], order: Order, element: [u8]) -> Clear? {
  opaque

  claim if result is some(next) { 0 <= @at < next.at <= bytes.size }

  if 0 <= @at <= bytes.size { past(try read_array(bytes, order, @at, element)) } else { none }
}

pub spec fn Clear.over_variant(self, bytes: [u8], order: Order) -> Clear? {
  opaque

  claim if result is some(next) { 0 <= @at < next.at <= bytes.size }

  if 0 <= @at <= bytes.size { past(try read_variant(bytes, order, @at)) } else { none }
}

pub spec fn Clear.over_basic(self, bytes: [u8], order: Order, code: u8) -> Clear? {
  if @at < 0 or code == 'h' { none } else { Clear { at: try basic_end(bytes, order, @at, code) } }
}

// Like `over_until`, but the first time through the types starts at `type_at`.
pub spec fn Clear.over_rest(
  self,
  bytes: [u8],
  order: Order,
  end: Int,
  codes: [u8],
  type_at: Int,
) -> Clear? {
  require 0 <= type_at <= codes.size

  if type_at == 0 { return @over_until(bytes, order, end, codes) }
  (try @over_values(bytes, order, codes[type_at..])).over_until(bytes, order, end, codes)
}

spec fn past(found: reading.Reading) -> Clear? {
  if descriptor_count(found.pieces) == 0 { Clear { at: found.end } } else { none }
}

// Whether the types alone show that there's no descriptor.
pub spec fn are_clear_types(codes: [u8]) -> Bool {
  every code in codes { code is not 'h' | 'v' }
}

proof fn basic_agrees(at: Int, bytes: [u8], order: Order, code: u8) {
  require 0 <= at
  claim if read_basic(bytes, order, at, code) is some(one) {
    Clear { at }.over_basic(bytes, order, code) == past(one)
  } else {
    Clear { at }.over_basic(bytes, order, code) is none
  }
}

// One step through the codes from `index` to `end`, as a loop takes it.
pub proof fn step(at: Int, bytes: [u8], order: Order, codes: [u8], index: Int, end: Int) {
  require 0 <= at <= bytes.size, 0 <= index < end <= codes.size

  spec here = Clear { at }
  spec all = here.over_values(bytes, order, codes[index..end])
  spec type_end = end_of_type(codes, index)
  claim if codes[index] == 'v' {
    all == here.over_variant(bytes, order)?.over_values(bytes, order, codes[index + 1..end])
  }

  claim if codes[index] is not 'a' | 'v' {
    all == here.over_basic(bytes, order, codes[index])
      ?.over_values(bytes, order, codes[index + 1..end])
  }

  claim if codes[index] == 'a' and has_type(codes, index, type_end) and type_end <= end {
    all == here.over_array(bytes, order, codes[index + 1..type_end])
      ?.over_values(bytes, order, codes[type_end..end])
  }

  if codes[index] == 'a' and not (has_type(codes, index, type_end) and type_end <= end) { return }
  if codes[index] == 'a' { grammar.type_in_slice(codes, index, type_end, end) }
  basic_agrees(at, bytes, order, codes[index])
  next = if codes[index] == 'a' { type_end } else { index + 1 }
  one = match codes[index] {
    'a' => read_array(bytes, order, at, codes[index + 1..type_end])
    'v' => read_variant(bytes, order, at)
    else => read_basic(bytes, order, at, codes[index])
  }

  if one is some(first) and read_values(bytes, order, first.end, codes[next..end]) is some(rest) {
    format.descriptors_of_both(first.pieces, rest.pieces)
  }
}

pub proof fn no_values(at: Int, bytes: [u8], order: Order, codes: [u8]) {
  require 0 <= at <= bytes.size
  claim if codes.size == 0 {
    Clear { at }.over_values(bytes, order, codes) == Clear { at }
  }
}

// One step through an array's elements.
pub proof fn next_element(at: Int, bytes: [u8], order: Order, end: Int, codes: [u8]) {
  require 0 <= at <= bytes.size, at != end, are_types(codes), codes.size > 0
  claim Clear { at }.over_until(bytes, order, end, codes)
    == Clear { at }.over_values(bytes, order, codes)?.over_until(bytes, order, end, codes)

  if read_values(bytes, order, at, codes) is some(first)
      and read_until(bytes, order, first.end, end, codes) is some(rest) {
    format.descriptors_of_both(first.pieces, rest)
  }
}

// An array is clear if its elements are, whatever follows them.
pub proof fn in_array(at: Int, bytes: [u8], order: Order, element: [u8]) {
  require 0 <= at <= bytes.size, element.size > 0
  claim if array_bounds(bytes, order, at, alignment_for(element[0])) is some((start, end)) {
    Clear { at }.over_array(bytes, order, element)
      == Clear { at: start }.over_until(bytes, order, end, element)
  }

  claim if array_bounds(bytes, order, at, alignment_for(element[0])) is some((start, end))
      and Clear { at: start }.over_until(bytes[..end], order, end, element) is not none {
    Clear { at }.over_array(bytes, order, element) == Clear { at: end }
  }

  if array_bounds(bytes, order, at, alignment_for(element[0])) is some((start, end)) {
    reading.until_in_prefix(bytes[..end], bytes, order, start, end, element)
  }
}

// A variant is clear if its value is.
pub proof fn in_variant(at: Int, bytes: [u8], order: Order) {
  claim if signature_end(bytes, at) is some(end) and is_type(bytes[at + 1..end - 1]) {
    Clear { at }.over_variant(bytes, order)
      == Clear { at: end }.over_values(bytes, order, bytes[at + 1..end - 1])
  }
}

// The same steps, for a signature that's exactly one type.
pub proof fn only_type(at: Int, bytes: [u8], order: Order, codes: [u8]) {
  require 0 <= at <= bytes.size

  spec here = Clear { at }
  spec all = here.over_values(bytes, order, codes)
  claim if codes.size == 1 and codes[0] == 'v' { all == here.over_variant(bytes, order) }
  claim if codes.size == 1 and codes[0] is not 'a' | 'v' {
    all == here.over_basic(bytes, order, codes[0])
  }

  claim if is_type(codes) and codes[0] == 'a' { all == here.over_array(bytes, order, codes[1..]) }
}

pub proof fn values_by_types(bytes: [u8], order: Order, at: Int, codes: [u8]) {
  require 0 <= at <= bytes.size, are_clear_types(codes)
  claim if read_values(bytes, order, at, codes) is some(found) {
    descriptor_count(found.pieces) == 0
  }

  decreases (bytes.size - at, codes.size, 1)

  if codes.size == 0 { return }
  count = if codes[0] == 'a' { end_of_type(codes, 0) } else { 1 }
  one = if codes[0] == 'a' {
    read_array(bytes, order, at, codes[1..count])
  } else {
    read_basic(bytes, order, at, codes[0])
  }

  if one is some(first) and read_values(bytes, order, first.end, codes[count..]) is some(rest) {
    if codes[0] == 'a'
        and array_bounds(bytes, order, at, alignment_for(codes[1])) is some((start, end)) {
      until_by_types(bytes, order, start, end, codes[1..count])
    }

    format.descriptors_of_one(first.pieces[0])
    values_by_types(bytes, order, first.end, codes[count..])
    format.descriptors_of_both(first.pieces, rest.pieces)
  }
}

pub proof fn until_by_types(bytes: [u8], order: Order, at: Int, end: Int, codes: [u8]) {
  require 0 <= at <= bytes.size, are_clear_types(codes)
  claim if read_until(bytes, order, at, end, codes) is some(pieces) {
    descriptor_count(pieces) == 0
  }

  decreases (bytes.size - at, codes.size, 2)

  values_by_types(bytes, order, at, codes)
  if at != end
      and read_values(bytes, order, at, codes) is some(first)
      and first.end > at
      and read_until(bytes, order, first.end, end, codes) is some(rest) {
    until_by_types(bytes, order, first.end, end, codes)
    format.descriptors_of_both(first.pieces, rest)
  }
}

// Well-formed values of such types are clear.
pub proof fn elements_by_types(found: Seams, bytes: [u8], order: Order, end: Int, codes: [u8]) {
  require 0 <= found.at <= bytes.size
  claim if are_clear_types(codes) and found.over_until(bytes, order, end, codes) is not none {
    Clear { at: found.at }.over_until(bytes, order, end, codes) == Clear { at: end }
  }

  seams.until_agrees(found, bytes, order, end, codes)
  if are_clear_types(codes) { until_by_types(bytes, order, found.at, end, codes) }
}

// So is a variant that holds one.
pub proof fn variant_by_type(found: Seams, bytes: [u8], order: Order) {
  spec at = found.at

  require 0 <= at < bytes.size

  claim if found.over_variant(bytes, order) is some(next)
      and every i in at + 1..at + 1 + bytes[at] { bytes[i] is not 'h' | 'v' } {
    Clear { at }.over_variant(bytes, order) == Clear { at: next.at }
  }

  seams.variant_agrees(found, bytes, order)
  in_variant(at, bytes, order)
  if signature_end(bytes, at) is some(end) and are_clear_types(bytes[at + 1..end - 1]) {
    values_by_types(bytes, order, end, bytes[at + 1..end - 1])
  }
}

// All that's left of a property after its key is a variant.
pub proof fn after_key(at: Int, bytes: [u8], order: Order, key_end: Int) {
  require 0 <= at <= bytes.size

  spec start = aligned(at, 8)
  claim if are_zeros(bytes, at, start) and basic_end(bytes, order, start, 's') == key_end {
    Clear { at }.over_values(bytes, order, `{sv}`)
      == Clear { at: key_end }.over_variant(bytes, order)
  }

  if are_zeros(bytes, at, start) and basic_end(bytes, order, start, 's') == key_end {
    step(at, bytes, order, `{sv}`, 0, 4)
    step(start, bytes, order, `{sv}`, 1, 4)
    step(key_end, bytes, order, `{sv}`, 2, 4)
    if Clear { at: key_end }.over_variant(bytes, order) is some(last) {
      step(last.at, bytes, order, `{sv}`, 3, 4)
    }
  }
}

// Types can be read in two goes, if none is cut in two.
pub proof fn split(
  at: Int,
  bytes: [u8],
  order: Order,
  codes: [u8],
  first: Int,
  index: Int,
  middle: Int,
  end: Int,
) {
  require 0 <= at <= bytes.size,
    has_types(codes, first, middle),
    first <= index <= middle <= end <= codes.size

  spec here = Clear { at }
  claim here.over_values(bytes, order, codes[index..end])
    == here
      .over_values(bytes, order, codes[index..middle])
      ?.over_values(bytes, order, codes[middle..end])

  decreases middle - index

  if index == middle { return }
  step(at, bytes, order, codes, index, end)
  step(at, bytes, order, codes, index, middle)
  if codes[index] == 'a' {
    grammar.type_starts(codes, first, index, middle)
    type_end = end_of_type(codes, index)
    if here.over_array(bytes, order, codes[index + 1..type_end]) is some(next) {
      split(next.at, bytes, order, codes, first, type_end, middle, end)
    }
  } else if codes[index] == 'v' {
    if here.over_variant(bytes, order) is some(next) {
      split(next.at, bytes, order, codes, first, index + 1, middle, end)
    }
  } else if here.over_basic(bytes, order, codes[index]) is some(next) {
    split(next.at, bytes, order, codes, first, index + 1, middle, end)
  }
}

// Values that are clear when they're read once are also clear until their end, and the first one's
// padding can be left out.
pub proof fn once(at: Int, bytes: [u8], order: Order, codes: [u8]) {
  require 0 <= at <= bytes.size, are_types(codes)

  spec start = if codes.size == 0 { at } else { aligned(at, alignment_for(codes[0])) }
  claim if Clear { at }.over_values(bytes, order, codes) is some(last) {
    read_values(bytes, order, at, codes)?.end == last.at
      and Clear { at: start }.over_until(bytes, order, last.at, codes) == last
  }

  if codes.size > 0 and read_values(bytes, order, at, codes) is not none {
    reading.after_padding(bytes, order, at, codes)
    seams.once(Seams { at: start }, bytes, order, codes)
  }
}

// One step through clear values, to the end of the one whose type starts at `type_at`.
pub proof fn next_item(at: Int, bytes: [u8], order: Order, end: Int, codes: [u8], type_at: Int) {
  require 0 <= at < end <= bytes.size,
    are_types(codes),
    has_types(codes, type_at, codes.size),
    type_at < codes.size

  spec type_end = end_of_type(codes, type_at)
  claim if Clear { at }.over_rest(bytes, order, end, codes, type_at) is not none {
    Clear { at }.over_values(bytes, order, codes[type_at..type_end]) is some(next)
      and next.over_rest(
        bytes,
        order,
        end,
        codes,
        if type_end == codes.size { 0 } else { type_end },
      ) is not none
  }

  next_element(at, bytes, order, end, codes)
  split(at, bytes, order, codes, type_at, type_at, type_end, codes.size)
}

// What's in a clear container is clear.
pub proof fn contents(start: Int, bytes: [u8], order: Order, end: Int, codes: [u8]) {
  require 0 <= start < end <= bytes.size, is_type(codes), start % alignment_for(codes[0]) == 0
  require read_values(bytes, order, start, codes)?.end == end
  require Clear { at: start }.over_until(bytes, order, end, codes) is not none

  claim if codes[0] is '(' | '{' {
    codes.size > 2
      and Clear { at: start }.over_until(bytes, order, end, codes[1..codes.size - 1]) is not none
  }

  claim if codes[0] == 'a' {
    Clear { at: aligned(start + 4, alignment_for(codes[1])) }.over_until(
      bytes,
      order,
      end,
      codes[1..],
    ) is not none
  }

  spec nul_at = start + 1 + bytes[start]
  claim if codes[0] == 'v' {
    nul_at < bytes.size
      and Clear { at: aligned(nul_at + 1, alignment_for(bytes[start + 1])) }.over_until(
        bytes,
        order,
        end,
        bytes[start + 1..nul_at],
      ) is not none
  }

  size = codes.size
  next_element(start, bytes, order, end, codes)
  if codes[0] is '(' | '{' {
    grammar.struct_is_type(codes, 0, size)
    grammar.types_of_slice(codes, 1, size - 1)
    step(start, bytes, order, codes, 0, size)
    split(start, bytes, order, codes, 1, 1, size - 1, size)
    if Clear { at: start }.over_values(bytes, order, codes[1..size - 1]) is some(last) {
      only_type(last.at, bytes, order, codes[size - 1..size])
    }
  } else if codes[0] == 'v' {
    in_variant(start, bytes, order)
    once(nul_at + 1, bytes, order, bytes[start + 1..nul_at])
  }
}
