part of walk

// What's known of the code at `index`, if the types from `first` are valid up to there or to
// `valid_end`.
proof fn next_code(codes: [u8], first: Int, index: Int, valid_end: Int) {
  require first <= index < codes.size, has_types(codes, first, max(index, valid_end))

  spec type_end = end_of_type(codes, index)
  claim level(codes, index + 1) == level(codes, index) + grammar.opening(codes[index])
  claim if is_leaf_code(codes[index]) { has_types(codes, first, max(index + 1, valid_end)) }
  claim if index < valid_end {
    grammar.is_in_place(codes, index, valid_end) and level(codes, index + 1) >= level(codes, first)
  }

  claim if index < valid_end and codes[index] == 'a' {
    has_type(codes, index, type_end) and type_end <= valid_end
  }
}

proof fn property_is_a_type() { claim is_type(`{sv}`) and is_type(`a{sv}`) }

proof fn properties_are_a_type(codes: [u8], first: Int, index: Int, valid_end: Int) {
  require first <= index < codes.size, has_types(codes, first, max(index, valid_end))
  require codes[index] == 'a', appears_at(codes, `{sv}`, index + 1)
  claim has_type(codes, index, index + 5) and end_of_type(codes, index) == index + 5
  claim codes[index + 1..index + 5] == `{sv}`
  claim has_types(codes, first, max(index + 5, valid_end))
}

// The types that have their own code, when they're the whole signature.
proof fn usual_variants(seams: Seams, bytes: [u8], order: Order, codes: [u8]) {
  require 0 <= seams.at <= bytes.size

  spec all = seams.over_values(bytes, order, codes)
  claim if codes.size == 1 and is_leaf_code(codes[0]) {
    is_type(codes)
      and all
        == if codes[0] == 'v' {
          seams.over_variant(bytes, order)
        } else {
          seams.over_basic(bytes, order, codes[0])
        }
  }

  claim if codes.size == 2 and codes[0] == 'a' and is_leaf_code(codes[1]) {
    is_type(codes) and is_type(codes[1..]) and all == seams.over_array(bytes, order, codes[1..])
  }

  claim if codes == `a{sv}` {
    is_type(codes) and all == seams.over_array(bytes, order, `{sv}`)
  }
}

proof fn element_shapes(element: [u8]) {
  require is_type(element)
  claim if is_leaf_code(element[0]) { element.size == 1 }
  claim if element[0] == 's' { element == "s" }
  claim if grammar.opening(element[0]) > 0 {
    element.size > 2 and grammar.opening(element[element.size - 1]) < 0
  }
}

proof fn numbers_fill(seams: Seams, bytes: [u8], order: Order, element: [u8]) {
  require element.size == 1, element[0] is 'y' | 'n' | 'q' | 'i' | 'u' | 'h' | 'x' | 't' | 'd'

  spec width = alignment_for(element[0])

  require 0 <= seams.at <= bytes.size,
    seams.padded(width) == seams,
    (bytes.size - seams.at) % width == 0

  claim seams.over_until(bytes, order, bytes.size, element) == seams.moved_to(bytes.size)

  decreases bytes.size - seams.at

  if seams.at < bytes.size { numbers_fill(seams.skip(width), bytes, order, element) }
}

proof fn next_row(before: Seams, bytes: [u8], order: Order, element: [u8]) {
  require 0 <= before.at < bytes.size, is_type(element)
  claim if before.over_values(bytes, order, element) is some(next) {
    before.at < next.at
      and (rows.are_rows(bytes, order, before.at, element)
        or not rows.are_rows(bytes, order, next.at, element))
  }

  seams.next_element(before, bytes, order, bytes.size, element)
  seams.values_agree(before, bytes, order, element)
}

proof fn tag_bytes(bytes: [u8], at: Int) {
  require 0 <= at, at + 4 <= bytes.size

  spec tag = bytes.load_le32(at)
  claim if tag & 0xff00_ffff == 0x100 {
    bytes[at] == 0 and bytes[at + 1] == 1 and bytes[at + 3] == 0
  }

  claim if tag == tag_of_array('s') or tag == tag_of_array('y') {
    bytes[at] == 0
      and bytes[at + 1] == 2
      and bytes[at + 2] == 'a'
      and bytes[at + 3] == (if tag == tag_of_array('s') { 's' } else { 'y' })
  }
}

// All that's left of a property after its key is a variant.
proof fn after_key(before: Seams, bytes: [u8], order: Order, key_end: Int) {
  require 0 <= before.at <= bytes.size, before.is_past()

  spec start = aligned(before.at, 8)
  claim if are_zeros(bytes, before.at, start) and basic_end(bytes, order, start, 's') == key_end {
    before.over_values(bytes, order, `{sv}`) == before.moved_to(key_end).over_variant(bytes, order)
  }

  if are_zeros(bytes, before.at, start) and basic_end(bytes, order, start, 's') == key_end {
    prove before.over_basic(bytes, order, '{') == before.moved_to(start)
    seams.step(before.moved_to(start), bytes, order, `{sv}`, 1, 4)
    prove before.moved_to(start).over_basic(bytes, order, 's') == before.moved_to(key_end)
  }
}

proof fn basic_variant(before: Seams, bytes: [u8], order: Order) {
  spec at = before.at

  require 0 <= at, at + 3 <= bytes.size, bytes[at] == 1, bytes[at + 2] == 0, before.is_past()

  claim if is_leaf_code(bytes[at + 1])
      and bytes[at + 1] != 'v'
      and basic_end(bytes, order, at + 3, bytes[at + 1]) is some(end) {
    before.over_variant(bytes, order) == before.moved_to(end)
  }
}

proof fn array_variant(before: Seams, bytes: [u8], order: Order, start: Int, end: Int) {
  spec at = before.at

  require 0 <= at, at + 4 <= bytes.size, before.is_past()
  require bytes[at] == 2, bytes[at + 1] == 'a', bytes[at + 2] is 's' | 'y', bytes[at + 3] == 0
  require reading.array_bounds(bytes, order, at + 4, 4) == (start, end)
  require bytes[at + 2] == 'y'
    or before.moved_to(start).over_until(bytes[..end], order, end, "s") is not none

  claim before.over_variant(bytes, order) == before.moved_to(end)

  codes = bytes[at + 1..at + 3]
  element = codes[1..]
  first = before.moved_to(start)
  usual_variants(before.skip(4), bytes, order, codes)
  if element[0] == 'y' { numbers_fill(first, bytes[..end], order, element) }
  seams.until_in_prefix(first, bytes[..end], bytes, order, end, element)
}

spec fn Walker.seams(self, at: Int) -> Seams { @layout.seams(at) }

// Whether no descriptor has been met.
spec fn Walker.is_clear(self) -> Bool { not @layout.ceiling.may_hold_descriptors }

// Whether the layout is that of one value for each of the types, which follow `at`.
pub spec fn is_sequence(
  layout: Layout,
  bytes: [u8],
  at: Int,
  signature: [u8],
  order: Order,
) -> Bool {
  start = if signature.size == 0 { at } else { aligned(at, alignment_for(signature[0])) }
  layout.start == start
    and are_zeros(bytes, at, start)
    and are_types(signature)
    and Seams { at: start }.over_values(bytes, order, signature) == layout.seams(layout.end)
    and (layout.ceiling.may_hold_descriptors
      or Clear { at: start }.over_values(bytes, order, signature) == Clear { at: layout.end })
}
