part of survey

// Whether no value of these types, or inside one, can have an alignment of 8.
spec fn is_narrow(codes: [u8]) -> Bool {
  every code in codes { code != 'v' and alignment_for(code) < 8 }
}

// Whether each of the codes comes after a value that's at least as strictly aligned.
spec fn covers(found: Seams, codes: [u8]) -> Bool {
  every code in codes {
    (alignment_for(code) < 2 or found.two < nowhere)
      and (alignment_for(code) < 4 or found.four < nowhere)
  }
}

// Such values have no seams, so the survey can jump over them.
proof fn values_keep(found: Seams, bytes: [u8], order: Order, codes: [u8]) {
  require 0 <= found.at <= bytes.size, found.is_sorted()
  claim if is_narrow(codes)
      and covers(found, codes)
      and found.over_values(bytes, order, codes) is some(last) {
    last == found.moved_to(last.at)
  }

  decreases (bytes.size - found.at, codes.size, 1)

  if codes.size == 0 or not is_narrow(codes) or not covers(found, codes) { return }
  if codes[0] == 'a' {
    count = end_of_type(codes, 0)
    element = codes[1..count]
    if found.over_array(bytes, order, element) is some(next) {
      first = found.opened(alignment_for(element[0]))
      elements_keep(first, bytes, order, next.at, element)
      values_keep(next, bytes, order, codes[count..])
    }
  } else if found.over_basic(bytes, order, codes[0]) is some(next) {
    values_keep(next, bytes, order, codes[1..])
  }
}

proof fn elements_keep(found: Seams, bytes: [u8], order: Order, end: Int, codes: [u8]) {
  require 0 <= found.at <= bytes.size, found.is_sorted()
  claim if is_narrow(codes)
      and covers(found, codes)
      and found.over_until(bytes, order, end, codes) is some(last) {
    last == found.moved_to(end)
  }

  decreases (bytes.size - found.at, codes.size, 2)

  values_keep(found, bytes, order, codes)
  if found.over_values(bytes, order, codes) is some(next) and found.at < next.at {
    elements_keep(next, bytes, order, end, codes)
  }
}

// One time through such types finds all of their seams.
proof fn values_cover(found: Seams, bytes: [u8], order: Order, codes: [u8]) {
  require 0 <= found.at <= bytes.size <= max_message_size, found.is_sorted()
  claim if is_narrow(codes) and found.over_values(bytes, order, codes) is some(last) {
    covers(last, codes)
  }

  decreases codes.size

  if codes.size == 0 or not is_narrow(codes) { return }
  if codes[0] == 'a' {} else if found.over_basic(bytes, order, codes[0]) is some(next) {
    values_cover(next, bytes, order, codes[1..])
  }
}

// All that one step of `find_seams` relies on.
proof fn next_seams(found: Seams, bytes: [u8], order: Order, end: Int, codes: [u8], type_at: Int) {
  require 0 <= found.at < end, found.at <= bytes.size <= max_message_size, found.is_sorted()
  require are_types(codes), has_types(codes, type_at, codes.size), type_at < codes.size
  require not is_narrow(codes) or covers(found, codes[..type_at])

  spec all = found.over_rest(bytes, order, end, codes, type_at)

  require all is not none

  spec type_end = end_of_type(codes, type_at)
  claim has_type(codes, type_at, type_end) and has_types(codes, type_end, codes.size)
  claim if alignment_for(codes[type_at]) == 8 { all == found.padded(8).moved_to(end) }
  claim found.over_values(bytes, order, codes[type_at..type_end]) is some(next)
    and found.at < next.at <= end
    and (type_end == codes.size or next.at < end)
    and all
      == next.over_rest(bytes, order, end, codes, if type_end == codes.size { 0 } else { type_end })
    and (not is_narrow(codes) or covers(next, codes[..type_end]))
    and (not is_narrow(codes) or type_end < codes.size or all == next.moved_to(end))

  seams.next_item(found, bytes, order, end, codes, type_at)
  item = codes[type_at..type_end]
  values_cover(found, bytes, order, item)
  if found.over_values(bytes, order, item) is some(next) {
    if type_end < codes.size { seams.next_item(next, bytes, order, end, codes, type_end) }
    if is_narrow(codes) { elements_keep(next, bytes, order, end, codes) }

    if alignment_for(codes[type_at]) == 8 { prove next == found.padded(8).moved_to(next.at) }
  }
}

// What's known of the code at `index`, in the type from `start` to `end`.
proof fn next_code(codes: [u8], start: Int, index: Int, end: Int) {
  require has_type(codes, start, end), start <= index < end

  spec next = if codes[index] == 'a' { end_of_type(codes, index) } else { index + 1 }
  claim grammar.is_in_place(codes, index, end)
  claim if codes[index] == 'a' { has_type(codes, index, next) and next <= end }
  claim level(codes, next) == level(codes, index) + grammar.opening(codes[index])
  claim (next == end) == (level(codes, next) == level(codes, start))
}

proof fn variant_holds(found: Seams, bytes: [u8], order: Order) {
  require 0 <= found.at <= bytes.size, found.over_variant(bytes, order) is not none

  spec nul_at = found.at + 1 + bytes[found.at]
  spec codes = bytes[found.at + 1..nul_at]
  claim found.at < bytes.size
    and nul_at < bytes.size
    and is_type(codes)
    and end_of_type(codes, 0) == codes.size
  claim found.over_variant(bytes, order)
    == found.moved_to(nul_at + 1).over_values(bytes, order, codes[0..codes.size])
  claim if codes.size == 1 and codes[0] != 'v' {
    found.over_variant(bytes, order)
      == found.moved_to(nul_at + 1).over_basic(bytes, order, codes[0])
  }
}
