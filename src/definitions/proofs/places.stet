part of places

// One reading after another.
spec fn both(first: Reading?, bytes: [u8], order: Order, codes: [u8]) -> Reading? {
  before = try first
  if not (0 <= before.end <= bytes.size) { return none }
  after = try read_values(bytes, order, before.end, codes)
  Reading { pieces: before.pieces + after.pieces, end: after.end }
}

// One step through the codes from `index` to `end`, as a loop takes it.
pub proof fn step(bytes: [u8], order: Order, at: Int, codes: [u8], index: Int, end: Int) {
  require 0 <= at <= bytes.size, 0 <= index < end <= codes.size

  spec all = read_values(bytes, order, at, codes[index..end])
  spec type_end = end_of_type(codes, index)
  claim if codes[index] == 'v' {
    all == both(read_variant(bytes, order, at), bytes, order, codes[index + 1..end])
  }

  claim if codes[index] is not 'a' | 'v' {
    all == both(read_basic(bytes, order, at, codes[index]), bytes, order, codes[index + 1..end])
  }

  claim if codes[index] == 'a' and has_type(codes, index, type_end) and type_end <= end {
    all == both(
      read_array(bytes, order, at, codes[index + 1..type_end]),
      bytes,
      order,
      codes[type_end..end],
    )
  }

  if codes[index] == 'a' and has_type(codes, index, type_end) and type_end <= end {
    grammar.type_in_slice(codes, index, type_end, end)
  }
}

// Types can be read in two goes, if none is cut in two.
proof fn split(
  bytes: [u8],
  order: Order,
  at: Int,
  codes: [u8],
  first: Int,
  index: Int,
  middle: Int,
  end: Int,
) {
  require 0 <= at <= bytes.size,
    has_types(codes, first, middle),
    first <= index <= middle <= end <= codes.size
  claim read_values(bytes, order, at, codes[index..end])
    == both(read_values(bytes, order, at, codes[index..middle]), bytes, order, codes[middle..end])
  decreases middle - index

  if index == middle { return }
  step(bytes, order, at, codes, index, end)
  step(bytes, order, at, codes, index, middle)
  if codes[index] == 'a' {
    grammar.type_starts(codes, first, index, middle)
    type_end = end_of_type(codes, index)
    if read_array(bytes, order, at, codes[index + 1..type_end]) is some(one) {
      split(bytes, order, one.end, codes, first, type_end, middle, end)
    }
  } else if codes[index] == 'v' {
    if read_variant(bytes, order, at) is some(one) {
      split(bytes, order, one.end, codes, first, index + 1, middle, end)
    }
  } else if read_basic(bytes, order, at, codes[index]) is some(one) {
    split(bytes, order, one.end, codes, first, index + 1, middle, end)
  }
}

// Whether the values are exactly those of `front` and then those of `back`.
pub spec fn Place.is_made_of(self, front: Place, back: Place) -> Bool {
  front.is_well_formed()
    and back.is_well_formed()
    and front.last().at == back.at
    and back.last() == @last()
    and @pieces() == front.pieces() + back.pieces()
    and descriptor_count(@pieces())
      == descriptor_count(front.pieces()) + descriptor_count(back.pieces())
}

// Well-formed values are their first and the rest.
pub proof fn first_and_next(place: Place) {
  require place.is_well_formed(), not place.is_done()
  claim place.is_made_of(place.first(), place.next()) and place.at < place.next().at
  claim is_type(place.first().types) and place.first().types[0] == place.types[0]
  claim has_type(place.types, 0, end_of_type(place.types, 0))
  claim if is_type(place.types) { place.first().types == place.types }

  codes = place.types
  grammar.first_type(codes, 0, codes.size)
  type_end = end_of_type(codes, 0)
  if place.end is none {
    grammar.types_of_slice(codes, type_end, codes.size)
    split(place.bytes, place.order, place.at, codes, 0, 0, type_end, codes.size)
  }

  reading.values_take_bytes(place.bytes, place.order, place.at, place.first().types)
  format.descriptors_of_both(place.first().pieces(), place.next().pieces())
}

// They're also any number of their first ones, and the rest.
pub proof fn run_and_rest(place: Place, count: Int) {
  require place.is_well_formed()

  spec later = place.after(count)
  claim place.is_made_of(place.up_to(later), later)
  claim (later.at == place.at) == (count <= 0 or place.is_done())
  claim place.up_to(later).is_done() == (later.at == place.at)
  claim later.types.size <= place.types.size
    and later.types == place.types[place.types.size - later.types.size..]
  claim if is_type(place.types) and later.at > place.at { place.up_to(later).types == place.types }

  decreases count

  if count <= 0 or place.is_done() { return }
  next = place.next()
  first_and_next(place)
  run_and_rest(next, count - 1)
  if place.end is none {
    codes = place.types
    (type_end, end) = (end_of_type(codes, 0), codes.size - later.types.size)
    prove next.up_to(later).types == codes[type_end..end]
    grammar.levels_of_slice(codes, type_end, end)
    prove has_types(codes, type_end, end)
    grammar.types_join(codes, 0, type_end, end)
    grammar.types_of_slice(codes, 0, end)
    split(place.bytes, place.order, place.at, codes, 0, 0, type_end, end)
  }

  prove place.up_to(later).rest()
    == Reading { pieces: place.first().pieces() + next.up_to(later).pieces(), end: later.at }
  format.descriptors_of_both(place.up_to(later).pieces(), later.pieces())
}

pub proof fn all_and_none(place: Place) {
  require place.is_well_formed()
  claim place.is_made_of(place, place.last()) and place.up_to(place.last()) == place
  claim (place.last().at == place.at) == place.is_done()

  if not place.is_done() { first_and_next(place) }
}

// What a well-formed container holds is well formed, and has all of its descriptors.
pub proof fn contents(place: Place) {
  require place.is_well_formed(), not place.is_done()

  spec codes = place.first().types
  claim (place.inside() is not none) == (codes[0] is '(' | '{' | 'a' | 'v')
  claim if place.inside() is some(inside) {
    inside.is_well_formed()
      and inside.last().at == place.next().at
      and descriptor_count(inside.pieces()) == descriptor_count(place.first().pieces())
  } else {
    descriptor_count(place.first().pieces()) == Int(codes[0] == 'h')
  }

  claim if codes[0] == 'v' { place.inside() is some(inside) and is_type(inside.types) }

  (bytes, order, at, size) = (place.bytes, place.order, place.at, codes.size)
  first_and_next(place)
  grammar.type_has_one_end(codes, 0, size)
  step(bytes, order, at, codes, 0, size)
  if codes[0] is '(' | '{' {
    grammar.struct_is_type(codes, 0, size)
    grammar.types_of_slice(codes, 1, size - 1)
    split(bytes, order, aligned(at, 8), codes, 1, 1, size - 1, size)
    if read_basic(bytes, order, at, codes[0]) is some(opening)
        and read_values(bytes, order, opening.end, codes[1..size - 1]) is some(members) {
      step(bytes, order, members.end, codes, size - 1, size)
      if read_basic(bytes, order, members.end, codes[size - 1]) is some(closing) {
        prove place.first().pieces() == opening.pieces + (members.pieces + closing.pieces)
        format.descriptors_of_both(members.pieces, closing.pieces)
        format.descriptors_of_both(opening.pieces, members.pieces + closing.pieces)
      }
    }
  } else if codes[0] == 'a' {
    grammar.type_in_slice(codes, 0, size, size)
  } else {
    prove grammar.level(codes, 1) == 0 and size == 1
    if codes[0] == 'v' and place.inside() is some(inside) {
      format.descriptors_of_both([:basic(1, [], bytes[at..inside.at])], inside.pieces())
    }
  }
}

// The values read the same without the first one's padding, as `Values` has them.
pub proof fn without_padding(place: Place) {
  require place.is_well_formed(), not place.is_done()

  spec start = aligned(place.at, alignment_for(place.types[0]))
  spec end = place.last().at
  claim start < end
    and read_until(place.bytes, place.order, start, end, place.types) == place.pieces()
  claim place.end is not none
    or read_values(place.bytes, place.order, start, place.types)?.end == end

  reading.after_padding(place.bytes, place.order, place.at, place.types)
  reading.values_take_bytes(place.bytes, place.order, place.at, place.types)
}

pub spec fn holds_numbers(place: Place) -> Bool {
  place.end is not none
    and place.types.size > 0
    and place.types[0] is 'y' | 'b' | 'n' | 'q' | 'i' | 'u' | 'x' | 't' | 'd' | 'h'
}

// An array's numbers are each as wide as their alignment.
pub proof fn numbers(place: Place, count: Int) {
  require place.is_well_formed(), holds_numbers(place), count >= 0

  spec width = alignment_for(place.types[0])

  require place.at % width == 0

  claim place.after(count) == Place { ..place, at: min(place.at + count * width, place.last().at) }
  claim (place.last().at - place.at) % width == 0

  decreases place.last().at - place.at

  if place.is_done() { return }
  prove place.next() == Place { ..place, at: place.at + width }
  numbers(place.next(), max(count - 1, 0))
}

pub proof fn clear_by_types(place: Place) {
  require place.is_well_formed()
  claim if clear.are_clear_types(place.types) { descriptor_count(place.pieces()) == 0 }

  if not clear.are_clear_types(place.types) { return }
  clear.values_by_types(place.bytes, place.order, place.at, place.types)
  if place.end is some(end) {
    clear.until_by_types(place.bytes, place.order, place.at, end, place.types)
  }
}
