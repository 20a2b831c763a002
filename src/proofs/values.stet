part of values

pub proof fn layout_is_true(values: Values) {
  spec (start, end) = (Int(values.layout.start), Int(values.layout.end))
  claim read_until(values.message, values.order, start, end, values.signature) == values.pieces()
  claim Seams { at: start }.after(values.pieces()) == values.layout.seams(end)
  claim values.layout.seams(end).alignment() == format.largest_alignment(values.pieces())
  claim values.layout.ceiling.may_hold_descriptors or format.descriptor_count(values.pieces()) == 0

  seams.until_agrees(Seams { at: start }, values.message, values.order, end, values.signature)
  seams.alignment_is_largest(Seams { at: start }, values.pieces())
}

pub proof fn place_is_true(values: Values) {
  claim values.place().is_well_formed() and values.place().pieces() == values.pieces()
  claim values.layout.ceiling.may_hold_descriptors or format.descriptor_count(values.pieces()) == 0

  layout_is_true(values)
  seams.once(Seams { at: values.layout.start }, values.message, values.order, values.signature)
}

// Whether there's one value for each of the types between `at` and `end`, with and without the
// first one's padding.
spec fn fills(bytes: [u8], order: Order, at: Int, end: Int, codes: [u8]) -> Bool {
  codes.size > 0
    and are_types(codes)
    and 0 <= at
    and aligned(at, alignment_for(codes[0])) < end <= bytes.size
    and read_values(bytes, order, aligned(at, alignment_for(codes[0])), codes)?.end == end
    and read_until(bytes, order, aligned(at, alignment_for(codes[0])), end, codes) is not none
}

proof fn values_fill(bytes: [u8], order: Order, at: Int, end: Int, codes: [u8]) {
  require 0 <= at <= bytes.size,
    codes.size > 0,
    are_types(codes),
    read_values(bytes, order, at, codes)?.end == end
  claim fills(bytes, order, at, end, codes)

  reading.after_padding(bytes, order, at, codes)
  seams.once(Seams { at: aligned(at, alignment_for(codes[0])) }, bytes, order, codes)
}

// What's in a well-formed container is well formed.
proof fn contents(bytes: [u8], order: Order, start: Int, end: Int, codes: [u8]) {
  require 0 <= start <= bytes.size, is_type(codes), start % alignment_for(codes[0]) == 0
  require read_values(bytes, order, start, codes)?.end == end
  claim if codes[0] is '(' | '{' {
    codes.size > 2 and fills(bytes, order, start, end, codes[1..codes.size - 1])
  }

  claim if codes[0] == 'a' {
    is_type(codes[1..])
      and aligned(start + 4, alignment_for(codes[1])) <= end
      and read_until(bytes, order, aligned(start + 4, alignment_for(codes[1])), end, codes[1..])
        is not none
  }

  claim if codes[0] == 'v' {
    start < bytes.size
      and start + 1 + bytes[start] < bytes.size
      and is_type(bytes[start + 1..start + 1 + bytes[start]])
      and fills(
        bytes,
        order,
        start + 2 + bytes[start],
        end,
        bytes[start + 1..start + 1 + bytes[start]],
      )
  }

  size = codes.size
  if codes[0] is '(' | '{' {
    grammar.struct_is_type(codes, 0, size)
    grammar.types_of_slice(codes, 1, size - 1)
    first = Seams { at: start }.padded(8)
    seams.values_agree(Seams { at: start }, bytes, order, codes)
    prove first.over_values(bytes, order, codes[1..size])?.at == end
    seams.split(first, bytes, order, codes, 1, 1, size - 1, size)
    if first.over_values(bytes, order, codes[1..size - 1]) is some(last) {
      seams.step(last, bytes, order, codes, size - 1, size)
      prove last.at == end
    }

    seams.values_agree(first, bytes, order, codes[1..size - 1])
    values_fill(bytes, order, start, end, codes[1..size - 1])
  } else if codes[0] == 'a' {
    grammar.type_in_slice(codes, 0, size, size)
  } else if codes[0] == 'v' {
    prove grammar.level(codes, 1) == 0 and size == 1
    prove read_variant(bytes, order, start)?.end == end
    values_fill(
      bytes,
      order,
      start + 2 + bytes[start],
      end,
      bytes[start + 1..start + 1 + bytes[start]],
    )
  }
}

proof fn next_item(bytes: [u8], order: Order, at: Int, end: Int, codes: [u8], type_at: Int) {
  require 0 <= at < end <= bytes.size, are_types(codes), has_types(codes, type_at, codes.size)
  require type_at == 0 or type_at < codes.size,
    Seams { at }.over_rest(bytes, order, end, codes, type_at) is not none

  spec type_end = end_of_type(codes, type_at)
  claim type_at < codes.size
  claim grammar.has_type(codes, type_at, type_end)
    and has_types(codes, type_end, codes.size)
    and is_type(codes[type_at..type_end])
  claim read_values(bytes, order, at, codes[type_at..type_end]) is some(item)
    and at < item.end <= end
    and Seams { at: item.end }.over_rest(
      bytes,
      order,
      end,
      codes,
      if type_end == codes.size { 0 } else { type_end },
    ) is not none

  seams.next_item(Seams { at }, bytes, order, end, codes, type_at)
  seams.values_agree(Seams { at }, bytes, order, codes[type_at..type_end])
  if Seams { at }.over_values(bytes, order, codes[type_at..type_end]) is some(next) {
    seams.rest_agrees(
      next,
      bytes,
      order,
      end,
      codes,
      if type_end == codes.size { 0 } else { type_end },
    )
  }
}

proof fn one_basic(bytes: [u8], order: Order, at: Int, codes: [u8]) {
  require 0 <= at, codes.size == 1, is_leaf_code(codes[0]), codes[0] != 'v'
  claim is_type(codes)
  claim if basic_end(bytes, order, at, codes[0]) is some(end) {
    read_values(bytes, order, at, codes)?.end == end
      and Seams { at }.over_until(bytes, order, end, codes)
        == Seams { at }.padded(alignment_for(codes[0])).moved_to(end)
  }
}

// What a single number, string or path is.
proof fn one_piece(values: Values) {
  require values.is_one_value()

  spec (bytes, order, start) = (values.message, values.order, Int(values.layout.start))
  claim if values.signature == "u" {
    start + 4 <= bytes.size
      and values.pieces() == [format.uint32(reading.uint32_at(bytes, order, start))]
  }

  claim if values.signature == "s" or values.signature == "o" {
    start + 4 < values.layout.end
      and values.pieces() == [format.string(bytes[start + 4..values.layout.end - 1])]
  }

  seams.once(Seams { at: start }, bytes, order, values.signature)
  if values.signature == "u" or values.signature == "s" or values.signature == "o" {
    prove values.pieces() == reading.read_basic(bytes, order, start, values.signature[0])?.pieces
    reading.uint32_is_word(bytes, order, start)
  }
}

spec fn Values.is_one_value(self) -> Bool {
  is_type(@signature)
    and read_values(@message, @order, @layout.start, @signature)?.end == Int(@layout.end)
}

// Whether these are so many values of one type.
internal spec fn Items.are_elements(self, count: Int) -> Bool {
  is_type(@types.codes)
    and @type_at == 0
    and count == reading.count_until(@message, @order, @at, @end, @types.codes)
}
