part of convert

spec fn Reverser.place(self, out: [u8]) -> Place { Place { at: @at, to: @to, out } }

spec fn Reverser.has_counts(self) -> Bool { 0 <= @handled_bytes <= @to }

// Whether no more has been counted as handled since `before` than has been passed over.
spec fn Reverser.counts_from(self, before: Reverser) -> Bool {
  0 <= @handled_bytes - before.handled_bytes <= @to - before.to
}

// Where the byte at `at` comes from, when numbers of this width are reversed.
spec fn mirror(at: Int, width: Alignment) -> Int {
  claim result - result % width == at - at % width or at < 0

  match width {
    1 => at
    2 => at + 1 - 2 * (at % 2)
    4 => at + 3 - 2 * (at % 4)
    else => at + 7 - 2 * (at % 8)
  }
}

// Whether the first `size` bytes have been reversed in numbers of this width, and no others.
spec fn are_reversed(bytes: [u8], before: [u8], size: Int, width: Alignment) -> Bool {
  bytes.size == before.size
    and 0 <= size <= bytes.size
    and size % width == 0
    and (every i in 0..size { before.get(mirror(i, width)) == bytes[i] })
    and (every i in size..bytes.size { bytes[i] == before[i] })
}

// An array of numbers has no padding, so they can all be reversed in one pass.
proof fn only_numbers(place: Place, source: [u8], order: Order, end: Int, codes: [u8]) {
  require codes.size == 1, codes[0] is 'y' | 'n' | 'q' | 'b' | 'i' | 'u' | 'h' | 'x' | 't' | 'd'

  spec (width, size) = (alignment_for(codes[0]), end - place.at)

  require place.at % width == 0, place.to % width == 0

  claim if place.past_until(source, order, end, codes) is some(last) {
    size >= 0
      and size % width == 0
      and last.to == place.to + size
      and last.out.size == place.out.size
      and every i in 0..last.out.size {
        place.out.get(if place.to <= i < last.to { mirror(i, width) } else { i }) == last.out[i]
      }
  }

  decreases source.size - place.at

  if place.past_until(source, order, end, codes) is none { return }
  reversing.element_step(place, source, order, end, codes)
  if place.at != end and place.past_values(source, order, codes) is some(next) {
    reversing.only_basic(place, source, order, codes)
    prove next == Place {
      at: place.at + width,
      to: place.to + width,
      out: flipped(place.out, place.to, width),
    }

    only_numbers(next, source, order, end, codes)

    prove every i in next.to..place.to + size { next.to <= mirror(i, width) < place.to + size }
  }
}

// The steps through a property, whose type is `{sv}`.
proof fn property(place: Place, source: [u8], order: Order, codes: [u8]) {
  require codes == `{sv}`, place.past_values(source, order, codes) is not none

  spec key = Place { at: aligned(place.at, 8), to: aligned(place.to, 8), out: place.out }
  claim key.past_basic(source, order, 's')?.past_variant(source, order)
    == place.past_values(source, order, codes)

  reversing.step(place, source, order, codes, 0, 4)
  reversing.step(key, source, order, codes, 1, 4)
  if key.past_basic(source, order, 's') is some(value) {
    reversing.step(value, source, order, codes, 2, 4)
    if value.past_variant(source, order) is some(last) {
      reversing.step(last, source, order, codes, 3, 4)
      prove last.past_basic(source, order, '}') == last
      reversing.step(last, source, order, codes, 4, 4)
    }
  }
}

proof fn reversal_of(code: u8) {
  spec reversal = reversals[code]
  claim (reversal.width > 0) == (grammar.is_leaf_code(code) and code is not 'g' | 'v')
  claim if reversal.width > 0 {
    reversal.width == alignment_for(code)
      and reversal.text_mask == (if code is 's' | 'o' { 0xffff_ffff } else { 0 })
      and reversal.other_bytes == (1 << 64) - (1 << (8 * reversal.width))
  }
}

// The copy that a move has just written can be converted.
proof fn first_place(values: Values, before: [u8], out: [u8]) {
  require values.layout.start < values.layout.end
  require out
    == before + encoding(values.pieces(), before.size, values.order) + [0, 0, 0, 0, 0, 0, 0, 0]

  spec to = aligned(before.size, alignment_for(values.signature[0]))
  claim Place { at: values.layout.start, to, out }.past_until(
    values.message, values.order, values.layout.end, values.signature,
  ) is some(last)
    and last.to == out.size - 8
    and last.out.size == out.size
    and last.out[..last.to] == before + encoding(values.pieces(), before.size, other(values.order))

  checked.layout_is_true(values)
  writing.first_padding(values, before.size)
  reversing.same_size(values.pieces(), to)
  prove out[to..out.size - 8] == encoding(values.pieces(), to, values.order)
}
