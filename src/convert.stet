// Moves values into a message of the other byte order. They're moved as they would be in their own
// order, and then each number is reversed in place. Text, single bytes and padding that's the
// same size in both places are left as they were copied.

part proofs/convert

import ./containers
import ./type_reader { Span, TypeReader }
import ./values as checked { Values }
import ./wire {
  Alignment, Order, Problem, alignment_of, max_message_size, max_signature_size, padding, round_up,
}
import ./writer as writing { Writer }
import ./definitions/format { aligned, alignment_for, encoding }
import ./definitions/grammar { has_types, is_type }
import ./definitions/joined { lands_in_step }
import ./definitions/reading
import ./proofs/reversing { Place, flipped, other }

pub simd fn add_values(edit writer: Writer, values: Values) fails Problem {
  require values.order != writer.order
  proved require writer.has_counts() and values.layout.start < values.layout.end
  claim if succeeds {
    writer.has_added(old writer, encoding(values.pieces(), old writer.bytes.size, writer.order))
  }

  // Reversing the numbers takes no more copies than the move did.
  claim writer.stretches
    <= old writer.stretches + if lands_in_step(values, old writer.bytes.size) { 1 } else { 4 }

  start = round_up(writer.bytes.size, alignment_of(values.signature[0]))
  copied_before = writer.copied_bytes
  writer.add_values(values)

  // A number of any width is reversed as a part of eight bytes, which may reach past the end.
  size = writer.bytes.size
  writer.bytes.extend([u8(0); 8])
  proof first_place(values, old writer.bytes, writer.bytes)
  first = Reverser { at: values.start(), to: start }
  var types = TypeReader(values.signature, values.form)
  last = first.after_all(values, values.layout.end, edit types, types.all(), edit writer.bytes)
  writer.bytes.truncate(size)

  // This replaces the move's own count, so that a length that it corrected counts only once.
  writer.copied_bytes = copied_before + (size - start - last.handled_bytes)
}

// The same place in the source and in its copy, and how many of the copy's bytes so far are new
// padding or reversed numbers.
type Reverser { at: Size, to: Size, handled_bytes: Int = 0 }

// Converts values of the span's types until `end`. It starts past the first one's padding.
simd fn Reverser.after_all(
  take self,
  values: Values,
  end: Size,
  edit types: TypeReader,
  span: Span,
  edit out: [u8],
) -> Reverser {
  require span.start < span.end <= types.codes.size
  spec codes = (old types).codes_in(span)
  spec all = (old self).place(old out).past_until(values.message, values.order, end, codes)
  proved require @has_counts()
    and all is not none
    and has_types(types.codes, span.start, span.end)
    and @at < end
  proved require @at % alignment_for(codes[0]) == 0 and @to % alignment_for(codes[0]) == 0
  claim all == result.place(out) and result.counts_from(old self)
  decreases (values.message.size - @at, 2)

  signature = types.codes_in(span)
  proof reversing.element_step(@place(out), values.message, values.order, end, signature)
  source = values.message
  order = values.order
  match signature {
    ['y'] => {
      proof only_numbers(@place(out), source, order, end, signature)
      @pass(end - @at)
    }
    ['n' | 'q' | 'b' | 'i' | 'u' | 'h' | 'x' | 't' | 'd'] => {
      proof only_numbers(@place(out), source, order, end, signature)
      size = end - @at
      reverse_numbers(edit out[@to..@to + size], alignment_of(signature[0]))
      @pass_reversed(size)
    }
    ['s' | 'o'] => {
      while @at < end {
        invariant all == @place(out).past_until(source, order, end, signature)
          and @counts_from(old self)
        decreases end - @at

        proof reversing.element_step(@place(out), source, order, end, signature)
        proof reversing.only_basic(@place(out), source, order, signature)
        @reverse_string(source, order, edit out)
      }
    }
    ['{', 's', 'v', '}'] => {
      while @at < end {
        invariant all == @place(out).past_until(source, order, end, signature)
          and @counts_from(old self)
        invariant old @at <= @at
        decreases end - @at

        proof reversing.element_step(@place(out), source, order, end, signature)
        proof property(@place(out), source, order, signature)
        @align(8)
        @reverse_string(source, order, edit out)
        @reverse_variant(values, edit out)
      }
    }
    else => {
      while @at < end {
        invariant all == @place(out).past_until(source, order, end, signature)
          and @counts_from(old self)
        invariant old @at <= @at
        decreases end - @at

        proof reversing.element_step(@place(out), source, order, end, signature)
        @reverse_members(values, edit types, span, edit out)
      }
    }
  }

  proof if all == @place(out).past_until(source, order, end, signature) {
    reversing.element_step(@place(out), source, order, end, signature)
  }

  self
}

inline fn Reverser.reverse_variant(edit self, values: Values, edit out: [u8]) {
  spec all = (old self).place(old out).past_variant(values.message, values.order)
  proved require @has_counts() and all is not none
  claim all == @place(out) and @counts_from(old self)
  decreases (values.message.size - @at, 0)

  proof reversing.variant_step(@place(out), values.message, values.order)
  inner = containers.in_variant(values.message, @at).codes
  @pass(inner.size + 2)
  proof reversal_of(inner[0])
  if reversals[inner[0]].width > 0 {
    prove grammar.level(inner, 1) == 0 and inner.size == 1
    proof reversing.only_basic(@place(out), values.message, values.order, inner)
    return @reverse_basic(values.message, values.order, inner[0], edit out)
  }

  // allow(may-not-terminate): that's proved under the `must terminate` in splice.stet.
  self = @after_one(values, inner, edit out)
}

// Converts one value. Taking a copy of the reverser lets the caller keep its own in registers.
simd fn Reverser.after_one(take self, values: Values, signature: [u8], edit out: [u8]) -> Reverser {
  spec all = (old self).place(old out).past_values(values.message, values.order, signature)
  proved require @has_counts() and all is not none
  proved require is_type(signature) and signature.size <= max_signature_size
  claim all == result.place(out) and result.counts_from(old self)
  decreases (values.message.size - @at, 2)

  var types = TypeReader(signature, :single)
  @reverse_members(values, edit types, types.all(), edit out)
  self
}

// Converts one value for each type in the span.
inline fn Reverser.reverse_members(
  edit self,
  values: Values,
  edit types: TypeReader,
  span: Span,
  edit out: [u8],
) {
  require span.start <= span.end <= types.codes.size
  spec all =
    (old self).place(old out).past_values(values.message, values.order, (old types).codes_in(span))
  proved require @has_counts() and all is not none and has_types(types.codes, span.start, span.end)
  claim all == @place(out) and @counts_from(old self)
  decreases (values.message.size - @at, 1)

  source = values.message
  spec signature = types.codes
  var index = span.start
  while index < span.end {
    invariant span.start <= index <= span.end and old @at <= @at and @counts_from(old self)
    invariant all == @place(out).past_values(source, values.order, signature[index..span.end])

    proof reversing.step(@place(out), source, values.order, signature, index, span.end)
    proof if signature[index] == 'a' {
      reversing.array_step(
        @place(out),
        source,
        values.order,
        signature,
        span.start,
        index,
        span.end,
      )
    }

    proof reversal_of(signature[index])
    prove grammar.is_in_place(signature, index, span.end)
    code = types.codes[index]
    index += 1
    if reversals[code].width > 0 {
      @reverse_basic(source, values.order, code, edit out)
    } else if code == 'a' {
      element = types.element_at(index)
      length = @reverse_length(source, values.order, edit out)
      @align(alignment_of(types.codes[index]))
      proof reversing.element_step(
        @place(out),
        source,
        values.order,
        @at + length,
        types.codes_in(element),
      )
      if length > 0 {
        self = @after_all(values, @at + length, edit types, element, edit out)
      }

      index = element.end
    } else if code == 'v' {
      @reverse_variant(values, edit out)
    } else if code == 'g' {
      @pass(2 + Int(source[@at]))
    } else {
      @align(alignment_of(code))
    }
  }

  proof reversing.step(@place(out), source, values.order, signature, index, span.end)
}

inline fn Reverser.reverse_string(edit self, source: [u8], order: Order, edit out: [u8]) {
  spec place = (old self).place(old out)
  spec all = place.past_basic(source, order, 's') else place.past_basic(source, order, 'o')
  proved require @has_counts() and all is not none
  claim all == @place(out) and @counts_from(old self)

  @pass(Int(@reverse_length(source, order, edit out)) + 1)
}

// Converts the length of a string or an array, and returns it.
inline fn Reverser.reverse_length(edit self, source: [u8], order: Order, edit out: [u8]) -> u32 {
  spec at = aligned(old @at, 4)
  spec to = aligned(old @to, 4)
  proved require at + 4 <= source.size and to + 4 <= out.size
  proved require @has_counts()
  claim @at == at + 4 and @to == to + 4 and @counts_from(old self)
  claim out == flipped(old out, to, 4) and result == reading.uint32_at(source, order, at)

  @align(4)
  length = order.load32(source, @at)
  out.store_le32(@to, out.load_be32(@to))
  @pass_reversed(4)
  length
}

// How to reverse a number, or the one that a string or a path starts with. The width is 0 for every
// other type.
type Reversal { width: Width = 0, text_mask: u32 = 0, other_bytes: u64 = 0 }
type Width = u8 where it <= 8

const reversals: [Reversal; 256] = all_reversals()

fn all_reversals() -> [Reversal; 256] {
  var all = [Reversal {}; 256]
  for code in "ybnqiuxtdhso".bytes {
    width = alignment_of(code)
    all[code] = Reversal {
      width: u8(width),
      text_mask: if code is 's' | 'o' { u32.max_value() } else { 0 },
      other_bytes: ~(u64.max_value() >> (64 - 8 * width)),
    }
  }

  all
}

// Converts a number, a string or a path, without branching on which it is.
inline fn Reverser.reverse_basic(edit self, source: [u8], order: Order, code: u8, edit out: [u8]) {
  require reversals[code].width > 0
  spec all = (old self).place(old out).past_basic(source, order, code)
  proved require @has_counts() and all is not none and source.size <= max_message_size
  claim all == @place(out) and @counts_from(old self)

  proof reversal_of(code)
  reversal = reversals[code]
  width = Int(reversal.width)
  @pass_padding(-@at & (width - 1), -@to & (width - 1))
  prove @at == aligned(old @at, alignment_for(code))
    and @to == aligned(old @to, alignment_for(code))
  reverse_number(edit out, @to, reversal)

  length = if @at + 4 <= source.size { order.load32(source, @at) } else { 0 }
  text_size = (Int(length) + 1) & reversal.text_mask
  @pass(width + text_size)
  @handled_bytes += width & ~1  // A single byte has no order.
}

// Reverses a number as a part of eight bytes, and leaves the others as they were.
inline fn reverse_number(edit out: [u8], at: Size, reversal: Reversal) {
  require reversal.width > 0
  proved require at + 8 <= out.size
    and reversal.other_bytes == (1 << 64) - (1 << (8 * reversal.width))
  proved require reversal.width is 1 | 2 | 4 | 8
  claim out == flipped(old out, at, reversal.width)

  word = out.load_le64(at)
  reversed = (word.swap_bytes() >> (64 - 8 * Int(reversal.width))) | (word & reversal.other_bytes)
  out.store_le64(at, reversed)
  proof {
    loaded_word_has_bytes(old out, at)
    loaded_word_has_bytes(out, at)
    prove every k in 0..8 {
      byte_of(reversed, k)
        == byte_of(word, if k < reversal.width { reversal.width - 1 - k } else { k })
    }
  }
}

inline fn Reverser.align(edit self, alignment: Alignment) {
  @pass_padding(padding(@at, alignment), padding(@to, alignment))
}

// A move writes a padding afresh only if its size changes.
inline fn Reverser.pass_padding(edit self, old_size: Size, size: Size) {
  @at += old_size
  @to += size
  @handled_bytes += if size == old_size { 0 } else { size }
}

inline fn Reverser.pass(edit self, size: Size) {
  @at += size
  @to += size
}

inline fn Reverser.pass_reversed(edit self, size: Size) {
  @pass(size)
  @handled_bytes += size
}

simd fn reverse_numbers(edit numbers: [u8], width: Alignment) {
  proved require width > 1 and numbers.size % width == 0
  claim are_reversed(numbers, old numbers, numbers.size, width)

  match width {
    2 => for i in 0..numbers.size / 2 { numbers.store_le16(2 * i, numbers.load_be16(2 * i)) }
    4 => for i in 0..numbers.size / 4 { numbers.store_le32(4 * i, numbers.load_be32(4 * i)) }
    else => for i in 0..numbers.size / 8 { numbers.store_le64(8 * i, numbers.load_be64(8 * i)) }
  }
}
