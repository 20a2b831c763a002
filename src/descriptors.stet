// Finds the file descriptors in values that have just been moved, to record them and to renumber
// them in the copy.

part proofs/descriptors

import ./containers
import ./signature as signatures
import ./type_reader { Span, TypeReader }
import ./values as checked { Values }
import ./wire { Alignment, Order, Problem, alignment_of, round_up }
import ./writer { FileCount, Writer }
import ./definitions/format { aligned, alignment_for, descriptor_count, encoding, renumbered }
import ./definitions/grammar { has_types }
import ./definitions/reading
import ./proofs/renumbering { Pass, Place }

// Adds `offset` to each descriptor in the copy of the values whose padding starts at `start`.
// Returns whether there are any.
pub fn renumber(edit writer: Writer, values: Values, start: Size, offset: u32) -> Bool
    fails Problem {
  proved require values.layout.start < values.layout.end and start <= writer.bytes.size
  proved require writer.bytes[start..] == encoding(values.pieces(), start, writer.order)
    and writer.has_counts()
  claim if succeeds {
    writer.bytes
        == (old writer.bytes)[..start]
          + encoding(renumbered(values.pieces(), offset), start, writer.order)
      and writer.bytes.size == old writer.bytes.size
  }

  spec changed = if offset > 0 and values.order == old writer.order {
    descriptor_count(values.pieces())
  } else {
    0
  }

  claim if succeeds { writer.copied_bytes == old writer.copied_bytes - 4 * changed }
  claim if succeeds {
    result == (descriptor_count(values.pieces()) > 0)
      and writer.files_needed
        == max(old writer.files_needed, format.files_needed(renumbered(values.pieces(), offset)))
  }

  to = round_up(start, alignment_of(values.signature[0]))
  var renumberer = Renumberer { offset, order: writer.order, at: values.start(), to }
  proof whole_pass(values, renumberer.place(writer.bytes), start)
  var types = TypeReader(values.signature, values.form)
  renumberer.pass_until(values, values.layout.end, edit types, types.all(), edit writer.bytes)

  // A descriptor that was reversed has been counted already.
  if offset > 0 and values.order == writer.order { writer.copied_bytes -= 4 * renumberer.count }
  writer.files_needed = max(writer.files_needed, renumberer.files_needed)
  renumberer.count > 0
}

// The same place in the source and in its copy, and the descriptors that come before it.
type Renumberer {
  offset: u32,
  order: Order,
  at: Size,
  to: Size,
  count: Size = 0,
  files_needed: FileCount = 0,
}

// Passes over values of the span's types until `end`. It jumps there if the types can hold no
// descriptor, once the copy is in step with the source.
// allow(may-not-terminate): that's proved under the `must terminate` in splice.stet.
fn Renumberer.pass_until(
  edit self,
  values: Values,
  end: Size,
  edit types: TypeReader,
  span: Span,
  edit out: [u8],
) fails Problem {
  require span.start <= span.end <= types.codes.size
  spec all = (old self).place(old out)
    .past_until(values.message, values.order, end, (old types).codes_in(span))
  proved require @can_reach(all) and has_types(types.codes, span.start, span.end)
  claim if succeeds { all == @place(out) }
  decreases (values.message.size - @at, 1)

  codes = types.codes_in(span)
  are_clear = @at == end or not signatures.may_hold_descriptors(codes)
  while @at < end {
    invariant all == @place(out).past_until(values.message, values.order, end, codes)
    invariant old @at <= @at and 4 * @count <= @to
    decreases end - @at

    proof renumbering.element_step(@place(out), values.message, values.order, end, codes)
    proof if renumbering.are_plain(codes, @to - @at) {
      renumbering.elements_are_plain(
        @place(out).pass,
        values.message,
        values.order,
        @at,
        end,
        codes,
      )
    }

    if are_clear and keep_their_size(codes, @to - @at) { return @pass(end - @at) }
    @pass_values(values, edit types, span, edit out)
  }
}

// Whether values of these types keep their size when they're moved this far.
inline fn keep_their_size(codes: [u8], distance: Int) -> Bool {
  claim result == every code in codes { distance % alignment_for(code) == 0 }

  distance & 7 == 0 or codes.all(code => distance & (alignment_of(code) - 1) == 0)
}

// Passes over one value for each type in the span.
// allow(may-not-terminate): that's proved under the `must terminate` in splice.stet.
fn Renumberer.pass_values(
  edit self,
  values: Values,
  edit types: TypeReader,
  span: Span,
  edit out: [u8],
) fails Problem {
  require span.start <= span.end <= types.codes.size
  spec all =
    (old self).place(old out).past_values(values.message, values.order, (old types).codes_in(span))
  proved require @can_reach(all) and has_types(types.codes, span.start, span.end)
  claim if succeeds { all == @place(out) }
  decreases (values.message.size - @at, 0)

  (source, codes) = (values.message, types.codes)
  var index = span.start
  while index < span.end {
    invariant span.start <= index <= span.end and old @at <= @at and 4 * @count <= @to
    invariant all == @place(out).past_values(source, values.order, codes[index..span.end])

    code = codes[index]
    index += 1
    if code == 'a' {
      proof renumbering.array_step(
        @place(out),
        source,
        values.order,
        codes,
        span.start,
        index - 1,
        span.end,
      )
      element = types.element_at(index)
      @align(4)
      length = values.order.load32(source, @at)
      @pass(4)
      @align(alignment_of(codes[index]))
      @pass_until(values, @at + length, edit types, element, edit out)
      index = element.end
    } else if code == 'v' {
      proof renumbering.variant_step(@place(out), source, values.order, codes, index - 1, span.end)
      if containers.basic_in_variant(source, @at) is some((basic, value_at)) {
        spec inner = source[@at + 1..@at + 2]
        @pass(value_at - @at)
        proof renumbering.basic_step(@place(out), source, values.order, inner, 0, 1)
        @pass_basic(source, values.order, basic, edit out)
      } else {
        inner = containers.in_variant(source, @at)
        @pass(inner.at - @at)
        var inner_types = TypeReader(inner.codes, :single)
        @pass_values(values, edit inner_types, inner_types.all(), edit out)
      }
    } else {
      proof renumbering.basic_step(@place(out), source, values.order, codes, index - 1, span.end)
      @pass_basic(source, values.order, code, edit out)
    }
  }
}

inline fn Renumberer.pass_basic(edit self, source: [u8], order: Order, code: u8, edit out: [u8])
    fails Problem {
  spec all = (old self).place(old out).past_basic(source, order, code)
  proved require @can_reach(all)
  claim if succeeds { all == @place(out) }

  @align(alignment_of(code))
  match code {
    '(' | '{' | ')' | '}' => {}
    's' | 'o' => @pass(5 + Int(order.load32(source, @at)))
    'g' => @pass(2 + Int(source[@at]))
    'h' => {
      number = order.load32(source, @at).checked_add(@offset) else fail :descriptor_too_large
      if @offset > 0 { @order.store32(edit out, @to, number) }
      @count += 1
      @files_needed = max(@files_needed, Int(number) + 1)
      @pass(4)
    }
    else => @pass(alignment_of(code))
  }
}

inline fn Renumberer.align(edit self, alignment: Alignment) {
  @at = round_up(@at, alignment)
  @to = round_up(@to, alignment)
}

inline fn Renumberer.pass(edit self, size: Size) {
  @at += size
  @to += size
}
