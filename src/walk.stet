// Walks encoded values by their signature, to check them and to find their layout. It tries the
// quick checks first, and only the careful ones here ever refuse a value.

part proofs/walk

import ./layout { Depth, Layout }
import ./quick
import ./rows
import ./signature as signatures
import ./strings
import ./type_reader { Span, TypeReader }
import ./wire {
  max_message_size, max_signature_size, Alignment, Order, Problem, alignment_of, max_array_size,
  max_depth, padding, round_up,
}
import ./definitions/format { aligned, alignment_for }
import ./definitions/grammar {
  are_types, end_of_type, has_type, has_types, is_leaf_code, is_type, level,
}
import ./definitions/reading { are_zeros, basic_end }
import ./proofs/clear { Clear }
import ./proofs/seams { Seams }
import ./scan

// The layout's depth is exact, and `lengths_at` has all of the lengths that it counts.
pub type Walker {
  order: Order,
  pub readonly layout: Layout,
  pub readonly lengths_at: List<Size> = [],
  has_skipped_levels: Bool = false,  // Whether an empty array's elements would be containers.
}
  claim @lengths_at == @layout.all_lengths_at

// Checks the values that follow `at`. Unless the signature is known to be valid, it checks each
// type on reaching it, so a bad value may be reported before a bad signature is.
pub inline fn sequence(
  bytes: [u8],
  at: Size,
  signature: [u8],
  order: Order,
  is_valid: Bool = false,
) -> Layout {
  require at <= bytes.size
  proved require not is_valid or are_types(signature)
  proved require bytes.size <= max_message_size and signature.size <= max_signature_size
  claim if succeeds { is_sequence(result, bytes, at, signature, order) }

  start = if signature.is_empty() { at } else { skip_zeros(bytes, at, alignment_of(signature[0])) }
  var walker = Walker { order, layout: Layout.at(start) }, types = TypeReader(signature, :series)
  valid_codes = if is_valid { signature.size } else { 0 }
  walker.layout.end = u32(walker.members(bytes, start, edit types, types.all(), valid_codes, 0))
  walker.count_skipped_levels(signature, 0)
  walker.layout
}

// Walks values that fill the bytes from `start` on, repeating the signature if need be. That has to
// be a valid one, or a dict entry.
pub fn repeated(bytes: [u8], start: Size, signature: [u8], order: Order) -> Walker {
  proved require start <= bytes.size <= max_message_size and signature.size <= max_signature_size
  proved require are_types(signature) and (signature.size > 0 or start == bytes.size)
  spec all = Seams { at: start }.over_until(bytes, order, bytes.size, signature)
  claim if succeeds { all == result.layout.seams(bytes.size) }

  var walker = Walker { order, layout: Layout.at(start) }, at = start
  var types = TypeReader(signature, :series)
  while at < bytes.size {
    invariant at <= bytes.size and walker.order == order
    invariant all == walker.seams(at).over_until(bytes, order, bytes.size, signature)

    proof seams.next_element(walker.seams(at), bytes, order, bytes.size, signature)
    at = walker.walk(bytes, at, edit types, types.all(), 0)
  }

  walker.count_skipped_levels(signature, 0)
  walker
}

// Checks one value for each type in the span, and returns where they end. The types are known to be
// valid.
simd fn Walker.walk(
  edit self,
  bytes: [u8],
  start: Size,
  edit types: TypeReader,
  span: Span,
  depth: Depth,
) -> Size fails Problem {
  require start <= bytes.size, span.start <= span.end <= types.codes.size
  proved require bytes.size <= max_message_size and has_types(types.codes, span.start, span.end)
  spec signature = (old types).codes_in(span)
  claim if succeeds { start <= result <= bytes.size }
  claim if succeeds {
    (old self).seams(start).over_values(bytes, @order, signature) == @seams(result)
  }

  claim if succeeds and @is_clear() {
    (old self).is_clear()
      and Clear { at: start }.over_values(bytes, @order, signature) == Clear { at: result }
  }

  decreases (bytes.size - start, 3)

  @members(bytes, start, edit types, span, span.end, depth)
}

// The same, but only the codes before `valid_codes` are known to be valid. Only arrays and variants
// recurse, as a struct is just its members.
inline fn Walker.members(
  edit self,
  bytes: [u8],
  start: Size,
  edit types: TypeReader,
  span: Span,
  valid_codes: Size,
  outer_depth: Depth,
) -> Size fails Problem {
  require start <= bytes.size, span.start <= span.end <= types.codes.size
  proved require bytes.size <= max_message_size and has_types(types.codes, span.start, valid_codes)
  proved require valid_codes == span.end or span.end == types.codes.size
  spec all = (old self).seams(start).over_values(bytes, old @order, (old types).codes_in(span))
  claim if succeeds { start <= result <= bytes.size }
  claim if succeeds {
    has_types(types.codes, span.start, span.end) and all == @seams(result)
  }

  spec all_clear = Clear { at: start }.over_values(bytes, old @order, (old types).codes_in(span))
  claim if succeeds and @is_clear() { (old self).is_clear() and all_clear == Clear { at: result } }

  decreases (bytes.size - start, 2)

  signature = types.codes
  var at = start, depth = outer_depth, index = span.start, valid_end = valid_codes
  while index < span.end {
    invariant has_types(signature, span.start, max(index, valid_end))
    invariant span.start <= index and max(index, valid_end) <= span.end
    invariant valid_end == span.end or span.end == signature.size
    invariant depth == outer_depth + level(signature, index) - level(signature, span.start)
    invariant all == @seams(at).over_values(bytes, @order, signature[index..span.end])
    invariant if @is_clear() {
      (old self).is_clear()
        and all_clear == Clear { at }.over_values(bytes, @order, signature[index..span.end])
    }

    proof clear.step(at, bytes, @order, signature, index, span.end)
    proof next_code(signature, span.start, index, valid_end)
    proof seams.step(@seams(at), bytes, @order, signature, index, span.end)
    proof quick.shape_of(signature[index])
    code = signature[index]
    index += 1
    shape = quick.shapes[code]
    if shape.size > 0
        and quick.has_room(bytes, at)
        and quick.value(bytes, at, code, @order) is some(end) {
      @layout.note_rank(at, shape.rank)
      at = end
      continue
    }

    if code == 'a' and signature[index..span.end].starts_with(`{sv}`) {
      proof properties_are_a_type(signature, span.start, index - 1, valid_end)

      // allow(deep-input): `enter` fails once the walk is inside 64 containers.
      at = @properties(bytes, at, depth)
      index += 4
      continue
    }

    if code == 'o'
        and quick.has_room(bytes, at)
        and quick.text(bytes, at, true, @order) is some(end) {
      @layout.note_value(at, 4)
      at = end
      continue
    }

    if index > valid_end and not signatures.is_leaf(code) {
      valid_end = signatures.checked_end(signature, index - 1) else fail :bad_signature
      proof grammar.types_join(signature, span.start, index - 1, valid_end)
      proof grammar.type_has_one_end(signature, index - 1, valid_end)
    }

    match code {
      '(' | '{' => {
        at = @align(bytes, at, 8)
        depth = @enter(depth)
      }
      ')' | '}' => depth -= 1
      'a' => {
        element = types.element_at(index)
        at = @array(bytes, at, edit types, element, depth)
        index = element.end
      }
      'v' => at = @variant(bytes, at, depth)
      else => at = @basic(bytes, at, code)
    }
  }

  proof clear.no_values(at, bytes, @order, signature[index..span.end])
  at
}

simd fn Walker.variant(edit self, bytes: [u8], at: Size, depth: Depth) -> Size fails Problem {
  require at <= bytes.size
  proved require bytes.size <= max_message_size
  claim if succeeds { at < result <= bytes.size }
  claim if succeeds {
    (old self).seams(at).over_variant(bytes, @order) == @seams(result)
  }

  claim if succeeds and @is_clear() {
    (old self).is_clear() and Clear { at }.over_variant(bytes, @order) == Clear { at: result }
  }

  decreases (bytes.size - at, 1)

  @inline_variant(bytes, at, depth)
}

inline fn Walker.inline_variant(edit self, bytes: [u8], at: Size, depth: Depth) -> Size
    fails Problem {
  require at <= bytes.size
  proved require bytes.size <= max_message_size
  claim if succeeds { at < result <= bytes.size }
  claim if succeeds {
    (old self).seams(at).over_variant(bytes, @order) == @seams(result)
  }

  claim if succeeds and @is_clear() {
    (old self).is_clear() and Clear { at }.over_variant(bytes, @order) == Clear { at: result }
  }

  decreases (bytes.size - at, 0)

  end = signature_end(bytes, at)
  inner = bytes[at + 1..end - 1]
  proof usual_variants(@seams(end), bytes, @order, inner)
  proof clear.in_variant(at, bytes, @order)
  proof clear.only_type(end, bytes, @order, inner)
  match inner {
    [code] if signatures.is_basic(code) => {
      _ = @enter(depth)
      shape = quick.shapes[code]
      if shape.size > 0
          and quick.has_room(bytes, end)
          and quick.value(bytes, end, code, @order) is some(value_end) {
        @layout.note_rank(end, shape.rank)
        return value_end
      }

      @basic(bytes, end, code)
    }
    ['a', code] if signatures.is_leaf(code) => {
      var types = TypeReader(inner[1..], :elements)
      @array(bytes, end, edit types, types.all(), @enter(depth))
    }
    ['a', '{', 's', 'v', '}'] => @properties(bytes, end, @enter(depth))
    else => {
      if not signatures.is_single(inner) { fail :bad_value(at) }
      inner_depth = @enter(depth)
      var types = TypeReader(inner, :single)
      value_end = @walk(bytes, end, edit types, types.all(), inner_depth)
      @count_skipped_levels(inner, inner_depth)
      value_end
    }
  }
}

// Checks an array's length, and returns where its elements start and end.
inline fn Walker.open_array(edit self, bytes: [u8], at: Size, alignment: Alignment) -> (Size, Size)
    fails Problem {
  require at <= bytes.size
  claim if succeeds { at + 4 <= result.0 <= result.1 <= bytes.size }
  claim if succeeds { reading.array_bounds(bytes, @order, at, alignment) == result }
  claim if succeeds { @seams(result.0) == (old self).seams(at).opened(alignment) }

  length_at = @number(bytes, at, 4) - 4
  length = @order.load32(bytes, length_at)
  if length > max_array_size { fail :array_too_long }

  // The first element's padding is there even if the array is empty, and isn't part of its length.
  start = @align(bytes, length_at + 4, alignment)
  if start + length > bytes.size { fail :overrun(length_at) }
  (start, start + length)
}

// In a shorter array, it isn't worth studying the members first.
const min_rows_size = 128

// Checks an array whose element type is the span. It's inline, so that one that's empty or holds
// numbers takes no call.
inline fn Walker.array(
  edit self,
  message: [u8],
  from: Size,
  edit types: TypeReader,
  span: Span,
  outer_depth: Depth,
) -> Size fails Problem {
  require from <= message.size, span.start < span.end <= types.codes.size
  proved require message.size <= max_message_size and has_type(types.codes, span.start, span.end)
  claim if succeeds { from < result <= message.size }
  claim if succeeds {
    (old self).seams(from).over_array(message, @order, types.codes_in(span)) == @seams(result)
  }

  claim if succeeds and @is_clear() {
    (old self).is_clear()
      and Clear { at: from }.over_array(message, @order, types.codes_in(span))
        == Clear { at: result }
  }

  decreases (message.size - from, 1)

  spec element = types.codes_in(span)
  proof clear.in_array(from, message, @order, element)
  (start, end) = @open_array(message, from, alignment_of(types.codes[span.start]))
  depth = @enter(outer_depth)
  if start == end {
    @has_skipped_levels |= span.end - span.start > 1
    return end
  }

  proof seams.until_in_prefix(@seams(start), message[..end], message, @order, end, element)
  code = types.codes[span.start]
  if code is 'y' | 'n' | 'q' | 'i' | 'u' | 'h' | 'x' | 't' | 'd' {
    // Any bits make a number, and numbers have no padding between them.
    spare = (end - start) & (alignment_of(code) - 1)
    if spare != 0 { fail :overrun(end - spare) }
    if code == 'h' { @layout.ceiling.may_hold_descriptors = true }
    proof clear.elements_by_types(@seams(start), message[..end], @order, end, element)
    proof element_shapes(element)
    proof numbers_fill(@seams(start), message[..end], @order, element)
    return end
  }

  @elements(message[..end], start, edit types, span, depth)
  end
}

// Checks an array's elements, which fill the bytes from `start` on.
simd fn Walker.elements(
  edit self,
  bytes: [u8],
  start: Size,
  edit types: TypeReader,
  span: Span,
  depth: Depth,
) fails Problem {
  require 4 <= start < bytes.size, span.start < span.end <= types.codes.size
  proved require bytes.size <= max_message_size and has_type(types.codes, span.start, span.end)
  spec element = (old types).codes_in(span)
  spec first = (old self).seams(start)
  proved require first.four <= start and first.padded(alignment_for(element[0])) == first
  spec all = first.over_until(bytes, old @order, bytes.size, element)
  claim if succeeds { all?.closed(first) == @seams(bytes.size) }
  spec all_clear = Clear { at: start }.over_until(bytes, old @order, bytes.size, element)
  claim if succeeds and @is_clear() {
    (old self).is_clear() and all_clear == Clear { at: bytes.size }
  }

  decreases (bytes.size - start, 4)

  proof grammar.types_of_slice(types.codes, span.start, span.end)
  (code, end) = (types.codes[span.start], bytes.size)
  proof clear.elements_by_types(first, bytes, @order, end, element)
  proof element_shapes(element)
  match code {
    's' => @strings(bytes, start)
    '(' | '{' if end - start >= min_rows_size and rows.are_flat(types.codes_in(span)) => {
      _ = @enter(depth)
      var at = rows.pass_fixed(bytes, start, types.codes_in(span), @order)
      while at < end {
        invariant start <= at <= end and @seams(start) == first
        invariant (old self).is_clear() or not @is_clear()
        invariant if rows.are_rows(bytes, @order, at, element) {
          rows.are_rows(bytes, @order, start, element)
        }

        at = rows.pass(bytes, at, types.codes_in(span), @order)
        if at < end {
          proof next_row(@seams(at), bytes, @order, element)
          at = @walk(bytes, at, edit types, span, depth)
        }
      }

      proof seams.until_agrees(first, bytes, @order, end, element)
    }
    else => {
      was_past_seams = @layout.has(8)
      var at = start
      if code == 'v' {
        while at < end {
          invariant start <= at <= end and all == @seams(at).over_until(bytes, @order, end, element)
          invariant if @is_clear() {
            (old self).is_clear()
              and all_clear == Clear { at }.over_until(bytes, @order, end, element)
          }

          proof clear.next_element(at, bytes, @order, end, element)
          proof clear.only_type(at, bytes, @order, element)
          proof usual_variants(@seams(at), bytes, @order, element)
          at = @inline_variant(bytes, at, depth)
        }
      } else {
        while at < end {
          invariant start <= at <= end and all == @seams(at).over_until(bytes, @order, end, element)
          invariant if @is_clear() {
            (old self).is_clear()
              and all_clear == Clear { at }.over_until(bytes, @order, end, element)
          }

          proof clear.next_element(at, bytes, @order, end, element)
          proof seams.next_element(@seams(at), bytes, @order, end, element)
          at = @members(bytes, at, edit types, span, span.end, depth)
        }
      }

      if @layout.has(8) and not was_past_seams {
        @layout.note_length(start - 4)
        @lengths_at.push(start - 4)
      }
    }
  }
}

// Checks strings up to the end of the bytes.
inline fn Walker.strings(edit self, bytes: [u8], start: Size) fails Problem {
  proved require start <= bytes.size and @seams(start).four <= start
  spec all = (old self).seams(start).over_until(bytes, old @order, bytes.size, "s")
  claim if succeeds {
    all == @seams(bytes.size) and @seams(start) == (old self).seams(start)
  }

  claim @is_clear() == (old self).is_clear()

  var at = start
  while at < bytes.size {
    invariant start <= at <= bytes.size and @seams(start) == (old self).seams(start)
    invariant all == @seams(at).over_until(bytes, @order, bytes.size, "s")

    proof usual_variants(@seams(at), bytes, @order, "s")
    if quick.has_room(bytes, at) and quick.text(bytes, at, false, @order) is some(next) {
      at = next
    } else {
      at = @basic(bytes, at, 's')
    }
  }
}

// Checks an `a{sv}`, which is by far the most common container.
simd fn Walker.properties(edit self, message: [u8], from: Size, outer_depth: Depth) -> Size
    fails Problem {
  require from <= message.size
  proved require message.size <= max_message_size
  claim if succeeds { from < result <= message.size }
  claim if succeeds {
    (old self).seams(from).over_array(message, @order, `{sv}`) == @seams(result)
  }

  claim if succeeds and @is_clear() {
    (old self).is_clear()
      and Clear { at: from }.over_array(message, @order, `{sv}`) == Clear { at: result }
  }

  decreases (message.size - from, 1)

  proof clear.in_array(from, message, @order, `{sv}`)
  (start, end) = @open_array(message, from, 8)
  depth = @enter(outer_depth)
  if start == end {
    _ = @enter(depth)  // The dict entry in its type is a level too.
    return end
  }

  bytes = message[..end]
  spec first = @seams(start)
  spec all = first.over_until(bytes, @order, end, `{sv}`)
  proof seams.until_in_prefix(first, bytes, message, @order, end, `{sv}`)
  spec all_clear = Clear { at: start }.over_until(bytes, @order, end, `{sv}`)
  proof property_is_a_type()
  var at = start

  // The quick checks read around each value, and go up to three levels deeper without counting.
  if not quick.has_room(bytes, at) or depth + 3 > max_depth {
    while at < end {
      invariant start <= at <= end and @seams(start) == first
      invariant all == @seams(at).over_until(bytes, @order, end, `{sv}`)
      invariant if @is_clear() {
        (old self).is_clear() and all_clear == Clear { at }.over_until(bytes, @order, end, `{sv}`)
      }

      proof clear.next_element(at, bytes, @order, end, `{sv}`)
      proof seams.next_element(@seams(at), bytes, @order, end, `{sv}`)
      at = @property(bytes, at, depth)
    }

    return end
  }

  @layout.ceiling.depth = max(@layout.ceiling.depth, depth + 2)
  order = @order
  while at < end {
    invariant start <= at <= end and @seams(start) == first
    invariant all == @seams(at).over_until(bytes, order, end, `{sv}`)
    invariant if @is_clear() {
      (old self).is_clear() and all_clear == Clear { at }.over_until(bytes, order, end, `{sv}`)
    }

    proof clear.next_element(at, bytes, order, end, `{sv}`)
    proof seams.next_element(@seams(at), bytes, order, end, `{sv}`)
    nul_at = quick.key(bytes, at, order) else {
      at = @property(bytes, at, depth)
      continue
    }

    // These are the key's NUL, and the first three bytes of the variant's signature.
    tag = bytes.load_le32(nul_at)
    proof tag_bytes(bytes, nul_at)
    proof after_key(@seams(at), bytes, order, nul_at + 1)
    proof clear.after_key(at, bytes, order, nul_at + 1)
    proof clear.variant_by_type(first.moved_to(nul_at + 1), bytes, order)
    if tag & 0xff00_ffff == 0x100 {
      code = bytes[nul_at + 2]
      proof quick.shape_of(code)
      proof basic_variant(@seams(nul_at + 1), bytes, order)
      if quick.shapes[code].size > 0 {
        if quick.value(bytes, nul_at + 4, code, order) is some(next) {
          at = next
        } else {
          at = @basic(bytes, nul_at + 4, code)
        }

        continue
      }

      if code == 'o' and quick.text(bytes, nul_at + 4, true, order) is some(next) {
        at = next
        continue
      }
    } else if (tag == tag_of_array('s') or tag == tag_of_array('y'))
        and bytes.get(nul_at + 4) == 0
        and quick.array_bounds(bytes, nul_at + 5, order) is some((first_item, next)) {
      @layout.ceiling.depth = max(@layout.ceiling.depth, depth + 3)
      if tag == tag_of_array('s') { @strings(bytes[..next], first_item) }
      proof array_variant(first.moved_to(nul_at + 1), bytes, order, first_item, next)
      at = next
      continue
    }

    if bytes[nul_at] != 0 { fail :bad_value(round_up(at, 8)) }
    at = @variant(bytes, nul_at + 1, depth + 1)
  }

  end
}

// Checks one entry of an `a{sv}` carefully, as any other value is checked.
inline fn Walker.property(edit self, bytes: [u8], at: Size, depth: Depth) -> Size fails Problem {
  require at < bytes.size
  proved require bytes.size <= max_message_size
  claim if succeeds {
    at < result <= bytes.size
      and (old self).seams(at).over_values(bytes, @order, `{sv}`) == @seams(result)
  }

  claim if succeeds and @is_clear() {
    (old self).is_clear()
      and Clear { at }.over_values(bytes, @order, `{sv}`) == Clear { at: result }
  }

  decreases (bytes.size - at, 4)

  var entry = TypeReader(`{sv}`, :single)
  @walk(bytes, at, edit entry, entry.all(), depth)
}

inline fn tag_of_array(element: u8) -> u32 { (2 << 8) | (u32('a') << 16) | (u32(element) << 24) }

simd fn Walker.basic(edit self, bytes: [u8], at: Size, code: u8) -> Size fails Problem {
  require at <= bytes.size
  proved require is_leaf_code(code) and code != 'v'
  claim if succeeds { at < result <= bytes.size }
  claim if succeeds { basic_end(bytes, @order, at, code) == result }
  claim if succeeds {
    @seams(result) == (old self).seams(at).padded(alignment_for(code)).moved_to(result)
  }

  claim @is_clear() == ((old self).is_clear() and code != 'h')

  match code {
    's' | 'o' => {
      start = @number(bytes, at, 4)
      nul_at = start + @order.load32(bytes, start - 4)
      if nul_at >= bytes.size { fail :overrun(start - 4) }
      is_valid = if code == 's' {
        strings.has_string(bytes, start, nul_at)
      } else {
        strings.has_object_path(bytes, start, nul_at)
      }

      if not is_valid or bytes[nul_at] != 0 { fail :bad_value(start - 4) }
      nul_at + 1
    }
    'b' => {
      end = @number(bytes, at, 4)
      if @order.load32(bytes, end - 4) > 1 { fail :bad_value(end - 4) }
      end
    }
    'g' => {
      end = signature_end(bytes, at)
      if not signatures.is_valid(bytes[at + 1..end - 1]) { fail :bad_value(at) }
      end
    }
    'h' => {
      @layout.ceiling.may_hold_descriptors = true
      @number(bytes, at, 4)
    }
    else => @number(bytes, at, alignment_of(code))
  }
}

// Returns where the number that follows `at` ends.
inline fn Walker.number(edit self, bytes: [u8], at: Size, width: Alignment) -> Size fails Problem {
  require at <= bytes.size
  claim if succeeds { at + width <= result <= bytes.size }
  claim if succeeds {
    result == aligned(at, width) + width and are_zeros(bytes, at, result - width)
  }

  claim @seams(aligned(at, width)) == (old self).seams(at).padded(width)

  start = @align(bytes, at, width)
  if start + width > bytes.size { fail :overrun(start) }
  start + width
}

// Passes over a value's padding, and records it if it's a seam.
inline fn Walker.align(edit self, bytes: [u8], at: Size, alignment: Alignment) -> Size
    fails Problem {
  require at <= bytes.size
  claim if succeeds { at <= result <= bytes.size }
  claim if succeeds {
    result == aligned(at, alignment) and are_zeros(bytes, at, result)
  }

  claim @seams(aligned(at, alignment)) == (old self).seams(at).padded(alignment)

  @layout.note_value(at, alignment)
  skip_zeros(bytes, at, alignment)
}

// Returns the depth of the values inside a container.
inline fn Walker.enter(edit self, depth: Depth) -> Depth fails Problem {
  if depth == max_depth { fail :too_deep }
  @layout.ceiling.depth = max(@layout.ceiling.depth, depth + 1)
  depth + 1
}

// The walk doesn't enter the containers in an empty array's type. This counts them afterward, once
// for the whole signature, since values have all of the levels that their types do.
inline fn Walker.count_skipped_levels(edit self, signature: [u8], outer_depth: Depth)
    fails Problem {
  proved require are_types(signature) and signature.size <= max_signature_size

  if not @has_skipped_levels { return }
  depth = Depth.of(outer_depth + signatures.depth(signature)) else fail :too_deep
  @layout.ceiling.depth = max(@layout.ceiling.depth, depth)
}

pub inline fn skip_zeros(bytes: [u8], at: Size, alignment: Alignment) -> Size fails Problem {
  require at <= bytes.size
  claim if succeeds { at <= result <= bytes.size }
  claim if succeeds {
    result % alignment == 0 and result - at < alignment and every i in at..result { bytes[i] == 0 }
  }

  end = at + padding(at, alignment)
  if end > bytes.size { fail :overrun(at) }
  if end < 8 or scan.stray_bits(bytes, at, end) != 0 { check_zeros(bytes, at, end) }
  end
}

fn check_zeros(bytes: [u8], start: Size, end: Size) fails Problem {
  require end <= bytes.size
  claim if succeeds {
    every i in start..end { bytes[i] == 0 }
  }

  for i in start..end {
    if bytes[i] != 0 { fail :nonzero_padding(i) }
  }
}

// Returns where the signature at `at` ends, after its length, its codes and its NUL.
inline fn signature_end(bytes: [u8], at: Size) -> Size fails Problem {
  claim if succeeds { at + 2 <= result <= bytes.size }
  claim if succeeds { reading.signature_end(bytes, at) == result }

  nul_at = at + 1 + Int(bytes.get(at) else fail :overrun(at))
  if nul_at >= bytes.size { fail :overrun(at) }
  if bytes[nul_at] != 0 { fail :bad_value(at) }
  nul_at + 1
}
