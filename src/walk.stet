// Walks encoded values by their signature, to check them and to find their layout. It tries the
// quick checks first, and only the careful ones here ever refuse a value.

import ./layout { Depth, Layout }
import ./quick
import ./rows
import ./scan
import ./signature as signatures
import ./strings
import ./wire {
  Alignment, Order, Problem, alignment_of, max_array_size, max_depth, padding, round_up,
}

// The layout's depth is exact, and `lengths_at` has all of the lengths that it counts.
pub data Walker { order: Order, layout: Layout, lengths_at: List<Size> = [] }

// Checks the values that follow `at`. It checks each of the signature's types on reaching it, so a
// bad value may be reported before a bad signature is.
pub inline fn sequence(bytes: [u8], at: Size, signature: [u8], order: Order) -> Layout {
  require at <= bytes.size

  start = if signature.is_empty() { at } else { skip_zeros(bytes, at, alignment_of(signature[0])) }
  var walker = Walker { order, layout: Layout.at(start) }
  walker.layout.end = u32(walker.members(bytes, start, signature, 0, 0))
  walker.layout
}

// The same, for a signature that's known to be valid and isn't empty.
pub fn trusted_sequence(bytes: [u8], at: Size, signature: [u8], order: Order) -> Layout {
  require at <= bytes.size

  start = skip_zeros(bytes, at, alignment_of(signature[0]))
  var walker = Walker { order, layout: Layout.at(start) }
  walker.layout.end = u32(walker.walk(bytes, start, signature, 0))
  walker.layout
}

// Walks values that fill the bytes from `start` on, repeating the signature if need be. That has to
// be a valid one, or a dict entry.
pub fn repeated(bytes: [u8], start: Size, signature: [u8], order: Order) -> Walker {
  var walker = Walker { order, layout: Layout.at(start) }, at = start
  while at < bytes.size { at = walker.walk(bytes, at, signature, 0) }
  walker
}

// Checks one value for each of the types, which are known to be valid, and returns where they end.
simd fn Walker.walk(edit self, bytes: [u8], start: Size, signature: [u8], depth: Depth) -> Size
    fails Problem {
  require start <= bytes.size
  claim if succeeds { start <= result <= bytes.size }
  decreases (bytes.size - start, 2)

  @members(bytes, start, signature, signature.size, depth)
}

// The same, but only the first `valid_codes` codes are known to be valid. Only arrays and variants
// recurse, as a struct is just its members.
inline fn Walker.members(
  edit self,
  bytes: [u8],
  start: Size,
  signature: [u8],
  valid_codes: Size,
  outer_depth: Depth,
) -> Size fails Problem {
  require start <= bytes.size
  claim if succeeds { start <= result <= bytes.size }

  var at = start, depth = outer_depth, index: Size = 0, valid_end = valid_codes
  while index < signature.size {
    code = signature[index]
    index += 1
    shape = quick.shapes[code]
    if shape.size > 0
        and quick.has_room(bytes, at)
        and quick.value(bytes, at, code, @order) is some(end) {
      @layout.note_rank(at, shape.rank)
      at = end
      continue
    }

    if code == 'a' and signature[index..].starts_with(`{sv}`) {
      // allow(deep-input): `enter` fails once the walk is inside 64 containers.
      at = @properties(bytes, at, depth)
      index += 4
      continue
    }

    if code == 'o'
        and quick.has_room(bytes, at)
        and quick.text(bytes, at, true, @order) is some(end) {
      @layout.note_value(at, 4)
      at = end
      continue
    }

    if index > valid_end and not signatures.is_leaf(code) {
      valid_end = signatures.checked_end(signature, index - 1) else fail :bad_signature
    }

    match code {
      '(' | '{' => {
        at = @align(bytes, at, 8)
        depth = @enter(depth)
      }
      ')' | '}' => depth -= 1
      'a' => {
        element_end = signatures.type_end(signature, index)
        at = @array(bytes, at, signature[index..element_end], depth)
        index = element_end
      }
      'v' => at = @variant(bytes, at, depth)
      else => at = @basic(bytes, at, code)
    }
  }

  at
}

simd fn Walker.variant(edit self, bytes: [u8], at: Size, depth: Depth) -> Size fails Problem {
  require at <= bytes.size
  claim if succeeds { at < result <= bytes.size }
  decreases (bytes.size - at, 1)

  @inline_variant(bytes, at, depth)
}

inline fn Walker.inline_variant(edit self, bytes: [u8], at: Size, depth: Depth) -> Size
    fails Problem {
  require at <= bytes.size
  claim if succeeds { at < result <= bytes.size }

  end = signature_end(bytes, at)
  inner = bytes[at + 1..end - 1]
  match inner {
    [code] if signatures.is_basic(code) => {
      _ = @enter(depth)
      shape = quick.shapes[code]
      if shape.size > 0
          and quick.has_room(bytes, end)
          and quick.value(bytes, end, code, @order) is some(value_end) {
        @layout.note_rank(end, shape.rank)
        return value_end
      }

      @basic(bytes, end, code)
    }
    ['a', code] if signatures.is_leaf(code) => @array(bytes, end, inner[1..], @enter(depth))
    ['a', '{', 's', 'v', '}'] => @properties(bytes, end, @enter(depth))
    else => {
      if not signatures.is_single(inner) { fail :bad_value(at) }
      @walk(bytes, end, inner, @enter(depth))
    }
  }
}

// Checks an array's length, and returns where its elements start and end.
inline fn Walker.open_array(edit self, bytes: [u8], at: Size, alignment: Alignment) -> (Size, Size)
    fails Problem {
  require at <= bytes.size
  claim if succeeds { at + 4 <= result.0 <= result.1 <= bytes.size }

  length_at = @number(bytes, at, 4) - 4
  length = @order.load32(bytes, length_at)
  if length > max_array_size { fail :array_too_long }

  // The first element's padding is there even if the array is empty, and isn't part of its length.
  start = @align(bytes, length_at + 4, alignment)
  if start + length > bytes.size { fail :overrun(length_at) }
  (start, start + length)
}

// In a shorter array, it isn't worth studying the members first.
const min_rows_size = 128

simd fn Walker.array(
  edit self,
  message: [u8],
  from: Size,
  element: [u8],
  outer_depth: Depth,
) -> Size fails Problem {
  require from <= message.size, element.size > 0
  claim if succeeds { from < result <= message.size }
  decreases (message.size - from, 1)

  code = element[0]
  (start, end) = @open_array(message, from, alignment_of(code))
  if start == end { return end }
  depth = @enter(outer_depth)
  bytes = message[..end]
  match code {
    's' => @strings(bytes, start)

    // Any bits make a number, and numbers have no padding between them.
    'y' | 'n' | 'q' | 'i' | 'u' | 'h' | 'x' | 't' | 'd' => {
      spare = (end - start) & (alignment_of(code) - 1)
      if spare != 0 { fail :overrun(end - spare) }
    }
    '(' | '{' if end - start >= min_rows_size and rows.are_flat(element) => {
      _ = @enter(depth)
      var at = rows.pass_fixed(bytes, start, element, @order)
      while at < end {
        at = rows.pass(bytes, at, element, @order)
        if at < end { at = @walk(bytes, at, element, depth) }
      }
    }
    else => {
      was_past_seams = @layout.has(8)
      var at = start
      if code == 'v' {
        while at < end { at = @inline_variant(bytes, at, depth) }
      } else {
        while at < end { at = @members(bytes, at, element, element.size, depth) }
      }

      if @layout.has(8) and not was_past_seams {
        @layout.note_length(start - 4)
        @lengths_at.push(start - 4)
      }
    }
  }

  end
}

// Checks strings up to the end of the bytes.
inline fn Walker.strings(edit self, bytes: [u8], start: Size) fails Problem {
  var at = start
  while at < bytes.size {
    if quick.has_room(bytes, at) and quick.text(bytes, at, false, @order) is some(next) {
      at = next
    } else {
      at = @basic(bytes, at, 's')
    }
  }
}

// Checks an `a{sv}`, which is by far the most common container.
simd fn Walker.properties(edit self, message: [u8], from: Size, outer_depth: Depth) -> Size
    fails Problem {
  require from <= message.size
  claim if succeeds { from < result <= message.size }
  decreases (message.size - from, 1)

  (start, end) = @open_array(message, from, 8)
  if start == end { return end }
  depth = @enter(outer_depth)
  bytes = message[..end]
  var at = start
  if not quick.has_room(bytes, at) or depth + 3 > max_depth {
    while at < end { at = @walk(bytes, at, `{sv}`, depth) }
    return end
  }

  @layout.depth = max(@layout.depth, depth + 2)
  order = @order
  while at < end {
    nul_at = quick.key(bytes, at, order) else {
      at = @walk(bytes, at, `{sv}`, depth)
      continue
    }

    // These are the key's NUL, and the first three bytes of the variant's signature.
    tag = bytes.load_le32(nul_at)
    if tag & 0xff00_ffff == 0x100 {
      code = bytes[nul_at + 2]
      if quick.shapes[code].size > 0 {
        if quick.value(bytes, nul_at + 4, code, order) is some(next) {
          at = next
        } else {
          at = @basic(bytes, nul_at + 4, code)
        }

        continue
      }

      if code == 'o' and quick.text(bytes, nul_at + 4, true, order) is some(next) {
        at = next
        continue
      }
    } else if (tag == tag_of_array('s') or tag == tag_of_array('y'))
        and bytes.get(nul_at + 4) == 0
        and quick.array_bounds(bytes, nul_at + 5, order) is some((first, next)) {
      @layout.depth = max(@layout.depth, depth + 2 + u8(first < next))
      if tag == tag_of_array('s') { @strings(bytes[..next], first) }
      at = next
      continue
    }

    if bytes[nul_at] != 0 { fail :bad_value(round_up(at, 8)) }
    at = @variant(bytes, nul_at + 1, depth + 1)
  }

  end
}

inline fn tag_of_array(element: u8) -> u32 { (2 << 8) | (u32('a') << 16) | (u32(element) << 24) }

simd fn Walker.basic(edit self, bytes: [u8], at: Size, code: u8) -> Size fails Problem {
  require at <= bytes.size
  claim if succeeds { at < result <= bytes.size }

  match code {
    's' | 'o' => {
      start = @number(bytes, at, 4)
      nul_at = start + @order.load32(bytes, start - 4)
      if nul_at >= bytes.size { fail :overrun(start - 4) }
      is_valid = if code == 's' {
        strings.has_string(bytes, start, nul_at)
      } else {
        strings.has_object_path(bytes, start, nul_at)
      }

      if not is_valid or bytes[nul_at] != 0 { fail :bad_value(start - 4) }
      nul_at + 1
    }
    'b' => {
      end = @number(bytes, at, 4)
      if @order.load32(bytes, end - 4) > 1 { fail :bad_value(end - 4) }
      end
    }
    'g' => {
      end = signature_end(bytes, at)
      if not signatures.is_valid(bytes[at + 1..end - 1]) { fail :bad_value(at) }
      end
    }
    else => @number(bytes, at, alignment_of(code))
  }
}

// Returns where the number that follows `at` ends.
inline fn Walker.number(edit self, bytes: [u8], at: Size, width: Alignment) -> Size fails Problem {
  require at <= bytes.size
  claim if succeeds { at + width <= result <= bytes.size }

  start = @align(bytes, at, width)
  if start + width > bytes.size { fail :overrun(start) }
  start + width
}

// Passes over a value's padding, and records it if it's a seam.
inline fn Walker.align(edit self, bytes: [u8], at: Size, alignment: Alignment) -> Size
    fails Problem {
  require at <= bytes.size
  claim if succeeds { at <= result <= bytes.size }

  @layout.note_value(at, alignment)
  skip_zeros(bytes, at, alignment)
}

// Returns the depth of the values inside a container.
inline fn Walker.enter(edit self, depth: Depth) -> Depth fails Problem {
  if depth == max_depth { fail :too_deep }
  @layout.depth = max(@layout.depth, depth + 1)
  depth + 1
}

pub inline fn skip_zeros(bytes: [u8], at: Size, alignment: Alignment) -> Size fails Problem {
  require at <= bytes.size
  claim if succeeds { at <= result <= bytes.size }
  claim if succeeds {
    result % alignment == 0 and result - at < alignment and every i in at..result { bytes[i] == 0 }
  }

  end = at + padding(at, alignment)
  if end > bytes.size { fail :overrun(at) }
  if end < 8 or scan.stray_bits(bytes, at, end) != 0 { check_zeros(bytes, at, end) }
  end
}

fn check_zeros(bytes: [u8], start: Size, end: Size) fails Problem {
  require end <= bytes.size
  claim if succeeds {
    every i in start..end { bytes[i] == 0 }
  }

  for i in start..end {
    if bytes[i] != 0 { fail :nonzero_padding(i) }
  }
}

// Returns where the signature at `at` ends, after its length, its codes and its NUL.
inline fn signature_end(bytes: [u8], at: Size) -> Size fails Problem {
  claim if succeeds { at + 2 <= result <= bytes.size }

  nul_at = at + 1 + Int(bytes.get(at) else fail :overrun(at))
  if nul_at >= bytes.size { fail :overrun(at) }
  if bytes[nul_at] != 0 { fail :bad_value(at) }
  nul_at + 1
}
