// Walks encoded values by their signature, to check them and to find their layout.

import ./layout { Depth, Layout }
import ./signature as signatures
import ./strings
import ./wire { Alignment, Order, Problem, alignment_of, max_array_size, max_depth, padding }

// The layout's depth is exact, and `lengths_at` has all of the lengths that it counts.
pub data Walker { layout: Layout, lengths_at: List<Size> = [] }

// Checks the values that follow `at`. The signature has to be a valid one, or a dict entry.
pub fn sequence(bytes: [u8], at: Size, signature: [u8], order: Order) -> Layout {
  require at <= bytes.size

  start = if signature.is_empty() { at } else { skip_zeros(bytes, at, alignment_of(signature[0])) }
  var walker = Walker { layout: Layout.at(start) }
  walker.layout.end = u32(walker.walk(bytes, start, signature, order, 0))
  walker.layout
}

// Walks values that fill the bytes from `start` on, repeating the signature if need be.
pub fn repeated(bytes: [u8], start: Size, signature: [u8], order: Order) -> Walker {
  var walker = Walker { layout: Layout.at(start) }, at = start
  while at < bytes.size { at = walker.walk(bytes, at, signature, order, 0) }
  walker
}

// Returns where the values end. Only arrays and variants recurse, as a struct is just its members.
fn Walker.walk(
  edit self,
  bytes: [u8],
  start: Size,
  signature: [u8],
  order: Order,
  outer_depth: Depth,
) -> Size fails Problem {
  require start <= bytes.size
  claim if succeeds { start <= result <= bytes.size }
  decreases (bytes.size - start, 0)

  var at = start, depth = outer_depth, index: Size = 0
  while index < signature.size {
    code = signature[index]
    index += 1
    match code {
      '(' | '{' => {
        at = @align(bytes, at, 8)
        depth = @enter(depth)
      }
      ')' | '}' => depth = depth - 1
      'a' => {
        element_end = signatures.type_end(signature, index)
        at = @array(bytes, at, signature[index..element_end], order, depth)
        index = element_end
      }
      'v' => {
        end = signature_end(bytes, at)
        inner = bytes[at + 1..end - 1]
        if not signatures.is_single(inner) { fail :bad_value(at) }
        at = @walk(bytes, end, inner, order, @enter(depth))
      }
      else => at = @basic(bytes, at, code, order)
    }
  }

  at
}

inline fn Walker.array(
  edit self,
  bytes: [u8],
  at: Size,
  element: [u8],
  order: Order,
  depth: Depth,
) -> Size fails Problem {
  require at <= bytes.size, element.size > 0
  claim if succeeds { at < result <= bytes.size }

  length_at = @number(bytes, at, 4) - 4
  length = order.load32(bytes, length_at)
  if length > max_array_size { fail :array_too_long }

  // The first element's padding is there even if the array is empty, and isn't part of its length.
  start = @align(bytes, length_at + 4, alignment_of(element[0]))
  end = start + length
  if end > bytes.size { fail :overrun(length_at) }
  if length == 0 { return end }

  was_past_seams = @layout.has(8)

  // allow(deep-input): `enter` fails once the walk is inside 64 containers.
  @walk_elements(bytes[..end], start, element, order, @enter(depth))
  if @layout.has(8) and not was_past_seams {
    @layout.note_length(length_at)
    @lengths_at.push(length_at)
  }

  end
}

// Checks elements up to the end of the bytes.
fn Walker.walk_elements(
  edit self,
  bytes: [u8],
  start: Size,
  element: [u8],
  order: Order,
  depth: Depth,
) fails Problem {
  require start < bytes.size, element.size > 0
  decreases (bytes.size - start, 1)

  // Any bits make a number, and numbers have no padding between them, so one stands for all.
  if element[0] is 'y' | 'n' | 'q' | 'i' | 'u' | 'h' | 'x' | 't' | 'd' {
    width = alignment_of(element[0])
    _ = @basic(bytes, start, element[0], order)
    spare = (bytes.size - start) & (width - 1)
    if spare != 0 { fail :overrun(bytes.size - spare) }
    return
  }

  var at = start
  while at < bytes.size { at = @walk(bytes, at, element, order, depth) }
}

inline fn Walker.basic(edit self, bytes: [u8], at: Size, code: u8, order: Order) -> Size
    fails Problem {
  require at <= bytes.size
  claim if succeeds { at < result <= bytes.size }

  match code {
    'y' => @number(bytes, at, 1)
    'n' | 'q' => @number(bytes, at, 2)
    'i' | 'u' | 'h' => @number(bytes, at, 4)
    'x' | 't' | 'd' => @number(bytes, at, 8)
    'b' => {
      end = @number(bytes, at, 4)
      if order.load32(bytes, end - 4) > 1 { fail :bad_value(end - 4) }
      end
    }
    's' | 'o' => {
      start = @number(bytes, at, 4)
      nul_at = start + order.load32(bytes, start - 4)
      if nul_at >= bytes.size { fail :overrun(start - 4) }
      text = bytes[start..nul_at]
      is_valid = if code == 's' { strings.is_string(text) } else { strings.is_object_path(text) }
      if not is_valid or bytes[nul_at] != 0 { fail :bad_value(start - 4) }
      nul_at + 1
    }
    'g' => {
      end = signature_end(bytes, at)
      if not signatures.is_valid(bytes[at + 1..end - 1]) { fail :bad_value(at) }
      end
    }
    else => panic("a valid signature has no other codes")
  }
}

// Returns where the number that follows `at` ends.
inline fn Walker.number(edit self, bytes: [u8], at: Size, width: Alignment) -> Size fails Problem {
  require at <= bytes.size
  claim if succeeds { at + width <= result <= bytes.size }

  start = @align(bytes, at, width)
  if start + width > bytes.size { fail :overrun(start) }
  start + width
}

// Passes over a value's padding, and records it if it's a seam.
inline fn Walker.align(edit self, bytes: [u8], at: Size, alignment: Alignment) -> Size
    fails Problem {
  require at <= bytes.size
  claim if succeeds { at <= result <= bytes.size }

  @layout.note_value(at, alignment)
  skip_zeros(bytes, at, alignment)
}

// Returns the depth of the values inside a container.
inline fn Walker.enter(edit self, depth: Depth) -> Depth fails Problem {
  if depth == max_depth { fail :too_deep }
  @layout.depth = max(@layout.depth, depth + 1)
  depth + 1
}

pub inline fn skip_zeros(bytes: [u8], at: Size, alignment: Alignment) -> Size fails Problem {
  require at <= bytes.size
  claim if succeeds { at <= result <= bytes.size }
  claim if succeeds {
    result % alignment == 0 and result - at < alignment and every i in at..result { bytes[i] == 0 }
  }

  end = at + padding(at, alignment)
  if end > bytes.size { fail :overrun(at) }
  for i in at..end {
    if bytes[i] != 0 { fail :nonzero_padding(i) }
  }

  end
}

// Returns where the signature at `at` ends, after its length, its codes and its NUL.
inline fn signature_end(bytes: [u8], at: Size) -> Size fails Problem {
  claim if succeeds { at + 2 <= result <= bytes.size }

  nul_at = at + 1 + Int(bytes.get(at) else fail :overrun(at))
  if nul_at >= bytes.size { fail :overrun(at) }
  if bytes[nul_at] != 0 { fail :bad_value(at) }
  nul_at + 1
}
