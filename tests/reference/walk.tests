// Walks encoded values by their signature, to check them and to find their seams.
//
// Say that some values are moved by d bytes. The padding before a value changes only if d isn't a
// multiple of its alignment, and after that padding the distance is such a multiple. Alignments
// divide each other, so it then stays one. The only paddings that any move can change are therefore
// those before a value that's more strictly aligned than all the earlier ones. These are the seams,
// and there are at most three, for the alignments 2, 4 and 8.

import ./signature as signatures
import ./strings
import ./wire { Alignment, Order, Problem, alignment_of, max_array_size, max_depth, padding }

pub type Depth = Int where 0 <= it <= max_depth

// All that has to be known about some values in order to move them anywhere. Positions are
// counted from the start of their message.
pub data Layout {
  start: Size,  // The first value's first byte, after any padding.
  end: Size,
  repeats: Size = 1,         // How many times the signature repeats, for the elements of an array.
  alignment: Alignment = 1,  // The largest of any value, even one that's inside a variant.
  seam2: Size? = none,       // Where each seam's padding starts. The padding may be empty.
  seam4: Size? = none,
  seam8: Size? = none,
  // The lengths of the arrays whose elements include seam8. No other length can change, since an
  // array's own alignment is 4.
  lengths_at: List<Size> = [],
  descriptors_at: List<Size> = [],
  depth: Depth = 0,  // The most containers around any value, or any code of an empty array's type.
}

// Checks the values that follow `at`. The signature has to be a valid one, or a dict entry.
pub fn sequence(bytes: [u8], at: Size, signature: [u8], order: Order) -> Layout {
  start = if signature.is_empty() { at } else { skip_zeros(bytes, at, alignment_of(signature[0])) }
  var layout = Layout { start, end: start }
  layout.end = layout.walk(bytes, start, signature, order, 0)
  layout
}

// Checks an array's elements, which fill the bytes from `start` on.
pub fn elements(bytes: [u8], start: Size, element: [u8], order: Order) -> Layout {
  var layout = Layout { start, end: bytes.size, repeats: 0 }
  if start < bytes.size {
    layout.repeats = layout.walk_elements(bytes, start, element, order, 0)
  }

  layout
}

// Returns where the values end. Only arrays and variants recurse, as a struct is just its members.
fn Layout.walk(
  edit self,
  bytes: [u8],
  start: Size,
  signature: [u8],
  order: Order,
  outer_depth: Depth,
) -> Size fails Problem {
  var at = start, depth = outer_depth, index: Size = 0
  while index < signature.size {
    code = signature[index]
    index += 1
    match code {
      '(' | '{' => {
        at = @align(bytes, at, 8)
        depth = @enter(depth)
      }
      ')' | '}' => depth = Depth.of(depth - 1) else panic("a valid signature's brackets match")
      'a' => {
        element_end = signatures.type_end(signature, index)
        at = @array(bytes, at, signature[index..element_end], order, depth)
        index = element_end
      }
      'v' => {
        end = signature_end(bytes, at)
        inner = bytes[at + 1..end - 1]
        if not signatures.is_single(inner) { fail :bad_value(at) }
        at = @walk(bytes, end, inner, order, @enter(depth))
      }
      else => at = @basic(bytes, at, code, order)
    }
  }

  at
}

fn Layout.array(edit self, bytes: [u8], at: Size, element: [u8], order: Order, depth: Depth) -> Size
    fails Problem {
  length_at = @number(bytes, at, 4) - 4
  length = order.load32(bytes, length_at)
  if length > max_array_size { fail :array_too_long }

  // The first element's padding is there even if the array is empty, and isn't part of its length.
  start = @align(bytes, length_at + 4, alignment_of(element[0]))
  end = start + length
  if end > bytes.size { fail :overrun(length_at) }
  if length == 0 {
    var inner = depth
    for _ in 0..=signatures.depth(element) { inner = @enter(inner) }
    return end
  }

  was_past_seams = @alignment == 8

  _ = @walk_elements(bytes[..end], start, element, order, @enter(depth))
  if @alignment == 8 and not was_past_seams { @lengths_at.push(length_at) }
  end
}

// Checks elements up to the end of the bytes, and returns how many there are.
fn Layout.walk_elements(
  edit self,
  bytes: [u8],
  start: Size,
  element: [u8],
  order: Order,
  depth: Depth,
) -> Size fails Problem {
  // Any bits make a number, and numbers have no padding between them, so one stands for all.
  if element[0] is 'y' | 'n' | 'q' | 'i' | 'u' | 'x' | 't' | 'd' {
    width = alignment_of(element[0])
    _ = @basic(bytes, start, element[0], order)
    spare = (bytes.size - start) & (width - 1)
    if spare != 0 { fail :overrun(bytes.size - spare) }
    return (bytes.size - start) / width
  }

  var at = start, count: Size = 0
  while at < bytes.size {
    at = @walk(bytes, at, element, order, depth)
    count += 1
  }

  count
}

fn Layout.basic(edit self, bytes: [u8], at: Size, code: u8, order: Order) -> Size fails Problem {
  match code {
    'y' => @number(bytes, at, 1)
    'n' | 'q' => @number(bytes, at, 2)
    'i' | 'u' => @number(bytes, at, 4)
    'h' => {
      end = @number(bytes, at, 4)
      @descriptors_at.push(end - 4)
      end
    }
    'x' | 't' | 'd' => @number(bytes, at, 8)
    'b' => {
      end = @number(bytes, at, 4)
      if order.load32(bytes, end - 4) > 1 { fail :bad_value(end - 4) }
      end
    }
    's' | 'o' => {
      start = @number(bytes, at, 4)
      nul_at = start + order.load32(bytes, start - 4)
      if nul_at >= bytes.size { fail :overrun(start - 4) }
      text = bytes[start..nul_at]
      is_valid = if code == 's' { strings.is_string(text) } else { strings.is_object_path(text) }
      if not is_valid or bytes[nul_at] != 0 { fail :bad_value(start - 4) }
      nul_at + 1
    }
    'g' => {
      end = signature_end(bytes, at)
      if not signatures.is_valid(bytes[at + 1..end - 1]) { fail :bad_value(at) }
      end
    }
    else => panic("a valid signature has no other codes")
  }
}

// Returns where the number that follows `at` ends.
fn Layout.number(edit self, bytes: [u8], at: Size, width: Alignment) -> Size fails Problem {
  start = @align(bytes, at, width)
  if start + width > bytes.size { fail :overrun(start) }
  start + width
}

// Passes over a value's padding, and records it if it's a seam.
fn Layout.align(edit self, bytes: [u8], at: Size, alignment: Alignment) -> Size fails Problem {
  if alignment > @alignment {
    @alignment = alignment
    if alignment == 2 { @seam2 = at } else if alignment == 4 { @seam4 = at } else { @seam8 = at }
  }

  skip_zeros(bytes, at, alignment)
}

// Returns the depth of the values inside a container.
fn Layout.enter(edit self, depth: Depth) -> Depth fails Problem {
  if depth == max_depth { fail :too_deep }
  @depth = max(@depth, depth + 1)
  depth + 1
}

pub fn skip_zeros(bytes: [u8], at: Size, alignment: Alignment) -> Size fails Problem {
  end = at + padding(at, alignment)
  if end > bytes.size { fail :overrun(at) }
  for i in at..end {
    if bytes[i] != 0 { fail :nonzero_padding(i) }
  }

  end
}

// Returns where the signature at `at` ends, after its length, its codes and its NUL.
fn signature_end(bytes: [u8], at: Size) -> Size fails Problem {
  nul_at = at + 1 + Int(bytes.get(at) else fail :overrun(at))
  if nul_at >= bytes.size { fail :overrun(at) }
  if bytes[nul_at] != 0 { fail :bad_value(at) }
  nul_at + 1
}
