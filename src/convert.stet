// Moves values into a message of the other byte order. They're moved as they would be in their own
// order, and then each number is reversed in place. Only text and arrays of bytes count as copied.

import ./signature as signatures
import ./values { Values }
import ./wire { Alignment, Order, Problem, alignment_of, padding, round_up }
import ./writer { Writer }

pub simd fn add_values(edit writer: Writer, values: Values) fails Problem {
  require values.order != writer.order

  var cursor = Cursor {
    at: values.start(),
    to: round_up(writer.bytes.size, alignment_of(values.signature[0])),
    copied_bytes: writer.copied_bytes,
    stretches: writer.stretches,
  }

  writer.add_values(values)

  // A number of any width is reversed as a part of eight bytes, which may reach past the end.
  size = writer.bytes.size
  writer.bytes.extend([u8(0); 8])
  cursor = cursor.after_all(values, values.layout.end, values.signature, edit writer.bytes)
  writer.bytes.truncate(size)
  writer.copied_bytes = cursor.copied_bytes
  writer.stretches = cursor.stretches
}

// The same place in the source and in its copy, and the counts so far.
type Cursor { at: Size, to: Size, copied_bytes: Int, stretches: Int }

// Converts values of these types until `end`. The cursor is past the first one's padding.
simd fn Cursor.after_all(
  take self,
  values: Values,
  end: Size,
  signature: [u8],
  edit out: [u8],
) -> Cursor {
  source = values.message
  order = values.order
  match signature {
    ['y'] => @pass_stretch(end - @at)
    ['n' | 'q' | 'b' | 'i' | 'u' | 'h' | 'x' | 't' | 'd'] => {
      size = end - @at
      reverse_numbers(edit out[@to..@to + size], alignment_of(signature[0]))
      @pass(size)
    }
    ['s' | 'o'] => {
      while @at < end { @reverse_string(source, order, edit out) }
    }
    ['{', 's', 'v', '}'] => {
      while @at < end {
        @align(8)
        @reverse_string(source, order, edit out)
        @reverse_variant(values, edit out)
      }
    }
    else => {
      while @at < end { @reverse_members(values, signature, edit out) }
    }
  }

  self
}

inline fn Cursor.reverse_variant(edit self, values: Values, edit out: [u8]) {
  inner = values.message[@at + 1..@at + 1 + values.message[@at]]
  @pass_stretch(inner.size + 2)
  shape = shapes[inner[0]]
  if shape.width > 0 {
    return @reverse_basic(values.message, values.order, shape, edit out)
  }

  // allow(may-not-terminate): the values have been checked, so they're at most 64 containers deep.
  self = @after_one(values, inner, edit out)
}

// Converts one value. Taking a copy of the cursor lets the caller keep its own in registers.
simd fn Cursor.after_one(take self, values: Values, signature: [u8], edit out: [u8]) -> Cursor {
  @reverse_members(values, signature, edit out)
  self
}

// Converts one value for each of the types.
inline fn Cursor.reverse_members(edit self, values: Values, signature: [u8], edit out: [u8]) {
  source = values.message
  var index: Size = 0
  while index < signature.size {
    code = signature[index]
    index += 1
    if shapes[code].width > 0 {
      @reverse_basic(source, values.order, shapes[code], edit out)
    } else if code == 'a' {
      element = signature[index..signatures.type_end(signature, index)]
      index += element.size
      length = @reverse_length(source, values.order, edit out)
      @align(alignment_of(element[0]))
      if length > 0 { self = @after_all(values, @at + length, element, edit out) }
    } else if code == 'v' {
      @reverse_variant(values, edit out)
    } else if code == 'g' {
      @pass_stretch(2 + Int(source[@at]))
    } else {
      @align(alignment_of(code))
    }
  }
}

inline fn Cursor.reverse_string(edit self, source: [u8], order: Order, edit out: [u8]) {
  @pass_stretch(Int(@reverse_length(source, order, edit out)) + 1)
}

// Converts the length of a string or an array, and returns it.
inline fn Cursor.reverse_length(edit self, source: [u8], order: Order, edit out: [u8]) -> u32 {
  @align(4)
  length = order.load32(source, @at)
  out.store_le32(@to, out.load_be32(@to))
  @pass(4)
  length
}

// A number, or a string or path, which starts with one. The width is 0 for every other type.
type Shape { width: Width = 0, text_mask: u32 = 0, other_bytes: u64 = 0 }
type Width = u8 where it <= 8

const shapes: [Shape; 256] = all_shapes()

fn all_shapes() -> [Shape; 256] {
  var all = [Shape {}; 256]
  for code in "ybnqiuxtdhso".bytes {
    width = alignment_of(code)
    all[code] = Shape {
      width: u8(width),
      text_mask: if code is 's' | 'o' { u32.max_value() } else { 0 },
      other_bytes: ~(u64.max_value() >> (64 - 8 * width)),
    }
  }

  all
}

// Converts a number, a string or a path, without branching on which it is.
inline fn Cursor.reverse_basic(
  edit self,
  source: [u8],
  order: Order,
  shape: Shape,
  edit out: [u8],
) {
  require shape.width > 0

  width = Int(shape.width)
  @at += -@at & (width - 1)
  @to += -@to & (width - 1)
  word = out.load_le64(@to)
  out.store_le64(@to, (word.swap_bytes() >> (64 - 8 * width)) | (word & shape.other_bytes))

  length = if @at + 4 <= source.size { order.load32(source, @at) } else { 0 }
  text_size = (Int(length) + 1) & shape.text_mask
  @pass(width + text_size)
  @copied_bytes += text_size
  @stretches += shape.text_mask & 1
}

inline fn Cursor.align(edit self, alignment: Alignment) {
  @at += padding(@at, alignment)
  @to += padding(@to, alignment)
}

inline fn Cursor.pass(edit self, size: Size) {
  @at += size
  @to += size
}

// Passes over bytes that stay as they were copied.
inline fn Cursor.pass_stretch(edit self, size: Size) {
  @pass(size)
  @copied_bytes += size
  @stretches += 1
}

simd fn reverse_numbers(edit numbers: [u8], width: Alignment) {
  match width {
    2 => for i in 0..numbers.size / 2 { numbers.store_le16(2 * i, numbers.load_be16(2 * i)) }
    4 => for i in 0..numbers.size / 4 { numbers.store_le32(4 * i, numbers.load_be32(4 * i)) }
    else => for i in 0..numbers.size / 8 { numbers.store_le64(8 * i, numbers.load_be64(8 * i)) }
  }
}
