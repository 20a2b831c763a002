// Moves values into a message of the other byte order. It writes each value afresh, but counts
// as copied what a move leaves as it was: text, single bytes, and padding that keeps its size.

import ./signature as signatures
import ./values { Values }
import ./wire { Alignment, Order, Problem, alignment_of, padding }
import ./writer { Writer }

pub fn add_values(edit writer: Writer, values: Values) fails Problem {
  // The stretches are those of a move to the same place in the values' own order.
  var moved = Writer { bytes: List.filled(writer.bytes.size % 8, u8(0)), order: values.order }
  moved.add_values(values)
  stretches = writer.stretches + moved.stretches

  source = values.message[..values.layout.end]
  writer.pad(alignment_of(values.signature[0]))
  add_repeated(edit writer, source, values.start(), values.signature, values.order)
  writer.stretches = stretches
}

// Counts the padding that starts at `at` in the source, if it's the same size at `to` in the copy.
fn count_padding(edit writer: Writer, at: Size, to: Size, alignment: Alignment) {
  size = padding(at, alignment)
  if size == padding(to, alignment) { writer.copied_bytes += size }
}

// Converts values of these types until the source ends. `start` is after the first one's padding.
fn add_repeated(edit writer: Writer, source: [u8], start: Size, signature: [u8], order: Order)
    fails Problem {
  if signature is ['y'] { return writer.copy_stretch(source[start..]) }
  if signature is ['n' | 'q' | 'b' | 'i' | 'u' | 'h' | 'x' | 't' | 'd'] {
    return add_numbers(edit writer, source[start..], alignment_of(signature[0]))
  }

  var at = start
  while at < source.size { at = add_once(edit writer, source, at, signature, order) }
}

// Converts one value for each of the types, and returns where they end in the source.
fn add_once(edit writer: Writer, source: [u8], start: Size, signature: [u8], order: Order) -> Size
    fails Problem {
  var at = start, index: Size = 0
  while index < signature.size {
    code = signature[index]
    index += 1
    alignment = alignment_of(code)
    count_padding(edit writer, at, writer.bytes.size, alignment)
    at += padding(at, alignment)
    match code {
      '(' | '{' => writer.pad(8)
      ')' | '}' => {}
      'y' => {
        writer.copy_stretch(source[at..at + 1])
        at += 1
      }
      's' | 'o' => {
        length = order.load32(source, at)
        writer.add_uint32(length)
        writer.copy_stretch(source[at + 4..at + 5 + length])
        at += 5 + length
      }
      'g' | 'v' => {
        end = at + 2 + source[at]
        writer.copy_stretch(source[at..end])
        inner = source[at + 1..end - 1]
        at = if code == 'v' { add_once(edit writer, source, end, inner, order) } else { end }
      }
      'a' => {
        element = signature[index..signatures.type_end(signature, index)]
        index += element.size
        first = at + 4 + padding(at + 4, alignment_of(element[0]))
        array = writer.open_array(alignment_of(element[0]))
        count_padding(edit writer, at + 4, array.length_at + 4, alignment_of(element[0]))
        at = first + order.load32(source, at)
        add_repeated(edit writer, source[..at], first, element, order)
        writer.close_array(array)
      }
      else => {
        writer.pad(alignment)
        for i in reverse 0..alignment { writer.bytes.push(source[at + i]) }
        at += alignment
      }
    }
  }

  at
}

// Adds numbers of one width, with the bytes of each reversed.
fn add_numbers(edit writer: Writer, numbers: [u8], width: Alignment) {
  writer.pad(width)
  start = writer.bytes.size
  writer.bytes.extend(numbers)
  edit added = writer.bytes[start..]
  match width {
    2 => for i in 0..added.size / 2 { added.store_le16(2 * i, added.load_be16(2 * i)) }
    4 => for i in 0..added.size / 4 { added.store_le32(4 * i, added.load_be32(4 * i)) }
    else => for i in 0..added.size / 8 { added.store_le64(8 * i, added.load_be64(8 * i)) }
  }
}
