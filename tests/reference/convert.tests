// Moves values into a message of the other byte order. Every number changes, so only text and
// arrays of bytes can be copied.

import ./signature as signatures
import ./values { Values }
import ./wire { Alignment, Order, Problem, alignment_of, padding }
import ./writer { Writer }

pub fn add_values(edit writer: Writer, values: Values) fails Problem {
  source = values.message[..values.layout.end]
  add_repeated(edit writer, source, values.start(), values.signature, values.order)
}

// Converts values of these types until the source ends. `start` is after the first one's padding.
fn add_repeated(edit writer: Writer, source: [u8], start: Size, signature: [u8], order: Order)
    fails Problem {
  if signature is ['y'] { return writer.copy_stretch(source[start..]) }
  if signature is ['n' | 'q' | 'b' | 'i' | 'u' | 'h' | 'x' | 't' | 'd'] {
    return add_numbers(edit writer, source[start..], alignment_of(signature[0]))
  }

  var at = start
  while at < source.size { at = add_once(edit writer, source, at, signature, order) }
}

// Converts one value for each of the types, and returns where they end in the source.
fn add_once(edit writer: Writer, source: [u8], start: Size, signature: [u8], order: Order) -> Size
    fails Problem {
  var at = start, index: Size = 0
  while index < signature.size {
    code = signature[index]
    index += 1
    alignment = alignment_of(code)
    at += padding(at, alignment)
    match code {
      '(' | '{' => writer.pad(8)
      ')' | '}' => {}
      's' | 'o' => {
        length = order.load32(source, at)
        writer.add_uint32(length)
        writer.copy_stretch(source[at + 4..at + 5 + length])
        at += 5 + length
      }
      'g' | 'v' => {
        end = at + 2 + source[at]
        writer.copy_stretch(source[at..end])
        inner = source[at + 1..end - 1]
        at = if code == 'v' { add_once(edit writer, source, end, inner, order) } else { end }
      }
      'a' => {
        element = signature[index..signatures.type_end(signature, index)]
        index += element.size
        first = at + 4 + padding(at + 4, alignment_of(element[0]))
        at = first + order.load32(source, at)
        array = writer.open_array(alignment_of(element[0]))
        add_repeated(edit writer, source[..at], first, element, order)
        writer.close_array(array)
      }
      else => {
        writer.pad(alignment)
        for i in reverse 0..alignment { writer.bytes.push(source[at + i]) }
        at += alignment
      }
    }
  }

  at
}

// Adds numbers of one width, with the bytes of each reversed.
fn add_numbers(edit writer: Writer, numbers: [u8], width: Alignment) {
  writer.pad(width)
  start = writer.bytes.size
  writer.bytes.extend(numbers)
  edit added = writer.bytes[start..]
  match width {
    2 => for i in 0..added.size / 2 { added.store_le16(2 * i, added.load_be16(2 * i)) }
    4 => for i in 0..added.size / 4 { added.store_le32(4 * i, added.load_be32(4 * i)) }
    else => for i in 0..added.size / 8 { added.store_le64(8 * i, added.load_be64(8 * i)) }
  }
}
