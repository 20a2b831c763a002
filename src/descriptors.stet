// Finds the file descriptors in values that have just been moved, and renumbers them in the copy.

import ./format { encoding }
import ./signature as signatures
import ./values as checked { Values }
import ./wire { Alignment, Order, Problem, alignment_of, round_up }
import ./writer { Writer }

// Adds `offset` to each descriptor in the copy of the values whose padding starts at `start`.
pub fn renumber(edit writer: Writer, values: Values, start: Size, offset: u32) fails Problem {
  to = round_up(start, alignment_of(values.signature[0]))
  var cursor = Cursor { offset, order: writer.order, at: values.start(), to }
  cursor.pass_until(values, values.layout.end, values.signature, edit writer.bytes)

  // A descriptor that was reversed has been counted already.
  if offset > 0 and values.order == writer.order { writer.copied_bytes -= 4 * cursor.count }
}

// The same place in the source and in its copy, and how many descriptors come before it.
type Cursor { offset: u32, order: Order, at: Size, to: Size, count: Size = 0 }

// Passes over values of these types until `end`.
fn Cursor.pass_until(edit self, values: Values, end: Size, codes: [u8], edit out: [u8])
    fails Problem {
  while @at < end {
    if can_jump(codes, @to - @at) { return @pass(end - @at) }
    @pass_values(values, codes, edit out)
  }
}

// Whether values of these types hold no descriptor, and keep their size when they're moved this
// far.
inline fn can_jump(codes: [u8], distance: Int) -> Bool {
  codes.all(code => code is not 'h' | 'v' and distance % alignment_of(code) == 0)
}

// Passes over one value for each of the types.
fn Cursor.pass_values(edit self, values: Values, codes: [u8], edit out: [u8]) fails Problem {
  source = values.message
  var index: Size = 0
  while index < codes.size {
    code = codes[index]
    index += 1
    if code == 'a' {
      element = codes[index..signatures.type_end(codes, index)]
      index += element.size
      @align(4)
      length = values.order.load32(source, @at)
      @pass(4)
      @align(alignment_of(element[0]))
      @pass_until(values, @at + length, element, edit out)
    } else if code == 'v' {
      inner = source[@at + 1..@at + 1 + source[@at]]
      @pass(inner.size + 2)
      @pass_values(values, inner, edit out)
    } else {
      @pass_basic(source, values.order, code, edit out)
    }
  }
}

inline fn Cursor.pass_basic(edit self, source: [u8], order: Order, code: u8, edit out: [u8])
    fails Problem {
  @align(alignment_of(code))
  match code {
    '(' | '{' | ')' | '}' => {}
    's' | 'o' => @pass(5 + Int(order.load32(source, @at)))
    'g' => @pass(2 + Int(source[@at]))
    'h' => {
      number = order.load32(source, @at).checked_add(@offset) else fail :descriptor_too_large
      if @offset > 0 { @order.store32(edit out, @to, number) }
      @count += 1
      @pass(4)
    }
    else => @pass(alignment_of(code))
  }
}

inline fn Cursor.align(edit self, alignment: Alignment) {
  @at = round_up(@at, alignment)
  @to = round_up(@to, alignment)
}

inline fn Cursor.pass(edit self, size: Size) {
  @at += size
  @to += size
}
