// Finds the file descriptors in values that have just been written, and lists and renumbers them.

import ./values { Values }
import ./walk
import ./wire { Problem }
import ./writer { Writer }

// The copy of the values is at the end of the writer's bytes, and its padding starts at `start`.
pub fn renumber(edit writer: Writer, values: Values, start: Size, offset: u32) fails Problem {
  var end = start
  for _ in 0..values.layout.repeats {
    layout = walk.sequence(writer.bytes, end, values.signature, writer.order)
    end = layout.end
    for at in layout.descriptors_at {
      old_number = writer.order.load32(writer.bytes, at)
      number = old_number.checked_add(offset) else fail :descriptor_too_large
      writer.descriptors.push(number)
      writer.order.store32(edit writer.bytes, at, number)
      if number != old_number and values.order == writer.order { writer.copied_bytes -= 4 }
    }
  }
}
