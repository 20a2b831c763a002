// Adds to the end of a message, and counts what it copies.

import ./values { Values }
import ./wire {
  Alignment, Order, Problem, alignment_of, max_array_size, max_message_size, max_signature_size,
  padding,
}

pub data Writer {
  bytes: List<u8>,
  order: Order,
  copied_bytes: Size = 0,  // Those that came in a stretch, and weren't rewritten afterward.
  stretches: Size = 0,
  descriptors: List<u32> = [],
  holders: Size = 0,  // How many `:values` parts have held a descriptor.
}

pub fn Writer.pad(edit self, alignment: Alignment) {
  for _ in 0..padding(@bytes.size, alignment) { @bytes.push(0) }
}

pub fn Writer.add_uint32(edit self, number: u32) {
  @pad(4)
  if @order is :little { @bytes.put_le32(number) } else { @bytes.put_be32(number) }
}

pub fn Writer.add_string(edit self, text: [u8]) fails Problem {
  if text.size > max_message_size { fail :message_too_long }
  @add_uint32(u32(text.size))
  @bytes.extend(text)
  @bytes.push(0)
}

pub fn Writer.add_signature(edit self, signature: [u8]) {
  @bytes.push(u8(signature.size))
  @bytes.extend(signature)
  @bytes.push(0)
}

// An array whose length isn't known yet.
pub data OpenArray { length_at: Size, elements_at: Size }

pub fn Writer.open_array(edit self, element_alignment: Alignment) -> OpenArray {
  @add_uint32(0)
  length_at = @bytes.size - 4
  @pad(element_alignment)
  OpenArray { length_at, elements_at: @bytes.size }
}

pub fn Writer.close_array(edit self, array: OpenArray) fails Problem {
  length = @bytes.size - array.elements_at
  if length > max_array_size { fail :array_too_long }
  @order.store32(edit @bytes, array.length_at, u32(length))
}

pub fn Writer.copy_stretch(edit self, stretch: [u8]) {
  if stretch.is_empty() { return }
  @bytes.extend(stretch)
  @copied_bytes += stretch.size
  @stretches += 1
}

// Rewrites a length that arrived in a stretch, if it's no longer right.
pub fn Writer.correct_length(edit self, at: Size, length: u32) {
  if @order.load32(@bytes, at) == length { return }
  @order.store32(edit @bytes, at, length)
  @copied_bytes -= 4
}

// Adds the values, with the padding and lengths that they need in their new place.
pub fn Writer.add_values(edit self, values: Values) fails Problem {
  @pad(alignment_of(values.signature[0]))
  @move(values)
}

// Adds the values as at most four stretches. The first value's padding is already written.
fn Writer.move(edit self, values: Values) fails Problem {
  layout = values.layout
  if @is_in_step(layout.start, layout.alignment) { return @copy_stretch(values.bytes()) }

  var rest = @cross_seam(values.message, layout.start, layout.seam2, 2)
  rest = @cross_seam(values.message, rest, layout.seam4, 4)
  distance = @bytes.size - rest
  rest = @cross_seam(values.message, rest, layout.seam8, 8)
  growth = @bytes.size - rest - distance
  @copy_stretch(values.message[rest..layout.end])

  // Once past seam4, values are only out of step by 4, so seam8 always grows or shrinks by 4.
  if growth == 0 { return }
  for at in layout.lengths_at {
    length = values.order.load32(values.message, at) + growth
    if length > max_array_size { fail :array_too_long }
    @correct_length(at + distance, u32(length))
  }
}

// Whether the source's byte at `at` keeps its place within an alignment if it's written next.
fn Writer.is_in_step(self, at: Size, alignment: Alignment) -> Bool {
  (@bytes.size - at) & (alignment - 1) == 0
}

// If a seam's padding has to change, copies the source from `rest` up to it, and pads afresh.
// Returns where the part of the source that's still to be copied starts.
fn Writer.cross_seam(
  edit self,
  source: [u8],
  rest: Size,
  seam: Size?,
  alignment: Alignment,
) -> Size {
  at = seam else return rest
  if @is_in_step(rest, alignment) { return rest }
  @copy_stretch(source[rest..at])
  @pad(alignment)
  at + padding(at, alignment)
}
