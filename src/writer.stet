// Adds to the end of a message, and counts what it copies.

part proofs/writer

import ./values as checked { Values }
import ./wire {
  Alignment, Order, Problem, alignment_of, max_array_size, max_message_size, max_signature_size,
  padding, round_up,
}
import ./definitions/format {
  aligned, alignment_for, encoding, in_order, piece_encoding, word, zeros,
}
import ./definitions/joined { lands_in_step }
import ./definitions/reading { uint32_at }
import ./proofs/moving { Move, Progress }
import ./proofs/seams

pub type FileCount = Int where 0 <= it <= 1 << 32

pub data Writer {
  bytes: List<u8>,
  order: Order,
  copied_bytes: Int = 0,  // Those that came in a stretch, and weren't rewritten afterward.
  stretches: Int = 0,
  files_needed: FileCount = 0,  // One more than the largest descriptor that has been written.
  has_holder: Bool = false,     // Whether a `:values` part has held one.
}

// Makes room for this many more bytes, and for the few that are written and taken back.
pub inline fn Writer.reserve(edit self, size: Size) { @bytes.reserve(size + 16) }

pub inline fn Writer.pad(edit self, alignment: Alignment) {
  claim @bytes.size % alignment == 0 and @bytes.size - (old @bytes).size < alignment
  claim @bytes == old @bytes + List.filled(@bytes.size - (old @bytes).size, u8(0))
  claim @bytes == old @bytes + zeros(old @bytes.size, alignment)

  // Writing too many and taking some back needs no branch.
  size = @bytes.size + padding(@bytes.size, alignment)
  @bytes.extend([u8(0); 8])
  @bytes.truncate(size)
}

pub inline fn Writer.add_uint32(edit self, number: u32) {
  claim @bytes == old @bytes + piece_encoding(format.uint32(number), old @bytes.size, @order)

  start = round_up(@bytes.size, 4)
  @bytes.extend([u8(0); 8])
  @order.store32(edit @bytes, start, number)
  @bytes.truncate(start + 4)
}

pub inline fn Writer.add_string(edit self, text: [u8]) fails Problem {
  claim if succeeds {
    @bytes == old @bytes + piece_encoding(format.string(text), old @bytes.size, @order)
  }

  if text.size > max_message_size { fail :message_too_long }
  @add_uint32(u32(text.size))
  @bytes.extend(text)
  @bytes.push(0)
}

pub inline fn Writer.add_signature(edit self, signature: [u8]) {
  require signature.size <= max_signature_size
  claim @bytes == old @bytes + piece_encoding(format.signature(signature), old @bytes.size, @order)

  @bytes.push(u8(signature.size))
  @bytes.extend(signature)
  @bytes.push(0)
}

// Adds a header field whose value is a string. The tag is its first four bytes.
pub inline fn Writer.add_string_field(edit self, tag: u32, text: [u8]) {
  require text.size <= max_message_size
  claim @bytes
    == old @bytes
      + zeros(old @bytes.size, 8)
      + word(tag)
      + in_order(word(text.size), @order)
      + text
      + [0]

  start = round_up(@bytes.size, 8)
  @bytes.extend([u8(0); 16])
  @bytes.store_le32(start, tag)
  @order.store32(edit @bytes, start + 4, u32(text.size))
  @bytes.truncate(start + 8)
  @bytes.extend(text)
  @bytes.push(0)
}

// An array whose length isn't known yet.
pub type OpenArray { pub readonly length_at: Size, pub readonly elements_at: Size }

pub fn Writer.open_array(edit self, element_alignment: Alignment) -> OpenArray {
  spec start = aligned(old @bytes.size, 4)
  claim result.length_at == start and result.elements_at == @bytes.size
  claim @has_added(
    old self,
    zeros(old @bytes.size, 4) + in_order(word(0), @order) + zeros(start + 4, element_alignment),
  )

  @add_uint32(0)
  length_at = @bytes.size - 4
  @pad(element_alignment)
  OpenArray { length_at, elements_at: @bytes.size }
}

pub fn Writer.close_array(edit self, array: OpenArray) fails Problem {
  proved require array.length_at + 4 <= array.elements_at <= @bytes.size
  claim if succeeds {
    @bytes
      == (old @bytes)[..array.length_at]
        + in_order(word(@bytes.size - array.elements_at), @order)
        + (old @bytes)[array.length_at + 4..]
  }

  length = @bytes.size - array.elements_at
  if length > max_array_size { fail :array_too_long }
  @order.store32(edit @bytes, array.length_at, u32(length))
}

pub inline fn Writer.copy_stretch(edit self, stretch: [u8]) {
  proved require @has_counts()

  if stretch.is_empty() { return }
  @bytes.extend(stretch)
  @copied_bytes += stretch.size
  @stretches += 1
}

// Rewrites a length that arrived in a stretch, if it's no longer right.
pub inline fn Writer.correct_length(edit self, at: Size, old_length: Size, length: u32) {
  proved require @has_counts()
  proved require at + 4 <= @bytes.size and @bytes[at..at + 4] == in_order(word(old_length), @order)
  claim @bytes == (old @bytes)[..at] + in_order(word(length), @order) + (old @bytes)[at + 4..]
  claim old @copied_bytes - 4 <= @copied_bytes <= old @copied_bytes

  if length == old_length { return }
  @order.store32(edit @bytes, at, length)
  @copied_bytes -= 4
}

// Adds the values, with the padding and lengths that they need in their new place. They keep
// their own byte order.
pub inline fn Writer.add_values(edit self, values: Values) fails Problem {
  require values.signature.size > 0
  proved require @has_counts() and values.layout.start < values.layout.end
  claim if succeeds {
    @has_added(old self, encoding(values.pieces(), old @bytes.size, values.order))
  }

  claim if lands_in_step(values, old @bytes.size) {
    succeeds
      and @bytes
        == old @bytes + zeros(old @bytes.size, alignment_for(values.signature[0])) + values.bytes()
      and @copied_bytes == old @copied_bytes + values.bytes().size
      and @stretches <= old @stretches + 1
  }

  claim @stretches <= old @stretches + 4

  // Every descriptor arrives in a stretch.
  claim if succeeds {
    @copied_bytes >= old @copied_bytes + 4 * format.descriptor_count(values.pieces())
  }

  proof first_padding(values, @bytes.size)
  @pad(alignment_of(values.signature[0]))
  @move(values)
}

// Adds the values as at most four stretches. The first value's padding is already written.
inline fn Writer.move(edit self, values: Values) fails Problem {
  proved require @has_counts()

  // Values that are moved by a multiple of their largest alignment are copied whole.
  claim if ((old @bytes).size - values.start()) % values.largest_alignment() == 0 {
    succeeds
      and @bytes == old @bytes + values.bytes()
      and @copied_bytes == old @copied_bytes + values.bytes().size
      and @stretches <= old @stretches + 1
  }

  claim @stretches <= old @stretches + 4
  claim if succeeds {
    @copied_bytes >= old @copied_bytes + 4 * format.descriptor_count(values.pieces())
  }

  // Wherever they're moved to, they're written as a fresh encoding would be.
  claim if succeeds {
    @has_added(old self, encoding(values.pieces(), old @bytes.size, values.order))
  }

  spec plan = plan_for(values, @bytes)
  spec found = values.layout.seams(values.layout.end)
  proof plan_is_right(values, @bytes)
  proof moving.distances(plan, found)
  proof descriptors_are_not_mended(values)
  layout = values.layout
  if @is_in_step(layout.start, layout.alignment()) { return @copy_stretch(values.bytes()) }

  var rest: Size = layout.start
  if not @is_in_step(rest, 4) {
    rest = @cross_seam(values.message, rest, layout.seam(2), 2)
    rest = @cross_seam(values.message, rest, layout.seam(4), 4)
  }

  prove Progress { bytes: @bytes, rest } == plan.past_four(found)
  distance = @bytes.size - rest
  rest = @cross_seam(values.message, rest, layout.seam(8), 8)
  prove Progress { bytes: @bytes, rest } == plan.past_eight(found)
  growth = @bytes.size - rest - distance
  @copy_stretch(values.message[rest..layout.end])
  prove @bytes == plan.repadded(found)
  spec before = self

  // Once past the seam for 4, values are only out of step by 4, so the last seam always grows or
  // shrinks by 4.
  if layout.length_count == 0 or growth == 0 { return }
  if layout.length_count > layout.lengths_at.size {
    for done, at in values.examine().lengths_at {
      invariant @has_corrected(before, plan, found.lengths, done, distance, growth)

      @grow_length(values, at, distance, growth)
    }
  } else {
    for done, at in layout.lengths_at[..layout.length_count] {
      invariant @has_corrected(before, plan, found.lengths, done, distance, growth)

      @grow_length(values, at, distance, growth)
    }
  }
}

// Corrects the length that's at `at` in the source, and has been moved by `distance`.
fn Writer.grow_length(edit self, values: Values, at: Size, distance: Int, growth: Int)
    fails Problem {
  spec to = at + distance
  proved require at + 4 <= values.message.size and 0 <= to and to + 4 <= @bytes.size
  proved require @copied_bytes >= -max_message_size
  proved require -8 < growth < 8 and uint32_at(values.message, values.order, at) + growth >= 0
  claim if succeeds {
    @bytes
        == (old @bytes)[..to]
          + in_order(word(uint32_at(values.message, values.order, at) + growth), values.order)
          + (old @bytes)[to + 4..]
      and @copied_bytes == old @copied_bytes - 4
  }

  length = values.order.load32(values.message, at) + growth
  if length > max_array_size { fail :array_too_long }
  values.order.store32(edit @bytes, at + distance, u32(length))
  @copied_bytes -= 4
}

// Whether the source's byte at `at` keeps its place within an alignment if it's written next.
fn Writer.is_in_step(self, at: Size, alignment: Alignment) -> Bool {
  claim result == ((@bytes.size - at) % alignment == 0)

  (@bytes.size - at) & (alignment - 1) == 0
}

// If a seam's padding has to change, copies the source from `rest` up to it, and pads afresh.
// Returns where the part of the source that's still to be copied starts.
inline fn Writer.cross_seam(
  edit self,
  source: [u8],
  rest: Size,
  seam: Size?,
  alignment: Alignment,
) -> Size {
  proved require @has_counts()
  proved require if seam is some(at) { rest <= at <= source.size }
  claim Progress { bytes: @bytes, rest: result }
    == Progress { bytes: old @bytes, rest }.across(source, seam, alignment)
  claim @order == old @order
    and 0 <= @stretches - old @stretches <= min(1, @copied_bytes - old @copied_bytes)
  claim @copied_bytes - old @copied_bytes <= @bytes.size - old @bytes.size
  claim @copied_bytes - old @copied_bytes
    == if seam is some(at) and (old @bytes.size - rest) % alignment != 0 { at - rest } else { 0 }

  at = seam else return rest
  if @is_in_step(rest, alignment) { return rest }
  @copy_stretch(source[rest..at])
  @pad(alignment)
  at + padding(at, alignment)
}
