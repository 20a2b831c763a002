part of writer

spec fn plan_for(values: Values, onto: [u8]) -> Move {
  Move { source: values.message, order: values.order, start: values.layout.start, onto }
}

proof fn plan_is_right(values: Values, onto: [u8]) {
  spec plan = plan_for(values, onto)
  spec found = values.layout.seams(values.layout.end)
  claim plan.has_seams(found) and plan.has_lengths(found)
  claim plan.result(found) == onto + encoding(values.pieces(), onto.size, values.order)
  claim found.alignment() == format.largest_alignment(values.pieces())
  claim if (onto.size - values.layout.start) % found.alignment() == 0 {
    encoding(values.pieces(), onto.size, values.order)
      == values.message[values.layout.start..values.layout.end]
  }

  claim found.lengths.size == 0 or aligned(found.four, 4) + 4 * found.lengths.size <= found.eight

  checked.layout_is_true(values)
  moving.gives_a_fresh_encoding(plan, values.layout.end, values.signature)
  moving.distances(plan, found)
  if found.lengths.size > 0 {
    prove aligned(found.four, 4) <= found.lengths[found.lengths.size - 1]
  }

  if (onto.size - values.layout.start) % found.alignment() == 0 {
    prove plan.past_four(found) == Progress { bytes: onto, rest: plan.start }
      and plan.past_eight(found) == plan.past_four(found)
  }
}

pub proof fn first_padding(values: Values, at: Int) {
  require values.layout.start < values.layout.end

  spec alignment = alignment_for(values.signature[0])
  claim every order: Order {
    encoding(values.pieces(), at, order)
      == zeros(at, alignment) + encoding(values.pieces(), aligned(at, alignment), order)
  }

  checked.layout_is_true(values)
  format.leading_padding(values.pieces(), at, :little)
  format.leading_padding(values.pieces(), at, :big)
}

// Whether this is `before` with the first `count` lengths corrected.
spec fn Writer.has_corrected(
  self,
  before: Writer,
  plan: Move,
  lengths: [Int],
  count: Int,
  distance: Int,
  growth: Int,
) -> Bool {
  @bytes == plan.corrected(before.bytes, lengths, count, distance, growth)
    and @copied_bytes == before.copied_bytes - 4 * count
    and @stretches == before.stretches
    and @order == before.order
}

proof fn descriptors_are_not_mended(values: Values) {
  claim 4 * format.descriptor_count(values.pieces())
    <= values.layout.end
      - values.layout.start
      - values.layout.seams(values.layout.end).mended_size()

  checked.layout_is_true(values)
  seams.room_for_descriptors(seams.Seams { at: values.layout.start }, values.pieces())
}

// Whether the counts are no more than the bytes, so that they can't overflow.
pub spec fn Writer.has_counts(self) -> Bool {
  0 <= @copied_bytes <= @bytes.size and 0 <= @stretches <= @bytes.size
}

// Whether this is `before` with these bytes added. No more was counted as copied than was added.
pub spec fn Writer.has_added(self, before: Writer, added: [u8]) -> Bool {
  @bytes == before.bytes + added
    and @order == before.order
    and 0 <= @copied_bytes - before.copied_bytes <= added.size
    and 0 <= @stretches - before.stretches <= added.size
}
