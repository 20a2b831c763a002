part of descriptors

spec fn Renumberer.place(self, out: [u8]) -> Place {
  Place {
    at: @at,
    pass: Pass {
      offset: @offset,
      order: @order,
      out,
      to: @to,
      count: @count,
      files_needed: @files_needed,
    },
  }
}

// Whether the renumberer can get to this place without leaving the copy.
spec fn Renumberer.can_reach(self, goal: Place?) -> Bool {
  4 * @count <= @to and goal is some(last) and last.pass.to <= last.pass.out.size
}

// A pass over the copy that a move has just written renumbers it.
proof fn whole_pass(values: Values, first: Place, start: Int) {
  spec (out, order) = (first.pass.out, first.pass.order)
  spec alignment = alignment_for(values.signature[0])

  require values.layout.start < values.layout.end, 0 <= start <= out.size
  require first.at == values.layout.start,
    first.pass.to == aligned(start, alignment),
    first.pass.files_needed == 0
  require out[start..] == encoding(values.pieces(), start, order)

  claim first.past_until(values.message, values.order, values.layout.end, values.signature)
      is some(last)
    and last.pass.to == out.size
    and last.pass.out
      == out[..start] + encoding(renumbered(values.pieces(), first.pass.offset), start, order)
    and last.pass.count == first.pass.count + descriptor_count(values.pieces())
    and last.pass.files_needed
      == format.files_needed(renumbered(values.pieces(), first.pass.offset))

  checked.layout_is_true(values)
  reading.first_piece(
    values.message, values.order, values.layout.start, values.layout.end, values.signature,
  )
  pass = Pass { ..first.pass, to: start }
  renumbering.leading_padding(pass, values.pieces())
  renumbering.gives_a_fresh_encoding(pass, values.pieces(), out[..start], [])
}
