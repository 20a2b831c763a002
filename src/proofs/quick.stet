part of quick

// What the table holds.
pub proof fn shape_of(code: u8) {
  spec shape = shapes[code]
  claim (shape.size > 0) == (is_leaf_code(code) and code is not 'h' | 'o' | 'g' | 'v')
  claim if shape.size > 0 {
    shape.slack + 1 == alignment_for(code)
      and shape.rank == rank(alignment_for(code))
      and shape.size == (if code == 's' { 5 } else { alignment_for(code) })
      and shape.string_mask == (if code == 's' { -1 } else { 0 })
      and shape.forbidden_bits == (if code == 'b' { 0xffff_fffe } else { 0 })
  }
}
