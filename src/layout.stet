// What has to be known about some values in order to move them anywhere.
//
// Say that some values are moved by d bytes. The padding before a value changes only if d isn't a
// multiple of its alignment, and after that padding the distance is such a multiple. Alignments
// divide each other, so it then stays one. The only paddings that any move can change are therefore
// those before a value that's more strictly aligned than all the earlier ones. These are the seams,
// and there are at most three, for the alignments 2, 4 and 8.

part proofs/layout

import ./wire { Alignment, max_depth }
import ./definitions/format
import ./proofs/seams { Seams }

pub type Depth = u8 where it <= max_depth

// The most that some values may hold. It's also a ceiling for any one of them, so values that are
// taken out of others needn't be read to find one.
pub data Ceiling {
  // No value, and no code in an empty array's type, has more containers around it than this. It may
  // have fewer.
  depth: Depth = 0,
  // If this is false, no value is a descriptor or holds one.
  may_hold_descriptors: Bool = false,
}

// The ceiling for what a container holds. An empty array holds nothing.
pub inline fn Ceiling.inside(self, is_empty: Bool) -> Ceiling {
  if is_empty { return Ceiling { ..self, depth: 0 } }
  depth = Depth.of(Int(@depth) - 1) else panic("a container counts toward the depth")
  Ceiling { ..self, depth }
}

const nowhere = u32.max_value()

// Positions are counted from the start of the message. This owns no memory, so it's cheap to copy.
pub type Layout {
  pub start: u32,  // The first value's first byte, after any padding.
  pub end: u32,
  // Where the padding starts before the first value whose alignment is 1, 2, 4 and 8, even one
  // that's inside a variant. The padding may be empty.
  pub readonly firsts: [u32; 4] = [nowhere; 4],
  // The lengths of the arrays whose elements include the seam for 8. No other length can change,
  // since an array's own alignment is 4. There are seldom more than two, and only those are kept.
  pub readonly lengths_at: [u32; 2] = [0; 2],
  pub readonly length_count: u8 = 0,  // It stops at 3, which stands for any more than two.
  pub readonly all_lengths_at: ProofOnly<List<Int>> = proof_only([]),
  pub ceiling: Ceiling = Ceiling {},
}
  claim @length_count == min(@all_lengths_at.size, 3)
  claim every i in 0..min(@all_lengths_at.size, 2) { @lengths_at[i] == @all_lengths_at[i] }

pub inline fn Layout.at(start: Size, ceiling: Ceiling = Ceiling {}) -> Layout {
  proved require start < nowhere
  claim result.start == start and result.end == start and result.seams(start) == Seams { at: start }
  claim result.ceiling == ceiling

  Layout { start: u32(start), end: u32(start), ceiling }
}

// The largest alignment of any of the values.
pub inline fn Layout.alignment(self) -> Alignment {
  claim result == @seams(0).alignment()

  var alignment: Alignment = if @has(2) { 2 } else { 1 }
  alignment = if @has(4) { 4 } else { alignment }
  if @has(8) { 8 } else { alignment }
}

// Whether any value has exactly this alignment.
pub inline fn Layout.has(self, alignment: Alignment) -> Bool { @firsts[rank(alignment)] != nowhere }

// Where the padding of the seam for this alignment starts.
pub inline fn Layout.seam(self, alignment: Alignment) -> Size? {
  claim if alignment > 1 { result == @seams(0).seam(alignment) }

  first = @firsts[rank(alignment)]
  for stricter in rank(alignment) + 1..4 {
    if @firsts[stricter] <= first { return none }
  }

  if first == nowhere { none } else { first }
}

// Records a value whose padding starts at `at`.
pub inline fn Layout.note_value(edit self, at: Size, alignment: Alignment) {
  claim @seams(format.aligned(at, alignment)) == (old self).seams(at).padded(alignment)

  @note_rank(at, rank(alignment))
}

pub inline fn Layout.note_rank(edit self, at: Size, value_rank: Rank) {
  edit first = @firsts[value_rank]
  first = u32(min(Int(first), at))
}

// Records an array whose elements include the seam for 8.
pub fn Layout.note_length(edit self, length_at: Size) {
  proved require length_at < nowhere
  claim @all_lengths_at == old @all_lengths_at + [length_at]

  if @length_count < @lengths_at.size { @lengths_at[@length_count] = u32(length_at) }
  @length_count = min(@length_count, 2) + 1
  @all_lengths_at = proof_only(@all_lengths_at + [length_at])
}

// An alignment's logarithm.
pub type Rank = u8 where it < 4

pub inline fn rank(alignment: Alignment) -> Rank {
  claim 1 << result == alignment

  u8(u64(alignment).trailing_zeros())
}
