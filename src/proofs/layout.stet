part of layout

// What this has recorded, if the values have been read up to `at`.
pub spec fn Layout.seams(self, at: Int) -> Seams {
  eight = Int(@firsts[3])
  four = min(Int(@firsts[2]), eight)
  Seams { at, two: min(Int(@firsts[1]), four), four, eight, lengths: @all_lengths_at }
}
