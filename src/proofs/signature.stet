part of signature

// Whether each is the change in level over the last `width` codes of its half, up to its own.
spec fn are_sums(sums: [i8; block], codes: [u8], at: Int, width: Int) -> Bool {
  every k in 0..block {
    first = max(k + 1 - width, if k < half { 0 } else { half })
    -width <= sums[k] <= width and sums[k] == level(codes, at + k + 1) - level(codes, at + first)
  }
}
