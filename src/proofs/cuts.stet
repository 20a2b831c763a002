part of cuts

// Whether this is `before` after some parts were made, of which this many hold a descriptor.
spec fn Numbering.has_counted(self, before: Numbering, holders: Int, found: Tally) -> Bool {
  @offset == before.offset
    and @has_holder == (before.has_holder or (@offset is none and found.kept > 0))
    and holders == found.holders + Int(@has_holder) - Int(before.has_holder)
}

proof fn holders_of_both(a: [Part], b: [Part]) {
  claim holders_in(a + b) == holders_in(a) + holders_in(b)
  decreases b.size

  if b.size > 0 { holders_of_both(a, b[..b.size - 1]) }
}
