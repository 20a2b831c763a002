// What the claims need of a type signature. This leaves out some of the format's rules, such as its
// limits and where a dict entry may be, since no value's bytes depend on them.

part proofs/grammar

// How many structs and dict entries are open after the first `count` codes.
pub spec fn level(codes: [u8], count: Int) -> Int {
  decreases count

  if 0 < count <= codes.size { level(codes, count - 1) + opening(codes[count - 1]) } else { 0 }
}

pub spec fn opening(code: u8) -> Int {
  if code is '(' | '{' { 1 } else if code is ')' | '}' { -1 } else { 0 }
}

// Whether the code is that of a number, a boolean, a text or a variant.
pub spec fn is_leaf_code(code: u8) -> Bool {
  code is 'y' | 'b' | 'n' | 'q' | 'i' | 'u' | 'x' | 't' | 'd' | 'h' | 's' | 'o' | 'g' | 'v'
}

// Whether the code at `at` is a known one, and has a type after it before `end` if it needs one.
pub spec fn is_in_place(codes: [u8], at: Int, end: Int) -> Bool {
  0 <= at < end <= codes.size
    and (is_leaf_code(codes[at])
      or opening(codes[at]) < 0
      or (codes[at] is 'a' | '(' | '{' and at + 1 < end and opening(codes[at + 1]) >= 0))
}

// Whether the codes from `start` to `end` are any number of complete types.
pub spec fn has_types(codes: [u8], start: Int, end: Int) -> Bool {
  0 <= start <= end <= codes.size
    and level(codes, end) == level(codes, start)
    and (every at in start..end { level(codes, at) >= level(codes, start) })
    and (every at in start..end { is_in_place(codes, at, end) })
}

// Whether they're exactly one.
pub spec fn has_type(codes: [u8], start: Int, end: Int) -> Bool {
  start < end and has_types(codes, start, end) and every at in start + 1..end {
    level(codes, at) > level(codes, start) or codes[at - 1] == 'a'
  }
}

pub spec fn are_types(codes: [u8]) -> Bool { has_types(codes, 0, codes.size) }

pub spec fn is_type(codes: [u8]) -> Bool { has_type(codes, 0, codes.size) }

// Where the type that starts at `start` ends.
pub spec fn end_of_type(codes: [u8], start: Int) -> Int {
  require 0 <= start < codes.size
  claim start < result <= codes.size

  first_end(codes, start + 1, level(codes, start))
}

// The first place from `at` on where a type ends at this level, or else the end of the codes.
spec fn first_end(codes: [u8], at: Int, outer: Int) -> Int {
  require 0 < at <= codes.size
  claim at <= result <= codes.size
  claim result == codes.size or (level(codes, result) <= outer and codes[result - 1] != 'a')
  claim every i in at..result { level(codes, i) > outer or codes[i - 1] == 'a' }
  decreases codes.size - at

  if at == codes.size or (level(codes, at) <= outer and codes[at - 1] != 'a') { return at }
  first_end(codes, at + 1, outer)
}
