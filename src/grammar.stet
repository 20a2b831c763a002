// What the claims need of a type signature. This leaves out some of the format's rules, such as its
// limits and where a dict entry may be, since no value's bytes depend on them.

// How many structs and dict entries are open after the first `count` codes.
pub spec fn level(codes: [u8], count: Int) -> Int {
  decreases count

  if 0 < count <= codes.size { level(codes, count - 1) + opening(codes[count - 1]) } else { 0 }
}

pub spec fn opening(code: u8) -> Int {
  if code is '(' | '{' { 1 } else if code is ')' | '}' { -1 } else { 0 }
}

// Whether the code is that of a number, a boolean, a text or a variant.
pub spec fn is_leaf_code(code: u8) -> Bool {
  code is 'y' | 'b' | 'n' | 'q' | 'i' | 'u' | 'x' | 't' | 'd' | 'h' | 's' | 'o' | 'g' | 'v'
}

// Whether the code at `at` is a known one, and has a type after it before `end` if it needs one.
pub spec fn is_in_place(codes: [u8], at: Int, end: Int) -> Bool {
  0 <= at < end <= codes.size
    and (is_leaf_code(codes[at])
      or opening(codes[at]) < 0
      or (codes[at] is 'a' | '(' | '{' and at + 1 < end and opening(codes[at + 1]) >= 0))
}

// Whether the codes from `start` to `end` are any number of complete types.
pub spec fn has_types(codes: [u8], start: Int, end: Int) -> Bool {
  0 <= start <= end <= codes.size
    and level(codes, end) == level(codes, start)
    and (every at in start..end { level(codes, at) >= level(codes, start) })
    and (every at in start..end { is_in_place(codes, at, end) })
}

// Whether they're exactly one.
pub spec fn has_type(codes: [u8], start: Int, end: Int) -> Bool {
  start < end and has_types(codes, start, end) and every at in start + 1..end {
    level(codes, at) > level(codes, start) or codes[at - 1] == 'a'
  }
}

pub spec fn are_types(codes: [u8]) -> Bool { has_types(codes, 0, codes.size) }

pub spec fn is_type(codes: [u8]) -> Bool { has_type(codes, 0, codes.size) }

// Where the type that starts at `start` ends.
pub spec fn end_of_type(codes: [u8], start: Int) -> Int {
  require 0 <= start < codes.size
  claim start < result <= codes.size

  first_end(codes, start + 1, level(codes, start))
}

// The first place from `at` on where a type ends at this level, or else the end of the codes.
spec fn first_end(codes: [u8], at: Int, outer: Int) -> Int {
  require 0 < at <= codes.size
  claim at <= result <= codes.size
  claim result == codes.size or (level(codes, result) <= outer and codes[result - 1] != 'a')
  claim every i in at..result { level(codes, i) > outer or codes[i - 1] == 'a' }
  decreases codes.size - at

  if at == codes.size or (level(codes, at) <= outer and codes[at - 1] != 'a') { return at }
  first_end(codes, at + 1, outer)
}

pub proof fn levels_of_slice(codes: [u8], start: Int, end: Int) {
  require 0 <= start <= end <= codes.size
  claim every i in 0..end - start + 1 {
    level(codes[start..end], i) == level(codes, start + i) - level(codes, start)
  }
}

pub proof fn types_of_slice(codes: [u8], start: Int, end: Int) {
  require has_types(codes, start, end)
  claim are_types(codes[start..end])
  claim if has_type(codes, start, end) { is_type(codes[start..end]) }

  levels_of_slice(codes, start, end)
}

// Any code but a closing bracket starts a type.
pub proof fn type_starts(codes: [u8], first: Int, start: Int, end: Int) {
  require has_types(codes, first, end), first <= start < end, opening(codes[start]) >= 0
  claim end_of_type(codes, start) <= end and has_type(codes, start, end_of_type(codes, start))
}

pub proof fn type_has_one_end(codes: [u8], start: Int, end: Int) {
  require has_type(codes, start, end)
  claim end_of_type(codes, start) == end
}

pub proof fn types_join(codes: [u8], start: Int, middle: Int, end: Int) {
  require has_types(codes, start, middle), has_types(codes, middle, end)
  claim has_types(codes, start, end)
}

pub proof fn leaf_is_type(codes: [u8], at: Int) {
  require 0 <= at < codes.size, is_leaf_code(codes[at])
  claim has_type(codes, at, at + 1)
}

pub proof fn array_is_type(codes: [u8], at: Int, end: Int) {
  require 0 <= at < codes.size, codes[at] == 'a'
  claim has_type(codes, at, end) == has_type(codes, at + 1, end)
}

pub proof fn struct_is_type(codes: [u8], at: Int, end: Int) {
  require 0 <= at < end <= codes.size, opening(codes[at]) > 0
  claim has_type(codes, at, end)
    == (at + 2 < end and has_types(codes, at + 1, end - 1) and opening(codes[end - 1]) < 0)
}

// A type is the same size wherever it's seen from.
pub proof fn type_in_slice(codes: [u8], start: Int, type_end: Int, end: Int) {
  require has_type(codes, start, type_end), type_end <= end <= codes.size
  claim end_of_type(codes, start) == type_end
  claim end_of_type(codes[start..end], 0) == type_end - start
  claim is_type(codes[start..type_end])
  claim if codes[start] == 'a' { is_type(codes[start + 1..type_end]) }

  levels_of_slice(codes, start, end)
  types_of_slice(codes, start, type_end)
  if codes[start] == 'a' { types_of_slice(codes, start + 1, type_end) }
}

pub proof fn first_code(codes: [u8]) {
  require are_types(codes), codes.size > 0
  claim opening(codes[0]) >= 0
}

pub proof fn first_type(codes: [u8], start: Int, end: Int) {
  require has_types(codes, start, end), start < end

  spec type_end = end_of_type(codes, start)
  claim has_type(codes, start, type_end)
    and has_types(codes, type_end, end)
    and is_type(codes[start..type_end])

  types_of_slice(codes, start, type_end)
}
