part of grammar

pub proof fn levels_of_slice(codes: [u8], start: Int, end: Int) {
  require 0 <= start <= end <= codes.size
  claim every i in 0..end - start + 1 {
    level(codes[start..end], i) == level(codes, start + i) - level(codes, start)
  }
}

pub proof fn types_of_slice(codes: [u8], start: Int, end: Int) {
  require has_types(codes, start, end)
  claim are_types(codes[start..end])
  claim if has_type(codes, start, end) { is_type(codes[start..end]) }

  levels_of_slice(codes, start, end)
}

// Any code but a closing bracket starts a type.
pub proof fn type_starts(codes: [u8], first: Int, start: Int, end: Int) {
  require has_types(codes, first, end), first <= start < end, opening(codes[start]) >= 0
  claim end_of_type(codes, start) <= end and has_type(codes, start, end_of_type(codes, start))
}

pub proof fn type_has_one_end(codes: [u8], start: Int, end: Int) {
  require has_type(codes, start, end)
  claim end_of_type(codes, start) == end
}

pub proof fn types_join(codes: [u8], start: Int, middle: Int, end: Int) {
  require has_types(codes, start, middle), has_types(codes, middle, end)
  claim has_types(codes, start, end)
}

pub proof fn struct_is_type(codes: [u8], at: Int, end: Int) {
  require 0 <= at < end <= codes.size, opening(codes[at]) > 0
  claim has_type(codes, at, end)
    == (at + 2 < end and has_types(codes, at + 1, end - 1) and opening(codes[end - 1]) < 0)
}

// A type is the same size wherever it's seen from.
pub proof fn type_in_slice(codes: [u8], start: Int, type_end: Int, end: Int) {
  require has_type(codes, start, type_end), type_end <= end <= codes.size
  claim end_of_type(codes, start) == type_end
  claim end_of_type(codes[start..end], 0) == type_end - start
  claim is_type(codes[start..type_end])
  claim if codes[start] == 'a' { is_type(codes[start + 1..type_end]) }

  levels_of_slice(codes, start, end)
  types_of_slice(codes, start, type_end)
  if codes[start] == 'a' { types_of_slice(codes, start + 1, type_end) }
}

pub proof fn first_type(codes: [u8], start: Int, end: Int) {
  require has_types(codes, start, end), start < end

  spec type_end = end_of_type(codes, start)
  claim has_type(codes, start, type_end)
    and has_types(codes, type_end, end)
    and is_type(codes[start..type_end])

  types_of_slice(codes, start, type_end)
}
