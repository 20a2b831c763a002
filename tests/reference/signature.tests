// Type signatures, such as "sa{sv}": a string, and then a dictionary from strings to variants.

import ./wire { Problem, max_signature_size }

// A signature may nest this many arrays, and this many structs.
const max_nesting = 32

const basic_codes = ascii_set("ybnqiuxtdhsog")

// Whether the signature is a series of complete types. It may be empty.
pub fn is_valid(signature: [u8]) -> Bool {
  if signature.size > max_signature_size { return false }
  var at: Size = 0
  while at < signature.size { at = checked_type_end(signature, at, 0, 0) else return false }

  true
}

// Whether the signature is exactly one complete type, as a variant's has to be.
pub fn is_single(signature: [u8]) -> Bool {
  if signature.size == 1 { return is_leaf(signature[0]) }
  signature.size <= max_signature_size and checked_type_end(signature, 0, 0, 0) == signature.size
}

// Whether an array can have elements of this type.
pub fn is_element(element: [u8]) -> Bool { element.size > 0 and is_single(concat(["a", element])) }

// Returns where the type that starts at `start` ends, in a signature that's known to be valid.
pub fn type_end(signature: [u8], start: Size) -> Size {
  var open = 0
  for at in start..signature.size {
    match signature[at] {
      'a' => continue
      '(' | '{' => open += 1
      ')' | '}' => open -= 1
      else => {}
    }

    if open == 0 { return at + 1 }
  }

  panic("a valid signature ends with a complete type")
}

// The most arrays, structs and dict entries that are around any one code of some valid types.
pub fn depth(types: [u8]) -> Size {
  if types.is_empty() { return 0 }
  end = type_end(types, 0)
  first = match types[0] {
    'a' => 1 + depth(types[1..end])
    '(' | '{' => 1 + depth(types[1..end - 1])
    else => 0
  }

  max(first, depth(types[end..]))
}

fn is_leaf(code: u8) -> Bool { basic_codes.has(code) or code == 'v' }

// Returns where the type that starts at `at` ends, or none if it's malformed. It's already inside
// that many arrays and structs.
fn checked_type_end(signature: [u8], at: Size, arrays: Size, structs: Size) -> Size? {
  code = try signature.get(at)
  if is_leaf(code) { return at + 1 }

  if code == 'a' and arrays < max_nesting {
    if signature.get(at + 1) != '{' {
      return checked_type_end(signature, at + 1, arrays + 1, structs)
    }

    if not basic_codes.has(try signature.get(at + 2)) { return none }
    value_end = try checked_type_end(signature, at + 3, arrays + 1, structs)
    return if signature.get(value_end) == '}' { value_end + 1 } else { none }
  }

  if code == '(' and structs < max_nesting {
    var next: Size = at + 1
    loop {
      next = try checked_type_end(signature, next, arrays, structs + 1)
      if signature.get(next) == ')' { return next + 1 }
    }
  }

  none
}
