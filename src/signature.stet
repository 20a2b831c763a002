// Type signatures, such as "sa{sv}": a string, and then a dictionary from strings to variants.

part proofs/signature

import masks
import ./wire { max_signature_size }
import ./definitions/grammar {
  are_types, end_of_type, has_type, has_types, is_leaf_code, is_type, level,
}

// A signature may nest this many arrays, and this many structs.
const max_nesting = 32

// A type this short is passed over each time, since remembering anything about it would cost more.
pub const short_size = 16

const basic_codes = ascii_set("ybnqiuxtdhsog")
const leaf_codes = ascii_set("ybnqiuxtdhsogv")

// Whether the signature is a series of complete types. It may be empty.
pub fn is_valid(signature: [u8]) -> Bool {
  claim if result {
    are_types(signature) and signature.size <= max_signature_size
  }

  if signature.size > max_signature_size { return false }
  var at: Size = 0
  while at < signature.size {
    at = if is_leaf(signature[at]) { at + 1 } else { checked_end(signature, at) else return false }
  }

  true
}

// Whether the signature is exactly one complete type, as a variant's has to be.
pub fn is_single(signature: [u8]) -> Bool {
  claim if result { is_type(signature) and signature.size <= max_signature_size }

  if signature.size == 1 { return is_leaf(signature[0]) }
  signature.size <= max_signature_size and checked_type_end(signature, 0, 0, 0) == signature.size
}

// Whether an array can have elements of this type.
pub fn is_element(element: [u8]) -> Bool {
  claim if result { is_type(element) and element.size < max_signature_size }

  element.size < max_signature_size and element_end(element, 0, 1, 0) == element.size
}

// Returns where the type that starts at `start` ends, in a signature that's known to be valid.
pub fn type_end(signature: [u8], start: Size) -> Size {
  require start < signature.size
  proved require has_type(signature, start, end_of_type(signature, start))
  claim start < result <= signature.size
  claim result == end_of_type(signature, start)
  claim never panics

  if signature.size - start >= block and long_type_end(signature, start) is some(end) { return end }

  var open = 0
  for at in start..signature.size {
    invariant at < end_of_type(signature, start)
    invariant open == level(signature, at) - level(signature, start)

    match signature[at] {
      'a' => continue
      '(' | '{' => open += 1
      ')' | '}' => open -= 1
      else => {}
    }

    if open == 0 { return at + 1 }
  }

  panic("a valid signature ends with a complete type")
}

// Vector code reads this many codes at a time.
const block = 32

simd fn long_type_end(codes: [u8], start: Size) -> Size? {
  require start + block <= codes.size
  proved require has_type(codes, start, end_of_type(codes, start))
  claim result == end_of_type(codes, start)

  var at = start, open = 0
  while at < codes.size {
    invariant start <= at < end_of_type(codes, start)
    invariant open == level(codes, at) - level(codes, start) and 0 <= open <= at - start
    decreases codes.size - at

    base = min(at, codes.size - block)  // The last block may overlap the one before it.
    changes = level_changes(codes, base)
    if base < at { open -= changes[at - base - 1] }
    least = i8(max(1 - open, -block))
    ends = masks.bitmask_x32(k => (changes[k] < least) & (codes[base + k] != 'a')) >> (at - base)
    if ends != 0 { return at + ends.trailing_zeros() + 1 }
    open += changes[block - 1]
    at = base + block
  }

  none
}

// A vector's bytes can be shifted quickly within each half.
const half = block / 2

// How many more brackets are open after each code in a block than before the block.
inline fn level_changes(codes: [u8], at: Size) -> [i8; block] {
  require at + block <= codes.size
  claim every k in 0..block {
    -block <= result[k] <= block and result[k] == level(codes, at + k + 1) - level(codes, at)
  }

  // A vector's test gives -1 where it holds.
  var sums = [i8(0); block]
  for k in 0..block {
    code = codes[at + k]
    sums[k] =
      (if code is ')' | '}' { i8(-1) } else { 0 }) -% (if code is '(' | '{' { i8(-1) } else { 0 })
  }

  // Each round doubles the number of codes that a sum covers.
  prove are_sums(sums, codes, at, 1)
  sums = doubled(sums, 1)
  prove are_sums(sums, codes, at, 2)
  sums = doubled(sums, 2)
  prove are_sums(sums, codes, at, 4)
  sums = doubled(sums, 4)
  prove are_sums(sums, codes, at, 8)
  sums = doubled(sums, 8)

  var changes = sums
  for k in 0..block {
    changes[k] +%= if k >= half { sums[half - 1] } else { 0 }
  }

  changes
}

// Turns sums of `width` neighbors into sums of twice as many, within each half.
inline fn doubled(sums: [i8; block], width: Size) -> [i8; block] {
  var wider = sums
  for k in 0..block {
    wider[k] +%= if k % half >= width { sums[k - width] } else { 0 }
  }

  wider
}

// The most arrays, structs and dict entries that are around any one code.
pub fn depth(signature: [u8]) -> Size {
  proved require are_types(signature) and signature.size <= max_signature_size
  claim result <= signature.size

  // The depth of the members of each bracket that's open. The first entry is for those in none.
  var members = [u8(0); max_signature_size + 1], open: Size = 0, current: u8 = 0, deepest: u8 = 0
  for at, code in signature {
    invariant open == level(signature, at) and open <= at and current <= at and deepest <= at
    invariant every outer in members { outer <= at }

    if code is 'a' | '(' | '{' { current += 1 }
    deepest = max(deepest, current)
    match code {
      'a' => continue
      '(' | '{' => {
        open += 1
        members[open] = current
      }
      ')' | '}' => open -= 1
      else => {}
    }

    current = members[open]
  }

  deepest
}

// Returns where the type that starts at `start` ends, or none if it's malformed.
pub inline fn checked_end(signature: [u8], start: Size) -> Size? {
  claim if result is some(end) { has_type(signature, start, end) }

  if signature.get(start) == 'a' and signature.get(start + 1) is some(code) and is_leaf(code) {
    return start + 2
  }

  checked_type_end(signature, start, 0, 0)
}

// Whether a value of one of these types could be a descriptor, or hold one.
pub inline fn may_hold_descriptors(codes: [u8]) -> Bool {
  claim result == any code in codes { code is 'h' | 'v' }

  if codes.size < block { codes.any(code => code is 'h' | 'v') } else { has_descriptor_code(codes) }
}

simd fn has_descriptor_code(codes: [u8]) -> Bool {
  require codes.size >= block
  claim result == any code in codes { code is 'h' | 'v' }

  for start in 0..codes.size by block {
    at = min(start, codes.size - block)  // The last block may overlap the one before it.
    if masks.bitmask_x32(k => codes[at + k] is 'h' | 'v') != 0 { return true }
  }

  false
}

pub inline fn is_basic(code: u8) -> Bool {
  claim result == (is_leaf_code(code) and code != 'v')

  basic_codes.has(code)
}

// Whether the code is a complete type by itself.
pub inline fn is_leaf(code: u8) -> Bool {
  claim result == is_leaf_code(code)

  leaf_codes.has(code)
}

// Returns where the type that starts at `at` ends, or none if it's malformed. It's already inside
// that many arrays and structs.
fn checked_type_end(signature: [u8], at: Size, arrays: Size, structs: Size) -> Size? {
  require arrays <= max_nesting, structs <= max_nesting
  claim if result is some(end) { at < end <= signature.size }
  claim if result is some(end) { has_type(signature, at, end) }
  decreases 2 * (2 * max_nesting - arrays - structs)

  code = try signature.get(at)
  if is_leaf(code) { return at + 1 }

  if code == 'a' and arrays < max_nesting {
    return element_end(signature, at + 1, arrays + 1, structs)
  }

  if code == '(' and structs < max_nesting {
    var next: Size = at + 1
    loop {
      invariant has_types(signature, at + 1, next)

      is_member_leaf = is_leaf(try signature.get(next))
      next = if is_member_leaf {
        next + 1
      } else {
        try checked_type_end(signature, next, arrays, structs + 1)
      }

      if signature.get(next) == ')' { return next + 1 }
    }
  }

  none
}

// The same for an array's element, which may also be a dict entry.
inline fn element_end(signature: [u8], at: Size, arrays: Size, structs: Size) -> Size? {
  require arrays <= max_nesting, structs <= max_nesting
  claim if result is some(end) { at < end <= signature.size }
  claim if result is some(end) { has_type(signature, at, end) }
  decreases 2 * (2 * max_nesting - arrays - structs) + 1

  if signature.get(at) != '{' { return checked_type_end(signature, at, arrays, structs) }
  if not basic_codes.has(try signature.get(at + 1)) { return none }
  value_end = try checked_type_end(signature, at + 2, arrays, structs)
  if signature.get(value_end) == '}' { value_end + 1 } else { none }
}
