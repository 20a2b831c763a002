import random
import splice { Values }
import ./helpers { in_variants }
import ./plain { Value, encode, signature_of }
import ./samples

test "whatever the plain encoder writes is accepted, and no shorter part of it" (seed: u64) {
  var rng = random.new(seed)
  for start in 0..8 {
    values = samples.values(edit rng)
    signature = signature_of(values)
    is_big = rng.chance(0.5)
    order: splice.Order = if is_big { :big } else { :little }
    bytes = encode(values, rng.bytes(start), is_big)
    expect bytes.ends_with(Values.parse(signature, bytes, start, order).bytes())
    expect Values.parse(signature, bytes + [0], start, order) fails :trailing_bytes(_)
    for size in 0..bytes.size {
      expect Values.parse(signature, bytes[..size], start, order) fails :overrun(_)
    }
  }
}

test "a refusal says what's wrong, and where" {
  expect Values.parse("a", []) fails :bad_signature
  expect Values.parse("yu", [1, 0, 9, 0, 5, 0, 0, 0]) fails :nonzero_padding(2)
  expect Values.parse("at", [0, 0, 0, 0, 0, 0, 0, 1]) fails :nonzero_padding(7)
  expect Values.parse("at", [0, 0, 0, 0]) fails :overrun(4)
  expect Values.parse("aqy", [3, 0, 0, 0, 1, 0, 2, 0]) fails :overrun(6)
  expect Values.parse("asy", [5, 0, 0, 0, 1, 0, 0, 0, 'x', 0]) fails :overrun(4)
  expect Values.parse("ay", [1, 0, 0, 4]) fails :array_too_long
  expect Values.parse("s", [255, 255, 255, 255, 0]) fails :overrun(0)
  expect Values.parse("s", [1, 0, 0, 0, 'x', 'y']) fails :bad_value(0)
  expect Values.parse("s", [1, 0, 0, 0, 0xff, 0]) fails :bad_value(0)
  expect Values.parse("o", [1, 0, 0, 0, 'x', 0]) fails :bad_value(0)
  expect Values.parse("g", [1, 'a', 0]) fails :bad_value(0)
  expect Values.parse("ab", [4, 0, 0, 0, 2, 0, 0, 0]) fails :bad_value(4)
  expect Values.parse("v", [0, 0]) fails :bad_value(0)
  expect Values.parse("v", [2, 'y', 'y', 0, 1, 2]) fails :bad_value(0)
}

test "the largest alignment counts what's in a variant, and an empty array's element type" {
  (value, expected) = each(
    (Value.variant(:number('y', 1)), 1),
    (Value.variant(:number('q', 1)), 2),
    (Value.array("v", [:variant(plain.string("a"))]), 4),
    (Value.array("at", []), 4),
    (Value.array("t", []), 8),
    (Value.structure([:number('y', 1)]), 8),
  )
  expect Values.parse(signature_of([value]), encode([value])).largest_alignment() == expected
}

test "a value may be inside 64 containers, and no more" {
  inner = each(
    Value.variant(:number('y', 1)),
    :structure([:number('y', 1)]),
    :array("y", [:number('y', 1)]),
  )
  value = in_variants(inner, 63)
  expect Values.parse("v", encode([value])) succeeds
  expect Values.parse("v", encode([:variant(value)])) fails :too_deep
}

test "a caller can print a problem" {
  expect "{splice.Problem.nonzero_padding(2)}" == "the padding at byte 2 isn't zero"
}
