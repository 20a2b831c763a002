import random
import splice { Values, join }
import ./helpers { in_new_variants, in_variants }
import ./plain { Value, contents, encode, signature_of }
import ./samples { filler }

// Moves these values, and then each value that's inside them at any depth, to every position.
fn check_all_within(parsed: Values, values: [Value]) {
  signature = signature_of(values)
  for start in 0..8 {
    // A dict entry can't be anywhere but in an array.
    if signature.starts_with(`{`) {
      expect join([:values(parsed)], filler(start), parsed.order) fails :bad_signature
      continue
    }

    spliced = join([:values(parsed)], filler(start), parsed.order)
    expect spliced.bytes == encode(values, filler(start), parsed.order == :big)
    expect spliced.signature == signature.bytes
  }

  expect parsed.largest_alignment() == plain.largest_alignment(values)

  items = parsed.items().list()
  expect items.size == values.size
  if values is [value] {
    expect (parsed.inside() is none) == (contents(value) is none)
    if parsed.inside() is some(inside) and contents(value) is some(expected) {
      check_all_within(inside, expected)
    }
  } else {
    expect parsed.inside() is none
    for i, item in items { check_all_within(item, [values[i]]) }
  }
}

test "any nested value can be taken out and moved" (seed: u64, order: splice.Order) {
  var rng = random.new(seed)
  values = samples.values(edit rng)
  start = rng.below(8)
  source = encode(values, filler(start), order == :big)
  check_all_within(Values.parse(signature_of(values), source, start, order), values)
}

test "a value that's taken out of a struct no longer needs the struct's alignment" {
  source = encode([:structure([plain.string("ab"), :array("q", [:number('q', 7)])])])
  members = try Values.parse("(saq)", source).inside()
  spliced = join([:values(members)], filler(4))
  expect spliced.handled_bytes == 0 and spliced.stretches == 1
}

test "text and numbers can be read from single values" (order: splice.Order) {
  values: List<Value> = [
    plain.string("héllo"),
    :text('o', "/a/b"),
    :text('g', "as"),
    :number('u', 0x01020304),
    :number('i', 5),
  ]
  source = encode(values, is_big: order == :big)
  parsed = Values.parse("sogui", source, 0, order)
  expect parsed.items().map(item => item.text() else "-") == ["héllo", "/a/b", "as", "-", "-"]
  expect parsed.items().filter_map(item => item.uint32()) == [0x01020304]
  expect parsed.text() is none and parsed.uint32() is none
}

test "an array's elements can be joined only while their signature fits" {
  count = each(0, 255, 256)
  source = encode([:array("y", List.filled(count, Value.number('y', 1)))])
  part = splice.Part.values(try Values.parse("ay", source).inside())
  if count <= 255 {
    expect join([part]).signature.size == count
  } else {
    expect join([part]) fails :bad_signature
  }
}

test "a value that's taken from beside a deep one has only its own depth" {
  deep = in_variants(:number('y', 1), 62)
  source = encode([:structure([deep, :array("y", [:number('y', 1)])])])
  array = try Values.parse("(vay)", source).inside()?.items().last()
  part = in_new_variants(:values(array), 63)
  expect join([part]) succeeds
  expect join([:variant(part)]) fails :too_deep
}

test "the lengths around a seam are corrected in a value that's taken out" {
  var value = Value.number('t', 2)
  for _ in 0..4 {
    value = :array("v", [:variant(:number('q', 1)), :variant(value)])
  }

  check_all_within(Values.parse("av", encode([value])), [value])
}
