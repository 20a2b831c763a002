import random
import splice { Order, Values, join }
import ./plain { Value, encode, signature_of }
import ./samples { filler }

test "values in the other byte order give a fresh encoding" (seed: u64, is_big: Bool) {
  var rng = random.new(seed)
  (source_order, order): (Order, Order) = if is_big { (:little, :big) } else { (:big, :little) }
  for source_start in 0..8 {
    values = samples.values(edit rng)
    signature = signature_of(values)
    source = encode(values, filler(source_start), not is_big)
    parsed = Values.parse(signature, source, source_start, source_order)
    for start in 0..8 {
      expect join([:values(parsed)], filler(start), order).bytes
        == encode(values, filler(start), is_big)
    }
  }
}

test "swapped numbers count as handled, and text and bytes don't" {
  source = encode(
    [
      plain.string("abc"),
      :array("y", List.filled(8, Value.number('y', 1))),
      :array("q", List.filled(5, Value.number('q', 1))),
    ],
    is_big: true,
  )
  spliced = join([:values(Values.parse("sayaq", source, order: :big))])
  expect spliced.handled_bytes == 4 + 4 + 4 + 5 * 2 and spliced.stretches == 1
}

test "values that have no byte order are copied whole" {
  spliced = join([:values(Values.parse("yvy", [1, 1, 'y', 0, 2, 3], order: :big))], filler(3))
  expect spliced.handled_bytes == 0 and spliced.stretches == 1
}

test "a byte and padding that keep their place aren't handled when a number is reversed" {
  source = encode([:number('y', 1), :number('t', 2)], is_big: true)
  spliced = join([:values(Values.parse("yt", source, order: :big))])
  expect spliced.handled_bytes == 8 and spliced.stretches == 1
}

test "a thousand variants of bytes are one stretch in either byte order" {
  source = encode([:array("v", List.filled(1000, Value.variant(:number('y', 1))))], is_big: true)
  spliced = join([:values(Values.parse("av", source, order: :big))])
  expect spliced.handled_bytes == 4 and spliced.stretches == 1
}
