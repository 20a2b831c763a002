import random
import splice { Order, Part, Values, join }
import ./plain { Value, descriptors, encode, renumbered, signature_of, string }
import ./samples { filler }

test "renumbering changes every descriptor and nothing else, and counts each once" (
  seed: u64,
  source_order: Order,
  order: Order,
) {
  var rng = random.new(seed)
  for source_start in 0..8 {
    values = samples.values_with_descriptors(edit rng)
    signature = signature_of(values)
    source = encode(values, filler(source_start), source_order == :big)
    parsed = Values.parse(signature, source, source_start, source_order)
    for start in 0..8 {
      offset = [0, 1, 0x0102_0304, u32.max_value() - 2][rng.below(4)]
      part = Part.renumbered(parsed, offset)
      if descriptors(values).any(number => number + offset > u32.max_value()) {
        expect join([part], filler(start), order) fails :descriptor_too_large
        continue
      }

      spliced = join([part], filler(start), order)
      expect spliced.bytes == encode(renumbered(values, offset), filler(start), order == :big)
      expect spliced.signature == signature.bytes

      // A descriptor that's reversed is among the bytes that a plain move handles.
      moved = join([:values(parsed)], filler(start), order)
      changed = if offset == 0 or source_order != order { 0 } else { descriptors(values).size }
      expect spliced.handled_bytes == moved.handled_bytes + 4 * changed
      expect spliced.stretches == moved.stretches
    }
  }
}

fn properties(descriptor: u64) -> List<Value> {
  [
    :array(`{sv}`, [
      :entry([string("f"), :variant(:number('h', descriptor))]),
      :entry([string("n"), :variant(:number('u', 2))]),
    ]),
  ]
}

test "a descriptor in a variant is renumbered, and a number beside it isn't" {
  (order, offset, handled): (Order, u32, Int) =
    each((:little, 3, 4), (:little, 0, 0), (:big, 3, 20))
  source = encode(properties(2), is_big: order == :big)
  spliced = join([:renumbered(Values.parse(`a{sv}`, source, 0, order), offset)])
  expect spliced.bytes == encode(properties(2 + offset)) and spliced.bytes.size == 40
  expect spliced.handled_bytes == handled and spliced.stretches == 1
}

test "a descriptor can be renumbered up to the largest one, and no further" {
  values = Values.parse("h", [0xfe, 0xff, 0xff, 0xff])
  expect join([:renumbered(values, 1)]).bytes == [0xff, 0xff, 0xff, 0xff]
  expect join([:renumbered(values, 2)]) fails :descriptor_too_large
}

test "renumbered values can go in any container, and be any number of elements" {
  entries = List.filled_by(300, i => Value.entry([:number('h', u64(i)), :number('y', 1)]))
  source = encode([:array(`{hy}`, entries)])
  whole = Values.parse(`a{hy}`, source)
  array = Value.array(`{hy}`, renumbered(entries, 7))
  expect join([:array(`{hy}`, [:renumbered(try whole.inside(), 7)])]).bytes == encode([array])
  expect join([:variant(:renumbered(whole, 7))]).bytes == encode([:variant(array)])
  expect join([:structure([:renumbered(whole, 7)])]).bytes == encode([:structure([array])])
  expect join([:array("h", [:renumbered(whole, 7)])]) fails :wrong_element_type
  expect join([:renumbered(try whole.inside()?.items().first(), 7)]) fails :bad_signature
}
