import random
import splice { Order, Values, join }
import ./path_samples { steps_of }
import ./plain { Value, encode, signature_of }
import ./plain_paths { follow, value_at }
import ./samples { filler }

test "a lookup gives the value at its path, ready to be moved" (seed: u64, order: Order) {
  var rng = random.new(seed)
  values = samples.values(edit rng)
  (signature, start) = (signature_of(values), rng.below(8))
  source = encode(values, filler(start), order == :big)
  parsed = Values.parse(signature, source, start, order)
  for _ in 0..20 {
    path = path_samples.path(edit rng, values, 0.1)
    steps = steps_of(path)
    match follow(values, path) {
      :nowhere => expect parsed.lookup(steps) is none
      :refused(name) => expect parsed.lookup(steps) fails :bad_path(fault) and fault.name == name
      :positions(positions) => {
        var expected: List<Value> = if path.is_empty() {
          copy values
        } else {
          [value_at(values, positions)]
        }

        found = try parsed.lookup(steps)
        expect found.largest_alignment() == plain.largest_alignment(expected)

        var part = splice.Part.values(found)
        if expected is [:entry(_)] {
          part = :array(found.signature, [part])
          expected = [:array(signature_of(expected), expected)]
        }

        before = filler(rng.below(8))
        spliced = join([part], before)
        expect spliced.bytes == encode(expected, before)
        expect spliced.signature == signature_of(expected).bytes
      }
    }
  }
}

test "a path can start from an array's elements, or from a value that was looked up" {
  source = encode([:array("v", [:variant(:number('u', 7)), :variant(plain.string("x"))])])
  elements = try Values.parse("av", source).inside()
  expect elements.lookup([:at(0), :at(0)])?.uint32() == 7
  expect elements.lookup([:at(2)]) is none
  expect elements.lookup([:at(1 << 56)]) is none
  expect (try elements.lookup([:at(1)])).lookup([:at(0), :at(0)])?.text() == "x"
}

test "a byte inside 64 variants can be looked up, and has only its own depth" {
  var value = Value.number('y', 9)
  for _ in 0..64 { value = :variant(value) }
  source = encode([value])
  parsed = Values.parse("v", source)
  levels = each(1, 30, 64)
  var part = splice.Part.values(try parsed.lookup(List.filled(1 + levels, splice.Step.at(0))))
  for _ in 0..levels { part = :variant(part) }
  expect join([part]).bytes == source
  expect join([:variant(part)]) fails :too_deep
  expect parsed.lookup(List.filled(1000, splice.Step.at(0))) fails :bad_path(:not_a_container)
}
