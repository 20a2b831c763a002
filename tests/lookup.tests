import random
import splice { Order, Part, Step, Values, join }
import ./helpers { in_new_variants, in_variants, key }
import ./path_samples { Pool, keys_in }
import ./plain { Value, encode, signature_of, string }
import ./plain_paths { follow, value_at }
import ./samples { filler }

test "a lookup gives the value at its path, ready to be moved" (seed: u64, order: Order) {
  var rng = random.new(seed)
  values = path_samples.values(edit rng)
  (signature, start) = (signature_of(values), rng.below(8))
  source = encode(values, filler(start), order == :big)
  parsed = Values.parse(signature, source, start, order)
  for _ in 0..20 {
    path = path_samples.path(edit rng, values, 0.1)
    pool = Pool(edit rng, keys_in(path).map(key => [key]))
    steps = pool.steps(path)
    match follow(values, path) {
      :nowhere => expect parsed.lookup(steps) is none
      :refused(name) => expect parsed.lookup(steps) fails :bad_path(fault) and fault.name == name
      :positions(positions) => {
        var expected: List<Value> = if path.is_empty() {
          copy values
        } else {
          [value_at(values, positions)]
        }

        found = try parsed.lookup(steps)
        expect found.largest_alignment() == plain.largest_alignment(expected)

        var part = Part.values(found)
        if expected is [:entry(_)] {
          part = :array(found.signature, [part])
          expected = [:array(signature_of(expected), expected)]
        }

        before = filler(rng.below(8))
        spliced = join([part], before)
        expect spliced.bytes == encode(expected, before)
        expect spliced.signature == signature_of(expected).bytes
      }
    }
  }
}

test "a path can start from an array's elements, or from a value that was looked up" {
  source = encode([:array("v", [:variant(:number('u', 7)), :variant(plain.string("x"))])])
  elements = try Values.parse("av", source).inside()
  expect elements.lookup([:at(0), :at(0)])?.uint32() == 7
  expect elements.lookup([:at(2)]) is none
  expect elements.lookup([:at(1 << 56)]) is none
  expect (try elements.lookup([:at(1)])).lookup([:at(0), :at(0)])?.text() == "x"
}

test "a byte inside 64 variants can be looked up, and has only its own depth" {
  source = encode([in_variants(:number('y', 9), 64)])
  parsed = Values.parse("v", source)
  levels = each(1, 30, 64)
  found = try parsed.lookup(List.filled(1 + levels, Step.at(0)))
  part = in_new_variants(:values(found), levels)
  expect join([part]).bytes == source
  expect join([:variant(part)]) fails :too_deep
  expect parsed.lookup(List.filled(1000, Step.at(0))) fails :bad_path(:not_a_container)
}

test "properties are found by key or by position" (order: Order) {
  source = encode([path_samples.properties()], is_big: order == :big)
  parsed = Values.parse(`a{sv}`, source, 0, order)
  expect parsed.lookup([:at(0), key("b")])?.signature == "v"
  number = try parsed.lookup([:at(0), key("b"), :at(0)])
  expect number.signature == "t" and join([:values(number)]).bytes == [2, 0, 0, 0, 0, 0, 0, 0]
  expect parsed.lookup([:at(0), :at(1), :at(0)])?.text() == "b"
  expect parsed.lookup([:at(0), key("z")]) is none
  expect parsed.lookup([:at(0), :at(3)]) is none
  expect parsed.lookup([:at(1)]) is none
  expect parsed.lookup([:at(0), key("a"), :at(0), :at(0)]) fails :bad_path(:not_a_container)
  expect parsed.lookup([:at(0), :key(:uint32(1))]) fails :bad_path(:no_dictionary)
  expect parsed.lookup([:at(0), :key(:object_path("/"))]) fails :bad_path(:no_dictionary)
  expect parsed.lookup([key("a")]) fails :bad_path(:no_dictionary)
  expect (try parsed.inside()).lookup([key("a")]) fails :bad_path(:no_dictionary)
}

test "a key matches in either byte order" {
  entries: List<Value> = [
    :entry([:number('u', 1), string("p")]),
    :entry([:number('u', 256), string("q")]),
  ]
  source = encode([:array(`{us}`, entries)], is_big: true)
  part: Part = each(:uint32(256), :values(Values.parse("u", [0, 1, 0, 0])))
  expect Values.parse(`a{us}`, source, 0, :big).lookup([:at(0), :key(part)])?.text() == "q"
}

test "a key matches by its bits, so the two zeros differ and a NaN is found" {
  all_bits: List<u64> = [0, 1 << 63, 0x7ff8 << 48]
  entries = List.filled_by(3, i => Value.entry([:number('d', all_bits[i]), :number('u', u64(i))]))
  index = each(0..3)
  (source, number) = (encode([:array(`{du}`, entries)]), all_bits[index].le_bytes())
  path: List<Step> = [:at(0), :key(:values(Values.parse("d", number)))]
  expect Values.parse(`a{du}`, source).lookup(path)?.uint32() == u32(index)
}

test "only the key that's repeated is refused" {
  source = encode([path_samples.with_repeated_key()])
  parsed = Values.parse(`a{ss}`, source)
  expect parsed.lookup([:at(0), key("m")])?.text() == "2"
  expect parsed.lookup([:at(0), key("k")]) fails :bad_path(:repeated_key)
}

test "a key has to be one valid basic value" {
  source = encode([path_samples.properties()])
  part: Part = each(
    :string("a\0"),
    :variant(:string("a")),
    :values(Values.parse("", [])),
    :values(Values.parse("yy", [1, 2])),
  )
  expect Values.parse(`a{sv}`, source).lookup([:at(0), :key(part)]) fails :bad_path(:bad_key)
}
