import random { Rng }
import splice { Order, Part, Values, join }
import ./helpers { in_new_variants, in_variants }
import ./plain { Value, encode, signature_of }
import ./samples { filler }

// Describes some values in a random way: each is either moved whole, or taken apart and rebuilt.
fn describe(edit rng: Rng, values: Values) -> List<Part> {
  from values

  if rng.chance(0.2) { return [:values(values)] }
  var parts = List<Part>()
  for item in values.items() { parts.push(rebuild(edit rng, item)) }
  parts
}

fn rebuild(edit rng: Rng, value: Values) -> Part {
  from value

  if rng.chance(0.2) { return :values(value) }
  if value.inside() is some(inside) {
    return match value.signature[0] {
      '(' => :structure(describe(edit rng, inside))
      '{' => :entry(describe(edit rng, inside))
      'a' => :array(inside.signature, describe(edit rng, inside))
      else => :variant(rebuild(edit rng, inside))
    }
  }

  if value.uint32() is some(number) { return :uint32(number) }
  match (value.signature[0], value.text()) {
    ('y', _) => :byte(value.bytes()[0])
    ('s', some(text)) => :string(text)
    ('o', some(text)) => :object_path(text)
    ('g', some(text)) => :signature(text)
    else => :values(value)
  }
}

// Says of all the values in a part that their descriptors are meant as they are.
fn as_meant(part: Part) -> Part {
  from part

  match part {
    :values(values) => :renumbered(values, 0)
    :structure(members) => :structure(members.map(member => as_meant(member)))
    :entry(members) => :entry(members.map(member => as_meant(member)))
    :array(element, items) => :array(element, items.map(item => as_meant(item)))
    :variant(inner) => :variant(as_meant(inner))
    else => part
  }
}

test "rebuilt values give a fresh encoding" (seed: u64, source_order: Order, order: Order) {
  var rng = random.new(seed)
  values = samples.values(edit rng)
  signature = signature_of(values)
  source_start = rng.below(8)
  source = encode(values, filler(source_start), source_order == :big)
  parsed = Values.parse(signature, source, source_start, source_order)
  for start in 0..8 {
    var parts = describe(edit rng, parsed)
    if plain.descriptors(values).size > 1 { parts = parts.map(part => as_meant(part)) }
    spliced = join(parts, filler(start), order)
    expect spliced.bytes == encode(values, filler(start), order == :big)
    expect spliced.signature == signature.bytes
  }
}

test "two arrays become one, and only the new length is handled" {
  numbers = List.filled_by(600, i => Value.number('u', u64(i)))
  first = encode([:array("u", numbers[..300])])
  second = encode([:array("u", numbers[300..])])
  spliced = join([
    :array("u", [
      :values(try Values.parse("au", first).inside()),
      :values(try Values.parse("au", second).inside()),
    ]),
  ])
  expect spliced.bytes == encode([:array("u", numbers)])
  expect spliced.handled_bytes == 4 and spliced.stretches == 2
}

test "new values are all handled individually" {
  spliced = join([:byte(1), :variant(:string("abc"))])
  expect spliced.bytes == [1, 1, 's', 0, 3, 0, 0, 0, 'a', 'b', 'c', 0]
  expect spliced.handled_bytes == 12 and spliced.stretches == 0
}

test "parts that no signature can describe are refused" {
  pair = Part.values(Values.parse("yy", [1, 2]))
  nothing = Part.values(Values.parse("", []))
  expect join([:structure([])]) fails :bad_signature
  expect join([:structure([nothing])]) fails :bad_signature
  expect join([:entry([pair])]) fails :bad_signature
  expect join([:variant(pair)]) fails :bad_signature
  expect join([:variant(nothing)]) fails :bad_signature
  expect join([:array("yy", [pair])]) fails :bad_signature
  expect join([:array("", []), :byte(1)]) fails :bad_signature
  expect join([:array("(y", []), :array("y)", [])]) fails :bad_signature
  expect join([:signature("a")]) fails :bad_signature
}

test "an array takes only its own type of element" {
  pair = Part.values(Values.parse("yy", [1, 2]))
  expect join([:array("y", [pair, :byte(3)])]).bytes == [3, 0, 0, 0, 1, 2, 3]
  expect join([:array(`{yy}`, [:entry([pair])])]) succeeds
  expect join([:array("q", [pair])]) fails :wrong_element_type
  expect join([:array("(yy)", [pair])]) fails :wrong_element_type
  expect join([:array("(y)", [:structure([pair])])]) fails :wrong_element_type
  expect join([:array("ay", [:array("q", [])])]) fails :wrong_element_type
}

test "new text is checked" {
  expect join([:string("a\0b")]) fails :bad_text
  expect join([:object_path(each("", "a", "/a/", "/a-b"))]) fails :bad_text
}

test "a splice is too deep exactly when parsing would say so" {
  byte = Value.number('y', 1)
  core = each(byte, :array("y", []), :array("y", [byte]), :structure([byte]))
  (inner_levels, outer_levels) = each((0, 63), (0, 64), (0, 65), (30, 33), (30, 34), (30, 35))
  inner = in_variants(core, inner_levels)
  signature = signature_of([inner])
  source = encode([inner])
  parsed = Values.parse(signature, source)

  var rng = random.new(each(1, 2, 3))
  part = in_new_variants(rebuild(edit rng, parsed), outer_levels)
  value = in_variants(inner, outer_levels)
  if Values.parse("v", encode([value])) succeeds {
    expect join([part]).bytes == encode([value])
  } else {
    expect join([part]) fails :too_deep
  }
}

test "structs that are nested very deeply are refused" {
  var part = Part.byte(1)
  for _ in 0..1000 { part = :structure([part]) }
  expect join([part]) fails :bad_signature
}
