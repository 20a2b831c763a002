// An empty array counts as many levels as its type has, since a receiver may count those.

import random { Rng }
import splice { Message, Part, Problem, Step, Values, join }
import ./helpers { in_new_variants, in_variants }
import ./path_samples
import ./plain { Mail, Value, encode, encode_mail, signature_field, signature_of }
import ./samples { filler }

fn with_body(take value: Value) -> List<u8> {
  encode_mail(Mail { kind: 5, fields: [signature_field([value])], body: [value] })
}

fn with_field(take value: Value) -> List<u8> {
  encode_mail(Mail { kind: 5, fields: [(20, value)] })
}

// Its type is 30 `a`s and a `y`.
fn deep_empty_array() -> Value { :array("{"a".repeat(29)}y", []) }

test "an empty array is as deep as its type, in a body or in a field" {
  (value, most): (Value, Int) = each(
    (deep_empty_array(), 34),
    (:array("y", []), 63),
    (:array("v", []), 63),
    (:array(`{sv}`, []), 62),
    (:array("ay", [:array("y", [])]), 62),
    (:array("(y(y))", []), 61),
    (:number('y', 1), 64),
    (:text('g', "aaay"), 64),
  )
  expect Message.parse(with_body(in_variants(value, most))) succeeds
  expect Message.parse(with_body(in_variants(value, most + 1))) fails :too_deep
  expect Message.parse(with_field(in_variants(value, most - 3))) succeeds
  expect Message.parse(with_field(in_variants(value, most - 2))) fails :too_deep
}

test "a join or a splice can't make an empty array too deep" {
  source = with_body(in_variants(deep_empty_array(), 34))
  message = Message.parse(source)
  expect join([:variant(:values(message.body))]) fails :too_deep
  expect message.splice([], [:variant(:values(message.body))]) fails :too_deep

  array = Part.values(try message.body.lookup(List.filled(35, Step.at(0))))
  expect message.splice([], [in_new_variants(array, 34)]).bytes == source
  expect join([in_new_variants(array, 35)]) fails :too_deep
}

test "a new array with no parts is as deep as its type" {
  array = Part.array(`{sv}`, [])
  expect join([in_new_variants(array, 62)]).bytes == encode([in_variants(:array(`{sv}`, []), 62)])
  expect join([in_new_variants(array, 63)]) fails :too_deep
}

test "each new array of one long type is checked at its own depth" {
  array = Part.array("{"a".repeat(29)}y", [])
  expect join([array, in_new_variants(array, 34)]) succeeds
  expect join([array, in_new_variants(array, 35)]) fails :too_deep
  expect join([array, :variant(:array("{"a".repeat(29)}z", []))]) fails :bad_signature
}

// Empties some of the arrays in the value.
fn thinned(edit rng: Rng, value: Value) -> Value {
  match value {
    :array(element, _) if rng.chance(0.3) => :array(element, [])
    :array(element, items) => :array(element, items.map(item => thinned(edit rng, item)))
    :structure(members) => :structure(members.map(member => thinned(edit rng, member)))
    :entry(members) => :entry(members.map(member => thinned(edit rng, member)))
    :variant(inner) => :variant(thinned(edit rng, inner))
    else => value
  }
}

// Expects the attempt to succeed with as many variants as make 64 levels, and not with one more.
fn expect_limit(depth: Int, attempt: fn(Int) -> Size fails Problem) {
  expect attempt(64 - depth) succeeds
  expect attempt(65 - depth) fails :too_deep
}

// Tries the part, which stands for the value, in a join and in a splice's body and header.
fn expect_depth(part: Part, value: Value) {
  source = encode_mail(Mail { kind: 5, fields: [(9, :number('u', u32.max_value()))] })
  (message, depth) = (Message.parse(source), plain.depth([value]))
  expect_limit(depth, count => join([in_new_variants(part, count)]).bytes.size)
  expect_limit(depth, count => message.splice([], [in_new_variants(part, count)]).bytes.size)
  expect_limit(depth + 3, count => {
    message.splice([:set(:other(20), in_new_variants(part, count))]).bytes.size
  })
}

// Tries the value and some of those inside it: moved, in a new array, and emptied by edits.
fn expect_depths(edit rng: Rng, parsed: Values, value: Value) {
  if value is not :entry(_) { expect_depth(:values(parsed), value) }
  contents = plain.contents(value) else return
  inside = parsed.inside() else panic("it's a container")
  if value is :array(element, items) {
    expect_depth(:array(element, [:values(inside)]), value)
    removals = List.filled_by(items.size, i => splice.Edit.remove([:at(0), :at(i)]))
    expect_depth(parsed.edited(removals), :array(element, []))
  }

  if contents.is_empty() { return }
  index = rng.below(contents.size)
  expect_depths(edit rng, inside.items().list()[index], contents[index])
}

test "any value is refused just when it's more than 64 levels deep" (seed: u64) {
  var rng = random.new(seed)
  for sample in path_samples.values(edit rng) {
    value = thinned(edit rng, sample)
    depth = plain.depth([value])
    expect_limit(depth, count => Message.parse(with_body(in_variants(value, count))).bytes.size)
    expect_limit(
      depth + 3,
      count => Message.parse(with_field(in_variants(value, count))).bytes.size,
    )

    // The quick checks need 64 bytes. A field's value doesn't come with its depth.
    (signature, start) = (signature_of([value]), 64 * rng.below(2))
    (bare, mail) = (encode([value], filler(start)), with_field(value))
    expect_depths(edit rng, Values.parse(signature, bare, start), value)
    expect_depths(edit rng, try Message.parse(mail).field(:other(20)), value)
  }
}
