// An empty array counts as many levels as its type has, since a receiver may count those.

import splice { Message, Part, Values, join }
import ./plain { Mail, Value, encode, encode_mail, signature_field }

fn in_variants(take value: Value, count: Int) -> Value {
  for _ in 0..count { value = :variant(value) }
  value
}

fn in_new_variants(take part: Part, count: Int) -> Part {
  for _ in 0..count { part = :variant(part) }
  part
}

fn with_body(take value: Value) -> List<u8> {
  encode_mail(Mail { kind: 5, fields: [signature_field([value])], body: [value] })
}

fn with_field(take value: Value) -> List<u8> {
  encode_mail(Mail { kind: 5, fields: [(20, value)] })
}

// Its type is 30 `a`s and a `y`.
fn deep_empty_array() -> Value { :array("{"a".repeat(29)}y", []) }

test "an empty array is as deep as its type, in a body or in a field" {
  (value, most): (Value, Int) = each(
    (deep_empty_array(), 34),
    (:array("y", []), 63),
    (:array("v", []), 63),
    (:array(`{sv}`, []), 62),
    (:array("ay", [:array("y", [])]), 62),
    (:array("(y(y))", []), 61),
    (:number('y', 1), 64),
    (:text('g', "aaay"), 64),
  )
  expect Message.parse(with_body(in_variants(value, most))) succeeds
  expect Message.parse(with_body(in_variants(value, most + 1))) fails :too_deep
  expect Message.parse(with_field(in_variants(value, most - 3))) succeeds
  expect Message.parse(with_field(in_variants(value, most - 2))) fails :too_deep
}

test "a join or a splice can't make an empty array too deep" {
  source = with_body(in_variants(deep_empty_array(), 34))
  message = Message.parse(source)
  expect join([:variant(:values(message.body))]) fails :too_deep
  expect message.splice([], [:variant(:values(message.body))]) fails :too_deep

  array = Part.values(try message.body.lookup(List.filled(35, splice.Step.at(0))))
  expect message.splice([], [in_new_variants(array, 34)]).bytes == source
  expect join([in_new_variants(array, 35)]) fails :too_deep
}

test "a new array with no parts is as deep as its type" {
  array = Part.array(`{sv}`, [])
  expect join([in_new_variants(array, 62)]).bytes == encode([in_variants(:array(`{sv}`, []), 62)])
  expect join([in_new_variants(array, 63)]) fails :too_deep
}
