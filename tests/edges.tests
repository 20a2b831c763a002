// Tries the sizes at which the quick checks hand over to the careful ones.

import splice { Message, Values, join }
import ./helpers { in_new_variants, in_variants }
import ./plain { Mail, Value, encode, encode_mail, signature_field, signature_of, string }
import ./samples { filler }

fn properties(key: Value, value: Value) -> Value {
  :array(`{sv}`, [:entry([key, :variant(value)])])
}

// Each place that has its own code for checking a string or a path. In the header, a string is the
// member, so it's left out unless it could be one.
fn in_every_place(text: Value) -> List<List<u8>> {
  is_path = text is :text('o', _)
  in_array = Value.array(signature_of([text]), [text])
  var bodies: List<Value> = [text, in_array, :variant(text)]
  bodies.extend([properties(string("k"), text), properties(string("k"), in_array)])
  if not is_path { bodies.push(properties(text, :number('u', 1))) }

  member: (u8, Value) = (3, string("m".repeat(30)))
  var mails = List<Mail>()
  if is_path or (text is :text(_, bytes) and bytes.is_ascii()) {
    mails.push(Mail { kind: 5, fields: [(if is_path { 1 } else { 3 }, text)] })
  }

  for value in bodies {
    mails.push(Mail { kind: 5, fields: [member, signature_field([value])], body: [value] })
  }

  mails.map(mail => encode_mail(mail))
}

const sizes: List<Size> = [2, 3, 8, 31, 32, 33, 62, 63, 64, 65, 127, 128, 129, 200]

test "a bad byte is found anywhere in a string or a path of any size" {
  size = each(sizes)
  (code, bad_bytes): (u8, List<u8>) = each(('s', [0, 0x80]), ('o', [0, '-', ':', '`', '{', 0xe1]))
  good = concat([if code == 'o' { "/" } else { "_" }, "x".repeat(size - 1)])
  for bytes in in_every_place(:text(code, good)) {
    expect Message.parse(bytes) succeeds
    start = try bytes.find_bytes(good)
    var damaged = copy bytes
    for at in start..start + size {
      for bad in bad_bytes {
        damaged[at] = bad
        expect Message.parse(damaged) fails :bad_value(_)
      }

      damaged[at] = bytes[at]
    }

    damaged[start + size] = 'x'
    expect Message.parse(damaged) fails :bad_value(_)
  }
}

test "a path has no empty name, wherever that is" {
  size = each(sizes)
  for at in 1..size {
    var path = concat(["/", "x".repeat(size - 1)])
    path[at] = '/'
    for bytes in in_every_place(:text('o', path)) {
      if 1 < at < size - 1 {
        expect Message.parse(bytes) succeeds
      } else {
        expect Message.parse(bytes) fails :bad_value(_)
      }
    }
  }
}

test "a string can be read whatever its size, and whatever it ends with" {
  text = "x".repeat(each(sizes) - 2) + each("yz", "é")
  for bytes in in_every_place(string(text)) { expect Message.parse(bytes) succeeds }
  body = [string("é".repeat(each(0, 20)))]
  code: u8 = if text.is_ascii() { 3 } else { 77 }
  bytes = encode_mail(Mail { kind: 5, fields: [signature_field(body), (code, string(text))], body })
  expect Message.parse(bytes).field(:other(code))?.text() == text
}

test "properties are too deep exactly when other values would be" {
  byte = Value.number('y', 1)
  (inner, depth) = each(
    (byte, 3),
    (Value.array("y", []), 4),
    (Value.array("y", [byte]), 4),
    (Value.array("s", [string("a")]), 4),
  )
  dictionary = properties(string("k"), inner)
  source = encode([dictionary], filler(64))
  value = in_variants(dictionary, 64 - depth)
  part = in_new_variants(:values(Values.parse(`a{sv}`, source, 64)), 64 - depth)
  expect Values.parse("v", encode([value])) succeeds
  expect Values.parse("v", encode([:variant(value)])) fails :too_deep
  expect join([part]).bytes == encode([value])
  expect join([:variant(part)]) fails :too_deep
}

test "a signature of any size is kept, wherever it is in the header" {
  body = List.filled(each(1, 7, 8, 9, 255), Value.number('y', 1))
  before: (u8, Value) = (1, :text('o', concat(["/", "x".repeat(each(0, 65_489, 65_509, 70_000))])))
  bytes = encode_mail(Mail { kind: 5, fields: [before, signature_field(body)], body })
  message = Message.parse(bytes)
  expect message.splice([:set(:sender, :string(":1.2"))]).signature == signature_of(body).bytes
  expect join([:values(message.body)]).signature == signature_of(body).bytes
}

test "a long array of structs is too deep exactly when a short one would be" {
  rows = Value.array("(y)", List.filled(each(1, 40), Value.structure([:number('y', 1)])))
  value = in_variants(rows, 62)
  expect Values.parse("v", encode([value])) succeeds
  expect Values.parse("v", encode([:variant(value)])) fails :too_deep
}

// No proof limits how deep the recursion goes, so these try the deepest that input can make it.
test "the deepest values can be taken out, moved, converted and renumbered" {
  var value = Value.number(each(u8('t'), u8('h')), 1)
  has_arrays = each(true, false)
  for level in 0..64 {
    is_array = has_arrays and level % 2 == 0
    value = if is_array { :array(signature_of([value]), [value]) } else { :variant(value) }
  }

  source = encode([value])
  item = try Values.parse("v", source).items().first()
  for order in splice.Order.all {
    expect join([:values(item)], filler(4), order).bytes
      == encode([value], filler(4), order == :big)
    expect join([:renumbered(item, 1)], filler(4), order).bytes
      == encode(plain.renumbered([value], 1), filler(4), order == :big)
  }
}

test "a million variants inside each other are refused before they fill the stack" {
  var value = List<u8>()
  for _ in 0..1_000_000 { value.extend([1, 'v', 0]) }
  expect Values.parse("v", value) fails :too_deep

  var bytes = encode_mail(Mail { kind: 5, fields: [] }) + [10] + value
  bytes.store_le32(12, u32(bytes.size - 16))
  expect Message.parse(bytes) fails :too_deep
}
