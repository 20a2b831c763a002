import random
import splice { Field, Message, join }
import ./helpers { in_variants }
import ./plain { Mail, Value, encode, encode_mail, signature_of }
import ./samples

test "a message's fields and body can be read, and no shorter part is accepted" (seed: u64) {
  var rng = random.new(seed)
  mail = samples.mail(edit rng)
  bytes = encode_mail(mail)
  message = Message.parse(bytes)
  expect (message.kind(), message.flags(), message.serial()) == (mail.kind, mail.flags, mail.serial)
  expect message.body.bytes() == encode(mail.body, [], mail.is_big)
  expect message.body.signature == signature_of(mail.body).bytes

  for code in samples.field_codes {
    expected = mail.fields.first_where(field => field.0 == code)
    expect (message.field(:other(code)) is none) == (expected is none)
    if message.field(:other(code)) is some(found) and expected is some(field) {
      expect join([:variant(:values(found))]).bytes == encode([:variant(field.1)])
    }
  }

  expect Message.parse(bytes + [0]) fails :trailing_bytes(_)
  for size in 0..bytes.size { expect Message.parse(bytes[..size]) fails :overrun(_) }
}

test "the fields have the codes that the format gives them" {
  fields: List<Field> = [
    :path,
    :interface,
    :member,
    :error_name,
    :reply_serial,
    :destination,
    :sender,
    :signature,
    :unix_fds,
  ]
  expect fields.map(field => field.code()) == [1, 2, 3, 4, 5, 6, 7, 8, 9]
}

test "a bad byte order, kind, version or serial is refused" {
  (at, byte) = each((0, u8('L')), (1, u8(0)), (3, u8(2)), (8, u8(0)))
  var bytes = encode_mail(Mail { kind: 5, fields: [] })
  expect Message.parse(bytes) succeeds
  bytes[at] = byte
  expect Message.parse(bytes) fails :bad_value(_)
}

test "a field that a receiver could misread is refused" {
  name = plain.string(":1.5")
  fields: List<(u8, Value)> = each(
    [(7, name), (6, name), (7, name)],
    [(0, name)],
    [(1, name)],
    [(8, name)],
    [(9, :number('i', 1))],
    [(7, :variant(name))],
  )
  expect Message.parse(encode_mail(Mail { kind: 5, fields })) fails :bad_field(_)
}

test "the body has to match the signature field" {
  body: List<Value> = [:number('u', 1)]
  expect Message.parse(encode_mail(Mail { kind: 5, fields: [], body })) fails :trailing_bytes(_)
  expect Message.parse(encode_mail(Mail {
    kind: 5,
    fields: [plain.signature_field(body)],
  })) fails :overrun(_)
}

test "the padding before the body has to be zero" {
  var bytes = encode_mail(Mail { kind: 5, fields: [(7, plain.string("a"))] })
  bytes[bytes.size - 1] = 1
  expect Message.parse(bytes) fails :nonzero_padding(31)
}

test "a field's value is already inside three containers" {
  value = in_variants(:number('y', 1), 61)
  expect Message.parse(encode_mail(Mail { kind: 5, fields: [(10, value)] })) succeeds
  expect Message.parse(encode_mail(Mail {
    kind: 5,
    fields: [(10, :variant(value))],
  })) fails :too_deep
}
