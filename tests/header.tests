// Receivers refuse a header that has a misspelled or reserved name, or lacks a field that its kind
// needs.

import random { Rng }
import splice { Change, Message, Part, Values }
import ./helpers { member, path }
import ./plain { Mail, Value, encode, encode_mail, string }
import ./plain_decoder { faulty_fields }
import ./samples

test "a call with a dotted member or none, and a reply to serial 0, aren't passed on" {
  (mail, code): (Mail, u8) = each(
    (Mail { fields: [path, (3, string("a.b"))] }, 3),
    (Mail { fields: [path] }, 3),
    (Mail { kind: 2, fields: [(5, :number('u', 0))] }, 5),
  )
  expect Message.parse(encode_mail(mail)) fails :bad_field(bad) and bad == code
}

test "a sender that isn't a name can't be set" {
  source = encode_mail(Mail { fields: [path, member] })
  expect Message.parse(source).splice([:set(:sender, :string("not a name"))]) fails :bad_field(7)
}

test "a misspelled name is refused" {
  (code, name): (u8, Text) = each(
    (3, "a.b"),
    (3, ""),
    (3, "9a"),
    (3, "m".repeat(256)),
    (2, "nodots"),
    (2, "a..b"),
    (2, "a.b-c"),
    (6, "a.9b"),
    (6, ":1"),
  )
  fields = [path, member].filter(field => field.0 != code) + [(code, string(name))]
  expect Message.parse(encode_mail(Mail { fields })) fails :bad_field(bad) and bad == code
}

test "a member may have 255 letters, and a destination may have hyphens or a colon" {
  fields: List<(u8, Value)> = each(
    [path, (3, string("m".repeat(255)))],
    [path, member, (6, string("a.b-c"))],
    [path, member, (6, string(":1.9"))],
  )
  expect Message.parse(encode_mail(Mail { fields })) succeeds
}

test "an error needs its name, and an unknown kind needs nothing" {
  expect Message.parse(encode_mail(Mail {
    kind: 3,
    fields: [(5, :number('u', 1))],
  })) fails :bad_field(4)

  expect Message.parse(encode_mail(Mail { kind: 5, fields: [] })) succeeds
}

test "the interface can be removed from a call, but not from a signal" {
  fields: List<(u8, Value)> = [path, (2, string("a.b")), member]
  (call, signal) = (encode_mail(Mail { fields }), encode_mail(Mail { kind: 4, fields }))
  expect Message.parse(call).splice([:remove(:interface)]).bytes
    == encode_mail(Mail { fields: [path, member] })
  expect Message.parse(signal).splice([:remove(:interface)]) fails :bad_field(2)
}

test "a new reply serial can't be 0" {
  source = encode_mail(Mail { fields: [path, member] })
  expect Message.parse(source).splice([:set(:reply_serial, :uint32(0))]) fails :bad_field(5)
  expect Message.parse(source).splice([:set(:reply_serial, :uint32(1))]) succeeds
}

// Expects the attempt to give the mail's bytes if its header is right, and otherwise to name a
// field that's wrong.
fn expect_verdict(mail: Mail, attempt: fn() -> List<u8> fails splice.Problem) {
  faulty = faulty_fields(mail)
  bytes = attempt() catch :bad_field(code) { return expect_faulty(faulty, code) }
  expect faulty.is_empty() and bytes == encode_mail(mail)
}

fn expect_faulty(faulty: [u8], code: u8) { expect faulty.has(code) }

// Gives a message of a kind that needs no fields this name, in every way that it can get one.
fn try_name(code: u8, name: Str) {
  field: (u8, Value) = (code, string(name))

  // The quick checks need 64 bytes, and read them from before a name that's near the end.
  long: (u8, Value) = (1, :text('o', concat(["/", "x".repeat(62)])))
  for fields in [[field][..], [field, long], [long, field]] {
    mail = Mail { kind: 5, fields }
    expect_verdict(mail, () => copy Message.parse(encode_mail(mail)).bytes)
  }

  source = encode_mail(Mail { kind: 5, fields: [] })
  message = Message.parse(source)
  encoded = encode([field.1], is_big: true)
  moved = Values.parse("s", encoded, order: :big)
  for part in [Part.string(name), :values(moved), :renumbered(moved, 1)] {
    changes: List<Change> = [:set(:other(code), part)]
    expected = Mail { kind: 5, fields: [field] }
    expect_verdict(expected, () => message.splice(changes).bytes)
    expect_verdict(expected, () => message.splice(changes, []).bytes)
  }
}

const name_codes: List<u8> = [2, 3, 4, 6, 7]

test "every short name is accepted just when it's spelled correctly" {
  set_time_limit(120s)
  code = each(name_codes)
  var names: List<Text> = [""]
  for _ in 0..=4 {
    for name in names { try_name(code, name) }
    names = names.flat_map(name => ["a", "9", "-", ".", ":"].map(next => "{name}{next}"))
  }
}

test "a name takes only its own characters" {
  code = each(name_codes)
  for byte in 1..=128 {
    character = if byte < 128 { "{Char(u8(byte))}" } else { "é" }
    for name in ["{character}a.b", "a.{character}", "a{character}"] { try_name(code, name) }
  }
}

test "a name of any size is checked to its end" {
  (code, start): (u8, Text) = each((2, "a.b"), (3, "abc"), (7, ":1.2"))
  for size in [31, 32, 33, 62, 63, 64, 65, 66, 128, 255, 256] {
    for end in ["xx", "x.", ".x", ".9", "x-", "x "] {
      try_name(code, "{start}{"x".repeat(size - start.size - 2)}{end}")
    }

    try_name(code, "x".repeat(size))
  }
}

// Returns a reserved path or interface, which may be lengthened, cut short or changed in one
// letter.
fn nearly_reserved(edit rng: Rng, is_path: Bool) -> Value {
  var text =
    concat([if is_path { "/org/freedesktop/DBus/Local" } else { "org.freedesktop.DBus.Local" }])
  match rng.below(4) {
    0 => text.truncate(text.size - rng.between(1, 4))
    1 => text[rng.between(1, text.size - 1)] = 'x'
    2 => text.grow_by(rng.between(1, 70), 'x')
    else => {}
  }

  :text(if is_path { 'o' } else { 's' }, text)
}

// Returns a value of the field's type, which may not be one that the field can have.
fn doubtful_value(edit rng: Rng, code: u8) -> Value {
  if code != 5 and rng.chance(0.2) { return nearly_reserved(edit rng, code == 1) }
  if code == 1 or rng.chance(0.8) { return samples.field_value(edit rng, code) }
  if code == 5 { return :number('u', 0) }
  name = samples.name(edit rng, name_codes[rng.below(name_codes.size)])
  at = rng.below(name.size)
  string("{name[..at]}{["", ".", "-", ":", "0", "/"][rng.below(6)]}{name[at + rng.below(2)..]}")
}

test "a header is accepted or made just when its kind and its names allow it" (seed: u64) {
  var rng = random.new(seed)
  mail = samples.mail(edit rng)
  source = encode_mail(mail)
  for _ in 0..8 {
    codes = rng.sample(List.filled_by(7, i => u8(i + 1)), rng.between(1, 3))
    new_values = codes.map(code => doubtful_value(edit rng, code))
    encoded = new_values.map(value => encode([:variant(value)]))
    var expected = copy mail, changes = List<Change>()
    expected.fields.retain(field => not codes.has(field.0))
    for i, code in codes {
      if rng.chance(0.4) {
        changes.push(:remove(:other(code)))
        continue
      }

      changes.push(:set(:other(code), :values(try Values.parse("v", encoded[i]).inside())))
      expected.fields.push((code, new_values[i]))
    }

    expect_verdict(expected, () => Message.parse(source).splice(changes).bytes)
    expect_verdict(expected, () => copy Message.parse(encode_mail(expected)).bytes)
  }
}
