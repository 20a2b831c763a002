// The kind, the flags and the serial, which are among a header's fixed bytes.

import random
import splice { Change, Message, Part, Problem }
import ./helpers { interface_call }
import ./plain { Mail, Value, encode_mail, signature_field, string }
import ./plain_decoder { decode_mail, faulty_fields }
import ./samples { words }

// The bytes of `interface_call`, from the length of its fields on.
const call_fields = "2a000000 01016f00 02000000 2f610000 00000000 02017300 03000000 782e5900 "
  + "00000000 03017300 01000000 4d000000 00000000"

fn numbers_in(bytes: [u8]) -> (u8, u8, u32) {
  message = Message.parse(bytes)
  (message.kind(), message.flags(), message.serial())
}

test "a message gives its kind, flags and serial, in either byte order" {
  source = encode_mail(interface_call)
  expect words(source) == "6c010001 00000000 07000000 {call_fields}"
  expect numbers_in(source) == (1, 0, 7)

  signal = encode_mail(Mail { ..interface_call, is_big: true, kind: 4, flags: 129, serial: 258 })
  expect words(signal[..12]) == "42048101 00000000 00000102"
  expect numbers_in(signal) == (4, 129, 258)
}

// The spliced message's bytes as words, its handled bytes and its stretches.
fn outcome(mail: Mail, changes: [Change]) -> (Text, Size, Size) {
  spliced = Message.parse(encode_mail(mail)).splice(changes)
  (words(spliced.bytes), spliced.handled_bytes, spliced.stretches)
}

test "a new serial is written in the message's byte order, and counts as 4 handled bytes" {
  expect outcome(interface_call, [:set_serial(16_909_060)])
    == ("6c010001 00000000 04030201 {call_fields}", 10, 1)
  expect outcome(interface_call, [:set_serial(4_294_967_295)])
    == ("6c010001 00000000 ffffffff {call_fields}", 10, 1)

  big = Mail { ..interface_call, is_big: true }
  expect outcome(big, [:set_serial(16_909_060)])
    == ("42010001 00000000 01020304 {words(encode_mail(big)[12..])}", 10, 1)
}

test "new flags replace all of the old ones" {
  expect outcome(Mail { ..interface_call, flags: 3 }, [:set_flags(4)])
    == ("6c010401 00000000 07000000 {call_fields}", 7, 1)
}

test "setting a number to what it was counts nothing" {
  changes: List<Change> = each([], [:set_kind(1), :set_flags(0), :set_serial(7)])
  expect outcome(interface_call, changes) == ("6c010001 00000000 07000000 {call_fields}", 6, 1)
}

test "a 0, or a number that's set twice, is refused by its name" {
  (changes, expected): (List<Change>, Problem) = each(
    ([:set_kind(0)], :bad_kind),
    ([:set_kind(1), :set_kind(1)], :bad_kind),
    ([:set_serial(0)], :bad_serial),
    ([:set_serial(8), :set_serial(9)], :bad_serial),
    ([:set_serial(7), :remove_unknown, :set_serial(7)], :bad_serial),
    ([:set_flags(1), :set_flags(1)], :bad_flags),
    ([:set_flags(0), :set_serial(8), :set_flags(0)], :bad_flags),
  )
  expect outcome(interface_call, changes) fails problem and problem == expected
}

test "the serial and the reply serial can be set together" {
  source = encode_mail(interface_call)
  expect Message.parse(source).splice([:set_serial(8), :set(:reply_serial, :uint32(9))]).bytes
    == encode_mail(Mail {
      ..interface_call,
      serial: 8,
      fields: interface_call.fields + [(5, :number('u', 9))],
    })
}

test "setting a number doesn't drop an unknown field" {
  mail = Mail { ..interface_call, fields: interface_call.fields + [(77, string("x"))] }
  expect Message.parse(encode_mail(mail)).splice([:set_flags(1), :set_serial(8)]).bytes
    == encode_mail(Mail { ..mail, flags: 1, serial: 8 })
}

test "a kind and flags that D-Bus doesn't define are written as given" {
  expect outcome(interface_call, [:set_kind(200), :set_flags(255)])
    == ("6cc8ff01 00000000 07000000 {call_fields}", 8, 1)
}

test "the three numbers and a sender can be set in any order" {
  stamp = Change.set(:sender, :string(":1.42"))
  var changes: List<Change> = [stamp]
  for change in [Change.set_kind(4), :set_flags(1), :set_serial(8)] {
    changes.insert(each(0..=changes.size), change)
  }

  fields = "3e000000 01016f00 02000000 2f610000 00000000 02017300 03000000 782e5900 00000000 "
    + "03017300 01000000 4d000000 00000000 07017300 05000000 3a312e34 32000000"
  expect outcome(interface_call, changes) == ("6c040101 00000000 08000000 {fields}", 32, 1)
  expect outcome(interface_call, [stamp]) == ("6c010001 00000000 07000000 {fields}", 26, 1)
}

test "a return that's denied becomes an error" {
  body: List<Value> = [:number('u', 5)]
  fields: List<(u8, Value)> = [(5, :number('u', 7)), signature_field(body)]
  source = encode_mail(Mail { kind: 2, flags: 1, serial: 9, fields, body })
  expect words(source)
    == "6c020101 04000000 09000000 0f000000 05017500 07000000 08016700 01750000 05000000"

  changes: List<Change> = [:set_kind(3), :set(:error_name, :string("x.Denied"))]
  expect words(Message.parse(source).splice(changes, [:string("no")]).bytes)
    == "6c030101 07000000 09000000 27000000 05017500 07000000 04017300 08000000 782e4465 "
      + "6e696564 00000000 00000000 08016700 01730000 02000000 6e6f00"
}

test "a new kind is refused if the result lacks a field that it needs" {
  (changes, code): (List<Change>, u8) = each(
    ([:set_kind(2)], 5),
    ([:set_kind(2), :remove(:reply_serial)], 5),
    ([:set_kind(3), :set(:reply_serial, :uint32(1))], 4),
    ([:remove(:interface), :set_kind(4)], 2),
    ([:set_kind(1), :remove(:member)], 3),
  )
  expect outcome(interface_call, changes) fails :bad_field(missing) and missing == code
}

test "a field that only the old kind needed can be removed" {
  source = encode_mail(interface_call)
  changes: List<Change> = [:remove(:path), :set_kind(2), :set(:reply_serial, :uint32(7))]
  expect Message.parse(source).splice(changes).bytes == encode_mail(Mail {
    ..interface_call,
    kind: 2,
    fields: interface_call.fields[1..] + [(5, :number('u', 7))],
  })
}

test "setting the numbers changes only their bytes and counts, if the kind suits" (seed: u64) {
  var rng = random.new(seed)
  mail = samples.mail(edit rng)
  source = encode_mail(mail)
  message = Message.parse(source)
  others: List<Change> = [
    :set(:sender, :string(":1.42")),
    :set(:error_name, :string("x.Denied")),
    :set(:reply_serial, :uint32(9)),
    :remove(:destination),
    :remove_unknown,
  ]

  for _ in 0..8 {
    var changes = others.filter(_ => rng.chance(0.4))
    body: List<Part>? = if rng.chance(0.5) { [:byte(1), :values(message.body)] } else { none }
    if body is not none { changes.push(:set(:unix_fds, :uint32(u32.max_value()))) }
    without = message.splice(changes, body)

    var expected = try decode_mail(without.bytes), numbers = List<Change>()
    if rng.chance(0.7) {
      expected.kind = [1, 2, 3, 4, 255, mail.kind][rng.below(6)]
      numbers.push(:set_kind(expected.kind))
    }

    if rng.chance(0.7) {
      if rng.chance(0.7) { expected.flags = u8.wrap(rng.next()) }
      numbers.push(:set_flags(expected.flags))
    }

    if rng.chance(0.7) {
      if rng.chance(0.7) { expected.serial = u32(rng.between(1, u32.max_value())) }
      numbers.push(:set_serial(expected.serial))
    }

    for change in numbers { changes.insert(rng.between(0, changes.size), change) }
    missing = faulty_fields(expected)
    if not missing.is_empty() {
      expect message.splice(changes, body) fails :bad_field(code) and missing.has(code)
      continue
    }

    spliced = message.splice(changes, body)
    expect spliced.bytes == encode_mail(expected)
    expect spliced.signature == without.signature and spliced.stretches == without.stretches
    expect spliced.handled_bytes - without.handled_bytes
      == Int(expected.kind != mail.kind)
        + Int(expected.flags != mail.flags)
        + 4 * Int(expected.serial != mail.serial)
  }
}
