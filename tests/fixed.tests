// The kind, the flags and the serial, which are among a header's fixed bytes.

import splice { Change, Message, Problem }
import ./plain { Mail, encode_mail, string }
import ./samples { words }

fn call() -> Mail {
  Mail { serial: 7, fields: [(1, :text('o', "/a")), (2, string("x.Y")), (3, string("M"))] }
}

// That call's bytes, from the length of its fields on.
const call_fields = "2a000000 01016f00 02000000 2f610000 00000000 02017300 03000000 782e5900 "
  + "00000000 03017300 01000000 4d000000 00000000"

fn numbers_in(bytes: [u8]) -> (u8, u8, u32) {
  message = Message.parse(bytes)
  (message.kind(), message.flags(), message.serial())
}

test "a message gives its kind, flags and serial, in either byte order" {
  source = encode_mail(call())
  expect words(source) == "6c010001 00000000 07000000 {call_fields}"
  expect numbers_in(source) == (1, 0, 7)

  signal = encode_mail(Mail { ..call(), is_big: true, kind: 4, flags: 129, serial: 258 })
  expect words(signal[..12]) == "42048101 00000000 00000102"
  expect numbers_in(signal) == (4, 129, 258)
}

// The spliced message's bytes as words, its handled bytes and its stretches.
fn outcome(mail: Mail, changes: [Change]) -> (Text, Size, Size) {
  spliced = Message.parse(encode_mail(mail)).splice(changes)
  (words(spliced.bytes), spliced.handled_bytes, spliced.stretches)
}

test "a new serial is written in the message's byte order, and counts as 4 handled bytes" {
  expect outcome(call(), [:set_serial(16_909_060)])
    == ("6c010001 00000000 04030201 {call_fields}", 10, 1)
  expect outcome(call(), [:set_serial(4_294_967_295)])
    == ("6c010001 00000000 ffffffff {call_fields}", 10, 1)

  big = Mail { ..call(), is_big: true }
  expect outcome(big, [:set_serial(16_909_060)])
    == ("42010001 00000000 01020304 {words(encode_mail(big)[12..])}", 10, 1)
}

test "new flags replace all of the old ones" {
  expect outcome(Mail { ..call(), flags: 3 }, [:set_flags(4)])
    == ("6c010401 00000000 07000000 {call_fields}", 7, 1)
}

test "setting a number to what it was counts nothing" {
  changes: List<Change> = each([], [:set_flags(0), :set_serial(7)])
  expect outcome(call(), changes) == ("6c010001 00000000 07000000 {call_fields}", 6, 1)
}

test "a 0, or a number that's set twice, is refused by its name" {
  (changes, expected): (List<Change>, Problem) = each(
    ([:set_serial(0)], :bad_serial),
    ([:set_serial(8), :set_serial(9)], :bad_serial),
    ([:set_serial(7), :remove_unknown, :set_serial(7)], :bad_serial),
    ([:set_flags(1), :set_flags(1)], :bad_flags),
    ([:set_flags(0), :set_serial(8), :set_flags(0)], :bad_flags),
  )
  expect outcome(call(), changes) fails problem and problem == expected
}

test "the serial and the reply serial can be set together" {
  source = encode_mail(call())
  expect Message.parse(source).splice([:set_serial(8), :set(:reply_serial, :uint32(9))]).bytes
    == encode_mail(Mail { ..call(), serial: 8, fields: call().fields + [(5, :number('u', 9))] })
}

test "setting a number doesn't drop an unknown field" {
  mail = Mail { ..call(), fields: call().fields + [(77, string("x"))] }
  expect Message.parse(encode_mail(mail)).splice([:set_flags(1), :set_serial(8)]).bytes
    == encode_mail(Mail { ..mail, flags: 1, serial: 8 })
}
