// The kind, the flags and the serial, which are among a header's fixed bytes.

import splice { Message }
import ./plain { Mail, encode_mail, string }
import ./samples { words }

fn call() -> Mail {
  Mail { serial: 7, fields: [(1, :text('o', "/a")), (2, string("x.Y")), (3, string("M"))] }
}

// That call's bytes, from the length of its fields on.
const call_fields = "2a000000 01016f00 02000000 2f610000 00000000 02017300 03000000 782e5900 "
  + "00000000 03017300 01000000 4d000000 00000000"

fn numbers_in(bytes: [u8]) -> (u8, u8, u32) {
  message = Message.parse(bytes)
  (message.kind(), message.flags(), message.serial())
}

test "a message gives its kind, flags and serial, in either byte order" {
  source = encode_mail(call())
  expect words(source) == "6c010001 00000000 07000000 {call_fields}"
  expect numbers_in(source) == (1, 0, 7)

  signal = encode_mail(Mail { ..call(), is_big: true, kind: 4, flags: 129, serial: 258 })
  expect words(signal[..12]) == "42048101 00000000 00000102"
  expect numbers_in(signal) == (4, 129, 258)
}
