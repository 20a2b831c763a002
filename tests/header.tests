// Receivers refuse a header that has a misspelled name, or lacks a field that its kind needs.

import splice { Message }
import ./plain { Mail, Value, encode_mail, string }

const path: (u8, Value) = (1, :text('o', "/a"))
const member: (u8, Value) = (3, :text('s', "M"))

test "a call with a dotted member or none, and a reply to serial 0, aren't passed on" {
  (mail, code): (Mail, u8) = each(
    (Mail { fields: [path, (3, string("a.b"))] }, 3),
    (Mail { fields: [path] }, 3),
    (Mail { kind: 2, fields: [(5, :number('u', 0))] }, 5),
  )
  expect Message.parse(encode_mail(mail)) fails :bad_field(bad) and bad == code
}

test "a sender that isn't a name can't be set" {
  source = encode_mail(Mail { fields: [path, member] })
  expect Message.parse(source).splice([:set(:sender, :string("not a name"))]) fails :bad_field(7)
}
