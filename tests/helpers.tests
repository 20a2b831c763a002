// Messages, steps and values that several test files use.

import splice { Part, Step }
import ./plain { Mail, Value, encode_mail, signature_field, string }

pub const path: (u8, Value) = (1, :text('o', "/a"))
pub const member: (u8, Value) = (3, :text('s', "M"))

// A call with no body, which has all the fields that a signal needs too.
pub const interface_call = Mail { serial: 7, fields: [path, (2, string("x.Y")), member] }

// A call with this body, and with a `unix_fds` field if `files` is given.
pub fn call(take body: List<Value>, files: u64? = none) -> List<u8> {
  var fields: List<(u8, Value)> = [path, member, signature_field(body)]
  if files is some(count) { fields.push((9, :number('u', count))) }
  encode_mail(Mail { fields, body })
}

pub fn descriptor(number: u64) -> Value { :number('h', number) }

pub fn key(text: Str) -> Step { :key(:string(text)) }

pub fn in_variants(take value: Value, count: Int) -> Value {
  for _ in 0..count { value = :variant(value) }
  value
}

pub fn in_new_variants(take part: Part, count: Int) -> Part {
  for _ in 0..count { part = :variant(part) }
  part
}
