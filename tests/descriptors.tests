// A receiver finds each file by its descriptor, so a splice mustn't change which file that is.

import splice { Change, Message }
import ./plain { Mail, Value, encode_mail, signature_field, string }

fn descriptor(number: u64) -> Value { :number('h', number) }

fn call(take body: List<Value>, files: u64? = none) -> List<u8> {
  var fields: List<(u8, Value)> = [(1, :text('o', "/a")), (3, string("M")), signature_field(body)]
  if files is some(count) { fields.push((9, :number('u', count))) }
  encode_mail(Mail { fields, body })
}

test "two bodies that each hold descriptor 0 can't be combined as they are" {
  sources = ["a", "b"].map(text => call([string(text), descriptor(0)], 1))
  (a, b) = (Message.parse(sources[0]), Message.parse(sources[1]))
  changes: List<Change> = each([], [:set(:unix_fds, :uint32(2))])
  expect a.splice(changes, [:values(a.body), :values(b.body)]) fails _
}

test "a body can't name a file that the header doesn't declare" {
  sources = [call([string("a")]), call([string("b"), descriptor(0)], 1)]
  (c, b) = (Message.parse(sources[0]), Message.parse(sources[1]))
  expect c.splice([], [:values(c.body), :values(b.body)]) fails _
}
