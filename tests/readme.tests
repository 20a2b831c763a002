// README.md's examples. test/readme.sh checks that these are the functions that it shows.

import random
import splice { Message, Problem, Step }
import ./helpers { call, descriptor, interface_call }
import ./path_samples { property }
import ./plain { Mail, Value, descriptors, encode_mail, signature_field, string }
import ./plain_decoder { decode_mail }
import ./samples { words }

fn forward(call: Message, sender: Str, serial: u32) -> List<u8> {
  call.splice([:remove_unknown, :set(:sender, :string(sender)), :set_serial(serial)]).bytes
}

fn deny(reply: Message) -> List<u8> {
  reply.splice(
    [:set_kind(3), :set(:error_name, :string("x.Denied")), :remove(:unix_fds)],
    [:string("no")],
  ).bytes
}

test "a forwarded call has its new serial" {
  forwarded = forward(Message.parse(encode_mail(interface_call)), ":1.42", 258)
  expect words(forwarded[..12]) == "6c010001 00000000 02010000"
  expect forwarded == encode_mail(Mail {
    ..interface_call,
    serial: 258,
    fields: interface_call.fields + [(7, string(":1.42"))],
  })
}

test "a denied reply keeps none of its body or its files" {
  (body, no): (List<Value>, List<Value>) = ([:number('h', 0)], [string("no")])
  answered: (u8, Value) = (5, :number('u', 7))
  fields: List<(u8, Value)> = [answered, (9, :number('u', 1)), signature_field(body)]
  error_fields: List<(u8, Value)> = [answered, (4, string("x.Denied")), signature_field(no)]
  expect deny(Message.parse(encode_mail(Mail { kind: 2, fields, body })))
    == encode_mail(Mail { kind: 3, fields: error_fields, body: no })
}

fn combine(first_bytes: [u8], second_bytes: [u8]) -> List<u8> {
  first = Message.parse(first_bytes)
  second = Message.parse(second_bytes)

  // This fails if the first call names a file that it didn't bring, which would be the second's.
  _ = first.splice([], [:values(first.body)])

  // Send the first call's files with the result, and then the second's.
  first_files = first.field(:unix_fds)?.uint32() else 0
  second_files = second.field(:unix_fds)?.uint32() else 0
  files = first_files.checked_add(second_files) else fail Problem.descriptor_too_large
  first.splice(
    [:remove_unknown, :set(:sender, :string(":1.42")), :set(:unix_fds, :uint32(files))],
    [:values(first.body), :renumbered(second.body, first_files)],
  ).bytes
}

test "in two calls that are combined, each descriptor still stands for its own call's file" {
  (first_files, second_files) = (each(0..3), each(0..3))
  (first, second) = (each(0..3), each(0..3))
  a = call([descriptor(u64(first))], u64(first_files))
  b = call([:variant(descriptor(u64(second)))], u64(second_files))
  if first >= first_files or second >= second_files {
    expect combine(a, b) fails :undeclared_descriptor(_)
    return
  }

  files = List.filled_by(first_files, i => "a{i}") + List.filled_by(second_files, i => "b{i}")
  mail = try decode_mail(combine(a, b))
  expect descriptors(mail.body).map(number => files[Int(number)]) == ["a{first}", "b{second}"]
  expect mail.fields.has((9, :number('u', u64(files.size))))
}

fn hide_address(reply: Message, device: Str) -> List<u8> {
  interface: List<Step> = [:at(0), :key(:object_path(device)), :key(:string("x.Device"))]
  address = interface + [:key(:string("Address"))]
  seen = interface + [:key(:string("Seen"))]

  // A device may have either property without the other.
  var edits = List<splice.Edit>()
  if reply.body.lookup(address) is not none {
    edits.push(:replace(address + [:at(0)], :string("hidden")))  // That goes into the variant.
  }

  if reply.body.lookup(seen) is not none { edits.push(:remove(seen)) }
  if edits.is_empty() { return copy reply.bytes }
  reply.splice([], [reply.body.edited(edits)]).bytes
}

fn devices(all: [(Str, List<Value>)]) -> List<u8> {
  entries = all.map(device => {
    interface = Value.entry([string("x.Device"), :array(`{sv}`, device.1)])
    Value.entry([:text('o', copy device.0.bytes), :array(`{sa{sv}}`, [interface])])
  })

  call([:array(`{oa{sa{sv}}}`, entries)])
}

test "one device's address is hidden, and the other's is left alone" {
  seen: List<Value> = [property("Address", string("00:11")), property("Seen", :number('t', 1))]
  source = devices([("/a", seen), ("/b", seen)])
  reply = Message.parse(source)
  expect hide_address(reply, "/b")
    == devices([("/a", seen), ("/b", [property("Address", string("hidden"))])])
  expect hide_address(reply, "/c") == source
}

test "when a device was last seen is dropped even if it has no address" {
  name = property("Name", string("lamp"))
  source = devices([("/a", [name, property("Seen", :number('t', 1))])])
  expect hide_address(Message.parse(source), "/a") == devices([("/a", [name])])
}

test "whichever properties a device has, Seen goes, an address is hidden, and the rest stay" (
  seed: u64,
) {
  var rng = random.new(seed), names: List<Text> = ["Name", "Address", "Seen"]
  names.retain(_ => rng.chance(0.5))
  rng.shuffle(edit names)
  before = names.map(name => property(name, string("secret")))
  after = names.filter(name => name != "Seen").map(name => {
    property(name, string(if name == "Address" { "hidden" } else { "secret" }))
  })

  source = devices([("/a", before), ("/b", before)])
  expect hide_address(Message.parse(source), "/b") == devices([("/a", before), ("/b", after)])
  expect hide_address(Message.parse(source), "/c") == source
}
