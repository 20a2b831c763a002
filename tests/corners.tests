// Exact answers where two rules meet, or where a receiver is stricter than the format.

import splice { Change, Message, Part, Problem, Step, Values, join }
import ./helpers { member, path }
import ./plain { Mail, Value, encode, encode_mail, signature_field, string }
import ./samples { words }

// It has 48 bytes, and no body.
const bare_call: List<u8> = encode_mail(Mail { fields: [path, member] })

test "removing a descriptor by an edit leaves unix_fds as it was" {
  (body, rest): (List<Value>, List<Value>) = ([string("x"), :number('h', 0)], [string("x")])
  files: (u8, Value) = (9, :number('u', 1))
  source = encode_mail(Mail { fields: [path, member, files, signature_field(body)], body })
  message = Message.parse(source)
  edited = message.body.edited([:remove([:at(1)])])
  expect message.splice([], [edited]).bytes
    == encode_mail(Mail { fields: [path, member, files, signature_field(rest)], body: rest })
  expect message.splice([:remove(:unix_fds)], [edited]).bytes
    == encode_mail(Mail { fields: [path, member, signature_field(rest)], body: rest })
}

test "a descriptor in a new field doesn't wrap around" {
  (message, largest) = (Message.parse(bare_call), Values.parse("h", [0xff, 0xff, 0xff, 0xff]))
  expect message.splice([:set(:other(20), :renumbered(largest, 1))]) fails :descriptor_too_large
  spliced = message.splice([:set(:other(20), :renumbered(largest, 0))])
  expect words(spliced.bytes).ends_with("14016800 ffffffff")
}

test "the first faulty change to the kind, flags or serial names the problem" {
  (changes, expected): (List<Change>, Problem) = each(
    ([:set_serial(0), :set_kind(0)], :bad_serial),
    ([:set_kind(0), :set_serial(0)], :bad_kind),
    ([:set_flags(1), :set_flags(2), :set_kind(0)], :bad_flags),
    ([:set_flags(1), :set_kind(0), :set_flags(2)], :bad_kind),
  )
  expect Message.parse(bare_call).splice(changes) fails problem and problem == expected
}

test "a member with a NUL is bad text when it's set, and a bad value when it's parsed" {
  expect Message.parse(bare_call).splice([:set(:member, :string("\0"))]) fails :bad_text
  expect Message.parse(bare_call.replace("M", "\0")) fails :bad_value(36)
}

test "two messages in a row aren't one" {
  expect Message.parse(bare_call + bare_call) fails :trailing_bytes(48)
}

test "a key is matched before it's renumbered, so the result can have it twice" {
  source = encode([:array(`{hy}`, [:entry([:number('h', 0), :number('y', 7)])])])
  expect words(source) == "05000000 00000000 00000000 07"
  dictionary = Values.parse(`a{hy}`, source)
  to_zero: List<Step> = [:at(0), :key(:values(Values.parse("h", [0, 0, 0, 0])))]
  to_one: List<Step> = [:at(0), :key(:values(Values.parse("h", [1, 0, 0, 0])))]

  replaced = join([dictionary.edited([:replace(to_zero, :byte(8))], renumber_by: 1)]).bytes
  expect words(replaced) == "05000000 00000000 01000000 08"

  added = join([dictionary.edited([:replace(to_one, :byte(8))], renumber_by: 1)]).bytes
  expect words(added) == "0d000000 00000000 01000000 07000000 01000000 08"
  expect Values.parse(`a{hy}`, added).lookup(to_one) fails :bad_path(:repeated_key)
}

test "a string can hold U+FFFE, though sd-bus can't read it" {
  spliced = Message.parse(bare_call).splice([], [:string("\u{fffe}")])
  expect words(spliced.bytes).ends_with("03000000 efbfbe00")
}

test "a dictionary's value can be inside 32 structs, though sd-bus can't read it" {
  var value = Part.byte(1)
  for _ in 0..32 { value = :structure([value]) }
  element = "\{y{"(".repeat(32)}y{")".repeat(32)}}"
  spliced = Message.parse(bare_call).splice([], [:array(element, [:entry([:byte(1), value])])])
  expect words(Message.parse(spliced.bytes).body.bytes())
    == "09000000 00000000 01000000 00000000 01"
}
