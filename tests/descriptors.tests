// A receiver finds each file by its descriptor, so a splice mustn't change which file that is.

import codec
import random { Rng }
import splice { Change, Edit, Message, Order, Part, Step, Values, join }
import ./helpers { call, descriptor }
import ./path_samples { property }
import ./plain { Value, descriptors, encode, encode_mail, signature_field, signature_of, string }
import ./plain_decoder { decode_mail }
import ./samples

test "two bodies that each hold descriptor 0 can't be combined as they are" {
  sources = ["a", "b"].map(text => call([string(text), descriptor(0)], 1))
  (a, b) = (Message.parse(sources[0]), Message.parse(sources[1]))
  changes: List<Change> = each([], [:set(:unix_fds, :uint32(2))])
  expect a.splice(changes, [:values(a.body), :values(b.body)]) fails :clashing_descriptors
}

test "a body can't name a file that the header doesn't declare" {
  sources = [call([string("a")]), call([string("b"), descriptor(0)], 1)]
  (c, b) = (Message.parse(sources[0]), Message.parse(sources[1]))
  expect c.splice([], [:values(c.body), :values(b.body)]) fails :undeclared_descriptor(0)

  spliced = c.splice([:set(:unix_fds, :uint32(1))], [:values(c.body), :values(b.body)])
  expect decode_mail(spliced.bytes)?.body == [string("a"), string("b"), descriptor(0)]
}

test "a second body's descriptors follow the first's, if unix_fds has room for them" {
  sources = ["a", "b"].map(text => call([string(text), descriptor(0)], 1))
  (a, b) = (Message.parse(sources[0]), Message.parse(sources[1]))
  body: List<Part> = [:values(a.body), :renumbered(b.body, 1)]
  expect a.splice([], body) fails :undeclared_descriptor(1)

  // The new count is a new number, or one from another message.
  two = Values.parse("u", [0, 0, 0, 2], order: :big)
  count: Part = each(:uint32(2), :values(two), :renumbered(two, 5))
  spliced = a.splice([:set(:unix_fds, count)], body)
  expect spliced.signature == "shsh"
  expect codec.hex(Message.parse(spliced.bytes).body.bytes())
    == "010000006100000000000000010000006200000001000000"
}

test "parsing, and a splice that keeps its body and its unix_fds, don't check descriptors" {
  source = call([descriptor(5)])
  message = Message.parse(source)
  expect message.splice([:set(:sender, :string(":1.42"))]) succeeds
  expect message.splice([:remove_unknown, :set_serial(2)]) succeeds
  expect message.splice([], [:values(message.body)]) fails :undeclared_descriptor(5)
}

test "a splice can't take away a file that the body it keeps needs" {
  source = call([each(descriptor(1), :variant(descriptor(1)))], 2)
  message = Message.parse(source)
  field: splice.Field = each(:unix_fds, :other(9))
  expect message.splice([:remove(field)]) fails :undeclared_descriptor(1)
  expect message.splice([:set(field, :uint32(1))]) fails :undeclared_descriptor(1)
  expect message.splice([:set(field, :uint32(each(2, 3)))]) succeeds
  expect message.splice([:remove(field)], [:string("no")]) succeeds
}

test "unix_fds can be removed if the body that's kept is an empty array of descriptors" {
  body = [Value.array("h", [])]
  expect Message.parse(call(body, 2)).splice([:remove(:unix_fds)]).bytes == call(body)
}

test "a body that's kept is checked even if unix_fds ends up as it was" {
  sources = [call([descriptor(5)]), call([descriptor(5)], 5)]
  message = Message.parse(sources[each(0, 1)])
  sender = Change.set(:sender, :string(":1.42"))
  expect message.splice([:remove(:unix_fds), sender]) fails :undeclared_descriptor(5)
  expect message.splice([:set(:unix_fds, :uint32(5))]) fails :undeclared_descriptor(5)
  expect message.splice([:set(:unix_fds, :uint32(6))]).bytes == call([descriptor(5)], 6)
}

test "a body that's kept doesn't clash with a new field's descriptor, which needn't be declared" {
  sources = [call([descriptor(0)], 1), call([descriptor(7)])]
  (message, other) = (Message.parse(sources[0]), Message.parse(sources[1]))
  expect message.splice([
    :set(:other(77), :values(other.body)),
    :set(:unix_fds, :uint32(1)),
  ]) succeeds
}

test "an empty array holds no descriptor, and renumbering by 0 says that the numbers are meant" {
  zeros = [u8(0); 8]
  (empty, pair) = (Values.parse("ah", zeros[..4]), Values.parse("hh", zeros))
  [a, b] = pair.items().list() else panic("there are two")
  expect join([:values(empty), :values(a)]) succeeds
  expect join([:values(a), :structure([:values(b)])]) fails :clashing_descriptors
  expect join([:renumbered(a, 0), :structure([:values(b)])]) succeeds
  expect join([:values(a), :structure([:renumbered(b, 0)])]) succeeds
}

test "a new field's descriptors can clash, but needn't be declared" {
  source = call([descriptor(0)], 1)
  message = Message.parse(source)
  body = Part.values(message.body)
  expect message.splice([:set(:other(77), body)], [body]) fails :clashing_descriptors
  expect message.splice([
    :set(:other(77), body),
    :set(:other(78), body),
  ]) fails :clashing_descriptors

  spliced = message.splice([:set(:other(77), :renumbered(message.body, 9))], [body]).bytes
  field = try Message.parse(spliced).field(:other(77))
  expect field.bytes() == [9, 0, 0, 0]
  expect message.splice([], [:values(field)]) fails :undeclared_descriptor(9)
}

test "a descriptor is found in every place that has its own check" {
  one = descriptor(3)
  long = string("x".repeat(64))
  value = each(
    one,
    :variant(one),
    :array("h", [one]),
    :variant(:array("h", [one])),
    :array("v", [:variant(one)]),
    :array("(uh)", List.filled(40, Value.structure([:number('u', 9), one]))),
    :array(`{hs}`, List.filled(40, Value.entry([one, long]))),
    :array(`{sv}`, [:entry([string("k"), :variant(one)])]),
    :array(`{sv}`, [:entry([string("k"), :variant(:array("h", [one]))])]),
  )
  source = call([long, value, long], 3)
  message = Message.parse(source)
  expect message.splice([], [:values(message.body)]) fails :undeclared_descriptor(3)
}

test "each refusal says what was wrong" {
  problems: List<splice.Problem> = [
    :descriptor_too_large,
    :clashing_descriptors,
    :undeclared_descriptor(5),
  ]
  expect problems.map(problem => "{problem}") == [
    "a renumbered file descriptor would be above 4294967295",
    "two parts hold file descriptors, and neither is renumbered",
    "the body's file descriptor 5 isn't below unix_fds",
  ]
}

fn files_and_number(f: u64, n: Value, g: u64) -> List<Value> {
  [:array(`{sv}`, [property("f", descriptor(f)), property("n", n), property("g", descriptor(g))])]
}

fn path_to(name: Str) -> List<Step> { [:at(0), :key(:string(name))] }

test "the values that edits keep are one part, and a descriptor that's removed doesn't count" {
  source = call(files_and_number(0, :number('u', 2), 1), 2)
  message = Message.parse(source)
  without_n = message.body.edited([:remove(path_to("n"))])
  expect message.splice([], [without_n]) succeeds
  expect join([without_n, without_n]) fails :clashing_descriptors

  one_file: List<Change> = [:set(:unix_fds, :uint32(1))]
  expect message.splice(one_file, [without_n]) fails :undeclared_descriptor(1)
  expect message.splice(one_file, [message.body.edited([:remove(path_to("g"))])]) succeeds

  without_any = message.body.edited([:remove(path_to("f")), :remove(path_to("g"))])
  expect join([without_any, without_n]) succeeds
}

test "renumbering the values that edits keep leaves the new parts alone" {
  sources = [call(files_and_number(0, :number('u', 2), 1), 2), call([descriptor(0)], 1)]
  (message, other) = (Message.parse(sources[0]), Message.parse(sources[1]))
  edits: List<Edit> = [:replace(path_to("n") + [:at(0)], :values(other.body))]
  expect message.splice([], [message.body.edited(edits)]) fails :clashing_descriptors

  edited = message.body.edited(edits, renumber_by: 1)
  spliced = message.splice([:set(:unix_fds, :uint32(3))], [edited])
  expect decode_mail(spliced.bytes)?.body == files_and_number(1, descriptor(0), 2)
  expect join([message.body.edited(edits, u32.max_value())]) fails :descriptor_too_large
}

// Some parts, the values that they stand for, and how many `:values` among them hold a descriptor.
type Drawn { parts: List<Part> = [], values: List<Value> = [], holders: Int = 0 }

// Adds the values, or some that are inside them. They may be renumbered, or go in new containers.
fn draw(edit rng: Rng, parsed: Values, values: [Value]) -> Drawn {
  from parsed

  if values.size > 1 and rng.chance(0.6) {
    index = rng.below(values.size)
    return draw(edit rng, parsed.items().list()[index], [values[index]])
  }

  if parsed.inside() is some(inside)
      and plain.contents(values[0]) is some(contents)
      and rng.chance(0.5) {
    return draw(edit rng, inside, contents)
  }

  var drawn = Drawn { parts: [:values(parsed)], values: copy values }
  if rng.chance(0.3) and descriptors(values).all(number => number < 4) {
    offset = u32(rng.below(3))
    drawn = Drawn { parts: [:renumbered(parsed, offset)], values: plain.renumbered(values, offset) }
  } else if not descriptors(values).is_empty() {
    drawn.holders = 1
  }

  if parsed.signature.starts_with(`{`) {
    drawn.parts = [:array(parsed.signature, drawn.parts)]
    drawn.values = [:array(parsed.signature.utf8_lossy(), drawn.values)]
  }

  while not drawn.values.is_empty() and rng.chance(0.3) {
    drawn.parts = [:variant(:structure(drawn.parts))]
    drawn.values = [:variant(:structure(drawn.values))]
  }

  drawn
}

test "parts are refused just when their descriptors clash or aren't declared" (seed: u64) {
  var rng = random.new(seed)
  for _ in 0..8 {
    bodies = List.filled_by(rng.between(1, 3), _ => samples.values_with_descriptors(edit rng))
    signatures = bodies.map(body => signature_of(body))
    order = Order.all[rng.below(2)]
    start = 64 * rng.below(2)  // The quick checks need that many bytes.
    sources = bodies.map(body => encode(body, samples.filler(start), order == :big))
    var all = Drawn {}
    for i, body in bodies {
      drawn = draw(edit rng, Values.parse(signatures[i], sources[i], start, order), body)
      all.parts.extend(drawn.parts)
      all.values.extend(drawn.values)
      all.holders += drawn.holders
    }

    // The header has its own count of files, or none, and that's kept, removed or replaced.
    old_files: u64? = if rng.chance(0.8) { u64(rng.below(7)) } else { none }
    new_files = u32(rng.below(7))
    (changes, files): (List<Change>, u64) = match rng.below(5) {
      0 => ([:remove(:unix_fds)], 0)
      1 | 2 => ([:set(:unix_fds, :uint32(new_files))], new_files)
      else => ([], old_files else 0)
    }

    source = call([], old_files)
    message = Message.parse(source)
    if all.holders > 1 {
      expect join(all.parts) fails :clashing_descriptors
      expect message.splice(changes, all.parts) fails :clashing_descriptors
      continue
    }

    expect join(all.parts).bytes == encode(all.values)
    if descriptors(all.values).max() is some(largest) and largest >= files {
      expect message.splice(changes, all.parts) fails :undeclared_descriptor(n) and n == largest
    } else {
      expect decode_mail(message.splice(changes, all.parts).bytes)?.body == all.values
    }
  }
}

test "a body that's kept is refused just when a change to unix_fds leaves it a file short" (
  seed: u64,
) {
  var rng = random.new(seed), mail = samples.mail(edit rng)
  mail.body = samples.values_with_descriptors(edit rng)
  mail.fields.retain(field => field.0 is not 8 | 9)
  mail.fields.push(signature_field(mail.body))
  if rng.chance(0.8) { mail.fields.push((9, :number('u', u64(rng.below(6))))) }
  source = encode_mail(mail)
  for files in [u32(0), 1, 2, 3, 4, u32.max_value()] {
    var expected = copy mail, change = Change.remove(:unix_fds)
    expected.fields.retain(field => field.0 != 9)
    if files > 0 or rng.chance(0.5) {
      change = :set(:unix_fds, :uint32(files))
      expected.fields.push((9, :number('u', files)))
    }

    if descriptors(mail.body).max() is some(largest) and largest >= files {
      expect Message.parse(source).splice([change]) fails :undeclared_descriptor(n) and n == largest
    } else {
      expect Message.parse(source).splice([change]).bytes == encode_mail(expected)
    }
  }
}
