import random
import splice { Change, Message, Part, Values }
import ./helpers { in_new_variants, member, path }
import ./plain { Mail, Value, encode, encode_mail, signature_field, signature_of }
import ./samples

// The part for some values. If they hold descriptors, those are meant as they are.
fn part_for(parsed: Values, values: [Value]) -> Part {
  from parsed

  if plain.descriptors(values).is_empty() { :values(parsed) } else { :renumbered(parsed, 0) }
}

// Makes the fields declare just as many files as the body needs, if it needs any.
fn declare_files(edit fields: List<(u8, Value)>, body: [Value]) {
  largest = plain.descriptors(body).max() else return
  fields.retain(field => field.0 != 9)
  fields.push((9, :number('u', largest + 1)))
}

test "changed fields and joined bodies give a freshly encoded message" (seed: u64) {
  var rng = random.new(seed)
  mail = samples.mail(edit rng)
  source = encode_mail(mail)

  var new_fields = List<(u8, Value)>(), removed = List<u8>()
  for code in samples.field_codes {
    match rng.below(5) {
      0 => new_fields.push((code, samples.field_value(edit rng, code)))
      1 if not samples.needed_codes(mail.kind).has(code) => removed.push(code)
      else => {}
    }
  }

  others = List.filled_by(rng.below(4), _ => samples.mail(edit rng))
  declare_files(edit new_fields, others.flat_map(other => other.body))
  removed.retain(code => not new_fields.any(field => field.0 == code))

  new_values = new_fields.map(field => encode([:variant(field.1)]))
  var changes = removed.map(code => Change.remove(:other(code)))
  for i, field in new_fields {
    parsed = try Values.parse("v", new_values[i]).inside()
    changes.push(:set(:other(field.0), part_for(parsed, [field.1])))
  }

  var expected = copy mail
  for _ in 0..rng.below(3) {
    changes.insert(rng.between(0, changes.size), :remove_unknown)
    expected.fields.retain(field => field.0 < 10)
  }

  expected.fields.retain(field => not removed.has(field.0))
  expected.fields.retain(field => not new_fields.any(new => new.0 == field.0))
  expected.fields.extend(new_fields)
  new_files = new_fields.first_where(field => field.0 == 9)
  files = if new_files is some((_, :number(_, count))) { count } else { 0 }
  changes_files = new_files is not none or removed.has(9)
  if changes_files and plain.descriptors(mail.body).max() is some(largest) and largest >= files {
    expect Message.parse(source).splice(changes) fails :undeclared_descriptor(n) and n == largest
  } else {
    expect Message.parse(source).splice(changes).bytes == encode_mail(expected)
  }

  sources = others.map(other => encode_mail(other))
  body = List.filled_by(others.size, i => part_for(Message.parse(sources[i]).body, others[i].body))
  expected.body = others.flat_map(other => other.body)
  if signature_of(expected.body) != signature_of(mail.body) {
    expected.fields.retain(field => field.0 != 8)
    if not expected.body.is_empty() { expected.fields.push(signature_field(expected.body)) }
  }

  spliced = Message.parse(source).splice(changes, body, buffer: rng.bytes(rng.below(9)))
  expect spliced.bytes == encode_mail(expected)
  expect spliced.signature == signature_of(expected.body).bytes
  expect Message.parse(spliced.bytes) succeeds
}

// Its fields take 11, 13, 10 and 8 bytes, without their padding.
fn with_forged_sender() -> List<u8> {
  body: List<Value> = [plain.string("x".repeat(1000)), :number('t', 1)]
  fields: List<(u8, Value)> = [path, (7, plain.string(":9.9")), member, signature_field(body)]
  encode_mail(Mail { fields, body })
}

test "adding a field handles that field, its padding and one length" {
  source = with_forged_sender()
  spliced = Message.parse(source).splice([:set(:destination, :string(":1.42"))])
  expect spliced.handled_bytes == 14 + 2 + 4 and spliced.stretches == 2
}

test "a forged sender is replaced, and the fields around it are copied" {
  source = with_forged_sender()
  spliced = Message.parse(source).splice([:set(:sender, :string(":1.42"))])
  expect Message.parse(spliced.bytes).field(:sender)?.text() == ":1.42"
  expect not spliced.bytes.contains(":9.9")
  expect spliced.handled_bytes == 5 + 14 + 2 + 4 and spliced.stretches == 3
}

test "a splice that changes nothing gives the same message" (seed: u64) {
  var rng = random.new(seed)
  var mail = samples.mail(edit rng)
  declare_files(edit mail.fields, mail.body)
  source = encode_mail(mail)
  message = Message.parse(source)
  for spliced in [message.splice([]), message.splice([], [:values(message.body)])] {
    expect spliced.bytes == source and spliced.handled_bytes < 8 and spliced.stretches <= 2
  }
}

test "changes that would spoil the header are refused" {
  source = with_forged_sender()
  changes: List<Change> = each(
    [:set(:sender, :uint32(1))],
    [:set(:path, :string("/a"))],
    [:set(:other(0), :byte(1))],
    [:set(:signature, :signature("st"))],
    [:remove(:other(8))],
    [:set(:sender, :string("a.a")), :set(:other(7), :string("b.b"))],
  )
  expect Message.parse(source).splice(changes) fails :bad_field(_)
}

test "a new field can't be too deep to read" {
  source = with_forged_sender()
  part = in_new_variants(:byte(1), 61)
  expect Message.parse(Message.parse(source).splice([:set(:other(10), part)]).bytes) succeeds
  expect Message.parse(source).splice([:set(:other(10), :variant(part))]) fails :too_deep
}

test "a broker can drop every unknown field that a client sent, and set its own" {
  sender: (u8, Value) = (7, plain.string(":1.42"))
  fields: List<(u8, Value)> = [
    path,
    (77, plain.string("root")),
    member,
    (10, :number('u', 1)),
    (77, plain.string("again")),
  ]
  source = encode_mail(Mail { fields })
  message = Message.parse(source)
  stamp = Change.set(:sender, :string(":1.42"))
  expect message.splice([:set(:other(77), :string("x")), :remove_unknown, stamp]).bytes
    == encode_mail(Mail { fields: [path, member, (77, plain.string("x")), sender] })
  expect message.splice([stamp]).bytes == encode_mail(Mail { fields: fields + [sender] })
}

test "no unknown field survives :remove_unknown, and every known one does" {
  code = u8(each(10..256))
  known: List<(u8, Value)> = [path, member, (9, :number('u', 0))]
  for at in 0..=known.size {
    var fields = copy known
    fields.insert(at, (code, :number('y', 1)))
    source = encode_mail(Mail { fields })
    expect Message.parse(source).splice([:remove_unknown]).bytes
      == encode_mail(Mail { fields: known })
  }
}
