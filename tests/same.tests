// Compares the package with its untuned version in reference/, down to each count and to the offset
// in each problem.

import random { Rng }
import splice { Change, Message, Order, Part, Values, join }
import ../bench/traffic
import ./plain { encode, encode_mail, signature_of }
import ./reference/message as slow_message
import ./reference/parts as slow_parts
import ./reference/values as slow_values
import ./samples { damage, filler }

// The same thing, as each version has it.
type ValuesPair { fast: Values, slow: slow_values.Values }
type PartPair { fast: Part, slow: slow_parts.Part }

// What a splice gives: its bytes, its signature and its two counts, or else a problem's text.
type Outcome = made(List<u8>, List<u8>, Size, Size) | refused(Text)

fn fast_outcome(attempt: fn() -> splice.Spliced fails splice.Problem) -> Outcome {
  made = attempt() catch problem { return :refused("{problem}") }
  :made(made.bytes, made.signature, made.handled_bytes, made.stretches)
}

fn slow_outcome<E: Shown>(attempt: fn() -> slow_parts.Spliced fails E) -> Outcome {
  made = attempt() catch problem { return :refused("{problem}") }
  :made(made.bytes, made.signature, made.handled_bytes, made.stretches)
}

fn compare_joins(edit rng: Rng, parts: [PartPair]) {
  before = filler(rng.below(8))
  is_big = rng.chance(0.5)
  (fast, slow) = (parts.map(part => part.fast), parts.map(part => part.slow))
  expect fast_outcome(() => join(fast, before, if is_big { :big } else { :little }))
    == slow_outcome(() => slow_parts.join(slow, before, if is_big { :big } else { :little }))
}

// Returns the values by themselves or in new containers, which may not suit them.
fn wrap(edit rng: Rng, values: ValuesPair) -> PartPair {
  from values

  var part = PartPair { fast: :values(values.fast), slow: :values(values.slow) }
  if rng.chance(0.4) {
    offset = [0, 1, u32.max_value()][rng.below(3)]
    part = PartPair {
      fast: :renumbered(values.fast, offset),
      slow: :renumbered(values.slow, offset),
    }
  }

  for _ in 0..if rng.below(20) == 0 { rng.between(58, 64) } else { 0 } {
    part = PartPair { fast: :variant(part.fast), slow: :variant(part.slow) }
  }

  element = values.fast.signature
  match rng.below(8) {
    0 => PartPair { fast: :variant(part.fast), slow: :variant(part.slow) }
    1 => PartPair { fast: :structure([part.fast]), slow: :structure([part.slow]) }
    2 => PartPair { fast: :array(element, [part.fast]), slow: :array(element, [part.slow]) }
    3 => PartPair { fast: :array("s", [part.fast]), slow: :array("s", [part.slow]) }
    else => part
  }
}

// Compares the values, and some of those inside them at every depth.
fn compare_values(edit rng: Rng, values: ValuesPair) {
  (fast, slow) = (values.fast, values.slow)
  expect fast.signature == slow.signature and fast.order.name == slow.order.name
  expect fast.start() == slow.start() and fast.bytes() == slow.bytes()
  expect fast.largest_alignment() == slow.largest_alignment()
  expect fast.text() == slow.text() and fast.uint32() == slow.uint32()
  compare_joins(edit rng, [PartPair { fast: :values(fast), slow: :values(slow) }])
  compare_joins(edit rng, List.filled_by(rng.between(1, 2), _ => wrap(edit rng, values)))

  (fast_items, slow_items) = (fast.items().list(), slow.items().list())
  expect fast_items.map(item => item.start()) == slow_items.map(item => item.start())
  expect (fast.inside() is none) == (slow.inside() is none)
  if fast.inside() is some(fast_inside) and slow.inside() is some(slow_inside) {
    compare_values(edit rng, ValuesPair { fast: fast_inside, slow: slow_inside })
  } else if fast_items.size > 1 {
    for i in rng.sample(List.filled_by(fast_items.size, i => i), 3) {
      compare_values(edit rng, ValuesPair { fast: fast_items[i], slow: slow_items[i] })
    }
  }
}

// Returns a value for a header field, which is most often of the right type.
fn field_part(edit rng: Rng, code: u8) -> PartPair {
  from code

  text = "/org/example/A_rather_long_path/that/goes/on/and/on/for/a/good/while"[..rng.below(69)]
  match if rng.chance(0.1) { u8(rng.below(12)) } else { code } {
    0 => PartPair { fast: :string("a\0é"), slow: :string("a\0é") }
    1 => PartPair { fast: :object_path(text), slow: :object_path(text) }
    5 | 9 => PartPair { fast: :uint32(77), slow: :uint32(77) }
    8 => PartPair { fast: :signature("as"), slow: :signature("as") }
    10 => PartPair { fast: :byte(1), slow: :byte(1) }
    2 | 3 | 4 | 6 | 7 if rng.chance(0.9) => {
      name = "org.example.A_rather_long_name.that.goes.on.and.on.for.a.good.while"
      part = if code == 3 {
        name[12..rng.between(12, 31)]
      } else {
        name[..rng.between(3, name.size)]
      }

      PartPair { fast: :string(part), slow: :string(part) }
    }
    else => PartPair { fast: :string(text), slow: :string(text) }
  }
}

// Returns a change to the kind, the flags or the serial, which may set it to 0 or to what it was.
fn number_change(edit rng: Rng, message: Message) -> (Change, slow_message.Change) {
  from message

  kind = [0, 1, 2, 3, 4, 200, message.kind()][rng.below(7)]
  flags = [0, 0x81, message.flags()][rng.below(3)]
  serial = [0, 0x102_0304, message.serial(), message.serial() ^ 0x100][rng.below(4)]
  match rng.below(3) {
    0 => (:set_kind(kind), :set_kind(kind))
    1 => (:set_flags(flags), :set_flags(flags))
    else => (:set_serial(serial), :set_serial(serial))
  }
}

fn compare_splices(edit rng: Rng, fast: Message, slow: slow_message.Message) {
  var fast_changes = List<Change>(), slow_changes = List<slow_message.Change>()
  for _ in 0..rng.below(4) {
    code = if rng.chance(0.3) { 7 } else if rng.chance(0.1) { 255 } else { u8(rng.below(12)) }
    part = field_part(edit rng, code)
    is_set = rng.chance(0.7)
    fast_changes.push(if is_set { :set(:other(code), part.fast) } else { :remove(:other(code)) })
    slow_changes.push(if is_set { :set(:other(code), part.slow) } else { :remove(:other(code)) })
  }

  if rng.chance(0.2) {
    at = rng.between(0, fast_changes.size)
    fast_changes.insert(at, :remove_unknown)
    slow_changes.insert(at, :remove_unknown)
  }

  expect fast_outcome(() => fast.splice(fast_changes, buffer: rng.bytes(rng.below(40))))
    == slow_outcome(() => slow.splice(slow_changes))

  var body = List<PartPair>()
  for _ in 0..rng.below(4) {
    values = ValuesPair { fast: fast.body, slow: slow.body }
    body.push(if rng.chance(0.3) { field_part(edit rng, 7) } else { wrap(edit rng, values) })
  }

  expect fast_outcome(() => fast.splice(fast_changes, body.map(part => part.fast)))
    == slow_outcome(() => slow.splice(slow_changes, body.map(part => part.slow)))

  for _ in 0..rng.between(1, 3) {
    at = rng.between(0, fast_changes.size)
    (fast_change, slow_change) = number_change(edit rng, fast)
    fast_changes.insert(at, fast_change)
    slow_changes.insert(at, slow_change)
  }

  expect fast_outcome(() => fast.splice(fast_changes))
    == slow_outcome(() => slow.splice(slow_changes))
  expect fast_outcome(() => fast.splice(fast_changes, body.map(part => part.fast)))
    == slow_outcome(() => slow.splice(slow_changes, body.map(part => part.slow)))
}

fn compare_messages(edit rng: Rng, bytes: [u8]) {
  slow = slow_message.Message.parse(bytes) catch expected {
    _ = Message.parse(bytes) catch problem { return expect_same("{problem}", "{expected}") }
    panic("a malformed message was accepted: {expected}")
  }

  fast = Message.parse(bytes)
  compare_values(edit rng, ValuesPair { fast: fast.body, slow: slow.body })
  for code in samples.field_codes + [0, 8] {
    (fast_field, slow_field) = (fast.field(:other(code)), slow.field(:other(code)))
    expect (fast_field is none) == (slow_field is none)
    if fast_field is some(fast_value) and slow_field is some(slow_value) {
      compare_values(edit rng, ValuesPair { fast: fast_value, slow: slow_value })
    }
  }

  for _ in 0..3 { compare_splices(edit rng, fast, slow) }
}

fn expect_same(found: Str, expected: Str) { expect found == expected }

fn compare_bare(edit rng: Rng, signature: [u8], bytes: [u8], start: Size, is_big: Bool) {
  order: Order = if is_big { :big } else { :little }
  slow = slow_values.Values.parse(
    signature,
    bytes,
    start,
    if is_big { :big } else { :little },
  ) catch expected {
    _ = Values.parse(signature, bytes, start, order) catch problem {
      return expect_same("{problem}", "{expected}")
    }

    panic("malformed values were accepted: {expected}")
  }

  compare_values(edit rng, ValuesPair { fast: Values.parse(signature, bytes, start, order), slow })
}

test "values of every type, whole or damaged" (seed: u64, is_big: Bool) {
  var rng = random.new(seed)
  values = if rng.chance(0.2) {
    samples.values_with_descriptors(edit rng)
  } else {
    samples.values(edit rng)
  }

  signature = signature_of(values)

  // The fast code reads 64 bytes at a time, if there are that many.
  start = rng.below(8) + 64 * rng.below(2)
  bytes = encode(values, filler(start), is_big)
  compare_bare(edit rng, signature, bytes, start, is_big)
  for _ in 0..4 {
    compare_bare(edit rng, signature, damage(edit rng, bytes), start, is_big)
    compare_bare(edit rng, damage(edit rng, signature), bytes, start, is_big)
    compare_bare(edit rng, signature, bytes[..rng.between(0, bytes.size)], start, is_big)
  }
}

test "messages with fields of every kind, whole or damaged" (seed: u64) {
  var rng = random.new(seed)
  bytes = encode_mail(samples.mail(edit rng))
  compare_messages(edit rng, bytes)
  for _ in 0..6 { compare_messages(edit rng, damage(edit rng, bytes)) }
}

test "a broker's traffic, whole or damaged" (seed: u64) {
  var rng = random.new(seed)
  bytes = traffic.message(edit rng, 0)
  compare_messages(edit rng, bytes)
  for _ in 0..6 { compare_messages(edit rng, damage(edit rng, bytes)) }
}

test "a broker's large messages" {
  var rng = random.new(each(0..12))
  compare_messages(edit rng, traffic.message(edit rng, 20_000))
}

// Returns the problem's text, or else the body's largest alignment.
fn fast_verdict(bytes: [u8]) -> Text {
  "{Message.parse(bytes).body.largest_alignment()}" catch problem { "{problem}" }
}

fn slow_verdict(bytes: [u8]) -> Text {
  "{slow_message.Message.parse(bytes).body.largest_alignment()}" catch problem { "{problem}" }
}

test "every byte of a broker's message is checked" {
  set_time_limit(120s)
  var rng = random.new(each(0..24))
  var bytes = traffic.message(edit rng, 0)
  for at in 0..bytes.size {
    original = bytes[at]
    for byte in [0, 0x80, '/', original +% 1, original -% 1, original ^ 8] {
      bytes[at] = byte
      expect fast_verdict(bytes) == slow_verdict(bytes)
    }

    bytes[at] = original
  }
}

// Returns a number, a boolean, a string or a path.
fn flat_member(edit rng: Rng, code: u8) -> plain.Value {
  match code {
    's' => plain.string("é".repeat(rng.below(2)) + "x".repeat(rng.below(70)))
    'o' => :text('o', concat(["/", "x".repeat(rng.below(70))]))
    'b' => :number('b', u64(rng.below(2)))
    else => :number(code, rng.next() >> (64 - 8 * plain.alignment(code)))
  }
}

test "long arrays of flat structs and entries, whole or damaged" (seed: u64, is_big: Bool) {
  var rng = random.new(seed)
  palette = if rng.chance(0.6) { "yqbuit" } else { "yqbutso" }
  is_entry = rng.chance(0.2)
  count = if is_entry {
    2
  } else {
    rng.between(1, if rng.chance(0.2) { 16 } else { 4 })
  }

  codes = List.filled_by(count, _ => palette[rng.below(palette.size)])
  rows = List.filled_by(rng.between(8, 24), _ => {
    members = codes.map(code => flat_member(edit rng, code))
    if is_entry { plain.Value.entry(members) } else { plain.Value.structure(members) }
  })

  values = [plain.Value.array(signature_of(rows[..1]), rows)]
  signature = signature_of(values)
  start = rng.below(8)
  bytes = encode(values, filler(start), is_big)
  compare_bare(edit rng, signature, bytes, start, is_big)
  for _ in 0..8 {
    compare_bare(edit rng, signature, damage(edit rng, bytes), start, is_big)
  }

  // The array's length now ends it in the middle of a row, or in the padding before one.
  length_at = start.round_up(4)
  first = (length_at + 4).round_up(8)
  for cut in 1..=16 {
    var short = copy bytes[..bytes.size - cut]
    length = u32(short.size - first)
    if is_big { short.store_be32(length_at, length) } else { short.store_le32(length_at, length) }
    compare_bare(edit rng, signature, short, start, is_big)
  }
}
