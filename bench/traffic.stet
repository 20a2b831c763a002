// Makes a busy broker's traffic. It has an encoder of its own, so the stream doesn't depend on the
// package that's being timed.

import random { Rng }

// Messages, one after another.
pub data Stream { bytes: List<u8>, ends: List<Size> }

pub fn Stream.message(self, index: Size) -> [u8] {
  @bytes[if index == 0 { 0 } else { @ends[index - 1] }..@ends[index]]
}

// One message in a thousand is large, and one in twenty is big-endian.
pub fn stream(seed: Int, count: Size) -> Stream {
  var rng = random.new(seed), made = Stream { bytes: [], ends: [] }
  for _ in 0..count {
    large_size = if rng.below(1000) == 0 { 10_000.0 * F64(100).pow(rng.float()) } else { 0.0 }
    made.bytes.extend(message(edit rng, large_size.to_int_clamped(0, 1_000_000)))
    made.ends.push(made.bytes.size)
  }

  made
}

// A call, a reply or a signal. Its body is an array of about `large_size` bytes, unless that's 0.
pub fn message(edit rng: Rng, large_size: Int) -> List<u8> {
  loop {
    var out = Encoder { rng: random.new(rng.next()), is_big: rng.below(20) == 0 }
    out.message(large_size)
    if large_size > 0 or 100 <= out.bytes.size <= 2000 { return out.bytes }
  }
}

const words: List<Text> = [
  "Id", "Name", "State", "Device", "Address", "Manager", "Active", "Connection", "Power", "Level",
  "Session", "Unit", "Get", "Set", "Changed", "Properties", "Wireless", "Time", "Mode", "Strength",
]

const prose: List<Text> = [
  "on", "the", "idle", "eth0", "ready", "failed", "running", "kitchen", "battery", "connected",
  "/usr/lib", "10.0.0.17", "multi-user.target", "a3f9c2e1-77b0", "is", "to", "low", "Wi-Fi",
]

// Each is as common as it is here.
const property_types: List<Text> = [
  "s",
  "s",
  "s",
  "s",
  "s",
  "s",
  "u",
  "u",
  "u",
  "b",
  "b",
  "b",
  "i",
  "t",
  "x",
  "d",
  "y",
  "q",
  "o",
  "as",
  "as",
  "ay",
  "(ii)",
  `a{sv}`,
]

const large_types: List<Text> = [`a{oa{sa{sv}}}`, "as", "a(sout)", "ay"]

// The codes of the header fields, in the orders that different clients write them.
const call_fields: List<Text> = ["16238", "13268", "12683", "1638", "162389", "162378"]
const reply_fields: List<Text> = ["6587", "5678", "64587", "56789"]
const signal_fields: List<Text> = ["1238", "1283", "12368", "12378"]

type Encoder { rng: Rng, is_big: Bool, bytes: List<u8> = [] }

fn Encoder.pick(edit self, choices: [Text]) -> Str {
  from choices

  choices[@rng.below(choices.size)]
}

fn Encoder.message(edit self, large_size: Int) {
  signature = if large_size > 0 { copy @pick(large_types) } else { @small_signature() }
  (kind, fields) = match @rng.below(3) {
    0 => (u8(1), @pick(call_fields))
    1 => (u8(2), @pick(reply_fields))
    else => (u8(4), @pick(signal_fields))
  }

  @bytes.extend([if @is_big { 'B' } else { 'l' }, if fields.has('4') { 3 } else { kind }, 0, 1])
  for number in [0, @rng.between(1, 1 << 24), 0] { @number(4, u64(number)) }
  for digit in fields.bytes { @field(digit - '0', signature) }
  @store(12, @bytes.size - 16)
  @pad(8)

  body_at = @bytes.size
  if large_size > 0 { @array(signature[1..], 0, large_size, 0) } else { @values(signature, 0) }

  @store(4, @bytes.size - body_at)
}

fn Encoder.small_signature(edit self) -> Text {
  if @rng.chance(0.5) { return @pick([`a{sv}`, `a{sv}`, `sa{sv}`, `sa{sv}as`]) }
  var signature = ""
  for _ in 0..@rng.between(1, 5) {
    signature.add(@pick(["s", "s", "s", "s", "s", "u", "u", "i", "b", "t", "d", "o"]))
  }

  signature
}

fn Encoder.field(edit self, code: u8, signature: Str) {
  @pad(8)
  @bytes.extend([code, 1, "osssussgu"[code - 1], 0])
  match code {
    1 => @string(@path())
    2 | 4 => @string("org.freedesktop.{@name(1, 2)}")
    3 => @string(@name(1, 3))
    6 if @rng.chance(0.5) => @string("org.freedesktop.{@name(1, 2)}")
    6 | 7 => @string(":1.{@rng.below(2000)}")
    8 => @signature(signature)
    else => @number(4, u64(@rng.between(1, 1 << 24)))
  }
}

fn Encoder.name(edit self, fewest: Int, most: Int) -> Text {
  var name = ""
  for _ in 0..@rng.between(fewest, most) { name.add(@pick(words)) }
  name
}

fn Encoder.path(edit self) -> Text {
  var path = "/org/freedesktop"
  for _ in 0..@rng.between(1, 3) { path.add("/{@name(1, 2)}") }
  if @rng.chance(0.5) { path.add("/{@rng.below(500)}") }
  path
}

// Most are a few words. Some are long, and some aren't ASCII.
fn Encoder.text(edit self) -> Text {
  var text = ""
  for i in 0..if @rng.below(16) == 0 { @rng.between(6, 40) } else { @rng.below(6) } {
    text.add(if i > 0 { " {@pick(prose)}" } else { "{@pick(prose)}" })
  }

  if @rng.below(40) == 0 { text.add(" Büro 東京") }
  text
}

// Writes a random value of each type. They're inside this many variants.
// allow(may-not-terminate): a variant that's inside two others holds no container.
fn Encoder.values(edit self, signature: Str, variants: Int) {
  var at: Size = 0
  while at < signature.size {
    code = signature[at]
    end = if code == 'a' { type_end(signature, at) } else { at + 1 }
    match code {
      's' => @string(if at > 0 and signature[at - 1] == '{' { @name(1, 3) } else { @text() })
      'o' => @string(@path())
      'b' => @number(4, u64(@rng.below(2)))
      '(' | '{' => @pad(8)
      ')' | '}' => {}
      'v' => {
        inner = @pick(if variants < 2 { property_types } else { property_types[..12] })
        @signature(inner)
        @values(inner, variants + 1)
      }
      'a' => {
        element = signature[at + 1..end]
        count = match element {
          `{sv}` if variants == 0 => @rng.between(1, 20)
          "y" => @rng.below(33)
          "s" => @rng.below(5)
          else => @rng.between(1, 3)
        }

        @array(element, count, 0, variants)
      }
      else => @number(alignment(code), @rng.next() >> @rng.below(64))
    }

    at = end
  }
}

// Writes at least `count` elements, and at least `size` bytes of them.
fn Encoder.array(edit self, element: Str, count: Int, size: Int, variants: Int) {
  @number(4, 0)
  length_at = @bytes.size - 4
  @pad(alignment(element[0]))
  start = @bytes.size
  for _ in 0..count { @values(element, variants) }
  while @bytes.size - start < size { @values(element, variants) }
  @store(length_at, @bytes.size - start)
}

fn Encoder.pad(edit self, step: Int) { @bytes.grow_to(@bytes.size.round_up(step), 0) }

fn Encoder.number(edit self, width: Int, number: u64) {
  @pad(width)
  @bytes.extend(if @is_big { number.be_bytes()[8 - width..] } else { number.le_bytes()[..width] })
}

fn Encoder.store(edit self, at: Size, length: Int) {
  if @is_big { @bytes.store_be32(at, u32(length)) } else { @bytes.store_le32(at, u32(length)) }
}

fn Encoder.string(edit self, text: Str) {
  @number(4, u64(text.size))
  @bytes.extend(text)
  @bytes.push(0)
}

fn Encoder.signature(edit self, signature: Str) {
  @bytes.push(u8(signature.size))
  @bytes.extend(signature)
  @bytes.push(0)
}

table alignment(code: u8) -> Int {
  'y' or 'v'                      => 1
  'q'                             => 2
  'x' or 't' or 'd' or '(' or '{' => 8
  else                            => 4
}

fn type_end(signature: Str, start: Size) -> Size {
  var open = 0, at = start
  while signature[at] == 'a' { at += 1 }
  loop {
    open += Int(signature[at] is '(' | '{') - Int(signature[at] is ')' | '}')
    at += 1
    if open == 0 { return at }
  }
}
