// Makes random values of every type.

import codec
import random { Rng }
import ./plain { Mail, Value, signature_of }
import ./plain_decoder { faulty_fields }

// The first value with an alignment of 8 puts a move back in step, and the rest is just copied. So
// most samples are made without such values, or with few of them.
const palettes: List<Text> = ["yg", "yqn", "yqsbo", "ynugsbiyqoht", "ynqiuxtdbsog"]

const strings: List<Text> = [
  "",
  "a",
  "ab",
  "abc",
  "héllo",
  "seven b",
  "eight by",
  "a string of 20 bytes",
]

const paths: List<Text> = ["/", "/a", "/org/example_1/Thing"]
const signatures: List<Text> = ["", "i", "as", `a{sv}`]

// Stands for the start of a message. It isn't zero, so it can't be mistaken for padding.
pub fn filler(size: Size) -> List<u8> { List.filled(size, u8(0xee)) }

// The bytes in hexadecimal, four to a word.
pub fn words(bytes: [u8]) -> Text { bytes.chunks(4).map(word => codec.hex(word)).join(" ") }

// Returns up to four values, which are nested up to four levels deep.
pub fn values(edit rng: Rng) -> List<Value> {
  values_of(edit rng, palettes[rng.below(palettes.size)])
}

// The same, with many file descriptors.
pub fn values_with_descriptors(edit rng: Rng) -> List<Value> {
  values_of(edit rng, ["yhh", "yqsghh", "yqusothh"][rng.below(3)])
}

fn values_of(edit rng: Rng, palette: Str) -> List<Value> {
  List.filled_by(rng.below(5), _ => fill(edit rng, shape(edit rng, palette, 4), palette, 4))
}

// Returns a value that a header field with this code may have.
pub fn field_value(edit rng: Rng, code: u8) -> Value {
  palette = palettes[rng.below(palettes.size)]
  like: Value = match code {
    1 => :text('o', [])
    2 | 3 | 4 | 6 | 7 => return plain.string(name(edit rng, code))
    5 => return :number('u', u64(rng.between(1, u32.max_value())))
    9 => :number('u', 0)
    else => shape(edit rng, palette, 2)
  }

  fill(edit rng, like, palette, 2)
}

// Returns a name for the field with this code. A few are too long for the quick checks.
pub fn name(edit rng: Rng, code: u8) -> Text {
  has_colon = code >= 6 and rng.chance(0.5)
  words: List<Text> = [
    "a",
    "Zz",
    "_09",
    "A_longer_element",
    if code >= 6 { "-b-" } else { "b" },
    if has_colon { "42" } else { "x42" },
  ]
  count = if rng.chance(0.2) { rng.between(2, 14) } else { 2 }
  elements = List.filled_by(count, _ => words[rng.below(words.size)])
  "{if has_colon { ":" } else { "" }}{elements.join(if code == 3 { "" } else { "." })}"
}

// The header fields that samples have, apart from the signature.
pub const field_codes: List<u8> = [1, 2, 3, 4, 5, 6, 7, 9, 10, 255]

pub fn needed_codes(kind: u8) -> List<u8> { faulty_fields(Mail { kind, fields: [] }) }

pub fn mail(edit rng: Rng) -> Mail {
  body = values(edit rng)
  kind = u8(rng.between(1, if rng.chance(0.5) { 4 } else { 255 }))
  var fields = List<(u8, Value)>()
  for code in field_codes + [255] {
    if rng.chance(0.4) or needed_codes(kind).has(code) {
      fields.push((code, field_value(edit rng, code)))
    }
  }

  if not body.is_empty() or rng.chance(0.5) { fields.push(plain.signature_field(body)) }
  rng.shuffle(edit fields)
  Mail {
    is_big: rng.chance(0.5),
    kind,
    flags: u8.wrap(rng.next()),
    serial: u32.wrap(rng.next()) | 1,
    fields,
    body,
  }
}

// Changes a byte or two, most often to something that could still be a length or a type code.
pub fn damage(edit rng: Rng, bytes: [u8]) -> List<u8> {
  var damaged = copy bytes
  if damaged.is_empty() { return damaged }
  for _ in 0..rng.between(1, 2) {
    edit byte = damaged[rng.below(damaged.size)]
    codes = `ybnqiuxtdhsogav(){}/`
    byte = match rng.below(5) {
      0 => 0
      1 => codes[rng.below(codes.size)]
      2 => byte +% u8.wrap(rng.between(-8, 8))
      3 => byte ^ (1 << rng.below(8))
      else => u8.wrap(rng.next())
    }
  }

  damaged
}

fn basic_shape(edit rng: Rng, palette: Str) -> Value {
  code = palette[rng.below(palette.size)]
  if "sog".has(code) { :text(code, []) } else { :number(code, 0) }
}

// Returns a value that stands for a type. Each array in it has one element.
fn shape(edit rng: Rng, palette: Str, levels: Int) -> Value {
  if levels <= 0 { return basic_shape(edit rng, palette) }
  match rng.below(if palette.size > 3 { 12 } else { 10 }) {
    0..=2 => array_of(shape(edit rng, palette, levels - 1))
    3..=5 => :variant(:number('y', 0))
    10 => :structure(List.filled_by(rng.between(1, 3), _ => shape(edit rng, palette, levels - 1)))
    11 => array_of(:entry([basic_shape(edit rng, palette), shape(edit rng, palette, levels - 1)]))
    else => basic_shape(edit rng, palette)
  }
}

fn array_of(element: Value) -> Value { :array(signature_of([element]), [element]) }

// Returns a random value of the type that `like` stands for.
fn fill(edit rng: Rng, like: Value, palette: Str, levels: Int) -> Value {
  match like {
    :number('b', _) => :number('b', u64(rng.below(2)))
    :number('h', _) if rng.chance(0.9) => :number('h', u64(rng.below(4)))
    :number(code, _) => :number(code, rng.next() >> (64 - 8 * plain.alignment(code)))
    :text(code, _) => {
      choices = if code == 's' { strings } else if code == 'o' { paths } else { signatures }
      :text(code, copy choices[rng.below(choices.size)].bytes)
    }
    :array(element, items) => {
      :array(
        element,
        List.filled_by(rng.below(4), _ => fill(edit rng, items[0], palette, levels - 1)),
      )
    }
    :structure(members) => :structure(members.map(m => fill(edit rng, m, palette, levels - 1)))
    :entry(members) => :entry(members.map(m => fill(edit rng, m, palette, levels - 1)))
    :variant(_) => {
      :variant(fill(edit rng, shape(edit rng, palette, levels - 1), palette, levels - 1))
    }
  }
}

test "the samples have every type code" {
  var rng = random.new(1), seen = ""
  for _ in 0..300 { seen.add(signature_of(values(edit rng))) }
  expect `ybnqiuxtdhsogav(){}`.bytes.all(code => seen.has(code))
}
