// A slow and obvious D-Bus encoder, written from the format's description. The package is tested
// against it, so it must never call any of the package's code.

pub type Value =
  | number(u8, u64)           // The type code, and the number's bits.
  | text(u8, List<u8>)        // A string, an object path or a signature.
  | array(Text, List<Value>)  // The element type, and the elements.
  | structure(List<Value>)
  | entry(List<Value>)
  | variant(Value)

pub fn string(text: Str) -> Value { :text('s', copy text.bytes) }

pub fn contents(value: Value) -> List<Value>? {
  match value {
    :number(_, _) | :text(_, _) => none
    :array(_, items) | :structure(items) | :entry(items) => items
    :variant(inner) => [inner]
  }
}

pub fn signature_of(values: [Value]) -> Text {
  values
    .map(value => match value {
      :number(code, _) | :text(code, _) => "{Char(code)}"
      :array(element, _) => "a{element}"
      :structure(members) => "({signature_of(members)})"
      :entry(members) => "\{{signature_of(members)}}"
      :variant(_) => "v"
    })
    .join("")
}

pub fn alignment(code: u8) -> Int {
  if "ygv".has(code) { return 1 }
  if "nq".has(code) { return 2 }
  if "biuhsoa".has(code) { return 4 }
  8
}

pub fn largest_alignment(values: [Value]) -> Int {
  var largest = 1
  for value in values {
    inside = match value {
      :number(_, _) | :text(_, _) => 1
      :array(element, items) => max(alignment(element[0]), largest_alignment(items))
      :structure(members) | :entry(members) => largest_alignment(members)
      :variant(inner) => largest_alignment([inner])
    }

    largest = max(largest, max(inside, alignment(signature_of([value])[0])))
  }

  largest
}

// The most arrays, structs, dict entries and variants that are around any value, or around any code
// in the type of an empty array.
pub fn depth(values: [Value]) -> Int {
  depths = values.map(value => match value {
    :array(element, []) => 1 + type_depth(element)
    else => if contents(value) is some(inner) { 1 + depth(inner) } else { 0 }
  })

  depths.max() else 0
}

fn type_depth(codes: [u8]) -> Int {
  var deepest = 0, around = List<u8>()
  for code in codes {
    if `a({`.has(code) {
      around.push(code)
      continue
    }

    if `)}`.has(code) { _ = around.pop() }
    deepest = max(deepest, around.size)
    while around.last() == 'a' { _ = around.pop() }
  }

  deepest
}

// How many bytes are in numbers and lengths that have a byte order, as a single byte doesn't.
pub fn ordered_size(values: [Value]) -> Int {
  values.sum(value => match value {
    :number(code, _) | :text(code, _) => if alignment(code) > 1 { alignment(code) } else { 0 }
    :array(_, items) => 4 + ordered_size(items)
    :structure(members) | :entry(members) => ordered_size(members)
    :variant(inner) => ordered_size([inner])
  })
}

// The numbers of the file descriptors in the values, at any depth.
pub fn descriptors(values: [Value]) -> List<u64> {
  values.flat_map(value => {
    if value is :number('h', number) { [number] } else { descriptors(contents(value) else []) }
  })
}

pub fn renumbered(values: [Value], offset: u32) -> List<Value> {
  values.map(value => match value {
    :number('h', number) => Value.number('h', number + offset)
    :number(_, _) | :text(_, _) => value
    :array(element, items) => :array(element, renumbered(items, offset))
    :structure(members) => :structure(renumbered(members, offset))
    :entry(members) => :entry(renumbered(members, offset))
    :variant(inner) => :variant(renumbered([inner], offset)[0])
  })
}

// The size of each value's padding and the length of each array are listed beside the bytes.
pub data Encoding {
  is_big: Bool,
  bytes: List<u8>,
  paddings: List<Int> = [],
  lengths: List<Int> = [],
}

// Encodes the values after `before`, which is the start of their message.
pub fn encoding(values: [Value], before: [u8] = [], is_big: Bool = false) -> Encoding {
  var out = Encoding { is_big, bytes: copy before }
  for value in values { write(edit out, value) }
  out
}

pub fn encode(values: [Value], before: [u8] = [], is_big: Bool = false) -> List<u8> {
  encoding(values, before, is_big).bytes
}

pub data Mail {
  is_big: Bool = false,
  kind: u8 = 1,
  flags: u8 = 0,
  serial: u32 = 1,
  fields: List<(u8, Value)>,  // These should include the body's signature.
  body: List<Value> = [],
}

pub fn signature_field(body: [Value]) -> (u8, Value) {
  (8, :text('g', copy signature_of(body).bytes))
}

pub fn encode_mail(mail: Mail) -> List<u8> {
  // The body starts at a multiple of 8, so it's the same size as it would be by itself.
  body_length = encode(mail.body).size
  header: List<Value> = [
    :number('y', if mail.is_big { 'B' } else { 'l' }),
    :number('y', mail.kind),
    :number('y', mail.flags),
    :number('y', 1),
    :number('u', u64(body_length)),
    :number('u', mail.serial),
    :array("(yv)", mail.fields.map(((code, value)) => Value.structure([
      :number('y', code),
      :variant(value),
    ]))),
  ]
  var out = encoding(header, [], mail.is_big)
  pad(edit out, 8)
  encode(mail.body, out.bytes, mail.is_big)
}

fn pad(edit out: Encoding, step: Int) {
  start = out.bytes.size
  while out.bytes.size % step != 0 { out.bytes.push(0) }
  out.paddings.push(out.bytes.size - start)
}

fn number_bytes(number: u64, width: Int, is_big: Bool) -> List<u8> {
  bytes = List.filled_by(width, i => u8.wrap(number >> (8 * i)))
  if is_big { bytes.reversed() } else { bytes }
}

fn write(edit out: Encoding, value: Value) {
  step = alignment(signature_of([value])[0])
  pad(edit out, step)
  match value {
    :number(_, number) => out.bytes.extend(number_bytes(number, step, out.is_big))
    :text(_, text) => out.bytes.extend(number_bytes(u64(text.size), step, out.is_big) + text + [0])
    :array(element, items) => {
      length_at = out.bytes.size
      out.bytes.extend([0, 0, 0, 0])
      pad(edit out, alignment(element[0]))
      start = out.bytes.size
      for item in items { write(edit out, item) }
      length = out.bytes.size - start
      out.lengths.push(length)
      out.bytes[length_at..length_at + 4].copy_from(number_bytes(u64(length), 4, out.is_big))
    }
    :structure(members) | :entry(members) => for member in members { write(edit out, member) }
    :variant(inner) => {
      write(edit out, :text('g', copy signature_of([inner]).bytes))
      write(edit out, inner)
    }
  }
}

test "the encoder gives the examples in the D-Bus specification" {
  expect encode([string("foo"), string("+"), string("bar")])
    == [3, 0, 0, 0, 'f', 'o', 'o', 0, 1, 0, 0, 0, '+', 0, 0, 0, 3, 0, 0, 0, 'b', 'a', 'r', 0]

  five = Value.number('t', 5)
  expect encode([:array("t", [five])], is_big: true)
    == [0, 0, 0, 8, 0, 0, 0, 0, 0, 0, 0, 0, 0, 0, 0, 5]
  expect encode([:variant(five)], is_big: true)
    == [1, 't', 0, 0, 0, 0, 0, 0, 0, 0, 0, 0, 0, 0, 0, 5]
}
