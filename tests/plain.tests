// A slow and obvious D-Bus encoder, written from the format's description. The package is tested
// against it, so it must never call any of the package's code.

pub type Value =
  | number(u8, u64)           // The type code, and the number's bits.
  | text(u8, List<u8>)        // A string, an object path or a signature.
  | array(Text, List<Value>)  // The element type, and the elements.
  | structure(List<Value>)
  | entry(List<Value>)
  | variant(Value)

pub fn string(text: Str) -> Value { :text('s', copy text.bytes) }

pub fn signature_of(values: [Value]) -> Text {
  values
    .map(value => match value {
      :number(code, _) | :text(code, _) => "{Char(code)}"
      :array(element, _) => "a{element}"
      :structure(members) => "({signature_of(members)})"
      :entry(members) => "\{{signature_of(members)}}"
      :variant(_) => "v"
    })
    .join("")
}

pub fn alignment(code: u8) -> Int {
  if "ygv".has(code) { return 1 }
  if "nq".has(code) { return 2 }
  if "biuhsoa".has(code) { return 4 }
  8
}

// Encodes the values after `before`, which is the start of their message.
pub fn encode(values: [Value], before: [u8] = [], is_big: Bool = false) -> List<u8> {
  var out = copy before
  for value in values { write(edit out, value, is_big) }
  out
}

pub fn pad(edit out: List<u8>, step: Int) {
  while out.size % step != 0 { out.push(0) }
}

fn number_bytes(number: u64, width: Int, is_big: Bool) -> List<u8> {
  bytes = List.filled_by(width, i => u8.wrap(number >> (8 * i)))
  if is_big { bytes.reversed() } else { bytes }
}

fn write(edit out: List<u8>, value: Value, is_big: Bool) {
  step = alignment(signature_of([value])[0])
  pad(edit out, step)
  match value {
    :number(_, number) => out.extend(number_bytes(number, step, is_big))
    :text(_, text) => out.extend(number_bytes(u64(text.size), step, is_big) + text + [0])
    :array(element, items) => {
      length_at = out.size
      out.extend([0, 0, 0, 0])
      pad(edit out, alignment(element[0]))
      start = out.size
      for item in items { write(edit out, item, is_big) }
      length = number_bytes(u64(out.size - start), 4, is_big)
      out[length_at..length_at + 4].copy_from(length)
    }
    :structure(members) | :entry(members) => for member in members {
      write(edit out, member, is_big)
    }
    :variant(inner) => {
      write(edit out, :text('g', copy signature_of([inner]).bytes), is_big)
      write(edit out, inner, is_big)
    }
  }
}

test "the encoder gives the examples in the D-Bus specification" {
  expect encode([string("foo"), string("+"), string("bar")])
    == [3, 0, 0, 0, 'f', 'o', 'o', 0, 1, 0, 0, 0, '+', 0, 0, 0, 3, 0, 0, 0, 'b', 'a', 'r', 0]

  five = Value.number('t', 5)
  expect encode([:array("t", [five])], is_big: true)
    == [0, 0, 0, 8, 0, 0, 0, 0, 0, 0, 0, 0, 0, 0, 0, 5]
  expect encode([:variant(five)], is_big: true)
    == [1, 't', 0, 0, 0, 0, 0, 0, 0, 0, 0, 0, 0, 0, 0, 5]
}
