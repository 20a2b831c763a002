// A slow and obvious D-Bus decoder, which must never call any of the package's code. It reads
// loosely, and then accepts only what the plain encoder would have written. It leaves out the
// limits on size and depth, which have tests of their own.

import ./plain { Mail, Value, alignment, encode, encode_mail, signature_of }

pub fn decode(signature: [u8], bytes: [u8], start: Size, is_big: Bool) -> List<Value>? {
  var reader = Reader { bytes, is_big, at: start }
  values = try reader.values(signature)
  if encode(values, bytes[..start], is_big) == bytes { values } else { none }
}

pub fn decode_mail(bytes: [u8]) -> Mail? {
  is_big = bytes.first() == 'B'
  var reader = Reader { bytes, is_big, at: 0 }
  header = try reader.values("yyyyuua(yv)")
  [_, :number(_, kind), :number(_, flags), _, _, :number(_, serial), :array(_, items)] =
    header else return none
  if kind == 0 or serial == 0 { return none }

  var fields = List<(u8, Value)>(), signature = List<u8>()
  for item in items {
    :structure([:number(_, code), :variant(value)]) = item else return none
    is_allowed = match code {
      0 => false
      1 => value is :text('o', _)
      2 | 3 | 4 | 6 | 7 => value is :text('s', _)
      5 | 9 => value is :number('u', _)
      8 => value is :text('g', _)
      else => true
    }

    if not is_allowed or (code < 10 and fields.any(field => field.0 == code)) { return none }
    if code == 8 and value is :text(_, text) { signature = text }
    fields.push((u8(code), value))
  }

  reader.align(8)
  body = try reader.values(signature)
  mail = Mail { is_big, kind: u8(kind), flags: u8(flags), serial: u32(serial), fields, body }
  if encode_mail(mail) == bytes and faulty_fields(mail).is_empty() { mail } else { none }
}

// The codes of the fields that are misspelled, reserved, 0 where they can't be, or needed and
// missing.
pub fn faulty_fields(mail: Mail) -> List<u8> {
  needed: List<u8> = match mail.kind {
    1 => [1, 3]
    2 => [5]
    3 => [4, 5]
    4 => [1, 2, 3]
    else => []
  }

  wrong = mail.fields.filter(field => match field {
    (1, :text(_, text)) => text.starts_with("/org/freedesktop/DBus/Local")
    (2, :text(_, text)) if text.starts_with("org.freedesktop.DBus.Local") => true
    (2 | 3 | 4 | 6 | 7, :text(_, text)) => not is_name(field.0, text)
    (5, :number(_, serial)) => serial == 0
    else => false
  })

  wrong.map(field => field.0) + needed.filter(code => not mail.fields.any(field => field.0 == code))
}

fn is_name(code: u8, name: [u8]) -> Bool {
  is_bus_name = code is 6 | 7
  has_colon = is_bus_name and name.starts_with(":")
  elements = name[if has_colon { 1 } else { 0 }..].split('.').list()
  name.size <= 255
    and (if code == 3 { elements.size == 1 } else { elements.size >= 2 })
    and elements.all(element => {
      not element.is_empty()
        and (has_colon or not element[0].is_digit())
        and element.all(
          c => c.is_letter() or c.is_digit() or c == '_' or (is_bus_name and c == '-')
        )
    })
}

// Splits a signature into its complete types, or returns none if it's malformed.
fn split_types(signature: [u8]) -> List<List<u8>>? {
  if signature.is_empty() { return [] }
  for size in 1..=signature.size {
    if is_type(signature[..size]) {
      return [copy signature[..size]] + try split_types(signature[size..])
    }
  }

  none
}

fn is_type(signature: [u8]) -> Bool {
  match signature {
    [code] => "ybnqiuxtdhsogv".has(code)
    ['a', '{', key, .., '}'] => {
      "ybnqiuxtdhsog".has(key) and is_type(signature[3..signature.size - 1])
    }
    ['a', ..] => is_type(signature[1..])
    ['(', _, .., ')'] => split_types(signature[1..signature.size - 1]) is not none
    else => false
  }
}

fn is_path(path: [u8]) -> Bool {
  names = path.strip_prefix("/") else return false
  names.is_empty() or names.split('/').all(name => {
    not name.is_empty() and name.all(c => c.is_letter() or c.is_digit() or c == '_')
  })
}

type Reader { bytes: [u8], is_big: Bool, at: Int }

fn Reader.align(edit self, step: Int) {
  while @at % step != 0 { @at += 1 }
}

fn Reader.number(edit self, width: Int) -> u64? {
  @align(width)
  digits = try @bytes.slice(@at, @at + width)
  @at += width
  var number: u64 = 0
  for i in 0..width {
    number = (number << 8) | digits[if @is_big { i } else { width - 1 - i }]
  }

  number
}

fn Reader.text(edit self, length_width: Int) -> List<u8>? {
  size = Int(try @number(length_width))
  text = copy try @bytes.slice(@at, @at + size)
  @at += size + 1
  text
}

fn Reader.values(edit self, signature: [u8]) -> List<Value>? {
  var values = List<Value>()
  for one_type in try split_types(signature) { values.push(try @value(one_type)) }
  values
}

fn Reader.value(edit self, signature: [u8]) -> Value? {
  code = signature[0]
  @align(alignment(code))
  match code {
    '(' => :structure(try @values(signature[1..signature.size - 1]))
    '{' => :entry(try @values(signature[1..signature.size - 1]))
    'v' => {
      inner = try @text(1)
      if is_type(inner) { :variant(try @value(inner)) } else { none }
    }
    'a' => {
      length = Int(try @number(4))
      @align(alignment(signature[1]))
      end = @at + length
      var items = List<Value>()
      while @at < end { items.push(try @value(signature[1..])) }
      :array(signature[1..].utf8_lossy(), items)
    }
    's' | 'o' | 'g' => {
      text = try @text(alignment(code))
      is_valid = match code {
        's' => text.utf8() is not none and not text.has(0)
        'o' => is_path(text)
        else => split_types(text) is not none
      }

      if is_valid { :text(code, text) } else { none }
    }
    else => {
      number = try @number(alignment(code))
      if code == 'b' and number > 1 { none } else { :number(code, number) }
    }
  }
}
