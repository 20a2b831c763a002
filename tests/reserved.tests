// D-Bus reserves a path and an interface for a connection's own use. A receiver that's sent either
// closes its connection, and one also does for anything that begins with them.

import splice { Change, Message, Part, Values }
import ./helpers { interface_call }
import ./plain { Mail, Value, encode, encode_mail, signature_field, string }

const local_path = "/org/freedesktop/DBus/Local"
const local_interface = "org.freedesktop.DBus.Local"

fn text_for(code: u8, text: Str) -> Value {
  :text(if code == 1 { 'o' } else { 's' }, copy text.bytes)
}

fn with_field(take mail: Mail, code: u8, text: Str) -> Mail {
  mail.fields.retain(field => field.0 != code)
  mail.fields.push((code, text_for(code, text)))
  mail
}

// Sets the field to the text: as a new one, as a value from another message, or as an edited one.
fn spliced(mail: Mail, code: u8, text: Str) -> List<u8> {
  (source, other) = (encode_mail(mail), encode([text_for(code, text)], is_big: true))
  moved = Values.parse(if code == 1 { "o" } else { "s" }, other, order: :big)
  new: Part = if code == 1 { :object_path(text) } else { :string(text) }
  part = each(new, :values(moved), :renumbered(moved, 1), moved.edited([:replace([:at(0)], new)]))
  others: List<Change> = each([], [:remove_unknown])
  Message.parse(source).splice(others + [:set(:other(code), part)]).bytes
}

test "a path or an interface that begins with the reserved text is refused" {
  (code, text): (u8, Text) = each(
    (1, local_path),
    (1, "{local_path}/a"),
    (1, "{local_path}e"),
    (2, local_interface),
    (2, "{local_interface}e"),
  )
  mail = Mail { ..interface_call, kind: each(1, 4, 9), is_big: each(false, true) }
  expect Message.parse(encode_mail(with_field(mail, code, text))) fails :bad_field(bad)
    and bad == code
  expect spliced(mail, code, text) fails :bad_field(bad) and bad == code
}

test "a text that falls short of the reserved one, or is in another field, is allowed" {
  (code, text): (u8, Text) = each(
    (1, "/org/freedesktop/DBus"),
    (1, "/org/freedesktop/DBus/Loca"),
    (1, "/org/freedesktop/DBus/local"),
    (2, "org.freedesktop.DBus"),
    (4, local_interface),
    (6, local_interface),
    (7, local_interface),
    (20, local_interface),
  )
  mail = Mail { ..interface_call, is_big: each(false, true) }
  expected = encode_mail(with_field(mail, code, text))
  expect Message.parse(expected).splice([]).bytes == expected
  expect spliced(mail, code, text) == expected
}

test "the reserved texts are allowed in a body" {
  var mail = interface_call
  source = encode_mail(mail)
  mail.body = [text_for(1, local_path), string(local_interface)]
  mail.fields.push(signature_field(mail.body))
  expected = encode_mail(mail)
  body: List<Part> = [:object_path(local_path), :string(local_interface)]
  expect Message.parse(source).splice([], body).bytes == expected
  expect Message.parse(expected).splice([]).bytes == expected
}
