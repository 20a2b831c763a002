// Whole messages: a header of routing fields, and then a body.

import ./header { Field, Span, body_length_at }
import ./values { Values }
import ./wire { Order, Problem, max_message_size }

// A well-formed message, which borrows its bytes.
pub type Message { pub readonly bytes: [u8], pub readonly body: Values, fields: List<Span> }

// Checks that the bytes are exactly one message.
pub fn Message.parse(bytes: [u8]) -> Message fails Problem {
  if bytes.size > max_message_size { fail :message_too_long }
  head = header.parse(bytes)
  end = head.body_at + head.order.load32(bytes, body_length_at)
  if end > bytes.size { fail :overrun(body_length_at) }
  if end < bytes.size { fail :trailing_bytes(end) }

  // The signature's codes follow the field's code, the variant's type and their own length.
  signature = match head.fields.first_where(span => span.code == Field.signature.code()) {
    some(span) => bytes[span.start + 5..span.end - 1]
    none => bytes[..0]
  }

  body = Values.parse(signature, bytes, head.body_at, head.order)
  Message { bytes, body, fields: take head.fields }
}

pub fn Message.order(self) -> Order { @body.order }

// The value of a header field, or of the first one if it's repeated.
pub fn Message.field(self, field: Field) -> Values? {
  span = try @fields.first_where(span => span.code == field.code())
  values.in_variant(@bytes, span.start + 1, @order())
}
