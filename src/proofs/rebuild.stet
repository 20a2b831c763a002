part of rebuild

proof fn message_ends(head: Header, all: [Piece], body: [Piece], front: [u8], bytes: [u8]) {
  spec values = encoding(body, front.size, head.order)

  require is_header(front, head, all)
  require bytes
    == front[..4] + format.in_order(format.word(values.size), head.order) + front[8..] + values

  claim bytes == header_changes.message_encoding(head.bytes, head.order, all, body)
}

// A body starts at a multiple of 8, so a fresh encoding of one that's kept is a copy of it.
pub proof fn body_is_in_step(message: Message, at: Int) {
  require at >= 0, at % 8 == 0
  claim encoding(message.body.pieces(), at, message.body.order) == message.body.bytes()

  body = message.body
  moving.in_step_is_a_copy(
    body.message, body.order, body.layout.start, body.layout.end, body.signature, at,
  )
}

proof fn body_is_kept(message: Message, head: Header, all: [Piece], front: [u8]) {
  require head.bytes == message.bytes, head.order == message.body.order, is_header(front, head, all)
  claim front + message.body.bytes()
    == header_changes.message_encoding(head.bytes, head.order, all, message.body.pieces())

  body_is_in_step(message, front.size)
  reading.uint32_is_word(head.bytes, head.order, 4)
}

// What `splice` claims, for one new field that isn't moved from anywhere and the same body.
pub spec fn is_stamped(spliced: Spliced, message: Message, head: Header, added: [Piece]) -> Bool {
  work = head.work(16, head.end())
  spliced.bytes == header_changes.message_encoding(
    message.bytes,
    head.order,
    head.kept_fields() + added,
    message.body.pieces(),
  )
    and spliced.signature == message.body.signature
    and spliced.handled_bytes
      <= spliced.bytes.size - 8 - work.copied_bytes - message.body.bytes().size
    and spliced.stretches <= 2 + work.stretches
}

pub proof fn one_string(message: Message, changes: [Change], code: u8, text: [u8]) {
  require changes.size == 1,
    code_of(changes[0]) == code,
    changes[0] is :set(_, :string(given)) and given == text

  spec head = Header { bytes: message.bytes, order: message.body.order, dropped: [code] }
  claim header_changes.header_for(message, changes, none) == head
  claim head.kept_fields()
      + new_fields(changes)
      + header_changes.signature_field(message, message.body.signature)
    == head.kept_fields() + string_field(code, text)
  claim changes_work(changes, 16 + encoding(head.kept_fields(), 16, head.order).size, head.order)
    == Work {}
}
