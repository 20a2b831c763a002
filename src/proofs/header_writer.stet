part of header_writer

// Whether the header's fields are well formed.
spec fn is_whole(head: Header) -> Bool {
  16 <= head.end() <= head.bytes.size <= max_message_size
    and are_fields(head.bytes, head.order, 16, head.end())
}

// Whether one field ends at `at`, or the first one starts there.
spec fn is_boundary(head: Header, at: Int) -> Bool {
  at <= head.end() and are_fields(head.bytes, head.order, 16, at)
}

spec fn keeps_all(head: Header, start: Int, end: Int) -> Bool {
  every at in max(start, 16)..end {
    if are_fields(head.bytes, head.order, 16, at) { not head.dropped.has(code_at(head.bytes, at)) }
  }
}

// Whether the writer holds the header up to `rest`, with this many stretches more than dropped
// fields.
spec fn has_header(writer: Writer, head: Header, rest: Int, more: Int) -> Bool {
  opaque
  if rest == 0 { return writer == Writer { bytes: [], order: head.order } }
  work = head.work(16, rest)
  is_boundary(head, rest)
    and 16 <= head.bytes.size
    and writer.order == head.order
    and writer.bytes == head.bytes[..16] + encoding(head.kept(16, rest), 16, head.order)
    and 16 + work.copied_bytes <= writer.copied_bytes <= writer.bytes.size
    and 0 <= writer.stretches <= min(work.stretches + more, writer.bytes.size)
}

// Whether the writer is `before` with the fields from `start` to `end` added as a stretch.
spec fn has_run(writer: Writer, before: Writer, bytes: [u8], start: Int, end: Int) -> Bool {
  if start == end { return writer == before }
  0 <= aligned(start, 8) < end <= bytes.size
    and writer == Writer {
      ..before,
      bytes: before.bytes + zeros(before.bytes.size, 8) + bytes[aligned(start, 8)..end],
      copied_bytes: before.copied_bytes + end - aligned(start, 8),
      stretches: before.stretches + 1,
    }
}

proof fn kept_both(head: Header, start: Int, middle: Int, end: Int) {
  require are_fields(head.bytes, head.order, start, middle), middle <= end
  claim head.kept(start, end) == head.kept(start, middle) + head.kept(middle, end)
  claim head.work(start, end) == head.work(start, middle).plus(head.work(middle, end))
  decreases head.bytes.size - start

  if start != middle and next_field(head.bytes, head.order, start) is some(next) {
    kept_both(head, next, middle, end)
  }
}

proof fn field_encoding(code: u8, variant: [Piece], at: Int, order: Order) {
  claim encoding(header_changes.field(code, variant), at, order)
    == zeros(at, 8) + [code] + encoding(variant, aligned(at, 8) + 1, order)

  rest = [Piece.basic(1, [code], [])] + variant
  parts.piece_and_rest(:basic(8, [], []), rest, at, order)
  parts.piece_and_rest(:basic(1, [code], []), variant, aligned(at, 8), order)
}

// Every field is aligned to 8, so a fresh encoding of one that's kept is a copy of it.
proof fn kept_field(head: Header, start: Int, end: Int, at: Int) {
  require 0 <= at,
    head.bytes.size <= max_message_size,
    next_field(head.bytes, head.order, start) == end
  require not head.dropped.has(code_at(head.bytes, start))
  claim encoding(head.kept(start, end), at, head.order)
    == zeros(at, 8) + head.bytes[aligned(start, 8)..end]
  claim head.work(start, end) == Work { copied_bytes: end - aligned(start, 8) }

  value_at = aligned(start, 8) + 1
  if reading.read_variant(head.bytes, head.order, value_at) is some(variant) {
    field_encoding(code_at(head.bytes, start), variant.pieces, at, head.order)
    prove reading.read_values(head.bytes, head.order, value_at, "v") == variant
    prove reading.read_until(head.bytes, head.order, value_at, end, "v") == variant.pieces
    moving.in_step_is_a_copy(head.bytes, head.order, value_at, end, "v", aligned(at, 8) + 1)
  }
}

// So is that of a run of them.
proof fn kept_run(head: Header, start: Int, end: Int, at: Int) {
  require 0 <= at,
    is_whole(head),
    is_boundary(head, start),
    is_boundary(head, end),
    start < end,
    keeps_all(head, start, end)
  claim aligned(start, 8) < end and reading.are_zeros(head.bytes, start, aligned(start, 8))
  claim encoding(head.kept(start, end), at, head.order)
    == zeros(at, 8) + head.bytes[aligned(start, 8)..end]
  claim head.work(start, end).stretches == 0
    and head.work(start, end).copied_bytes <= end - aligned(start, 8)
  decreases end - start

  fields.step(head.bytes, head.order, 16, start, end)
  if next_field(head.bytes, head.order, start) is some(next) {
    kept_field(head, start, next, at)
    if next < end {
      to = aligned(at, 8) + next - aligned(start, 8)
      kept_both(head, start, next, end)
      kept_run(head, next, end, to)
      format.encoding_of_both(head.kept(start, next), head.kept(next, end), at, head.order)
    }
  }
}

proof fn run_fits(head: Header, start: Int, end: Int) {
  require is_whole(head),
    start == 0 or is_boundary(head, start),
    is_boundary(head, end),
    start <= end
  claim start == end or aligned(start, 8) < end

  if 0 < start < end { fields.step(head.bytes, head.order, 16, start, end) }
}

proof fn run_copied(head: Header, before: Writer, writer: Writer, start: Int, end: Int) {
  require is_whole(head), has_header(before, head, start, 0), is_boundary(head, end), start <= end
  require keeps_all(head, start, end), has_run(writer, before, head.bytes, start, end)
  claim has_header(writer, head, end, 1)

  if start == 0 {
    if end > 16 { kept_run(head, 16, end, 16) }
  } else if start < end {
    kept_run(head, start, end, before.bytes.size)
    kept_both(head, 16, start, end)
    format.encoding_of_both(head.kept(16, start), head.kept(start, end), 16, head.order)
  }
}

proof fn field_dropped(head: Header, writer: Writer, at: Int) {
  require is_whole(head),
    has_header(writer, head, at, 1),
    0 < at < head.end(),
    head.dropped.has(code_at(head.bytes, at))
  claim next_field(head.bytes, head.order, at) is some(next)
    and at < next
    and is_boundary(head, next)
    and has_header(writer, head, next, 0)

  fields.step(head.bytes, head.order, 16, at, head.end())
  if next_field(head.bytes, head.order, at) is some(next) { kept_both(head, 16, at, next) }
}

// Whether the writer holds the fixed bytes as they were, and then these fields.
spec fn has_fields(writer: Writer, head: Header, all: [Piece], work: Work) -> Bool {
  16 <= head.bytes.size
    and writer.order == head.order
    and writer.bytes == head.bytes[..16] + encoding(all, 16, head.order)
    and 16 + max(work.copied_bytes, 0) <= writer.copied_bytes <= writer.bytes.size
    and 0 <= writer.stretches <= min(work.stretches + 1, writer.bytes.size)
}

proof fn fields_added(
  head: Header,
  before: Writer,
  writer: Writer,
  all: [Piece],
  work: Work,
  added: [Piece],
  more: Work,
) {
  require has_fields(before, head, all, work), parts.has_written(writer, before, added, more)
  claim has_fields(writer, head, all + added, work.plus(more))

  format.encoding_of_both(all, added, 16, head.order)
}

proof fn one_more_change(
  first: Writer,
  middle: Writer,
  last: Writer,
  changes: [Change],
  done: Int,
) {
  require 0 <= done < changes.size

  spec (at, order) = (first.bytes.size, first.order)

  require parts.has_written(
    middle,
    first,
    new_fields(changes[..done]),
    changes_work(changes[..done], at, order),
  )
  require if changes[done] is :set(field, value) {
    parts.has_written(
      last,
      middle,
      new_field(header_changes.field_code(field), value),
      field_work(value, middle.bytes.size, order),
    )
  } else {
    last == middle
  }

  claim parts.has_written(
    last,
    first,
    new_fields(changes[..done + 1]),
    changes_work(changes[..done + 1], at, order),
  )

  if changes[done] is :set(field, value) {
    format.encoding_of_both(
      new_fields(changes[..done]),
      new_field(header_changes.field_code(field), value),
      at,
      order,
    )
  }
}

// The bytes of a field whose variant holds one piece of a basic type.
proof fn basic_field(code: u8, codes: [u8], value: Piece, at: Int, order: Order) {
  require codes.size == 1
  claim encoding(header_changes.field(code, [format.signature(codes)] + [value]), at, order)
    == zeros(at, 8)
      + [code, 1, codes[0], 0]
      + format.piece_encoding(value, aligned(at, 8) + 4, order)
}

pub spec fn string_field(code: u8, text: [u8]) -> List<Piece> {
  header_changes.field(code, [format.signature("s")] + [format.string(text)])
}

// Whether the bytes are a header with these fields, up to the body. Its length is still the
// original's.
pub spec fn is_header(bytes: [u8], head: Header, all: [Piece]) -> Bool {
  array = format.piece_encoding(:array(8, all), 12, head.order)
  12 <= head.bytes.size and bytes == head.bytes[..12] + array + zeros(12 + array.size, 8)
}

// Whether the writer holds a header with these fields, up to the body, and has copied what it
// should. One length in it may have been corrected.
pub spec fn has_whole_header(writer: Writer, head: Header, all: [Piece], work: Work) -> Bool {
  is_header(writer.bytes, head, all)
    and writer.order == head.order
    and writer.bytes.size <= max_message_size
    and 12 + max(work.copied_bytes, 0) <= writer.copied_bytes <= writer.bytes.size
    and 0 <= writer.stretches <= min(work.stretches + 1, writer.bytes.size)
}

pub spec fn is_of(head: Header, message: Message) -> Bool {
  head.bytes == message.bytes and head.order == message.body.order
}

proof fn all_fields(
  head: Header,
  changes: [Change],
  last: [Piece],
  kept: Writer,
  changed: Writer,
  writer: Writer,
) {
  spec work = changes_work(changes, kept.bytes.size, head.order)

  require has_header(kept, head, head.end(), 1),
    parts.has_written(changed, kept, new_fields(changes), work)
  require if last.size == 0 {
    writer == changed
  } else {
    parts.has_written(writer, changed, last, Work {})
  }

  claim has_fields(
    writer,
    head,
    head.kept_fields() + new_fields(changes) + last,
    head.work(16, head.end()).plus(work),
  )
  claim kept.bytes.size == 16 + encoding(head.kept_fields(), 16, head.order).size
  claim writer.bytes.size
    == kept.bytes.size + encoding(new_fields(changes) + last, kept.bytes.size, head.order).size

  fields_added(
    head,
    kept,
    changed,
    head.kept_fields(),
    head.work(16, head.end()),
    new_fields(changes),
    work,
  )
  format.encoding_of_both(new_fields(changes), last, kept.bytes.size, head.order)
}
