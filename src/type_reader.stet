// The signature that a pass over some values is following. Finding where an array's element type
// ends takes a pass over that type, which may have 254 codes, and an empty array of it takes a
// stranger only four bytes to send. So those ends are remembered.

import ./signature as signatures { short_size }
import ./wire { max_signature_size }
import ./definitions/grammar { end_of_type, has_type, is_type }

// How some values relate to their signature. A `series` has one value for each of its types. The
// others have one type, of which `elements` have any number of values.
pub type Form = single | series | elements

// The size of the type that starts at some code, or 0 if it isn't recorded. If these were bare
// bytes, a slice of a message that came from their holder would count as borrowing them.
type Entry { size: u8 = 0 }

pub type TypeReader {
  pub readonly codes: [u8],
  // Where the element type that was last asked about starts and ends. Most loops only have one.
  latest_start: Size,
  latest_end: Size,
  entries: [Entry; max_signature_size]? = none,  // One for each code, once a long type is met.
} where latest_start < latest_end or codes.size <= latest_start
  claim @codes.size <= max_signature_size
  claim @codes.get(@latest_start - 1) != 'a' or has_type(@codes, @latest_start, @latest_end)
  claim if @entries is some(entries) {
    every at in 0..entries.size {
      entries[at].size == 0 or has_type(@codes, at, at + entries[at].size)
    }
  }

// Which of a reader's types a pass is in: all of them, or one array's element type. It's kept out
// of the reader, since storing it there on the way into each array makes nested arrays a fifth
// slower.
pub data Span { start: Size, end: Size }

pub inline fn TypeReader.new(signature: [u8], form: Form) -> TypeReader {
  proved require signature.size <= max_signature_size and (form is :series or is_type(signature))
  claim result.codes == signature

  // If the signature is one type and that's an array, its element type is all of the rest.
  TypeReader {
    codes: signature,
    latest_start: Int(form is not :series),
    latest_end: signature.size,
  }
}

pub inline fn TypeReader.all(self) -> Span { Span { start: 0, end: @codes.size } }

pub inline fn TypeReader.codes_in(self, span: Span) -> [u8] {
  require span.start <= span.end <= @codes.size

  @codes[span.start..span.end]
}

// The element type that starts at `start`, after an `a`.
pub inline fn TypeReader.element_at(edit self, start: Size) -> Span {
  require start < @codes.size
  proved require 0 < start and @codes[start - 1] == 'a'
  proved require has_type(@codes, start, end_of_type(@codes, start))
  claim start < result.end  // An importer sees from this that the passes' loops end.
  claim result == Span { start, end: end_of_type(@codes, start) }

  if start == @latest_start { return Span { start, end: @latest_end } }
  if signatures.is_leaf(@codes[start]) { return Span { start, end: start + 1 } }

  is_short = @codes.size - start <= short_size
  end = if is_short { signatures.type_end(@codes, start) } else { @look_up(start) }
  (@latest_start, @latest_end) = (start, end)
  Span { start, end }
}

// Returns where it ends, by way of the entries.
fn TypeReader.look_up(edit self, start: Size) -> Size {
  proved require start < @codes.size and has_type(@codes, start, end_of_type(@codes, start))
  claim start < result
  claim result == end_of_type(@codes, start)

  if @entries is some(entries) and entries[start].size > 0 { return start + entries[start].size }

  end = signatures.type_end(@codes, start)
  if @entries is none and end - start > short_size { @entries = [Entry {}; max_signature_size] }
  if edit @entries is some(entries) { entries[start].size = u8(end - start) }
  end
}
