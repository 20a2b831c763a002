// Encoded values that have been checked, and are ready to be moved.

part definitions/values, proofs/values

import ./containers
import ./cuts
import ./edits as editing { Edit }
import ./layout { Ceiling, Layout }
import ./parts { Part }
import ./paths { Step }
import ./signature as signatures
import ./survey
import ./type_reader { Form, TypeReader }
import ./walk { Walker }
import ./wire { Order, Problem, alignment_of, max_message_size, max_signature_size }
import ./definitions/cutting
import ./definitions/format { Piece, aligned, alignment_for }
import ./definitions/grammar { are_types, end_of_type, has_types, is_leaf_code, is_type }
import ./definitions/joined
import ./definitions/places { Place }
import ./definitions/reading { basic_end, read_until, read_values, read_variant }
import ./proofs/clear { Clear }
import ./proofs/seams { Seams }

const signature_span = 8

// A series of well-formed values, which is borrowed from the message that they're in.
pub type Values {
  internal readonly message: [u8],
  pub readonly signature: [u8],  // For the elements of an array, this is the type of each.
  pub readonly order: Order,
  internal readonly form: Form,
  internal readonly layout: Layout,
  // Where the signature is in the message, if it's within the `signature_span` bytes from there and
  // the message has that many. Otherwise this is 0.
  signature_at: u16 = 0,
}
  claim @layout.start <= @layout.end <= @message.size <= max_message_size
  claim @signature.size <= max_signature_size
    and (@signature.size > 0 or @layout.start == @layout.end)

  // However they were found, the values are well formed, and their layout is the true one.
  claim are_types(@signature)
    and (@signature.size == 0 or @layout.start % alignment_for(@signature[0]) == 0)
  claim Seams { at: @layout.start }.over_until(@message, @order, @layout.end, @signature)
    == @layout.seams(@layout.end)
  claim @layout.ceiling.may_hold_descriptors
    or Clear { at: @layout.start }.over_until(@message, @order, @layout.end, @signature) is not none
  claim @form is :series or is_type(@signature)
  claim @form is :elements
    or read_values(@message, @order, @layout.start, @signature)?.end == Int(@layout.end)
  claim @signature_at == 0
    or (@signature.size <= signature_span
      and @signature_at + signature_span <= @message.size
      and appears_at(@message, @signature, @signature_at))

// Checks the values that fill `message` from `start` to its end. Their alignment is counted from
// the start of `message`, and the bytes before `start` are ignored.
pub simd fn Values.parse(
  signature: [u8],
  message: [u8],
  start: Size = 0,
  order: Order = :little,
) -> Values fails Problem {
  claim if succeeds { result.are_all_of(signature, message, start, order) }

  if message.size > max_message_size { fail :message_too_long }
  if start > message.size { fail :overrun(start) }
  if not signatures.is_valid(signature) { fail :bad_signature }
  checked(signature, 0, message, start, order)
}

// Checks the values, and the types in the signature as it reaches them. If the signature is a part
// of the message, it starts at `signature_at`, which is otherwise 0.
internal inline fn checked(
  signature: [u8],
  signature_at: Size,
  message: [u8],
  start: Size,
  order: Order,
) -> Values fails Problem {
  require start <= message.size
  proved require message.size <= max_message_size and signature.size <= max_signature_size
  proved require signature_at == 0 or appears_at(message, signature, signature_at)
  claim if succeeds { result.are_all_of(signature, message, start, order) }

  layout = walk.sequence(message, start, signature, order)
  proof seams.once(Seams { at: layout.start }, message, order, signature)
  proof if signature.size > 0 { reading.after_padding(message, order, start, signature) }
  proof clear.once(layout.start, message, order, signature)
  if layout.end < message.size { fail :trailing_bytes(layout.end) }
  has_span = signature.size <= signature_span
    and signature_at + signature_span <= min(message.size, u16.max_value())
  Values {
    message,
    signature,
    order,
    form: :series,
    layout,
    signature_at: if has_span { u16(signature_at) } else { 0 },
  }
}

// Where the first value starts in its message, after any padding.
pub fn Values.start(self) -> Size { @layout.start }

// The values as they're encoded in their message.
pub fn Values.bytes(self) -> [u8] { @message[@layout.start..@layout.end] }

// The largest alignment of any of the values, including those inside containers and variants. If
// they're moved by a multiple of this, they're copied whole.
pub fn Values.largest_alignment(self) -> Int {
  claim result == format.largest_alignment(@pieces())

  proof layout_is_true(self)
  @layout.alignment()
}

// Values whose alignment is 1 hold no number of several bytes, so they suit either byte order.
internal fn Values.reads_the_same_in(self, order: Order) -> Bool {
  claim result == (@order == order or format.largest_alignment(@pieces()) == 1)

  proof layout_is_true(self)
  @order == order or @layout.alignment() == 1
}

internal inline fn Values.add_signature_to(self, edit codes: List<u8>) {
  claim codes == old codes + @signature

  if @signature_at == 0 { return codes.extend(@signature) }

  // Copying a fixed number of bytes takes no branch on the signature's size.
  size = codes.size + @signature.size
  codes.extend(@message[@signature_at..Int(@signature_at) + signature_span])
  codes.truncate(size)
}

// Walks the values again, for what their layout leaves out. That's seldom needed.
internal fn Values.examine(self) -> Walker {
  claim result.lengths_at == @layout.all_lengths_at

  proof seams.until_in_prefix(
    Seams { at: @layout.start },
    @message[..@layout.end],
    @message,
    @order,
    @layout.end,
    @signature,
  )
  walk.repeated(@message[..@layout.end], @layout.start, @signature, @order) catch _ {
    panic("every part of some well-formed values is well formed")
  }
}

// Each of the values in turn.
pub inline fn Values.items(self) -> Items {
  claim if @form is :elements { result.are_elements(@rounds()) }

  Items {
    message: @message,
    types: TypeReader(@signature, @form),
    order: @order,
    ceiling: @layout.ceiling,
    at: @layout.start,
    end: @layout.end,
  }
}

// What a container holds: a struct's or a dict entry's members, an array's elements, or a variant's
// value. It's none unless this is exactly one container.
pub fn Values.inside(self) -> Values? {
  if not @is_single() { return none }
  start = Int(@layout.start)
  proof contents(@message, @order, start, @layout.end, @signature)
  proof if not @layout.ceiling.may_hold_descriptors {
    clear.contents(start, @message, @order, @layout.end, @signature)
  }

  inner = try containers.contents_of(@message, start, @signature, @order)
  ceiling = @layout.ceiling.inside(is_empty: inner.at == @layout.end)
  layout = survey.series(@message, inner.at, @layout.end, inner.codes, inner.form, @order, ceiling)
  Values { message: @message, signature: inner.codes, order: @order, form: inner.form, layout }
}

// The value at a path, or none if the path leads nowhere. An empty path gives these values.
pub fn Values.lookup(self, path: [Step]) -> Values? fails Problem {
  from self

  paths.lookup(self, path)
}

// These values with some edits, as a part. This checks the edits' paths, and their types and limits
// are checked when the part is joined or spliced. The values that are kept count as one `:values`
// part, or as a `:renumbered` one if `renumber_by` is given.
pub fn Values.edited(self, edits: [Edit], renumber_by: u32? = none) -> Part fails Problem {
  // The result has the cuts that the edits' paths lead to, and nothing else is changed. Each run of
  // untouched neighbors is one part, which a join or a splice copies together.
  claim if succeeds {
    cutting.is_cut(result, self, editing.cuts_for(self, edits), renumber_by)
  }

  // All that's kept counts as one part under the rules for descriptors.
  claim if succeeds {
    joined.part_holders(result)
      == cutting.tally(@place(), editing.cuts_for(self, edits)).all_holders(renumber_by)
  }

  cuts.apply(self, editing.cuts_for(self, edits), renumber_by)
}

// The contents, if this is exactly one string, object path or signature.
pub inline fn Values.text(self) -> Str? {
  if not (@is_single() and @signature[0] is 's' | 'o' | 'g') { return none }
  start = @start() + alignment_of(@signature[0])
  size = Int(@layout.end) - 1 - start

  // It has to be checked again to be a Str. Most names are short and have only ASCII after them,
  // and checking a fixed number of bytes takes no branch on the size.
  if size <= 32 and @message.slice(start, start + 32)?.ascii() is some(ascii) {
    return ascii[..size].as_str()
  }

  @message[start..start + size].utf8() else never
}

// The text, if this is exactly one value of the type `s` or `o`.
internal fn Values.as_text(self) -> [u8]? {
  claim if result is some(text) { @pieces() == [format.string(text)] }

  if not (@is_single() and (@signature == "s" or @signature == "o")) { return none }
  proof one_piece(self)
  @message[@start() + 4..@layout.end - 1]
}

// The number, if this is exactly one value of the type `u`.
pub fn Values.uint32(self) -> u32? {
  claim if result is some(number) { @pieces() == [format.uint32(number)] }

  if @is_single() and @signature == "u" { @order.load32(@message, @layout.start) } else { none }
}

inline fn Values.is_single(self) -> Bool {
  claim if result { @is_one_value() }

  @form is :single or @has_one_item()
}

fn Values.has_one_item(self) -> Bool {
  claim if result { @is_one_value() }

  if @layout.start == @layout.end { return false }
  proof seams.values_agree(Seams { at: @layout.start }, @message, @order, @signature)
  if @form is :series { return signatures.type_end(@signature, 0) == @signature.size }
  survey.one(@message, @layout.start, @signature, @order, @layout.ceiling).end == @layout.end
}

pub type Items {
  message: [u8],
  order: Order,
  ceiling: Ceiling,
  at: Size,
  end: Size,
  type_at: Size = 0,
  types: TypeReader,  // It's large, and the other fields are quicker to reach if it's last.
}
  claim @at <= @end <= @message.size <= max_message_size and @types.codes.size <= max_signature_size
  claim are_types(@types.codes)
    and has_types(@types.codes, @type_at, @types.codes.size)
    and (@type_at == 0 or @type_at < @types.codes.size)
  claim Seams { at: @at }.over_rest(@message, @order, @end, @types.codes, @type_at) is not none
  claim @ceiling.may_hold_descriptors
    or Clear { at: @at }.over_rest(@message, @order, @end, @types.codes, @type_at) is not none

pub Items is Iterator {
  fn next(edit self) -> Values? {
    claim if result is not none { @end - @at < (old self).end - (old self).at }
    spec left = reading.count_until(old @message, old @order, old @at, old @end, old @types.codes)
    claim if (old self).are_elements(left) {
      if result is none { left == 0 } else { left > 0 and @are_elements(left - 1) }
    }

    // Every value takes at least a byte, so they run out when the bytes do.
    if @at == @end { return none }
    proof next_item(@message, @order, @at, @end, @types.codes, @type_at)
    (layout, type_end) = survey.item(@message, @at, edit @types, @type_at, @order, @ceiling)
    signature = @types.codes[@type_at..type_end]
    proof seams.once(Seams { at: layout.start }, @message, @order, signature)
    proof clear.next_item(@at, @message, @order, @end, @types.codes, @type_at)
    proof clear.once(@at, @message, @order, signature)
    @at = layout.end
    @type_at = if type_end == @types.codes.size { 0 } else { type_end }
    Values { message: @message, signature, order: @order, form: :single, layout }
  }
}

// Values that have been checked as a part of others, and whose layout has been found.
internal inline fn surveyed(
  message: [u8],
  signature: [u8],
  order: Order,
  form: Form,
  layout: Layout,
) -> Values {
  spec start = Int(layout.start)
  spec end = Int(layout.end)
  proved require start < end <= message.size <= max_message_size
  proved require 0 < signature.size <= max_signature_size and are_types(signature)
  proved require start % alignment_for(signature[0]) == 0
  proved require Seams { at: start }.over_until(message, order, end, signature) == layout.seams(end)
  proved require read_until(message, order, start, end, signature) is some(pieces)
    and (layout.ceiling.may_hold_descriptors or format.descriptor_count(pieces) == 0)
  proved require form is :series or is_type(signature)
  proved require form is :elements or read_values(message, order, start, signature)?.end == end

  Values { message, signature, order, form, layout }
}

// The basic value from `start` to `end`, which has been checked.
internal inline fn basic(
  message: [u8],
  start: Size,
  end: Size,
  signature: [u8],
  order: Order,
) -> Values {
  proved require message.size <= max_message_size and signature.size == 1
  proved require is_leaf_code(signature[0])
    and signature[0] is not 'h' | 'v'
    and start % alignment_for(signature[0]) == 0
  proved require basic_end(message, order, start, signature[0]) == end

  proof one_basic(message, order, start, signature)
  proof clear.elements_by_types(Seams { at: start }, message, order, end, signature)
  var layout = Layout.at(start)
  layout.note_value(start, alignment_of(signature[0]))
  layout.end = u32(end)
  Values { message, signature, order, form: :single, layout }
}

// The value in the variant at `at`, which has been checked.
internal fn in_variant(message: [u8], at: Size, order: Order, ceiling: Ceiling) -> Values {
  proved require at <= message.size <= max_message_size
    and read_variant(message, order, at) is not none
  proved require ceiling.may_hold_descriptors
    or Clear { at }.over_variant(message, order) is not none

  inner = containers.in_variant(message, at)
  layout = survey.one(message, inner.at, inner.codes, order, ceiling)
  proof clear.in_variant(at, message, order)
  proof clear.once(inner.at, message, order, inner.codes)
  proof seams.once(Seams { at: layout.start }, message, order, inner.codes)
  Values { message, signature: inner.codes, order, form: :single, layout }
}
