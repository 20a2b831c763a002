// Moves through values that have already been checked. Unlike `Values.items` and `Values.inside`,
// it enters a container without reading what's in it, so going deeper doesn't read anything twice.

part proofs/cursor

import ./containers
import ./layout { Ceiling }
import ./signature as signatures
import ./survey
import ./type_reader { Form, TypeReader }
import ./values as checked { Values }
import ./wire { Order, alignment_of, max_message_size, max_signature_size, round_up }
import ./definitions/format { alignment_for, descriptor_count }
import ./definitions/grammar { are_types, end_of_type, is_type }
import ./definitions/places { Place }
import ./proofs/seams { Seams }

const number_codes = ascii_set("ybnqiuxtdh")

// A place among some starting values, or among those that a container holds.
pub type Cursor {
  message: [u8],
  pub readonly order: Order,
  form: Form,
  next_size: Size,  // How many codes the next value's type has.
  at: Size,         // Where the next value's padding starts.
  end: Size,        // Where an array's elements end. Other values end when their types do.
  pub readonly ceiling: Ceiling,
  is_in_array: Bool = false,  // The starting values aren't, even if they're an array's elements.
  // Those of the values that are left, or the type of each of an array's elements.
  types: TypeReader,
}
  claim @next_size == if @types.codes.size == 0 { 0 } else { end_of_type(@types.codes, 0) }
  claim @message.size <= max_message_size and @types.codes.size <= max_signature_size
  claim @place().is_well_formed()
  claim @ceiling.may_hold_descriptors or descriptor_count(@place().pieces()) == 0
  claim @form is :series or @types.codes.size == 0 or is_type(@types.codes)
  claim if @is_in_array { @form is :elements }
  claim if places.holds_numbers(@place()) { @at % alignment_for(@types.codes[0]) == 0 }

pub fn Cursor.new(values: Values) -> Cursor {
  claim result.place() == values.place()

  proof checked.place_is_true(values)
  Cursor {
    message: values.message,
    order: values.order,
    form: values.form,
    types: TypeReader(values.signature, values.form),
    next_size: first_size(values.signature, values.form),
    at: values.layout.start,
    end: values.layout.end,
    ceiling: values.layout.ceiling,
  }
}

inline fn first_size(codes: [u8], form: Form) -> Size {
  proved require are_types(codes) and (form is :series or codes.size == 0 or is_type(codes))
  claim result == if codes.size == 0 { 0 } else { end_of_type(codes, 0) }

  if form is :series and not codes.is_empty() { signatures.type_end(codes, 0) } else { codes.size }
}

pub inline fn Cursor.is_done(self) -> Bool {
  claim result == @place().is_done()

  if @form is :elements { @at == @end } else { @types.codes.is_empty() }
}

pub inline fn Cursor.next_type(self) -> [u8] {
  proved require not @is_done()
  claim result == @place().first().types and is_type(result)

  @types.codes[..@next_size]
}

// The next value, ready to be read or moved.
pub fn Cursor.value(self) -> Values {
  proved require not @is_done()
  claim result.are_those_at(@place().first())

  proof places.first_and_next(@place())
  proof places.without_padding(@place().first())
  signature = @next_type()
  layout = survey.one(@message, @at, signature, @order, @ceiling)
  proof seams.once(Seams { at: layout.start }, @message, @order, signature)
  checked.surveyed(@message, signature, @order, :single, layout)
}

// The type of the keys, if this is in a dictionary.
pub fn Cursor.key_type(self) -> u8? {
  if @is_in_array and @types.codes is ['{', code, ..] and signatures.is_basic(code) {
    code
  } else {
    none
  }
}

// The encoded key of the next value, which is a dict entry.
pub inline fn Cursor.next_key(self) -> [u8] {
  proved require not @is_done() and @key_type() is not none

  start = round_up(@at, 8)
  @message[start..survey.end_of_basic(@message, start, @types.codes[1], @order)]
}

// The start of what the next value holds, or none if it's a basic value.
pub fn Cursor.inside(self) -> Cursor? {
  proved require not @is_done()
  claim result?.place() == @place().inside()
  claim if result is some(inside) {
    inside.place().last().at == @place().next().at
      and (inside.ceiling.depth < @ceiling.depth or inside.is_done())
  }

  proof places.first_and_next(@place())
  proof places.contents(@place())
  proof places.without_padding(@place().first())
  outer = @next_type()
  start = round_up(@at, alignment_of(outer[0]))
  inner = try containers.contents_of(@message, start, outer, @order)
  is_in_array = inner.form is :elements
  Cursor {
    ..self,
    form: inner.form,
    types: TypeReader(inner.codes, inner.form),
    next_size: first_size(inner.codes, inner.form),
    at: inner.at,
    end: inner.end,
    ceiling: @ceiling.inside(is_empty: is_in_array and inner.at == inner.end),
    is_in_array,
  }
}

// Passes over the next value.
pub inline fn Cursor.step(edit self) {
  proved require not @is_done()
  claim @place() == (old self).place().next() and @has_moved_on(old self)
  claim @at > old @at

  proof places.first_and_next(@place())
  proof places.contents(@place())
  if @types.codes[0] == 'v' {
    return @step_to(survey.end_of_variant(@message, @at, @order))
  }

  // Elements all have one type, so what's remembered about it serves the next one too.
  if @form is :elements {
    return @step_to(survey.end_of_values(@message, @at, edit @types, @order))
  }

  var next = TypeReader(@next_type(), :single)
  @step_to(survey.end_of_values(@message, @at, edit next, @order))
}

// Passes over the container that's next, and reads only what `inside` hasn't passed already.
pub fn Cursor.leave(edit self, take inside: Cursor) {
  proved require not @is_done() and inside.place().last().at == @place().next().at
  claim @place() == (old self).place().next() and @has_moved_on(old self)
  claim @at > old @at

  inside.skip_all()
  @step_to(inside.at)
}

inline fn Cursor.step_to(edit self, end: Size) {
  proved require not @is_done() and end == @place().next().at
  claim @place() == (old self).place().next() and @has_moved_on(old self)
  claim @at > old @at

  proof places.first_and_next(@place())
  if @form is not :elements {
    @types = TypeReader(@types.codes[@next_size..], :series)
    @next_size = first_size(@types.codes, @form)
  }

  @at = end
}

// Passes over this many values, or over all that are left. Returns whether there were enough.
pub fn Cursor.skip(edit self, count: Int) -> Bool {
  claim @place() == (old self).place().after(count) and @has_moved_on(old self)

  if @form is :elements and number_codes.has(@types.codes[0]) { return @skip_numbers(count) }
  for done in 0..count {
    invariant @place().after(count - done) == (old self).place().after(count)

    if @is_done() { return false }
    @step()
  }

  true
}

// Numbers of one type have no padding between them, so they needn't be read.
fn Cursor.skip_numbers(edit self, count: Int) -> Bool {
  proved require places.holds_numbers(@place())
  claim @place() == (old self).place().after(count) and @has_moved_on(old self)

  if count <= 0 { return true }
  proof places.numbers(@place(), count)
  proof places.run_and_rest(@place(), count)
  width = alignment_of(@types.codes[0])
  left = (@end - @at) / width
  @at += min(count, left) * width
  count <= left
}

fn Cursor.skip_all(edit self) {
  claim @place() == (old self).place().last() and @has_moved_on(old self)

  proof if places.holds_numbers(@place()) { places.numbers(@place(), 0) }
  if @form is :elements {
    @at = @end
  } else {
    @at = survey.end_of_values(@message, @at, edit @types, @order)
    @types = TypeReader(@types.codes[@types.codes.size..], :series)
    @next_size = 0
  }
}

// Passes over up to this many values, or over all that are left, and returns them if there are any.
pub fn Cursor.run(edit self, count: Int?) -> Values? {
  spec first = (old self).place()
  claim @place() == first.past(count) and @has_moved_on(old self)
  claim if result is some(run) {
    run.are_those_at(first.run(count)) and not first.run(count).is_done()
  } else {
    first.run(count).is_done()
  }

  // No value is lost or repeated between a run and what follows it.
  claim first.pieces() == (result?.pieces() else []) + @place().pieces()

  proof if count is some(given) {
    places.run_and_rest(first, given)
  } else {
    places.all_and_none(first)
  }

  (start, types) = (@at, @types.codes)
  if count is some(given) { _ = @skip(given) } else { @skip_all() }
  if @at == start { return none }
  signature = if @form is :elements { types } else { types[..types.size - @types.codes.size] }
  proof places.without_padding(first.run(count))
  layout = survey.series(@message, start, @at, signature, @form, @order, @ceiling)
  checked.surveyed(@message, signature, @order, @form, layout)
}

// Whether any of the values that are left is a descriptor or holds one. It may pass over some.
// allow(may-not-terminate): that's proved under the `must terminate` in splice.stet.
pub fn Cursor.finds_descriptor(edit self) -> Bool {
  claim result == (descriptor_count((old self).place().pieces()) > 0)
  claim @has_moved_on(old self)
  decreases if @is_done() { 0 } else { @ceiling.depth + 1 }

  proof places.clear_by_types(@place())
  if not @ceiling.may_hold_descriptors
      or @is_done()
      or not signatures.may_hold_descriptors(@types.codes) {
    return false
  }

  while not @is_done() {
    invariant descriptor_count(@place().pieces()) == descriptor_count((old self).place().pieces())
    decreases @message.size - @at

    proof places.first_and_next(@place())
    proof places.contents(@place())
    if @types.codes[0] == 'h' { return true }
    var inside = @inside() else {
      @step()
      continue
    }

    if inside.finds_descriptor() { return true }
    @leave(inside)
  }

  false
}
