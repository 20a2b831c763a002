// Moves through values that have already been checked. Unlike `Values.items` and `Values.inside`,
// it enters a container without reading what's in it, so going deeper doesn't read anything twice.

import ./layout { Depth, Layout }
import ./signature as signatures
import ./survey
import ./values as checked { Form, Values }
import ./wire { Order, alignment_of, round_up }

const number_codes = ascii_set("ybnqiuxtdh")

// A place among some starting values, or among those that a container holds.
pub type Cursor {
  message: [u8],
  pub readonly order: Order,
  form: Form,
  types: [u8],  // Those of the values that are left, or the type of each of an array's elements.
  at: Size,     // Where the next value's padding starts.
  end: Size,    // Where an array's elements end. Other values end when their types do.
  depth: Depth,
  may_hold_descriptors: Bool,
  is_in_array: Bool = false,  // The starting values aren't, even if they're an array's elements.
}

pub fn Cursor.new(values: Values) -> Cursor {
  Cursor {
    message: values.message,
    order: values.order,
    form: values.form,
    types: values.signature,
    at: values.layout.start,
    end: values.layout.end,
    depth: values.layout.depth,
    may_hold_descriptors: values.layout.may_hold_descriptors,
  }
}

pub inline fn Cursor.is_done(self) -> Bool {
  if @form is :elements { @at == @end } else { @types.is_empty() }
}

pub inline fn Cursor.next_type(self) -> [u8] {
  proved require not @is_done()

  if @form is :elements { @types } else { @types[..signatures.type_end(@types, 0)] }
}

// The next value, ready to be read or moved.
pub fn Cursor.value(self) -> Values {
  proved require not @is_done()

  signature = @next_type()
  @values_with(signature, :single, survey.one(@message, @at, signature, 0, @order).0)
}

inline fn Cursor.values_with(self, signature: [u8], form: Form, found: Layout) -> Values {
  var layout = found
  layout.depth = @depth
  layout.may_hold_descriptors = @may_hold_descriptors
  checked.surveyed(@message, signature, @order, form, layout)
}

// The type of the keys, if this is in a dictionary.
pub fn Cursor.key_type(self) -> u8? {
  if @is_in_array and @types is ['{', code, ..] { code } else { none }
}

// The encoded key of the next value, which is a dict entry.
pub inline fn Cursor.next_key(self) -> [u8] {
  proved require not @is_done() and @key_type() is not none

  start = round_up(@at, 8)
  @message[start..survey.end_of_basic(@message, start, @types[1], @order)]
}

// The start of what the next value holds, or none if it's a basic value.
pub fn Cursor.inside(self) -> Cursor? {
  proved require not @is_done()

  outer = @next_type()
  start = round_up(@at, alignment_of(outer[0]))
  (form, types, at, end): (Form, [u8], Size, Size) = match outer[0] {
    '(' | '{' => (:series, outer[1..outer.size - 1], start, 0)
    'a' => {
      first = round_up(start + 4, alignment_of(outer[1]))
      (:elements, outer[1..], first, first + @order.load32(@message, start))
    }
    'v' => {
      nul_at = start + 1 + Int(@message[start])
      (:single, @message[start + 1..nul_at], nul_at + 1, 0)
    }
    else => return none
  }

  depth = checked.depth_inside(@depth, form is :elements and at == end)
  Cursor { ..self, form, types, at, end, depth, is_in_array: form is :elements }
}

// Passes over the next value.
pub inline fn Cursor.step(edit self) {
  proved require not @is_done()

  if @types[0] == 'v' {
    return @step_to(survey.end_of_variant(@message, @at, @order))
  }

  @step_to(survey.end_of_values(@message, @at, @next_type(), @order))
}

// Passes over the container that's next, and reads only what `inside` hasn't passed already.
pub fn Cursor.leave(edit self, take inside: Cursor) {
  proved require not @is_done()

  inside.skip_all()
  @step_to(inside.at)
}

inline fn Cursor.step_to(edit self, end: Size) {
  proved require not @is_done()

  if @form is not :elements { @types = @types[@next_type().size..] }
  @at = end
}

// Passes over this many values, or over all that are left. Returns whether there were enough.
pub fn Cursor.skip(edit self, count: Int) -> Bool {
  if @form is :elements and number_codes.has(@types[0]) { return @skip_numbers(count) }
  for _ in 0..count {
    if @is_done() { return false }
    @step()
  }

  true
}

// Numbers of one type have no padding between them, so they needn't be read.
fn Cursor.skip_numbers(edit self, count: Int) -> Bool {
  if count <= 0 { return true }
  width = alignment_of(@types[0])
  left = (@end - @at) / width
  @at += min(count, left) * width
  count <= left
}

fn Cursor.skip_all(edit self) {
  if @form is :elements {
    @at = @end
  } else {
    @at = survey.end_of_values(@message, @at, @types, @order)
    @types = @types[@types.size..]
  }
}

// Passes over up to this many values, or over all that are left, and returns them if there are any.
pub fn Cursor.run(edit self, count: Int?) -> Values? {
  (start, types) = (@at, @types)
  if count is some(given) { _ = @skip(given) } else { @skip_all() }
  if @at == start { return none }
  signature = if @form is :elements { types } else { types[..types.size - @types.size] }
  @values_with(signature, @form, survey.series(@message, start, @at, signature, @order))
}

// Whether any of the values that are left is a descriptor or holds one. It may pass over some.
pub fn Cursor.finds_descriptor(edit self) -> Bool {
  if not @may_hold_descriptors or @types.all(code => code is not 'h' | 'v') { return false }
  while not @is_done() {
    if @types[0] == 'h' { return true }
    var inside = @inside() else {
      @step()
      continue
    }

    if inside.finds_descriptor() { return true }
    @leave(inside)
  }

  false
}
