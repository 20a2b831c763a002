// Encoded values that have been checked, and are ready to be moved.

import ./signature as signatures
import ./walk { Layout }
import ./wire { Order, Problem, alignment_of, max_message_size, padding }

// A series of well-formed values, which is borrowed from the message that they're in.
pub type Values {
  pub readonly message: [u8],
  pub readonly signature: [u8],  // For the elements of an array, this is the type of each.
  pub readonly order: Order,
  pub readonly layout: Layout,
}

// Checks the values that fill `message` from `start` to its end. Their alignment is counted from
// the start of `message`, and nothing before `start` is read.
pub fn Values.parse(
  signature: [u8],
  message: [u8],
  start: Size = 0,
  order: Order = :little,
) -> Values fails Problem {
  if message.size > max_message_size { fail :message_too_long }
  if start > message.size { fail :overrun(start) }
  if not signatures.is_valid(signature) { fail :bad_signature }
  layout = walk.sequence(message, start, signature, order)
  if layout.end < message.size { fail :trailing_bytes(layout.end) }
  Values { message, signature, order, layout }
}

// Where the first value starts in its message, after any padding.
pub fn Values.start(self) -> Size { @layout.start }

// The values as they're encoded in their message.
pub fn Values.bytes(self) -> [u8] { @message[@layout.start..@layout.end] }

// The largest alignment of any of the values, including those inside containers and variants. If
// they're moved by a multiple of this, they're copied whole.
pub fn Values.largest_alignment(self) -> Int { @layout.alignment }

// Values whose alignment is 1 hold no number of several bytes, so they suit either byte order.
pub fn Values.reads_the_same_in(self, order: Order) -> Bool {
  @order == order or @layout.alignment == 1
}

// Each of the values in turn.
pub fn Values.items(self) -> Items {
  Items {
    message: @message[..@layout.end],
    signature: @signature,
    order: @order,
    at: @layout.start,
  }
}

// What a container holds: a struct's or a dict entry's members, an array's elements, or a variant's
// value. It's none unless this is exactly one container.
pub fn Values.inside(self) -> Values? {
  if not @is_single() { return none }
  message = @message[..@layout.end]
  start = @layout.start
  match @signature[0] {
    '(' | '{' => walk_again(message, start, @signature[1..@signature.size - 1], @order)
    'v' => in_variant(message, start, @order)
    'a' => {
      element = @signature[1..]
      first = start + 4 + padding(start + 4, alignment_of(element[0]))
      layout = walk.elements(message, first, element, @order) catch _ { panic(already_checked) }
      Values { message, signature: element, order: @order, layout }
    }
    else => none
  }
}

// The contents, if this is exactly one string, object path or signature.
pub fn Values.text(self) -> Str? {
  if not (@is_single() and @signature[0] is 's' | 'o' | 'g') { return none }
  length_size = alignment_of(@signature[0])
  @message[@layout.start + length_size..@layout.end - 1].utf8() else panic(already_checked)
}

// The number, if this is exactly one value of the type `u`.
pub fn Values.uint32(self) -> u32? {
  if @is_single() and @signature == "u" { @order.load32(@message, @layout.start) } else { none }
}

fn Values.is_single(self) -> Bool {
  @layout.repeats == 1
    and not @signature.is_empty()
    and signatures.type_end(@signature, 0) == @signature.size
}

pub type Items { message: [u8], signature: [u8], order: Order, at: Size, type_at: Size = 0 }

pub Items is Iterator {
  fn next(edit self) -> Values? {
    // Every value takes at least a byte, so they run out when the bytes do.
    if @at == @message.size { return none }
    type_end = signatures.type_end(@signature, @type_at)
    item = walk_again(@message, @at, @signature[@type_at..type_end], @order)
    @at = item.layout.end
    @type_at = if type_end == @signature.size { 0 } else { type_end }
    item
  }
}

// The value in the variant at `at`, which has been checked.
pub fn in_variant(message: [u8], at: Size, order: Order) -> Values {
  nul_at = at + 1 + Int(message[at])
  walk_again(message, nul_at + 1, message[at + 1..nul_at], order)
}

const already_checked = "every part of some well-formed values is well formed"

// A part of some values has seams of its own, and it takes another walk to find them.
fn walk_again(message: [u8], at: Size, signature: [u8], order: Order) -> Values {
  layout = walk.sequence(message, at, signature, order) catch _ { panic(already_checked) }
  Values { message, signature, order, layout }
}
