// Splices the largest arrays and messages that the format allows, and some that are just too large.
import ../splice { Message, Order, Part, Problem, Values, join }
import ./support/checks { array_limit, check }

const message_limit = 128 * 1024 * 1024

fn check_refused(what: Str, expected: Problem, attempt: fn() -> Size fails Problem) {
  size = attempt() catch problem {
    return check("{what} is refused as such", problem == expected)
  }

  panic("{what} was accepted, with {size} bytes")
}

fn add_byte_array(edit bytes: List<u8>, size: Size) {
  bytes.put_le32(u32(size))
  bytes.grow_by(size, 7)
}

// The bytes that come before the fields of a message whose kind, 5, needs none.
fn fixed_header(body_size: Size, fields_size: Size) -> List<u8> {
  var bytes: List<u8> = ['l', 5, 0, 1]
  for number in [body_size, 1, fields_size] { bytes.put_le32(u32(number)) }
  bytes
}

// A message of this size, whose body is two arrays of bytes.
fn large_message(size: Size) -> List<u8> {
  var bytes = fixed_header(size - 32, 10)
  bytes.extend([8, 1, 'g', 0, 4, 'a', 'y', 'a', 'y', 0, 0, 0, 0, 0, 0, 0])
  add_byte_array(edit bytes, array_limit)
  add_byte_array(edit bytes, size - bytes.size - 4)
  bytes
}

fn check_messages() {
  largest = large_message(message_limit)
  message = Message.parse(largest)
  spliced = message.splice([], [:values(message.body)])
  check("the largest message is copied", spliced.bytes == largest and spliced.handled_bytes == 6)

  relabeled = message.splice([:set_kind(6), :set_flags(1), :set_serial(0x102_0304)])
  check(
    "its kind, flags and serial can be set",
    relabeled.bytes[..12] == concat([['l', 6, 1, 1], largest[4..8], [4, 3, 2, 1]])
      and relabeled.bytes[12..] == largest[12..]
      and relabeled.handled_bytes == 12,
  )

  changes: List<splice.Change> = [:set(:reply_serial, :uint32(1))]
  check_refused("a field too many", :message_too_long, () => message.splice(changes).bytes.size)
  check_refused("a byte too many", :message_too_long, () => {
    message.splice([], [:values(message.body), :byte(1)]).bytes.size
  })

  check_refused("a longer message", :message_too_long, () => {
    Message.parse(large_message(message_limit + 1)).bytes.size
  })

  stamp: List<splice.Change> = [:set(:sender, :string(":1.42"))]
  check_refused("a sender too many", :message_too_long, () => message.splice(stamp).bytes.size)

  spliced_size = Message.parse(large_message(message_limit - 8)).splice(changes).bytes.size
  check("a message can grow to the limit", spliced_size == message_limit)
}

// A message that has only fields of 8 bytes, whose code the format doesn't define.
fn many_fields(size: Size) -> List<u8> {
  var bytes = fixed_header(0, size)
  for _ in 0..size / 8 { bytes.extend([99, 1, 'u', 0, 1, 2, 3, 4]) }
  bytes
}

// A message whose fields are one path of this many bytes, so they get the quick check.
fn one_long_field(size: Size) -> List<u8> {
  var bytes = fixed_header(0, size)
  bytes.extend([1, 1, 'o', 0])
  bytes.put_le32(u32(size - 9))
  bytes.push('/')
  bytes.grow_by(size - 10, 'x')
  bytes.grow_to((bytes.size + 1).round_up(8), 0)
  bytes
}

fn check_headers() {
  longest = one_long_field(array_limit)
  check("one field can fill a header", Message.parse(longest).splice([]).bytes == longest)
  check_refused("a longer field", :array_too_long, () => {
    Message.parse(one_long_field(array_limit + 1)).bytes.size
  })

  changes: List<splice.Change> = [:set(:reply_serial, :uint32(1))]
  full = Message.parse(many_fields(array_limit - 8)).splice(changes).bytes
  check("a header can grow to the limit", full.size == 16 + array_limit)
  cleaned = Message.parse(full).splice([:remove_unknown]).bytes
  check("a header's worth of unknown fields can be dropped", cleaned.size == 16 + 8)
  check_refused("a longer header", :array_too_long, () => {
    Message.parse(full).splice([:set(:unix_fds, :uint32(1))]).bytes.size
  })

  check_refused("a sender in a full header", :array_too_long, () => {
    Message.parse(full).splice([:set(:sender, :string(":1.42"))]).bytes.size
  })
}

// An array of variants at `start`, which is 0 or 4. They hold bytes, apart from one 64-bit number
// that's followed by `tail` of them. With no tail, the array at 4 is as long as an array can be.
fn variants(start: Size, tail: Size, order: Order = :little) -> List<u8> {
  var bytes = List.filled(start + 4, u8(0))
  for _ in 0..(array_limit - 16) / 4 { bytes.extend([1, 'y', 0, 7]) }
  bytes.extend([1, 't', 0])
  bytes.grow_to(bytes.size.round_up(8), 0)
  bytes.grow_by(8, 9)
  for _ in 0..tail { bytes.extend([1, 'y', 0, 7]) }
  length = u32(bytes.size - start - 4)
  if order is :little { bytes.store_le32(start, length) } else { bytes.store_be32(start, length) }
  bytes
}

fn check_growing_arrays(order: Order) {
  moved = join([:values(Values.parse("av", variants(0, 0)))], [0, 0, 0, 0], order)
  check("a move can grow an array to the limit", moved.bytes == variants(4, 0, order))
  if order is :little { check("little is handled", moved.handled_bytes == 4 + 5) }

  source = variants(0, 1)
  full = Values.parse("av", source)
  check_refused("an array that outgrows the limit", :array_too_long, () => {
    join([:values(full)], [0, 0, 0, 0], order).bytes.size
  })
}

fn check_new_arrays() {
  var source = List<u8>()
  add_byte_array(edit source, array_limit / 2)
  half = Part.values(Values.parse("ay", source).inside() else panic("it's an array"))
  check("two halves fill an array", join([:array("y", [half, half])]).bytes.size == 4 + array_limit)
  check_refused("an element too many", :array_too_long, () => {
    join([:array("y", [half, half, :byte(1)])]).bytes.size
  })

  check_refused("a splice of 32 GB", :message_too_long, () => {
    join([:array("y", List.filled(1000, half))]).bytes.size
  })
}

// An `a{sv}` whose one property is an array of bytes, which has its own check.
fn one_property(size: Size) -> List<u8> {
  var bytes = List<u8>()
  bytes.put_le32(u32(size + 16))
  bytes.extend([0, 0, 0, 0, 1, 0, 0, 0, 'k', 0, 2, 'a', 'y', 0, 0, 0])
  add_byte_array(edit bytes, size)
  bytes
}

fn check_properties() {
  full = one_property(array_limit - 16)
  check("a property can fill an array", Values.parse(`a{sv}`, full).bytes().size == full.size)
  check_refused("a longer property", :array_too_long, () => {
    Values.parse(`a{sv}`, one_property(array_limit - 15)).bytes().size
  })
}

// An `ah` that's as long as an array can be. Its descriptors count up from `first`.
fn descriptors(first: Size) -> List<u8> {
  var bytes = List<u8>()
  bytes.put_le32(array_limit)
  for i in 0..array_limit / 4 { bytes.put_le32(u32(first + i)) }
  bytes
}

fn check_descriptors() {
  (source, empty) = (descriptors(0), fixed_header(0, 0))
  body = [Part.renumbered(Values.parse("ah", source), 7)]
  files = u32(array_limit / 4 + 7)
  check("a full array is renumbered", join(body).handled_bytes == array_limit)

  spliced = Message.parse(empty).splice([:set(:unix_fds, :uint32(files))], body).bytes
  check("its files can be declared", Message.parse(spliced).body.bytes() == descriptors(7))
  check_refused("a file too few", :undeclared_descriptor(files - 1), () => {
    Message.parse(empty).splice([:set(:unix_fds, :uint32(files - 1))], body).bytes.size
  })

  check_refused("taking one from a body that's kept", :undeclared_descriptor(files - 1), () => {
    Message.parse(spliced).splice([:set(:unix_fds, :uint32(files - 1))]).bytes.size
  })
}

fn main() {
  check_messages()
  check_headers()
  for order in Order.all { check_growing_arrays(order) }
  check_new_arrays()
  check_properties()
  check_descriptors()
}
