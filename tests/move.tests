import random
import splice { Order, Values, join }
import ./plain { Value, encode, encoding, signature_of }
import ./samples { filler }

// Moves the values from each of the eight positions to each other, and compares the result and its
// counts with what encoding them in both places shows.
fn check_every_move(values: [Value], source_order: Order, order: Order) {
  signature = signature_of(values)
  encodings = List.filled_by(8, start => encoding(values, filler(start), order == :big))
  reversed = if source_order == order { 0 } else { plain.ordered_size(values) }
  for start in 0..8 {
    source = encoding(values, filler(start), source_order == :big)
    parsed = Values.parse(signature, source.bytes, start, source_order)
    for new_start, expected in encodings {
      spliced = join([:values(parsed)], filler(new_start), order)
      expect spliced.bytes == expected.bytes and spliced.signature == signature.bytes
      if values.is_empty() { continue }

      // Nothing is handled but the padding in front, the numbers that are reversed, and the
      // paddings and lengths that differ. A length that's also reversed counts once.
      var handled = expected.paddings[0] + reversed, changed_paddings = 0
      for i in 1..expected.paddings.size {
        if expected.paddings[i] != source.paddings[i] {
          handled += expected.paddings[i]
          changed_paddings += 1
        }
      }

      for i, length in expected.lengths {
        if length != source.lengths[i] and source_order == order { handled += 4 }
      }

      expect spliced.handled_bytes == handled
      expect 1 <= spliced.stretches <= 1 + changed_paddings <= 4

      distance = (new_start + expected.paddings[0]) - (start + source.paddings[0])
      if distance % plain.largest_alignment(values) == 0 {
        expect spliced.stretches == 1 and spliced.handled_bytes == expected.paddings[0] + reversed
      }
    }

    expect parsed.largest_alignment() == plain.largest_alignment(values)
  }
}

test "every move gives a fresh encoding, and handles only what changed" (seed: u64, order: Order) {
  var rng = random.new(seed)
  for _ in 0..4 {
    values = samples.values(edit rng)
    for source_order in Order.all { check_every_move(values, source_order, order) }
  }
}

test "every series of three awkward values can be moved" {
  byte = Value.number('y', 1)
  long = Value.number('t', 2)
  awkward: List<Value> = [
    byte,
    :number('q', 3),
    plain.string("ab"),
    long,
    :array("t", []),
    :array("at", [:array("t", []), :array("t", [long])]),
    :array("av", [:array("v", [:variant(byte)]), :array("v", [:variant(byte), :variant(long)])]),
  ]
  check_every_move([each(awkward), each(awkward), each(awkward)], each(Order.all), :little)
}

test "a move by 4, worked by hand" {
  // An array that holds one variant, whose number needs one byte of padding.
  source: List<u8> = [12, 0, 0, 0, 1, 't', 0, 0, 9, 0, 0, 0, 0, 0, 0, 0]
  spliced = join([:values(Values.parse("av", source))], filler(4))
  expect spliced.bytes[4..] == [16, 0, 0, 0, 1, 't', 0, 0, 0, 0, 0, 0, 9, 0, 0, 0, 0, 0, 0, 0]
  expect spliced.handled_bytes == 4 + 5 and spliced.stretches == 2
}

test "bodies are joined as if they'd been encoded together" (seed: u64) {
  var rng = random.new(seed)
  bodies = List.filled_by(3, _ => samples.values(edit rng))
  signatures = bodies.map(body => signature_of(body))
  sources = bodies.map(body => encode(body))
  parts = List.filled_by(3, i => {
    values = Values.parse(signatures[i], sources[i])
    may_clash = not plain.descriptors(bodies[..i].flatten()).is_empty()
    if may_clash { splice.Part.renumbered(values, 0) } else { splice.Part.values(values) }
  })

  expect join(parts).bytes == encode(bodies.flatten())
}

test "a joined signature has at most 255 codes" {
  signature = "y".repeat(85)
  bytes = filler(85)
  third = splice.Part.values(Values.parse(signature, bytes))
  expect join([third, third, third]).signature.size == 255
  expect join([third, third, third, :values(Values.parse("y", [1]))]) fails :bad_signature
}

test "a move corrects the length of every array around the last seam" (order: Order) {
  var value = Value.variant(:number('t', 2))
  for _ in 0..6 {
    value = :variant(:array("v", [:variant(plain.string("a")), value, :variant(:number('y', 1))]))
    for source_order in Order.all { check_every_move([value], source_order, order) }
  }
}
