// Compares what the package accepts with what a plain decoder does, on messages that are damaged.

import random
import splice { Message, Order, Values, join }
import ./plain { encode, encode_mail, signature_of }
import ./plain_decoder { decode, decode_mail }
import ./samples { damage, filler }

test "damaged values are refused, or else moved correctly" (seed: u64, order: Order) {
  var rng = random.new(seed)
  values = samples.values(edit rng)
  start = rng.below(8)
  original = encode(values, filler(start), order == :big)
  for round in 0..40 {
    types = signature_of(values)
    signature = if round < 10 { damage(edit rng, types) } else { copy types.bytes }
    bytes = if round < 10 { copy original } else { damage(edit rng, original) }

    if decode(signature, bytes, start, order == :big) is some(decoded) {
      parsed = Values.parse(signature, bytes, start, order)
      before = filler(rng.below(8))
      expect join([:values(parsed)], before, :little).bytes == encode(decoded, before, false)
      expect join([:values(parsed)], before, :big).bytes == encode(decoded, before, true)
    } else {
      expect Values.parse(signature, bytes, start, order) fails _
    }
  }
}

test "a damaged message is refused, or else spliced correctly" (seed: u64) {
  var rng = random.new(seed)
  original = encode_mail(samples.mail(edit rng))
  for _ in 0..40 {
    bytes = damage(edit rng, original)
    var expected = decode_mail(bytes) else {
      expect Message.parse(bytes) fails _
      continue
    }

    expected.fields.retain(field => field.0 != 7)
    expected.fields.push((7, plain.string(":1.42")))
    expect Message.parse(bytes).splice([:set(:sender, :string(":1.42"))]).bytes
      == encode_mail(expected)
  }
}
