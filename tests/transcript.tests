// Describes all that the package makes of many inputs. test/builds.sh builds this as a program,
// with each version of the package, and compares what they print.

import random { Rng }
import ../bench/traffic
import ../src/message { Message }
import ../src/parts { Spliced, join }
import ../src/wire { Order, Problem }
import ./plain { Mail, Value, encode_mail, signature_field, signature_of }
import ./samples { damage, filler }

// One line for each of the seed's inputs.
pub fn lines(seed: u64) -> List<Text> {
  var rng = random.new(seed), all = List<Text>()
  for bytes in [
    traffic.message(edit rng, if seed % 50 == 0 { 20_000 } else { 0 }),
    encode_mail(samples.mail(edit rng)),
    long_values(edit rng),
  ] {
    all.push(describe(edit rng, bytes))
    for _ in 0..8 { all.push(describe(edit rng, damage(edit rng, bytes))) }
  }

  all
}

// A message whose texts and arrays are long enough for vector code.
fn long_values(edit rng: Rng) -> List<u8> {
  text = plain.string("x".repeat(rng.below(200)) + "é".repeat(rng.below(2)))
  path = Value.text('o', concat(["/a", "/x_9Z".repeat(rng.below(20)), "z".repeat(rng.below(5))]))
  code = "qut"[rng.below(3)]
  numbers = List.filled_by(rng.between(1, 70), _ => Value.number(code, rng.next() >> 48))
  rows = numbers.map(number => Value.structure([:number('y', 1), number, :number('b', 1)]))
  var body =
    [text, path] + [numbers, rows].map(items => Value.array(signature_of(items[..1]), items))
  rng.shuffle(edit body)
  member = plain.string("x".repeat(rng.between(1, 200)))
  sender = plain.string(samples.name(edit rng, 7))
  fields: List<(u8, Value)> = [(1, path), (3, member), (7, sender), signature_field(body)]
  encode_mail(Mail { is_big: rng.chance(0.5), fields, body })
}

fn describe(edit rng: Rng, bytes: [u8]) -> Text {
  parsed = Message.parse(bytes) catch problem { return "refused: {problem}" }
  var line = "accepted: {parsed.field(:interface)?.text()?.size else -1}"
  line.add(outcome(() => parsed.splice([:set(:sender, :string(":1.42"))])))
  line.add(outcome(() => parsed.splice([:remove(:path)], [:byte(1), :values(parsed.body)])))
  line.add(outcome(() => parsed.splice([:set_serial(0x102_0304), :set_kind(4), :set_flags(1)])))
  for values in [parsed.body] + parsed.body.items().filter_map(item => item.inside()) {
    before = filler(rng.below(8))
    for order in Order.all {
      line.add(outcome(() => join([:values(values)], before, order)))
      line.add(outcome(() => join([:renumbered(values, 3)], before, order)))
    }
  }

  line
}

fn outcome(attempt: fn() -> Spliced fails Problem) -> Text {
  made = attempt() catch problem { return ", {problem}" }
  var digest: u64 = 0
  for byte in made.bytes + made.signature { digest = (digest ^ byte) *% 0x100_0000_01b3 }
  ", {digest.hex(16)} {made.handled_bytes} {made.stretches}"
}

test "a transcript has both messages that are accepted and ones that are refused" {
  all = List.filled_by(4, seed => lines(u64(seed))).flatten()
  expect all.count(line => line.starts_with("accepted")) > 12
  expect all.count(line => line.starts_with("refused")) > 12
}
