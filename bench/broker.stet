// Times a broker on a stream of traffic, and prints a digest of all that it sends.
//
//     broker [MESSAGES [PASSES]]

import random { Rng }
import ../splice { Message, Part, Spliced, Values }
import ./traffic { Stream }

const routes = "org.example.Router/partition-12/queue/high-priority/shard-7/replica"
const senders: List<Text> = [":1.7", ":1.42", ":1.365", ":1.2048", ":1.31337"]

// Stands for the sockets. It hashes every byte only if it's thorough, since that takes longer than
// a splice does.
type Outbox { is_thorough: Bool, digest: u64 = 0, buffer: List<u8> = [] }

fn Outbox.note(edit self, number: Int) { @digest = (@digest ^ u64.wrap(number)) *% 0x100_0000_01b3 }

fn Outbox.send(edit self, take spliced: Spliced) {
  @note(spliced.bytes.size + spliced.signature.size + spliced.handled_bytes + spliced.stretches)
  if @is_thorough {
    for byte in spliced.bytes { @note(byte) }
    for byte in spliced.signature { @note(byte) }
  }

  @buffer = take spliced.bytes
}

fn route(stream: Stream, edit outbox: Outbox) {
  var rng = random.new(2), recent = List<Message>(), body = List<Part>()
  for index in 0..stream.ends.size {
    message = Message.parse(stream.message(index))
    outbox.note((message.field(:destination)?.text() else "").size)
    outbox.note((message.field(:member)?.text() else "").size)
    sender = senders[rng.below(senders.size)]
    outbox.send(message.splice([:set(:sender, :string(sender))], buffer: outbox.buffer.take()))

    if recent.size == 8 and rng.below(4) == 0 {
      body.clear()
      body.push(:string(routes[..rng.between(1, routes.size)]))
      body.push(:values(message.body))
      for back in 1..=rng.between(1, 7) { body.push(:values(recent[(index - back) % 8].body)) }
      outbox.send(message.splice([:set(:sender, :string(sender))], body, outbox.buffer.take()))
    }

    if recent.size == 8 and rng.below(10) == 0 {
      other = recent[rng.below(8)]
      value = descend(edit rng, message.body, rng.between(1, 4))
      parts: List<Part> = [:values(other.body), wrap(edit rng, value)]
      outbox.send(other.splice([], parts, outbox.buffer.take()))
    }

    if recent.size < 8 { recent.push(message) } else { recent[index % 8] = message }
  }
}

// Returns one of the first few values, or a value that's up to `levels` containers inside it.
// allow(deep-input): it's asked for at most four levels.
fn descend(edit rng: Rng, values: Values, levels: Int) -> Values {
  from values
  decreases levels

  var chosen = values, left = rng.between(2, 8)
  for item in values.items() {
    chosen = item
    left -= 1
    if item.signature[0] is 'a' | 'v' or left == 0 { break }
  }

  if levels > 0 and chosen.inside() is some(inside) and not inside.bytes().is_empty() {
    return descend(edit rng, inside, levels - 1)
  }

  chosen
}

fn wrap(edit rng: Rng, value: Values) -> Part {
  from value

  if value.signature[0] == '{' { return :array(value.signature, [:values(value)]) }
  match rng.below(3) {
    0 => :variant(:values(value))
    1 => :structure([:uint32(7), :values(value)])
    else => :array(value.signature, [:values(value)])
  }
}

fn main() {
  args = Env.args()
  count = Size.of(args.get(0)?.to_int() else 3_000_000) else panic("a count can't be negative")
  passes = args.get(1)?.to_int() else 5
  stream = traffic.stream(1, count)

  var outbox = Outbox { is_thorough: true }, times = List<Duration>()
  route(stream, edit outbox)
  outbox.is_thorough = false
  for _ in 0..passes {
    start = Clock.monotonic()
    route(stream, edit outbox)
    times.push(Clock.monotonic() - start)
  }

  Console.print("{count} messages, {stream.bytes.size} bytes, digest {outbox.digest.hex(16)}")
  if times.min() is some(best) and count > 0 {
    each_ns = best.float_seconds() * 1e9 / F64(count)
    Log.line("the best of {passes} passes took {best}, or {each_ns.to_fixed(1)} ns a message")
  }
}
