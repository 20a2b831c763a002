// Checks that empty arrays of a long type take at most three times as long as the same bytes with a
// short one.
import ../splice { Message, Part, Problem, Values, join }

const mebibyte = 1024 * 1024

// Its kind, 5, needs no fields.
const empty_message: [u8; 16] = ['l', 5, 0, 1, 0, 0, 0, 0, 1, 0, 0, 0, 0, 0, 0, 0]

// A time that's too short to compare.
const instant = 20us

fn time_of(work: fn() -> Int fails Problem) -> Duration {
  start = Clock.monotonic()
  if work() < 0 { panic("the work has no result") }
  Clock.monotonic() - start
}

// Other work shares the machine, so the two take turns, and each gets its best time.
fn keeps_up(
  what: Str,
  rounds: Int,
  short: [u8],
  long: [u8],
  work: fn([u8]) -> Int fails Problem,
) -> Bool {
  var short_time = 1h, long_time = 1h
  for _ in 0..rounds {
    short_time = min(short_time, time_of(() => work(short)))
    long_time = min(long_time, time_of(() => work(long)))
  }

  is_quick = long_time <= max(short_time, instant) * 3
  if not is_quick {
    Console.print("{what} takes {long_time}, against {short_time}")
  }

  is_quick
}

fn with_body(part: Part) -> List<u8> { Message.parse(empty_message).splice([], [part]).bytes }

fn with_field(take part: Part) -> List<u8> {
  Message.parse(empty_message).splice([:set(:other(20), part)]).bytes
}

// An array of this many zeros, whose elements are empty arrays or structs that hold one.
fn zeros(size: Size, element: Str) -> List<u8> {
  var bytes = List<u8>()
  bytes.put_le32(u32(size))
  bytes.grow_by(size + if element[0] == '(' { 4 } else { 0 }, 0)
  bytes
}

fn zeros_in(size: Size, element: Str, place: fn(Part) -> List<u8> fails Problem) -> List<u8> {
  (signature, bytes) = ("a{element}", zeros(size, element))
  place(:values(Values.parse(signature, bytes)))
}

fn in_arrays_of_variants(take part: Part) -> List<u8> {
  for _ in 0..30 { part = :array("v", [:variant(part)]) }
  with_body(part)
}

fn step_down(bytes: [u8]) -> Int {
  var values = Message.parse(bytes).body
  for _ in 0..60 { values = values.inside() else return -1 }
  values.start()
}

fn check_large_inputs() -> Bool {
  ys = "y".repeat(247)
  var are_quick = true
  for (short, long, size) in [
    ("aa(yh)", "aa({ys}h)", 4),
    ("aa(yh)", "aa({"(y)".repeat(82)}h)", 4),
    ("(aa(yh)u)", "(aa({ys[2..]}h)u)", 8),
  ] {
    bodies = [short, long].map(element => zeros_in(8 * mebibyte, element, part => with_body(part)))
    are_quick &= keeps_up("editing a{long}", 3, bodies[0], bodies[1], bytes => {
      last = splice.Edit.remove([:at(0), :at(8 * mebibyte / size - 1)])
      join([Message.parse(bytes).body.edited([last])], order: :big).bytes.size
    })
  }

  elements: List<Text> = ["aa(yh)", "aa({ys}h)"]
  fields = elements.map(element => zeros_in(64 * mebibyte - 264, element, part => with_field(part)))
  are_quick &= keeps_up("dropping a field", 2, fields[0], fields[1], bytes => {
    Message.parse(bytes).splice([:remove_unknown]).bytes.size
  })

  nests =
    elements.map(element => zeros_in(8 * mebibyte, element, part => in_arrays_of_variants(part)))
  are_quick & keeps_up("stepping down", 2, nests[0], nests[1], bytes => step_down(bytes))
}

fn main() -> u8 {
  if check_large_inputs() { 0 } else { 1 }
}
