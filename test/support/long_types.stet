// Checks that empty arrays of a long type take at most three times as long as the same bytes with a
// short one, wherever they are and whatever is done with them. test/long_types.sh builds and runs
// it.
import ../../bench/shapes { empty_message }
import ../../splice { Change, Edit, Message, Part, Problem, Values, join }
import ./checks { time_of }

const mebibyte = 1024 * 1024

// A time that's too short to compare.
const instant = 20us

// Other work shares the machine, so the two take turns, and each gets its best time. If only the
// short one may have had a quiet moment so far, they take more turns.
fn keeps_up<T>(
  what: Str,
  rounds: Int,
  short: T,
  long: T,
  work: fn(T) -> Int fails Problem,
) -> Bool {
  var short_time = 1h, long_time = 1h
  for done in 1..=5 * rounds {
    short_time = min(short_time, time_of(() => work(short), rounds: 1, least: 0))
    long_time = min(long_time, time_of(() => work(long), rounds: 1, least: 0))
    if done >= rounds and long_time <= max(short_time, instant) * 3 { return true }
  }

  Console.print("{what} takes {long_time}, against {short_time}")
  false
}

fn with_body(part: Part) -> List<u8> { Message.parse(empty_message).splice([], [part]).bytes }

fn with_field(take part: Part) -> List<u8> {
  Message.parse(empty_message).splice([:set(:other(20), part)]).bytes
}

// An array of this many zeros, whose elements are empty arrays or structs that hold one.
fn zeros(size: Size, element: Str) -> List<u8> {
  var bytes = List<u8>()
  bytes.put_le32(u32(size))
  bytes.grow_by(size + if element[0] == '(' { 4 } else { 0 }, 0)
  bytes
}

fn zeros_in(size: Size, element: Str, place: fn(Part) -> List<u8> fails Problem) -> List<u8> {
  (signature, bytes) = ("a{element}", zeros(size, element))
  place(:values(Values.parse(signature, bytes)))
}

fn in_arrays_of_variants(take part: Part) -> List<u8> {
  for _ in 0..30 { part = :array("v", [:variant(part)]) }
  with_body(part)
}

fn step_down(bytes: [u8]) -> Int {
  var values = Message.parse(bytes).body
  for _ in 0..60 { values = values.inside() else return -1 }
  values.start()
}

fn check_large_inputs() -> Bool {
  ys = "y".repeat(247)
  var are_quick = true
  for (short, long, size) in [
    ("aa(yh)", "aa({ys}h)", 4),
    ("aa(yh)", "aa({"(y)".repeat(82)}h)", 4),
    ("(aa(yh)u)", "(aa({ys[2..]}h)u)", 8),
  ] {
    bodies = [short, long].map(element => zeros_in(8 * mebibyte, element, part => with_body(part)))
    are_quick &= keeps_up("editing a{long}", 3, bodies[0], bodies[1], bytes => {
      last = Edit.remove([:at(0), :at(8 * mebibyte / size - 1)])
      join([Message.parse(bytes).body.edited([last])], order: :big).bytes.size
    })
  }

  elements: List<Text> = ["aa(yh)", "aa({ys}h)"]
  fields = elements.map(element => zeros_in(64 * mebibyte - 264, element, part => with_field(part)))
  are_quick &= keeps_up("dropping a field", 2, fields[0], fields[1], bytes => {
    Message.parse(bytes).splice([:remove_unknown]).bytes.size
  })

  nests =
    elements.map(element => zeros_in(8 * mebibyte, element, part => in_arrays_of_variants(part)))
  are_quick & keeps_up("stepping down", 2, nests[0], nests[1], bytes => step_down(bytes))
}

// Where the empty arrays are, in each element of one larger array.
type Place =
  | alone
  | first_member
  | last_member
  | inner_member
  | two_members
  | dictionary
  | beside_variant
  | in_variant
  | in_arrays
  | in_arrays_of_structs

fn in_array(element: Str, take part: Part, count: Size = 1) -> Part {
  :array(element, List.filled(count, part))
}

// Returns a message with that larger array as a field, and as its body. The empty arrays' elements
// would be of the type `inner`. A descriptor follows in the body, so that moves look for others.
fn sample(place: Place, inner: Str, count: Size) -> List<u8> {
  (empty, array) = (Part.array(inner, []), "a{inner}")
  (outer, pair) = ("a{array}", "({array}u)")
  outer_pair = "(a{pair}u)"
  in_pair = Part.structure([empty, :uint32(0)])
  (element, part): (Text, Part) = match place {
    :alone => (array, empty)
    :first_member => (pair, in_pair)
    :last_member => ("({array})", :structure([empty]))
    :inner_member => ("({pair}y)", :structure([in_pair, :byte(0)]))
    :two_members => ("({array}{array})", :structure([empty, empty]))
    :dictionary => ("\{y{array}}", :entry([:byte(0), empty]))
    :beside_variant => ("({array}v)", :structure([empty, :variant(:array("(yy)", []))]))
    :in_variant => ("v", :variant(in_array(pair, in_pair, 100)))
    :in_arrays => ("a{outer}", in_array(outer, in_array(array, empty)))
    :in_arrays_of_structs =>
      ("a{outer_pair}", in_array(outer_pair, :structure([in_array(pair, in_pair), :uint32(0)])))
  }

  all = in_array(element, part, count)
  descriptor = Part.values(Values.parse("h", [0, 0, 0, 0]))
  changes: List<Change> = [:set(:other(20), all), :set(:unix_fds, :uint32(1))]
  Message.parse(empty_message).splice(changes, [all, descriptor]).bytes
}

// allow(may-not-terminate): no value is more than 64 levels deep.
fn count_all(values: Values) -> Int {
  var count = 0
  for item in values.items() {
    count += 1 + if item.inside() is some(inside) { count_all(inside) } else { 0 }
  }

  count
}

type Job =
  | parse
  | find_field
  | drop_field
  | count_items
  | visit_all
  | look_up
  | remove_one
  | remove_many
  | rebuild_many
  | reverse_numbers
  | renumber
  | move_field
  | move_items

fn run(job: Job, message: Message, count: Size) -> Int {
  body = message.body
  match job {
    :parse => Message.parse(message.bytes).body.start()
    :find_field => message.field(:other(20))?.start() else -1
    :drop_field => message.splice([:remove_unknown], []).bytes.size
    :count_items => body.items().first()?.inside()?.items().count() else -1
    :visit_all => count_all(body)
    :look_up => body.lookup([:at(0), :at(count - 1)])?.start() else -1
    :remove_one => join([body.edited([:remove([:at(0), :at(count - 1)])])]).bytes.size
    :remove_many => {
      removals = List.filled_by(count / 2, i => Edit.remove([:at(0), :at(2 * i)]))
      join([body.edited(removals)]).bytes.size
    }
    :rebuild_many => {
      nothing = Part.values(Values.parse("", []))
      edits = List.filled_by(count / 4, i => Edit.append([:at(0), :at(4 * i)], nothing))
      join([body.edited(edits)]).bytes.size
    }
    :move_items => {
      elements = body.items().first()?.inside() else return -1
      parts = elements.items().map(item => Part.renumbered(item, 1))
      join([:array(elements.signature, parts)], order: :big).bytes.size
    }
    :reverse_numbers => join([:values(body)], order: :big).bytes.size
    :renumber => join([:renumbered(body, 1)], onto: [0, 0, 0, 0]).bytes.size
    // A field's value doesn't come with its depth, so it's walked again.
    :move_field => join([:variant(:values(message.field(:other(20)) else return -1))]).bytes.size
  }
}

// The long type is a struct whose members repeat one of these, inside some arrays.
const fillings: List<(Size, Text)> = [
  (1, "y"),
  (1, "(y)"),
  (1, `a{yy}`),
  (1, "((((((((y))))))))"),
  (1, "aaaaaaaaaaaay"),
  (28, "y"),
]

fn check_every_job(place: Place, arrays: Size, filling: Str, last: Str) -> Bool {
  size = (if place is :two_members { 121 } else { 239 }) - arrays
  count = if place is :in_variant { 100 } else { 4000 }
  inner_types: List<Text> = [
    "a(y{last})",
    "{"a".repeat(arrays)}({filling.repeat(size / filling.size)}{last})",
  ]
  sources = inner_types.map(inner => sample(place, inner, count))
  messages = sources.map(source => Message.parse(source))
  var are_quick = true
  for job in Job.all {
    what = "{job}, for {place} and many of {filling} before {last} in {arrays} arrays,"
    are_quick &= keeps_up(what, 9, messages[0], messages[1], message => run(job, message, count))
  }

  are_quick
}

fn main() -> u8 {
  var are_quick = check_large_inputs()
  for place in Place.all {
    for (arrays, filling) in fillings {
      // Whether the type could hold a descriptor is only known at its end.
      for last in ["h", "u"] { are_quick &= check_every_job(place, arrays, filling, last) }
    }
  }

  if are_quick { 0 } else { 1 }
}
