// A program that uses the package. A broker stamps a call with its sender, combines two calls, and
// then moves some values about.
import ../splice { Message, Part, Spliced, join }

// This is the shortest call. It has the path "/" and the member "M", and no body.
const shortest_call: List<u8> = concat([
  "l\x01\0\x01\0\0\0\0\x01\0\0\0\x1a\0\0\0",
  "\x01\x01o\0\x01\0\0\0/\0\0\0\0\0\0\0",
  "\x03\x01s\0\x01\0\0\0M\0\0\0\0\0\0\0",
])

// A broker would read such calls from its clients.
fn make_call(argument: Part) -> List<u8> {
  changes: List<splice.Change> = [
    :set(:path, :object_path("/lamps")),
    :set(:member, :string("Dim")),
  ]
  Message.parse(shortest_call).splice(changes, [argument]).bytes
}

fn report(title: Str, spliced: Spliced) {
  stretches = Int(spliced.stretches).with_noun("stretch", "stretches")
  Console.print(
    "{title}: {spliced.bytes.size} bytes, {spliced.handled_bytes} handled, the rest in {stretches}"
  )
}

fn main() {
  rooms = Part.array("s", List.filled(100, Part.string("kitchen")))
  level = Part.structure([:string("percent"), :uint32(40)])
  first_bytes = make_call(:string("evening"))
  second_bytes = make_call(:array("v", [:variant(rooms), :variant(level)]))

  first = Message.parse(first_bytes)
  second = Message.parse(second_bytes)
  report("Stamped", second.splice([:set(:sender, :string(":1.42"))]))
  report("Combined", first.splice([], [:values(first.body), :values(second.body)]))

  // The struct at the end of this body is aligned to 8. A move by 4 changes the padding before it,
  // and the length of the array around it.
  report("Moved by 4", join([:values(second.body)], onto: [1, 2, 3, 4]))
  report("Moved by 8", join([:values(second.body)], onto: [1, 2, 3, 4, 5, 6, 7, 8]))

  variant = second.body.inside()?.items().first() else panic("the body is an array of two variants")
  report("Taken out", join([:values(variant.inside() else panic("a variant holds a value"))]))
}
