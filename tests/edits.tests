import splice { Edit, Message, Order, Part, Problem, Step, Values, join }
import ./helpers { call, in_variants, key }
import ./path_samples { properties, property }
import ./plain { Value, encode, string }
import ./samples { words }

fn at(positions: [Size]) -> List<Step> { positions.map(position => Step.at(position)) }

fn strings(texts: [Str]) -> Value { :array("s", texts.map(text => string(text))) }

test "properties are replaced, removed and added by key" (order: Order) {
  source = encode([properties()], is_big: order == :big)
  edited = Values.parse(`a{sv}`, source, 0, order).edited([
    :replace([:at(0), key("a"), :at(0)], :string("hello")),
    :remove([:at(0), key("b")]),
    :replace([:at(0), key("d")], :variant(:uint32(4))),
    :remove([:at(0), key("z"), :at(0)]),
  ])
  expect words(join([edited]).bytes)
    == "40000000 00000000 01000000 61000173 00000000 05000000 68656c6c 6f000000 01000000 "
      + "63000173 00000000 01000000 78000000 00000000 01000000 64000175 00000000 04000000"
}

test "a path or an overlap is refused with its reason and its edit" {
  source = encode([properties(), path_samples.with_repeated_key()])
  parsed = Values.parse(`a{sv}a{ss}`, source)
  (byte, b) = (Part.byte(1), Edit.remove([:at(0), key("b")]))
  (edits, expected): (List<Edit>, Problem) = each(
    ([:replace([:at(0), key("z"), :at(0)], byte)], :bad_edit(0, :leads_nowhere)),
    ([b, :append([:at(0), key("z")], byte)], :bad_edit(1, :leads_nowhere)),
    ([b, :replace(at([0, 1, 1, 0]), byte)], :bad_edit(1, :overlap)),
    ([:replace(at([0, 1, 1, 0]), byte), :remove(at([9])), b], :bad_edit(2, :overlap)),
    ([b, :remove(at([0, 1]))], :bad_edit(1, :overlap)),
    ([:remove([:at(1), key("k")])], :bad_edit(0, :repeated_key)),
    ([:remove([])], :bad_edit(0, :empty_path)),
    ([:replace([], byte)], :bad_edit(0, :empty_path)),
    ([:append(at([0, 0, 0]), byte)], :bad_edit(0, :not_a_container)),
    ([:remove([:at(0), :key(:string("\0"))])], :bad_edit(0, :bad_key)),
    ([:remove([:at(1), :key(byte)]), :remove(at([0, 0, 0, 0]))], :bad_edit(0, :no_dictionary)),
  )
  expect parsed.edited(edits) fails problem and problem == expected
}

test "a removal that leads nowhere is ignored inside a value that's replaced or removed" {
  source = encode([properties()])
  (parsed, b) = (Values.parse(`a{sv}`, source), [Step.at(0), key("b")])
  (other, nowhere) =
    (each(Edit.remove(b), :replace(b, :variant(:byte(1)))), Edit.remove(b + at([5])))
  expect join([parsed.edited(each([other, nowhere], [nowhere, other]))])
    == join([parsed.edited([other])])
}

test "a key can't be added twice, but an inserted entry's key isn't checked" {
  (source, spelled) = (encode([properties()]), encode([string("d")], is_big: true))
  parsed = Values.parse(`a{sv}`, source)
  value = Part.variant(:byte(1))
  add = Edit.replace([:at(0), key("d")], value)
  again = Edit.replace([:at(0), :key(:values(Values.parse("s", spelled, 0, :big)))], value)
  expect parsed.edited([add, again]) fails :bad_edit(1, :key_added_twice)

  edited = parsed.edited([add, :append([:at(0)], :entry([:string("d"), value]))])
  added = List.filled(2, property("d", :number('y', 1)))
  expect join([edited]).bytes
    == encode([:array(`{sv}`, (try plain.contents(properties())) + added)])
}

test "each refusal says what was wrong" {
  problems: List<Problem> = [:bad_path(:repeated_key), :bad_edit(3, :leads_nowhere)]
  expect problems.map(problem => "{problem}") == [
    "the path is refused, since the dictionary has that key twice",
    "edit 3 is refused, since it leads nowhere",
  ]
}

test "an array's untouched elements are moved as any values are" {
  source = encode([:array("v", [:variant(:number('u', 7)), :variant(:number('t', 2))])])
  expect words(source) == "14000000 01750000 07000000 01740000 02000000 00000000"
  parsed = Values.parse("av", source)

  // A removal that leads nowhere doesn't rebuild the containers on its way.
  same = join([parsed.edited(each([], [Edit.remove(at([0, 1, 1]))]))])
  expect same.bytes == source and same.handled_bytes == 0 and same.stretches == 1

  shorter = join([parsed.edited([:remove(at([0, 0]))])])
  expect words(shorter.bytes) == "0c000000 01740000 02000000 00000000"
  expect shorter.handled_bytes == 4 and shorter.stretches == 1
  expect words(join([parsed.edited([:remove(at([0, 0])), :remove(at([0, 1]))])]).bytes)
    == "00000000"
  expect words(join([parsed.edited([:replace(at([0, 0, 0]), :string("a"))])]).bytes)
    == "1c000000 01730000 01000000 61000174 00000000 00000000 02000000 00000000"
}

test "a variant's signature and the message's follow the edits" {
  pair = Value.structure([string("a"), :number('u', 1)])
  source = call([pair, :array("(su)", [pair]), :variant(pair)])
  message = Message.parse(source)
  edited = message.body.edited([:remove(at([0, 1])), :append(at([2, 0]), :byte(9))])
  spliced = message.splice([], [edited]).bytes
  expect Message.parse(spliced).field(:signature)?.text() == "(s)a(su)v"
  expect words(Message.parse(spliced).body.bytes())
    == "01000000 61000000 0c000000 00000000 01000000 61000000 01000000 05287375 79290000 "
      + "00000000 01000000 61000000 01000000 09"

  (paths, expected): (List<List<Size>>, Problem) = each(
    ([[1, 0, 1]], :wrong_element_type),
    ([[0, 0], [0, 1]], :bad_signature),
    ([[2, 0]], :bad_signature),
  )
  refused = message.body.edited(paths.map(path => Edit.remove(at(path))))
  expect message.splice([], [refused]) fails problem and problem == expected

  nothing = message.body.edited([:remove(at([0])), :remove(at([1])), :remove(at([2]))])
  emptied = message.splice([], [nothing]).bytes
  expect Message.parse(emptied).body.bytes().is_empty()
  expect Message.parse(emptied).field(:signature) is none
}

test "what's inserted at one place keeps the edits' order, and goes before the value there" {
  source = encode([strings(["p", "q", "r"])])
  parsed = Values.parse("as", source)
  w = Part.string("w")
  edited = parsed.edited([
    :remove(at([0, 0])),
    each(:append(at([0]), w), :insert(at([0]), 3, w)),
    :insert(at([0]), 2, :string("x")),
    :replace(at([0, 2]), :string("z")),
    :insert(at([0]), 2, :string("y")),
  ])
  expect join([edited]).bytes == encode([strings(["q", "x", "y", "z", "w"])])
  expect parsed.edited([:insert(at([0]), 4, w)]) fails :bad_edit(0, :leads_nowhere)
  expect parsed.edited([:append(at([0]), w), :remove(at([0]))]) fails :bad_edit(1, :overlap)
}

test "a byte inside 64 variants can be replaced with a string, but not with a variant" {
  (value, expected) = (in_variants(:number('y', 9), 64), in_variants(string("a"), 64))
  source = encode([value])
  (parsed, path) = (Values.parse("v", source), List.filled(65, Step.at(0)))
  expect join([parsed.edited([:replace(path, :string("a"))])]).bytes == encode([expected])
  expect join([parsed.edited([:replace(path, :variant(:byte(1)))])]) fails :too_deep
}

test "edited values can be a header field, if they're the one value that it needs" {
  pairs = [encode([string("x"), string(":1.42")]), encode([:number('u', 1), :number('u', 0)])]
  (names, numbers) = (Values.parse("ss", pairs[0]), Values.parse("uu", pairs[1]))
  nothing = Part.values(Values.parse("", []))
  first: List<Edit> =
    each([:remove(at([1]))], [:insert([], 0, nothing), :replace(at([1]), nothing)])
  second: List<Edit> = [:remove(at([0]))]
  source = call([:number('h', 0)])
  message = Message.parse(source)
  changes: List<splice.Change> = [
    :set(:sender, names.edited(second)),
    :set(:reply_serial, numbers.edited(first)),
    :set(:unix_fds, numbers.edited(first)),
  ]
  spliced = message.splice(changes, [:values(message.body)]).bytes
  expect Message.parse(spliced).field(:sender)?.text() == ":1.42"
  expect Message.parse(spliced).field(:reply_serial)?.uint32() == 1
  expect message.splice([:set(:sender, names.edited(first))]) fails :bad_field(7)
  expect message.splice([:set(:reply_serial, numbers.edited(second))]) fails :bad_field(5)
  expect message.splice([:set(:sender, names.edited([:append([], nothing)]))]) fails :bad_signature
}

test "edited elements can go in an array of their type, however many there are" {
  source = encode([:array("y", List.filled(300, Value.number('y', 1)))])
  elements = try Values.parse("ay", source).inside()
  edited = elements.edited([:remove(at([0])), :append([], :byte(1))])
  expect join([:array("y", [edited])]).bytes == source
  expect join([edited]) fails :bad_signature
  expect join([:array("u", [edited])]) fails :wrong_element_type
  expect join([:array("y", [elements.edited([:append([], :uint32(1))])])]) fails :wrong_element_type
}

test "edited values can be a key, or another edit's part" {
  sources = [encode([properties()]), encode([string("x"), string("c")])]
  (parsed, texts) = (Values.parse(`a{sv}`, sources[0]), Values.parse("ss", sources[1]))
  c = texts.edited([:remove(at([0]))])
  spliced = join([parsed.edited([:replace([:at(0), :key(c), :at(0)], c)])]).bytes
  expect Values.parse(`a{sv}`, spliced).lookup([:at(0), key("c"), :at(0)])?.text() == "c"
}

test "a long chain of edits, each with the one before as its part, doesn't fill the stack" {
  byte = Values.parse("y", [1])
  var part = Part.byte(2)
  for _ in 0..100_000 { part = byte.edited([:replace(at([0]), part)]) }
  expect join([part]).bytes == [2]
}
