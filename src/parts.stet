// Describes what to splice, and joins it.

part proofs/parts

import ./convert
import ./descriptors
import ./elements { ElementTypes }
import ./signature as signatures
import ./strings
import ./values as checked { Values }
import ./wire { Order, Problem, alignment_of, max_depth, max_message_size, max_signature_size }
import ./writer { Writer }
import ./definitions/format { Piece, encoding }
import ./definitions/joined {
  Work, holders_in, part_holders, part_pieces, part_types, part_work, pieces_of, types_of, work_for,
}
import ./definitions/reading

// Something to put in a message: values from another message, a new container, or a new value of
// one of the types that routing fields have.
pub type Part =
  | values(Values)
  | renumbered(Values, u32)  // The values, with this added to every file descriptor in them.
  | edited(Edited)           // What `Values.edited` gives.
  | structure(List<Part>)
  | array([u8], List<Part>)  // The element type. Each part may be any number of elements.
  | entry(List<Part>)        // A key and a value, which can only be an element of an array.
  | variant(Part)
  | byte(u8)
  | uint32(u32)
  | string(Str)
  | object_path(Str)
  | signature([u8])

// Some values after their edits: runs of those that are kept, new parts, and rebuilt containers.
pub type Edited { internal parts: List<Part> }

// The same values as a plain part, if these are edited ones that all come from one.
fn Part.unwrapped(self) -> read Part {
  claim part_pieces(result) == part_pieces(self)

  :edited(edited) = self else return self
  var found: Size? = none
  for index, part in edited.parts {
    invariant if found is some(only) {
      only < index and pieces_of(edited.parts[..index]) == part_pieces(edited.parts[only])
    } else {
      pieces_of(edited.parts[..index]) == []
    }

    if part.is_empty() { continue }
    if found is not none { return self }
    found = index
  }

  if found is some(only) { edited.parts[only] } else { self }
}

fn Part.is_empty(self) -> Bool {
  claim if result { part_pieces(self) == [] }

  self is :values(values) | :renumbered(values, _) and values.bytes().is_empty()
}

// The number, if the part is exactly one value of the type `u`.
internal fn Part.as_uint32(self) -> u32? {
  claim if result is some(number) { part_pieces(self) == [format.uint32(number)] }

  match @unwrapped() {
    :values(values) | :renumbered(values, _) => values.uint32()
    :uint32(number) => number
    else => none
  }
}

// The text, if the part is exactly one string or object path.
internal fn Part.as_text(self) -> [u8]? {
  claim if result is some(text) { part_pieces(self) == [format.string(text)] }

  match @unwrapped() {
    :values(values) | :renumbered(values, _) => values.as_text()
    :string(text) | :object_path(text) => text.bytes
    else => none
  }
}

// A message that has been spliced, and the work that it took.
pub data Spliced {
  bytes: List<u8>,
  signature: List<u8>,  // The types of the values that were joined.
  // How many bytes were written individually: new padding, lengths and values. All the others were
  // copied, in this many stretches.
  handled_bytes: Size,
  stretches: Size,
}

pub fn join(parts: [Part], take onto: List<u8>, order: Order) -> Spliced fails Problem {
  claim if succeeds { result.bytes.size <= max_message_size }
  claim if succeeds { joined.is_fresh_encoding(result, parts, onto, order) }
  claim if succeeds { joined.copies_whole(result, parts, onto.size, order) }
  claim if succeeds {
    holders_in(parts) <= 1 and format.files_needed(pieces_of(parts)) <= 1 << 32
  }

  signature = signature_of(parts)
  start = onto.size
  var writer = Writer { bytes: onto, order }, element_types = ElementTypes()
  writer.reserve(likely_size(parts))
  add_parts(edit writer, parts, 0, edit element_types)
  finish(writer, start, signature)
}

// The writer held `start` bytes to begin with, which aren't counted.
pub inline fn finish(take writer: Writer, start: Size, take signature: List<u8>) -> Spliced
    fails Problem {
  proved require 0 <= writer.copied_bytes <= writer.bytes.size - start
    and 0 <= writer.stretches <= writer.bytes.size

  if writer.bytes.size > max_message_size { fail :message_too_long }
  handled_bytes = writer.bytes.size - start - writer.copied_bytes
  Spliced { handled_bytes, stretches: writer.stretches, bytes: writer.bytes, signature }
}

// About how many bytes the parts will take, so that room for them can be made all at once.
pub inline fn likely_size(parts: [Part]) -> Size {
  claim result <= max_message_size

  var size: Size = 0
  for part in parts { size = min(size + likely_part_size(part), max_message_size) }
  size
}

// This leaves out what's in a new container.
pub inline fn likely_part_size(part: Part) -> Size {
  claim result <= max_message_size + 16

  match part {
    :values(values) | :renumbered(values, _) => values.bytes().size + 16
    :string(text) | :object_path(text) => min(text.size, max_message_size) + 16
    else => 32
  }
}

pub inline fn signature_of(parts: [Part]) -> List<u8> fails Problem {
  claim if succeeds {
    result == types_of(parts) and result.size <= max_signature_size
  }

  var signature = List<u8>(), valid_size: Size = 0
  if not parts.is_empty() { signature.reserve(48) }
  for part in parts {
    // The types of whole values need no checking, unless they're a dict entry's.
    was_valid = valid_size == signature.size
    if part is :values(values) | :renumbered(values, _) and values.form is :series {
      if signature.size > max_signature_size { fail :bad_signature }
      values.add_signature_to(edit signature)
    } else if part is :string(_) {
      signature.push('s')
    } else {
      add_types(edit signature, part)
      continue
    }

    if was_valid { valid_size = signature.size }
  }

  if signature.size > max_signature_size { fail :bad_signature }
  if valid_size < signature.size and not signatures.is_valid(signature[valid_size..]) {
    fail :bad_signature
  }

  signature
}

// Adds the part's types. What's inside an array or a variant is checked when that's written.
fn add_types(edit signature: List<u8>, part: Part) fails Problem {
  claim if succeeds { signature == old signature + part_types(part) }

  if signature.size > max_signature_size { fail :bad_signature }
  match part {
    :values(values) | :renumbered(values, _) => {
      if values.form is not :elements { return signature.extend(values.signature) }
      for count, _ in values.items() {
        invariant count >= 0 and _rest.are_elements(values.rounds() - count)
        invariant signature == old signature + joined.repeated(values.signature, count)

        if count == max_signature_size { fail :bad_signature }
        signature.extend(values.signature)
      }
    }
    :edited(edited) => for member in edited.parts { add_types(edit signature, member) }
    :structure(members) | :entry(members) => {
      signature.push(if part is :structure(_) { '(' } else { '{' })
      spec opened = signature
      for done, member in members {
        invariant signature == opened + types_of(members[..done])

        add_types(edit signature, member)
      }

      signature.push(if part is :structure(_) { ')' } else { '}' })
    }
    :array(element, _) => {
      signature.push('a')
      signature.extend(element)
    }
    :variant(_) => signature.push('v')
    :byte(_) => signature.push('y')
    :uint32(_) => signature.push('u')
    :string(_) => signature.push('s')
    :object_path(_) => signature.push('o')
    :signature(_) => signature.push('g')
  }
}

// Writes parts that are inside `depth` containers. Their types have been checked.
pub simd fn add_parts(
  edit writer: Writer,
  parts: [Part],
  depth: Size,
  edit element_types: ElementTypes,
) fails Problem {
  proved require writer.has_counts() and depth <= max_depth + 1
  claim if succeeds { has_written_parts(writer, old writer, parts) }
  claim if succeeds {
    has_recorded(writer, old writer, pieces_of(parts), holders_in(parts))
  }

  claim if succeeds {
    writer.bytes.size <= max(old writer.bytes.size, max_message_size)
  }

  for done, part in parts {
    // Each part is encoded from where the one before it ended.
    invariant has_written_parts(writer, old writer, parts[..done])

    // The writer's record of descriptors covers all the parts so far.
    invariant has_recorded(writer, old writer, pieces_of(parts[..done]), holders_in(parts[..done]))

    spec before = writer
    add_part(edit writer, part, depth, edit element_types)
    proof one_more_part(old writer, before, writer, parts, done)
    proof one_more_record(old writer, before, writer, parts, done)
  }
}

inline fn add_part(edit writer: Writer, part: Part, depth: Size, edit element_types: ElementTypes)
    fails Problem {
  proved require writer.has_counts() and depth <= max_depth + 1
  claim if succeeds { has_written_part(writer, old writer, part) }
  claim if succeeds {
    has_recorded(writer, old writer, part_pieces(part), part_holders(part))
  }

  claim if succeeds {
    writer.bytes.size <= max(old writer.bytes.size, max_message_size)
  }

  if part is :values(values) | :renumbered(values, _) {
    proof in_either_order(values, writer.bytes.size)
    proof unchanged(values, if part is :renumbered(_, given) { given } else { 0 })
    if values.bytes().is_empty() { return }
    if depth + values.layout.ceiling.depth > max_depth
        and depth + values.examine().layout.ceiling.depth > max_depth {
      fail :too_deep
    }

    start = writer.bytes.size
    if values.reads_the_same_in(writer.order) {
      writer.add_values(values)
    } else {
      convert.add_values(edit writer, values)
    }

    if values.layout.ceiling.may_hold_descriptors {
      offset = if part is :renumbered(_, given) { given } else { 0 }
      holds_any = descriptors.renumber(edit writer, values, start, offset)

      // Each part's numbers may be indexes into a list of files of its own.
      if holds_any and part is :values(_) and replace(edit writer.has_holder, true) {
        fail :clashing_descriptors
      }
    }
  } else {
    add_new(edit writer, part, depth, edit element_types)
  }

  // Stopping now keeps many copies of a large value from filling the memory.
  if writer.bytes.size > max_message_size { fail :message_too_long }
}

fn add_new(edit writer: Writer, part: Part, depth: Size, edit element_types: ElementTypes)
    fails Problem {
  proved require writer.has_counts() and part is not :values(_) | :renumbered(_, _)
  proved require depth <= max_depth + 1
  spec at = old writer.bytes.size
  claim if succeeds { has_written_part(writer, old writer, part) }
  claim if succeeds {
    has_recorded(writer, old writer, part_pieces(part), part_holders(part))
  }

  if part is :edited(edited) {
    return add_parts(edit writer, edited.parts, depth, edit element_types)
  }

  if depth > max_depth { fail :too_deep }
  proof if part_pieces(part) is [piece] { format.encoding_of_one(piece, at, writer.order) }
  match part {
    :values(_) | :renumbered(_, _) => never  // `add_part` moves those itself.
    :edited(_) => never
    :structure(members) | :entry(members) => {
      proof piece_and_rest(:basic(8, [], []), pieces_of(members), at, writer.order)
      writer.pad(8)
      add_parts(edit writer, members, depth + 1, edit element_types)
    }
    :array(element, items) => {
      element_types.check(element)
      check_items(element, items)
      array = writer.open_array(alignment_of(element[0]))
      add_parts(edit writer, items, depth + 1, edit element_types)
      is_empty = writer.bytes.size == array.elements_at
      if is_empty and depth + 1 + element_types.depth(element) > max_depth { fail :too_deep }
      writer.close_array(array)
    }
    :variant(inner) => add_variant(edit writer, inner, depth, edit element_types)
    :byte(byte) => writer.bytes.push(byte)
    :uint32(number) => writer.add_uint32(number)
    :string(text) => {
      if not strings.is_string(text) { fail :bad_text }
      writer.add_string(text)
    }
    :object_path(path) => {
      if not strings.is_object_path(path) { fail :bad_text }
      writer.add_string(path)
    }
    :signature(signature) => {
      if not signatures.is_valid(signature) { fail :bad_signature }
      writer.add_signature(signature)
    }
  }
}

pub fn add_variant(edit writer: Writer, inner: Part, depth: Size, edit element_types: ElementTypes)
    fails Problem {
  proved require writer.has_counts() and depth <= max_depth
  claim if succeeds {
    has_written_part(writer, old writer, :variant(inner)) and part_types(inner).size > 0
  }

  claim if succeeds {
    has_recorded(writer, old writer, part_pieces(:variant(inner)), part_holders(inner))
  }

  proof piece_and_rest(
    format.signature(part_types(inner)),
    part_pieces(inner),
    writer.bytes.size,
    writer.order,
  )
  if inner is :values(values) | :renumbered(values, _)
      and values.form is :single
      and values.signature[0] != '{' {
    writer.add_signature(values.signature)
  } else {
    var signature = List<u8>()
    add_types(edit signature, inner)
    if not signatures.is_single(signature) { fail :bad_signature }
    writer.add_signature(signature)
  }

  add_part(edit writer, inner, depth + 1, edit element_types)
}

// Checks that every item is of the type `element`.
fn check_items(element: [u8], items: [Part]) fails Problem {
  require element.size > 0

  var types = List<u8>()
  for item in items {
    // Values can stand for more elements than a signature could list.
    if item is :values(values) | :renumbered(values, _) {
      check_repeats(element, values.signature)
    } else if item is :edited(edited) {
      check_items(element, edited.parts)
    } else {
      types.clear()
      add_types(edit types, item)
      check_repeats(element, types)
    }
  }
}

inline fn check_repeats(element: [u8], types: [u8]) fails Problem {
  require element.size > 0

  if types != element and not types.chunks(element.size).all(chunk => chunk == element) {
    fail :wrong_element_type
  }
}
