// Describes what to splice, and joins it.

import ./convert
import ./descriptors
import ./signature as signatures
import ./strings
import ./values { Values }
import ./wire { Order, Problem, alignment_of, max_depth, max_message_size, max_signature_size }
import ./writer { Writer }

// Something to put in a message: values from another message, a new container, or a new value of
// one of the types that routing fields have.
pub type Part =
  | values(Values)
  | renumbered(Values, u32)  // The values, with this added to every file descriptor in them.
  | structure(List<Part>)
  | array([u8], List<Part>)  // The element type. Each part may be any number of elements.
  | entry(List<Part>)        // A key and a value, which can only be an element of an array.
  | variant(Part)
  | byte(u8)
  | uint32(u32)
  | string(Str)
  | object_path(Str)
  | signature([u8])

// A message that has been spliced, and the work that it took.
pub data Spliced {
  bytes: List<u8>,
  signature: List<u8>,  // The types of the values that were joined.
  // How many bytes were written individually: new padding, lengths and values. All the others were
  // copied, in this many stretches.
  handled_bytes: Size,
  stretches: Size,
}

pub fn join(parts: [Part], take onto: List<u8>, order: Order) -> Spliced fails Problem {
  signature = signature_of(parts)
  start = onto.size
  var writer = Writer { bytes: onto, order }
  for part in parts { add_part(edit writer, part, 0) }
  finish(writer, start, signature)
}

// The writer held `start` bytes to begin with, which aren't counted.
pub fn finish(take writer: Writer, start: Size, take signature: List<u8>) -> Spliced fails Problem {
  if writer.bytes.size > max_message_size { fail :message_too_long }
  handled_bytes = writer.bytes.size - start - writer.copied_bytes
  Spliced { handled_bytes, stretches: writer.stretches, bytes: writer.bytes, signature }
}

pub fn signature_of(parts: [Part]) -> List<u8> fails Problem {
  var signature = List<u8>()
  for part in parts { add_types(edit signature, part) }
  if not signatures.is_valid(signature) { fail :bad_signature }
  signature
}

// Adds the part's types. What's inside an array or a variant is checked when that's written.
fn add_types(edit signature: List<u8>, part: Part) fails Problem {
  if signature.size > max_signature_size { fail :bad_signature }
  match part {
    :values(values) | :renumbered(values, _) => {
      if values.layout.repeats > max_signature_size { fail :bad_signature }
      for _ in 0..values.layout.repeats { signature.extend(values.signature) }
    }
    :structure(members) | :entry(members) => {
      signature.push(if part is :structure(_) { '(' } else { '{' })
      for member in members { add_types(edit signature, member) }
      signature.push(if part is :structure(_) { ')' } else { '}' })
    }
    :array(element, _) => {
      signature.push('a')
      signature.extend(element)
    }
    :variant(_) => signature.push('v')
    :byte(_) => signature.push('y')
    :uint32(_) => signature.push('u')
    :string(_) => signature.push('s')
    :object_path(_) => signature.push('o')
    :signature(_) => signature.push('g')
  }
}

// Writes a part that's inside `depth` containers. Its types have been checked.
pub fn add_part(edit writer: Writer, part: Part, depth: Size) fails Problem {
  if part is :values(values) | :renumbered(values, _) and values.bytes().is_empty() { return }
  if depth > max_depth { fail :too_deep }

  match part {
    :values(values) | :renumbered(values, _) => {
      if depth + values.layout.depth > max_depth { fail :too_deep }
      start = writer.bytes.size
      if values.reads_the_same_in(writer.order) {
        writer.add_values(values)
      } else {
        convert.add_values(edit writer, values)
      }

      offset = if part is :renumbered(_, given) { given } else { 0 }
      descriptors.renumber(edit writer, values, start, offset)
      if part is :values(_) and not values.layout.descriptors_at.is_empty() { writer.holders += 1 }
      if writer.holders > 1 { fail :clashing_descriptors }
    }
    :structure(members) | :entry(members) => {
      writer.pad(8)
      for member in members { add_part(edit writer, member, depth + 1) }
    }
    :array(element, items) => {
      check_elements(element, items)
      array = writer.open_array(alignment_of(element[0]))
      for item in items { add_part(edit writer, item, depth + 1) }
      if depth + 1 + signatures.depth(element) > max_depth { fail :too_deep }
      writer.close_array(array)
    }
    :variant(inner) => add_variant(edit writer, inner, depth)
    :byte(byte) => writer.bytes.push(byte)
    :uint32(number) => writer.add_uint32(number)
    :string(text) => {
      if not strings.is_string(text) { fail :bad_text }
      writer.add_string(text)
    }
    :object_path(path) => {
      if not strings.is_object_path(path) { fail :bad_text }
      writer.add_string(path)
    }
    :signature(signature) => {
      if not signatures.is_valid(signature) { fail :bad_signature }
      writer.add_signature(signature)
    }
  }

  // Stopping now keeps many copies of a large value from filling the memory.
  if writer.bytes.size > max_message_size { fail :message_too_long }
}

pub fn add_variant(edit writer: Writer, inner: Part, depth: Size) fails Problem {
  var signature = List<u8>()
  add_types(edit signature, inner)
  if not signatures.is_single(signature) { fail :bad_signature }
  writer.add_signature(signature)
  add_part(edit writer, inner, depth + 1)
}

// Checks that `element` is a type that an array can hold, and that every item is of that type.
fn check_elements(element: [u8], items: [Part]) fails Problem {
  if not signatures.is_element(element) { fail :bad_signature }
  var types = List<u8>()
  for item in items {
    types.clear()

    // Values can stand for more elements than a signature could list.
    if item is :values(values) | :renumbered(values, _) {
      types.extend(values.signature)
    } else {
      add_types(edit types, item)
    }

    if not types.chunks(element.size).all(chunk => chunk == element) { fail :wrong_element_type }
  }
}
