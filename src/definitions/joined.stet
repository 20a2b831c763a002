// What the claims mean by the values that some parts stand for, their types, and the work that
// joining them may take. None of this is built.

import ./format { Piece, aligned, alignment_for, encoding }
import ../parts { Part, Spliced }
import ../values { Values }
import ../wire { Order }

// Whether this is `onto`, and then what encoding the parts' values afresh would give.
pub spec fn is_fresh_encoding(spliced: Spliced, parts: [Part], onto: [u8], order: Order) -> Bool {
  spliced.bytes == onto + encoding(pieces_of(parts), onto.size, order)
    and spliced.signature == types_of(parts)
}

pub spec fn pieces_of(parts: [Part]) -> List<Piece> {
  if parts.size == 0 {
    []
  } else {
    pieces_of(parts[..parts.size - 1]) + part_pieces(parts[parts.size - 1])
  }
}

pub spec fn part_pieces(part: Part) -> List<Piece> {
  match part {
    :values(values) => values.pieces()
    :renumbered(values, offset) => format.renumbered(values.pieces(), offset)
    :edited(edited) => pieces_of(edited.parts)
    :structure(members) | :entry(members) => [:basic(8, [], [])] + pieces_of(members)
    :array(element, items) => [:array(alignment_for(element.first() else 0), pieces_of(items))]
    :variant(inner) => [format.signature(part_types(inner))] + part_pieces(inner)
    :byte(byte) => [:basic(1, [byte], [])]
    :uint32(number) => [format.uint32(number)]
    :string(text) | :object_path(text) => [format.string(text)]
    :signature(codes) => [format.signature(codes)]
  }
}

pub spec fn types_of(parts: [Part]) -> List<u8> {
  if parts.size == 0 {
    []
  } else {
    types_of(parts[..parts.size - 1]) + part_types(parts[parts.size - 1])
  }
}

pub spec fn part_types(part: Part) -> List<u8> {
  match part {
    :values(values) | :renumbered(values, _) => if values.form is :elements {
      repeated(values.signature, values.rounds())
    } else {
      values.signature
    }
    :edited(edited) => types_of(edited.parts)
    :structure(members) => ['('] + types_of(members) + [')']
    :entry(members) => ['{'] + types_of(members) + ['}']
    :array(element, _) => ['a'] + element
    :variant(_) => ['v']
    :byte(_) => ['y']
    :uint32(_) => ['u']
    :string(_) => ['s']
    :object_path(_) => ['o']
    :signature(_) => ['g']
  }
}

pub spec fn repeated(codes: [u8], count: Int) -> List<u8> {
  decreases count

  if count <= 0 { [] } else { repeated(codes, count - 1) + codes }
}

// How many `:values` parts hold a descriptor, however deep they are.
pub spec fn holders_in(parts: [Part]) -> Int {
  claim result >= 0

  if parts.size == 0 { return 0 }
  holders_in(parts[..parts.size - 1]) + part_holders(parts[parts.size - 1])
}

pub spec fn part_holders(part: Part) -> Int {
  claim result >= 0

  match part {
    :values(values) => min(format.descriptor_count(values.pieces()), 1)
    :edited(edited) => holders_in(edited.parts)
    :structure(members) | :entry(members) | :array(_, members) => holders_in(members)
    :variant(inner) => part_holders(inner)
    else => 0
  }
}

// The bytes that have to arrive in copied stretches, and the most stretches that there may be.
pub spec data Work { copied_bytes: Int = 0, stretches: Int = 0 }

pub spec fn Work.plus(self, more: Work) -> Work {
  Work { copied_bytes: @copied_bytes + more.copied_bytes, stretches: @stretches + more.stretches }
}

// Whether the values would be moved by a multiple of their largest alignment, if their padding
// started at `at`.
pub spec fn lands_in_step(values: Values, at: Int) -> Bool {
  start = if values.signature.size == 0 {
    at
  } else {
    aligned(at, alignment_for(values.signature[0]))
  }

  (start - values.start()) % format.largest_alignment(values.pieces()) == 0
}

// Values that are moved by a multiple of their largest alignment are copied in one stretch, and any
// others in at most four. Unless the byte order changes, all that's handled afterward in that one
// is each descriptor that changes.
pub spec fn values_work(values: Values, offset: Int, at: Int, order: Order) -> Work {
  if not lands_in_step(values, at) { return Work { stretches: 4 } }
  if values.order != order and format.largest_alignment(values.pieces()) > 1 {
    return Work { stretches: 1 }
  }

  changed = if offset == 0 { 0 } else { format.descriptor_count(values.pieces()) }
  Work { copied_bytes: values.layout.end - values.layout.start - 4 * changed, stretches: 1 }
}

// That's added up for all of the values in some parts that start at `at`, however deep they are.
pub spec fn work_for(parts: [Part], at: Int, order: Order) -> Work {
  if parts.size == 0 { return Work {} }
  earlier = parts[..parts.size - 1]
  last_at = at + encoding(pieces_of(earlier), at, order).size
  work_for(earlier, at, order).plus(part_work(parts[parts.size - 1], last_at, order))
}

pub spec fn part_work(part: Part, at: Int, order: Order) -> Work {
  match part {
    :values(values) => values_work(values, 0, at, order)
    :renumbered(values, offset) => values_work(values, offset, at, order)
    :edited(edited) => work_for(edited.parts, at, order)
    :structure(members) | :entry(members) => work_for(members, aligned(at, 8), order)
    :array(element, items) =>
      work_for(items, aligned(aligned(at, 4) + 4, alignment_for(element.first() else 0)), order)
    :variant(inner) => part_work(inner, at + part_types(inner).size + 2, order)
    else => Work {}
  }
}

// Whether the counts show that all was copied whole that should be, after the first `start` bytes.
pub spec fn copies_whole(spliced: Spliced, parts: [Part], start: Int, order: Order) -> Bool {
  work = work_for(parts, start, order)
  spliced.handled_bytes <= spliced.bytes.size - start - work.copied_bytes
    and spliced.stretches <= work.stretches
}
