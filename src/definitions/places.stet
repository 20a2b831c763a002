// What the claims mean by a place among some values, and by moving on from there. None of this is
// built.

part proofs/places

import ./format { Piece, aligned, alignment_for, descriptor_count }
import ./grammar { are_types, end_of_type, has_type, has_types, is_type }
import ./reading { Reading, read_array, read_basic, read_until, read_values, read_variant }
import ../proofs/clear
import ../wire { Order }

// The values whose padding starts at `at`. If there's an `end`, they're elements of one type that
// repeat until there. Otherwise there's one for each of the types.
pub spec data Place { bytes: List<u8>, order: Order, at: Int, types: List<u8>, end: Int? }

// All of the values from here on.
pub spec fn Place.rest(self) -> Reading? {
  claim if result is some(found) { 0 <= @at <= found.end <= @bytes.size }

  if not (0 <= @at <= @bytes.size) { return none }
  end = @end else return read_values(@bytes, @order, @at, @types)
  Reading { pieces: try read_until(@bytes, @order, @at, end, @types), end }
}

pub spec fn Place.pieces(self) -> List<Piece> { @rest()?.pieces else [] }

pub spec fn Place.is_well_formed(self) -> Bool {
  @rest() is not none and are_types(@types) and (@end is none or is_type(@types))
}

pub spec fn Place.is_done(self) -> Bool {
  if @end is some(end) { @at == end } else { @types.size == 0 }
}

// The next value by itself.
pub spec fn Place.first(self) -> Place {
  if @end is not none or @types.size == 0 { return Place { ..self, end: none } }
  Place { ..self, types: @types[..end_of_type(@types, 0)] }
}

// The place after it.
pub spec fn Place.next(self) -> Place {
  types = if @end is none { @types[@first().types.size..] } else { @types }
  Place { ..self, at: @first().last().at, types }
}

// The place after this many values, or after all of them if there are fewer.
pub spec fn Place.after(self, count: Int) -> Place {
  decreases count

  if count <= 0 or @is_done() { self } else { @next().after(count - 1) }
}

// The place after all of them.
pub spec fn Place.last(self) -> Place {
  Place { ..self, at: @rest()?.end else @at, types: if @end is none { [] } else { @types } }
}

// The place after this many, or after all of them if there's no count.
pub spec fn Place.past(self, count: Int?) -> Place {
  if count is some(given) { @after(given) } else { @last() }
}

// The values that that passes over.
pub spec fn Place.run(self, count: Int?) -> Place { @up_to(@past(count)) }

// The values from here up to a later place.
pub spec fn Place.up_to(self, later: Place) -> Place {
  if @end is not none { return Place { ..self, end: later.at } }
  Place { ..self, types: @types[..max(@types.size - later.types.size, 0)] }
}

// The start of what the next value holds, if it's a container.
pub spec fn Place.inside(self) -> Place? {
  codes = @first().types
  if codes.size == 0 or @at < 0 { return none }
  match codes[0] {
    '(' | '{' if codes.size > 1 => Place {
      ..self,
      at: aligned(@at, 8),
      types: codes[1..codes.size - 1],
      end: none,
    }
    'a' if codes.size > 1 => {
      (at, end) = try reading.array_bounds(@bytes, @order, @at, alignment_for(codes[1]))
      Place { ..self, at, types: codes[1..], end }
    }
    'v' => {
      at = try reading.signature_end(@bytes, @at)
      Place { ..self, at, types: @bytes[@at + 1..at - 1], end: none }
    }
    else => none
  }
}
