// Checks the element types of new arrays. Edits may rebuild many arrays of one long type, so each
// of those is checked once.

import ./signature as signatures { short_size }
import ./wire { Problem, max_signature_size }
import ./definitions/grammar { is_type }

// There's no map until a long type is met, since most joins have none.
pub type ElementTypes { depths: Map<List<u8>, Size>? = none }
  claim if @depths is some(depths) {
    every element, depth in depths {
      is_type(element) and depth <= element.size <= max_signature_size
    }
  }

pub fn ElementTypes.new() -> ElementTypes { ElementTypes {} }

// Checks that an array can hold this type.
pub fn ElementTypes.check(edit self, element: [u8]) fails Problem {
  claim if succeeds { is_type(element) and element.size <= max_signature_size }

  is_long = element.size > short_size
  if is_long and @depths?.get(element) is not none { return }
  if not signatures.is_element(element) { fail :bad_signature }
  if not is_long { return }
  if @depths is none { @depths = Map() }
  if edit @depths is some(depths) { depths[element] = signatures.depth(element) }
}

pub fn ElementTypes.depth(self, element: [u8]) -> Size {
  proved require is_type(element) and element.size <= max_signature_size
  claim result <= element.size

  @depths?.get(element) else signatures.depth(element)
}
