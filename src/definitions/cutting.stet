// What the claims mean by some values with cuts made in them. None of this is built.

import ./format { descriptor_count }
import ./joined { holders_in }
import ./places { Place }
import ../cuts { Cut }
import ../parts { Part }
import ../values { Values }

// Whether the part is the values with exactly these cuts. The offset, if there is one, renumbers
// those that are kept.
pub spec fn is_cut(part: Part, values: Values, cuts: [Cut], offset: u32?) -> Bool {
  match part {
    :values(same) => cuts.size == 0 and identical(same, values) and offset is none
    :renumbered(same, given) => cuts.size == 0 and identical(same, values) and offset == given
    :edited(edited) => are_cut(edited.parts, values.place(), cuts, offset)
    else => false
  }
}

// Whether the parts are those of each cut in turn, and then one run of all that's left.
pub spec fn are_cut(parts: [Part], start: Place, cuts: [Cut], offset: u32?) -> Bool {
  decreases (count(cuts), 2)

  run = after_cuts(start, cuts).run(none)
  split = parts.size - part_count(run)
  split >= 0
    and make_cuts(parts[..split], start, cuts, offset)
    and are_run(parts[split..], run, offset)
}

pub spec fn make_cuts(parts: [Part], start: Place, cuts: [Cut], offset: u32?) -> Bool {
  decreases (count(cuts), 1)

  if cuts.size == 0 { return parts.size == 0 }
  earlier = cuts[..cuts.size - 1]
  cut = cuts[cuts.size - 1]
  place = after_cuts(start, earlier)
  split =
    parts.size - part_count(place.run(cut.kept)) - cut.added.size - Int(cut.fate is :entered(_))
  split >= 0
    and make_cuts(parts[..split], start, earlier, offset)
    and make_cut(parts[split..], place, cut, offset)
}

// A cut is one run of the values before it, then the new parts, and then any container it enters.
pub spec fn make_cut(parts: [Part], place: Place, cut: Cut, offset: u32?) -> Bool {
  decreases (count_within(cut), 4)

  run = place.run(cut.kept)
  end = part_count(run) + cut.added.size
  parts.size == end + Int(cut.fate is :entered(_))
    and are_run(parts[..part_count(run)], run, offset)
    and identical(parts[part_count(run)..end], cut.added)
    and if cut.fate is :entered(inner) {
      is_rebuilt(parts[end], place.past(cut.kept), inner, offset)
    }
}

// Whether the part is the same kind of container as the next value, with these cuts in what that
// holds. An array has the same element type.
pub spec fn is_rebuilt(part: Part, place: Place, cuts: [Cut], offset: u32?) -> Bool {
  decreases (count(cuts), 3)

  inside = place.inside() else return false
  code = place.types.first()
  match part {
    :structure(members) => code == '(' and are_cut(members, inside, cuts, offset)
    :entry(members) => code == '{' and are_cut(members, inside, cuts, offset)
    :array(element, items) =>
      code == 'a' and element == inside.types and are_cut(items, inside, cuts, offset)
    :variant(:edited(edited)) => code == 'v' and are_cut(edited.parts, inside, cuts, offset)
    else => false
  }
}

// A run is a single part, unless it's empty.
pub spec fn part_count(run: Place) -> Int {
  if run.is_done() { 0 } else { 1 }
}

pub spec fn are_run(parts: [Part], run: Place, offset: u32?) -> Bool {
  parts.size == part_count(run) and if parts.size > 0 { is_run(parts[0], run, offset) }
}

pub spec fn is_run(part: Part, run: Place, offset: u32?) -> Bool {
  match part {
    :values(values) => values.are_those_at(run) and offset is none
    :renumbered(values, given) => values.are_those_at(run) and given == (offset else 0)
    else => false
  }
}

pub spec fn after_cuts(start: Place, cuts: [Cut]) -> Place {
  if cuts.size == 0 { return start }
  cut = cuts[cuts.size - 1]
  place = after_cuts(start, cuts[..cuts.size - 1]).past(cut.kept)
  if cut.fate is :stays { place } else { place.next() }
}

// The descriptors that some cuts keep, and the new `:values` parts that hold one.
pub spec data Tally { kept: Int = 0, holders: Int = 0 }

// How many parts they count as under the rules for descriptors. All that's kept is one at most.
pub spec fn Tally.all_holders(self, offset: u32?) -> Int {
  @holders + Int(offset is none and @kept > 0)
}

pub spec fn tally(start: Place, cuts: [Cut]) -> Tally {
  claim result.kept >= 0
  decreases (count(cuts), 1)

  before = tally_of_cuts(start, cuts)
  Tally {
    ..before,
    kept: before.kept + descriptor_count(after_cuts(start, cuts).run(none).pieces()),
  }
}

// The same without what follows the last cut.
pub spec fn tally_of_cuts(start: Place, cuts: [Cut]) -> Tally {
  claim result.kept >= 0
  decreases (count(cuts), 0)

  if cuts.size == 0 { return Tally {} }
  earlier = cuts[..cuts.size - 1]
  cut = cuts[cuts.size - 1]
  (before, place) = (tally_of_cuts(start, earlier), after_cuts(start, earlier))
  within = if cut.fate is :entered(inner) and place.past(cut.kept).inside() is some(inside) {
    tally(inside, inner)
  } else {
    Tally {}
  }

  Tally {
    kept: before.kept + descriptor_count(place.run(cut.kept).pieces()) + within.kept,
    holders: before.holders + holders_in(cut.added) + within.holders,
  }
}

// How many cuts there are at any depth, which shows that the recursions above end.
pub spec fn count(cuts: [Cut]) -> Int {
  claim result >= 0

  if cuts.size == 0 { return 0 }
  count(cuts[..cuts.size - 1]) + 1 + count_within(cuts[cuts.size - 1])
}

pub spec fn count_within(cut: Cut) -> Int {
  claim result >= 0

  if cut.fate is :entered(inner) { count(inner) } else { 0 }
}
