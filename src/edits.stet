// Turns a list of edits into cuts. Their paths are followed together, so that a container is read
// once for all of the edits in it.

import ./cursor { Cursor }
import ./cuts { Cut }
import ./parts { Part }
import ./paths { Step }
import ./values { Values }
import ./wire { Fault, Problem }

// Every path and position refers to the values before any edit.
pub type Edit =
  // If only the last step is missing, and it's a key, that entry is added at the dictionary's end.
  | replace(List<Step>, Part)
  // If the last step is a key, its whole entry is removed. A path that leads nowhere is ignored.
  | remove(List<Step>)
  // These go in the container at the path, or among the starting values if the path is empty.
  | insert(List<Step>, Size, Part)
  | append(List<Step>, Part)

fn Edit.path(self) -> [Step] {
  match self {
    :replace(path, _) | :remove(path) | :insert(path, _, _) | :append(path, _) => path
  }
}

pub fn cuts_for(values: Values, edits: [Edit]) -> List<Cut> fails Problem {
  from edits

  var routes = List<Route>(), refusals = Refusals {}, cursor = Cursor(values)
  for index, change in edits { routes.push(Route { index, change, steps: change.path() }) }
  plan = plan_for(edit cursor, routes, edit refusals)
  if refusals.first is some((index, fault)) { fail :bad_edit(index, fault) }
  plan.cuts
}

// An edit, and the steps that it has still to take.
type Route {
  index: Size,
  change: read Edit,
  steps: [Step],
  picks_value: Bool = false,  // A key has led into an entry, so a step to its value comes first.
}

// Faults are met in the order of the values, and this keeps the first in the order of the edits.
type Refusals { first: (Size, Fault)? = none }

fn Refusals.add(edit self, index: Size, fault: Fault) {
  if @first is some((earlier, _)) and earlier <= index { return }
  @first = (index, fault)
}

fn Refusals.leads_nowhere(edit self, route: Route) {
  if route.change is not :remove(_) { @add(route.index, :leads_nowhere) }
}

// What an edit does at one position in a container.
type Stop { position: Size, route: Route, goal: Goal }
type Goal = insert(Part) | replace(Part) | remove | enter

// The route's steps are those that come after this position.
fn stop_at(position: Size, take route: Route) -> Stop {
  goal: Goal = match route.change {
    :replace(_, part) if route.steps.is_empty() => :replace(part)
    :remove(_) if route.steps.is_empty() => :remove
    else => :enter
  }

  Stop { position, route, goal }
}

// What the edits in one container do there. A part at the end comes with its edit's index.
type Agenda { stops: List<Stop> = [], at_end: List<(Size, Part)> = [] }

fn agenda_for(start: Cursor, routes: [Route], edit refusals: Refusals) -> Agenda {
  from routes

  var agenda = Agenda {}, searches = List<Search>()
  for route in routes {
    invariant searches.is_empty() or start.key_type() is not none

    if route.picks_value {
      agenda.stops.push(stop_at(1, Route { ..route, picks_value: false }))
    } else if route.steps is [step, ..] {
      rest = Route { ..route, steps: route.steps[1..] }
      match step {
        :at(position) => agenda.stops.push(stop_at(position, rest))
        :key(key) => {
          bytes = paths.encoded_key(key, start) catch fault {
            refusals.add(route.index, fault)
            continue
          }

          searches.push(Search { key, bytes, route: rest })
        }
      }
    } else {
      match route.change {
        :insert(_, position, part) =>
          agenda.stops.push(Stop { position, route, goal: :insert(part) })
        :append(_, part) => agenda.at_end.push((route.index, part))
        :replace(_, _) | :remove(_) => refusals.add(route.index, :empty_path)
      }
    }
  }

  if not searches.is_empty() { agenda.add_keys(start, searches, edit refusals) }
  agenda.stops.sort_by(stop => (stop.position, stop.route.index))
  agenda
}

// A key, its encoding in the dictionary, and the route from its value on.
type Search { key: read Part, bytes: List<u8>, route: Route }
type Match = absent | added | once(Size) | repeated

fn Agenda.add_keys(
  edit self,
  entries: Cursor,
  take searches: List<Search>,
  edit refusals: Refusals,
) {
  from searches

  proved require entries.key_type() is not none

  var matches = find_keys(entries, searches)
  for search in take searches {
    route = search.route
    edit found = matches.get_or_insert(search.bytes, :absent)
    match found {
      :repeated => refusals.add(route.index, :repeated_key)
      :once(position) => @stops.push(
        if route.steps.is_empty() and route.change is :remove(_) {
          Stop { position, route, goal: :remove }
        } else {
          Stop { position, route: Route { ..route, picks_value: true }, goal: :enter }
        }
      )
      :absent | :added => if route.steps.is_empty() and route.change is :replace(_, part) {
        if found is :added { refusals.add(route.index, :key_added_twice) }
        found = :added
        @at_end.push((route.index, :entry([search.key, part])))
      } else {
        refusals.leads_nowhere(route)
      }
    }
  }
}

// Looks for all of the keys in one pass. Only those are stored, however large the dictionary is.
fn find_keys(take entries: Cursor, searches: [Search]) -> Map<List<u8>, Match> {
  proved require entries.key_type() is not none

  var matches = Map<List<u8>, Match>(), position: Size = 0
  for search in searches { matches[search.bytes] = :absent }
  while not entries.is_done() {
    // Every entry takes at least a byte, so the position can't overflow.
    invariant entries.key_type() is not none and position <= entries.place().at
    decreases entries.place().bytes.size - entries.place().at

    if edit matches.get(entries.next_key()) is some(found) {
      found = if found is :absent { :once(position) } else { :repeated }
    }

    entries.step()
    position += 1
  }

  matches
}

// The cuts in one container, and the first edit that has any effect there.
type Plan { cuts: List<Cut> = [], first_edit: Size? = none }

fn Plan.count_edit(edit self, index: Size) { @first_edit = min(index, @first_edit else index) }

// The cursor starts at the container's first value, and is left wherever the last edit was.
// allow(may-not-terminate): that's proved under the `must terminate` in splice.stet.
fn plan_for(edit cursor: Cursor, routes: [Route], edit refusals: Refusals) -> Plan {
  from routes

  claim cursor.has_moved_on(old cursor)
  decreases if cursor.is_done() { 0 } else { 3 * Int(cursor.ceiling.depth) + 3 }

  var Agenda { stops, at_end } = agenda_for(cursor, routes, edit refusals)
  var plan = Plan {}, passed = 0, run_start = 0
  for group in stops.chunks_by(stop => stop.position) {
    position = group[0].position
    is_reached = cursor.skip(position - passed)
    passed = position
    if cursor.is_done() {
      for stop in group {
        if is_reached and stop.goal is :insert(part) {
          at_end.push((stop.route.index, part))
        } else {
          refusals.leads_nowhere(stop.route)
        }
      }

      continue
    }

    passed += 1
    (index, cut) = visit(edit cursor, group, position - run_start, edit refusals) else continue
    run_start = if cut.fate is :stays { position } else { passed }
    plan.cuts.push(cut)
    plan.count_edit(index)
  }

  at_end.sort_by(pair => pair.0)
  if at_end.first() is some((index, _)) {
    var cut = Cut { kept: none }
    for (_, part) in at_end { cut.add(part) }
    plan.cuts.push(cut)
    plan.count_edit(index)
  }

  plan
}

// Passes over the next value. Returns the first of the edits that have any effect at its position,
// and their cut.
fn visit(edit cursor: Cursor, stops: [Stop], kept: Int, edit refusals: Refusals) -> (Size, Cut)? {
  from stops

  proved require not cursor.is_done()
  claim cursor.has_moved_on(old cursor)
  decreases 3 * Int(cursor.ceiling.depth) + 2

  inner = enter(edit cursor, stops, edit refusals)
  var cut = Cut { kept }, effective = List<Size>(), takers = List<Stop>()
  for stop in stops {
    match stop.goal {
      :insert(part) => cut.add(part)
      :replace(_) | :remove => takers.push(stop)
      :enter => continue
    }

    effective.push(stop.route.index)
  }

  if takers is [taker, ..] {
    for other in takers[1..] { refusals.add(other.route.index, :overlap) }
    if inner.first_edit is some(other) { refusals.add(max(taker.route.index, other), :overlap) }
    if taker.goal is :replace(part) { cut.add(part) }
    cut.fate = :dropped
  } else if inner.first_edit is not none {
    cut.fate = :entered(inner.cuts)
  }

  if inner.first_edit is some(index) { effective.push(index) }
  (try effective.min(), cut)
}

// Passes over the next value, and returns the plan for the edits that go inside it.
fn enter(edit cursor: Cursor, stops: [Stop], edit refusals: Refusals) -> Plan {
  from stops

  proved require not cursor.is_done()
  claim cursor.has_moved_on(old cursor)
  decreases 3 * Int(cursor.ceiling.depth) + 1

  routes = stops.filter_map(stop => if stop.goal is :enter { stop.route } else { none })
  var inside = (if routes.is_empty() { none } else { cursor.inside() }) else {
    for route in routes { refusals.add(route.index, :not_a_container) }
    cursor.step()
    return Plan {}
  }

  plan = plan_for(edit inside, routes, edit refusals)
  cursor.leave(inside)
  plan
}
