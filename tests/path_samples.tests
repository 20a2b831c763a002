// Makes random paths, and gives them to the package.

import random { Rng }
import splice { Order, Part, Values }
import ./plain { Value, encode, signature_of, string }
import ./plain_paths { Step, follow, held_at }
import ./samples { filler }

pub fn property(name: Str, take value: Value) -> Value { :entry([string(name), :variant(value)]) }

pub fn properties() -> Value {
  :array(`{sv}`, [
    property("a", :number('u', 1)),
    property("b", :number('t', 2)),
    property("c", string("x")),
  ])
}

pub fn with_repeated_key() -> Value {
  pairs = [("k", "1"), ("m", "2"), ("k", "3")]
  :array(`{ss}`, pairs.map(pair => Value.entry([string(pair.0), string(pair.1)])))
}

// Returns random values. Dictionaries are rare among those, so some are put in one.
pub fn values(edit rng: Rng) -> List<Value> {
  var all = if rng.chance(0.3) {
    samples.values_with_descriptors(edit rng)
  } else {
    samples.values(edit rng)
  }

  while not all.is_empty() and rng.chance(0.5) {
    code = "ysqtgh"[rng.below(6)]
    entries = all.map(value => Value.entry([key(edit rng, code), :variant(value)]))
    all = [Value.array(signature_of(entries[..1]), entries)] + samples.values(edit rng)
    rng.shuffle(edit all)
  }

  all
}

// Returns one of a few keys of this type.
pub fn key(edit rng: Rng, code: u8) -> Value {
  number = rng.below(if code == 'b' { 2 } else { 8 })
  match code {
    's' | 'g' => :text(code, List.filled(number, u8('y')))
    'o' => :text(code, concat(["/", "y".repeat(number)]))
    else => :number(code, u64(number))
  }
}

// Returns a path that most often leads to a value. A step is wrong with about this chance.
pub fn path(edit rng: Rng, values: [Value], slip: F64) -> List<Step> {
  var steps = List<Step>()
  while rng.chance(if steps.is_empty() { 0.95 } else { 0.75 }) {
    reached = if follow(values, steps) is :positions(found) { held_at(values, found) } else { none }
    held = reached else []
    if rng.chance(slip) {
      steps.push(match rng.below(4) {
        0 => :key(key(edit rng, "ysu"[rng.below(3)]))
        1 => :key(:variant(string("")))
        else => :at(held.size + rng.below(2))
      })
    } else if not held.is_empty() {
      position = rng.below(held.size)
      if held[position] is :entry([present, _]) and rng.chance(0.6) {
        code = signature_of([present])[0]
        steps.push(:key(if rng.chance(0.7) { present } else { key(edit rng, code) }))
      } else {
        steps.push(:at(position))
      }
    }
  }

  steps
}

pub fn keys_in(path: [Step]) -> List<Value> {
  path.filter_map(step => if step is :key(value) { value } else { none })
}

// Holds the encodings that parts borrow.
pub type Pool { sources: List<Source> = [] }

type Source { values: List<Value>, signature: Text, bytes: List<u8>, start: Size, order: Order }

// Each of these gets a random position and byte order.
pub fn Pool.new(edit rng: Rng, all: [List<Value>]) -> Pool {
  var pool = Pool {}
  for values in all { pool.add(values, rng.below(8), Order.all[rng.below(2)]) }
  pool
}

pub fn Pool.add(edit self, values: [Value], start: Size, order: Order) {
  // Dict entries can only be parsed in an array.
  var outer = copy values
  if values is [:entry(_), ..] { outer = [:array(signature_of(values[..1]), copy values)] }
  bytes = encode(outer, filler(start), order == :big)
  @sources.push(Source { values: copy values, signature: signature_of(outer), bytes, start, order })
}

fn Source.parse(self) -> Values {
  parsed = Values.parse(@signature, @bytes, @start, @order)
  if @values is [:entry(_), ..] { parsed.inside() else panic("it's an array") } else { parsed }
}

pub fn Pool.part(self, values: [Value]) -> Part {
  from self

  source = @sources.first_where(source => source.values == values) else panic("it's in the pool")
  :values(source.parse())
}

pub fn Pool.find(self, values: [Value], start: Size, order: Order) -> Values {
  from self

  index = @sources.find_where(source => {
    source.values == values and source.start == start and source.order == order
  })

  @sources[index else panic("it's in the pool")].parse()
}

pub fn Pool.steps(self, path: [Step]) -> List<splice.Step> {
  from self

  path.map(step => match step {
    :at(position) => splice.Step.at(position)
    :key(value) => :key(@part([value]))
  })
}
