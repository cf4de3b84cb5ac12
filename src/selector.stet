// Selectors, such as `$.items[*].id`, and the places in a JSON body that they pick out.
import json { Tree }

part proofs/selector

pub type Step = field(Text) | each_item

pub data Selector { steps: List<Step> = [] }

// One step of a place, where a selector's [*] has become a position.
pub type Turn = field(Text) | item(Size)

// One place in a body, such as `$.items[2].id`. Its value is none if the field is absent.
pub type Spot {
  pub readonly address: Str,  // of the request that the body answers
  pub readonly place: Text,
  pub readonly value: read Tree?,
  // False if the selector couldn't go on from here, as from a null or from a list with no items.
  pub readonly is_reached: Bool = true,
  pub readonly body: ProofOnly<Tree>,
  pub readonly way: ProofOnly<List<Turn>>,
}
  // Following the place in the body leads to the value.
  claim @place == "$".bytes + written(@way)
  claim identical(@value, value_at(@body, @way))

// What the way leads to, or none if that is absent.
pub spec fn value_at(start: Tree?, way: [Turn]) -> Tree? {
  turn = way.last() else return start
  inside(value_at(start, way[..way.size - 1]), turn)
}

pub spec fn inside(parent: Tree?, turn: Turn) -> Tree? {
  match turn {
    :field(name) => (try parent).get(name)
    :item(at) => if parent is some(:list(items)) and at < items.size { items[at] } else { none }
  }
}

pub proof fn ways_join(start: Tree?, first: [Turn], second: [Turn]) {
  claim identical(value_at(start, first + second), value_at(value_at(start, first), second))
}

// How a report writes a way, such as `.items[2]["first name"]`.
pub spec fn written(way: [Turn]) -> [u8] { way.flat_map(turn => written_turn(turn)) }

// A place can only be read in one way, whatever names the service gives its fields.
pub proof fn places_are_unambiguous(first: [Turn], second: [Turn]) {
  claim (written(first) == written(second)) == (first == second)

  if written(first) == written(second) { same_way(first, second) }
}

pub spec fn written_turn(turn: Turn) -> [u8] {
  match turn {
    :field(name) => if is_plain(name) {
      ['.'] + name.bytes
    } else {
      ['['] + json.quoted(name) + [']']
    }
    :item(at) => ['['] + signed_decimal(at) + [']']
  }
}

spec fn is_plain(name: [u8]) -> Bool {
  name.size > 0 and every c in name { c is 'a'..='z' | 'A'..='Z' | '0'..='9' | '_' }
}

// The characters of a field's name that can be written without quotes.
pub const name_chars = ascii_set_where(c => c is 'a'..='z' | 'A'..='Z' | '0'..='9' | '_')

pub fn field_place(parent: Str, name: Str) -> Text {
  claim result == parent.bytes + written_turn(:field(name))

  needs_no_quotes = not name.is_empty() and name.bytes.all(c => name_chars.has(c))
  if needs_no_quotes { "{parent}.{name}" } else { "{parent}[{json.quote(name)}]" }
}

pub fn item_place(parent: Str, index: Size) -> Text {
  claim result == parent.bytes + written_turn(:item(index))

  "{parent}[{index}]"
}

pub fn Spot.request(self) -> Text { "GET {@address}" }

// Words that name this place, in a line about the answer at `address`.
pub fn Spot.place_from(self, address: Str) -> Text {
  if @address == address { @place } else { "{@place} in {@request()}" }
}

// Whether two places are in the same answer.
pub spec fn Spot.is_beside(self, other: Spot) -> Bool {
  @address == other.address and identical(@body, other.body)
}

pub fn root(body: Tree, address: Str) -> Spot {
  claim result.address == address
  claim identical(result.body, body) and result.way.size == 0 and result.is_reached

  Spot { address, place: "$", value: body, body: proof_only(body), way: proof_only([]) }
}

pub fn Selector.then(self, take step: Step) -> Selector { Selector { steps: @steps + [step] } }

pub fn Selector.picks_many(self) -> Bool { @steps.has(:each_item) }

// Whether `inner` picks the same place as this does, or places within it.
pub fn Selector.holds(self, inner: Selector) -> Bool {
  inner.steps.first_items(@steps.size) == @steps
}

// Returns the steps as far as the last [*], and the ones after it.
pub fn Selector.split_after_lists(self) -> (Selector, Selector) {
  claim result.0.steps + result.1.steps == @steps and not result.1.picks_many()

  end = @steps.find_last_where(step => step is :each_item).map(at => at + 1) else 0
  (Selector { steps: @steps[..end] }, Selector { steps: @steps[end..] })
}

// Writes the selector as a contract does, after a `start` such as "$".
pub fn Selector.text_from(self, start: Str) -> Text {
  var text: Text = start
  for step in @steps {
    text = match step {
      :field(name) => field_place(text, name)
      :each_item => "{text}[*]"
    }
  }

  text
}

// Whether the steps, taken from `start`, pick out the place that `way` leads to.
pub spec fn picks(steps: [Step], start: Spot, way: [Turn]) -> Bool {
  step = steps.last() else return start.is_reached and way == start.way
  turn = way.last() else return false
  parent = way[..way.size - 1]
  picks(steps[..steps.size - 1], start, parent) and allows(step, value_at(start.body, parent), turn)
}

spec fn allows(step: Step, parent: Tree?, turn: Turn) -> Bool {
  match step {
    :field(name) => parent is some(:object(_)) and turn is :field(taken) and taken == name
    :each_item => parent is some(:list(items)) and turn is :item(at) and at < items.size
  }
}

// Returns where each branch of the selector ends, in the body's order. There's always at least one.
pub fn Selector.select(self, take start: Spot) -> List<Spot> {
  from start
  claim result.size > 0 and (@picks_many() or result.size == 1)
  claim every spot in result { spot.is_beside(start) }

  // The places that are reached are just those that the selector describes.
  claim every spot in result { not spot.is_reached or picks(@steps, start, spot.way) }
  claim every way: List<Turn> {
    if picks(@steps, start, way) { result.any(spot => spot.is_reached and spot.way == way) }
  }

  var spots: List<Spot> = [start]
  for step in @steps { spots = follow_all(spots, step) }

  spots
}

pub fn Selector.select_all(self, take starts: List<Spot>) -> List<Spot> {
  from starts
  claim identical(result, starts.flat_map(start => @select(start)))

  var spots = List<Spot>()
  for start in take starts { spots.append(@select(start)) }
  spots
}

pub fn Selector.select_one(self, take start: Spot) -> Spot {
  from start
  require not @picks_many()
  claim result.is_beside(start)
  claim every way: List<Turn> {
    picks(@steps, start, way) == (result.is_reached and result.way == way)
  }

  @select(start)[0]
}

pub fn Selector.select_each(self, take starts: List<Spot>) -> List<Spot> {
  from starts
  claim result.size == starts.size
  claim every at, spot in result { identical(spot, @select_one(starts[at])) }

  var spots = List<Spot>()
  for start in take starts { spots.push(@select_one(start)) }
  spots
}

// Whether the step leads from `parent` to the place that `way` leads to.
spec fn leads_on(parent: Spot, step: Step, way: [Turn]) -> Bool {
  parent.is_reached
    and way.size > 0
    and way[..way.size - 1] == parent.way
    and allows(step, parent.value, way[way.size - 1])
}

fn follow_all(take spots: List<Spot>, step: Step) -> List<Spot> {
  from spots
  claim result.size >= spots.size and (step is :each_item or result.size == spots.size)
  claim every next in result {
    spots.any(
      spot => next.is_beside(spot) and (not next.is_reached or leads_on(spot, step, next.way))
    )
  }

  claim every spot in spots {
    every way: List<Turn> {
      if leads_on(spot, step, way) { result.any(next => next.is_reached and next.way == way) }
    }
  }

  var next = List<Spot>()
  for spot in take spots { next.append(spot.follow(step)) }
  next
}

fn Spot.follow(take self, step: Step) -> List<Spot> {
  from self
  claim result.size > 0 and (step is :each_item or result.size == 1)
  claim every next in result {
    next.is_beside(self) and (not next.is_reached or leads_on(self, step, next.way))
  }

  claim every way: List<Turn> {
    if leads_on(self, step, way) { result.any(next => next.is_reached and next.way == way) }
  }

  if @is_reached and @value is some(value) {
    match step {
      :field(name) => if value is :object(_) {
        return [
          Spot {
            address: @address,
            place: field_place(@place, name),
            value: value.get(name),
            body: @body,
            way: proof_only(@way + [:field(name)]),
          },
        ]
      }
      :each_item => if value is :list(items) and not items.is_empty() {
        spec list = self
        spots = @items()
        prove every way: List<Turn> {
          if leads_on(list, step, way) {
            way[way.size - 1] is :item(at)
              and at < spots.size
              and spots[at].is_reached
              and spots[at].way == way
          }
        }

        return spots
      }
    }
  }

  [Spot { ..self, is_reached: false }]
}

// Returns a list's items. Any other value has none.
pub fn Spot.items(take self) -> List<Spot> {
  from self
  claim result.size == if @is_reached and @value is some(:list(items)) { items.size } else { 0 }
  claim every at, item in result {
    item.is_reached and item.is_beside(self) and item.way == @way + [:item(at)]
  }

  (true, some(:list(items))) = (@is_reached, @value) else return []
  List.filled_by(items.size, at => Spot {
    address: @address,
    place: item_place(@place, at),
    value: items[at],
    body: @body,
    way: @way_to_item(at),
  })
}

// Returns the place that's further down by this way, which may be absent.
pub fn Spot.along(take self, way: [Turn]) -> Spot {
  from self
  claim result.is_beside(self) and result.way == @way + way
  claim identical(result.value, value_at(@value, way))

  var spot = self
  for turn in way {
    place = match turn {
      :field(name) => field_place(spot.place, name)
      :item(at) => item_place(spot.place, at)
    }

    value: read Tree? = match (turn, spot.value) {
      (:field(name), some(parent)) => parent.get(name)
      (:item(at), some(:list(items))) => items.get(at)
      else => none
    }

    spot = Spot {
      address: spot.address,
      place,
      value,
      body: spot.body,
      way: proof_only(spot.way + [turn]),
    }
  }

  spot
}

fn Spot.way_to_item(self, at: Size) -> ProofOnly<List<Turn>> { proof_only(@way + [:item(at)]) }
