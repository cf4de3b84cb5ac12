// Selectors, such as `$.items[*].id`, and the places in a JSON body that they pick out.
import json { Tree }

pub type Step = field(Text) | each_item

pub data Selector { steps: List<Step> = [] }

// One place in a body, such as `$.items[2].id`. Its value is none if the field is absent.
pub data Spot {
  place: Text,
  value: read Tree?,
  // False if the selector couldn't go on from here, as from a null or from a list with no items.
  is_reached: Bool = true,
}

// The characters of a field's name that can be written without quotes.
pub const name_chars = ascii_set_where(c => c is 'a'..='z' | 'A'..='Z' | '0'..='9' | '_')

pub fn field_place(parent: Str, name: Str) -> Text {
  is_plain = not name.is_empty() and name.bytes.all(c => name_chars.has(c))
  if is_plain { "{parent}.{name}" } else { "{parent}[{json.quote(name)}]" }
}

pub fn item_place(parent: Str, index: Int) -> Text { "{parent}[{index}]" }

pub fn root(body: Tree) -> Spot { Spot { place: "$", value: body } }

pub fn Selector.then(self, take step: Step) -> Selector { Selector { steps: @steps + [step] } }

pub fn Selector.picks_many(self) -> Bool { @steps.has(:each_item) }

// Returns the steps as far as the last [*], and the ones after it.
pub fn Selector.split_after_lists(self) -> (Selector, Selector) {
  end = @steps.find_last_where(step => step is :each_item).map(at => at + 1) else 0
  (Selector { steps: @steps[..end] }, Selector { steps: @steps[end..] })
}

// Writes the selector as a contract does, after a `start` such as "$".
pub fn Selector.text_from(self, start: Str) -> Text {
  var text: Text = start
  for step in @steps {
    text = match step {
      :field(name) => field_place(text, name)
      :each_item => "{text}[*]"
    }
  }

  text
}

// Returns where each branch of the selector ends, in the body's order. There's always at least one.
pub fn Selector.select(self, start: Spot) -> List<Spot> {
  from start

  var spots: List<Spot> = [start]
  for step in @steps {
    var next = List<Spot>()
    for spot in take spots { next.append(spot.follow(step)) }
    spots = next
  }

  spots
}

pub fn Selector.select_one(self, start: Spot) -> Spot {
  from start
  require not @picks_many()

  @select(start)[0]
}

fn Spot.follow(take self, step: Step) -> List<Spot> {
  from self

  if @is_reached and @value is some(value) {
    match step {
      :field(name) => if value is :object(_) {
        return [Spot { place: field_place(@place, name), value: value.get(name) }]
      }
      :each_item => if value is :list(items) and not items.is_empty() {
        return List.filled_by(items.size, at => Spot {
          place: item_place(@place, at),
          value: items[at],
        })
      }
    }
  }

  [Spot { ..self, is_reached: false }]
}
