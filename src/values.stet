// What stands at a place in a body, and how a report words it.
import json { Tree }
import ./evidence { Finding, Gap, Look }
import ./selector { Spot }

pub type Presence = absent | null | empty | filled

pub fn presence(value: read Tree?) -> Presence {
  claim (result == :absent) == (value is none)
  claim (result == :null) == (value is some(:null))
  claim (result == :empty)
    == (value is some(:text(text)) and text.size == 0
      or value is some(:list(items)) and items.size == 0
      or value is some(:object(fields)) and fields.names.size == 0)

  is_empty = match value else return :absent {
    :null => return :null
    :bool(_) | :number(_) => false
    :text(text) => text.is_empty()
    :list(items) => items.is_empty()
    :object(fields) => fields.names.is_empty()
  }

  if is_empty { :empty } else { :filled }
}

// The finding for a place that doesn't hold what a promise needs in order to be tried.
pub fn pass_over(spot: Spot) -> Finding {
  claim result is :passed_over(place, why) and place == spot.place and why == gap(spot)

  :passed_over(spot.place, gap(spot))
}

pub fn gap(spot: Spot) -> Gap {
  claim (result == :absent) == (spot.value is none)
  claim (result == :null) == (spot.value is some(:null))
  claim (result == :empty) == (presence(spot.value) == :empty)

  match presence(spot.value) {
    :absent => :absent
    :null => :null
    :empty => :empty
    :filled => :wrong_type
  }
}

// The finding that the value at a place breaks a promise. `reason` goes on from what it is.
pub fn fault(spot: Spot, reason: Str = "") -> Finding {
  claim blames(result, spot)

  :violated(spot.place, "is {describe(spot.value)}{reason}")
}

// Whether the finding is a violation at this place, which begins by saying what's there.
pub spec fn blames(finding: Finding, spot: Spot) -> Bool {
  finding is :violated(place, problem)
    and place == spot.place
    and ("is ".bytes + describe(spot.value).bytes).is_prefix_of(problem.bytes)
}

// Gives each place's finding, where it has one, the request that the place came in.
pub fn looks_at(spots: [Spot], findings: [Finding?]) -> List<Look> {
  require spots.size == findings.size
  claim every look in result {
    any at, spot in spots {
      look.request == spot.request() and findings[at] == look.finding
    }
  }

  claim every at, spot in spots {
    if findings[at] is some(finding) { result.has(Look { request: spot.request(), finding }) }
  }

  var looks = List<Look>()
  for at, spot in spots {
    if findings[at] is some(finding) { looks.push(Look { request: spot.request(), finding }) }
  }

  looks
}

// Whether the look is a violation at this place, and names the request that the place came in.
pub spec fn pins(look: Look, spot: Spot) -> Bool {
  look.request == spot.request() and blames(look.finding, spot)
}

// Returns a text that two values share just when they're equal, however their numbers are spelled
// or their fields ordered.
pub fn canonical(value: Tree) -> Text {
  json.normalize(value.json()) catch e { panic("a body's JSON can be read again: {e}") }
}

pub fn is_same_number(a: json.Number, b: json.Number) -> Bool {
  a.source == b.source or canonical(:number(a)) == canonical(:number(b))
}

// Whether a real value is there: one that's neither absent nor null.
pub spec fn has_value(spot: Spot) -> Bool {
  spot.is_reached and spot.value is some(value) and value is not :null
}

// Returns the canonical text of the value at a place, or none if it has no value or a null.
pub fn identity(spot: Spot) -> Text? {
  claim (result is not none) == has_value(spot)
  claim if spot.value is some(value) and result is some(text) { text == canonical(value) }

  if not spot.is_reached or spot.value is some(:null) { return none }
  canonical(try spot.value)
}

// Whether both places are absent, or both are null.
pub fn lack_alike(first: Spot, second: Spot) -> Bool {
  presence(first.value) is :absent | :null and presence(first.value) == presence(second.value)
}

// Anything but a list has no items.
pub fn item_count(list: Spot) -> Size {
  claim result == list.items().size

  if list is Spot { value: some(:list(items)), is_reached: true, .. } { items.size } else { 0 }
}

// The finding for a list that doesn't have two items to compare.
pub fn too_few_items(list: Spot) -> Finding? {
  Spot { value: some(:list(items)), is_reached: true, .. } = list else return pass_over(list)
  match items.size {
    0 => pass_over(list)
    1 => :passed_over(list.place, :lone)
    else => none
  }
}

// Returns words that can follow "is".
pub fn describe(value: read Tree?) -> Text {
  // Absent, null and each empty value have words of their own, which no other value can get.
  claim (result == "absent") == (value is none)
  claim (result == "null") == (value is some(:null))
  claim (result == "an empty text") == (value is some(:text(text)) and text.size == 0)
  claim (result == "an empty list") == (value is some(:list(items)) and items.size == 0)
  claim (result == "an empty object") == (value is some(:object(fields)) and fields.names.size == 0)

  found = value else return "absent"
  match found {
    :null => "null"
    :bool(truth) => "{truth}"
    :number(number) => "the number {shortened(number.source, shown => shown)}"
    :text("") => "an empty text"
    :text(text) => "the text {shortened(text, shown => json.quote(shown))}"
    :list([]) => "an empty list"
    :list(items) => "a list of {items.size.with_noun("item", "items")}"
    :object(fields) => if fields.names.is_empty() { "an empty object" } else { "an object" }
  }
}

const max_shown_bytes = 100

fn shortened(text: Str, show: fn(Str) -> Text) -> Text {
  if text.size <= max_shown_bytes { return show(text) }
  "{show(text.first_bytes(max_shown_bytes))}... ({text.size} bytes)"
}
