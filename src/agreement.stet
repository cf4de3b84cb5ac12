// The promise that an item agrees with the answer that it links to.
import json { Tree }
import ./evidence { Finding }
import ./selector { Selector, Spot }
import ./values { Presence, describe }

pub table Relation | phrase: Str {
  equal            | "agrees with"
  among            | "is among"
}

// `here` starts from the item, and `there` from the body of the answer that it links to.
pub data Agreement { here: Selector, relation: Relation, there: Selector }

pub fn Agreement.text(self, items: Selector, target_name: Str) -> Text {
  "{@here.text_from(items.text_from("$"))} {@relation.phrase} {@there.text_from(target_name)}"
}

// Checks that the item's value equals every value that's selected in `body`, which answers
// `request`.
pub fn Agreement.check_equal(self, item: Spot, request: Str, body: Spot) -> List<Finding> {
  here = @here.select_one(item)
  if is_obstructed(here) { return [values.pass_over(here)] }

  // A list that's missing has no items to disagree, but an item that lacks the field does.
  (holders, field) = @there.split_after_lists()
  holders.select(body).map(holder => {
    if not holder.is_reached { return pass_over_in(request, holder) }
    compare(here, request, field.select_one(holder))
  })
}

fn compare(here: Spot, request: Str, there: Spot) -> Finding {
  if is_obstructed(there) { return pass_over_in(request, there) }
  if values.lack_alike(here, there) { return values.pass_over(here) }

  Difference { way, ours, theirs } = first_difference(here.value, there.value) else return :held
  :violated(here.place + way, "is {ours}, but in {request}, {there.place}{way} is {theirs}")
}

// Whether a value of the wrong type is in the way. The body's type reports that.
fn is_obstructed(spot: Spot) -> Bool {
  not spot.is_reached and values.presence(spot.value) is :empty | :filled
}

fn pass_over_in(request: Str, spot: Spot) -> Finding {
  :passed_over("{spot.place} in {request}", values.gap(spot))
}

// The way down to where two values differ, such as ".tags[1]", and words for what each has there.
type Difference { way: Text, ours: Text, theirs: Text }

fn first_difference(ours: read Tree?, theirs: read Tree?) -> Difference? {
  (some(our_tree), some(their_tree)) = (ours, theirs)
    else return Difference { way: "", ours: describe(ours), theirs: describe(theirs) }

  match (our_tree, their_tree) {
    (:object(our_fields), :object(their_fields)) => {
      for name in our_fields.names + their_fields.names.filter(name => our_tree.get(name) is none) {
        found = first_difference(our_tree.get(name), their_tree.get(name)) else continue
        return Difference { ..found, way: selector.field_place("", name) + found.way }
      }
    }
    (:list(our_items), :list(their_items)) => {
      for at in 0..max(our_items.size, their_items.size) {
        found = first_difference(our_items.get(at), their_items.get(at)) else continue
        return Difference { ..found, way: selector.item_place("", at) + found.way }
      }
    }
    else => if values.canonical(our_tree) != values.canonical(their_tree) {
      return Difference { way: "", ours: describe(ours), theirs: describe(theirs) }
    }
  }

  none
}

// What `check_among` looks in. Many items may link to one answer, so it's made once.
pub type Candidates {
  identities: Set<Text> = Set(),
  lacks: Map<Presence, Text> = Map(),  // of the places with no value, the first of each kind
}

pub fn Agreement.candidates(self, body: Spot) -> Candidates {
  var found = Candidates {}
  for spot in @there.select(body) {
    if values.identity(spot) is some(identity) {
      found.identities.add(identity)
    } else if not found.lacks.has(values.presence(spot.value)) {
      found.lacks[values.presence(spot.value)] = "{spot.place} is {describe(spot.value)}"
    }
  }

  found
}

pub fn Agreement.check_among(self, item: Spot, request: Str, candidates: Candidates) -> Finding {
  here = @here.select_one(item)
  identity = values.identity(here) else return values.pass_over(here)
  if candidates.identities.has(identity) { return :held }

  lacks = if candidates.lacks.is_empty() { "" } else { " ({candidates.lacks.values().join(", ")})" }
  :violated(
    here.place,
    "is {describe(here.value)}, but in {request}, no {@there.text_from("$")} is{lacks}",
  )
}
