// A link between two routes, and how it harvests identifiers from an answer.
import ./address { Arguments, Template }
import ./agreement { Agreement }
import ./evidence { Finding }
import ./paging { Progress }
import ./selector { Selector, Spot }
import ./values

// Each of the `items` in one route's body stands for a resource at the `target` route.
pub data Link {
  items: Selector,
  target: Size,                // a position among the contract's routes
  sources: Map<Text, Source>,  // for each of the target's parameters
  agreements: List<Agreement> = [],
}

// An identifier is in the item, or is one that the item's own request was made with.
pub type Source = field(Selector) | parameter(Text)

pub data Call { path: Url, arguments: Arguments, before: Progress = Progress {} }

// A route gets one request for each of these. `start` is as in Progress.
pub data CallKey { address: Text, start: Text? }

pub fn Call.key(self) -> CallKey { CallKey { address: Str(@path), start: @before.start } }

// `place` is where the identifier is, or the item if it has several.
pub data Lead { item: Spot, place: Text, call: Call }

pub type Harvest = lead(Lead) | nothing(Finding)

pub fn Link.text(self, target_name: Str) -> Text {
  sources = @sources.map((name, source) => match source {
    :field(field) => "{name}: {field.text_from("@")}"
    :parameter(own_name) => "{name}: \{{own_name}\}"
  })

  list = if sources.is_empty() { "" } else { "({sources.join(", ")})" }
  "{@items.text_from("$")} links to {target_name}{list}"
}

// Where each item of `body` leads, with each of these sets of its request's identifiers. An item
// that several of them take to one address is only there once.
pub fn Link.harvest(self, target: Template, sets: [Arguments], take body: Spot) -> List<Harvest> {
  from body

  // Each item has an outcome for each set, and there are no others.
  claim every item in @items.select(body) { @covers(result, target, sets, item) }
  claim every each in result {
    any item in @items.select(body) {
      any arguments in sets { identical(each, @harvest_item(target, arguments, item)) }
    }
  }

  // So with one set, there's just one for each item, in their order.
  claim if sets is [arguments] {
    result.size == @items.select(body).size and every at, harvest in result {
      identical(harvest, @harvest_item(target, arguments, @items.select(body)[at]))
    }
  }

  // A lead is to a listing's first page.
  claim every harvest in result {
    if harvest is :lead(lead) { lead.call.before == Progress {} }
  }

  var harvests = List<Harvest>()
  items = @items.select(body)
  for done, item in items {
    start = harvests.size
    for at, arguments in sets {
      invariant @covers(harvests, target, sets[..at], item) and start <= harvests.size
      invariant sets.size != 1
        or harvests.size == done + at and every i, each in harvests {
          identical(each, @harvest_item(target, sets[0], items[i]))
        }

      invariant every i in start..harvests.size {
        if harvests[i] is :lead(lead) { identical(lead.item, item) }
      }

      harvest = @harvest_item(target, arguments, item)
      if not harvests[start..].any(each => each.ends_like(harvest)) { harvests.push(harvest) }
    }
  }

  harvests
}

// Whether both lead to one address, or nowhere for one reason.
fn Harvest.ends_like(self, other: Harvest) -> Bool {
  match (self, other) {
    (:lead(ours), :lead(theirs)) => Str(ours.call.path) == Str(theirs.call.path)
    (:nothing(ours), :nothing(theirs)) => ours == theirs
    else => false
  }
}

// Whether the harvests have this item's outcome for each of the sets.
spec fn Link.covers(
  self,
  harvests: [Harvest],
  target: Template,
  sets: [Arguments],
  item: Spot,
) -> Bool {
  every arguments in sets {
    any each in harvests {
      each.ends_like(@harvest_item(target, arguments, item))
        and if each is :lead(lead) { identical(lead.item, item) } else { true }
    }
  }
}

// The identifier that a source has for this item.
spec fn Source.supplies(self, own_arguments: Arguments, item: Spot) -> Text? {
  match self {
    :parameter(name) => own_arguments.get(name)
    :field(field) => identifier_at(field, item)
  }
}

// Whether these are just the identifiers that the link's sources have for this item.
spec fn Link.are_supplied(
  self,
  arguments: Arguments,
  own_arguments: Arguments,
  item: Spot,
) -> Bool {
  (every name, _ in arguments { @sources.has(name) }) and every name, source in @sources {
    arguments.get(name) is some(found) and source.supplies(own_arguments, item) == found
  }
}

fn identifier_at(field: Selector, item: Spot) -> Text? { identifier(field.select_one(item)) }

fn Link.harvest_item(self, target: Template, own_arguments: Arguments, take item: Spot) -> Harvest {
  from item

  // A lead's address is the target's path, filled with identifiers from this very item or from the
  // request that it came in.
  claim if result is :lead(lead) {
    values.has_value(item)
      and identical(lead.item, item)
      and @are_supplied(lead.call.arguments, own_arguments, item)
      and target.fill(lead.call.arguments) == lead.call.path
      and lead.call.before == Progress {}
  }

  claim if result is :lead(lead) {
    lead.place == item.place or any _, source in @sources {
      source is :field(field) and lead.place == field.select_one(item).place
    }
  }

  // An item only leads nowhere if it lacks an identifier, or has one that can't be sent. That
  // neither bears the link out nor breaks it.
  claim if result is :nothing(finding) {
    finding is :passed_over(_, _)
      and (not values.has_value(item)
        or (any _, source in @sources { source.supplies(own_arguments, item) is none })
        or any arguments: Arguments {
          @are_supplied(arguments, own_arguments, item) and target.fill(arguments) is none
        })
  }

  if not item.is_reached or values.presence(item.value) is :absent | :null {
    return :nothing(values.pass_over(item))
  }

  var arguments = Map<Text, Text>(), places = List<Text>()
  for name, source in @sources {
    invariant every key, _ in arguments { @sources.has(key) }
    invariant every key, each in @sources {
      _rest.has(key)
        or arguments.get(key) is some(found) and each.supplies(own_arguments, item) == found
    }

    match source {
      :parameter(own_name) => arguments[name] =
        own_arguments.get(own_name) else panic("the parser checks a link's parameters")
      :field(field) => {
        spot = field.select_one(copy item)
        arguments[name] = identifier(spot) else return :nothing(values.pass_over(spot))
        places.push(spot.place)
      }
    }
  }

  place: Text = if places is [only] { only } else { item.place }
  path = target.fill(arguments) else return :nothing(:passed_over(place, :unsendable))
  :lead(Lead { item, place, call: Call { path, arguments } })
}

// A number is sent as it was written, so a long one isn't rounded.
pub fn identifier(spot: Spot) -> Text? {
  // Nothing is ever put in the place of an identifier that's absent, null or empty.
  claim if result is some(found) {
    spot.is_reached
      and (spot.value is some(:text(text)) and found == text and text.size > 0
        or spot.value is some(:number(number)) and found == number.source)
  }

  // And no real one is passed over.
  claim if spot.is_reached
      and (spot.value is some(:number(_)) or spot.value is some(:text(text)) and text.size > 0) {
    result is not none
  }

  if not spot.is_reached { return none }
  match try spot.value {
    :text(text) if not text.is_empty() => text
    :number(number) => number.source
    else => none
  }
}
