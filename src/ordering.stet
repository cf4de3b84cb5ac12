// The promise that a list is in order.
import json
import time
import unicode
import ./evidence { Finding }
import ./expectation
import ./selector { Selector, Spot }
import ./values { describe }

pub type Scale = text | text_ignoring_case | number | instant | truth

pub data SortKey { selector: Selector, scale: Scale, is_descending: Bool = false }

pub type End = first | last

pub type Aspect = values | nulls(End)

// Each key of a sort is a rule of its own, since only a tie in the earlier keys exercises it. So is
// where a key's nulls go, since only a null exercises that.
pub data SortRule {
  list: Selector,
  earlier_keys: List<SortKey> = [],
  key: SortKey,
  aspect: Aspect = :values,
}

pub fn SortRule.text(self) -> Text {
  key = @key.selector.text_from("@")
  var text = @list.text_from("$")
  match @aspect {
    :nulls(end) => text.add(" has nulls {end.name} in {key}")
    :values => {
      text.add(" is sorted by {key}")
      if @key.is_descending { text.add(" descending") }
      if @key.scale == :text_ignoring_case { text.add(" ignoring case") }
    }
  }

  earlier = @earlier_keys.map(each => each.selector.text_from("@"))
  if earlier.size > 0 {
    text.add(", where {earlier.join(" and ")} {if earlier.size == 1 { "ties" } else { "tie" }}")
  }

  text
}

pub fn SortRule.check(self, body: Spot) -> List<Finding> {
  @list.select(body).flat_map(list => {
    findings = values.check_items(list, items => @check_items(items))
    if findings.is_empty() { [:passed_over(list.place, :no_tie)] } else { findings }
  })
}

fn SortRule.check_items(self, items: [Spot]) -> List<Finding> {
  keys = items.map(item => @key.selector.select_one(item))
  ranks = keys.map(key => @rank(key))

  // Each item is compared with the latest one that it ties with on the earlier keys. Those between
  // them are stepped over, so that one with a null or absent key doesn't hide disorder around it.
  var findings = List<Finding>(), latest = Map<List<Tie>, Size>()
  for at, key in keys {
    rank = ranks[at] else {
      findings.push(values.pass_over(key))
      continue
    }

    ties = @ties(items[at]) else continue
    before = latest.put(ties, at) else continue
    before_rank = ranks[before] else panic("only a ranked item is remembered")
    findings.push(match compare(before_rank, rank) * @direction() {
      -1 => :held
      0 => :passed_over(key.place, if @aspect is :values { :tie } else { :no_boundary })
      else => :violated(
        key.place,
        "is {describe(key.value)}, after {describe(keys[before].value)} at {keys[before].place}",
      )
    })
  }

  findings
}

// Where the nulls go is checked as a sort by whether the key is null.
fn SortRule.rank(self, spot: Spot) -> Rank? {
  if @aspect is :values { return @key.rank(spot) }
  if spot.value is some(:null) { :truth(true) } else { @key.rank(spot).map(_ => :truth(false)) }
}

fn SortRule.direction(self) -> Int {
  match @aspect {
    :values => if @key.is_descending { -1 } else { 1 }
    :nulls(:first) => -1
    :nulls(:last) => 1
  }
}

type Rank = text(Text) | number(json.Number) | instant(time.Timestamp) | truth(Bool)

fn SortKey.rank(self, spot: Spot) -> Rank? {
  if not spot.is_reached { return none }
  match (@scale, try spot.value) {
    (:text, :text(text)) => :text(text)
    (:text_ignoring_case, :text(text)) => :text(unicode.lower(text))
    (:instant, :text(text)) => :instant(try expectation.parse_timestamp(text))
    (:truth, :bool(truth)) => :truth(truth)

    // The library can't compare a number whose exponent has over 15 digits.
    (:number, :number(number)) if number.compare(number) is not none => :number(number)
    else => none
  }
}

// What two items share when they tie on a key. A null ties with a null, and an absent key with an
// absent one, but not with each other.
type Tie = absent | null | text(Text) | number(Text) | instant((Int, Int)) | truth(Bool)

// Returns none if an earlier key is of the wrong type, since that ties with nothing.
fn SortRule.ties(self, item: Spot) -> List<Tie>? {
  var ties = List<Tie>()
  for key in @earlier_keys { ties.push(try key.tie(key.selector.select_one(copy item))) }
  ties
}

fn SortKey.tie(self, spot: Spot) -> Tie? {
  if spot.value is none { return :absent }
  if spot.value is some(:null) { return :null }
  match try @rank(spot) {
    :text(text) => :text(text)
    :number(number) => :number(values.canonical(:number(number)))
    :instant(instant) => :instant(instant.to_parts())
    :truth(truth) => :truth(truth)
  }
}

// Returns -1, 0 or 1.
fn compare(first: Rank, second: Rank) -> Int {
  match (first, second) {
    (:text(a), :text(b)) => order(a, b)
    (:instant(a), :instant(b)) => order(a, b)
    (:truth(a), :truth(b)) => order(a, b)
    (:number(a), :number(b)) => a.compare(b) else panic("a ranked number can be compared")
    else => panic("one key's ranks are all on one scale")
  }
}

fn order<T: Ordered>(a: T, b: T) -> Int {
  if a < b { -1 } else if b < a { 1 } else { 0 }
}
