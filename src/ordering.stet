// The promise that a list is in order.
import json
import unicode
import ./evidence { Finding, Look }
import ./selector { Selector, Spot }
import ./timestamp { Instant }
import ./values { blames, describe, pins }

pub type Scale = text | text_ignoring_case | number | instant | truth

pub data SortKey { selector: Selector, scale: Scale, is_descending: Bool = false }

pub type End = first | last

pub type Aspect = values | nulls(End)

// Each key of a sort is a rule of its own, since only a tie in the earlier keys exercises it. So is
// where a key's nulls go, since only a null exercises that.
pub data SortRule {
  list: Selector,
  earlier_keys: List<SortKey> = [],
  key: SortKey,
  aspect: Aspect = :values,
}

pub fn SortRule.text(self) -> Text {
  key = @key.selector.text_from("@")
  var text = @list.text_from("$")
  match @aspect {
    :nulls(end) => text.add(" has nulls {end.name} in {key}")
    :values => {
      text.add(" is sorted by {key}")
      if @key.is_descending { text.add(" descending") }
      if @key.scale == :text_ignoring_case { text.add(" ignoring case") }
    }
  }

  earlier = @earlier_keys.map(each => each.selector.text_from("@"))
  if earlier.size > 0 {
    text.add(", where {earlier.join(" and ")} {if earlier.size == 1 { "ties" } else { "tie" }}")
  }

  text
}

pub fn SortRule.check(self, body: Spot) -> List<Finding> {
  // It only holds where two items of one list tie on the earlier keys, and differ the right way.
  claim if result.has(:held) {
    any list in @list.select(body) { @is_borne_out(list.items(), @keys(list)) }
  }

  // Every item that belongs before its neighbor is reported at its key, and nothing else is.
  claim every list in @list.select(body) {
    every at, key in @keys(list) {
      if @is_misplaced(list.items(), @keys(list), at) {
        result.any(finding => blames(finding, key))
      }
    }
  }

  claim every finding in result {
    if finding is :violated(_, _) {
      any list in @list.select(body) {
        any at, key in @keys(list) {
          @is_misplaced(list.items(), @keys(list), at) and blames(finding, key)
        }
      }
    }
  }

  @list.select(body).flat_map(list => {
    if values.too_few_items(list) is some(finding) { return [finding] }
    findings = @findings(list.items(), @keys(list))
    if findings.is_empty() { [:passed_over(list.place, :no_tie)] } else { findings }
  })
}

// Checks the items of a listing's pages as one list.
pub fn SortRule.check_joined(self, items: [Spot]) -> List<Look> {
  spec keys = @key.selector.select_each(items)
  claim if result.any(look => look.finding is :held) { @is_borne_out(items, keys) }

  // Every item that belongs before its neighbor is reported on its own page, and nothing else is.
  claim every at, key in keys {
    if @is_misplaced(items, keys, at) { result.any(look => pins(look, key)) }
  }

  claim every look in result {
    if look.finding is :violated(_, _) {
      any at, key in keys { @is_misplaced(items, keys, at) and pins(look, key) }
    }
  }

  found = @key.selector.select_each(items)
  values.looks_at(found, @check_items(items, found))
}

fn SortRule.keys(self, list: Spot) -> List<Spot> {
  from list

  @key.selector.select_each(list.items())
}

spec fn SortRule.is_borne_out(self, items: [Spot], keys: [Spot]) -> Bool {
  any at in 0..keys.size {
    any before in 0..at {
      @are_neighbors(items, keys, before, at) and @fit(keys[before], keys[at]) == :in_order
    }
  }
}

spec fn SortRule.is_misplaced(self, items: [Spot], keys: [Spot], at: Int) -> Bool {
  any before in 0..at {
    @are_neighbors(items, keys, before, at) and @fit(keys[before], keys[at]) == :out_of_order
  }
}

// Whether two items tie on the earlier keys, and no item between them that can be ranked does.
spec fn SortRule.are_neighbors(self, items: [Spot], keys: [Spot], before: Int, at: Int) -> Bool {
  0 <= before < at < items.size
    and items.size == keys.size
    and @ties(items[at]) is some(ties)
    and @ties(items[before]) == ties
    and every between in before + 1..at {
      @rank(keys[between]) is none or @ties(items[between]) != ties
    }
}

type Fit = in_order | out_of_order | neither

// What the rule says of one key that comes before another.
spec fn SortRule.fit(self, first: Spot, second: Spot) -> Fit {
  (is_rising, is_falling) = match @aspect {
    :values => match (@key.rank(first), @key.rank(second)) {
      (some(:text(a)), some(:text(b))) => (a < b, b < a)
      (some(:number(a)), some(:number(b))) =>
        (a.compare(b) is some(sign) and sign < 0, a.compare(b) is some(sign) and sign > 0)
      (some(:instant(a)), some(:instant(b))) => (a < b, b < a)
      (some(:truth(a)), some(:truth(b))) => (not a and b, a and not b)
      else => (false, false)
    }
    :nulls(_) => (
      @key.rank(first) is not none and second.value is some(:null),
      first.value is some(:null) and @key.rank(second) is not none,
    )
  }

  should_rise = if @aspect is :nulls(end) { end == :last } else { not @key.is_descending }
  if not is_rising and not is_falling { return :neither }
  if is_rising == should_rise { :in_order } else { :out_of_order }
}

fn SortRule.findings(self, items: [Spot], keys: [Spot]) -> List<Finding> {
  require items.size == keys.size
  claim if result.has(:held) { @is_borne_out(items, keys) }
  claim every at, key in keys {
    if @is_misplaced(items, keys, at) { result.any(finding => blames(finding, key)) }
  }

  claim every finding in result {
    if finding is :violated(_, _) {
      any at, key in keys { @is_misplaced(items, keys, at) and blames(finding, key) }
    }
  }

  @check_items(items, keys).filter_map(each => each)
}

// Returns each key's finding, if it has one.
fn SortRule.check_items(self, items: [Spot], keys: [Spot]) -> List<Finding?> {
  require items.size == keys.size
  claim result.size == keys.size
  claim every at, each in result { @is_fair(each, items, keys, at) }

  ranks = keys.map(key => @rank(key))

  // Each item is compared with the latest one that it ties with on the earlier keys. Those between
  // them are stepped over, so that one with a null or absent key doesn't hide disorder around it.
  var findings: List<Finding?> = List.filled(keys.size, none)
  var latest = Map<List<Tie>, Size>()
  for at, key in keys {
    invariant every ties, i in latest {
      i < at and ranks[i] is not none and @ties(items[i]) == ties
    }

    invariant every i in 0..at {
      if ranks[i] is not none and @ties(items[i]) is some(ties) {
        latest.get(ties) is some(last) and i <= last
      }
    }

    invariant findings.size == keys.size
    invariant every i in 0..at { @is_fair(findings[i], items, keys, i) }
    invariant every i in at..keys.size { findings[i] is none }

    rank = ranks[at] else {
      findings[at] = values.pass_over(key)
      continue
    }

    ties = @ties(items[at]) else continue
    before = latest.put(ties, at) else continue
    prove @are_neighbors(items, keys, before, at)
    before_rank = ranks[before] else panic("only a ranked item is remembered")
    findings[at] = @judge_pair(keys[before], before_rank, key, rank)
  }

  findings
}

// Whether the finding is the right one for the key at this position.
spec fn SortRule.is_fair(self, finding: Finding?, items: [Spot], keys: [Spot], at: Int) -> Bool {
  0 <= at < keys.size and match finding {
    some(:held) => @is_borne_out(items, keys) and not @is_misplaced(items, keys, at)
    some(:violated(place, problem)) =>
      @is_misplaced(items, keys, at) and blames(:violated(place, problem), keys[at])
    some(:passed_over(_, _)) | none => not @is_misplaced(items, keys, at)
  }
}

fn SortRule.judge_pair(
  self,
  first: Spot,
  first_rank: Rank,
  second: Spot,
  second_rank: Rank,
) -> Finding {
  proved require @rank(first) == first_rank and @rank(second) == second_rank
  claim match @fit(first, second) {
    :in_order => result is :held
    :out_of_order => blames(result, second)
    :neither => result is :passed_over(_, _)
  }

  match compare(first_rank, second_rank).sign() * @direction() {
    -1 => :held
    0 => :passed_over(second.place, if @aspect is :values { :tie } else { :no_boundary })
    else =>
      values.fault(second, ", after {describe(first.value)} at {first.place_from(second.address)}")
  }
}

// Where the nulls go is checked as a sort by whether the key is null.
fn SortRule.rank(self, spot: Spot) -> Rank? {
  if @aspect is :values { return @key.rank(spot) }
  if spot.value is some(:null) { :truth(true) } else { @key.rank(spot).map(_ => :truth(false)) }
}

fn SortRule.direction(self) -> Int {
  match @aspect {
    :values => if @key.is_descending { -1 } else { 1 }
    :nulls(:first) => -1
    :nulls(:last) => 1
  }
}

type Rank = text(Text) | number(json.Number) | instant(Instant) | truth(Bool)

fn SortKey.rank(self, spot: Spot) -> Rank? {
  // Nothing stands in for a key that's absent or null.
  claim result is none or values.has_value(spot)

  if not spot.is_reached { return none }
  match (@scale, try spot.value) {
    (:text, :text(text)) => :text(text)
    (:text_ignoring_case, :text(text)) => :text(unicode.lower(text))
    (:instant, :text(text)) => :instant(try timestamp.parse(text))
    (:truth, :bool(truth)) => :truth(truth)

    // The library can't compare a number whose exponent has over 15 digits.
    (:number, :number(number)) if number.compare(number) is not none => :number(number)
    else => none
  }
}

// What two items share when they tie on a key. A null ties with a null, and an absent key with an
// absent one, but not with each other.
type Tie = absent | null | text(Text) | number(Text) | instant(Instant) | truth(Bool)

// Returns none if an earlier key is of the wrong type, since that ties with nothing.
fn SortRule.ties(self, item: Spot) -> List<Tie>? {
  var ties = List<Tie>()
  for key in @earlier_keys { ties.push(try key.tie(key.selector.select_one(copy item))) }
  ties
}

fn SortKey.tie(self, spot: Spot) -> Tie? {
  claim (result == :absent) == (spot.value is none)
  claim (result == :null) == (spot.value is some(:null))

  if spot.value is none { return :absent }
  if spot.value is some(:null) { return :null }
  match try @rank(spot) {
    :text(text) => :text(text)
    :number(number) => :number(values.canonical(:number(number)))
    :instant(instant) => :instant(instant)
    :truth(truth) => :truth(truth)
  }
}

// Returns -1, 0 or 1.
fn compare(first: Rank, second: Rank) -> Int {
  match (first, second) {
    (:text(a), :text(b)) => order(a, b)
    (:instant(a), :instant(b)) => order(a, b)
    (:truth(a), :truth(b)) => order(a, b)
    (:number(a), :number(b)) => a.compare(b) else panic("a ranked number can be compared")
    else => panic("one key's ranks are all on one scale")
  }
}

fn order<T: Ordered>(a: T, b: T) -> Int {
  if a < b { -1 } else if b < a { 1 } else { 0 }
}
