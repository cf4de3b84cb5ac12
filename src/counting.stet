// The promises that a list has no duplicates, and that a total matches it.
import json
import ./evidence { Finding, Look }
import ./selector { Selector, Spot }
import ./values { blames, has_value, identity, pins }

pub data UniqueRule { list: Selector, key: Selector }

pub fn UniqueRule.text(self) -> Text { "{@list.text_from("$")} is unique by {@key.text_from("@")}" }

pub fn UniqueRule.check(self, body: Spot) -> List<Finding> {
  // It only holds where one list has two real keys that differ.
  claim if result.has(:held) {
    any list in @list.select(body) { has_two_different(@keys(list)) }
  }

  // Every repeat is reported at its own place, and nothing else is.
  claim every list in @list.select(body) {
    every at, key in @keys(list) {
      if is_repeat(@keys(list), at) { result.any(finding => blames(finding, key)) }
    }
  }

  claim every finding in result {
    if finding is :violated(_, _) {
      any list in @list.select(body) {
        any at, key in @keys(list) { is_repeat(@keys(list), at) and blames(finding, key) }
      }
    }
  }

  @list.select(body).flat_map(list => {
    if values.too_few_items(list) is some(finding) { return [finding] }
    find_repeats(@keys(list)).filter_map(each => each)
  })
}

// Checks the items of a listing's pages as one list.
pub fn UniqueRule.check_joined(self, items: [Spot]) -> List<Look> {
  spec keys = @key.select_each(items)
  claim if result.any(look => look.finding is :held) { has_two_different(keys) }

  // Every repeat is reported on its own page, and nothing else is.
  claim every at, key in keys {
    if is_repeat(keys, at) { result.any(look => pins(look, key)) }
  }

  claim every look in result {
    if look.finding is :violated(_, _) {
      any at, key in keys { is_repeat(keys, at) and pins(look, key) }
    }
  }

  found = @key.select_each(items)
  values.looks_at(found, find_repeats(found))
}

fn UniqueRule.keys(self, list: Spot) -> List<Spot> {
  from list
  claim result.size == list.items().size
  claim every at, key in result { identical(key, @key.select_one(list.items()[at])) }

  @key.select_each(list.items())
}

spec fn is_repeat(keys: [Spot], at: Int) -> Bool {
  0 <= at < keys.size
    and has_value(keys[at])
    and any earlier in 0..at { identity(keys[earlier]) == identity(keys[at]) }
}

spec fn has_two_different(keys: [Spot]) -> Bool {
  any a in keys {
    any b in keys { has_value(a) and has_value(b) and identity(a) != identity(b) }
  }
}

// Whether the finding is the right one for the key at this position.
spec fn is_fair(finding: Finding?, keys: [Spot], at: Int) -> Bool {
  0 <= at < keys.size and match finding {
    some(:held) => has_two_different(keys) and not is_repeat(keys, at)
    some(:violated(place, problem)) =>
      is_repeat(keys, at) and blames(:violated(place, problem), keys[at])
    some(:passed_over(_, _)) | none => not is_repeat(keys, at)
  }
}

// Returns each key's finding, if it has one.
fn find_repeats(keys: [Spot]) -> List<Finding?> {
  claim result.size == keys.size
  claim every at, each in result { is_fair(each, keys, at) }

  var findings = List<Finding?>(), first_with = Map<Text, Size>()
  for at, key in keys {
    invariant every text, first in first_with { first < at and identity(keys[first]) == text }
    invariant every i in 0..at {
      if identity(keys[i]) is some(text) { first_with.has(text) }
    }

    invariant findings.size == at and every i in 0..at { is_fair(findings[i], keys, i) }

    text = identity(key) else {
      findings.push(values.pass_over(key))
      continue
    }

    if first_with.get(text) is some(first) {
      findings.push(values.fault(key, ", and so is {keys[first].place_from(key.address)}"))
    } else {
      findings.push(if first_with.is_empty() { none } else { :held })
      first_with[text] = at
    }
  }

  findings
}

pub data CountRule { list: Selector, total: Selector, is_per_page: Bool = false }

pub fn CountRule.text(self) -> Text {
  "{@total.text_from("$")} counts {@list.text_from("$")}{if @is_per_page { " per page" } else { "" }}"
}

pub fn CountRule.check(self, body: Spot) -> Finding {
  // A total is only judged if it's a number, so it doesn't count as 0 when it's absent or null. A
  // list that's absent or null has no items to count, but isn't an empty one either.
  claim match (@list.select_one(body), @total.select_one(body)) {
    (
      Spot { value: some(:list(items)), is_reached: true, .. },
      Spot { value: some(:number(number)), is_reached: true, .. },
    ) => if number.compare(json.Number.from_int(items.size)) == 0 {
      result is :held
    } else {
      blames(result, @total.select_one(body))
    }
    (
      Spot { value: none | some(:null), .. },
      Spot { value: some(:number(number)), is_reached: true, .. },
    ) if number.compare(json.Number.from_int(0)) != 0 => blames(result, @total.select_one(body))
    else => result is :passed_over(_, _)
  }

  list = @list.select_one(body)
  total = @total.select_one(body)
  size = match list {
    Spot { value: some(:list(items)), is_reached: true, .. } => items.size
    Spot { value: none | some(:null), .. } if is_other_than_zero(total) =>
      return miscount(list, total)
    else => return values.pass_over(list)
  }

  Spot { value: some(:number(number)), is_reached: true, .. } =
    total else return values.pass_over(total)
  if number.compare(json.Number.from_int(size)) == 0 { :held } else { miscount(list, total) }
}

// Compares each page's total with the length of the whole listing, or of as much as came.
pub fn CountRule.check_joined(self, bodies: [Spot], is_complete: Bool) -> List<Look> {
  spec length = bodies.sum(body => values.item_count(@list.select_one(body)))
  claim result.size == bodies.size
  claim every at, look in result { look.request == bodies[at].request() }

  // If no page of a complete listing has the list, each is judged as a lone answer would be.
  claim every at, look in result {
    if is_complete and not bodies.any(body => is_list(@list.select_one(body))) {
      look.finding == @check(bodies[at])
    } else {
      is_fair_total(look.finding, @total.select_one(bodies[at]), length, is_complete)
    }
  }

  is_missing = is_complete and not bodies.any(body => is_list(@list.select_one(body)))
  size = bodies.sum(body => values.item_count(@list.select_one(body)))
  bodies.map(body => Look {
    request: body.request(),
    finding: if is_missing {
      @check(body)
    } else {
      @judge_total(@total.select_one(body), size, bodies.size, is_complete)
    },
  })
}

// Pages that weren't seen could have any number of items, so they can only make a length greater.
spec fn is_fair_total(finding: Finding, total: Spot, length: Int, is_complete: Bool) -> Bool {
  if total is Spot { value: some(:number(number)), is_reached: true, .. } {
    sign = number.compare(json.Number.from_int(length))
    if is_complete {
      if sign == 0 { finding is :held } else { blames(finding, total) }
    } else if sign is some(order) and order < 0 {
      blames(finding, total)
    } else {
      finding is :passed_over(_, :incomplete)
    }
  } else {
    finding is :passed_over(_, _)
  }
}

fn CountRule.judge_total(
  self,
  total: Spot,
  size: Int,
  page_count: Size,
  is_complete: Bool,
) -> Finding {
  claim is_fair_total(result, total, size, is_complete)

  Spot { value: some(:number(number)), is_reached: true, .. } =
    total else return values.pass_over(total)
  sign = number.compare(json.Number.from_int(size))
  list = @list.text_from("$")
  if is_complete and sign == 0 { return :held }
  if not is_complete and not (sign is some(order) and order < 0) {
    return :passed_over(list, :incomplete)
  }

  items = size.with_noun("item", "items")
  values.fault(total, ", but {list} has {items} on {page_count.with_noun("page", "pages")}")
}

fn is_list(spot: Spot) -> Bool { spot.is_reached and spot.value is some(:list(_)) }

fn is_other_than_zero(total: Spot) -> Bool {
  total is Spot { value: some(:number(number)), is_reached: true, .. }
    and number.compare(json.Number.from_int(0)) != 0
}

fn miscount(list: Spot, total: Spot) -> Finding {
  values.fault(total, ", but {list.place} is {values.describe(list.value)}")
}
