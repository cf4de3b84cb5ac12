// The promises that a list has no duplicates, and that a total matches it.
import json
import ./evidence { Finding }
import ./selector { Selector, Spot }
import ./values { blames, has_value, identity }

pub data UniqueRule { list: Selector, key: Selector }

pub fn UniqueRule.text(self) -> Text { "{@list.text_from("$")} is unique by {@key.text_from("@")}" }

pub fn UniqueRule.check(self, body: Spot) -> List<Finding> {
  // It only holds where one list has two real keys that differ.
  claim if result.has(:held) {
    any list in @list.select(body) { has_two_different(@keys(list)) }
  }

  // Every repeat is reported at its own place, and nothing else is.
  claim every list in @list.select(body) {
    every at, key in @keys(list) {
      if is_repeat(@keys(list), at) { result.any(finding => blames(finding, key)) }
    }
  }

  claim every finding in result {
    if finding is :violated(_, _) {
      any list in @list.select(body) {
        any at, key in @keys(list) { is_repeat(@keys(list), at) and blames(finding, key) }
      }
    }
  }

  @list.select(body).flat_map(list => {
    if values.too_few_items(list) is some(finding) { [finding] } else { find_repeats(@keys(list)) }
  })
}

fn UniqueRule.keys(self, list: Spot) -> List<Spot> {
  from list
  claim result.size == list.items().size
  claim every at, key in result { identical(key, @key.select_one(list.items()[at])) }

  @key.select_each(list.items())
}

spec fn is_repeat(keys: [Spot], at: Int) -> Bool {
  0 <= at < keys.size
    and has_value(keys[at])
    and any earlier in 0..at { identity(keys[earlier]) == identity(keys[at]) }
}

spec fn has_two_different(keys: [Spot]) -> Bool {
  any a in keys {
    any b in keys { has_value(a) and has_value(b) and identity(a) != identity(b) }
  }
}

fn find_repeats(keys: [Spot]) -> List<Finding> {
  claim if result.has(:held) { has_two_different(keys) }
  claim every at, key in keys {
    if is_repeat(keys, at) { result.any(finding => blames(finding, key)) }
  }

  claim every finding in result {
    if finding is :violated(_, _) {
      any at, key in keys { is_repeat(keys, at) and blames(finding, key) }
    }
  }

  var findings = List<Finding>(), first_with = Map<Text, Size>()
  for at, key in keys {
    invariant every text, first in first_with { first < at and identity(keys[first]) == text }
    invariant every i in 0..at {
      if identity(keys[i]) is some(text) { first_with.has(text) }
    }

    invariant if findings.has(:held) { has_two_different(keys) }
    invariant every i in 0..at {
      if is_repeat(keys, i) { findings.any(finding => blames(finding, keys[i])) }
    }

    invariant every finding in findings {
      if finding is :violated(_, _) {
        any i in 0..at { is_repeat(keys, i) and blames(finding, keys[i]) }
      }
    }

    text = identity(key) else {
      findings.push(values.pass_over(key))
      continue
    }

    if first_with.get(text) is some(first) {
      findings.push(values.fault(key, ", and so is {keys[first].place}"))
    } else {
      if not first_with.is_empty() { findings.push(:held) }
      first_with[text] = at
    }
  }

  findings
}

pub data CountRule { list: Selector, total: Selector }

pub fn CountRule.text(self) -> Text { "{@total.text_from("$")} counts {@list.text_from("$")}" }

pub fn CountRule.check(self, body: Spot) -> Finding {
  // A total is only judged if it's a number, so it doesn't count as 0 when it's absent or null. A
  // list that's absent or null has no items to count, but isn't an empty one either.
  claim match (@list.select_one(body), @total.select_one(body)) {
    (
      Spot { value: some(:list(items)), is_reached: true, .. },
      Spot { value: some(:number(number)), is_reached: true, .. },
    ) => if number.compare(json.Number.from_int(items.size)) == 0 {
      result is :held
    } else {
      blames(result, @total.select_one(body))
    }
    (
      Spot { value: none | some(:null), .. },
      Spot { value: some(:number(number)), is_reached: true, .. },
    ) if number.compare(json.Number.from_int(0)) != 0 => blames(result, @total.select_one(body))
    else => result is :passed_over(_, _)
  }

  list = @list.select_one(body)
  total = @total.select_one(body)
  size = match list {
    Spot { value: some(:list(items)), is_reached: true, .. } => items.size
    Spot { value: none | some(:null), .. } if is_other_than_zero(total) =>
      return miscount(list, total)
    else => return values.pass_over(list)
  }

  Spot { value: some(:number(number)), is_reached: true, .. } =
    total else return values.pass_over(total)
  if number.compare(json.Number.from_int(size)) == 0 { :held } else { miscount(list, total) }
}

fn is_other_than_zero(total: Spot) -> Bool {
  total is Spot { value: some(:number(number)), is_reached: true, .. }
    and number.compare(json.Number.from_int(0)) != 0
}

fn miscount(list: Spot, total: Spot) -> Finding {
  values.fault(total, ", but {list.place} is {values.describe(list.value)}")
}
