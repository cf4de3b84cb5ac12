// The promises that a list has no duplicates, and that a total matches it.
import json
import ./evidence { Finding }
import ./selector { Selector, Spot }
import ./values

pub data UniqueRule { list: Selector, key: Selector }

pub fn UniqueRule.text(self) -> Text { "{@list.text_from("$")} is unique by {@key.text_from("@")}" }

pub fn UniqueRule.check(self, body: Spot) -> List<Finding> {
  @list.select(body).flat_map(list => values.check_items(list, items => @check_items(items)))
}

fn UniqueRule.check_items(self, items: [Spot]) -> List<Finding> {
  var findings = List<Finding>(), first_places = Map<Text, Text>()
  for item in items {
    spot = @key.select_one(item)
    identity = values.identity(spot) else {
      findings.push(values.pass_over(spot))
      continue
    }

    if first_places.get(identity) is some(first) {
      findings.push(:violated(spot.place, "is {values.describe(spot.value)}, and so is {first}"))
    } else {
      if not first_places.is_empty() { findings.push(:held) }
      first_places[identity] = spot.place
    }
  }

  findings
}

pub data CountRule { list: Selector, total: Selector }

pub fn CountRule.text(self) -> Text { "{@total.text_from("$")} counts {@list.text_from("$")}" }

pub fn CountRule.check(self, body: Spot) -> Finding {
  list = @list.select_one(body)
  total = @total.select_one(body)
  Spot { value: some(:list(items)), is_reached: true, .. } = list else return values.pass_over(list)
  Spot { value: some(:number(number)), is_reached: true, .. } =
    total else return values.pass_over(total)

  if number.compare(json.Number.from_int(items.size)) == 0 { return :held }
  :violated(
    total.place,
    "is {values.describe(total.value)}, but {list.place} is {values.describe(list.value)}",
  )
}
