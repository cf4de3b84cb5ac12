import time
import ./helpers { steps, tree }

fn key(name: Str, scale: Scale) -> SortKey { SortKey { selector: steps([name]), scale } }

fn findings(rule: SortRule, body: Str) -> List<Finding> {
  rule.check(selector.root(tree(body), "/a"))
}

fn verdict(rule: SortRule, body: Str) -> evidence.Verdict {
  var seen = evidence.Evidence()
  seen.record_all("GET /", findings(rule, body))
  seen.verdict()
}

fn by_item(scale: Scale) -> SortRule {
  SortRule { list: steps([]), key: SortKey { selector: steps([]), scale } }
}

test "disorder is reported at the later item, even across a null" {
  expect findings(by_item(:number), "[2, null, 1]") == [
    :passed_over("$[1]", :null),
    :violated("$[2]", "is the number 1, after the number 2 at $[0]"),
  ]
}

test "a list that would fit either direction doesn't exercise a sort" {
  expect findings(by_item(:number), "[]") == [:passed_over("$", :empty)]
  expect findings(by_item(:number), "[1]") == [:passed_over("$", :lone)]
  expect findings(by_item(:number), "[1, 1.0]") == [:passed_over("$[1]", :tie)]
  expect verdict(by_item(:number), each("null", `[1, "2"]`, "[1, 1e99999999999999999]"))
    == :untested
}

test "each type is compared in its own way" {
  expect verdict(by_item(:number), "[-1, 9, 1e1, 9007199254740992, 9007199254740993]") == :kept
  expect verdict(by_item(:number), "[9007199254740993, 9007199254740992]") == :broken
  expect verdict(by_item(:text), `["", "10", "9", "B", "a"]`) == :kept
  expect verdict(by_item(:text_ignoring_case), `["a", "B", "é", "Ê"]`) == :kept
  expect verdict(by_item(:truth), "[true, false]") == :broken
  expect verdict(by_item(:instant), `["2024-01-01T12:00:00+09:00", "2024-01-01T04:00:00Z"]`)
    == :kept
}

test "a later key is only exercised by a tie, and absent doesn't tie with null" {
  rule = SortRule { list: steps([]), earlier_keys: [key("a", :number)], key: key("b", :number) }
  expect findings(rule, `[{"a": 1, "b": 1}, {"a": 2, "b": 2}]`) == [:passed_over("$", :no_tie)]
  expect verdict(rule, `[{"a": 1, "b": 9}, {"a": 2, "b": 1}, {"a": 2, "b": 2}]`) == :kept
  expect verdict(rule, `[{"a": null, "b": 2}, {"a": null, "b": 1}]`) == :broken
  expect verdict(rule, `[{"a": null, "b": 2}, {"b": 1}]`) == :untested
}

test "an item with no earlier key doesn't hide disorder in a later one" {
  rule = SortRule { list: steps([]), earlier_keys: [key("a", :number)], key: key("b", :number) }
  between = each(`{"b": 0}`, `{"a": null, "b": 0}`, `{"a": "1", "b": 0}`)
  expect findings(rule, `[{"a": 1, "b": 2}, ` + between + `, {"a": 1, "b": 1}]`)
    == [:violated("$[2].b", "is the number 1, after the number 2 at $[0].b")]
}

test "earlier keys tie by their value, and not by their spelling" {
  (scale, first, same, other) = each(
    (Scale.number, "1", "10e-1", "2"),
    (Scale.text, `"a"`, `"\u0061"`, `"A"`),
    (Scale.text_ignoring_case, `"é"`, `"É"`, `"e"`),
    (Scale.truth, "false", "false", "true"),
    (
      Scale.instant,
      `"2024-01-01T03:00:00Z"`,
      `"2024-01-01T12:00:00.0+09:00"`,
      `"2024-01-01T03:00:00.000000001Z"`,
    ),
  )

  rule = SortRule { list: steps([]), earlier_keys: [key("a", scale)], key: key("b", :number) }
  start = "[\{\"a\": {first}, \"b\": 2\}, \{\"b\": 1, \"a\": "
  expect verdict(rule, "{start}{same}\}]") == :broken
  expect verdict(rule, "{start}{other}\}]") == :untested
}

type Small = Int where 0 <= it <= 3
type Cell = absent | null | number(Small)

// Makes an object that has these cells as its fields a, b and c.
fn object_of(cells: [Cell]) -> Text {
  var fields = List<Text>()
  for at, cell in cells {
    name = ["a", "b", "c"][at]
    match cell {
      :absent => {}
      :null => fields.push("\"{name}\": null")
      :number(n) => fields.push("\"{name}\": {n}")
    }
  }

  "\{{fields.join(",")}\}"
}

fn list_of(cells: [Cell]) -> Text { "[{cells.map(cell => object_of([cell])).join(",")}]" }

// The model looks at every pair, where the code only looks at neighbors.
fn model<T>(cells: [T], belongs_before: fn(T, T) -> Bool) -> evidence.Verdict {
  var verdict_so_far: evidence.Verdict = :untested
  for later in 0..cells.size {
    for earlier in 0..later {
      if belongs_before(cells[later], cells[earlier]) { return :broken }
      if belongs_before(cells[earlier], cells[later]) { verdict_so_far = :kept }
    }
  }

  verdict_so_far
}

test "a sort's verdict matches a model" (cells: List<Cell>, is_descending: Bool) {
  rule = SortRule { list: steps([]), key: SortKey { ..key("a", :number), is_descending } }
  expect verdict(rule, list_of(cells)) == model(
    cells,
    (x, y) => x is :number(a) and y is :number(b) and if is_descending { a > b } else { a < b },
  )
}

test "the verdict on where nulls go matches a model" (
  cells: List<Cell>,
  is_descending: Bool,
  end: End,
) {
  rule = SortRule {
    list: steps([]),
    key: SortKey { ..key("a", :number), is_descending },
    aspect: :nulls(end),
  }

  expect verdict(rule, list_of(cells)) == model(cells, (x, y) => match end {
    :first => x is :null and y is :number(_)
    :last => x is :number(_) and y is :null
  })
}

test "a tie-break's verdict matches a model" (rows: List<(Cell, Cell, Cell)>) {
  earlier_keys: List<SortKey> = [key("a", :number), key("b", :number)]
  rule = SortRule { list: steps([]), earlier_keys, key: key("c", :number) }
  body = "[{rows.map(((a, b, c)) => object_of([a, b, c])).join(",")}]"
  expect verdict(rule, body) == model(
    rows,
    (x, y) => x.0 == y.0 and x.1 == y.1 and x.2 is :number(a) and y.2 is :number(b) and a < b,
  )
}

test "instants that are very close, or in a leap second, keep their order" {
  (early, late) = each(
    ("2024-01-01T00:00:00.0000000001Z", "2024-01-01T00:00:00.0000000009Z"),
    ("2016-12-31T23:59:60.5Z", "2017-01-01T00:00:00Z"),
  )

  expect verdict(by_item(:instant), "[\"{early}\", \"{late}\"]") == :kept
  expect verdict(by_item(:instant), "[\"{late}\", \"{early}\"]") == :broken
}

type Fraction = Int where 0 <= it <= 99

// A timestamp that's built from its parts, on a day where the calendar has an edge.
data Stamp { day: Day, is_late: Bool, tenths_of_nanos: Fraction, offset: time.Offset }

table Day      | date: Str {
  first        | "0000-01-01"
  before_epoch | "1969-12-31"
  epoch        | "1970-01-01"
  leap_day     | "2400-02-29"
  end_of_era   | "2399-12-31"
  start_of_era | "2400-01-01"
  last         | "9999-12-31"
}

fn Stamp.json(self) -> Text {
  clock = if @is_late { "23:59:59" } else { "00:00:00" }
  zone = "{(@offset.abs() / 60).zero_pad(2)}:{(@offset.abs() % 60).zero_pad(2)}"
  "\"{@day.date}T{clock}.{@tenths_of_nanos.zero_pad(10)}{if @offset < 0 { "-" } else { "+" }}{zone}\""
}

fn Stamp.instant(self) -> (Int, Int) {
  date = time.Date.parse(@day.date) else panic("the table's dates are real")
  clock = if @is_late { 86_399 } else { 0 }
  (date.day_number() * 86_400 + clock - @offset * 60, @tenths_of_nanos)
}

test "any two timestamps sort by their instants" (first: Stamp, other: Stamp) {
  second = each(other, Stamp { ..first, tenths_of_nanos: other.tenths_of_nanos })
  expect verdict(by_item(:instant), "[{first.json()}, {second.json()}]")
    == model([first, second], (a, b) => a.instant() < b.instant())
}

test "a null object goes where its key's nulls do" {
  rule = SortRule {
    list: steps([]),
    key: SortKey { selector: steps(["a", "b"]), scale: :number },
    aspect: :nulls(:last),
  }

  expect verdict(rule, `[{"a": {"b": 1}}, {"a": null}, null]`) == :kept
  expect findings(rule, `[{"a": null}, {"a": {"b": 1}}]`)
    == [:violated("$[1].a.b", "is the number 1, after null at $[0].a")]
}
