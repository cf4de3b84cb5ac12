// Generated listings, split into pages in each way and compared with one answer.
import json
import /src/helpers
import /src/parser/parser
import ../harness { check, check_with, origin }

table Scheme | words: Str {
  one_answer | ""
  by_cursor  | "pages $.data by p = $.next"
  by_number  | "pages $.data by p from 0"
  by_offset  | "pages $.data by p as offset"
  by_address | "pages $.data through $.link"
}

fn Scheme.contract(self) -> Text {
  """
    route list GET /list \{
      body \{
        data: optional nullable list of \{ n: int, x: optional nullable int \}
        total: int
        next: optional int
        link: optional text
      \}
      sorted $.data by @.x nulls last, @.n descending
      unique $.data by @.x
      count $.data = $.total
      {@words}
    \}
    route one GET /one \{ body int  link $ to list \{ @ in list.data[*].x  @ = list.data[*].x \} \}
    """
}

fn Scheme.promise(self) -> Str {
  if self == :by_address { "$.data is paged through $.link" } else { "$.data is paged by p" }
}

type Small = Int where 0 <= it <= 3
type Cell = absent | null | not_a_number | number(Small)
type Blank = empty | null | absent  // how a page with no items is written
type Slip = Int where -1 <= it <= 1

// Each item has its position in the listing as its `n`, so no two pages are alike.
fn page_of(cells: [Cell], start: Int, blank: Blank, total: Int, next: Int?) -> Text {
  items = List.filled_by(
    cells.size,
    at => "\{\"n\": {start + at}" + match cells[at] {
      :absent => "\}"
      :null => `, "x": null}`
      :not_a_number => `, "x": "1"}`
      :number(x) => ", \"x\": {x}\}"
    },
  )

  var fields: List<Text> = ["\"total\": {total}"]
  if next is some(cursor) {
    spellings: List<Text> = ["", "/v1/list", "{origin}/v1/list"]
    fields.push("\"next\": {cursor}")
    fields.push("\"link\": \"{spellings[(start + cursor) % 3]}?p={cursor}\"")
  }

  if not cells.is_empty() or blank == :empty {
    fields.push("\"data\": [{items.join(", ")}]")
  } else if blank == :null {
    fields.push(`"data": null`)
  }

  "\{{fields.join(", ")}\}"
}

// A service that has these parts as its pages.
data Split { parts: [List<Cell>; 3], blank: Blank, slip: Slip, sought: Small }

fn Split.pages(self, scheme: Scheme) -> Map<Text, Text> {
  all = @parts.flat_map(part => part)
  parts: List<List<Cell>> = match scheme {
    :one_answer => [all]
    :by_cursor | :by_address => @parts
    :by_number | :by_offset => @parts.filter(part => not part.is_empty()) + [List<Cell>()]
  }

  var pages = Map<Text, Text>(), start = 0
  for at, part in parts {
    address = match scheme {
      :one_answer | :by_cursor | :by_address if at == 0 => "/list"
      :by_offset => "/list?p={start}"
      else => "/list?p={at}"
    }

    next = if at + 1 < parts.size { some(at + 1) } else { none }
    pages[address] = page_of(part, start, @blank, all.size + @slip, next)
    start += part.size
  }

  pages["/one"] = "{@sought}"
  pages
}

const spanning: List<Text> = [
  "$.data is sorted by @.x",
  "$.data has nulls last in @.x",
  "$.data is sorted by @.n descending, where @.x ties",
  "$.data is unique by @.x",
  "$.total counts $.data",
  "$ is among list.data[*].x",
  "$ agrees with list.data[*].x",
]

test "however it is split, a complete listing gets the verdicts of one answer" (split: Split) {
  scheme = each(Scheme.by_cursor, :by_number, :by_offset, :by_address)
  whole = check(Scheme.one_answer.contract(), split.pages(:one_answer))
  run = check(scheme.contract(), split.pages(scheme))
  expect run.requests == split.pages(scheme).keys()
  for promise in spanning { expect run.verdict(promise) == whole.verdict(promise) }
}

// Each place in `sides`' body, as a link's items and a place within each.
const left_sides: List<(Str, Str)> = [
  ("", ""),
  ("", ".in"),
  ("", ".in.d"),
  ("", ".in.n"),
  (".in", ""),
  (".in", ".d"),
  (".in", ".n"),
  (".in.d", ""),
  (".in.d[*]", ""),
  (".in.n", ""),
]

fn sides(items: Str, agreement: Str, pages: Str) -> Text {
  """
    shape Page = \{ in: \{ d: list of int, n: int \} \}
    route a GET /a \{ body Page  link ${items} to b \{ {agreement} \}  {pages} \}
    route b GET /b \{ body list of Page \}
    """
}

test "an agreement that's accepted is broken by a listing just if it is by one answer" (
  parts: [List<Small>; 2],
) {
  (items, here) = left_sides[each(0..left_sides.size)]
  agreement = "@{here} {each("=", "in")} b[*]{items}{here}"
  contract = sides(items, agreement, "pages $.in.d by p from 0")
  _ = parser.parse(contract) catch e {
    expect e.message.contains(" comes in pages")
    return
  }

  lists = [parts[0] + parts[1], parts[0], parts[1], []]
  bodies = lists.map(list => "\{\"in\": \{\"d\": {list}, \"n\": 1\}\}")
  if parts[0].is_empty() or parts[0] == parts[1] { return }  // That would stop the listing early.

  var pages = Map<Text, Text>.of_pairs([("/a", bodies[0]), ("/b", "[{bodies[0]}]")])
  for at in 0..3 { pages["/a?p={at}"] = bodies[at + 1] }
  expect check(contract, pages).marked("broken")
    == check(sides(items, agreement, ""), pages).marked("broken")
}

test "whichever page is lost, nothing is kept or broken on a guess" (split: Split, lost: Small) {
  scheme = each(Scheme.by_cursor, :by_number, :by_offset, :by_address)
  var pages = split.pages(scheme)
  whole = check(scheme.contract(), pages)
  _ = pages.swap_remove(whole.requests[lost % (pages.size - 1)])
  run = check(scheme.contract(), pages)

  expect run.exit_code != 0 and run.verdict(scheme.promise()) == "untested"
  expect run.verdict("$.total counts $.data") != "kept"
  expect run.verdict("$ is among list.data[*].x")
    == if pages.any(
      (address, body) => run.requests.has(address) and body.contains("\"x\": {split.sought}")
    ) {
      "kept"
    } else {
      "untested"
    }

  for promise in spanning {
    expect run.verdict(promise) != "broken" or whole.verdict(promise) == "broken"
  }
}

test "the same pages get the same report by address as by cursor" (split: Split, lost: Small) {
  var pages = split.pages(:by_cursor)
  if lost < 3 { _ = pages.swap_remove(pages.keys()[lost]) }

  sample: Int? = each(none, 2)
  expect check(Scheme.by_address.contract(), pages, sample).report
    == check(Scheme.by_cursor.contract(), pages, sample).report.replace("by p", "through $.link")
}

test "a listing's violations are those of one answer, each at its own page and place" (
  split: Split,
) {
  promise = spanning[each(0..4)]
  whole = check(Scheme.one_answer.contract(), split.pages(:one_answer))
  if whole.verdict(promise) != "broken" { return }

  pages = split.pages(:by_cursor).keys()
  var homes = List<(Text, Int)>()  // each item's page, and its position there
  for at, part in split.parts { homes.append(List.filled_by(part.size, i => (pages[at], i))) }

  expected = whole.details(promise).map(line => {
    [_, ours, theirs] = line.split_text("$.data[").list() else panic("a line has two places")
    ((our_at, our_rest), (their_at, their_rest)) = (ours.cut(']'), theirs.cut(']'))
    (page, at) = homes[our_at.to_int() else panic("a position is a number")]
    (other_page, other_at) = homes[their_at.to_int() else panic("a position is a number")]
    "GET {page}: $.data[{at}]{our_rest else ""}$.data[{other_at}]{their_rest else ""}"
      + if other_page == page { "" } else { " in GET {other_page}" }
  })

  expect check(Scheme.by_cursor.contract(), split.pages(:by_cursor)).details(promise) == expected
}

test "whatever the pages hold, a listing comes to a stop and is reported" (
  bodies: [json.Sample; 3],
) {
  scheme = each(Scheme.by_cursor, :by_number, :by_offset, :by_address)
  field = each("data", "next", "link", "total")
  var turn = 0
  run = check_with(scheme.contract(), 5, address => {
    if address == "/one" { return "1" }
    var page = helpers.tree(page_of([:number(1)], turn, :empty, 3, turn))
    expect page.put(field, bodies[turn % 3].tree())
    turn += 1
    page.json()
  })

  expect run.verdict(scheme.promise()) != "kept" or run.requests.size > 2
}
