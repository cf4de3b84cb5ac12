// Tries the whole check, apart from HTTP, on a service that's sound but for one planted fault.
import json { Tree }
import ./helpers { tree }
import ./parser/parser
import ./reply { Reply }
import ./tests/harness { check_replies }
import ./values

const contract_text = `
  shape Book = { id: int, title: nonempty text, tags: nonempty list of nonempty text }
  route books GET /books {
    body { items: nonempty list of Book, total: int }
    sorted $.items by @.title descending
    unique $.items by @.id
    count $.items = $.total
    link $.items[*] to book(id: @.id) { @ = book }
  }
  route book GET /books/{id} { body Book }
  `

fn sound_pages() -> Map<Text, Tree> {
  first = `{"id": 1, "title": "b", "tags": ["x", "y"]}`
  second = `{"id": 2, "title": "a", "tags": ["z"]}`
  Map.of_pairs([
    ("/books", tree("\{\"items\": [{first}, {second}], \"total\": 2\}")),
    ("/books/1", tree(first)),
    ("/books/2", tree(second)),
  ])
}

fn assess_pages(pages: Map<Text, Tree>, text: Str = contract_text) -> Assessment {
  check_replies(text, none, address => {
    body = pages.get(address) else return Reply { status: 404, body: :json(:null) }
    Reply { status: 200, body: :json(body) }
  }).assessment
}

fn violations(result: Assessment) -> List<evidence.Violation> {
  result.sections.flat_map(section => section.promises.flat_map(each => each.evidence.violations))
}

table Field    | address: Str | way: Str        | place: Str {
  total        | "/books"     | "total"         | "$.total"
  items        | "/books"     | "items"         | "$.items"
  listed_id    | "/books"     | "items/1/id"    | "$.items[1].id"
  listed_title | "/books"     | "items/0/title" | "$.items[0].title"
  listed_tags  | "/books"     | "items/1/tags"  | "$.items[1].tags"
  detail_id    | "/books/1"   | "id"            | "$.id"
  detail_title | "/books/2"   | "title"         | "$.title"
}

table Fault  | value: Str? | words: Str {
  absent     | none        | "is absent"
  null       | "null"      | "is null"
  empty_text | `""`        | "is an empty text"
  empty_list | "[]"        | "is an empty list"
  wrong_type | "true"      | "is true"
}

test "a sound service keeps every promise" {
  result = assess_pages(sound_pages())
  expect result.count(:kept) == 22 and result.exit_code(is_strict: true) == 0
}

test "a fault in any field is named by its request, its place and its kind" {
  (field, fault) = (each(Field.all), each(Fault.all))
  var pages = sound_pages()
  edit page = try pages.get(field.address)
  way = field.way.split('/').list()
  if fault.value is some(value) {
    expect page.put_at(way, tree(value))
  } else {
    expect page.remove_at(way) is not none
  }

  result = assess_pages(pages)
  expect result.exit_code(is_strict: false) == 1
  expect violations(result).has(evidence.Violation {
    request: "GET {field.address}",
    place: field.place,
    problem: fault.words,
  })
}

test "any change to a detail is noticed" (value: json.Sample, is_new_field: Bool) {
  var pages = sound_pages()
  edit page = try pages.get("/books/1")
  expect page.put(if is_new_field { "extra" } else { "title" }, value.tree())

  is_changed = is_new_field or value != :text("b")
  expect assess_pages(pages).has(:broken) == is_changed
}

test "whatever is answered, each promise is still reported" (
  listing: json.Sample,
  detail: json.Sample,
) {
  var pages = sound_pages()
  if each(true, false) { pages["/books"] = listing.tree() }
  pages["/books/1"] = detail.tree()
  expect assess_pages(pages).sections.sum(section => section.promises.size) == 22
}

test "a damaged contract is refused, or else can be checked" (position: u16, byte: u8?) {
  var damaged = copy contract_text.bytes
  at = Int(position) % damaged.size
  if byte is some(other) { damaged[at] = other } else { _ = damaged.remove(at) }

  text = damaged.utf8_lossy()
  _ = parser.parse(text) catch _ { return }
  pages = sound_pages()
  _ = check_replies(text, none, address => {
    Reply { status: 200, body: :json(pages.get(address) else :null) }
  })
}

// Follows a place as a reader of the report would, without the selector module's help.
fn follow(place: Str, body: Tree) -> Tree? {
  var rest = place.strip_prefix("$") else panic("a place starts with $")
  var value: Tree? = body
  while not rest.is_empty() {
    parent = value else panic("only a place's last step may be absent")
    if rest.starts_with(".") {
      end = rest[1..].find_in(ascii_set(".[")).map(at => at + 1) else rest.size
      (value, rest) = (copy parent.get(rest[1..end]), rest[end..])
    } else if rest.starts_with(`["`) {
      var end = 2
      while rest[end] != '"' {
        end += if rest[end] == '\\' { 2 } else { 1 }
      }

      name = json.unquote(rest[1..=end]) else panic("a name is quoted as in JSON")
      (value, rest) = (copy parent.get(name), rest[end + 2..])
    } else {
      (digits, some(after)) = rest[1..].cut(']') else panic("a position ends with ]")
      :list(items) = parent else panic("only a list has positions")
      (value, rest) = (copy items.get(digits.to_int() else panic("a position is a number")), after)
    }
  }

  value
}

test "every violation's place leads, in its request's body, to what it says is there" (
  in_listing: json.Sample,
  in_detail: json.Sample,
  name: Text,
) {
  var pages = sound_pages()
  field = each("id", "title", "tags", name)
  edit listing = try pages.get("/books")
  expect listing.put_at(["items", "1", field], in_listing.tree())
  edit detail = try pages.get("/books/2")
  expect detail.put(field, in_detail.tree())

  for violation in violations(assess_pages(pages)) {
    body = pages.get(violation.request.trim_prefix("GET "))
    if violation.place == "the status" {
      expect body is none
      continue
    }

    value = follow(violation.place, body else panic("a 404's body is no evidence"))
    if violation.problem.starts_with("leads to ") {
      expect value == in_listing.tree()
    } else {
      expect violation.problem.starts_with("is {values.describe(value)}")
    }
  }
}

// How many findings the promise rests on. Each takes time, and a violation takes memory too.
fn finding_count(promise: Promise) -> Int {
  seen = promise.evidence
  seen.held_count + seen.violations.size + seen.gaps.values().sum(gap => gap.count)
}

const shelved = `
  route books GET /books {
    body list of { shelf: text }
    link $[*] to shelf(name: @.shelf) { @.shelf = shelf[*].shelf }
  }
  route shelf GET /shelves/{name} { body list of { shelf: text } }
  `

test "books that share a shelf aren't each compared with every book on it" {
  books = Tree.list(List.filled(100, tree(`{"shelf": "a"}`)))
  result = assess_pages(Map.of_pairs([("/books", books), ("/shelves/a", books)]), shelved)
  agreement = try result.sections[0].promises.last()
  expect agreement.evidence.verdict() == :kept and finding_count(agreement) <= 200
}

// Has each kind of promise, with many items and many answers that link to one list.
const everything = `
  shape Listing = { items: list of { id: int, x: optional nullable int }, total: int }
  route books GET /books {
    body Listing
    sorted $.items by @.x nulls last, @.id
    unique $.items by @.x
    count $.items = $.total
    link $.items[*] to shelf { @.x = shelf.items[*].x  @.x in shelf.items[*].x  @ = shelf }
    link $.items[*] to book(id: @.id) { @.x = book.x }
  }
  route book GET /books/{id} {
    body { x: optional nullable int }
    link $ to shelf { @.x = shelf.items[*].x  @.x in shelf.items[*].x }
  }
  route shelf GET /shelf { body Listing }
  `

type Cell = absent | null | one | two | own_id | not_an_object

fn Cell.book(self, id: Int) -> Tree {
  x = match self {
    :absent => return tree("\{\"id\": {id}\}")
    :not_an_object => return :bool(true)
    :null => "null"
    :one => "1"
    :two => "2.0"
    :own_id => "{id}"
  }

  tree("\{\"id\": {id}, \"x\": {x}\}")
}

// A service for `everything`, with these books in its listing and these on its shelf.
fn pages_of(listed: [Cell], on_shelf: [Cell]) -> Map<Text, Tree> {
  var pages = Map<Text, Tree>()
  for id, cell in listed { pages["/books/{id}"] = cell.book(id) }
  for (address, cells) in [("/books", listed), ("/shelf", on_shelf)] {
    items = Tree.list(List.filled_by(cells.size, id => cells[id].book(id)))
    pages[address] = tree("\{\"items\": {items.json()}, \"total\": {cells.size}\}")
  }

  pages
}

test "no promise's findings outgrow the answers, sound or not" (
  listed: [Cell; 3],
  on_shelf: [Cell; 3],
) {
  count = 15
  pages = pages_of(
    List.filled_by(count, at => listed[at % 3]),
    List.filled_by(count, at => on_shelf[at % 3]),
  )

  // At worst, two items are compared with every value, and each of the others with two.
  for section in assess_pages(pages, everything).sections {
    for promise in section.promises { expect finding_count(promise) <= 2 * count + (count - 2) * 2 }
  }
}

// The model looks at every pair of books.
test "an agreement with each item of a list matches a model" (
  listed: List<Cell>,
  on_shelf: List<Cell>,
) {
  var is_borne_out = false, disagreeing = Set<Text>(), offenders = Set<Text>()
  for id, cell in listed {
    for other_id, other in on_shelf {
      if cell == :not_an_object or other == :not_an_object { continue }

      (book, other_book) = (cell.book(id), other.book(other_id))
      (ours, theirs) = (book.get("x"), other_book.get("x"))
      if ours.map(x => json.normalize(x.json())) != theirs.map(x => json.normalize(x.json())) {
        disagreeing.add("$.items[{id}].x")
        offenders.add("$.items[{other_id}].x")
      } else if cell is not :absent | :null {
        is_borne_out = true
      }
    }
  }

  promises = assess_pages(pages_of(listed, on_shelf), everything).sections[0].promises
  seen = (try promises.first_where(each => each.text.ends_with("with shelf.items[*].x"))).evidence
  expect Set.of(seen.violations.map(each => each.place)) == disagreeing
  named = seen.violations.filter_map(
    each => Text((try each.problem.cut_text("GET /shelf, ").1).cut(' ').0)
  )
  expect Set.of(named) == offenders
  expect (seen.verdict() == :kept) == (is_borne_out and disagreeing.is_empty())
}

test "every book that disagrees is named, on either side of the link" {
  pages = Map<Text, Tree>.of_pairs([
    ("/books", tree(`[{"shelf": "b"}, {"shelf": "a"}, {"shelf": "a"}]`)),
    ("/shelves/a", tree(`[{"shelf": "a"}, {"shelf": "x"}, {"shelf": "x"}, {"shelf": "y"}]`)),
    ("/shelves/b", tree(`[{"shelf": "b"}]`)),
  ])

  start = `.shelf is the text "a", but in GET /shelves/a, `
  expect violations(assess_pages(pages, shelved)).map(each => "{each.place} {each.problem}") == [
    "$[1]{start}$[1].shelf is the text \"x\"",
    "$[1]{start}$[2].shelf is the text \"x\"",
    "$[1]{start}$[3].shelf is the text \"y\"",
    "$[2]{start}$[1].shelf is the text \"x\"",
  ]
}

test "a run that left an address out doesn't pass, though all that it sent was answered" {
  pages = sound_pages()
  result = check_replies(contract_text, none, address => {
    if address == "/books/2" { return none }
    Reply { status: 200, body: :json(try pages.get(address)) }
  }).assessment

  expect result.count(:kept) == 22 and result.unanswered.is_empty()
  expect result.sections.map(each => (each.request_count, each.left_out))
    == [(1, []), (1, [LeftOut { count: 1, cause: :long_wait }])]
  expect result.exit_code(is_strict: false) == 3
}

test "a first item that has no value to compare doesn't hide what differs from the next" {
  result = assess_pages(pages_of([:not_an_object, :one], [:two, :two, :two]), everything)
  for at in 0..3 {
    ending = "GET /shelf, $.items[{at}].x is the number 2.0"
    expect violations(result)
      .any(each => each.request == "GET /books" and each.problem.ends_with(ending))
  }
}
