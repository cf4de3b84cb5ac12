// Tries the whole check, apart from HTTP, on a service that's sound but for one planted fault.
import json { Tree }
import ./helpers { tree }
import ./parser/parser
import ./reply { Reply }
import ./values

const contract_text = `
  shape Book = { id: int, title: nonempty text, tags: nonempty list of nonempty text }
  route books GET /books {
    body { items: nonempty list of Book, total: int }
    sorted $.items by @.title descending
    unique $.items by @.id
    count $.items = $.total
    link $.items[*] to book(id: @.id) { @ = book }
  }
  route book GET /books/{id} { body Book }
  `

fn sound_pages() -> Map<Text, Tree> {
  first = `{"id": 1, "title": "b", "tags": ["x", "y"]}`
  second = `{"id": 2, "title": "a", "tags": ["z"]}`
  Map.of_pairs([
    ("/books", tree("\{\"items\": [{first}, {second}], \"total\": 2\}")),
    ("/books/1", tree(first)),
    ("/books/2", tree(second)),
  ])
}

fn assess_pages(pages: Map<Text, Tree>, text: Str = contract_text) -> Assessment {
  parsed = parser.parse(text)
  assess(parsed, crawl.run(parsed, none, path => {
    body = pages.get(Str(path)) else return Reply { status: 404, body: :json(:null) }
    Reply { status: 200, body: :json(body) }
  }))
}

fn violations(result: Assessment) -> List<evidence.Violation> {
  result.sections.flat_map(section => section.promises.flat_map(each => each.evidence.violations))
}

table Field    | address: Str | way: Str        | place: Str {
  total        | "/books"     | "total"         | "$.total"
  items        | "/books"     | "items"         | "$.items"
  listed_id    | "/books"     | "items/1/id"    | "$.items[1].id"
  listed_title | "/books"     | "items/0/title" | "$.items[0].title"
  listed_tags  | "/books"     | "items/1/tags"  | "$.items[1].tags"
  detail_id    | "/books/1"   | "id"            | "$.id"
  detail_title | "/books/2"   | "title"         | "$.title"
}

table Fault  | value: Str? | words: Str {
  absent     | none        | "is absent"
  null       | "null"      | "is null"
  empty_text | `""`        | "is an empty text"
  empty_list | "[]"        | "is an empty list"
  wrong_type | "true"      | "is true"
}

test "a sound service keeps every promise" {
  result = assess_pages(sound_pages())
  expect result.count(:kept) == 22 and result.exit_code(is_strict: true) == 0
}

test "a fault in any field is named by its request, its place and its kind" {
  (field, fault) = (each(Field.all), each(Fault.all))
  var pages = sound_pages()
  edit page = try pages.get(field.address)
  way = field.way.split('/').list()
  if fault.value is some(value) {
    expect page.put_at(way, tree(value))
  } else {
    expect page.remove_at(way) is not none
  }

  result = assess_pages(pages)
  expect result.exit_code(is_strict: false) == 1
  expect violations(result).has(evidence.Violation {
    request: "GET {field.address}",
    place: field.place,
    problem: fault.words,
  })
}

test "any change to a detail is noticed" (value: json.Sample, is_new_field: Bool) {
  var pages = sound_pages()
  edit page = try pages.get("/books/1")
  expect page.put(if is_new_field { "extra" } else { "title" }, value.tree())

  is_changed = is_new_field or value != :text("b")
  expect assess_pages(pages).has(:broken) == is_changed
}

test "whatever is answered, each promise is still reported" (
  listing: json.Sample,
  detail: json.Sample,
) {
  var pages = sound_pages()
  if each(true, false) { pages["/books"] = listing.tree() }
  pages["/books/1"] = detail.tree()
  expect assess_pages(pages).sections.sum(section => section.promises.size) == 22
}

test "a damaged contract is refused, or else can be checked" (position: u16, byte: u8?) {
  var damaged = copy contract_text.bytes
  at = Int(position) % damaged.size
  if byte is some(other) { damaged[at] = other } else { _ = damaged.remove(at) }

  parsed = parser.parse(damaged.utf8_lossy()) catch _ { return }
  pages = sound_pages()
  _ = assess(parsed, crawl.run(parsed, none, path => {
    Reply { status: 200, body: :json(pages.get(Str(path)) else :null) }
  }))
}

// Follows a place as a reader of the report would, without the selector module's help.
fn follow(place: Str, body: Tree) -> Tree? {
  var rest = place.strip_prefix("$") else panic("a place starts with $")
  var value: Tree? = body
  while not rest.is_empty() {
    parent = value else panic("only a place's last step may be absent")
    if rest.starts_with(".") {
      end = rest[1..].find_in(ascii_set(".[")).map(at => at + 1) else rest.size
      (value, rest) = (copy parent.get(rest[1..end]), rest[end..])
    } else if rest.starts_with(`["`) {
      var end = 2
      while rest[end] != '"' {
        end += if rest[end] == '\\' { 2 } else { 1 }
      }

      name = json.unquote(rest[1..=end]) else panic("a name is quoted as in JSON")
      (value, rest) = (copy parent.get(name), rest[end + 2..])
    } else {
      (digits, some(after)) = rest[1..].cut(']') else panic("a position ends with ]")
      :list(items) = parent else panic("only a list has positions")
      (value, rest) = (copy items.get(digits.to_int() else panic("a position is a number")), after)
    }
  }

  value
}

test "every violation's place leads, in its request's body, to what it says is there" (
  in_listing: json.Sample,
  in_detail: json.Sample,
  name: Text,
) {
  var pages = sound_pages()
  field = each("id", "title", "tags", name)
  edit listing = try pages.get("/books")
  expect listing.put_at(["items", "1", field], in_listing.tree())
  edit detail = try pages.get("/books/2")
  expect detail.put(field, in_detail.tree())

  for violation in violations(assess_pages(pages)) {
    body = pages.get(violation.request.trim_prefix("GET "))
    if violation.place == "the status" {
      expect body is none
      continue
    }

    value = follow(violation.place, body else panic("a 404's body is no evidence"))
    if violation.problem.starts_with("leads to ") {
      expect value == in_listing.tree()
    } else {
      expect violation.problem.starts_with("is {values.describe(value)}")
    }
  }
}

// How many findings the promise rests on. Each takes time, and a violation takes memory too.
fn finding_count(promise: Promise) -> Int {
  seen = promise.evidence
  seen.held_count + seen.violations.size + seen.gaps.values().sum(gap => gap.count)
}

const shelved = `
  route books GET /books {
    body list of { shelf: text }
    link $[*] to shelf(name: @.shelf) { @.shelf = shelf[*].shelf }
  }
  route shelf GET /shelves/{name} { body list of { shelf: text } }
  `

test "books that share a shelf aren't each compared with every book on it" {
  books = Tree.list(List.filled(100, tree(`{"shelf": "a"}`)))
  result = assess_pages(Map.of_pairs([("/books", books), ("/shelves/a", books)]), shelved)
  agreement = try result.sections[0].promises.last()
  expect agreement.evidence.verdict() == :kept and finding_count(agreement) <= 200
}
