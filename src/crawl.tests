import ./tests/harness { check_or_404, check_replies, no_reply, reply_with }

const friends = `
  route friends GET /people/{id} {
    body list of int
    link $[*] to friends(id: @)
  }
  route people GET /people {
    body list of int
    link $[*] to friends(id: @)
  }
  `

test "a link back to an earlier route is followed too" {
  contract = `
    route books GET /books { body list of int  link $[*] to book(id: @) }
    route book GET /books/{id} { body { by: text }  link $.by to author(name: @) }
    route author GET /authors/{name} { body list of int  link $[*] to book(id: @) }
    `
  pages = Map<Text, Text>.of_pairs([
    ("/books", "[1]"),
    ("/books/1", `{"by": "ann"}`),
    ("/authors/ann", "[1, 2]"),
    ("/books/2", `{"by": "bo"}`),
  ])
  expect check_or_404(contract, pages).requests
    == ["/books", "/books/1", "/authors/ann", "/books/2", "/authors/bo"]
}

test "a sample counts different addresses" {
  expect check_or_404(friends, Map.of_pairs([("/people", "[1, 1, 2, 3]")]), sample: 2).requests
    == ["/people", "/people/1", "/people/2"]
}

type Person = Int where 0 <= it <= 5

test "just the addresses that answers lead to are called, each once" (
  listed: List<Person>,
  friends_of: Map<Person, List<Person>>,
) {
  var pages = Map<Text, Text>()
  pages["/people"] = "{listed}"
  for person, others in friends_of { pages["/people/{person}"] = "{others}" }

  var reached = Set.of(listed)
  for _ in 0..6 {
    for person, others in friends_of {
      if reached.has(person) { reached.extend(others) }
    }
  }

  paths = check_or_404(friends, pages).requests
  expect paths[0] == "/people"
  expect paths[1..].sorted() == reached.map(person => "/people/{person}").sorted()
}

test "a route's own identifier is passed on to the routes below it" {
  contract = `
    route shops GET /shops { body list of text  link $[*] to shop(name: @) }
    route shop GET /shops/{name} { body list of int  link $[*] to book(id: @, shop: {name}) }
    route book GET /shops/{shop}/books/{id} {}
    `
  pages = Map<Text, Text>.of_pairs([
    ("/shops", `["a b", "c"]`),
    ("/shops/a%20b", "[1]"),
    ("/shops/c", "[1, 2]"),
  ])
  expect check_or_404(contract, pages).requests[3..]
    == ["/shops/a%20b/books/1", "/shops/c/books/1", "/shops/c/books/2"]
}

// `books` takes its turn first, and gets more identifiers from `authors` in a second round.
const two_rounds = `
  route all GET /all { body list of int  link $[*] to books(id: @)  link $[*] to authors(id: @) }
  route books GET /books/{id} { body any }
  route authors GET /authors/{id} { body list of int  link $[*] to books(id: @) }
  `

type Fate = answered | error | not_json | lost | cut_off
type Spell = Int where 1 <= it <= 6

test "a route gets requests until five in a row go unanswered, and none after" (
  spells: [(Fate, Spell); 8],
) {
  fates = spells.flat_map(((fate, size)) => List.filled(size, fate))
  var turn = 0, misses = Map<Text, Int>(), due = Set<Text>(), sent = Set<Text>()
  _ = check_replies(two_rounds, none, path => {
    if path == "/all" {
      for id in 1..=8 { due.extend(["/books/{id}", "/authors/{id}"]) }
      return reply_with(200, "[1, 2, 3, 4, 5, 6, 7, 8]")
    }

    sent.add(path)
    fate = fates[turn % fates.size]
    turn += 1
    edit in_a_row = misses.get_or_insert(path.cut_last('/').0, 0)
    expect in_a_row < 5
    in_a_row = if fate is :lost | :cut_off { in_a_row + 1 } else { 0 }
    if fate == :answered and path.starts_with("/authors") { due.add("/books/{100 + turn}") }

    match fate {
      :answered => reply_with(200, "[{100 + turn}]")
      :error => Reply { status: 500, body: :missing("cut off") }
      :not_json => reply_with(200, "<")
      :lost => no_reply()
      :cut_off => Reply { status: 200, body: :missing("cut off") }
    }
  })

  for path in due {
    expect sent.has(path) or misses.get(path.cut_last('/').0) == 5
  }
}

const by_cursor = `
  route all GET /all { body list of int  link $[*] to notes(id: @) }
  route notes GET /notes/{id} {
    body { data: optional list of int, links: nullable { next: optional nullable text } }
    pages $.data by "page[at]" = $.links.next
  }
  `

fn note_pages(first_page: Str) -> Map<Text, Text> {
  Map.of_pairs([
    ("/all", "[1, 2]"),
    ("/notes/1", first_page),
    ("/notes/1?page%5Bat%5D=a%26b", `{"data": [2], "links": null}`),
    ("/notes/2", `{"data": [], "links": {"next": ".."}}`),
  ])
}

test "a listing is followed by its cursor, before the next one starts, and within the sample" {
  pages = note_pages(each(`{"data": [1], `, `{"data": ["x"], `, `{`) + `"links": {"next": "a&b"}}`)
  paths: List<Text> = [
    "/all", "/notes/1", "/notes/1?page%5Bat%5D=a%26b", "/notes/2", "/notes/2?page%5Bat%5D=..",
  ]
  expect check_or_404(by_cursor, pages).requests == paths
  sample = each(1..=5)
  expect check_or_404(by_cursor, pages, sample).requests == paths.first_items(1 + sample)
}

test "a listing stops at no cursor, and at a list or a cursor that breaks its type" {
  first_page = each(
    `{"links": {}}`,
    `{"links": null}`,
    `{"links": {"next": null}}`,
    `{"links": {"next": ""}}`,
    `{"links": {"next": 1}}`,
    `{"links": "a&b"}`,
    `{"data": null, "links": {"next": "a&b"}}`,
    "[]",
    "<",
  )
  expect check_or_404(by_cursor, note_pages(first_page)).requests[..3]
    == ["/all", "/notes/1", "/notes/2"]
}

test "a cursor isn't used twice" {
  contract = `route a GET /a { body { l: list of int, c: int }  pages $.l by c = $.c }`
  pages = Map<Text, Text>.of_pairs([
    ("/a", `{"l": [], "c": 0}`),
    ("/a?c=0", `{"l": [], "c": 1}`),
    ("/a?c=1", "\{\"l\": [], \"c\": {each(0, 1)}\}"),
  ])
  expect check_or_404(contract, pages).requests == pages.keys()
}

test "pages are numbered or offset until one has no items, or the same as the last" {
  (form, values) = each(
    ("from 0", ["0", "1", "2"]),
    (
      "from 9223372036854775807",
      ["9223372036854775807", "9223372036854775808", "9223372036854775809"],
    ),
    ("as offset", ["0", "2", "3"]),
  )

  bodies = ["[1, 2]", "[3]", each("[]", "null", "[3.0]")]
  pages = Map<Text, Text>.of_pairs(List.filled_by(3, at => ("/a?n=2&p={values[at]}", bodies[at])))
  expect check_or_404(
    "route a GET /a?n=2 \{ body nullable list of number  pages $ by p {form} \}",
    pages,
  ).requests == pages.keys()
}

test "every page's links are followed, with the listing's own identifier" {
  contract = `
    route all GET /all { body list of int  link $[*] to shop(shop: @) }
    route shop GET /{shop} {
      body list of int
      pages $ by p from 1
      link $[*] to book(shop: {shop}, id: @)
    }
    route book GET /{shop}/{id} {}
    `
  pages = Map<Text, Text>.of_pairs([("/all", "[7]"), ("/7?p=1", "[1]"), ("/7?p=2", "[2]")])
  expect check_or_404(contract, pages).requests
    == ["/all", "/7?p=1", "/7?p=2", "/7?p=3", "/7/1", "/7/2"]
}

// An identifier is this many p's, joined by dashes. So all pairs with one sum spell one address.
type Length = Int where 1 <= it <= 3
type Pair = (Length, Length)

fn ps(length: Int) -> Text { List.filled(length, "p").join("-") }

fn pair_list(pairs: [Pair]) -> Text {
  items = pairs.map(((a, b)) => "\{\"a\": \"{ps(a)}\", \"b\": \"{ps(b)}\"\}")
  "[{items.join(", ")}]"
}

test "every set of identifiers is passed on by every page, however late it's found" (
  listed: [Pair; 2],
  on_last_pages: [List<Pair>; 5],
  by_way_of_y: [Pair?; 3],
) {
  (form, next) = each(("by c = $.next", "2"), ("through $.next", "?c=2"))
  contract = `
    shape Pairs = list of { a: text, b: text }
    route l GET /l { body Pairs  link $[*] to x(a: @.a, b: @.b) }
    route y GET /y/{a} { body Pairs  link $[*] to x(a: @.a, b: @.b) }
    route z GET /z/{b}/{n} {}
    route x GET /x/{a}-{b} {
      body { pairs: Pairs, n: int, next: optional text }
      link $.pairs[*] to x(b: @.b, a: @.a)
      link $ to y(a: {a})
      link $ to z(b: {b}, n: @.n)
    `
    + "pages $.pairs {form} \}"

  from_y = by_way_of_y.map(pair => if pair is some(found) { List.filled(1, found) } else { [] })
  var pages = Map<Text, Text>.of_pairs([("/l", pair_list(listed))])
  for at, pairs in from_y { pages["/y/{ps(at + 1)}"] = pair_list(pairs) }
  for at, pairs in on_last_pages {
    pages["/x/{ps(at + 2)}"] = "\{\"pairs\": [], \"n\": 1, \"next\": \"{next}\"\}"
    pages["/x/{ps(at + 2)}?c=2"] = "\{\"pairs\": {pair_list(pairs)}, \"n\": 2\}"
  }

  var reached = Set.of(listed), expected = Set<Text>.of(["/l"])
  for _ in 0..9 {
    for (a, b) in reached.keys() {
      reached.extend(on_last_pages[a + b - 2] + from_y[a - 1])
      expected.extend(["/x/{ps(a + b)}", "/x/{ps(a + b)}?c=2", "/y/{ps(a)}"])
      expected.extend(["/z/{ps(b)}/1", "/z/{ps(b)}/2"])
    }
  }

  expect check_or_404(contract, pages).requests.sorted() == expected.keys().sorted()

  sample = each(1..=3)
  sampled = check_or_404(contract, pages, sample).requests
  expect Set.of(sampled).size == sampled.size and sampled.all(path => expected.has(path))
  expect sampled.count(path => path.starts_with("/x/")) <= sample
}
