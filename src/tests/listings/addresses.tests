// Listings whose pages each give the address of the next.
import ../harness { Run, check, check_or_404, check_with, origin }
import ./orders { counts, order_page }

const addressed = `
  route orders GET /orders?size=2 {
    body { data: list of { id: int }, total: int, next: nullable text }
    pages $.data through $.next
    unique $.data by @.id
    count $.data = $.total
  }
  `

const address_a = "/orders?size=2"
const address_b = "/orders?after=b%26c&size=2"
const address_c = "/orders?page=3"
const through = "$.data is paged through $.next"

fn addressed_pages() -> Map<Text, Text> {
  var pages = Map<Text, Text>()
  pages[address_a] = order_page([1, 2], "{origin}/v1{address_b}")
  pages[address_b] = order_page([3, 4], "/v1{address_c}")
  pages[address_c] = order_page([5], none)
  pages
}

test "a listing is followed through whole and relative addresses" {
  var pages = addressed_pages()
  pages[address_b] = order_page([3, 4], each("/v1/orders?page=3", "?page=3"))
  run = check(addressed, pages)
  expect run.requests == [address_a, address_b, address_c] and run.strict_exit_code == 0
  expect run.marked("kept").has("{through}  (GET {address_c}; 1 checked)")
}

test "a page that's reached by address is named by what follows the command's URL" {
  var pages = addressed_pages()
  pages[address_b] = order_page([2, 4], "?page=3")
  run = check(addressed, pages)
  expect run.marked("broken") == ["$.data is unique by @.id"] and run.exit_code == 1
  expect run.details("$.data is unique by @.id") == [
    "GET /orders?after=b%26c&size=2: $.data[0].id is the number 2, and so is $.data[1].id in "
      + "GET /orders?size=2",
  ]
}

test "an address that the listing has requested breaks `pages`" {
  (next, earlier) = each(
    ("{origin}/v1/orders?size=2", address_a),
    ("?after=b%26c&size=2#top", address_b),
    ("?page=3", address_c),
  )

  var pages = addressed_pages()
  pages[address_c] = order_page([5], next)
  run = check(addressed, pages)
  expect run.requests.size == 3 and run.exit_code == 1
  expect run.marked("broken") == [through] and run.marked("untested") == [counts]
  expect run.details(through) == [
    "GET {address_c}: $.next is the text \"{next}\", which was already requested as GET {earlier}",
  ]
}

test "a malformed address breaks `pages`, and its page is still judged" {
  next = each("http://[", "https://shop.example:x/v1/orders?page=3", "/v1/orders?q=a b")
  run = check_with(addressed, none, _ => order_page([1, 2], next))
  expect run.requests == [address_a] and run.exit_code == 1
  expect run.marked("broken") == [through] and run.marked("untested") == [counts]
  expect run.verdict("$.data is unique by @.id") == "kept"
  expect run.details(through) == [
    "GET {address_a}: $.next is the text \"{next}\", which can't be followed: "
      + "it isn't a well-formed address",
  ]
}

test "an address at another place leaves `pages` untested, and its page is still judged" {
  next = each("https://other.example/v1/orders?page=3", "/v1/admin")
  run = check_with(addressed, none, _ => order_page([1, 2], next))
  expect run.requests == [address_a] and run.exit_code == 3
  expect run.marked("untested") == [through, counts]
  expect run.verdict("$.data is unique by @.id") == "kept"
  expect run.details(through) == ["GET {address_a}: $.next is an address that can't be followed"]
}

test "a listing that can't be followed takes nothing from the others, or from the sample" {
  run = check_with(shared_pages, each(none, 3), address => match address {
    "/users" => "[1, 2]"
    "/notes?from=1" => `{"data": [1], "total": 1, "next": "/v1/notes/page/2"}`
    "/notes?from=2" => `{"data": [2], "total": 1, "next": "?from=3"}`
    else => `{"data": [3], "total": 1}`
  })

  expect run.marked("kept")
    .has("{through}  (GET /notes?from=3; 1 checked, 1 that can't be followed)")
  expect run.report.contains("\nnotes: 1 address left out, ") and run.exit_code == 3
}

test "a listing that can't be followed can bear out an `in`, but not break it" {
  contract = `
    route a GET /a { body list of int link $[*] to b { @ in b.d[*] } }
    route b GET /b { body { d: list of int, next: nullable text } pages $.d through $.next }
    `
  pages = Map<Text, Text>.of_pairs([("/a", "[1,9]"), ("/b", `{"d":[1,2],"next":"/b/page/2"}`)])
  run = check_or_404(contract, pages)
  expect run.requests.size == 2 and run.marked("broken").is_empty()
  expect run.marked("kept")
    .has("$[*] is among b.d[*]  (GET /a and GET /b; 1 checked, 1 in an incomplete listing)")
  expect run.report.contains("\nb: 1 address left out, ") and run.exit_code == 3
}

test "an address that can't be followed is left out for each listing, even one of the wrong type" {
  contract = `
    route u GET /u { body list of int link $[*] to n(id: @) }
    route n GET /u/{id}/n { body { d: list of int, next: nullable text } pages $.d through $.next }
    `
  page = `{"d":[1],"next":"/more?x=1"}`
  var pages = Map<Text, Text>.of_pairs([("/u", "[1,2]"), ("/u/1/n", page), ("/u/2/n", page)])
  sound = check_or_404(contract, pages)
  expect sound.requests.size == 3 and sound.verdict("$.d is paged through $.next") == "untested"
  expect sound.report.contains("\nn: 2 addresses left out, ") and sound.exit_code == 3

  pages["/u/2/n"] = `{"d":"x","next":"/more?x=1"}`
  mistyped = check_or_404(contract, pages)
  expect mistyped.marked("broken") == ["$.d is list"]
  expect mistyped.report.contains("\nn: 2 addresses left out, ") and mistyped.exit_code == 1
}

test "an empty address ends the listing" {
  run = check_with(addressed, none, _ => order_page([1, 2], ""))
  expect run.requests == [address_a] and run.exit_code == 1
  expect run.marked("broken") == [counts] and run.marked("untested") == [through]
}

test "an address that breaks its own type is neither followed nor the end" {
  next = each("", `, "next": 2`, `, "next": []`, `, "next": ["?page=3"]`)
  run = check_with(addressed, none, _ => "\{\"data\": [\{\"id\": 1\}], \"total\": 1{next}\}")
  expect run.requests == [address_a] and run.marked("broken") == ["$.next is nullable text"]
  expect run.verdict(through) == "untested" and run.verdict(counts) == "untested"
}

test "pages that are reached by address count toward the sample" {
  run = check(addressed, addressed_pages(), sample: 2)
  expect run.requests == [address_a, address_b] and run.exit_code == 0
  expect run.marked("untested") == [through, counts]
}

test "a page that's reached by address passes on its listing's parameters" {
  contract = `
    route users GET /users {
      body list of { id: int }
      link $[*] to notes(id: @.id)
    }
    route notes GET /users/{id}/notes {
      body { data: list of { n: int }, links: { next: optional text } }
      pages $.data through $.links.next
      link $.data[*] to note(id: {id}, n: @.n)
    }
    route note GET /users/{id}/notes/{n} { }
    `
  first = `{"data":[{"n":1}],"links":{"next":"https://shop.example/v1/users/7/notes?page=2"}}`
  pages = Map<Text, Text>.of_pairs([
    ("/users", `[{"id":7}]`),
    ("/users/7/notes", first),
    ("/users/7/notes?page=2", `{"data":[{"n":2}],"links":{}}`),
    ("/users/7/notes/1", ""),
    ("/users/7/notes/2", ""),
  ])

  run = check(contract, pages)
  expect run.requests == pages.keys() and run.strict_exit_code == 0
}

const shared_pages = `
  route users GET /users {
    body list of int
    link $[*] to notes(id: @) { @ in notes.data[*] }
  }
  route notes GET /notes?from={id} {
    body { data: list of int, total: int, next: optional text }
    pages $.data through $.next
    count $.data = $.total per page
    link $.data[*] to note(id: {id}, n: @)
  }
  route note GET /notes/{id}/{n} { }
  `

// The notes from 1 to 3, one on each page. `users` has the notes that listings start from.
fn check_shared(users: Str, sample: Int? = none) -> Run {
  check_with(shared_pages, sample, address => {
    if address == "/users" { return users }
    from =
      (address.strip_prefix("/notes?from=") else return "").to_int() else panic("it's a number")
    next = if from < 3 { ", \"next\": \"?from={from + 1}\"" } else { "" }
    "\{\"data\": [{from}], \"total\": 1{next}\}"
  })
}

test "each listing is followed to its end, even through pages that another has or starts at" {
  (users, pages) = each(("[1, 2]", [1, 2, 3, 2, 3]), ("[2, 1]", [2, 3, 1, 2, 3]))
  run = check_shared(users)
  expect run.requests[1..6] == pages.map(from => "/notes?from={from}")
  expect run.requests[6..].sorted() == ["1/1", "1/2", "1/3", "2/2", "2/3"].map(id => "/notes/{id}")
  expect run.marked("kept").has("{through}  (GET /notes?from=3; 2 checked)")
  expect run.strict_exit_code == 0 and not run.report.contains("not sampled")
}

test "a listing's later page doesn't stand in for a listing that the sample left out" {
  run = check_shared("[1, 2]", sample: 3)
  expect run.requests[1..4] == [1, 2, 3].map(from => "/notes?from={from}")
  expect run.marked("kept").has("{through}  (GET /notes?from=3; 1 checked)")
  expect run.marked("kept")
    .has("$[*] links to notes(id: @)  (GET /users and GET /notes?from=1; 1 checked, 1 not sampled)")
}

type PageNumber = Int where 0 <= it <= 3
type Spelling = query | path | whole

test "wherever its pages lead, a listing requests no address twice" (
  nexts: [(PageNumber, Spelling); 4],
) {
  contract = addressed.replace("size=2", "p=0")
  run = check_with(contract, none, address => {
    (next, spelling) = nexts[(address.cut('=').1 else "").to_int() else panic("it's a number")]
    order_page([], match spelling {
      :query => "?p={next}"
      :path => "/v1/orders?p={next}"
      :whole => "{origin}/v1/orders?p={next}"
    })
  })

  var visited = List<Int>(), page = 0
  while not visited.has(page) {
    visited.push(page)
    page = nexts[page].0
  }

  expect run.requests == visited.map(each => "/orders?p={each}")
  expect run.marked("broken") == [through]
}

// The parts of addresses that are well formed, wherever they lead.
const origins: List<Str> = [
  "",
  origin,
  "HTTPS://Shop.Example:443",
  "//shop.example",
  "http://shop.example",
  "https://shop.example:8443",
  "https://shop.example.",
  "https://%73hop.example",
  "https://ann:pw@shop.example",
  "https://bücher.example",
  "http://api_1",
  "http://10.0.0.7:",
  "http://[::1]:80",
  "ftp://other.example",
  "file://",
]

const paths: List<Str> = [
  "",
  "/v1/orders",
  "/v1/orders/",
  "/v1/orders/page/2",
  "/v1/a/../orders",
  "/é",
  `/v1\orders`,
  "/a//b:c",
  "/%",
  "/[",
]

const page_names: List<Str> = ["2", "é", `{"a":1}`, "<b>", `a\b`, "100%", "http://[", "1#top"]

fn pick(choices: [Str], at: u8) -> Text { choices[Int(at) % choices.size] }

test "a well-formed address is either followed or left out, and never blamed" (picks: [u8; 3]) {
  start = each(pick(origins, picks[0]) + pick(paths, picks[1]), "orders", "../orders", "12:30")
  next = "{start}?key=SECRET&page={pick(page_names, picks[2])}"
  run = check_with(addressed, each(none, 2), address => {
    if address == address_a { order_page([1], next, 2) } else { order_page([2], none, 2) }
  })

  expect run.marked("broken").is_empty()
  if run.requests.size == 2 {
    expect run.strict_exit_code == 0
  } else {
    expect run.exit_code == 3 and run.report.contains("\norders: 1 address left out, ")
    expect run.marked("untested").has(through) and not run.report.contains("SECRET")
  }
}
