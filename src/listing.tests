// Tries the whole check, apart from HTTP, on services whose listings come in pages.
import json
import ./helpers
import ./parser/parser
import ./tests/harness { Run, check, check_with, origin }

const feed = `
  route feed GET /feed { body { data: list of int, next: nullable int } pages $.data by after = $.next }
  `

// A page of a feed that ends after `size` pages.
fn feed_page(address: Str, size: Int) -> Text {
  number = (address.cut('=').1 else "0").to_int() else panic("a cursor is a number")
  "\{\"data\": [{number}], \"next\": {if number + 1 == size { "null" } else { "{number + 1}" }}\}"
}

test "a listing's next page is left out after 10,000" {
  run = check_with(feed, none, address => feed_page(address, 10_001))
  expect run.requests.size == 10_000 and run.exit_code == 3
  expect run.report.contains(
    "\nfeed: 1 address left out, as a listing went on after 10,000 pages\n"
  )
  expect run.details("$.data is paged by after")
    == ["GET /feed?after=10000: $.data is in an incomplete listing"]
}

test "a listing of just 10,000 pages is complete" {
  run = check_with(feed, none, address => feed_page(address, 10_000))
  expect run.requests.size == 10_000 and run.exit_code == 0
}

test "a listing that ends on its first page doesn't show that it's paged" {
  run = check(feed, Map.of_pairs([("/feed", `{"data": [1], "next": null}`)]))
  expect run.requests.size == 1 and run.exit_code == 0
  expect run.details("$.data is paged by after") == ["GET /feed: $.data ends on its first page"]
}

test "pages count toward giving up, and each cause for leaving an address out has its line" {
  contract = `
    route all GET /all { body list of int  link $[*] to feed(id: @) }
    route feed GET /{id} { body { data: list of int, next: int }  pages $.data by after = $.next }
    `
  run = check_with(contract, none, address => {
    if address == "/all" { return "[1, 2, 3, 4, 5, 6, 7, 8]" }
    if address.starts_with("/1") or address == "/2" { feed_page(address, 0) } else { none }
  })

  expect run.requests[10_001..] == ["/2", "/2?after=1", "/3", "/4", "/5", "/6"]
  expect run.report.lines().last_items(4)[..2] == [
    "feed: 2 addresses left out, as five requests in a row went unanswered",
    "feed: 1 address left out, as a listing went on after 10,000 pages",
  ]
}

fn tags(form: Str) -> Text {
  "route tags GET /tags?size=2 \{ body list of text pages $ by {form} \}"
}

test "a listing that's numbered or offset ends at a page with no items" {
  (form, name, values) = each(("from 1", "page", [1, 2, 3]), ("as offset", "skip", [0, 2, 3]))
  addresses = values.map(value => "/tags?size=2&{name}={value}")
  bodies = [`["a","b"]`, `["c"]`, "[]"]
  run = check(
    tags("{name} {form}"),
    Map.of_pairs(List.filled_by(3, at => (addresses[at], bodies[at]))),
  )
  expect run.requests == addresses and run.exit_code == 0
  expect run.report.starts_with("tags: GET /tags?size=2 (3 requests)\n")
  expect run.marked("kept").last() == "$ is paged by {name}  (GET {addresses[2]}; 1 checked)"
}

test "a nonempty list that may be null ends at a null" {
  contract = `route a GET /a { body nullable nonempty list of int pages $ by page from 1 }`
  run = check(contract, Map.of_pairs([("/a?page=1", "[1]"), ("/a?page=2", "null")]))
  expect run.requests.size == 2 and run.exit_code == 0
  expect run.verdict("$ is paged by page") == "kept"
}

test "a service that ignores the page's number breaks `pages`" {
  run = check_with(tags("page from 1"), none, _ => `["a","b"]`)
  expect run.requests.size == 2 and run.exit_code == 1
  expect run.details("$ is paged by page")
    == ["GET /tags?size=2&page=2: $ is a list of 2 items, the same as in GET /tags?size=2&page=1"]
}

test "a used cursor breaks `pages`, even beside a list of the wrong type" {
  second = "\{\"data\": {each("[2]", "2")}, \"next\": 1\}"
  run = check(feed, Map.of_pairs([("/feed", feed_page("", 0)), ("/feed?after=1", second)]))
  expect run.details("$.data is paged by after")
    == ["GET /feed?after=1: $.next is the number 1, which was already used in GET /feed?after=1"]
}

test "a page that can't be trusted doesn't end its listing" {
  second = each(
    `{"data": [2]}`,
    `{"data": [2], "next": ""}`,
    `{"data": [2], "next": "1"}`,
    `{"data": null, "next": null}`,
    "null",
    "<",
  )

  run = check(feed, Map.of_pairs([("/feed", feed_page("", 0)), ("/feed?after=1", second)]))
  expect run.requests.size == 2 and run.exit_code == 1
  expect run.details("$.data is paged by after")
    == ["GET /feed?after=1: $.data is in an incomplete listing"]
}

const shop = `
  shape Order = { id: int }
  route orders GET /orders {
    body { data: list of Order, total: int, next: nullable text }
    pages $.data by cursor = $.next
    sorted $.data by @.id
    unique $.data by @.id
    count $.data = $.total
    link $.data[*] to order(id: @.id)
  }
  route order GET /orders/{id} {
    body Order
    link $ to orders { @.id in orders.data[*].id }
  }
  route newest GET /newest {
    body Order
    link $ to orders { @.id in orders.data[*].id }
  }
  `

const page_b = "/orders?cursor=b%26c"
const page_c = "/orders?cursor=d"

fn order_page(ids: [Int], next: Text?, total: Int = 5) -> Text {
  data = ids.map(id => "\{\"id\": {id}\}").join(", ")
  cursor = if next is some(text) { json.quote(text) } else { "null" }
  "\{\"data\": [{data}], \"total\": {total}, \"next\": {cursor}\}"
}

fn shop_pages(totals: [Int] = [5, 5, 5]) -> Map<Text, Text> {
  var pages = Map<Text, Text>()
  pages["/orders"] = order_page([1, 2], "b&c", totals[0])
  pages[page_b] = order_page([3, 4], "d", totals[1])
  pages[page_c] = order_page([5], none, totals[2])
  pages["/newest"] = `{"id": 5}`
  for id in 0..=5 { pages["/orders/{id}"] = "\{\"id\": {id}\}" }
  pages
}

const paged = "$.data is paged by cursor"

test "a sound listing keeps every promise" {
  run = check(shop, shop_pages())
  expect run.requests.size == 9 and run.requests[..3] == ["/orders", page_b, page_c]
  expect run.strict_exit_code == 0
  expect check(shop.replace("$.total", "$.total per page"), shop_pages([2, 2, 1])).strict_exit_code
    == 0
}

test "a fault in a listing breaks just its own promise" {
  (ids, total, promise) = each(
    ([2, 4], 5, "$.data is unique by @.id"),
    ([0, 4], 5, "$.data is sorted by @.id"),
    ([3, 4], 6, counts),
  )

  var pages = shop_pages([total, total, total])
  pages[page_b] = order_page(ids, "d", total)
  run = check(shop, pages)
  expect run.marked("broken") == [promise] and run.exit_code == 1
}

test "a page that's lost or not sampled leaves untested what needs the whole listing" {
  var pages = shop_pages()
  is_lost = each(true, false)
  if is_lost { _ = pages.swap_remove(page_b) }

  run = check(shop, pages, sample: if is_lost { none } else { 2 })
  expect run.requests == ["/orders", page_b, "/newest", "/orders/1", "/orders/2"]
  expect run.report.ends_with("(5 requests)\n") and run.exit_code == if is_lost { 3 } else { 0 }
  expect run.marked("untested") == [paged, counts, among]
  expect run.marked("kept")
    .any(line => line.starts_with("{among}  (GET /orders/1 and GET /orders; 2 checked)"))

  expect check(shop, shop_pages([3, 3, 3]), sample: 2).marked("broken") == [counts]
}

test "a listing that goes round in a circle, or loses its cursor, isn't counted" {
  var pages = shop_pages()
  pages[page_c] = order_page([5], "b&c")
  circle = check(shop, pages)
  expect circle.requests.count(address => address == page_b) == 1 and circle.exit_code == 1
  expect circle.marked("broken") == [paged] and circle.marked("untested") == [counts]
  expect circle.details(paged)
    == ["GET {page_c}: $.next is the text \"b&c\", which was already used in GET {page_b}"]

  pages[page_c] = `{"data": [{"id": 5}], "total": 5}`
  lost = check(shop, pages)
  expect lost.details("$.next is nullable text") == ["GET {page_c}: $.next is absent"]
  expect lost.marked("untested") == [paged, counts] and lost.exit_code == 1
}

test "a repeat or disorder across two pages names both" {
  var pages = shop_pages()
  pages[page_b] = order_page([2, 4], "d")
  expect check(shop, pages).details("$.data is unique by @.id") == [
    "GET /orders?cursor=b%26c: $.data[0].id is the number 2, and so is $.data[1].id in GET /orders",
  ]

  pages[page_b] = order_page([0, 4], "d")
  expect check(shop, pages).details("$.data is sorted by @.id") == [
    "GET /orders?cursor=b%26c: $.data[0].id is the number 0, after the number 2 at $.data[1].id "
      + "in GET /orders",
  ]
}

test "a repeat within one page names no other, even in an incomplete listing" {
  var pages = shop_pages()
  pages[page_b] = order_page([3, 3], "d")
  expect check(shop, pages, sample: each(2, 3)).details("$.data is unique by @.id")
    == ["GET /orders?cursor=b%26c: $.data[1].id is the number 3, and so is $.data[0].id"]
}

test "a listing with too few items says why, and doesn't guess at the pages that it lacks" {
  contract = `
    route a GET /a {
      body { data: optional nullable list of int, next: optional int }
      pages $.data by p = $.next
      sorted $.data by @
      unique $.data by @
    }
    `
  promise = each("$.data is sorted by @", "$.data is unique by @")
  var pages = Map<Text, Text>.of_pairs([("/a", `{"next": 1}`), ("/a?p=1", `{"data": [7]}`)])
  expect check(contract, pages).details(promise) == ["GET /a: $.data has fewer than two items"]
  expect check(contract, pages, sample: 1).details(promise)
    == ["GET /a: $.data is in an incomplete listing"]

  pages["/a?p=1"] = `{"data": null}`
  expect check(contract, pages).details(promise)
    == ["GET /a: $.data is absent", "GET /a?p=1: $.data is null"]
}

const counts = "$.total counts $.data"

test "each page's total is compared with the whole listing" {
  expect check(shop, shop_pages([6, 6, 6])).details(counts) == ["/orders", page_b, page_c].map(
    page => "GET {page}: $.total is the number 6, but $.data has 5 items on 3 pages"
  )
  expect check(shop, shop_pages([5, 2, 5])).details(counts)
    == ["GET {page_b}: $.total is the number 2, but $.data has 5 items on 3 pages"]
}

test "a count per page is compared with its own page" {
  contract = shop.replace("$.total", "$.total per page")
  expect check(contract, shop_pages([2, 2, 1]), sample: 2)
    .marked("kept")
    .has("{counts} per page  (GET /orders; 2 checked)")
  expect check(contract, shop_pages([2, 2, 5])).details("{counts} per page")
    == ["GET {page_c}: $.total is the number 5, but $.data is a list of 1 item"]
}

test "an incomplete listing only breaks a count by having too many items" {
  total = each(4, 5)
  expect check(shop, shop_pages([total, total, total]), sample: 2).details(counts)
    == ["GET /orders: $.data is in an incomplete listing (and 1 more like it)"]
  expect check(shop, shop_pages([3, 3, 3]), sample: 2).details(counts)[0]
    == "GET /orders: $.total is the number 3, but $.data has 4 items on 2 pages"
  expect check(shop, Map()).details(counts) == ["GET /orders: $.data is in an incomplete listing"]
}

test "a list that no page has is counted as a missing one" {
  contract = `
    route a GET /a {
      body { data: optional nullable list of int, total: int, next: optional int }
      pages $.data by p = $.next
      count $.data = $.total
    }
    `
  var pages = Map<Text, Text>.of_pairs([
    ("/a", `{"total": 0, "next": 1}`),
    ("/a?p=1", `{"total": 0, "data": null}`),
  ])
  expect check(contract, pages).details(counts)
    == ["GET /a: $.data is absent", "GET /a?p=1: $.data is null"]

  pages["/a?p=1"] = `{"total": 0, "data": []}`
  expect check(contract, pages).marked("kept").last() == "{counts}  (GET /a; 2 checked)"

  pages["/a"] = `{"total": 3, "next": 1}`
  pages["/a?p=1"] = `{"total": 0}`
  expect check(contract, pages).details(counts)
    == ["GET /a: $.total is the number 3, but $.data is absent"]
  expect check(contract, pages, sample: 1).details(counts)
    == ["GET /a: $.data is in an incomplete listing"]
}

const among = "$.id is among orders.data[*].id"

test "an `in` looks on every page, and is shown with the one that has the match" {
  run = check(shop, shop_pages())
  expect run.marked("kept").has("{among}  (GET /newest and GET {page_c}; 1 checked)")
  expect run.marked("kept").has("{among}  (GET /orders/1 and GET /orders; 5 checked)")
}

test "an `in` is only broken by a complete listing, and names the page of a value that it lacks" {
  var pages = shop_pages()
  pages[page_b] = `{"data": [], "total": 5, "next": "d"}`
  pages[page_c] = `{"data": [{"id": null}], "total": 5, "next": null}`
  expect check(shop, pages).details(among) == [
    "GET /newest: $.id is the number 5, but in GET /orders, no $.data[*].id is "
      + "($.data[0].id in GET {page_c} is null)",
  ]

  expect check(shop, pages, sample: 2).details(among)
    == ["GET /newest: $.data[*].id in GET /orders is in an incomplete listing"]
}

const lookup = `
  route a GET /a { body int  link $ to b { @ in b.data[*]  @ = b.data[*]  @ in b.tags[*]  @ = b.n } }
  route b GET /b {
    body { data: optional list of int, tags: list of int, n: int }
    pages $.data by p from 1
  }
  `

test "a link reads its status, and any place but the paged list's items, on the first page" {
  var pages = Map<Text, Text>.of_pairs([
    ("/a", "7"),
    ("/b?p=1", `{"data": [7], "tags": [1], "n": 7}`),
    ("/b?p=2", `{"data": [7, 7], "tags": [7], "n": 2}`),
  ])

  run = check(lookup, pages)
  shown = "  (GET /a and GET /b?p=1; "
  expect run.marked("kept")[3..7] == [
    "$ links to b{shown}1 checked)",
    "$ is among b.data[*]{shown}1 checked)",
    "$ agrees with b.data[*]{shown}3 checked)",
    "$ agrees with b.n{shown}1 checked)",
  ]
  expect run.details("$ is among b.tags[*]")
    == ["GET /a: $ is the number 7, but in GET /b?p=1, no $.tags[*] is"]
}

test "a listing with no items only breaks an `in` if it's known to have none" {
  var pages = Map<Text, Text>.of_pairs([("/a", "7"), ("/b?p=1", `{"tags": [], "n": 7}`)])
  expect check(lookup, pages).details("$ is among b.data[*]")
    == ["GET /a: $ is the number 7, but in GET /b?p=1, no $.data[*] is ($.data is absent)"]

  pages["/b?p=1"] = each("<", `{"data": null}`)
  expect check(lookup, pages).details(each("$ is among b.data[*]", "$ agrees with b.data[*]"))
    == ["GET /a: the body of GET /b?p=1 is in an incomplete listing"]
}

test "each address has its own listing, and a `=` names the page that differs" {
  contract = `
    route users GET /users {
      body list of { id: int }
      link $[*] to notes(id: @.id) { @.id = notes.data[*].user }
    }
    route notes GET /users/{id}/notes {
      body { data: list of { n: int, user: int }, next: optional int }
      pages $.data by after = $.next
      unique $.data by @.n
    }
    `
  pages = Map<Text, Text>.of_pairs([
    ("/users", `[{"id":1},{"id":2}]`),
    ("/users/1/notes", `{"data": [{"n": 1, "user": 1}], "next": 1}`),
    ("/users/1/notes?after=1", `{"data": [{"n": 2, "user": 1}]}`),
    ("/users/2/notes", `{"data": [{"n": 1, "user": 2}], "next": 1}`),
    ("/users/2/notes?after=1", `{"data": [{"n": 2, "user": 9}]}`),
  ])

  run = check(contract, pages)
  expect run.requests == pages.keys() and run.exit_code == 1
  expect run.marked("kept").last_items(2) == [
    "$.data is paged by after  (GET /users/1/notes?after=1; 2 checked)",
    "$.data is unique by @.n  (GET /users/1/notes?after=1; 2 checked)",
  ]
  expect run.details("$[*].id agrees with notes.data[*].user") == [
    "GET /users: $[1].id is the number 2, but in GET /users/2/notes?after=1, $.data[0].user is "
      + "the number 9",
  ]
}

const addressed = `
  route orders GET /orders?size=2 {
    body { data: list of { id: int }, total: int, next: nullable text }
    pages $.data through $.next
    unique $.data by @.id
    count $.data = $.total
  }
  `

const address_a = "/orders?size=2"
const address_b = "/orders?after=b%26c&size=2"
const address_c = "/orders?page=3"
const through = "$.data is paged through $.next"

fn addressed_pages() -> Map<Text, Text> {
  var pages = Map<Text, Text>()
  pages[address_a] = order_page([1, 2], "{origin}/v1{address_b}")
  pages[address_b] = order_page([3, 4], "/v1{address_c}")
  pages[address_c] = order_page([5], none)
  pages
}

test "a listing is followed through whole and relative addresses" {
  var pages = addressed_pages()
  pages[address_b] = order_page([3, 4], each("/v1/orders?page=3", "?page=3"))
  run = check(addressed, pages)
  expect run.requests == [address_a, address_b, address_c] and run.strict_exit_code == 0
  expect run.marked("kept").has("{through}  (GET {address_c}; 1 checked)")
}

test "a page that's reached by address is named by what follows the command's URL" {
  var pages = addressed_pages()
  pages[address_b] = order_page([2, 4], "?page=3")
  run = check(addressed, pages)
  expect run.marked("broken") == ["$.data is unique by @.id"] and run.exit_code == 1
  expect run.details("$.data is unique by @.id") == [
    "GET /orders?after=b%26c&size=2: $.data[0].id is the number 2, and so is $.data[1].id in "
      + "GET /orders?size=2",
  ]
}

test "an address that the listing has requested breaks `pages`" {
  (next, earlier) = each(
    ("{origin}/v1/orders?size=2", address_a),
    ("?after=b%26c&size=2#top", address_b),
    ("?page=3", address_c),
  )

  var pages = addressed_pages()
  pages[address_c] = order_page([5], next)
  run = check(addressed, pages)
  expect run.requests.size == 3 and run.exit_code == 1
  expect run.marked("broken") == [through] and run.marked("untested") == [counts]
  expect run.details(through) == [
    "GET {address_c}: $.next is the text \"{next}\", which was already requested as GET {earlier}",
  ]
}

test "a malformed address breaks `pages`, and its page is still judged" {
  next = each("http://[", "https://shop.example:x/v1/orders?page=3", "/v1/orders?q=a b")
  run = check_with(addressed, none, _ => order_page([1, 2], next))
  expect run.requests == [address_a] and run.exit_code == 1
  expect run.marked("broken") == [through] and run.marked("untested") == [counts]
  expect run.verdict("$.data is unique by @.id") == "kept"
  expect run.details(through) == [
    "GET {address_a}: $.next is the text \"{next}\", which can't be followed: "
      + "it isn't a well-formed address",
  ]
}

test "an address at another place leaves `pages` untested, and its page is still judged" {
  next = each("https://other.example/v1/orders?page=3", "/v1/admin")
  run = check_with(addressed, none, _ => order_page([1, 2], next))
  expect run.requests == [address_a] and run.exit_code == 3
  expect run.marked("untested") == [through, counts]
  expect run.verdict("$.data is unique by @.id") == "kept"
  expect run.details(through) == ["GET {address_a}: $.next is an address that can't be followed"]
}

test "a listing that can't be followed takes nothing from the others, or from the sample" {
  run = check_with(shared_pages, each(none, 3), address => match address {
    "/users" => "[1, 2]"
    "/notes?from=1" => `{"data": [1], "total": 1, "next": "/v1/notes/page/2"}`
    "/notes?from=2" => `{"data": [2], "total": 1, "next": "?from=3"}`
    else => `{"data": [3], "total": 1}`
  })

  expect run.marked("kept")
    .has("{through}  (GET /notes?from=3; 1 checked, 1 that can't be followed)")
  expect run.report.contains("\nnotes: 1 address left out, ") and run.exit_code == 3
}

test "an empty address ends the listing" {
  run = check_with(addressed, none, _ => order_page([1, 2], ""))
  expect run.requests == [address_a] and run.exit_code == 1
  expect run.marked("broken") == [counts] and run.marked("untested") == [through]
}

test "an address that breaks its own type is neither followed nor the end" {
  next = each("", `, "next": 2`, `, "next": []`, `, "next": ["?page=3"]`)
  run = check_with(addressed, none, _ => "\{\"data\": [\{\"id\": 1\}], \"total\": 1{next}\}")
  expect run.requests == [address_a] and run.marked("broken") == ["$.next is nullable text"]
  expect run.verdict(through) == "untested" and run.verdict(counts) == "untested"
}

test "pages that are reached by address count toward the sample" {
  run = check(addressed, addressed_pages(), sample: 2)
  expect run.requests == [address_a, address_b] and run.exit_code == 0
  expect run.marked("untested") == [through, counts]
}

test "a page that's reached by address passes on its listing's parameters" {
  contract = `
    route users GET /users {
      body list of { id: int }
      link $[*] to notes(id: @.id)
    }
    route notes GET /users/{id}/notes {
      body { data: list of { n: int }, links: { next: optional text } }
      pages $.data through $.links.next
      link $.data[*] to note(id: {id}, n: @.n)
    }
    route note GET /users/{id}/notes/{n} { }
    `
  first = `{"data":[{"n":1}],"links":{"next":"https://shop.example/v1/users/7/notes?page=2"}}`
  pages = Map<Text, Text>.of_pairs([
    ("/users", `[{"id":7}]`),
    ("/users/7/notes", first),
    ("/users/7/notes?page=2", `{"data":[{"n":2}],"links":{}}`),
    ("/users/7/notes/1", ""),
    ("/users/7/notes/2", ""),
  ])

  run = check(contract, pages)
  expect run.requests == pages.keys() and run.strict_exit_code == 0
}

const shared_pages = `
  route users GET /users {
    body list of int
    link $[*] to notes(id: @) { @ in notes.data[*] }
  }
  route notes GET /notes?from={id} {
    body { data: list of int, total: int, next: optional text }
    pages $.data through $.next
    count $.data = $.total per page
    link $.data[*] to note(id: {id}, n: @)
  }
  route note GET /notes/{id}/{n} { }
  `

// The notes from 1 to 3, one on each page. `users` has the notes that listings start from.
fn check_shared(users: Str, sample: Int? = none) -> Run {
  check_with(shared_pages, sample, address => {
    if address == "/users" { return users }
    from =
      (address.strip_prefix("/notes?from=") else return "").to_int() else panic("it's a number")
    next = if from < 3 { ", \"next\": \"?from={from + 1}\"" } else { "" }
    "\{\"data\": [{from}], \"total\": 1{next}\}"
  })
}

test "each listing is followed to its end, even through pages that another has or starts at" {
  (users, pages) = each(("[1, 2]", [1, 2, 3, 2, 3]), ("[2, 1]", [2, 3, 1, 2, 3]))
  run = check_shared(users)
  expect run.requests[1..6] == pages.map(from => "/notes?from={from}")
  expect run.requests[6..].sorted() == ["1/1", "1/2", "1/3", "2/2", "2/3"].map(id => "/notes/{id}")
  expect run.marked("kept").has("{through}  (GET /notes?from=3; 2 checked)")
  expect run.strict_exit_code == 0 and not run.report.contains("not sampled")
}

test "a listing's later page doesn't stand in for a listing that the sample left out" {
  run = check_shared("[1, 2]", sample: 3)
  expect run.requests[1..4] == [1, 2, 3].map(from => "/notes?from={from}")
  expect run.marked("kept").has("{through}  (GET /notes?from=3; 1 checked)")
  expect run.marked("kept")
    .has("$[*] links to notes(id: @)  (GET /users and GET /notes?from=1; 1 checked, 1 not sampled)")
}

table Scheme | words: Str {
  one_answer | ""
  by_cursor  | "pages $.data by p = $.next"
  by_number  | "pages $.data by p from 0"
  by_offset  | "pages $.data by p as offset"
  by_address | "pages $.data through $.link"
}

fn Scheme.contract(self) -> Text {
  """
    route list GET /list \{
      body \{
        data: optional nullable list of \{ n: int, x: optional nullable int \}
        total: int
        next: optional int
        link: optional text
      \}
      sorted $.data by @.x nulls last, @.n descending
      unique $.data by @.x
      count $.data = $.total
      {@words}
    \}
    route one GET /one \{ body int  link $ to list \{ @ in list.data[*].x  @ = list.data[*].x \} \}
    """
}

fn Scheme.promise(self) -> Str {
  if self == :by_address { "$.data is paged through $.link" } else { "$.data is paged by p" }
}

type Small = Int where 0 <= it <= 3
type Cell = absent | null | not_a_number | number(Small)
type Blank = empty | null | absent  // how a page with no items is written
type Slip = Int where -1 <= it <= 1

// Each item has its position in the listing as its `n`, so no two pages are alike.
fn page_of(cells: [Cell], start: Int, blank: Blank, total: Int, next: Int?) -> Text {
  items = List.filled_by(
    cells.size,
    at => "\{\"n\": {start + at}" + match cells[at] {
      :absent => "\}"
      :null => `, "x": null}`
      :not_a_number => `, "x": "1"}`
      :number(x) => ", \"x\": {x}\}"
    },
  )

  var fields: List<Text> = ["\"total\": {total}"]
  if next is some(cursor) {
    spellings: List<Text> = ["", "/v1/list", "{origin}/v1/list"]
    fields.push("\"next\": {cursor}")
    fields.push("\"link\": \"{spellings[(start + cursor) % 3]}?p={cursor}\"")
  }

  if not cells.is_empty() or blank == :empty {
    fields.push("\"data\": [{items.join(", ")}]")
  } else if blank == :null {
    fields.push(`"data": null`)
  }

  "\{{fields.join(", ")}\}"
}

// A service that has these parts as its pages.
data Split { parts: [List<Cell>; 3], blank: Blank, slip: Slip, sought: Small }

fn Split.pages(self, scheme: Scheme) -> Map<Text, Text> {
  all = @parts.flat_map(part => part)
  parts: List<List<Cell>> = match scheme {
    :one_answer => [all]
    :by_cursor | :by_address => @parts
    :by_number | :by_offset => @parts.filter(part => not part.is_empty()) + [List<Cell>()]
  }

  var pages = Map<Text, Text>(), start = 0
  for at, part in parts {
    address = match scheme {
      :one_answer | :by_cursor | :by_address if at == 0 => "/list"
      :by_offset => "/list?p={start}"
      else => "/list?p={at}"
    }

    next = if at + 1 < parts.size { some(at + 1) } else { none }
    pages[address] = page_of(part, start, @blank, all.size + @slip, next)
    start += part.size
  }

  pages["/one"] = "{@sought}"
  pages
}

const spanning: List<Text> = [
  "$.data is sorted by @.x",
  "$.data has nulls last in @.x",
  "$.data is sorted by @.n descending, where @.x ties",
  "$.data is unique by @.x",
  "$.total counts $.data",
  "$ is among list.data[*].x",
  "$ agrees with list.data[*].x",
]

test "however it is split, a complete listing gets the verdicts of one answer" (split: Split) {
  scheme = each(Scheme.by_cursor, :by_number, :by_offset, :by_address)
  whole = check(Scheme.one_answer.contract(), split.pages(:one_answer))
  run = check(scheme.contract(), split.pages(scheme))
  expect run.requests == split.pages(scheme).keys()
  for promise in spanning { expect run.verdict(promise) == whole.verdict(promise) }
}

// Each place in `sides`' body, as a link's items and a place within each.
const left_sides: List<(Str, Str)> = [
  ("", ""),
  ("", ".in"),
  ("", ".in.d"),
  ("", ".in.n"),
  (".in", ""),
  (".in", ".d"),
  (".in", ".n"),
  (".in.d", ""),
  (".in.d[*]", ""),
  (".in.n", ""),
]

fn sides(items: Str, agreement: Str, pages: Str) -> Text {
  """
    shape Page = \{ in: \{ d: list of int, n: int \} \}
    route a GET /a \{ body Page  link ${items} to b \{ {agreement} \}  {pages} \}
    route b GET /b \{ body list of Page \}
    """
}

test "an agreement that's accepted is broken by a listing just if it is by one answer" (
  parts: [List<Small>; 2],
) {
  (items, here) = left_sides[each(0..left_sides.size)]
  agreement = "@{here} {each("=", "in")} b[*]{items}{here}"
  contract = sides(items, agreement, "pages $.in.d by p from 0")
  _ = parser.parse(contract) catch e {
    expect e.message.contains(" comes in pages")
    return
  }

  lists = [parts[0] + parts[1], parts[0], parts[1], []]
  bodies = lists.map(list => "\{\"in\": \{\"d\": {list}, \"n\": 1\}\}")
  if parts[0].is_empty() or parts[0] == parts[1] { return }  // That would stop the listing early.

  var pages = Map<Text, Text>.of_pairs([("/a", bodies[0]), ("/b", "[{bodies[0]}]")])
  for at in 0..3 { pages["/a?p={at}"] = bodies[at + 1] }
  expect check(contract, pages).marked("broken")
    == check(sides(items, agreement, ""), pages).marked("broken")
}

test "whichever page is lost, nothing is kept or broken on a guess" (split: Split, lost: Small) {
  scheme = each(Scheme.by_cursor, :by_number, :by_offset, :by_address)
  var pages = split.pages(scheme)
  whole = check(scheme.contract(), pages)
  _ = pages.swap_remove(whole.requests[lost % (pages.size - 1)])
  run = check(scheme.contract(), pages)

  expect run.exit_code != 0 and run.verdict(scheme.promise()) == "untested"
  expect run.verdict("$.total counts $.data") != "kept"
  expect run.verdict("$ is among list.data[*].x")
    == if pages.any(
      (address, body) => run.requests.has(address) and body.contains("\"x\": {split.sought}")
    ) {
      "kept"
    } else {
      "untested"
    }

  for promise in spanning {
    expect run.verdict(promise) != "broken" or whole.verdict(promise) == "broken"
  }
}

test "the same pages get the same report by address as by cursor" (split: Split, lost: Small) {
  var pages = split.pages(:by_cursor)
  if lost < 3 { _ = pages.swap_remove(pages.keys()[lost]) }

  sample: Int? = each(none, 2)
  expect check(Scheme.by_address.contract(), pages, sample).report
    == check(Scheme.by_cursor.contract(), pages, sample).report.replace("by p", "through $.link")
}

type Spelling = query | path | whole

test "wherever its pages lead, a listing requests no address twice" (
  nexts: [(Small, Spelling); 4],
) {
  contract = addressed.replace("size=2", "p=0")
  run = check_with(contract, none, address => {
    (next, spelling) = nexts[(address.cut('=').1 else "").to_int() else panic("it's a number")]
    order_page([], match spelling {
      :query => "?p={next}"
      :path => "/v1/orders?p={next}"
      :whole => "{origin}/v1/orders?p={next}"
    })
  })

  var visited = List<Int>(), page = 0
  while not visited.has(page) {
    visited.push(page)
    page = nexts[page].0
  }

  expect run.requests == visited.map(each => "/orders?p={each}")
  expect run.marked("broken") == [through]
}

// The parts of addresses that are well formed, wherever they lead.
const origins: List<Str> = [
  "",
  origin,
  "HTTPS://Shop.Example:443",
  "//shop.example",
  "http://shop.example",
  "https://shop.example:8443",
  "https://shop.example.",
  "https://%73hop.example",
  "https://ann:pw@shop.example",
  "https://bücher.example",
  "http://api_1",
  "http://10.0.0.7:",
  "http://[::1]:80",
  "ftp://other.example",
  "file://",
]

const paths: List<Str> = [
  "",
  "/v1/orders",
  "/v1/orders/",
  "/v1/orders/page/2",
  "/v1/a/../orders",
  "/é",
  `/v1\orders`,
  "/a//b:c",
  "/%",
  "/[",
]

const page_names: List<Str> = ["2", "é", `{"a":1}`, "<b>", `a\b`, "100%", "http://[", "1#top"]

fn pick(choices: [Str], at: u8) -> Text { choices[Int(at) % choices.size] }

test "a well-formed address is either followed or left out, and never blamed" (picks: [u8; 3]) {
  start = each(pick(origins, picks[0]) + pick(paths, picks[1]), "orders", "../orders", "12:30")
  next = "{start}?key=SECRET&page={pick(page_names, picks[2])}"
  run = check_with(addressed, each(none, 2), address => {
    if address == address_a { order_page([1], next, 2) } else { order_page([2], none, 2) }
  })

  expect run.marked("broken").is_empty()
  if run.requests.size == 2 {
    expect run.strict_exit_code == 0
  } else {
    expect run.exit_code == 3 and run.report.contains("\norders: 1 address left out, ")
    expect run.marked("untested").has(through) and not run.report.contains("SECRET")
  }
}

test "a listing's violations are those of one answer, each at its own page and place" (
  split: Split,
) {
  promise = spanning[each(0..4)]
  whole = check(Scheme.one_answer.contract(), split.pages(:one_answer))
  if whole.verdict(promise) != "broken" { return }

  pages = split.pages(:by_cursor).keys()
  var homes = List<(Text, Int)>()  // each item's page, and its position there
  for at, part in split.parts { homes.append(List.filled_by(part.size, i => (pages[at], i))) }

  expected = whole.details(promise).map(line => {
    [_, ours, theirs] = line.split_text("$.data[").list() else panic("a line has two places")
    ((our_at, our_rest), (their_at, their_rest)) = (ours.cut(']'), theirs.cut(']'))
    (page, at) = homes[our_at.to_int() else panic("a position is a number")]
    (other_page, other_at) = homes[their_at.to_int() else panic("a position is a number")]
    "GET {page}: $.data[{at}]{our_rest else ""}$.data[{other_at}]{their_rest else ""}"
      + if other_page == page { "" } else { " in GET {other_page}" }
  })

  expect check(Scheme.by_cursor.contract(), split.pages(:by_cursor)).details(promise) == expected
}

test "whatever the pages hold, a listing comes to a stop and is reported" (
  bodies: [json.Sample; 3],
) {
  scheme = each(Scheme.by_cursor, :by_number, :by_offset, :by_address)
  field = each("data", "next", "link", "total")
  var turn = 0
  run = check_with(scheme.contract(), 5, address => {
    if address == "/one" { return "1" }
    var page = helpers.tree(page_of([:number(1)], turn, :empty, 3, turn))
    expect page.put(field, bodies[turn % 3].tree())
    turn += 1
    page.json()
  })

  expect run.verdict(scheme.promise()) != "kept" or run.requests.size > 2
}
