// The promises that span a listing's pages: `sorted`, `unique`, `count`, `in` and `=`.
import ../harness { check, check_or_404 }
import ./orders { counts, order_page }

const shop = `
  shape Order = { id: int }
  route orders GET /orders {
    body { data: list of Order, total: int, next: nullable text }
    pages $.data by cursor = $.next
    sorted $.data by @.id
    unique $.data by @.id
    count $.data = $.total
    link $.data[*] to order(id: @.id)
  }
  route order GET /orders/{id} {
    body Order
    link $ to orders { @.id in orders.data[*].id }
  }
  route newest GET /newest {
    body Order
    link $ to orders { @.id in orders.data[*].id }
  }
  `

const page_b = "/orders?cursor=b%26c"
const page_c = "/orders?cursor=d"

fn shop_pages(totals: [Int] = [5, 5, 5]) -> Map<Text, Text> {
  var pages = Map<Text, Text>()
  pages["/orders"] = order_page([1, 2], "b&c", totals[0])
  pages[page_b] = order_page([3, 4], "d", totals[1])
  pages[page_c] = order_page([5], none, totals[2])
  pages["/newest"] = `{"id": 5}`
  for id in 0..=5 { pages["/orders/{id}"] = "\{\"id\": {id}\}" }
  pages
}

const paged = "$.data is paged by cursor"
const among = "$.id is among orders.data[*].id"

test "a sound listing keeps every promise" {
  run = check(shop, shop_pages())
  expect run.requests.size == 9 and run.requests[..3] == ["/orders", page_b, page_c]
  expect run.strict_exit_code == 0
  expect check(shop.replace("$.total", "$.total per page"), shop_pages([2, 2, 1])).strict_exit_code
    == 0
}

test "a fault in a listing breaks just its own promise" {
  (ids, total, promise) = each(
    ([2, 4], 5, "$.data is unique by @.id"),
    ([0, 4], 5, "$.data is sorted by @.id"),
    ([3, 4], 6, counts),
  )

  var pages = shop_pages([total, total, total])
  pages[page_b] = order_page(ids, "d", total)
  run = check(shop, pages)
  expect run.marked("broken") == [promise] and run.exit_code == 1
}

test "a page that's lost or not sampled leaves untested what needs the whole listing" {
  var pages = shop_pages()
  is_lost = each(true, false)
  if is_lost { _ = pages.swap_remove(page_b) }

  run = check(shop, pages, sample: if is_lost { none } else { 2 })
  expect run.requests == ["/orders", page_b, "/newest", "/orders/1", "/orders/2"]
  expect run.report.ends_with("(5 requests)\n") and run.exit_code == if is_lost { 3 } else { 0 }
  expect run.marked("untested") == [paged, counts, among]
  expect run.marked("kept")
    .any(line => line.starts_with("{among}  (GET /orders/1 and GET /orders; 2 checked)"))

  expect check(shop, shop_pages([3, 3, 3]), sample: 2).marked("broken") == [counts]
}

test "a listing that goes round in a circle, or loses its cursor, isn't counted" {
  var pages = shop_pages()
  pages[page_c] = order_page([5], "b&c")
  circle = check(shop, pages)
  expect circle.requests.count(address => address == page_b) == 1 and circle.exit_code == 1
  expect circle.marked("broken") == [paged] and circle.marked("untested") == [counts]
  expect circle.details(paged)
    == ["GET {page_c}: $.next is the text \"b&c\", which was already used in GET {page_b}"]

  pages[page_c] = `{"data": [{"id": 5}], "total": 5}`
  lost = check(shop, pages)
  expect lost.details("$.next is nullable text") == ["GET {page_c}: $.next is absent"]
  expect lost.marked("untested") == [paged, counts] and lost.exit_code == 1
}

test "a repeat or disorder across two pages names both" {
  var pages = shop_pages()
  pages[page_b] = order_page([2, 4], "d")
  expect check(shop, pages).details("$.data is unique by @.id") == [
    "GET /orders?cursor=b%26c: $.data[0].id is the number 2, and so is $.data[1].id in GET /orders",
  ]

  pages[page_b] = order_page([0, 4], "d")
  expect check(shop, pages).details("$.data is sorted by @.id") == [
    "GET /orders?cursor=b%26c: $.data[0].id is the number 0, after the number 2 at $.data[1].id "
      + "in GET /orders",
  ]
}

test "a repeat within one page names no other, even in an incomplete listing" {
  var pages = shop_pages()
  pages[page_b] = order_page([3, 3], "d")
  expect check(shop, pages, sample: each(2, 3)).details("$.data is unique by @.id")
    == ["GET /orders?cursor=b%26c: $.data[1].id is the number 3, and so is $.data[0].id"]
}

test "a list inside the paged list's items is judged within its own page" {
  contract = `
    route a GET /a {
      body list of { tags: list of int }
      pages $ by p from 1
      sorted $[*].tags by @
      unique $[*].tags by @
    }
    `
  run = check_or_404(contract, Map.of_pairs([
    ("/a?p=1", `[{"tags":[1,2]}]`),
    ("/a?p=2", `[{"tags":[2,1]}]`),
    ("/a?p=3", "[]"),
  ]))

  expect run.requests.size == 3 and run.verdict("$[*].tags is unique by @") == "kept"
  expect run.marked("broken") == ["$[*].tags is sorted by @"] and run.exit_code == 1
  expect run.details("$[*].tags is sorted by @")
    == ["GET /a?p=2: $[0].tags[1] is the number 1, after the number 2 at $[0].tags[0]"]
}

test "a listing with too few items says why, and doesn't guess at the pages that it lacks" {
  contract = `
    route a GET /a {
      body { data: optional nullable list of int, next: optional int }
      pages $.data by p = $.next
      sorted $.data by @
      unique $.data by @
    }
    `
  promise = each("$.data is sorted by @", "$.data is unique by @")
  var pages = Map<Text, Text>.of_pairs([("/a", `{"next": 1}`), ("/a?p=1", `{"data": [7]}`)])
  expect check(contract, pages).details(promise) == ["GET /a: $.data has fewer than two items"]
  expect check(contract, pages, sample: 1).details(promise)
    == ["GET /a: $.data is in an incomplete listing"]

  pages["/a?p=1"] = `{"data": null}`
  expect check(contract, pages).details(promise)
    == ["GET /a: $.data is absent", "GET /a?p=1: $.data is null"]
}

test "each page's total is compared with the whole listing" {
  expect check(shop, shop_pages([6, 6, 6])).details(counts) == ["/orders", page_b, page_c].map(
    page => "GET {page}: $.total is the number 6, but $.data has 5 items on 3 pages"
  )
  expect check(shop, shop_pages([5, 2, 5])).details(counts)
    == ["GET {page_b}: $.total is the number 2, but $.data has 5 items on 3 pages"]
}

test "one page's total bears out a count, though the others' are null or absent" {
  contract = `
    route a GET /a {
      body { d: list of int, total: optional nullable int }
      pages $.d by p from 1
      count $.d = $.total
    }
    `
  run = check_or_404(contract, Map.of_pairs([
    ("/a?p=1", `{"d":[1,2],"total":3}`),
    ("/a?p=2", `{"d":[3],"total":null}`),
    ("/a?p=3", `{"d":[]}`),
  ]))

  expect run.marked("kept").has("$.total counts $.d  (GET /a?p=1; 1 checked, 1 null, 1 absent)")
  expect run.exit_code == 0 and run.strict_exit_code == 0
}

test "a count per page is compared with its own page" {
  contract = shop.replace("$.total", "$.total per page")
  expect check(contract, shop_pages([2, 2, 1]), sample: 2)
    .marked("kept")
    .has("{counts} per page  (GET /orders; 2 checked)")
  expect check(contract, shop_pages([2, 2, 5])).details("{counts} per page")
    == ["GET {page_c}: $.total is the number 5, but $.data is a list of 1 item"]
}

test "an incomplete listing only breaks a count by having too many items" {
  total = each(4, 5)
  expect check(shop, shop_pages([total, total, total]), sample: 2).details(counts)
    == ["GET /orders: $.data is in an incomplete listing (and 1 more like it)"]
  expect check(shop, shop_pages([3, 3, 3]), sample: 2).details(counts)[0]
    == "GET /orders: $.total is the number 3, but $.data has 4 items on 2 pages"
  expect check(shop, Map()).details(counts) == ["GET /orders: $.data is in an incomplete listing"]
}

test "a list that no page has is counted as a missing one" {
  contract = `
    route a GET /a {
      body { data: optional nullable list of int, total: int, next: optional int }
      pages $.data by p = $.next
      count $.data = $.total
    }
    `
  var pages = Map<Text, Text>.of_pairs([
    ("/a", `{"total": 0, "next": 1}`),
    ("/a?p=1", `{"total": 0, "data": null}`),
  ])
  expect check(contract, pages).details(counts)
    == ["GET /a: $.data is absent", "GET /a?p=1: $.data is null"]

  pages["/a?p=1"] = `{"total": 0, "data": []}`
  expect check(contract, pages).marked("kept").last() == "{counts}  (GET /a; 2 checked)"

  pages["/a"] = `{"total": 3, "next": 1}`
  pages["/a?p=1"] = `{"total": 0}`
  expect check(contract, pages).details(counts)
    == ["GET /a: $.total is the number 3, but $.data is absent"]
  expect check(contract, pages, sample: 1).details(counts)
    == ["GET /a: $.data is in an incomplete listing"]
}

test "an `in` looks on every page, and is shown with the one that has the match" {
  run = check(shop, shop_pages())
  expect run.marked("kept").has("{among}  (GET /newest and GET {page_c}; 1 checked)")
  expect run.marked("kept").has("{among}  (GET /orders/1 and GET /orders; 5 checked)")
}

test "an `in` is only broken by a complete listing, and names the page of a value that it lacks" {
  var pages = shop_pages()
  pages[page_b] = `{"data": [], "total": 5, "next": "d"}`
  pages[page_c] = `{"data": [{"id": null}], "total": 5, "next": null}`
  expect check(shop, pages).details(among) == [
    "GET /newest: $.id is the number 5, but in GET /orders, no $.data[*].id is "
      + "($.data[0].id in GET {page_c} is null)",
  ]

  expect check(shop, pages, sample: 2).details(among)
    == ["GET /newest: $.data[*].id in GET /orders is in an incomplete listing"]
}

const lookup = `
  route a GET /a { body int  link $ to b { @ in b.data[*]  @ = b.data[*]  @ in b.tags[*]  @ = b.n } }
  route b GET /b {
    body { data: optional list of int, tags: list of int, n: int }
    pages $.data by p from 1
  }
  `

test "a link reads its status, and any place but the paged list's items, on the first page" {
  var pages = Map<Text, Text>.of_pairs([
    ("/a", "7"),
    ("/b?p=1", `{"data": [7], "tags": [1], "n": 7}`),
    ("/b?p=2", `{"data": [7, 7], "tags": [7], "n": 2}`),
  ])

  run = check(lookup, pages)
  shown = "  (GET /a and GET /b?p=1; "
  expect run.marked("kept")[3..7] == [
    "$ links to b{shown}1 checked)",
    "$ is among b.data[*]{shown}1 checked)",
    "$ agrees with b.data[*]{shown}3 checked)",
    "$ agrees with b.n{shown}1 checked)",
  ]
  expect run.details("$ is among b.tags[*]")
    == ["GET /a: $ is the number 7, but in GET /b?p=1, no $.tags[*] is"]
}

test "a listing with no items only breaks an `in` if it's known to have none" {
  var pages = Map<Text, Text>.of_pairs([("/a", "7"), ("/b?p=1", `{"tags": [], "n": 7}`)])
  expect check(lookup, pages).details("$ is among b.data[*]")
    == ["GET /a: $ is the number 7, but in GET /b?p=1, no $.data[*] is ($.data is absent)"]

  pages["/b?p=1"] = each("<", `{"data": null}`)
  expect check(lookup, pages).details(each("$ is among b.data[*]", "$ agrees with b.data[*]"))
    == ["GET /a: the body of GET /b?p=1 is in an incomplete listing"]
}

test "each address has its own listing, and a `=` names the page that differs" {
  contract = `
    route users GET /users {
      body list of { id: int }
      link $[*] to notes(id: @.id) { @.id = notes.data[*].user }
    }
    route notes GET /users/{id}/notes {
      body { data: list of { n: int, user: int }, next: optional int }
      pages $.data by after = $.next
      unique $.data by @.n
    }
    `
  pages = Map<Text, Text>.of_pairs([
    ("/users", `[{"id":1},{"id":2}]`),
    ("/users/1/notes", `{"data": [{"n": 1, "user": 1}], "next": 1}`),
    ("/users/1/notes?after=1", `{"data": [{"n": 2, "user": 1}]}`),
    ("/users/2/notes", `{"data": [{"n": 1, "user": 2}], "next": 1}`),
    ("/users/2/notes?after=1", `{"data": [{"n": 2, "user": 9}]}`),
  ])

  run = check(contract, pages)
  expect run.requests == pages.keys() and run.exit_code == 1
  expect run.marked("kept").last_items(2) == [
    "$.data is paged by after  (GET /users/1/notes?after=1; 2 checked)",
    "$.data is unique by @.n  (GET /users/1/notes?after=1; 2 checked)",
  ]
  expect run.details("$[*].id agrees with notes.data[*].user") == [
    "GET /users: $[1].id is the number 2, but in GET /users/2/notes?after=1, $.data[0].user is "
      + "the number 9",
  ]
}
