// Where a listing ends or stops, and what that makes of `pages`.
import ../harness { check, check_with }

const feed = `
  route feed GET /feed { body { data: list of int, next: nullable int } pages $.data by after = $.next }
  `

// A page of a feed that ends after `size` pages.
fn feed_page(address: Str, size: Int) -> Text {
  number = (address.cut('=').1 else "0").to_int() else panic("a cursor is a number")
  "\{\"data\": [{number}], \"next\": {if number + 1 == size { "null" } else { "{number + 1}" }}\}"
}

test "a listing's next page is left out after 10,000" {
  run = check_with(feed, none, address => feed_page(address, 10_001))
  expect run.requests.size == 10_000 and run.exit_code == 3
  expect run.report.contains(
    "\nfeed: 1 address left out, as a listing went on after 10,000 pages\n"
  )
  expect run.details("$.data is paged by after")
    == ["GET /feed?after=10000: $.data is in an incomplete listing"]
}

test "a listing of just 10,000 pages is complete" {
  run = check_with(feed, none, address => feed_page(address, 10_000))
  expect run.requests.size == 10_000 and run.exit_code == 0
}

test "a listing that ends on its first page doesn't show that it's paged" {
  run = check(feed, Map.of_pairs([("/feed", `{"data": [1], "next": null}`)]))
  expect run.requests.size == 1 and run.exit_code == 0
  expect run.details("$.data is paged by after") == ["GET /feed: $.data ends on its first page"]
}

test "pages count toward giving up, and each cause for leaving an address out has its line" {
  contract = `
    route all GET /all { body list of int  link $[*] to feed(id: @) }
    route feed GET /{id} { body { data: list of int, next: int }  pages $.data by after = $.next }
    `
  run = check_with(contract, none, address => {
    if address == "/all" { return "[1, 2, 3, 4, 5, 6, 7, 8]" }
    if address.starts_with("/1") or address == "/2" { feed_page(address, 0) } else { none }
  })

  expect run.requests[10_001..] == ["/2", "/2?after=1", "/3", "/4", "/5", "/6"]
  expect run.report.lines().last_items(4)[..2] == [
    "feed: 2 addresses left out, as five requests in a row went unanswered",
    "feed: 1 address left out, as a listing went on after 10,000 pages",
  ]
}

fn tags(form: Str) -> Text {
  "route tags GET /tags?size=2 \{ body list of text pages $ by {form} \}"
}

test "a listing that's numbered or offset ends at a page with no items" {
  (form, name, values) = each(("from 1", "page", [1, 2, 3]), ("as offset", "skip", [0, 2, 3]))
  addresses = values.map(value => "/tags?size=2&{name}={value}")
  bodies = [`["a","b"]`, `["c"]`, "[]"]
  run = check(
    tags("{name} {form}"),
    Map.of_pairs(List.filled_by(3, at => (addresses[at], bodies[at]))),
  )
  expect run.requests == addresses and run.exit_code == 0
  expect run.report.starts_with("tags: GET /tags?size=2 (3 requests)\n")
  expect run.marked("kept").last() == "$ is paged by {name}  (GET {addresses[2]}; 1 checked)"
}

test "a nonempty list that may be null ends at a null" {
  contract = `route a GET /a { body nullable nonempty list of int pages $ by page from 1 }`
  run = check(contract, Map.of_pairs([("/a?page=1", "[1]"), ("/a?page=2", "null")]))
  expect run.requests.size == 2 and run.exit_code == 0
  expect run.verdict("$ is paged by page") == "kept"
}

test "a service that ignores the page's number breaks `pages`" {
  run = check_with(tags("page from 1"), none, _ => `["a","b"]`)
  expect run.requests.size == 2 and run.exit_code == 1
  expect run.details("$ is paged by page")
    == ["GET /tags?size=2&page=2: $ is a list of 2 items, the same as in GET /tags?size=2&page=1"]
}

test "a used cursor breaks `pages`, even beside a list of the wrong type" {
  second = "\{\"data\": {each("[2]", "2")}, \"next\": 1\}"
  run = check(feed, Map.of_pairs([("/feed", feed_page("", 0)), ("/feed?after=1", second)]))
  expect run.details("$.data is paged by after")
    == ["GET /feed?after=1: $.next is the number 1, which was already used in GET /feed?after=1"]
}

test "a page that can't be trusted doesn't end its listing" {
  second = each(
    `{"data": [2]}`,
    `{"data": [2], "next": ""}`,
    `{"data": [2], "next": "1"}`,
    `{"data": null, "next": null}`,
    "null",
    "<",
  )

  run = check(feed, Map.of_pairs([("/feed", feed_page("", 0)), ("/feed?after=1", second)]))
  expect run.requests.size == 2 and run.exit_code == 1
  expect run.details("$.data is paged by after")
    == ["GET /feed?after=1: $.data is in an incomplete listing"]
}
