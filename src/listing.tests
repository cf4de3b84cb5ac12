// Tries the whole check, apart from HTTP, on services whose listings come in pages.
import ./assessment
import ./crawl
import ./parser/parser
import ./reply { Reply }
import ./report

data Run { requests: List<Text>, report: Text, exit_code: u8 }

// `answer` gives the body at an address, or none to lose the connection.
fn check_with(contract_text: Str, sample: Int?, answer: fn(Str) -> Text?) -> Run {
  parsed = parser.parse(contract_text)
  var requests = List<Text>()
  result = assessment.assess(parsed, crawl.run(parsed, sample, (path, _) => {
    requests.push(Str(path))
    body = answer(Str(path)) else return Reply { status: none, body: :missing("lost") }
    Reply { status: 200, body: reply.parse_body(body) }
  }))

  Run {
    requests,
    report: report.text(result, shows_all: true),
    exit_code: result.exit_code(is_strict: false),
  }
}

const feed = `
  route feed GET /feed { body { data: list of int, next: nullable int } pages $.data by after = $.next }
  `

// A page of a feed that ends after `size` pages.
fn feed_page(address: Str, size: Int) -> Text {
  number = (address.cut('=').1 else "0").to_int() else panic("a cursor is a number")
  "\{\"data\": [{number}], \"next\": {if number + 1 == size { "null" } else { "{number + 1}" }}\}"
}

test "a listing's next page is left out after 10,000" {
  run = check_with(feed, none, address => feed_page(address, 10_001))
  expect run.requests.size == 10_000 and run.exit_code == 3
  expect run.report.contains(
    "\nfeed: 1 address left out, as a listing went on after 10,000 pages\n"
  )
}

test "a listing of just 10,000 pages is complete" {
  run = check_with(feed, none, address => feed_page(address, 10_000))
  expect run.requests.size == 10_000 and run.exit_code == 0
}

test "pages count toward giving up, and each cause for leaving an address out has its line" {
  contract = `
    route all GET /all { body list of int  link $[*] to feed(id: @) }
    route feed GET /{id} { body { data: list of int, next: int }  pages $.data by after = $.next }
    `
  run = check_with(contract, none, address => {
    if address == "/all" { return "[1, 2, 3, 4, 5, 6, 7, 8]" }
    if address.starts_with("/1") or address == "/2" { feed_page(address, 0) } else { none }
  })

  expect run.requests[10_001..] == ["/2", "/2?after=1", "/3", "/4", "/5", "/6"]
  expect run.report.lines().last_items(4)[..2] == [
    "feed: 2 addresses left out, as five requests in a row went unanswered",
    "feed: 1 address left out, as a listing went on after 10,000 pages",
  ]
}
