// These tests run the real main against a fake service, on a simulated network and clock.
import gzip
import json
import time
import server/scenarios {
  Behavior, CommandResult, FakeResponse, PeerRequest, PeerResponse, Peers, peer_address,
  run_command, set_peer, set_peer_behavior,
}

with scenarios

// Answers each path in `pages` with its body, and any other with 404. A path's first tries get its
// `upsets` instead. A page of a listing is told apart by its `cursor`, as in "/a at b".
shared type FakeService {
  pages: Map<Text, Text> = Map(),
  upsets: Map<Text, List<FakeResponse>> = Map(),
  requests: List<PeerRequest> = [],
}

fn path_of(request: PeerRequest) -> Text {
  path = "/" + request.route[1..].join("/")
  if request.query.get("cursor") is some(cursor) { "{path} at {cursor}" } else { path }
}

FakeService is Peers {
  fn respond(edit self, request: PeerRequest) -> FakeResponse {
    expect request.route[0] == "GET"  // Checking only reads.

    @requests.push(request)
    if edit @upsets.get(path_of(request)) is some(left) and not left.is_empty() {
      return left.remove(0)
    }

    body = @pages.get(path_of(request)) else return FakeResponse { status: 404 }
    FakeResponse { body }
  }
}

fn FakeService.serve(edit self, path: Str, body: Str) { @pages[path] = body }

fn FakeService.upset(edit self, path: Str, responses: [FakeResponse]) { @upsets[path] = responses }

with Peers = FakeService {}

fn with_contract(contract: Str, scene: fn()) {
  _ = peer_address("shop")
  scenarios.run(main, autostart: false, files: [("shop.contract", contract)], scene)
}

fn check(options: Str = "") -> CommandResult {
  run_command("shop.contract {peer_address("shop")} {options}")
}

const books = `route books GET /books { body list of { id: int, note: optional nullable text } }`

test "each promise is marked, with the request that shows it" {
  Peers.serve("/books", `[{"id": 1}, {"id": "2", "note": null}, {"id": null}, {"id": 4}]`)
  stdout = `
    books: GET /books (1 request)
      kept      the status is 200  (GET /books; 1 checked)
      kept      the body is JSON  (GET /books; 1 checked)
      kept      $ is list  (GET /books; 1 checked)
      kept      $[*] is object  (GET /books; 4 checked)
      broken    $[*].id is int
                GET /books: $[1].id is the text "2"
                GET /books: $[2].id is null
      untested  $[*].note is optional nullable text
                GET /books: $[0].note is absent (and 2 more like it)
                GET /books: $[1].note is null

    4 kept, 1 broken, 1 untested (1 request)

    `
  with_contract(books, () => { expect check() == CommandResult { exit_code: 1, stdout } })
}

test "an empty listing leaves its items untested, which only --strict fails" {
  Peers.serve("/books", "[]")
  with_contract(books, () => {
    expect check().stdout.contains("untested  $[*].id is int\n            GET /books: $ is empty\n")
    expect check().exit_code == 0 and check("--strict").exit_code == 3
  })
}

test "an error's body is no evidence, even if it fits" {
  with_contract(books, () => {
    set_peer_behavior("shop", Behavior { response: :status(500), body: `[{"id": 1}]` })
    run = check()
    expect run.exit_code == 1 and run.stdout.contains("GET /books: the status is 500\n")
    expect run.stdout.ends_with("0 kept, 1 broken, 5 untested (1 request)\n")
  })
}

test "a service that doesn't answer keeps nothing, and doesn't pass" {
  with_contract(books, () => {
    set_peer_behavior("shop", Behavior { delay: 5s })
    run = check("--timeout 1s")
    expect run.exit_code == 3 and run.stderr == ""
    expect run.stdout.contains("No whole answer came for:\n  GET /books: ")
    expect run.stdout.ends_with("0 kept, 0 broken, 6 untested (1 request)\n")
  })
}

test "many violations are cut short unless all are asked for" {
  Peers.serve("/books", "[1, 2, 3, 4, 5, 6, 7]")
  with_contract(books, () => {
    expect check().stdout
      .contains("$[4] is the number 5\n            and 2 more, which --all lists\n")
    expect check("--all").stdout.contains("$[6] is the number 7\n")
  })
}

test "the service's text can't drive the terminal or forge a line" {
  Peers.serve("/books", `["\u001b[2J\n  kept \u009b\u202e"]`)
  with_contract(books, () => {
    expect check().stdout.contains(`$[0] is the text "\u001b[2J\n  kept \u009b\u202e"`)
  })
}

test "a name that isn't safe to print is still given exactly" {
  name = each(`\u007f`, `\u202d`, `\u202e`, `\udbff\ude80`)
  Peers.serve("/books", `{"` + name + `": 1, "` + name + `": 2}`)
  with_contract(books, () => {
    expect check().stdout.contains("GET /books: $[\"{name}\"] is in its object twice\n")
  })
}

test "the token is sent, and never printed" {
  with_contract(books, () => {
    run = run_command("SERVICE_TOKEN=placeholder-token shop.contract {peer_address("shop")}")
    expect Peers.requests[0].header("authorization") == "Bearer placeholder-token"
    expect not (run.stdout + run.stderr).contains("placeholder-token")
  })
}

test "an empty token is refused, and nothing is sent" {
  Peers.serve("/books", "[]")
  with_contract(books, () => {
    url = each(peer_address("shop"), "https://shop.example", "http://shop.example")
    stderr = "contract-check: SERVICE_TOKEN is set, but empty\n"
    expect run_command("SERVICE_TOKEN= shop.contract {url}")
      == CommandResult { exit_code: 2, stderr }
    expect Peers.requests.is_empty()
  })
}

test "whatever the token is set to, it's either sent or refused" {
  token = each("", " ", "a") + each("", "\t", "é", "Bearer ") + each("", " ", "b")
  with_contract(books, () => {
    run = run_command("SERVICE_TOKEN='{token}' shop.contract {peer_address("shop")}")
    if run.exit_code == 2 {
      expect run.stderr.contains("SERVICE_TOKEN") and Peers.requests.is_empty()
    } else {
      expect Peers.requests[0].header("authorization") == "Bearer {token}"
    }
  })
}

test "with no token, none is sent, and URL may be any http address" {
  Peers.serve("/books", "[]")
  with_contract(books, () => {
    expect check() is CommandResult { exit_code: 0, stderr: "", .. }
    expect Peers.requests[0].header("authorization") is none
    expect run_command("shop.contract http://shop.example")
      is CommandResult { exit_code: 3, stderr: "", .. }
  })
}

test "gzip is asked for, and undone" {
  Peers.upset("/books", [Packing.zipped.pack(FakeResponse { body: `[{"id": 1}]` })])
  with_contract(books, () => {
    expect check().stdout.ends_with("5 kept, 0 broken, 1 untested (1 request)\n")
    expect Peers.requests.map(request => request.header("accept-encoding")) == ["gzip"]
  })
}

test "a check that can't start exits with 2, and calls nothing" {
  with_contract(`route a GET /a { body strng }`, () => {
    message = "shop.contract:1:23: strng isn't a type, or a shape that's defined above"
    expect check() == CommandResult { exit_code: 2, stderr: "contract-check: {message}\n" }
    expect run_command("missing {peer_address("shop")}").exit_code == 2
    scenarios.write_file("shop.contract", books)
    expect run_command("shop.contract ftp://shop").exit_code == 2
    expect check("--timeout 0s").exit_code == 2
    expect run_command("SERVICE_TOKEN=placeholder shop.contract http://shop.example").stderr
      == "contract-check: SERVICE_TOKEN has to be the token alone, and URL https or on this machine\n"
    expect Peers.requests.is_empty()
  })
}

test "a list's order, duplicates and total are reported" {
  contract = `
    route books GET /books {
      body { items: list of { id: int }, total: int }
      sorted $.items by @.id descending
      unique $.items by @.id
      count $.items = $.total
    }
    `
  Peers.serve("/books", `{"items": [{"id": 2}, {"id": 1}, {"id": 1}], "total": 3}`)
  with_contract(contract, () => {
    expect check().stdout.lines()[8..12] == [
      "  kept      $.items is sorted by @.id descending  (GET /books; 1 checked, 1 tied)",
      "  broken    $.items is unique by @.id",
      "            GET /books: $.items[2].id is the number 1, and so is $.items[1].id",
      "  kept      $.total counts $.items  (GET /books; 1 checked)",
    ]
  })
}

test "routes are reported in their calling order, and one that wasn't called says why" {
  contract = `
    route orphan GET /orphans/{id} {}
    route review GET /reviews/{id} {}
    route book GET /books/{id} { body list of int  link $[*] to review(id: @) }
    route books GET /books { body list of int  link $[*] to book(id: @) }
    `
  Peers.serve("/books", "[1, 2]")
  Peers.serve("/books/1", "[]")
  Peers.serve("/books/2", "[]")
  with_contract(contract, () => {
    run = check()
    expect run.stdout.lines().filter(line => line.contains(": GET ")) == [
      "books: GET /books (1 request)",
      `book: GET /books/{id} (2 requests)`,
      `review: GET /reviews/{id} (not called, as no identifier was found for it)`,
      `orphan: GET /orphans/{id} (not called, as no chain of links leads to it)`,
    ]
    expect run.stdout.contains("leads to it)\n  untested  the status is 200\n")
  })
}

const linked = `
  route books GET /books {
    body list of { id: nullable text }
    link $[*] to book(id: @.id)
  }
  route book GET /books/{id} {}
  `

test "an identifier that leads nowhere breaks its link, at the identifier's place" {
  Peers.serve("/books", `[{"id": "a"}, {"id": "gone"}]`)
  Peers.serve("/books/a", "")
  with_contract(linked, () => {
    expect check().stdout.lines()[6..8] == [
      "  broken    $[*] links to book(id: @.id)",
      "            GET /books: $[1].id leads to GET /books/gone, whose status is 404",
    ]
  })
}

test "a kept link shows both requests, and counts what it didn't follow" {
  Peers.serve("/books", `[{"id": "a/b ?"}, {"id": null}, {"id": ""}, {"id": ".."}, {"id": "c"}]`)
  Peers.serve("/books/a/b ?", "")
  with_contract(linked, () => {
    expect check("--sample 1").stdout.lines()[6]
      == "  kept      $[*] links to book(id: @.id)  (GET /books and GET /books/a%2Fb%20%3F; "
        + "1 checked, 1 null, 1 empty, 1 not safe to send, 1 not sampled)"
    expect Peers.requests.map(request => request.route)
      == [["GET", "books"], ["GET", "books", "a/b ?"]]
  })
}

test "a link whose target doesn't answer is untested" {
  Peers.serve("/books", `[{"id": "a"}]`)
  with_contract(linked, () => {
    set_peer_behavior("shop", Behavior { path: "/books/a", response: :drop })
    run = check()
    expect run.exit_code == 3
    expect run.stdout.lines()[6..8] == [
      "  untested  $[*] links to book(id: @.id)",
      "            GET /books: the answer to GET /books/a didn't arrive",
    ]
  })
}

test "answers are checked against each other, each against its own" {
  contract = `
    route books GET /books {
      body list of { id: int, shelf: text }
      link $[*] to book(id: @.id) { @.shelf = book.shelf }
      link $[*] to shelf(name: @.shelf) { @.id in shelf[*] }
    }
    route book GET /books/{id} { body { shelf: nullable text } }
    route shelf GET /shelves/{name} { body list of int }
    `
  Peers.serve("/books", `[{"id": 1, "shelf": "a"}, {"id": 2, "shelf": "b"}]`)
  Peers.serve("/books/1", `{"shelf": "a"}`)
  Peers.serve("/books/2", `{"shelf": null}`)
  Peers.serve("/shelves/a", "[1, 2]")
  Peers.serve("/shelves/b", "[]")
  with_contract(contract, () => {
    expect check().stdout.lines()[7..13] == [
      "  kept      $[*] links to book(id: @.id)  (GET /books and GET /books/1; 2 checked)",
      "  broken    $[*].shelf agrees with book.shelf",
      `            GET /books: $[1].shelf is the text "b", but in GET /books/2, $.shelf is null`,
      "  kept      $[*] links to shelf(name: @.shelf)  (GET /books and GET /shelves/a; 2 checked)",
      "  broken    $[*].id is among shelf[*]",
      "            GET /books: $[1].id is the number 2, but in GET /shelves/b, no $[*] is ($ is an empty list)",
    ]
  })
}

test "a redirect breaks the status promise, and isn't followed" {
  Peers.serve("/elsewhere", "[]")
  with_contract(books, () => {
    moved = Behavior {
      path: "/books",
      response: :status(302),
      headers: [("location", "/elsewhere")],
    }

    set_peer_behavior("shop", moved)
    expect check().stdout.contains("GET /books: the status is 302\n")
    expect not Peers.requests.any(request => request.route.has("elsewhere"))
  })
}

test "a body that couldn't be read only matters if something is promised of it" {
  Peers.serve("/books", "[".repeat(10_001) + "]".repeat(10_001))
  with_contract(books, () => {
    expect check().exit_code == 3
    scenarios.write_file("shop.contract", `route books GET /books {}`)
    expect check().exit_code == 0
  })
}

test "however the network fails, a promise about a sound body is never broken" {
  Peers.serve("/books", `[{"id": "a"}, {"id": "b"}]`)
  Peers.serve("/books/a", "")
  Peers.serve("/books/b", "")
  with_contract(linked, () => {
    set_peer("shop", :flaky(30))
    run = simulate(only: [], () => check())
    lines = run.stdout.lines()
    for at, line in lines {
      if line.starts_with("  broken") { expect lines[at + 1].ends_with("status is 500") }
    }

    is_whole = run.stdout.ends_with("7 kept, 0 broken, 0 untested (3 requests)\n")
      and not run.stdout.contains("unanswered")
    expect (run.exit_code == 0) == is_whole
  })
}

test "routes are below the URL's own path, and its query is sent but not printed" {
  Peers.serve("/v2/books", "[]")
  with_contract(books, () => {
    run = run_command("shop.contract '{peer_address("shop")}/v2?key=placeholder'")
    expect run.exit_code == 0 and not run.stdout.contains("placeholder")
    expect Peers.requests[0].query.get("key") == "placeholder"
  })
}

const nested = `
  route books GET /books { body list of text  link $[*] to reviews(id: @) }
  route reviews GET /books/{id}/reviews?by={id}&page=1 {}
  `

// Lists one identifier, and returns the requests that it led to.
fn requests_for(id: Str) -> List<PeerRequest> {
  Peers.serve("/books", "[{json.quote(id)}]")
  with_contract(nested, () => { _ = check() })
  Peers.requests[1..]
}

test "an identifier that looks like more of an address arrives as itself" {
  id = each(
    "//other.example/",
    "http://other.example",
    "a?b#c",
    "1&page=2",
    "%2F",
    "a\r\nb: c",
    "é",
  )
  [request] = requests_for(id) else panic("there should be just one request")
  expect request.route == ["GET", "books", id, "reviews"]
  expect request.query == Map<Text, Text>.of_pairs([("by", id), ("page", "1")])
}

test "an identifier that a server could read as a way up is never sent" {
  expect requests_for(each(".", "..", "a/../b", `..\a`, "..;", "%2e%2e", "..%2Fa", "\u{0}"))
    .is_empty()
}

test "a body that isn't JSON breaks that promise alone, at its line and column" {
  Peers.serve("/books", "[\n <")
  with_contract(books, () => {
    run = check()
    expect run.exit_code == 1 and run.stdout.ends_with("1 kept, 1 broken, 4 untested (1 request)\n")
    expect run.stdout.lines()[2..4] == [
      "  broken    the body is JSON",
      `            GET /books: line 2, column 2 of the body isn't JSON: "<"`,
    ]
  })
}

test "an agreement with an answer that can't be used is untested" {
  contract = `
    route books GET /books { body list of int  link $[*] to book(id: @) { @ = book[*]  @ in book[*] } }
    route book GET /books/{id} { body list of int }
    `
  Peers.serve("/books", "[1, 2]")
  Peers.serve("/books/1", "[1")
  gaps: List<Str> = [
    "            GET /books: the body of GET /books/1 isn't JSON",
    "            GET /books: the body of GET /books/2 came with the wrong status",
  ]
  with_contract(contract, () => {
    lines = check().stdout.lines()
    expect lines[7] == "  untested  $[*] agrees with book[*]" and lines[8..10] == gaps
    expect lines[10] == "  untested  $[*] is among book[*]" and lines[11..13] == gaps
  })
}

test "half of a surrogate pair isn't taken for another character" {
  contract = `
    route books GET /books { body list of text  link $[*] to book(id: @) { @ = book } }
    route book GET /books/{id} { body text }
    `
  Peers.serve("/books", `["a\ud83d"]`)
  Peers.serve("/books/a\u{fffd}", `"a\ud83e"`)
  with_contract(contract, () => {
    run = check()
    expect Peers.requests.size == 1 and run.exit_code == 1
    expect run.stdout.lines()[2..4] == [
      "  broken    the body is JSON",
      `            GET /books: line 1, column 4 of the body is \ud83d, half of a surrogate pair`,
    ]
  })
}

test "an identifier that the client won't send isn't counted as a request" {
  Peers.serve("/books", "[\{\"id\": {json.quote(each("%2e%2e", "a\u{0}"))}\}, \{\"id\": \"a\"\}]")
  Peers.serve("/books/a", "")
  with_contract(linked, () => {
    run = check("--sample 1")
    expect run.stdout.lines()[6].ends_with("GET /books/a; 1 checked, 1 not safe to send)")
    expect run.exit_code == 0
  })
}

const twenty = `
  route all GET /all {
    body list of { id: int }
    link $[*] to one(id: @.id)
    link $[*] to notes(id: @.id)
  }
  route one GET /one/{id} { body { id: int } }
  route notes GET /notes/{id} { }
  `

// Serves good answers for `twenty`, with the ids from 1 to `count`.
fn serve_ids(count: Int = 20) {
  items = List.filled_by(count, at => "\{\"id\": {at + 1}\}")
  Peers.serve("/all", "[{items.join(", ")}]")
  for at, item in items {
    Peers.serve("/one/{at + 1}", item)
    Peers.serve("/notes/{at + 1}", "")
  }
}

fn slow_down(retry_after: Str) -> FakeResponse {
  FakeResponse { status: 429, headers: [("retry-after", retry_after)] }
}

// The requests that the report lists as unanswered.
fn unanswered(run: CommandResult) -> List<Text> {
  run.stdout.lines().filter_map(line => Text((try line.strip_prefix("  GET ")).cut(':').0))
}

test "a wait that's asked for holds back every request, even after a third try" {
  seconds = each(1, 60, 120)
  serve_ids()
  Peers.upset("/one/3", List.filled(3, slow_down("{seconds}")))
  with_contract(twenty, () => {
    run = check()
    requests = Peers.requests
    expect requests[3..7].map(path_of) == ["/one/3", "/one/3", "/one/3", "/one/4"]
    for at in 3..6 { expect requests[at + 1].at - requests[at].at >= 1s * seconds }
    expect run.stdout.ends_with("(41 requests)\n") and unanswered(run) == ["/one/3"]
    expect run.exit_code == 3
  })
}

test "a wait is kept even if the 429's body can't be unzipped" {
  serve_ids(1)
  headers: List<(Text, Text)> = [("retry-after", "60"), ("content-encoding", "gzip")]
  Peers.upset("/one/1", [FakeResponse { status: 429, headers, body: "Too many requests" }])
  with_contract(twenty, () => {
    run = check()
    requests = Peers.requests
    expect requests[2].at - requests[1].at >= 60s
    expect requests.map(path_of) == ["/all", "/one/1", "/one/1", "/notes/1"] and run.exit_code == 0
  })
}

test "a wait of over two minutes ends the run, and the report says what was left out" {
  serve_ids()
  Peers.upset("/one/3", [slow_down(each("121", "9".repeat(30), "Fri, 31 Dec 9999 23:59:59 GMT"))])
  with_contract(twenty, () => {
    run = check()
    expect Peers.requests.map(path_of) == ["/all", "/one/1", "/one/2", "/one/3"]
    expect Clock.now() - Peers.requests[3].at < 50ms and run.exit_code == 3
    expect run.stdout.lines()[6..] == [
      "  kept      $[*] links to one(id: @.id)  (GET /all and GET /one/1; "
        + "2 checked, 1 unanswered, 17 not sent)",
      "  untested  $[*] links to notes(id: @.id)",
      "            GET /all: the answer to GET /notes/1 is missing, as the request was not sent "
        + "(and 19 more like it)",
      "",
      `one: GET /one/{id} (3 requests)`,
      "  kept      the status is 200  (GET /one/1; 2 checked, 1 unanswered, 17 not sent)",
      "  kept      the body is JSON  (GET /one/1; 2 checked, 1 unanswered, 17 not sent)",
      "  kept      $ is object  (GET /one/1; 2 checked, 1 unanswered, 17 not sent)",
      "  kept      $.id is int  (GET /one/1; 2 checked, 1 unanswered, 17 not sent)",
      "",
      `notes: GET /notes/{id} (0 requests)`,
      "  untested  the status is 200",
      "            GET /notes/1: the answer is missing, as the request was not sent "
        + "(and 19 more like it)",
      "",
      "No whole answer came for:",
      "  GET /one/3: the service asked for fewer requests (429)",
      "",
      "one: 17 addresses left out, as the service asked for a wait of over 120 seconds",
      "notes: 20 addresses left out, as the service asked for a wait of over 120 seconds",
      "",
      "10 kept, 0 broken, 2 untested (4 requests)",
    ]
  })
}

table Wait | seconds: Int {
  no_time  | 0
  second   | 1
  minute   | 60
  longest  | 120
  too_long | 121
}

// How a service that's struggling takes one try.
type Try = good | lost | error | bare_429 | unreadable_429 | seconds(Wait) | date(Wait)

// The service's clock is decades behind ours.
const service_now = Moment.from_seconds(784_111_777)

fn Try.response(self) -> FakeResponse {
  match self {
    :good => FakeResponse { body: `{"id": 1}` }
    :lost => FakeResponse { status: 0 }
    :error => FakeResponse { status: 503, headers: [("retry-after", "121")] }
    :bare_429 => FakeResponse { status: 429 }
    :unreadable_429 => slow_down("soon")
    :seconds(wait) => slow_down("{wait.seconds}")
    :date(wait) => FakeResponse {
      status: 429,
      headers: [
        ("date", time.format_http(service_now)),
        ("retry-after", time.format_http(service_now + 1s * wait.seconds)),
      ],
    }
  }
}

// What the service does to its bodies. None of it changes what the headers ask for.
type Packing = plain | zipped | zipped_and_cut | only_called_zipped

fn Packing.pack(self, take response: FakeResponse) -> FakeResponse {
  zipped = gzip.compress(response.body)
  binary_body: List<u8> = match self {
    :plain => return response
    :zipped => zipped
    :zipped_and_cut => zipped[..zipped.size / 2]
    :only_called_zipped => response.body.bytes
  }

  headers = response.headers + [("content-encoding", "gzip")]
  FakeResponse { ..response, headers, binary_body }
}

test "whatever each try gets, the next goes out when the service allows, and no sooner" (
  tries: [[Try; 3]; 4],
  packing: Packing,
) {
  listed = paths("one", 2) + paths("notes", 2)
  serve_ids(2)
  for at, path in listed {
    Peers.upset(path, tries[at].map(each => packing.pack(each.response())))
  }

  with_contract(twenty, () => {
    run = check()
    requests = Peers.requests[1..]
    for at, request in requests {
      earlier_tries = requests[..at].count(each => path_of(each) == path_of(request))
      own_tries = tries[listed.find(path_of(request)) else panic("no other path is listed")]
      asked = match own_tries[earlier_tries] {
        :seconds(wait) | :date(wait) => 1s * wait.seconds
        else => 0s
      }

      if asked > 120s {
        expect at == requests.size - 1 and run.exit_code != 0
        return
      }

      if requests.get(at + 1) is some(next) { expect asked <= next.at - request.at < asked + 1s }
    }

    expect paths_seen()[1..] == listed
  })
}

// The paths that the service saw, each once.
fn paths_seen() -> List<Text> { Set.of(Peers.requests.map(path_of)).keys() }

fn paths(route: Str, count: Int) -> List<Text> { List.filled_by(count, at => "/{route}/{at + 1}") }

test "a route that leaves five requests in a row unanswered gets no more, and the others go on" {
  serve_ids()
  with_contract(twenty, () => {
    response = each(PeerResponse.drop, :stall, :status(429))
    set_peer_behavior("shop", Behavior { path: "/one/", response })
    started = Clock.now()
    run = check("--timeout 200ms")
    expect unanswered(run) == paths("one", 5) and Clock.now() - started < 5s
    expect run.stdout.contains(
      "\none: GET /one/\{id\} (5 requests)\n  untested  the status is 200\n"
    )
    expect run.stdout.lines().last_items(3) == [
      "one: 15 addresses left out, as five requests in a row went unanswered",
      "",
      "7 kept, 0 broken, 5 untested (26 requests)",
    ]
    expect run.exit_code == 3
  })
}

// Enough lost connections for every try, since the client sends one again if it had been idle.
const never_answered = List.filled(6, FakeResponse { status: 0 })

test "the service sees nothing of the addresses that are left out" {
  serve_ids()
  for path in paths("one", 20) { Peers.upset(path, never_answered) }
  with_contract(twenty, () => {
    expect check().exit_code == 3
    expect paths_seen() == [Text("/all")] + paths("one", 5) + paths("notes", 20)
  })
}

test "any answer starts a route's count of unanswered requests again" {
  serve_ids()
  for path in paths("one", 9) { Peers.upset(path, never_answered) }
  Peers.upset("/one/5", [FakeResponse { status: 500 }])
  with_contract(twenty, () => {
    run = check()
    expect paths_seen().size == 41 and unanswered(run).size == 8 and run.exit_code == 1
    expect run.stdout.contains(
      "broken    the status is 200\n            GET /one/5: the status is 500\n"
    )
  })
}

const counted = `
  route a GET /a {
    body { items: optional nullable list of int, total: int }
    count $.items = $.total
  }
  `

test "a total with no list breaks the count" {
  (body, words) = each((`{"items": null, "total": 5}`, "null"), (`{"total": 5}`, "absent"))
  Peers.serve("/a", body)
  with_contract(counted, () => {
    run = check()
    expect run.exit_code == 1
      and run.stdout.contains(
        "broken    $.total counts $.items\n"
          + "            GET /a: $.total is the number 5, but $.items is {words}\n"
      )
  })
}

test "a total of 0 only bears out the count beside an empty list" {
  (body, verdict) = each(
    (`{"items": null, "total": 0}`, "untested  "),
    (`{"total": 0}`, "untested  "),
    (`{"items": [], "total": 0}`, "kept      "),
  )
  Peers.serve("/a", body)
  with_contract(counted, () => {
    run = check()
    expect run.exit_code == 0 and run.stdout.contains("{verdict}$.total counts $.items")
  })
}

test "--all names every value on either side of a `=` that differs from one on the other" {
  contract = `
    route a GET /a { body list of { k: text } link $[*] to b { @.k = b[*].k } }
    route b GET /b { body list of { k: text } }
    `
  Peers.serve("/a", `[{"k":"y"},{"k":"x"}]`)
  Peers.serve("/b", `[{"k":"x"},{"k":"y"},{"k":"y"}]`)
  with_contract(contract, () => {
    run = check("--all")
    expect run.exit_code == 1
      and run.stdout.lines()[7..12] == [
        "  broken    $[*].k agrees with b[*].k",
        `            GET /a: $[0].k is the text "y", but in GET /b, $[0].k is the text "x"`,
        `            GET /a: $[1].k is the text "x", but in GET /b, $[1].k is the text "y"`,
        `            GET /a: $[1].k is the text "x", but in GET /b, $[2].k is the text "y"`,
        "",
      ]
  })
}

const paged = `
  route a GET /a?size=1 {
    body { data: list of int, next: nullable text }
    pages $.data by cursor = $.next
    sorted $.data by @
  }
  `

fn serve_two_pages(cursor: Str) {
  Peers.serve("/a", "\{\"data\": [1], \"next\": {json.quote(cursor)}\}")
  Peers.serve("/a at {cursor}", `{"data": [2], "next": null}`)
}

test "a cursor that looks like more of an address arrives as itself" {
  cursor =
    each("b&size=9", "http://other.example/a?b#c", "../..", "%2e%2e", "a+b c", "\u{0}\r\n", "é")
  serve_two_pages(cursor)
  with_contract(paged, () => {
    expect run_command("shop.contract '{peer_address("shop")}?key=k' --strict").exit_code == 0
    expect Peers.requests.map(path_of) == ["/a", "/a at {cursor}"]
    expect Peers.requests[1].query
      == Map<Text, Text>.of_pairs([("key", "k"), ("size", "1"), ("cursor", cursor)])
  })
}

test "a later page is waited for and tried again like any request" {
  serve_two_pages("b")
  Peers.upset("/a at b", [slow_down("60")])
  with_contract(paged, () => {
    expect check("--strict").exit_code == 0
    expect Peers.requests[2].at - Peers.requests[1].at >= 60s
  })
}

test "a later page with the wrong status isn't taken for the end, whatever its body says" {
  serve_two_pages("b")
  Peers.upset("/a at b", [FakeResponse { status: 404, body: `{"data": [], "next": null}` }])
  with_contract(paged, () => {
    run = check()
    expect run.exit_code == 1
      and run.stdout.contains(
        "  untested  $.data is paged by cursor\n"
          + "            GET /a?size=1&cursor=b: $.data is in an incomplete listing\n"
      )
  })
}

fn expect_refusal(contract: Str, message: Str) {
  with_contract(contract, () => {
    stderr = "contract-check: shop.contract:{message}\n"
    expect check() == CommandResult { exit_code: 2, stderr }
    expect Peers.requests.is_empty()
  })
}

test "a page's parameter that's already in the query is refused, and nothing is sent" {
  expect_refusal(
    `route tags GET /tags?size=2 { body list of text pages $ by size from 1 }`,
    "1:60: this parameter is already in the path's query",
  )
}

test "a listing that could never end is refused, and nothing is sent" {
  expect_refusal(
    `route a GET /a { body nonempty list of int pages $ by page from 1 }`,
    "1:50: this list is nonempty, so no page could end it",
  )
}

fn linking(link: Str) -> Text {
  """
    route a GET /a \{
      body \{ d: list of int, n: optional int \}
      pages $.d by cursor = $.n
      link {link}
    \}
    route b GET /b \{ body \{ d: list of int, all: list of list of int \} \}
    """
}

test "a paged list on the left of an agreement is refused, and nothing is sent" {
  (agreement, relation) = each(("@.d = b.d", "="), ("@ = b", "="), ("@.d in b.all[*]", "in"))
  expect_refusal(
    linking("$ to b \{ {agreement} \}"),
    "4:17: $.d comes in pages, so `{relation}` can't compare it as a whole",
  )
}

test "a paged list's items can be on the left of an agreement" {
  Peers.serve("/a", `{"d": [1], "n": 2}`)
  Peers.serve("/a at 2", `{"d": [2]}`)
  Peers.serve("/b", `{"d": [1, 2], "all": [[1, 2]]}`)
  with_contract(linking(`$.d[*] to b { @ in b.d[*] }`), () => {
    expect check("--strict").exit_code == 0
  })
}

test "an address that isn't a text is refused, and nothing is sent" {
  expect_refusal(
    `route a GET /a { body { data: list of int, next: nullable int } pages $.data through $.next }`,
    "1:86: an address has to be of type `text`",
  )
}

const addressed = `
  route a GET /a {
    body { data: list of int, total: int, next: nullable text }
    pages $.data through $.next
    count $.data = $.total
  }
  `

fn serve_first_page(next: Str) {
  Peers.serve("/v1/a", "\{\"data\": [1], \"total\": 2, \"next\": {json.quote(next)}\}")
}

test "a page that's reached by address gets the token and the command's query, once" {
  with_contract(addressed, () => {
    shop = peer_address("shop")
    serve_first_page(each("?cursor=b%26c", "{shop}/v1/a?cursor=b%26c&key=k"))
    Peers.serve("/v1/a at b&c", `{"data": [2], "total": 2, "next": null}`)
    run = run_command("SERVICE_TOKEN=placeholder shop.contract '{shop}/v1?key=k' --strict")
    expect run.exit_code == 0 and run.stdout.contains("$.next  (GET /a?cursor=b%26c; 1 checked)")
    expect Peers.requests[1].query == Map<Text, Text>.of_pairs([("key", "k"), ("cursor", "b&c")])
    expect Peers.requests[1].header("authorization") == "Bearer placeholder"
  })
}

test "an address can't lead a request, or the token, to another host or path" {
  with_contract(addressed, () => {
    shop = peer_address("shop")
    serve_first_page(each("{peer_address("other")}/v1/a?cursor=b", "{shop}/a", "/v1/admin"))
    run = run_command("SERVICE_TOKEN=placeholder shop.contract {shop}/v1")
    expect run.exit_code == 3 and run.stdout.contains(" is an address that can't be followed")
    expect Peers.requests.size == 1
  })
}

test "a next page at another place is left out, and breaks nothing" {
  serve_first_page(each("/v1/a/page/2", "/v1/a/?page=2", "a?page=2", "?q=é"))
  with_contract(addressed, () => {
    run = run_command("shop.contract {peer_address("shop")}/v1 {each("", "--sample 1")}")
    expect run.exit_code == 3 and Peers.requests.size == 1
    expect run.stdout.lines().last_items(8) == [
      "  untested  $.data is paged through $.next",
      "            GET /a: $.next is an address that can't be followed",
      "  untested  $.total counts $.data",
      "            GET /a: $.data is in an incomplete listing",
      "",
      "a: 1 address left out, as a page gave one that can't be followed",
      "",
      "7 kept, 0 broken, 2 untested (1 request)",
    ]
  })
}

test "the query of an address that can't be followed isn't printed" {
  serve_first_page("https://shop.example/v1/a?key=SECRET&page=2")
  with_contract(addressed, () => {
    run = run_command("shop.contract '{peer_address("shop")}/v1?key=SECRET' --all")
    expect not (run.stdout + run.stderr).contains("SECRET")
    expect run.exit_code == 3 and Peers.requests.map(each => each.query["key"]) == ["SECRET"]
  })
}

test "a malformed address breaks `pages`, and isn't counted as left out" {
  serve_first_page(each("http://[", "?q=a b"))
  with_contract(addressed, () => {
    run = run_command("shop.contract {peer_address("shop")}/v1")
    expect run.exit_code == 1 and Peers.requests.size == 1 and not run.stdout.contains("left out")
    expect run.stdout.contains(
      "broken    $.data is paged through $.next\n            GET /a: $.next is the text "
    )
  })
}

test "an error at a next page's address leaves the listing incomplete" {
  serve_first_page("/v1/a?cursor=b")
  Peers.upset("/v1/a at b", [FakeResponse { status: 500 }])
  with_contract(addressed, () => {
    run = run_command("shop.contract {peer_address("shop")}/v1")
    expect run.exit_code == 1 and Peers.requests.size == 2
    expect run.stdout.contains("GET /a?cursor=b: the status is 500\n")
    expect run.stdout.contains("untested  $.data is paged through $.next\n")
    expect run.stdout.contains("untested  $.total counts $.data\n")
  })
}

const two_spellings = `
  route l GET /l { body list of { a: text, b: text } link $[*] to x(a: @.a, b: @.b) }
  route x GET /x/{a}-{b} { body {} link $ to y(a: {a}) }
  route y GET /y/{a} {}
  `

fn serve_two_spellings() {
  Peers.serve("/l", `[{"a":"p-q","b":"r"},{"a":"p","b":"q-r"}]`)
  Peers.serve("/x/p-q-r", `{}`)
  Peers.serve("/y/p-q", `{}`)
}

test "two sets of identifiers that spell one address are both passed on" {
  serve_two_spellings()
  with_contract(two_spellings, () => {
    run = check()
    expect Peers.requests.map(path_of) == ["/l", "/x/p-q-r", "/y/p-q", "/y/p"]
    expect run.exit_code == 1
      and run.stdout.lines().last_items(9) == [
        "  kept      $ is object  (GET /x/p-q-r; 1 checked)",
        `  broken    $ links to y(a: {a})`,
        "            GET /x/p-q-r: $ leads to GET /y/p, whose status is 404",
        "",
        `y: GET /y/{a} (2 requests)`,
        "  broken    the status is 200",
        "            GET /y/p: the status is 404",
        "",
        "10 kept, 2 broken, 0 untested (4 requests)",
      ]
  })
}

test "an item that two sets of identifiers take to one address is judged once" {
  serve_two_spellings()
  Peers.serve("/y/p", `{}`)
  contract = two_spellings.replace(
    `link $ to y(a: {a})`,
    `link $ to y(a: {a})  link $ to x(a: {a}, b: {b})  link $ to l`,
  )
  with_contract(contract, () => {
    run = check()
    expect run.exit_code == 0
      and run.stdout.lines()[13..16] == [
        `  kept      $ links to y(a: {a})  (GET /x/p-q-r and GET /y/p-q; 2 checked)`,
        `  kept      $ links to x(a: {a}, b: {b})  (GET /x/p-q-r and GET /x/p-q-r; 1 checked)`,
        "  kept      $ links to l  (GET /x/p-q-r and GET /l; 1 checked)",
      ]
  })
}

test "a second set of identifiers is passed on even once the sample is full" {
  Peers.serve("/l", `[{"a":"p-q","b":"r"},{"a":"s","b":"t"},{"a":"u","b":"v"},{"a":"p","b":"q-r"}]`)
  Peers.serve("/x/p-q-r", `{}`)
  with_contract(two_spellings, () => {
    _ = check("--sample 2")
    expect Peers.requests.map(path_of) == ["/l", "/x/p-q-r", "/x/s-t", "/y/p-q", "/y/p"]
  })
}
