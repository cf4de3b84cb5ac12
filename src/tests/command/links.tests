// Links, and the identifiers that they send.
import json
import server/scenarios { Behavior, PeerRequest, Peers, set_peer, set_peer_behavior }
import /src/main { FakeService, check, path_of, with_contract }

with scenarios
with Peers = FakeService {}

const linked = `
  route books GET /books {
    body list of { id: nullable text }
    link $[*] to book(id: @.id)
  }
  route book GET /books/{id} {}
  `

test "an identifier that leads nowhere breaks its link, at the identifier's place" {
  Peers.serve("/books", `[{"id": "a"}, {"id": "gone"}]`)
  Peers.serve("/books/a", "")
  with_contract(linked, () => {
    expect check().stdout.lines()[6..8] == [
      "  broken    $[*] links to book(id: @.id)",
      "            GET /books: $[1].id leads to GET /books/gone, whose status is 404",
    ]
  })
}

test "a kept link shows both requests, and counts what it didn't follow" {
  Peers.serve("/books", `[{"id": "a/b ?"}, {"id": null}, {"id": ""}, {"id": ".."}, {"id": "c"}]`)
  Peers.serve("/books/a/b ?", "")
  with_contract(linked, () => {
    expect check("--sample 1").stdout.lines()[6]
      == "  kept      $[*] links to book(id: @.id)  (GET /books and GET /books/a%2Fb%20%3F; "
        + "1 checked, 1 null, 1 empty, 1 not safe to send, 1 not sampled)"
    expect Peers.requests.map(request => request.route)
      == [["GET", "books"], ["GET", "books", "a/b ?"]]
  })
}

test "a link whose target doesn't answer is untested" {
  Peers.serve("/books", `[{"id": "a"}]`)
  with_contract(linked, () => {
    set_peer_behavior("shop", Behavior { path: "/books/a", response: :drop })
    run = check()
    expect run.exit_code == 3
    expect run.stdout.lines()[6..8] == [
      "  untested  $[*] links to book(id: @.id)",
      "            GET /books: the answer to GET /books/a didn't arrive",
    ]
  })
}

test "however the network fails, a promise about a sound body is never broken" {
  Peers.serve("/books", `[{"id": "a"}, {"id": "b"}]`)
  Peers.serve("/books/a", "")
  Peers.serve("/books/b", "")
  with_contract(linked, () => {
    set_peer("shop", :flaky(30))
    run = simulate(only: [], () => check())
    lines = run.stdout.lines()
    for at, line in lines {
      if line.starts_with("  broken") { expect lines[at + 1].ends_with("status is 500") }
    }

    is_whole = run.stdout.ends_with("7 kept, 0 broken, 0 untested (3 requests)\n")
      and not run.stdout.contains("unanswered")
    expect (run.exit_code == 0) == is_whole
  })
}

const nested = `
  route books GET /books { body list of text  link $[*] to reviews(id: @) }
  route reviews GET /books/{id}/reviews?by={id}&page=1 {}
  `

// Lists one identifier, and returns the requests that it led to.
fn requests_for(id: Str) -> List<PeerRequest> {
  Peers.serve("/books", "[{json.quote(id)}]")
  with_contract(nested, () => { _ = check() })
  Peers.requests[1..]
}

test "an identifier that looks like more of an address arrives as itself" {
  id = each(
    "//other.example/",
    "http://other.example",
    "a?b#c",
    "1&page=2",
    "%2F",
    "a\r\nb: c",
    "é",
  )
  [request] = requests_for(id) else panic("there should be just one request")
  expect request.route == ["GET", "books", id, "reviews"]
  expect request.query == Map<Text, Text>.of_pairs([("by", id), ("page", "1")])
}

test "an identifier that a server could read as a way up is never sent" {
  expect requests_for(each(".", "..", "a/../b", `..\a`, "..;", "%2e%2e", "..%2Fa", "\u{0}"))
    .is_empty()
}

test "an identifier that the client won't send isn't counted as a request" {
  Peers.serve("/books", "[\{\"id\": {json.quote(each("%2e%2e", "a\u{0}"))}\}, \{\"id\": \"a\"\}]")
  Peers.serve("/books/a", "")
  with_contract(linked, () => {
    run = check("--sample 1")
    expect run.stdout.lines()[6].ends_with("GET /books/a; 1 checked, 1 not safe to send)")
    expect run.exit_code == 0
  })
}

const two_spellings = `
  route l GET /l { body list of { a: text, b: text } link $[*] to x(a: @.a, b: @.b) }
  route x GET /x/{a}-{b} { body {} link $ to y(a: {a}) }
  route y GET /y/{a} {}
  `

fn serve_two_spellings() {
  Peers.serve("/l", `[{"a":"p-q","b":"r"},{"a":"p","b":"q-r"}]`)
  Peers.serve("/x/p-q-r", `{}`)
  Peers.serve("/y/p-q", `{}`)
}

test "two sets of identifiers that spell one address are both passed on" {
  serve_two_spellings()
  with_contract(two_spellings, () => {
    run = check()
    expect Peers.requests.map(path_of) == ["/l", "/x/p-q-r", "/y/p-q", "/y/p"]
    expect run.exit_code == 1
      and run.stdout.lines().last_items(9) == [
        "  kept      $ is object  (GET /x/p-q-r; 1 checked)",
        `  broken    $ links to y(a: {a})`,
        "            GET /x/p-q-r: $ leads to GET /y/p, whose status is 404",
        "",
        `y: GET /y/{a} (2 requests)`,
        "  broken    the status is 200",
        "            GET /y/p: the status is 404",
        "",
        "10 kept, 2 broken, 0 untested (4 requests)",
      ]
  })
}

test "an item that two sets of identifiers take to one address is judged once" {
  serve_two_spellings()
  Peers.serve("/y/p", `{}`)
  contract = two_spellings.replace(
    `link $ to y(a: {a})`,
    `link $ to y(a: {a})  link $ to x(a: {a}, b: {b})  link $ to l`,
  )
  with_contract(contract, () => {
    run = check()
    expect run.exit_code == 0
      and run.stdout.lines()[13..16] == [
        `  kept      $ links to y(a: {a})  (GET /x/p-q-r and GET /y/p-q; 2 checked)`,
        `  kept      $ links to x(a: {a}, b: {b})  (GET /x/p-q-r and GET /x/p-q-r; 1 checked)`,
        "  kept      $ links to l  (GET /x/p-q-r and GET /l; 1 checked)",
      ]
  })
}

test "a second set of identifiers is passed on even once the sample is full" {
  Peers.serve("/l", `[{"a":"p-q","b":"r"},{"a":"s","b":"t"},{"a":"u","b":"v"},{"a":"p","b":"q-r"}]`)
  Peers.serve("/x/p-q-r", `{}`)
  with_contract(two_spellings, () => {
    _ = check("--sample 2")
    expect Peers.requests.map(path_of) == ["/l", "/x/p-q-r", "/x/s-t", "/y/p-q", "/y/p"]
  })
}
