// Which answers count as evidence.
import server/scenarios { Behavior, FakeResponse, Peers, set_peer_behavior }
import /src/main { FakeService, Packing, books, check, with_contract }

with scenarios
with Peers = FakeService {}

test "an error's body is no evidence, even if it fits" {
  with_contract(books, () => {
    set_peer_behavior("shop", Behavior { response: :status(500), body: `[{"id": 1}]` })
    run = check()
    expect run.exit_code == 1 and run.stdout.contains("GET /books: the status is 500\n")
    expect run.stdout.ends_with("0 kept, 1 broken, 5 untested (1 request)\n")
  })
}

test "a service that doesn't answer keeps nothing, and doesn't pass" {
  with_contract(books, () => {
    set_peer_behavior("shop", Behavior { delay: 5s })
    run = check("--timeout 1s")
    expect run.exit_code == 3 and run.stderr == ""
    expect run.stdout.contains("No whole answer came for:\n  GET /books: ")
    expect run.stdout.ends_with("0 kept, 0 broken, 6 untested (1 request)\n")
  })
}

test "a body that isn't JSON breaks that promise alone, at its line and column" {
  Peers.serve("/books", "[\n <")
  with_contract(books, () => {
    run = check()
    expect run.exit_code == 1 and run.stdout.ends_with("1 kept, 1 broken, 4 untested (1 request)\n")
    expect run.stdout.lines()[2..4] == [
      "  broken    the body is JSON",
      `            GET /books: line 2, column 2 of the body isn't JSON: "<"`,
    ]
  })
}

test "a redirect breaks the status promise, and isn't followed" {
  Peers.serve("/elsewhere", "[]")
  with_contract(books, () => {
    moved = Behavior {
      path: "/books",
      response: :status(302),
      headers: [("location", "/elsewhere")],
    }

    set_peer_behavior("shop", moved)
    expect check().stdout.contains("GET /books: the status is 302\n")
    expect not Peers.requests.any(request => request.route.has("elsewhere"))
  })
}

test "a body that couldn't be read only matters if something is promised of it" {
  Peers.serve("/books", "[".repeat(10_001) + "]".repeat(10_001))
  with_contract(books, () => {
    expect check().exit_code == 3
    scenarios.write_file("shop.contract", `route books GET /books {}`)
    expect check().exit_code == 0
  })
}

test "gzip is asked for, and undone" {
  Peers.upset("/books", [Packing.zipped.pack(FakeResponse { body: `[{"id": 1}]` })])
  with_contract(books, () => {
    expect check().stdout.ends_with("5 kept, 0 broken, 1 untested (1 request)\n")
    expect Peers.requests.map(request => request.header("accept-encoding")) == ["gzip"]
  })
}
