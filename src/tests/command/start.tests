// The command's URL, and the checks that can't start.
import server/scenarios { CommandResult, Peers, peer_address, run_command }
import /src/main { FakeService, books, check, with_contract }

with scenarios
with Peers = FakeService {}

test "a check that can't start exits with 2, and calls nothing" {
  with_contract(`route a GET /a { body strng }`, () => {
    message = "shop.contract:1:23: strng isn't a type, or a shape that's defined above"
    expect check() == CommandResult { exit_code: 2, stderr: "contract-check: {message}\n" }
    expect run_command("missing {peer_address("shop")}").exit_code == 2
    scenarios.write_file("shop.contract", books)
    expect run_command("shop.contract ftp://shop").exit_code == 2
    expect check("--timeout 0s").exit_code == 2
    expect run_command("SERVICE_TOKEN=placeholder shop.contract http://shop.example").stderr
      == "contract-check: SERVICE_TOKEN has to be the token alone, and URL https or on this machine\n"
    expect Peers.requests.is_empty()
  })
}

test "routes are below the URL's own path, and its query is sent but not printed" {
  Peers.serve("/v2/books", "[]")
  with_contract(books, () => {
    run = run_command("shop.contract '{peer_address("shop")}/v2?key=placeholder'")
    expect run.exit_code == 0 and not run.stdout.contains("placeholder")
    expect Peers.requests[0].query.get("key") == "placeholder"
  })
}

fn expect_refusal(contract: Str, message: Str) {
  with_contract(contract, () => {
    stderr = "contract-check: shop.contract:{message}\n"
    expect check() == CommandResult { exit_code: 2, stderr }
    expect Peers.requests.is_empty()
  })
}

test "a page's parameter that's already in the query is refused, and nothing is sent" {
  expect_refusal(
    `route tags GET /tags?size=2 { body list of text pages $ by size from 1 }`,
    "1:60: this parameter is already in the path's query",
  )
}

test "a listing that could never end is refused, and nothing is sent" {
  expect_refusal(
    `route a GET /a { body nonempty list of int pages $ by page from 1 }`,
    "1:50: this list is nonempty, so no page could end it",
  )
}

fn linking(link: Str) -> Text {
  """
    route a GET /a \{
      body \{ d: list of int, n: optional int \}
      pages $.d by cursor = $.n
      link {link}
    \}
    route b GET /b \{ body \{ d: list of int, all: list of list of int \} \}
    """
}

test "a paged list on the left of an agreement is refused, and nothing is sent" {
  (agreement, relation) = each(("@.d = b.d", "="), ("@ = b", "="), ("@.d in b.all[*]", "in"))
  expect_refusal(
    linking("$ to b \{ {agreement} \}"),
    "4:17: $.d comes in pages, so `{relation}` can't compare it as a whole",
  )
}

test "a paged list's items can be on the left of an agreement" {
  Peers.serve("/a", `{"d": [1], "n": 2}`)
  Peers.serve("/a at 2", `{"d": [2]}`)
  Peers.serve("/b", `{"d": [1, 2], "all": [[1, 2]]}`)
  with_contract(linking(`$.d[*] to b { @ in b.d[*] }`), () => {
    expect check("--strict").exit_code == 0
  })
}

test "an address that isn't a text is refused, and nothing is sent" {
  expect_refusal(
    `route a GET /a { body { data: list of int, next: nullable int } pages $.data through $.next }`,
    "1:86: an address has to be of type `text`",
  )
}
