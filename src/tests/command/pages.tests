// How a listing's later pages are requested.
import json
import server/scenarios { FakeResponse, Peers, peer_address, run_command }
import /src/main { FakeService, check, path_of, slow_down, with_contract }

with scenarios
with Peers = FakeService {}

const paged = `
  route a GET /a?size=1 {
    body { data: list of int, next: nullable text }
    pages $.data by cursor = $.next
    sorted $.data by @
  }
  `

fn serve_two_pages(cursor: Str) {
  Peers.serve("/a", "\{\"data\": [1], \"next\": {json.quote(cursor)}\}")
  Peers.serve("/a at {cursor}", `{"data": [2], "next": null}`)
}

test "a cursor that looks like more of an address arrives as itself" {
  cursor =
    each("b&size=9", "http://other.example/a?b#c", "../..", "%2e%2e", "a+b c", "\u{0}\r\n", "é")
  serve_two_pages(cursor)
  with_contract(paged, () => {
    expect run_command("shop.contract '{peer_address("shop")}?key=k' --strict").exit_code == 0
    expect Peers.requests.map(path_of) == ["/a", "/a at {cursor}"]
    expect Peers.requests[1].query
      == Map<Text, Text>.of_pairs([("key", "k"), ("size", "1"), ("cursor", cursor)])
  })
}

test "a later page is waited for and tried again like any request" {
  serve_two_pages("b")
  Peers.upset("/a at b", [slow_down("60")])
  with_contract(paged, () => {
    expect check("--strict").exit_code == 0
    expect Peers.requests[2].at - Peers.requests[1].at >= 60s
  })
}

test "a later page with the wrong status isn't taken for the end, whatever its body says" {
  serve_two_pages("b")
  Peers.upset("/a at b", [FakeResponse { status: 404, body: `{"data": [], "next": null}` }])
  with_contract(paged, () => {
    run = check()
    expect run.exit_code == 1
      and run.stdout.contains(
        "  untested  $.data is paged by cursor\n"
          + "            GET /a?size=1&cursor=b: $.data is in an incomplete listing\n"
      )
  })
}

const addressed = `
  route a GET /a {
    body { data: list of int, total: int, next: nullable text }
    pages $.data through $.next
    count $.data = $.total
  }
  `

fn serve_first_page(next: Str) {
  Peers.serve("/v1/a", "\{\"data\": [1], \"total\": 2, \"next\": {json.quote(next)}\}")
}

test "a page that's reached by address gets the token and the command's query, once" {
  with_contract(addressed, () => {
    shop = peer_address("shop")
    serve_first_page(each("?cursor=b%26c", "{shop}/v1/a?cursor=b%26c&key=k"))
    Peers.serve("/v1/a at b&c", `{"data": [2], "total": 2, "next": null}`)
    run = run_command("SERVICE_TOKEN=placeholder shop.contract '{shop}/v1?key=k' --strict")
    expect run.exit_code == 0 and run.stdout.contains("$.next  (GET /a?cursor=b%26c; 1 checked)")
    expect Peers.requests[1].query == Map<Text, Text>.of_pairs([("key", "k"), ("cursor", "b&c")])
    expect Peers.requests[1].header("authorization") == "Bearer placeholder"
  })
}

test "an address can't lead a request, or the token, to another host or path" {
  with_contract(addressed, () => {
    shop = peer_address("shop")
    serve_first_page(each("{peer_address("other")}/v1/a?cursor=b", "{shop}/a", "/v1/admin"))
    run = run_command("SERVICE_TOKEN=placeholder shop.contract {shop}/v1")
    expect run.exit_code == 3 and run.stdout.contains(" is an address that can't be followed")
    expect Peers.requests.size == 1
  })
}

test "a next page at another place is left out, and breaks nothing" {
  serve_first_page(each("/v1/a/page/2", "/v1/a/?page=2", "a?page=2", "?q=é"))
  with_contract(addressed, () => {
    run = run_command("shop.contract {peer_address("shop")}/v1 {each("", "--sample 1")}")
    expect run.exit_code == 3 and Peers.requests.size == 1
    expect run.stdout.lines().last_items(8) == [
      "  untested  $.data is paged through $.next",
      "            GET /a: $.next is an address that can't be followed",
      "  untested  $.total counts $.data",
      "            GET /a: $.data is in an incomplete listing",
      "",
      "a: 1 address left out, as a page gave one that can't be followed",
      "",
      "7 kept, 0 broken, 2 untested (1 request)",
    ]
  })
}

test "the query of an address that can't be followed isn't printed" {
  serve_first_page("https://shop.example/v1/a?key=SECRET&page=2")
  with_contract(addressed, () => {
    run = run_command("shop.contract '{peer_address("shop")}/v1?key=SECRET' --all")
    expect not (run.stdout + run.stderr).contains("SECRET")
    expect run.exit_code == 3 and Peers.requests.map(each => each.query["key"]) == ["SECRET"]
  })
}

test "a malformed address breaks `pages`, and isn't counted as left out" {
  serve_first_page(each("http://[", "?q=a b"))
  with_contract(addressed, () => {
    run = run_command("shop.contract {peer_address("shop")}/v1")
    expect run.exit_code == 1 and Peers.requests.size == 1 and not run.stdout.contains("left out")
    expect run.stdout.contains(
      "broken    $.data is paged through $.next\n            GET /a: $.next is the text "
    )
  })
}

test "an error at a next page's address leaves the listing incomplete" {
  serve_first_page("/v1/a?cursor=b")
  Peers.upset("/v1/a at b", [FakeResponse { status: 500 }])
  with_contract(addressed, () => {
    run = run_command("shop.contract {peer_address("shop")}/v1")
    expect run.exit_code == 1 and Peers.requests.size == 2
    expect run.stdout.contains("GET /a?cursor=b: the status is 500\n")
    expect run.stdout.contains("untested  $.data is paged through $.next\n")
    expect run.stdout.contains("untested  $.total counts $.data\n")
  })
}
