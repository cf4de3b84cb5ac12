// SERVICE_TOKEN: when it's sent, and when it's refused.
import server/scenarios { CommandResult, Peers, peer_address, run_command }
import /src/main { FakeService, books, check, with_contract }

with scenarios
with Peers = FakeService {}

test "the token is sent, and never printed" {
  with_contract(books, () => {
    run = run_command("SERVICE_TOKEN=placeholder-token shop.contract {peer_address("shop")}")
    expect Peers.requests[0].header("authorization") == "Bearer placeholder-token"
    expect not (run.stdout + run.stderr).contains("placeholder-token")
  })
}

test "an empty token is refused, and nothing is sent" {
  Peers.serve("/books", "[]")
  with_contract(books, () => {
    url = each(peer_address("shop"), "https://shop.example", "http://shop.example")
    stderr = "contract-check: SERVICE_TOKEN is set, but empty\n"
    expect run_command("SERVICE_TOKEN= shop.contract {url}")
      == CommandResult { exit_code: 2, stderr }
    expect Peers.requests.is_empty()
  })
}

test "whatever the token is set to, it's either sent or refused" {
  token = each("", " ", "a") + each("", "\t", "é", "Bearer ") + each("", " ", "b")
  with_contract(books, () => {
    run = run_command("SERVICE_TOKEN='{token}' shop.contract {peer_address("shop")}")
    if run.exit_code == 2 {
      expect run.stderr.contains("SERVICE_TOKEN") and Peers.requests.is_empty()
    } else {
      expect Peers.requests[0].header("authorization") == "Bearer {token}"
    }
  })
}

test "with no token, none is sent, and URL may be any http address" {
  Peers.serve("/books", "[]")
  with_contract(books, () => {
    expect check() is CommandResult { exit_code: 0, stderr: "", .. }
    expect Peers.requests[0].header("authorization") is none
    expect run_command("shop.contract http://shop.example")
      is CommandResult { exit_code: 3, stderr: "", .. }
  })
}
