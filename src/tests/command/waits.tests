// A service that asks for waits, or stops answering.
import time
import server/scenarios {
  Behavior, CommandResult, FakeResponse, PeerResponse, Peers, set_peer_behavior,
}
import /src/main { FakeService, Packing, check, path_of, slow_down, with_contract }

with scenarios
with Peers = FakeService {}

const twenty = `
  route all GET /all {
    body list of { id: int }
    link $[*] to one(id: @.id)
    link $[*] to notes(id: @.id)
  }
  route one GET /one/{id} { body { id: int } }
  route notes GET /notes/{id} { }
  `

// Serves good answers for `twenty`, with the ids from 1 to `count`.
fn serve_ids(count: Int = 20) {
  items = List.filled_by(count, at => "\{\"id\": {at + 1}\}")
  Peers.serve("/all", "[{items.join(", ")}]")
  for at, item in items {
    Peers.serve("/one/{at + 1}", item)
    Peers.serve("/notes/{at + 1}", "")
  }
}

// The paths that the service saw, each once.
fn paths_seen() -> List<Text> { Set.of(Peers.requests.map(path_of)).keys() }

fn paths(route: Str, count: Int) -> List<Text> { List.filled_by(count, at => "/{route}/{at + 1}") }

// The requests that the report lists as unanswered.
fn unanswered(run: CommandResult) -> List<Text> {
  run.stdout.lines().filter_map(line => Text((try line.strip_prefix("  GET ")).cut(':').0))
}

test "a wait that's asked for holds back every request, even after a third try" {
  seconds = each(1, 60, 120)
  serve_ids()
  Peers.upset("/one/3", List.filled(3, slow_down("{seconds}")))
  with_contract(twenty, () => {
    run = check()
    requests = Peers.requests
    expect requests[3..7].map(path_of) == ["/one/3", "/one/3", "/one/3", "/one/4"]
    for at in 3..6 { expect requests[at + 1].at - requests[at].at >= 1s * seconds }
    expect run.stdout.ends_with("(41 requests)\n") and unanswered(run) == ["/one/3"]
    expect run.exit_code == 3
  })
}

test "a wait is kept even if the 429's body can't be unzipped" {
  serve_ids(1)
  headers: List<(Text, Text)> = [("retry-after", "60"), ("content-encoding", "gzip")]
  Peers.upset("/one/1", [FakeResponse { status: 429, headers, body: "Too many requests" }])
  with_contract(twenty, () => {
    run = check()
    requests = Peers.requests
    expect requests[2].at - requests[1].at >= 60s
    expect requests.map(path_of) == ["/all", "/one/1", "/one/1", "/notes/1"] and run.exit_code == 0
  })
}

test "a wait of over two minutes ends the run, and the report says what was left out" {
  serve_ids()
  Peers.upset("/one/3", [slow_down(each("121", "9".repeat(30), "Fri, 31 Dec 9999 23:59:59 GMT"))])
  with_contract(twenty, () => {
    run = check()
    expect Peers.requests.map(path_of) == ["/all", "/one/1", "/one/2", "/one/3"]
    expect Clock.now() - Peers.requests[3].at < 50ms and run.exit_code == 3
    expect run.stdout.lines()[6..] == [
      "  kept      $[*] links to one(id: @.id)  (GET /all and GET /one/1; "
        + "2 checked, 1 unanswered, 17 not sent)",
      "  untested  $[*] links to notes(id: @.id)",
      "            GET /all: the answer to GET /notes/1 is missing, as the request was not sent "
        + "(and 19 more like it)",
      "",
      `one: GET /one/{id} (3 requests)`,
      "  kept      the status is 200  (GET /one/1; 2 checked, 1 unanswered, 17 not sent)",
      "  kept      the body is JSON  (GET /one/1; 2 checked, 1 unanswered, 17 not sent)",
      "  kept      $ is object  (GET /one/1; 2 checked, 1 unanswered, 17 not sent)",
      "  kept      $.id is int  (GET /one/1; 2 checked, 1 unanswered, 17 not sent)",
      "",
      `notes: GET /notes/{id} (0 requests)`,
      "  untested  the status is 200",
      "            GET /notes/1: the answer is missing, as the request was not sent "
        + "(and 19 more like it)",
      "",
      "No whole answer came for:",
      "  GET /one/3: the service asked for fewer requests (429)",
      "",
      "one: 17 addresses left out, as the service asked for a wait of over 120 seconds",
      "notes: 20 addresses left out, as the service asked for a wait of over 120 seconds",
      "",
      "10 kept, 0 broken, 2 untested (4 requests)",
    ]
  })
}

table Wait | seconds: Int {
  no_time  | 0
  second   | 1
  minute   | 60
  longest  | 120
  too_long | 121
}

// How a service that's struggling takes one try.
type Try = good | lost | error | bare_429 | unreadable_429 | seconds(Wait) | date(Wait)

// The service's clock is decades behind ours.
const service_now = Moment.from_seconds(784_111_777)

fn Try.response(self) -> FakeResponse {
  match self {
    :good => FakeResponse { body: `{"id": 1}` }
    :lost => FakeResponse { status: 0 }
    :error => FakeResponse { status: 503, headers: [("retry-after", "121")] }
    :bare_429 => FakeResponse { status: 429 }
    :unreadable_429 => slow_down("soon")
    :seconds(wait) => slow_down("{wait.seconds}")
    :date(wait) => FakeResponse {
      status: 429,
      headers: [
        ("date", time.format_http(service_now)),
        ("retry-after", time.format_http(service_now + 1s * wait.seconds)),
      ],
    }
  }
}

test "whatever each try gets, the next goes out when the service allows, and no sooner" (
  tries: [[Try; 3]; 4],
  packing: Packing,
) {
  listed = paths("one", 2) + paths("notes", 2)
  serve_ids(2)
  for at, path in listed {
    Peers.upset(path, tries[at].map(each => packing.pack(each.response())))
  }

  with_contract(twenty, () => {
    run = check()
    requests = Peers.requests[1..]
    for at, request in requests {
      earlier_tries = requests[..at].count(each => path_of(each) == path_of(request))
      own_tries = tries[listed.find(path_of(request)) else panic("no other path is listed")]
      asked = match own_tries[earlier_tries] {
        :seconds(wait) | :date(wait) => 1s * wait.seconds
        else => 0s
      }

      if asked > 120s {
        expect at == requests.size - 1 and run.exit_code != 0
        return
      }

      if requests.get(at + 1) is some(next) { expect asked <= next.at - request.at < asked + 1s }
    }

    expect paths_seen()[1..] == listed
  })
}

test "a route that leaves five requests in a row unanswered gets no more, and the others go on" {
  serve_ids()
  with_contract(twenty, () => {
    response = each(PeerResponse.drop, :stall, :status(429))
    set_peer_behavior("shop", Behavior { path: "/one/", response })
    started = Clock.now()
    run = check("--timeout 200ms")
    expect unanswered(run) == paths("one", 5) and Clock.now() - started < 5s
    expect run.stdout.contains(
      "\none: GET /one/\{id\} (5 requests)\n  untested  the status is 200\n"
    )
    expect run.stdout.lines().last_items(3) == [
      "one: 15 addresses left out, as five requests in a row went unanswered",
      "",
      "7 kept, 0 broken, 5 untested (26 requests)",
    ]
    expect run.exit_code == 3
  })
}

// Enough lost connections for every try, since the client sends one again if it had been idle.
const never_answered = List.filled(6, FakeResponse { status: 0 })

test "the service sees nothing of the addresses that are left out" {
  serve_ids()
  for path in paths("one", 20) { Peers.upset(path, never_answered) }
  with_contract(twenty, () => {
    expect check().exit_code == 3
    expect paths_seen() == [Text("/all")] + paths("one", 5) + paths("notes", 20)
  })
}

test "any answer starts a route's count of unanswered requests again" {
  serve_ids()
  for path in paths("one", 9) { Peers.upset(path, never_answered) }
  Peers.upset("/one/5", [FakeResponse { status: 500 }])
  with_contract(twenty, () => {
    run = check()
    expect paths_seen().size == 41 and unanswered(run).size == 8 and run.exit_code == 1
    expect run.stdout.contains(
      "broken    the status is 200\n            GET /one/5: the status is 500\n"
    )
  })
}
