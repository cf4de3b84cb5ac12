import gzip
import ./helpers { tree }
import ./tests/harness { Run, check_site, origin }

// Returns the reply to one call, and how many requests it took.
fn call(take replies: List<web.SendResult>, promised: Status = 200) -> (Reply, Int) {
  var http = web.FakeHttp { replies }
  var service = at("https://shop.example", 10s)
  reply = with Http = edit http { service.get("/books", promised) }
  (reply else panic("a first request is always sent"), http.sent.size)
}

test "an error is an answer, and isn't tried again" {
  expect call([web.reply(503, "[]"), web.reply(200)])
    == (Reply { status: 503, body: :json(tree("[]")) }, 1)
}

test "being asked to slow down isn't an answer" {
  expect call([web.reply(429), web.reply(200, "1")])
    == (Reply { status: 200, body: :json(tree("1")) }, 2)
  expect call(List.filled(3, web.reply(429))) is (Reply { status: none, body: :missing(_) }, 3)
}

test "a status still counts when its body breaks off" {
  expect call(List.filled(3, :truncated(500, :ended_early))).0
    is Reply { status: some(500), body: :missing(_) }
}

type Part =
  | dot
  | percent
  | escaped_dot
  | escaped_percent
  | digits
  | slash
  | escaped_slash
  | backslash
  | semicolon
  | nul
  | overlong
  | letter
  | tab
  | high_control
  | tildes

table written(part: Part) -> Str {
  :dot             => "."
  :percent         => "%"
  :escaped_dot     => "%2e"
  :escaped_percent => "%25"
  :digits          => "2E"
  :slash           => "/"
  :escaped_slash   => "%2f"
  :backslash       => `\`
  :semicolon       => ";"
  :nul             => "\u{0}"
  :overlong        => "%c0"
  :letter          => "a"
  :tab             => "\t"
  :high_control    => "\u{85}"
  :tildes          => "~~"
}

fn is_sent(path: Url) -> Bool {
  var http = web.FakeHttp { replies: [web.reply(200)] }
  var service = Service { api: web.Client { site: web.site("https://shop.example") } }
  with Http = edit http { service.get(path, 200)?.status == 200 }
}

test "a path can be filled just if the client sends the address" (parts: [Part; 4]) {
  id = parts[..each(1..=4)].map(part => written(part)).join("")
  template = each(`/{id}`, `/a/{id}/b`, `/a/.{id}`, `/a?q={id}`)
  if address.parse(template).fill(Map.of_pairs([("id", id)])) is some(path) {
    expect is_sent(path)
  } else if Url.inside("/", template.replace(`{id}`, id.percent_encode())) is some(path) {
    expect not is_sent(path)
  }
}

test "any status that a contract can promise is an answer" {
  status = Status.of(each(100..=999)) else return
  expect call(List.filled(3, web.reply(u16(status)))).0.status == u16(status)
}

test "a part of a body is never taken for all of it" {
  body: List<u8> = each([], ['1'])
  expect call([:response(web.Response { status: 404, body, truncated: true })])
    is (Reply { status: some(404), body: :missing(_) }, 1)
}

test "a try that couldn't connect doesn't hide what an earlier one got" {
  unsent = web.SendResult.not_sent(:peer_closed)
  expect call([:truncated(200, :ended_early), unsent, unsent])
    is (Reply { status: some(200), body: :missing(_) }, 3)
}

test "a status that came is kept if the later tries get nothing, or a 429" {
  later = each(web.SendResult.timed_out, :lost(:no_response), web.reply(429))
  expect call([:truncated(200, :timed_out), later, later])
    is (Reply { status: some(200), body: :missing(_) }, 3)
  expect call([:truncated(200, :timed_out), later, web.reply(500)]).0.status == 500
}

test "a try isn't repeated where that can't help" {
  expect call([web.reply(429, headers: [("x-should-retry", "false")]), web.reply(200)]).1 == 1
  expect call([:not_sent(:tls_mismatch), web.reply(200)]).1 == 1
  expect call([:too_large(200, :headers), web.reply(200)]).1 == 1
}

// The wait that a 429 with these headers asks for, when our clock says 08:49:37.
fn wait_for(headers: [(Str, Str)]) -> Duration? {
  requested_wait(web.reply(429, "", headers), Moment.from_seconds(784_111_777))
}

test "a date is measured by the service's clock, or else by ours" {
  until = ("retry-after", "Sun, 06 Nov 1994 08:50:07 GMT")
  expect wait_for([until]) == 30s and wait_for([until, ("date", "today")]) == 30s
  expect wait_for([until, ("date", "Sun, 06 Nov 1994 08:50:00 GMT")]) == 7s
  expect wait_for([until, ("date", "Sun, 06 Nov 1994 09:00:00 GMT")]) == 0s
}

test "of several waits, the longest that can be read counts" {
  expect wait_for([("retry-after", "1"), ("retry-after", "soon"), ("Retry-After", "1.5")]) == 2s
  expect wait_for([("retry-after", each("", "-1", "soon"))]) is none
}

test "a body that breaks off is only asked for again if it had the promised status" {
  (promised, status) = (each(200, 302), each(200, 201, 206, 302, 307))
  (reply, try_count) =
    call([:truncated(u16(status), :ended_early), web.reply(u16(promised))], promised)
  expect reply.status == u16(status) and try_count == if status == promised { 2 } else { 1 }
}

fn encoded(encoding: Str, take body: List<u8>) -> web.SendResult {
  headers = web.Headers.of([("content-encoding", encoding)])
  :response(web.Response { status: 200, headers, body })
}

test "gzip is undone, and a body whose gzip is damaged is asked for again" {
  zipped = gzip.compress("1")
  whole = Reply { status: 200, body: :json(tree("1")) }
  expect call([encoded(each("gzip", "X-GZip"), zipped)]) == (whole, 1)

  damaged = encoded("gzip", each(zipped[..12], zipped + ['x'], ['1']))
  expect call([damaged, encoded("gzip", zipped)]) == (whole, 2)
  expect call(List.filled(3, damaged)) is (Reply { status: some(200), body: :missing(_) }, 3)
}

test "an empty body, or one in another encoding, is judged as it came" {
  expect call([each(encoded("gzip", []), encoded("br", gzip.compress("1")))])
    is (Reply { status: some(200), body: :malformed(_, _) }, 1)
}

// Checks the service at `url`, which gives these replies in turn. The run's requests are what
// follows the origin in each one that was sent, since a scene's fake can't see a path's last slash.
fn check_at(url: Url, contract_text: Str, take replies: List<web.SendResult>) -> Run {
  var http = web.FakeHttp { replies }
  var service = at(url, 10s)
  run = with Http = edit http {
    check_site(service.site(), contract_text, none, (path, promised) => service.get(path, promised))
  }

  Run { ..run, requests: http.sent.map(request => Text(Str(request.url).trim_prefix(origin))) }
}

// The requests that were sent, and the exit code with --strict, if these bodies come in turn.
fn outcome_at(url: Url, contract_text: Str, bodies: [Text]) -> (List<Text>, u8) {
  run = check_at(url, contract_text, bodies.map(body => web.reply(200, body)))
  (run.requests, run.strict_exit_code)
}

fn paged_at(path: Str, form: Str) -> Text {
  "route o GET {path} \{ body \{ data: list of int, next: nullable text \} pages $.data {form} \}"
}

fn two_pages(next: Str) -> List<Text> {
  ["\{\"data\": [1], \"next\": \"{next}\"\}", `{"data": [], "next": null}`]
}

test "a route at / adds no slash to the URL's path, with or without a query" {
  url: Url = "https://shop.example/v1/orders"
  expect outcome_at(url, paged_at("/", "by cursor = $.next"), two_pages("b"))
    == (["/v1/orders", "/v1/orders?cursor=b"], 0)
  expect outcome_at(url, paged_at("/", "by page from 1"), two_pages("b"))
    == (["/v1/orders?page=1", "/v1/orders?page=2"], 0)
  expect outcome_at(url, `route o GET /?x=1 {}`, [""]) == (["/v1/orders?x=1"], 0)
  expect outcome_at("https://shop.example/v1/orders/", `route o GET /?x=1 {}`, [""])
    == (["/v1/orders/?x=1"], 0)
}

test "every page of a listing goes to the URL's path, and then the route's" {
  url: Url = each(
    "https://shop.example",
    "https://shop.example/?k=1",
    "https://shop.example/v1",
    "https://shop.example/v1/",
    "https://shop.example/v%31?k=1",
    "https://shop.example/v1/?k=1",
  )

  (own, path) = (Str(url).trim_prefix(origin).cut('?').0, each("/", "/a", "/a/"))
  expected: Text = if path == "/" and own != "" { own } else { own.trim_suffix("/") + path }
  (form, next) = each(
    ("by p = $.next", "b"),
    ("by p from 1", "b"),
    ("by p as offset", "b"),
    ("through $.next", "?p=2"),
    ("through $.next", "{origin}{expected}?p=2"),
  )

  (seen, exit_code) = outcome_at(url, paged_at(path + each("", "?", "?x=1"), form), two_pages(next))
  expect seen.map(each => Text(each.cut('?').0)) == [expected, expected] and exit_code == 0
}

test "a listing at / can't be led to its path with one slash more or less" {
  (url, next): (Url, Str) =
    each(("https://shop.example/v1", "/v1/"), ("https://shop.example/v1/", "/v1"))
  contract = paged_at(each("/", "/?p=0"), "through $.next")
  expect outcome_at(url, contract, two_pages(next + each("", "?p=1"))) is ([_], 3)
}

test "a later page of a listing at / is named from /" {
  contract = `
    route o GET / {
      body { d: list of int, next: nullable text }
      pages $.d through $.next
      unique $.d by @
    }
    `
  run = check_at("https://shop.example/v1", contract, [
    web.reply(200, `{"d":[1],"next":"/v1?p=2"}`),
    web.reply(200, `{"d":[1],"next":null}`),
  ])

  expect run.requests == ["/v1", "/v1?p=2"]
  expect run.marked("broken") == ["$.d is unique by @"] and run.exit_code == 1
  expect run.details("$.d is unique by @")
    == ["GET /?p=2: $.d[0] is the number 1, and so is $.d[0] in GET /"]
}

test "a page that asks for too long a wait is unanswered, and only later addresses are left out" {
  contract = `
    route a GET /a {
      body { d: list of int, total: int, next: nullable text }
      pages $.d by c = $.next
      sorted $.d by @
      count $.d = $.total
    }
    route b GET /b {}
    `
  run = check_at("https://shop.example", contract, [
    web.reply(200, `{"d":[2,1],"total":3,"next":"b"}`),
    web.reply(429, headers: [("retry-after", "121")]),
  ])

  expect run.requests == ["/a", "/a?c=b"] and run.exit_code == 1
  expect run.details("$.d is sorted by @")
    == ["GET /a: $.d[1] is the number 1, after the number 2 at $.d[0]"]
  expect run.verdict("$.d is paged by c") == "untested"
  expect run.verdict("$.total counts $.d") == "untested"
  expect run.report.lines().last_items(6)[..5] == [
    "No whole answer came for:",
    "  GET /a?c=b: the service asked for fewer requests (429)",
    "",
    "b: 1 address left out, as the service asked for a wait of over 120 seconds",
    "",
  ]
}
