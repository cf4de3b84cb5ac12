import ./address
import ./contract { Status }
import ./helpers { tree }

// Returns the reply to one call, and how many requests it took.
fn call(take replies: List<web.SendResult>) -> (Reply, Int) {
  var http = web.FakeHttp { replies }
  reply = with Http = edit http { at("https://shop.example", 10s).get("/books") }
  (reply, http.sent.size)
}

test "an error is an answer, and isn't tried again" {
  expect call([web.reply(503, "[]"), web.reply(200)])
    == (Reply { status: 503, body: :json(tree("[]")) }, 1)
}

test "being asked to slow down isn't an answer" {
  expect call([web.reply(429), web.reply(200, "1")])
    == (Reply { status: 200, body: :json(tree("1")) }, 2)
  expect call(List.filled(3, web.reply(429))) is (Reply { status: none, body: :missing(_) }, 3)
}

test "a status still counts when its body breaks off" {
  expect call(List.filled(3, :truncated(500, :ended_early))).0
    is Reply { status: some(500), body: :missing(_) }
}

type Part =
  | dot
  | percent
  | escaped_dot
  | escaped_percent
  | digits
  | slash
  | escaped_slash
  | backslash
  | semicolon
  | nul
  | overlong
  | letter
  | tab
  | high_control
  | tildes

table written(part: Part) -> Str {
  :dot             => "."
  :percent         => "%"
  :escaped_dot     => "%2e"
  :escaped_percent => "%25"
  :digits          => "2E"
  :slash           => "/"
  :escaped_slash   => "%2f"
  :backslash       => `\`
  :semicolon       => ";"
  :nul             => "\u{0}"
  :overlong        => "%c0"
  :letter          => "a"
  :tab             => "\t"
  :high_control    => "\u{85}"
  :tildes          => "~~"
}

fn is_sent(path: Url) -> Bool {
  var http = web.FakeHttp { replies: [web.reply(200)] }
  service = Service { api: web.Client { site: web.site("https://shop.example") } }
  with Http = edit http { service.get(path).status == 200 }
}

test "a path can be filled just if the client sends the address" (parts: [Part; 4]) {
  id = parts[..each(1..=4)].map(part => written(part)).join("")
  template = each(`/{id}`, `/a/{id}/b`, `/a/.{id}`, `/a?q={id}`)
  if address.parse(template).fill(Map.of_pairs([("id", id)])) is some(path) {
    expect is_sent(path)
  } else if Url.inside("/", template.replace(`{id}`, id.percent_encode())) is some(path) {
    expect not is_sent(path)
  }
}

test "any status that a contract can promise is an answer" {
  status = Status.of(each(100..=999)) else return
  expect call(List.filled(3, web.reply(u16(status)))).0.status == u16(status)
}
