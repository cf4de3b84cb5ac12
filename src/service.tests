import ./address
import ./helpers { tree }

// Returns the reply to one call, and how many requests it took.
fn call(take replies: List<web.SendResult>) -> (Reply, Int) {
  var http = web.FakeHttp { replies }
  reply = with Http = edit http { at("https://shop.example", 10s).get("/books") }
  (reply, http.sent.size)
}

test "an error is an answer, and isn't tried again" {
  expect call([web.reply(503, "[]"), web.reply(200)])
    == (Reply { status: 503, body: :json(tree("[]")) }, 1)
}

test "being asked to slow down isn't an answer" {
  expect call([web.reply(429), web.reply(200, "1")])
    == (Reply { status: 200, body: :json(tree("1")) }, 2)
  expect call(List.filled(3, web.reply(429))) is (Reply { status: none, body: :missing(_) }, 3)
}

test "a status still counts when its body breaks off" {
  expect call(List.filled(3, :truncated(500, :ended_early))).0
    is Reply { status: some(500), body: :missing(_) }
}

type Part = dot | percent | escaped_dot | slash | backslash | semicolon | nul | overlong | letter

table written(part: Part) -> Str {
  :dot         => "."
  :percent     => "%"
  :escaped_dot => "%2e"
  :slash       => "/"
  :backslash   => `\`
  :semicolon   => ";"
  :nul         => "\u{0}"
  :overlong    => "%c0"
  :letter      => "a"
}

test "every address that a path can be filled to is one that's sent" (parts: [Part; 4]) {
  id = parts[..each(1..=4)].map(part => written(part)).join("")
  template = address.parse(each(`/{id}`, `/a/{id}/b`, `/a/.{id}`, `/a?q={id}`))
  path = template.fill(Map.of_pairs([("id", id)])) else return

  var http = web.FakeHttp { replies: [web.reply(200)] }
  service = Service { api: web.Client { site: web.site("https://shop.example") } }
  reply = with Http = edit http { service.get(path) }
  expect reply.status == 200
}
