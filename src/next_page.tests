const shop: Url = "https://shop.example/v1"

// The request that an address leads to, in a listing that starts at `first`.
fn read(given: Str, first: Url = "/orders?size=2", base: Url = shop) -> Text? {
  if resolve(web.site(base), first, given) is :request(next) { Str(next) } else { none }
}

// The address that the client calls for a request, or none if it refuses to.
fn sent(path: Url, base: Url = shop) -> Text? {
  var http = web.FakeHttp { replies: [web.reply(200)] }
  api = web.Client { site: web.site(base) }
  status = with Http = edit http { api.send(address.for_client(path), web.Request {}).status() }
  if status == 200 { Str(http.sent[0].url) } else { none }
}

test "an address may be whole, a path or a query, and each spelling is the same request" {
  start = each(
    "",
    "/v1/orders",
    "/v1/a/../%6frders",
    "//shop.example/v1/orders",
    "https://shop.example/v1/orders",
    "HTTPS://Shop.Example:443/v1/orders",
  )
  expect read("{start}?page=3{each("", "#top")}") == "/orders?page=3"
  expect read("{start}{each("?", "?#a")}") == "/orders"
}

test "a query is kept as it's written" {
  query = each("after=b%26c&size=2", "a=%2b+%7E~", "a[b]=\{1|2\}", "a=100%", "&&a", "a=/../?")
  expect read("?{query}") == "/orders?{query}"
}

test "an address at another host or path isn't followed" {
  place = each(
    "https://other.example/v1/orders",
    "https://shop.example.other.example/v1/orders",
    "https://shop.example@other.example/v1/orders",
    "https://ann@shop.example/v1/orders",
    "https://shop.example:8443/v1/orders",
    "http://shop.example/v1/orders",
    "file:///v1/orders",
    "//other.example/v1/orders",
    `/\other.example/v1/orders`,
    "/orders",
    "/v2/orders",
    "/v1/admin",
    "/v1/orders/",
    "/v1/orders/2/cancel",
    "/v1/orders;a",
    "/v1/orders/%2e%2e/admin",
    "/v1%2Forders",
  )
  expect read("{place}?page=2") is none
}

test "a text that isn't an address, or can't be sent as it's written, isn't followed" {
  expect read(each("http://[", "https:?a", "abc", "orders?page=2", "#a", " ?a")) is none
  expect read("?a={each(" ", "\r\n", "\u{0}", "\u{7f}", "é", `\`, `"`, "<", ">")}") is none
}

test "a space, a control character, or a bad host or port is malformed" {
  expect is_malformed("/orders?a={each(" ", "\t", "\r\n", "\u{0}", "\u{7f}", "\u{85}")}")
  host = each("", "[", "[zz]", "a<b", "a..b", "a%zz", "999.1.1.1", "a:b", "a:65536", ":80")
  expect is_malformed("{each("http:", "")}//{host}{each("", "/orders?p=2", `/a\b`)}")
}

test "a text with no host isn't malformed, however odd it is" {
  expect not is_malformed(
    each("abc", "#a", "https:?a", "12:30", "/a//[", "?a=//[", `\\[`, "\u{a0}")
  )
}

test "an identifier in the path may come back with other escapes, but not as another" {
  first: Url = "/users/a%40b%2Fc/notes"
  expect read("/v1/users/{each("a@b%2Fc", "a%40b%2fc")}/notes?p=2", first) == "{Str(first)}?p=2"
  expect read("/v1/users/{each("a@b/c", "8")}/notes?p=2", first) is none
}

test "the query of the command's URL is sent once, and can't be changed" {
  base: Url = "https://shop.example/v1?key=k"
  expect read(each("?page=2", "?key=k&page=2", "?page=2&key=k"), base: base) == "/orders?page=2"
  expect read("?key=other&page=2", base: base) is none
}

test "a listing at / stays at the path that its first page was sent to" {
  base: Url = each("https://shop.example", "https://shop.example/v1/", shop)
  first: Url = each("/", "/?p=1")
  start = (try sent(first, base)).cut('?').0
  :request(next) =
    resolve(web.site(base), first, each("?p=2", "{start}?p=2")) else panic("it should be followed")
  expect sent(next, base) == "{start}?p=2"
  expect read(try sent(first, base), first, base) == Str(first)
}

table Piece | text: Str {
  origin    | "https://shop.example"
  other     | "//other.example"
  path      | "/v1/orders"
  up        | "/.."
  slash     | "/"
  query     | "?"
  fragment  | "#"
  at        | "@"
  colon     | ":"
  percent   | "%"
  backslash | `\`
  letter    | "a"
}

test "whatever a page gives, only the query is its choice" (pieces: [Piece; 5], rest: Text) {
  given = pieces[..each(0..=5)].map(piece => piece.text).join("") + each("", rest)
  :request(next) = resolve(web.site(shop), "/orders?size=2", given) else return
  query = given.cut('#').0.cut('?').1 else ""
  expect sent(next) == "https://shop.example/v1/orders{if query == "" { "" } else { "?" }}{query}"
}

test "a listing can go on, whatever its identifier is" (id: Text) {
  first = address.parse(`/users/{id}/notes`).fill(Map.of_pairs([("id", id)])) else return
  expect read(each("?p=2", "{try sent(first)}?p=2"), first) == "{Str(first)}?p=2"
}
