fn filled(template: Str, id: Str) -> Text? {
  parse(template).fill(Map.of_pairs([("id", id)])).map(path => Str(path))
}

test "an identifier is percent-encoded, in the path and in the query" {
  expect filled(`/books/{id}.json?also={id}&x=1`, "a/b?&# é%")
    == "/books/a%2Fb%3F%26%23%20%C3%A9%25.json?also=a%2Fb%3F%26%23%20%C3%A9%25&x=1"
}

test "an identifier that would name another place is refused" {
  expect filled(`/books/{id}/reviews`, each("", ".", "..", "../admin", `..\admin`, "..;x")) is none
}

test "an identifier that only looks odd is sent" {
  id = each("100%", "a%2520b", "~~a", "a\tb", "https://example.com/a", "...")
  expect filled(`/books/{id}`, id) == "/books/{id.percent_encode()}"
}

test "any identifier arrives as itself, in its own part of the path" (id: Text) {
  path = filled(`/books/{id}/reviews`, id) else {
    // service.tests says just which of these are refused.
    expect id.is_empty() or id.contains(".") or id.contains("%") or id.contains("\u{0}")
    return
  }

  ["", "books", sent, "reviews"] = path.split('/').list() else panic("the path changed its shape")
  expect not sent.has('?') and not sent.has('#')
  expect sent.percent_decode() == id.bytes
}

test "a template has to be a plain path" {
  expect parse(each("", "books", "//other.example/")) fails :not_absolute
  expect parse(each("/a#b", "/é", `/a}`)) fails :bad_character
  expect parse(each(`/{id`, `/{}`, `/{a-b}`)) fails :bad_parameter
  expect parse(each("/a/../b", "/a/%252e%252e", "/a%00")) fails :dot_segment
}

test "an identifier can't finish an escape that the template began" {
  expect parse(each(`/a%{id}`, `/a%2{id}`, `/a?like=%{id}%`)) fails :open_escape
  expect filled(`/a%25{id}`, "2F") == "/a%252F"
}

test "any name and value make just one more parameter" (name: Text, value: Text) {
  (template, start) = each((`/a/{id}`, "/a/7?"), (`/a?b={id}`, "/a?b=7&"))
  path = try parse(template).with_query(name, value).fill(Map.of_pairs([("id", "7")]))
  [sent_name, sent_value] =
    (try Str(path).strip_prefix(start)).split('=').list() else panic("there should be one `=`")
  expect sent_name.percent_decode() == name and sent_value.percent_decode() == value
  expect not (sent_name + sent_value).bytes.any(c => "&?#/+".has(c))
}
