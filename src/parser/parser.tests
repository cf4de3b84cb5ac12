import ../helpers { steps }
import ../ordering
import ../paging

fn shape_of(text: Str) -> List<Text> { parse(text).routes[0].shape.map(rule => rule.text()) }

fn mistake(text: Str) -> Text {
  _ = parse(text) catch e { return "{e.line}:{e.column}: {e.message}" }
  "none"
}

test "a body's type becomes one promise for each value in it" {
  text = `
    shape Name = nonempty text  # shapes can be reused
    shape Author = { name: Name, "e-mail": optional nullable Name }
    route authors GET /authors?sort=name {
      body {
        items: nonempty list of nullable Author
        optional: one of "a" | "b \"#\\"
      }
    }
    `
  expect shape_of(text) == [
    "$ is object",
    "$.items is nonempty list",
    "$.items[*] is nullable object",
    "$.items[*].name is nonempty text",
    `$.items[*]["e-mail"] is optional nullable nonempty text`,
    `$.optional is one of "a" | "b \"#\\"`,
  ]
}

test "a route promises 200 unless it says otherwise" {
  routes = parse(`route a GET /a {} route b GET /b { status 404 }`).routes
  expect routes.map(route => Int(route.status)) == [200, 404]
}

test "a mistake in a route is reported with its line and column" {
  expect mistake("# nothing\n") == "2:1: the contract has no routes"
  expect mistake("rout") == "1:1: expected `shape` or `route`"
  expect mistake(`route a POST /a {}`) == "1:9: expected `GET`, since checking only reads"
  expect mistake(`route a GET http://b/ {}`) == "1:13: a path starts with one /"
  expect mistake(`route a GET /a { status 99 }`)
    == "1:25: a status is from 200 to 599, but not 429, which means to try again"
  expect mistake(`route a GET /a {} route a GET /b {}`) == "1:25: there's already a route called a"
}

test "a mistake in a shape is reported with its line and column" {
  expect mistake("shape a = int") == "1:7: a shape's name starts with a capital"
  expect mistake("shape A = int\nshape A = int") == "2:7: there's already a shape called A"
  expect mistake("shape A = list of A") == "1:19: A isn't a type, or a shape that's defined above"
  expect mistake(`shape A = { a: int, a: int }`) == "1:21: this field is listed twice"
  expect mistake("shape A = list of optional int")
    == "1:19: `optional` goes first, and only in a field's type"
  expect mistake(`shape A = one of "a`) == "1:18: this text has no closing quote"
  expect mistake(`shape A = one of "\q"`) == "1:18: this text isn't written as JSON writes one"
  expect mistake("shape A = " + "list of ".repeat(2000)).ends_with("this is nested too deeply")
}

const listing = `route a GET /a { body { n: int, items: list of { id: int, "a b": nullable text, tags: list of text } } `

// Returns the message for these lines at the end of a route, or "none".
fn mistake_in_listing(lines: Str) -> Text { mistake("{listing}{lines} \}").cut(' ').1 else "none" }

test "each sort key is a promise of its own, and so is where its nulls go" {
  route = parse(
    listing + `sorted $.items by @["a b"] ignoring case nulls last, @.id descending }`
  ).routes[0]
  expect route.list_rules.filter_map(each => if each is :sorted(rule) { rule.text() } else { none })
    == [
      `$.items is sorted by @["a b"] ignoring case`,
      `$.items has nulls last in @["a b"]`,
      `$.items is sorted by @.id descending, where @["a b"] ties`,
    ]
}

test "a sort has to fit the body's type" {
  expect mistake_in_listing("sorted $.items[*].tags by @") == "none"
  expect mistake_in_listing("sorted $.item by @.id") == "$.item isn't in the body's type"
  expect mistake_in_listing("sorted $.items by @.di") == "$.items[*].di isn't in the body's type"
  expect mistake_in_listing("sorted $.n by @") == "this isn't a list"
  expect mistake_in_listing("sorted $.items by @.tags") == "this type has no order"
  expect mistake_in_listing("sorted $.items by @.tags[*]")
    == "this has to be one value, so it can't have [*]"
  expect mistake_in_listing("sorted $.items by @.id ignoring case") == "only text has a case"
  expect mistake_in_listing("sorted $.items by @.id nulls last") == "this key isn't nullable"
}

test "unique and count have to fit the body's type" {
  expect mistake_in_listing("unique $.items by @.id  count $.items = $.n") == "none"
  expect mistake_in_listing("unique $.items by @.n") == "$.items[*].n isn't in the body's type"
  expect mistake_in_listing("count $.n = $.items") == "this isn't a list"
  expect mistake_in_listing("count $.items = $.items") == "this isn't a number"
}

// Returns the message for this link from the listing, which comes before the route that it names.
fn mistake_in_link(link: Str) -> Text {
  mistake_in_listing("link {link} " + `} route b GET /b/{id} { body { id: int, ids: list of int }`)
}

test "a link has to give its target just the identifiers that it needs" {
  expect mistake_in_link("$.items[*] to b(id: @.id)") == "none"
  expect mistake_in_link("$.items[*].tags[*] to b(id: @)") == "none"
  expect mistake_in_link("$ to c(id: @.n)") == "there's no route called c"
  expect mistake_in_link("$ to b") == "b needs a value for id"
  expect mistake_in_link("$ to b(id: @.n, x: @.n)") == "b has no parameter called x"
  expect mistake_in_link("$ to b(id: @.n, id: @.n)") == "id is given twice"
  expect mistake_in_link(`$ to b(id: {id})`) == "a has no parameter called id"
  expect mistake_in_link("$ to b(id: @.id)") == "$.id isn't in the body's type"
  expect mistake_in_link("$ to b(id: @.items)") == "an identifier has to be a text or a number"
}

test "an agreement has to fit both bodies' types" {
  link = "$.items[*] to b(id: @.id) "
  expect mistake_in_link(link + `{ @.id = b.id  @.id in b.ids[*]  @ = b }`) == "none"
  expect mistake_in_link(link + `{ @.n = b.id }`) == "$.items[*].n isn't in the body's type"
  expect mistake_in_link(link + `{ @.id = b.n }`) == "$.n isn't in the body's type"
  expect mistake_in_link(link + `{ @.id < b.id }`) == "expected `=` or `in`"
  expect mistake_in_link(link + `{ @.id in b.ids }`)
    == "`in` looks among a list's items, so this needs a [*]"
}

test "a contract that was saved on Windows is read" {
  expect shape_of("\u{feff}route a GET /a \{\r\n\tbody int\r\n\}\r\n") == ["$ is int"]
}

test "a key is sorted on its own type's scale, and in the way that's written" {
  (type_name, scale) = each(
    ("text", ordering.Scale.text),
    ("date", ordering.Scale.text),
    ("uuid", ordering.Scale.text),
    (`one of "b" | "a"`, ordering.Scale.text),
    ("int", ordering.Scale.number),
    ("number", ordering.Scale.number),
    ("timestamp", ordering.Scale.instant),
    ("bool", ordering.Scale.truth),
  )

  (direction, end) = (each("", "ascending", "descending"), each(ordering.End.all))
  lines = "body list of nullable {type_name}  sorted $ by @ {direction} nulls {end.name}"
  [:sorted(by_value), :sorted(by_nulls)] = parse(
    "route a GET /a \{ {lines} \}"
  ).routes[0].list_rules else panic("there should be two sort rules")
  expect by_value.key.scale == scale and by_value.key.is_descending == (direction == "descending")
  expect by_value.aspect == :values and by_nulls.aspect == :nulls(end)
}

test "optional, nullable and nonempty each set their own flag, on their own value" {
  words = each("", "optional ") + each("", "nullable ") + each("", "nonempty ")
  expect shape_of("route a GET /a \{ body \{ x: {words}list of text \} \}")
    == ["$ is object", "$.x is {words}list", "$.x[*] is text"]
}

test "429 can't be promised, since it's never taken for an answer" {
  expect mistake(`route a GET /a { status 429 }`)
    == "1:25: a status is from 200 to 599, but not 429, which means to try again"
}

test "a key of a nullable object can say where its nulls go" {
  body = `body list of { author: nullable { name: text } }`
  expect mistake("route a GET /a \{ {body} sorted $ by @.author.name nulls last \}") == "none"
}

test "`nulls` is allowed just where the type lets a null stand for the key" {
  (list, item, parent, key, other) = (
    each("", "nullable"),
    each("", "nullable"),
    each("", "nullable"),
    each("", "nullable"),
    each("", "nullable"),
  )
  body = "{list} list of {item} \{ a: optional {parent} \{ b: {key} int, c: {other} int \} \}"
  expect (mistake("route r GET /r \{ body {body} sorted $ by @.a.b nulls first \}") == "none")
    == [item, parent, key].has("nullable")
}

const paged = `route a GET /a?size=2&x%5By%5D&a+b=1 { body { n: int, page: { items: list of { tags: list of text } } }`

// Returns the line, the column and the message for these lines at the end of a route, or "none".
fn mistake_in_paged(lines: Str) -> Text { mistake("{paged}\n{lines} \}") }

test "a listing is paged by a cursor, by number or by offset" {
  (words, value) = each(
    ("= $.n", paging.Value.cursor(steps(["n"]))),
    ("from 0", paging.Value.number(0)),
    ("as offset", paging.Value.offset),
  )

  (written, parameter) = each(("siz", "siz"), (`"page[at]"`, "page[at]"))
  rule = try parse("{paged} pages $.page.items by {written} {words} \}").routes[0].paging
  expect rule.form == :by(parameter, value)
  expect rule.text() == "$.page.items is paged by {written}"
}

test "a mistake in `pages` is reported with its line and column" {
  start = "pages $.page.items by "
  expect mistake_in_paged("{start}p from 1 {start}q from 1")
    == "2:32: this route already has `pages`"
  expect mistake_in_paged("pages $.page.items[*].tags by p from 1")
    == "2:7: this has to be one value, so it can't have [*]"
  expect mistake_in_paged("{start}p = $.page.items[*].tags[*]")
    == "2:27: this has to be one value, so it can't have [*]"
  expect mistake_in_paged("pages $.page by p from 1") == "2:7: this isn't a list"
  expect mistake_in_paged("{start}p = $.next") == "2:27: $.next isn't in the body's type"
  expect mistake_in_paged("{start}{each("size", `"x[y]"`, `"a b"`, `"a+b"`)} from 1")
    == "2:23: this parameter is already in the path's query"
  expect mistake_in_paged(start + `"" from 1`) == "2:23: a parameter's name can't be empty"
  expect mistake_in_paged("{start}p from {each("one", "-1", "9".repeat(20))}")
    == "2:30: expected the first page's number"
  expect mistake_in_paged("{start}p") == "2:25: expected `=`, `from` or `as offset`"
  expect mistake(`route a GET /a { pages $ by p from 1 }`) == "1:24: $ isn't in the body's type"
}

fn mistake_in_cursor(type_name: Str) -> Text {
  mistake("route a GET /a \{ body \{ l: list of int, c: {type_name} \}\npages $.l by c = $.c \}")
}

test "a cursor has to be a kind of text or number" {
  expect mistake_in_cursor(each("text", "date", "timestamp", "uuid", `one of "a"`, "int", "number"))
    == "none"
  expect mistake_in_cursor(each("bool", "any", "list of int", `{}`))
    == "2:18: a cursor has to be a text or a number"
}

fn mistake_in_address(type_name: Str, place: Str = "$.c") -> Text {
  mistake(
    "route a GET /a \{ body \{ l: list of int, c: {type_name} \}\npages $.l through {place} \}"
  )
}

test "an address has to be one text" {
  expect mistake_in_address(each("text", "optional nullable nonempty text")) == "none"
  expect mistake_in_address(each("int", "any", "date", "uuid", `one of "?a"`, "list of text", `{}`))
    == "2:19: an address has to be of type `text`"
  expect mistake_in_address("list of text", "$.c[*]")
    == "2:19: this has to be one value, so it can't have [*]"
  expect mistake_in_address("text", "$.d") == "2:19: $.d isn't in the body's type"
  expect mistake_in_paged("pages $.page.items $.n") == "2:20: expected `by` or `through`"
}

test "a list that's paged by number or offset has to be able to end" {
  (body, page, list) =
    (each("", "nullable"), each("", "optional"), each("", "optional", "nullable"))
  (size, form) =
    (each("", "nonempty"), each("by p from 1", "by p as offset", "by p = $.next", "through $.next"))
  fields = "page: {page} \{ l: {list} {size} list of nullable int \}, next: optional text"
  can_end = size == "" or form.ends_with("$.next") or [body, page, list].any(word => word != "")
  expect mistake("route a GET /a \{ body {body} \{ {fields} \}\npages $.page.l {form} \}")
    == if can_end { "none" } else { "2:7: this list is nonempty, so no page could end it" }
}

test "a `=` can't have a paged list on its right, or an object that holds one" {
  start = "pages $.page.items by p from 1\nlink $ to a \{ @.n = "
  expect mistake_in_paged("{start}{each("a", "a.page", "a.page.items")} \}")
    == "3:21: $.page.items comes in pages, so `=` can't compare it as a whole"
  expect mistake_in_paged("{start}{each("a.n", "a.page.items[*]", "a.page.items[*].tags")} \}")
    == "none"
}

test "a paged list can't be on the left either, even if `pages` comes later" {
  (link, pages) = (`link $.page to a { @.items = a.n }`, "pages $.page.items by p from 1")
  expect mistake_in_paged("{link} {pages}")
    == "2:20: $.page.items comes in pages, so `=` can't compare it as a whole"
  expect mistake_in_paged(link) == "none"
}

test "only the paged list can be counted per page, whichever promise comes first" {
  (count, pages) = ("count $.l = $.n per page", "pages $.l by p from 1")
  start = "route a GET /a \{ body \{ l: list of int, m: list of int, n: int \}\n"
  expect mistake("{start}{each("{count} {pages}", "{pages} {count}")} \}") == "none"
  expect mistake("{start}{count} {each("", "pages $.m by p from 1")} \}") == "2:17: $.l isn't paged"
}
