// Reads a contract's text. README.md describes the language.
import scan { ParseError, Scanner }
import ../address { Template }
import ../contract { Contract, Route, Status }
import ./links { Draft }
import ./lists
import ./selectors { Written }
import ./shapes { Shapes }
import ./tokens { keyword }

const byte_order_mark = "\u{feff}"

pub fn parse(text: Str) -> Contract fails ParseError {
  var input = scan.new(text.trim_prefix(byte_order_mark), scan.Comments { line: "#" })
  parse_contract(edit input) catch TooDeep(_) { fail input.error("this is nested too deeply") }
}

fn parse_contract(edit input: Scanner) -> Contract {
  var known_shapes = Map<Text, shapes.Shape>(), routes = List<Route>()
  var drafts = List<List<Draft>>()  // each route's links
  while input.skip_to_token() is not none {
    if keyword(edit input, "shape") {
      shapes.parse_definition(edit input, edit known_shapes)
    } else if keyword(edit input, "route") {
      start = tokens.mark(edit input)
      (route, its_drafts) = parse_route(edit input, known_shapes)
      if routes.any(other => other.name == route.name) {
        fail input.error_at(start, "there's already a route called {route.name}")
      }

      routes.push(route)
      drafts.push(its_drafts)
    } else {
      fail input.error("expected `shape` or `route`")
    }
  }

  // An empty contract would pass whatever the service did.
  if routes.is_empty() { fail input.error("the contract has no routes") }

  for index, its_drafts in drafts {
    resolved = its_drafts.map(draft => draft.resolve(input, routes[index], routes))
    routes[index].links = resolved
  }

  Contract { routes }
}

fn parse_route(edit input: Scanner, known_shapes: Shapes) -> (Route, List<Draft>) {
  name = tokens.name(edit input, "the route's name")
  if not keyword(edit input, "GET") {
    fail input.error("expected `GET`, since checking only reads")
  }

  var route = Route { name, path: parse_path(edit input) }, drafts = List<Draft>()
  input.expect_token("\{")
  if keyword(edit input, "status") { route.status = parse_status(edit input) }
  if keyword(edit input, "body") { route.shape = shapes.parse_type(edit input, known_shapes) }

  var per_page = List<Written>()
  while not input.eat_token("\}") {
    start = tokens.mark(edit input)
    if keyword(edit input, "pages") {
      if route.paging is not none { fail input.error_at(start, "this route already has `pages`") }
      rule = lists.parse_pages(edit input, route)
      route.path = rule.first_page()
      route.paging = rule
    } else if keyword(edit input, "sorted") {
      for rule in lists.parse_sorted(edit input, route.shape) {
        route.list_rules.push(:sorted(rule))
      }
    } else if keyword(edit input, "unique") {
      route.list_rules.push(:unique(lists.parse_unique(edit input, route.shape)))
    } else if keyword(edit input, "count") {
      route.list_rules.push(:count(lists.parse_count(edit input, route.shape, edit per_page)))
    } else if keyword(edit input, "link") {
      drafts.push(links.parse(edit input, route))
    } else {
      fail input.error("expected `pages`, `sorted`, `unique`, `count`, `link` or `\}`")
    }
  }

  for list in per_page {
    if route.paging?.list != list.selector {
      fail input.error_at(list.offset, "{list.selector.text_from("$")} isn't paged")
    }
  }

  (route, drafts)
}

fn parse_path(edit input: Scanner) -> Template {
  start = tokens.mark(edit input)
  path = input.eat_chars_while(c => not c.is_space())
  address.parse(path) catch mistake { fail input.error_at(start, mistake.message) }
}

fn parse_status(edit input: Scanner) -> Status {
  start = tokens.mark(edit input)
  word = tokens.name(edit input, "a status")
  if word.to_int() is some(number) and Status.of(number) is some(status) { return status }
  fail input.error_at(start, "a status is from 200 to 599, but not 429, which means to try again")
}
