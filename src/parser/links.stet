// Reads links. A link may name a route that's further down, so it's first read as a draft, and is
// resolved once every route is known.
import scan { Scanner }
import ../contract { Route }
import ../link { Link, Source }
import ../selector { Selector }
import ./selectors
import ./tokens

pub type Draft { items: Selector, target: Text, target_offset: Size, sources: Map<Text, Source> }

// Reads what follows the word `link` in `route`.
pub fn parse(edit input: Scanner, route: Route) -> Draft {
  items = selectors.parse(edit input, "$")
  _ = items.look_up(input, route.shape)
  tokens.expect_keyword(edit input, "to")
  target_offset = tokens.mark(edit input)
  target = tokens.name(edit input, "a route's name")
  sources = parse_sources(edit input, route, items.selector)
  Draft { items: items.selector, target, target_offset, sources }
}

fn parse_sources(edit input: Scanner, route: Route, items: Selector) -> Map<Text, Source> {
  var sources = Map<Text, Source>()
  if not input.eat_token("(") { return sources }

  loop {
    start = tokens.mark(edit input)
    name = tokens.name(edit input, "a parameter's name")
    if sources.has(name) { fail input.error_at(start, "{name} is given twice") }

    input.expect_token(":")
    sources[name] = parse_source(edit input, route, items)
    if not input.eat_token(",") { break }
  }

  input.expect_token(")")
  sources
}

fn parse_source(edit input: Scanner, route: Route, items: Selector) -> Source {
  start = tokens.mark(edit input)
  if input.eat("\{") {
    name = tokens.name(edit input, "a parameter's name")
    input.expect_token("\}")
    if not route.path.parameters().has(name) {
      fail input.error_at(start, "{route.name} has no parameter called {name}")
    }

    return :parameter(name)
  }

  field = selectors.parse_single(edit input, "@")
  if field.look_up(input, route.shape, items).kind is :list | :object | :basic(:bool) {
    fail input.error_at(start, "an identifier has to be a text or a number")
  }

  :field(field.selector)
}

pub fn Draft.resolve(self, input: Scanner, routes: [Route]) -> Link {
  target = routes.find_where(route => route.name == @target)
    else fail input.error_at(@target_offset, "there's no route called {@target}")

  parameters = routes[target].path.parameters()
  if parameters.first_where(name => not @sources.has(name)) is some(name) {
    fail input.error_at(@target_offset, "{@target} needs a value for {name}")
  }

  for name, _ in @sources {
    if not parameters.has(name) {
      fail input.error_at(@target_offset, "{@target} has no parameter called {name}")
    }
  }

  Link { items: @items, target, sources: @sources }
}
