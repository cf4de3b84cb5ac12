// Reads links. A link may name a route that's further down, so it's first read as a draft, and is
// resolved once every route is known.
import scan { Scanner }
import ../agreement { Agreement, Relation }
import ../contract { Route }
import ../link { Link, Source }
import ../selector { Selector }
import ./selectors { Written }
import ./tokens

pub type Draft {
  items: Selector,
  target: Text,
  target_offset: Size,
  sources: Map<Text, Source>,
  agreements: List<DraftAgreement>,
}

type DraftAgreement { here: Written, relation: Relation, there: Written }

// Reads what follows the word `link` in `route`.
pub fn parse(edit input: Scanner, route: Route) -> Draft {
  items = selectors.parse(edit input, "$")
  _ = items.look_up(input, route.shape)
  tokens.expect_keyword(edit input, "to")
  target_offset = tokens.mark(edit input)
  target = tokens.name(edit input, "a route's name")
  sources = parse_sources(edit input, route, items.selector)

  var agreements = List<DraftAgreement>()
  if input.eat_token("\{") {
    while not input.eat_token("\}") {
      here = selectors.parse_single(edit input, "@")
      _ = here.look_up(input, route.shape, items.selector)
      relation = parse_relation(edit input)
      there = selectors.parse(edit input, target)
      agreements.push(DraftAgreement { here, relation, there })
    }
  }

  Draft { items: items.selector, target, target_offset, sources, agreements }
}

fn parse_relation(edit input: Scanner) -> Relation {
  if input.eat_token("=") { return :equal }
  if tokens.keyword(edit input, "in") { return :among }
  fail input.error("expected `=` or `in`")
}

fn parse_sources(edit input: Scanner, route: Route, items: Selector) -> Map<Text, Source> {
  var sources = Map<Text, Source>()
  if not input.eat_token("(") { return sources }

  loop {
    start = tokens.mark(edit input)
    name = tokens.name(edit input, "a parameter's name")
    if sources.has(name) { fail input.error_at(start, "{name} is given twice") }

    input.expect_token(":")
    sources[name] = parse_source(edit input, route, items)
    if not input.eat_token(",") { break }
  }

  input.expect_token(")")
  sources
}

fn parse_source(edit input: Scanner, route: Route, items: Selector) -> Source {
  start = tokens.mark(edit input)
  if input.eat("\{") {
    name = tokens.name(edit input, "a parameter's name")
    input.expect_token("\}")
    if not route.path.parameters().has(name) {
      fail input.error_at(start, "{route.name} has no parameter called {name}")
    }

    return :parameter(name)
  }

  field = selectors.parse_single(edit input, "@")
  if field.look_up(input, route.shape, items).kind is :list | :object | :basic(:bool) {
    fail input.error_at(start, "an identifier has to be a text or a number")
  }

  :field(field.selector)
}

// `source` is the route that has the link.
pub fn Draft.resolve(self, input: Scanner, source: Route, routes: [Route]) -> Link {
  target = routes.find_where(route => route.name == @target)
    else fail input.error_at(@target_offset, "there's no route called {@target}")

  parameters = routes[target].path.parameters()
  if parameters.first_where(name => not @sources.has(name)) is some(name) {
    fail input.error_at(@target_offset, "{@target} needs a value for {name}")
  }

  for name, _ in @sources {
    if not parameters.has(name) {
      fail input.error_at(@target_offset, "{@target} has no parameter called {name}")
    }
  }

  agreements = @agreements.map(draft => draft.resolve(input, source, @items, routes[target]))
  Link { items: @items, target, sources: @sources, agreements }
}

fn DraftAgreement.resolve(
  self,
  input: Scanner,
  source: Route,
  items: Selector,
  target: Route,
) -> Agreement {
  _ = @there.look_up(input, target.shape)
  if @relation == :among and not @there.selector.picks_many() {
    fail input.error_at(@there.offset, "`in` looks among a list's items, so this needs a [*]")
  }

  @require_one_page(input, target, @there)
  left = Selector { steps: items.steps + @here.selector.steps }
  @require_one_page(input, source, Written { ..@here, selector: left })
  Agreement { here: @here.selector, relation: @relation, there: @there.selector }
}

// Refuses a side that's the route's paged list, or holds it, since no one page has all of that.
fn DraftAgreement.require_one_page(self, input: Scanner, route: Route, side: Written) {
  if route.paging is some(rule) and side.selector.holds(rule.list) {
    list = rule.list.text_from("$")
    word: Str = if @relation == :equal { "=" } else { "in" }
    fail input.error_at(
      side.offset,
      "{list} comes in pages, so `{word}` can't compare it as a whole",
    )
  }
}
