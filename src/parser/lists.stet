// Reads the promises about a list as a whole.
import scan { Scanner }
import ../contract { Route, ValueRule }
import ../counting { CountRule, UniqueRule }
import ../expectation { Kind }
import ../ordering { End, Scale, SortKey, SortRule }
import ../paging { Form, PageRule, Value }
import ../selector { Selector }
import ./selectors { Written }
import ./tokens { keyword }

// Reads what follows the word `sorted`.
pub fn parse_sorted(edit input: Scanner, shape: [ValueRule]) -> List<SortRule> {
  list = require_list(input, selectors.parse(edit input, "$"), shape)
  tokens.expect_keyword(edit input, "by")

  var rules = List<SortRule>(), earlier_keys = List<SortKey>()
  loop {
    written = selectors.parse_single(edit input, "@")
    expectation = written.look_up(input, shape, list.then(:each_item))
    var scale =
      scale_of(expectation.kind) else fail input.error_at(written.offset, "this type has no order")

    is_descending = not keyword(edit input, "ascending") and keyword(edit input, "descending")
    if keyword(edit input, "ignoring") {
      tokens.expect_keyword(edit input, "case")
      if scale != :text { fail input.error_at(written.offset, "only text has a case") }
      scale = :text_ignoring_case
    }

    key = SortKey { selector: written.selector, scale, is_descending }
    rules.push(SortRule { list, earlier_keys, key })
    if keyword(edit input, "nulls") {
      if not can_be_null(written.selector, list.then(:each_item), shape) {
        fail input.error_at(written.offset, "this key isn't nullable")
      }

      rules.push(SortRule { list, earlier_keys, key, aspect: :nulls(parse_end(edit input)) })
    }

    earlier_keys.push(key)
    if not input.eat_token(",") { return rules }
  }
}

// A field of a null object counts as null, so this looks at each value from the item to its key.
fn can_be_null(key: Selector, item: Selector, shape: [ValueRule]) -> Bool {
  whole = item.steps + key.steps
  any depth in item.steps.size..=whole.size {
    shape.any(rule => rule.expectation.is_nullable and rule.selector.steps == whole[..depth])
  }
}

fn parse_end(edit input: Scanner) -> End {
  if keyword(edit input, "first") { return :first }
  if keyword(edit input, "last") { return :last }
  fail input.error("expected `first` or `last`")
}

table scale_of(kind: Kind) -> Scale? {
  :basic(:text) or :basic(:date) or :basic(:uuid) or :one_of(_) => :text
  :basic(:int) or :basic(:number)  => :number
  :basic(:timestamp)               => :instant
  :basic(:bool)                    => :truth
  :basic(:any) or :list or :object => none
}

// Reads what follows the word `unique`.
pub fn parse_unique(edit input: Scanner, shape: [ValueRule]) -> UniqueRule {
  list = require_list(input, selectors.parse(edit input, "$"), shape)
  tokens.expect_keyword(edit input, "by")
  key = selectors.parse_single(edit input, "@")
  _ = key.look_up(input, shape, list.then(:each_item))
  UniqueRule { list, key: key.selector }
}

// Reads what follows the word `count`. `pages` may come later in the route, so the list of a count
// that's per page is added to `per_page`, with the position of those words.
pub fn parse_count(
  edit input: Scanner,
  shape: [ValueRule],
  edit per_page: List<Written>,
) -> CountRule {
  list = require_list(input, selectors.parse_single(edit input, "$"), shape)
  input.expect_token("=")
  total = selectors.parse_single(edit input, "$")
  if total.look_up(input, shape).kind is not :basic(:int | :number) {
    fail input.error_at(total.offset, "this isn't a number")
  }

  offset = tokens.mark(edit input)
  is_per_page = keyword(edit input, "per")
  if is_per_page {
    tokens.expect_keyword(edit input, "page")
    per_page.push(Written { selector: list, offset })
  }

  CountRule { list, total: total.selector, is_per_page }
}

// Reads what follows the word `pages`.
pub fn parse_pages(edit input: Scanner, route: Route) -> PageRule {
  written = selectors.parse_single(edit input, "$")
  list = require_list(input, written, route.shape)
  form = parse_form(edit input, route)
  if form is :by(_, :number(_) | :offset)
      and written.look_up(input, route.shape).is_nonempty
      and not can_be_missing(list, route.shape) {
    fail input.error_at(written.offset, "this list is nonempty, so no page could end it")
  }

  // allow(slow-guard): it's a selector's few steps, once for each route.
  PageRule { list, path: route.path, form }
}

// Whether the value at this place, or an object that holds it, may be absent or null.
fn can_be_missing(place: Selector, shape: [ValueRule]) -> Bool {
  shape.any(
    rule => rule.selector.holds(place)
      and (rule.expectation.is_optional or rule.expectation.is_nullable)
  )
}

fn parse_form(edit input: Scanner, route: Route) -> Form {
  if keyword(edit input, "through") {
    next = selectors.parse_single(edit input, "$")
    if next.look_up(input, route.shape).kind is not :basic(:text) {
      fail input.error_at(next.offset, "an address has to be of type `text`")
    }

    // allow(slow-guard): it's a selector's few steps, once for each route.
    return :through(next.selector)
  }

  if not keyword(edit input, "by") { fail input.error("expected `by` or `through`") }

  start = tokens.mark(edit input)
  parameter = if input.peek() == '"' {
    tokens.quoted(edit input)
  } else {
    tokens.name(edit input, "a parameter's name")
  }

  if parameter.is_empty() {
    fail input.error_at(start, "a parameter's name can't be empty")
  }

  if route.path.has_in_query(parameter) {
    fail input.error_at(start, "this parameter is already in the path's query")
  }

  :by(parameter, parse_value(edit input, route.shape))
}

fn parse_value(edit input: Scanner, shape: [ValueRule]) -> Value {
  if input.eat_token("=") {
    cursor = selectors.parse_single(edit input, "$")
    if cursor.look_up(input, shape).kind is :list | :object | :basic(:bool | :any) {
      fail input.error_at(cursor.offset, "a cursor has to be a text or a number")
    }

    // allow(slow-guard): it's a selector's few steps, once for each route.
    return :cursor(cursor.selector)
  }

  if keyword(edit input, "from") {
    start = tokens.mark(edit input)
    first = tokens.name(edit input, "the first page's number").to_int()
      else fail input.error_at(start, "expected the first page's number")
    return :number(first)
  }

  if not keyword(edit input, "as") { fail input.error("expected `=`, `from` or `as offset`") }
  tokens.expect_keyword(edit input, "offset")
  :offset
}

fn require_list(input: Scanner, written: Written, shape: [ValueRule]) -> Selector {
  if written.look_up(input, shape).kind != :list {
    fail input.error_at(written.offset, "this isn't a list")
  }

  written.selector
}
