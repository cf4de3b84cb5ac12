// Works out the request that follows a page. If the page gives an address, the service only gets to
// choose its query.
import url
import web
import ./address { Arguments }
import ./contract { Route }
import ./exchange { Exchange, Sequel }
import ./link { Call }
import ./paging { PageRule, Progress, Value }
import ./selector { Selector, Spot }
import ./values { blames, presence }

// What follows `page`, which answers `call`. `earlier` is the pages before it in its listing.
pub fn sequel(
  site: web.Site,
  route: Route,
  call: Call,
  page: Exchange,
  earlier: [Exchange],
) -> Sequel {
  // A page that wasn't seen says nothing of the rest.
  claim route.paging is none or page.body(route) is :usable(_) or result is :unknown

  // One that was is the last just if it has no cursor or address, or else no items, and breaks
  // neither's type. The listing only stops without a reason at a page that does break one.
  claim if route.paging is some(rule) and page.body(route) is :usable(body) {
    is_sound =
      not breaks_type(route, rule.marker(), body) and not breaks_type(route, rule.list, body)
    (result is :end) == (is_sound and says_end(rule, body))
      and if is_sound { result is not :unknown } else { result is not :next_page(_, _) }
  }

  // Only the parameter's value differs from page to page, and it's the one that the form gives. Or
  // the next page is at the address that this one gives, and has the first one's path.
  claim if result is :next_page(path, before) {
    route.paging is some(rule)
      and page.body(route) is :usable(body)
      and before.pages == earlier.size + 1
      and before.items == call.before.items + values.item_count(rule.list.select_one(body))
      and before.start
        == (if rule.form is :through(_) { some(page.start else page.address) } else { none })
      and match rule.form {
        :by(parameter, value) => next_value(value, body, before) is some(text)
          and rule.path.with_query(parameter, text).fill(call.arguments) == path
        :through(place) => place.select_one(body).value is some(:text(given))
          and rule.path.fill(call.arguments) is some(first)
          and resolve(site, first, given) == :request(path)
          and has_path_of(Str(path), Str(first))
      }
  }

  // No cursor or address leads back to a page that the listing has requested.
  claim if result is :next_page(path, _) and route.paging is some(rule) {
    rule.form is :by(_, :number(_) | :offset)
      or page.address != path and earlier.all(each => each.address != path)
  }

  // An address is only a dead end if it's malformed, or leads back to such a page. Any other that
  // can't be followed is out of reach, and nothing else is.
  claim if route.paging is some(rule)
      and rule.form is :through(place)
      and page.body(route) is :usable(body)
      and not breaks_type(route, place, body)
      and not says_end(rule, body) {
    marker = place.select_one(body)
    marker.value is some(:text(given))
      and rule.path.fill(call.arguments) is some(first)
      and match resolve(site, first, given) {
        :request(path) => result is :next_page(_, _) | :unknown
          or result is :dead_end(_, _)
            and (page.address == path or earlier.any(each => each.address == path))
        :malformed => result is :dead_end(_, _)
        :out_of_reach => result == :out_of_reach(marker.place)
      }
  }

  claim if result is :dead_end(_, _) | :out_of_reach(_)
      and route.paging is some(rule)
      and page.body(route) is :usable(body) {
    not breaks_type(route, rule.marker(), body) and not says_end(rule, body)
  }

  claim route.is_paged_by_address() or result is not :out_of_reach(_)

  // A dead end is at the place of the cursor or the address, or else the list's.
  claim if result is :dead_end(place, problem) {
    route.paging is some(rule)
      and page.body(route) is :usable(body)
      and blames(:violated(place, problem), rule.marker().select_one(body))
  }

  rule = route.paging else return :end
  :usable(body) = page.body(route) else return :unknown
  if breaks_type(route, rule.marker(), body) { return :unknown }

  list = rule.list.select_one(body)
  is_list_sound = not breaks_type(route, rule.list, body)
  before = Progress {
    pages: earlier.size + 1,
    items: call.before.items + values.item_count(list),
    start: if rule.form is :through(_) { page.start else page.address } else { none },
  }

  if says_end(rule, body) {
    return if is_list_sound { :end } else { :unknown }
  }

  path = match destination(site, rule, call.arguments, body, before) {
    :request(found) => found
    :malformed =>
      return dead_end(rule, body, ", which can't be followed: it isn't a well-formed address")
    :out_of_reach => return :out_of_reach(rule.marker().select_one(body).place)
  }

  if repeated(route, rule, page, earlier, path) is some(reason) {
    return dead_end(rule, body, reason)
  }

  if is_list_sound { :next_page(path, before) } else { :unknown }
}

fn dead_end(rule: PageRule, body: Spot, reason: Str) -> Sequel {
  marker = rule.marker().select_one(body)
  :dead_end(marker.place, "is {values.describe(marker.value)}{reason}")
}

// Of the addresses that can't be followed, only a malformed one is the service's fault.
type Destination = request(Url) | malformed | out_of_reach

// Where a page with this body leads, if it isn't the last.
fn destination(
  site: web.Site,
  rule: PageRule,
  arguments: Arguments,
  body: Spot,
  before: Progress,
) -> Destination {
  match rule.form {
    :by(parameter, value) => {
      text = next_value(value, body, before) else panic("a sound cursor is a text or a number")
      path = rule.path.with_query(parameter, text).fill(arguments)
        else panic("a query can hold any value")
      :request(path)
    }
    :through(place) => {
      some(:text(given)) = place.select_one(body).value else panic("a sound address is a text")
      first = rule.path.fill(arguments) else panic("the listing has a first page")
      resolve(site, first, given)
    }
  }
}

// Says how, if `page` goes back to a cursor or an address that has been used, or has the same items
// as the last.
fn repeated(route: Route, rule: PageRule, page: Exchange, earlier: [Exchange], next: Url) -> Text? {
  address = Str(next)
  if rule.form is :by(_, :cursor(_)) | :through(_) {
    user = if page.address == address {
      page.request()
    } else {
      (try earlier.first_where(each => each.address == address)).request()
    }

    how: Str = if rule.form is :through(_) { "requested as" } else { "used in" }
    return ", which was already {how} {user}"
  }

  previous = try earlier.last()
  if items_of(route, rule, previous) != items_of(route, rule, page) { return none }
  ", the same as in {previous.request()}"
}

fn items_of(route: Route, rule: PageRule, page: Exchange) -> Text? {
  :usable(body) = page.body(route) else return none
  values.identity(rule.list.select_one(body))
}

fn says_end(rule: PageRule, body: Spot) -> Bool {
  claim result == match rule.form {
    :by(_, :cursor(place)) | :through(place) =>
      presence(place.select_one(body).value) is :absent | :null | :empty
    :by(_, :number(_) | :offset) => not (rule.list.select_one(body)
        is Spot { value: some(:list(items)), is_reached: true, .. }
      and items.size > 0)
  }

  match rule.form {
    :by(_, :cursor(place)) | :through(place) => presence(place.select_one(body).value) != :filled
    :by(_, :number(_) | :offset) => values.item_count(rule.list.select_one(body)) == 0
  }
}

// The parameter's value for the page that comes after this much of the listing.
fn next_value(value: Value, last_body: Spot, before: Progress) -> Text? {
  match value {
    :cursor(cursor) => link.identifier(cursor.select_one(last_body))
    :number(first) => "{i128(first) + before.pages}"
    :offset => "{before.items}"
  }
}

// Whether the value at this place, or an object that holds it, breaks its own type.
fn breaks_type(route: Route, place: Selector, body: Spot) -> Bool {
  route.shape.any(
    rule => rule.selector.holds(place)
      and rule.expectation.judge(rule.selector.select_one(copy body)) is :violated(_, _)
  )
}

// Where `given` leads, in the listing at `site` that starts at `first`.
fn resolve(site: web.Site, first: Url, given: Str) -> Destination {
  claim match result {
    :request(next) => has_path_of(Str(next), Str(first))
    :malformed => is_malformed(given)
    :out_of_reach => not is_malformed(given)
  }

  if request_for(site, first, given) is some(next) { return :request(next) }
  if is_malformed(given) { :malformed } else { :out_of_reach }
}

// Returns none if `given` can't be sent as it's written, or is at another host or path.
fn request_for(site: web.Site, first: Url, given: Str) -> Url? {
  claim if result is some(next) { has_path_of(Str(next), Str(first)) }

  // Every page has the first one's path, so reading from that is reading from the page itself.
  own = site.address_of(address.for_client(first)) else panic("the first page was sent")
  own_path = (Url.raw_parts(own) else panic("a request's address is a URL")).path
  request = try request_at(site, own, own_path, given)
  (path, query) = (Str(first).cut('?').0, Str(request).cut('?').1 else "")
  if query.is_empty() { Url.inside("/", path) } else { Url.inside("/", "{path}?{query}") }
}

// Whether two requests differ only in their queries.
spec fn has_path_of(next: Str, first: Str) -> Bool { next.cut('?').0 == first.cut('?').0 }

// Whether the address has a space, a control character, or a malformed host or port.
fn is_malformed(given: Str) -> Bool {
  if given.chars.any(c => c is '\u{0}'..=' ' | '\u{7f}'..='\u{9f}') { return true }

  // `raw_parts` also refuses a backslash or an odd scheme, so it only gets a start that has a host.
  start = given.cut('\\').0
  (scheme, some(_)) = start.cut_text("//") else return false
  if Url.raw_parts("{scheme}//host")?.host is none { return false }

  host = Url.raw_parts(start)?.host else return true
  not host.is_empty() and Url.host_kind(host.percent_decode() else host) is none
}

// Returns what follows the site's URL in `given`, if that has the host and the path of `own`.
fn request_at(site: web.Site, own: Str, own_path: Str, given: Str) -> Url? {
  has_scheme = (try Url.raw_parts(given)).scheme is not none
  if not (has_scheme or given.starts_with("/") or given.starts_with("?")) { return none }
  if not given.is_ascii() { return none }

  whole = try url.resolve_as_written(own, given)
  parts = try Url.raw_parts(whole)
  if parts.userinfo is not none or names(parts.path) != names(own_path) { return none }

  // This compares the scheme, the host and the port, and leaves out the site's own query.
  site.path_to("{try parts.scheme}://{parts.host_and_port}{own_path}?{parts.query else ""}")
}

// A path's parts. They're decoded, since a service may write as `@` what it was sent as `%40`.
fn names(path: Str) -> List<Text> {
  path.trim_prefix("/").split('/').map(part => part.percent_decode() else part)
}
