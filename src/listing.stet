// A listing's pages: how each leads to the next, and whether they were all seen.
import web
import ./contract { Route }
import ./evidence { Finding, Gap, Look }
import ./exchange { Exchange, Sequel }
import ./link
import ./next_page
import ./paging { PageRule, Progress, Value }
import ./selector { Selector, Spot }
import ./values { blames, presence }

// The pages that were asked for, starting from one address. A route without `pages` has just one.
pub type Listing { pub readonly address: Str, pub readonly pages: [Exchange] }
  // No page is missing between the first and the last.
  claim @pages.size > 0 and @address == @pages[0].address
  claim every at in 1..@pages.size { leads_to(@pages[at - 1], @pages[at]) }

// Divides a route's exchanges into its listings.
pub fn split(exchanges: [Exchange]) -> List<Listing> {
  claim identical(result.flat_map(each => each.pages), exchanges)

  // A listing starts at each exchange that the one before doesn't lead to.
  claim every at, exchange in exchanges {
    at > 0 and leads_to(exchanges[at - 1], exchange)
      or result.any(each => identical(each.pages[0], exchange))
  }

  claim if start_apart(exchanges) { result.all_distinct(each => each.address) }

  var listings = List<Listing>(), start = 0
  for at, page in exchanges {
    invariant start <= at and (at < exchanges.size or start == at)
    invariant identical(listings.flat_map(each => each.pages), exchanges[..start])

    invariant every i in 0..start {
      i > 0 and leads_to(exchanges[i - 1], exchanges[i])
        or listings.any(each => identical(each.pages[0], exchanges[i]))
    }

    invariant start == exchanges.size or not is_led_to(exchanges, start)
    invariant every each in listings {
      any i in 0..start {
        not is_led_to(exchanges, i) and exchanges[i].address == each.address
      }
    }

    if at + 1 < exchanges.size and leads_to(page, exchanges[at + 1]) { continue }
    listings.push(Listing { address: exchanges[start].address, pages: exchanges[start..at + 1] })
    start = at + 1
  }

  listings
}

pub spec fn is_led_to(exchanges: [Exchange], at: Int) -> Bool {
  0 < at < exchanges.size and leads_to(exchanges[at - 1], exchanges[at])
}

// Whether the exchanges that start listings all have different addresses.
pub spec fn start_apart(exchanges: [Exchange]) -> Bool {
  every j in 0..exchanges.size {
    every i in 0..j {
      is_led_to(exchanges, i)
        or is_led_to(exchanges, j)
        or exchanges[i].address != exchanges[j].address
    }
  }
}

fn leads_to(page: Exchange, next: Exchange) -> Bool {
  page.sequel is :next_page(path, _) and Str(path) == next.address
}

pub fn Listing.first(self) -> read Exchange { @pages[0] }

pub fn Listing.last(self) -> read Exchange { @pages[@pages.size - 1] }

pub fn Listing.is_complete(self) -> Bool { @last().sequel is :end }

// The bodies of the pages that came.
pub fn Listing.bodies(self, route: Route) -> List<Spot> {
  from self
  claim identical(result, @pages.filter_map(page => match page.body(route) {
    :usable(body) => some(body)
    :unusable(_) => none
  }))

  var bodies = List<Spot>()
  for page in @pages {
    if page.body(route) is :usable(body) { bodies.push(body) }
  }

  bodies
}

// The bodies that a link looks in. `is_whole` is false if pages that it would look in are missing.
pub type Reading = usable(bodies: List<Spot>, is_whole: Bool) | unusable(Gap)

// What a link to this listing can see of the places that `there` picks.
pub fn Listing.reading(self, route: Route, there: Selector) -> Reading {
  from self

  // Only the paged list's items are read on every page.
  claim if route.paged_list_of(there) is none {
    match @first().body(route) {
      :usable(first) => result is :usable([body], true) and identical(body, first)
      :unusable(gap) => result is :unusable(why) and why == gap
    }
  }

  // There a page is only left out if it has no items and another has some. The pages are only taken
  // for all that there are if the listing is complete.
  claim if route.paged_list_of(there) is some(list) {
    match result {
      :usable(bodies, is_whole) => is_whole == @is_complete()
        and (every body in bodies { @bodies(route).any(each => identical(each, body)) })
        and every body in @bodies(route) {
          bodies.any(each => identical(each, body))
            or not has_items(list, body) and bodies.any(each => has_items(list, each))
        }
      :unusable(gap) => gap == :incomplete
        and not @is_complete()
        and not @bodies(route).any(body => has_items(list, body))
    }
  }

  list = route.paged_list_of(there) else {
    return match @first().body(route) {
      :usable(body) => :usable([body], true)
      :unusable(gap) => :unusable(gap)
    }
  }

  // A page adds only its items, so its lack of them is only worth telling if no page has any.
  bodies = @bodies(route)
  filled = bodies.filter(body => has_items(list, body))
  if not filled.is_empty() { return :usable(filled, @is_complete()) }
  if @is_complete() { :usable(bodies, true) } else { :unusable(:incomplete) }
}

fn has_items(list: Selector, body: Spot) -> Bool { values.item_count(list.select_one(body)) > 0 }

// Passes over what an incomplete listing would have gone on with.
pub fn Listing.pass_over_rest(self, list: Selector) -> Look {
  Look { request: @last().request(), finding: :passed_over(list.text_from("$"), :incomplete) }
}

pub fn Listing.judge_paging(self, rule: PageRule) -> Look {
  claim result.request == @last().request()
  claim match @last().sequel {
    :end => if @pages.size >= 2 {
      result.finding is :held
    } else {
      result.finding is :passed_over(_, _)
    }
    :dead_end(place, problem) => result.finding == :violated(place, problem)
    :out_of_reach(place) => result.finding == :passed_over(place, :out_of_reach)
    :next_page(_, _) | :unknown => result.finding is :passed_over(_, :incomplete)
  }

  finding: Finding = match @last().sequel {
    :end => if @pages.size > 1 { :held } else { :passed_over(rule.list.text_from("$"), :one_page) }
    :dead_end(place, problem) => :violated(place, problem)
    :out_of_reach(place) => :passed_over(place, :out_of_reach)
    :next_page(_, _) | :unknown => return @pass_over_rest(rule.list)
  }

  Look { request: @last().request(), finding }
}

// What follows `page`. `earlier` is the pages before it in its listing, and `item_count` is how
// many items they had.
pub fn sequel(
  site: web.Site,
  route: Route,
  page: Exchange,
  earlier: [Exchange],
  item_count: Size,
) -> Sequel {
  // A page that wasn't seen says nothing of the rest.
  claim route.paging is none or page.body(route) is :usable(_) or result is :unknown

  // One that was is the last just if it has no cursor or address, or else no items, and breaks
  // neither's type. The listing only stops without a reason at a page that does break one.
  claim if route.paging is some(rule) and page.body(route) is :usable(body) {
    is_sound =
      not breaks_type(route, rule.marker(), body) and not breaks_type(route, rule.list, body)
    (result is :end) == (is_sound and says_end(rule, body))
      and if is_sound { result is not :unknown } else { result is not :next_page(_, _) }
  }

  // Only the parameter's value differs from page to page, and it's the one that the form gives. Or
  // the next page is at the address that this one gives, and has the first one's path.
  claim if result is :next_page(path, before) {
    route.paging is some(rule)
      and page.body(route) is :usable(body)
      and before.pages == earlier.size + 1
      and before.items == item_count + values.item_count(rule.list.select_one(body))
      and before.start
        == (if rule.form is :through(_) { some(page.start else page.address) } else { none })
      and match rule.form {
        :by(parameter, value) => next_value(value, body, before) is some(text)
          and rule.path.with_query(parameter, text).fill(page.arguments) == path
        :through(place) => place.select_one(body).value is some(:text(given))
          and rule.path.fill(page.arguments) is some(first)
          and next_page.resolve(site, first, given) == path
          and next_page.has_path_of(Str(path), Str(first))
      }
  }

  // No cursor or address leads back to a page that the listing has requested.
  claim if result is :next_page(path, _) and route.paging is some(rule) {
    rule.form is :by(_, :number(_) | :offset)
      or page.address != path and earlier.all(each => each.address != path)
  }

  // An address is only a dead end if it's malformed, or leads back to such a page. Any other that
  // can't be followed is out of reach, and nothing else is.
  claim if route.paging is some(rule)
      and rule.form is :through(place)
      and page.body(route) is :usable(body)
      and not breaks_type(route, place, body)
      and not says_end(rule, body) {
    marker = place.select_one(body)
    marker.value is some(:text(given))
      and rule.path.fill(page.arguments) is some(first)
      and match next_page.resolve(site, first, given) {
        some(path) => result is :next_page(_, _) | :unknown
          or result is :dead_end(_, _)
            and (page.address == path or earlier.any(each => each.address == path))
        none => if next_page.is_malformed(given) {
          result is :dead_end(_, _)
        } else {
          result == :out_of_reach(marker.place)
        }
      }
  }

  claim if result is :dead_end(_, _) | :out_of_reach(_)
      and route.paging is some(rule)
      and page.body(route) is :usable(body) {
    not breaks_type(route, rule.marker(), body) and not says_end(rule, body)
  }

  claim route.is_paged_by_address() or result is not :out_of_reach(_)

  // A dead end is at the place of the cursor or the address, or else the list's.
  claim if result is :dead_end(place, problem) {
    route.paging is some(rule)
      and page.body(route) is :usable(body)
      and blames(:violated(place, problem), rule.marker().select_one(body))
  }

  rule = route.paging else return :end
  :usable(body) = page.body(route) else return :unknown
  if breaks_type(route, rule.marker(), body) { return :unknown }

  list = rule.list.select_one(body)
  is_list_sound = not breaks_type(route, rule.list, body)
  before = Progress {
    pages: earlier.size + 1,
    items: item_count + values.item_count(list),
    start: if rule.form is :through(_) { page.start else page.address } else { none },
  }

  if says_end(rule, body) {
    return if is_list_sound { :end } else { :unknown }
  }

  path = next_path(site, rule, page, body, before) else return not_followed(rule, body)

  if repeated(route, rule, page, earlier, path) is some(reason) {
    return dead_end(rule, body, reason)
  }

  if is_list_sound { :next_page(path, before) } else { :unknown }
}

fn dead_end(rule: PageRule, body: Spot, reason: Str) -> Sequel {
  marker = rule.marker().select_one(body)
  :dead_end(marker.place, "is {values.describe(marker.value)}{reason}")
}

// What follows a page whose address can't be followed. Only a malformed one is the service's fault.
fn not_followed(rule: PageRule, body: Spot) -> Sequel {
  marker = rule.marker().select_one(body)
  if marker.value is some(:text(given)) and next_page.is_malformed(given) {
    return dead_end(rule, body, ", which can't be followed: it isn't a well-formed address")
  }

  :out_of_reach(marker.place)
}

// The request for the page after `page`, or none if that gives an address that can't be followed.
fn next_path(site: web.Site, rule: PageRule, page: Exchange, body: Spot, before: Progress) -> Url? {
  match rule.form {
    :by(parameter, value) => {
      text = next_value(value, body, before) else panic("a sound cursor is a text or a number")
      path = rule.path.with_query(parameter, text).fill(page.arguments)
        else panic("a query can hold any value")
      some(path)
    }
    :through(place) => {
      some(:text(given)) = place.select_one(body).value else panic("a sound address is a text")
      first = rule.path.fill(page.arguments) else panic("the listing has a first page")
      next_page.resolve(site, first, given)
    }
  }
}

// Says how, if `page` goes back to a cursor or an address that has been used, or has the same items
// as the last.
fn repeated(route: Route, rule: PageRule, page: Exchange, earlier: [Exchange], next: Url) -> Text? {
  address = Str(next)
  if rule.form is :by(_, :cursor(_)) | :through(_) {
    user = if page.address == address {
      page.request()
    } else {
      (try earlier.first_where(each => each.address == address)).request()
    }

    how: Str = if rule.form is :through(_) { "requested as" } else { "used in" }
    return ", which was already {how} {user}"
  }

  previous = try earlier.last()
  if items_of(route, rule, previous) != items_of(route, rule, page) { return none }
  ", the same as in {previous.request()}"
}

fn items_of(route: Route, rule: PageRule, page: Exchange) -> Text? {
  :usable(body) = page.body(route) else return none
  values.identity(rule.list.select_one(body))
}

fn says_end(rule: PageRule, body: Spot) -> Bool {
  claim result == match rule.form {
    :by(_, :cursor(place)) | :through(place) =>
      presence(place.select_one(body).value) is :absent | :null | :empty
    :by(_, :number(_) | :offset) => not (rule.list.select_one(body)
        is Spot { value: some(:list(items)), is_reached: true, .. }
      and items.size > 0)
  }

  match rule.form {
    :by(_, :cursor(place)) | :through(place) => presence(place.select_one(body).value) != :filled
    :by(_, :number(_) | :offset) => values.item_count(rule.list.select_one(body)) == 0
  }
}

// The parameter's value for the page that comes after this much of the listing.
fn next_value(value: Value, last_body: Spot, before: Progress) -> Text? {
  match value {
    :cursor(cursor) => link.identifier(cursor.select_one(last_body))
    :number(first) => "{i128(first) + before.pages}"
    :offset => "{before.items}"
  }
}

// Whether the value at this place, or an object that holds it, breaks its own type.
fn breaks_type(route: Route, place: Selector, body: Spot) -> Bool {
  route.shape.any(
    rule => rule.selector.holds(place)
      and rule.expectation.judge(rule.selector.select_one(copy body)) is :violated(_, _)
  )
}
