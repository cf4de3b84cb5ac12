// The listings of a finished crawl: which pages came, and whether they were all seen.
import ./contract { Route }
import ./evidence { Finding, Gap, Judgment, Look }
import ./exchange { Exchange }
import ./paging { PageRule }
import ./selector { Selector, Spot }
import ./values

// The pages that were asked for, starting from one address. A route without `pages` has just one.
pub type Listing { pub readonly address: Str, pub readonly pages: [Exchange] }
  // No page is missing between the first and the last.
  claim @pages.size > 0 and @address == @pages[0].address
  claim every at in 1..@pages.size { leads_to(@pages[at - 1], @pages[at]) }

// Divides a route's exchanges into its listings.
pub fn split(exchanges: [Exchange]) -> List<Listing> {
  claim identical(result.flat_map(each => each.pages), exchanges)

  // A listing starts at each exchange that the one before doesn't lead to.
  claim every at, exchange in exchanges {
    at > 0 and leads_to(exchanges[at - 1], exchange)
      or result.any(each => identical(each.pages[0], exchange))
  }

  claim if start_apart(exchanges) { result.all_distinct(each => each.address) }

  var listings = List<Listing>(), start = 0
  for at, page in exchanges {
    invariant start <= at and (at < exchanges.size or start == at)
    invariant identical(listings.flat_map(each => each.pages), exchanges[..start])

    invariant every i in 0..start {
      i > 0 and leads_to(exchanges[i - 1], exchanges[i])
        or listings.any(each => identical(each.pages[0], exchanges[i]))
    }

    invariant start == exchanges.size or not is_led_to(exchanges, start)
    invariant every each in listings {
      any i in 0..start {
        not is_led_to(exchanges, i) and exchanges[i].address == each.address
      }
    }

    if at + 1 < exchanges.size and leads_to(page, exchanges[at + 1]) { continue }
    listings.push(Listing { address: exchanges[start].address, pages: exchanges[start..at + 1] })
    start = at + 1
  }

  listings
}

pub spec fn is_led_to(exchanges: [Exchange], at: Int) -> Bool {
  0 < at < exchanges.size and leads_to(exchanges[at - 1], exchanges[at])
}

// Whether the exchanges that start listings all have different addresses.
pub spec fn start_apart(exchanges: [Exchange]) -> Bool {
  every j in 0..exchanges.size {
    every i in 0..j {
      is_led_to(exchanges, i)
        or is_led_to(exchanges, j)
        or exchanges[i].address != exchanges[j].address
    }
  }
}

fn leads_to(page: Exchange, next: Exchange) -> Bool {
  page.sequel is :next_page(path, _) and Str(path) == next.address
}

pub fn Listing.first(self) -> read Exchange { @pages[0] }

pub fn Listing.last(self) -> read Exchange { @pages[@pages.size - 1] }

pub fn Listing.is_complete(self) -> Bool { @last().sequel is :end }

// The bodies of the pages that came.
pub fn Listing.bodies(self, route: Route) -> List<Spot> {
  from self
  claim identical(result, @pages.filter_map(page => match page.body(route) {
    :usable(body) => some(body)
    :unusable(_) => none
  }))

  var bodies = List<Spot>()
  for page in @pages {
    if page.body(route) is :usable(body) { bodies.push(body) }
  }

  bodies
}

// The bodies that a link looks in. `is_whole` is false if pages that it would look in are missing.
pub type Reading = usable(bodies: List<Spot>, is_whole: Bool) | unusable(Gap)

// What a link to this listing can see of the places that `there` picks.
pub fn Listing.reading(self, route: Route, there: Selector) -> Reading {
  from self

  // Only the paged list's items are read on every page.
  claim if route.paged_list_of(there) is none {
    match @first().body(route) {
      :usable(first) => result is :usable([body], true) and identical(body, first)
      :unusable(gap) => result is :unusable(why) and why == gap
    }
  }

  // There a page is only left out if it has no items and another has some. The pages are only taken
  // for all that there are if the listing is complete.
  claim if route.paged_list_of(there) is some(list) {
    match result {
      :usable(bodies, is_whole) => is_whole == @is_complete()
        and (every body in bodies { @bodies(route).any(each => identical(each, body)) })
        and every body in @bodies(route) {
          bodies.any(each => identical(each, body))
            or not has_items(list, body) and bodies.any(each => has_items(list, each))
        }
      :unusable(gap) => gap == :incomplete
        and not @is_complete()
        and not @bodies(route).any(body => has_items(list, body))
    }
  }

  list = route.paged_list_of(there) else {
    return match @first().body(route) {
      :usable(body) => :usable([body], true)
      :unusable(gap) => :unusable(gap)
    }
  }

  // A page adds only its items, so its lack of them is only worth telling if no page has any.
  bodies = @bodies(route)
  filled = bodies.filter(body => has_items(list, body))
  if not filled.is_empty() { return :usable(filled, @is_complete()) }
  if @is_complete() { :usable(bodies, true) } else { :unusable(:incomplete) }
}

fn has_items(list: Selector, body: Spot) -> Bool { values.item_count(list.select_one(body)) > 0 }

// Passes over an item that links here, when there's nothing to read.
pub fn Listing.pass_over_body(self, gap: Gap) -> Judgment {
  Judgment { findings: [:passed_over("the body of {@first().request()}", gap)], witness: @address }
}

// Passes over what an incomplete listing would have gone on with.
pub fn Listing.pass_over_rest(self, list: Selector) -> Look {
  Look { request: @last().request(), finding: :passed_over(list.text_from("$"), :incomplete) }
}

pub fn Listing.judge_paging(self, rule: PageRule) -> Look {
  claim result.request == @last().request()
  claim match @last().sequel {
    :end => if @pages.size >= 2 {
      result.finding is :held
    } else {
      result.finding is :passed_over(_, _)
    }
    :dead_end(place, problem) => result.finding == :violated(place, problem)
    :out_of_reach(place) => result.finding == :passed_over(place, :out_of_reach)
    :next_page(_, _) | :unknown => result.finding is :passed_over(_, :incomplete)
  }

  finding: Finding = match @last().sequel {
    :end => if @pages.size > 1 { :held } else { :passed_over(rule.list.text_from("$"), :one_page) }
    :dead_end(place, problem) => :violated(place, problem)
    :out_of_reach(place) => :passed_over(place, :out_of_reach)
    :next_page(_, _) | :unknown => return @pass_over_rest(rule.list)
  }

  Look { request: @last().request(), finding }
}
