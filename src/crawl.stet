// Calls every route that identifiers can be found for, and keeps the answers.
import web
import ./address { Arguments }
import ./contract { Contract, Route, Status }
import ./evidence { Usable }
import ./exchange { Exchange, Outcome }
import ./link { Call }
import ./listing
import ./next_page
import ./plan
import ./queue
import ./queues { Offer, Queues, Task, is_among, is_answered }
import ./reply { Reply }
import ./selector { Spot }

part proofs/crawl

pub type Crawl {
  pub readonly order: List<Size>,  // the routes that links can reach, in their calling order
  pub readonly exchanges: List<List<Exchange>>,  // for each route, as the contract lists them
}
  // No two of a route's listings start at one address, however it's paged.
  claim every answers in @exchanges { listing.split(answers).all_distinct(each => each.address) }

// `sample` is the most requests that one route may get. `get` is given an address at `site` and its
// promised status. It returns none, and sends nothing, once the service has asked for too long a
// wait.
pub fn run(
  contract: Contract,
  site: web.Site,
  sample: Int?,
  get: fn(Url, Status) -> Reply?,
) -> Crawl {
  claim result.exchanges.size == contract.routes.size

  // Each request is to a fixed route, or to where the answer to an earlier one leads.
  claim before visit(target, call, _, _, _, _) { is_due(target, call, contract) }

  // And an answer only leads on with identifiers that led to it.
  claim before leads(_, source, exchange, arguments) {
    was_visited(source, exchange)
      and last Queues.next returned some(task)
      and is_due(source, task.call, contract)
      and exchange.answers(task.call)
      and identical(task.call.arguments, arguments)
  }

  claim before visit(_, call, _, _, _, _) {
    last Queues.next returned some(task) and task.call.path == call.path
  }

  // No answer is made up, or filed under another route.
  claim were_visited(result.exchanges)

  // Without a sample, every fixed route is visited, and so is every address that an answer leads
  // to, with any of the identifiers that led to it.
  claim if sample is none {
    every index, route in contract.routes {
      not route.path.parameters().is_empty() or result.exchanges[index].size > 0
    }
  }

  claim if sample is none { follows_every_lead(contract, result.exchanges) }

  // No route is called twice with one key, or more often than the sample allows.
  claim every answers in result.exchanges {
    answers.all_distinct(each => each.key())
      and (sample is none or sample is some(most) and answers.size <= max(most, 0))
  }

  // So only a route whose pages give addresses can be called twice with one address.
  claim every index, route in contract.routes {
    route.is_paged_by_address() or result.exchanges[index].all_distinct(each => each.address)
  }

  // A route gets no more just when five of its requests in a row have gone unanswered.
  claim every index, route in contract.routes { gives_up_rightly(route, result.exchanges[index]) }

  order = plan.calling_order(contract.routes.map(route => plan.Stop {
    needs_identifiers: needs_identifiers(route),
    targets: route.links.map(link => link.target),
  }))

  first_calls = starts(contract)
  var pending = Queues(contract.routes.size, order, sample)
  pending.offer_all(first_calls)
  while pending.next() is some(task) {
    invariant pending.sample == sample and are_among(first_calls, pending.offered)
    invariant every offer in pending.offered { is_due(offer.target, offer.call, contract) }
    invariant were_visited(pending.exchanges()) and is_on_course(contract, pending)

    spec before = pending
    Task { errand, target, call } = task
    at = match errand {
      :request => {
        earlier = pending.exchanges_of(target)
        pending.record(task, visit(target, call, contract.routes[target], earlier, site, get))
      }
      :pass_on => pending.add_identifiers(task) else continue
    }

    offers = leads(contract, target, pending.exchanges_of(target)[at], call.arguments)
    pending.offer_all(offers)
    proof stays_on_course(contract, before, pending, task, at)
  }

  spec offered = pending.offered
  exchanges = pending.into_exchanges()
  proof if sample is none { follows_all(contract, offered, exchanges) }
  Crawl { order, exchanges }
}

// Every request is made here. `_target` says which route it's for, so that claims can ask.
// `earlier` is all of that route's exchanges so far.
fn visit(
  _target: Size,
  call: Call,
  route: Route,
  earlier: [Exchange],
  site: web.Site,
  get: fn(Url, Status) -> Reply?,
) -> Exchange {
  claim result.is_new_for(call)
  claim has_fit_start(route, result)
  claim if gives_up_rightly(route, earlier) {
    (result.outcome is :left_out(:no_answers)) == has_five_unanswered(route, earlier, earlier.size)
  }

  // What follows it in its listing is worked out from this very answer.
  claim result.sequel == next_page.sequel(
    site,
    route,
    call,
    Exchange { ..result, sequel: :unknown },
    earlier.last_items(call.before.pages),
  )

  claim result.outcome is :left_out(:no_answers)
    or (result.outcome is :left_out(:long_listing)) == (call.before.pages >= 10_000)

  outcome: Outcome = if has_stopped_answering(route, earlier) {
    :left_out(:no_answers)
  } else if call.before.pages >= most_pages {
    :left_out(:long_listing)
  } else if get(call.path, route.status) is some(reply) {
    :sent(reply)
  } else {
    :left_out(:long_wait)
  }

  var exchange = Exchange {
    address: Str(call.path),
    start: call.before.start,
    argument_sets: [call.arguments],
    outcome,
  }

  exchange.sequel =
    next_page.sequel(site, route, call, exchange, earlier.last_items(call.before.pages))
  exchange
}

const most_unanswered = 5
const most_pages = 10_000

fn has_stopped_answering(route: Route, earlier: [Exchange]) -> Bool {
  claim if gives_up_rightly(route, earlier) {
    result == has_five_unanswered(route, earlier, earlier.size)
  }

  earlier.last() is some(Exchange { outcome: :left_out(:no_answers), .. })
    or earlier.size >= most_unanswered
      and earlier.last_items(most_unanswered).all(each => each.shortfall(route) is not none)
}

fn needs_identifiers(route: Route) -> Bool { not route.path.parameters().is_empty() }

// The calls to the routes that need no identifiers.
fn starts(contract: Contract) -> List<Offer> {
  claim every index, route in contract.routes {
    needs_identifiers(route) or result.any(offer => offer.target == index)
  }

  claim every offer in result { is_fixed(offer.target, offer.call, contract) }

  var offers = List<Offer>()
  for target, route in contract.routes {
    if needs_identifiers(route) { continue }
    path = route.path.fill(Map()) else panic("the parser checks a fixed path")
    offers.push(Offer { target, call: Call { path, arguments: Map() } })
  }

  offers
}

// The calls that an answer from the route at `source` leads to, with one set of its identifiers.
fn leads(
  contract: Contract,
  source: Size,
  exchange: Exchange,
  arguments: Arguments,
) -> List<Offer> {
  // They're just those that its links harvest, and its listing's next page.
  claim identical(
    result,
    (harvested(contract, source, exchange.body(contract.routes[source]), arguments) else [])
      + match exchange.next_page(arguments) {
        some(call) => [Offer { target: source, call }]
        none => []
      },
  )

  claim are_from(result, source, exchange)

  var offers =
    harvested(contract, source, exchange.body(contract.routes[source]), arguments) else []
  if exchange.next_page(arguments) is some(call) { offers.push(Offer { target: source, call }) }
  offers
}

// The calls that an answer's links lead to, or none if its body isn't usable.
fn harvested(
  contract: Contract,
  source: Size,
  answer: Usable<Spot>,
  arguments: Arguments,
) -> List<Offer>? {
  // They're just those that its links harvest.
  claim every offer in (result else []) {
    answer is :usable(body) and any link in contract.routes[source].links {
      link.target == offer.target
        and any harvest in link.harvest(contract.routes[link.target].path, [arguments], body) {
          harvest is :lead(lead) and identical(lead.call, offer.call)
        }
    }
  }

  claim every offer in (result else []) { offer.call.before.pages == 0 }

  claim if answer is :usable(body) {
    every link in contract.routes[source].links {
      every harvest in link.harvest(contract.routes[link.target].path, [arguments], body) {
        if harvest is :lead(lead) { is_among(link.target, lead.call, result else []) }
      }
    }
  }

  :usable(body) = answer else return none

  sets: List<Arguments> = [arguments]
  var offers = List<Offer>()
  for link in contract.routes[source].links {
    for harvest in take link.harvest(contract.routes[link.target].path, sets, copy body) {
      if take harvest is :lead(lead) { offers.push(Offer { target: link.target, call: lead.call }) }
    }
  }

  offers
}

spec fn were_visited(exchanges: [List<Exchange>]) -> Bool {
  every index, answers in exchanges {
    every exchange in answers { was_visited(index, exchange) }
  }
}

// Whether a visit to this route made the exchange, apart from any further sets of identifiers.
spec fn was_visited(index: Int, exchange: Exchange) -> Bool {
  any visit(target, _, _, _, _, _) returned made {
    target == index
      and exchange.has_answer_of(made)
      and exchange.argument_sets.size > 0
      and identical([exchange.argument_sets[0]], made.argument_sets)
  }
}

spec fn is_due(target: Size, call: Call, contract: Contract) -> Bool {
  is_fixed(target, call, contract)
    or any leads(_, _, _, _) returned offers { is_among(target, call, offers) }
}

spec fn gives_up_rightly(route: Route, exchanges: [Exchange]) -> Bool {
  every at, exchange in exchanges {
    (exchange.outcome is :left_out(:no_answers)) == has_five_unanswered(route, exchanges, at)
  }
}

// Whether five in a row went unanswered, among those before `limit`.
spec fn has_five_unanswered(route: Route, exchanges: [Exchange], limit: Int) -> Bool {
  any end in 5..=min(limit, exchanges.size) {
    every at in end - 5..end { exchanges[at].shortfall(route) is not none }
  }
}

spec fn is_fixed(target: Size, call: Call, contract: Contract) -> Bool {
  target < contract.routes.size
    and call.arguments.is_empty()
    and call.before.pages == 0
    and contract.routes[target].path.is_just(Str(call.path))
}

spec fn follows_every_lead(contract: Contract, exchanges: [List<Exchange>]) -> Bool {
  every source, answers in exchanges {
    every exchange in answers {
      exchange.argument_sets.size > 0 and every arguments in exchange.argument_sets {
        every offer in leads(contract, source, exchange, arguments) {
          is_answered(offer, exchanges)
        }
      }
    }
  }
}
