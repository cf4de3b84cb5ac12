// What stays true while the crawl goes on.
part of crawl

spec fn are_among(offers: [Offer], all: [Offer]) -> Bool {
  every offer in offers { is_among(offer.target, offer.call, all) }
}

spec fn is_on_course(contract: Contract, pending: Queues) -> Bool {
  all_keep_rules(contract, pending.exchanges())
    and were_followed(contract, pending.offered, pending.exchanges())
}

// Whether all that the exchanges lead to has been offered.
spec fn were_followed(contract: Contract, offered: [Offer], exchanges: [List<Exchange>]) -> Bool {
  opaque
  every source, answers in exchanges {
    every exchange in answers { was_followed(contract, offered, source, exchange) }
  }
}

spec fn was_followed(
  contract: Contract,
  offered: [Offer],
  source: Size,
  exchange: Exchange,
) -> Bool {
  exchange.argument_sets.size > 0
    and (exchange.next_key() is none
      or exchange.next_key() is some(key) and queues.has_later_page(offered, source, key))
    and every arguments in exchange.argument_sets {
      are_among(leads(contract, source, exchange, arguments), offered)
    }
}

spec fn all_keep_rules(contract: Contract, exchanges: [List<Exchange>]) -> Bool {
  exchanges.size == contract.routes.size
    and every index, route in contract.routes { keep_rules(route, exchanges[index]) }
}

// What one route's exchanges have to meet, wherever they lead.
spec fn keep_rules(route: Route, exchanges: [Exchange]) -> Bool {
  gives_up_rightly(route, exchanges)
    and every exchange in exchanges { has_fit_start(route, exchange) }
}

// Only on a route that's paged by address does a next page tell where its listing started.
spec fn has_fit_start(route: Route, exchange: Exchange) -> Bool {
  route.is_paged_by_address() or exchange.next_key()?.start is none
}

// Whether the only later page among these offers is the exchange's next, and that's among them.
spec fn are_from(offers: [Offer], source: Int, exchange: Exchange) -> Bool {
  (every offer in offers {
    offer.call.before.pages == 0
      or offer.target == source and exchange.next_key() == offer.call.key()
  })
    and (exchange.next_key() is none
      or offers.any(offer => offer.target == source and offer.call.before.pages > 0))
}

// Whether the task has added the exchange at `at` to its route's, or else added to that exchange.
spec fn has_done(
  route: Route,
  task: Task,
  at: Size,
  before: [Exchange],
  after: [Exchange],
) -> Bool {
  queue.gains_identifiers(before, after, at, task.call)
    or at == before.size
      and at < after.size
      and identical(after, before + [after[at]])
      and after[at].is_new_for(task.call)
      and has_fit_start(route, after[at])
      and (after[at].outcome is :left_out(:no_answers)) == has_five_unanswered(route, before, at)
}

// Doing a task, and offering what its exchange then leads to, keeps the crawl on course.
proof fn stays_on_course(contract: Contract, before: Queues, after: Queues, task: Task, at: Size) {
  spec (target, was, now) = (task.target, before.exchanges(), after.exchanges())

  require is_on_course(contract, before) and target < was.size and was.size == now.size
  require identical(now, was.with_item_at(target, now[target]))
  require has_done(contract.routes[target], task, at, was[target], now[target])

  spec offers = leads(contract, target, now[target][at], task.call.arguments)

  require identical(after.offered, before.offered + offers)
    and are_from(offers, target, now[target][at])

  claim is_on_course(contract, after)

  rules_stay_kept(contract.routes[target], task, at, was[target], now[target])
  stays_followed(contract, before.offered, was, now, task, at)
}

proof fn rules_stay_kept(
  route: Route,
  task: Task,
  at: Size,
  before: [Exchange],
  after: [Exchange],
) {
  require keep_rules(route, before) and has_done(route, task, at, before, after)
  claim keep_rules(route, after)
}

proof fn stays_followed(
  contract: Contract,
  offered: [Offer],
  was: [List<Exchange>],
  now: [List<Exchange>],
  task: Task,
  at: Size,
) {
  spec target = task.target

  require were_followed(contract, offered, was)
    and target < was.size
    and was.size == now.size
    and was.size == contract.routes.size
  require identical(now, was.with_item_at(target, now[target]))
  require has_done(contract.routes[target], task, at, was[target], now[target])

  spec offers = leads(contract, target, now[target][at], task.call.arguments)

  require are_from(offers, target, now[target][at])

  claim were_followed(contract, offered + offers, now)

  prove every source, answers in was {
    every exchange in answers { was_followed(contract, offered + offers, source, exchange) }
  }

  if at < was[target].size {
    prove every arguments in was[target][at].argument_sets {
      are_among(leads(contract, target, now[target][at], arguments), offered + offers)
    } by {
      lead_alike(contract, target, was[target][at], now[target][at], arguments)
    }
  }

  prove was_followed(contract, offered + offers, target, now[target][at])
}

// An exchange's other identifiers make no difference to where one set leads.
proof fn lead_alike(
  contract: Contract,
  source: Size,
  before: Exchange,
  after: Exchange,
  arguments: Arguments,
) {
  require source < contract.routes.size and after.has_answer_of(before)
  claim identical(
    leads(contract, source, after, arguments),
    leads(contract, source, before, arguments),
  )
}

proof fn follows_all(contract: Contract, offered: [Offer], exchanges: [List<Exchange>]) {
  require were_followed(contract, offered, exchanges)
  require every offer in offered { is_answered(offer, exchanges) }
  claim follows_every_lead(contract, exchanges)
}
