// What stays true while the crawl goes on, and why it has followed every lead when it ends.
part of crawl

spec fn are_among(offers: [Offer], all: [Offer]) -> Bool {
  every offer in offers { is_among(offer.target, offer.call, all) }
}

// Whether each call that was given out has an answer, and all that they lead to has been offered.
spec fn were_followed(
  contract: Contract,
  given: [Offer],
  offered: [Offer],
  exchanges: [List<Exchange>],
) -> Bool {
  opaque
  every each in given {
    each.target < exchanges.size and any exchange in exchanges[each.target] {
      exchange.key() == each.call.key()
        and are_among(leads(contract, each.target, exchange, each.call.arguments), offered)
    }
  }
}

spec fn have_keys(exchanges: [List<Exchange>], keys: [List<CallKey>]) -> Bool {
  exchanges.size == keys.size and every index, answers in exchanges {
    answers.size == keys[index].size
      and every at, exchange in answers { exchange.key() == keys[index][at] }
  }
}

proof fn stays_followed(
  contract: Contract,
  given: [Offer],
  offered: [Offer],
  before: [List<Exchange>],
  exchanges: [List<Exchange>],
  index: Size,
  call: Call,
  at: Size,
  offers: [Offer],
) {
  require index < before.size and before.size == exchanges.size and at < exchanges[index].size
  require identical(exchanges, before)
    or identical(exchanges, before.with_item_at(index, before[index] + [exchanges[index][at]]))
  require exchanges[index][at].key() == call.key()
  require identical(offers, leads(contract, index, exchanges[index][at], call.arguments))
  claim if were_followed(contract, given, offered, before) {
    were_followed(contract, given + [Offer { target: index, call }], offered + offers, exchanges)
  }
}

proof fn is_finished(
  contract: Contract,
  given: [Offer],
  offered: [Offer],
  exchanges: [List<Exchange>],
) {
  require were_followed(contract, given, offered, exchanges)
  require every offer in offered { is_answered(offer, exchanges) }
  require every answers in exchanges { answers.all_distinct(each => each.key()) }

  claim follows_every_lead(contract, exchanges)
}

spec fn all_give_up_rightly(contract: Contract, exchanges: [List<Exchange>]) -> Bool {
  exchanges.size == contract.routes.size
    and every index, route in contract.routes { gives_up_rightly(route, exchanges[index]) }
}

proof fn keeps_giving_up_rightly(
  contract: Contract,
  exchanges: [List<Exchange>],
  index: Size,
  next: Exchange,
) {
  require index < exchanges.size and all_give_up_rightly(contract, exchanges)
  require (next.outcome is :left_out(:no_answers))
    == has_five_unanswered(contract.routes[index], exchanges[index], exchanges[index].size)
  claim all_give_up_rightly(contract, exchanges.with_item_at(index, exchanges[index] + [next]))
}

// Only a call to a route that's paged by address tells where its listing started.
spec fn may_start(contract: Contract, target: Int, start: Text?) -> Bool {
  start is none
    or 0 <= target < contract.routes.size and contract.routes[target].is_paged_by_address()
}

spec fn has_fit_starts(contract: Contract, index: Int, exchange: Exchange) -> Bool {
  may_start(contract, index, exchange.start)
    and if exchange.sequel is :next_page(_, before) {
      may_start(contract, index, before.start)
    } else {
      true
    }
}

spec fn all_may_start(contract: Contract, offered: [Offer], exchanges: [List<Exchange>]) -> Bool {
  (every offer in offered { may_start(contract, offer.target, offer.call.before.start) })
    and every index, answers in exchanges {
      every exchange in answers { has_fit_starts(contract, index, exchange) }
    }
}

proof fn keeps_starts(
  contract: Contract,
  offered: [Offer],
  exchanges: [List<Exchange>],
  index: Size,
  exchange: Exchange,
) {
  require index < exchanges.size and all_may_start(contract, offered, exchanges)
  require has_fit_starts(contract, index, exchange)
  claim all_may_start(
    contract,
    offered,
    exchanges.with_item_at(index, exchanges[index] + [exchange]),
  )
}

proof fn offers_may_start(
  contract: Contract,
  offered: [Offer],
  exchanges: [List<Exchange>],
  offers: [Offer],
) {
  require all_may_start(contract, offered, exchanges)
  require every offer in offers { may_start(contract, offer.target, offer.call.before.start) }
  claim all_may_start(contract, offered + offers, exchanges)
}

proof fn keys_are_addresses(contract: Contract, offered: [Offer], exchanges: [List<Exchange>]) {
  require all_may_start(contract, offered, exchanges) and exchanges.size == contract.routes.size
  require every answers in exchanges { answers.all_distinct(each => each.key()) }
  claim every index, route in contract.routes {
    route.is_paged_by_address() or exchanges[index].all_distinct(each => each.address)
  }
}

// Whether the only later page among these offers is the exchange's next, and that's among them.
spec fn are_from(offers: [Offer], source: Int, exchange: Exchange) -> Bool {
  (every offer in offers {
    offer.call.before.pages == 0
      or offer.target == source and exchange.next_key() == offer.call.key()
  })
    and (exchange.next_key() is none
      or offers.any(offer => offer.target == source and offer.call.before.pages > 0))
}

spec fn keeps_pages_together(waiting: [Call], exchanges: [Exchange]) -> Bool {
  // A page that's reached by address comes straight after the one that gave the address,
  (every at, exchange in exchanges { exchange.start is none or listing.is_led_to(exchanges, at) })
    // since the only later page that can be waiting is the last exchange's,
    and (every call in waiting {
      call.before.pages == 0 or exchanges.last() is some(last) and last.next_key() == call.key()
    })
    // and passing on an earlier exchange again doesn't make its next page wait again.
    and every exchange in exchanges {
      if exchange.next_key() is some(key) {
        exchanges.any(each => each.key() == key) or waiting.any(each => each.key() == key)
      }
    }
}

spec fn all_keep_pages_together(waiting: [List<Call>], exchanges: [List<Exchange>]) -> Bool {
  opaque
  waiting.size == exchanges.size
    and every index, answers in exchanges { keeps_pages_together(waiting[index], answers) }
}

proof fn pages_start_together(
  waited: [List<Call>],
  waiting: [List<Call>],
  taken: [List<CallKey>],
  exchanges: [List<Exchange>],
  offers: [Offer],
) {
  require waited.size == exchanges.size and waited.all(each => each.size == 0)
  require exchanges.all(each => each.size == 0) and offers.all(each => each.call.before.pages == 0)
  require queues.are_queued(waited, waiting, taken, offers)
  claim all_keep_pages_together(waiting, exchanges)
}

// One turn. The requests that wait go from `waited` to `left` as `call` is taken, and then to
// `waiting` as its leads are offered.
proof fn pages_stay_together(
  waited: [List<Call>],
  left: [List<Call>],
  waiting: [List<Call>],
  taken: [List<CallKey>],
  before: [List<Exchange>],
  exchanges: [List<Exchange>],
  index: Size,
  call: Call,
  at: Size,
  offers: [Offer],
) {
  require all_keep_pages_together(waited, before) and have_keys(exchanges, taken)
  require index < before.size and before.size == exchanges.size and at < exchanges[index].size
  require exchanges[index][at].key() == call.key() and are_from(offers, index, exchanges[index][at])
  require identical(exchanges, before) and identical(left, waited)
    or identical(exchanges, before.with_item_at(index, before[index] + [exchanges[index][at]]))
      and queues.is_first_taken(waited, left, index, call)
  require queues.are_queued(left, waiting, taken, offers)
  claim all_keep_pages_together(waiting, exchanges)
}

proof fn listings_start_apart(waiting: [List<Call>], exchanges: [List<Exchange>]) {
  require all_keep_pages_together(waiting, exchanges)
  require every answers in exchanges { answers.all_distinct(each => each.key()) }
  claim every answers in exchanges { listing.start_apart(answers) }
}
