// What stays true while the crawl goes on, and why it has followed every lead when it ends.
part of crawl

spec fn is_led_to(
  target: Int,
  call: Call,
  contract: Contract,
  exchanges: [List<Exchange>],
) -> Bool {
  any source, answers in exchanges {
    any exchange in answers { is_among(target, call, leads(contract, source, exchange)) }
  }
}

// Whether the calls that were offered are just the first ones, and those that the answers lead to.
spec fn is_on_track(
  contract: Contract,
  first_calls: [Offer],
  offered: [Offer],
  exchanges: [List<Exchange>],
) -> Bool {
  opaque
  (every offer in offered {
    is_among(offer.target, offer.call, first_calls)
      or is_led_to(offer.target, offer.call, contract, exchanges)
  })
    and (every offer in first_calls { is_among(offer.target, offer.call, offered) })
    and every source, answers in exchanges {
      every exchange in answers {
        every offer in leads(contract, source, exchange) {
          is_among(offer.target, offer.call, offered)
        }
      }
    }
}

spec fn have_keys(exchanges: [List<Exchange>], keys: [List<CallKey>]) -> Bool {
  exchanges.size == keys.size and every index, answers in exchanges {
    answers.size == keys[index].size
      and every at, exchange in answers { exchange.key() == keys[index][at] }
  }
}

proof fn stays_on_track(
  contract: Contract,
  first_calls: [Offer],
  offered: [Offer],
  exchanges: [List<Exchange>],
  index: Size,
  exchange: Exchange,
  offers: [Offer],
) {
  require index < exchanges.size and is_on_track(contract, first_calls, offered, exchanges)
  require identical(offers, leads(contract, index, exchange))
  claim is_on_track(
    contract,
    first_calls,
    offered + offers,
    exchanges.with_item_at(index, exchanges[index] + [exchange]),
  )
}

proof fn is_finished(
  contract: Contract,
  first_calls: [Offer],
  offered: [Offer],
  exchanges: [List<Exchange>],
) {
  require is_on_track(contract, first_calls, offered, exchanges)
  require every offer in offered { is_answered(offer, exchanges) }
  claim follows_every_lead(contract, exchanges)
  claim every offer in first_calls { is_answered(offer, exchanges) }
}

spec fn all_give_up_rightly(contract: Contract, exchanges: [List<Exchange>]) -> Bool {
  exchanges.size == contract.routes.size
    and every index, route in contract.routes { gives_up_rightly(route, exchanges[index]) }
}

proof fn keeps_giving_up_rightly(
  contract: Contract,
  exchanges: [List<Exchange>],
  index: Size,
  next: Exchange,
) {
  require index < exchanges.size and all_give_up_rightly(contract, exchanges)
  require (next.outcome is :left_out(:no_answers))
    == has_five_unanswered(contract.routes[index], exchanges[index], exchanges[index].size)
  claim all_give_up_rightly(contract, exchanges.with_item_at(index, exchanges[index] + [next]))
}

// Only a call to a route that's paged by address tells where its listing started.
spec fn may_start(contract: Contract, target: Int, start: Text?) -> Bool {
  start is none
    or 0 <= target < contract.routes.size and contract.routes[target].is_paged_by_address()
}

spec fn all_may_start(contract: Contract, offered: [Offer], exchanges: [List<Exchange>]) -> Bool {
  (every offer in offered { may_start(contract, offer.target, offer.call.before.start) })
    and every index, answers in exchanges {
      every exchange in answers { may_start(contract, index, exchange.start) }
    }
}

proof fn keeps_starts(
  contract: Contract,
  offered: [Offer],
  exchanges: [List<Exchange>],
  index: Size,
  call: Call,
  exchange: Exchange,
  offers: [Offer],
) {
  require index < exchanges.size and all_may_start(contract, offered, exchanges)
  require is_among(index, call, offered) and exchange.start == call.before.start
  require every offer in offers { may_start(contract, offer.target, offer.call.before.start) }
  claim all_may_start(
    contract,
    offered + offers,
    exchanges.with_item_at(index, exchanges[index] + [exchange]),
  )
}
