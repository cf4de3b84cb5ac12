// Every route's queue, and whose turn it is.
import ./exchange { Exchange }
import ./link { Call, CallKey }
import ./listing
import ./queue { Errand, Queue }

// A call that's due to the route at `target`.
pub data Offer { target: Size, call: Call }

// What the crawl is to do next, with a call to the route at `target`.
pub data Task { errand: Errand, target: Size, call: Call }

pub type Queues {
  pub readonly sample: Int?,  // the most requests that one route may get
  queues: List<Queue>,
  order: [Size],
  turn: Size = 0,  // a position in `order`
  pub readonly offered: ProofOnly<List<Offer>> = proof_only([]),
}
  claim every queue in @queues { queue.sample == @sample }

  // Only what was offered is waiting, and only a sample can keep a first page from being queued.
  claim every target, queue in @queues {
    every call: Call {
      if queue.is_waiting(call) { is_among(target, call, @offered) }
    }
  }
  claim every offer in @offered {
    offer.target < @queues.size
      and (@queues[offer.target].has_queued(offer.call)
        or @sample is not none and offer.call.before.pages == 0)
  }
  claim every target, queue in @queues {
    every exchange in queue.exchanges { were_offered(target, exchange, @offered) }
  }

// Whether each of the exchange's sets of identifiers came with an offer for its key.
spec fn were_offered(target: Int, exchange: Exchange, offers: [Offer]) -> Bool {
  every arguments in exchange.argument_sets {
    any offer in offers {
      offer.target == target
        and offer.call.key() == exchange.key()
        and identical(offer.call.arguments, arguments)
    }
  }
}

pub spec fn is_among(target: Int, call: Call, offers: [Offer]) -> Bool {
  offers.any(offer => offer.target == target and identical(offer.call, call))
}

// For each route, its exchanges so far.
pub spec fn Queues.exchanges(self) -> [List<Exchange>] {
  claim result.size == @queues.size
  claim every at, queue in @queues { identical(result[at], queue.exchanges) }

  @queues.map(queue => queue.exchanges)
}

pub fn Queues.exchanges_of(self, target: Size) -> [Exchange] {
  claim target < @exchanges().size and identical(result, @exchanges()[target])

  @queues[target].exchanges
}

pub fn Queues.new(route_count: Size, order: [Size], sample: Int?) -> Queues {
  claim result.sample == sample and result.offered.size == 0
  claim result.exchanges().size == route_count and result.exchanges().all(each => each.size == 0)

  Queues { sample, queues: List.filled(route_count, Queue(sample)), order }
}

// Whether the offer is of a first page, or of a later one that's due now or has been before.
pub spec fn is_in_turn(offer: Offer, offered: [Offer], exchanges: [List<Exchange>]) -> Bool {
  offer.call.before.pages == 0
    or offer.target < exchanges.size
      and queue.leads_on_to(exchanges[offer.target], offer.call.key())
    or has_later_page(offered, offer.target, offer.call.key())
}

pub spec fn has_later_page(offers: [Offer], target: Int, key: CallKey) -> Bool {
  offers.any(
    each => each.target == target and each.call.key() == key and each.call.before.pages > 0
  )
}

pub fn Queues.offer_all(edit self, offers: [Offer]) {
  proved require every offer in offers { is_in_turn(offer, @offered, @exchanges()) }
  claim identical(@offered, old @offered + offers)
  claim @sample == old @sample and identical(@exchanges(), (old self).exchanges())

  for offer in offers { @offer(offer) }
}

fn Queues.offer(edit self, offer: Offer) {
  proved require is_in_turn(offer, @offered, @exchanges())
  claim identical(@offered, old @offered + [offer])
  claim @sample == old @sample and identical(@exchanges(), (old self).exchanges())

  @queues[offer.target].offer(offer.call)
  @offered = proof_only(@offered + [offer])
}

// Returns what's to be done next, or none if nothing is left. A route keeps its turn for as long as
// it has something to do.
pub fn Queues.next(edit self) -> Task? {
  claim identical(@offered, old @offered)
  claim @sample == old @sample and identical(@exchanges(), (old self).exchanges())
  claim match result {
    some(task) => @is_next(task) and is_among(task.target, task.call, @offered)
    none => @are_done()
  }

  loop {
    while @order.get(@turn) is some(target) {
      if @queues[target].errand() is some(errand) {
        return Task { errand, target, call: @queues[target].call_for(errand) }
      }

      @turn += 1
    }

    // A link back to an earlier route can turn up new identifiers, which takes another round.
    if @are_done() { return none }
    @turn = 0
  }
}

pub spec fn Queues.is_next(self, task: Task) -> Bool {
  task.target < @queues.size
    and @queues[task.target].errand() == task.errand
    and identical(@queues[task.target].call_for(task.errand), task.call)
}

pub fn Queues.are_done(self) -> Bool { @queues.all(queue => queue.errand() is none) }

// Finishes a request with what came of it. Returns the exchange's position among its route's.
pub fn Queues.record(edit self, task: Task, take exchange: Exchange) -> Size {
  proved require @is_next(task) and task.errand == :request and exchange.is_new_for(task.call)
  claim identical(@offered, old @offered) and @sample == old @sample
  spec before = (old self).exchanges()
  claim task.target < before.size
    and result == before[task.target].size
    and identical(
      @exchanges(),
      before.with_item_at(task.target, before[task.target] + [old exchange]),
    )

  @queues[task.target].record(exchange)
}

// Finishes a task to pass identifiers on, by adding them to the exchange with its key. Returns that
// exchange's position, or none if its address is beyond the sample.
pub fn Queues.add_identifiers(edit self, task: Task) -> Size? {
  proved require @is_next(task) and task.errand == :pass_on
  claim identical(@offered, old @offered) and @sample == old @sample
  spec before = (old self).exchanges()
  claim match result {
    some(at) => task.target < before.size
      and identical(@exchanges(), before.with_item_at(task.target, @exchanges()[task.target]))
      and queue.gains_identifiers(before[task.target], @exchanges()[task.target], at, task.call)
    none => identical(@exchanges(), before)
  }

  @queues[task.target].add_identifiers()
}

pub fn Queues.into_exchanges(take self) -> List<List<Exchange>> {
  claim identical(result, (old self).exchanges())
  claim every answers in result {
    answers.all_distinct(each => each.key())
      and listing.start_apart(answers)
      and (old @sample is none or old @sample is some(most) and answers.size <= max(most, 0))
      and every at, exchange in answers {
        exchange.start is none or at > 0 and answers[at - 1].next_key() == exchange.key()
      }
  }

  // No set of identifiers is made up.
  claim every target, answers in result {
    every exchange in answers { were_offered(target, exchange, old @offered) }
  }

  // Without a sample, each call that was offered has its exchange by the end.
  claim if (old self).are_done() and old @sample is none {
    every offer in old @offered { is_answered(offer, result) }
  }

  var all = List<List<Exchange>>()
  for queue in take @queues { all.push(queue.into_exchanges()) }
  all
}

pub spec fn is_answered(offer: Offer, exchanges: [List<Exchange>]) -> Bool {
  offer.target < exchanges.size and exchanges[offer.target].any(each => each.answers(offer.call))
}
