// One route's share of the crawl: the calls that it still has to get, and the exchanges that it has
// had.
import ./address { Arguments }
import ./exchange { Exchange }
import ./link { Call, CallKey }
import ./listing

// What's to be done with a call. The first call with a key is a request. One that brings other
// identifiers only has them passed on, from that request's answer.
pub type Errand = request | pass_on

pub type Queue {
  pub readonly sample: Int?,  // the most requests that the route may get
  pub readonly exchanges: List<Exchange> = [],
  positions: Map<CallKey, Size> = Map(),  // of the exchanges
  to_request: Deque<Call> = Deque(),
  to_pass_on: Deque<Call> = Deque(),

  // Each key is only queued once with each set of identifiers, which is what ends a cycle of links.
  queued: Map<CallKey, List<Arguments>> = Map(),
}
  claim every at, exchange in @exchanges { @positions.get(exchange.key()) == at }
  claim every key, at in @positions { at < @exchanges.size and @exchanges[at].key() == key }
  claim if @sample is some(most) { @exchanges.size <= max(most, 0) }

  // The keys are those that were requested and those that are still to be, and none is there twice.
  claim every key: CallKey {
    @queued.has(key) == (@positions.has(key) or @to_request.items().any(call => call.key() == key))
  }
  claim @to_request.items().all_distinct(call => call.key())
  claim every call in @to_request.items() { not @positions.has(call.key()) }
  claim every call in @to_pass_on.items() { @queued.has(call.key()) }

  // Without a sample, each set of identifiers is in its exchange, or still has a call.
  claim @sample is not none or every key, sets in @queued {
    every arguments in sets {
      has_call(@to_request.items(), key, arguments)
        or has_call(@to_pass_on.items(), key, arguments)
        or @positions.get(key) is some(at)
          and at < @exchanges.size
          and @exchanges[at].argument_sets.has(arguments)
    }
  }

  // The only later page that can be waiting is the last exchange's, and it's next. So a page that's
  // reached by address comes straight after the one that gave the address.
  claim every at, call in @to_request.items() {
    call.before.pages == 0 or at == 0 and leads_on_to(@exchanges, call.key())
  }
  claim every at, exchange in @exchanges {
    exchange.start is none or at > 0 and @exchanges[at - 1].next_key() == exchange.key()
  }

spec fn has_call(calls: [Call], key: CallKey, arguments: Arguments) -> Bool {
  calls.any(call => call.key() == key and identical(call.arguments, arguments))
}

// Whether the last of the exchanges has this as its next page.
pub spec fn leads_on_to(exchanges: [Exchange], key: CallKey) -> Bool {
  exchanges.last() is some(last) and last.next_key() == key
}

pub spec fn Queue.is_waiting(self, call: Call) -> Bool {
  @to_request.items().any(each => identical(each, call))
    or @to_pass_on.items().any(each => identical(each, call))
}

pub spec fn Queue.has_key(self, key: CallKey) -> Bool { @queued.has(key) }

pub spec fn Queue.has_queued(self, call: Call) -> Bool {
  @queued.get(call.key()) is some(sets) and sets.has(call.arguments)
}

pub fn Queue.new(sample: Int?) -> Queue { Queue { sample } }

// A later page has to be the last exchange's next, unless it has been offered before.
pub fn Queue.offer(edit self, call: Call) {
  proved require call.before.pages == 0
    or @has_key(call.key())
    or leads_on_to(@exchanges, call.key())
  claim @sample == old @sample and identical(@exchanges, old @exchanges)

  // Only a sample can keep a call from being queued, and then only a first page's. Nothing else is
  // queued, and nothing is forgotten.
  claim @has_queued(call) or @sample is not none and call.before.pages == 0
  claim every key: CallKey {
    if (old self).has_key(key) { @has_key(key) }
  }

  claim every other: Call {
    if (old self).has_queued(other) { @has_queued(other) }
  }

  claim every other: Call {
    if @is_waiting(other) { (old self).is_waiting(other) or identical(other, call) }
  }

  key = call.key()
  if edit @queued.get(key) is some(sets) {
    if not sets.has(call.arguments) {
      sets.push(call.arguments)
      @to_pass_on.push_back(call)
    }

    return
  }

  // A listing is finished before the next one starts, so a later page goes to the front.
  if call.before.pages > 0 {
    @queued[key] = [call.arguments]
    @to_request.push_front(call)
  } else if @has_room_after(@queued.size) {
    @queued[key] = [call.arguments]
    @to_request.push_back(call)
  }
}

fn Queue.has_room_after(self, request_count: Size) -> Bool {
  not (@sample is some(most) and request_count >= most)
}

// Identifiers are only passed on when no request can be made, so that their own has been.
pub fn Queue.errand(self) -> Errand? {
  if not @to_request.is_empty() and @has_room_after(@exchanges.size) { return :request }
  if @to_pass_on.is_empty() { none } else { :pass_on }
}

// The call that's next for this errand. It stays so until `record` or `add_identifiers` takes it.
pub fn Queue.call_for(self, errand: Errand) -> read Call {
  match errand {
    :request => @to_request[0]
    :pass_on => @to_pass_on[0]
  }
}

// Takes the next request, and keeps what came of it. Returns the exchange's position.
pub fn Queue.record(edit self, take exchange: Exchange) -> Size {
  proved require @errand() == :request and exchange.is_new_for(@call_for(:request))
  claim identical(@exchanges, old @exchanges + [old exchange]) and result == (old @exchanges).size
  claim @has_only_moved_on(old self)

  at = @exchanges.size
  @to_request.pop_front()
  @positions[exchange.key()] = at
  @exchanges.push(exchange)
  at
}

// Takes the next call to pass on, and adds its identifiers to the exchange with its key. Returns
// that exchange's position, or none if the sample had no room for it.
pub fn Queue.add_identifiers(edit self) -> Size? {
  proved require @errand() == :pass_on
  claim match result {
    some(at) => gains_identifiers(old @exchanges, @exchanges, at, (old self).call_for(:pass_on))
    none => identical(@exchanges, old @exchanges)
  }

  claim @has_only_moved_on(old self)

  call = try @to_pass_on.pop_front()
  at = try @positions.get(call.key())
  @exchanges[at].argument_sets.push(call.arguments)
  at
}

// Whether the exchange at this position has the call's key, and now has its identifiers too.
pub spec fn gains_identifiers(before: [Exchange], after: [Exchange], at: Int, call: Call) -> Bool {
  0 <= at < before.size
    and before.size == after.size
    and before[at].key() == call.key()
    and identical(after, before.with_item_at(at, after[at]))
    and identical(after[at].argument_sets, before[at].argument_sets + [call.arguments])
    and after[at].has_answer_of(before[at])
}

// Whether nothing has been queued or forgotten since `earlier`.
pub spec fn Queue.has_only_moved_on(self, earlier: Queue) -> Bool {
  @sample == earlier.sample and identical(@queued, earlier.queued) and every call: Call {
    if @is_waiting(call) { earlier.is_waiting(call) }
  }
}

pub fn Queue.into_exchanges(take self) -> List<Exchange> {
  claim identical(result, old @exchanges)

  // No key is requested twice, and no two listings start at one address.
  claim result.all_distinct(each => each.key()) and listing.start_apart(result)

  // Without a sample, a queue is only done once each call has its exchange.
  claim if old @sample is none and (old self).errand() is none {
    every call: Call {
      if (old self).has_queued(call) { result.any(each => each.answers(call)) }
    }
  }

  @exchanges
}
