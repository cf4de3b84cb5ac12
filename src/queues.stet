// The calls that each route still has to get.
import ./address { Arguments }
import ./link { Call, CallKey }

// A call that's due to the route at `target`.
pub data Offer { target: Size, call: Call }

// The sets of identifiers that have been queued with each key.
type Known = Map<CallKey, List<Arguments>>

spec fn is_known(call: Call, known: Known) -> Bool {
  known.get(call.key()) is some(sets) and sets.has(call.arguments)
}

// One route's calls. Each key is only queued once with each set of identifiers, which is what ends
// a cycle of links. With the first set it's a request, and with any other a repeat, whose answer is
// that request's.
type Queue {
  known: Known = Map(),
  waiting: Deque<Call> = Deque(),
  repeats: Deque<Call> = Deque(),
  positions: Map<CallKey, Size> = Map(),  // of the requests that were taken
  taken: ProofOnly<List<CallKey>> = proof_only([]),
  given: ProofOnly<List<Call>> = proof_only([]),  // requests and repeats
}
  // The keys are those that were taken and those that are waiting, and none is there twice.
  claim @known.size == @taken.size + @waiting.size
  claim every key: CallKey {
    @known.has(key) == (@taken.has(key) or @waiting.items().any(call => call.key() == key))
  }
  claim @taken.all_distinct(each => each) and @waiting.items().all_distinct(call => call.key())
  claim every call in @waiting.items() { not @taken.has(call.key()) }
  claim every call in @repeats.items() { @known.has(call.key()) }
  claim every at, key in @taken { @positions.get(key) == at }
  claim every key, _ in @positions { @taken.has(key) }

  // Later pages are ahead of first ones.
  claim every at, call in @waiting.items() {
    call.before.pages == 0 or every ahead in 0..at { @waiting.items()[ahead].before.pages > 0 }
  }

  // Each set of identifiers has a call.
  claim every key, sets in @known {
    sets.size > 0 and every arguments in sets {
      has_call(@given, key, arguments)
        or has_call(@waiting.items(), key, arguments)
        or has_call(@repeats.items(), key, arguments)
    }
  }

pub spec fn has_call(calls: [Call], key: CallKey, arguments: Arguments) -> Bool {
  calls.any(call => call.key() == key and identical(call.arguments, arguments))
}

pub type Queues {
  pub readonly sample: Int?,  // the most requests that one route may get
  queues: List<Queue>,
  pub readonly offered: ProofOnly<List<Offer>> = proof_only([]),
  pub readonly given: ProofOnly<List<Offer>> = proof_only([]),  // all that `next` has returned
}
  claim every target, queue in @queues {
    (every call in queue.waiting.items() { is_among(target, call, @offered) })
      and (every call in queue.repeats.items() { is_among(target, call, @offered) })
      and every call in queue.given { is_among(target, call, @given) }
  }
  claim every offer in @offered {
    offer.target < @queues.size
      and (@sample is not none or is_known(offer.call, @queues[offer.target].known))
  }
  claim if @sample is some(most) {
    every queue in @queues { queue.taken.size <= max(most, 0) }
  }

pub spec fn is_among(target: Int, call: Call, offers: [Offer]) -> Bool {
  offers.any(offer => offer.target == target and identical(offer.call, call))
}

// For each route, the keys of the requests that `next` has returned.
pub spec fn Queues.taken(self) -> [List<CallKey>] {
  claim result.size == @queues.size
  claim every at, queue in @queues { result[at] == queue.taken }

  @queues.map(queue => queue.taken)
}

// For each route, the requests that are waiting.
pub spec fn Queues.waiting(self) -> [List<Call>] {
  claim result.size == @queues.size
  claim every at, queue in @queues { identical(result[at], queue.waiting.items()) }

  @queues.map(queue => queue.waiting.items())
}

// Whether `call` has left the front of its queue, where it's a later page if any was waiting.
pub spec fn is_first_taken(
  before: [List<Call>],
  after: [List<Call>],
  target: Int,
  call: Call,
) -> Bool {
  0 <= target < before.size
    and before.size == after.size
    and identical(before, after.with_item_at(target, [call] + after[target]))
    and every other in after[target] {
      other.key() != call.key() and (other.before.pages == 0 or call.before.pages > 0)
    }
}

// Whether nothing has stopped waiting, and just those later pages that were new have started to.
pub spec fn are_queued(
  before: [List<Call>],
  after: [List<Call>],
  taken: [List<CallKey>],
  offers: [Offer],
) -> Bool {
  before.size == after.size
    and taken.size == after.size
    and (every target, calls in after {
      (every call in before[target] { has_key(calls, call.key()) }) and every call in calls {
        before[target].any(each => identical(each, call))
          or is_among(target, call, offers)
            and not taken[target].has(call.key())
            and not has_key(before[target], call.key())
      }
    })
    and every offer in offers {
      offer.call.before.pages == 0
        or offer.target < after.size
          and (taken[offer.target].has(offer.call.key())
            or has_key(after[offer.target], offer.call.key()))
    }
}

spec fn has_key(calls: [Call], key: CallKey) -> Bool { calls.any(call => call.key() == key) }

pub fn Queues.new(route_count: Size, sample: Int?) -> Queues {
  claim result.sample == sample and result.offered.size == 0 and result.given.size == 0
  claim result.taken().size == route_count and result.taken().all(each => each.size == 0)
  claim result.waiting().size == route_count and result.waiting().all(each => each.size == 0)

  Queues { sample, queues: List.filled(route_count, Queue {}) }
}

pub fn Queues.offer_all(edit self, offers: [Offer]) {
  claim identical(@offered, old @offered + offers) and identical(@given, old @given)
  claim @sample == old @sample and @taken() == (old self).taken()
  claim are_queued((old self).waiting(), @waiting(), @taken(), offers)

  for done, offer in offers {
    invariant are_queued((old self).waiting(), @waiting(), @taken(), offers[..done])

    @offer(offer)
  }
}

fn Queues.offer(edit self, offer: Offer) {
  claim identical(@offered, old @offered + [offer]) and identical(@given, old @given)
  claim @sample == old @sample and @taken() == (old self).taken()
  claim are_queued((old self).waiting(), @waiting(), @taken(), [offer])

  @queues[offer.target].offer(offer.call, @sample)
  @offered = proof_only(@offered + [offer])
}

fn Queue.offer(edit self, call: Call, sample: Int?) {
  claim @taken == old @taken and identical(@given, old @given)
  claim every other: Call {
    if is_known(other, old @known) { is_known(other, @known) }
  }

  claim sample is not none or is_known(call, @known)
  claim identical(@waiting.items(), old @waiting.items())
    or identical(@waiting.items(), old @waiting.items() + [call])
    or identical(@waiting.items(), [call] + old @waiting.items())
  claim call.before.pages == 0 or @known.has(call.key())
  claim not (old @known).has(call.key()) or identical(@waiting.items(), old @waiting.items())
  claim identical(@repeats.items(), old @repeats.items())
    or identical(@repeats.items(), old @repeats.items() + [call])

  key = call.key()
  if edit @known.get(key) is some(sets) {
    if not sets.has(call.arguments) {
      sets.push(call.arguments)
      @repeats.push_back(call)
    }

    return
  }

  // A listing is finished before the next one starts, so a later page goes to the front.
  if call.before.pages > 0 {
    @known[key] = [call.arguments]
    @waiting.push_front(call)
  } else if not (sample is some(most) and @known.size >= most) {
    @known[key] = [call.arguments]
    @waiting.push_back(call)
  }
}

// Whether a request is waiting, and the sample has room for it.
fn Queue.has_request(self, sample: Int?) -> Bool {
  not (@waiting.is_empty() or sample is some(most) and @known.size - @waiting.size >= most)
}

// Takes the next call to the route at `target`. A repeat only comes when no request can.
pub fn Queues.next(edit self, target: Size) -> Call? {
  claim identical(@offered, old @offered) and @sample == old @sample
  claim match result {
    none => @taken() == (old self).taken() and identical(@given, old @given)
    some(call) => is_among(target, call, @offered)
      and identical(@given, old @given + [Offer { target, call }])
      and target < @taken().size
      and (@sample is not none or @taken()[target].has(call.key()))
      and (@taken() == (old self).taken()
        or not (old self).taken()[target].has(call.key())
          and @taken()
            == (old self).taken().with_item_at(target, (old self).taken()[target] + [call.key()]))
  }

  claim if result is some(call) and @taken() != (old self).taken() {
    is_first_taken((old self).waiting(), @waiting(), target, call)
  } else {
    identical(@waiting(), (old self).waiting())
  }

  call = try if @queues[target].has_request(@sample) {
    @queues[target].next_request()
  } else {
    @queues[target].next_repeat()
  }

  @given = proof_only(@given + [Offer { target, call }])
  call
}

fn Queue.next_request(edit self) -> Call? {
  claim identical(@known, old @known) and identical(@repeats, old @repeats)
  claim match result {
    none => identical(self, old self) and @waiting.size == 0
    some(call) => @taken == old @taken + [call.key()]
      and identical(@given, old @given + [call])
      and identical([call] + @waiting.items(), old @waiting.items())
  }

  position = @known.size - @waiting.size
  call = try @waiting.pop_front()
  @positions[call.key()] = position
  @taken = proof_only(@taken + [call.key()])
  @given = proof_only(@given + [call])
  call
}

fn Queue.next_repeat(edit self) -> Call? {
  claim identical(@known, old @known) and identical(@waiting, old @waiting) and @taken == old @taken
  claim match result {
    none => identical(self, old self)
    some(call) => identical(@given, old @given + [call])
      and identical([call] + @repeats.items(), old @repeats.items())
  }

  call = try @repeats.pop_front()
  @given = proof_only(@given + [call])
  call
}

// Which of its route's requests is for this call, or none if none has been taken.
pub fn Queues.position(self, target: Size, call: Call) -> Size? {
  claim target < @taken().size and match result {
    some(at) => @taken()[target].get(at) == call.key()
    none => not @taken()[target].has(call.key())
  }

  @queues[target].positions.get(call.key())
}

pub fn Queues.are_done(self) -> Bool {
  // Without a sample, `next` has by then returned each call that was offered.
  claim if result and @sample is none {
    every offer in @offered {
      @given.any(
        each => each.target == offer.target
          and each.call.key() == offer.call.key()
          and each.call.arguments == offer.call.arguments
      )
    }
  }

  @queues.all(queue => not queue.has_request(@sample) and queue.repeats.is_empty())
}

// No key is taken twice, and no route gets more than the sample.
pub proof fn each_is_taken_once(queues: Queues) {
  claim every keys in queues.taken() {
    keys.all_distinct(each => each)
      and (if queues.sample is some(most) { keys.size <= max(most, 0) } else { true })
  }
}
