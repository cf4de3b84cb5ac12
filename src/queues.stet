// The calls that each route still has to get.
import ./link { Call, CallKey }

// A call that's due to the route at `target`.
pub data Offer { target: Size, call: Call }

// One route's calls. Each key is only queued once, which is what ends a cycle of links.
type Queue {
  keys: Set<CallKey> = Set(),
  waiting: Deque<Call> = Deque(),
  taken: ProofOnly<List<CallKey>> = proof_only([]),
}
  // The keys are those that were taken and those that are waiting, and none is there twice.
  claim @keys.size == @taken.size + @waiting.size
  claim every key: CallKey {
    @keys.has(key) == (@taken.has(key) or @waiting.items().any(call => call.key() == key))
  }
  claim @taken.all_distinct(each => each) and @waiting.items().all_distinct(call => call.key())
  claim every call in @waiting.items() { not @taken.has(call.key()) }

pub type Queues {
  pub readonly sample: Int?,  // the most calls that one route may get
  queues: List<Queue>,
  pub readonly offered: ProofOnly<List<Offer>> = proof_only([]),
}
  claim every target, queue in @queues {
    every call in queue.waiting.items() { is_among(target, call, @offered) }
  }
  claim every offer in @offered {
    offer.target < @queues.size
      and (@sample is not none or @queues[offer.target].keys.has(offer.call.key()))
  }
  claim if @sample is some(most) {
    every queue in @queues { queue.taken.size <= max(most, 0) }
  }

pub spec fn is_among(target: Int, call: Call, offers: [Offer]) -> Bool {
  offers.any(offer => offer.target == target and identical(offer.call, call))
}

// For each route, the keys of the calls that `next` has returned.
pub spec fn Queues.taken(self) -> [List<CallKey>] {
  claim result.size == @queues.size
  claim every at, queue in @queues { result[at] == queue.taken }

  @queues.map(queue => queue.taken)
}

pub fn Queues.new(route_count: Size, sample: Int?) -> Queues {
  claim result.sample == sample and result.offered.size == 0
  claim result.taken().size == route_count and result.taken().all(each => each.size == 0)

  Queues { sample, queues: List.filled(route_count, Queue {}) }
}

pub fn Queues.offer_all(edit self, offers: [Offer]) {
  claim identical(@offered, old @offered + offers)
  claim @sample == old @sample and @taken() == (old self).taken()

  for offer in offers { @offer(offer) }
}

fn Queues.offer(edit self, offer: Offer) {
  claim identical(@offered, old @offered + [offer])
  claim @sample == old @sample and @taken() == (old self).taken()

  @queues[offer.target].offer(offer.call, @sample)
  @offered = proof_only(@offered + [offer])
}

fn Queue.offer(edit self, call: Call, sample: Int?) {
  claim @taken == old @taken
  claim every key: CallKey {
    if (old @keys).has(key) { @keys.has(key) }
  }

  claim sample is not none or @keys.has(call.key())
  claim identical(@waiting.items(), old @waiting.items())
    or identical(@waiting.items(), old @waiting.items() + [call])
    or identical(@waiting.items(), [call] + old @waiting.items())

  key = call.key()
  if @keys.has(key) { return }

  // A listing is finished before the next one starts, so a later page goes to the front.
  if call.before.pages > 0 {
    @keys.add(key)
    @waiting.push_front(call)
  } else if not (sample is some(most) and @keys.size >= most) {
    @keys.add(key)
    @waiting.push_back(call)
  }
}

// Whether no call is waiting, or the sample has no room for one.
fn Queue.is_done(self, sample: Int?) -> Bool {
  @waiting.is_empty() or sample is some(most) and @keys.size - @waiting.size >= most
}

// Takes the next call to the route at `target`.
pub fn Queues.next(edit self, target: Size) -> Call? {
  claim identical(@offered, old @offered) and @sample == old @sample
  claim match result {
    none => @taken() == (old self).taken()
    some(call) => is_among(target, call, @offered)
      and target < @taken().size
      and @taken()
        == (old self).taken().with_item_at(target, (old self).taken()[target] + [call.key()])
  }

  if @queues[target].is_done(@sample) { return none }
  @queues[target].next()
}

fn Queue.next(edit self) -> Call? {
  claim identical(@keys, old @keys)
  claim match result {
    none => @taken == old @taken and @waiting.size == 0
    some(call) => @taken == old @taken + [call.key()]
      and identical([call] + @waiting.items(), old @waiting.items())
  }

  call = try @waiting.pop_front()
  @taken = proof_only(@taken + [call.key()])
  call
}

pub fn Queues.are_done(self) -> Bool {
  // Without a sample, every call that was offered has then been taken.
  claim if result and @sample is none {
    every offer in @offered { @taken()[offer.target].has(offer.call.key()) }
  }

  @queues.all(queue => queue.is_done(@sample))
}

// No key is taken twice, and no route gets more than the sample.
pub proof fn each_is_taken_once(queues: Queues) {
  claim every keys in queues.taken() {
    keys.all_distinct(each => each)
      and (if queues.sample is some(most) { keys.size <= max(most, 0) } else { true })
  }
}
