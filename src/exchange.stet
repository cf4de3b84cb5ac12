// One address and what came of it, and the two promises that come before any look inside the body.
import ./address { Arguments }
import ./contract { Route }
import ./evidence { Finding, Usable }
import ./link { Call, CallKey }
import ./paging { Progress }
import ./reply { Reply }
import ./selector { Spot }

// Why the run gave up on an address.
pub table Cause | reason: Str {
  long_wait     | "the service asked for a wait of over 120 seconds"
  no_answers    | "five requests in a row went unanswered"
  long_listing  | "a listing went on after 10,000 pages"
  out_of_reach  | "a page gave one that can't be followed"
}

pub type Outcome = sent(Reply) | left_out(Cause)

pub type SomeProgress = Progress where it.pages > 0

// What an exchange tells of the rest of its listing. Without `pages`, a listing is one exchange.
pub type Sequel =
  | end
  | next_page(Url, SomeProgress)
  | dead_end(place: Text, problem: Text)  // it goes round in a circle, or its address is malformed
  | out_of_reach(place: Text)             // its address is well formed, but can't be followed
  | unknown

pub data Exchange {
  address: Text,
  start: Text?,  // as in Progress

  // Every set of identifiers that led here. There can be several, since p-q with r, and p with q-r,
  // spell one address in /{a}-{b}.
  argument_sets: List<Arguments>,
  outcome: Outcome,
  sequel: Sequel = :unknown,
}

pub fn Exchange.request(self) -> Text { "GET {@address}" }

pub fn Exchange.key(self) -> CallKey { CallKey { address: @address, start: @start } }

// Whether it's for the call's key, and has its identifiers.
pub spec fn Exchange.answers(self, call: Call) -> Bool {
  @key() == call.key() and @argument_sets.has(call.arguments)
}

// The same, where it has no others yet.
pub spec fn Exchange.is_new_for(self, call: Call) -> Bool {
  @key() == call.key() and identical(@argument_sets, [call.arguments])
}

// Whether the two are the same, apart from their identifiers.
pub spec fn Exchange.has_answer_of(self, other: Exchange) -> Bool {
  @key() == other.key() and identical(@outcome, other.outcome) and identical(@sequel, other.sequel)
}

pub fn Exchange.next_page(self, arguments: Arguments) -> Call? {
  :next_page(path, before) = @sequel else return none
  Call { path, arguments, before }
}

pub spec fn Exchange.next_key(self) -> CallKey? {
  :next_page(path, before) = @sequel else return none
  CallKey { address: Str(path), start: before.start }
}

// Whether the run gave up, for this cause, on its address or on the one that it gives for the next
// page.
pub fn Exchange.leaves_out(self, cause: Cause) -> Bool {
  @outcome == :left_out(cause) or cause == :out_of_reach and @sequel is :out_of_reach(_)
}

pub fn Exchange.status(self) -> u16? {
  if @outcome is :sent(reply) { reply.status } else { none }
}

pub fn Exchange.judge_status(self, route: Route) -> Finding {
  claim (result is :held) == (@status() is some(status) and status == route.status)
  claim (result is :violated(_, _)) == (@status() is some(status) and status != route.status)
  claim (result is :passed_over(_, :not_sent)) == (@outcome is :left_out(_))

  :sent(reply) = @outcome else return :passed_over("the answer", :not_sent)
  status = reply.status else return :passed_over("the answer", :no_answer)
  if status == route.status { :held } else { :violated("the status", "is {status}") }
}

pub fn Exchange.judge_syntax(self, route: Route) -> Finding {
  claim (result is :held)
    == (@outcome is :sent(reply) and reply.status == route.status and reply.body is :json(_))
  claim (result is :violated(_, _))
    == (@outcome is :sent(reply)
      and reply.status == route.status
      and reply.body is :malformed(_, _))
  claim if result is :violated(place, problem) {
    @outcome is :sent(reply)
      and reply.body is :malformed(at, words)
      and at == place
      and words == problem
  }

  if @has_promised_status(route)
      and @outcome is :sent(reply)
      and reply.body is :malformed(place, problem) {
    return :violated(place, problem)
  }

  match @body(route) {
    :usable(_) => :held
    :unusable(gap) => :passed_over("the body", gap)
  }
}

// An error's body isn't the one that the contract describes, so it's no evidence either way.
pub fn Exchange.body(self, route: Route) -> Usable<Spot> {
  from self
  claim (result is :usable(_))
    == (@outcome is :sent(reply)
      and reply.status is some(status)
      and status == route.status
      and reply.body is :json(_))
  claim if result is :usable(body) {
    @outcome is :sent(reply)
      and reply.body is :json(sent)
      and identical(body, selector.root(sent, @address))
  }

  claim (result is :unusable(:not_sent)) == (@outcome is :left_out(_))

  :sent(reply) = @outcome else return :unusable(:not_sent)
  if reply.status is none { return :unusable(:no_answer) }
  if not @has_promised_status(route) { return :unusable(:wrong_status) }
  match reply.body {
    :json(tree) => :usable(selector.root(tree, @address))
    :malformed(_, _) => :unusable(:not_json)
    :missing(_) => :unusable(:no_answer)
  }
}

// Says why, if a request was sent, and a part of its answer that the route's promises are about
// couldn't be had.
pub fn Exchange.shortfall(self, route: Route) -> Text? {
  claim (result is not none)
    == (@outcome is :sent(reply)
      and reply.body is :missing(_)
      and (reply.status is none or reply.status == route.status and route.shape.size > 0))

  :sent(reply) = @outcome else return none
  is_needed = reply.status is none or (@has_promised_status(route) and not route.shape.is_empty())
  if is_needed and reply.body is :missing(reason) { reason } else { none }
}

fn Exchange.has_promised_status(self, route: Route) -> Bool {
  @status() is some(status) and status == route.status
}
