// The promises that take two answers to check: one with an item, and the one that it links to.
import ./agreement { Agreement, Candidates, Linked }
import ./contract { Contract, Route }
import ./crawl { Crawl }
import ./evidence { Evidence, Finding, Look, Promise }
import ./exchange { Exchange }
import ./link { Harvest, Lead, Link }
import ./listing { Listing, Reading }
import ./selector { Selector, Spot, Turn }

part proofs/cross_check

// One of a link's promises. Its words and its findings both come from this.
type Question = arrival | agreement(Agreement)

// Returns the promises that the links of the route at `index` make.
pub fn promises(contract: Contract, crawl: Crawl, index: Size) -> List<Promise> {
  // There's one for each link and each of its agreements, and no other.
  claim every link in contract.routes[index].links {
    every question in questions(link) {
      result.any(
        each => is_about(
          each,
          Trial.of(question, link, contract, crawl, index),
          contract.routes[index],
          crawl.exchanges[index],
        )
      )
    }
  }

  claim every each in result {
    any link in contract.routes[index].links {
      any question in questions(link) {
        is_about(
          each,
          Trial.of(question, link, contract, crawl, index),
          contract.routes[index],
          crawl.exchanges[index],
        )
      }
    }
  }

  var all = List<Promise>()
  for link in contract.routes[index].links {
    for question in questions(link) { all.push(promise(question, link, contract, crawl, index)) }
  }

  all
}

fn promise(
  question: Question,
  link: Link,
  contract: Contract,
  crawl: Crawl,
  index: Size,
) -> Promise {
  require max(index, link.target) < min(contract.routes.size, crawl.exchanges.size)

  spec source = contract.routes[index]
  spec exchanges = crawl.exchanges[index]
  spec target = contract.routes[link.target]
  spec answers = listing.split(crawl.exchanges[link.target])
  claim is_about(result, Trial.of(question, link, contract, crawl, index), source, exchanges)

  // With [*] on the right of a `=`, every value there that differs from any item that links to it
  // is named.
  claim if question is :agreement(agreement)
      and agreement.relation == :equal
      and agreement.there.picks_many() {
    names_every_offender(result.evidence.looks, agreement, link, source, exchanges, target, answers)
  }

  trial = Trial.of(question, link, contract, crawl, index)
  gathered = trial.gather(contract.routes[index], crawl.exchanges[index])
  proof if question is :agreement(agreement)
      and agreement.relation == :equal
      and agreement.there.picks_many() {
    named_for_every_answer(trial, agreement, gathered.evidence.looks, source, exchanges)
  }

  gathered
}

spec fn names_every_offender(
  looks: [Look],
  agreement: Agreement,
  link: Link,
  source: Route,
  exchanges: [Exchange],
  target: Route,
  answers: [Listing],
) -> Bool {
  opaque
  every answer in answers {
    every exchange in exchanges {
      every lead: Lead {
        not is_lead_in(lead, exchange, source, link, target)
          or answer.address != lead.call.path
          or names_offenders(looks, agreement, lead.item, target, answer)
      }
    }
  }
}

spec fn is_lead_in(
  lead: Lead,
  exchange: Exchange,
  source: Route,
  link: Link,
  target: Route,
) -> Bool {
  exchange.body(source) is :usable(body)
    and link.harvest(target.path, exchange.argument_sets, body)
      .any(harvest => harvest is :lead(found) and identical(found, lead))
}

// Whether each value in the answer that differs from the item's is named by one of the looks.
spec fn names_offenders(
  looks: [Look],
  agreement: Agreement,
  item: Spot,
  target: Route,
  answer: Listing,
) -> Bool {
  if answer.reading(target, agreement.there) is :usable(bodies, _) {
    every holder in agreement.holders(bodies) {
      every way: List<Turn> {
        not agreement.differs(item, holder, way)
          or looks.any(look => agreement.names(look.finding, holder))
      }
    }
  } else {
    true
  }
}

fn questions(link: Link) -> List<Question> {
  claim every question: Question {
    result.has(question)
      == (question is :arrival or question is :agreement(each) and link.agreements.has(each))
  }

  [Question.arrival] + link.agreements.map(each => Question.agreement(each))
}

// A question, and the answers of the route that its link leads to. Each is a whole listing.
type Trial {
  question: Question,
  link: read Link,
  target: read Route,
  answers: List<Listing>,
  positions: Map<Text, Size>,  // of the answers, by their addresses

  // Many items may link to one answer, so what they're compared with is found once for each.
  readings: List<Reading>,
  candidates: List<Candidates?>,
  stand_ins: List<List<Spot>>,

  // The request and the place of one or two items for each answer. So that every value that differs
  // there is named, a `=` compares these items with all of them, and not with the stand-ins.
  representatives: Set<(Text, Text)>,
  items: ProofOnly<List<Linked>>,  // those that they were chosen from
}
  claim every address, at in @positions { at < @answers.size and @answers[at].address == address }
  claim every answer in @answers { @positions.has(answer.address) }
  claim @candidates.size == @answers.size and @stand_ins.size == @answers.size
  claim @readings.size == @answers.size
  claim every at, answer in @answers {
    identical(@readings[at], answer.reading(@target, @question.there()))
  }

fn Trial.of(
  take question: Question,
  link: Link,
  contract: Contract,
  crawl: Crawl,
  index: Size,
) -> Trial {
  claim result.question == question and identical(result.link, link)
  claim identical(result.target, contract.routes[link.target])
    and identical(result.answers, listing.split(crawl.exchanges[link.target]))
  claim every at, answer in result.answers {
    identical(result.candidates[at], question.candidates(answer.address, result.readings[at]))
      and identical(result.stand_ins[at], question.stand_ins(result.readings[at]))
  }

  claim if question is :agreement(agreement)
      and agreement.relation == :equal
      and agreement.there.picks_many() {
    are_all_linked(
      result.items,
      link,
      result.target,
      contract.routes[index],
      crawl.exchanges[index],
    ) and agreement.can_represent(result.representatives, result.items)
  }

  target = contract.routes[link.target]
  answers = listing.split(crawl.exchanges[link.target])
  var positions = Map<Text, Size>()
  for at, answer in answers { positions[answer.address] = at }

  there = question.there()
  readings = answers.map(answer => answer.reading(target, there))
  candidates =
    List.filled_by(answers.size, at => question.candidates(answers[at].address, readings[at]))
  stand_ins = readings.map(reading => question.stand_ins(reading))
  var items = List<Linked>(), representatives = Set<(Text, Text)>()
  if question is :agreement(agreement)
      and agreement.relation == :equal
      and agreement.there.picks_many() {
    items = linked_items(link, target, contract.routes[index], crawl.exchanges[index])
    representatives = agreement.representatives(items)
  }

  Trial {
    question,
    link,
    target,
    answers,
    positions,
    readings,
    candidates,
    stand_ins,
    representatives,
    items: proof_only(items),
  }
}

fn linked_items(link: Link, target: Route, source: Route, exchanges: [Exchange]) -> List<Linked> {
  from exchanges
  claim are_all_linked(result, link, target, source, exchanges)

  var items = List<Linked>()
  for exchange in exchanges { items.append(linked_in(link, target, source, exchange)) }

  items
}

fn linked_in(link: Link, target: Route, source: Route, exchange: Exchange) -> List<Linked> {
  from exchange
  claim every lead: Lead {
    not is_lead_in(lead, exchange, source, link, target)
      or result.any(each => is_of(each, exchange, lead))
  }

  claim every each in result {
    any lead: Lead {
      is_lead_in(lead, exchange, source, link, target) and is_of(each, exchange, lead)
    }
  }

  :usable(body) = exchange.body(source) else return []
  var items = List<Linked>()
  harvests = link.harvest(target.path, exchange.argument_sets, body)
  spec all = harvests
  for at, harvest in take harvests {
    invariant every i in 0..at {
      if all[i] is :lead(lead) { items.any(each => is_of(each, exchange, lead)) }
    }

    if take harvest is :lead(lead) {
      items.push(Linked {
        request: exchange.request(),
        address: Str(lead.call.path),
        item: lead.item,
      })
    }
  }

  items
}

// What the question reads in the answer that its link leads to.
fn Question.there(self) -> Selector {
  if self is :agreement(agreement) { agreement.there } else { Selector {} }
}

fn Question.stand_ins(self, take reading: Reading) -> List<Spot> {
  from reading
  claim if self is :agreement(agreement)
      and agreement.relation == :equal
      and reading is :usable(bodies, _) {
    agreement.can_stand_in(result, agreement.holders(bodies))
  }

  :agreement(agreement) = self else return []
  :usable(bodies, _) = take reading else return []
  if agreement.relation == :equal { agreement.stand_ins(bodies) } else { [] }
}

fn Question.candidates(self, address: Str, take reading: Reading) -> Candidates? {
  from address, reading
  claim if self is :agreement(agreement)
      and agreement.relation == :among
      and reading is :usable(bodies, is_whole) {
    result is some(found)
      and found.are_from(agreement.there.select_all(bodies))
      and found.address == address
      and found.is_whole == is_whole
  }

  :agreement(agreement) = self else return none
  :usable(bodies, is_whole) = take reading else return none
  if agreement.relation == :among { agreement.candidates(address, bodies, is_whole) } else { none }
}

fn Trial.text(self) -> Text {
  match @question {
    :arrival => @link.text(@target.name)
    :agreement(agreement) => agreement.text(@link.items, @target.name)
  }
}

// Whether the promise has this trial's words, and rests on all of its findings and no others.
spec fn is_about(promise: Promise, trial: Trial, source: Route, exchanges: [Exchange]) -> Bool {
  promise.text == trial.text() and every look: Look {
    promise.evidence.looks.has(look)
      == exchanges.any(exchange => trial.looks(source, exchange).has(look))
  }
}

fn Trial.gather(self, source: Route, exchanges: [Exchange]) -> Promise {
  claim is_about(result, self, source, exchanges)
  claim every exchange in exchanges {
    every lead: Lead {
      not is_lead_in(lead, exchange, source, @link, @target)
        or @is_thorough(result.evidence.looks, exchange.request(), lead)
    }
  }

  var evidence = Evidence()
  for done, exchange in exchanges {
    invariant every look: Look {
      evidence.looks.has(look) == exchanges[..done].any(each => @looks(source, each).has(look))
    }

    spec before = evidence.looks
    looks = @looks(source, exchange)
    for at, look in looks {
      invariant evidence.looks == before + looks[..at]

      evidence.record(look.request, look.finding)
    }

    proof stays_thorough(self, before, evidence.looks)
    proof stays_thorough(self, looks, evidence.looks)
  }

  Promise { text: @text(), evidence }
}

// What one answer of the link's own route shows.
fn Trial.looks(self, source: Route, exchange: Exchange) -> List<Look> {
  claim match exchange.body(source) {
    :usable(body) => every look: Look {
      result.has(look) == @link.harvest(@target.path, exchange.argument_sets, body)
        .any(harvest => @follow(exchange.request(), harvest).has(look))
    }
    :unusable(_) => result.all(look => look.finding is :passed_over(_, _))
  }

  claim every lead: Lead {
    not is_lead_in(lead, exchange, source, @link, @target)
      or @is_thorough(result, exchange.request(), lead)
  }

  request = exchange.request()
  match exchange.body(source) {
    :usable(body) => {
      harvests = @link.harvest(@target.path, exchange.argument_sets, body)
      looks = harvests.flat_map(harvest => @follow(request, harvest))
      prove every harvest in harvests {
        if harvest is :lead(lead) { @is_thorough(looks, request, lead) }
      } by {
        stays_thorough(self, @follow(request, harvest), looks)
      }

      prove every lead: Lead {
        if is_lead_in(lead, exchange, source, @link, @target) {
          harvests.any(each => identical(each, Harvest.lead(lead)))
        }
      }

      prove every lead: Lead {
        if is_lead_in(lead, exchange, source, @link, @target) { @is_thorough(looks, request, lead) }
      } by {
        stays_thorough(self, @follow(request, :lead(lead)), looks)
      }

      looks
    }
    :unusable(gap) => [Look { request, finding: :passed_over("the body", gap) }]
  }
}

// What one item of the answer to `request` shows.
fn Trial.follow(self, request: Str, harvest: Harvest) -> List<Look> {
  // An item is judged against the answer at its own address, and is passed over if there's none.
  claim match harvest {
    :nothing(finding) => result == [Look { request, finding }]
    :lead(lead) => if @answers.any(answer => answer.address == lead.call.path) {
      any at, answer in @answers {
        answer.address == lead.call.path
          and result.map(look => look.finding) == @judge(request, lead, at)
      }
    } else {
      result.all(look => look.finding is :passed_over(_, :not_sampled))
    }
  }

  // A violation's place is in the item's own answer, so that's the request that it names.
  claim every look in result { look.finding is :held or look.request == request }

  claim if harvest is :lead(lead) { @is_thorough(result, request, lead) }

  lead = match harvest {
    :lead(found) => found
    :nothing(finding) => return [Look { request, finding }]
  }

  at = @positions.get(Str(lead.call.path))
    else return [Look { request, finding: :passed_over(lead.place, :not_sampled) }]
  findings = @judge(request, lead, at)
  looks = findings.map(finding => Look {
    request: if finding is :held { "{request} and GET {@witness(lead, at)}" } else { request },
    finding,
  })

  prove every finding in findings { looks.any(look => look.finding == finding) }
  looks
}

// The address of the page that shows what an item agrees with.
fn Trial.witness(self, lead: Lead, at: Size) -> Text {
  answer = @answers[at]
  :agreement(agreement) = @question else return answer.address
  if answer.pages.size == 1 { return answer.address }

  // A `=` is only kept if every value agrees, and so if the first does.
  candidates = @candidates[at] else return @stand_ins[at][0].address
  agreement.page_with_match(lead.item, candidates) else panic("an `in` only holds on a match")
}

// Judges an item of the answer to `own_request` against the answer that it leads to.
fn Trial.judge(self, own_request: Str, lead: Lead, at: Size) -> List<Finding> {
  // A link holds just if the answer has its route's status, and breaks just if it has another.
  claim if @question is :arrival {
    result is [finding] and match @answers[at].first().status() {
      none => finding is :passed_over(_, _)
      some(status) => if status == @target.status {
        finding is :held
      } else {
        finding is :violated(place, _) and place == lead.place
      }
    }
  }

  // An agreement compares the item with what it reads of that answer, and only if that's usable.
  claim if @question is :agreement(agreement) {
    match (@readings[at], agreement.relation) {
      (:unusable(_), _) => result is [:passed_over(_, _)]
      (:usable(bodies, _), :equal) => if @representatives.has((own_request, lead.item.place)) {
        result == agreement.check_equal(lead.item, agreement.holders(bodies))
      } else {
        result == agreement.check_equal(lead.item, @stand_ins[at])
      }
      (:usable(_, _), :among) => @candidates[at] is some(candidates)
        and result == [agreement.check_among(lead.item, candidates)]
    }
  }

  claim if @question is :agreement(agreement)
      and agreement.relation == :equal
      and @representatives.has((own_request, lead.item.place))
      and @answers[at].reading(@target, agreement.there) is :usable(bodies, _) {
    every holder in agreement.holders(bodies) {
      every way: List<Turn> {
        not agreement.differs(lead.item, holder, way)
          or result.any(finding => agreement.names(finding, holder))
      }
    }
  }

  first_page = @answers[at].first()
  :agreement(agreement) = @question else return [judge_arrival(lead, @target, first_page)]
  match (@readings[at], agreement.relation) {
    (:unusable(gap), _) => [:passed_over("the body of {first_page.request()}", gap)]
    (:usable(bodies, _), :equal) if @representatives.has((own_request, lead.item.place)) =>
      agreement.check_equal(lead.item, agreement.holders(bodies))
    (:usable(_, _), :equal) => agreement.check_equal(lead.item, @stand_ins[at])
    (:usable(_, _), :among) => {
      candidates = @candidates[at] else panic("each usable answer has its candidates")
      [agreement.check_among(lead.item, candidates)]
    }
  }
}

fn judge_arrival(lead: Lead, target: Route, answer: Exchange) -> Finding {
  match answer.judge_status(target) {
    :held => :held
    :violated(_, problem) =>
      :violated(lead.place, "leads to {answer.request()}, whose status {problem}")
    :passed_over(_, gap) => :passed_over("the answer to {answer.request()}", gap)
  }
}
