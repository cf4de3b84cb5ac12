// The promises that take two answers to check: one with an item, and the one that it links to.
import ./agreement { Agreement, Candidates, Linked }
import ./contract { Contract, Route }
import ./crawl { Crawl }
import ./evidence { Evidence, Finding, Look, Promise }
import ./exchange { Exchange }
import ./link { Harvest, Lead, Link }
import ./selector { Spot }

// One of a link's promises. Its words and its findings both come from this.
type Question = arrival | agreement(Agreement)

// Returns the promises that the links of the route at `index` make.
pub fn promises(contract: Contract, crawl: Crawl, index: Size) -> List<Promise> {
  // There's one for each link and each of its agreements, and no other.
  claim every link in contract.routes[index].links {
    every question in questions(link) {
      result.any(
        each => is_about(
          each,
          Trial.of(question, link, contract, crawl, index),
          contract.routes[index],
          crawl.exchanges[index],
        )
      )
    }
  }

  claim every each in result {
    any link in contract.routes[index].links {
      any question in questions(link) {
        is_about(
          each,
          Trial.of(question, link, contract, crawl, index),
          contract.routes[index],
          crawl.exchanges[index],
        )
      }
    }
  }

  var all = List<Promise>()
  for link in contract.routes[index].links {
    for question in questions(link) { all.push(promise(question, link, contract, crawl, index)) }
  }

  all
}

fn promise(
  question: Question,
  link: Link,
  contract: Contract,
  crawl: Crawl,
  index: Size,
) -> Promise {
  require max(index, link.target) < min(contract.routes.size, crawl.exchanges.size)

  spec source = contract.routes[index]
  spec exchanges = crawl.exchanges[index]
  spec target = contract.routes[link.target]
  spec answers = crawl.exchanges[link.target]
  claim is_about(result, Trial.of(question, link, contract, crawl, index), source, exchanges)

  // Every value on the right of a `=` that differs from any item that links to it is named. The
  // crawl has one answer for each address.
  claim if question is :agreement(agreement)
      and agreement.relation == :equal
      and answers.all_distinct(each => each.address) {
    every exchange in exchanges {
      every lead: Lead {
        if is_lead_in(lead, exchange, source, link, target) {
          every answer in answers {
            answer.address != lead.call.path
              or names_offenders(result.evidence.looks, agreement, lead.item, target, answer)
          }
        }
      }
    }
  }

  Trial.of(question, link, contract, crawl, index)
    .gather(contract.routes[index], crawl.exchanges[index])
}

spec fn is_lead_in(
  lead: Lead,
  exchange: Exchange,
  source: Route,
  link: Link,
  target: Route,
) -> Bool {
  exchange.body(source) is :usable(body)
    and link.harvest(target.path, exchange.arguments, selector.root(body))
      .any(harvest => harvest is :lead(found) and identical(found, lead))
}

// Whether each value in the answer that differs from the item's is named by one of the looks.
spec fn names_offenders(
  looks: [Look],
  agreement: Agreement,
  item: Spot,
  target: Route,
  answer: Exchange,
) -> Bool {
  if answer.body(target) is :usable(body) {
    every holder in agreement.holders(selector.root(body)) {
      not agreement.differs(item, holder)
        or looks.any(look => agreement.names(look.finding, answer.request(), holder))
    }
  } else {
    true
  }
}

fn questions(link: Link) -> List<Question> {
  claim every question: Question {
    result.has(question)
      == (question is :arrival or question is :agreement(each) and link.agreements.has(each))
  }

  [Question.arrival] + link.agreements.map(each => Question.agreement(each))
}

// A question, and the answers of the route that its link leads to.
type Trial {
  question: Question,
  link: read Link,
  target: read Route,
  answers: [Exchange],
  positions: Map<Text, Size>,  // of the answers, by their addresses

  // Many items may link to one answer, so what they're compared with is found once for each.
  candidates: List<Candidates?>,
  stand_ins: List<List<Spot>>,

  // The request and the place of one or two items for each answer. So that every value that differs
  // there is named, a `=` compares these items with all of them, and not with the stand-ins.
  representatives: Set<(Text, Text)>,
}
  claim every address, at in @positions { at < @answers.size and @answers[at].address == address }
  claim every answer in @answers { @positions.has(answer.address) }
  claim @candidates.size == @answers.size and @stand_ins.size == @answers.size

fn Trial.of(
  take question: Question,
  link: Link,
  contract: Contract,
  crawl: Crawl,
  index: Size,
) -> Trial {
  claim result.question == question and identical(result.link, link)
  claim identical(result.target, contract.routes[link.target])
    and identical(result.answers, crawl.exchanges[link.target])
  claim every at, answer in result.answers {
    identical(result.candidates[at], question.candidates(result.target, answer))
      and identical(result.stand_ins[at], question.stand_ins(result.target, answer))
  }

  (target, answers) = (contract.routes[link.target], crawl.exchanges[link.target])
  var positions = Map<Text, Size>()
  for at, answer in answers { positions[answer.address] = at }

  candidates = answers.map(answer => question.candidates(target, answer))
  stand_ins = answers.map(answer => question.stand_ins(target, answer))
  representatives = if question is :agreement(agreement)
      and agreement.relation == :equal
      and agreement.there.picks_many() {
    agreement.representatives(
      linked_items(link, target, contract.routes[index], crawl.exchanges[index])
    )
  } else {
    Set<(Text, Text)>()
  }

  Trial { question, link, target, answers, positions, candidates, stand_ins, representatives }
}

fn linked_items(link: Link, target: Route, source: Route, exchanges: [Exchange]) -> List<Linked> {
  from exchanges

  var items = List<Linked>()
  for exchange in exchanges {
    :usable(body) = exchange.body(source) else continue
    for harvest in take link.harvest(target.path, exchange.arguments, selector.root(body)) {
      if take harvest is :lead(lead) {
        items.push(Linked {
          request: exchange.request(),
          address: Str(lead.call.path),
          item: lead.item,
        })
      }
    }
  }

  items
}

fn Question.stand_ins(self, target: Route, answer: Exchange) -> List<Spot> {
  from answer
  claim if self is :agreement(agreement)
      and agreement.relation == :equal
      and answer.body(target) is :usable(body) {
    agreement.can_stand_in(result, agreement.holders(selector.root(body)))
  }

  :agreement(agreement) = self else return []
  :usable(body) = answer.body(target) else return []
  if agreement.relation == :equal { agreement.stand_ins(selector.root(body)) } else { [] }
}

fn Question.candidates(self, target: Route, answer: Exchange) -> Candidates? {
  claim if self is :agreement(agreement)
      and agreement.relation == :among
      and answer.body(target) is :usable(body) {
    result is some(found) and found.are_from(agreement.there.select(selector.root(body)))
  }

  :agreement(agreement) = self else return none
  :usable(body) = answer.body(target) else return none
  if agreement.relation == :among { agreement.candidates(selector.root(body)) } else { none }
}

fn Trial.text(self) -> Text {
  match @question {
    :arrival => @link.text(@target.name)
    :agreement(agreement) => agreement.text(@link.items, @target.name)
  }
}

// Whether the promise has this trial's words, and rests on all of its findings and no others.
spec fn is_about(promise: Promise, trial: Trial, source: Route, exchanges: [Exchange]) -> Bool {
  promise.text == trial.text() and every look: Look {
    promise.evidence.looks.has(look)
      == exchanges.any(exchange => trial.looks(source, exchange).has(look))
  }
}

fn Trial.gather(self, source: Route, exchanges: [Exchange]) -> Promise {
  claim is_about(result, self, source, exchanges)

  var evidence = Evidence()
  for exchange in exchanges {
    for look in @looks(source, exchange) { evidence.record(look.request, look.finding) }
  }

  Promise { text: @text(), evidence }
}

// What one answer of the link's own route shows.
fn Trial.looks(self, source: Route, exchange: Exchange) -> List<Look> {
  claim match exchange.body(source) {
    :usable(body) => every look: Look {
      result.has(look) == @link.harvest(@target.path, exchange.arguments, selector.root(body))
        .any(harvest => @follow(exchange.request(), harvest).has(look))
    }
    :unusable(_) => result.all(look => look.finding is :passed_over(_, _))
  }

  request = exchange.request()
  match exchange.body(source) {
    :usable(body) => @link.harvest(@target.path, exchange.arguments, selector.root(body))
      .flat_map(harvest => @follow(request, harvest))
    :unusable(gap) => [Look { request, finding: :passed_over("the body", gap) }]
  }
}

// What one item of the answer to `request` shows.
fn Trial.follow(self, request: Str, harvest: Harvest) -> List<Look> {
  // An item is judged against the answer at its own address, and is passed over if there's none.
  claim match harvest {
    :nothing(finding) => result == [Look { request, finding }]
    :lead(lead) => if @answers.any(answer => answer.address == lead.call.path) {
      any at, answer in @answers {
        answer.address == lead.call.path
          and result.map(look => look.finding) == @judge(request, lead, at)
      }
    } else {
      result.all(look => look.finding is :passed_over(_, :not_sampled))
    }
  }

  // A violation's place is in the item's own answer, so that's the request that it names.
  claim every look in result { look.finding is :held or look.request == request }

  lead = match harvest {
    :lead(found) => found
    :nothing(finding) => return [Look { request, finding }]
  }

  at = @positions.get(Str(lead.call.path))
    else return [Look { request, finding: :passed_over(lead.place, :not_sampled) }]
  @judge(request, lead, at).map(finding => Look {
    request: if finding is :held { "{request} and {@answers[at].request()}" } else { request },
    finding,
  })
}

// Judges an item of the answer to `own_request` against the answer that it leads to.
fn Trial.judge(self, own_request: Str, lead: Lead, at: Size) -> List<Finding> {
  // A link holds just if the answer has its route's status, and breaks just if it has another.
  claim if @question is :arrival {
    result is [finding] and match @answers[at].status() {
      none => finding is :passed_over(_, _)
      some(status) => if status == @target.status {
        finding is :held
      } else {
        finding is :violated(place, _) and place == lead.place
      }
    }
  }

  // An agreement compares the item with that answer's body, and only if that's usable.
  claim if @question is :agreement(agreement) {
    match (@answers[at].body(@target), agreement.relation) {
      (:unusable(_), _) => result is [:passed_over(_, _)]
      (:usable(body), :equal) => if @representatives.has((own_request, lead.item.place)) {
        result == agreement.check_equal(
          lead.item,
          @answers[at].request(),
          agreement.holders(selector.root(body)),
        )
      } else {
        result == agreement.check_equal(lead.item, @answers[at].request(), @stand_ins[at])
      }
      (:usable(_), :among) => @candidates[at] is some(candidates)
        and result == [agreement.check_among(lead.item, @answers[at].request(), candidates)]
    }
  }

  answer = @answers[at]
  :agreement(agreement) = @question else return [judge_arrival(lead, @target, answer)]
  request = answer.request()
  body = match answer.body(@target) {
    :usable(tree) => tree
    :unusable(gap) => return [:passed_over("the body of {request}", gap)]
  }

  match agreement.relation {
    :equal if @representatives.has((own_request, lead.item.place)) =>
      agreement.check_equal(lead.item, request, agreement.holders(selector.root(body)))
    :equal => agreement.check_equal(lead.item, request, @stand_ins[at])
    :among => {
      candidates = @candidates[at] else panic("each usable answer has its candidates")
      [agreement.check_among(lead.item, request, candidates)]
    }
  }
}

fn judge_arrival(lead: Lead, target: Route, answer: Exchange) -> Finding {
  match answer.judge_status(target) {
    :held => :held
    :violated(_, problem) =>
      :violated(lead.place, "leads to {answer.request()}, whose status {problem}")
    :passed_over(_, gap) => :passed_over("the answer to {answer.request()}", gap)
  }
}
