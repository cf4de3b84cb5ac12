// The promises that take two answers to check: one with an item, and the one that it links to.
import ./agreement { Agreement, Linked }
import ./contract { Contract, Route }
import ./crawl { Crawl }
import ./equality { Equality, are_all_linked, is_lead_in }
import ./evidence { Evidence, Finding, Judgment, Look, Promise }
import ./exchange { Exchange }
import ./link { Harvest, Lead, Link }
import ./listing { Listing }
import ./membership { Membership }
import ./selector { Spot, Turn }

part proofs/cross_check

// One of a link's promises. Its words and its findings both come from this.
type Question = arrival | agreement(Agreement)

// Returns the promises that the links of the route at `index` make.
pub fn promises(contract: Contract, crawl: Crawl, index: Size) -> List<Promise> {
  // There's one for each link and each of its agreements, and no other.
  claim every link in contract.routes[index].links {
    every question in questions(link) {
      result.any(
        each => is_about(
          each,
          Trial.of(question, link, contract, crawl, index),
          contract.routes[index],
          crawl.exchanges[index],
        )
      )
    }
  }

  claim every each in result {
    any link in contract.routes[index].links {
      any question in questions(link) {
        is_about(
          each,
          Trial.of(question, link, contract, crawl, index),
          contract.routes[index],
          crawl.exchanges[index],
        )
      }
    }
  }

  var all = List<Promise>()
  for link in contract.routes[index].links {
    for question in questions(link) { all.push(promise(question, link, contract, crawl, index)) }
  }

  all
}

fn promise(
  question: Question,
  link: Link,
  contract: Contract,
  crawl: Crawl,
  index: Size,
) -> Promise {
  require max(index, link.target) < min(contract.routes.size, crawl.exchanges.size)

  spec source = contract.routes[index]
  spec exchanges = crawl.exchanges[index]
  spec target = contract.routes[link.target]
  spec answers = listing.split(crawl.exchanges[link.target])
  claim is_about(result, Trial.of(question, link, contract, crawl, index), source, exchanges)

  // With [*] on the right of a `=`, every value there that differs from any item that links to it
  // is named.
  claim if question is :agreement(agreement)
      and agreement.relation == :equal
      and agreement.there.picks_many() {
    names_every_offender(result.evidence.looks, agreement, link, source, exchanges, target, answers)
  }

  trial = Trial.of(question, link, contract, crawl, index)
  gathered = trial.gather(contract.routes[index], crawl.exchanges[index])
  proof named_if_chosen(trial, gathered.evidence.looks, source, exchanges)

  gathered
}

spec fn names_every_offender(
  looks: [Look],
  agreement: Agreement,
  link: Link,
  source: Route,
  exchanges: [Exchange],
  target: Route,
  answers: [Listing],
) -> Bool {
  opaque
  every answer in answers {
    every exchange in exchanges {
      every lead: Lead {
        not is_lead_in(lead, exchange, source, link, target)
          or answer.address != lead.call.path
          or names_offenders(looks, agreement, lead.item, target, answer)
      }
    }
  }
}

// Whether each value in the answer that differs from the item's is named by one of the looks.
spec fn names_offenders(
  looks: [Look],
  agreement: Agreement,
  item: Spot,
  target: Route,
  answer: Listing,
) -> Bool {
  if answer.reading(target, agreement.there) is :usable(bodies, _) {
    every holder in agreement.holders(bodies) {
      every way: List<Turn> {
        not agreement.differs(item, holder, way)
          or looks.any(look => agreement.names(look.finding, holder))
      }
    }
  } else {
    true
  }
}

fn questions(link: Link) -> List<Question> {
  claim every question: Question {
    result.has(question)
      == (question is :arrival or question is :agreement(each) and link.agreements.has(each))
  }

  [Question.arrival] + link.agreements.map(each => Question.agreement(each))
}

// A question, and the answers of the route that its link leads to. Each is a whole listing.
type Trial {
  question: Question,
  link: read Link,
  target: read Route,
  answers: List<Listing>,
  positions: Map<Text, Size>,  // of the answers, by their addresses
  method: Method,
}
  claim every address, at in @positions { at < @answers.size and @answers[at].address == address }
  claim every answer in @answers { @positions.has(answer.address) }
  claim match @question {
    :arrival => @method is :arrival
    :agreement(agreement) => match agreement.relation {
      :equal => @method is :equal(equal)
        and identical(equal.agreement, agreement)
        and equal.is_for(@target, @answers)
      :among => @method is :among(among)
        and identical(among.agreement, agreement)
        and among.is_for(@target, @answers)
    }
  }

// How an item is judged, with what that takes of the answers.
type Method = arrival | equal(Equality) | among(Membership)

fn Trial.of(
  take question: Question,
  link: Link,
  contract: Contract,
  crawl: Crawl,
  index: Size,
) -> Trial {
  claim result.question == question and identical(result.link, link)
  claim identical(result.target, contract.routes[link.target])
    and identical(result.answers, listing.split(crawl.exchanges[link.target]))
  claim if result.method is :equal(equal) {
    equal.has_items_of(link, result.target, contract.routes[index], crawl.exchanges[index])
  }

  target = contract.routes[link.target]
  answers = listing.split(crawl.exchanges[link.target])
  var positions = Map<Text, Size>()
  for at, answer in answers { positions[answer.address] = at }

  method: Method = match question {
    :arrival => :arrival
    :agreement(agreement) => match agreement.relation {
      :equal => :equal(
        Equality.of(
          agreement,
          link,
          target,
          contract.routes[index],
          crawl.exchanges[index],
          answers,
        )
      )
      :among => :among(Membership.of(agreement, target, answers))
    }
  }

  Trial { question, link, target, answers, positions, method }
}

fn Trial.text(self) -> Text {
  match @question {
    :arrival => @link.text(@target.name)
    :agreement(agreement) => agreement.text(@link.items, @target.name)
  }
}

// Whether the promise has this trial's words, and rests on all of its findings and no others.
spec fn is_about(promise: Promise, trial: Trial, source: Route, exchanges: [Exchange]) -> Bool {
  promise.text == trial.text() and every look: Look {
    promise.evidence.looks.has(look)
      == exchanges.any(exchange => trial.looks(source, exchange).has(look))
  }
}

fn Trial.gather(self, source: Route, exchanges: [Exchange]) -> Promise {
  claim is_about(result, self, source, exchanges)
  claim every exchange in exchanges {
    every lead: Lead {
      not is_lead_in(lead, exchange, source, @link, @target)
        or @is_thorough(result.evidence.looks, exchange.request(), lead)
    }
  }

  var evidence = Evidence()
  for done, exchange in exchanges {
    invariant every look: Look {
      evidence.looks.has(look) == exchanges[..done].any(each => @looks(source, each).has(look))
    }

    spec before = evidence.looks
    looks = @looks(source, exchange)
    for at, look in looks {
      invariant evidence.looks == before + looks[..at]

      evidence.record(look.request, look.finding)
    }

    proof stays_thorough(self, before, evidence.looks)
    proof stays_thorough(self, looks, evidence.looks)
  }

  Promise { text: @text(), evidence }
}

// What one answer of the link's own route shows.
fn Trial.looks(self, source: Route, exchange: Exchange) -> List<Look> {
  claim match exchange.body(source) {
    :usable(body) => every look: Look {
      result.has(look) == @link.harvest(@target.path, exchange.argument_sets, body)
        .any(harvest => @follow(exchange.request(), harvest).has(look))
    }
    :unusable(_) => result.all(look => look.finding is :passed_over(_, _))
  }

  claim every lead: Lead {
    not is_lead_in(lead, exchange, source, @link, @target)
      or @is_thorough(result, exchange.request(), lead)
  }

  request = exchange.request()
  match exchange.body(source) {
    :usable(body) => {
      harvests = @link.harvest(@target.path, exchange.argument_sets, body)
      looks = harvests.flat_map(harvest => @follow(request, harvest))
      prove every harvest in harvests {
        if harvest is :lead(lead) { @is_thorough(looks, request, lead) }
      } by {
        stays_thorough(self, @follow(request, harvest), looks)
      }

      proof thorough_for_harvests(self, request, harvests, looks)
      looks
    }
    :unusable(gap) => [Look { request, finding: :passed_over("the body", gap) }]
  }
}

// What one item of the answer to `request` shows.
fn Trial.follow(self, request: Str, harvest: Harvest) -> List<Look> {
  // An item is judged against the answer at its own address, and is passed over if there's none.
  claim match harvest {
    :nothing(finding) => result == [Look { request, finding }]
    :lead(lead) => if @answers.any(answer => answer.address == lead.call.path) {
      any at, answer in @answers {
        answer.address == lead.call.path
          and result.map(look => look.finding) == @judge(request, lead, at).findings
      }
    } else {
      result.all(look => look.finding is :passed_over(_, :not_sampled))
    }
  }

  // A violation's place is in the item's own answer, so that's the request that it names.
  claim every look in result { look.finding is :held or look.request == request }

  claim if harvest is :lead(lead) { @is_thorough(result, request, lead) }

  lead = match harvest {
    :lead(found) => found
    :nothing(finding) => return [Look { request, finding }]
  }

  at = @positions.get(Str(lead.call.path))
    else return [Look { request, finding: :passed_over(lead.place, :not_sampled) }]
  Judgment { findings, witness } = @judge(request, lead, at)
  looks = findings.map(finding => Look {
    request: if finding is :held { "{request} and GET {witness}" } else { request },
    finding,
  })

  prove every finding in findings { looks.any(look => look.finding == finding) }
  looks
}

// Judges an item of the answer to `own_request` against the answer that it leads to.
fn Trial.judge(self, own_request: Str, lead: Lead, at: Size) -> Judgment {
  // A link holds just if the answer has its route's status, and breaks just if it has another.
  claim if @question is :arrival {
    result.findings is [finding] and match @answers[at].first().status() {
      none => finding is :passed_over(_, _)
      some(status) => if status == @target.status {
        finding is :held
      } else {
        finding is :violated(place, _) and place == lead.place
      }
    }
  }

  claim match @method {
    :arrival => true
    :equal(equal) => identical(result, equal.judge(own_request, lead.item, @answers[at], at))
    :among(among) => identical(result, among.judge(lead.item, @answers[at], at))
  }

  claim if @method is :equal(equal)
      and equal.representatives.has((own_request, lead.item.place))
      and @answers[at].reading(@target, equal.agreement.there) is :usable(bodies, _) {
    every holder in equal.agreement.holders(bodies) {
      every way: List<Turn> {
        not equal.agreement.differs(lead.item, holder, way)
          or result.findings.any(finding => equal.agreement.names(finding, holder))
      }
    }
  }

  answer = @answers[at]
  match @method {
    :arrival => Judgment {
      findings: [judge_arrival(lead, @target, answer.first())],
      witness: answer.address,
    }
    :equal(equal) => equal.judge(own_request, lead.item, answer, at)
    :among(among) => among.judge(lead.item, answer, at)
  }
}

fn judge_arrival(lead: Lead, target: Route, answer: Exchange) -> Finding {
  match answer.judge_status(target) {
    :held => :held
    :violated(_, problem) =>
      :violated(lead.place, "leads to {answer.request()}, whose status {problem}")
    :passed_over(_, gap) => :passed_over("the answer to {answer.request()}", gap)
  }
}
