// The promises that each answer, or each listing, keeps or breaks by itself.
import ./contract { ListRule, Route, ValueRule }
import ./evidence { Evidence, Finding, Gap, Look, Promise }
import ./exchange { Exchange }
import ./listing { Listing }
import ./paging { PageRule }
import ./selector { Selector, Spot }
import ./values

// One such promise. Its words and its findings both come from this, so they can't be mismatched.
type Question = answer(AnswerQuestion) | listing(ListingQuestion)

type AnswerQuestion = status | syntax | value(ValueRule) | list(ListRule)

// One that takes all of a listing's pages together.
type ListingQuestion = pages(PageRule) | list(ListRule)

pub fn promises(route: Route, exchanges: [Exchange]) -> List<Promise> {
  claim result.size == questions(route).size
  claim every at, promise in result { is_about(promise, questions(route)[at], route, exchanges) }

  questions(route).map(question => gather(question, route, exchanges))
}

fn questions(route: Route) -> List<Question> {
  // They're just the promises that the contract makes of this route.
  claim every question: Question {
    result.has(question) == match question {
      :answer(:status) => true
      :answer(:syntax) => route.shape.size > 0
      :answer(:value(rule)) => route.shape.has(rule)
      :answer(:list(rule)) =>
        route.shape.size > 0 and route.list_rules.has(rule) and not route.spans_pages(rule)
      :listing(:list(rule)) =>
        route.shape.size > 0 and route.list_rules.has(rule) and route.spans_pages(rule)
      :listing(:pages(rule)) => route.shape.size > 0 and route.paging == rule
    }
  }

  if route.shape.is_empty() { return [:answer(:status)] }

  var all: List<Question> = [:answer(:status), :answer(:syntax)]
  for rule in route.shape { all.push(:answer(:value(rule))) }
  if route.paging is some(rule) { all.push(:listing(:pages(rule))) }
  for rule in route.list_rules {
    all.push(if route.spans_pages(rule) { :listing(:list(rule)) } else { :answer(:list(rule)) })
  }

  all
}

// Whether the promise has this question's words, and rests on all of its findings and no others.
spec fn is_about(
  promise: Promise,
  question: Question,
  route: Route,
  exchanges: [Exchange],
) -> Bool {
  promise.text == question.text(route) and every look: Look {
    promise.evidence.looks.has(look) == match question {
      :answer(asked) => exchanges.any(
        exchange => look.request == exchange.request()
          and asked.findings(route, exchange).has(look.finding)
      )
      :listing(asked) => listing.split(exchanges).any(each => asked.looks(route, each).has(look))
    }
  }
}

fn gather(question: Question, route: Route, exchanges: [Exchange]) -> Promise {
  claim is_about(result, question, route, exchanges)

  var evidence = Evidence()
  match question {
    :answer(asked) => for exchange in exchanges {
      evidence.record_all(exchange.request(), asked.findings(route, exchange))
    }
    :listing(asked) => {
      listings = listing.split(exchanges)
      for done, each in listings {
        invariant every look: Look {
          evidence.looks.has(look) == listings[..done].any(one => asked.looks(route, one).has(look))
        }

        evidence.record_looks(asked.looks(route, each))
      }
    }
  }

  Promise { text: question.text(route), evidence }
}

fn Question.text(self, route: Route) -> Text {
  match self {
    :answer(:status) => "the status is {route.status}"
    :answer(:syntax) => "the body is JSON"
    :answer(:value(rule)) => rule.text()
    :answer(:list(rule)) | :listing(:list(rule)) => rule.text()
    :listing(:pages(rule)) => rule.text()
  }
}

fn AnswerQuestion.findings(self, route: Route, exchange: Exchange) -> List<Finding> {
  // Every answer's status and syntax are judged, but the rest takes a usable body.
  claim match self {
    :status => result == [exchange.judge_status(route)]
    :syntax => result == [exchange.judge_syntax(route)]
    :value(_) | :list(_) => exchange.body(route) is :usable(_) or result is [:passed_over(_, _)]
  }

  // Each rule is tried on this answer's own body, and a type at every place that it describes.
  claim if exchange.body(route) is :usable(body) {
    match self {
      :status | :syntax => result == [:held]
      :value(rule) => result == rule.selector.select(body).map(spot => rule.expectation.judge(spot))
      :list(:sorted(rule)) => result == rule.check(body)
      :list(:unique(rule)) => result == rule.check(body)
      :list(:count(rule)) => result == [rule.check(body)]
    }
  }

  match (self, exchange.body(route)) {
    (:status, _) => [exchange.judge_status(route)]
    (:syntax, _) => [exchange.judge_syntax(route)]
    (_, :unusable(gap)) => [:passed_over("the body", gap)]
    (:value(rule), :usable(body)) =>
      rule.selector.select(body).map(spot => rule.expectation.judge(spot))
    (:list(:sorted(rule)), :usable(body)) => rule.check(body)
    (:list(:unique(rule)), :usable(body)) => rule.check(body)
    (:list(:count(rule)), :usable(body)) => [rule.check(body)]
  }
}

fn ListingQuestion.looks(self, route: Route, whole: Listing) -> List<Look> {
  // Neither `pages` nor a count holds until the last page has been seen.
  claim if self is :pages(_) | :list(:count(_)) and not whole.is_complete() {
    result.all(look => look.finding is not :held)
  }

  // Each rule is tried on all of the pages that came, and nothing else holds or breaks it.
  claim match self {
    :pages(rule) => result == [whole.judge_paging(rule)]
    :list(:sorted(rule)) =>
      only_adds_gaps(result, rule.check_joined(joined(rule.list.select_each(whole.bodies(route)))))
    :list(:unique(rule)) =>
      only_adds_gaps(result, rule.check_joined(joined(rule.list.select_each(whole.bodies(route)))))
    :list(:count(rule)) =>
      only_adds_gaps(result, rule.check_joined(whole.bodies(route), whole.is_complete()))
  }

  match self {
    :pages(rule) => [whole.judge_paging(rule)]
    :list(:sorted(rule)) => {
      lists = rule.list.select_each(whole.bodies(route))
      with_gaps(rule.check_joined(joined(lists)), whole, rule.list, lists)
    }
    :list(:unique(rule)) => {
      lists = rule.list.select_each(whole.bodies(route))
      with_gaps(rule.check_joined(joined(lists)), whole, rule.list, lists)
    }
    :list(:count(rule)) => {
      looks = rule.check_joined(whole.bodies(route), whole.is_complete())
      is_last_seen = whole.last().body(route) is :usable(_)
      if is_last_seen { looks } else { looks + [whole.pass_over_rest(rule.list)] }
    }
  }
}

spec fn only_adds_gaps(all: [Look], found: [Look]) -> Bool {
  (every look in found { all.has(look) })
    and every look in all { look.finding is :passed_over(_, _) or found.has(look) }
}

fn joined(lists: [Spot]) -> List<Spot> {
  from lists

  lists.flat_map(list => list.items())
}

// Adds why a listing's items showed nothing, or may not have shown all. `lists` has each page's.
fn with_gaps(take looks: List<Look>, whole: Listing, list: Selector, lists: [Spot]) -> List<Look> {
  claim only_adds_gaps(result, old looks)

  if not whole.is_complete() { return looks + [whole.pass_over_rest(list)] }

  size = lists.sum(values.item_count)
  if size == 0 {
    return looks
      + lists.map(each => Look { request: each.request(), finding: values.pass_over(each) })
  }

  if not looks.is_empty() { return looks }

  gap: Gap = if size == 1 { :lone } else { :no_tie }
  [Look { request: whole.first().request(), finding: :passed_over(list.text_from("$"), gap) }]
}
