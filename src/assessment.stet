// Holds each of a contract's promises against all of the answers.
import ./contract { Contract }
import ./crawl { Crawl }
import ./cross_check
import ./evidence { Promise, Verdict }
import ./exchange { Cause, Exchange }
import ./own_check

pub data Section {
  name: Text,
  title: Text,
  is_reachable: Bool,
  request_count: Size,
  left_out: List<LeftOut>,
  promises: List<Promise>,
}

// A route's addresses that the run gave up on for one cause.
pub data LeftOut { count: Size, cause: Cause }

pub data Unanswered { request: Text, reason: Text }

pub data Assessment { sections: List<Section>, unanswered: List<Unanswered> }

// The sections are in the calling order, and then come the routes that no link reaches.
pub fn assess(contract: Contract, crawl: Crawl) -> Assessment {
  require crawl.exchanges.size == contract.routes.size

  // Each route has a section that holds just its own promises, and there are no others.
  claim every index, _ in contract.routes {
    result.sections.any(each => identical(each, section(contract, crawl, index)))
  }

  claim every each in result.sections {
    any index, _ in contract.routes { identical(each, section(contract, crawl, index)) }
  }

  // The list of unanswered requests is empty just if no answer fell short.
  claim result.unanswered.is_empty() == every index, route in contract.routes {
    crawl.exchanges[index].all(exchange => exchange.shortfall(route) is none)
  }

  // And a section tells of addresses that were left out just if there are any.
  claim result.sections.all(each => each.left_out.is_empty())
    == every answers in crawl.exchanges { leave_nothing_out(answers) }

  var order = crawl.order
  for index, _ in contract.routes {
    invariant every earlier in 0..index { order.has(earlier) }

    order.push_unique(index)
  }

  var sections = List<Section>(), unanswered = List<Unanswered>()
  for done, index in order {
    invariant unanswered.is_empty() == every at in 0..done {
      crawl.exchanges[order[at]].all(
        exchange => exchange.shortfall(contract.routes[order[at]]) is none
      )
    }

    sections.push(section(contract, crawl, index))
    for exchange in crawl.exchanges[index] {
      if exchange.shortfall(contract.routes[index]) is some(reason) {
        unanswered.push(Unanswered { request: exchange.request(), reason })
      }
    }
  }

  Assessment { sections, unanswered }
}

fn section(contract: Contract, crawl: Crawl, index: Size) -> Section {
  claim identical(
    result.promises,
    own_check.promises(contract.routes[index], crawl.exchanges[index])
      + cross_check.promises(contract, crawl, index),
  )

  // An address is counted either as a request or as left out.
  claim result.request_count == crawl.exchanges[index].count(each => each.outcome is :sent(_))
  claim result.left_out == left_out(crawl.exchanges[index])

  route = contract.routes[index]
  exchanges = crawl.exchanges[index]
  Section {
    name: route.name,
    title: "{route.name}: GET {route.path.text}",
    is_reachable: crawl.order.has(index),
    request_count: exchanges.count(each => each.outcome is :sent(_)),
    left_out: left_out(exchanges),
    promises: own_check.promises(route, exchanges) + cross_check.promises(contract, crawl, index),
  }
}

fn left_out(exchanges: [Exchange]) -> List<LeftOut> {
  // Each cause that came up is told of, with all of its addresses.
  claim every each in result {
    each.count > 0 and each.count == exchanges.count(other => other.leaves_out(each.cause))
  }

  claim every exchange in exchanges {
    if exchange.outcome is :left_out(cause) { result.any(each => each.cause == cause) }
  }

  claim every exchange in exchanges {
    if exchange.sequel is :out_of_reach(_) { result.any(each => each.cause == :out_of_reach) }
  }

  claim result.is_empty() == leave_nothing_out(exchanges)

  Cause.all
    .map(cause => LeftOut { count: exchanges.count(each => each.leaves_out(cause)), cause })
    .filter(each => each.count > 0)
}

spec fn leave_nothing_out(exchanges: [Exchange]) -> Bool {
  exchanges.all(each => each.outcome is :sent(_) and each.sequel is not :out_of_reach(_))
}

pub fn Assessment.count(self, verdict: Verdict) -> Int {
  @sections.sum(section => section.promises.count(each => each.evidence.verdict() == verdict))
}

pub fn Assessment.has(self, verdict: Verdict) -> Bool {
  @sections.any(section => section.promises.any(each => each.evidence.verdict() == verdict))
}

pub fn Assessment.exit_code(self, is_strict: Bool) -> u8 {
  // A run passes just when no violation was seen, and every address was requested and answered.
  claim (result == 0)
    == (@unanswered.is_empty() and every section in @sections {
      section.left_out.is_empty() and every promise in section.promises {
        promise.evidence.violations.is_empty()
          and (promise.evidence.witness is not none or not is_strict)
      }
    })

  claim (result == 1) == any section in @sections {
    any promise in section.promises { not promise.evidence.violations.is_empty() }
  }

  if @has(:broken) { return 1 }

  is_whole = @unanswered.is_empty() and @sections.all(section => section.left_out.is_empty())
  if not is_whole or (is_strict and @has(:untested)) { 3 } else { 0 }
}
