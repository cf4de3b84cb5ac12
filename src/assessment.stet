// Holds each of a contract's promises against all of the answers.
import ./contract { Contract }
import ./crawl { Crawl }
import ./cross_check
import ./evidence { Promise, Verdict }
import ./own_check

pub data Section { title: Text, is_reachable: Bool, request_count: Size, promises: List<Promise> }

pub data Unanswered { request: Text, reason: Text }

pub data Assessment { sections: List<Section>, unanswered: List<Unanswered> }

// The sections are in the calling order, and then come the routes that no link reaches.
pub fn assess(contract: Contract, crawl: Crawl) -> Assessment {
  require crawl.exchanges.size == contract.routes.size

  // Each route has a section that holds just its own promises, and there are no others.
  claim every index, _ in contract.routes {
    result.sections.any(each => identical(each, section(contract, crawl, index)))
  }

  claim every each in result.sections {
    any index, _ in contract.routes { identical(each, section(contract, crawl, index)) }
  }

  // The list of unanswered requests is empty just if no answer fell short.
  claim result.unanswered.is_empty() == every index, route in contract.routes {
    crawl.exchanges[index].all(exchange => exchange.shortfall(route) is none)
  }

  var order = crawl.order
  for index, _ in contract.routes {
    invariant every earlier in 0..index { order.has(earlier) }

    order.push_unique(index)
  }

  var sections = List<Section>(), unanswered = List<Unanswered>()
  for done, index in order {
    invariant sections.size == done and every at in 0..done {
      order[at] < contract.routes.size
        and identical(sections[at], section(contract, crawl, order[at]))
    }

    invariant unanswered.is_empty() == every at in 0..done {
      crawl.exchanges[order[at]].all(
        exchange => exchange.shortfall(contract.routes[order[at]]) is none
      )
    }

    sections.push(section(contract, crawl, index))
    for exchange in crawl.exchanges[index] {
      if exchange.shortfall(contract.routes[index]) is some(reason) {
        unanswered.push(Unanswered { request: exchange.request(), reason })
      }
    }
  }

  Assessment { sections, unanswered }
}

fn section(contract: Contract, crawl: Crawl, index: Size) -> Section {
  claim identical(
    result.promises,
    own_check.promises(contract.routes[index], crawl.exchanges[index])
      + cross_check.promises(contract, crawl, index),
  )

  route = contract.routes[index]
  exchanges = crawl.exchanges[index]
  Section {
    title: "{route.name}: GET {route.path.text}",
    is_reachable: crawl.order.has(index),
    request_count: exchanges.size,
    promises: own_check.promises(route, exchanges) + cross_check.promises(contract, crawl, index),
  }
}

pub fn Assessment.count(self, verdict: Verdict) -> Int {
  @sections.sum(section => section.promises.count(each => each.evidence.verdict() == verdict))
}

pub fn Assessment.has(self, verdict: Verdict) -> Bool {
  @sections.any(section => section.promises.any(each => each.evidence.verdict() == verdict))
}

pub fn Assessment.exit_code(self, is_strict: Bool) -> u8 {
  // A run passes just when no violation was seen and every request was answered.
  claim (result == 0)
    == (@unanswered.is_empty() and every section in @sections {
      every promise in section.promises {
        promise.evidence.violations.is_empty()
          and (promise.evidence.witness is not none or not is_strict)
      }
    })

  claim (result == 1) == any section in @sections {
    any promise in section.promises { not promise.evidence.violations.is_empty() }
  }

  if @has(:broken) { return 1 }
  if not @unanswered.is_empty() or (is_strict and @has(:untested)) { 3 } else { 0 }
}
