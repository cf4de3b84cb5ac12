// The promises that take two answers to check: one with an item, and the one that it links to.
import ./agreement { Agreement, Candidates }
import ./contract { Contract, Route }
import ./crawl { Crawl }
import ./evidence { Evidence, Finding, Promise }
import ./exchange { Exchange }
import ./link { Lead, Link }
import ./selector

// A route, and the answers that it gave.
data Side { route: read Route, exchanges: [Exchange] }

// Returns the promises that the links of the route at `index` make.
pub fn promises(contract: Contract, crawl: Crawl, index: Size) -> List<Promise> {
  source = Side { route: contract.routes[index], exchanges: crawl.exchanges[index] }

  var all = List<Promise>()
  for link in source.route.links {
    target = Side { route: contract.routes[link.target], exchanges: crawl.exchanges[link.target] }
    all.push(Promise {
      text: link.text(target.route.name),
      evidence: gather(link, source, target, (lead, answer) => [
        judge_arrival(lead, target.route, answer),
      ]),
    })

    for agreement in link.agreements {
      all.push(Promise {
        text: agreement.text(link.items, target.route.name),
        evidence: gather_agreement(agreement, link, source, target),
      })
    }
  }

  all
}

fn judge_arrival(lead: Lead, target: Route, answer: Exchange) -> Finding {
  match answer.judge_status(target) {
    :held => :held
    :violated(_, problem) =>
      :violated(lead.place, "leads to {answer.request()}, whose status {problem}")
    :passed_over(_, gap) => :passed_over("the answer to {answer.request()}", gap)
  }
}

fn gather_agreement(agreement: Agreement, link: Link, source: Side, target: Side) -> Evidence {
  var candidates_at = Map<Text, Candidates>()
  gather(link, source, target, (lead, answer) => {
    request = answer.request()
    body = match answer.body(target.route) {
      :usable(tree) => selector.root(tree)
      :unusable(gap) => return [:passed_over("the body of {request}", gap)]
    }

    match agreement.relation {
      :equal => agreement.check_equal(lead.item, request, body)
      :among => {
        edit candidates =
          candidates_at.get_or_insert_by(answer.address, () => agreement.candidates(body))
        [agreement.check_among(lead.item, request, candidates)]
      }
    }
  })
}

// Calls `check` with each of the link's leads, and the answer that it led to.
fn gather(
  link: Link,
  source: Side,
  target: Side,
  check: fn(Lead, Exchange) -> List<Finding>,
) -> Evidence {
  var positions = Map<Text, Size>()
  for at, answer in target.exchanges { positions[answer.address] = at }

  var evidence = Evidence()
  for exchange in source.exchanges {
    request = exchange.request()
    body = match exchange.body(source.route) {
      :usable(tree) => selector.root(tree)
      :unusable(gap) => {
        evidence.record(request, :passed_over("the body", gap))
        continue
      }
    }

    for harvest in link.harvest(target.route.path, exchange.arguments, body) {
      match harvest {
        :nothing(finding) => evidence.record(request, finding)
        :lead(lead) => if positions.get(Str(lead.call.path)) is some(at) {
          answer = target.exchanges[at]
          for finding in check(lead, answer) {
            // Any other finding has a place in the first answer, and names the second by itself.
            evidence.record(
              if finding is :held { "{request} and {answer.request()}" } else { request },
              finding,
            )
          }
        } else {
          evidence.record(request, :passed_over(lead.place, :not_sampled))
        }
      }
    }
  }

  evidence
}
