// Calls every route that identifiers can be found for, and keeps the answers.
import ./contract { Contract, Route }
import ./exchange { Exchange }
import ./link { Call }
import ./plan
import ./reply { Reply }
import ./selector

pub data Crawl {
  order: List<Size>,                // the routes that links can reach, in their calling order
  exchanges: List<List<Exchange>>,  // for each route, as the contract lists them
}

// One route's calls. Each address is only queued once, which is what ends a cycle of links.
type Queue { addresses: Set<Text> = Set(), waiting: Deque<Call> = Deque() }

fn Queue.offer(edit self, call: Call, sample: Int?) {
  address = Str(call.path)
  if @addresses.has(address) or (sample is some(most) and @addresses.size >= most) { return }
  @addresses.add(address)
  @waiting.push_back(call)
}

// `sample` is the most requests that one route may get.
pub fn run(contract: Contract, sample: Int?, get: fn(Url) -> Reply) -> Crawl {
  routes = contract.routes
  order = plan.calling_order(routes.map(route => plan.Stop {
    needs_identifiers: needs_identifiers(route),
    targets: route.links.map(link => link.target),
  }))

  var queues = List.filled(routes.size, Queue {})
  for index, route in routes {
    if needs_identifiers(route) { continue }
    path = route.path.fill(Map()) else panic("the parser checks a fixed path")
    queues[index].offer(Call { path, arguments: Map() }, sample)
  }

  // A link back to an earlier route can turn up new identifiers, which takes another round.
  var exchanges = List.filled(routes.size, List<Exchange>())
  while queues.any(queue => not queue.waiting.is_empty()) {
    for index in order {
      while queues[index].waiting.pop_front() is some(call) {
        exchange = Exchange {
          address: Str(call.path),
          arguments: call.arguments,
          reply: get(call.path),
        }

        follow_links(
          routes,
          routes[index],
          exchange,
          (target, next) => queues[target].offer(next, sample),
        )
        exchanges[index].push(exchange)
      }
    }
  }

  Crawl { order, exchanges }
}

fn needs_identifiers(route: Route) -> Bool { not route.path.parameters().is_empty() }

fn follow_links(routes: [Route], route: Route, exchange: Exchange, offer: fn(Size, Call)) {
  :usable(body) = exchange.body(route) else return
  for link in route.links {
    for harvest in link.harvest(routes[link.target].path, exchange.arguments, selector.root(body)) {
      if harvest is :lead(lead) { offer(link.target, lead.call) }
    }
  }
}
