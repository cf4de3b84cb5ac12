// Works out the order in which to call the routes.

// What planning needs to know of a route. `targets` are the routes that it links to.
pub data Stop { needs_identifiers: Bool, targets: List<Size> }

// Returns the positions of the routes that can be reached.
pub fn calling_order(stops: [Stop]) -> List<Size> {
  require stops.all(stop => stop.targets.all(target => target < stops.size))

  claim every route in result { route < stops.size }

  // No route that can be reached is left out.
  claim every route in 0..stops.size { stops[route].needs_identifiers or result.has(route) }
  claim every route in result {
    every target in stops[route].targets { result.has(target) }
  }

  // A route that needs identifiers comes after one that links to it.
  claim every at in 0..result.size {
    not stops[result[at]].needs_identifiers
      or any earlier in 0..at { stops[result[earlier]].targets.has(result[at]) }
  }

  var order = List<Size>()
  for route, stop in stops {
    if not stop.needs_identifiers { order.push(route) }
  }

  var done = 0
  while done < order.size {
    for target in stops[order[done]].targets { order.push_unique(target) }
    done += 1
  }

  order
}
