// How a driver chooses a round. Nothing here is given the town's people, so all that a choice can
// go by is the map, the barriers and the truck's own notebook.
import random { Rng }
import ./city { CornerId, StreetId }
import ./notebook { Notebook, one_rider }
import ./truck { Truck, can_be_stop, is_open }
import ./ways { Ways, length_of, streets_along }

// One round in this many is driven on a whim, which is how new demand comes to be found.
const whim = 12

// Turning round and loading take as long as driving this many paces.
const turnaround = 700

// `habit` is where the last round began. The round is empty if barriers have shut the truck in.
pub fn choose(
  truck: Truck,
  habit: CornerId?,
  closed: Set<StreetId>,
  edit rng: Rng,
) -> List<CornerId> {
  found = search(truck.corner, truck.notebook, closed)
  routes = List
    .filled_by(city.corner_count, end => found.route_to(end))
    .filter(route => not route.is_empty())
  if truck.notebook.demand_at(truck.corner) < one_rider and rng.below(whim) == 0 {
    return rng.choice(routes) else []
  }

  var best = List<CornerId>(), best_score = -1
  for route in routes {
    liking = rng.between(90, 110) + (if route.last() == habit { 25 } else { 0 })
    score = promise_of(truck, route) * liking * 100 / (length_of(truck.corner, route) + turnaround)
    if score > best_score { (best, best_score) = (route, score) }
  }

  best
}

// A way round the barriers to as many of the riders' stops as can be reached, in the same order.
pub fn detour(truck: Truck, closed: Set<StreetId>) -> List<CornerId> {
  var route = List<CornerId>()
  for stop in truck.route {
    if route.has(stop) or not truck.riders.any(rider => rider.stop == stop) { continue }
    route.append(search(route.last() else truck.corner, truck.notebook, closed).route_to(stop))
  }

  route
}

pub fn is_blocked(truck: Truck, closed: Set<StreetId>) -> Bool {
  streets_along(truck.corner, truck.route).any(street => not is_open(street, closed))
}

// The demand that the driver knows of at a corner, among those who could ride on from it.
pub fn demand_served(known: Notebook, corner: CornerId, onward: [CornerId]) -> Int {
  var total = 0
  for destination, demand in known.pages[corner] {
    if demand > 0 and onward.any(stop => can_be_stop(corner, onward, stop, destination)) {
      total += demand
    }
  }

  total
}

// The same for all of the corners along a route.
pub fn demand_along(known: Notebook, route: [CornerId]) -> Int {
  var total = 0
  for k, corner in route { total += demand_served(known, corner, route[k + 1..]) }
  total
}

// A street between busy corners seems as little as half its length, so rounds bend toward them.
fn search(start: CornerId, known: Notebook, closed: Set<StreetId>) -> Ways {
  ways.search(start, id => {
    if not is_open(id, closed) { return none }
    street = city.streets[id]
    demand = min(known.demand_at(street.from) + known.demand_at(street.to), 3 * one_rider)
    street.length * 3 * one_rider / (3 * one_rider + demand)
  })
}

// What a round promises: riders along it, riders for the way back, and streets not yet seen.
fn promise_of(truck: Truck, route: [CornerId]) -> Int {
  (known, full_load) = (truck.notebook, truck.seats * one_rider)
  outward = demand_served(known, truck.corner, route) + demand_along(known, route)
  homeward = known.demand_at(route[route.size - 1])
  unseen = streets_along(truck.corner, route).count(street => not known.traveled.has(street))
  min(outward, 2 * full_load) + min(homeward, full_load) / 2 + unseen * one_rider / 8 + 1
}
