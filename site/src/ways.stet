// Finding the way across the city, on foot or by road.
import ./city { CornerId, StreetId }

// The cheapest ways from one corner to all of the others. A corner that can't be reached has no
// cost, and `previous` is the corner before each one on the way to it.
pub type Ways { costs: List<Int?>, previous: List<CornerId?> }

// This is Dijkstra's algorithm. `toll` is the cost of a street, or none if it can't be used.
pub fn search(start: CornerId, toll: fn(StreetId) -> Int?) -> Ways {
  var costs = List<Int?>.filled(city.corner_count, none)
  var previous = List<CornerId?>.filled(city.corner_count, none)
  var frontier: List<CornerId> = [start]
  costs[start] = 0
  while frontier.min_by(corner => costs[corner] else 0) is some(here) {
    frontier.retain(corner => corner != here)
    for street in city.exits[here] {
      next = city.streets[street].other_end(here)
      cost = (costs[here] else 0) + (toll(street) else continue)
      if costs[next] is some(best) and best <= cost { continue }
      if costs[next] is none { frontier.push(next) }
      (costs[next], previous[next]) = (cost, here)
    }
  }

  Ways { costs, previous }
}

// The corners on the way to `end`, without the start. It's empty if there's no way.
pub fn Ways.route_to(self, end: CornerId) -> List<CornerId> {
  var route = List<CornerId>(), here = end
  while @previous[here] is some(before) {
    route.push(here)
    here = before
  }

  route.reversed()
}

pub fn streets_along(start: CornerId, route: [CornerId]) -> List<StreetId> {
  List.filled_by(route.size, k => {
    city.street_between(if k == 0 { start } else { route[k - 1] }, route[k])
      else panic("a route has a gap")
  })
}

pub fn length_of(start: CornerId, route: [CornerId]) -> Int {
  streets_along(start, route).sum(street => city.streets[street].length)
}

// Ways that reach every corner, and on which each step toward the start leaves less to go. The
// build checks this of `walks`.
type Walks = Ways
  where it.previous.size == city.corner_count
    and it.costs.size == city.corner_count
    and every corner in 0..city.corner_count {
      it.costs[corner] is some(cost)
        and if it.previous[corner] is some(next) { (it.costs[next] else 0) < cost }
    }

// People on foot can take the stairs, and can squeeze past a barrier, so their ways never change.
const walks: List<Walks> =
  List.filled_by(city.corner_count, start => search(start, street => city.streets[street].length))

pub fn walking_distance(from: CornerId, to: CornerId) -> Int {
  walks[to].costs[from] else panic("the plan has a corner that nobody can walk to")
}

// The next corner on the shortest walk, or none for someone who's there already.
pub fn next_on_foot(from: CornerId, to: CornerId) -> CornerId? {
  claim if result is some(next) { walking_distance(next, to) < walking_distance(from, to) }

  walks[to].previous[from]
}
