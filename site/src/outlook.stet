// Where a corner's trucks have been going.
import ./city { CornerId }
import ./departures { Departure }

const most_ends = 5

// A corner where routes have ended, and those routes.
pub data End { corner: CornerId, routes: List<List<CornerId>> }

// The commonest ends of the routes that have left a corner. A tie goes to the latest.
pub fn ends_from(corner: CornerId, departures: [Departure]) -> List<End> {
  var routes_by_end = Map<CornerId, List<List<CornerId>>>()
  for departure in reverse departures {
    if departure.corner != corner { continue }
    end = departure.route.last() else panic("a truck has left with no route")
    routes_by_end.get_or_insert(end, []).push(departure.route)
  }

  // They're latest first so far, and the sort is stable.
  var ends = routes_by_end.map((end, routes) => End { corner: end, routes })
  ends.sort_by(end => -end.routes.size)
  ends.truncate(most_ends)
  ends
}
