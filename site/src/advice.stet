// Where the viewer had best wait, going by the departures that the corners remember.
import ./city { CornerId, StreetId }
import ./departures { Departure }
import ./purses { Fare }
import ./truck { fare_along, stop_along }
import ./ways { streets_along, walking_distance }

// Someone on foot. `here` is the corner where they're waving, or the next that they'll reach.
pub data Asker { here: CornerId, destination: CornerId, coins: Int, set_down_at: CornerId? }

// A departure that counts: the ride that it would have given, and the paces on foot that it saves.
data Chance { corner: CornerId, stop: CornerId, fare: Fare, saved: Int }

// `corner` is `paces` from here, and has `count` departures that count. `stop` and `fare` are those
// of the latest.
pub data Advice { corner: CornerId, paces: Int, count: Int, stop: CornerId, fare: Fare }

// Whether a departure would have taken someone to `stop`, by a way that's open now, and left them
// less to walk in all.
pub spec fn would_help(
  departure: Departure,
  stop: CornerId,
  asker: Asker,
  closed: Set<StreetId>,
) -> Bool {
  (corner, route, destination) = (departure.corner, departure.route, asker.destination)
  last = route.find(stop) else return false
  truck.can_be_stop(corner, route, stop, destination)
    and (every street in streets_along(corner, route[..=last]) { not closed.has(street) })
    and walking_distance(asker.here, corner) + walking_distance(stop, destination)
      < walking_distance(asker.here, destination)
}

// Whether a corner is no farther back than someone who's been set down has come.
pub spec fn is_onward(corner: CornerId, asker: Asker) -> Bool {
  set_down_at = asker.set_down_at else return true
  to_go = walking_distance(corner, asker.destination)
  to_go <= walking_distance(set_down_at, asker.destination)
    and to_go <= walking_distance(asker.here, asker.destination)
}

// The latest departure is last.
pub fn advise(asker: Asker, departures: [Departure], closed: Set<StreetId>) -> Advice? {
  spec counting = departures.filter_map(departure => chance_of(departure, asker, closed))
  claim (result is none) == counting.is_empty()
  claim if result is some(advice) {
    is_onward(advice.corner, asker) and advice.fare <= asker.coins and any departure in departures {
      departure.corner == advice.corner and would_help(departure, advice.stop, asker, closed)
    }
  }

  claim if result is some(advice) {
    advice.count == counting.count(chance => chance.corner == advice.corner)
      and every other in counting {
        (saved, rival) = (saved_at(advice.corner, counting), saved_at(other.corner, counting))
        saved > rival
          or (saved == rival and advice.paces <= walking_distance(asker.here, other.corner))
      }
  }

  chances = departures.filter_map(departure => chance_of(departure, asker, closed))

  // Of those that tie, this picks the first, which is the latest.
  latest_first = chances.reversed()
  best = try latest_first.max_by(chance => {
    (saved_at(chance.corner, chances), -walking_distance(asker.here, chance.corner))
  })

  Advice {
    corner: best.corner,
    paces: walking_distance(asker.here, best.corner),
    count: chances.count(chance => chance.corner == best.corner),
    stop: best.stop,
    fare: best.fare,
  }
}

fn saved_at(corner: CornerId, chances: [Chance]) -> Int {
  // The code and the claims both go by this, so it's spelled out here too.
  claim result == chances.filter(chance => chance.corner == corner).sum(chance => chance.saved)

  chances.sum(chance => if chance.corner == corner { chance.saved } else { 0 })
}

fn chance_of(departure: Departure, asker: Asker, closed: Set<StreetId>) -> Chance? {
  claim (result is not none)
    == (stop_along(departure.corner, departure.route, asker.destination) is some(stop)
      and fare_along(departure.route, stop) <= asker.coins
      and would_help(departure, stop, asker, closed)
      and is_onward(departure.corner, asker))
  claim if result is some(chance) {
    chance.corner == departure.corner
      and chance.stop == stop_along(departure.corner, departure.route, asker.destination)
      and chance.fare == fare_along(departure.route, chance.stop)
      and chance.saved
          + walking_distance(asker.here, chance.corner)
          + walking_distance(chance.stop, asker.destination)
        == walking_distance(asker.here, asker.destination)
  }

  (corner, route) = (departure.corner, departure.route)
  if asker.would_double_back(corner) { return none }
  stop = try stop_along(corner, route, asker.destination)
  fare = fare_along(route, stop)
  saved = asker.to_go(asker.here) - walking_distance(asker.here, corner) - asker.to_go(stop)
  if fare > asker.coins or saved < 1 { return none }

  way = route[..=(route.find(stop) else panic("a stop isn't on its route"))]
  if streets_along(corner, way).any(street => closed.has(street)) { return none }
  Chance { corner, stop, fare, saved }
}

fn Asker.to_go(self, corner: CornerId) -> Int { walking_distance(corner, @destination) }

// Here is seldom the farther of the two. But someone whom a barrier has put off may be on their way
// to a corner that they remember, by streets that begin by leading away.
fn Asker.would_double_back(self, corner: CornerId) -> Bool {
  set_down_at = @set_down_at else return false
  @to_go(corner) > min(@to_go(@here), @to_go(set_down_at))
}
