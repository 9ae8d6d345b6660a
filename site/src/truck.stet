// A tap-tap: its seats, its riders and its place on the road. The rules of riding are kept here,
// whatever its driver decides.
import ./city { CornerId, StreetId }
import ./notebook { Call, Notebook }
import ./purses { DriverId, Fare, Purses, RiderId }
import ./ways

pub const most_seats = 10
pub type Seats = Int where 6 <= it <= most_seats

// `stop` is where the rider will tap on the side to get off, and `fare` is what they paid for that.
pub data Rider { id: RiderId, stop: CornerId, fare: Fare }

// `route` has the corners ahead. The truck is `progress` paces along the street from `corner` to
// the first of them, so it's standing at `corner` when that's 0.
pub type Truck {
  pub readonly driver: DriverId,
  pub readonly seats: Seats,
  pub readonly riders: List<Rider> = [],
  pub readonly corner: CornerId,
  pub readonly route: List<CornerId> = [],
  pub readonly progress: Size = 0,
  pub readonly notebook: Notebook,
}
  // No truck carries more than its seats allow.
  claim @riders.size <= @seats
  // Nobody is ever carried past their stop, or on a route that doesn't go there.
  claim every rider in @riders { @route.has(rider.stop) }
  claim every rider in @riders { rider.stop != @corner }
  claim every method { @driver == old @driver and @seats == old @seats }
  // Boarding is the only way into a seat.
  claim every method except [board] {
    every rider in @riders { (old @riders).has(rider) }
  }
  // Driving is the only way to move, or to learn.
  claim every method except [drive] { is_unmoved(old self, self) }

// Whether a truck is where it was, and its driver knows no more.
pub spec fn is_unmoved(before: Truck, after: Truck) -> Bool {
  after.corner == before.corner
    and after.progress == before.progress
    and identical(after.notebook, before.notebook)
}

pub spec fn seats_held(riders: [Rider], id: RiderId) -> Int {
  riders.count(rider => rider.id == id)
}

// Whether the riders who have left a truck are just these.
pub spec fn are_set_down(before: Truck, after: Truck, set_down: [Rider]) -> Bool {
  every id: RiderId {
    seats_held(before.riders, id) == seats_held(after.riders, id) + seats_held(set_down, id)
  }
}

pub fn Truck.new(driver: DriverId, seats: Seats, corner: CornerId) -> Truck {
  claim result.riders.is_empty() and result.notebook.traveled.is_empty()

  Truck { driver, seats, corner, notebook: Notebook.new() }
}

pub fn Truck.free_seats(self) -> Int { @seats - @riders.size }

pub fn Truck.next_street(self) -> StreetId? {
  claim if result is some(street) {
    @route.size > 0
      and city.streets[street].touches(@corner)
      and city.streets[street].touches(@route[0])
  }

  city.street_between(@corner, try @route.first())
}

// ## Boarding

// A ride heads toward a destination if it ends less than half as far from it, as the crow flies,
// and leaves a shorter walk. On these hills, a corner that looks near can be a long way round.
pub fn heads_toward(from: CornerId, stop: CornerId, destination: CornerId) -> Bool {
  // The code and the other claims all go by this, so it's spelled out here too.
  spec is_near =
    4 * city.squared_distance(stop, destination) < city.squared_distance(from, destination)
  spec is_shorter =
    ways.walking_distance(stop, destination) < ways.walking_distance(from, destination)
  claim result == (is_near and is_shorter)

  4 * city.squared_distance(stop, destination) < city.squared_distance(from, destination)
    and ways.walking_distance(stop, destination) < ways.walking_distance(from, destination)
}

// Whether the route reaches `stop` without coming back through `from`, and in at most three paces
// for each that it takes off the walk to `destination`.
pub spec fn is_worth_riding(
  from: CornerId,
  route: [CornerId],
  stop: CornerId,
  destination: CornerId,
) -> Bool {
  last = route.find(stop) else return false
  saved = ways.walking_distance(from, destination) - ways.walking_distance(stop, destination)
  not route[..last].has(from) and ways.length_of(from, route[..=last]) <= 3 * saved
}

// Whether someone who's waiting at `from` would ride this route as far as `stop`.
pub fn can_be_stop(
  from: CornerId,
  route: [CornerId],
  stop: CornerId,
  destination: CornerId,
) -> Bool {
  claim result
    == (heads_toward(from, stop, destination) and is_worth_riding(from, route, stop, destination))

  if not heads_toward(from, stop, destination) { return false }
  way = route[..=(route.find(stop) else return false)]
  saved = ways.walking_distance(from, destination) - ways.walking_distance(stop, destination)
  not way.has(from) and ways.length_of(from, way) <= 3 * saved
}

// Of the corners ahead that can be someone's stop, the first that leaves the shortest walk.
pub fn Truck.stop_for(self, destination: CornerId) -> CornerId? {
  claim (result is none) == not @route.any(stop => can_be_stop(@corner, @route, stop, destination))
  claim if result is some(stop) {
    @route.has(stop) and can_be_stop(@corner, @route, stop, destination)
  }

  claim if result is some(stop) {
    every other in @route {
      if can_be_stop(@corner, @route, other, destination) {
        ways.walking_distance(stop, destination) <= ways.walking_distance(other, destination)
      }
    }
  }

  stop_along(@corner, @route, destination)
}

pub fn stop_along(from: CornerId, route: [CornerId], destination: CornerId) -> CornerId? {
  route
    .filter(stop => can_be_stop(from, route, stop, destination))
    .min_by(stop => ways.walking_distance(stop, destination))
}

pub fn Truck.fare_to(self, stop: CornerId) -> Fare { fare_along(@route, stop) }

// It's a coin for up to three streets, two for up to six, and three for any more.
pub fn fare_along(route: [CornerId], stop: CornerId) -> Fare {
  min(1 + (route.find(stop) else 0) / 3, 3)
}

// Takes someone aboard for a fare, which it returns. It returns none if they can't ride.
pub fn Truck.board(edit self, edit money: Purses, id: RiderId, call: Call) -> Fare? {
  spec before = old self
  claim (result is not none)
    == (before.corner == call.corner
      and before.progress == 0
      and before.riders.size < before.seats
      and before.stop_for(call.destination) is some(stop)
      and old money.riders[id] >= before.fare_to(stop))
  claim identical(self, Truck { ..before, riders: @riders })
  claim if result is none { @riders == before.riders and identical(money, old money) }
  claim if result is some(fare) {
    purses.is_fare_paid(old money, money, id, @driver, fare)
      and any stop in @route { @riders == before.riders + [Rider { id, stop, fare }] }
  }

  // Nobody pays for a ride that leaves them even half as far away as they began.
  spec to_go = city.squared_distance(call.corner, call.destination)
  claim if result is not none {
    @riders.last() is some(rider)
      and 4 * city.squared_distance(rider.stop, call.destination) < to_go
  }

  // Nobody pays for a ride that doesn't shorten their walk.
  spec to_walk = ways.walking_distance(call.corner, call.destination)
  claim if result is not none {
    @riders.last() is some(rider) and ways.walking_distance(rider.stop, call.destination) < to_walk
  }

  // Nobody pays for a ride that's over three times as long as the walk that it saves, or for a
  // loop.
  claim if result is not none {
    @riders.last() is some(rider)
      and is_worth_riding(call.corner, @route, rider.stop, call.destination)
  }

  if @corner != call.corner or @progress > 0 or @free_seats() == 0 { return none }
  stop = try @stop_for(call.destination)
  fare = @fare_to(stop)
  if money.riders[id] < fare { return none }
  money.pay_fare(id, @driver, fare)
  @riders.push(Rider { id, stop, fare })
  fare
}

// Lets off the riders who have arrived, whatever stops they paid for, and returns them.
pub fn Truck.let_off(edit self, arrived: [RiderId]) -> List<Rider> {
  proved require @progress == 0
  claim identical(self, Truck { ..old self, riders: @riders })
  claim @riders == (old @riders).filter(rider => not arrived.has(rider.id))
  claim result == (old @riders).filter(rider => arrived.has(rider.id))

  leaving = @riders.filter(rider => arrived.has(rider.id))
  @riders.retain(rider => not arrived.has(rider.id))
  leaving
}

// ## Driving

// Changes the route of a truck that's standing. Riders whose stops it misses get off, and are
// returned.
pub fn Truck.set_route(edit self, take route: List<CornerId>) -> List<Rider> {
  proved require @progress == 0
  claim identical(self, Truck { ..old self, route, riders: @riders })
  claim @riders == (old @riders).filter(rider => route.has(rider.stop))
  claim result == (old @riders).filter(rider => not route.has(rider.stop))

  stranded = @riders.filter(rider => not route.has(rider.stop))
  @riders.retain(rider => route.has(rider.stop))
  @route = route
  stranded
}

pub fn is_open(street: StreetId, closed: Set<StreetId>) -> Bool {
  claim result == (city.streets[street].surface is :road | :bridge and not closed.has(street))

  city.streets[street].surface != :stairs and not closed.has(street)
}

// The end of a street, and the riders who get off there.
pub data Arrival { street: StreetId, set_down: List<Rider> }

// Whether a truck has set off only along an open street, and has learned nothing unless it has come
// to the end of one, and then only the calls at that corner.
pub spec fn has_only_driven(
  before: Truck,
  after: Truck,
  closed: Set<StreetId>,
  calls: [Call],
) -> Bool {
  if is_unmoved(before, after) { return true }
  street = before.next_street() else return false
  if before.progress == 0 and not is_open(street, closed) { return false }
  if after.progress > 0 {
    after.corner == before.corner
      and after.route == before.route
      and identical(after.notebook, before.notebook)
  } else {
    after.corner == before.route[0]
      and notebook.is_noted(before.notebook, after.notebook, street, after.corner, calls)
  }
}

// Drives some paces along the route. A truck that's on a street when it closes may finish it.
pub fn Truck.drive(edit self, paces: u8, closed: Set<StreetId>, calls: [Call]) -> Arrival? {
  spec before = old self
  claim if before.progress == 0 and (@progress > 0 or result is not none) {
    before.next_street() is some(street) and is_open(street, closed)
  }

  claim if result is none { identical(self, Truck { ..before, progress: @progress }) }

  // This is the only place where a driver learns anything.
  claim if result is some(arrival) {
    before.next_street() == arrival.street
      and before.progress + paces >= city.streets[arrival.street].length
      and [@corner] + @route == before.route
      and notebook.is_noted(before.notebook, @notebook, arrival.street, @corner, calls)
      and arrival.set_down == before.riders.filter(rider => rider.stop == @corner)
      and @riders == before.riders.filter(rider => rider.stop != @corner)
  }

  street = try @next_street()
  if @progress == 0 and not is_open(street, closed) { return none }
  @progress += paces
  if @progress < city.streets[street].length { return none }

  here = @route.remove(0)
  set_down = @riders.filter(rider => rider.stop == here)
  @riders.retain(rider => rider.stop != here)
  (@corner, @progress) = (here, 0)
  @notebook.note(street, here, calls)
  Arrival { street, set_down }
}
