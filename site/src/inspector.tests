// An inspector, who holds every tick of a town to the rules in README.md. It works out what has
// happened by comparing the town before and after, and takes nobody's own account of it on trust.
import ./advice { Advice }
import ./city { CornerId, StreetId }
import ./departures { Departure }
import ./notebook { Call }
import ./person { Person }
import ./purses { DriverId, Fare, RiderId }
import ./town { Payment, Refusal, Town, most_markets, viewer }
import ./truck { Rider, Truck }
import ./ways { walking_distance }

// A driver who's racing on the level covers this many paces in a tick.
const top_speed = 14

// The viewer is heard as this many people.
const viewer_voices = 7

// A market makes a seller's purse up to `savings`.
const savings = 8
const ornament_price = 20

// How often the rarer things have happened, so that a test can tell that it has really tried them.
pub data Tally {
  detours: Int = 0,
  put_off: Int = 0,
  arrived_before_stop: Int = 0,
  arrived_while_standing: Int = 0,
  second_rides: Int = 0,
  changes_in_one_tick: Int = 0,
  markets_moved_while_aboard: Int = 0,
  viewer_rides: Int = 0,
  ticks_with_onward_advice: Int = 0,
  advised_rides: Int = 0,
  advised_waits_in_vain: Int = 0,
  called_off_on_foot: Int = 0,
  called_off_aboard: Int = 0,
  refunds_after_calling_off: Int = 0,
}

// `receipts` has what each rider paid for the seat that they're in, and to whom. `departures` has
// those that the inspector has seen in the last 120 seconds, and `plan` is any advice that's being
// followed. The viewer `is_on_trip` from a wave until they call it off.
pub type Inspector {
  pub readonly town: Town,
  pub readonly tally: Tally = Tally {},
  journeys: List<Journey>,
  receipts: Map<RiderId, Payment> = Map(),
  departures: List<Departure> = [],
  plan: Plan? = none,
  is_on_trip: Bool = false,
}

pub fn Inspector.new(seed: Int) -> Inspector {
  town = Town.new(seed)
  expect town.drivers.all(driver => driver.truck.notebook.traveled.is_empty())
  Inspector { journeys: town.people.map(person => Journey.new(person)), town }
}

// What the viewer can do. `wave` is from a corner to a destination.
pub type Meddling =
  | market(CornerId)
  | street(StreetId)
  | wave(CornerId, CornerId)
  | take_advice
  | call_off

// The town may refuse, and then goes on as it was.
pub fn Inspector.meddle(edit self, meddling: Meddling) {
  match meddling {
    :market(corner) => _ = @town.toggle_market(corner) catch Refusal(_) { return }
    :street(street) => {
      was_closed = @town.closed.has(street)
      is_closed = @town.toggle_street(street) catch Refusal(_) { return }
      expect is_closed != was_closed and @town.closed.has(street) == is_closed
    }
    :wave(corner, destination) => {
      @town.wave_down(corner, destination) catch Refusal(_) { return }
      (@journeys[viewer], @plan, @is_on_trip) = (Journey.new(@town.people[viewer]), none, true)
    }
    :take_advice => {
      money = @town.money
      if @right_advice() is some(advice) { @plan = Plan.new(advice, @town.people[viewer]) }
      @town.take_advice()
      expect @town.money == money
    }
    :call_off => @call_off()
  }

  expect 1 <= @town.markets.size <= most_markets
  expect @town.people[1..].all(person => @town.markets.has(person.market))
  check_seats(@town)
  @follow_journeys()
  @check_advice()
  @check_presence()
}

pub fn Inspector.watch(edit self, ticks: Int) {
  for _ in 0..ticks { @watch_tick() }
}

fn Inspector.watch_tick(edit self) {
  before = @town
  @town.step()
  check_seats(@town)
  calls = calls_between(before, @town)
  var fares = List<Payment>(), refunds = List<Payment>()
  for id in 0..purses.driver_count {
    (was, now) = (before.drivers[id].truck, @town.drivers[id].truck)
    check_driving(was, now, before.closed)
    check_notebook(was, now, calls)
    check_alighting(before, @town, id)
    check_nobody_ignored(before, @town, id)
    fares.append(check_boarding(before, @town, id))
    for rider in riders_only_in(was, now) {
      @journeys[rider.id].get_off(now.corner, rider.stop)
      receipt = @receipts.swap_remove(rider.id) else panic("a rider never paid")
      if rider.stop == now.corner { continue }
      if not is_bound_for(@town, rider, now.corner) {
        refunds.push(receipt)
        @tally.put_off += 1
        if rider.id == viewer and not @is_on_trip { @tally.refunds_after_calling_off += 1 }
      } else if was.progress == 0 {
        @tally.arrived_while_standing += 1
      } else {
        @tally.arrived_before_stop += 1
      }
    }

    if is_detour(was, now) { @tally.detours += 1 }
  }

  check_purses(before, @town, fares, refunds)
  @follow_departures(before)
  @follow_journeys()
  for paid in fares {
    @receipts[paid.rider] = paid
    @journeys[paid.rider].board(@town.people[paid.rider].corner)
    if @journeys[paid.rider].walk_left is not none { @tally.second_rides += 1 }
    if before.people[paid.rider].doing == :riding { @tally.changes_in_one_tick += 1 }
    if paid.rider == viewer {
      expect @is_on_trip
      @tally.viewer_rides += 1
    }
  }

  @follow_plan()
  @check_advice()
  @check_presence()
}

// ## Calling off

fn Inspector.call_off(edit self) {
  before = @town
  @town.call_off()
  expect @town.money == before.money and @town.drivers == before.drivers
  expect @town.people[1..] == before.people[1..]
  if @is_on_trip and @receipts.has(viewer) { @tally.called_off_aboard += 1 }
  if before.people[viewer].here() is not none { @tally.called_off_on_foot += 1 }
  (@is_on_trip, @plan) = (false, none)
}

// A viewer with no trip is off the streets, unless they're still in a seat that they've paid for.
fn Inspector.check_presence(self) {
  expect (@town.people[viewer].doing == :away) == not (@is_on_trip or @receipts.has(viewer))
}

// ## Journeys

// `boarded` has the corners where they've boarded since a barrier last put them off, and
// `walk_left` is the walk from where they were last set down.
type Journey { destination: CornerId, boarded: List<CornerId> = [], walk_left: Int? = none }

fn Journey.new(person: Person) -> Journey { Journey { destination: person.destination() } }

// A journey ends when someone arrives, or when their destination changes.
fn Inspector.follow_journeys(edit self) {
  for id, person in @town.people {
    if person.doing is :resting(_) | :arrived or person.destination() != @journeys[id].destination {
      @journeys[id] = Journey.new(person)
      if person.doing == :riding { @tally.markets_moved_while_aboard += 1 }
    }

    if person.doing is :waving(_) { @journeys[id].look_for_ride(person.corner) }
  }
}

// Nobody who has been set down doubles back for another ride.
fn Journey.look_for_ride(self, corner: CornerId) {
  if @walk_left is some(most) { expect walking_distance(corner, @destination) <= most }
}

// Nobody boards twice at one corner, unless a barrier has put them off in between.
fn Journey.board(edit self, corner: CornerId) {
  @look_for_ride(corner)
  expect not @boarded.has(corner)
  @boarded.push(corner)
}

fn Journey.get_off(edit self, corner: CornerId, stop: CornerId) {
  @walk_left = walking_distance(corner, @destination)
  if corner != stop { @boarded.clear() }
}

// ## Riding

// Those who are riding are just those who have a seat, and nobody has two.
fn check_seats(town: Town) {
  seated = town.drivers.flat_map(driver => driver.truck.riders.map(rider => rider.id))
  expect Set.of(seated).size == seated.size
  expect seated.all(id => town.people[id].doing == :riding)
  expect town.people.count(person => person.doing == :riding) == seated.size
}

// Whoever has a seat in `truck` that they don't have in `other`. Someone who's put off at a barrier
// can board the same truck in the same tick, but then it's for another stop.
fn riders_only_in(truck: Truck, other: Truck) -> List<Rider> {
  truck.riders.filter(rider => not other.riders.has(rider))
}

fn is_bound_for(town: Town, rider: Rider, corner: CornerId) -> Bool {
  town.people[rider.id].destination() == corner
}

// Riders get off at their stop or their destination, or else where barriers have left no way to
// their stop, and are then at the truck's corner.
fn check_alighting(before: Town, after: Town, id: DriverId) {
  (was, now) = (before.drivers[id].truck, after.drivers[id].truck)
  expect was.corner == now.corner or now.riders.all(rider => rider.stop != now.corner)
  if was.progress == 0 or now.progress == 0 {
    expect not now.riders.any(rider => is_bound_for(after, rider, now.corner))
  }

  for rider in riders_only_in(was, now) {
    person = after.people[rider.id]
    expect now.progress == 0 and person.corner == now.corner
    if is_bound_for(before, rider, now.corner) {
      expect person.doing is :resting(_) | :arrived or before.people[rider.id].has_called_off()
    } else {
      expect rider.stop == now.corner or not within_reach(now.corner, before.closed).has(rider.stop)
    }
  }
}

fn within_reach(start: CornerId, closed: Set<StreetId>) -> List<CornerId> {
  var reached: List<CornerId> = [start], done = 0
  while reached.get(done) is some(corner) {
    for id in city.exits[corner] {
      street = city.streets[id]
      next = street.other_end(corner)
      if street.surface != :stairs and not closed.has(id) and not reached.has(next) {
        reached.push(next)
      }
    }

    done += 1
  }

  reached
}

// Every new rider boarded a truck that stood at their corner, with an open road to the right stop
// for their own destination. Returns the fares that they owe.
fn check_boarding(before: Town, after: Town, id: DriverId) -> List<Payment> {
  (was, now) = (before.drivers[id].truck, after.drivers[id].truck)
  riders_only_in(now, was).map(rider => {
    person = after.people[rider.id]
    (corner, destination) = (person.corner, person.destination())
    expect is_free_to_wave(before.people[rider.id], corner)
    expect (was.corner, was.progress, now.corner, now.progress) == (corner, 0, corner, 0)
    expect roads_ahead(now).all(street => not before.closed.has(street))
    expect rider.stop == right_stop(corner, now.route, destination)

    streets = 1 + (now.route.find(rider.stop) else panic("a stop isn't on the route"))
    fare: Fare = if streets <= 3 { 1 } else if streets <= 6 { 2 } else { 3 }
    Payment { rider: rider.id, driver: id, fare }
  })
}

// A driver who's ready for another rider takes one, if anybody there is going their way and can
// pay the highest fare. They aren't ready while someone who has arrived is climbing down.
fn check_nobody_ignored(before: Town, after: Town, id: DriverId) {
  (was, now) = (before.drivers[id], after.drivers[id].truck)
  is_ready = was.doing is :loading(0) | :waiting(_) and now.riders.size < now.seats
  if not is_ready or not riders_only_in(now, was.truck).is_empty() { return }
  if was.truck.riders.any(rider => is_bound_for(before, rider, now.corner)) { return }
  for rider, person in after.people {
    if person.corner != now.corner or person.doing is not :waving(_) { continue }
    if before.people[rider].doing == :riding or after.money.riders[rider] < 3 { continue }
    expect right_stop(now.corner, now.route, person.destination()) is none
  }
}

// Goes along the route until it's back at `corner`, and keeps the first stop that leaves the
// shortest walk.
pub fn right_stop(corner: CornerId, route: [CornerId], destination: CornerId) -> CornerId? {
  var best: CornerId? = none, most_saved = 0, here = corner, paces = 0
  for next in route {
    if next == corner { break }
    paces += city.streets[road_between(here, next)].length
    here = next
    saved = walking_distance(corner, destination) - walking_distance(here, destination)
    if is_toward(corner, here, destination) and paces <= 3 * saved and saved > most_saved {
      (best, most_saved) = (here, saved)
    }
  }

  best
}

fn is_toward(corner: CornerId, stop: CornerId, destination: CornerId) -> Bool {
  2.0 * crow_flight(stop, destination) < crow_flight(corner, destination)
    and walking_distance(stop, destination) < walking_distance(corner, destination)
}

// Whether someone can be waving at this corner by the end of the next tick.
fn is_free_to_wave(person: Person, corner: CornerId) -> Bool {
  match person.doing {
    :waving(ticks_left) => ticks_left > 0 and person.corner == corner
    :resting(ticks_left) => ticks_left == 0 and person.corner == corner
    :walking(id, progress) => {
      street = city.streets[id]
      progress + person.pace >= street.length and street.other_end(person.corner) == corner
    }

    // They've changed trucks, and `check_alighting` has seen where they got off.
    :riding => true
    :arrived | :away => false
  }
}

fn crow_flight(from: CornerId, to: CornerId) -> F64 {
  (across, down) =
    (city.corners[from].x - city.corners[to].x, city.corners[from].y - city.corners[to].y)
  F64(across * across + down * down).sqrt()
}

// ## Money

// Every purse is just as the sales at market, these fares and refunds, and the new ornaments should
// leave it.
fn check_purses(before: Town, after: Town, fares: [Payment], refunds: [Payment]) {
  var riders: List<Int> = before.money.riders.map(coins => Int(coins))
  var drivers: List<Int> = before.money.drivers.map(coins => Int(coins))
  var till: Int = before.money.till
  for id, person in after.people {
    if before.people[id].doing == :riding or not is_selling(id, person, after.markets) { continue }
    sales = min(savings - riders[id], till)
    riders[id] += sales
    till -= sales
  }

  for paid in fares {
    riders[paid.rider] -= paid.fare
    drivers[paid.driver] += paid.fare
  }

  for paid in refunds {
    riders[paid.rider] += paid.fare
    drivers[paid.driver] -= paid.fare
  }

  for id, driver in after.drivers {
    expect driver.takings - before.drivers[id].takings == drivers[id] - before.money.drivers[id]
    spent = (driver.ornaments - before.drivers[id].ornaments) * ornament_price
    expect spent >= 0
    drivers[id] -= spent
    till += spent
  }

  expect riders == after.money.riders.map(coins => Int(coins))
  expect drivers == after.money.drivers.map(coins => Int(coins)) and till == after.money.till
  expect riders.sum() + drivers.sum() + till == purses.supply

  // The picture's coins, the signboard's count and the viewer's news are drawn from these.
  expect after.payments == fares and after.rides == before.rides + fares.size
  expect after.refunds == refunds
}

// The viewer sells wherever they stand at a market, even if they board in that same tick.
fn is_selling(id: Int, person: Person, markets: [CornerId]) -> Bool {
  is_there = match person.doing {
    :resting(_) => person.errand == :to_market
    :arrived | :waving(_) | :riding => id == viewer
    :walking(_, _) | :away => false
  }

  is_there and markets.has(person.corner)
}

// ## Driving

fn road_between(from: CornerId, to: CornerId) -> StreetId {
  street = city.street_between(from, to) else panic("a truck has left the road")
  expect from != to and city.streets[street].surface != :stairs
  street
}

fn roads_ahead(truck: Truck) -> List<StreetId> {
  corners = [truck.corner] + truck.route
  List.filled_by(truck.route.size, k => road_between(corners[k], corners[k + 1]))
}

// Whether a rider has stayed aboard through a change of route.
fn is_detour(was: Truck, now: Truck) -> Bool {
  kept = if was.corner == now.corner { was.route[..] } else { was.route[1..] }
  now.route != kept and now.riders.any(rider => was.riders.has(rider))
}

// A truck's round is a real way along the roads. It sets off only along an open one, and gets to
// the next corner only by driving the whole street.
fn check_driving(was: Truck, now: Truck, closed: Set<StreetId>) {
  expect roads_ahead(now).size == now.route.size
  if was.corner == now.corner and was.progress == 0 and now.progress == 0 { return }

  street = road_between(was.corner, was.route[0])
  expect was.progress > 0 or not closed.has(street)
  if was.corner == now.corner {
    expect now.route == was.route and was.progress < now.progress <= was.progress + top_speed
  } else {
    expect (now.corner, now.progress) == (was.route[0], 0)
    expect was.progress + top_speed >= city.streets[street].length
  }
}

// ## Learning

// People move first in a tick, and then the trucks all move at once. So someone who has just
// boarded was still waving for the trucks of this tick, and someone who has just got off wasn't
// yet.
fn calls_between(before: Town, after: Town) -> List<Call> {
  var calls = List<Call>()
  for id, person in after.people {
    if before.people[id].doing == :riding or person.doing is not :waving(_) | :riding { continue }
    call = Call { corner: person.corner, destination: person.destination() }
    calls.grow_by(if id == viewer { viewer_voices } else { 1 }, call)
  }

  calls
}

// A notebook gains just the street that its truck has finished, and the calls at the end of it.
fn check_notebook(was: Truck, now: Truck, calls: [Call]) {
  if was.corner == now.corner {
    expect now.notebook == was.notebook
    return
  }

  var traveled = copy was.notebook.traveled, pages = copy was.notebook.pages
  traveled.add(road_between(was.corner, now.corner))
  for edit demand in pages[now.corner] { demand = demand * 2 / 3 }
  for call in calls {
    if call.corner == now.corner { pages[now.corner][call.destination] += 100 }
  }

  expect now.notebook.traveled == traveled
  expect now.notebook.pages == pages
}

// ## Asking around

// A departure is a truck that stood at a corner, and is now anywhere else.
fn Inspector.follow_departures(edit self, before: Town) {
  for id, driver in before.drivers {
    (was, now) = (driver.truck, @town.drivers[id].truck)
    if was.progress == 0 and (now.corner, now.progress) != (was.corner, 0) {
      @departures.push(Departure { tick: @town.tick, corner: was.corner, route: was.route })
    }
  }

  while @departures.first()?.tick == @town.tick - 1200 { _ = @departures.remove(0) }
  expect @town.departures.recall() == @departures
}

// Advice that the viewer has taken. They're to be at `corner` in `ticks_to_go`, which goes below 0
// as they wait there.
type Plan { corner: CornerId, ticks_to_go: Int }

// Each street takes a whole number of ticks.
fn Plan.new(advice: Advice, you: Person) -> Plan {
  var here = you.corner, ticks = 0
  if you.doing is :walking(id, progress) {
    ticks = (city.streets[id].length - progress).ceil_div(you.pace)
    here = city.streets[id].other_end(here)
  }

  while ways.next_on_foot(here, advice.corner) is some(next) {
    ticks += walking_distance(here, next).ceil_div(you.pace)
    here = next
  }

  Plan { corner: advice.corner, ticks_to_go: ticks }
}

// The viewer walks without waving, and then waves for 36 seconds unless a truck takes them.
fn Inspector.follow_plan(edit self) {
  plan = @plan else return
  (you, ticks_to_go) = (@town.people[viewer], plan.ticks_to_go - 1)
  @plan = Plan { ..plan, ticks_to_go }
  if ticks_to_go > 0 {
    expect you.doing is :walking(_, _)
    return
  }

  expect you.corner == plan.corner
  if ticks_to_go < -360 {
    expect you.doing is :walking(_, 0)
    (@plan, @tally.advised_waits_in_vain) = (none, @tally.advised_waits_in_vain + 1)
  } else if you.doing == :riding {
    (@plan, @tally.advised_rides) = (none, @tally.advised_rides + 1)
  } else {
    expect you.doing is :waving(_)
  }
}

fn Inspector.check_advice(edit self) {
  given = @town.advice()
  expect given == @right_advice()
  if given is some(advice) and @journeys[viewer].walk_left is not none {
    @journeys[viewer].look_for_ride(advice.corner)
    @tally.ticks_with_onward_advice += 1
  }
}

// Goes through the corners one by one, and adds up the departures that count at each.
fn Inspector.right_advice(self) -> Advice? {
  if @plan is not none { return none }
  (you, coins) = (@town.people[viewer], @town.money.riders[viewer])
  here = match you.doing {
    :waving(_) => you.corner
    :walking(id, _) => city.streets[id].other_end(you.corner)
    else => return none
  }

  (destination, on_foot) = (you.destination(), walking_distance(here, you.destination()))
  var best: Advice? = none, best_rank = (0, 0, 0)
  for corner in 0..city.corner_count {
    (paces, to_go) = (walking_distance(here, corner), walking_distance(corner, destination))
    if @journeys[viewer].walk_left is some(most) and (to_go > most or to_go > on_foot) { continue }
    var count = 0, saved = 0
    for order, departure in @departures {
      if departure.corner != corner { continue }
      stop = right_stop(corner, departure.route, destination) else continue
      streets = roads_to(stop, departure)
      fare: Fare = if streets.size <= 3 { 1 } else if streets.size <= 6 { 2 } else { 3 }
      left = paces + walking_distance(stop, destination)
      if fare > coins or streets.any(id => @town.closed.has(id)) or left >= on_foot { continue }
      count += 1
      saved += on_foot - left
      if (saved, -paces, order) > best_rank {
        (best, best_rank) = (Advice { corner, paces, count, stop, fare }, (saved, -paces, order))
      }
    }
  }

  best
}

fn roads_to(stop: CornerId, departure: Departure) -> List<StreetId> {
  var roads = List<StreetId>(), here = departure.corner
  while here != stop {
    next = departure.route[roads.size]
    roads.push(road_between(here, next))
    here = next
  }

  roads
}
