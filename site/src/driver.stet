// A driver, who chooses rounds, and decides at each corner whether to wait or to go.
import random { Rng }
import ./city { CornerId, StreetId }
import ./notebook { Call, one_rider }
import ./purses { DriverId, Fare, Purses, RiderId }
import ./rounds
import ./truck { Arrival, Rider, Seats, Truck }

// It takes this many ticks for one person to climb on or off.
const climbing_ticks = 3

const ornament_price = 20

// How many ticks a driver will wait for one more rider.
pub type Patience = Int where 20 <= it <= 60

// A driver who's `racing` has pulled out early to stay ahead of a rival, and one who's `stuck` has
// a barrier on every side.
pub type Doing = driving | racing | loading(ticks_left: Int) | waiting(ticks: Int) | stuck

// `habit` is where this round began. `takings` is the sum of every fare so far, less those given
// back, and `ornaments` counts what they've bought for the truck.
pub type Driver {
  pub readonly truck: Truck,
  pub readonly doing: Doing = :loading(0),
  pub readonly patience: Patience,
  pub readonly takings: Int = 0,
  pub readonly ornaments: Int = 0,
  habit: CornerId? = none,
}
  // A truck stands only at a corner.
  claim @doing is :driving | :racing or @truck.progress == 0
  // A driver never spends a fare that they may yet have to give back.
  claim @savings() >= @truck.riders.sum(rider => rider.fare)
  // A driver keeps the same truck, and can't go round its rules by swapping in a copy.
  claim every method {
    @truck.driver == old @truck.driver and @truck.seats == old @truck.seats
  }
  claim every method except [drive] { truck.is_unmoved(old @truck, @truck) }
  claim every method except [pick_up] {
    every rider in @truck.riders { (old @truck.riders).has(rider) }
  }
  claim every method except [pick_up, plan] { @takings == old @takings }
  claim every method except [drive, let_off, plan, pick_up] { identical(@truck, old @truck) }
  claim every method except [shop] { @ornaments == old @ornaments }

pub fn Driver.new(id: DriverId, corner: CornerId, edit rng: Rng) -> Driver {
  claim result.truck.driver == id and result.truck.riders.is_empty() and result.savings() == 0
  claim result.truck.notebook.traveled.is_empty()

  seats: Seats = 6 + id % 3 * 2
  Driver { truck: Truck.new(id, seats, corner), patience: rng.between(20, 60) }
}

pub fn Driver.is_moving(self) -> Bool { @doing is :driving | :racing }

pub fn Driver.can_pick_up(self) -> Bool { @doing is :loading(0) | :waiting(_) }

// What ought to be in the driver's purse.
pub spec fn Driver.savings(self) -> Int { @takings - @ornaments * ornament_price }

// ## On the road

// A truck labors uphill, and more so with a load.
pub fn Driver.pace(self) -> u8 {
  next = @truck.route.first() else return 0
  is_climbing = city.corners[next].y < city.corners[@truck.corner].y - 50
  usual: u8 = if not is_climbing { 10 } else if @truck.free_seats() > 2 { 9 } else { 7 }
  if @doing == :racing { usual + 4 } else { usual }
}

pub fn Driver.drive(edit self, closed: Set<StreetId>, calls: [Call]) -> Arrival? {
  proved require @is_moving()
  claim truck.has_only_driven(old @truck, @truck, closed, calls)
  claim if result is none { @truck.riders == old @truck.riders }
  claim if result is some(arrival) {
    @truck.progress == 0
      and truck.are_set_down(old @truck, @truck, arrival.set_down)
      and arrival.set_down == (old @truck.riders).filter(rider => rider.stop == @truck.corner)
  }

  arrival = @truck.drive(@pace(), closed, calls)

  // A truck that hasn't left its corner has found a new barrier there.
  if @truck.progress == 0 {
    @doing = :loading((arrival?.set_down.size else 0) * climbing_ticks)
  }

  arrival
}

// ## At a corner

// The truck waits while they climb down, even if it was about to pull out.
pub fn Driver.let_off(edit self, arrived: [RiderId]) -> List<Rider> {
  proved require @truck.progress == 0
  claim truck.are_set_down(old @truck, @truck, result)
  claim @truck.route == old @truck.route
  claim if result.is_empty() { identical(self, old self) } else { not @is_moving() }
  claim @truck.riders == (old @truck.riders).filter(rider => not arrived.has(rider.id))

  leaving = @truck.let_off(arrived)
  still_climbing = if @doing is :loading(ticks) { ticks } else { 0 }
  if not leaving.is_empty() {
    @doing = :loading(still_climbing + leaving.size * climbing_ticks)
  }

  leaving
}

// When a driver plans. Someone who has `just_arrived` has heard the calls at this corner afresh,
// and someone who's `still_standing` has learned nothing new.
pub type Occasion = just_arrived | still_standing

// Finds a route if the truck needs one, and returns any riders whom barriers have cut off from
// their stops, and who get their fares back. An empty truck that has just arrived also thinks again
// if it can't help a crowd.
pub fn Driver.plan(
  edit self,
  edit money: Purses,
  closed: Set<StreetId>,
  occasion: Occasion,
  edit rng: Rng,
) -> List<Rider> {
  proved require @truck.progress == 0 and money.drivers[@truck.driver] == @savings()
  claim truck.are_set_down(old @truck, @truck, result)

  // A driver never puts anyone off just to take a better round.
  claim result.is_empty() or rounds.is_blocked(old @truck, closed)
  claim every rider: Rider {
    result.has(rider) == ((old @truck.riders).has(rider) and not @truck.riders.has(rider))
  }

  claim if not (old self).is_moving() { not @is_moving() }

  // Each of them gets their own fare back from this driver, and no other coin moves.
  spec refunded = result.sum(rider => rider.fare)
  claim @takings == old @takings - refunded and money.till == old money.till
  claim every id: DriverId {
    money.drivers[id] == (old money.drivers)[id] - (if id == @truck.driver { refunded } else { 0 })
  }

  claim every id: RiderId {
    money.riders[id]
      == (old money.riders)[id] + result.sum(rider => if rider.id == id { rider.fare } else { 0 })
  }

  var stranded = List<Rider>()
  if rounds.is_blocked(@truck, closed) {
    stranded = @truck.set_route(rounds.detour(@truck, closed))
    prove truck.are_set_down(old @truck, @truck, stranded)
    for rider in stranded {
      money.refund(rider.id, @truck.driver, rider.fare)
      @takings -= rider.fare
    }
  }

  if @truck.route.is_empty() or (occasion == :just_arrived and @is_missing_a_crowd()) {
    _ = @truck.set_route(rounds.choose(@truck, @habit, closed, edit rng))
    @habit = @truck.corner
  }

  if @truck.route.is_empty() { @doing = :stuck } else if @doing == :stuck { @doing = :loading(0) }
  stranded
}

fn Driver.demand_here(self) -> Int {
  rounds.demand_served(@truck.notebook, @truck.corner, @truck.route)
}

fn Driver.is_missing_a_crowd(self) -> Bool {
  @truck.riders.is_empty()
    and @truck.notebook.demand_at(@truck.corner) - 2 * @demand_here() >= 2 * one_rider
}

// A wait that's rewarded makes a driver more patient.
pub fn Driver.pick_up(edit self, edit money: Purses, id: RiderId, call: Call) -> Fare? {
  claim if result is none { identical(self, old self) and identical(money, old money) }
  claim if result is some(fare) {
    purses.is_fare_paid(old money, money, id, @truck.driver, fare)
      and @takings == old @takings + fare
      and call.corner == @truck.corner
      and @truck.riders.last() is some(rider)
      and @truck.riders == old @truck.riders + [Rider { id, stop: rider.stop, fare }]
      and truck.heads_toward(call.corner, rider.stop, call.destination)
      and truck.is_worth_riding(call.corner, @truck.route, rider.stop, call.destination)
  }

  fare = try @truck.board(edit money, id, call)
  if @doing is :waiting(_) { @patience = min(@patience + 3, 60) }
  @doing = :loading(climbing_ticks)
  @takings += fare
  fare
}

type Choice = wait | leave | race

// What a driver does when nobody is climbing aboard.
table choose(
  is_full: Bool,
  is_rival_near: Bool,
  has_more_ahead: Bool,
  expects_more_here: Bool,
) -> Choice {
  true | _    | _    | _    => :leave
  _    | true | true | _    => :race
  _    | _    | _    | true => :wait
  _    | _    | _    | _    => :leave
}

// Spends a tick at the corner, or pulls out. A wait that comes to nothing makes a driver less
// patient.
pub fn Driver.linger(edit self, is_rival_near: Bool) {
  waited = match @doing {
    :loading(0) => 0
    :loading(left) => {
      @doing = :loading(left - 1)
      return
    }
    :waiting(ticks) => ticks
    else => return
  }

  if waited >= @patience {
    (@doing, @patience) = (:driving, max(@patience - 3, 20))
    return
  }

  // The fuller the truck, the more riders there are to keep waiting, so the more it takes to stay.
  here = @demand_here()
  has_more_ahead = rounds.demand_along(@truck.notebook, @truck.route) > max(here / 2, one_rider)
  expects_more_here = here >= one_rider / 2 + @truck.riders.size * one_rider / 6
  @doing = match choose(
    @truck.free_seats() == 0,
    is_rival_near,
    has_more_ahead,
    expects_more_here,
  ) {
    :wait => :waiting(waited + 1)
    :leave => :driving
    :race => :racing
  }
}

// A rival is near if it's more than halfway down a street to this corner, and isn't coming from
// the way that this truck is about to go.
pub fn Driver.is_chased_by(self, rival: Truck) -> Bool {
  street = rival.next_street() else return false
  rival.route[0] == @truck.corner
    and rival.corner != @truck.route.first()
    and 2 * rival.progress > city.streets[street].length
}

// After each round, a driver spends the takings on ornaments for the truck.
pub fn Driver.shop(edit self, edit money: Purses) {
  proved require @truck.riders.is_empty() and money.drivers[@truck.driver] == @savings()
  claim money.riders == old money.riders and @doing == old @doing
  claim every id: DriverId {
    money.drivers[id] - (old money.drivers)[id]
      == if id == @truck.driver { @savings() - old @savings() } else { 0 }
  }

  while money.spend(@truck.driver, ornament_price) { @ornaments += 1 }
}
