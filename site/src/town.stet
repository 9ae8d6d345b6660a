// The whole town, a tick at a time. It's kept in whole numbers, and knows nothing of drawing.
import random { Rng }
import ./advice { Advice, Asker, advise }
import ./city { CornerId, StreetId, corner_named }
import ./clock { ticks_per_second }
import ./departures { Departures }
import ./driver { Driver, Occasion }
import ./marks { Marks }
import ./notebook { Call }
import ./person { Person, Surroundings }
import ./purses { DriverId, Fare, Purses, RiderId }
import ./terms
import ./truck { Rider }
import ./ways { walking_distance }

const first_markets: List<CornerId> = [corner_named("Kannòt"), corner_named("Bèlè")]

// Most people live near one of these corners.
const neighborhoods: List<CornerId> = [
  "Lakwa", "Tèt Mòn", "Jalouzi", "Ti Zwazo", "Mapou", "Koray", "Kaskad",
].map(name => corner_named(name))

pub const most_markets = 6

// The viewer is the first of the people, and waves as hard as this many of the others.
pub const viewer: RiderId = 0
const viewer_voices = 7

// Why the town won't do what the viewer has asked.
pub type Refusal = too_many_markets | last_market | stairs | already_riding | already_there

pub data Payment { rider: RiderId, driver: DriverId, fare: Fare }

// The fares that a driver has given back in one turn, and the one that they've then taken.
data Turn { refunds: List<Payment>, payment: Payment? = none }

// `rides` counts every ride so far. `payments` has the fares that were paid in the last tick, and
// `refunds` has those that were given back.
pub type Town {
  pub readonly tick: Int = 0,
  pub readonly people: List<Person>,
  pub readonly drivers: List<Driver>,
  pub readonly money: Purses = Purses.new(),
  pub readonly markets: List<CornerId> = first_markets,
  pub readonly closed: Set<StreetId> = Set(),
  pub readonly marks: Marks = Marks.new(),
  pub readonly departures: Departures = Departures.new(),
  pub readonly rides: Int = 0,
  pub readonly payments: List<Payment> = [],
  pub readonly refunds: List<Payment> = [],
  rng: Rng,
} where people.size == purses.rider_count and drivers.size == purses.driver_count
  // A driver's purse holds the fares of their own truck, less what they've spent on ornaments.
  claim every id: DriverId {
    @drivers[id].truck.driver == id and @money.drivers[id] == @drivers[id].savings()
  }
  // Whoever is riding has just one seat, and nobody else has any.
  claim every id: RiderId {
    terms.seats_held(@drivers, id) == if @people[id].doing == :riding { 1 } else { 0 }
  }
  // There are from one to six markets, each at its own corner.
  claim 1 <= @markets.size <= most_markets
  claim every later in 0..@markets.size {
    every earlier in 0..later { @markets[earlier] != @markets[later] }
  }
  // Nothing that the viewer does changes what the corners remember, or ages it.
  claim every pub method except [step] {
    identical(@departures, old @departures) and @tick == old @tick
  }
  // Nothing that changes the town goes by what they remember, but for the viewer's taking advice.
  claim every method except [take_advice] { Departures.recall never called }
  // Only the viewer puts a barrier up or takes it down.
  claim every method except [toggle_street] { identical(@closed, old @closed) }
  // Nothing that the viewer does touches a truck, or costs anyone a coin.
  claim every pub method except [step] {
    identical(@drivers, old @drivers) and terms.is_nobody_poorer(old @money, @money)
  }
  // Only the viewer's own button calls off their trip, and only a fresh wave starts another.
  claim every method except [call_off, wave_down] {
    @people[viewer].has_called_off() == old @people[viewer].has_called_off()
  }
  // Until then they pay no fare, and once they've left the streets, they stay away and earn
  // nothing.
  claim every method except [wave_down] {
    if old @people[viewer].has_called_off() { terms.has_kept_out(old self, self) }
  }

pub fn Town.new(seed: Int) -> Town {
  var rng = random.new(seed)
  var people: List<Person> = [Person.viewer_away()]
  var drivers = List<Driver>()
  for id in 1..purses.rider_count {
    home = choose_home(edit rng)
    people.push(Person.new(home, first_markets[id % first_markets.size], edit rng))
  }

  for id in 0..purses.driver_count {
    drivers.push(Driver.new(id, rng.below(city.corner_count), edit rng))
  }

  Town { people, drivers, rng }
}

// A home is a short random stroll from the middle of a neighborhood.
fn choose_home(edit rng: Rng) -> CornerId {
  var home = neighborhoods[rng.below(neighborhoods.size)]
  for _ in 0..rng.below(4) {
    exits = city.exits[home]
    home = city.streets[exits[rng.below(exits.size)]].other_end(home)
  }

  home
}

// ## What the viewer can do

// Opens a market, or closes the one that's there. Returns whether there's one there now.
pub fn Town.toggle_market(edit self, corner: CornerId) -> Bool {
  if @markets.has(corner) { @close_market(corner) } else { @open_market(corner) }
  @markets.has(corner)
}

// A new market is the talk of the town, and takes a little more than its share of the sellers.
fn Town.open_market(edit self, corner: CornerId) {
  proved require not @markets.has(corner)

  if @markets.size == most_markets { fail Refusal.too_many_markets }
  @markets.push(corner)
  for id in 1..purses.rider_count {
    if @rng.below(4 * @markets.size) < 5 { @people[id].change_market(corner) }
  }
}

fn Town.close_market(edit self, corner: CornerId) {
  if @markets.size == 1 { fail Refusal.last_market }
  @markets.retain(market => market != corner)
  for id in 1..purses.rider_count {
    if @people[id].market == corner {
      @people[id].change_market(@markets[@rng.below(@markets.size)])
    }
  }
}

// Closes a street to trucks, or opens it again. Returns whether it's closed now.
pub fn Town.toggle_street(edit self, street: StreetId) -> Bool {
  claim fails == (city.streets[street].surface == :stairs)
  claim if succeeds { result == @closed.has(street) }
  claim every id: StreetId {
    (@closed.has(id) != (old @closed).has(id)) == (succeeds and id == street)
  }

  if city.streets[street].surface == :stairs { fail Refusal.stairs }
  if @closed.has(street) { _ = @closed.swap_remove(street) } else { @closed.add(street) }
  @closed.has(street)
}

// Puts the viewer at a corner, waving. Drivers learn of it only by coming past.
pub fn Town.wave_down(edit self, corner: CornerId, destination: CornerId) {
  if @people[viewer].doing == :riding { fail Refusal.already_riding }
  if corner == destination { fail Refusal.already_there }
  @people[viewer] = Person.viewer_waving(corner, destination)
  if @is_selling(viewer) { @money.earn(viewer) }
}

// Where the viewer had best wait, as things stand.
pub fn Town.advice(self) -> Advice? {
  claim if result is some(given) {
    @asker() is some(asker)
      and given.fare <= @money.riders[viewer]
      and any departure in @departures.recall() {
        departure.corner == given.corner
          and advice.would_help(departure, given.stop, asker, @closed)
      }
  }

  advise(try @asker(), @departures.recall(), @closed)
}

// The viewer can ask while they're on foot, unless they're following advice already.
pub fn Town.asker(self) -> Asker? {
  you = @people[viewer]
  if you.errand is not :trip(_) or you.is_advised() { return none }
  Asker {
    here: try you.here(),
    destination: you.destination(),
    coins: @money.riders[viewer],
    set_down_at: you.set_down_at(),
  }
}

// Does nothing if there's no advice to take.
pub fn Town.take_advice(edit self) {
  spec before = old self
  claim identical(self, Town { ..before, people: @people })
  claim every id: RiderId { id == viewer or identical(@people[id], before.people[id]) }

  // It never sends the viewer farther from their destination than where they were set down.
  spec was = before.people[viewer]
  claim identical(self, before)
    or (@people[viewer].advised_corner() is some(corner)
      and if was.set_down_at() is some(last) {
        walking_distance(corner, was.destination()) <= walking_distance(last, was.destination())
      })

  if @advice() is some(given) { @people[viewer].take_advice(given.corner) }
}

// Ends the viewer's trip. If they're aboard, they keep the seat that they've paid for.
pub fn Town.call_off(edit self) {
  spec before = old self
  claim @people[viewer].has_called_off()
  claim (@people[viewer].doing == :away) == (before.people[viewer].doing != :riding)

  // It moves no coin, and changes nothing in the town but the viewer.
  claim identical(self, Town { ..before, people: @people })
  claim every id: RiderId { id == viewer or identical(@people[id], before.people[id]) }

  @people[viewer].call_off()
}

// The driver whose truck someone is in.
pub fn Town.driver_of(self, id: RiderId) -> DriverId? {
  DriverId.of(try @drivers.find_where(driver => driver.truck.riders.any(rider => rider.id == id)))
}

// ## Moving

// People move first, and then each truck has a turn.
pub fn Town.step(edit self) {
  spec before = old self
  claim terms.are_rides_paid_for(before.drivers, self)
  claim every id: RiderId {
    @money.riders[id]
      >= before.money.riders[id] - terms.paid_by(@payments, id) + terms.paid_by(@refunds, id)
  }

  // Whoever a barrier puts off gets back just what they paid, once, from the driver that they paid.
  claim terms.has_no_repeats(@refunds)
  claim every id: DriverId {
    terms.has_refunded(before.drivers[id].truck, @drivers[id].truck, @people, @payments, @refunds)
  }

  // A viewer who has called off their trip pays no fare, and gets no coin but a barrier's refund.
  claim if before.people[viewer].has_called_off() {
    (every paid in @payments { paid.rider != viewer })
      and @money.riders[viewer] == before.money.riders[viewer] + terms.paid_by(@refunds, viewer)
  }

  // No truck leaves a corner with someone aboard whose destination it is.
  claim every id: DriverId {
    terms.has_let_off_arrivals(before.drivers[id].truck, @drivers[id].truck, @people)
  }

  // Trucks go by the town's own barriers, and hear just those who are waving once people have
  // moved.
  claim any Town.move_people(moved, _) returned _ {
    every id: DriverId {
      truck.has_only_driven(
        before.drivers[id].truck,
        @drivers[id].truck,
        before.closed,
        moved.calls(),
      )
    }
  }

  // Corners remember just the last 120 seconds, and gain only the departures of this tick.
  claim every departure in @departures.recall() {
    @tick - departure.tick < 120 * ticks_per_second
      and (before.departures.recall().has(departure) or any id: DriverId {
        departures.is_made_by(departure, before.drivers[id].truck, @drivers[id].truck, @tick)
      })
  }

  @tick += 1
  if @tick % ticks_per_second == 0 { @marks.fade() }

  blossom = @marks.blossom()
  around = Surroundings { blossom, is_night: clock.is_night(@tick) }
  were_standing = @drivers.map(driver => driver.truck.progress == 0)
  @move_people(around)
  @move_trucks(around)
  @remember_departures(were_standing)
}

// It takes more than deciding to pull out, since a truck may then find a barrier in its way.
fn Town.remember_departures(edit self, were_standing: [Bool]) {
  claim identical(self, Town { ..old self, departures: @departures })

  @departures.forget(@tick)
  for id, driver in @drivers {
    if were_standing[id] and driver.truck.progress > 0 { @departures.note(driver.truck, @tick) }
  }
}

fn Town.move_people(edit self, around: Surroundings) {
  claim identical(@drivers, old @drivers) and terms.is_nobody_poorer(old @money, @money)
  claim terms.is_viewer_paid(self)
  claim if @people[viewer].has_called_off() { @money.riders[viewer] == old @money.riders[viewer] }

  for id in 0..purses.rider_count {
    invariant id == viewer or terms.is_viewer_paid(self)

    @people[id].step(around, edit @rng)
    if @is_selling(id) { @money.earn(id) }
  }
}

fn Town.move_trucks(edit self, around: Surroundings) {
  spec before = old self
  claim terms.are_rides_paid_for(before.drivers, self)
  claim terms.have_riders_paid(before.money, @money, @payments, @refunds)
  claim if @people[viewer].has_called_off() {
    every paid in @payments { paid.rider != viewer }
  }

  claim terms.has_no_repeats(@refunds)
  claim every id: DriverId {
    (was, now) = (before.drivers[id].truck, @drivers[id].truck)
    truck.has_only_driven(was, now, before.closed, before.calls())
      and terms.has_let_off_arrivals(was, now, @people)
      and terms.has_refunded(was, now, @people, @payments, @refunds)
  }

  @payments.clear()
  @refunds.clear()
  calls = @calls()
  for id in 0..purses.driver_count {
    invariant every paid in @payments { paid.driver < id and terms.has_bought_a_ride(self, paid) }
    invariant every refund in @refunds { refund.driver < id }
    invariant terms.has_no_repeats(@refunds)
    invariant every other: DriverId {
      terms.has_taken(before.drivers[other], @drivers[other], @payments, @refunds)
    }

    invariant terms.have_riders_paid(before.money, @money, @payments, @refunds)
    invariant every other: DriverId {
      (was, now) = (before.drivers[other].truck, @drivers[other].truck)
      if other < id {
        truck.has_only_driven(was, now, before.closed, calls)
          and terms.has_let_off_arrivals(was, now, @people)
          and terms.has_refunded(was, now, @people, @payments, @refunds)
      } else {
        identical(@drivers[other], before.drivers[other])
      }
    }

    // Those who have boarded other trucks aren't in this one, so its turn leaves them alone.
    prove every earlier in @payments {
      truck.seats_held(@drivers[id].truck.riders, earlier.rider) == 0
    } by {
      terms.no_second_truck(self, earlier.rider, earlier.driver, id)
    }

    turn = @take_turn(id, calls, around)
    prove every earlier in @payments { terms.has_bought_a_ride(self, earlier) }
    @refunds.extend(turn.refunds)
    paid = turn.payment else continue
    @payments.push(paid)
    @rides += 1
  }
}

fn Town.take_turn(edit self, id: DriverId, calls: [Call], around: Surroundings) -> Turn {
  spec before = old self
  claim terms.has_kept_to_own_truck(before, self, id)
  claim truck.has_only_driven(before.drivers[id].truck, @drivers[id].truck, before.closed, calls)
  claim terms.has_let_off_arrivals(before.drivers[id].truck, @drivers[id].truck, @people)
  claim terms.is_turn_paid_for(before, self, id, result.payment, result.refunds)
  claim if @people[viewer].has_called_off() { result.payment?.rider != viewer }
  claim terms.has_refunded(
    before.drivers[id].truck,
    @drivers[id].truck,
    @people,
    terms.listed(result.payment),
    result.refunds,
  )

  // Someone's market may have moved to this corner since the last turn.
  if @drivers[id].truck.progress == 0 { @let_off(id, around) }
  prove if @drivers[id].is_moving() { identical(@drivers[id].truck, before.drivers[id].truck) }
  if @drivers[id].is_moving() { return Turn { refunds: @drive(id, calls, around) } }
  refunds = @plan(id, :still_standing, around)
  prove terms.has_kept_to_own_truck(before, self, id)
  prove terms.has_refunded(before.drivers[id].truck, @drivers[id].truck, @people, [], refunds)
  Turn { refunds, payment: @stand(id) }
}

// The viewer has no market of their own, and sells at any where they stop.
fn Town.is_selling(self, id: RiderId) -> Bool {
  person = @people[id]
  has_stall = if id == viewer {
    person.doing is :waving(_) | :arrived
  } else {
    person.is_at_market()
  }

  has_stall and @markets.has(person.corner)
}

fn Town.calls(self) -> List<Call> {
  claim every call: Call {
    result.count(heard => heard == call)
      == @people.count(person => person.call() == call)
        + (if @people[viewer].call() == call { viewer_voices - 1 } else { 0 })
  }

  var calls = @people.filter_map(person => person.call())
  if @people[viewer].call() is some(call) { calls.grow_by(viewer_voices - 1, call) }
  calls
}

// Returns the refunds of anyone who's put off at the end of the street.
fn Town.drive(edit self, id: DriverId, calls: [Call], around: Surroundings) -> List<Payment> {
  spec before = old self
  proved require @drivers[id].is_moving()
  proved require terms.has_let_off_arrivals(@drivers[id].truck, @drivers[id].truck, @people)
  claim terms.has_kept_to_own_truck(before, self, id)
  claim truck.has_only_driven(before.drivers[id].truck, @drivers[id].truck, before.closed, calls)
  claim terms.is_turn_paid_for(before, self, id, none, result)
  claim terms.has_refunded(before.drivers[id].truck, @drivers[id].truck, @people, [], result)
  claim terms.has_let_off_arrivals(before.drivers[id].truck, @drivers[id].truck, @people)

  arrival = @drivers[id].drive(@closed, calls) else return []
  @marks.brush(arrival.street, id, @drivers[id].truck.riders.size + arrival.set_down.size)
  set_down(edit @people, arrival.set_down, @drivers[id].truck.corner, around, edit @rng)
  @let_off(id, around)
  if @drivers[id].truck.route.is_empty() { @drivers[id].shop(edit @money) }
  prove terms.has_refunded(before.drivers[id].truck, @drivers[id].truck, @people, [], [])
  @plan(id, :just_arrived, around)
}

// Lets off whoever is bound for the truck's corner.
fn Town.let_off(edit self, id: DriverId, around: Surroundings) {
  spec before = old self
  spec was = before.drivers[id].truck
  proved require @drivers[id].truck.progress == 0
  claim terms.has_kept_to_own_truck(before, self, id)
  claim if @drivers[id].is_moving() { identical(@drivers[id].truck, was) }
  claim @drivers[id].truck.riders
    == was.riders.filter(rider => before.people[rider.id].destination() != was.corner)

  corner = @drivers[id].truck.corner
  aboard = @drivers[id].truck.riders.map(rider => rider.id)
  leaving = @drivers[id].let_off(aboard.filter(rider => @people[rider].destination() == corner))
  set_down(edit @people, leaving, corner, around, edit @rng)
}

// Returns the refunds of anyone who's put off. Those who have arrived must be off already, since
// they get none.
fn Town.plan(edit self, id: DriverId, occasion: Occasion, around: Surroundings) -> List<Payment> {
  spec before = old self
  proved require @drivers[id].truck.progress == 0
  proved require terms.has_let_off_arrivals(@drivers[id].truck, @drivers[id].truck, @people)
  claim terms.has_kept_to_own_truck(before, self, id)
  claim terms.is_turn_paid_for(before, self, id, none, result)
  claim terms.has_refunded(before.drivers[id].truck, @drivers[id].truck, @people, [], result)
  claim if not before.drivers[id].is_moving() { not @drivers[id].is_moving() }

  stranded = @drivers[id].plan(edit @money, @closed, occasion, edit @rng)
  set_down(edit @people, stranded, @drivers[id].truck.corner, around, edit @rng)
  prove every rider: RiderId { truck.seats_held(stranded, rider) <= 1 }
  refunds_for(stranded, id)
}

fn refunds_for(riders: [Rider], driver: DriverId) -> List<Payment> {
  claim every rider in riders {
    result.has(Payment { rider: rider.id, driver, fare: rider.fare })
  }

  claim every refund in result {
    any rider in riders {
      refund == Payment { rider: rider.id, driver, fare: rider.fare }
    }
  }

  claim every refund: Payment {
    result.count(other => other == refund) <= truck.seats_held(riders, refund.rider)
  }

  riders.map(rider => Payment { rider: rider.id, driver, fare: rider.fare })
}

// Returns the fare of anyone who boards.
fn Town.stand(edit self, id: DriverId) -> Payment? {
  spec before = old self
  proved require not @drivers[id].is_moving()
  claim terms.has_kept_to_own_truck(before, self, id)
  claim terms.is_turn_paid_for(before, self, id, result, [])
  spec was = before.drivers[id].truck
  claim truck.is_unmoved(was, @drivers[id].truck)
  claim if result is some(paid) {
    truck.seats_held(was.riders, paid.rider) == 0
      and @drivers[id].truck.riders.last() is some(rider)
      and @drivers[id].truck.riders == was.riders + [rider]
      and @people[rider.id].destination() != was.corner
  } else {
    @drivers[id].truck.riders == was.riders
  }

  // Boarding makes no difference to who has been put off.
  claim every rider: Rider {
    terms.is_put_off(rider, @drivers[id].truck, @people, terms.listed(result))
      == terms.is_put_off(rider, was, before.people, [])
  }

  if @drivers[id].can_pick_up() and @pick_up(id) is some(paid) { return paid }
  is_rival_near = @drivers.any(rival => @drivers[id].is_chased_by(rival.truck))
  @drivers[id].linger(is_rival_near)
  none
}

// Takes aboard one of the people who are waving at this truck's corner, if any of them can ride.
fn Town.pick_up(edit self, id: DriverId) -> Payment? {
  corner = @drivers[id].truck.corner
  for rider in 0..purses.rider_count {
    invariant identical(self, old self)

    if @people[rider].corner != corner { continue }
    call = @people[rider].call() else continue
    fare = @drivers[id].pick_up(edit @money, rider, call) else continue
    riders = @drivers[id].truck.riders
    @people[rider].get_on(riders[riders.size - 1].stop)
    @marks.water(corner)
    return Payment { rider, driver: id, fare }
  }

  none
}

// The town as a whole is out of step until this is done, so it takes just the parts that it needs.
fn set_down(
  edit people: [Person],
  riders: [Rider],
  corner: CornerId,
  around: Surroundings,
  edit rng: Rng,
) {
  proved require people.size == purses.rider_count
  claim every id: RiderId { people[id].destination() == (old people)[id].destination() }
  claim every id: RiderId {
    if truck.seats_held(riders, id) == 0 {
      identical(people[id], (old people)[id])
    } else {
      people[id].doing != :riding
    }
  }

  for rider in riders { people[rider.id].get_off(corner, around, edit rng) }
}
