// The whole town, a tick at a time. It's kept in whole numbers, and knows nothing of drawing.
import random { Rng }
import ./city { CornerId, StreetId, corner_named }
import ./clock { ticks_per_second }
import ./driver { Driver }
import ./marks { Marks }
import ./notebook { Call }
import ./person { Person, Surroundings }
import ./purses { DriverId, Fare, Purses, RiderId }
import ./truck { Rider }

const first_markets: List<CornerId> = [corner_named("Kannòt"), corner_named("Bèlè")]

// Most people live near one of these corners.
const neighborhoods: List<CornerId> = [
  "Lakwa", "Tèt Mòn", "Jalouzi", "Ti Zwazo", "Mapou", "Koray", "Kaskad",
].map(name => corner_named(name))

// Something that happened in the last tick, for whoever is watching.
pub type Event =
  | boarded(rider: RiderId, driver: DriverId, fare: Fare)
  | set_down(rider: RiderId, driver: DriverId)

pub type Town {
  pub readonly tick: Int = 0,
  pub readonly people: List<Person>,
  pub readonly drivers: List<Driver>,
  pub readonly money: Purses = Purses.new(),
  pub readonly markets: List<CornerId> = first_markets,
  pub readonly closed: Set<StreetId> = Set(),
  pub readonly marks: Marks = Marks.new(),
  pub readonly rides: Int = 0,
  pub readonly events: List<Event> = [],
  rng: Rng,
} where people.size == purses.rider_count and drivers.size == purses.driver_count

pub fn Town.new(seed: Int) -> Town {
  var rng = random.new(seed), people = List<Person>(), drivers = List<Driver>()
  for id in 0..purses.rider_count {
    home = choose_home(edit rng)
    people.push(Person.new(home, first_markets[id % first_markets.size], edit rng))
  }

  for id in 0..purses.driver_count {
    drivers.push(Driver.new(id, rng.below(city.corner_count), edit rng))
  }

  Town { people, drivers, rng }
}

// A home is a short random stroll from the middle of a neighborhood.
fn choose_home(edit rng: Rng) -> CornerId {
  var home = neighborhoods[rng.below(neighborhoods.size)]
  for _ in 0..rng.below(4) {
    exits = city.exits[home]
    home = city.streets[exits[rng.below(exits.size)]].other_end(home)
  }

  home
}

pub fn Town.step(edit self) {
  @events.clear()
  @tick += 1
  if @tick % ticks_per_second == 0 { @marks.fade() }

  blossom = @marks.blossom()
  around = Surroundings { blossom, is_night: clock.is_night(@tick) }
  for id in 0..purses.rider_count {
    @people[id].step(around, edit @rng)
    if @people[id].is_at_market() { @money.earn(id) }
  }

  calls = @people.filter_map(person => person.call())
  for id in 0..purses.driver_count {
    if @drivers[id].is_moving() { @drive(id, calls, around) } else { @stand(id, around) }
  }
}

fn Town.drive(edit self, id: DriverId, calls: [Call], around: Surroundings) {
  arrival = @drivers[id].drive(@closed, calls) else return
  @marks.brush(arrival.street, id, @drivers[id].truck.riders.size + arrival.set_down.size)
  @set_down(id, arrival.set_down, around)
  if @drivers[id].truck.route.is_empty() { @drivers[id].shop(edit @money) }
  @set_down(id, @drivers[id].plan(@closed, true, edit @rng), around)
}

fn Town.stand(edit self, id: DriverId, around: Surroundings) {
  @set_down(id, @drivers[id].plan(@closed, false, edit @rng), around)
  if @drivers[id].can_pick_up() and @pick_up(id) { return }
  is_rival_near = @drivers.any(rival => @drivers[id].is_chased_by(rival.truck))
  @drivers[id].linger(is_rival_near)
}

// Takes aboard one of the people who are waving at this truck's corner, if any of them can ride.
fn Town.pick_up(edit self, id: DriverId) -> Bool {
  corner = @drivers[id].truck.corner
  for rider in 0..purses.rider_count {
    if @people[rider].corner != corner { continue }
    call = @people[rider].call() else continue
    fare = @drivers[id].pick_up(edit @money, rider, call) else continue
    riders = @drivers[id].truck.riders
    @people[rider].get_on(riders[riders.size - 1].stop)
    @marks.water(corner)
    @rides += 1
    @events.push(:boarded(rider, id, fare))
    return true
  }

  false
}

fn Town.set_down(edit self, id: DriverId, riders: [Rider], around: Surroundings) {
  for rider in riders {
    @people[rider.id].get_off(@drivers[id].truck.corner, around, edit @rng)
    @events.push(:set_down(rider.id, id))
  }
}
