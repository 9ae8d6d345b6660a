// The whole town, and the rules that it always keeps. It's kept in whole numbers, and knows nothing
// of drawing. All that changes it is in this module's three parts.
import random { Rng }
import ./advice { Advice, Asker, advise }
import ./city { CornerId, StreetId, corner_named }
import ./clock { ticks_per_second }
import ./departures { Departures }
import ./driver { Driver, Occasion }
import ./marks { Marks }
import ./notebook { Call }
import ./person { Person, Surroundings }
import ./purses { DriverId, Fare, Purses, RiderId }
import ./terms
import ./truck { Rider }
import ./ways { walking_distance }

part town/actions, town/tick, town/turn

const first_markets: List<CornerId> = [corner_named("Kannòt"), corner_named("Bèlè")]

// Most people live near one of these corners.
const neighborhoods: List<CornerId> = [
  "Lakwa", "Tèt Mòn", "Jalouzi", "Ti Zwazo", "Mapou", "Koray", "Kaskad",
].map(name => corner_named(name))

pub const most_markets = 6

// The viewer is the first of the people, and waves as hard as this many of the others.
pub const viewer: RiderId = 0
const viewer_voices = 7

pub data Payment { rider: RiderId, driver: DriverId, fare: Fare }

// `rides` counts every ride so far. `payments` has the fares that were paid in the last tick, and
// `refunds` has those that were given back.
pub type Town {
  pub readonly tick: Int = 0,
  pub readonly people: List<Person>,
  pub readonly drivers: List<Driver>,
  pub readonly money: Purses = Purses.new(),
  pub readonly markets: List<CornerId> = first_markets,
  pub readonly closed: Set<StreetId> = Set(),
  pub readonly marks: Marks = Marks.new(),
  pub readonly departures: Departures = Departures.new(),
  pub readonly rides: Int = 0,
  pub readonly payments: List<Payment> = [],
  pub readonly refunds: List<Payment> = [],
  rng: Rng,
} where people.size == purses.rider_count and drivers.size == purses.driver_count
  // A driver's purse holds the fares of their own truck, less what they've spent on ornaments.
  claim every id: DriverId {
    @drivers[id].truck.driver == id and @money.drivers[id] == @drivers[id].savings()
  }
  // Whoever is riding has just one seat, and nobody else has any.
  claim every id: RiderId {
    terms.seats_held(@drivers, id) == if @people[id].doing == :riding { 1 } else { 0 }
  }
  // There are from one to six markets, each at its own corner.
  claim 1 <= @markets.size <= most_markets
  claim every later in 0..@markets.size {
    every earlier in 0..later { @markets[earlier] != @markets[later] }
  }
  // Nothing that the viewer does changes what the corners remember, or ages it.
  claim every pub method except [step] {
    identical(@departures, old @departures) and @tick == old @tick
  }
  // Nothing that changes the town goes by what they remember, but for the viewer's taking advice.
  claim every method except [take_advice] { Departures.recall never called }
  // Only the viewer puts a barrier up or takes it down.
  claim every method except [toggle_street] { identical(@closed, old @closed) }
  // Nothing that the viewer does touches a truck, or costs anyone a coin.
  claim every pub method except [step] {
    identical(@drivers, old @drivers) and terms.is_nobody_poorer(old @money, @money)
  }
  // Only the viewer's own button calls off their trip, and only a fresh wave starts another.
  claim every method except [call_off, wave_down] {
    @people[viewer].has_called_off() == old @people[viewer].has_called_off()
  }
  // Until then they pay no fare, and once they've left the streets, they stay away and earn
  // nothing.
  claim every method except [wave_down] {
    if old @people[viewer].has_called_off() { terms.has_kept_out(old self, self) }
  }

pub fn Town.new(seed: Int) -> Town {
  var rng = random.new(seed)
  var people: List<Person> = [Person.viewer_away()]
  var drivers = List<Driver>()
  for id in 1..purses.rider_count {
    home = choose_home(edit rng)
    people.push(Person.new(home, first_markets[id % first_markets.size], edit rng))
  }

  for id in 0..purses.driver_count {
    drivers.push(Driver.new(id, rng.below(city.corner_count), edit rng))
  }

  Town { people, drivers, rng }
}

// A home is a short random stroll from the middle of a neighborhood.
fn choose_home(edit rng: Rng) -> CornerId {
  var home = neighborhoods[rng.below(neighborhoods.size)]
  for _ in 0..rng.below(4) {
    exits = city.exits[home]
    home = city.streets[exits[rng.below(exits.size)]].other_end(home)
  }

  home
}

// The driver whose truck someone is in.
pub fn Town.driver_of(self, id: RiderId) -> DriverId? {
  DriverId.of(try @drivers.find_where(driver => driver.truck.riders.any(rider => rider.id == id)))
}
