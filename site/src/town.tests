import ./departures
import ./driver { driver_on_round }
import ./helpers { close_road, run_seconds, run_ticks, town_at_opening }
import ./inspector { Inspector }
import ./person { waving_for_market }
import ./ways { walking_distance }

// ## Towns to begin from, which other files' tests use too

// The town as the page opens, in which the viewer has just waved.
pub fn waving_at_opening(corner: Str, destination: Str, coins: Int = 8) -> Town {
  var town = town_at_opening()
  while town.money.riders[viewer] > coins { town.money.pay_fare(viewer, 0, 1) }
  town.wave_down(corner_named(corner), corner_named(destination))
  town
}

// The viewer has a ride that ends at this corner.
pub fn set_viewer_down(edit town: Town, corner: Str) {
  around = Surroundings { blossom: town.marks.blossom(), is_night: false }
  town.people[viewer].get_on(corner_named(corner))
  town.people[viewer].get_off(corner_named(corner), around, edit town.rng)
}

const lasiren: DriverId = 7

// Lasirèn is about to leave Kaskad for Lekòl. Every other truck is shut in at Lanbi.
fn about_to_leave_kaskad() -> Town {
  var town = Town.new(1)
  for edit person in town.people { person = Person.viewer_away() }
  for id in 0..purses.driver_count { town.drivers[id] = driver_on_round(id, "Lanbi", []) }
  close_road(edit town, "Lanbi", "Pechè")
  town.drivers[lasiren] = driver_on_round(lasiren, "Kaskad", ["Sous", "Jalouzi", "Lekòl"])
  while not town.drivers[lasiren].is_moving() { town.step() }
  town
}

// That truck has just left. It's then shut in with the others, so there's no second departure.
pub fn with_one_departure() -> Town {
  var town = about_to_leave_kaskad()
  town.step()
  town.drivers[lasiren] = driver_on_round(lasiren, "Lanbi", [])
  town
}

// ## The whole town

test "the rules hold at every tick of a morning" {
  var inspector = Inspector.new(1)
  inspector.watch(90 * ticks_per_second)
  expect inspector.town.rides > 150
}

// A ride that has ended. A journey is known by its rider, and the last tick before they set out.
data Leg { journey: (RiderId, Int), from: CornerId, to: CornerId, destination: CornerId }

fn first_two_days() -> List<Leg> {
  var town = Town.new(1), legs = List<Leg>(), boarded = Map<RiderId, CornerId>()
  var last_rested = List.filled(purses.rider_count, 0)
  for _ in 0..2 * clock.ticks_per_day {
    town.step()
    for id in boarded.keys() {
      // Someone can get off one truck and onto another in a single tick.
      person = town.people[id]
      if person.doing == :riding and town.payments.all(paid => paid.rider != id) { continue }
      from = boarded.swap_remove(id) else panic("a ride has no start")
      journey = (id, last_rested[id])
      legs.push(Leg { journey, from, to: person.corner, destination: person.destination() })
    }

    for paid in town.payments { boarded[paid.rider] = town.people[paid.rider].corner }
    for id, person in town.people {
      if person.doing is :resting(_) { last_rested[id] = town.tick }
    }
  }

  expect legs.size > 1500 and legs.size + boarded.size == town.rides
  legs
}

test "in the first two days, every ride ends a shorter walk from its destination than it began" {
  set_time_limit(2m)
  wasted = first_two_days().count(leg => {
    walking_distance(leg.to, leg.destination) >= walking_distance(leg.from, leg.destination)
  })

  expect wasted == 0
}

test "in the first two days, nobody boards twice at one corner on one journey" {
  set_time_limit(2m)
  boardings = first_two_days().map(leg => (leg.journey, leg.from))
  expect boardings.size - Set.of(boardings).size == 0
}

test "stops emerge: most pickups come to be at a few corners" {
  var town = Town.new(each(1..=3)), pickups = List.filled(city.corner_count, 0)
  run_seconds(edit town, 240)
  for _ in 0..120 * ticks_per_second {
    town.step()
    for paid in town.payments { pickups[town.people[paid.rider].corner] += 1 }
  }

  busiest = pickups.sorted().reversed()[..12].sum()
  expect pickups.sum() > 300 and busiest * 3 > pickups.sum() * 2
}

// One town's count is noisy, so this adds up several.
test "towns learn, and give more rides on their second morning than on their first" {
  var first_morning = 0, second_morning = 0
  for seed in 1..=5 {
    var town = Town.new(seed)
    run_seconds(edit town, 100)
    first_morning += town.rides
    run_seconds(edit town, 200)
    before = town.rides
    run_seconds(edit town, 100)
    second_morning += town.rides - before
  }

  expect second_morning * 5 > first_morning * 6
}

test "after a week the coins are still going round, and drivers still wait and race" {
  set_time_limit(120s)
  var town = Town.new(2), has_waited = false, has_raced = false
  run_ticks(edit town, 7 * clock.ticks_per_day)
  before = town.rides
  for _ in 0..clock.ticks_per_day {
    town.step()
    has_waited = has_waited or town.drivers.any(driver => driver.doing is :waiting(_))
    has_raced = has_raced or town.drivers.any(driver => driver.doing == :racing)
  }

  expect has_waited and has_raced and town.rides - before > 700
  expect town.money.riders.count(coins => coins == 0) < 10
}

// ## One ride

const seller: RiderId = 1

// A town with one seller, who has 8 coins and has just paid Lasirèn for a ride toward the market at
// Bèlè. The other trucks are at Tèt Mòn, well out of the way.
fn just_boarded(corner: Str, route: [Str]) -> Town {
  var town = Town.new(1)
  for edit person in town.people { person = Person.viewer_away() }
  for id in 0..purses.driver_count { town.drivers[id] = driver_on_round(id, "Tèt Mòn", []) }
  town.drivers[lasiren] = driver_on_round(lasiren, corner, route)
  town.people[seller] = waving_for_market(corner, "Bèlè")
  town.step()
  expect town.driver_of(seller) == lasiren
  town
}

// The fare is 3 coins.
fn bound_for_kloch() -> Town {
  just_boarded("Kannòt", ["Waf", "Anbouchi", "Ladwàn", "Bòdmè", "Choublak", "Legliz", "Klòch"])
}

// This becomes the town's only market, so it's the seller's.
fn move_market(edit town: Town, corner: Str) {
  others = copy town.markets
  expect town.toggle_market(corner_named(corner))
  for other in others { expect not town.toggle_market(other) }
}

fn drive_to(edit town: Town, corner: Str) {
  for _ in 0..60 * ticks_per_second {
    town.step()
    if town.drivers[lasiren].truck.corner == corner_named(corner) { return }
  }

  panic("the truck never reached {corner}")
}

fn is_selling_at(town: Town, corner: Str) -> Bool {
  town.people[seller].is_at_market() and town.people[seller].corner == corner_named(corner)
}

// The seller's coins, and the driver's purse and takings.
fn accounts(town: Town) -> (Int, Int, Int) {
  (town.money.riders[seller], town.money.drivers[lasiren], town.drivers[lasiren].takings)
}

test "a rider whom a barrier puts off gets the whole fare back, and it still counts as a fare" {
  var town = bound_for_kloch()
  expect accounts(town) == (5, 3, 3)
  while town.drivers[lasiren].truck.progress == 0 { town.step() }
  close_road(edit town, "Legliz", "Klòch")
  drive_to(edit town, "Waf")
  expect town.driver_of(seller) is none and town.people[seller].corner == corner_named("Waf")
  expect accounts(town) == (8, 0, 0) and town.rides == 1
}

test "a rider who's put off at a market gets the fare from the driver, and not from the till" {
  var town = bound_for_kloch()
  till = town.money.till
  close_road(edit town, "Legliz", "Klòch")
  town.step()
  expect town.driver_of(seller) is none and town.people[seller].corner == corner_named("Kannòt")
  expect accounts(town) == (8, 0, 0) and town.money.till == till
}

test "the whole fare comes back, even one street short of the stop" {
  var town = bound_for_kloch()
  drive_to(edit town, "Legliz")
  close_road(edit town, "Legliz", "Klòch")
  town.step()
  expect town.driver_of(seller) is none and accounts(town) == (8, 0, 0)
}

test "no fare comes back to a rider who has arrived, even if a barrier has cut off their stop" {
  var town = bound_for_kloch()
  is_standing = each(false, true)
  if is_standing { drive_to(edit town, "Waf") }
  while not is_standing and town.drivers[lasiren].truck.progress == 0 { town.step() }
  close_road(edit town, "Legliz", "Klòch")
  move_market(edit town, "Waf")
  drive_to(edit town, "Waf")
  expect is_selling_at(town, "Waf") and accounts(town) == (5, 3, 3)
}

test "a rider gets off when a detour reaches their destination, and the driver keeps the fare" {
  var town = just_boarded("Kaskad", ["Sous", "Jalouzi", "Lekòl"])
  expect town.drivers[lasiren].truck.riders[0].stop == corner_named("Lekòl")
  close_road(edit town, "Kaskad", "Sous")
  drive_to(edit town, "Bèlè")
  expect is_selling_at(town, "Bèlè") and accounts(town) == (7, 1, 1)
}

test "a rider gets off where their market has moved to, farther along the route" {
  var town = bound_for_kloch()
  drive_to(edit town, "Waf")
  move_market(edit town, "Ladwàn")
  drive_to(edit town, "Ladwàn")
  expect is_selling_at(town, "Ladwàn") and accounts(town) == (5, 3, 3)
}

// A driver decides to pull out one tick before the truck moves.
test "a rider gets off if their market moves to where the truck is, even as it's about to leave" {
  var town = bound_for_kloch()
  drive_to(edit town, "Waf")
  if each(false, true) {
    while not town.drivers[lasiren].is_moving() { town.step() }
  }

  expect town.drivers[lasiren].truck.progress == 0
  move_market(edit town, "Waf")
  town.step()
  expect is_selling_at(town, "Waf") and accounts(town) == (5, 3, 3)
}

// ## The viewer

test "with every street closed, the trucks stop and let everybody off, and later they go on" {
  var inspector = Inspector.new(1)
  inspector.watch(60 * ticks_per_second)
  expect inspector.town.people.any(person => person.doing == :riding)
  for street in 0..city.street_count { inspector.meddle(:street(street)) }
  inspector.watch(50)
  expect inspector.town.drivers.all(
    driver => driver.doing == :stuck and driver.truck.riders.is_empty()
  )

  rides = inspector.town.rides
  for street in inspector.town.closed.keys() { inspector.meddle(:street(street)) }
  expect inspector.town.closed.is_empty()
  inspector.watch(30 * ticks_per_second)
  expect inspector.town.rides > rides + 20
}

test "a new market draws a crowd and comes into flower, and fades once it's closed" {
  set_time_limit(2m)
  corner = corner_named("Choublak")
  var faded = List<Int>()
  for seed in 1..=5 {
    var town = Town.new(seed)
    run_seconds(edit town, 60)
    expect town.marks.blossom()[corner] < 38
    expect town.toggle_market(corner)
    run_seconds(edit town, 200)
    in_season = town.marks.blossom()[corner]
    expect in_season > 68

    expect not town.toggle_market(corner)
    run_seconds(edit town, 500)
    faded.push(in_season - town.marks.blossom()[corner])
  }

  // It needn't die, since people remember being picked up there, and a town may keep it as a stop.
  expect faded.all(fall => fall > 0) and faded.sum() > 20 * faded.size
}

test "when a market opens at a busy stop, nobody there goes on waving for a ride to it" {
  var town = town_at_opening()
  stop = corner_named("Kaskad")
  before = town.people
  expect before.count(person => person.call()?.corner == stop) > 15
  expect town.toggle_market(stop)
  expect town.people.count(person => person.call() == Call { corner: stop, destination: stop }) == 0

  // It's by chance that a seller is drawn to the new market, and all who are there start selling.
  var drawn = 0
  for id, person in town.people {
    is_drawn = before[id].call()?.corner == stop and person.destination() == stop
    expect (person.is_at_market() and person.corner == stop) == is_drawn
    if is_drawn { drawn += 1 }
  }

  expect drawn > 5

  run_seconds(edit town, 30)
  expect town.drivers.sum(driver => driver.truck.notebook.pages[stop][stop]) == 0
}

test "when the busiest bridge closes, its paint fades and the routes cross by the others" {
  var town = Town.new(1)
  run_seconds(edit town, 300)
  var bridges = List<StreetId>()
  for id, street in city.streets {
    if street.surface == :bridge { bridges.push(id) }
  }

  bridges.sort_by(bridge => -town.marks.paint[bridge].sum())
  before = bridges.map(bridge => town.marks.paint[bridge].sum())
  expect town.toggle_street(bridges[0])
  run_seconds(edit town, 300)
  after = bridges.map(bridge => town.marks.paint[bridge].sum())
  expect after[0] * 5 < before[0] and after[1..].sum() > before[1..].sum()
}

test "the viewer waves down a ride from a busy stop, pays for it and gets there" {
  var town = Town.new(1)
  run_seconds(edit town, 60)
  (start, destination) = (corner_named("Kaskad"), corner_named("Bèlè"))
  town.wave_down(start, destination)
  while town.people[viewer].doing is :waving(_) { town.step() }
  expect town.driver_of(viewer) is not none and town.money.riders[viewer] < 8
  expect town.wave_down(start, destination) fails Refusal.already_riding
  run_seconds(edit town, 60)
  expect town.people[viewer].doing == :arrived and town.people[viewer].corner == destination

  // It's a market, so the viewer has earned the fare back.
  expect town.money.riders[viewer] == 8
}

test "a viewer with no fare is paid by a market where they stop to wave on the way" {
  var town = Town.new(1)
  while town.money.riders[viewer] > 0 {
    town.wave_down(corner_named("Kaskad"), corner_named("Lekòl"))
    while town.people[viewer].doing != :arrived { town.step() }
  }

  town.wave_down(corner_named("Pechè"), corner_named("Limyè"))
  while town.people[viewer].call()?.corner != corner_named("Kannòt") { town.step() }
  expect town.money.riders[viewer] == 8
}

test "there are always from one to six markets, and stairs can't be closed" {
  var town = Town.new(1)
  for corner in 0..4 { expect town.toggle_market(corner) }
  expect town.toggle_market(4) fails Refusal.too_many_markets
  while town.markets.size > 1 { expect not town.toggle_market(town.markets[0]) }
  expect town.toggle_market(town.markets[0]) fails Refusal.last_market
  stairs = city.streets.find_where(street => street.surface == :stairs) else panic("no stairs")
  expect town.toggle_street(stairs) fails Refusal.stairs
  expect town.wave_down(3, 3) fails Refusal.already_there
}

// ## What corners remember

test "a corner remembers a departure when it's 119.9 seconds old, and not at 120" {
  var town = with_one_departure()
  route = ["Sous", "Jalouzi", "Lekòl"].map(name => corner_named(name))
  departure = departures.Departure { tick: town.tick, corner: corner_named("Kaskad"), route }
  run_ticks(edit town, 1199)
  expect town.departures.recall() == [departure]
  town.step()
  expect town.departures.recall().is_empty()
}

test "a truck that decides to pull out, and finds a new barrier, makes no departure" {
  var town = about_to_leave_kaskad()
  close_road(edit town, "Kaskad", "Sous")
  town.step()
  expect town.drivers[lasiren].truck.progress == 0 and town.departures.recall().is_empty()

  // When it does leave, that's by its new route.
  while town.drivers[lasiren].truck.progress == 0 { town.step() }
  expect town.departures.recall().map(one => one.route) == [town.drivers[lasiren].truck.route]
  expect town.drivers[lasiren].truck.route[0] != corner_named("Sous")
}

test "a viewer who's put off, and begins by walking away, isn't advised back past where that was" {
  var town = waving_at_opening("Lekòl", "Tèt Mòn")
  around = Surroundings { blossom: town.marks.blossom(), is_night: false }
  town.people[viewer].get_on(corner_named("Tèt Mòn"))
  town.people[viewer].get_off(corner_named("Ti Zwazo"), around, edit town.rng)

  // They're on their way back to Lekòl. Bèlè is nearer than here, but farther than Ti Zwazo.
  asker = town.asker() else panic("the viewer isn't on foot")
  [here, bele, set_down] = ["Lalin", "Bèlè", "Ti Zwazo"].map(name => {
    walking_distance(corner_named(name), asker.destination)
  }) else panic("not three")

  expect asker.here == corner_named("Lalin") and set_down < bele < here
  expect town.advice()?.corner == corner_named("Lekòl")

  by_here_alone = Asker { ..asker, set_down_at: asker.here }
  expect advise(by_here_alone, town.departures.recall(), Set())?.corner == corner_named("Bèlè")
}

// A number that depends on where everybody is, and on what they have.
fn fingerprint(town: Town) -> Int {
  figures = town.people.map(person => Int(person.corner))
    + town.money.riders.map(coins => Int(coins))
    + town.drivers.flat_map(driver => [driver.truck.corner, driver.truck.progress, driver.takings])
  var total = 0
  for figure in figures { total = (total * 31 + figure) % 1_000_000_007 }
  total
}

// These figures are from the town as it was before corners remembered anything. Only a change to
// how drivers or passengers behave should change them.
test "until the viewer takes advice, the town runs as it did before there was any" {
  set_time_limit(2m)
  var town = Town.new(1)
  run_seconds(edit town, 600)
  expect (town.rides, fingerprint(town)) == (2410, 859393406)
  for k in 0..10 {
    while town.people[viewer].doing == :riding { town.step() }
    town.wave_down(k * 6, 59 - k * 5)
    run_seconds(edit town, 60)
  }

  expect (town.rides, fingerprint(town)) == (4862, 360232886)
}
