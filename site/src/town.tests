fn run(edit town: Town, seconds: Int) {
  for _ in 0..seconds * ticks_per_second { town.step() }
}

// Steps the town, and holds what happened to the rules, without using the trucks' own account of
// it.
fn step_and_check(edit town: Town) {
  before = town
  town.step()
  check_seats(town)
  check_fares(before, town)
  for id, driver in town.drivers { check_driving(before.drivers[id], driver, before.closed) }
}

// Those who are riding are just those who have a seat, and nobody has two.
fn check_seats(town: Town) {
  seated = town.drivers.flat_map(driver => driver.truck.riders.map(rider => rider.id))
  expect Set.of(seated).size == seated.size
  expect seated.all(id => town.people[id].doing == :riding)
  expect town.people.count(person => person.doing == :riding) == seated.size
}

// Whoever has started riding was waving at the truck's corner, has paid its driver, and is being
// taken nearer to where they were going. Nobody else has lost a coin.
fn check_fares(before: Town, after: Town) {
  for id, person in before.people {
    paid = before.money.riders[id] - after.money.riders[id]
    if person.doing == :riding or after.people[id].doing != :riding {
      expect paid <= 0 or after.events.any(event => event is :boarded(rider, _, _) and rider == id)
      continue
    }

    driver = after.drivers.first_where(one => one.truck.riders.any(rider => rider.id == id))
      else panic("a rider has no seat")
    stop = driver.truck.riders[driver.truck.riders.size - 1].stop
    (corner, destination) = (after.people[id].corner, after.people[id].destination())
    expect driver.truck.corner == corner
    expect city.squared_distance(stop, destination) < city.squared_distance(corner, destination)
    expect 1 <= paid <= 3
    expect after.money.drivers[driver.truck.driver]
      == before.money.drivers[driver.truck.driver] + paid
  }
}

// A truck sets off only along an open road, and its notebook changes only for a corner that it has
// just driven to.
fn check_driving(before: Driver, after: Driver, closed: Set<StreetId>) {
  (was, now) = (before.truck, after.truck)
  if was.progress == 0 and now.progress > 0 {
    street = city.street_between(now.corner, now.route[0]) else panic("a truck has left the road")
    expect city.streets[street].surface != :stairs and not closed.has(street)
  }

  if was.corner == now.corner {
    expect was.notebook == now.notebook
    return
  }

  expect was.route[0] == now.corner
  for corner, page in now.notebook.pages {
    expect corner == now.corner or page == was.notebook.pages[corner]
  }
}

test "the rules hold at every tick of a morning" {
  var town = Town.new(1)
  for _ in 0..90 * ticks_per_second { step_and_check(edit town) }
  expect town.rides > 150
}

test "stops emerge: most pickups come to be at a few corners" {
  var town = Town.new(each(1..=3)), pickups = List.filled(city.corner_count, 0)
  run(edit town, 240)
  for _ in 0..120 * ticks_per_second {
    town.step()
    for event in town.events {
      if event is :boarded(rider, _, _) { pickups[town.people[rider].corner] += 1 }
    }
  }

  busiest = pickups.sorted().reversed()[..12].sum()
  expect pickups.sum() > 300 and busiest * 3 > pickups.sum() * 2
}

test "the town learns, and gives more rides on its second morning than on its first" {
  var town = Town.new(1)
  run(edit town, 100)
  first_morning = town.rides
  run(edit town, 200)
  before = town.rides
  run(edit town, 100)
  expect (town.rides - before) * 5 > first_morning * 6
}

test "after a week the coins are still going round, and drivers still wait and race" {
  set_time_limit(120s)
  var town = Town.new(2), has_waited = false, has_raced = false
  run(edit town, 7 * clock.ticks_per_day / ticks_per_second)
  before = town.rides
  for _ in 0..clock.ticks_per_day {
    town.step()
    has_waited = has_waited or town.drivers.any(driver => driver.doing is :waiting(_))
    has_raced = has_raced or town.drivers.any(driver => driver.doing == :racing)
  }

  expect has_waited and has_raced and town.rides - before > 700
  expect town.money.riders.count(coins => coins == 0) < 10
}
