import ./helpers { at, street_from }

fn crowd(size: Size, corner: Str, destination: Str) -> List<Call> {
  List.filled(size, Call { corner: at(corner), destination: at(destination) })
}

// A driver who has come west along the waterfront to Pechè, hearing these calls, and is about to
// go back to Anbouchi.
fn driver_who_heard(calls: [Call]) -> Driver {
  var truck = Truck.new(0, 6, at("Anbouchi"))
  _ = truck.set_route([at("Waf"), at("Kannòt"), at("Pechè")])
  while not truck.route.is_empty() { _ = truck.drive(200, Set(), calls) }
  _ = truck.set_route([at("Kannòt"), at("Waf"), at("Anbouchi")])
  Driver { truck, patience: 30 }
}

// A driver who's standing at a corner, and has chosen this round.
pub fn driver_on_round(id: DriverId, corner: Str, route: [Str]) -> Driver {
  var truck = Truck.new(id, 6, at(corner))
  _ = truck.set_route(route.map(name => at(name)))
  Driver { truck, patience: 30 }
}

fn crowds_here_and_ahead() -> List<Call> {
  crowd(4, "Pechè", "Anbouchi") + crowd(4, "Kannòt", "Anbouchi")
}

test "a driver waits at a busy corner until patience runs out, and is less patient next time" {
  var driver = driver_who_heard(crowds_here_and_ahead())
  for _ in 0..30 { driver.linger(false) }
  expect driver.doing == :waiting(30)
  driver.linger(false)
  expect (driver.doing, driver.patience) == (:driving, 27)
}

test "a wait that brings a rider makes a driver more patient" {
  var driver = driver_who_heard(crowds_here_and_ahead()), money = Purses.new()
  driver.linger(false)
  expect driver.pick_up(edit money, 1, crowd(1, "Pechè", "Anbouchi")[0]) == 1
  expect driver.patience == 33
}

test "a driver races a rival only when there are riders ahead to lose" {
  var with_riders_ahead = driver_who_heard(crowds_here_and_ahead())
  var without = driver_who_heard(crowd(4, "Pechè", "Anbouchi"))
  with_riders_ahead.linger(true)
  without.linger(true)
  expect (with_riders_ahead.doing, without.doing) == (:racing, :waiting(1))
}

test "a driver doesn't wait at a quiet corner, or with a full truck" {
  var quiet = driver_who_heard([]), full = driver_who_heard(crowd(30, "Pechè", "Anbouchi"))
  var money = Purses.new()
  for id in 0..6 {
    _ = full.truck.board(edit money, id, crowd(1, "Pechè", "Anbouchi")[0])
  }

  quiet.linger(false)
  full.linger(false)
  expect (quiet.doing, full.doing) == (:driving, :driving)
}

test "a rival is one that's close behind, and not one that's coming the other way" {
  driver = driver_who_heard([])
  for (from, paces, is_rival) in [
    ("Lanbi", 130, true), ("Lanbi", 20, false), ("Kannòt", 130, false),
  ] {
    var other = Truck.new(1, 6, at(from))
    _ = other.set_route([at("Pechè")])
    _ = other.drive(u8(paces), Set(), [])
    expect driver.is_chased_by(other) == is_rival
  }
}

test "an empty truck turns to take a crowd where it wants to go" (seed: u8) {
  var driver = driver_who_heard(crowd(8, "Pechè", "Lakwa")), rng = random.new(seed)
  var money = Purses.new()
  expect driver.truck.stop_for(at("Lakwa")) is none
  _ = driver.plan(edit money, Set(), :just_arrived, edit rng)
  expect driver.truck.stop_for(at("Lakwa")) is not none
}

test "a driver doesn't count a crowd that the round would leave with a longer walk" {
  var known = notebook.Notebook.new()
  known.note(street_from("Kanèl", "Ti Zwazo"), at("Ti Zwazo"), crowd(3, "Ti Zwazo", "Vaniy"))
  expect rounds.demand_served(known, at("Ti Zwazo"), [at("Toutrèl"), at("Kolibri")]) == 0
  expect rounds.demand_served(known, at("Ti Zwazo"), [at("Kanèl")]) == 300
}

test "a driver doesn't count a crowd that the round would take a long way round, or in a loop" {
  var known = notebook.Notebook.new()
  known.note(street_from("Sous", "Kaskad"), at("Kaskad"), crowd(3, "Kaskad", "Kajou"))
  known.note(street_from("Sous", "Jalouzi"), at("Jalouzi"), crowd(3, "Jalouzi", "Bèlè"))
  long_way = ["Papay", "Gwayav", "Tanbou", "Grenadya", "Kenèp"].map(name => at(name))
  expect rounds.demand_served(known, at("Kaskad"), long_way) == 0

  looping = ["Banbou", "Jalouzi", "Lekòl", "Bèlè"].map(name => at(name))
  expect rounds.demand_served(known, at("Jalouzi"), looping) == 0
  expect rounds.demand_along(known, looping) == 300
}

test "a crowd on streets that a driver hasn't traveled makes no difference to the round" (
  seed: u8,
) {
  heard = crowds_here_and_ahead()
  (unaware, same) = (driver_who_heard(heard + crowd(50, "Lanbi", "Kafe")), driver_who_heard(heard))
  var rng = random.new(seed), same_rng = random.new(seed)
  expect rounds.choose(unaware.truck, none, Set(), edit rng)
    == rounds.choose(same.truck, none, Set(), edit same_rng)
}

test "a driver takes riders round a barrier, and sets down those who are cut off" {
  var driver = driver_who_heard([]), money = Purses.new(), rng = random.new(1)
  _ = driver.pick_up(edit money, 1, crowd(1, "Pechè", "Kannòt")[0])
  _ = driver.pick_up(edit money, 2, crowd(1, "Pechè", "Anbouchi")[0])
  closed = Set.of([street_from("Pechè", "Kannòt"), street_from("Kannòt", "Waf")])
  expect driver.plan(edit money, closed, :still_standing, edit rng).map(rider => rider.id) == [1]
  expect (money.riders[1], money.riders[2], money.drivers[0], driver.takings) == (8, 7, 1, 1)
  expect driver.truck.route.first() == at("Kokoye") and driver.truck.route.last() == at("Anbouchi")
}

test "a truck that's shut in waits until a street opens" {
  var driver = driver_who_heard([]), money = Purses.new(), rng = random.new(1)
  _ = driver.plan(edit money, Set.of(city.exits[at("Pechè")]), :still_standing, edit rng)
  expect driver.doing == :stuck
  _ = driver.plan(edit money, Set(), :still_standing, edit rng)
  expect driver.can_pick_up() and not driver.truck.route.is_empty()
}
