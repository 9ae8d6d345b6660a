import ./helpers { at }
import ./inspector { right_stop }
import ./rounds

// A truck of six seats at the west end of the waterfront, which is about to drive along it.
fn eastbound() -> Truck {
  var truck = Truck.new(3, 6, at("Lanbi"))
  _ = truck.set_route(["Pechè", "Kannòt", "Waf", "Anbouchi", "Ladwàn"].map(name => at(name)))
  truck
}

fn call(corner: Str, destination: Str) -> Call {
  Call { corner: at(corner), destination: at(destination) }
}

fn drive_one_street(edit truck: Truck, calls: [Call] = []) -> Arrival {
  loop {
    if truck.drive(9, Set(), calls) is some(arrival) { return arrival }
  }
}

test "the seventh rider is refused, and keeps their coins" {
  var truck = eastbound(), money = Purses.new()
  for id in 0..6 {
    expect truck.board(edit money, id, call("Lanbi", "Anbouchi")) == 2
  }

  expect truck.board(edit money, 6, call("Lanbi", "Anbouchi")) is none
  expect (money.riders[5], money.riders[6], money.drivers[3]) == (6, 8, 12)
}

test "nobody boards a truck that's going the wrong way, is elsewhere or is moving" {
  var truck = eastbound(), money = Purses.new()
  expect truck.board(edit money, 0, call("Lanbi", "Mapou")) is none
  expect truck.board(edit money, 0, call("Lanbi", "Lanbi")) is none
  expect truck.board(edit money, 0, call("Pechè", "Waf")) is none
  _ = truck.drive(9, Set(), [])
  expect truck.board(edit money, 0, call("Lanbi", "Waf")) is none
}

test "a rider gets off at the corner that leaves the shortest walk" {
  var truck = eastbound(), money = Purses.new()
  expect truck.board(edit money, 9, call("Lanbi", "Bannann")) == 1
  expect truck.board(edit money, 4, call("Lanbi", "Lakay")) == 2
  set_down = List.filled_by(5, _ => drive_one_street(edit truck).set_down.map(rider => rider.id))
  expect set_down == [[], [9], [], [], [4]]
}

// Someone with 8 coins hails an empty truck at its corner. Returns their stop if they board, and
// the coins that they have left.
fn hail(corner: Str, destination: Str, route: [Str]) -> (CornerId?, Int) {
  var truck = Truck.new(0, 6, at(corner)), money = Purses.new()
  _ = truck.set_route(route.map(name => at(name)))
  _ = truck.board(edit money, 1, call(corner, destination))
  (truck.riders.first()?.stop, money.riders[1])
}

test "nobody boards for a stop that's near as the crow flies, but a longer walk" {
  expect hail("Ti Zwazo", "Vaniy", ["Toutrèl", "Kolibri"]) == (none, 8)
  expect hail("Larivyè", "Jalouzi", ["Legliz"]) == (none, 8)
  expect hail("Ti Zwazo", "Vaniy", ["Kanèl"]) == (at("Kanèl"), 7)
}

test "an equal walk isn't enough" {
  expect ways.walking_distance(at("Zaboka"), at("Sitwon")) == 382
  expect ways.walking_distance(at("Papay"), at("Sitwon")) == 382
  expect hail("Zaboka", "Sitwon", ["Mango", "Papay"]) == (none, 8)
}

test "a shorter walk isn't enough, unless it's also less than half as far as the crow flies" {
  expect hail("Kaskad", "Bèlè", ["Sous", "Jalouzi"]) == (none, 8)
  expect hail("Kaskad", "Bèlè", ["Sous", "Jalouzi", "Lekòl"]) == (at("Lekòl"), 7)
}

test "nobody boards for a long ride that saves a few steps" {
  expect hail("Kaskad", "Kajou", ["Papay", "Gwayav", "Tanbou", "Grenadya", "Kenèp"]) == (none, 8)
  over_the_ravine_and_back = [
    "Sous", "Kaskad", "Papay", "Gwayav", "Tanbou", "Moulen", "Larivyè", "Legliz", "Klòch",
  ]
  expect hail("Jalouzi", "Bèlè", over_the_ravine_and_back) == (none, 8)
}

// The first is 1,047 paces to save 349, and the second is 695 to save 231.
test "a ride may be just three times as long as the walk that it saves, and no more" {
  expect hail("Sab Blan", "Choublak", ["Koray", "Kalbas", "Lakou", "Lespwa", "Lapè", "Flanbwayan"])
    == (at("Flanbwayan"), 6)
  expect hail("Lalin", "Jalouzi", ["Ti Zwazo", "Kanèl", "Vaniy", "Kakawo"]) == (none, 8)
}

// Mango is 713 paces to save 212, and Papay is 537 to save 187.
test "a rider takes an earlier stop if the nearest is too long a ride" {
  expect hail("Jalouzi", "Lakwa", ["Sous", "Kaskad", "Papay", "Mango"]) == (at("Papay"), 7)
}

test "someone lets a truck go round a loop, and boards when it's back at their corner" {
  var truck = Truck.new(0, 6, at("Jalouzi")), money = Purses.new()
  _ = truck.set_route(["Banbou", "Jalouzi", "Lekòl", "Bèlè"].map(name => at(name)))
  expect truck.board(edit money, 1, call("Jalouzi", "Bèlè")) is none
  for _ in 0..2 { _ = drive_one_street(edit truck) }
  expect truck.board(edit money, 1, call("Jalouzi", "Bèlè")) == 1
  expect truck.riders.map(rider => rider.stop) == [at("Bèlè")] and money.riders[1] == 7
}

test "of two stops that leave an equal walk, a rider takes the first" {
  route = ["Sous", "Bwa Pen", "Nwaj", "Vaniy", "Kanèl"]
  for stop in ["Bwa Pen", "Kanèl"] { expect ways.walking_distance(at(stop), at("Bèl Vi")) == 362 }
  expect hail("Kaskad", "Bèl Vi", route) == (at("Bwa Pen"), 7)
}

// A route that wanders along the roads, and may loop or double back as a detour can.
fn wander(start: CornerId, turns: [u8]) -> List<CornerId> {
  var route = List<CornerId>()
  for turn in turns {
    here = route.last() else start
    roads = city.exits[here].filter(street => is_open(street, Set()))
    route.push(city.streets[roads[turn % roads.size]].other_end(here))
  }

  route
}

test "on any route, riders take the right stop, and drivers count just those who have one" (
  start: CornerId,
  turns: List<u8>,
) {
  var truck = Truck.new(0, 6, start)
  _ = truck.set_route(wander(start, turns))
  for destination in 0..city.corner_count {
    stop = right_stop(start, truck.route, destination)
    expect truck.stop_for(destination) == stop

    var known = Notebook.new()
    known.note(city.exits[start][0], start, [Call { corner: start, destination }])
    expect rounds.demand_served(known, start, truck.route) == if stop is none { 0 } else { 100 }
  }
}

test "a truck won't enter a closed street, but finishes one that closes under it" {
  var truck = eastbound()
  closed = Set.of([truck.next_street() else panic("no street")])
  expect truck.drive(9, closed, []) is none and truck.progress == 0
  _ = truck.drive(9, Set(), [])
  expect truck.drive(250, closed, []) is not none
}

test "a new route sets down just the riders whose stops it misses" {
  var truck = eastbound(), money = Purses.new()
  _ = truck.board(edit money, 1, call("Lanbi", "Pechè"))
  _ = truck.board(edit money, 2, call("Lanbi", "Waf"))
  expect truck.set_route([at("Pechè"), at("Kokoye")]).map(rider => rider.id) == [2]
  expect truck.riders.map(rider => rider.id) == [1]
}

test "a driver hears only the corner that they reach, and slowly forgets" {
  var truck = eastbound()
  calls = [call("Pechè", "Waf"), call("Pechè", "Waf"), call("Kannòt", "Waf"), call("Kafe", "Waf")]
  _ = drive_one_street(edit truck, calls)
  expect truck.notebook.pages[at("Pechè")][at("Waf")] == 200
  expect truck.notebook.pages.sum(page => page.sum()) == 200

  _ = truck.set_route([at("Lanbi"), at("Pechè")])
  for _ in 0..2 { _ = drive_one_street(edit truck) }
  expect truck.notebook.demand_at(at("Pechè")) == 133
}
