// The page's tests trust the scene to say where things are. These hold the scene to the town.
import shading { Vec2, vec2 }
import ./city { corner_named }
import ./helpers { run_seconds, run_ticks, street_from }
import ./liveries
import ./report
import ./scene/roads { place_of }
import ./tools { Target }
import ./town { waving_at_opening, with_one_departure }

fn widescreen() -> World { World.new(1, 16.0 / 9.0) }

// Stops the town, and lets the picture catch up with it.
fn settle(edit world: World) {
  for _ in 0..40 { world.step(0.1, 0) }
}

fn tap(edit world: World, place: Vec2) -> Text? {
  view = world.camera.view()
  world.apply(:tap((place - view.top_left) / view.size))
}

test "each truck is on its own street, no farther back than it has driven, and faces its way" {
  var world = widescreen()
  for _ in 0..each(0, 70, 168, 200) { world.step(0.1, 1) }
  settle(edit world)
  for id, painted in world.scene.trucks(world.town) {
    truck = world.town.drivers[id].truck
    street = truck.next_street() else panic("a truck has no route")
    (from, to, at) = (place_of(truck.corner), place_of(truck.route[0]), painted.pose.at)
    length = F32(city.streets[street].length)

    // One that has queued behind its corner makes that up along the street.
    behind = F32(max(-world.scene.vehicles[id].berth.head_start(truck.route[0]), 0))
    driven = (F32(truck.progress) - behind * (1 - F32(truck.progress) / length)) / length
    if driven < 0 {
      expect (at - from).length() < behind + roads.half_width
      continue
    }

    expect roads.all[street].distance(at) < roads.half_width
    expect (at.x - from.x) / (to.x - from.x) > driven - 0.01
    expect (painted.place(painted.headlight()).x - at.x) * (to.x - from.x) > 0
  }
}

test "walkers are as far along their streets as they've come, and riders are out of sight" {
  var world = widescreen()
  for _ in 0..100 { world.step(0.1, 1) }
  settle(edit world)
  for id, person in world.town.people {
    figure = world.scene.figures[id]
    match person.doing {
      :walking(street, progress) => {
        (from, to) =
          (place_of(person.corner), place_of(city.streets[street].other_end(person.corner)))
        expected = from.mix(to, F32(progress) / F32(city.streets[street].length))
        expect figure.presence == 1 and (figure.at - expected).length() < 28
      }
      :waving(_) =>
        expect figure.waving > 0.9 and (figure.at - place_of(person.corner)).length() < 75
      :riding | :away => expect figure.presence == 0
      :resting(_) | :arrived =>
        expect (figure.presence == 1) == (person.is_at_market() or person.doing == :arrived)
    }
  }
}

test "a fare is shown as that many coins" {
  var world = widescreen()
  world.step(0.1, 1)
  while world.town.payments.sum(paid => paid.fare) < 2 {
    settle(edit world)
    world.step(0.1, 1)
  }

  expect world.scene.coins.size == world.town.payments.sum(paid => paid.fare)
}

test "the viewer hears of their own refund once, and of nobody else's" {
  var world = widescreen()
  world.town.wave_down(corner_named("Kaskad"), corner_named("Lekòl"))
  while world.town.driver_of(viewer) is none { world.step(0.1, 1) }
  expect world.town.money.riders[viewer] == 7
  expect world.town.people.count(person => person.doing == :riding) > 10
  for street, road in roads.all {
    if road.surface != :stairs { _ = world.town.toggle_street(street) }
  }

  // Each of these frames has ten ticks.
  var news = List<Text>()
  for _ in 0..5 { news.append(world.step(0.25, 4)) }
  expect world.town.people.all(person => person.doing != :riding)
  expect news == ["A barrier ended your ride, so you got 1 coin back."]
}

fn wave(edit world: World, from: Str, to: Str) {
  for name in [from, to] { _ = tap(edit world, place_of(corner_named(name))) }
}

// This is the first ride in README.md.
test "a wave at Kaskad for Bèlè in the first minute boards in 11 seconds, and arrives in 32" {
  set_time_limit(2m)
  var unvisited = widescreen()
  for _ in 0..=60 {
    var world = copy unvisited
    wave(edit world, "Kaskad", "Bèlè")
    var town = copy world.town
    waved_at = town.tick
    while town.people[viewer].doing is :waving(_) { town.step() }
    driver = town.driver_of(viewer) else panic("no truck came")
    expect town.drivers[driver].truck.corner == corner_named("Kaskad")
    expect town.tick <= waved_at + 110
    run_ticks(edit town, waved_at + 320 - town.tick)
    expect report.trip(town)?.news == "You've arrived at Bèlè."

    for _ in 0..10 { unvisited.step(0.1, 1) }
  }
}

test "the trip's card warns a viewer who couldn't pay the highest fare" {
  expect report.trip(waving_at_opening("Lanbi", "Bèlè", coins: 2))?.news
    == "You're waving at Lanbi, but may be short of the fare. Any market will pay you."
  expect report.trip(waving_at_opening("Lanbi", "Bèlè", coins: 3))?.news
    == "You're waving at Lanbi, for a truck with room that's heading toward Bèlè."
}

fn advice_of(town: Town) -> Text? { try report.trip(town)?.advice }

test "the trip's card words the advice for someone who's there, on the way, or has none" {
  var world = widescreen()
  wave(edit world, "Kasav", "Anana")
  expect advice_of(world.town)
    == "Best to stay here at Kasav. 2 departures went your way, the latest to Bannann for 1 coin."

  penniless = report.trip(waving_at_opening("Lanbi", "Bèlè", coins: 0))
  expect penniless?.can_take_advice == false
  expect advice_of(waving_at_opening("Lanbi", "Bèlè", coins: 0))
    == "No truck that you could take has gone your way lately."

  var town = with_one_departure()
  town.wave_down(corner_named("Fò Jak"), corner_named("Lekòl"))
  while town.people[viewer].doing is :waving(_) { town.step() }
  expect advice_of(town)
    == "Best to wait at Kaskad, the next corner. 1 departure went your way, to Lekòl for 1 coin."
  while town.people[viewer].here() == corner_named("Kaskad") { town.step() }
  expect advice_of(town) is some(words)
    and words.starts_with("Best to wait at Kaskad, 176 paces from the next corner.")
}

// The corners whose names are in some text. A truck's motto doesn't count.
fn corners_in(text: Str) -> Set<city.CornerId> {
  var rest: Text = text, found = Set<city.CornerId>()
  for livery in liveries.Livery.all { rest = rest.replace(livery.motto, "") }
  for corner, place in city.corners {
    if rest.contains(place.name) { found.add(corner) }
  }

  found
}

test "the map is given just the corners that each card names" {
  var town = waving_at_opening("Lakwa", "Koray", coins: each(0, 8))
  for second in 0..120 {
    if second % 50 == 40 { town.take_advice() }
    trip = report.trip(town) else panic("no trip")
    expect Set.of(trip.named) == corners_in("{trip.news} {trip.advice else ""}")
    for driver in town.drivers {
      profile = report.profile(driver)
      expect Set.of([profile.named]) == corners_in(profile.thought)
    }

    run_seconds(edit town, 1)
  }
}

test "a trip's card can't be closed on the way" {
  var world = widescreen()
  wave(edit world, "Kaskad", "Lekòl")
  world.apply(:close_trip)
  expect world.town.people[viewer].doing is :waving(_) and report.trip(world.town) is not none
}

test "a viewer who calls off their trip fades out where they are" {
  var world = widescreen()
  wave(edit world, "Lakwa", "Bèlè")
  world.apply(:take_advice)
  for _ in 0..each(0, 30, 100) { world.step(0.1, 1) }
  settle(edit world)
  was = world.scene.figures[viewer]
  expect was.presence == 1
  world.apply(:call_off)
  for _ in 0..5 {
    world.step(0.1, 0)
    expect world.scene.figures[viewer].at == was.at and world.scene.parasol(world.town) is none
  }

  expect world.scene.figures[viewer].presence == 0
}

test "neither calling off nor closing the card changes the tool, the pick or who's followed" {
  var world = widescreen()
  wave(edit world, "Kaskad", "Lekòl")
  input = each(Input.call_off, Input.close_trip)
  while input == :close_trip and world.town.people[viewer].doing != :arrived { world.step(0.1, 1) }
  world.apply(:follow(4))
  if each(false, true) { world.apply(:take_up(:barrier)) } else { _ = tap(edit world, place_of(0)) }
  hand = world.hand
  world.apply(input)
  expect report.trip(world.town) is none and world.hand == hand
}

test "a tap on the sky does nothing, and one that's refused is explained" {
  var world = widescreen()
  world.apply(:take_up(:market))
  expect tap(edit world, vec2(900, 40)) is none and world.town.markets.size == 2
  expect tap(edit world, place_of(corner_named("Bèlè"))) == "The market at Bèlè has packed up."
  expect tap(edit world, place_of(corner_named("Kannòt")))
    == "The city needs one market. Open another first."

  world.apply(:take_up(:wave))
  expect tap(edit world, place_of(0)) is none
  expect tap(edit world, place_of(0)) == "You'd be there already. Pick two different corners."
  expect world.hand.start is none and report.trip(world.town) is none
}

test "a tap on a barrier's plank takes it down, and doesn't close the road behind it" {
  var world = widescreen()
  street = street_from("Tanbou", "Moulen")
  middle = roads.all[street].point(0.5)
  world.apply(:take_up(:barrier))
  _ = tap(edit world, middle)
  expect world.town.closed.keys() == [street]
  _ = tap(edit world, middle - vec2(0, 17))
  expect world.town.closed.is_empty()
}

// Piti Piti has left a queue for the bridge, and is still on the road below it.
fn with_piti_piti_on_its_way() -> World {
  var world = widescreen()
  for _ in 0..504 { world.step(0.1, 1) }
  world.apply(:take_up(:barrier))
  world
}

// Closes a street, and says whether its planks stand open.
fn close(edit world: World, street: city.StreetId) -> Bool {
  _ = tap(edit world, roads.all[street].point(0.5))
  world.step(0.1, 0)
  expect world.town.closed.keys() == [street]
  world.scene.barriers(world.town)[0].is_open
}

test "planks stand open on the way of a truck that has set off, and are shut at once elsewhere" {
  (from, to, is_open) = each(
    ("Kaskad", "Sous", true),
    ("Sous", "Jalouzi", true),
    ("Kaskad", "Papay", false),
    ("Sous", "Bwa Pen", false),
  )

  var world = with_piti_piti_on_its_way()
  expect close(edit world, street_from(from, to)) == is_open
}

test "a truck that's only standing in a queue doesn't hold the planks open" {
  var world = widescreen()
  for _ in 0..166 { world.step(0.1, 1) }
  settle(edit world)
  street = street_from("Kaskad", "Papay")
  middle = roads.all[street].point(0.5)
  expect world.scene.vehicles.any(vehicle => (vehicle.pose.at - middle).length() < 30)
  world.apply(:take_up(:barrier))
  expect not close(edit world, street)
}

test "a tap on an open plank opens the street, but the same tap misses a barrier that's shut" {
  var world = with_piti_piti_on_its_way()
  bridge = street_from("Kaskad", "Sous")
  tips = both_sides(roads.all[bridge].point(0.5), [vec2(32, -49)])
  for place in tips + both_sides(roads.all[bridge].point(0.5), barrier_edges) {
    expect close(edit world, bridge)
    _ = tap(edit world, place)
    expect world.town.closed.is_empty()
  }

  expect close(edit world, bridge)
  for _ in 0..30 { world.step(0.1, 1) }
  for place in tips { expect target_at(edit world, place) != Target.street(bridge) }
}

test "a tap on a market's dome closes it, and doesn't open one at the corner behind it" {
  var world = widescreen()
  world.apply(:take_up(:market))
  dome = place_of(corner_named("Kannòt")) + vec2(19, -79)
  expect tap(edit world, dome) == "The market at Kannòt has packed up."
}

// The edges of each part of a drawing, from the ground that it stands on. Both are the same in a
// mirror, so these are on the right.
const barrier_edges: List<Vec2> = [
  vec2(0, -21), vec2(24, -21), vec2(24, -1),  // The planks.
  vec2(17, 5), vec2(17, -31), vec2(21, -27),  // A post and its lantern.
]

const market_edges: List<Vec2> = [
  vec2(0, -12), vec2(0, -66), vec2(39, -57),    // The hall and its clock.
  vec2(13, -75), vec2(19, -84), vec2(25, -75),  // A dome.
  vec2(58, -49), vec2(77, -37), vec2(70, -12),  // A stall.
]

fn both_sides(ground: Vec2, edges: [Vec2]) -> List<Vec2> {
  edges.flat_map(edge => [ground + edge, ground + edge * vec2(-1, 1)])
}

fn target_at(edit world: World, place: Vec2) -> Target? {
  view = world.camera.view()
  world.apply(:point((place - view.top_left) / view.size))
  world.step(0, 0)
  world.hand.target
}

test "every barrier can be picked by any part of it, and leaves every road to be picked" {
  var world = widescreen()
  world.apply(:take_up(:barrier))
  for street, road in roads.all {
    if road.surface == :stairs { continue }
    _ = tap(edit world, road.point(0.5))
    for place in both_sides(road.point(0.5), barrier_edges) {
      expect target_at(edit world, place) == Target.street(street)
    }

    for other, beside in roads.all {
      if beside.surface == :stairs { continue }
      expect target_at(edit world, beside.point(0.5)) == Target.street(other)
    }

    _ = tap(edit world, road.point(0.5))
    expect world.town.closed.is_empty()
  }
}

test "every market can be picked by any part of it, and leaves every corner to be picked" {
  var world = widescreen()
  world.apply(:take_up(:market))
  _ = tap(edit world, place_of(corner_named("Kannòt")))
  for corner in 0..city.corner_count {
    // The city's one market moves here.
    last = world.town.markets[0]
    for toggled in [corner, last] { _ = tap(edit world, place_of(toggled)) }
    expect world.town.markets == [corner]

    for place in both_sides(place_of(corner), market_edges) {
      expect target_at(edit world, place) == Target.corner(corner)
    }

    for other in 0..city.corner_count {
      expect target_at(edit world, place_of(other)) == Target.corner(other)
    }
  }
}

test "a close camera keeps up with a followed truck, until the viewer drags it away" {
  var world = widescreen()
  world.apply(:drag(vec2(0.5, 0.5), vec2(0.5, 0.5), 4))
  world.apply(:follow(4))
  for _ in 0..100 { world.step(0.1, 1) }
  middle = vec2(0.5, 0.5)
  expect (world.camera.place_at(middle) - world.scene.truck_places()[4]).length() < 160

  world.apply(:drag(middle, vec2(0.6, 0.5), 1))
  left_at = world.camera.place_at(middle)
  for _ in 0..100 { world.step(0.1, 1) }
  expect world.camera.place_at(middle) == left_at
}

test "the driver's card says what the driver is doing" {
  var world = widescreen(), has_called = false
  for _ in 0..3000 {
    world.step(0.1, 1)
    for driver in world.town.drivers {
      thought = report.profile(driver).thought
      is_one_short =
        driver.doing is :waiting(_) and driver.truck.riders.size + 1 == driver.truck.seats
      expect thought.starts_with("Room for one more!") == is_one_short
      expect thought.starts_with("Racing") == (driver.doing == :racing)
      has_called = has_called or is_one_short
    }
  }

  expect has_called
}

test "the scene and the reports keep up with any taps" (taps: List<(Tool, u8, u8)>) {
  set_time_limit(2m)
  var world = widescreen()
  for (tool, x, y) in taps[..min(taps.size, 20)] {
    if tool != world.hand.tool { world.apply(:take_up(tool)) }
    world.apply(:tap(vec2(F32(x), F32(y)) / 255))
    for _ in 0..2 { world.step(0.25, 4) }
    expect world.scene.trucks(world.town).all(truck => truck.pose.at.is_finite())
    expect world.scene.figures.all(figure => figure.at.is_finite())
    expect not world.hand.prompt(world.town).is_empty()
    expect (report.trip(world.town) is none) == (world.scene.parasol(world.town) is none)
  }
}
