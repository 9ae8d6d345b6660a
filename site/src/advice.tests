import random
import ./city { corner_named }
import ./clock
import ./helpers { close_road, open_road, run_ticks, street_from, town_at_opening }
import ./town { Town, set_viewer_down, viewer, waving_at_opening, with_one_departure }

fn wait_at(corner: Str, paces: Int, count: Int, stop: Str, fare: Fare) -> Advice {
  Advice { corner: corner_named(corner), paces, count, stop: corner_named(stop), fare }
}

// How many departures count at a corner, and the paces that they save in all.
fn tally_at(corner: Str, town: Town) -> (Int, Int) {
  asker = town.asker() else panic("the viewer isn't on foot")
  chances = town.departures.recall().filter_map(one => chance_of(one, asker, town.closed))
  at = corner_named(corner)
  (chances.count(chance => chance.corner == at), saved_at(at, chances))
}

fn corner_and_count(town: Town) -> (Str, Int)? {
  town.advice().map(advice => (city.name_of(advice.corner), advice.count))
}

test "the advice is the corner that saves the most paces, and not the one with most departures" {
  town = waving_at_opening("Lakwa", "Bèlè")
  expect town.advice() == wait_at("Sous", 550, 5, "Bèlè", 1)
  expect tally_at("Sous", town) == (5, 2865) and tally_at("Jalouzi", town) == (6, 2322)
}

test "a barrier matters only if it's on the ride, before the stop" {
  var town = waving_at_opening("Lakwa", "Bèlè")
  close_road(edit town, "Sous", "Jalouzi")
  expect corner_and_count(town) == ("Jalouzi", 6) and town.advice()?.paces == 736
  open_road(edit town, "Sous", "Jalouzi")
  expect corner_and_count(town) == ("Sous", 5)
  close_road(edit town, "Kaskad", "Sous")
  close_road(edit town, "Bèlè", "Lapè")
  expect corner_and_count(town) == ("Sous", 5)
}

test "the advice is for a fare that the viewer can pay" {
  expect waving_at_opening("Lanbi", "Bèlè").advice() == wait_at("Kannòt", 352, 4, "Bèlè", 3)
  expect waving_at_opening("Lanbi", "Bèlè", coins: 2).advice()
    == wait_at("Anbouchi", 673, 5, "Bèlè", 2)
  expect waving_at_opening("Lanbi", "Bèlè", coins: 0).advice() is none
}

test "the advice may lead away from the destination, but not once the viewer has been set down" {
  to_go =
    ["Jalouzi", "Bèlè"].map(name => walking_distance(corner_named(name), corner_named("Kannòt")))
  expect to_go == [1128, 1432]
  expect waving_at_opening("Jalouzi", "Kannòt").advice()?.corner == corner_named("Bèlè")

  var town = waving_at_opening("Tèt Mòn", "Kannòt")
  set_viewer_down(edit town, "Jalouzi")
  expect town.advice() == wait_at("Choublak", 703, 5, "Kannòt", 2)

  town.wave_down(corner_named("Jalouzi"), corner_named("Kannòt"))
  expect town.advice()?.corner == corner_named("Bèlè")
}

test "of two corners that save as much, the advice is the nearer, and there may be none" {
  town = waving_at_opening("Kasav", "Anana")
  expect tally_at("Kasav", town).1 == 352 and tally_at("Bannann", town).1 == 352
  expect town.advice() == wait_at("Kasav", 0, 2, "Bannann", 1)
  expect waving_at_opening("Kaskad", "Kajou").advice() is none
}

test "a departure is in the advice when it's 119.9 seconds old, and not at 120" {
  var town = with_one_departure()
  run_ticks(edit town, 1199)
  town.wave_down(corner_named("Kaskad"), corner_named("Lekòl"))
  expect town.advice() == wait_at("Kaskad", 0, 1, "Lekòl", 1)
  town.step()
  expect town.advice() is none
}

// ## Taking it

// Returns the corners that the viewer reaches before they wave or ride.
fn walk_on(edit town: Town) -> List<Str> {
  var reached = List<Str>()
  while town.people[viewer].doing is :walking(_, _) {
    last = town.people[viewer].corner
    expect town.advice() is none and town.people[viewer].call() is none
    town.step()
    if town.people[viewer].corner != last { reached.push(city.name_of(town.people[viewer].corner)) }
  }

  reached
}

// Returns the ticks for which the viewer goes on waving.
fn wait_out(edit town: Town) -> Int {
  began = town.tick
  while town.people[viewer].doing is :waving(_) {
    expect town.advice() is none
    town.step()
  }

  town.tick - 1 - began
}

test "the viewer walks to the advised corner without waving, and waits even close to the end" {
  var town = waving_at_opening("Lakwa", each("Bèlè", "Jalouzi"))
  town.take_advice()
  expect town.money.riders[viewer] == 8
  expect walk_on(edit town) == ["Fò Jak", "Kaskad", "Sous"]
  expect town.people[viewer].doing == :waving(360)
}

test "someone who's at the advised corner already has 36 seconds from now, and then asks again" {
  var town = with_one_departure()
  town.wave_down(corner_named("Kaskad"), corner_named("Lekòl"))
  run_ticks(edit town, 300)
  town.take_advice()

  // A second press doesn't start them again.
  town.step()
  town.take_advice()
  expect wait_out(edit town) == 359
  expect town.asker()?.here == corner_named("Sous")
}

test "the viewer still walks there and waits, though the advice's departure has been forgotten" {
  var town = with_one_departure()
  run_ticks(edit town, 1199)
  town.wave_down(corner_named("Fò Jak"), corner_named("Lekòl"))
  town.take_advice()
  expect walk_on(edit town) == ["Kaskad"] and town.departures.recall().is_empty()
  expect wait_out(edit town) == 360
}

test "someone who's walking finishes their street first, even if they then turn back" {
  var town = with_one_departure()
  town.wave_down(corner_named("Kaskad"), corner_named("Lekòl"))
  bridge = street_from("Kaskad", "Sous")
  while town.people[viewer].doing != :walking(bridge, 30) { town.step() }
  expect town.advice() == wait_at("Kaskad", city.streets[bridge].length, 1, "Lekòl", 1)
  town.take_advice()
  expect walk_on(edit town) == ["Sous", "Kaskad"] and wait_out(edit town) == 360
}

test "a fresh wave drops the advice, and with none to take, the viewer goes on as they were" {
  var town = waving_at_opening("Lakwa", "Bèlè")
  waving = town.people[viewer]
  town.take_advice()
  town.wave_down(corner_named("Lakwa"), corner_named("Bèlè"))
  expect town.people[viewer] == waving and town.advice() is not none

  town.wave_down(corner_named("Kaskad"), corner_named("Kajou"))
  people = town.people
  town.take_advice()
  expect town.people == people
}

test "a day after the page opens, over half of those who take advice board at that corner" {
  set_time_limit(2m)
  var day_two = town_at_opening(), rng = random.new(1), waves = 0, taken = 0, boarded = 0
  run_ticks(edit day_two, clock.ticks_per_day)
  while waves < 200 {
    var town = copy day_two
    town.wave_down(rng.below(city.corner_count), rng.below(city.corner_count)) catch _ { continue }
    waves += 1
    advice = town.advice() else continue
    town.take_advice()
    taken += 1
    while town.people[viewer].is_advised() { town.step() }
    you = town.people[viewer]
    if you.doing == :riding and you.corner == advice.corner { boarded += 1 }
  }

  expect taken > 100 and boarded * 2 > taken
}

// ## Along the waterfront

const waterfront: List<CornerId> =
  ["Lanbi", "Pechè", "Kannòt", "Waf", "Anbouchi", "Ladwàn"].map(name => corner_named(name))

// A truck has left each of these corners for Ladwàn, in this order. Returns the advice to someone
// who's bound there.
fn advised_after(corners: [Str], here: Str, set_down_at: Str? = none) -> Str? {
  left = corners.map(name => {
    corner = corner_named(name)
    next = 1 + (waterfront.find(corner) else panic("{name} isn't on the waterfront"))
    Departure { tick: 0, corner, route: waterfront[next..] }
  })

  asker = Asker {
    here: corner_named(here),
    destination: corner_named("Ladwàn"),
    coins: 8,
    set_down_at: set_down_at.map(name => corner_named(name)),
  }

  advise(asker, left, Set()).map(advice => city.name_of(advice.corner))
}

test "of two corners that save as much and are as near, the advice is the one that was left last" {
  expect advised_after(["Lanbi", "Kannòt"], "Pechè") == "Kannòt"
  expect advised_after(["Kannòt", "Lanbi"], "Pechè") == "Lanbi"
  expect advised_after([], "Pechè") is none
}

test "a ride that saves no paces is no reason to walk to its corner" {
  expect advised_after(["Waf"], "Anbouchi") is none
  expect advised_after(["Waf"], "Waf") == "Waf"
}

test "once set down, the advice is no farther back than here, or than where they were set down" {
  corners = ["Kannòt", "Pechè", "Pechè", "Lanbi", "Lanbi", "Lanbi", "Lanbi"]
  expect advised_after(corners, "Pechè") == "Lanbi"
  expect advised_after(corners, "Pechè", set_down_at: "Lanbi") == "Pechè"
  expect advised_after(corners, "Pechè", set_down_at: "Kannòt") == "Kannòt"
}
