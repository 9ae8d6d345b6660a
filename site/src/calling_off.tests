// What calling off a trip does to the town. Each test begins in the town as the page opens.
import ./city { corner_named }
import ./clock { opening_tick, ticks_per_day, ticks_per_second }
import ./helpers { run_seconds, run_ticks, town_at_opening }
import ./inspector { Inspector }
import ./liveries
import ./report
import ./town { Refusal, Town, viewer, waving_at_opening }

fn coins(town: Town) -> Int { town.money.riders[viewer] }

// The viewer is off the streets for the whole of this time, with the coins that they have now.
fn stay_away(edit town: Town, ticks: Int) {
  kept = coins(town)
  for _ in 0..ticks {
    town.step()
    expect town.people[viewer].doing == :away and town.driver_of(viewer) is none
    expect coins(town) == kept and town.advice() is none and report.trip(town) is none
  }
}

fn is_same_but_for_viewer(town: Town, other: Town) -> Bool {
  town.people[1..] == other.people[1..]
    and town.drivers == other.drivers
    and town.money == other.money
    and town.marks == other.marks
    and town.departures == other.departures
    and report.census(town) == report.census(other)
}

test "after a wave that's called off at once, the town runs for a day as if nobody had waved" {
  set_time_limit(2m)
  var town = waving_at_opening("Lakwa", "Bèlè"), undisturbed = town_at_opening()
  expect report.census(town).waiting == 140
  town.call_off()
  expect (report.census(town).walking, report.census(town).waiting) == (97, 139)
  for _ in 0..ticks_per_day {
    town.step()
    undisturbed.step()
    expect is_same_but_for_viewer(town, undisturbed)
  }
}

test "a viewer who calls off on the way to an advised corner never waves there" {
  var town = waving_at_opening("Lakwa", "Bèlè")
  town.take_advice()
  run_seconds(edit town, 10)
  (you, walking) = (town.people[viewer], report.census(town).walking)
  expect you.corner == corner_named("Fò Jak") and you.here() == corner_named("Kaskad")
  town.call_off()
  expect report.census(town).walking == walking - 1
  expect town.people[viewer].advised_corner() is none

  // There's no advice left to take.
  town.take_advice()
  stay_away(edit town, ticks_per_day)
  expect coins(town) == 8
}

// The inspector holds each notebook to the calls of just those who are waving.
test "a viewer who calls off a tick before they'd have boarded is neither taken nor heard" {
  var inspector = Inspector.new(1)
  inspector.watch(opening_tick)
  inspector.meddle(:wave(corner_named("Sous"), corner_named("Bèlè")))
  inspector.watch(16 * ticks_per_second)
  var left_alone = copy inspector.town
  left_alone.step()
  expect left_alone.driver_of(viewer).map(id => liveries.of(id).motto) == "Piti Piti"

  inspector.meddle(:call_off)
  inspector.watch(60 * ticks_per_second)
  expect inspector.tally.viewer_rides == 0 and coins(inspector.town) == 8
}

// Tèt Mòn is the corner that's kept for a viewer who has yet to come out.
test "no market pays a viewer who has called off, until they wave again" {
  var town = waving_at_opening("Kannòt", "Bèlè")
  run_seconds(edit town, 20)
  expect town.people[viewer].call()?.corner == corner_named("Klòch") and coins(town) == 5
  town.call_off()
  for name in ["Klòch", "Tèt Mòn"] { expect town.toggle_market(corner_named(name)) }
  stay_away(edit town, 60 * ticks_per_second)
  expect coins(town) == 5

  town.wave_down(corner_named("Klòch"), corner_named("Bèlè"))
  expect report.trip(town)?.coins == 8
  expect town.people[viewer] == waving_at_opening("Klòch", "Bèlè").people[viewer]
}

test "a market pays a viewer who has arrived only if they haven't left" {
  var town = waving_at_opening("Kaskad", "Lekòl")
  run_ticks(edit town, 247)
  expect town.people[viewer].doing != :arrived
  town.step()
  expect town.people[viewer].doing == :arrived and coins(town) == 7

  has_left = each(false, true)
  if has_left { town.call_off() }
  expect town.toggle_market(corner_named("Lekòl"))
  run_seconds(edit town, 10)
  expect coins(town) == (if has_left { 7 } else { 8 })
}

// ## Aboard

// The viewer has just paid for a ride, and called the trip off.
fn called_off_aboard(corner: Str, destination: Str) -> Town {
  var town = waving_at_opening(corner, destination)
  while town.driver_of(viewer) is none { town.step() }
  before = town
  town.call_off()
  expect town.drivers == before.drivers and town.money == before.money
  town
}

// Returns the corner where the viewer gets off.
fn ride_on(edit town: Town) -> Text {
  driver = town.driver_of(viewer) else panic("the viewer isn't aboard")
  while town.driver_of(viewer) == driver { town.step() }
  expect town.people[viewer].doing == :away
  city.name_of(town.drivers[driver].truck.corner)
}

test "a viewer who calls off aboard rides to their stop, and doesn't wave there" {
  var town = called_off_aboard("Kannòt", "Bèlè")
  expect town.wave_down(0, 1) fails Refusal.already_riding
  expect ride_on(edit town) == "Klòch" and coins(town) == 5
  stay_away(edit town, 60 * ticks_per_second)
}

test "a viewer who calls off aboard isn't paid by the market where they get off" {
  var town = called_off_aboard("Sous", "Bèlè")
  expect ride_on(edit town) == "Bèlè" and coins(town) == 7
  stay_away(edit town, 10 * ticks_per_second)
}

// Without calling off, the viewer would board again at once.
test "a barrier that puts off a viewer who has called off still gives the fare back" {
  var town = called_off_aboard("Sitwon", "Kannòt")
  expect coins(town) == 5
  for street in city.exits[corner_named("Kannòt")] {
    if city.streets[street].surface != :stairs { expect town.toggle_street(street) }
  }

  expect ride_on(edit town) == "Sitwon" and coins(town) == 8
  expect report.refund_news(town) == "A barrier ended your ride, so you got 3 coins back."
  stay_away(edit town, 10 * ticks_per_second)
}
