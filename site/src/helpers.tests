// Helpers for any test: finding things by their names, and running a town. Those for the page are
// in looking.tests. One that sets a type's own fields has to be in that type's tests, so
// town.tests, driver.tests and person.tests each share a few more.
import ./city { CornerId, StreetId }
import ./clock { opening_tick, ticks_per_second }
import ./liveries { Livery }
import ./purses { DriverId }
import ./town { Town }

pub fn at(name: Str) -> CornerId { city.corner_named(name) }

pub fn street_from(from: Str, to: Str) -> StreetId {
  city.street_between(at(from), at(to)) else panic("there's no street from {from} to {to}")
}

pub fn driver_named(motto: Str) -> DriverId {
  Livery.all.find_where(livery => livery.motto == motto) else panic("no truck is called {motto}")
}

// The town as the page opens. The page's own has the first seed.
pub fn town_at_opening(seed: Int = 1) -> Town {
  var town = Town.new(seed)
  run_ticks(edit town, opening_tick)
  town
}

pub fn run_ticks(edit town: Town, ticks: Int) {
  for _ in 0..ticks { town.step() }
}

pub fn run_seconds(edit town: Town, seconds: Int) {
  run_ticks(edit town, seconds * ticks_per_second)
}

pub fn close_road(edit town: Town, from: Str, to: Str) {
  expect town.toggle_street(street_from(from, to))
}

pub fn open_road(edit town: Town, from: Str, to: Str) {
  expect not town.toggle_street(street_from(from, to))
}
