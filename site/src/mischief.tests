// A viewer who makes trouble, in a town that's inspected at every tick. A barrier that's put just
// anywhere seldom meets a ride, so much of the mischief is aimed at a truck.
import random { Rng }
import ./city { CornerId, StreetId }
import ./clock { ticks_per_day, ticks_per_second }
import ./inspector { Inspector, Meddling }
import ./purses { DriverId, driver_count }
import ./town { Town, viewer }
import ./ways

type Mischief =
  | once(Meddling)
  | shut_in(CornerId)
  | bar_round(DriverId, streets_ahead: u8)
  | cut_off_stop(DriverId)
  | clear_barriers
  | close_market(u8)
  | market_on_round(DriverId, streets_ahead: u8)
  | market_under_truck
  | hail(DriverId)

fn make(edit inspector: Inspector, mischief: Mischief) {
  for meddling in meddlings_for(mischief, inspector.town) { inspector.meddle(meddling) }
}

fn meddlings_for(mischief: Mischief, town: Town) -> List<Meddling> {
  match mischief {
    :once(meddling) => [meddling]
    :shut_in(corner) => barriers(city.exits[corner], town)
    :bar_round(id, streets_ahead) => {
      truck = town.drivers[id].truck
      round = ways.streets_along(truck.corner, truck.route)
      if round.is_empty() { [] } else { barriers([round[streets_ahead % round.size]], town) }
    }
    :cut_off_stop(id) => {
      rider = town.drivers[id].truck.riders.first() else return []
      barriers(city.exits[rider.stop], town)
    }
    :clear_barriers => town.closed.keys().map(street => Meddling.street(street))
    :close_market(k) => [:market(town.markets[k % town.markets.size])]
    :market_on_round(id, streets_ahead) => {
      route = town.drivers[id].truck.route
      if route.is_empty() { [] } else { [:market(route[streets_ahead % route.size])] }
    }
    :market_under_truck => {
      standing = town.drivers.filter(driver => driver.truck.progress == 0)
      fullest = standing.max_by(driver => driver.truck.riders.size) else return []
      [:market(fullest.truck.corner)]
    }
    :hail(id) => {
      route = town.drivers[id].truck.route
      if route.is_empty() { [] } else { [:wave(route[0], route[route.size - 1])] }
    }
  }
}

fn barriers(streets: [StreetId], town: Town) -> List<Meddling> {
  streets.filter(street => not town.closed.has(street)).map(street => Meddling.street(street))
}

// Each piece of mischief is followed by a wait of up to three seconds, or by none, as when the town
// is paused.
type Wait = Int where 0 <= it <= 3 * ticks_per_second

test "the rules hold whatever the viewer does" (seed: u8, doings: List<(Mischief, Wait)>) {
  set_time_limit(2m)
  var inspector = Inspector.new(seed)
  inspector.watch(15 * ticks_per_second)
  for (mischief, wait) in doings {
    make(edit inspector, mischief)
    inspector.watch(wait)
  }

  // The last barriers have yet to be met.
  inspector.watch(10 * ticks_per_second)
}

fn any_corner(edit rng: Rng) -> CornerId { rng.below(city.corner_count) }

fn with_markets_and_waves(edit rng: Rng) -> Mischief {
  match rng.below(9) {
    0 => :once(:market(any_corner(edit rng)))
    1 => :market_on_round(rng.below(driver_count), u8(rng.below(3)))
    2 => :market_under_truck
    3 | 4 => :close_market(u8(rng.below(256)))
    5 => :once(:wave(any_corner(edit rng), any_corner(edit rng)))
    else => :hail(rng.below(driver_count))
  }
}

fn with_barriers(edit rng: Rng) -> Mischief {
  match rng.below(7) {
    0 => :once(:street(rng.below(city.street_count)))
    1 => :shut_in(any_corner(edit rng))
    2 => :cut_off_stop(rng.below(driver_count))
    3 => :clear_barriers
    else => :bar_round(rng.below(driver_count), u8(rng.below(256)))
  }
}

test "the rules hold through two days of barriers, markets and waves" {
  set_time_limit(2m)
  seed = each(1..=4)
  var inspector = Inspector.new(seed), rng = random.new(seed)
  while inspector.town.tick < 2 * ticks_per_day {
    mischief = if rng.below(3) == 0 {
      with_markets_and_waves(edit rng)
    } else {
      with_barriers(edit rng)
    }

    make(edit inspector, mischief)
    inspector.watch(rng.below(3 * ticks_per_second))
  }

  tally = inspector.tally
  expect tally.detours > 100 and tally.put_off > 200 and tally.second_rides > 200
  expect tally.changes_in_one_tick > 3 and tally.viewer_rides > 3
  expect tally.arrived_before_stop > 10 and tally.arrived_while_standing > 2
}

// With no barriers, there's never an excuse for boarding twice at a corner.
test "nobody doubles back or boards twice at a corner, as markets move and the viewer waves" {
  set_time_limit(2m)
  seed = each(1..=4)
  var inspector = Inspector.new(seed), rng = random.new(seed)
  while inspector.town.tick < 2 * ticks_per_day {
    make(edit inspector, with_markets_and_waves(edit rng))
    inspector.watch(rng.below(10 * ticks_per_second))
  }

  tally = inspector.tally
  expect tally.put_off == 0 and tally.detours == 0
  expect tally.second_rides > 100 and tally.markets_moved_while_aboard > 100
  expect tally.viewer_rides > 3
}

// The viewer mostly sees a trip through, and takes advice at any point in it.
test "the rules hold through two days in which the viewer takes advice" {
  set_time_limit(2m)
  seed = each(1..=4)
  var inspector = Inspector.new(seed), rng = random.new(seed)
  while inspector.town.tick < 2 * ticks_per_day {
    if inspector.town.people[viewer].doing == :arrived or rng.below(100) == 0 {
      inspector.meddle(:wave(any_corner(edit rng), any_corner(edit rng)))
    }

    mischief: Mischief = match rng.below(12) {
      0 => :once(:market(any_corner(edit rng)))
      1 => :close_market(u8(rng.below(256)))
      2 => :cut_off_stop(inspector.town.driver_of(viewer) else rng.below(driver_count))
      3 | 4 => with_barriers(edit rng)
      5 | 6 => :clear_barriers
      else => :once(:take_advice)
    }

    make(edit inspector, mischief)
    inspector.watch(rng.below(3 * ticks_per_second))
  }

  tally = inspector.tally
  expect tally.advised_rides > 3 and tally.advised_waits_in_vain > 0
  expect tally.ticks_with_onward_advice > 0 and tally.put_off > 50
}

// The viewer hails a truck, so as to be aboard for much of the time, and calls off at any point.
test "the rules hold through two days in which the viewer calls off trips" {
  set_time_limit(2m)
  seed = each(1..=4)
  var inspector = Inspector.new(seed), rng = random.new(seed)
  while inspector.town.tick < 2 * ticks_per_day {
    if inspector.town.people[viewer].doing == :away and rng.below(3) == 0 {
      make(edit inspector, :hail(rng.below(driver_count)))
    }

    aboard = inspector.town.driver_of(viewer)
    mischief: Mischief = match rng.below(12) {
      0 => :once(:call_off)
      1 => :once(:take_advice)
      2 | 3 => :once(:market(inspector.town.people[viewer].corner))
      4 => :close_market(u8(rng.below(256)))
      _ if aboard is some(id) => if rng.below(2) == 0 {
        :once(:call_off)
      } else {
        :cut_off_stop(id)
      }
      else => :clear_barriers
    }

    make(edit inspector, mischief)
    inspector.watch(rng.below(2 * ticks_per_second))
  }

  tally = inspector.tally
  expect tally.called_off_on_foot > 10 and tally.called_off_aboard > 3
  expect tally.refunds_after_calling_off > 0
}
