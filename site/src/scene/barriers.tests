import random { Rng }
import ../driver { Driver }
import ../helpers { run_ticks, town_at_opening }
import ../purses { driver_count }
import ../town { Town }
import ../ways
import ./shapes { segment }
import ./taptaps { TapTap }

// Whether a truck's body is across the middle of a road. This goes by the drawing.
fn is_astride(truck: TapTap, road: Road) -> Bool {
  (back, front) =
    (truck.place(vec2(-truck.headlight().x, 0)), truck.place(vec2(truck.headlight().x, 0)))
  segment(road.point(0.5), back, front) < roads.half_width
}

// The streets to close in the way of a truck: the one that it's on, those that its queue is on, or
// all of those at the corner that it's coming to, so that it has to queue behind a barrier there.
fn streets_in_way(driver: Driver, vehicle: Vehicle, edit rng: Rng) -> List<StreetId> {
  match rng.below(3) {
    0 => ways.streets_along(driver.truck.corner, driver.truck.route[..1])
    1 => ways.streets_along(vehicle.berth.corner, vehicle.berth.lane)
    else => city.exits[driver.truck.route[0]].filter(id => roads.all[id].surface != :stairs)
  }
}

// Every few seconds, the barriers move to where one of the trucks that have set off will meet them.
// It's the farthest back in a queue, if there is one.
fn move_barriers(edit town: Town, vehicles: [Vehicle], edit rng: Rng) {
  for street in town.closed.keys() { _ = town.toggle_street(street) }
  var moving =
    List.filled_by(driver_count, id => id).filter(id => town.drivers[id].truck.progress > 0)
  rng.shuffle(edit moving)
  id = moving.max_by(one => vehicles[one].berth.paces) else return
  for street in streets_in_way(town.drivers[id], vehicles[id], edit rng) {
    _ = town.toggle_street(street)
  }
}

// Whether a truck has just left a barrier, or has been given another berth than the one beyond it.
fn is_done_with(barrier: Barrier, was: Vehicle, now: Vehicle) -> Bool {
  queue = ways.streets_along(was.berth.corner, was.berth.lane)
  segment(barrier.road.point(0.5), was.pose.at, now.pose.at) < 100
    or (queue.has(barrier.street) and now.berth != was.berth)
}

// A truck's trip lasts from when it sets off until its picture has stopped at the next corner.
test "no truck drives through shut planks on its trip, and they shut as the last one leaves them" {
  set_time_limit(5m)
  (frames, ticks) = each((6, 1), (1, 1), (1, 10))

  // The later towns have trucks that cut across a street, or turn off beside one.
  seed = each(1, 2, 3, 28, 62, 115, 136)
  seconds = F32(ticks) / F32(10 * frames)
  var town = town_at_opening(seed: seed), rng = random.new(seed)
  var vehicles = traffic.park(town.drivers, town.closed)
  var is_on_trip = [false; driver_count], passes = 0, shuttings = 0
  var were_open = List<StreetId>()

  for _ in 0..60 {
    for step in 0..50 / ticks {
      run_ticks(edit town, ticks)
      for frame in 0..frames {
        if (step, frame) == (0, 0) {
          expect were_open.is_empty()
          move_barriers(edit town, vehicles, edit rng)
        }

        before = copy vehicles
        traffic.follow(edit vehicles, town.drivers, town.closed, F32(frame) / F32(frames), seconds)
        shown = all(town.closed, vehicles)
        for id, driver in town.drivers {
          truck = TapTap.new(driver, vehicles[id].pose)
          is_rolling = (truck.pose.at - before[id].pose.at).length() > 20 * seconds
          is_on_trip[id] =
            driver.truck.progress > 0 or (is_on_trip[id] and is_rolling and truck.pose.speed > 20)
          for barrier in shown {
            if not (is_on_trip[id] and is_astride(truck, barrier.road)) { continue }
            expect barrier.is_open
            passes += 1
          }
        }

        for barrier in shown {
          if barrier.is_open or not were_open.has(barrier.street) { continue }
          expect any id in 0..driver_count { is_done_with(barrier, before[id], vehicles[id]) }

          shuttings += 1
        }

        were_open = shown.filter(barrier => barrier.is_open).map(barrier => barrier.street)
      }
    }
  }

  expect passes > 5 and shuttings > 20
}
