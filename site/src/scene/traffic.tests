import shading { vec2 }
import ../driver { driver_on_round }
import ../helpers { street_from }
import ../purses { driver_count }
import ../town { Town }
import ./roads
import ./shapes { box }
import ./taptaps { TapTap }

// Whether any part of one truck's body is over another's. This goes by the drawing, whose body runs
// from bumper to bumper, and from the wheels to the roof.
fn hides(one: TapTap, other: TapTap) -> Bool {
  (back, front) =
    (other.place(vec2(-other.headlight().x, -18)), other.place(vec2(other.headlight().x, -18)))
  half_size = vec2((front - back).length() / 2, 20)
  for along in -8..=8 {
    for height in [0, -18, -36] {
      spot = one.place(vec2(one.headlight().x * F32(along) / 8, F32(height))) - back.mix(front, 0.5)
      forward = (front - back).normalize_or_zero()
      if box(vec2(spot.dot(forward), spot.cross(forward)), half_size) < 0 { return true }
    }
  }

  false
}

// No standing truck hides another, and each is on a road. Returns how far the farthest is from its
// corner.
fn check_queues(vehicles: [Vehicle], drivers: [Driver]) -> F32 {
  var standing = List<TapTap>(), farthest: F32 = 0
  for id, driver in drivers {
    if driver.truck.progress > 0 { continue }

    // It's taken to be as long as the longest.
    painted = TapTap { ..TapTap.new(driver, vehicles[id].pose), seats: 10 }
    at = painted.pose.at
    expect roads.all.any(road => road.surface != :stairs and road.distance(at) < roads.half_width)
    expect standing.all(other => not hides(painted, other) and not hides(other, painted))
    standing.push(painted)
    farthest = max(farthest, (at - roads.place_of(driver.truck.corner)).length())
  }

  farthest
}

test "at any corner, even all twelve trucks stand clear of each other, and three stand close by" {
  set_time_limit(2m)
  corner = each(0..city.corner_count)
  exits = city.exits[corner].map(id => city.streets[id]).filter(exit => exit.surface != :stairs)

  // They're leaving by each road in turn, and one in every so many is shut in.
  drivers = List.filled_by(driver_count, id => {
    onward = exits.get(id % (exits.size + 1))
    route = if onward is some(exit) { [city.name_of(exit.other_end(corner))] } else { List<Str>() }
    driver_on_round(id, city.name_of(corner), route)
  })

  expect check_queues(park(drivers, Set()), drivers) < 1250
  expect check_queues(park(drivers[..3], Set()), drivers[..3]) < 250
  expect check_queues(park(drivers[..1], Set()), drivers[..1]) < 10
}

test "a queue moves up when the trucks in front have gone" {
  var drivers = List.filled_by(4, id => driver_on_round(id, "Waf", ["Anbouchi"]))
  var vehicles = park(drivers, Set())
  waf = roads.place_of(city.corner_named("Waf")).x
  expect vehicles.map(vehicle => (vehicle.pose.at.x - waf).round()) == [0, 108, -108, -217]
  expect vehicles.all(vehicle => vehicle.pose.facing == 1)
  drivers[0] = driver_on_round(0, "Tèt Mòn", [])
  follow(edit vehicles, drivers, Set(), 0, 10)
  expect vehicles[1..].map(vehicle => (vehicle.pose.at.x - waf).round()) == [108, 0, -108]
}

test "a queue keeps off a closed street, if there's any other way" {
  drivers = List.filled_by(4, id => driver_on_round(id, "Waf", ["Anbouchi"]))
  waf = city.corner_named("Waf")
  vehicles = park(drivers, Set.of([street_from("Kannòt", "Waf")]))
  expect vehicles.all(vehicle => vehicle.pose.at.x >= roads.place_of(waf).x)
  expect check_queues(vehicles, drivers) < 330
}

test "through a day in town, standing trucks keep clear of each other, and stay where they are" {
  set_time_limit(2m)
  var town = Town.new(1), longest_queue = 0
  var vehicles = park(town.drivers, town.closed)
  for _ in 0..3000 {
    town.step()

    // With this long a frame, each picture catches up with its truck.
    follow(edit vehicles, town.drivers, town.closed, 0, 10)
    expect check_queues(vehicles, town.drivers) < 330

    // Those behind may take a frame or two to close up.
    for _ in 0..2 { follow(edit vehicles, town.drivers, town.closed, 0, 10) }
    settled = vehicles.map(vehicle => vehicle.berth)
    follow(edit vehicles, town.drivers, town.closed, 0, 10)
    expect vehicles.map(vehicle => vehicle.berth) == settled

    corners = town.drivers.filter(one => one.truck.progress == 0).map(one => one.truck.corner)
    for corner in corners {
      longest_queue = max(longest_queue, corners.count(at => at == corner))
    }
  }

  expect longest_queue >= 5
}
