// Where the trucks are in the picture. The town moves them in jumps, a tick at a time, and each
// picture follows its truck smoothly, so that it seems to pull away, brake and turn round.
import shading { Vec2, exp, mix, vec2 }
import ../city { StreetId }
import ../driver { Driver }
import ../ways
import ./berths { Berth, pose_along }
import ./roads
import ./shapes { segment }
import ./taptaps { longest_reach }

const middles: List<Vec2> = roads.all.map(road => road.point(0.5))

// From the middle of a truck to the middle of planks that it's just clear of.
const plank_clearance = longest_reach + 26

// A picture that's this near to its berth has pulled in.
const pulled_in: F32 = 1

// `at` is where the wheels meet the road, and `slope` is how steeply it falls to the right.
// `facing` goes from 1 to -1 as the truck turns from right to left. `rolled` is in paces.
pub data Pose { at: Vec2, slope: F32 = 0, facing: F32 = 1, speed: F32 = 0, rolled: F32 = 0 }

// `berth` is where the truck pulled in at its last corner, to be clear of others. It `is_under_way`
// from when it sets off until its picture has pulled in again, and `to_pass` has the streets whose
// middles it has yet to get clear of.
pub type Vehicle {
  pub readonly pose: Pose,
  pub readonly berth: Berth,
  pub readonly to_pass: Set<StreetId> = Set(),
  is_under_way: Bool = false,
}

// The trucks take their places in turn.
pub fn park(drivers: [Driver], closed: Set<StreetId>) -> List<Vehicle> {
  var vehicles = List<Vehicle>()
  for id, driver in drivers {
    berth = berth_for(id, vehicles, drivers, closed)
    vehicles.push(Vehicle { pose: true_pose(driver, berth, 0), berth })
  }

  vehicles
}

// `lead` is how far the picture is into the town's next tick.
pub fn follow(
  edit vehicles: List<Vehicle>,
  drivers: [Driver],
  closed: Set<StreetId>,
  lead: F32,
  seconds: F32,
) {
  for id, driver in drivers {
    vehicles[id].berth = berth_for(id, vehicles, drivers, closed)
    vehicles[id].drive(driver, lead, seconds)
  }
}

fn Vehicle.drive(edit self, driver: Driver, lead: F32, seconds: F32) {
  goal = true_pose(driver, @berth, lead)
  @pose.approach(goal, seconds)
  is_driving = driver.truck.progress > 0
  @is_under_way = is_driving or (@is_under_way and (goal.at - @pose.at).length() > pulled_in)

  if not @is_under_way { return @to_pass.clear() }

  // The picture lags behind its goal, and makes straight for it. So it may still be on a street
  // that its goal has left, go back along one to its berth, or cut across one.
  queue = if is_driving { [] } else { ways.streets_along(@berth.corner, @berth.lane) }
  var to_pass = Set.of(streets_ahead(driver, @berth, lead))
  for street, middle in middles {
    if segment(middle, @pose.at, goal.at) >= plank_clearance { continue }
    is_still_on =
      @to_pass.has(street) and roads.all[street].distance(@pose.at) < 2 * roads.half_width
    if is_still_on or queue.has(street) or @pose.is_over(middle) { to_pass.add(street) }
  }

  @to_pass = to_pass
}

fn Pose.is_over(self, place: Vec2) -> Bool {
  to_bumper = vec2(1, @slope).normalize_or_zero() * longest_reach
  segment(place, @at - to_bumper, @at + to_bumper) < roads.half_width
}

// The streets whose middles lie ahead of a truck that has set off, on the way from its berth to the
// next corner. That's the way by its queue, if it was behind.
fn streets_ahead(driver: Driver, berth: Berth, lead: F32) -> List<StreetId> {
  truck = driver.truck
  if truck.progress == 0 { return [] }
  lane = if berth.is_ahead(truck.route[0]) { List<city.CornerId>() } else { berth.lane }
  way = ways.streets_along(truck.corner, lane).reversed()
    + ways.streets_along(truck.corner, truck.route[..1])

  var ahead = List<StreetId>(), start = F32(-ways.length_of(truck.corner, lane))
  for street in way {
    length = F32(city.streets[street].length)
    if paces_out(driver, berth, lead) < start + length / 2 + plank_clearance { ahead.push(street) }
    start += length
  }

  ahead
}

// A standing truck moves up whenever there's room, but one that has pulled in ahead never backs up.
fn berth_for(id: Int, vehicles: [Vehicle], drivers: [Driver], closed: Set<StreetId>) -> Berth {
  truck = drivers[id].truck
  held = held_berth(id, vehicles, drivers)
  if truck.progress > 0 { return held else Berth { corner: truck.corner } }

  var others = List<Pose>()
  for other, driver in drivers {
    if other == id or driver.truck.progress > 0 { continue }
    berth = held_berth(other, vehicles, drivers) else continue
    others.push(berth.pose(driver.truck.route.first()))
  }

  next = truck.route.first()
  if held is some(berth) and berth.is_ahead(next) and berths.is_clear(berth.pose(next), others) {
    return berth
  }

  berths.find(truck.corner, next, others, closed)
}

// It's none until a truck has been given a berth at the corner that it has come to.
fn held_berth(id: Int, vehicles: [Vehicle], drivers: [Driver]) -> Berth? {
  vehicle = try vehicles.get(id)
  if vehicle.berth.corner == drivers[id].truck.corner { vehicle.berth } else { none }
}

fn true_pose(driver: Driver, berth: Berth, lead: F32) -> Pose {
  truck = driver.truck
  if truck.route.is_empty() { return berth.pose(none) }
  shown = paces_out(driver, berth, lead)
  if shown < 0 { return pose_along(truck.corner, berth.lane, -shown, false) }
  pose_along(truck.corner, truck.route[..1], shown, true)
}

// How far along its street a truck is shown, which is below 0 while it's behind the corner. It sets
// off from its berth, and has drawn level with the town's by the end of the street.
fn paces_out(driver: Driver, berth: Berth, lead: F32) -> F32 {
  truck = driver.truck
  length = F32(ways.length_of(truck.corner, truck.route[..1]))
  progress = F32(truck.progress) + (if driver.is_moving() { F32(driver.pace()) * lead } else { 0 })
  mix(F32(berth.head_start(truck.route[0])), length, progress / length)
}

fn Pose.approach(edit self, goal: Pose, seconds: F32) {
  ease = 1 - exp(seconds * -6)
  moved = (goal.at - @at) * ease
  @at += moved
  @rolled = (@rolled + moved.length()) % 10_000
  @speed = mix(@speed, (goal.at - @at).length() * 6, ease)
  @slope = mix(@slope, goal.slope, ease)
  @facing = mix(@facing, goal.facing, 1 - exp(seconds * -9))
}
