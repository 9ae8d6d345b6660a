// Where the trucks are in the picture. The town moves them in jumps, a tick at a time, and each
// picture follows its truck smoothly, so that it seems to pull away, brake and turn round.
import shading { Vec2, exp, mix }
import ../city { StreetId }
import ../driver { Driver }
import ../ways
import ./berths { Berth, pose_along }
import ./passage { Passage }

// `at` is where the wheels meet the road, and `slope` is how steeply it falls to the right.
// `facing` goes from 1 to -1 as the truck turns from right to left. `rolled` is in paces.
pub data Pose { at: Vec2, slope: F32 = 0, facing: F32 = 1, speed: F32 = 0, rolled: F32 = 0 }

// `berth` is where the truck pulled in at its last corner, to be clear of others.
pub type Vehicle {
  pub readonly pose: Pose,
  pub readonly berth: Berth,
  pub readonly passage: Passage = Passage.new(),
}

// The trucks take their places in turn.
pub fn park(drivers: [Driver], closed: Set<StreetId>) -> List<Vehicle> {
  var vehicles = List<Vehicle>()
  for id, driver in drivers {
    berth = berth_for(id, vehicles, drivers, closed)
    vehicles.push(Vehicle { pose: true_pose(driver, berth, 0), berth })
  }

  vehicles
}

// `lead` is how far the picture is into the town's next tick.
pub fn follow(
  edit vehicles: List<Vehicle>,
  drivers: [Driver],
  closed: Set<StreetId>,
  lead: F32,
  seconds: F32,
) {
  for id, driver in drivers {
    vehicles[id].berth = berth_for(id, vehicles, drivers, closed)
    edit vehicle = vehicles[id]
    goal = true_pose(driver, vehicle.berth, lead)
    vehicle.pose.approach(goal, seconds)
    vehicle.passage.follow(driver, vehicle.berth, lead, vehicle.pose, goal.at)
  }
}

// A standing truck moves up whenever there's room, but one that has pulled in ahead never backs up.
fn berth_for(id: Int, vehicles: [Vehicle], drivers: [Driver], closed: Set<StreetId>) -> Berth {
  truck = drivers[id].truck
  held = held_berth(id, vehicles, drivers)
  if truck.progress > 0 { return held else Berth { corner: truck.corner } }

  var others = List<Pose>()
  for other, driver in drivers {
    if other == id or driver.truck.progress > 0 { continue }
    berth = held_berth(other, vehicles, drivers) else continue
    others.push(berth.pose(driver.truck.route.first()))
  }

  next = truck.route.first()
  if held is some(berth) and berth.is_ahead(next) and berths.is_clear(berth.pose(next), others) {
    return berth
  }

  berths.find(truck.corner, next, others, closed)
}

// It's none until a truck has been given a berth at the corner that it has come to.
fn held_berth(id: Int, vehicles: [Vehicle], drivers: [Driver]) -> Berth? {
  vehicle = try vehicles.get(id)
  if vehicle.berth.corner == drivers[id].truck.corner { vehicle.berth } else { none }
}

fn true_pose(driver: Driver, berth: Berth, lead: F32) -> Pose {
  truck = driver.truck
  if truck.route.is_empty() { return berth.pose(none) }
  shown = paces_out(driver, berth, lead)
  if shown < 0 { return pose_along(truck.corner, berth.lane, -shown, false) }
  pose_along(truck.corner, truck.route[..1], shown, true)
}

// How far along its street a truck is shown, which is below 0 while it's behind the corner. It sets
// off from its berth, and has drawn level with the town's by the end of the street.
pub fn paces_out(driver: Driver, berth: Berth, lead: F32) -> F32 {
  truck = driver.truck
  length = F32(ways.length_of(truck.corner, truck.route[..1]))
  progress = F32(truck.progress) + (if driver.is_moving() { F32(driver.pace()) * lead } else { 0 })
  mix(F32(berth.head_start(truck.route[0])), length, progress / length)
}

fn Pose.approach(edit self, goal: Pose, seconds: F32) {
  ease = 1 - exp(seconds * -6)
  moved = (goal.at - @at) * ease
  @at += moved
  @rolled = (@rolled + moved.length()) % 10_000
  @speed = mix(@speed, (goal.at - @at).length() * 6, ease)
  @slope = mix(@slope, goal.slope, ease)
  @facing = mix(@facing, goal.facing, 1 - exp(seconds * -9))
}
