// Where the trucks are in the picture. The town moves them in jumps, a tick at a time, and each
// picture follows its truck smoothly, so that it seems to pull away, brake and turn round.
import shading { Vec2, exp, mix, sign, vec2 }
import ../city
import ../driver { Driver }
import ./roads

// Trucks that stop at one corner pull up this many paces apart.
const berth_length: F32 = 64
const berth_count = 3

// `at` is where the wheels meet the road, and `slope` is how steeply it falls to the right.
// `facing` goes from 1 to -1 as the truck turns from right to left. `rolled` is in paces.
pub data Pose { at: Vec2, slope: F32 = 0, facing: F32 = 1, speed: F32 = 0, rolled: F32 = 0 }

// `berth` is how many places up the street the truck has pulled in, to be clear of others.
pub type Vehicle { pub readonly pose: Pose, berth: Int = 0, corner: city.CornerId }

pub fn Vehicle.new(driver: Driver) -> Vehicle {
  Vehicle { pose: true_pose(driver, 0, 0), corner: driver.truck.corner }
}

// `lead` is how far the picture is into the town's next tick.
pub fn follow(edit vehicles: List<Vehicle>, drivers: [Driver], lead: F32, seconds: F32) {
  for id, driver in drivers {
    if vehicles[id].corner != driver.truck.corner {
      vehicles[id].berth = free_berth(vehicles, drivers, id)
      vehicles[id].corner = driver.truck.corner
    }

    vehicles[id].pose.approach(true_pose(driver, vehicles[id].berth, lead), seconds)
  }
}

fn free_berth(vehicles: [Vehicle], drivers: [Driver], id: Int) -> Int {
  var taken = List<Int>()
  for other, vehicle in vehicles {
    if vehicle.corner == drivers[id].truck.corner and not drivers[other].is_moving() {
      taken.push(vehicle.berth)
    }
  }

  for berth in 0..berth_count {
    if not taken.has(berth) { return berth }
  }

  0
}

fn true_pose(driver: Driver, berth: Int, lead: F32) -> Pose {
  truck = driver.truck
  street = truck.next_street() else return Pose { at: roads.place_of(truck.corner) + vec2(0, 5) }
  length = F32(city.streets[street].length)
  progress = F32(truck.progress) + (if driver.is_moving() { F32(driver.pace()) * lead } else { 0 })
  shown = mix(F32(berth) * berth_length, length, progress / length)
  share = roads.share_of(street, truck.corner, shown)
  (road, facing) =
    (roads.all[street], sign(F32(city.corners[truck.route[0]].x - city.corners[truck.corner].x)))
  direction = road.direction(share)

  // They drive on the right, which is the near side for a truck that's going right.
  Pose { at: road.point(share) + vec2(0, 5 + facing * 4), slope: direction.y / direction.x, facing }
}

fn Pose.approach(edit self, goal: Pose, seconds: F32) {
  ease = 1 - exp(seconds * -6)
  moved = (goal.at - @at) * ease
  @at += moved
  @rolled = (@rolled + moved.length()) % 10_000
  @speed = mix(@speed, (goal.at - @at).length() * 6, ease)
  @slope = mix(@slope, goal.slope, ease)
  @facing = mix(@facing, goal.facing, 1 - exp(seconds * -9))
}
