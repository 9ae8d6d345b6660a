// Which planks have to stand open for one truck. The town lets a truck finish a street that closes
// after it has set off, and its picture mustn't be seen to drive through a shut barrier.
import shading { Vec2, vec2 }
import ../city { CornerId, StreetId }
import ../driver { Driver }
import ../ways
import ./berths { Berth }
import ./roads
import ./shapes { segment }
import ./taptaps { longest_reach }
import ./traffic { Pose, paces_out }

// Each street's planks stand at its middle.
const middles: List<Vec2> = roads.all.map(road => road.point(0.5))

// From the middle of a truck to the middle of planks that it's just clear of.
const plank_clearance = longest_reach + 26

// A picture that's this near to its berth has pulled in.
const pulled_in: F32 = 1

// A truck `is_under_way` from when it sets off until its picture has pulled in again. `to_pass` has
// the streets whose middles it has yet to get clear of, whether or not they're closed.
pub type Passage { pub readonly to_pass: Set<StreetId> = Set(), is_under_way: Bool = false }

pub fn Passage.new() -> Passage { Passage {} }

// Call this at each frame, once the truck's picture has moved to `pose` on its way to `goal`.
pub fn Passage.follow(edit self, driver: Driver, berth: Berth, lead: F32, pose: Pose, goal: Vec2) {
  is_driving = driver.truck.progress > 0
  @is_under_way = is_driving or (@is_under_way and (goal - pose.at).length() > pulled_in)

  // A truck that's only standing, or moving up in its queue, holds no planks open.
  if not @is_under_way { return @to_pass.clear() }

  // One that's driving has the rest of its way to go. One that has come to a corner may have to
  // pull in along any street of its queue, even a closed one if it's shut in.
  var to_pass = Set.of(if is_driving { streets_ahead(driver, berth, lead) } else { [] })
  queue = if is_driving { [] } else { ways.streets_along(berth.corner, berth.lane) }

  // The picture lags behind its goal, and makes straight for it, so it can meet other planks too.
  for street, middle in middles {
    is_in_the_way = segment(middle, pose.at, goal) < plank_clearance
    if is_in_the_way
        and (queue.has(street) or @lags_on(street, pose) or cuts_across(street, pose)) {
      to_pass.add(street)
    }
  }

  @to_pass = to_pass
}

// The streets whose middles lie ahead of a truck that has set off, on the way from its berth to the
// next corner. That's the way by its queue, if it was behind.
fn streets_ahead(driver: Driver, berth: Berth, lead: F32) -> List<StreetId> {
  truck = driver.truck
  lane = if berth.is_ahead(truck.route[0]) { List<CornerId>() } else { berth.lane }
  way = ways.streets_along(truck.corner, lane).reversed()
    + ways.streets_along(truck.corner, truck.route[..1])

  var ahead = List<StreetId>(), start = F32(-ways.length_of(truck.corner, lane))
  for street in way {
    length = F32(city.streets[street].length)
    if paces_out(driver, berth, lead) < start + length / 2 + plank_clearance { ahead.push(street) }
    start += length
  }

  ahead
}

// Whether the picture is still on a street that it had to pass, though its goal may have left it.
fn Passage.lags_on(self, street: StreetId, pose: Pose) -> Bool {
  @to_pass.has(street) and roads.all[street].distance(pose.at) < 2 * roads.half_width
}

// Whether the truck's body is over the middle of a street, as when it cuts a corner. That street
// needn't be on its way at all.
fn cuts_across(street: StreetId, pose: Pose) -> Bool {
  to_bumper = vec2(1, pose.slope).normalize_or_zero() * longest_reach
  segment(middles[street], pose.at - to_bumper, pose.at + to_bumper) < roads.half_width
}
