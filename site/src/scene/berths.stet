// Where a truck pulls in at a corner, so that those that stand there form a queue along the road.
import shading { Vec2, sign, vec2 }
import ../city { CornerId, StreetId }
import ../ways
import ./roads
import ./shapes { segment }
import ./taptaps { longest_reach }
import ./traffic { Pose }

// Any truck is given the room of the longest, which is all that's within `margin` of its spine.
// That takes in its wheels and its roof, and `bumper_room` paces beyond each end.
const margin: F32 = 27
const bumper_room: F32 = 6
const spine_reach = longest_reach + bumper_room - margin

// Berths are this many paces apart, so a queue can close up tightly.
const spacing = 4

// A truck that pulls in ahead of the others stays this many paces short of the next corner.
const clearance = 50

// A place that's `paces` from `corner` along `lane`, which lists the corners that way.
pub data Berth { corner: CornerId, lane: List<CornerId> = [], paces: Int = 0 }

// Whether it's up the street that a truck will leave by.
pub fn Berth.is_ahead(self, next: CornerId?) -> Bool { @lane.size == 1 and @lane[0] == next }

// How far up that street it is, which is below 0 if it's behind the corner.
pub fn Berth.head_start(self, next: CornerId) -> Int {
  if @is_ahead(next) { @paces } else { -@paces }
}

// A truck that's ahead faces away from the corner, and any other faces toward it.
pub fn Berth.pose(self, next: CornerId?) -> Pose {
  if not @lane.is_empty() {
    return pose_along(@corner, @lane, F32(@paces), @is_ahead(next))
  }

  onward = next else return Pose { at: roads.place_of(@corner) + vec2(0, 5) }
  pose_along(@corner, [onward], 0, true)
}

pub fn pose_along(start: CornerId, lane: [CornerId], paces: F32, is_outbound: Bool) -> Pose {
  street = city.street_between(start, lane[0]) else panic("a lane has a gap")
  length = F32(city.streets[street].length)
  if paces > length and lane.size > 1 {
    return pose_along(lane[0], lane[1..], paces - length, is_outbound)
  }

  (road, share) = (roads.all[street], roads.share_of(street, start, paces))
  outward = sign(F32(city.corners[lane[0]].x - city.corners[start].x))
  (facing, direction) = (if is_outbound { outward } else { -outward }, road.direction(share))

  // They drive on the right, which is the near side for a truck that's going right.
  Pose { at: road.point(share) + vec2(0, 5 + facing * 4), slope: direction.y / direction.x, facing }
}

// The first berth that's clear of the trucks that are `standing`. That's the corner itself, or else
// up the street to `next`, or else as near as can be behind.
pub fn find(corner: CornerId, next: CornerId?, standing: [Pose], closed: Set<StreetId>) -> Berth {
  front = Berth { corner }
  if is_clear(front.pose(next), standing) { return front }
  if next is some(onward) {
    last = ways.length_of(corner, [onward]) - clearance
    if first_clear(corner, [onward], 0, last, next, standing) is some(berth) { return berth }
  }

  for lane in lanes_behind(corner, next, closed) {
    (first, last) = (ways.length_of(corner, lane[..lane.size - 1]), ways.length_of(corner, lane))
    if first_clear(corner, lane, first, last, next, standing) is some(berth) { return berth }
  }

  panic("the city has no room for a truck")
}

fn first_clear(
  corner: CornerId,
  lane: [CornerId],
  first: Int,
  last: Int,
  next: CornerId?,
  standing: [Pose],
) -> Berth? {
  var berth = Berth { corner, lane, paces: first }
  while berth.paces <= last {
    if is_clear(berth.pose(next), standing) { return berth }
    berth.paces += spacing
  }

  none
}

// The way by road to every other corner, from the nearest to the farthest. Those through a barrier
// come last, since they're only for trucks that are shut in.
fn lanes_behind(corner: CornerId, next: CornerId?, closed: Set<StreetId>) -> List<List<CornerId>> {
  found = ways.search(corner, id => {
    if city.streets[id].surface == :stairs { none } else { city.streets[id].length }
  })

  List
    .filled_by(city.corner_count, end => if end == next { [] } else { found.route_to(end) })
    .filter(lane => not lane.is_empty())
    .sorted_by(lane => {
      (
        ways.streets_along(corner, lane).any(street => closed.has(street)),
        ways.length_of(corner, lane),
      )
    })
}

pub fn is_clear(pose: Pose, standing: [Pose]) -> Bool {
  (back, front) = spine(pose)
  standing.all(other => {
    (tail, nose) = spine(other)
    gap = min(
      min(segment(back, tail, nose), segment(front, tail, nose)),
      min(segment(tail, back, front), segment(nose, back, front)),
    )

    gap >= 2 * margin
  })
}

// The ends of the line along the middle of a truck's body.
fn spine(pose: Pose) -> (Vec2, Vec2) {
  forward = vec2(1, pose.slope).normalize_or_zero()
  (
    pose.at + vec2(-spine_reach, -22).rotate(forward),
    pose.at + vec2(spine_reach, -22).rotate(forward),
  )
}
