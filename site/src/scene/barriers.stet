// A closed street is hatched from end to end, and has a striped barrier across its middle.
import graphics { Fragment }
import shading { Quad, Rgba, Vec2, black, sin, srgb, vec2, white }
import ../city { StreetId }
import ./daylight { Daylight }
import ./palette { gold, ink }
import ./roads { Road }
import ./shapes { Sketch, box, mirrored, tile }
import ./traffic { Vehicle }

const warning = srgb(0xff5a14)

// From the middle of a plank to its corner.
const plank_size = vec2(25, 4.2)

// The street is closed even while the barrier `is_open`, which is only to let a truck through.
pub data Barrier { street: StreetId, road: Road, is_open: Bool }

pub fn all(closed: Set<StreetId>, vehicles: [Vehicle]) -> List<Barrier> {
  closed.keys().map(street => {
    is_open = vehicles.any(vehicle => vehicle.passage.to_pass.has(street))
    Barrier { street, road: roads.all[street], is_open }
  })
}

// How far a place is outside the part of a road that's hatched.
fn beyond_hatching(road: Road, at: Vec2) -> F32 {
  from_middle = (at.x - road.point(0.5).x).abs()
  max(road.distance(at) - roads.half_width, from_middle - (road.to.x - road.from.x) / 2 + 30)
}

// The road shows through its hatching, but this has the same outline and is solid.
pub fn paint_hatched_area(road: Road, pixel: Fragment, light: Daylight) -> Rgba? {
  var sketch = light.sketch(pixel, Vec2.zero())
  sketch.fill(beyond_hatching(road, sketch.at), ink)
  sketch.finish()
}

pub fn paint_hatching(road: Road, pixel: Fragment, light: Daylight) -> Rgba? {
  var sketch = light.sketch(pixel, Vec2.zero())
  edge = beyond_hatching(road, sketch.at)
  sketch.fill(edge, ink, 0.75)
  sketch.fill(max(edge + 1.5, tile(sketch.at.x + sketch.at.y * 0.3, 18).abs() - 3), gold, 0.8)
  sketch.finish()
}

pub fn Barrier.quad(self) -> Quad { Quad.square(@road.point(0.5) - vec2(0, 22), 40) }

// Whether a place is on the barrier, or in the gaps between its planks.
pub fn Barrier.covers(self, at: Vec2) -> Bool {
  from_ground = at - @ground()
  box(from_ground + vec2(0, 19), vec2(26, 19)) <= 0
    or (@is_open and box(@on_plank(from_ground, 0), plank_size) <= 2)
    or (@is_open and box(@on_plank(from_ground, 1), plank_size) <= 2)
}

fn Barrier.ground(self) -> Vec2 { @road.point(0.5) + vec2(0, 6) }

// A place in the drawing, measured from the middle of a plank, along it and across. Open planks
// stand one by each post, and lean outward.
fn Barrier.on_plank(self, at: Vec2, plank: Int) -> Vec2 {
  if not @is_open { return at + vec2(0, 11 + F32(plank) * 12) }
  from_middle = vec2(if plank == 0 { at.x } else { -at.x }, at.y) - vec2(27.5, -32)
  upward = vec2(0.2, -0.98)
  vec2(from_middle.dot(upward), from_middle.cross(upward))
}

pub fn Barrier.paint(self, pixel: Fragment, light: Daylight) -> Rgba? {
  var sketch = light.sketch(pixel, @ground())
  at = sketch.at
  sketch.at = mirrored(at)
  sketch.line(vec2(17, -28), vec2(17, 0), 2.6, ink)
  sketch.line(vec2(17, -28), vec2(17, 0), 1.4, white)
  slant = if @is_open { at.y - at.x.abs() } else { at.x + at.y }
  stripe = warning.mix(white, sketch.cover(tile(slant, 14).abs() - 3.5))
  for plank in 0..2 {
    board = box(@on_plank(at, plank), plank_size, 1)
    sketch.fill(board - 1.3, ink)
    sketch.fill(board, stripe.mix(light.shining(stripe), 0.6))
  }

  // The two lanterns on top blink in turn.
  blink = shading.smoothstep(-0.3, 0.3, sin(light.time * 4) * shading.sign(at.x))
  sketch.disc(vec2(17, -33), 4.4, ink)
  sketch.disc(vec2(17, -33), 3.2, (warning * 0.4).mix(light.shining(gold), blink))
  sketch.finish()
}
