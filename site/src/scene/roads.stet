// The streets: where each one runs, and how roads, bridges and stairs are painted.
import graphics { Fragment }
import shading { Quad, Rgba, Vec2, fract, floor, mix, noise, saturate, smoothstep, srgb, vec2 }
import ../city { CornerId, StreetId, Surface }
import ./daylight { Daylight }
import ./land { river_x }
import ./shapes { Sketch, box, ellipse, tile }

pub const half_width: F32 = 12

const dust = srgb(0xe6d3ab)
const curb = srgb(0xfff6e0)
const stone = srgb(0x9a8268)
const brick = srgb(0xc9835a)

// A road is a curve that meets each of its corners at the slope of the ground there, so that all of
// the roads at a corner flow into each other.
pub data Road { from: Vec2, to: Vec2, from_slope: F32, to_slope: F32, surface: Surface }

pub const all: List<Road> = city.streets.map(street => {
  (from, to) = (place_of(street.from), place_of(street.to))
  Road { from, to, from_slope: slope_of(from), to_slope: slope_of(to), surface: street.surface }
})

pub fn place_of(corner: CornerId) -> Vec2 {
  vec2(F32(city.corners[corner].x), F32(city.corners[corner].y))
}

const paved_exits: List<List<StreetId>> =
  city.exits.map(exits => exits.filter(street => city.streets[street].surface != :stairs))

// One of the roads from a corner, which is picked by a number from 0 to 1.
pub fn paved_exit(corner: CornerId, choice: F32) -> StreetId {
  count = paved_exits[corner].size
  paved_exits[corner][(choice * F32(count)).to_int_clamped(0, count - 1)]
}

fn slope_of(at: Vec2) -> F32 {
  (city.rise(at.x - 20, at.y) - city.rise(at.x + 20, at.y)) / 40
}

// The point that's a share of the way along the street.
pub fn Road.point(self, share: F32) -> Vec2 {
  if @surface == :stairs { return @from.mix(@to, share) }
  bend = share * (1 - share) * mix(@from_slope, -@to_slope, share) * (@to.x - @from.x)
  vec2(mix(@from.x, @to.x, share), mix(@from.y, @to.y, smoothstep(0, 1, share)) + bend)
}

// The way that the street runs there, as a unit vector.
pub fn Road.direction(self, share: F32) -> Vec2 {
  middle = shading.clamp(share, 0.01, 0.99)
  (@point(middle + 0.01) - @point(middle - 0.01)).normalize_or_zero()
}

// How far along the street a place is, from 0 to 1.
pub fn Road.share_at(self, at: Vec2) -> F32 {
  offset = at - @from
  saturate(
    if @surface == :stairs { offset.y / (@to.y - @from.y) } else { offset.x / (@to.x - @from.x) }
  )
}

// How far a place is below the middle of a road, measured square to it.
pub fn Road.offset(self, at: Vec2) -> F32 {
  share = @share_at(at)
  @direction(share).cross(at - @point(share))
}

pub fn Road.distance(self, at: Vec2) -> F32 {
  from_middle = at - @point(@share_at(at))
  beyond_end = if @surface == :stairs { from_middle.y } else { from_middle.x }
  vec2(beyond_end, @offset(at)).length()
}

// How far along a street someone is, who has come `progress` paces from the corner `start`.
pub fn share_of(street: StreetId, start: CornerId, progress: F32) -> F32 {
  share = saturate(progress / F32(city.streets[street].length))
  if city.streets[street].from == start { share } else { 1 - share }
}

// ## Painting

pub fn Road.quad(self) -> Quad {
  below: F32 = if @surface == :bridge { 62 } else { 34 }
  size = (@to - @from).abs() + vec2(2 * half_width + 8, 24 + below)
  Quad.rectangle(@from.mix(@to, 0.5) + vec2(0, (below - 24) / 2), size, 0)
}

// Stairs, and whatever holds a road up. These all go under every road's surface.
pub fn Road.paint_footing(self, pixel: Fragment, light: Daylight) -> Rgba? {
  var sketch = light.sketch(pixel, Vec2.zero())
  match @surface {
    :stairs => @paint_stairs(edit sketch)
    :bridge => @paint_arches(edit sketch)
    :road => @paint_wall(edit sketch)
  }

  sketch.finish()
}

fn Road.paint_stairs(self, edit sketch: Sketch) {
  edge = @distance(sketch.at)
  sketch.fill(edge - 8.5, stone)
  sketch.fill(edge - 6.5, curb.mix(stone, 0.15 + 0.6 * smoothstep(0.3, 1, fract(sketch.at.y / 6))))
}

fn Road.paint_wall(self, edit sketch: Sketch) {
  course = (sketch.at.y - @point(@share_at(sketch.at)).y) / 4
  block = vec2(floor(sketch.at.x / 9 + floor(course) * 0.5), floor(course))
  sketch.fill(
    @distance(sketch.at - vec2(0, 8)) - half_width,
    stone * (0.7 + noise(block * 3.7) * 0.6),
  )
}

fn Road.paint_arches(self, edit sketch: Sketch) {
  span = @to.x - @from.x
  at = sketch.at - vec2(mix(@from.x, @to.x, 0.5), @point(@share_at(sketch.at)).y)
  arch = ellipse(vec2(tile(sketch.at.x - river_x(@from.y + 45), 58), at.y - 50), vec2(22, 29))
  pier = max(box(at - vec2(0, 24), vec2(span / 2 - max(at.y - 16, 0) * 1.2, 26)), -arch)
  sketch.fill(pier, brick * (0.85 + noise((at / vec2(7, 3.5)).map(floor) * 3.7) * 0.3))
  sketch.fill(max(pier, arch - 3), curb)
}

pub fn Road.paint_curb(self, pixel: Fragment, light: Daylight) -> Rgba? {
  var sketch = light.sketch(pixel, Vec2.zero())
  sketch.fill(@distance(sketch.at) - half_width - 1.5, curb)
  sketch.finish()
}

pub fn Road.paint_surface(self, pixel: Fragment, light: Daylight) -> Rgba? {
  var sketch = light.sketch(pixel, Vec2.zero())
  edge = @distance(sketch.at) - half_width + 0.5
  if edge > light.grain { return none }
  sketch.fill(edge, dust * (0.9 + noise(sketch.at / vec2(14, 5)) * 0.14))
  sketch.finish()
}
