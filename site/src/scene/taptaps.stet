// How a tap-tap is painted. It's drawn facing right, with its origin on the road under its middle.
import graphics { Fragment }
import shading { Quad, Rgb, Rgba, Vec2, black, direction, floor, sin, srgb, vec2, white }
import ../driver { Driver }
import ../liveries
import ../truck { most_seats }
import ./daylight { Daylight }
import ./looks
import ./palette { bright, cream, gold, ink, lamplight, wood }
import ./shapes { Sketch, box, ellipse, flower, tile }
import ./traffic { Pose }

// Trucks are drawn a little larger than life, so that they stand out from the houses.
const scale: F32 = 1.12

const seat_width: F32 = 5.4
const cab_length: F32 = 25
const glass = srgb(0xbfeaf5)

// From the middle of a truck to either bumper, in the drawing.
fn reach_with(seats: F32) -> F32 { (seats * seat_width + 6 + cab_length) / 2 }

// The same for the longest truck, in whole paces of the city. Queues and barriers both go by this.
pub const longest_reach: F32 = (reach_with(F32(most_seats)) * scale).ceil()

expect longest_reach == 48

// `sitters` has the luck of each rider, which decides their looks.
pub data TapTap {
  pose: Pose,
  body: Rgb,
  trim: Rgb,
  seats: F32,
  riders: F32,
  sitters: [F32; 10],
  ornaments: Int,
}

pub fn TapTap.new(driver: Driver, pose: Pose) -> TapTap {
  (truck, livery) = (driver.truck, liveries.of(driver.truck.driver))
  var sitters: [F32; 10] = [0; 10]
  for seat, rider in truck.riders { sitters[seat] = looks.luck_of(rider.id) }
  TapTap {
    pose,
    body: srgb(livery.body),
    trim: srgb(livery.trim),
    seats: F32(truck.seats),
    riders: F32(truck.riders.size),
    sitters,
    ornaments: driver.ornaments,
  }
}

fn TapTap.reach(self) -> F32 { reach_with(@seats) }

// Where the cabin ends and the cab begins.
fn TapTap.bulkhead(self) -> F32 { @reach() - cab_length }

// The back sinks under a load.
fn TapTap.sag(self, x: F32) -> F32 { (@reach() - x) * 0.025 * @riders / @seats }

// The place in the city of a point in the drawing.
pub fn TapTap.place(self, at: Vec2) -> Vec2 {
  forward = vec2(1, @pose.slope).normalize_or_zero()
  @pose.at + vec2(at.x * @pose.facing, at.y).rotate(forward) * scale
}

// The middle of a seat's window, counting from the front.
fn TapTap.window(self, seat: F32) -> Vec2 { vec2(@bulkhead() - 3 - (seat + 0.5) * seat_width, -26) }

// The place in the city where a seat's rider shows their face.
pub fn TapTap.face(self, seat: F32) -> Vec2 {
  window = @window(seat)
  @place(window + vec2(0, @sag(window.x) - 1.2))
}

pub fn TapTap.headlight(self) -> Vec2 { vec2(@reach() - 1.5, -15) }

pub fn TapTap.quad(self) -> Quad {
  center = @place(vec2(0, -24))
  Quad { center, across: @place(vec2(52, -24)) - center, down: @place(vec2(0, 6)) - center }
}

pub fn TapTap.paint(self, pixel: Fragment, light: Daylight) -> Rgba? {
  on_road = (pixel.uv - 0.5) * vec2(104, 60) - vec2(0, 24)
  var sketch = Sketch { at: on_road, grain: light.grain / scale }
  sketch.fill(ellipse(on_road, vec2(@reach() + 2, 3.5)), black, 0.35)

  // The body jolts on its springs, and the wheels stay on the road.
  jolt = sin(@pose.rolled * 0.2) * min(@pose.speed / 130, 0.9) + sin(light.time * 21) * 0.15
  sketch.at.y += jolt - @sag(on_road.x)
  @paint_roof_load(edit sketch, light)
  @paint_body(edit sketch, light)
  @paint_cabin(edit sketch, light)
  @paint_flank(edit sketch)
  sketch.at = on_road
  @paint_wheels(edit sketch)
  sketch.finish()
}

fn TapTap.paint_body(self, edit sketch: Sketch, light: Daylight) {
  (at, front, bulkhead) = (sketch.at, @reach(), @bulkhead())
  cabin = box(at - vec2((bulkhead - front) / 2, -20), vec2((bulkhead + front) / 2, 14), 2.5)
  windshield = (at.x - bulkhead - 17 - (at.y + 19) * 0.45) * 0.9
  cab = max(box(at - vec2(bulkhead + 7, -18), vec2(11, 12), 2.5), windshield)
  hood = box(at - vec2(front - 12, -12.5), vec2(12, 6.5), 3.5)
  roof = box(at - vec2((bulkhead - front) / 2 + 6, -34), vec2((bulkhead + front) / 2 + 8, 2.2), 2.2)
  shell = min(cabin, min(cab, hood))
  sketch.fill(min(shell, roof) - 3, cream)
  sketch.fill(min(shell, roof) - 1.3, ink)
  sketch.fill(shell, @body)
  sketch.fill(roof, @trim)

  pane = max(box(at - vec2(bulkhead + 10, -23.7), vec2(8, 4.2), 1), windshield + 2)
  sketch.fill(pane, glass)
  sketch.fill(max(pane, (at - vec2(bulkhead + 7, -23.5)).length() - 2.7), looks.skin(@seats / 7))
  sketch.fill(max(pane, box(at - vec2(bulkhead + 8, -26), vec2(3.6, 0.9), 0.9)), @body)
  sketch.box(vec2(front - 1, -7.5), vec2(3, 1.5), white * 0.8, 1.2)
  sketch.disc(@headlight(), 2.1, cream.mix(light.shining(lamplight * 2), light.night))
  sketch.box(vec2(1 - front, -11), vec2(1.2, 1.8), light.shining(srgb(0xff3020)), 0.6)
}

// There's a window for each seat, so the empty ones show how much room is left.
fn TapTap.paint_cabin(self, edit sketch: Sketch, light: Daylight) {
  seat = floor((@bulkhead() - 3 - sketch.at.x) / seat_width)
  if seat < 0 or seat >= @seats { return }
  at = sketch.at - @window(seat)
  opening = box(at, vec2(seat_width / 2 - 0.35, 5), 1.6)
  sketch.fill(opening, cream.mix(light.shining(lamplight * 0.8), light.night))
  if seat >= @riders { return }

  luck = @sitters[seat.to_int_clamped(0, 9)]
  sketch.fill(max(opening, ellipse(at - vec2(0, 4.6), vec2(3.1, 3.8))), looks.shirt(luck))
  sketch.fill((at + vec2(0, 1.2)).length() - 2.3, looks.skin(luck))
}

// Every truck has a stripe and a row of teeth. Flowers and beads have to be paid for.
fn TapTap.paint_flank(self, edit sketch: Sketch) {
  (at, bulkhead) = (sketch.at, @bulkhead())
  in_body = at.x.abs() - @reach() + 2.5
  in_cabin = max(in_body, at.x - bulkhead + 1)
  sketch.fill(max(in_cabin, (at.y + 19.3).abs() - 0.9), @trim)
  teeth = max((tile(at.x, 5).abs() * 1.3 - at.y - 10.5) * 0.6, at.y + 6.6)
  sketch.fill(max(in_body, teeth), @trim)
  sketch.fill(flower(at - vec2(bulkhead + 8, -14), 3.8, 5), cream)
  sketch.disc(vec2(bulkhead + 8, -14), 1.3, @trim)

  if @ornaments >= 1 {
    rosette = vec2(tile(at.x, 9), at.y + 14.6)
    sketch.fill(
      max(in_cabin, flower(rosette, 3.3, 6)),
      bright((at.x / 9).round() * 0.375).mix(white, 0.25),
    )
    sketch.fill(max(in_cabin, rosette.length() - 1.2), ink)
  }

  if @ornaments >= 3 {
    sketch.fill(max(in_cabin, vec2(tile(at.x, 4), at.y + 34).length() - 1.1), @body)
  }
}

// What goes on the roof as the takings mount up: a crest, then baggage, then a flag and bulbs.
fn TapTap.paint_roof_load(self, edit sketch: Sketch, light: Daylight) {
  (at, bulkhead, back) = (sketch.at, @bulkhead(), -@reach())
  if @ornaments >= 2 {
    crest = max(flower(at - vec2(bulkhead + 4, -36), 10, 10), at.y + 35)
    sketch.fill(crest - 1.1, ink)
    sketch.fill(crest, @body.mix(cream, sketch.cover(crest + 2.5)))
    sketch.disc(vec2(bulkhead + 4, -37), 3, @trim)
  }

  if @ornaments >= 4 {
    sketch.box(vec2(back + 12, -40), vec2(5.5, 3.6), wood * 2, 1.5)
    sketch.fill(flower(at - vec2(back + 23, -39.5), 5.5, 7), srgb(0x7fc93c))
  }

  if @ornaments >= 6 {
    sketch.line(vec2(back + 3, -36), vec2(back + 3, -52), 0.6, ink)
    flutter = at - vec2(back - 2, -48.5 + sin(at.x * 0.6 + light.time * 9) * 0.7)
    sketch.fill(
      box(flutter, vec2(4.5, 3)),
      srgb(0xd21034).mix(srgb(0x00209f), sketch.cover(flutter.y)),
    )
  }

  if @ornaments >= 8 {
    bulb =
      max(vec2(tile(at.x, 6), at.y + 38).length() - 1.4, max(back + 4 - at.x, at.x - bulkhead + 7))
    sketch.fill(bulb, light.shining(bright(((at.x / 6).round() + floor(light.time * 3)) / 8)))
  }
}

fn TapTap.paint_wheels(self, edit sketch: Sketch) {
  at = vec2(sketch.at.x.abs() - @reach() + 13, sketch.at.y + 5.5)
  spin = direction(-@pose.rolled / 9 * shading.sign(sketch.at.x))
  sketch.fill(at.length() - 6.2, ink)
  sketch.fill(flower(at.rotate(spin), 3.8, 5), cream)
  sketch.fill(at.length() - 1.4, gold)
}
