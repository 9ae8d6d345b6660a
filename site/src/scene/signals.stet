// Little signs of what's going on at a truck: a call for more riders, a horn for a rival, and the
// coins of each fare. They're drawn after the scene has been lit.
import graphics { Fragment }
import shading { Quad, Rgba, Vec2, cos, floor, sin, smoothstep, srgb, vec2, white }
import ../driver { Driver }
import ./daylight { Daylight }
import ./palette { gold, ink }
import ./shapes { Sketch, angle_of, box, ellipse, segment }

const alarm = srgb(0xf0283c)
const go_green = srgb(0x17a558)
const seat_spacing: F32 = 11

// A waiting driver's bubble has a figure for each empty seat, over a bar of the patience that's
// left. `calling` and `honking` run from 0 to 1, as that bubble or the horn's pops up.
pub data Bubble { at: Vec2, calling: F32 = 0, honking: F32 = 0, seats: F32 = 1, patience: F32 = 1 }

// `roof` is the place that the bubble points at.
pub fn Bubble.follow(edit self, driver: Driver, roof: Vec2, seconds: F32) {
  @at = roof
  @honking = toward(@honking, driver.doing == :racing, seconds)

  // Once it's up, the bubble stays while each new rider climbs in.
  is_calling = driver.doing is :waiting(_) or (@calling > 0 and driver.doing is :loading(_))
  @calling = toward(@calling, is_calling and driver.truck.free_seats() > 0, seconds)
  if is_calling { @seats = F32(max(driver.truck.free_seats(), 1)) }
  if driver.doing is :waiting(ticks) { @patience = 1 - F32(ticks) / F32(driver.patience) }
}

fn toward(amount: F32, is_up: Bool, seconds: F32) -> F32 {
  shading.saturate(amount + (if is_up { 6 * seconds } else { -6 * seconds }))
}

pub fn Bubble.quad(self) -> Quad { Quad.rectangle(@at - vec2(0, 24), vec2(136, 52), 0) }

pub fn Bubble.paint(self, pixel: Fragment, light: Daylight) -> Rgba? {
  size = max(max(@calling, @honking), 0.01)
  var sketch = Sketch {
    at: (pixel.position_2d() - @at) / size + vec2(0, 21),
    grain: light.grain / size,
  }

  if @honking > @calling { paint_horn(edit sketch, light.time) } else { @paint_seats(edit sketch) }
  sketch.finish()
}

fn Bubble.paint_seats(self, edit sketch: Sketch) {
  (at, half_width) = (sketch.at, @seats * seat_spacing / 2)
  tail = max((at.x.abs() + (at.y - 20) * 0.6) * 0.85, -at.y)
  balloon = min(box(at, vec2(half_width + 6, 13), 8), tail)
  sketch.fill(balloon - 1.5, ink)
  sketch.fill(balloon, white)

  seat = shading.clamp(floor((at.x + half_width) / seat_spacing), 0, @seats - 1)
  figure = at - vec2((seat + 0.5) * seat_spacing - half_width, 0)
  sketch.fill((figure + vec2(0, 6)).length() - 2.9, go_green)
  sketch.fill(max(ellipse(figure - vec2(0, 4), vec2(4.5, 6.6)), figure.y - 4), go_green)
  sketch.line(vec2(-half_width, 8), vec2(half_width * (2 * max(@patience, 0) - 1), 8), 1.2, alarm)
}

fn paint_horn(edit sketch: Sketch, time: F32) {
  spikes = 14 + 5 * (1 - sin(angle_of(sketch.at) * 5).abs()) + sin(time * 22)
  sketch.fill(sketch.at.length() - spikes - 2, ink)
  sketch.fill(sketch.at.length() - spikes, gold)
  sketch.fill(segment(sketch.at, vec2(0, -7), vec2(0, 2)) - 2.4, alarm)
  sketch.disc(vec2(0, 8), 2.4, alarm)
}

// One coin of a fare, which is tossed from its rider to the driver's cab. `age` runs from 0 to 1,
// and is below 0 while the coin waits its turn.
pub data Coin { from: Vec2, to: Vec2, driver: Int, age: F32 }

pub fn Coin.at(self) -> Vec2 { @from.mix(@to, @age) - vec2(0, 150 * @age * (1 - @age)) }

pub fn Coin.quad(self) -> Quad { Quad.square(@at(), 8) }

pub fn Coin.paint(self, pixel: Fragment, light: Daylight) -> Rgba? {
  var sketch = light.sketch(pixel, @at())
  face = ellipse(sketch.at, vec2(2 + 3 * cos(@age * 9).abs(), 5))
  sketch.fill(face - 1.2, ink)
  sketch.fill(face, gold)
  sketch.fill(face + 3.2, white, 0.7)
  sketch.finish(smoothstep(0, 0.05, @age) * smoothstep(1, 0.9, @age))
}
