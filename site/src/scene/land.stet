// All that's behind the city: the sky, the mountains beyond mountains, the hills and the river.
import shading {
  Rgb, Vec2, exp, floor, fract, noise, random, rgb, sin, smoothstep, srgb, vec2, white,
}
import ../city
import ./daylight { Daylight }
import ./shapes { Sketch, flower, tile }

pub const shore_y: F32 = 922

const forest = srgb(0x1f7250)
const meadow = srgb(0x6fae4c)
const far_blue = srgb(0x3a7fb8)
const sand = srgb(0xf3dc9e)
const rock = srgb(0x5f6b66)
const river_blue = srgb(0x45c3dc)
const foam = srgb(0xeafcff)

// The top of the two hills, which are joined by a saddle.
pub fn skyline(x: F32) -> F32 {
  (west, east) = (650 * bump(x, 520, 530), 765 * bump(x, 1385, 590))
  905 - (west.powi(4) + east.powi(4)).sqrt().sqrt() - 85 * bump(x, 900, 170) + sin(x / 47) * 5
}

fn bump(x: F32, middle: F32, width: F32) -> F32 { exp(-((x - middle) / width).powi(2)) }

// The middle of the river, which winds down the ravine from the saddle.
pub fn river_x(y: F32) -> F32 { 876 + sin(y / 52) * 13 }

pub fn color_at(at: Vec2, light: Daylight) -> Rgb {
  var sketch = Sketch { at, grain: light.grain }
  depth = at.y - skyline(at.x)
  if depth < 2 * light.grain {
    sketch.color = light.shining(sky(at, light)).opaque()
    paint_mountains(edit sketch, light)
  }

  if depth > -2 * light.grain {
    sketch.fill(-depth, hillside(at, depth))
    sketch.fill(max(-depth, shore_y - 20 + sin(at.x / 61) * 3 - at.y), sand)
    paint_river(edit sketch, depth, light.time)
  }

  sketch.color.rgb()
}

fn sky(at: Vec2, light: Daylight) -> Rgb {
  air = light.zenith.mix(light.horizon, smoothstep(-120, 520, at.y))
  var sketch = Sketch { at, grain: light.grain, color: air.opaque() }
  paint_stars(edit sketch, light)
  paint_sun_and_moon(edit sketch, light)
  paint_clouds(edit sketch, light)
  sketch.color.rgb()
}

fn paint_stars(edit sketch: Sketch, light: Daylight) {
  cell = (sketch.at / 38).map(floor)
  luck = random((cell.x + cell.y * 517).to_int_clamped(-999_999, 999_999))
  star = (cell + 0.5 + vec2(sin(luck * 300), sin(luck * 710)) * 0.4) * 38
  twinkle = 0.65 + 0.35 * sin(light.time * (1 + luck) + luck * 90)
  sketch.fill((sketch.at - star).length() - luck.powi(5) * 1.6, white, light.night * twinkle * luck)
}

fn paint_sun_and_moon(edit sketch: Sketch, light: Daylight) {
  (from_sun, day) = (sketch.at - light.sun, 1 - light.night)
  sunshine = rgb(1, 0.86, 0.35) * light.ambient
  sketch.fill(-1000, sunshine + 0.2, exp(from_sun.length() / -130) * 0.7 * day)
  sketch.fill(flower(from_sun, 66, 14, light.time * 0.04), sunshine, 0.7 * day)
  sketch.fill(from_sun.length() - 40, sunshine * 1.3 + 0.15, day)

  from_moon = sketch.at - light.moon
  crescent = max(from_moon.length() - 34, 30 - (from_moon - vec2(15, -9)).length())
  sketch.fill(-1000, rgb(0.4, 0.45, 0.8), exp(from_moon.length() / -70) * 0.4 * light.night)
  sketch.fill(crescent, rgb(1, 0.95, 0.75), light.night)
}

// Each cloud is a heap of three puffs with a flat base. They drift in two layers.
fn paint_clouds(edit sketch: Sketch, light: Daylight) {
  for layer in 0..2 {
    (size, spacing) = (0.7 + F32(layer) * 0.45, 520 + F32(layer) * 310)
    x = sketch.at.x - light.time * (2 + F32(layer) * 2) + F32(layer) * 120
    wobble = sin((x / spacing).round() * 2.4 + F32(layer))
    at = vec2(tile(x, spacing) - wobble * 90, sketch.at.y - 265 + F32(layer) * 100 - wobble * 60)
      / size
    sides = min((at - vec2(-48, 0)).length() - 27, (at - vec2(50, 0)).length() - 22)
    puffs = min(sides, min((at - vec2(-12, -14)).length() - 36, (at - vec2(24, -8)).length() - 28))
    lit = (light.ambient * 0.9 + light.horizon * 0.2).mix(
      light.horizon,
      smoothstep(-30, 22, at.y) * 0.7,
    )
    sketch.fill(max(puffs, at.y - 8) * size, lit, 0.9)
  }
}

// The farther a range is, the more of the sky's color it takes.
fn paint_mountains(edit sketch: Sketch, light: Daylight) {
  for range in 0..3 {
    (x, nearness) = (sketch.at.x + F32(range) * 1300, F32(range) / 2)
    peaks = noise(vec2(x / 260, 3.5)) * 190 + noise(vec2(x / 70, 8.5)) * 30
    ridge = 370 + nearness * 260 - peaks
    haze = 0.33 - nearness * 0.29 + smoothstep(0, 260, sketch.at.y - ridge) * 0.16
    color = far_blue
      .mix(forest, nearness * 0.6)
      .mix(light.shining(light.horizon.mix(light.zenith, 0.6)), haze * 1.2)
    sketch.fill(ridge - sketch.at.y, color)
  }
}

// The hills are terraced into fields, which follow the same contours as the streets.
fn hillside(at: Vec2, depth: F32) -> Rgb {
  contour = (at.y + city.rise(at.x, at.y) + noise(at / 90) * 22) / 17
  field = noise(vec2(at.x / 130, floor(contour) * 7.5))
  green = forest.mix(meadow, field * 0.75 + smoothstep(90, 0, depth) * 0.3)
  ravine = smoothstep(130, 20, (at.x - river_x(at.y)).abs())
  green * (1.06 - (contour - floor(contour)) * 0.2) * (1 - ravine * 0.4)
}

// The river drops over one ledge after another, and foams at the foot of each.
fn paint_river(edit sketch: Sketch, depth: F32, time: F32) {
  (x, y) = (sketch.at.x - river_x(sketch.at.y), sketch.at.y)
  if x.abs() > 60 { return }
  drop = fract(y / 52 + 0.4 + x * x / 3000)
  bank = max(x.abs() - min(depth * 0.3 + 5, 13 + y / 90) - drop * 4, -depth)
  boulders = noise(sketch.at / 9)
  sketch.fill(max(bank - 4 - boulders * 13, -depth), rock * (0.6 + boulders * 0.7))
  streaks = noise(vec2(x / 2.4, y / 26 - time * 2.4))
  sketch.fill(bank, river_blue.mix(foam, smoothstep(0.55, 1.1, streaks * 0.7 + drop.powi(3) * 0.7)))
}
