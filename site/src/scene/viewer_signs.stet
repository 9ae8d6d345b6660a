// The signs that mark out the viewer: a parasol over their head, a flag where they're going, and a
// signpost where they're advised to wait.
import graphics { Fragment }
import shading { Quad, Rgba, Vec2, sin, srgb, vec2, white }
import ./daylight { Daylight }
import ./palette { gold, ink }
import ./shapes { Sketch, box, ellipse }

const red = srgb(0xe8243f)
pub const green = srgb(0x12a85a)

// Each sign is given by the place that it points at.
pub fn quad(foot: Vec2) -> Quad { Quad.rectangle(foot - vec2(0, 30), vec2(76, 72), 0) }

pub fn paint_parasol(foot: Vec2, pixel: Fragment, light: Daylight) -> Rgba? {
  var sketch = light.sketch(pixel, foot + vec2(0, sin(light.time * 3) * 1.5))
  at = sketch.at
  sketch.line(vec2(0, 0), vec2(0, -44), 2.6, white)
  canopy = max(ellipse(at + vec2(0, 20), vec2(25, 20)), at.y + 20 - sin(at.x * 0.38).abs() * 3)
  sketch.fill(canopy - 4, white)
  sketch.line(vec2(0, 0), vec2(0, -44), 1.2, ink)
  sketch.fill(canopy - 1.6, ink)
  sketch.fill(canopy, gold.mix(red, sketch.cover(sin(at.x / max(at.y + 46, 1) * 9.5 + 1.57) * 3)))
  sketch.finish()
}

pub fn paint_flag(foot: Vec2, pixel: Fragment, light: Daylight) -> Rgba? {
  var sketch = light.sketch(pixel, foot)
  at = sketch.at + vec2(0, 46 + sin(sketch.at.x * 0.25 - light.time * 6) * sketch.at.x * 0.07)
  cloth = max((at.y.abs() - 12 + at.x * 0.38) * 0.93, -at.x)
  sketch.line(vec2(0, 0), vec2(0, -59), 3.4, white)
  sketch.fill(cloth - 3.4, white)
  sketch.line(vec2(0, 0), vec2(0, -59), 1.5, ink)
  sketch.fill(cloth - 1.4, ink)
  sketch.fill(cloth, gold)
  sketch.fill((at - vec2(9, 0)).length() - 4, red)
  sketch.finish()
}

// It's a bus stop's sign, with a little truck on it.
pub fn paint_signpost(foot: Vec2, pixel: Fragment, light: Daylight) -> Rgba? {
  var sketch = light.sketch(pixel, foot)
  at = sketch.at + vec2(0, 44)
  sketch.line(vec2(0, 0), vec2(0, -30), 3.6, white)
  sketch.fill(at.length() - 21, white)
  sketch.line(vec2(0, 0), vec2(0, -30), 1.7, ink)
  sketch.fill(at.length() - 19, ink)
  sketch.fill(at.length() - 17.5, green)
  cabin = box(at + vec2(3, 1), vec2(8, 6), 2)
  hood = box(at - vec2(3, 2), vec2(8, 3), 2)
  wheels = vec2(at.x.abs() - 6, at.y - 6).length() - 2.8
  sketch.fill(min(min(cabin, hood), wheels), white)
  sketch.finish()
}
