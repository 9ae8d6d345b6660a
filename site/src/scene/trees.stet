// The mango trees that fill the gaps between the houses, and the palms that stand above them.
import graphics { Fragment }
import shading { Quad, Rgba, Vec2, direction, fract, noise, sin, smoothstep, srgb, vec2 }
import ./daylight { Daylight }
import ./lots { Lot }
import ./palette { gold, wood }
import ./shapes { Sketch, angle_of, flower, tile }

const dark_leaf = srgb(0x0f5a45)
const light_leaf = srgb(0x62b94a)

pub fn mangoes() -> List<Lot> {
  lots.survey(2, vec2(36, 24), vec2(24, 24), vec2(40, 40))
    .filter(lot => fract(lot.luck * 37) < noise(lot.base / 150) * 0.9 + lot.crowding() * 0.6)
}

pub fn palms() -> List<Lot> { lots.survey(3, vec2(130, 48), vec2(20, 44), vec2(20, 66)) }

pub fn mango_quad(lot: Lot) -> Quad {
  Quad.square(lot.base - vec2(0, lot.size.y / 2), lot.size.y * 0.62)
}

pub fn paint_mango(lot: Lot, pixel: Fragment, light: Daylight) -> Rgba? {
  var sketch = light.sketch(pixel, lot.base)
  radius = lot.size.y * 0.45
  crown = sketch.at - vec2(sin(light.time * 0.9 + lot.base.x) * 0.6, -radius * 1.25)
  leaf = dark_leaf.mix(light_leaf, lot.luck * 0.3)
  sketch.line(vec2(0, 0), vec2(0, -radius), 1.5, wood)
  sketch.fill(scalloped(crown, radius, lot.luck), leaf * 0.8)
  sketch.fill(
    scalloped(crown + radius * 0.14, radius * 0.76, lot.luck * 3),
    leaf.mix(light_leaf, 0.25),
  )
  sketch.fill(
    scalloped(crown + radius * 0.3, radius * 0.42, lot.luck * 7),
    leaf.mix(light_leaf, 0.55),
  )
  if lot.luck > 0.7 {
    staggered = crown.rotate(direction(0.6))
    fruit = vec2(tile(staggered.x, 8), tile(staggered.y, 8)).length() - 1.2
    sketch.fill(max(fruit, crown.length() - radius * 0.85), gold)
  }

  sketch.finish()
}

// The edge of a mass of leaves.
pub fn scalloped(at: Vec2, radius: F32, turn: F32) -> F32 {
  at.length() - radius * (0.88 + 0.12 * sin(angle_of(at) * 4 + turn * 9).abs())
}

pub fn palm_quad(lot: Lot) -> Quad {
  Quad.rectangle(lot.base - vec2(0, lot.size.y / 2 + 2), vec2(58, lot.size.y + 10), 0)
}

pub fn paint_palm(lot: Lot, pixel: Fragment, light: Daylight) -> Rgba? {
  var sketch = light.sketch(pixel, lot.base)
  lean = (lot.luck - 0.5) * 14 + sin(light.time * 1.1 + lot.base.x / 90) * 1.2
  height = lot.size.y - 12
  up = -sketch.at.y / height
  trunk =
    max((sketch.at.x - lean * up * up).abs() - 1.7 + up * 0.7, ((up - 0.5).abs() - 0.5) * height)
  sketch.fill(trunk, srgb(0xb59a78) * (0.85 + sin(sketch.at.y * 1.6) * 0.15))

  // The fronds are the petals of a flower, which droop more the farther out they reach.
  crown = sketch.at - vec2(lean, -height)
  drooped = vec2(crown.x, crown.y * 1.15 - crown.x * crown.x * 0.03)
  rib = sin(angle_of(drooped) * 4.5 + lot.luck * 9).abs() * drooped.length() / 4.5
  width = 1.9 * smoothstep(21, 11, drooped.length()) * smoothstep(-3, 11, drooped.length())
  fronds = max(rib - width, max(drooped.length() - 19, drooped.y - 8))
  sketch.fill(fronds, dark_leaf.mix(light_leaf, smoothstep(12, -14, drooped.y)))
  sketch.finish()
}
