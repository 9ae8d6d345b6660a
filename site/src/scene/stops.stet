// A corner where people are picked up comes into flower. A rosette spreads on the road, a flame
// tree grows behind it, and then the neighbors hang out bunting.
import graphics { Fragment }
import shading { Quad, Rgb, Rgba, Vec2, floor, fract, noise, random, sin, smoothstep, srgb, vec2 }
import ./daylight { Daylight }
import ./palette { bright, cream, gold, ink, wood }
import ./roads
import ./shapes { Sketch, ellipse, flower, mirrored, tile }

const petal_colors: [Rgb; 4] = [srgb(0xf5321e), srgb(0xf0309a), srgb(0xff5a1e), srgb(0xa552f0)]
const leaf = srgb(0x1c7a4a)

// `blossom` and `market` run from 0 to 1. A market's hall takes the place of the tree.
pub data Stop { at: Vec2, luck: F32, blossom: F32, market: F32 }

pub fn all(blossom: [F32], markets: [F32]) -> List<Stop> {
  List.filled_by(blossom.size, corner => Stop {
    at: roads.place_of(corner),
    luck: random(corner + 300),
    blossom: blossom[corner],
    market: markets[corner],
  })
}

// ## The rosette

pub fn Stop.rosette_quad(self) -> Quad { Quad.rectangle(@at, vec2(72, 48), 0) }

// Every corner has at least a paving stone, which hides the joins between the routes' stripes.
pub fn Stop.paint_rosette(self, pixel: Fragment, light: Daylight) -> Rgba? {
  var sketch = light.sketch(pixel, @at)
  sketch.at.y *= 1.4
  radius = 15 + @blossom * 17
  sketch.fill(sketch.at.length() - 16, srgb(0xf2e4c4))
  for ring in 0..4 {
    inward = F32(ring)
    size =
      radius * (1 - inward * 0.24) * smoothstep(0.3 - inward * 0.1, 0.42 - inward * 0.1, @blossom)
    petals = flower(sketch.at, size, 12 - inward * 2, light.time * 0.06 * (1 - 2 * (inward % 2)))
    sketch.fill(petals - min(size, 1.2), cream, min(size, 1))
    sketch.fill(petals, bright(@luck + inward * 0.125), min(size, 1))
  }

  sketch.finish()
}

// ## The flame tree

pub fn Stop.tree_size(self) -> F32 { smoothstep(0.12, 0.8, @blossom).sqrt() * (1 - @market) }

pub fn Stop.is_flowering(self) -> Bool { @tree_size() > 0 }

pub fn Stop.petal_color(self) -> Rgb { petal_colors[(@luck * 4).to_int_clamped(0, 3)] }

pub fn Stop.crown(self) -> Vec2 { @at + vec2(0, -10 - 50 * @tree_size()) }

pub fn Stop.tree_quad(self) -> Quad {
  Quad.rectangle(@at + vec2(0, -10 - 38 * @tree_size()), vec2(116, 84) * @tree_size(), 0)
}

pub fn Stop.paint_tree(self, pixel: Fragment, light: Daylight) -> Rgba? {
  size = max(@tree_size(), 0.01)
  var sketch = Sketch {
    at: (pixel.position_2d() - @at + vec2(0, 10)) / size,
    grain: light.grain / size,
  }

  sketch.at.x += sin(light.time * 0.8 + @luck * 20) * sketch.at.y * 0.02
  at = sketch.at
  sketch.at = mirrored(at)
  sketch.line(vec2(0, 2), vec2(0, -18), 3.2, wood)
  sketch.line(vec2(0, -18), vec2(22, -42), 2, wood)
  sketch.line(vec2(0, -18), vec2(6, -44), 1.8, wood)
  sketch.at = at

  // The crown is a wide umbrella, whose leaves give way to flowers from the top down.
  lumps = noise(at / 7 + @luck * 50)
  canopy = ellipse(vec2(at.x, at.y + 53 - at.x * at.x * 0.006), vec2(48, 17)) + (lumps - 0.6) * 8
  sketch.fill(canopy, leaf * (0.4 + lumps * 0.7))
  for layer in 0..3 { @paint_blossoms(edit sketch, canopy, F32(layer)) }
  sketch.finish()
}

fn Stop.paint_blossoms(self, edit sketch: Sketch, canopy: F32, layer: F32) {
  shifted = sketch.at + vec2(3.1, 4.7) * layer
  cell = (shifted / 9).map(floor)
  luck = fract(sin(cell.x * 12.9 + cell.y * 7.3 + layer) * 437)
  height = smoothstep(-30, -68, sketch.at.y - sketch.at.x * sketch.at.x * 0.006)
  radius = (3.2 + luck) * smoothstep(0, 0.15, @blossom + height * 0.5 - 0.2 - luck * 0.35)
  petals = flower(shifted - (cell + 0.5) * 9, radius, 5, luck * 6)
  color = (@petal_color() * (0.55 + layer * 0.25)).mix(gold, height * luck * layer * 0.22)
  sketch.fill(max(petals, canopy - 1.5), color, min(radius, 1))
}

// ## Bunting and falling petals

pub fn Stop.bunting_quad(self) -> Quad { Quad.rectangle(@at + vec2(0, -26), vec2(170, 76), 0) }

pub fn Stop.paint_bunting(self, pixel: Fragment, light: Daylight) -> Rgba? {
  var sketch = light.sketch(pixel, @at)
  x = sketch.at.x.abs()
  strung = 80 * smoothstep(0.42, 0.62, @blossom)
  below = sketch.at.y + 48 - x * 0.42 + x * x * 0.0037
  sketch.fill(max(below.abs() - 0.4, x - strung), ink, 0.7)

  // After dark, each pennant is a little lantern.
  place = (sketch.at.x / 8).round()
  flap = sin(light.time * 4 + place * 1.3) * below * 0.18
  pennant = max((tile(sketch.at.x, 8) + flap).abs() - 3.3 + below * 0.45, -below)
  color = bright(place * 0.375 + @luck)
  sketch.fill(max(pennant, x - strung + 3), color.mix(light.shining(color), light.night))

  for k in 0..6 {
    fall = fract(light.time * 0.16 + F32(k) * 0.37 + @luck)
    petal = vec2(F32(k) * 15 - 42 + fall * 14 + sin(fall * 14 + F32(k)) * 4, fall * 50 - 42)
    opacity = smoothstep(0.55, 0.75, @tree_size()) * smoothstep(1, 0.8, fall)
    sketch.fill((sketch.at - petal).length() - 1.4, @petal_color(), opacity)
  }

  sketch.finish()
}
