// The houses, which begin as whitewashed block, and are painted as the corners near them flower.
import graphics { Fragment }
import shading { Quad, Rgb, Rgba, black, floor, fract, saturate, sin, srgb, step, vec2 }
import ../city { CornerId }
import ./daylight { Daylight }
import ./lots { Lot }
import ./palette { bright, cream, ink, lamplight }
import ./roads { place_of }
import ./shapes { Sketch, box, tile }

// A corner that's in full flower gets the houses painted this many paces around it.
const widest_reach: F32 = 190

const block = srgb(0xe9e4d6)
const tin = srgb(0x93aca9)
const rust = srgb(0xa8674a)

// A house's lot, and how far it is to each corner that could reach it.
pub type Plot { lot: Lot, neighbors: List<(CornerId, F32)> }

pub fn plots() -> List<Plot> {
  lots.survey(1, vec2(33, 17), vec2(26, 20), vec2(44, 32))
    .filter(lot => fract(lot.luck * 61) < lot.crowding())
    .map(lot => {
      distances = List<(CornerId, F32)>.filled_by(city.corner_count, corner => {
        (corner, (place_of(corner) - lot.base).length())
      })

      Plot { lot, neighbors: distances.filter(((_, distance)) => distance < widest_reach) }
    })
}

// `painted` is how far up the walls the paint has got, from 0 to 1.
pub data House { lot: Lot, painted: F32 }

// `blossom` runs from 0 to 1 for each corner.
pub fn Plot.house(self, blossom: [F32]) -> House {
  var spare: F32 = 0
  for (corner, distance) in @neighbors {
    spare = max(spare, blossom[corner] * widest_reach - distance)
  }

  House { lot: @lot, painted: saturate((spare - @lot.luck * 14) / 7) }
}

pub fn House.quad(self) -> Quad {
  Quad.rectangle(@lot.base - vec2(0, @lot.size.y / 2 + 3), @lot.size + vec2(10, 16), 0)
}

pub fn House.paint(self, pixel: Fragment, light: Daylight) -> Rgba? {
  var sketch = light.sketch(pixel, @lot.base)
  half = @lot.size / 2
  sketch.fill(box(sketch.at - vec2(1.5, 3 - half.y), half + 1.5, 3), black, 0.25)
  @paint_walls(edit sketch)
  @paint_openings(edit sketch, light)
  @paint_roof(edit sketch)
  sketch.finish()
}

// One of the house's own random numbers, from 0 to 1.
fn House.roll(self, which: F32) -> F32 { fract(@lot.luck * which) }

// Paint goes on from the ground up, with a brush's ragged edge.
fn House.coat(self, sketch: Sketch, bare: Rgb, paint: Rgb) -> Rgb {
  reached = @painted * (@lot.size.y + 16) - 3 + sin(sketch.at.x * 0.9) * 1.2
  bare.mix(paint, sketch.cover(-sketch.at.y - reached))
}

fn House.paint_walls(self, edit sketch: Sketch) {
  half = @lot.size / 2
  paint = bright(@roll(17)).mix(cream, @roll(29) * 0.16)
  wall = @coat(sketch, block.mix(paint, 0.07) * (0.72 + @roll(43) * 0.36), paint)
  side_shade = 1 - 0.3 * sketch.cover(half.x - 6 - sketch.at.x)
  eave_shade = 1 - 0.3 * sketch.cover(sketch.at.y + @lot.size.y - 4)
  sketch.box(vec2(0, -half.y), half, wall * side_shade * eave_shade)
}

// A row of bays runs along the front. One has the door, and the others have shuttered windows.
fn House.paint_openings(self, edit sketch: Sketch, light: Daylight) {
  front = @lot.size.x - 8
  bays = floor(front / 9)
  along = sketch.at.x + @lot.size.x / 2 - 1
  bay = floor(along / front * bays)
  if bay < 0 or bay >= bays { return }

  x = along - (bay + 0.5) * front / bays
  trim = @coat(sketch, block * 0.75, cream)
  if bay == floor(@roll(71) * bays) {
    door = box(vec2(x, sketch.at.y + 6.5), vec2(2.6, 6), 1)
    sketch.fill(door - 0.9, trim)
    sketch.fill(door, @coat(sketch, tin * 0.6, bright(@roll(17) + 0.25) * 0.7))
    return
  }

  window = box(vec2(x, sketch.at.y + @lot.size.y * 0.52), vec2(2.1, 3), 0.5)
  is_lit = step(@roll(113 + bay * 12) + 0.05, light.night * (0.45 + @painted * 0.5))
  sketch.fill(window - 1, trim)
  sketch.fill(window, @coat(sketch, tin * 0.4, ink * 2).mix(light.shining(lamplight * 1.1), is_lit))
}

// Most roofs are of corrugated tin, with a fretwork edge once they're painted. The rest are flat.
fn House.paint_roof(self, edit sketch: Sketch) {
  at = sketch.at + vec2(0, @lot.size.y)
  half_width = @lot.size.x / 2 + 2.5
  if @roll(7) < 0.35 {
    sketch.fill(box(at, vec2(half_width - 1, 1.5), 0.5), @coat(sketch, block * 1.1, cream))
    return
  }

  pitch: F32 = if @roll(7) < 0.6 { 0.42 } else { 1.2 }
  slope = ((at.x.abs() - half_width) * pitch - at.y) / (1 + pitch * 0.4)
  fretwork = max(vec2(tile(at.x, 4), at.y - 1).length() - 1.7, at.x.abs() - half_width + 1)
  sketch.fill(fretwork, cream, saturate(@painted * 5 - 4))
  sheet = @coat(sketch, tin.mix(rust, @roll(53).powi(3) * 0.6), bright(@roll(17) + 0.375) * 0.75)
  ridges = 1 + sin(at.x * 1.9) * 0.12 * saturate(2 - sketch.grain)
  sketch.fill(max(slope, max(at.y - 1, -at.y - 9)), sheet * ridges)
}
