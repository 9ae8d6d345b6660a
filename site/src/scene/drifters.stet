// Sailboats on the bay, and kites over the hills. The time alone says where each one is.
import graphics { Fragment }
import shading { Quad, Rgba, Vec2, direction, floor, modulo, random, sin, smoothstep, vec2, white }
import ./daylight { Daylight }
import ./land
import ./palette { bright, cream, ink, lamplight, wood }
import ./shapes { Sketch, angle_of, ellipse, segment }

// `size` is negative for a boat that's sailing left.
pub data Boat { at: Vec2, size: F32, luck: F32 }

pub fn boats(time: F32) -> List<Boat> {
  List.filled_by(6, k => {
    (luck, nearness) = (random(k + 90), F32(k) / 5)
    size = (0.7 + nearness * 0.6) * (if k % 2 == 0 { 1 } else { -1 })
    x = modulo(F32(k) * 1130 + 700 + time * size * 7, 3000) - 540
    Boat { at: vec2(x, land.shore_y + 34 + nearness * 90), size, luck }
  })
}

pub fn Boat.quad(self) -> Quad {
  Quad.square(@at - vec2(0, 18 * @size.abs()), 42 * @size.abs())
}

// Boats are painted over the water, after the scene has been lit, so they light themselves.
pub fn Boat.paint(self, pixel: Fragment, light: Daylight) -> Rgba? {
  level = (pixel.position_2d() - @at) / vec2(@size, @size.abs())
  at = level.rotate(direction(sin(light.time * 1.2 + @luck * 20) * 0.05))
  var sketch = Sketch { at, grain: light.grain / @size.abs() }
  sketch.fill(ellipse(level - vec2(-4, 1), vec2(28, 2.4)), white, 0.3)

  // The mainsail is patched together from strips of two colors.
  mainsail =
    max(max(at.x - 2, at.y + 12), (-at.x - at.y * 0.62 - 31 - sin(at.y * 0.08 + 4.1) * 2) * 0.8)
  sketch.fill(mainsail, bright(@luck).mix(cream, sketch.cover(sin(at.y * 0.42) * 2.4)))
  sketch.fill(max(max(5 - at.x, at.y + 10), (at.x - at.y * 0.5 - 28) * 0.9), cream)
  sketch.line(vec2(3, -6), vec2(3, -54), 0.8, wood)

  sheer = at.y + 7 + at.x * at.x * 0.005
  hull = max(max(ellipse(at + vec2(0, 10), vec2(26, 13)), -sheer), level.y - 1)
  sketch.fill(hull, bright(@luck + 0.625).mix(cream, sketch.cover(sheer - 2)))
  sketch.color = sketch.color * (light.ambient + lamplight * light.night * 0.06).opaque()
  sketch.fill((at - vec2(-21, -13)).length() - 1.8, lamplight * 1.3, light.night)
  sketch.finish()
}

// `hand` is where its string is held.
pub data Kite { at: Vec2, hand: Vec2, luck: F32 }

// Kites are reeled in at dusk.
pub fn kites(light: Daylight) -> List<Kite> {
  roofs: [F32; 3] = [610, 1090, 1600]
  roofs.map(x => {
    hand = vec2(x, land.skyline(x) + 30)
    gust = vec2(sin(light.time * 0.5 + x) * 16, sin(light.time * 0.83 + x) * 9)
    Kite { at: hand + (vec2(95, -150) + gust) * (1 - light.night), hand, luck: x * 0.0137 }
  })
}

pub fn Kite.quad(self) -> Quad {
  Quad.rectangle(@at.mix(@hand, 0.5), (@at - @hand).abs() + vec2(90, 60), 0)
}

pub fn Kite.paint(self, pixel: Fragment, light: Daylight) -> Rgba? {
  var sketch = light.sketch(pixel, @at)
  sketch.fill(segment(sketch.at, Vec2.zero(), @hand - @at) - 0.25, ink, 0.4)
  below = sketch.at.y - 10
  ripple = sketch.at.x - below * 0.35 - sin(below * 0.22 - light.time * 4) * below * 0.12
  sketch.fill(max(ripple.abs() - 0.9, (below - 20).abs() - 20), bright(@luck + 0.5))

  // It's a hexagon of paper, with a color for each of its six panes.
  at = sketch.at.rotate(direction(sin(light.time * 0.9 + @luck * 9) * 0.25))
  hexagon = max(at.abs().dot(vec2(0.866, 0.5)), at.y.abs()) - 12
  sketch.fill(hexagon, bright(@luck + floor(angle_of(at) / 1.047) * 0.125))
  sketch.fill(hexagon + 7.5, cream)
  sketch.finish(smoothstep(1, 0.7, light.night))
}
