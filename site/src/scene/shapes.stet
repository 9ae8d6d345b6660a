// Everything in the picture is painted by a shader from a few flat shapes, one over another.
import shading { Rgb, Rgba, Vec2, saturate, transparent, vec2 }

// One pixel of a drawing. `at` is its place and `grain` is its width, both in the drawing's own
// units. The color is premultiplied.
pub data Sketch { at: Vec2, grain: F32, color: Rgba = transparent }

// How much of the pixel is in a shape, given its distance from the edge, which is negative inside.
pub fn Sketch.cover(self, distance: F32) -> F32 { saturate(0.5 - distance / @grain) }

pub fn Sketch.fill(edit self, distance: F32, color: Rgb, opacity: F32 = 1) {
  @color = @color.mix(color.opaque(), @cover(distance) * opacity)
}

pub fn Sketch.disc(edit self, center: Vec2, radius: F32, color: Rgb) {
  @fill((@at - center).length() - radius, color)
}

pub fn Sketch.box(edit self, center: Vec2, half_size: Vec2, color: Rgb, rounding: F32 = 0) {
  @fill(box(@at - center, half_size, rounding), color)
}

pub fn Sketch.line(edit self, from: Vec2, to: Vec2, radius: F32, color: Rgb) {
  @fill(segment(@at, from, to) - radius, color)
}

pub fn Sketch.finish(self, opacity: F32 = 1) -> Rgba? {
  if @color.a <= 0 { none } else { @color * opacity }
}

// ## Distances to shapes

pub fn box(at: Vec2, half_size: Vec2, rounding: F32 = 0) -> F32 {
  outside = at.abs() - half_size + rounding
  outside.max(Vec2.zero()).length() + min(max(outside.x, outside.y), 0) - rounding
}

pub fn segment(at: Vec2, from: Vec2, to: Vec2) -> F32 {
  along = saturate((at - from).dot(to - from) / max((to - from).length_squared(), 0.0001))
  (at - from.mix(to, along)).length()
}

// This is only close to the true distance near the edge, which is all that a fill needs.
pub fn ellipse(at: Vec2, radii: Vec2) -> F32 { ((at / radii).length() - 1) * min(radii.x, radii.y) }

// A flower with round petals, which reach `radius` from its middle.
pub fn flower(at: Vec2, radius: F32, petals: F32, turn: F32 = 0) -> F32 {
  at.length() - radius * (0.62 + 0.38 * ((angle_of(at) + turn) * petals / 2).cos().abs())
}

// The nudge keeps the middle pixel from asking for the angle of nothing.
pub fn angle_of(at: Vec2) -> F32 { at.y.atan2(at.x + 0.0001) }

// Where x is in its own tile, from the tile's middle, when tiles of this width fill the line.
pub fn tile(x: F32, width: F32) -> F32 { x - (x / width).round() * width }

// The same spot in a mirror, so that a shape that's drawn on the right appears on both sides.
pub fn mirrored(at: Vec2) -> Vec2 { vec2(at.x.abs(), at.y) }
