// The light at one moment of the day, which everything in the picture shares.
import graphics { Fragment }
import math { tau }
import shading { Rgb, Vec2, direction, rgb, smoothstep, srgb, vec2 }
import ./shapes { Sketch }

// `time` is in seconds, and `grain` is the width of a pixel in paces. `night` runs from 0 to 1.
// `ambient` is the light that falls everywhere, which the whole scene is multiplied by at the end.
pub data Daylight {
  time: F32,
  grain: F32,
  night: F32,
  ambient: Rgb,
  zenith: Rgb,
  horizon: Rgb,
  sun: Vec2,
  moon: Vec2,
}

pub fn Daylight.new(hour: F32, time: F32, grain: F32) -> Daylight {
  // The sun is highest at half past twelve, and the days are longer than the nights.
  orbit = direction((hour - 12.5) / 24 * tau)
  height = orbit.x + 0.36
  (day, night) = (smoothstep(0.08, 0.55, height), smoothstep(0.08, -0.22, height))
  Daylight {
    time,
    grain,
    night,
    ambient: rgb(1, 0.7, 0.58).mix(rgb(1, 1, 1), day).mix(rgb(0.075, 0.095, 0.24), night),
    zenith: srgb(0x6a63b8).mix(srgb(0x2f9be0), day).mix(srgb(0x0a0e33), night),
    horizon: srgb(0xffa564).mix(srgb(0xd4f1ee), day).mix(srgb(0x3a3574), night),
    sun: vec2(1080 + orbit.y * 780, 480 - height.tanh() * 450),
    moon: vec2(900 - orbit.y * 700, 480 + (orbit.x + 0.1).tanh() * 560),
  }
}

// The color to give something that shines by itself, so that the night doesn't dim it.
pub fn Daylight.shining(self, color: Rgb) -> Rgb { color / @ambient }

// A blank sketch for one pixel of a drawing whose origin is at this place in the city.
pub fn Daylight.sketch(self, pixel: Fragment, origin: Vec2) -> Sketch {
  Sketch { at: pixel.position_2d() - origin, grain: @grain }
}
