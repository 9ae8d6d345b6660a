// The lights that come on after dark. A lamp stands at every corner, and burns brighter the more
// the corner has flowered, so that the stops can be found at night.
import graphics { Fragment }
import shading { Quad, Rgb, Rgba, Vec2, rgb, smoothstep, vec2 }
import ./daylight { Daylight }
import ./palette { cream, ink, lamplight }
import ./stops { Stop }
import ./taptaps { TapTap }

const bulb = vec2(-7, -44)

// A pool of light, which is brightest in the middle of its quad.
pub data Glow { area: Quad, color: Rgb }

pub fn glows(corners: [Stop], trucks: [TapTap]) -> List<Glow> {
  var all = corners.map(stop => {
    radius = 62 + stop.blossom * 90 + stop.market * 40
    color = rgb(1, 0.66, 0.3) * (0.3 + stop.blossom * 0.7 + stop.market * 0.3)
    Glow { area: Quad.square(stop.at + vec2(-6, -22), radius), color }
  })

  for truck in trucks {
    all.push(Glow { area: Quad.square(truck.place(vec2(0, -20)), 74), color: rgb(0.7, 0.62, 0.5) })
    lamp = truck.place(truck.headlight())
    beam = truck.place(truck.headlight() + vec2(52, 9)) - lamp
    area = Quad {
      center: lamp + beam * 0.9,
      across: beam * 1.15,
      down: beam.perpendicular() * 0.36,
    }

    all.push(Glow { area, color: rgb(1, 0.9, 0.6) })
  }

  all
}

pub fn Glow.quad(self) -> Quad { @area }

// With no alpha, a premultiplied color adds its light and covers nothing.
pub fn Glow.paint(self, pixel: Fragment, light: Daylight) -> Rgba? {
  strength = smoothstep(0.5, 0, (pixel.uv - 0.5).length()).powi(2)
  (@color * strength * light.night).with_alpha(0)
}

pub fn post_quad(stop: Stop) -> Quad { Quad.rectangle(stop.at + vec2(-9, -28), vec2(18, 44), 0) }

pub fn paint_post(stop: Stop, pixel: Fragment, light: Daylight) -> Rgba? {
  var sketch = light.sketch(pixel, stop.at)
  sketch.line(vec2(-12, -8), vec2(-12, -44), 0.7, ink * 2)
  sketch.line(vec2(-12, -44), bulb - vec2(0, 3), 0.7, ink * 2)
  sketch.disc(bulb, 2.4, cream.mix(light.shining(lamplight * 1.6), light.night))
  sketch.finish()
}
