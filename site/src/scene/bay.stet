// The bay, which mirrors the city.
import shading { Camera2d, Rgb, Vec2, noise, sin, smoothstep, srgb, vec2, white }
import ./daylight { Daylight }
import ./land { shore_y }
import ./shapes { Sketch }

const shallows = srgb(0x2cc4c4)
const deep = srgb(0x0b5a96)

// Where the thing is that a place on the water reflects. Reflections are squashed, so that much of
// the hill fits in the bay, and the swell breaks them up.
pub fn reflected(at: Vec2, time: F32) -> Vec2 {
  depth = at.y - shore_y
  sway = noise(vec2(at.x / 40, at.y / 3 - time * 0.7)) - 0.5
  vec2(at.x + sway * (4 + depth * 0.1), shore_y - 6 - depth * 1.5)
}

// The water over whatever is `behind` it.
pub fn color_at(at: Vec2, behind: Rgb, reflection: Rgb, light: Daylight) -> Rgb {
  depth = at.y - shore_y - sin(at.x / 23 + light.time * 1.1) * 1.3
  var sketch = Sketch { at, grain: light.grain, color: behind.opaque() }
  water = shallows.mix(deep, smoothstep(-10, 170, depth)) * light.ambient
  mirror = (0.17 + light.night * 0.5) * smoothstep(240, 0, depth)
  sketch.fill(-depth, water.mix(reflection, mirror))

  glint =
    noise(vec2(at.x / 26 + sin(at.y * 0.7 + light.time * 0.5) * 0.5, at.y / 2.6 - light.time * 0.3))
  crests = smoothstep(0.83, 0.9, glint) * 0.3 + smoothstep(4, 1, depth) * 0.6
  sketch.fill(-depth, white * light.ambient, crests)
  sketch.color.rgb()
}
