// Which part of the city the window shows.
import shading { Camera2d, Vec2, vec2 }
import ../city

const whole = vec2(F32(city.width), F32(city.height))

// `aspect` is the window's width over its height.
pub type Camera { aspect: F32 = 16.0 / 9.0 }

pub fn Camera.new() -> Camera { Camera {} }

pub fn Camera.resize(edit self, aspect: F32) { @aspect = aspect }

// The whole city fits in the window. A tall window mostly shows more sky, and not more sea.
pub fn Camera.view(self) -> Camera2d {
  size = vec2(@aspect, 1) * max(whole.y, whole.x / @aspect)
  Camera2d { top_left: (whole - size) * vec2(0.5, 0.7), size }
}
