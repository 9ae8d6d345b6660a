// Which part of the city the window shows. Places in the window run from (0, 0) to (1, 1).
import shading { Camera2d, Vec2, clamp, exp, vec2 }
import ../city

const whole = vec2(F32(city.width), F32(city.height))

// The closest that the camera goes is a window this many paces high.
const least_height: F32 = 240

// `aspect` is the window's width over its height, and `height` is how many paces it shows.
pub type Camera { aspect: F32, center: Vec2, height: F32 }

// A tall window can't show the whole city at a useful size, so it begins on a part.
pub fn Camera.new(aspect: F32) -> Camera {
  var camera = Camera { aspect, center: whole / 2, height: 0 }
  camera.height = min(camera.most_height(), whole.y * 1.35)
  camera.settle()
  camera
}

// A view of the whole city stays whole. But if it's only the view that the page opens with, it
// becomes the one that the page would open with now.
pub fn Camera.resize(edit self, aspect: F32) {
  if aspect == @aspect { return }
  (was_whole, was_opening) = (not @can_zoom_out(), @height == Camera.new(@aspect).height)
  @aspect = aspect
  if was_whole {
    @height = if was_opening { Camera.new(aspect).height } else { @most_height() }
  }

  @settle()
}

pub fn Camera.view(self) -> Camera2d { Camera2d { top_left: @center - @size() / 2, size: @size() } }

pub fn Camera.place_at(self, in_window: Vec2) -> Vec2 { @center + (in_window - 0.5) * @size() }

pub fn Camera.can_zoom_in(self) -> Bool { @height > least_height }

pub fn Camera.can_zoom_out(self) -> Bool { @height < @most_height() }

// Moves what was at `from` in the window to `to`, and makes everything `scale` times as large.
pub fn Camera.drag(edit self, from: Vec2, to: Vec2, scale: F32) {
  held = @place_at(from)
  @height = clamp(@height / max(scale, 0.001), least_height, @most_height())
  @center = held - (to - 0.5) * @size()
  @settle()
}

pub fn Camera.drift_toward(edit self, place: Vec2, seconds: F32) {
  @center = @center.mix(place, 1 - exp(seconds * -2.5))
  @settle()
}

fn Camera.size(self) -> Vec2 { vec2(@aspect, 1) * @height }

// At this height, the whole city just fits.
fn Camera.most_height(self) -> F32 { max(whole.y, whole.x / @aspect) }

// Keeps the city in the window. Room to spare goes mostly to the sky, and not to the sea.
fn Camera.settle(edit self) {
  @height = clamp(@height, least_height, @most_height())
  spare = (@size() - whole).max(Vec2.zero())
  (first, last) = (spare * vec2(-0.5, -0.6), whole + spare * vec2(0.5, 0.4))
  @center = @center.max(first + @size() / 2).min(last - @size() / 2)
}
