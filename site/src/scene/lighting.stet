// Lights the city, which has been drawn as it would be in white light, and lays the mist over it.
import gpu { Buffer }
import graphics { Fragment, RenderPass, Texture }
import shading { Quad, Rgb, Rgba, Vec2, tanh, vec2, white }
import ./bay
import ./daylight { Daylight }
import ./knowledge
import ./land

// `unlit` is the city in white light. The color of `glow` is the lamps' light, and its alpha is how
// clear of mist each place is. `mist` is how thick that is elsewhere, from 0 to 1.
pub data LitCity { unlit: Texture, glow: Texture, mist: F32, light: Daylight }

// Fills the picture with the city, and its reflection in the bay.
pub fn LitCity.draw(self, edit pass: RenderPass) {
  view = pass.camera
  pass.fill(pixel => {
    at = pixel.position_2d()
    var color = @color_at(pixel.uv)
    if at.y > land.shore_y - 6 {
      mirrored = (bay.reflected(at, @light.time) - view.top_left) / view.size
      color = bay.color_at(at, color, @color_at(mirrored), @light)
    }

    @in_mist(color, pixel.uv)
  })
}

// Puts back the city in the shape of each of these things, over whatever has been drawn since.
pub inline fn LitCity.uncover<T: Plain>(
  self,
  edit pass: RenderPass,
  things: [T],
  quad: pure fn(T) -> Quad,
  paint: pure fn(T, Fragment, Daylight) -> Rgba?,
) {
  size = vec2(F32(@unlit.width), F32(@unlit.height))
  pass.draw_quads(Buffer.of(things), :alpha, quad, (pixel, thing) => {
    painted = try paint(thing, pixel, @light)
    uv = vec2(pixel.x, pixel.y) / size
    @in_mist(@color_at(uv), uv).with_alpha(painted.a)
  })
}

// Whatever shines by itself is above 1 in the unlit city, and the lamps add nothing to that.
fn LitCity.color_at(self, uv: Vec2) -> Rgb {
  color = @unlit.sample(uv).rgb()
  color * @light.ambient + color.min(white) * @glow.sample(uv).rgb().map(tanh)
}

fn LitCity.in_mist(self, color: Rgb, uv: Vec2) -> Rgb {
  knowledge.misted(color, @mist * (1 - @glow.sample(uv).a), @light)
}
