// The picture of the town, which is drawn from back to front.
import browser
import gpu { Buffer }
import graphics { Fragment, Frame, RenderPass, Texture }
import shading { Camera2d, Rgb, black, transparent }
import ./bay
import ./daylight { Daylight }
import ./land
import ./roads

// `time` is in seconds. It runs on while the town is paused.
pub type Scene { time: F64 = 0.0 }

pub fn Scene.new() -> Scene { Scene {} }

pub fn Scene.step(edit self, seconds: F32) { @time += seconds }

pub fn Scene.draw(self, canvas: HTMLCanvasElement, view: Camera2d, hour: F32) {
  var frame = Frame.new(canvas)

  // Shaders keep time in F32s, which would grow coarse in a page that's left open for days.
  light = Daylight.new(hour, F32(@time % 7200.0), view.size.y / F32(frame.height))
  unlit = frame.render_to_texture(frame.width, frame.height, transparent, (edit pass) => {
    pass.camera = view
    pass.fill(pixel => land.color_at(pixel.position_2d(), light))
    draw_streets(edit pass, light)
  })

  frame.render_to_screen(black, (edit pass) => {
    pass.camera = view
    pass.fill(pixel => {
      at = pixel.position_2d()
      lit = unlit.sample(pixel.uv).rgb() * light.ambient
      if at.y < land.shore_y - 6 { return lit }
      mirrored = (bay.reflected(at, light.time) - view.top_left) / view.size
      bay.color_at(at, lit, unlit.sample(mirrored).rgb() * light.ambient, light)
    })
  })
}

fn draw_streets(edit pass: RenderPass, light: Daylight) {
  paved = Buffer.of(roads.all.filter(road => road.surface != :stairs))
  pass.draw_quads(
    Buffer.of(roads.all),
    :premultiplied,
    road => road.quad(),
    (pixel, road) => road.paint_footing(pixel, light),
  )
  pass.draw_quads(
    paved,
    :premultiplied,
    road => road.quad(),
    (pixel, road) => road.paint_curb(pixel, light),
  )
  pass.draw_quads(
    paved,
    :premultiplied,
    road => road.quad(),
    (pixel, road) => road.paint_surface(pixel, light),
  )
}
