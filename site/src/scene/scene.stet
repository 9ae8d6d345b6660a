// The picture of the town, which is drawn from back to front.
import browser
import gpu { Buffer }
import graphics { Fragment, Frame, RenderPass, Texture }
import shading { Camera2d, Rgb, black, exp, mix, transparent }
import ../town { Town }
import ./bay
import ./crowd { Figure }
import ./daylight { Daylight }
import ./houses
import ./land
import ./lots { Lot }
import ./roads
import ./taptaps { TapTap }
import ./traffic { Vehicle }
import ./trees
import ./walkers

// `time` is in seconds, and runs on while the town is paused. `blossom` follows the town's own
// smoothly, from 0 to 1 at each corner.
pub type Scene {
  time: F64 = 0.0,
  plots: List<houses.Plot> = houses.plots(),
  mangoes: List<Lot> = trees.mangoes(),
  palms: List<Lot> = trees.palms(),
  blossom: List<F32>,
  vehicles: List<Vehicle>,
  pub readonly figures: List<Figure>,
}

pub fn Scene.new(town: Town) -> Scene {
  Scene {
    blossom: town.marks.blossom().map(percent => F32(percent) / 100),
    vehicles: town.drivers.map(driver => Vehicle.new(driver)),
    figures: crowd.gather(town),
  }
}

// `lead` is how far the picture is into the town's next tick.
pub fn Scene.step(edit self, town: Town, lead: F32, seconds: F32) {
  @time += seconds
  traffic.follow(edit @vehicles, town.drivers, lead, seconds)
  crowd.follow(edit @figures, town, @vehicles, lead, seconds)
  for corner, percent in town.marks.blossom() {
    @blossom[corner] = mix(@blossom[corner], F32(percent) / 100, 1 - exp(-seconds))
  }
}

pub fn Scene.trucks(self, town: Town) -> List<TapTap> {
  List.filled_by(@vehicles.size, id => TapTap.new(town.drivers[id], @vehicles[id].pose))
}

pub fn Scene.draw(self, canvas: HTMLCanvasElement, town: Town, view: Camera2d, hour: F32) {
  var frame = Frame.new(canvas)

  // Shaders keep time in F32s, which would grow coarse in a page that's left open for days.
  light = Daylight.new(hour, F32(@time % 7200.0), view.size.y / F32(frame.height))
  unlit = frame.render_to_texture(frame.width, frame.height, transparent, (edit pass) => {
    pass.camera = view
    pass.fill(pixel => land.color_at(pixel.position_2d(), light))
    @draw_hillside(edit pass, light)
    draw_streets(edit pass, light)
    @draw_traffic(edit pass, town, light)
  })

  frame.render_to_screen(black, (edit pass) => {
    pass.camera = view
    pass.fill(pixel => {
      at = pixel.position_2d()
      lit = unlit.sample(pixel.uv).rgb() * light.ambient
      if at.y < land.shore_y - 6 { return lit }
      mirrored = (bay.reflected(at, light.time) - view.top_left) / view.size
      bay.color_at(at, lit, unlit.sample(mirrored).rgb() * light.ambient, light)
    })
  })
}

fn Scene.draw_hillside(self, edit pass: RenderPass, light: Daylight) {
  built = Buffer.of(@plots.map(plot => plot.house(@blossom)))
  pass.draw_quads(
    Buffer.of(@mangoes),
    :premultiplied,
    lot => trees.mango_quad(lot),
    (pixel, lot) => trees.paint_mango(lot, pixel, light),
  )
  pass.draw_quads(
    built,
    :premultiplied,
    house => house.quad(),
    (pixel, house) => house.paint(pixel, light),
  )
  pass.draw_quads(
    Buffer.of(@palms),
    :premultiplied,
    lot => trees.palm_quad(lot),
    (pixel, lot) => trees.paint_palm(lot, pixel, light),
  )
}

fn draw_streets(edit pass: RenderPass, light: Daylight) {
  paved = Buffer.of(roads.all.filter(road => road.surface != :stairs))
  pass.draw_quads(
    Buffer.of(roads.all),
    :premultiplied,
    road => road.quad(),
    (pixel, road) => road.paint_footing(pixel, light),
  )
  pass.draw_quads(
    paved,
    :premultiplied,
    road => road.quad(),
    (pixel, road) => road.paint_curb(pixel, light),
  )
  pass.draw_quads(
    paved,
    :premultiplied,
    road => road.quad(),
    (pixel, road) => road.paint_surface(pixel, light),
  )
}

fn Scene.draw_traffic(self, edit pass: RenderPass, town: Town, light: Daylight) {
  outdoors = @figures.filter(figure => figure.presence > 0).sorted_by(figure => figure.at.y)
  pass.draw_quads(
    Buffer.of(outdoors),
    :premultiplied,
    figure => walkers.quad(figure),
    (pixel, figure) => walkers.paint(figure, pixel, light),
  )

  trucks = Buffer.of(@trucks(town).sorted_by(truck => truck.pose.at.y))
  pass.draw_quads(
    trucks,
    :premultiplied,
    truck => truck.quad(),
    (pixel, truck) => truck.paint(pixel, light),
  )
}
