// Draws a frame: the city as it would be in white light, then its lamps, and then the two together.
import browser
import gpu { Buffer }
import graphics { Fragment, Frame, RenderPass, Texture }
import shading { Camera2d, Quad, Rgb, Rgba, Vec2, black, tanh, transparent, vec2, white }
import ../tools { Hand }
import ../town { Town }
import ./barriers { Barrier }
import ./bay
import ./daylight { Daylight }
import ./drifters { Boat, Kite }
import ./houses { House }
import ./knowledge
import ./lamps { Glow }
import ./land
import ./layers { layer }
import ./markets
import ./overlay
import ./roads { Road }
import ./routes { Band }
import ./scene { Scene }
import ./stops { Stop }
import ./taptaps { TapTap }
import ./trees
import ./walkers

pub fn draw(
  canvas: HTMLCanvasElement,
  scene: Scene,
  town: Town,
  hand: Hand,
  view: Camera2d,
  hour: F32,
) {
  var frame = Frame.new(canvas)

  // Shaders keep time in F32s, which would grow coarse in a page that's left open for days.
  light = Daylight.new(hour, F32(scene.time % 7200.0), view.size.y / F32(frame.height))
  unlit = frame.render_to_texture(frame.width, frame.height, transparent, (edit pass) => {
    pass.camera = view
    draw_city(edit pass, scene, town, light)
  })

  // Pools of light are soft, so a small texture will do for them.
  glow = frame.render_to_texture(640, 360, transparent, (edit pass) => {
    pass.camera = view
    draw_glow(edit pass, scene, town, light)
  })

  frame.render_to_screen(black, (edit pass) => {
    pass.camera = view
    draw_lit(edit pass, unlit, glow, scene.mist, light)
    layer(edit pass, drifters.boats(light.time), Boat.quad, Boat.paint, light)
    draw_routes(edit pass, scene, town, hand, unlit, glow, light)
    overlay.draw(edit pass, scene, town, hand, light)
  })
}

// ## The city, from back to front

fn draw_city(edit pass: RenderPass, scene: Scene, town: Town, light: Daylight) {
  (corners, trucks) = (scene.stops(), scene.trucks(town))
  barred = scene.barriers(town)
  draw_hillside(edit pass, scene, light)
  draw_streets(edit pass, corners, routes.bands(town, trucks), light)
  layer(edit pass, barred.map(one => one.road), Road.quad, barriers.paint_hatching, light)
  draw_corners(edit pass, corners, light)
  layer(edit pass, scene.people_outdoors(), walkers.quad, walkers.paint, light)
  layer(edit pass, barred.filter(one => not one.is_open), Barrier.quad, Barrier.paint, light)
  layer(edit pass, trucks.sorted_by(truck => truck.pose.at.y), TapTap.quad, TapTap.paint, light)

  // Open planks go in front of the trucks, so that one that stands there doesn't hide them.
  layer(edit pass, barred.filter(one => one.is_open), Barrier.quad, Barrier.paint, light)
}

fn draw_hillside(edit pass: RenderPass, scene: Scene, light: Daylight) {
  pass.fill(pixel => land.color_at(pixel.position_2d(), light))
  layer(edit pass, drifters.kites(light), Kite.quad, Kite.paint, light)
  layer(edit pass, scene.mangoes, trees.mango_quad, trees.paint_mango, light)
  layer(edit pass, scene.houses(), House.quad, House.paint, light)
  layer(edit pass, scene.palms, trees.palm_quad, trees.paint_palm, light)
}

fn draw_streets(edit pass: RenderPass, corners: [Stop], bands: [Band], light: Daylight) {
  paved = roads.all.filter(road => road.surface != :stairs)
  layer(edit pass, roads.all, Road.quad, Road.paint_footing, light)
  layer(edit pass, paved, Road.quad, Road.paint_curb, light)
  layer(edit pass, paved, Road.quad, Road.paint_surface, light)
  layer(edit pass, bands, Band.quad, Band.paint, light)
  layer(edit pass, corners, Stop.rosette_quad, Stop.paint_rosette, light)
}

fn draw_corners(edit pass: RenderPass, corners: [Stop], light: Daylight) {
  flowering = corners.filter(stop => stop.is_flowering())
  layer(edit pass, corners, lamps.post_quad, lamps.paint_post, light)
  layer(edit pass, flowering, Stop.tree_quad, Stop.paint_tree, light)
  layer(edit pass, flowering, Stop.bunting_quad, Stop.paint_bunting, light)
  layer(edit pass, corners.filter(stop => stop.market > 0), markets.quad, markets.paint, light)
}

// ## Light and mist

// The texture's color is the lamps' light, and its alpha is how clear of mist each place is.
fn draw_glow(edit pass: RenderPass, scene: Scene, town: Town, light: Daylight) {
  if scene.mist > 0 {
    known = knowledge.known_roads(town.drivers[scene.last_followed].truck)
    layer(edit pass, known, knowledge.clearing_quad, knowledge.paint_clearing, light)
  }

  if light.night > 0 {
    layer(edit pass, lamps.glows(scene.stops(), scene.trucks(town)), Glow.quad, Glow.paint, light)
  }
}

fn draw_lit(edit pass: RenderPass, unlit: Texture, glow: Texture, mist: F32, light: Daylight) {
  view = pass.camera
  pass.fill(pixel => {
    at = pixel.position_2d()
    var color = lit(unlit, glow, pixel.uv, light)
    if at.y > land.shore_y - 6 {
      mirrored = (bay.reflected(at, light.time) - view.top_left) / view.size
      color = bay.color_at(at, color, lit(unlit, glow, mirrored, light), light)
    }

    in_mist(color, glow, pixel.uv, mist, light)
  })
}

// Routes go over the night and the mist, and so over the whole city. Whatever has to show over a
// route is then uncovered again.
fn draw_routes(
  edit pass: RenderPass,
  scene: Scene,
  town: Town,
  hand: Hand,
  unlit: Texture,
  glow: Texture,
  light: Daylight,
) {
  if hand.start is none and hand.followed is none { return }
  (trucks, mist) = (scene.trucks(town), scene.mist)
  if hand.start is some(start) {
    overlay.draw_routes(edit pass, start, town, light)
    uncover(edit pass, trucks, TapTap.quad, TapTap.paint, unlit, glow, mist, light)
  }

  if hand.followed is some(id) {
    overlay.draw_round(edit pass, town.drivers[id].truck, trucks[id], light)
  }

  barred = scene.barriers(town)
  closed = barred.map(one => one.road)
  uncover(edit pass, closed, Road.quad, barriers.paint_hatched_area, unlit, glow, mist, light)
  uncover(edit pass, barred, Barrier.quad, Barrier.paint, unlit, glow, mist, light)
}

// Puts back the lit city in the shape of each of these things.
inline fn uncover<T: Plain>(
  edit pass: RenderPass,
  things: [T],
  quad: pure fn(T) -> Quad,
  paint: pure fn(T, Fragment, Daylight) -> Rgba?,
  unlit: Texture,
  glow: Texture,
  mist: F32,
  light: Daylight,
) {
  size = vec2(F32(unlit.width), F32(unlit.height))
  pass.draw_quads(Buffer.of(things), :alpha, quad, (pixel, thing) => {
    painted = try paint(thing, pixel, light)
    uv = vec2(pixel.x, pixel.y) / size
    in_mist(lit(unlit, glow, uv, light), glow, uv, mist, light).with_alpha(painted.a)
  })
}

fn in_mist(color: Rgb, glow: Texture, uv: Vec2, mist: F32, light: Daylight) -> Rgb {
  knowledge.misted(color, mist * (1 - glow.sample(uv).a), light)
}

// Whatever shines by itself is above 1 in the unlit scene, and the lamps add nothing to that.
fn lit(unlit: Texture, glow: Texture, uv: Vec2, light: Daylight) -> Rgb {
  color = unlit.sample(uv).rgb()
  color * light.ambient + color.min(white) * glow.sample(uv).rgb().map(tanh)
}
