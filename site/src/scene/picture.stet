// Draws a frame, in five stages.
//
// 1. The city as it would be in white light, with the routes that the trucks have painted on it.
// 2. The glow of its lamps, and the clearings in a driver's mist.
// 3. The two together (lighting.stet), and the boats on the bay.
// 4. A picked corner's lit routes, and a followed driver's arrows and rings (highlights.stet).
// 5. The signs that go over everything (overlay.stet).
import browser
import graphics { Frame, RenderPass }
import shading { Camera2d, black, transparent }
import ../tools { Hand }
import ../town { Town }
import ./barriers { Barrier }
import ./daylight { Daylight }
import ./drifters { Boat, Kite }
import ./highlights
import ./houses { House }
import ./knowledge
import ./lamps { Glow }
import ./land
import ./layers { layer }
import ./lighting { LitCity }
import ./markets
import ./overlay
import ./roads { Road }
import ./routes { Band }
import ./scene { Scene }
import ./stops { Stop }
import ./taptaps { TapTap }
import ./trees
import ./walkers

pub fn draw(
  canvas: HTMLCanvasElement,
  scene: Scene,
  town: Town,
  hand: Hand,
  view: Camera2d,
  hour: F32,
) {
  var frame = Frame.new(canvas)

  // Shaders keep time in F32s, which would grow coarse in a page that's left open for days.
  light = Daylight.new(hour, F32(scene.time % 7200.0), view.size.y / F32(frame.height))
  unlit = frame.render_to_texture(frame.width, frame.height, transparent, (edit pass) => {
    pass.camera = view
    draw_city(edit pass, scene, town, light)
  })

  // Pools of light are soft, so a small texture will do for them.
  glow = frame.render_to_texture(640, 360, transparent, (edit pass) => {
    pass.camera = view
    draw_glow(edit pass, scene, town, light)
  })

  lit = LitCity { unlit, glow, mist: scene.mist, light }
  frame.render_to_screen(black, (edit pass) => {
    pass.camera = view
    lit.draw(edit pass)
    layer(edit pass, drifters.boats(light.time), Boat.quad, Boat.paint, light)
    highlights.draw(edit pass, scene, town, hand, lit)
    overlay.draw(edit pass, scene, town, hand, light)
  })
}

// ## The city, from back to front

fn draw_city(edit pass: RenderPass, scene: Scene, town: Town, light: Daylight) {
  (corners, trucks) = (scene.stops(), scene.trucks(town))
  barred = scene.barriers(town)
  draw_hillside(edit pass, scene, light)
  draw_streets(edit pass, corners, routes.bands(town, trucks), light)
  layer(edit pass, barred.map(one => one.road), Road.quad, barriers.paint_hatching, light)
  draw_corners(edit pass, corners, light)
  layer(edit pass, scene.people_outdoors(), walkers.quad, walkers.paint, light)
  layer(edit pass, barred.filter(one => not one.is_open), Barrier.quad, Barrier.paint, light)
  layer(edit pass, trucks.sorted_by(truck => truck.pose.at.y), TapTap.quad, TapTap.paint, light)

  // Open planks go in front of the trucks, so that one that stands there doesn't hide them.
  layer(edit pass, barred.filter(one => one.is_open), Barrier.quad, Barrier.paint, light)
}

fn draw_hillside(edit pass: RenderPass, scene: Scene, light: Daylight) {
  pass.fill(pixel => land.color_at(pixel.position_2d(), light))
  layer(edit pass, drifters.kites(light), Kite.quad, Kite.paint, light)
  layer(edit pass, scene.mangoes, trees.mango_quad, trees.paint_mango, light)
  layer(edit pass, scene.houses(), House.quad, House.paint, light)
  layer(edit pass, scene.palms, trees.palm_quad, trees.paint_palm, light)
}

fn draw_streets(edit pass: RenderPass, corners: [Stop], bands: [Band], light: Daylight) {
  paved = roads.all.filter(road => road.surface != :stairs)
  layer(edit pass, roads.all, Road.quad, Road.paint_footing, light)
  layer(edit pass, paved, Road.quad, Road.paint_curb, light)
  layer(edit pass, paved, Road.quad, Road.paint_surface, light)
  layer(edit pass, bands, Band.quad, Band.paint, light)
  layer(edit pass, corners, Stop.rosette_quad, Stop.paint_rosette, light)
}

fn draw_corners(edit pass: RenderPass, corners: [Stop], light: Daylight) {
  flowering = corners.filter(stop => stop.is_flowering())
  layer(edit pass, corners, lamps.post_quad, lamps.paint_post, light)
  layer(edit pass, flowering, Stop.tree_quad, Stop.paint_tree, light)
  layer(edit pass, flowering, Stop.bunting_quad, Stop.paint_bunting, light)
  layer(edit pass, corners.filter(stop => stop.market > 0), markets.quad, markets.paint, light)
}

// ## Lamps and clearings

// The texture's color is the lamps' light, and its alpha is how clear of mist each place is.
fn draw_glow(edit pass: RenderPass, scene: Scene, town: Town, light: Daylight) {
  if scene.mist > 0 {
    known = knowledge.known_roads(town.drivers[scene.last_followed].truck)
    layer(edit pass, known, knowledge.clearing_quad, knowledge.paint_clearing, light)
  }

  if light.night > 0 {
    layer(edit pass, lamps.glows(scene.stops(), scene.trucks(town)), Glow.quad, Glow.paint, light)
  }
}
