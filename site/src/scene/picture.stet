// Draws a frame, from back to front.
import browser
import gpu { Buffer }
import graphics { Fragment, Frame, RenderPass, Texture }
import shading { Camera2d, Quad, Rgb, Rgba, Vec2, black, tanh, transparent, vec2, white }
import ../tools { Hand }
import ../town { Town, viewer }
import ../truck { Truck }
import ./barriers
import ./bay
import ./daylight { Daylight }
import ./drifters { Boat, Kite }
import ./houses { House }
import ./knowledge { Leg }
import ./lamps { Glow }
import ./land
import ./markets
import ./palette { gold }
import ./pointers { Ring }
import ./roads { Road }
import ./routes { Band }
import ./scene { Scene }
import ./signals { Bubble, Coin }
import ./stops { Stop }
import ./taptaps { TapTap }
import ./trees
import ./visitor
import ./walkers

pub fn draw(
  canvas: HTMLCanvasElement,
  scene: Scene,
  town: Town,
  hand: Hand,
  view: Camera2d,
  hour: F32,
) {
  var frame = Frame.new(canvas)

  // Shaders keep time in F32s, which would grow coarse in a page that's left open for days.
  light = Daylight.new(hour, F32(scene.time % 7200.0), view.size.y / F32(frame.height))
  (corners, trucks) = (scene.stops(), scene.trucks(town))
  closed = town.closed.keys().map(street => roads.all[street])
  unlit = frame.render_to_texture(frame.width, frame.height, transparent, (edit pass) => {
    pass.camera = view
    draw_hillside(edit pass, scene, light)
    draw_streets(edit pass, corners, routes.bands(town, trucks), light)
    layer(edit pass, closed, Road.quad, barriers.paint_hatching, light)
    draw_corners(edit pass, corners, light)
    layer(edit pass, scene.people_outdoors(), walkers.quad, walkers.paint, light)
    layer(edit pass, closed, barriers.quad, barriers.paint, light)
    layer(edit pass, trucks.sorted_by(truck => truck.pose.at.y), TapTap.quad, TapTap.paint, light)
  })

  // Pools of light are soft, so a small texture will do for them.
  known = hand.followed.map(id => knowledge.known_roads(town.drivers[id].truck)) else []
  mist = scene.mist
  glow = frame.render_to_texture(640, 360, transparent, (edit pass) => {
    pass.camera = view
    layer(edit pass, known, knowledge.clearing_quad, knowledge.paint_clearing, light)
    layer(edit pass, lamps.glows(corners, trucks), Glow.quad, Glow.paint, light)
  })

  frame.render_to_screen(black, (edit pass) => {
    pass.camera = view
    pass.fill(pixel => {
      at = pixel.position_2d()
      ashore = lit(unlit, glow, pixel.uv, light)
      thickness = mist * (1 - glow.sample(pixel.uv).a)
      if at.y < land.shore_y - 6 { return knowledge.misted(ashore, at, thickness, light) }
      mirrored = (bay.reflected(at, light.time) - view.top_left) / view.size
      bay.color_at(at, ashore, lit(unlit, glow, mirrored, light), light)
    })

    layer(edit pass, drifters.boats(light.time), Boat.quad, Boat.paint, light)
    if hand.followed is some(id) {
      draw_plans(edit pass, town.drivers[id].truck, trucks[id], light)
    }

    draw_signals(edit pass, scene, light)
    draw_hand(edit pass, hand, trucks, light)
    draw_viewer(edit pass, scene, town, light)
  })
}

// Whatever shines by itself is above 1 in the unlit scene, and the lamps add nothing to that.
fn lit(unlit: Texture, glow: Texture, uv: Vec2, light: Daylight) -> Rgb {
  color = unlit.sample(uv).rgb()
  color * light.ambient + color.min(white) * glow.sample(uv).rgb().map(tanh)
}

fn draw_hillside(edit pass: RenderPass, scene: Scene, light: Daylight) {
  pass.fill(pixel => land.color_at(pixel.position_2d(), light))
  layer(edit pass, drifters.kites(light), Kite.quad, Kite.paint, light)
  layer(edit pass, scene.mangoes, trees.mango_quad, trees.paint_mango, light)
  layer(edit pass, scene.houses(), House.quad, House.paint, light)
  layer(edit pass, scene.palms, trees.palm_quad, trees.paint_palm, light)
}

fn draw_streets(edit pass: RenderPass, corners: [Stop], bands: [Band], light: Daylight) {
  paved = roads.all.filter(road => road.surface != :stairs)
  layer(edit pass, roads.all, Road.quad, Road.paint_footing, light)
  layer(edit pass, paved, Road.quad, Road.paint_curb, light)
  layer(edit pass, paved, Road.quad, Road.paint_surface, light)
  layer(edit pass, bands, Band.quad, Band.paint, light)
  layer(edit pass, corners, Stop.rosette_quad, Stop.paint_rosette, light)
}

fn draw_corners(edit pass: RenderPass, corners: [Stop], light: Daylight) {
  flowering = corners.filter(stop => stop.tree_size() > 0)
  layer(edit pass, corners, lamps.post_quad, lamps.paint_post, light)
  layer(edit pass, flowering, Stop.tree_quad, Stop.paint_tree, light)
  layer(edit pass, flowering, Stop.bunting_quad, Stop.paint_bunting, light)
  layer(edit pass, corners.filter(stop => stop.market > 0), markets.quad, markets.paint, light)
}

// The followed truck is painted again, so that it's over the mist and the rings.
fn draw_plans(edit pass: RenderPass, truck: Truck, painted: TapTap, light: Daylight) {
  layer(edit pass, knowledge.demand_rings(truck), Ring.quad, Ring.paint, light)
  layer(edit pass, knowledge.legs(truck, painted.pose.at.x), Leg.quad, Leg.paint, light)
  layer(edit pass, [painted], TapTap.quad, TapTap.paint, Daylight { ..light, ambient: white })
}

fn draw_signals(edit pass: RenderPass, scene: Scene, light: Daylight) {
  raised = scene.bubbles.filter(bubble => bubble.calling + bubble.honking > 0)
  layer(edit pass, raised, Bubble.quad, Bubble.paint, light)
  layer(edit pass, scene.coins, Coin.quad, Coin.paint, light)
}

fn draw_hand(edit pass: RenderPass, hand: Hand, trucks: [TapTap], light: Daylight) {
  var rings = List<Ring>(), outlined = List<Road>()
  match hand.target {
    some(:corner(corner)) => rings.push(Ring { at: roads.place_of(corner), radius: 36 })
    some(:street(street)) => outlined.push(roads.all[street])
    some(:truck(id)) => rings.push(Ring { at: trucks[id].place(vec2(0, -18)), radius: 62 })
    none => {}
  }

  if hand.start is some(start) {
    rings.push(Ring { at: roads.place_of(start), radius: 30, color: gold })
  }

  layer(edit pass, rings, Ring.quad, Ring.paint, light)
  layer(edit pass, outlined, Road.quad, pointers.paint_road, light)
}

fn draw_viewer(edit pass: RenderPass, scene: Scene, town: Town, light: Daylight) {
  (you, parasol) = (town.people[viewer], scene.parasol(town) else return)
  if you.doing != :idle {
    layer(edit pass, [roads.place_of(you.destination())], visitor.quad, visitor.paint_flag, light)
  }

  layer(edit pass, [parasol], visitor.quad, visitor.paint_parasol, light)
}

// Paints some things of one kind, each inside its own quad.
inline fn layer<T: Plain>(
  edit pass: RenderPass,
  things: [T],
  quad: pure fn(T) -> Quad,
  paint: pure fn(T, Fragment, Daylight) -> Rgba?,
  light: Daylight,
) {
  pass.draw_quads(
    Buffer.of(things),
    :premultiplied,
    quad,
    (pixel, thing) => paint(thing, pixel, light),
  )
}
