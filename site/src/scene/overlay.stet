// The signs that are drawn over the city once it's lit, so that neither night nor mist hides them.
import graphics { RenderPass }
import shading { vec2, white }
import ../city { CornerId }
import ../outlook
import ../tools { Hand }
import ../town { Town, viewer }
import ../truck { Truck }
import ../ways
import ./daylight { Daylight }
import ./knowledge { Leg }
import ./layers { layer }
import ./palette { gold }
import ./pointers { Ring }
import ./roads { Road }
import ./scene { Scene }
import ./signals { Bubble, Coin }
import ./taptaps { TapTap }
import ./viewer_signs

pub fn draw(edit pass: RenderPass, scene: Scene, town: Town, hand: Hand, light: Daylight) {
  trucks = scene.trucks(town)
  if hand.followed is some(id) {
    draw_plans(edit pass, town.drivers[id].truck, trucks[id], light)
  }

  draw_signals(edit pass, scene, light)
  draw_hand(edit pass, hand, trucks, light)
  draw_viewer(edit pass, scene, town, light)
}

// Lights the streets of the routes that a corner's card lists, each just once.
pub fn draw_routes(edit pass: RenderPass, corner: CornerId, town: Town, light: Daylight) {
  routes = outlook.ends_from(corner, town.departures.recall()).flat_map(end => end.routes)
  streets = Set.of(routes.flat_map(route => ways.streets_along(corner, route)))
  lit_roads = streets.keys().map(street => roads.all[street])
  layer(edit pass, lit_roads, Road.quad, pointers.paint_lit_road, light)
}

// Marks the rest of a followed truck's round with arrows.
pub fn draw_round(edit pass: RenderPass, truck: Truck, painted: TapTap, light: Daylight) {
  layer(edit pass, knowledge.legs(truck, painted.pose.at.x), Leg.quad, Leg.paint, light)
}

fn ring_round(truck: TapTap) -> Ring { Ring { at: truck.place(vec2(0, -18)), radius: 66 } }

// The followed truck is painted again, so that it's over the mist and the rings.
fn draw_plans(edit pass: RenderPass, truck: Truck, painted: TapTap, light: Daylight) {
  layer(
    edit pass,
    knowledge.demand_rings(truck) + [ring_round(painted)],
    Ring.quad,
    Ring.paint,
    light,
  )
  layer(edit pass, [painted], TapTap.quad, TapTap.paint, Daylight { ..light, ambient: white })
}

fn draw_signals(edit pass: RenderPass, scene: Scene, light: Daylight) {
  raised = scene.bubbles.filter(bubble => bubble.calling + bubble.honking > 0)
  layer(edit pass, raised, Bubble.quad, Bubble.paint, light)
  layer(edit pass, scene.coins, Coin.quad, Coin.paint, light)
}

fn draw_hand(edit pass: RenderPass, hand: Hand, trucks: [TapTap], light: Daylight) {
  var rings = List<Ring>(), outlined = List<Road>()
  match hand.target {
    some(:corner(corner)) => rings.push(Ring { at: roads.place_of(corner), radius: 36 })
    some(:street(street)) => outlined.push(roads.all[street])
    some(:truck(id)) => rings.push(ring_round(trucks[id]))
    none => {}
  }

  if hand.start is some(start) {
    rings.push(Ring { at: roads.place_of(start), radius: 30, color: gold })
  }

  layer(edit pass, rings, Ring.quad, Ring.paint, light)
  layer(edit pass, outlined, Road.quad, pointers.paint_road, light)
}

fn draw_viewer(edit pass: RenderPass, scene: Scene, town: Town, light: Daylight) {
  (you, parasol) = (town.people[viewer], scene.parasol(town) else return)
  if you.doing != :arrived {
    layer(
      edit pass,
      [roads.place_of(you.destination())],
      viewer_signs.quad,
      viewer_signs.paint_flag,
      light,
    )
  }

  // The signpost stands to one side, where the parasol won't hide it.
  if (you.advised_corner() else town.advice()?.corner) is some(corner) {
    ring = Ring { at: roads.place_of(corner), radius: 44, color: viewer_signs.green }
    layer(edit pass, [ring], Ring.quad, Ring.paint, light)
    layer(edit pass, [ring.at - vec2(44, 0)], viewer_signs.quad, viewer_signs.paint_signpost, light)
  }

  layer(edit pass, [parasol], viewer_signs.quad, viewer_signs.paint_parasol, light)
}
