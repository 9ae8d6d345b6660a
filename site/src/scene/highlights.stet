// What's shown of a corner that the viewer has picked, and of a driver that they're following. It
// goes over the night and the mist, and so over the whole city. Whatever in the city has to show
// over it is then uncovered again.
import graphics { Fragment, RenderPass }
import shading { Rgba, Vec2, sin, white }
import ../city { CornerId }
import ../outlook
import ../tools { Hand }
import ../town { Town }
import ../ways
import ./barriers { Barrier }
import ./daylight { Daylight }
import ./knowledge { Leg }
import ./layers { layer }
import ./lighting { LitCity }
import ./palette { gold, ink }
import ./pointers { Ring, ring_round }
import ./roads { Road }
import ./scene { Scene }
import ./taptaps { TapTap }

// From back to front.
pub fn draw(edit pass: RenderPass, scene: Scene, town: Town, hand: Hand, lit: LitCity) {
  if hand.start is none and hand.followed is none { return }
  (trucks, light) = (scene.trucks(town), lit.light)

  // The picked corner's routes light up, and every truck shows over them.
  if hand.start is some(start) {
    layer(edit pass, roads_taken_from(start, town), Road.quad, paint_lit_road, light)
    lit.uncover(edit pass, trucks, TapTap.quad, TapTap.paint)
  }

  // Arrows mark the rest of the followed driver's round.
  if hand.followed is some(id) {
    legs = knowledge.legs(town.drivers[id].truck, trucks[id].pose.at.x)
    layer(edit pass, legs, Leg.quad, Leg.paint, light)
  }

  // Hatching and planks show over all of that, so that a closed street never looks open.
  barred = scene.barriers(town)
  lit.uncover(edit pass, barred.map(one => one.road), Road.quad, barriers.paint_hatched_area)
  lit.uncover(edit pass, barred, Barrier.quad, Barrier.paint)

  // Rings mark where that driver expects riders, and their truck goes on top, in full light.
  if hand.followed is some(id) {
    rings = knowledge.demand_rings(town.drivers[id].truck) + [ring_round(trucks[id])]
    layer(edit pass, rings, Ring.quad, Ring.paint, light)
    layer(edit pass, [trucks[id]], TapTap.quad, TapTap.paint, Daylight { ..light, ambient: white })
  }
}

// The streets of the routes that a corner's card lists, each just once.
fn roads_taken_from(corner: CornerId, town: Town) -> List<Road> {
  routes = outlook.ends_from(corner, town.departures.recall()).flat_map(end => end.routes)
  streets = Set.of(routes.flat_map(route => ways.streets_along(corner, route)))
  streets.keys().map(street => roads.all[street])
}

// A lit road has a line of light down its middle.
fn paint_lit_road(road: Road, pixel: Fragment, light: Daylight) -> Rgba? {
  var sketch = light.sketch(pixel, Vec2.zero())
  edge = road.distance(sketch.at)
  sketch.fill(edge - 15, gold, 0.5 + sin(light.time * 5) * 0.08)
  sketch.fill(edge - 7, ink)
  sketch.fill(edge - 5, gold)
  sketch.fill(edge - 1.5, white)
  sketch.finish()
}
