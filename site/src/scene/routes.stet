// The routes that the trucks paint. Each street has a stripe for every truck that has carried
// riders along it lately, and a stripe is wider the more it has carried. The routes that light up
// for a corner's card are in highlights.stet.
import graphics { Fragment }
import shading { Quad, Rgb, Rgba, Vec2, mix, noise, smoothstep, srgb, vec2 }
import ../city
import ../liveries { Livery }
import ../marks { full_paint }
import ../purses { driver_count }
import ../town { Town }
import ./daylight { Daylight }
import ./roads { Road }
import ./taptaps { TapTap }

const widest_stripe: F32 = 11
const widest_band: F32 = 21

const colors: List<Rgb> = Livery.all.map(livery => srgb(livery.body))

// A truck on the street is adding `fresh` to its stripe's `width`, on the side of `brush_x` that it
// has left behind. `facing` is 1 if it's going right, and -1 if it's going left.
pub data Stripe { width: F32 = 0, fresh: F32 = 0, brush_x: F32 = 0, facing: F32 = 1 }

pub data Band { road: Road, stripes: [Stripe; 12] }

// Many thin stripes would blur into mud, so each is measured from the fifth heaviest coat on its
// street, and only four can show.
fn faintest_of(coats: [Int]) -> Int { max(coats.sorted()[driver_count - 5], full_paint / 16) }

fn width_of(coat: Int, faintest: Int) -> F32 {
  share = F32(max(coat - faintest, 0)) / F32(full_paint - faintest + 1)
  widest_stripe * share.sqrt()
}

pub fn bands(town: Town, trucks: [TapTap]) -> List<Band> {
  var all = List.filled_by(city.street_count, street => {
    var stripes = [Stripe {}; 12]
    faintest = faintest_of(town.marks.paint[street])
    for id, coat in town.marks.paint[street] { stripes[id].width = width_of(coat, faintest) }
    Band { road: roads.all[street], stripes }
  })

  for id, driver in town.drivers {
    street = driver.truck.next_street() else continue
    if driver.truck.progress == 0 { continue }
    edit stripe = all[street].stripes[id]
    coat = town.marks.next_coat(street, id, driver.truck.riders.size)
    stripe.fresh = width_of(coat, faintest_of(town.marks.paint[street])) - stripe.width
    stripe.brush_x = trucks[id].pose.at.x
    stripe.facing = if city.streets[street].from == driver.truck.corner { 1 } else { -1 }
  }

  all.filter(band => band.stripes.any(stripe => stripe.width + stripe.fresh > 0))
}

fn Stripe.width_at(self, x: F32) -> F32 {
  @width + @fresh * smoothstep(-35, 0, (@brush_x - x) * @facing)
}

pub fn Band.quad(self) -> Quad { @road.quad() }

pub fn Band.paint(self, pixel: Fragment, light: Daylight) -> Rgba? {
  var sketch = light.sketch(pixel, Vec2.zero())
  (x, offset) = (sketch.at.x, @road.offset(sketch.at))
  if offset.abs() > roads.half_width or x < @road.from.x or x > @road.to.x { return none }

  // The stripes lie side by side, and are squeezed if there are too many for the road.
  var total: F32 = 0.001
  for id in 0..driver_count { total += @stripes[id].width_at(x) }
  squeeze = min(widest_band / total, 1)
  var edge = total * squeeze / -2
  for id in 0..driver_count {
    next_edge = edge + @stripes[id].width_at(x) * squeeze
    sketch.color += colors[id].opaque()
      * (sketch.cover(offset - next_edge) - sketch.cover(offset - edge))
    edge = next_edge
  }

  // The road shows through the brush's bristles, and the paint holds a little light after dark.
  sketch.color = sketch.color * light.shining(light.ambient.max(shading.gray(0.3))).opaque()
  sketch.finish(mix(0.88, 1, noise(vec2(x / 16, offset * 0.9))))
}
