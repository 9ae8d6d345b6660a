// The city as one driver knows it. The streets that they've traveled stay in color while the rest
// fades into mist, and the demand in their notebook and the round that they've chosen are drawn in.
import graphics { Fragment }
import shading { Quad, Rgb, Rgba, Vec2, black, gray, smoothstep, srgb, vec2, white }
import ../city
import ../liveries
import ../notebook { one_rider }
import ../truck { Truck }
import ../ways
import ./daylight { Daylight }
import ./palette { ink }
import ./pointers { Ring }
import ./roads { Road }
import ./shapes { tile }

const mist = srgb(0x8aa8ee)

// The streets that the driver has traveled, and the one that they're on.
pub fn known_roads(truck: Truck) -> List<Road> {
  var known = truck.notebook.traveled.keys().map(street => roads.all[street])
  if truck.progress > 0 and truck.next_street() is some(street) { known.push(roads.all[street]) }
  known
}

pub fn clearing_quad(road: Road) -> Quad {
  Quad.rectangle(road.from.mix(road.to, 0.5), (road.to - road.from).abs() + vec2(140, 160), 0)
}

// This goes in the alpha of the lamps' texture, which says how clear of mist each place is.
pub fn paint_clearing(road: Road, pixel: Fragment, _: Daylight) -> Rgba? {
  black.with_alpha(smoothstep(58, 30, road.distance(pixel.position_2d() + vec2(0, 14))))
}

// Mist takes the color out of things, and leaves their shapes in shades of blue.
pub fn misted(color: Rgb, thickness: F32, light: Daylight) -> Rgb {
  faded = mist * ((color.r + color.g + color.b) * 0.22 + 0.13 - light.night * 0.11)
  color.mix(faded, thickness * 0.92)
}

// A ring at each corner, whose area is the demand that the driver expects there.
pub fn demand_rings(truck: Truck) -> List<Ring> {
  color = srgb(liveries.of(truck.driver).body).mix(white, 0.12)
  var rings = List<Ring>()
  for corner in 0..city.corner_count {
    riders = F32(truck.notebook.demand_at(corner)) / F32(one_rider)
    if riders >= 0.3 {
      rings.push(Ring { at: roads.place_of(corner), radius: 8 + riders.sqrt() * 14, color })
    }
  }

  rings
}

// One street of the round. `start_x` is where the part that's still to be driven begins.
pub data Leg { road: Road, start_x: F32, facing: F32 }

pub fn legs(truck: Truck, truck_x: F32) -> List<Leg> {
  streets = ways.streets_along(truck.corner, truck.route)
  List.filled_by(streets.size, k => {
    road = roads.all[streets[k]]
    is_rightward = city.streets[streets[k]].to == truck.route[k]
    facing: F32 = if is_rightward { 1 } else { -1 }
    start_x = if k == 0 {
      truck_x + facing * 45
    } else if is_rightward {
      road.from.x
    } else {
      road.to.x
    }

    Leg { road, start_x, facing }
  })
}

pub fn Leg.quad(self) -> Quad { @road.quad() }

// Arrowheads march along it, the way that the truck will go.
pub fn Leg.paint(self, pixel: Fragment, light: Daylight) -> Rgba? {
  var sketch = light.sketch(pixel, Vec2.zero())
  (x, across) = (sketch.at.x, @road.offset(sketch.at).abs())
  if x < @road.from.x or x > @road.to.x or (x - @start_x) * @facing < 0 { return none }
  along = x - @road.offset(sketch.at) * -@road.direction(@road.share_at(sketch.at)).y
  arrow =
    max((tile(along * @facing - light.time * 30 + across, 20).abs() - 2.6) * 0.7, across - 6.5)
  sketch.fill(arrow - 1.4, ink)
  sketch.fill(arrow, white)
  sketch.finish()
}
