// The rings and outlines that point things out, such as what the viewer's tool would act on.
// They're drawn after the city has been lit, so they're as bright by night as by day.
import graphics { Fragment }
import shading { Quad, Rgb, Rgba, Vec2, sin, vec2, white }
import ./daylight { Daylight }
import ./palette { ink }
import ./roads { Road }
import ./shapes { Sketch, ellipse }
import ./taptaps { TapTap }

// A ring that lies on the ground.
pub data Ring { at: Vec2, radius: F32, color: Rgb = white }

pub fn ring_round(truck: TapTap) -> Ring { Ring { at: truck.place(vec2(0, -18)), radius: 66 } }

pub fn Ring.quad(self) -> Quad { Quad.rectangle(@at, vec2(2, 1.3) * (@radius + 12), 0) }

pub fn Ring.paint(self, pixel: Fragment, light: Daylight) -> Rgba? {
  var sketch = light.sketch(pixel, @at)
  radius = @radius + sin(light.time * 5) * 1.5
  outline(edit sketch, ellipse(sketch.at, vec2(radius, radius * 0.6)), @color)
  sketch.finish()
}

pub fn paint_road(road: Road, pixel: Fragment, light: Daylight) -> Rgba? {
  var sketch = light.sketch(pixel, Vec2.zero())
  outline(edit sketch, road.distance(sketch.at) - roads.half_width, white)
  sketch.finish()
}

fn outline(edit sketch: Sketch, edge: F32, color: Rgb) {
  sketch.fill(edge, color, 0.2)
  sketch.fill(edge.abs() - 3.2, ink)
  sketch.fill(edge.abs() - 1.9, color)
}
