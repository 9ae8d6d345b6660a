// The outlines that show what the viewer's tool would act on. They're drawn after the scene has
// been lit, so they're as bright by night as by day.
import graphics { Fragment }
import shading { Quad, Rgb, Rgba, Vec2, sin, vec2, white }
import ./daylight { Daylight }
import ./palette { gold, ink }
import ./roads { Road }
import ./shapes { Sketch, ellipse }

// A ring that lies on the ground.
pub data Ring { at: Vec2, radius: F32, color: Rgb = white }

pub fn Ring.quad(self) -> Quad { Quad.rectangle(@at, vec2(2, 1.3) * (@radius + 12), 0) }

pub fn Ring.paint(self, pixel: Fragment, light: Daylight) -> Rgba? {
  var sketch = light.sketch(pixel, @at)
  radius = @radius + sin(light.time * 5) * 1.5
  outline(edit sketch, ellipse(sketch.at, vec2(radius, radius * 0.6)), @color)
  sketch.finish()
}

pub fn paint_road(road: Road, pixel: Fragment, light: Daylight) -> Rgba? {
  var sketch = light.sketch(pixel, Vec2.zero())
  outline(edit sketch, road.distance(sketch.at) - roads.half_width, white)
  sketch.finish()
}

// A street on one of a corner's remembered routes has a line of light down its middle.
pub fn paint_lit_road(road: Road, pixel: Fragment, light: Daylight) -> Rgba? {
  var sketch = light.sketch(pixel, Vec2.zero())
  edge = road.distance(sketch.at)
  sketch.fill(edge - 15, gold, 0.5 + sin(light.time * 5) * 0.08)
  sketch.fill(edge - 7, ink)
  sketch.fill(edge - 5, gold)
  sketch.fill(edge - 1.5, white)
  sketch.finish()
}

fn outline(edit sketch: Sketch, edge: F32, color: Rgb) {
  sketch.fill(edge, color, 0.2)
  sketch.fill(edge.abs() - 3.2, ink)
  sketch.fill(edge.abs() - 1.9, color)
}
