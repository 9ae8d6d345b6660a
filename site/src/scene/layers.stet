// The picture is built up in layers, each of which is one kind of thing and one shader.
import gpu { Buffer }
import graphics { Fragment, RenderPass }
import shading { Quad, Rgba }
import ./daylight { Daylight }

// Paints some things of one kind, each inside its own quad.
pub inline fn layer<T: Plain>(
  edit pass: RenderPass,
  things: [T],
  quad: pure fn(T) -> Quad,
  paint: pure fn(T, Fragment, Daylight) -> Rgba?,
  light: Daylight,
) {
  pass.draw_quads(
    Buffer.of(things),
    :premultiplied,
    quad,
    (pixel, thing) => paint(thing, pixel, light),
  )
}
