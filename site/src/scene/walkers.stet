// How a person is painted. They're drawn facing right, with the origin under their feet.
import graphics { Fragment }
import shading { Quad, Rgba, black, direction, fract, mix, sin, srgb, vec2 }
import ./crowd { Figure }
import ./daylight { Daylight }
import ./looks
import ./palette { bright, cream, ink }
import ./shapes { Sketch, box, ellipse, tile }

const straw = srgb(0xe8bf6a)

pub fn quad(figure: Figure) -> Quad { Quad.rectangle(figure.at - vec2(0, 15), vec2(24, 38), 0) }

pub fn paint(figure: Figure, pixel: Fragment, light: Daylight) -> Rgba? {
  var sketch = light.sketch(pixel, figure.at)
  sketch.at = sketch.at * vec2(figure.facing, 1) / (0.92 + fract(figure.luck * 53) * 0.14)
  sketch.fill(ellipse(sketch.at, vec2(5, 1.7)), black, 0.3)

  swing = sin(figure.stride) * figure.walking
  paint_legs(edit sketch, figure, swing)
  sketch.at.y += swing.abs() * 0.7
  paint_body(edit sketch, figure)
  paint_arm(edit sketch, figure, swing, light.time)
  paint_head(edit sketch, figure)
  sketch.finish(figure.presence)
}

fn wears_dress(figure: Figure) -> Bool { fract(figure.luck * 11) < 0.55 }

fn paint_legs(edit sketch: Sketch, figure: Figure, swing: F32) {
  color = if wears_dress(figure) {
    looks.skin(figure.luck)
  } else {
    ink.mix(bright(figure.luck * 3), 0.12)
  }

  sketch.line(vec2(-0.8, -9), vec2(-1.1 + swing * 3.6, -0.8), 1.15, color)
  sketch.line(vec2(0.8, -9), vec2(1.1 - swing * 3.6, -0.8), 1.15, color)
}

fn paint_body(edit sketch: Sketch, figure: Figure) {
  (hem, flare): (F32, F32) = if wears_dress(figure) { (-4.5, 0.3) } else { (-8, 0) }
  half_width = 2.7 + max(sketch.at.y + 12, 0) * flare
  body = box(sketch.at - vec2(0, (hem - 17) / 2), vec2(half_width, (hem + 17) / 2), 1.5)
  sketch.fill(body - 0.7, ink, 0.8)
  sketch.fill(body, looks.shirt(figure.luck))
}

fn paint_arm(edit sketch: Sketch, figure: Figure, swing: F32, time: F32) {
  (hanging, raised) = (1.57 + swing * 0.6, -0.85 + sin(time * 7 + figure.luck * 90) * 0.4)
  shoulder = vec2(figure.waving * 2, -15)
  hand = shoulder + direction(mix(hanging, raised, figure.waving)) * (6 + figure.waving * 2)
  sketch.line(shoulder, hand, 0.85, looks.skin(figure.luck))
  sketch.line(shoulder, shoulder.mix(hand, 0.45), 1.2, looks.shirt(figure.luck) * 0.85)
}

// Those who are bound for market carry fruit on their heads, and the rest have a scarf or a hat.
fn paint_head(edit sketch: Sketch, figure: Figure) {
  at = sketch.at - vec2(0.3, -19.6)
  sketch.fill(at.length() - 2.8, looks.skin(figure.luck))
  if figure.has_basket {
    sketch.fill(
      max(vec2(tile(at.x, 2.8), at.y + 6.2).length() - 1.6, at.x.abs() - 4.2),
      bright(figure.luck * 5),
    )
    sketch.fill(max(ellipse(at + vec2(0, 5.8), vec2(5, 3.6)), -5.8 - at.y), straw * 0.7)
  } else if wears_dress(figure) {
    sketch.fill(
      max(at.length() - 3.2, at.y + 0.6 + at.x * 0.4),
      bright(figure.luck * 5).mix(cream, 0.3),
    )
  } else {
    sketch.fill(
      min(ellipse(at + vec2(0, 1.8), vec2(5, 0.9)), ellipse(at + vec2(0, 2.8), vec2(2.6, 1.8))),
      straw,
    )
  }
}
