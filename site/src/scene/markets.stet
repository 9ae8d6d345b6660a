// A market is a little red iron hall with two towers, and a stall under a parasol on each side.
import graphics { Fragment }
import shading { Quad, Rgba, Vec2, floor, sin, srgb, vec2 }
import ./daylight { Daylight }
import ./palette { bright, cream, gold, ink, lamplight, wood }
import ./shapes { Sketch, box, ellipse, mirrored, tile }
import ./stops { Stop }

const iron = srgb(0xd92b2b)
const copper = srgb(0x11876b)

pub fn quad(stop: Stop) -> Quad { Quad.rectangle(stop.at + vec2(0, -52), vec2(170, 104), 0) }

// Whether a place is on a market that stands at `ground`. The pennants don't count, since they can
// reach the corner behind.
pub fn covers(ground: Vec2, place: Vec2) -> Bool {
  at = mirrored(place - ground + vec2(0, 11))
  stalls = box(at + vec2(0, 20), vec2(79, 20))
  hall = box(at + vec2(0, 24), vec2(46, 24))
  clock = box(at + vec2(0, 46), vec2(17, 10))
  tower = box(at - vec2(19, -53), vec2(8, 21))
  min(min(stalls, hall), min(clock, tower)) <= 0
}

pub fn paint(stop: Stop, pixel: Fragment, light: Daylight) -> Rgba? {
  // It springs up a little too far, and settles.
  size = max(stop.market + sin(stop.market * 3.14) * 0.25, 0.01)
  at = (pixel.position_2d() - stop.at + vec2(0, 11)) / size
  var sketch = Sketch { at: mirrored(at), grain: light.grain / size }
  paint_hall(edit sketch, light)
  paint_tower(edit sketch, light.time)
  paint_stall(edit sketch, stop.luck + shading.step(0, at.x) * 0.375)
  sketch.finish()
}

fn paint_hall(edit sketch: Sketch, light: Daylight) {
  at = sketch.at
  walls = box(at + vec2(0, 17), vec2(40, 17))
  roof = max(box(at + vec2(0, 40), vec2(46, 7)), (at.x - 46 - (at.y + 33) * 0.9) * 0.7)
  sketch.fill(min(walls, roof) - 1.2, ink)
  sketch.fill(walls, iron)
  arch = box(vec2(tile(at.x, 16), at.y + 8), vec2(5.6, 18), 5.6)
  sketch.fill(max(arch - 1.2, walls), cream)
  sketch.fill(max(arch, walls), (iron * 0.16).mix(light.shining(lamplight), light.night))
  sketch.fill(roof, copper * (1 + sin(at.x * 1.5) * 0.15))

  sketch.box(vec2(0, -46), vec2(17, 10), iron)
  sketch.disc(vec2(0, -47), 7.2, ink)
  sketch.disc(vec2(0, -47), 6.2, cream.mix(light.shining(cream), light.night))
  sketch.line(vec2(0, -47), vec2(3, -50), 0.6, ink)
}

fn paint_tower(edit sketch: Sketch, time: F32) {
  at = sketch.at - vec2(19, -48)
  shaft = box(at, vec2(5.5, 15))
  dome = max(ellipse(at + vec2(0, 16), vec2(7, 10)), at.y + 15)
  sketch.fill(min(shaft, dome) - 1.1, ink)
  sketch.fill(shaft, iron)
  sketch.fill(box(at + vec2(0, 7), vec2(2, 4), 2), cream)
  sketch.fill(dome, copper)
  sketch.fill(box(at + vec2(0, 15), vec2(7.5, 1.1), 1), gold)
  sketch.fill(box(at + vec2(0, 31), vec2(0.6, 5)), ink)
  flag = at + vec2(0, 33 + sin(at.x * 0.7 - time * 6) * 0.8)
  sketch.fill(max(flag.y.abs() - 3 + flag.x * 0.3, -flag.x), gold)
}

fn paint_stall(edit sketch: Sketch, luck: F32) {
  at = sketch.at - vec2(58, 0)
  sketch.fill(box(at + vec2(0, 15), vec2(0.8, 15)), wood)
  fruit = max(vec2(tile(at.x, 4.4), at.y + 10.5).length() - 2.4, at.x.abs() - 11)
  sketch.fill(fruit, bright(floor(at.x / 8.8 + 0.25) * 0.25 + 0.125))
  sketch.fill(box(at + vec2(0, 4.5), vec2(13, 4.5), 1), wood * 1.8)

  canopy = max(ellipse(at + vec2(0, 26), vec2(20, 13)), at.y + 26 - sin(at.x * 0.6).abs() * 2)
  gore = sin(at.x / max(at.y + 42, 1) * 7.5)
  sketch.fill(canopy - 1, ink)
  sketch.fill(canopy, bright(luck).mix(cream, sketch.cover(gore * 2)))
}
