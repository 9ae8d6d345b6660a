// The town, its picture and the camera, which app.stet moves on together at each frame.
import browser
import ./clock
import ./scene/camera { Camera }
import ./scene/picture
import ./scene/scene { Scene }
import ./town { Town }

// The page opens this many ticks into the first morning, when the streets have filled.
const head_start = 55 * clock.ticks_per_second

// `lead` is how far the picture is into the town's next tick, from 0 to 1.
pub type World {
  pub readonly town: Town,
  pub readonly scene: Scene,
  camera: Camera = Camera.new(),
  lead: F32 = 0,
}

pub fn World.new(seed: Int) -> World {
  var town = Town.new(seed)
  for _ in 0..head_start { town.step() }
  World { scene: Scene.new(town), town }
}

// `aspect` is the window's width over its height.
pub fn World.resize(edit self, aspect: F32) { @camera.resize(aspect) }

pub fn World.step(edit self, seconds: F32) {
  @lead += seconds * F32(clock.ticks_per_second)
  while @lead >= 1 {
    @town.step()
    @lead -= 1
  }

  @scene.step(@town, @lead, seconds)
}

pub fn World.draw(self, canvas: HTMLCanvasElement) {
  minute = F32(clock.minute_of_day(@town.tick))
  picture.draw(canvas, @scene, @town, @camera.view(), minute / 60)
}
