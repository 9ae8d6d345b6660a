// The town, its picture and the camera, which the page moves on together at each frame.
import browser
import shading { Vec2 }
import ./clock
import ./purses { DriverId }
import ./report
import ./scene/camera { Camera }
import ./scene/picture
import ./scene/scene { Scene }
import ./tools { Hand, Tool }
import ./town { Town, viewer }

// What the viewer has done since the last frame. Places run from (0, 0) to (1, 1) in the window.
pub type Input =
  | drag(from: Vec2, to: Vec2, scale: F32)
  | point(Vec2?)
  | tap(Vec2)
  | take_up(Tool)
  | follow(DriverId?)
  | take_advice
  | call_off
  | close_trip

// `lead` is how far the picture is into the town's next tick, from 0 to 1. The camera `is_tracking`
// the viewer's truck until they drag it away.
pub type World {
  pub readonly town: Town,
  pub readonly scene: Scene,
  pub readonly camera: Camera,
  pub readonly hand: Hand = Hand.new(),
  pointer: Vec2? = none,
  is_tracking: Bool = true,
  lead: F32 = 0,
}

// `aspect` is the window's width over its height.
pub fn World.new(seed: Int, aspect: F32) -> World {
  var town = Town.new(seed)
  for _ in 0..clock.opening_tick { town.step() }
  World { scene: Scene.new(town), town, camera: Camera.new(aspect) }
}

pub fn World.resize(edit self, aspect: F32) { @camera.resize(aspect) }

// Returns any news that the viewer should be told.
pub fn World.apply(edit self, input: Input) -> ignorable Text? {
  match input {
    :drag(from, to, scale) => {
      @camera.drag(from, to, scale)
      if from != to { @is_tracking = false }
    }
    :follow(driver) => (@hand.followed, @is_tracking) = (driver, true)
    :point(at) => @pointer = at
    :take_up(tool) => @hand.take_up(tool)
    :take_advice => @town.take_advice()
    :call_off => @town.call_off()
    :close_trip => if @town.people[viewer].doing == :arrived { @town.call_off() }
    :tap(at) => {
      @aim(at)
      if @hand.tool is :wave | :follow { @is_tracking = true }
      return @hand.tap(edit @town)
    }
  }

  none
}

fn World.aim(edit self, in_window: Vec2?) {
  place = in_window.map(at => @camera.place_at(at))
  @hand.point(place, @town, @scene.truck_places(), @scene.barriers(@town))
}

// `speed` is how many of the town's seconds pass in each of the viewer's. Returns the news of the
// viewer's refunds, which is gathered at each tick, since a frame can have several.
pub fn World.step(edit self, seconds: F32, speed: F32) -> ignorable List<Text> {
  var news = List<Text>()
  @lead += seconds * speed * F32(clock.ticks_per_second)
  while @lead >= 1 {
    @town.step()
    @scene.witness(@town.payments)
    if report.refund_news(@town) is some(refund) { news.push(refund) }
    @lead -= 1
  }

  // While the town is paused, the picture still settles, and the water and the trees still move.
  @scene.step(@town, @hand.followed, @lead, seconds * max(speed, 1))
  watched = if @hand.followed is none { @town.driver_of(viewer) } else { @hand.followed }
  if @is_tracking and watched is some(id) {
    @camera.drift_toward(@scene.truck_places()[id], seconds)
  }

  @aim(@pointer)
  news
}

pub fn World.draw(self, canvas: HTMLCanvasElement) {
  picture.draw(canvas, @scene, @town, @hand, @camera.view(), clock.hour(@town.tick, @lead))
}
