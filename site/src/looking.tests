// Helpers for the tests that open the page with a GPU and look at its picture.
import shading { Vec2, vec2 }
import test_tabs { BrowserTab, TestColor, css, open_blank_tab, wait }
import ./tools { Tool }
import ./world { World }

const frame_time = 100ms

// The page, and a twin of its world that's kept in step with it. The town runs the same way every
// time, so the twin says where each thing ought to be in the picture.
pub data Showing { tab: BrowserTab, twin: World, width: Int, height: Int, speed: F32 = 1 }

// At the usual size the whole city just fits, and a pixel is a pace and a half. Drawing in software
// is slow, so it's off until a test asks to `look`.
pub fn open_town(width: Int = 1280, height: Int = 720, has_touch: Bool = false) -> Showing {
  tab = open_blank_tab()
  tab.add_gpu()
  if has_touch { tab.add_touch_screen() }
  tab.resize(width, height)
  tab.set_frame_rate(10)
  tab.visit("/")
  tab.set_gpu_drawing(false)

  // This puts each later step of a test just after a frame.
  wait(10ms)
  Showing { tab, twin: World.new(1, F32(width) / F32(height)), width, height }
}

pub fn Showing.run(edit self, frames: Int) {
  wait(frame_time * frames)
  for _ in 0..frames { @twin.step(0.1, @speed) }
}

pub fn Showing.look(edit self) {
  @tab.set_gpu_drawing(true)
  @run(2)
  @tab.set_gpu_drawing(false)
}

// The color at a place in the city.
pub fn Showing.color(self, at: Vec2) -> TestColor {
  (x, y) = @pixel_of(at)
  @tab.color_at(css("canvas"), x, y)
}

fn Showing.in_window(self, at: Vec2) -> Vec2 {
  view = @twin.camera.view()
  (at - view.top_left) / view.size
}

pub fn Showing.pixel_of(self, at: Vec2) -> (F64, F64) {
  (F64(@in_window(at).x) * F64(@width), F64(@in_window(at).y) * F64(@height))
}

pub fn Showing.toggle_pause(edit self) {
  @tab.click("Pause")
  @speed = if @speed == 0 { 1 } else { 0 }
}

pub fn Showing.zoom_in(edit self) {
  @tab.press("+")
  @twin.apply(:drag(vec2(0.5, 0.5), vec2(0.5, 0.5), 2))
  @run(1)
}

// Presses Fast forward, and runs the town on by about this many seconds.
pub fn Showing.hurry(edit self, seconds: Int) {
  @tab.click("Fast forward")
  @speed = 4
  @run(seconds * 10 / 4)
  @tab.click("Fast forward")
  @speed = 1
}

// Whether a color is close to one that's written as in CSS.
pub fn is_like(seen: TestColor, hex: u32) -> Bool { difference(seen, hex) <= 24 }

// The same for paint that lets some of the road show through.
pub fn is_tinted(seen: TestColor, hex: u32) -> Bool { difference(seen, hex) <= 75 }

fn difference(seen: TestColor, hex: u32) -> Int {
  (red, green, blue) = (Int(hex >> 16), Int((hex >> 8) & 255), Int(hex & 255))
  max((seen.r - red).abs(), max((seen.g - green).abs(), (seen.b - blue).abs()))
}

fn spread(seen: TestColor) -> Int {
  max(seen.r, max(seen.g, seen.b)) - min(seen.r, min(seen.g, seen.b))
}

pub fn is_vivid(seen: TestColor) -> Bool { spread(seen) > 70 }

pub fn is_pale(seen: TestColor) -> Bool { spread(seen) < 40 and seen.r > 140 }

// ## Using the tools

pub fn Showing.take_up(edit self, tool: Tool) {
  @tab.click(tool.label)
  @twin.apply(:take_up(tool))
  @run(1)
}

pub fn Showing.point(edit self, at: Vec2) {
  (x, y) = @pixel_of(at)
  @tab.point_at(css("canvas"), x, y)
  @twin.apply(:point(@in_window(at)))
  @run(1)
}

pub fn Showing.tap(edit self, at: Vec2) {
  @point(at)
  @tab.pointer_down()
  @tab.pointer_up()
  @twin.apply(:tap(@in_window(at)))
  @run(1)
}

pub fn Showing.prompt(self) -> Text { @tab.texts(css(".prompt")).join("") }

// Runs the town until a condition will hold by the end of a `look`, and then looks.
pub fn Showing.look_when(edit self, condition: fn(World) -> Bool) {
  var ahead = copy @twin, frames = 0
  for _ in 0..2 { ahead.step(0.1, @speed) }
  while not condition(ahead) {
    ahead.step(0.1, @speed)
    frames += 1
    expect frames < 1200
  }

  @run(frames)
  @look()
}
