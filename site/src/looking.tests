// The helpers that the page's tests share. They open it with a GPU, do what a viewer would, and
// look at its picture and its panels.
import shading { Vec2, vec2 }
import test_tabs { BoundingBox, BrowserTab, TestColor, css, open_blank_tab, wait }
import ./city { corner_named }
import ./helpers { street_from }
import ./purses { DriverId }
import ./scene/roads { Road }
import ./tools { Tool }
import ./town { viewer }
import ./world { World }

const frame_time = 100ms

// The page, and a twin of its world that's kept in step with it. The town runs the same way every
// time, so the twin says where each thing ought to be in the picture.
pub data Showing { tab: BrowserTab, twin: World, width: Int, height: Int, speed: F32 = 1 }

// ## Opening and running

// At the usual size the whole city just fits, and a pixel is a pace and a half. Drawing in software
// is slow, so it's off until a test asks to `look`.
pub fn open_town(width: Int = 1280, height: Int = 720, has_touch: Bool = false) -> Showing {
  tab = open_blank_tab()
  tab.add_gpu()
  if has_touch { tab.add_touch_screen() }
  tab.resize(width, height)
  tab.set_frame_rate(10)
  tab.visit("/")
  tab.set_gpu_drawing(false)

  // This puts each later step of a test just after a frame.
  wait(10ms)
  Showing { tab, twin: World.new(1, F32(width) / F32(height)), width, height }
}

// The town as the page opens, before it has run on.
pub fn open_paused() -> Showing {
  var page = open_town()
  page.toggle_pause()
  page
}

pub fn Showing.run(edit self, frames: Int) {
  wait(frame_time * frames)
  for _ in 0..frames { @twin.step(0.1, @speed) }
}

pub fn Showing.look(edit self) {
  @tab.set_gpu_drawing(true)
  @run(2)
  @tab.set_gpu_drawing(false)
}

// Runs the town until a condition will hold by the end of a `look`, and then looks.
pub fn Showing.look_when(edit self, condition: fn(World) -> Bool) {
  var ahead = copy @twin, frames = 0
  for _ in 0..2 { ahead.step(0.1, @speed) }
  while not condition(ahead) {
    ahead.step(0.1, @speed)
    frames += 1
    expect frames < 1200
  }

  @run(frames)
  @look()
}

pub fn Showing.toggle_pause(edit self) {
  @tab.click("Pause")
  @speed = if @speed == 0 { 1 } else { 0 }
}

// Presses Fast forward, and runs the town on by about this many seconds.
pub fn Showing.hurry(edit self, seconds: Int) {
  @tab.click("Fast forward")
  @speed = 4
  @run(seconds * 10 / 4)
  @tab.click("Fast forward")
  @speed = 1
}

// ## Places

pub fn place(name: Str) -> Vec2 { roads.place_of(corner_named(name)) }

pub fn road(from: Str, to: Str) -> Road { roads.all[street_from(from, to)] }

fn Showing.in_window(self, at: Vec2) -> Vec2 {
  view = @twin.camera.view()
  (at - view.top_left) / view.size
}

pub fn Showing.pixel_of(self, at: Vec2) -> (F64, F64) {
  (F64(@in_window(at).x) * F64(@width), F64(@in_window(at).y) * F64(@height))
}

// ## Using the tools and the buttons

pub fn Showing.zoom_in(edit self) {
  @tab.press("+")
  @twin.apply(:drag(vec2(0.5, 0.5), vec2(0.5, 0.5), 2))
  @run(1)
}

pub fn Showing.take_up(edit self, tool: Tool) {
  @tab.click(tool.label)
  @twin.apply(:take_up(tool))
  @run(1)
}

pub fn Showing.point(edit self, at: Vec2) {
  (x, y) = @pixel_of(at)
  @tab.point_at(css("canvas"), x, y)
  @twin.apply(:point(@in_window(at)))
  @run(1)
}

pub fn Showing.tap(edit self, at: Vec2) {
  @point(at)
  @tab.pointer_down()
  @tab.pointer_up()
  @twin.apply(:tap(@in_window(at)))
  @run(1)
}

pub fn Showing.wave(edit self, from: Str, to: Str) {
  for name in [from, to] { @tap(place(name)) }
}

// The viewer waves as the page opens, and pays 3 coins. Returns their driver.
pub fn Showing.ride(edit self, from: Str, to: Str) -> DriverId {
  @wave(from, to)
  @take_up(:barrier)
  for _ in 0..50 {
    if @twin.town.driver_of(viewer) is none { @run(1) }
  }

  expect @tab.texts(css(".trip small")) == ["5 coins"]
  @twin.town.driver_of(viewer) else panic("no truck came")
}

// Barrier has to be in hand.
pub fn Showing.close_road(edit self, from: Str, to: Str) { @tap(road(from, to).point(0.5)) }

pub fn Showing.take_advice(edit self) {
  @tab.click("Take advice")
  @twin.apply(:take_advice)
  @run(1)
}

pub fn Showing.call_off(edit self) {
  @tab.click("Call it off")
  @twin.apply(:call_off)
  @run(1)
}

// Follows a driver from the drivers' table. Only the page hears of it, and not its twin.
pub fn Showing.pick_driver(self, motto: Str) {
  @tab.press("d")
  @tab.click(motto)
}

// ## Looking at the picture

// The color at a place in the city.
pub fn Showing.color(self, at: Vec2) -> TestColor {
  (x, y) = @pixel_of(at)
  @tab.color_at(css("canvas"), x, y)
}

// Whether a color is close to one that's written as in CSS.
pub fn is_like(seen: TestColor, hex: u32) -> Bool { difference(seen, hex) <= 24 }

// The same for paint that lets some of the road show through.
pub fn is_tinted(seen: TestColor, hex: u32) -> Bool { difference(seen, hex) <= 75 }

pub fn is_unchanged(was: TestColor, now: TestColor) -> Bool {
  is_like(now, u32(was.r * 65536 + was.g * 256 + was.b))
}

fn difference(seen: TestColor, hex: u32) -> Int {
  (red, green, blue) = (Int(hex >> 16), Int((hex >> 8) & 255), Int(hex & 255))
  max((seen.r - red).abs(), max((seen.g - green).abs(), (seen.b - blue).abs()))
}

fn spread(seen: TestColor) -> Int {
  max(seen.r, max(seen.g, seen.b)) - min(seen.r, min(seen.g, seen.b))
}

pub fn is_vivid(seen: TestColor) -> Bool { spread(seen) > 70 }

pub fn is_pale(seen: TestColor) -> Bool { spread(seen) < 40 and seen.r > 140 }

// A lit road has a gold line on each side of a white one.
pub fn Showing.is_lit(self, from: Str, to: Str, share: F32 = 0.5) -> Bool {
  street = road(from, to)
  across = street.direction(share).perpendicular()
  [-3.3, 3.3].all(side => is_like(@color(street.point(share) + across * F32(side)), 0xffd23c))
}

pub fn Showing.has_barrier(self, street: Road) -> Bool {
  plank = List.filled_by(24, k => @color(street.point(0.5) + vec2(F32(k) * 1.6 - 19, -17)))
  plank.count(seen => is_like(seen, 0xff5a14)) >= 3
    and plank.count(seen => is_like(seen, 0xffffff)) >= 3
}

pub fn Showing.has_signpost(self, name: Str) -> Bool {
  is_like(@color(place(name) + vec2(-44, -57)), 0x12a85a)
}

pub fn Showing.has_parasol(self, name: Str) -> Bool {
  hand = place(name) + vec2(0, -2)
  canopy = List.filled_by(20, k => @color(hand + vec2(F32(k) * 1.6 - 16, -27)))
  canopy.count(seen => is_like(seen, 0xffd23c)) >= 3
    and canopy.count(seen => is_like(seen, 0xe8243f)) >= 3
}

// ## Reading the panels

// What the card for Sous lists as the page opens.
pub const from_sous: List<Text> = ["Bèlè 3", "Bèl Vi 2", "Kakawo 1", "Tèt Mòn 1", "Limyè 1"]

pub const refund_news = "A barrier ended your ride, so you got 3 coins back."

pub fn Showing.prompt(self) -> Text { @tab.texts(css(".prompt")).join("") }

pub fn Showing.is_pressed(self, button: Str) -> Bool {
  @tab.attribute(button, "aria-pressed") == "true"
}

pub fn Showing.trip_text(self) -> List<Text> { @tab.texts(css(".trip p, .advice > *")) }

pub fn Showing.names(self, selector: Str = ".names li") -> List<Text> {
  @tab.texts(css(selector)).sorted()
}

// Where a corner's name is on the map.
pub fn Showing.name_box(self, name: Str) -> BoundingBox {
  @tab.bounding_box(css(".names li", text: name))
}

// The camera keeps a followed truck in the middle of the window, so that has to be left clear.
pub fn middle_of_window(width: Int, height: Int) -> BoundingBox {
  BoundingBox { x: F64(width / 2 - 20), y: F64(height / 2 - 20), width: 40, height: 40 }
}

// In a window of this size, there are `count` panels, which fit, are apart and leave the middle
// clear.
pub fn Showing.check_panels(edit self, width: Int, height: Int, count: Int = 5) {
  @tab.resize(width, height)
  @run(1)
  boxes = @tab.bounding_boxes(css(".panel, .prompt"))
  middle = middle_of_window(width, height)
  expect boxes.size == count
  for k, box in boxes {
    expect box.x >= 0 and box.x + box.width <= F64(width)
    expect box.y >= 0 and box.y + box.height <= F64(height)
    expect not box.overlaps(middle) and boxes[..k].all(other => not other.overlaps(box))
  }
}
