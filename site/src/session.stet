// The page's state. The world itself belongs to the task that plays it, which takes the viewer's
// inputs from here at each frame, and leaves its report.
import browser
import gpu
import graphics
import shading { Vec2, vec2 }
import extra/gestures { Motion }
import widgets/toasts
import ./city { CornerId }
import ./labels { Label }
import ./purses { DriverId }
import ./report { Census, Pick, Profile, Trip }
import ./tools { Tool }
import ./world { Input, World }

// A hidden tab gets no frames, and the town doesn't try to make up the time.
const longest_frame_seconds = 0.25
const fast_speed: F32 = 4

pub type Sheet = drivers | guide

pub var sheet: Sheet? = none
pub var has_gpu: Bool? = none
pub var is_paused = false
pub var is_fast = false
pub var tool = Tool.wave
pub var prompt = ""
pub var census: Census? = none
pub var pick: Pick? = none
pub var trip: Trip? = none
pub var drivers: List<Profile> = []
pub var followed: DriverId? = none
pub var names: List<Label> = []
pub var can_zoom_in = true
pub var can_zoom_out = false

var screen: HTMLCanvasElement? = none
var inputs: List<Input> = []

pub fn attach(canvas: HTMLCanvasElement) { @screen = canvas }

pub fn toggle_pause() { @is_paused = not @is_paused }

pub fn toggle_fast() { (@is_fast, @is_paused) = (not @is_fast, false) }

// A drag, a pinch or a turn of the wheel, in a window of this many pixels.
pub fn move_view(motion: Motion, width: F64, height: F64) {
  from = in_window(motion.x - motion.dx, motion.y - motion.dy, width, height)
  @inputs.push(:drag(from, in_window(motion.x, motion.y, width, height), F32(motion.scale)))
}

pub fn zoom(scale: F64) {
  @inputs.push(:drag(vec2(0.5, 0.5), vec2(0.5, 0.5), F32(scale)))
}

pub fn take_up(tool: Tool) { @inputs.push(:take_up(tool)) }

pub fn follow(driver: DriverId?) { @inputs.push(:follow(driver)) }

pub fn take_advice() { @inputs.push(:take_advice) }

pub fn call_off() { @inputs.push(:call_off) }

pub fn close_trip() { @inputs.push(:close_trip) }

pub fn open(sheet: Sheet?) { @sheet = sheet }

// A finger has no place between its taps, so only a mouse or a pen points.
pub fn point(event: PointerEvent) {
  if not event.touch {
    @inputs.push(:point(in_window(event.x, event.y, event.width, event.height)))
  }
}

pub fn stop_pointing() { @inputs.push(:point(none)) }

pub fn tap(event: PointerEvent) {
  @inputs.push(:tap(in_window(event.x, event.y, event.width, event.height)))
}

fn in_window(x: F64, y: F64, width: F64, height: F64) -> Vec2 {
  vec2(F32(x / max(width, 1.0)), F32(y / max(height, 1.0)))
}

// A browser may take its GPU away, as after a long sleep, and then have none for a while. The world
// keeps nothing there between frames, so it loses nothing.
task find_gpu {
  loop {
    @has_gpu = await gpu.start()
    if @has_gpu == true {
      await gpu.lost()
      @has_gpu = none
    }

    await sleep(2s)
  }
}

task play {
  run while @screen is some(canvas)

  var world = World.new(1, fit(canvas))
  var last_frame = await Window.next_frame()
  loop {
    now = await Window.next_frame()
    seconds = min((now - last_frame) / 1000.0, longest_frame_seconds)
    last_frame = now

    // With no GPU the town stands still, and what's done to a blank canvas is dropped.
    done = replace(edit @inputs, [])
    if @has_gpu != true { continue }

    world.resize(fit(canvas))
    for input in done {
      if world.apply(input) is some(news) { toasts.show(news, duration: 4s) }
    }

    // A refund is shown as a warning, since later toasts never push one of those out.
    speed = if @is_paused { 0 } else if @is_fast { fast_speed } else { 1 }
    for news in world.step(F32(seconds), speed) { toasts.show(news, kind: :warning, duration: 8s) }
    world.draw(canvas)
    publish(world)
  }
}

// Sizes the canvas to the window, and returns its width over its height.
fn fit(canvas: HTMLCanvasElement) -> F32 {
  graphics.resize_to_display(canvas)
  F32(max(canvas.width, 1)) / F32(max(canvas.height, 1))
}

fn publish(world: World) {
  @census = report.census(world.town)
  @pick = world.hand.start.map(corner => report.pick(world.town, corner))
  @trip = report.trip(world.town)
  (@drivers, @followed) =
    (world.town.drivers.map(driver => report.profile(driver)), world.hand.followed)
  (@tool, @prompt) = (world.hand.tool, world.hand.prompt(world.town))
  (@can_zoom_in, @can_zoom_out) = (world.camera.can_zoom_in(), world.camera.can_zoom_out())
  size = vec2(F32(window.inner_width), F32(window.inner_height))
  @names = labels.lay_out(labels.landmarks(world), named_on_cards(), world.camera.view(), size)
}

fn named_on_cards() -> List<CornerId> {
  var named = List<CornerId>()
  if @pick is some(pick) { named.append(pick.named()) }
  if @trip is some(trip) { named.extend(trip.named) }
  if @followed is some(id) { named.push(@drivers[id].named) }
  named
}
