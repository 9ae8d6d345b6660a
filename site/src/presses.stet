// When a press makes a button go away, the second half of a double click would land on whatever was
// behind it. Such a press is a stray, and does nothing.
import browser

const longest_gap_ms = 500.0
const reach_pixels = 10.0

data Press { x: F64, y: F64, time_ms: F64 }

fn Press.repeats(self, first: Press) -> Bool {
  @time_ms - first.time_ms <= longest_gap_ms and (@x - first.x).hypot(@y - first.y) <= reach_pixels
}

// A browser moves a finger's click onto the nearest button, so `last_click` has where it lifted.
var last_lift: Press? = none
var last_click: (Element, Press)? = none
var is_stray = false

// Call this at each pointerdown. A dialog has to call it too, since it keeps those from the page
// behind. It returns whether the press counts.
pub fn begin(event: PointerEvent) -> ignorable Bool {
  press = Press { x: event.client_x, y: event.client_y, time_ms: event.time_stamp }
  @is_stray = @last_click is some((button, first)) and press.repeats(first) and has_gone(button)
  not @is_stray
}

pub fn end(event: PointerEvent) {
  @last_lift = Press { x: event.client_x, y: event.client_y, time_ms: event.time_stamp }
}

// Keeps a stray from moving the focus, selecting words or clicking. These listeners hear each event
// before any handler does.
pub fn stop_strays() {
  window.on_pointerdown(_ => @is_stray = false, capture: true)
  window.on_mousedown(event => if @is_stray { event.prevent_default() }, capture: true)
  window.on_click(event => hear_click(event), capture: true)
}

fn hear_click(event: MouseEvent) {
  is_by_key = event.detail == 0
  if is_by_key { return }
  if @is_stray { return event.stop_immediate_propagation() }

  // A dialog counts as a button, since a click outside closes it.
  button = event.target_element?.closest("button, dialog") else return
  @last_click = @last_lift.map(lift => (button, lift))
}

// Every button on a card goes when it's pressed, but not until the world's next frame.
fn has_gone(button: Element) -> Bool { not button.is_connected or button.matches("aside button") }
