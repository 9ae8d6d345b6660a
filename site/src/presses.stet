// When a press makes a button go away, the second half of a double click would land on whatever was
// behind it. Such a press is a stray, and does nothing.
//
// Listeners on the window stop a stray, since they hear each event before anything else does. But
// they can't time a press. In a page test, the browser's own events are stamped with real time, and
// only those that a view's handlers get follow the test's clock. So presses are timed by the two
// views here, and the page uses them in place of `<main>` and Stet's Dialog.
import browser
import widgets/dialog

const longest_gap_ms = 500.0
const reach_pixels = 10.0

data Press { x: F64, y: F64, time_ms: F64 }

fn Press.new(event: PointerEvent) -> Press {
  Press { x: event.client_x, y: event.client_y, time_ms: event.time_stamp }
}

fn Press.repeats(self, first: Press) -> Bool {
  @time_ms - first.time_ms <= longest_gap_ms and (@x - first.x).hypot(@y - first.y) <= reach_pixels
}

// A browser moves a finger's click onto the nearest button, so `last_click` has where it lifted.
var last_lift: Press? = none
var last_click: (Element, Press)? = none
var is_in_stray = false

pub view Main(children: view(), ...main) {
  <main
    on.mount={stop_strays()}
    on.pointerdown={@is_in_stray = is_stray(event)}
    on.pointerup={@last_lift = Press.new(event)}
    ...
  >
    children()
  </main>
}

// A dialog keeps each pointerdown from the page behind it, though not the pointerup.
pub view Dialog(on.close, children: view(), ...dialog) {
  <dialog.Dialog on.pointerdown={@is_in_stray = is_stray(event)} on.close={on.close()} ...>
    children()
  </dialog.Dialog>
}

// Whether this pointerdown begins a stray. Its click is stopped in any case, so only something that
// acts on the pointer's own events has to ask, as the map does.
pub fn is_stray(event: PointerEvent) -> Bool {
  @last_click is some((button, first)) and Press.new(event).repeats(first) and has_gone(button)
}

// Some buttons send the world an input, and so don't go until its next frame. A second press can
// come sooner than that, so those say `data-goes-away`.
fn has_gone(button: Element) -> Bool {
  not button.is_connected or button.has_attribute("data-goes-away")
}

// Keeps a stray from moving the focus, selecting words or clicking. A press counts until one of the
// views finds otherwise.
fn stop_strays() {
  window.on_pointerdown(_ => @is_in_stray = false, capture: true)
  window.on_mousedown(event => if @is_in_stray { event.prevent_default() }, capture: true)
  window.on_click(event => hear_click(event), capture: true)
}

fn hear_click(event: MouseEvent) {
  is_by_key = event.detail == 0
  if is_by_key { return }
  if @is_in_stray { return event.stop_immediate_propagation() }

  // A dialog counts as a button, since a click outside closes it.
  button = event.target_element?.closest("button, dialog") else return
  @last_click = @last_lift.map(lift => (button, lift))
}
