// The page's tests of pressing a button twice.
import test_tabs { becomes_true, css, wait }
import ./looking { Showing, open_paused, place }

with test_tabs

type Pointer = mouse | finger

// Presses whatever is at a pixel of the window. Only the page hears of it, and not its twin.
fn press(page: Showing, x: F64, y: F64, pointer: Pointer) {
  top = css(if page.tab.count(css("dialog")) > 0 { "dialog" } else { "html" })
  origin = page.tab.bounding_box(top)
  match pointer {
    :mouse => {
      page.tab.point_at(top, x - origin.x, y - origin.y)
      page.tab.pointer_down()
      page.tab.pointer_up()
    }
    :finger => {
      page.tab.finger_down(top, x - origin.x, y - origin.y)
      page.tab.finger_up()
    }
  }
}

fn middle_of_button(page: Showing, button: Str) -> (F64, F64) {
  box = page.tab.bounding_box(button)
  (box.x + box.width / 2, box.y + box.height / 2)
}

fn double_click(edit page: Showing, button: Str) {
  (x, y) = middle_of_button(page, button)
  for _ in 0..2 {
    press(page, x, y, :mouse)
    page.run(2)
  }
}

// The viewer is waving, and has picked Sous in a view that has corners behind the trip's card.
fn with_sous_picked() -> Showing {
  var page = open_paused()
  page.wave("Lakwa", "Bèlè")
  page.zoom_in()
  page.tap(place("Sous"))
  expect page.tab.texts(css(".corner h2 > span")) == ["Sous"]
  page
}

test "a double click on “Call it off” starts no new trip" {
  set_time_limit(20m)
  var page = with_sous_picked()
  double_click(edit page, "Call it off")
  expect page.tab.count(css(".trip")) == 0 and page.tab.texts(css(".corner h2 > span")) == ["Sous"]
}

test "a double click on “Take advice” only takes it" {
  set_time_limit(20m)
  var page = with_sous_picked()
  double_click(edit page, "Take advice")
  expect page.trip_text() == ["You're walking to Sous, to wave there for a ride toward Bèlè."]
  expect page.tab.texts(css(".corner h2 > span")) == ["Sous"]
}

test "a double click in the drivers' table follows a driver, and opens no market" {
  set_time_limit(20m)
  var page = open_paused()
  page.take_up(:market)
  page.tab.click("Drivers")
  double_click(edit page, "Lanmou")
  expect page.tab.texts(css(".driver h2")) == ["Lanmou"] and page.tab.count(css(".toast")) == 0
  page.point(place("Sitwon"))
  expect page.prompt() == "Open a market at Sitwon"
  page.run(5)
  page.tap(place("Sous"))
  expect page.tab.is_visible("A market has opened at Sous.")
}

test "a double click that closes “You've arrived” leaves a driver followed" {
  set_time_limit(20m)
  var page = open_paused()
  page.wave("Kaskad", "Lekòl")
  page.pick_driver("Lanmou")
  page.toggle_pause()
  page.run(248)
  expect page.trip_text() == ["You've arrived at Lekòl."]
  double_click(edit page, "Close your trip")
  expect page.tab.count(css(".trip")) == 0 and page.tab.texts(css(".driver h2")) == ["Lanmou"]
}

// ## Every button, by either pointer

// The headings of the cards and of any dialog, and the notices.
fn showing(page: Showing) -> List<Text> {
  page.tab.texts(css("aside h2 > span, .trip p, dialog h2, .toast span"))
}

// `pause` is the time between the two presses, and the second is `miss` pixels above the first.
data Habit { pointer: Pointer, pause: Duration, miss: F64 }

fn press_twice(page: Showing, at: (F64, F64), habit: Habit) {
  press(page, at.0, at.1, habit.pointer)
  wait(habit.pause)
  press(page, at.0, at.1 - habit.miss, habit.pointer)
  wait(1s - habit.pause)
}

fn follow_lanmou(page: Showing, habit: Habit) {
  page.tab.press("d")
  press_twice(page, middle_of_button(page, "Lanmou"), habit)
}

// With Follow in hand, a stray tap anywhere on the map would let go of Lanmou. The quicker second
// press comes before the page's next frame.
test "a second press does nothing after any button that goes away, by mouse or by finger" {
  set_time_limit(40m)
  (pause, miss) = each((0ms, 0.0), (490ms, 9.9))
  habit = Habit { pointer: each(Pointer.mouse, Pointer.finger), pause, miss }
  var page = open_paused()
  page.wave("Lakwa", "Bèlè")
  page.take_up(:follow)
  follow_lanmou(page, habit)
  press_twice(page, middle_of_button(page, "Take advice"), habit)
  expect showing(page)
    == ["You're walking to Sous, to wave there for a ride toward Bèlè.", "Lanmou"]
  press_twice(page, middle_of_button(page, "Call it off"), habit)
  expect showing(page) == ["Lanmou"]

  for key in ["d", "?"] {
    page.tab.press(key)
    page.tab.focus("Close")
    press_twice(page, middle_of_button(page, "Close"), habit)
    expect showing(page) == ["Lanmou"]

    // A press outside a dialog closes it too.
    page.tab.press(key)
    press_twice(page, (100.0, 400.0), habit)
    expect showing(page) == ["Lanmou"]
  }

  // The newer notice drops into the place of the older.
  page.take_up(:market)
  for _ in 0..2 { page.tap(place("Lapè")) }
  page.take_up(:follow)
  press_twice(page, middle_of_button(page, css(".toast:last-of-type button")), habit)
  expect showing(page) == ["Lanmou", "The market at Lapè has packed up."]
  press_twice(page, middle_of_button(page, "Dismiss"), habit)
  expect showing(page) == ["Lanmou"]

  // Behind a notice there may be the outside of a dialog.
  for (key, heading) in [("d", "Drivers"), ("?", "What you're seeing")] {
    page.take_up(:market)
    page.tap(place("Lapè"))
    page.tab.press(key)
    press_twice(page, middle_of_button(page, "Dismiss"), habit)
    expect showing(page) == ["Lanmou", heading]
    page.tab.click("Close")
  }

  page.take_up(:wave)
  page.wave("Kaskad", "Lekòl")
  page.tab.press("p")
  page.tab.press("f")
  expect becomes_true(1m, () => page.tab.is_visible("Close your trip"))
  press_twice(page, middle_of_button(page, "Close your trip"), habit)
  expect showing(page) == ["Lanmou"]

  // This puts a corner behind the last button, and keeps it there.
  for key in ["p", "+", "+", "down"] { page.tab.press(key) }
  page.run(1)
  at = middle_of_button(page, "Stop following")
  press_twice(page, at, habit)
  expect showing(page).is_empty()
  press(page, at.0, at.1, habit.pointer)
  page.run(1)
  expect page.tab.count(css(".corner")) == 1
}

test "a second press works if it's later than half a second, or farther than 10 pixels" {
  set_time_limit(20m)
  (pause, miss) = each((510ms, 0.0), (200ms, 10.5))
  habit = Habit { pointer: each(Pointer.mouse, Pointer.finger), pause, miss }
  var page = open_paused()
  page.take_up(:market)
  follow_lanmou(page, habit)
  expect showing(page) == ["Lanmou", "A market has opened at Sitwon."]
}

test "the map, and each button that stays, acts twice" {
  set_time_limit(20m)
  habit = Habit { pointer: each(Pointer.mouse, Pointer.finger), pause: 200ms, miss: 0 }
  var page = open_paused()
  press_twice(page, page.pixel_of(place("Sous")), habit)
  expect showing(page) == ["You'd be there already. Pick two different corners."]
  press_twice(page, middle_of_button(page, "Pause"), habit)
  expect page.is_pressed("Pause")

  press_twice(page, middle_of_button(page, "Zoom in"), habit)
  page.tab.click("Zoom out")
  page.run(1)
  expect page.tab.is_enabled("Zoom out")

  page.tab.press("d")
  press_twice(page, middle_of_button(page, css("th button", text: "Truck")), habit)
  expect page.tab.attribute(css("th", text: "Truck"), "aria-sort") == "descending"
}
