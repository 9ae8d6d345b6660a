// The page's tests of pressing a button twice.
import test_tabs { css }
import ./asking { open_paused, place, trip_text, wave }
import ./looking { Showing }

with test_tabs

type Pointer = mouse | finger

// Presses whatever is at a pixel of the window. Only the page hears of it, and not its twin.
fn press(page: Showing, x: F64, y: F64, pointer: Pointer) {
  top = css(if page.tab.count(css("dialog")) > 0 { "dialog" } else { "html" })
  origin = page.tab.bounding_box(top)
  match pointer {
    :mouse => {
      page.tab.point_at(top, x - origin.x, y - origin.y)
      page.tab.pointer_down()
      page.tab.pointer_up()
    }
    :finger => {
      page.tab.finger_down(top, x - origin.x, y - origin.y)
      page.tab.finger_up()
    }
  }
}

fn middle_of(page: Showing, button: Str) -> (F64, F64) {
  box = page.tab.bounding_box(button)
  (box.x + box.width / 2, box.y + box.height / 2)
}

fn double_click(edit page: Showing, button: Str) {
  (x, y) = middle_of(page, button)
  for _ in 0..2 {
    press(page, x, y, :mouse)
    page.run(2)
  }
}

// The viewer is waving, and has picked Sous in a view that has corners behind the trip's card.
fn with_sous_picked() -> Showing {
  var page = open_paused()
  wave(edit page, "Lakwa", "Bèlè")
  page.zoom_in()
  page.tap(place("Sous"))
  expect page.tab.texts(css(".corner h2 > span")) == ["Sous"]
  page
}

test "a double click on “Call it off” starts no new trip" {
  set_time_limit(20m)
  var page = with_sous_picked()
  double_click(edit page, "Call it off")
  expect page.tab.count(css(".trip")) == 0 and page.tab.texts(css(".corner h2 > span")) == ["Sous"]
}

test "a double click on “Take advice” only takes it" {
  set_time_limit(20m)
  var page = with_sous_picked()
  double_click(edit page, "Take advice")
  expect trip_text(page) == ["You're walking to Sous, to wave there for a ride toward Bèlè."]
  expect page.tab.texts(css(".corner h2 > span")) == ["Sous"]
}

test "a double click in the drivers' table follows a driver, and opens no market" {
  set_time_limit(20m)
  var page = open_paused()
  page.take_up(:market)
  page.tab.click("Drivers")
  double_click(edit page, "Lanmou")
  expect page.tab.texts(css(".driver h2")) == ["Lanmou"] and page.tab.count(css(".toast")) == 0
  page.point(place("Papay"))
  expect page.prompt() == "Open a market at Papay"
  page.run(5)
  page.tap(place("Sous"))
  expect page.tab.is_visible("A market has opened at Sous.")
}

test "a double click that closes “You've arrived” leaves a driver followed" {
  set_time_limit(20m)
  var page = open_paused()
  wave(edit page, "Kaskad", "Lekòl")
  page.tab.press("d")
  page.tab.click("Lanmou")
  page.toggle_pause()
  page.run(248)
  expect trip_text(page) == ["You've arrived at Lekòl."]
  double_click(edit page, "Close your trip")
  expect page.tab.count(css(".trip")) == 0 and page.tab.texts(css(".driver h2")) == ["Lanmou"]
}
