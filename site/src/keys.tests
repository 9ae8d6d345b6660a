// The page's tests of the keys that pan and zoom.
import test_tabs { BoundingBox, css }
import ./looking { Showing, open_town, place }

with test_tabs

// Where Kaskad's name is across the window, which shows how the view has moved.
fn view_of(edit page: Showing) -> F64 {
  page.run(1)
  box = page.name_box("Kaskad")
  (box.x + box.width / 2).round()
}

fn view_after(edit page: Showing, key: Str) -> F64 {
  page.tab.press(key)
  view_of(edit page)
}

test "the keys pan and zoom after Pause, Zoom in and the guide" {
  set_time_limit(20m)
  var page = open_town()
  (whole, zoomed) = (view_of(edit page), view_after(edit page, "+"))
  expect zoomed < whole - 100 and view_after(edit page, "0") == whole

  page.toggle_pause()
  expect view_after(edit page, "+") == zoomed
  page.tab.click("Zoom in")
  closer = view_of(edit page)
  expect view_after(edit page, "left") == closer + 128
  page.tab.click("Guide")
  expect view_after(edit page, "0") == closer + 128
  page.tab.click("Close")
  expect view_after(edit page, "0") == whole
}

// Where Kaskad's name is after each kind of key.
fn tour(edit page: Showing) -> List<BoundingBox> {
  var seen = List<BoundingBox>()
  for key in ["+", "left", "down", "-", "+", "0"] {
    page.tab.press(key)
    page.run(1)
    seen.push(page.name_box("Kaskad"))
  }

  seen
}

test "each key moves the view in the same way wherever Tab has put the focus" {
  set_time_limit(20m)
  var page = open_town()
  page.tab.press("p")
  page.speed = 0
  page.wave("Lakwa", "Bèlè")
  page.pick_driver("Lanmou")
  page.take_up(:market)
  page.tap(place("Lapè"))

  // The pointer keeps the notice up, and an arrow stops the camera from tracking Lanmou.
  page.tab.hover(css(".toast"))
  page.tab.press("left")
  expected = tour(edit page)
  expect every k in 0..5 { expected[k] != expected[k + 1] }

  var visited = Set<Text>()
  page.tab.focus("Call it off")
  while not visited.has("Dismiss") {
    visited.add(page.tab.name_of(css(":focus")))
    expect tour(edit page) == expected
    page.tab.press("tab")
  }

  expect visited.size == page.tab.count(css("button:enabled"))
}

test "the keys work after a button has gone or been disabled, and never while a dialog is open" {
  set_time_limit(20m)
  var page = open_town()
  page.toggle_pause()
  whole = view_of(edit page)
  while page.tab.is_enabled("Zoom in") {
    page.tab.click("Zoom in")
    page.run(1)
  }

  expect view_after(edit page, "0") == whole
  page.take_up(:market)
  for button in ["Drivers", "Guide"] {
    page.tap(place("Lapè"))
    page.tab.press_in(button, "enter")
    expect view_after(edit page, "+") == whole

    // This takes away the button that has the focus.
    page.tab.click("Dismiss")
    expect view_after(edit page, "+") == whole
    page.tab.press_in("Close", "space")
    expect view_after(edit page, "+") < whole and view_after(edit page, "0") == whole
  }
}
