// The page's tests of picking up a tool, Escape, pausing and hurrying, and dragging the view.
import test_tabs { css, wait }
import ./helpers { driver_named }
import ./looking { Showing, open_paused, place, road }
import ./tools { Tool }

with test_tabs

fn take_up_by_key(edit page: Showing, key: Str, tool: Tool) {
  page.tab.press(key)
  page.twin.apply(:take_up(tool))
  page.run(1)
}

test "each number takes up its tool, whose prompt says what a tap would do" {
  set_time_limit(20m)
  var page = open_paused()
  take_up_by_key(edit page, "2", :market)
  page.point(place("Bèlè"))
  expect page.prompt() == "Close the market at Bèlè"

  take_up_by_key(edit page, "3", :barrier)
  page.point(road("Sous", "Jalouzi").point(0.5))
  expect page.prompt() == "Close the road from Sous to Jalouzi"

  // These are stairs. If the tap had closed anything, the prompt would offer to open it.
  page.tap(road("Bèl Vi", "Lakansyèl").point(0.5))
  expect page.prompt() == "Pick a street to close it to trucks, or a closed one to open it."
  expect page.twin.town.closed.is_empty() and page.tab.count(css(".toast")) == 0

  take_up_by_key(edit page, "4", :follow)
  page.point(page.twin.scene.truck_places()[driver_named("Lanmou")])
  expect page.prompt() == "Follow Lanmou"

  take_up_by_key(edit page, "1", :wave)
  page.point(place("Sous"))
  expect page.prompt() == "Wave down a ride at Sous"
}

test "Escape drops the pick and the driver, and leaves the trip and the tool" {
  set_time_limit(20m)
  var page = open_paused()
  page.wave("Lakwa", "Bèlè")
  page.pick_driver("Lanmou")
  page.tap(place("Sous"))
  expect page.tab.texts(css("aside h2 > span")) == ["Sous", "Lanmou"]
  expect page.tab.count(css("aside .panel")) == 3

  page.tab.press("escape")
  page.run(1)
  expect page.tab.count(css("aside .panel")) == 1 and page.tab.count(css(".trip")) == 1
  expect page.is_pressed("Wave")

  page.toggle_pause()
  page.run(365)
  expect page.trip_text()[0] == "You're walking on toward Bèlè."
}

fn time_of_day(page: Showing) -> Text { page.tab.texts(css(".signboard dd"))[0] }

test "Fast forward lets go of Pause, but Pause only holds Fast forward back" {
  set_time_limit(20m)
  page = open_paused()
  page.tab.click("Fast forward")
  expect page.is_pressed("Fast forward") and not page.is_pressed("Pause")
  wait(5s)
  expect time_of_day(page) == "11:00"

  page.tab.click("Pause")
  expect page.is_pressed("Fast forward") and page.is_pressed("Pause")
  figures = page.tab.texts(css(".signboard dd"))
  wait(5s)
  expect page.tab.texts(css(".signboard dd")) == figures

  page.tab.click("Pause")
  wait(5s)
  expect time_of_day(page) == "12:30"
}

test "a drag carries the city along and uses no tool, and Show all brings the whole city back" {
  set_time_limit(20m)
  var page = open_paused()
  page.run(1)
  whole = page.name_box("Kaskad")
  page.zoom_in()
  page.take_up(:market)
  zoomed = page.name_box("Kaskad")
  (x, y) = page.pixel_of(place("Sous"))
  page.point(place("Sous"))
  expect page.prompt() == "Open a market at Sous"
  page.tab.pointer_down()
  page.tab.point_at(css("canvas"), x + 100, y)
  page.tab.pointer_up()
  page.run(1)
  expect (page.name_box("Kaskad").x - zoomed.x, page.name_box("Kaskad").y) == (100, zoomed.y)
  expect page.prompt() == "Open a market at Sous" and page.tab.count(css(".toast")) == 0

  expect page.tab.is_enabled("Zoom out")
  page.tab.click("Show all")
  page.run(1)
  expect page.name_box("Kaskad") == whole and page.tab.is_disabled("Zoom out")
}
