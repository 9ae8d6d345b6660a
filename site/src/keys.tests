// The page's tests of the keys that pan and zoom.
import test_tabs { css }
import ./looking { Showing, open_town }

with test_tabs

// Where Kaskad's name is across the window, which shows how the view has moved.
fn view_of(edit page: Showing) -> F64 {
  page.run(1)
  box = page.tab.bounding_box(css(".names li", text: "Kaskad"))
  (box.x + box.width / 2).round()
}

fn view_after(edit page: Showing, key: Str) -> F64 {
  page.tab.press(key)
  view_of(edit page)
}

test "the keys pan and zoom after Pause, Zoom in and the guide" {
  set_time_limit(20m)
  var page = open_town()
  (whole, zoomed) = (view_of(edit page), view_after(edit page, "+"))
  expect zoomed < whole - 100 and view_after(edit page, "0") == whole

  page.toggle_pause()
  expect view_after(edit page, "+") == zoomed
  page.tab.click("Zoom in")
  closer = view_of(edit page)
  expect view_after(edit page, "left") == closer + 128
  page.tab.click("Guide")
  expect view_after(edit page, "0") == closer + 128
  page.tab.click("Close")
  expect view_after(edit page, "0") == whole
}
