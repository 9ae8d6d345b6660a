// The page's tests of where notices go.
import test_tabs { BoundingBox, css }
import ./asking { place }
import ./looking { Showing, open_town }

with test_tabs

fn middle_of(width: Int, height: Int) -> BoundingBox {
  BoundingBox { x: F64(width / 2 - 20), y: F64(height / 2 - 20), width: 40, height: 40 }
}

fn is_clear(box: BoundingBox, others: [BoundingBox]) -> Bool {
  others.all(other => not other.overlaps(box))
}

test "Wave can be taken up while the news of a market is showing" {
  set_time_limit(20m)
  var page = open_town(width: 960, height: 900)
  page.take_up(:market)
  page.tap(place("Lapè"))
  page.take_up(:wave)
  expect page.tab.attribute("Wave", "aria-pressed") == "true"
  expect page.tab.is_visible("A market has opened at Lapè.")

  for (width, height) in [(720, 900), (768, 954), (1100, 700), (360, 550), (640, 320)] {
    page.tab.resize(width, height)
    buttons = page.tab.bounding_boxes(css(".toolbar button"))
    expect is_clear(page.tab.bounding_box(css(".toast")), buttons + [middle_of(width, height)])
  }
}
