// The page's tests of where notices go.
import test_tabs { BoundingBox, css }
import ./looking { Showing, middle_of_window, open_town, place, refund_news }

with test_tabs

fn is_clear(box: BoundingBox, others: [BoundingBox]) -> Bool {
  others.all(other => not other.overlaps(box))
}

test "Wave can be taken up while the news of a market is showing" {
  set_time_limit(20m)
  var page = open_town(width: 960, height: 900)
  page.take_up(:market)
  page.tap(place("Lapè"))
  page.take_up(:wave)
  expect page.is_pressed("Wave")
  expect page.tab.is_visible("A market has opened at Lapè.")

  for (width, height) in [(720, 900), (768, 954), (1100, 700), (360, 550), (640, 320)] {
    page.tab.resize(width, height)
    buttons = page.tab.bounding_boxes(css(".toolbar button"))
    expect is_clear(
      page.tab.bounding_box(css(".toast")),
      buttons + [middle_of_window(width, height)],
    )
  }
}

// The tightest windows of each layout: upright, sideways, and then neither.
const windows: List<(Int, Int)> = [
  (360, 550), (360, 580), (360, 719), (360, 720), (639, 550),
  (640, 320), (640, 479), (859, 320), (860, 320), (860, 479), (1280, 320),
  (640, 480), (720, 480), (860, 480), (1279, 480), (1280, 480), (1920, 900),
]

fn is_in_window(box: BoundingBox, width: Int, height: Int) -> Bool {
  0 <= box.x <= F64(width) - box.width and 0 <= box.y <= F64(height) - box.height
}

// Whether there's anywhere in the window for a notice, with a margin round it.
fn has_room(notice: BoundingBox, taken: [BoundingBox], width: Int, height: Int) -> Bool {
  for x in 0..width by 4 {
    for y in 0..height by 4 {
      box = BoundingBox {
        x: F64(x),
        y: F64(y),
        width: notice.width + 16,
        height: notice.height + 16,
      }

      if is_in_window(box, width, height) and is_clear(box, taken) { return true }
    }
  }

  false
}

const longest_news = "There are only sellers enough for six markets. Close one first."

// After this, each tap on Kafe is refused.
fn open_six_markets(edit page: Showing) {
  page.take_up(:market)
  for name in ["Lapè", "Sous", "Papay", "Moulen"] { page.tap(place(name)) }
}

test "in any window, one notice leaves the tools and the middle clear, and the cards if it can" {
  set_time_limit(20m)
  var page = open_town(has_touch: each(false, true))
  cards = each(1, 2, 3)
  page.toggle_pause()
  if cards >= 2 { page.wave("Lakwa", "Bèlè") }
  page.pick_driver("Pa Gen Pwoblèm")
  page.run(10)
  open_six_markets(edit page)
  page.run(50)
  page.tap(place("Kafe"))
  page.take_up(:wave)
  if cards == 3 { page.tap(place("Sous")) }
  page.tab.hover("Pause")
  page.run(1)
  expect page.tab.texts(css(".toast span")) == [longest_news]
  expect page.tab.count(css("aside .panel")) == cards

  for (width, height) in windows {
    page.tab.resize(width, height)
    notice = page.tab.bounding_box(css(".toast"))
    fixed = page.tab.bounding_boxes(css(".signboard, .prompt, .toolbar, .zoomable-buttons"))
      + [middle_of_window(width, height)]
    taken = fixed + page.tab.bounding_boxes(css("aside .panel"))
    expect is_in_window(notice, width, height) and is_clear(notice, fixed)
    expect is_clear(notice, taken) or not has_room(notice, taken, width, height)
  }
}

// Three notices show at once, besides the news of any refunds.
test "in any window, a pile of notices can be read, and keeps off the tools and the zoom buttons" {
  set_time_limit(20m)
  var page = open_town(has_touch: each(false, true))
  _ = page.ride("Sitwon", "Kannòt")
  for beside in ["Pechè", "Waf"] { page.close_road("Kannòt", beside) }
  while not page.tab.is_visible(refund_news) { page.run(1) }
  open_six_markets(edit page)
  for _ in 0..3 { page.tap(place("Kafe")) }
  expect page.tab.texts(css(".toast span")).sorted()
    == [refund_news, longest_news, longest_news, longest_news]

  for (width, height) in windows {
    page.tab.resize(width, height)
    tools = page.tab.bounding_boxes(css(".toolbar, .zoomable-buttons"))
    for box in page.tab.bounding_boxes(css(".toasts, .toast")) {
      expect is_in_window(box, width, height) and is_clear(box, tools)
    }
  }
}
