// The page's tests of asking where to wait.
import shading { Vec2, vec2 }
import test_tabs { css, wait }
import ./city { corner_named }
import ./looking { Showing, is_like, open_town }
import ./scene/roads

with test_tabs

fn place(name: Str) -> Vec2 { roads.place_of(corner_named(name)) }

fn road(from: Str, to: Str) -> roads.Road {
  roads.all[city.street_between(corner_named(from), corner_named(to)) else panic("no such road")]
}

// The town as the page opens, before it has run on.
fn open_paused() -> Showing {
  var page = open_town()
  page.toggle_pause()
  page
}

// A lit road has a gold line on each side of a white one.
fn is_lit(page: Showing, from: Str, to: Str) -> Bool {
  street = road(from, to)
  across = street.direction(0.5).perpendicular()
  [-3.3, 3.3].all(side => is_like(page.color(street.point(0.5) + across * F32(side)), 0xffd23c))
}

const from_sous: List<Text> = ["Bèlè 3", "Bèl Vi 2", "Kakawo 1", "Tèt Mòn 1", "Limyè 1"]

test "a corner's card says who's waving and where its trucks have gone, and lights their routes" {
  set_time_limit(5m)
  var page = open_paused()
  page.tap(place("Sous"))
  expect page.tab.texts(css(".corner h2 > *")) == ["Sous", "3 people waving"]
  expect page.tab.texts(css(".corner li")) == from_sous
  page.look()
  expect is_lit(page, "Sous", "Jalouzi") and is_lit(page, "Tèt Mòn", "Bèl Vi")
  expect is_lit(page, "Koray", "Limyè") and not is_lit(page, "Lanbi", "Pechè")

  // Taking up another tool drops the pick.
  page.take_up(:barrier)
  expect page.tab.count(css(".corner")) == 0
  page.tap(road("Sous", "Jalouzi").point(0.5))
  page.take_up(:wave)
  page.tap(place("Sous"))
  expect page.twin.town.closed.size == 1 and page.tab.texts(css(".corner li")) == from_sous

  page.tab.press("escape")
  page.twin.apply(:take_up(:wave))
  page.run(1)
  expect page.tab.count(css(".corner")) == 0
  page.tap(place("Koray"))
  expect page.tab.texts(css(".corner h2 > *")) == ["Koray", "Nobody waving"]
  expect page.tab.texts(css(".corner p, .corner li")) == ["No truck has left here lately."]
  page.look()
  expect not is_lit(page, "Koray", "Limyè")
}

test "a corner's card doesn't age while paused, keeps up otherwise, and goes at the second pick" {
  set_time_limit(5m)
  var page = open_paused()
  page.tap(place("Sous"))
  page.tab.set_frame_rate(1)
  wait(130s)
  expect page.tab.texts(css(".corner li")) == from_sous
  page.tab.set_frame_rate(10)
  page.tab.click("Pause")
  wait(20s)
  expect page.tab.count(css(".corner li")) == 5 and page.tab.texts(css(".corner li")) != from_sous
  page.tap(place("Bèlè"))
  expect page.tab.count(css(".corner")) == 0 and page.tab.count(css(".trip")) == 1
}
