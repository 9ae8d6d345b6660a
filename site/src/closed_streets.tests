// The page's tests of closed streets.
import shading { Vec2, vec2 }
import test_tabs { TestColor, css }
import ./city { corner_named }
import ./helpers { driver_named }
import ./looking { Showing, from_sous, is_like, is_unchanged, open_paused, open_town, place, road }
import ./scene/roads { Road }

with test_tabs

// The colors down the middle of a street, between its barrier and each end of its hatching.
fn hatching_of(page: Showing, street: Road) -> List<TestColor> {
  shares = List.filled_by(16, k => 0.68 + F32(k) / 140).flat_map(share => [share, 1 - share])
  shares.map(share => page.color(street.point(share)))
}

fn is_hatched(page: Showing, street: Road) -> Bool {
  hatching_of(page, street).count(seen => seen.r < 150 and seen.g < 150) >= 6
}

test "the barrier between Sous and Jalouzi shows over the routes from Sous" {
  set_time_limit(20m)
  var page = open_paused()
  page.take_up(:barrier)
  page.close_road("Sous", "Jalouzi")
  page.take_up(:wave)
  page.tap(place("Sous"))
  page.look()
  closed = road("Sous", "Jalouzi")
  expect is_hatched(page, closed) and page.has_barrier(closed)
  for height in [-17, -5] {
    plank =
      List.filled_by(24, k => page.color(closed.point(0.5) + vec2(F32(k) * 2 - 23, F32(height))))
    expect plank.all(seen => seen.r > 230 and not is_like(seen, 0xffd23c))
  }

  expect page.is_lit("Sous", "Bwa Pen") and page.tab.texts(css(".corner li")) == from_sous
}

// The colors all over a street's hatching, short of the ring at a picked corner, and on its planks.
fn marks_of(page: Showing, street: Road) -> List<TestColor> {
  var spots = List<Vec2>()
  for k in 0..9 {
    share = 0.3 + F32(k) * 0.05
    across = street.direction(share).perpendicular()
    for side in [-8, -3, 0, 6] { spots.push(street.point(share) + across * F32(side)) }
    for height in [-17, -5] {
      spots.push(street.point(0.5) + vec2(F32(k) * 5 - 20, F32(height)))
    }
  }

  spots.map(spot => page.color(spot))
}

// These climb, fall, lie level and cross the river.
const closures: List<(Text, Text)> = [
  ("Sous", "Bwa Pen"), ("Sous", "Jalouzi"), ("Jalouzi", "Lekòl"), ("Kaskad", "Sous"),
  ("Bwa Pen", "Nwaj"),
]

// The two looks are 63 frames apart, which brings shaking trucks, blinking lanterns and swaying
// bunting all back to where they were.
test "by day and by night, picking a corner leaves every closed street looking as it did" {
  set_time_limit(40m)
  var page = open_town()
  if each(false, true) { page.hurry(170) }
  page.toggle_pause()
  page.take_up(:barrier)
  for (from, to) in closures { page.close_road(from, to) }
  page.take_up(:wave)
  page.point(vec2(900, 60))
  page.run(20)
  page.look()
  marks = closures.map(((from, to)) => marks_of(page, road(from, to)))
  page.tap(place("Sous"))
  page.run(59)
  page.look()
  for id, (from, to) in closures {
    for k, now in marks_of(page, road(from, to)) { expect is_unchanged(marks[id][k], now) }
  }

  expect page.is_lit("Lekòl", "Bèlè", share: 0.15)
}

fn has_arrows(page: Showing, street: Road) -> Bool {
  hatching_of(page, street).any(seen => is_like(seen, 0xffffff))
}

test "the arrows of a followed driver's round don't march through a barrier" {
  set_time_limit(20m)
  var page = open_paused()
  page.take_up(:barrier)
  page.close_road("Toutrèl", "Ti Zwazo")
  page.point(vec2(900, 60))
  page.pick_driver("Lanmou")
  page.run(10)
  page.look()
  expect has_arrows(page, road("Kolibri", "Toutrèl"))
  expect not has_arrows(page, road("Toutrèl", "Ti Zwazo"))
}

test "a truck that's shut in puts its riders off, and its card shows their fares going back" {
  set_time_limit(20m)
  var page = open_paused()
  truck = page.twin.town.drivers[driver_named("Lanmou")].truck
  expect (truck.corner, truck.progress) == (corner_named("Lalin"), 0)
  expect truck.riders.map(rider => rider.fare).sorted() == [1, 1, 1, 1, 1, 3]
  page.pick_driver("Lanmou")
  page.take_up(:barrier)
  expect page.tab.texts(css(".driver dd"))[..2] == ["6 of 8", "29"]

  for beside in ["Bèlè", "Solèy", "Ti Zwazo"] { page.close_road("Lalin", beside) }
  page.toggle_pause()
  page.run(10)
  expect page.tab.texts(css(".driver p")) == ["Shut in at Lalin, with a barrier on every side."]
  expect page.tab.texts(css(".driver dd"))[..2] == ["0 of 8", "21"]
}

// ## Letting a truck through

// Whether a plank stands upright beside each post.
fn stands_open(page: Showing, street: Road) -> Bool {
  [-1, 1].all(side => {
    plank = List.filled_by(15, k => {
      page.color(street.point(0.5) + vec2(F32(side) * (27 + F32(k) * 0.2), -24 - F32(k)))
    })

    plank.any(seen => is_like(seen, 0xff5a14)) and plank.any(seen => is_like(seen, 0xffffff))
  })
}

test "the planks stand open for Piti Piti, which had set off for the bridge, and shut behind it" {
  set_time_limit(20m)
  var page = open_town()
  page.run(504)
  page.toggle_pause()
  figures = page.tab.texts(css(".signboard dd"))
  expect figures[0] == "13:20" and figures[4] == "376"
  id = driver_named("Piti Piti")
  expect road("Sous", "Jalouzi").distance(page.twin.scene.vehicles[id].pose.at) < roads.half_width

  bridge = road("Kaskad", "Sous")
  page.take_up(:barrier)
  page.close_road("Kaskad", "Sous")
  expect page.prompt() == "Open the bridge from Kaskad to Sous"
  page.point(vec2(900, 60))
  page.run(50)
  page.look()
  expect is_hatched(page, bridge) and stands_open(page, bridge)

  page.toggle_pause()
  went_on = page.twin.town.tick
  page.look_when(world => world.scene.vehicles[id].pose.at.x < bridge.point(0.5).x)
  expect stands_open(page, bridge)
  page.look_when(world => world.town.tick == went_on + 30)
  expect page.twin.town.drivers[id].truck.corner == corner_named("Kaskad")
  expect page.has_barrier(bridge) and not stands_open(page, bridge)
}
