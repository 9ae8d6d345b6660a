import shading { Vec2, vec2 }
import test_tabs { css, open_tab, wait }
import ./city { corner_named }
import ./liveries
import ./looking {
  Showing, is_like, is_pale, is_tinted, is_vivid, open_town, place, refund_news, road,
}
import ./scene/daylight { Daylight }
import ./scene/drifters
import ./scene/houses
import ./scene/knowledge
import ./scene/land
import ./scene/looks
import ./scene/roads
import ./scene/signals { Bubble, Coin }
import ./town { viewer }
import ./truck { Truck }
import ./world { World }

with test_tabs

test "a browser without a GPU is told so" {
  tab = open_tab("/")
  wait(100ms)
  expect tab.is_visible("This page needs WebGPU.")
}

test "the first screen has sky, hills, streets, a river and a bay" {
  set_time_limit(20m)
  var page = open_town()
  page.look()
  expect not page.tab.is_visible("This page needs WebGPU.")
  (sky, hill) = (page.color(vec2(1000, 20)), page.color(vec2(10, 700)))
  (river, bay) = (page.color(vec2(land.river_x(560), 560)), page.color(vec2(100, 950)))
  expect sky.b > 200 and sky.b > sky.r + 60
  expect hill.g > hill.r + 20 and hill.g > hill.b + 20
  expect river.b > 200 and river.g > 180
  expect bay.b > bay.r + 40 and bay.g > bay.r + 40

  stairs = roads.all.filter(road => road.surface == :stairs)
  expect stairs.count(flight => page.color(flight.point(0.4)).r > 150) * 4 > stairs.size * 3

  // A few of the unpainted roads have a truck or a walker in the middle.
  var bare = List<roads.Road>()
  for street, coats in page.twin.town.marks.paint {
    if coats.sum() == 0 and roads.all[street].surface != :stairs { bare.push(roads.all[street]) }
  }

  expect bare.size > 5
  expect bare.count(road => is_like(page.color(road.point(0.5)), 0xe6d3ab)) * 3 > bare.size * 2
}

test "houses are painted round a corner that has flowered, and whitewashed elsewhere" {
  set_time_limit(20m)
  var page = open_town()
  page.look()
  blossom = page.twin.town.marks.blossom().map(percent => F32(percent) / 100)
  built =
    houses.plots().map(plot => plot.house(blossom)).filter(house => 0 < wall_of(house).x < 1900)
  (painted, bare) =
    (built.filter(house => house.painted == 1), built.filter(house => house.painted == 0))

  // Some walls are behind a neighbor or a tree.
  expect painted.count(house => is_vivid(page.color(wall_of(house)))) * 3 > painted.size * 2
  expect bare.count(house => is_pale(page.color(wall_of(house)))) * 3 > bare.size * 2
}

fn wall_of(house: houses.House) -> Vec2 {
  house.lot.base + vec2(house.lot.size.x / 2 - 3, -house.lot.size.y / 2)
}

test "each truck is drawn where it is, in its own color, with a head for each rider" {
  set_time_limit(20m)
  var page = open_town()
  page.run(100)
  page.look()
  trucks = page.twin.scene.trucks(page.twin.town)
  var heads = 0, empty_seats = 0
  for id, driver in page.twin.town.drivers {
    truck = trucks[id]
    expect (truck.pose.at - roads.place_of(driver.truck.corner)).length() < 240
    is_alone = trucks.count(other => (other.pose.at - truck.pose.at).length() < 90) == 1
    if not is_alone or truck.pose.facing.abs() < 0.9 { continue }
    expect is_like(page.color(truck.place(truck.headlight() + vec2(-6, 0))), liveries.of(id).body)
    for seat in 0..driver.truck.seats {
      is_dark = page.color(truck.face(F32(seat))).g < 150
      expect is_dark == (seat < driver.truck.riders.size)
      if is_dark { heads += 1 } else { empty_seats += 1 }
    }
  }

  expect heads > 3 and empty_seats > 3
}

test "four trucks that stand at Kaskad can all be seen" {
  set_time_limit(20m)
  var page = open_town()
  page.run(166)
  page.toggle_pause()
  page.run(10)
  page.look()
  var seen = 0
  for id, painted in page.twin.scene.trucks(page.twin.town) {
    truck = page.twin.town.drivers[id].truck
    if (truck.corner, truck.progress) != (corner_named("Kaskad"), 0) { continue }
    hood = painted.place(painted.headlight() + vec2(-6, 0))
    expect is_like(page.color(hood), liveries.of(id).body)
    seen += 1
  }

  expect seen == 4
}

test "people on foot are drawn on their streets, in their own clothes" {
  set_time_limit(20m)
  var page = open_town()
  page.look()
  var outdoors = 0, seen = 0
  for id, person in page.twin.town.people {
    figure = page.twin.scene.figures[id]
    if person.doing is :walking(street, progress) and progress > 100 {
      expect roads.all[street].distance(figure.at) < roads.half_width
      outdoors += 1
      shirt = looks.shirt(figure.luck).to_srgb() * 255
      shown = page.color(figure.at - vec2(0, 14))
      if (F32(shown.g) - shirt.g).abs() < 50 and (F32(shown.b) - shirt.b).abs() < 60 { seen += 1 }
    }
  }

  // Some are behind a truck or another walker, or have an arm across their shirt.
  expect outdoors > 15 and seen * 2 > outdoors
}

test "markets stand at their corners, stops flower, and routes are painted in their trucks' colors" {
  set_time_limit(20m)
  var page = open_town()
  page.hurry(40)
  halls = page.twin.town.markets.map(market => roads.place_of(market) + vec2(-10, -64))
  page.look_when(world => not halls.any(hall => is_behind_bubble(world, hall)))
  (town, scene) = (page.twin.town, page.twin.scene)
  for hall in halls { expect is_like(page.color(hall), 0xd92b2b) }

  flowering = scene.stops().filter(stop => stop.tree_size() > 0.7)
  expect flowering.size >= 3
  for stop in flowering {
    crown = [-16, -8, 0, 8, 16].map(x => page.color(stop.crown() + vec2(F32(x), -4)))
    expect crown.count(seen => seen.r > seen.g + 40) >= 3
  }

  // A rosette's near petals lie over the wall that holds up the road.
  rosettes =
    flowering.filter(stop => [-6, 0, 6].any(x => is_vivid(page.color(stop.at + vec2(F32(x), 15)))))
  expect rosettes.size * 3 >= flowering.size * 2

  // Where one truck's stripe is much the widest, it covers the middle of the road.
  var stripes = 0, matches = 0
  for street, coats in town.marks.paint {
    heaviest = coats.max() else 0
    seen = page.color(roads.all[street].point(0.5))
    if heaviest < 2000 or coats.count(coat => coat > 600) > 1 { continue }
    stripes += 1
    if is_tinted(seen, liveries.of(coats.find(heaviest) else 0).body) { matches += 1 }
  }

  expect stripes >= 4 and matches * 3 >= stripes * 2
}

test "kites fly by day, and at night the sky is dark but stops and trucks are lit" {
  set_time_limit(20m)
  var page = open_town()
  page.look()
  by_day = Daylight.new(10, F32(page.twin.scene.time), 1)
  for kite in drifters.kites(by_day) { expect is_like(page.color(kite.at), 0xfff6e0) }
  boat = drifters.boats(by_day.time).last_where(one => 100 < one.at.x < 1800) else panic("no boat")
  expect is_like(page.color(boat.at + vec2(11 * boat.size, -17 * boat.size.abs())), 0xfff6e0)

  page.hurry(170)
  halls = page.twin.town.markets.map(market => roads.place_of(market) + vec2(-10, -64))
  page.look_when(world => not halls.any(hall => is_behind_bubble(world, hall)))
  expect page.color(vec2(1000, 20)).g < 60 and page.color(vec2(10, 700)).g < 70
  for hall in halls { expect page.color(hall).r > 150 }

  trucks = page.twin.scene.trucks(page.twin.town)
  expect trucks.count(truck => page.color(truck.place(truck.headlight())).r > 200) >= 8
}

// A driver's bubble is drawn over everything else, even the night and the mist.
fn is_behind_bubble(world: World, place: Vec2) -> Bool {
  world.scene.bubbles.any(bubble => {
    offset = bubble.at - place
    bubble.calling + bubble.honking > 0 and offset.x.abs() < 68 and 0 < offset.y < 50
  })
}

test "the signboard counts the town, which can be paused and hurried" {
  set_time_limit(20m)
  var page = open_town()
  page.run(10)
  town = page.twin.town
  riding = town.drivers.sum(driver => driver.truck.riders.size)
  walking = town.people.count(person => person.doing is :walking(_, _))
  waiting = town.people.count(person => person.call() is not none)
  expect page.tab.texts(css(".signboard dt")) == ["Day 1", "Walking", "Waiting", "Riding", "Fares"]
  expect page.tab.texts(css(".signboard dd"))
    == ["09:20", "{walking}", "{waiting}", "{riding}", "{town.rides}"]

  page.tab.press("p")
  wait(5s)
  expect page.tab.texts(css(".signboard dd"))[0] == "09:20"
  page.tab.press("f")
  wait(5s)
  expect page.tab.texts(css(".signboard dd"))[0] == "11:00"
}

test "a key that's held down acts once" {
  set_time_limit(20m)
  var page = open_town()
  for (key, button) in [("f", "Fast forward"), ("p", "Pause")] {
    page.tab.key_down(key)
    for _ in 0..3 {
      page.tab.key_repeat(key)
      expect page.is_pressed(button)
    }

    page.tab.key_up(key)
  }
}

test "zooming in magnifies the middle, and the town outlives its GPU" {
  set_time_limit(20m)
  var page = open_town()
  page.tab.press("p")
  page.speed = 0
  page.tab.click("Zoom in")
  page.twin.apply(:drag(vec2(0.5, 0.5), vec2(0.5, 0.5), 2))
  page.run(1)
  figures = page.tab.texts(css(".signboard dd"))
  page.tab.lose_gpu(missing_for: 1s)
  wait(5s)
  page.look()
  expect page.tab.texts(css(".signboard dd")) == figures
  for y in [560, 600, 740] {
    river = page.color(vec2(land.river_x(F32(y)), F32(y)))
    expect river.b > 200 and river.g > 180
  }
}

test "the viewer opens a market and closes a bridge, and then undoes both" {
  set_time_limit(20m)
  var page = open_town()
  (corner, bridge) = (place("Lapè"), road("Kaskad", "Sous"))
  hall = corner + vec2(-10, -64)

  page.take_up(:market)
  page.point(corner)
  expect page.prompt() == "Open a market at Lapè"
  page.tap(corner)
  expect page.tab.is_visible("A market has opened at Lapè.")
  page.take_up(:barrier)
  page.tap(bridge.point(0.5))
  expect page.prompt() == "Open the bridge from Kaskad to Sous"
  page.run(40)
  page.look()
  expect is_like(page.color(hall), 0xd92b2b)
  expect page.has_barrier(bridge)
  expect is_like(page.color(bridge.point(0.3) + vec2(0, 12)), 0xffffff)

  // The outline lightens the street, so the hatching is looked for once the pointer has left.
  page.point(vec2(900, 60))
  page.look()
  hatching = List.filled_by(24, k => page.color(bridge.point(0.5) + vec2(F32(k) * 1.5 - 18, 9)))
  expect hatching.count(seen => seen.r < 150 and seen.g < 150) >= 8

  page.tap(bridge.point(0.5))
  page.take_up(:market)
  page.tap(corner)
  expect page.tab.is_visible("The market at Lapè has packed up.")
  page.run(10)
  page.look()
  expect not is_like(page.color(hall), 0xd92b2b) and not page.has_barrier(bridge)
}

test "the viewer waves down a ride, and is marked by a parasol all the way" {
  set_time_limit(20m)
  var page = open_town()
  (start, end) = (place("Kaskad"), place("Lekòl"))
  page.tap(start)
  expect page.prompt() == "Now pick where to go from Kaskad."
  page.point(end)
  expect page.prompt() == "Ride from Kaskad to Lekòl"
  page.tap(end)
  expect page.tab.texts(css(".trip p"))
    == ["You're waving at Kaskad, for a truck with room that's heading toward Lekòl."]
  expect page.tab.texts(css(".trip small")) == ["8 coins"]
  page.run(4)
  page.look()
  expect page.has_parasol("Kaskad")
  expect is_like(page.color(end + vec2(9, -46)), 0xe8243f)

  for _ in 0..400 {
    if page.twin.town.driver_of(viewer) is none { page.run(1) }
  }

  driver = page.twin.town.driver_of(viewer) else panic("no truck came")
  expect page.tab.has_text(css(".trip p"), "You're aboard {liveries.of(driver).motto}, as far as")
  expect page.tab.texts(css(".trip small")) == ["7 coins"]
  page.hurry(40)
  expect page.tab.texts(css(".trip p")) == ["You've arrived at Lekòl."]
  page.look()
  expect page.has_parasol("Lekòl") and not page.has_parasol("Kaskad")
}

test "the viewer is told when a barrier ends their ride, and how many coins came back" {
  set_time_limit(20m)
  var page = open_town()
  driver = page.ride("Kannòt", "Bèlè")
  expect page.tab.has_text(css(".trip p"), "as far as Klòch.")
  while page.twin.town.drivers[driver].truck.progress == 0 { page.run(1) }
  page.close_road("Legliz", "Klòch")
  expect not page.tab.is_visible(refund_news)
  while page.twin.town.drivers[driver].truck.progress > 0 { page.run(1) }
  expect page.tab.is_visible(refund_news) and page.tab.texts(css(".trip small")) == ["8 coins"]
  expect page.tab.has_text(css(".trip p"), "You're waving at Waf")
}

// In fast forward, the viewer is put off and boards again between two frames.
test "the news of a refund stays up for long enough to read, though the viewer boards again" {
  set_time_limit(20m)
  var page = open_town()
  _ = page.ride("Sitwon", "Kannòt")
  page.tab.click("Pause")
  page.speed = 0
  for beside in ["Pechè", "Waf"] { page.close_road("Kannòt", beside) }
  page.tab.click("Fast forward")
  page.speed = 4
  page.run(1)
  expect page.tab.has_text(css(".trip p"), "You're aboard")
  expect not page.tab.has_text(css(".trip p"), "Kannòt")

  // Other news doesn't push it out.
  page.take_up(:market)
  for _ in 0..4 { page.tap(place("Lapè")) }
  page.run(60)
  expect page.tab.is_visible(refund_news)
  page.run(20)
  expect not page.tab.is_visible(refund_news)
}

test "a wave at Ti Zwazo for Vaniy gets there, and never by way of the dead end at Kolibri" {
  set_time_limit(20m)
  var page = open_town()
  page.tap(place("Ti Zwazo"))
  page.run(240)
  page.tap(place("Vaniy"))
  expect page.tab.texts(css(".signboard dt"))[0] == "Day 1"
  expect page.tab.texts(css(".signboard dd"))[0] == "11:20"
  expect page.tab.has_text(css(".trip p"), "You're waving at Ti Zwazo")

  for _ in 0..150 {
    if page.twin.town.people[viewer].doing == :arrived { break }
    page.run(5)
    expect not page.tab.has_text(css(".trip p"), "Kolibri")
  }

  expect page.tab.texts(css(".trip p")) == ["You've arrived at Vaniy."]
}

test "following a driver mists over the streets that they've never traveled" {
  set_time_limit(20m)
  var page = open_town()
  page.take_up(:follow)
  page.tap(page.twin.scene.truck_places()[3])
  page.point(vec2(900, 60))
  page.run(10)
  page.look_when(world => is_in_full_view(world, world.town.drivers[3].truck))
  driver = page.twin.town.drivers[3]
  expect page.tab.texts(css(".driver h2")) == ["Lespwa Fè Viv"]
  expect page.tab.texts(css(".driver dd")) == [
    "{driver.truck.riders.size} of 6",
    "{driver.takings}",
    "{driver.truck.notebook.traveled.size}",
  ]

  (known, unknown) = (traveled_roads(driver.truck), unknown_roads(driver.truck))
  ahead = knowledge.legs(driver.truck, 0).map(leg => leg.road)
  expect known.count(road => page.color(curb_of(road)).r > 170) * 3 > known.size * 2
  expect unknown.size > 10
  for road in unknown {
    // The round's arrows run down the middle of its roads, over the mist.
    expect page.color(if ahead.has(road) { curb_of(road) } else { road.point(0.5) }).r < 160
  }

  last_leg = ahead.last() else panic("the truck has no route")
  marks = List.filled_by(30, k => page.color(last_leg.point(0.5 + F32(k) / 150)))
  expect marks.count(seen => seen.b > 240) >= 2 and marks.count(seen => seen.r < 120) >= 2
  for ring in knowledge.demand_rings(driver.truck) {
    rim = List.filled_by(7, k => page.color(ring.at - vec2(0, ring.radius * 0.6 + F32(k) - 3)))
    is_hidden = (ring.at - page.twin.scene.truck_places()[3]).length() < 90
    expect is_hidden or rim.any(seen => seen.g > seen.r + 40)
  }

  page.tab.press("escape")
  page.run(10)
  page.look()
  expect not page.tab.is_visible("Stop following")
  expect unknown.count(road => page.color(road.point(0.5)).r > 170) * 2 > unknown.size
}

// No bubble hides an unknown road, and the truck is well short of the end of its round.
fn is_in_full_view(world: World, truck: Truck) -> Bool {
  truck.route.size > 2
    and unknown_roads(truck).all(road => not is_behind_bubble(world, road.point(0.5)))
}

// This goes by the truck itself, and not by the list that the mist is drawn from.
fn traveled_roads(truck: Truck) -> List<roads.Road> {
  var streets = truck.notebook.traveled.keys()
  if truck.progress > 0 {
    streets.push(truck.next_street() else panic("a truck is off the road"))
  }

  streets.map(street => roads.all[street])
}

// The roads whose middles are well outside the clearing round any traveled one.
fn unknown_roads(truck: Truck) -> List<roads.Road> {
  traveled = traveled_roads(truck)
  roads.all.filter(road => traveled.all(other => other.distance(road.point(0.5)) > 80))
}

// The near edge of a road, halfway along it, where no route's paint reaches.
fn curb_of(road: roads.Road) -> Vec2 {
  along = road.direction(0.5)
  road.point(0.5) + vec2(-along.y, along.x) * roads.half_width
}

test "the table lists every driver, and picking one follows them" {
  set_time_limit(20m)
  var page = open_town()
  page.run(1)
  page.tab.click("Drivers")
  driver = page.twin.town.drivers[1]
  expect page.tab.count(css(".fleet tbody .link")) == 12
  expect page.tab.texts(css(".fleet tbody tr:has(.link) td"))[5..10] == [
    "Pasyans",
    "{driver.truck.riders.size}",
    "8",
    "{driver.truck.notebook.traveled.size}",
    "{driver.takings}",
  ]
  page.tab.click("Pasyans")
  page.run(1)
  expect page.tab.texts(css(".driver h2")) == ["Pasyans"] and page.tab.count(css("dialog")) == 0
}

test "a waiting driver shows the empty seats, a racing one honks, and fares fly as coins" {
  set_time_limit(20m)
  var page = open_town()
  page.look_when(world => world.scene.bubbles.any(is_calling))
  id = page.twin.scene.bubbles.find_where(is_calling) else panic("nobody is waiting")
  (bubble, seats) = (page.twin.scene.bubbles[id], page.twin.town.drivers[id].truck.free_seats())
  for seat in 0..seats {
    x = (F32(seat) - F32(seats - 1) / 2) * 11
    expect is_like(page.color(bubble.at + vec2(x, -20)), 0x17a558)
  }

  expect is_like(page.color(bubble.at + vec2(F32(seats) * 5.5 + 2.5, -21)), 0xffffff)

  page.look_when(world => world.scene.bubbles.any(one => one.honking == 1))
  horn = page.twin.scene.bubbles.first_where(one => one.honking == 1) else panic("no race")
  expect is_like(page.color(horn.at + vec2(0, -24)), 0xf0283c)

  page.look_when(world => world.scene.coins.any(is_high))
  coin = page.twin.scene.coins.last_where(is_high) else panic("no fare")
  expect is_tinted(page.color(coin.at() + vec2(0, 3)), 0xffd23c)
}

fn is_calling(bubble: Bubble) -> Bool { bubble.calling == 1 and bubble.patience < 0.8 }

fn is_high(coin: Coin) -> Bool { 0.3 < coin.age < 0.42 }

test "the guide opens from its key, and the panels fit a phone" {
  set_time_limit(20m)
  var page = open_town()
  page.tab.press("?")
  expect page.tab.is_visible("Flowering corners") and page.tab.count(css(".sights dt")) == 8
  expect page.tab.texts(css(".steps dt")) == ["Ask at a corner", "Read the advice", "Take it"]
  expect page.tab.has_text(css(".guide"), "“Call it off” on your trip's card ends the trip")
  expect page.tab.bounding_box(css(".guide h2")).y > 0
  page.tab.click("Close")
  expect not page.tab.is_visible("Flowering corners")

  page.tab.resize(360, 700)
  page.tab.press("d")
  page.run(1)
  page.tab.click("Lanmou")
  page.run(1)
  boxes = page.tab.bounding_boxes(css(".panel, .prompt"))
  expect boxes.size == 4 and not page.tab.is_visible("Zoom in")
  for k, box in boxes {
    expect box.x >= 0 and box.x + box.width <= 360 and box.y + box.height <= 700
    expect boxes[..k].all(other => not other.overlaps(box))
  }
}

// The viewer waves, and follows a driver, which puts up both of the cards that last.
fn with_both_cards() -> Showing {
  var page = open_town()
  page.wave("Flanbwayan", "Lakansyèl")
  page.pick_driver("Pa Gen Pwoblèm")
  page.run(1)
  page
}

test "on a phone that's held sideways, the cards leave the city in sight" {
  set_time_limit(20m)
  var page = with_both_cards()
  page.check_panels(667, 375)
}

test "in any window from a small phone's up, the panels are apart and leave the middle clear" {
  set_time_limit(20m)
  var page = with_both_cards()
  check_windows(edit page, 5)
}

// It's paused while the viewer walks, since the advice is then at its longest.
test "a corner's card, advice and a driver's card all fit those windows at once" {
  set_time_limit(20m)
  var page = with_both_cards()
  page.wave("Lanbi", "Lakansyèl")
  page.hurry(40)
  expect page.tab.has_text(css(".trip"), "paces from the next corner")
  page.toggle_pause()
  page.tap(place("Bèlè"))
  expect page.tab.count(css(".corner li")) == 5 and page.tab.is_visible("Take advice")
  check_windows(edit page, 6)
}

fn check_windows(edit page: Showing, count: Int) {
  for width in [360, 412, 639, 640, 719, 720, 859, 860, 1280] {
    for height in [320, 400, 479, 480, 550, 640, 719, 720, 900] {
      if width >= 640 or height >= 550 { page.check_panels(width, height, count: count) }
    }
  }
}
