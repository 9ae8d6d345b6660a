// The page's tests of asking where to wait.
import shading { Vec2, vec2 }
import test_tabs { TestColor, css, wait }
import ./city { corner_named }
import ./liveries
import ./looking { Showing, is_like, open_town }
import ./scene/roads
import ./scene/taptaps { TapTap }
import ./town { viewer }

with test_tabs

pub fn place(name: Str) -> Vec2 { roads.place_of(corner_named(name)) }

pub fn road(from: Str, to: Str) -> roads.Road {
  roads.all[city.street_between(corner_named(from), corner_named(to)) else panic("no such road")]
}

// The town as the page opens, before it has run on.
pub fn open_paused() -> Showing {
  var page = open_town()
  page.toggle_pause()
  page
}

// A lit road has a gold line on each side of a white one.
pub fn is_lit(page: Showing, from: Str, to: Str, share: F32 = 0.5) -> Bool {
  street = road(from, to)
  across = street.direction(share).perpendicular()
  [-3.3, 3.3].all(side => is_like(page.color(street.point(share) + across * F32(side)), 0xffd23c))
}

pub const from_sous: List<Text> = ["Bèlè 3", "Bèl Vi 2", "Kakawo 1", "Tèt Mòn 1", "Limyè 1"]

test "a corner's card says who's waving and where its trucks have gone, and lights their routes" {
  set_time_limit(20m)
  var page = open_paused()
  page.tap(place("Sous"))
  expect page.tab.texts(css(".corner h2 > *")) == ["Sous", "3 people waving"]
  expect page.tab.texts(css(".corner li")) == from_sous
  page.look()
  expect is_lit(page, "Sous", "Jalouzi") and is_lit(page, "Tèt Mòn", "Bèl Vi")
  expect is_lit(page, "Koray", "Limyè") and not is_lit(page, "Lanbi", "Pechè")

  // Taking up another tool drops the pick.
  page.take_up(:barrier)
  expect page.tab.count(css(".corner")) == 0
  page.tap(road("Sous", "Jalouzi").point(0.5))
  page.take_up(:wave)
  page.tap(place("Sous"))
  expect page.twin.town.closed.size == 1 and page.tab.texts(css(".corner li")) == from_sous

  page.tab.press("escape")
  page.twin.apply(:take_up(:wave))
  page.run(1)
  expect page.tab.count(css(".corner")) == 0
  page.tap(place("Koray"))
  expect page.tab.texts(css(".corner h2 > *")) == ["Koray", "Nobody waving"]
  expect page.tab.texts(css(".corner p, .corner li")) == ["No truck has left here lately."]
  page.look()
  expect not is_lit(page, "Koray", "Limyè")
}

test "a corner's card doesn't age while paused, keeps up otherwise, and goes at the second pick" {
  set_time_limit(20m)
  var page = open_paused()
  page.tap(place("Sous"))
  page.tab.set_frame_rate(1)
  wait(130s)
  expect page.tab.texts(css(".corner li")) == from_sous
  page.tab.set_frame_rate(10)
  page.tab.click("Pause")
  wait(20s)
  expect page.tab.count(css(".corner li")) == 5 and page.tab.texts(css(".corner li")) != from_sous
  page.tap(place("Bèlè"))
  expect page.tab.count(css(".corner")) == 0 and page.tab.count(css(".trip")) == 1
}

// The colors along the foot of a truck's side, which is where a lit road would cross it.
fn skirt_of(page: Showing, truck: TapTap) -> List<TestColor> {
  List.filled_by(12, k => page.color(truck.place(vec2(F32(k) * 4 - 22, -8))))
}

pub fn is_unchanged(was: TestColor, now: TestColor) -> Bool {
  is_like(now, u32(was.r * 65536 + was.g * 256 + was.b))
}

// Picks Sous, which must leave every truck looking as it did. An idling truck shakes once in three
// frames, so the two looks are six apart.
fn pick_sous_under_trucks(edit page: Showing) {
  page.run(20)
  page.look()
  trucks = page.twin.scene.trucks(page.twin.town)
  skirts = trucks.map(truck => skirt_of(page, truck))
  page.tap(place("Sous"))
  page.run(2)
  page.look()
  for id, truck in trucks {
    for k, now in skirt_of(page, truck) { expect is_unchanged(skirts[id][k], now) }
  }
}

// From the farthest to the nearest.
fn trucks_on(page: Showing, from: Str, to: Str) -> List<TapTap> {
  page.twin.scene.trucks(page.twin.town)
    .filter(truck => road(from, to).distance(truck.pose.at) < roads.half_width)
    .sorted_by(truck => truck.pose.at.y)
}

test "trucks show over a lit road, which is still lit where they leave it clear" {
  set_time_limit(20m)
  var page = open_paused()
  pick_sous_under_trucks(edit page)
  trucks = trucks_on(page, "Jalouzi", "Lekòl")
  expect trucks.size == 4 and is_lit(page, "Jalouzi", "Lekòl", share: 0.93)

  nearest = trucks[3]
  id = page.twin.scene.trucks(page.twin.town).find(nearest) else panic("no such truck")
  expect is_like(page.color(nearest.place(nearest.headlight() + vec2(-4, 3))), liveries.of(id).body)
}

test "by night the routes are as bright, and the trucks on them are lit as they were" {
  set_time_limit(20m)
  var page = open_town()
  page.hurry(170)
  page.toggle_pause()
  pick_sous_under_trucks(edit page)
  expect page.color(vec2(1000, 20)).g < 60 and not trucks_on(page, "Sous", "Jalouzi").is_empty()
  expect is_lit(page, "Sous", "Bwa Pen") and is_lit(page, "Jalouzi", "Lekòl")
}

// ## Advice

pub fn wave(edit page: Showing, from: Str, to: Str) {
  for name in [from, to] { page.tap(place(name)) }
}

pub fn take_advice(edit page: Showing) {
  page.tab.click("Take advice")
  page.twin.apply(:take_advice)
  page.run(1)
}

pub fn has_signpost(page: Showing, name: Str) -> Bool {
  is_like(page.color(place(name) + vec2(-44, -57)), 0x12a85a)
}

pub fn trip_text(page: Showing) -> List<Text> { page.tab.texts(css(".trip p, .advice > *")) }

test "the trip's card and a signpost say where to wait, as things stand" {
  set_time_limit(20m)
  var page = open_paused()
  wave(edit page, "Lakwa", "Bèlè")
  expect trip_text(page)[1..] == [
    "Best to wait at Sous, 550 paces away. 5 departures went your way, the latest to Bèlè for 1 coin.",
    "Take advice",
  ]
  page.look()
  expect has_signpost(page, "Sous") and not has_signpost(page, "Jalouzi")

  page.take_up(:barrier)
  page.tap(road("Sous", "Jalouzi").point(0.5))
  expect trip_text(page)[1].starts_with("Best to wait at Jalouzi, 736 paces away. 6 departures")
  page.look()
  expect has_signpost(page, "Jalouzi") and not has_signpost(page, "Sous")

  page.take_up(:wave)
  wave(edit page, "Kaskad", "Kajou")
  expect trip_text(page)[1..] == ["No truck that you could take has gone your way lately."]
}

test "the viewer takes advice, walks there, waits, rides, and closes the card on arriving" {
  set_time_limit(20m)
  var page = open_paused()
  wave(edit page, "Lakwa", "Bèlè")
  take_advice(edit page)
  expect trip_text(page) == ["You're walking to Sous, to wave there for a ride toward Bèlè."]
  expect page.tab.texts(css(".trip small")) == ["8 coins"]
  page.look()
  expect has_signpost(page, "Sous")

  // The keys still work, though the button that had the focus has gone.
  page.tab.press("p")
  page.speed = 1
  while page.twin.town.people[viewer].doing is :walking(_, _) { page.run(1) }
  expect trip_text(page) == ["You're waving at Sous, as advised, for a ride toward Bèlè."]
  while page.twin.town.people[viewer].doing is :waving(_) { page.run(1) }
  expect trip_text(page).size == 1 and page.tab.has_text(css(".trip p"), "You're aboard")
  expect not page.tab.is_visible("Close your trip")

  while page.twin.town.people[viewer].doing != :idle { page.run(5) }
  expect trip_text(page) == ["You've arrived at Bèlè."]
  page.tab.click("Close your trip")
  page.twin.apply(:close_trip)
  page.run(1)
  expect page.tab.count(css(".trip")) == 0
  wave(edit page, "Kaskad", "Kajou")
  expect page.tab.has_text(css(".trip p"), "You're waving at Kaskad")
}

// ## Names

pub fn names(page: Showing, selector: Str = ".names li") -> List<Text> {
  page.tab.texts(css(selector)).sorted()
}

test "the map names markets, flowering trees, and the corners on each open card" {
  set_time_limit(20m)
  var page = open_paused()
  page.run(1)
  var landmarks: List<Text> = ["Bèlè", "Kannòt"]
  for corner, blossom in page.twin.town.marks.blossom() {
    if blossom > 12 { landmarks.push(city.name_of(corner)) }
  }

  expect Set.of(names(page)) == Set.of(landmarks) and names(page, ".on-card").is_empty()
  expect not names(page).has("Limyè")

  page.tap(place("Sous"))
  expect names(page, ".on-card") == ["Bèl Vi", "Bèlè", "Kakawo", "Limyè", "Sous", "Tèt Mòn"]
  (box, (x, y)) =
    (page.tab.bounding_box(css(".names li", text: "Sous")), page.pixel_of(place("Sous")))
  expect (box.x + box.width / 2 - x).abs() < 1 and 0 < box.y - y < 20

  // A name doesn't get in the way of a tap.
  page.tap(place("Bèlè") + vec2(0, 33))
  expect page.tab.has_text(css(".trip p"), "heading toward Bèlè")
  wave(edit page, "Lanbi", "Lalin")
  advice = page.twin.town.advice() else panic("no advice")
  on_trip: List<Text> = ["Lanbi", "Lalin", city.name_of(advice.corner), city.name_of(advice.stop)]
  expect Set.of(names(page, ".on-card")) == Set.of(on_trip)

  page.tab.press("d")
  page.tab.click("Lanmou")
  page.run(1)
  added = names(page, ".on-card").filter(name => not on_trip.has(name))
  expect added.size == 1 and page.tab.has_text(css(".driver p"), added[0])
}

test "on a phone at night, names are apart and full size, however far out it's zoomed" {
  set_time_limit(20m)
  var page = open_town()
  page.hurry(170)
  page.tap(place("Sous"))
  page.tab.resize(360, 640)
  for key in ["+", "0"] {
    page.tab.press(key)
    page.run(1)
    boxes = page.tab.bounding_boxes(css(".names li"))
    expect boxes.size > (if key == "0" { 15 } else { 0 })
    for k, box in boxes {
      expect box.height == 17 and box.x >= 0 and box.x + box.width <= 360
      expect boxes[..k].all(other => not other.overlaps(box))
    }
  }

  expect page.tab.count(css(".leaders line")) == page.tab.count(css(".names .moved"))
  expect page.tab.count(css(".names .moved")) > 0
}
