// The page's tests of asking where to wait.
import shading { vec2 }
import test_tabs { TestColor, css, wait }
import ./city
import ./liveries
import ./looking { Showing, from_sous, is_like, is_unchanged, open_paused, open_town, place, road }
import ./scene/roads
import ./scene/taptaps { TapTap }
import ./town { viewer }

with test_tabs

test "a corner's card says who's waving and where its trucks have gone, and lights their routes" {
  set_time_limit(20m)
  var page = open_paused()
  page.tap(place("Sous"))
  expect page.tab.texts(css(".corner h2 > *")) == ["Sous", "3 people waving"]
  expect page.tab.texts(css(".corner li")) == from_sous
  page.look()
  expect page.is_lit("Sous", "Jalouzi") and page.is_lit("Tèt Mòn", "Bèl Vi")
  expect page.is_lit("Koray", "Limyè") and not page.is_lit("Lanbi", "Pechè")

  // Taking up another tool drops the pick.
  page.take_up(:barrier)
  expect page.tab.count(css(".corner")) == 0
  page.close_road("Sous", "Jalouzi")
  page.take_up(:wave)
  page.tap(place("Sous"))
  expect page.twin.town.closed.size == 1 and page.tab.texts(css(".corner li")) == from_sous

  page.tab.press("escape")
  page.twin.apply(:take_up(:wave))
  page.run(1)
  expect page.tab.count(css(".corner")) == 0
  page.tap(place("Koray"))
  expect page.tab.texts(css(".corner h2 > *")) == ["Koray", "Nobody waving"]
  expect page.tab.texts(css(".corner p, .corner li")) == ["No truck has left here lately."]
  page.look()
  expect not page.is_lit("Koray", "Limyè")
}

test "a corner's card doesn't age while paused, keeps up otherwise, and goes at the second pick" {
  set_time_limit(20m)
  var page = open_paused()
  page.tap(place("Sous"))
  page.tab.set_frame_rate(1)
  wait(130s)
  expect page.tab.texts(css(".corner li")) == from_sous
  page.tab.set_frame_rate(10)
  page.tab.click("Pause")
  wait(20s)
  expect page.tab.count(css(".corner li")) == 5 and page.tab.texts(css(".corner li")) != from_sous
  page.tap(place("Bèlè"))
  expect page.tab.count(css(".corner")) == 0 and page.tab.count(css(".trip")) == 1
}

// The colors along the foot of a truck's side, which is where a lit road would cross it.
fn skirt_of(page: Showing, truck: TapTap) -> List<TestColor> {
  List.filled_by(12, k => page.color(truck.place(vec2(F32(k) * 4 - 22, -8))))
}

// Picks Sous, which must leave every truck looking as it did. An idling truck shakes once in three
// frames, so the two looks are six apart.
fn pick_sous_under_trucks(edit page: Showing) {
  page.run(20)
  page.look()
  trucks = page.twin.scene.trucks(page.twin.town)
  skirts = trucks.map(truck => skirt_of(page, truck))
  page.tap(place("Sous"))
  page.run(2)
  page.look()
  for id, truck in trucks {
    for k, now in skirt_of(page, truck) { expect is_unchanged(skirts[id][k], now) }
  }
}

// From the farthest to the nearest.
fn trucks_on(page: Showing, from: Str, to: Str) -> List<TapTap> {
  page.twin.scene.trucks(page.twin.town)
    .filter(truck => road(from, to).distance(truck.pose.at) < roads.half_width)
    .sorted_by(truck => truck.pose.at.y)
}

test "trucks show over a lit road, which is still lit where they leave it clear" {
  set_time_limit(20m)
  var page = open_paused()
  pick_sous_under_trucks(edit page)
  trucks = trucks_on(page, "Jalouzi", "Lekòl")
  expect trucks.size == 4 and page.is_lit("Jalouzi", "Lekòl", share: 0.93)

  nearest = trucks[3]
  id = page.twin.scene.trucks(page.twin.town).find(nearest) else panic("no such truck")
  expect is_like(page.color(nearest.place(nearest.headlight() + vec2(-4, 3))), liveries.of(id).body)
}

test "by night the routes are as bright, and the trucks on them are lit as they were" {
  set_time_limit(20m)
  var page = open_town()
  page.hurry(170)
  page.toggle_pause()
  pick_sous_under_trucks(edit page)
  expect page.color(vec2(1000, 20)).g < 60 and not trucks_on(page, "Sous", "Jalouzi").is_empty()
  expect page.is_lit("Sous", "Bwa Pen") and page.is_lit("Jalouzi", "Lekòl")
}

// ## Advice

test "the trip's card and a signpost say where to wait, as things stand" {
  set_time_limit(20m)
  var page = open_paused()
  page.wave("Lakwa", "Bèlè")
  expect page.trip_text()[1..] == [
    "Best to wait at Sous, 550 paces away. 5 departures went your way, the latest to Bèlè for 1 coin.",
    "Take advice",
  ]
  page.look()
  expect page.has_signpost("Sous") and not page.has_signpost("Jalouzi")

  page.take_up(:barrier)
  page.close_road("Sous", "Jalouzi")
  expect page.trip_text()[1].starts_with("Best to wait at Jalouzi, 736 paces away. 6 departures")
  page.look()
  expect page.has_signpost("Jalouzi") and not page.has_signpost("Sous")

  page.take_up(:wave)
  page.wave("Kaskad", "Kajou")
  expect page.trip_text()[1..] == ["No truck that you could take has gone your way lately."]
}

test "the viewer takes advice, walks there, waits, rides, and closes the card on arriving" {
  set_time_limit(20m)
  var page = open_paused()
  page.wave("Lakwa", "Bèlè")
  page.take_advice()
  expect page.trip_text() == ["You're walking to Sous, to wave there for a ride toward Bèlè."]
  expect page.tab.texts(css(".trip small")) == ["8 coins"]
  page.look()
  expect page.has_signpost("Sous")

  // The keys still work, though the button that had the focus has gone.
  page.tab.press("p")
  page.speed = 1
  while page.twin.town.people[viewer].doing is :walking(_, _) { page.run(1) }
  expect page.trip_text() == ["You're waving at Sous, as advised, for a ride toward Bèlè."]
  while page.twin.town.people[viewer].doing is :waving(_) { page.run(1) }
  expect page.trip_text().size == 1 and page.tab.has_text(css(".trip p"), "You're aboard")
  expect not page.tab.is_visible("Close your trip")

  while page.twin.town.people[viewer].doing != :arrived { page.run(5) }
  expect page.trip_text() == ["You've arrived at Bèlè."]
  page.tab.click("Close your trip")
  page.twin.apply(:close_trip)
  page.run(1)
  expect page.tab.count(css(".trip")) == 0
  page.wave("Kaskad", "Kajou")
  expect page.tab.has_text(css(".trip p"), "You're waving at Kaskad")
}

// ## Names

test "the map names markets, flowering trees, and the corners on each open card" {
  set_time_limit(20m)
  var page = open_paused()
  page.run(1)
  var landmarks: List<Text> = ["Bèlè", "Kannòt"]
  for corner, blossom in page.twin.town.marks.blossom() {
    if blossom > 12 { landmarks.push(city.name_of(corner)) }
  }

  expect Set.of(page.names()) == Set.of(landmarks) and page.names(".on-card").is_empty()
  expect not page.names().has("Limyè")

  page.tap(place("Sous"))
  expect page.names(".on-card") == ["Bèl Vi", "Bèlè", "Kakawo", "Limyè", "Sous", "Tèt Mòn"]
  (box, (x, y)) = (page.name_box("Sous"), page.pixel_of(place("Sous")))
  expect (box.x + box.width / 2 - x).abs() < 1 and 0 < box.y - y < 20

  // A name doesn't get in the way of a tap.
  page.tap(place("Bèlè") + vec2(0, 33))
  expect page.tab.has_text(css(".trip p"), "heading toward Bèlè")
  page.wave("Lanbi", "Lalin")
  advice = page.twin.town.advice() else panic("no advice")
  on_trip: List<Text> = ["Lanbi", "Lalin", city.name_of(advice.corner), city.name_of(advice.stop)]
  expect Set.of(page.names(".on-card")) == Set.of(on_trip)

  page.pick_driver("Lanmou")
  page.run(1)
  added = page.names(".on-card").filter(name => not on_trip.has(name))
  expect added.size == 1 and page.tab.has_text(css(".driver p"), added[0])
}

test "on a phone at night, names are apart and full size, however far out it's zoomed" {
  set_time_limit(20m)
  var page = open_town()
  page.hurry(170)
  page.tap(place("Sous"))
  page.tab.resize(360, 640)
  for key in ["+", "0"] {
    page.tab.press(key)
    page.run(1)
    boxes = page.tab.bounding_boxes(css(".names li"))
    expect boxes.size > (if key == "0" { 15 } else { 0 })
    for k, box in boxes {
      expect box.height == 17 and box.x >= 0 and box.x + box.width <= 360
      expect boxes[..k].all(other => not other.overlaps(box))
    }
  }

  expect page.tab.count(css(".leaders line")) == page.tab.count(css(".names .moved"))
  expect page.tab.count(css(".names .moved")) > 0
}
