// The page's tests of the trip's card, and of its two buttons that take the viewer off the streets.
import shading { vec2 }
import test_tabs { css }
import ./looking { Showing, is_like, open_paused, open_town, place }
import ./town { viewer }

with test_tabs

// Those who are walking, waiting and riding, by the signboard.
fn counts(page: Showing) -> List<Text> { page.tab.texts(css(".signboard dd"))[1..4] }

fn has_flag(page: Showing, name: Str) -> Bool {
  is_like(page.color(place(name) + vec2(9, -46)), 0xe8243f)
    and is_like(page.color(place(name) + vec2(3, -52)), 0xffd23c)
}

test "calling off while paused takes away the card, the signs and the card's own names" {
  set_time_limit(20m)
  var page = open_paused()
  page.run(1)
  landmarks = page.names()
  expect counts(page) == ["97", "139", "55"]
  page.wave("Lakwa", "Bèlè")
  page.run(4)
  page.look()
  expect counts(page) == ["97", "140", "55"]
  expect page.has_parasol("Lakwa") and has_flag(page, "Bèlè") and page.has_signpost("Sous")
  expect page.names(".on-card") == ["Bèlè", "Lakwa", "Sous"]

  page.call_off()
  page.look()
  expect counts(page) == ["97", "139", "55"] and page.tab.count(css(".trip, dialog")) == 0
  expect not (page.has_parasol("Lakwa") or has_flag(page, "Bèlè") or page.has_signpost("Sous"))
  expect page.names() == landmarks and page.names(".on-card").is_empty()
  expect landmarks.has("Bèlè") and not landmarks.has("Lakwa") and not landmarks.has("Sous")
}

test "calling off on the way to an advised corner takes away its signpost, and one walker" {
  set_time_limit(20m)
  var page = open_paused()
  page.wave("Lakwa", "Bèlè")
  page.take_advice()
  expect counts(page) == ["98", "139", "55"]
  page.call_off()
  page.look()
  expect counts(page) == ["97", "139", "55"] and not page.has_signpost("Sous")

  // The keys still work, though the button that had the focus has gone.
  page.tab.press("p")
  expect page.tab.attribute("Pause", "aria-pressed") == "false"
}

test "a viewer who calls off aboard is told where they'll leave, and the card goes there" {
  set_time_limit(20m)
  var page = open_paused()
  page.wave("Sous", "Bèlè")
  page.toggle_pause()
  while page.twin.town.driver_of(viewer) is none { page.run(1) }
  page.call_off()
  expect page.trip_text()
    == ["Your trip is called off. You'll leave when Piti Piti sets you down at Bèlè."]
  expect page.tab.count(css(".trip button")) == 0
  expect page.tab.texts(css(".trip small")) == ["7 coins"]

  while page.twin.town.driver_of(viewer) is not none {
    expect page.tab.count(css(".trip")) == 1
    page.run(1)
  }

  page.look()
  expect page.tab.count(css(".trip")) == 0
  expect not (page.has_parasol("Bèlè") or has_flag(page, "Bèlè"))
}

test "on arriving there's only the close button, and the parasol goes with the card" {
  set_time_limit(20m)
  var page = open_paused()
  page.wave("Kaskad", "Lekòl")
  page.toggle_pause()
  while page.twin.town.people[viewer].doing != :arrived {
    expect page.tab.is_visible("Call it off")
    page.run(4)
  }

  page.toggle_pause()
  page.run(20)
  page.look()
  expect page.trip_text() == ["You've arrived at Lekòl."] and page.has_parasol("Lekòl")
  expect page.tab.texts(css(".trip small")) == ["7 coins"]
  expect not page.tab.is_visible("Call it off")

  page.tab.click("Close your trip")
  page.twin.apply(:close_trip)
  page.look()
  expect page.tab.count(css(".trip")) == 0 and not page.has_parasol("Lekòl")
}

test "a fresh wave is refused while the viewer is aboard, and leaves their card as it was" {
  set_time_limit(20m)
  var page = open_town()
  page.wave("Kannòt", "Bèlè")
  page.run(10)
  page.toggle_pause()
  card: List<Text> = ["5 coins", "You're aboard Pa Gen Pwoblèm, as far as Klòch."]
  expect page.tab.texts(css(".trip small, .trip p")) == card

  page.tap(place("Sous"))
  expect page.tab.texts(css(".corner h2 > span")) == ["Sous"]
  page.tap(place("Lekòl"))
  expect page.tab.texts(css(".toast span")) == ["You're still on board. Wait for your stop."]
  expect page.tab.count(css(".corner")) == 0
  expect page.tab.texts(css(".trip small, .trip p")) == card
}

// Whether all of a button is in the part of the cards that shows without scrolling.
fn is_in_reach(page: Showing, label: Str) -> Bool {
  (button, cards) = (page.tab.bounding_box(label), page.tab.bounding_box(css("aside")))
  cards.y <= button.y and button.y + button.height <= cards.y + cards.height
}

test "with three cards up on a small phone, calling off leaves the other two" {
  set_time_limit(20m)
  var page = open_paused()
  page.wave("Lanbi", "Bèlè")
  page.pick_driver("Lanmou")
  page.take_up(:wave)
  page.tap(place("Sous"))
  page.check_panels(360, 550, count: 6)
  expect is_in_reach(page, "Take advice") and is_in_reach(page, "Call it off")
  page.take_advice()
  expect page.tab.has_text(css(".trip p"), "You're walking to Kannòt")

  page.call_off()
  expect page.tab.texts(css("aside h2 > span")) == ["Sous", "Lanmou"]
  expect page.tab.count(css(".trip")) == 0 and page.is_pressed("Wave")
  page.check_panels(360, 550)

  // This brings back the view that the twin has.
  page.tab.resize(1280, 720)
  page.tab.press("0")
  page.run(1)
  page.tap(place("Bèlè"))
  expect page.tab.has_text(css(".trip p"), "You're waving at Sous")
  expect page.tab.has_text(css(".trip p"), "heading toward Bèlè")
}
