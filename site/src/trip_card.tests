// The page's tests of the two buttons that take the viewer off the streets.
import shading { vec2 }
import test_tabs { css }
import ./app { check_panels, is_parasol }
import ./asking { has_signpost, names, open_paused, place, take_advice, trip_text, wave }
import ./looking { Showing, is_like, open_town }
import ./town { viewer }

with test_tabs

fn call_off(edit page: Showing) {
  page.tab.click("Call it off")
  page.twin.apply(:call_off)
  page.run(1)
}

// Those who are walking, waiting and riding, by the signboard.
fn counts(page: Showing) -> List<Text> { page.tab.texts(css(".signboard dd"))[1..4] }

fn has_parasol(page: Showing, name: Str) -> Bool { is_parasol(page, place(name) + vec2(0, -2)) }

fn has_flag(page: Showing, name: Str) -> Bool {
  is_like(page.color(place(name) + vec2(9, -46)), 0xe8243f)
    and is_like(page.color(place(name) + vec2(3, -52)), 0xffd23c)
}

test "calling off while paused takes away the card, the signs and the card's own names" {
  set_time_limit(20m)
  var page = open_paused()
  page.run(1)
  landmarks = names(page)
  expect counts(page) == ["97", "139", "55"]
  wave(edit page, "Lakwa", "Bèlè")
  page.run(4)
  page.look()
  expect counts(page) == ["97", "140", "55"]
  expect has_parasol(page, "Lakwa") and has_flag(page, "Bèlè") and has_signpost(page, "Sous")
  expect names(page, ".on-card") == ["Bèlè", "Lakwa", "Sous"]

  call_off(edit page)
  page.look()
  expect counts(page) == ["97", "139", "55"] and page.tab.count(css(".trip, dialog")) == 0
  expect not (has_parasol(page, "Lakwa") or has_flag(page, "Bèlè") or has_signpost(page, "Sous"))
  expect names(page) == landmarks and names(page, ".on-card").is_empty()
  expect landmarks.has("Bèlè") and not landmarks.has("Lakwa") and not landmarks.has("Sous")
}

test "calling off on the way to an advised corner takes away its signpost, and one walker" {
  set_time_limit(20m)
  var page = open_paused()
  wave(edit page, "Lakwa", "Bèlè")
  take_advice(edit page)
  expect counts(page) == ["98", "139", "55"]
  call_off(edit page)
  page.look()
  expect counts(page) == ["97", "139", "55"] and not has_signpost(page, "Sous")

  // The keys still work, though the button that had the focus has gone.
  page.tab.press("p")
  expect page.tab.attribute("Pause", "aria-pressed") == "false"
}

test "a viewer who calls off aboard is told where they'll leave, and the card goes there" {
  set_time_limit(20m)
  var page = open_paused()
  wave(edit page, "Sous", "Bèlè")
  page.toggle_pause()
  while page.twin.town.driver_of(viewer) is none { page.run(1) }
  call_off(edit page)
  expect trip_text(page)
    == ["Your trip is called off. You'll leave when Piti Piti sets you down at Bèlè."]
  expect page.tab.count(css(".trip button")) == 0
  expect page.tab.texts(css(".trip small")) == ["7 coins"]

  while page.twin.town.driver_of(viewer) is not none {
    expect page.tab.count(css(".trip")) == 1
    page.run(1)
  }

  page.look()
  expect page.tab.count(css(".trip")) == 0
  expect not (has_parasol(page, "Bèlè") or has_flag(page, "Bèlè"))
}

test "on arriving there's only the close button, and the parasol goes with the card" {
  set_time_limit(20m)
  var page = open_paused()
  wave(edit page, "Kaskad", "Lekòl")
  page.toggle_pause()
  while page.twin.town.people[viewer].doing != :idle {
    expect page.tab.is_visible("Call it off")
    page.run(4)
  }

  page.toggle_pause()
  page.run(20)
  page.look()
  expect trip_text(page) == ["You've arrived at Lekòl."] and has_parasol(page, "Lekòl")
  expect page.tab.texts(css(".trip small")) == ["7 coins"]
  expect not page.tab.is_visible("Call it off")

  page.tab.click("Close your trip")
  page.twin.apply(:close_trip)
  page.look()
  expect page.tab.count(css(".trip")) == 0 and not has_parasol(page, "Lekòl")
}

// Whether all of a button is in the part of the cards that shows without scrolling.
fn is_in_reach(page: Showing, label: Str) -> Bool {
  (button, cards) = (page.tab.bounding_box(label), page.tab.bounding_box(css("aside")))
  cards.y <= button.y and button.y + button.height <= cards.y + cards.height
}

test "with three cards up on a small phone, calling off leaves the other two" {
  set_time_limit(20m)
  var page = open_paused()
  wave(edit page, "Lanbi", "Bèlè")
  page.tab.press("d")
  page.tab.click("Lanmou")
  page.take_up(:wave)
  page.tap(place("Sous"))
  check_panels(edit page, 360, 550, count: 6)
  expect is_in_reach(page, "Take advice") and is_in_reach(page, "Call it off")
  take_advice(edit page)
  expect page.tab.has_text(css(".trip p"), "You're walking to Kannòt")

  call_off(edit page)
  expect page.tab.texts(css("aside h2 > span")) == ["Sous", "Lanmou"]
  expect page.tab.count(css(".trip")) == 0 and page.tab.attribute("Wave", "aria-pressed") == "true"
  check_panels(edit page, 360, 550)

  // This brings back the view that the twin has.
  page.tab.resize(1280, 720)
  page.tab.press("0")
  page.run(1)
  page.tap(place("Bèlè"))
  expect page.tab.has_text(css(".trip p"), "You're waving at Sous")
  expect page.tab.has_text(css(".trip p"), "heading toward Bèlè")
}
