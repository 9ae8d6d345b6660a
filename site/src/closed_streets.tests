// The page's tests of how a closed street looks.
import shading { Vec2, vec2 }
import test_tabs { TestColor, css }
import ./app { close_road, is_barrier }
import ./asking { from_sous, is_lit, open_paused, place, road }
import ./looking { Showing, is_like }
import ./scene/roads { Road }

with test_tabs

// The colors down the middle of a street, between its barrier and one end of its hatching.
fn hatching_of(page: Showing, street: Road) -> List<TestColor> {
  List.filled_by(16, k => page.color(street.point(0.68 + F32(k) / 140)))
}

fn is_hatched(page: Showing, street: Road) -> Bool {
  hatching_of(page, street).count(seen => seen.r < 150 and seen.g < 150) >= 6
}

test "the barrier between Sous and Jalouzi shows over the routes from Sous" {
  set_time_limit(20m)
  var page = open_paused()
  page.take_up(:barrier)
  close_road(edit page, "Sous", "Jalouzi")
  page.take_up(:wave)
  page.tap(place("Sous"))
  page.look()
  closed = road("Sous", "Jalouzi")
  expect is_hatched(page, closed) and is_barrier(page, closed)
  for height in [-17, -5] {
    plank =
      List.filled_by(24, k => page.color(closed.point(0.5) + vec2(F32(k) * 2 - 23, F32(height))))
    expect plank.all(seen => seen.r > 230 and not is_like(seen, 0xffd23c))
  }

  expect is_lit(page, "Sous", "Bwa Pen") and page.tab.texts(css(".corner li")) == from_sous
}
