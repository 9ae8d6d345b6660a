import ./city { corner_named }
import ./scene/camera { Camera }

const every_corner: List<CornerId> = List.filled_by(city.corner_count, corner => corner)

test "a name hangs under its corner, at any zoom" {
  var camera = Camera.new(16.0 / 9.0)
  sous = corner_named("Sous")
  for (scale, y) in [(1, 346), (4, 276)] {
    camera.drag(vec2(0.5, 0.5), vec2(0.5, 0.5), F32(scale))
    [label] = lay_out([], [sous], camera.view(), vec2(1280, 720)) else panic("no label")
    expect (camera.place_at(label.foot / vec2(1280, 720)) - roads.place_of(sous)).length() < 1
    expect (label.at.y - F32(y)).abs() < 1 and label.at.x == label.foot.x and not label.is_moved
  }
}

test "even with every corner named, each that's in sight has a label of its own in the window" (
  x: u8,
  y: u8,
  zoom: u8,
) {
  check_labels(each(vec2(360, 550), vec2(390, 844), vec2(640, 320), vec2(1280, 720)), x, y, zoom)
}

test "the last names still find room when the city is pressed against the edge of a small window" {
  check_labels(vec2(640, 320), 0, 0, 55)
}

fn check_labels(window: Vec2, x: u8, y: u8, zoom: u8) {
  var camera = Camera.new(window.x / window.y)
  toward = vec2(F32(x), F32(y)) / 255
  camera.drag(toward, toward, F32(zoom) / 48)
  labels = lay_out(every_corner, [], camera.view(), window)
  (first, last) = (camera.place_at(vec2(0.001, 0.001)), camera.place_at(vec2(0.999, 0.999)))
  for corner, place in city.corners {
    if first.x < F32(place.x) < last.x and first.y < F32(place.y) < last.y {
      expect labels.count(label => label.corner == corner) == 1
    }
  }

  for k, label in labels {
    (least, most) = (label.at - half_sizes[label.corner], label.at + half_sizes[label.corner])
    expect least.x > -0.1 and least.y > -0.1 and most.x < window.x + 0.1 and most.y < window.y + 0.1
    for other in labels[..k] {
      width = half_sizes[label.corner].x + half_sizes[other.corner].x
      expect (other.at.y - label.at.y).abs() > 18 or (other.at.x - label.at.x).abs() > width - 1
    }
  }
}
