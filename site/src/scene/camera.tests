fn is_near(a: Vec2, b: Vec2) -> Bool { (a - b).length() < 1 }

test "zooming keeps what's under the pointer there, and dragging carries it along" {
  var camera = Camera.new(16.0 / 9.0)
  held = camera.place_at(vec2(0.3, 0.6))
  camera.drag(vec2(0.3, 0.6), vec2(0.3, 0.6), 3)
  expect is_near(camera.place_at(vec2(0.3, 0.6)), held) and is_near(camera.size(), vec2(640, 360))
  camera.drag(vec2(0.3, 0.6), vec2(0.5, 0.4), 1)
  expect is_near(camera.place_at(vec2(0.5, 0.4)), held)
}

test "the city can't be lost, and zooming out shows all of it" (
  shape: u8,
  moves: List<(i8, i8, u8)>,
) {
  var camera = Camera.new(0.3 + F32(shape) / 64)
  for (x, y, scale) in moves {
    camera.drag(vec2(0.5, 0.5), vec2(F32(x), F32(y)) / 20, F32(scale) / 32)
    middle = camera.place_at(vec2(0.5, 0.5))
    expect 0 < middle.x < whole.x and -200 < middle.y < whole.y
  }

  camera.drag(vec2(0.5, 0.5), vec2(0.5, 0.5), 0)
  (first, last) = (camera.place_at(vec2(0, 0)), camera.place_at(vec2(1, 1)))
  expect first.x < 1 and first.y < 1 and last.x > whole.x - 1 and last.y > whole.y - 1
}

test "a phone that's zoomed out to the whole city stays there when its address bar comes in" {
  var camera = Camera.new(390.0 / 800.0)
  camera.drag(vec2(0.5, 0.5), vec2(0.5, 0.5), 0)
  camera.resize(390.0 / 744.0)
  expect is_near(camera.size(), vec2(1920, 1920.0 * 744 / 390))
}

test "a zoom that the viewer has chosen outlasts any change in the window's shape" (
  shape: u8,
  new_shape: u8,
  scale: u8,
) {
  var camera = Camera.new(0.3 + F32(shape) / 64)
  opening = camera.height
  camera.drag(vec2(0.5, 0.5), vec2(0.5, 0.5), F32(scale) / 32)
  (chosen, was_whole) = (camera.height, not camera.can_zoom_out())
  if chosen == opening { return }

  camera.resize(0.3 + F32(new_shape) / 64)
  if was_whole {
    expect not camera.can_zoom_out()
  } else {
    expect camera.height == min(chosen, camera.most_height())
  }
}
