test "every corner has a name of its own, and a place inside the picture" {
  expect names.split(',').list().size == corner_count
  for id, corner in corners {
    expect corner_named(corner.name) == id
    expect 0 < corner.x < width and 0 < corner.y < height
  }
}

test "the plan's marks are read as roads, ramps, bridges and stairs" {
  expect surface_between("Tèt Mòn", "Bèl Vi") == :road
  expect surface_between("Tèt Mòn", "Bwa Pen") == :road
  expect surface_between("Bèl Vi", "Zetwal") == :road
  expect surface_between("Kaskad", "Sous") == :bridge
  expect surface_between("Lakansyèl", "Bèl Vi") == :stairs
  expect surface_between("Nwaj", "Lakansyèl") is none
}

test "roads run from left to right, and stairs run down" {
  for street in streets {
    (from, to) = (corners[street.from], corners[street.to])
    expect if street.surface == :stairs { from.y < to.y } else { from.x + 100 < to.x }
  }
}

fn surface_between(a: Str, b: Str) -> Surface? {
  streets[try street_between(corner_named(a), corner_named(b))].surface
}
