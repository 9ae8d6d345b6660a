fn by_road(street: StreetId) -> Int? {
  if city.streets[street].surface == :stairs { none } else { city.streets[street].length }
}

test "a truck can reach every corner" {
  found = search(0, street => by_road(street))
  expect found.costs.all(cost => cost is not none)
}

test "a walker takes the stairs where a truck has to go round" {
  (top, below) = (city.corner_named("Bèl Vi"), city.corner_named("Lakansyèl"))
  expect next_on_foot(top, below) == below
  expect search(top, street => by_road(street)).route_to(below)
    == [city.corner_named("Zetwal"), below]
}

test "there's no route when every street is barred" {
  expect search(0, _ => none).route_to(1).is_empty()
}

test "every walk is as long as its streets, and no first step makes it shorter" {
  for from in 0..city.corner_count {
    for to in 0..city.corner_count { check_walk(from, to) }
  }
}

fn check_walk(from: CornerId, to: CornerId) {
  var here = from, walked = 0
  while next_on_foot(here, to) is some(next) {
    walked += city.streets[city.street_between(here, next) else panic("no such street")].length
    here = next
  }

  expect here == to and walked == walking_distance(from, to)
  for exit in city.exits[from] {
    street = city.streets[exit]
    expect walked <= street.length + walking_distance(street.other_end(from), to)
  }
}
