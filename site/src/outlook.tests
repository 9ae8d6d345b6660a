// Corner 0 has been left for each of these ends, in this order.
fn listed(ends: [CornerId]) -> List<(CornerId, Int)> {
  left = ends.map(end => Departure { tick: 0, corner: 0, route: [59, end] })
  elsewhere = Departure { tick: 0, corner: 1, route: [0, 2] }
  ends_from(0, left + [elsewhere]).map(end => (end.corner, Int(end.routes.size)))
}

test "a corner lists five ends at most, with the commonest first, and then the latest" {
  expect listed([]).is_empty()
  expect listed([2, 2, 3]) == [(2, 2), (3, 1)]
  expect listed([2, 3, 3, 2]) == [(2, 2), (3, 2)]
  expect listed([2, 2, 3, 4, 5, 6, 7, 8]) == [(2, 2), (8, 1), (7, 1), (6, 1), (5, 1)]
}
