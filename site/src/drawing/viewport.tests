fn ends(view: Viewport) -> (F64, F64) { (view.from, view.to()) }

test "zooming keeps the hour under the pointer, and stops at a day and at the season" {
  whole = Viewport.whole(1000)
  expect ends(whole.zoomed(4.0, 0.2, 0.2)) == (150.0, 400.0)
  expect ends(whole.zoomed(1000.0, 0.5, 0.5)) == (488.0, 512.0)
  expect ends(whole.moved_to(900.0, 50.0).zoomed(0.0, 0.5, 0.5)) == (0.0, 1000.0)
  expect ends(Viewport.whole(3).zoomed(2.0, 0.5, 0.5)) == (0.0, 3.0)
}

test "the view never leaves the season" (hours: u16, moves: List<(u8, i8, i8)>) {
  total = Int(hours) + 1
  var view = Viewport.whole(total)
  for (scale, before, after) in moves {
    view = view.zoomed(F64(scale) / 16.0, F64(before) / 32.0, F64(after) / 32.0)
    expect view.from >= 0.0 and view.to() <= F64(total) + 1e-6
    expect view.reaching(total - 1).to() >= F64(total) - 1e-6
  }
}

test "a pointer beyond an edge is at the hour on that edge" {
  view = Viewport.whole(1000).moved_to(100.0, 50.0)
  expect [-0.5, 0.0, 0.519, 1.0, 2.0].map(share => view.hour_at(share)) == [100, 100, 125, 149, 149]
}
